# Reviews

## 2027-01-08, after the load step

Three bugs, none of which gives a wrong load or an unsafe path, and four questions for the owner.

### What was tried
- About 3,300 random files with obstacles, up to 12 stops, load steps and least loads. Each sheet's rows and total were recomputed from its drawn paths. About 11,000 more had map grids, widths down to 10 cm, hoppers that barely sow one pass, or a stop just outside a clearance. None panicked or gave a wrong figure. Those that need over 10,000 flights took from 19 s to over a minute.
- The sown and unsown totals of 143 sheets against a separate measurement, and the printed heading of 334 against their passes. All agreed.
- About 40,000 fields with ragged ponds, rows of trees, bent lines or dense woods. None had open ground called walled in.
- The edges of `load_step_kg`, a step with a least load, odd names, a byte-order mark, a file cut short, a mistyped corner, pipes, a full disk, and `-o` through links. Shores and rivers of 1,000 points took under 4 s.
- Four sheets were looked at in a browser, and one was printed to an A4 PDF.

### Bugs, worst first

**1. An orchard takes minutes to plan.** This is 100 ha, with a tree every 20 m:

    python3 -c 'import json; print(json.dumps(dict(boundary=[[0,0],[1000,0],[1000,1000],[0,1000]], refill=[500,-15], spread_width_m=7, seed_rate_kg_per_ha=25, hopper_kg=30, range_m=4000, trees=[dict(points=[[x,y]], radius_m=2) for x in range(10,1000,20) for y in range(10,1000,20)])))' > orchard.json
    tmp/main orchard.json -o sheet.svg

It should take seconds. Cover crops are sown in orchards, no limit is put on trees, and NOTES.md says that even a better plan isn't worth a slower search. It took 180 s and 198 s on four cores, in silence, and 81 s with `--heading 0`. Square orchards of the same pattern took 0.1 s for 100 trees, 2.4 s for 400, 17 s for 900 and 67 s for 1,600. So four times the orchard takes over 20 times as long. 1,500 trees scattered over the same 100 ha took 50 s.

**2. Flight numbers hide an area's name.**

    {"boundary": [[0,0],[800,0],[800,700],[0,700]], "refill": [400,-10], "spread_width_m": 10, "seed_rate_kg_per_ha": 25, "hopper_kg": 30, "range_m": 4000, "off_limits": [{"name": "Línea de alta tensión", "points": [[400,100],[400,600]], "radius_m": 5}]}

The name should be readable. Rule 11 in NOTES.md says that no number touches any other mark, and both flights have free room along their passes. The numbers of flights 27 and 3 are drawn over its two ends, so the map's only hazard is labelled "a de alta ten".

**3. The sheet can overwrite the field's file, if the output becomes a link to it during the run.** This is unlikely, but it loses the file. With a field that takes a few seconds, such as an orchard of 400 trees as above, and no sheet.svg yet:

    tmp/main field.json -o sheet.svg & sleep 1; ln -s field.json sheet.svg; wait

field.json should be left alone, since NOTES.md says that it's never overwritten by the sheet. The same link is refused if it's there at the start. The program exited 0, and field.json held the SVG.

### For the owner to decide
These follow NOTES.md, but could hurt. Each has a 10 m width, 25 kg/ha, a 30 kg hopper and a 4,000 m range, unless it says otherwise.

1. **Should there be a warning when a flight goes round the end of a line, outside the field?** On a 300 m square from [0, 0], with refill [150, -10], give a power line from fence to fence: `[[0, 150], [300, 150]]`, radius 10. Flights cross to the far half at [315.8, 150], where the real wires would carry on. Nothing warns of it, and README.md doesn't say to give a line well beyond the fences.
2. **Should the sheet say to empty the hopper between flights?** Spare seed isn't counted in the next load. A 100 m square at 24.1 kg/ha, with refill [5, -5], a 10 kg hopper and a 5 kg step, lists 5 000, 10 000 and 10 000 g, and spreads 4 820, 9 640 and 9 640 g. A crew that pours each load on top of what's left has 10 180 g in the hopper, and then 10 540 g.
3. **Should a small kink in a fence cost most of a pass?** The field `[[0,0],[21,0],[21,1000],[0,1000]]`, with refill [10, -10] and `--heading 0`, has 2.00 ha sown. Add a corner at [-0.1, 500], which only makes it larger, and 1.20 ha is sown. The rest is striped, but gets no warning. Without `--heading`, it's 2.00 ha again.
4. **Should the least load drop ground that another split would sow?** A field of 130 m east by 100 m north from [0, 0], with refill [5, -5], is planned as 26 kg and 6.5 kg. A least load of 10 kg then leaves a fifth of it unsown, with a warning, though two flights of 16.25 kg would sow it all.
