# Reviews

## 2027-01-08, after the load step

Three bugs, none of which gives a wrong load or an unsafe path, and four questions for the owner.

### What was tried
- About 3,300 random files with obstacles, up to 12 stops, load steps and least loads. Each sheet's rows and total were recomputed from its drawn paths. About 11,000 more had map grids, widths down to 10 cm, hoppers that barely sow one pass, or a stop just outside a clearance. None panicked or gave a wrong figure. Those that need over 10,000 flights took from 19 s to over a minute.
- The sown and unsown totals of 143 sheets against a separate measurement, and the printed heading of 334 against their passes. All agreed.
- About 40,000 fields with ragged ponds, rows of trees, bent lines or dense woods. None had open ground called walled in.
- The edges of `load_step_kg`, a step with a least load, odd names, a byte-order mark, a file cut short, a mistyped corner, pipes, a full disk, and `-o` through links. Shores and rivers of 1,000 points took under 4 s.
- Four sheets were looked at in a browser, and one was printed to an A4 PDF.

### Bugs, worst first

**1. An orchard takes minutes to plan.** This is 100 ha, with a tree every 20 m:

    python3 -c 'import json; print(json.dumps(dict(boundary=[[0,0],[1000,0],[1000,1000],[0,1000]], refill=[500,-15], spread_width_m=7, seed_rate_kg_per_ha=25, hopper_kg=30, range_m=4000, trees=[dict(points=[[x,y]], radius_m=2) for x in range(10,1000,20) for y in range(10,1000,20)])))' > orchard.json
    tmp/main orchard.json -o sheet.svg

It should take seconds. Cover crops are sown in orchards, no limit is put on trees, and NOTES.md says that even a better plan isn't worth a slower search. It took 180 s and 198 s on four cores, in silence, and 81 s with `--heading 0`. Square orchards of the same pattern took 0.1 s for 100 trees, 2.4 s for 400, 17 s for 900 and 67 s for 1,600. So four times the orchard takes over 20 times as long. 1,500 trees scattered over the same 100 ha took 50 s.

**2. Flight numbers hide an area's name.**

    {"boundary": [[0,0],[800,0],[800,700],[0,700]], "refill": [400,-10], "spread_width_m": 10, "seed_rate_kg_per_ha": 25, "hopper_kg": 30, "range_m": 4000, "off_limits": [{"name": "Línea de alta tensión", "points": [[400,100],[400,600]], "radius_m": 5}]}

The name should be readable. Rule 11 in NOTES.md says that no number touches any other mark, and both flights have free room along their passes. The numbers of flights 27 and 3 are drawn over its two ends, so the map's only hazard is labelled "a de alta ten".

**3. The sheet can overwrite the field's file, if the output becomes a link to it during the run.** This is unlikely, but it loses the file. With a field that takes a few seconds, such as an orchard of 400 trees as above, and no sheet.svg yet:

    tmp/main field.json -o sheet.svg & sleep 1; ln -s field.json sheet.svg; wait

field.json should be left alone, since NOTES.md says that it's never overwritten by the sheet. The same link is refused if it's there at the start. The program exited 0, and field.json held the SVG.

### For the owner to decide
These follow NOTES.md, but could hurt. Each has a 10 m width, 25 kg/ha, a 30 kg hopper and a 4,000 m range, unless it says otherwise.

1. **Should there be a warning when a flight goes round the end of a line, outside the field?** On a 300 m square from [0, 0], with refill [150, -10], give a power line from fence to fence: `[[0, 150], [300, 150]]`, radius 10. Flights cross to the far half at [315.8, 150], where the real wires would carry on. Nothing warns of it, and README.md doesn't say to give a line well beyond the fences.
2. **Should the sheet say to empty the hopper between flights?** Spare seed isn't counted in the next load. A 100 m square at 24.1 kg/ha, with refill [5, -5], a 10 kg hopper and a 5 kg step, lists 5 000, 10 000 and 10 000 g, and spreads 4 820, 9 640 and 9 640 g. A crew that pours each load on top of what's left has 10 180 g in the hopper, and then 10 540 g.
3. **Should a small kink in a fence cost most of a pass?** The field `[[0,0],[21,0],[21,1000],[0,1000]]`, with refill [10, -10] and `--heading 0`, has 2.00 ha sown. Add a corner at [-0.1, 500], which only makes it larger, and 1.20 ha is sown. The rest is striped, but gets no warning. Without `--heading`, it's 2.00 ha again.
4. **Should the least load drop ground that another split would sow?** A field of 130 m east by 100 m north from [0, 0], with refill [5, -5], is planned as 26 kg and 6.5 kg. A least load of 10 kg then leaves a fifth of it unsown, with a warning, though two flights of 16.25 kg would sow it all.

## 2027-01-08, a second look at the same code

Three more bugs, none of which gives a wrong load or an unsafe path, and two more questions for the owner. The code hasn't changed, so all that's above is still open.

### What was tried
- 10,000 small fields on a 10 m lattice, full of ties: the same area twice, circles that touch, areas on a fence or inside each other, narrow slits, and up to three stops. The sown and unsown totals of every sheet agreed with a separate measurement.
- 8,000 fields with clearances from 0 to 150 m, around stepped outlines, buildings that touch, ragged ponds and lines as thin as 1 cm. None panicked, or had ground called walled in.
- About 40 odd files, with nulls, decimal commas, heights in positions, huge exponents, a key repeated by an escape, Latin-1, UTF-16 and two documents in one. Also odd headings, and `-o` aimed at the field's file by a hard link, /dev/stdin and /dev/stdout. Nothing was misread or overwritten.
- A fence of 20,000 corners, a pond of 3,000, a zone of 10 km radius, 200 circles that overlap, and 300 trees with a railway through them. Each took under 3 s.
- Curved verges, hedges in rows, a round field, and a field that's mostly at the edge of the range. One field gave the same sheet on one, two and four cores.
- Maps of farmyards and small hazards were looked at in a browser, enlarged. No flight's number hid a small square hazard, in 834 placings. A sheet of three pages printed to three A4 pages.

### Bugs, worst first

**1. A small hazard is hidden by its own name.**

    {"boundary": [[0,0],[800,0],[800,700],[0,700]], "refill": [400,-10], "spread_width_m": 10, "seed_rate_kg_per_ha": 25, "hopper_kg": 30, "range_m": 4000, "off_limits": [{"name": "Antena", "points": [[200,300],[204,300],[204,304],[200,304]]}]}

The mast should show with its red edge, which is the key's only sign for "off limits". README.md says that the map paints the obstacles where they are. The name and its white border are printed right over it, and no red is left, even when the map is enlarged. All that shows is the word and a scrap of unsown stripes, so the pilot isn't told that the field's only hazard is off limits. The mast shows clearly with no name, or when it's given as a point and a radius.

**2. A creek with a point every metre takes five minutes to plan.** This is 100 ha, with 3 km of creek across it and a stop on each side:

    python3 -c 'import json,math; print(json.dumps(dict(boundary=[[0,0],[1000,0],[1000,1000],[0,1000]], refills=[[500,-15],[500,1015]], spread_width_m=7, seed_rate_kg_per_ha=25, hopper_kg=30, range_m=4000, ponds=[dict(points=[[x,round(600+60*math.sin(x/70),2)] for x in range(-1000,2000)], line=True, radius_m=10)])))' > creek.json
    tmp/main creek.json -o sheet.svg

It should take seconds. A track that's walked with a GPS has about that many points, and no limit is put on a line's. It took 299 s on four cores, in silence. With every third point it took 10 s, and with every tenth 0.6 s, for the same 82 flights and 283 passes. A creek along the same course took 2 s as a closed outline of 3,000 corners. Unlike the orchard above, this file has just one area.

**3. Areas' names are printed over each other.**

    {"boundary": [[0,0],[800,0],[800,700],[0,700]], "refill": [400,-10], "spread_width_m": 10, "seed_rate_kg_per_ha": 25, "hopper_kg": 30, "range_m": 4000, "off_limits": [{"name": "Casa", "points": [[600,300],[615,300],[615,312],[600,312]]}, {"name": "Galpón", "points": [[625,300],[645,300],[645,312],[625,312]]}]}

A house and a shed 10 m apart are an ordinary farmyard. Both names should be readable, and there's room above and below them. The map reads "CasGalpón". Likewise, an island in the middle of a pond has its name on top of the pond's, and the refill point's mark cut the name of a shed beside it to "pón". The earlier review's bug 2 is about flights' numbers, and none is involved here.

### For the owner to decide
These follow README.md and NOTES.md, but could hurt. The drone is the same as in the earlier questions.

1. **Should the map show a hazard that's just beyond the fence?** On a field of 100 m east by 150 m north from [0, 0], with refill [50, -5], give a power line at `[[-200, 162], [300, 162]]`, radius 2. All ten passes run square to it, and end 12 m from the wires. It's outside the map's frame, and isn't far enough for a warning, so the sheet doesn't mention it at all. An area that's misplaced to there can't be seen either, though README.md says to check the map for those.
2. **Should passes be shifted to fit between rows of trees?** On a field of 300 m east by 500 m north from [0, 0], with refill [150, -20] and a clearance of 2, give a hedge `[[x, 0], [x, 500]]`, radius 1, for x = 0, 15, … 300. One pass down each of the 20 alleys would sow 10 ha. The plan slants at 1° and sows 3.30 ha. The other 9.70 ha is striped and counted, but gets no warning. With `--heading 0`, it exits 1 and says that it found no room for a pass.
