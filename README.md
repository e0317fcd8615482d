# field-sheet

Plans the flights that sow a field from a drone, and draws them on an A4 sheet of SVG. It tries headings, lays parallel passes around ponds and trees, and groups them into flights from a refill point. The sheet has a map to scale, with numbered flights, the places to turn back and the unsown patches, and a list of each trip's load.

    stet build -o tmp/field-sheet
    tmp/field-sheet examples/la-esperanza.json -o tmp/sheet.svg
    tmp/field-sheet examples/la-esperanza.json --heading 75 > tmp/across.svg

Open the sheet in a browser, and print it at 100%. `--heading` fixes the passes' direction, in degrees clockwise from north. A summary goes to standard error, with a warning if some ground is out of reach. The exit code is 1 if nothing can be flown, 2 for a mistake in the input, and 3 if the sheet can't be saved.

## The field's file

```json
{
  "name": "Lote 7",
  "boundary": [[0, 0], [300, 0], [340, 220], [0, 180]],
  "refill": [150, -10],
  "ponds": [{"points": [[60, 60], [110, 70], [90, 120]], "may_fly_over": true}],
  "trees": [{"name": "Ombú", "points": [[220, 100]], "radius_m": 9}],
  "off_limits": [{"name": "Power line", "points": [[0, 185], [340, 225]], "radius_m": 10}],
  "clearance_m": 5,
  "spread_width_m": 7,
  "seed_rate_kg_per_ha": 25,
  "hopper_kg": 30,
  "range_m": 3000
}
```

- A position is `[east, north]` in metres, from any origin or on a map grid such as UTM. Latitude and longitude won't do.
- An area is all that's inside its `points`, or within `radius_m` of them. So one point makes a circle, and two make a corridor.
- No area gets seed. The drone also stays `clearance_m` from each one, apart from a pond that has `may_fly_over`.
- `range_m` is how far the drone can fly on one charge, with a full hopper and its reserve left over.
- The names and the three lists of areas may be left out. So may `clearance_m`, which is then 5.

## What's proved, checked and tested

**Checked on every run.** The planner isn't proved. Its answer is checked before anything is drawn, and the program would stop without a sheet if it failed. The check is proved to pass a plan only if:

- Every pass belongs to exactly one flight.
- Each load is its flight's seed, rounded up to a gram, and fits the hopper. The loads add up to the total.
- Every flight is one unbroken path from the refill point and back, and is no longer than the range.
- Every point of every path is more than the radius and the clearance from the outline of each area that's off limits. So a flight that starts outside stays outside. Telling whether the refill point is outside is only tested.

**Only tested,** on examples and generated fields:

- The file is read correctly, and the planner finds a plan that passes the check.
- No ground is sown twice, and no seed is aimed at an obstacle or over the fence, to within 5 cm.
- The unsown total and each patch are the true size, to within 1% or 2 m², whichever is more. Slivers no wider than 2 cm may be left out.
- The sown and unsown areas add up to the field less its obstacles, within the same margin.
- The sheet shows the paths, loads and total that were checked, at its printed scale.

The heading and the flights are the best of those tried, and may not be the best there are.
