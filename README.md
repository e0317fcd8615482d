# field-sheet

field-sheet makes a paper plan for sowing a field from a drone. You describe the field, its ponds and trees, and the drone in a JSON file. The program covers the field with parallel passes, which are the straight runs that the drone flies with its spreader open. It chooses their direction, and groups them into flights that each leave a refill point and come back to it. Then it draws an A4 sheet in SVG, with a map of the flights and the seed to load for each one.

## Making a sheet

Build the program, and run it on the example field:

    stet build -o tmp/field-sheet
    tmp/field-sheet examples/la-esperanza.json -o tmp/sheet.svg

It saves the sheet, and prints this summary:

    20 flights, 143 passes, 709 570 g of seed

Open tmp/sheet.svg in a browser, and print it at 100%, so that the map is true to its scale.

To choose the passes' direction yourself, give `--heading` in degrees clockwise from north. Without `-o`, the sheet goes to standard output.

    tmp/field-sheet examples/la-esperanza.json --heading 75 > tmp/across.svg

That prints `19 flights, 116 passes, 702 981 g of seed`.

## Before you fly

- A line ends where the file ends it, and flights may go round that end, outside the field. Give a power line for as far as the drone could fly, never just from fence to fence.
- A hazard just beyond the fence is avoided, but may be off the map.
- A load is all that the hopper should hold at take-off, so empty it between flights.
- Among rows of trees, or with `--heading`, much may go unsown without a warning, so check the unsown total.

## Reading the sheet

The top of the sheet repeats the summary, and gives the two headings that the passes are flown on and the drone's settings. North is up on the map, and its grid is in metres from the refill point.

| On the map | What it means |
|-|-|
| A black square with an R | This is the refill point, where each flight takes off and lands. |
| A coloured band with a solid line | This is a pass, and the ground that it sows. Its arrow shows which way to fly it. |
| A number in a ring | This is a flight's number. It stands on that flight's passes, which share its colour, or has a thin line to them. |
| A dashed line | The drone flies here with the spreader shut. |
| A small white dot | A flight starts sowing here. |
| A small coloured square | A flight stops sowing here, and goes back to refill. |
| Orange stripes | This ground gets no seed. The largest patches have letters, and their sizes are under the map. |
| A blue, dark green or pale red area | These are ponds, trees and other areas that are off limits. |
| A red edge | The drone has to stay out of this area. |

Under the map are the areas sown and unsown, any warnings, and the list of loads. Each row of the list gives a flight's number, how many passes it has, the metres that it flies and the grams of seed to load. The total comes last.

## The field's file

This file describes a field with a pond, a tree and a power line. Its plan has 5 flights, 46 passes and 146 500 g of seed.

```json
{
  "name": "Lote 7",
  "boundary": [[0, 0], [300, 0], [340, 220], [0, 180]],
  "refill": [150, -10],
  "ponds": [{"points": [[60, 60], [110, 70], [90, 120]], "may_fly_over": true}],
  "trees": [{"name": "Ombú", "points": [[220, 100]], "radius_m": 9}],
  "off_limits": [{"name": "Power line", "points": [[-15, 0], [-15, 185], [340, 225]], "line": true, "radius_m": 10}],
  "clearance_m": 5,
  "spread_width_m": 7,
  "seed_rate_kg_per_ha": 25,
  "hopper_kg": 30,
  "least_load_kg": 2,
  "load_step_kg": 0.5,
  "range_m": 3000
}
```

A position is `[east, north]` in metres, from any origin or on a map grid such as UTM. Latitude and longitude won't do.

| Key | What it gives | If it's left out |
|-|-|-|
| `name` | The title of the sheet. | The title is "Seeding plan". |
| `boundary` | The field's corners, in order along the fence. | It's required. |
| `refill` | The position where the drone is loaded. | `refills` is required. |
| `ponds`, `trees`, `off_limits` | Lists of the areas that get no seed. | There are none. |
| `clearance_m` | How far the drone stays from those areas. | It's 5. |
| `spread_width_m` | The width of the ground that one pass sows, which is also the distance between passes. | It's required. |
| `seed_rate_kg_per_ha` | The kilograms of seed to spread on each hectare. | It's required. |
| `hopper_kg` | The most seed that the drone can carry. | It's required. |
| `range_m` | How far the drone can fly on one charge, with a full hopper and its reserve left over. | It's required. |
| `load_step_kg` | The step that your scale reads in, from 0.001 to 50, with up to three decimals. | It's 0.001. |
| `least_load_kg` | The smallest load that's worth a flight, from 0 up to `hopper_kg`. | It's 0. |

### Areas

- An area is all that's inside its `points`, or within `radius_m` of them. So one point makes a circle, and two make a corridor. Three or more are closed into an outline.
- With `"line": true`, an area is all that's within `radius_m` of the path through its points, in order. The last isn't joined to the first, and nothing is enclosed. A line needs two different points and a radius above 0, and may cross itself.
- No area gets seed. The drone also stays `clearance_m` from each one, apart from a pond that has `may_fly_over`.
- An area that's all more than 100 m from the field and every refill point still counts, but gets a warning, in case its position is a mistake. One that's misplaced nearer than that gets none, so check the map too.
- An area may have a `name`, which is printed whole, on the area or within 3 mm of it. If there's no room there, it stands in the nearest empty place, with a thin line to its area. **If the map has no place for it at all, it's left out,** with no warning, and the area is still drawn and avoided.
- Names in `off_limits` get their places before those of ponds and trees, and every flight keeps its number. A name's line may be of any length. On a crowded map the lines are long, and may run under other names, so name only what the pilot has to find.

### Loads

- Each load is its flight's seed, rounded up to a whole number of load steps. The rows, the stops' lines, the summary and the total all give the rounded loads, in grams. The extra seed isn't spread, so it sows no ground.
- A flight carries only as many whole steps as fit in the hopper. So a 12 kg hopper with a 5 kg step takes at most 10 kg, which may mean more flights. With a step that's larger than the hopper, nothing can be flown.
- A flight whose rounded load is less than `least_load_kg` is dropped, and its ground is left unsown.

### Several stops

If the truck that carries the seed moves, give `"refills": [[350, -10], [1050, -10]]` in place of `refill`. That's from 1 to 12 different stops, in the order that the truck visits them, and they're called R1, R2 and so on. A list of one stop is just the same as `refill`.

- Each flight comes back to the stop that it left, and flights are numbered stop by stop.
- The planner chooses which stop sows what, and may leave one unused. It counts moving the truck as no effort, and may use a stop for a single flight, so leave out a stop that isn't worth the drive.
- The list of loads says how much seed to bring to each stop, as in `R1: 22 flights, 698 258 g of seed`.
- The map shows the stops that have flights, and its grid is measured from the first of them.

## Messages and exit codes

The summary goes to standard error. It's followed by a line for each stop if there are several, and by a warning if some ground is out of reach or under the least load, or if an area is far from the field.

The exit code is 0 if there's a sheet, 1 if nothing can be flown, 2 for a mistake in the input, and 3 if the sheet can't be saved.

## Limits

- The heading and the flights are the best of those tried, and may not be the best there are.
- There's no limit on points or areas. On four cores, 100 ha takes about 10 s with a creek of 3,000 points, or with 2,500 trees. It can still take minutes with both, where flights have a long way round through the trees.
- If the output is the field's file, or becomes it during planning by a link or a move, the program exits with 2 and writes nothing. It looks for the last time once the save has begun. A link that's made in the instant after that is replaced by the sheet, and the field's file is safe. But if the file itself is moved to the output's name in that instant, it's lost.

## What's proved, checked and tested

### Checked on every run

The planner isn't proved. Its plan is checked before anything is drawn, and if it failed, the program would stop without a sheet. The check is proved to pass a plan only if all of this is true:

- Every pass belongs to exactly one flight.
- Each load is a whole number of load steps, and is enough for its flight's passes, with less than one step to spare. Each pass's length is first rounded up to a centimetre.
- Each load fits the hopper, and is no less than the least load.
- The loads add up to the total. Each stop's seed is the sum of its flights' loads, and the stops add up to the total too.
- Every flight is one unbroken path from its stop and back to that same stop, and is no longer than the range.
- The flights go stop by stop, so the truck never goes back.
- Every flight stays outside the ponds, the trees and the areas that are off limits, by more than the clearance. A pond with `may_fly_over` is the only exception.
- No seed is aimed over the fence or at any of those areas, apart from the outer 5 cm of a swath. A swath is the rectangle that a pass sows, as long as the pass and as wide as the spread.
- No ground is sown twice, apart from overlaps of under 5 cm.

The two rules about where seed lands are proved of every point in whole centimetres. The check doesn't ask how much of the field is sown, so a plan that missed some would pass.

### Proved

- The check tells the inside of an outline from the outside, whatever its shape.
- The check treats a line just as it would treat its spans, given as separate areas. That the planner does too is only tested.
- The least load drops just the flights that carry less. The rest keep their order, stops, paths and loads.
- An area is only called far if all of it is more than 100 m from the field and from every stop.
- The list of loads has one row for each checked flight, in order, with its number, passes, metres and load. The total after the rows is the sum of their loads.
- With several stops, each row comes after its own stop's line, which gives the number of that stop's flights and the sum of their loads.
- The map has every flight's checked path, with its passes told apart from the rest. That the number printed on a flight is the right one is only tested.
- A sheet is only printed or saved if its plan passed the check, for the field and the drone as they were read.
- With `-o`, the sheet is only saved if that path was looked at after the sheet was drawn, and didn't lead to the same file as the field's path.

The proofs about the sheet cover those figures and paths in the SVG's text, before any characters that XML forbids are replaced. They don't cover where things fall on the paper, or the rest of the sheet, such as the heading, the scale, the obstacles and the warnings.

### Only tested

The rest is tested on examples and on generated fields, and isn't proved.

**Reading and saving**

- The file is read correctly, and the sheet is written out whole.
- An output that becomes the field's file during planning is refused, and a link that's made at any moment of the save leaves that file as it was.

**The plan**

- The planner finds a plan that passes the check.
- Ground is only called out of range if it's beyond half the range, or within one spreading width of that, along the drone's route to every stop. The warning gives the size of the strips that were left out. Among obstacles, this is compared with a separate search that gives each up to 2.2 m more room, so a gap that's tighter than that isn't tested. A route around one circle, with a radius of up to 3 km, is within 20 m of the shortest, and a notch between two circles has a way out.
- There's no gap where one stop's ground meets another's. More stops don't make more work of a field that the first can sow alone, at the same heading, give or take 160 m of flying for each flight.
- A line gets the very same flights as its spans would, and the map draws it open.
- A least load doesn't change the heading or what's called out of range, and its warning gives the size of the dropped passes. Three warnings each have a line of their own on the first page.
- A load step gives the same heading and paths as a hopper that holds just its whole steps would, so it changes neither if the hopper is a whole number of steps. The extra seed adds nothing to the area sown, and the sheet lists a step above 1 g.
- Routes are as short as a plain search of every corner finds, and the tour is in the same order as a plain one.

**Unsown ground and far areas**

- The unsown total and each patch are the true size, to within 1% or 2 m², whichever is more. Slivers no wider than 2 cm may be left out.
- The sown and unsown areas add up to the field less its obstacles, within the same margin.
- Every far area is found, to the centimetre. Just those are warned of, and counted on the sheet.

**The map**

- The map is true to its printed scale, numbers every flight, and paints the field, the obstacles and the swaths where they are.
- No flight's number or patch's letter touches another mark, and each number is on its flight or has a line to it.
- Each stop that has flights is named on the map, where nothing covers its name, and an unused one is left off.
- An area's name is whole and inside the map, and touches no red edge, mark or other name. It's within 3 mm of its area, or has a line to it. It only stands farther off, or is left out, if no nearer place has 2 mm to spare all round it. An area that's off the map has no name on it. Names don't change the plan.

**The summary and the list of loads**

- Every row has its own place on a page, and the summary at the top agrees with the rows.
- The stops' lines on standard error are those of the sheet. In every column of the list, the nearest name above a row is its own stop's.
- The top of the sheet gives the heading that was asked for, and its opposite. That's tested on just one example, and never for a heading that the planner chose.

**Speed**

- A creek, an orchard, a wood, a track and a shore, each of 2,500 points or more, take under two minutes of processor time each, which is 30 s of four cores.

## Working on the program

src/main.stet is the command. It reads the file with job_file.stet, gets a plan from planner.stet, and draws it with sheet.stet. The check is in plan.stet. Each module's tests are beside it, and the scripts in test/ run the built program. NOTES.md has the rules that a change has to keep, and this checks a change:

    stet prove --thorough
    stet test --thorough --scripts
