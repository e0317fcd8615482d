# Notes

## Rules that must always hold
1. Every pass belongs to exactly one flight.
2. Each load is a whole number of load steps, and is enough for its flight's passes, with less than one step to spare. The loads add up to each stop's seed, and to the printed total in grams.
3. No flight carries more than the hopper holds, or less than the least load, and none that carries that much is dropped. All of this goes by the rounded load.
4. Every flight leaves from a stop, comes back to that same stop and is listed under it, and is no longer than the range, counting the trip home. Flights are numbered from 1, stop by stop, so the truck never goes back. A single refill point is the only stop.
5. No path enters an area that's off limits, or its clearance. Every area counts exactly as it was given, and a line just as its spans would as separate areas. No point or area is thinned, merged, limited or refused for speed.
6. No ground is sown twice, and no seed is aimed at any area or outside the field. The whole field has one heading and one set of strips, with no gap where one stop's ground meets another's.
7. Ground that gets no seed is shown as unsown, on a map that's true to its printed scale. The unsown total and each lettered patch's size are true, and the sown and unsown areas add up to the field less its ponds, trees and areas that are off limits. Those figures are right to within 1% or 2 m², whichever is more, before they're rounded, and may leave out slivers no wider than 2 cm.
8. Ground is only called out of range if its route to every stop is longer than half the range, less one spreading width. The rest of every strip is sown, unless it's walled in from every stop or its flight is under the least load.
9. Every far area is warned of, and no other. An area is far if all of it, with its radius but not its clearance, is more than 100 m from the field and from every stop, used or not. One that lies inside the field, or surrounds it, isn't far. A line never surrounds anything.
10. Every flight has its number on the map, and no number or patch's letter touches another, or any other mark. Every stop that has flights is on the map, and if there are several stops, its name can be read.
11. Every area's name that's printed can be read whole, points to its own area, hides no red edge, and touches no other name or mark. Names never change the plan.
12. The sheet is never saved over the field's file, even through a link that's made during planning.

## Other rules that a user would notice

### Reading the file
- Positions are rounded to centimetres. Other lengths may have two decimals, and weights three. A weight in quotes, such as a load step of "0.5", is read as that number.
- A file is refused if it has an unknown or repeated key, an outline that crosses itself, or a number that's far beyond any drone's, such as a width under 10 cm or a range over 1,000 km.
- A line needs two points that still differ once they're rounded. It may double back or end where it began. It's one area, with one name on the map and at most one warning.

### Planning
- There's no plan if any stop, even one that wouldn't be used, is in any pond, or within the clearance of what's off limits. With several stops, the first such stop's name comes before the reason. A stop that can reach nothing is just left unused.
- There's no plan if a full hopper wouldn't sow a pass that's as long as it's wide. If a full hopper would, but the whole steps that fit in it wouldn't, the message blames `load_step_kg`.
- A pass stops where the first corner of its swath meets a fence or an obstacle, give or take 2 cm. A strip that's narrower than the spreading width, or shorter, is left unsown.
- The planner tries every whole degree and the directions of the 24 longest fences. It compares them without detours or trips home, and plans the best in each 15° in full. Of those it takes the least effort for each hectare, where a refill counts as 1.5 km of flying and a turn as 40 m, and sowing 1% more is worth 4% more effort. It never shifts the passes sideways to fit between obstacles, or past a kink in a fence. A better plan isn't worth a slower search.
- With several stops, each of those headings is planned twice: with whole strips, and with the strips divided between the stops that have the shortest routes to them. Either way, each flight leaves from whichever stop makes for the least effort, which may not be the nearest.
- A flight may turn back in the middle of a strip, and the next one goes on from there, unless the rest is another stop's. Each part counts as a pass. Near the edge of the range, a flight may sow only a few metres.
- The drone may leave the field with the spreader shut, as when it crosses a notch in the boundary or the refill point is on the road. To keep it off a neighbour's land, mark that land as off limits.
- The drone flies around obstacles, and never climbs over them. A detour rounds a curve in straight legs of up to 10 m, which stray up to a metre beyond the clearance. So a gap with under 2 m to spare may count as closed, and the ground behind it as walled in. Finding every such gap isn't worth a slower search. A route that begins or ends that close to a curve may double back by up to 5 m. A tie between equally short routes may fall either way.
- Flights are dropped for their load only after the plan is made, and nothing is split anew to save them. The counts and the total cover only the rest.
- The planner doesn't try to save the spare seed of a load step, and none is carried over to the next flight.
- On four cores, 100 ha with a line of 3,000 points, or with 2,500 named trees, is planned in under 30 s.

### Warnings
- Warnings come in this order, on standard error and on the first page: range, least load, far areas. There are none without a sheet.
- The warning about the range covers ground that's walled in too. It doesn't count scraps beside a fence that no pass would cover anyway.
- Standard error has a line for each far area (ponds, then trees, then off limits), with any control characters in its name escaped.

### The sheet
- The sheet is in English, and sets off thousands with spaces.
- Its settings list a least load above 0, and then a load step above 1 g, both in grams. That line is set smaller if it wouldn't fit.
- The map always fits the first page. Past 60 flights its marks shrink, and with a few hundred it has to be enlarged to be read.
- Unsown patches that touch only at a corner are separate, and so are those with only a sliver of about a centimetre between a pass and a fence to join them. The eight largest get a letter, if they're at least three times the square of the width. Ponds, trees and areas that are off limits don't count as unsown, but their clearance does.
- The sown area is all the rest of the field, so it has the slivers that were left out, and not the edge of a swath that hangs over a fence.
- A stop's name stands on the stop. Where two would touch, each stop is a dot, with a line to its name in a white box nearby.
- A number that has no room on its flight's passes stands in the nearest empty place, with a thin line to them, and shrinks further if the map is full. The marks for starting, turning back and refilling never move, so they may cover each other.
- A number or a patch's letter keeps off the middle of a circle, and of any area that's under about 5 mm across on paper. It may cover part of a red edge, and so may a mark that never moves.
- Areas' names are placed after the stops, the patches' letters and one number for each flight, and before any repeats of those numbers. Ponds' names go before trees', and each list goes in the file's order. They're never shrunk, and a blank one isn't printed.
- A name also has a line if it's more than about 2 mm from its area, or is beside another area too. One with no room within 3 mm may stand up to 3 mm beyond the nearest place, to keep a line from running under a name or a mark. A pond's name keeps off its island, if there's room.
- The list of loads runs on to more pages. A column that begins among a stop's rows is headed as in "R2, continued", and a stop's line is never parted from its first row.
- A stop whose flights were all dropped counts as unused. An unused stop keeps its name and its line in the list.
- A flight's length is listed rounded up to a metre, so it may read as 601 m when the range is 600.5 m. Areas are rounded to the nearest, so a warning about a tiny scrap may say 0 m².
