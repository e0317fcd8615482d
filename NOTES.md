# Notes

## Open questions about the spec
- **Are ponds and trees off limits?** The spec doesn't say. They are, since a drone that comes down in a pond is lost. A pond can be marked as safe to fly over, and it still gets no seed.
- **May the drone leave the field?** It may, with the spreader shut, as when it crosses a notch in the boundary or the refill point is on the road. To keep it off a neighbour's land, mark that land as off limits.
- **What if part of the field is out of range, or walled in?** The rest is planned, and that part is shown as unsown, with a warning.
- **Does the range depend on the load?** No. It's one distance, which should be what the drone can fly with a full hopper and its reserve left over.

## Rules that must always hold
1. Every pass belongs to exactly one flight.
2. The loads add up to the printed total in grams, and each load is enough for its flight's passes.
3. No flight carries more than the hopper holds.
4. Every flight leaves from the refill point and comes back to it, and no flight is longer than the range, counting the trip home.
5. No path enters an area that's off limits.
6. No ground is sown twice, and no seed is aimed at a pond, at trees or outside the field.
7. Ground that gets no seed is shown as unsown, on a map that's true to its printed scale.
