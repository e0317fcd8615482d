type Small = Int where -20 <= it <= 20

fn point(xy: (Small, Small)) -> Point { Point { x: xy.0, y: xy.1 } }

test "a path meets a box just if it starts in it or touches a side" (ends: [(Small, Small); 4]) {
  bounds = Bounds.of([point(ends[0]), point(ends[1])])
  path = Segment { from: point(ends[2]), to: point(ends[3]) }
  [a, c, b, d] = bounds.corners()
  is_touching = geometry.sides_of([a, b, c, d]).any(side => not geometry.keeps_apart(side, path, 0))
  expect bounds.meets(path) == (is_touching or bounds.distance_to(path.from) == 0)
}

test "a tree misses nothing that's on a path, or near a point" (
  places: List<(Small, Small)>,
  ends: [(Small, Small); 2],
  reach: Small,
) {
  things = places.map(place => Bounds.around(point(place), 2))
  tree = BoxTree(things, 2)
  path = Segment { from: point(ends[0]), to: point(ends[1]) }
  for i, thing in things {
    if thing.meets(path) { expect tree.find_along(path, other => other == i) == i }
    if thing.distance_to(path.from) <= reach { expect tree.near(path.from, reach).has(i) }
  }
}
