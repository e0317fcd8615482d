import ./seed_model

type Small = Int where -12 <= it <= 12
data SmallSegment { x1: Small, y1: Small, x2: Small, y2: Small }

fn segment(x1: Coordinate, y1: Coordinate, x2: Coordinate, y2: Coordinate) -> Segment {
  Segment { from: Point { x: x1, y: y1 }, to: Point { x: x2, y: y2 } }
}

test "a distance is rounded up" {
  expect segment(0, 0, 3, 4).length() == 5
  expect segment(0, 0, 1, 1).length() == 2
  expect segment(7, 7, 7, 7).length() == 0
}

test "the farthest points don't overflow" (a: Segment, b: Segment, gap: Gap) {
  expect a.length() == a.reversed().length()
  expect keeps_apart(a, b, gap) == keeps_apart(b, a.reversed(), gap)
  expect a.point_at(0, 3) == a.from and a.point_at(3, 3) == a.to
}

test "segments that cross, touch or are exactly the gap apart aren't apart" {
  expect not keeps_apart(segment(0, 0, 10, 10), segment(0, 10, 10, 0), 0)
  expect not keeps_apart(segment(0, 0, 10, 0), segment(10, 0, 20, 0), 0)
  expect not keeps_apart(segment(0, 0, 10, 0), segment(5, 3, 5, 3), 3)
  expect keeps_apart(segment(0, 0, 10, 0), segment(5, 3, 5, 3), 2)
  expect keeps_apart(segment(0, 0, 10, 0), segment(13, 0, 20, 0), 2)
}

// The proof says that a yes is right. This also shows that a no is.
test "two segments keep apart just when sampling says so" (
  p: SmallSegment,
  q: SmallSegment,
  gap: Small,
) {
  var least = F64.infinity()
  for i in 0..=100 {
    for j in 0..=100 {
      east = (p.x1 * (100 - i) + p.x2 * i) - (q.x1 * (100 - j) + q.x2 * j)
      north = (p.y1 * (100 - i) + p.y2 * i) - (q.y1 * (100 - j) + q.y2 * j)
      least = min(least, F64(east * east + north * north).sqrt() / 100.0)
    }
  }

  // The samples are at most 0.34 apart on each segment.
  if keeps_apart(segment(p.x1, p.y1, p.x2, p.y2), segment(q.x1, q.y1, q.x2, q.y2), gap.abs()) {
    expect least > F64(gap.abs())
  } else {
    expect least <= F64(gap.abs()) + 0.34
  }
}

test "an outline encloses its inside and not its notch, whichever way it winds" {
  corners = [(0, 0), (10, 0), (10, 10), (5, 4), (0, 10)].map(((x, y)) => Point { x, y })
  outline = each(corners, corners.reversed())
  expect encloses(outline, Point { x: 2, y: 4 })
  expect not encloses(outline, Point { x: 5, y: 8 })
  expect not encloses(outline, Point { x: -1, y: 4 })
  expect not encloses(outline, Point { x: -1, y: 10 })
  expect not encloses(outline[..2], Point { x: 5, y: 1 })
}

type Corners = List<(Small, Small)> where it.size <= 20

// An outline that winds twice around a point doesn't enclose it.
fn expect_agrees_with_angles(outline: [Point]) {
  sides = sides_of(outline)
  for x in -13..=13 {
    for y in -13..=13 {
      if sides.any(side => not keeps_apart(side, segment(x, y, x, y), 0)) { continue }
      expect encloses(outline, Point { x, y })
        == (seed_model.windings(outline, F64(x), F64(y)) % 2 != 0)
    }
  }
}

// On a grid this small, the ray often meets a corner or runs along a side.
test "encloses agrees with adding up angles" (corners: [(Small, Small); 4], more: Corners) {
  outline = (corners[..] + more).map(((x, y)) => Point { x, y })
  for count in [1, 2, 3, 4, outline.size] { expect_agrees_with_angles(outline[..count]) }
}

test "encloses agrees with adding up angles in a comb, where a ray crosses many sides" {
  teeth = List.filled_by(13, i => Point { x: 2 * i - 12, y: if i % 2 == 0 { 12 } else { -6 } })
  expect_agrees_with_angles(teeth + [Point { x: 12, y: -12 }, Point { x: -12, y: -12 }])
}

test "an outline's sides close it" {
  corners = [(0, 0), (4, 0), (0, 3)].map(((x, y)) => Point { x, y })
  expect sides_of(corners) == [segment(0, 0, 4, 0), segment(4, 0, 0, 3), segment(0, 3, 0, 0)]
  expect sides_of(corners[..2]) == [segment(0, 0, 4, 0)]
  expect sides_of(corners[..1]) == [segment(0, 0, 0, 0)]
}
