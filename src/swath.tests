import ./seed_model

type Small = Int where -20 <= it <= 20
type SmallWidth = Int where 10 <= it <= 30
data SmallPoint { x: Small, y: Small }

fn SmallPoint.point(self) -> Point { Point { x: @x, y: @y } }

// A pass of 50 cm toward the north-east, whose swath of 20 cm has a corner at (38, 34).
const slanting = Segment { from: Point { x: 0, y: 0 }, to: Point { x: 30, y: 40 } }

test "a swath is apart from what's more than the gap from its side, its end or its corner" {
  (x, y, distance) = each((31, 8, 10), (33, 44, 5), (51, 34, 13))
  expect Swath(slanting, 20, 0).keeps_apart([Point { x, y }], distance - 1)
  expect not Swath(slanting, 20, 0).keeps_apart([Point { x, y }], distance)
}

test "a fence may pass a swath's corner, but not clip it" {
  (x, is_apart) = each((39, true), (38, false), (15, false))
  fence = [Point { x, y: -900 }, Point { x, y: 900 }]
  expect Swath(slanting, 20, 0).keeps_apart(fence, 0) == is_apart
}

test "a corner that's between whole points isn't rounded away" {
  pass = Segment { from: Point { x: 13, y: -17 }, to: Point { x: 18, y: 2 } }
  side = [Point { x: 22, y: 4 }, Point { x: 0, y: 14 }]  // 4.97 cm from it
  expect not Swath(pass, 10, 4).keeps_apart(side, 5)
}

test "a swath that's trimmed away still has its middle" {
  speck = Swath(Segment { from: Point { x: 0, y: 0 }, to: Point { x: 0, y: each(0, 1) } }, 900, 10)
  expect not speck.keeps_apart([Point { x: 3, y: 0 }], 3)
  expect speck.keeps_apart([Point { x: 4, y: 0 }], 3)
}

test "the longest and widest swath doesn't overflow at the edge of a map grid" {
  far = 1_000_000_000
  pass = Segment {
    from: Point { x: far, y: far },
    to: Point { x: far - 60_000_000, y: far - 80_000_000 },
  }

  fence = [Point { x: -far, y: far }, Point { x: far, y: -far }]
  expect Swath(pass, 100_000, 10).keeps_apart(fence, 1_000_000)
  expect not Swath(pass, 100_000, 10)
    .keeps_apart([Point { x: -far, y: -far }, pass.from], 1_000_000)
}

// The proof says that a yes is right. This also shows that a no is.
test "a swath keeps apart from a side just when sampling says so" (
  ends: [SmallPoint; 4],
  width: SmallWidth,
  trim: Trim,
  gap: Trim,
) {
  pass = Segment { from: ends[0].point(), to: ends[1].point() }
  side = ends[2..].map(end => Point { x: 2 * end.x, y: 2 * end.y })
  if pass.length() <= trim + 2 or width <= trim + 2 { return }

  // The samples are less than 1 cm apart.
  least = seed_model.swath_points(pass, F64(width), F64(trim) / 2.0, 60, 40)
      .map(((x, y)) => seed_model.distance_to(side, x, y))
      .min_by(distance => distance)
    else panic("there are samples")
  if Swath(pass, width, trim).keeps_apart(side, gap) {
    expect least > F64(gap)
  } else {
    expect least <= F64(gap) + 1.0
  }
}
