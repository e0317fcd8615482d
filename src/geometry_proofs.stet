// Why a gap between the shadows of two segments means a gap between the segments.
part of geometry

// All of `a`'s shadow is at least `lead` beyond all of `b`'s.
spec fn leads_by(axis: Direction, a: Segment, b: Segment, lead: Int) -> Bool {
  min(shadow(axis, a.from), shadow(axis, a.to)) - max(shadow(axis, b.from), shadow(axis, b.to))
    >= lead
}

proof fn shadows_part_segments(axis: Direction, a: Segment, b: Segment, gap: Int, lead: Int) {
  require lead > 0, leads_by(axis, a, b, lead) or leads_by(axis, b, a, lead)
  require square(lead) > square(gap) * (square(axis.x) + square(axis.y))
  claim are_apart(a, b, gap)

  prove every n: Int {
    every i in 0..=n {
      every j in 0..=n {
        if n > 0 { are_points_apart(a, b, gap, i, j, n) }
      }
    }
  } by {
    shadows_part_points(axis, a, b, gap, lead, i, j, n)
  }
}

proof fn shadows_part_points(
  axis: Direction,
  a: Segment,
  b: Segment,
  gap: Int,
  lead: Int,
  i: Int,
  j: Int,
  n: Int,
) {
  require 0 <= i <= n, 0 <= j <= n, n > 0, lead > 0
  require leads_by(axis, a, b, lead) or leads_by(axis, b, a, lead)
  require square(lead) > square(gap) * (square(axis.x) + square(axis.y))
  claim are_points_apart(a, b, gap, i, j, n)

  east = between(a.from.x, a.to.x, i, n) - between(b.from.x, b.to.x, j, n)
  north = between(a.from.y, a.to.y, i, n) - between(b.from.y, b.to.y, j, n)
  on_a = between(shadow(axis, a.from), shadow(axis, a.to), i, n)
  on_b = between(shadow(axis, b.from), shadow(axis, b.to), j, n)

  // Each point's shadow is between those of its segment's ends, so the two are still `lead` apart.
  prove axis.x * east + axis.y * north == on_a - on_b

  longer_than_shadow(axis.x, axis.y, east, north, gap, lead, n)
}

// A step is at least as long as its shadow, by the Cauchy-Schwarz inequality.
proof fn longer_than_shadow(x: Int, y: Int, east: Int, north: Int, gap: Int, lead: Int, n: Int) {
  require n > 0, lead > 0, square(lead) > square(gap) * (square(x) + square(y))
  require x * east + y * north >= lead * n or x * east + y * north <= -(lead * n)
  claim square(east) + square(north) > square(gap * n)

  along = x * east + y * north
  scale = square(x) + square(y)
  prove scale * (square(east) + square(north)) == square(along) + square(x * north - y * east)
  squares_keep_order(lead * n, along)
  cancel(scale, square(east) + square(north), square(gap * n))
}

proof fn squares_keep_order(small: Int, large: Int) {
  require small >= 0, large >= small or large <= -small
  claim square(large) >= square(small)
}

proof fn cancel(factor: Int, a: Int, b: Int) {
  require factor >= 0, factor * a > factor * b
  claim a > b
}
