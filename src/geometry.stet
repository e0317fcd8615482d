// Exact geometry in whole centimetres. The safety rules rest on this module, so it never rounds in
// the drone's favour.
part geometry_proofs

// This holds any map grid's coordinates, with room to fly around them, and a squared distance still
// fits in an Int.
pub type Coordinate = Int where -1_050_000_000 <= it <= 1_050_000_000

// A distance to keep from something.
pub type Gap = Int where 0 <= it <= 10_000_000

pub type Length = Int where 0 <= it <= 4_000_000_000
type Difference = Int where -2_100_000_000 <= it <= 2_100_000_000

// x runs east, and y runs north.
pub data Point { x: Coordinate, y: Coordinate }

pub data Segment { from: Point, to: Point }

data Direction { x: Difference, y: Difference }

fn direction(from: Point, to: Point) -> Direction {
  Direction { x: to.x - from.x, y: to.y - from.y }
}

fn Direction.turned(self) -> Direction { Direction { x: -@y, y: @x } }

fn Direction.dot(self, point: Point) -> Int { @x * point.x + @y * point.y }

spec fn square(n: Int) -> Int { n * n }

// The straight distance, rounded up.
pub fn distance(from: Point, to: Point) -> Length {
  spec exact_square = square(to.x - from.x) + square(to.y - from.y)
  claim square(result) >= exact_square
  claim result == 0 or square(result - 1) < exact_square

  step = direction(from, to)
  squared = step.x * step.x + step.y * step.y
  root = squared.isqrt()
  if root * root == squared { root } else { root + 1 }
}

// The range and the loads are measured by this, so it's never short, nor a centimetre too long.
pub fn Segment.length(self) -> Length {
  spec exact_square = square(@to.x - @from.x) + square(@to.y - @from.y)
  claim square(result) >= exact_square and (result == 0 or square(result - 1) < exact_square)

  distance(@from, @to)
}

pub fn Segment.reversed(self) -> Segment { Segment { from: @to, to: @from } }

// The nearest whole point to the one that's `part / whole` of the way along.
pub fn Segment.point_at(self, part: Int, whole: Int) -> Point {
  require 0 <= part <= whole, whole > 0

  step = direction(@from, @to)
  Point {
    x: @from.x + (step.x.mul_div(part, whole, :half_even) else panic("a part of a step fits")),
    y: @from.y + (step.y.mul_div(part, whole, :half_even) else panic("a part of a step fits")),
  }
}

// The sides of a closed outline. One point has a side of no length, and two points have one side.
pub fn sides_of(outline: [Point]) -> List<Segment> {
  if outline is [from, to] { return [Segment { from, to }] }
  List.filled_by(outline.size, i => Segment {
    from: outline[i],
    to: outline[(i + 1) % outline.size],
  })
}

// Whether a ray from the point crosses the outline an odd number of times. The answer for a point
// on the outline may be either.
pub fn encloses(outline: [Point], point: Point) -> Bool {
  var is_inside = false
  for i, from in outline {
    to = outline[(i + 1) % outline.size]
    if (from.y > point.y) == (to.y > point.y) { continue }
    is_on_left = (to.x - from.x) * (point.y - from.y) > (to.y - from.y) * (point.x - from.x)
    if is_on_left == (to.y > from.y) { is_inside = not is_inside }
  }

  is_inside
}

// A coordinate that's `part / whole` of the way from one value to another, times `whole`.
spec fn between(from: Int, to: Int, part: Int, whole: Int) -> Int {
  from * (whole - part) + to * part
}

// Whether the point `i / n` of the way along `a` is more than `gap` from the one `j / n` along `b`.
spec fn are_points_apart(a: Segment, b: Segment, gap: Int, i: Int, j: Int, n: Int) -> Bool {
  east = between(a.from.x, a.to.x, i, n) - between(b.from.x, b.to.x, j, n)
  north = between(a.from.y, a.to.y, i, n) - between(b.from.y, b.to.y, j, n)
  square(east) + square(north) > square(gap * n)
}

// Every point of one segment is more than `gap` from every point of the other.
pub spec fn are_apart(a: Segment, b: Segment, gap: Int) -> Bool {
  every n: Int {
    every i in 0..=n {
      every j in 0..=n {
        if n > 0 { are_points_apart(a, b, gap, i, j, n) }
      }
    }
  }
}

// Whether the segments are more than `gap` apart everywhere.
pub fn keeps_apart(a: Segment, b: Segment, gap: Gap) -> Bool {
  claim if result { are_apart(a, b, gap) }

  // The shortest line between two segments is square to one of them, or joins two of their ends.
  is_gap_along(direction(a.from, a.to).turned(), a, b, gap)
    or is_gap_along(direction(b.from, b.to).turned(), a, b, gap)
    or is_gap_along(direction(a.from, b.from), a, b, gap)
    or is_gap_along(direction(a.from, b.to), a, b, gap)
    or is_gap_along(direction(a.to, b.from), a, b, gap)
    or is_gap_along(direction(a.to, b.to), a, b, gap)
}

// Whether the shadows of the segments on this axis are more than `gap` apart.
fn is_gap_along(axis: Direction, a: Segment, b: Segment, gap: Gap) -> Bool {
  claim if result { are_apart(a, b, gap) }

  (a_from, a_to) = (axis.dot(a.from), axis.dot(a.to))
  (b_from, b_to) = (axis.dot(b.from), axis.dot(b.to))
  lead = max(min(a_from, a_to) - max(b_from, b_to), min(b_from, b_to) - max(a_from, a_to))
  if lead <= 0 or i128(lead) * lead <= i128(gap * gap) * (axis.x * axis.x + axis.y * axis.y) {
    return false
  }

  prove every n: Int {
    every i in 0..=n {
      every j in 0..=n {
        if n > 0 { are_points_apart(a, b, gap, i, j, n) }
      }
    }
  } by {
    shadows_part_points(axis, a, b, gap, lead, i, j, n)
  }

  true
}
