// Exact geometry in whole centimetres. The safety rules rest on this module, so it never rounds in
// the drone's favour.
part geometry_proofs, inside_proofs

// This holds any map grid's coordinates, with room to fly around them, and a squared distance still
// fits in an Int.
pub type Coordinate = Int where -1_050_000_000 <= it <= 1_050_000_000

// A distance to keep from something.
pub type Gap = Int where 0 <= it <= 10_000_000

pub type Length = Int where 0 <= it <= 4_000_000_000
pub type Difference = Int where -2_100_000_000 <= it <= 2_100_000_000

// x runs east, and y runs north.
pub data Point { x: Coordinate, y: Coordinate }

pub data Segment { from: Point, to: Point }

pub data Direction { x: Difference, y: Difference }

pub fn direction(from: Point, to: Point) -> Direction {
  Direction { x: to.x - from.x, y: to.y - from.y }
}

pub fn Direction.turned(self) -> Direction { Direction { x: -@y, y: @x } }

pub fn Direction.dot(self, point: Point) -> Int { @x * point.x + @y * point.y }

pub fn Direction.squared_length(self) -> Int { @x * @x + @y * @y }

pub spec fn square(n: Int) -> Int { n * n }

// The straight distance, rounded up.
pub fn distance(from: Point, to: Point) -> Length {
  spec exact_square = square(to.x - from.x) + square(to.y - from.y)
  claim square(result) >= exact_square
  claim result == 0 or square(result - 1) < exact_square

  squared = direction(from, to).squared_length()
  root = squared.isqrt()
  if root * root == squared { root } else { root + 1 }
}

// The range and the loads are measured by this, so it's never short, nor a centimetre too long.
pub fn Segment.length(self) -> Length {
  spec exact_square = square(@to.x - @from.x) + square(@to.y - @from.y)
  claim square(result) >= exact_square and (result == 0 or square(result - 1) < exact_square)

  distance(@from, @to)
}

pub fn Segment.reversed(self) -> Segment { Segment { from: @to, to: @from } }

// The nearest whole point to the one that's `part / whole` of the way along.
pub fn Segment.point_at(self, part: Int, whole: Int) -> Point {
  require 0 <= part <= whole, whole > 0

  step = direction(@from, @to)
  Point {
    x: @from.x + (step.x.mul_div(part, whole, :half_even) else panic("a part of a step fits")),
    y: @from.y + (step.y.mul_div(part, whole, :half_even) else panic("a part of a step fits")),
  }
}

// The sides of a closed outline. One point has a side of no length, and two points have one side.
pub fn sides_of(outline: [Point]) -> List<Segment> {
  if outline is [from, to] { return [Segment { from, to }] }
  List.filled_by(outline.size, i => Segment {
    from: outline[i],
    to: outline[(i + 1) % outline.size],
  })
}

// The side of an outline that starts at corner `i`.
pub spec fn side_at(outline: [Point], i: Int) -> Segment {
  require 0 <= i < outline.size

  Segment { from: outline[i], to: outline[(i + 1) % outline.size] }
}

// This is positive if the point is to the left of the line, and negative if it's to the right.
spec fn turn(line: Segment, point: Point) -> Int {
  (line.to.x - line.from.x) * (point.y - line.from.y)
    - (line.to.y - line.from.y) * (point.x - line.from.x)
}

// Whether a ray that runs east from just north of the point meets the side.
spec fn is_east_of(side: Segment, point: Point) -> Bool {
  (side.from.y > point.y) != (side.to.y > point.y)
    and (turn(side, point) > 0) == (side.to.y > side.from.y)
}

// Among the first `sides` sides.
spec fn count_east_of(outline: [Point], point: Point, sides: Int) -> Int {
  require 0 <= sides <= outline.size

  range_list(0, sides).count(i => is_east_of(side_at(outline, i), point))
}

// This is worked out along one ray, and the two lemmas below show that it means what it should.
pub spec fn is_inside(outline: [Point], point: Point) -> Bool {
  count_east_of(outline, point, outline.size) % 2 == 1
}

// The answer for a point on the outline may be either.
pub fn encloses(outline: [Point], point: Point) -> Bool {
  claim result == is_inside(outline, point)

  var is_odd = false
  for i, from in outline {
    invariant is_odd == (count_east_of(outline, point, i) % 2 == 1)

    to = outline[(i + 1) % outline.size]
    if (from.y > point.y) == (to.y > point.y) { continue }
    is_on_left = (to.x - from.x) * (point.y - from.y) > (to.y - from.y) * (point.x - from.x)
    if is_on_left == (to.y > from.y) { is_odd = not is_odd }
  }

  is_odd
}

spec fn lies_on(line: Segment, point: Point) -> Bool {
  turn(line, point) == 0
    and min(line.from.x, line.to.x) <= point.x <= max(line.from.x, line.to.x)
    and min(line.from.y, line.to.y) <= point.y <= max(line.from.y, line.to.y)
}

// An end of one segment is on the other.
spec fn touches(a: Segment, b: Segment) -> Bool {
  lies_on(a, b.from) or lies_on(a, b.to) or lies_on(b, a.from) or lies_on(b, a.to)
}

// Each segment has an end on either side of the other. This is for those that don't touch.
spec fn crosses(a: Segment, b: Segment) -> Bool {
  (turn(a, b.from) > 0) != (turn(a, b.to) > 0) and (turn(b, a.from) > 0) != (turn(b, a.to) > 0)
}

spec fn count_crossed(outline: [Point], path: Segment, sides: Int) -> Int {
  require 0 <= sides <= outline.size

  range_list(0, sides).count(i => crosses(path, side_at(outline, i)))
}

// All that's north of an outline is outside it.
pub proof fn beyond_is_outside(outline: [Point], point: Point) {
  require every corner in outline { corner.y < point.y }
  claim not is_inside(outline, point)
}

// A path in any direction goes in or out each time that it crosses the outline, and only then. With
// the lemma above, that settles what's inside, for an outline of any shape and size.
pub proof fn crossing_changes_side(outline: [Point], path: Segment) {
  require every i in 0..outline.size { not touches(path, side_at(outline, i)) }
  claim (is_inside(outline, path.from) != is_inside(outline, path.to))
    == (count_crossed(outline, path, outline.size) % 2 == 1)

  if outline.size > 0 { crossings_so_far(outline, path, outline.size) }
}

// So a path that keeps apart from the outline ends on the side where it began.
pub proof fn stays_on_its_side(outline: [Point], path: Segment, gap: Int) {
  require every i in 0..outline.size { are_apart(path, side_at(outline, i), gap) }
  claim is_inside(outline, path.from) == is_inside(outline, path.to)

  prove every i in 0..outline.size {
    not touches(path, side_at(outline, i)) and not crosses(path, side_at(outline, i))
  } by {
    apart_never_meet(path, side_at(outline, i), gap)
  }

  none_crossed(outline, path, outline.size)

  crossing_changes_side(outline, path)
}

// An outline of two points goes out and back along the same side, and encloses nothing beside it.
pub proof fn corridor_has_one_side(ends: [Point], path: Segment, gap: Int) {
  require ends.size == 2
  claim if are_apart(path, side_at(ends, 0), gap) {
    are_apart(path, side_at(ends, 1), gap) and not is_inside(ends, path.from)
  }

  (out, back) = (side_at(ends, 0), side_at(ends, 1))
  if are_apart(path, out, gap) {
    prove every n: Int {
      every i in 0..=n {
        every j in 0..=n {
          if n > 0 { are_points_apart(path, back, gap, i, j, n) }
        }
      }
    } by {
      prove are_points_apart(path, out, gap, i, n - j, n)
    }

    apart_never_meet(path, out, gap)
    east_either_way(out, path.from)
  }
}

// A coordinate that's `part / whole` of the way from one value to another, times `whole`.
spec fn between(from: Int, to: Int, part: Int, whole: Int) -> Int {
  from * (whole - part) + to * part
}

// Whether the point `i / n` of the way along `a` is more than `gap` from the one `j / n` along `b`.
spec fn are_points_apart(a: Segment, b: Segment, gap: Int, i: Int, j: Int, n: Int) -> Bool {
  east = between(a.from.x, a.to.x, i, n) - between(b.from.x, b.to.x, j, n)
  north = between(a.from.y, a.to.y, i, n) - between(b.from.y, b.to.y, j, n)
  square(east) + square(north) > square(gap * n)
}

// Every point of one segment is more than `gap` from every point of the other.
pub spec fn are_apart(a: Segment, b: Segment, gap: Int) -> Bool {
  every n: Int {
    every i in 0..=n {
      every j in 0..=n {
        if n > 0 { are_points_apart(a, b, gap, i, j, n) }
      }
    }
  }
}

// Whether the segments are more than `gap` apart everywhere.
pub fn keeps_apart(a: Segment, b: Segment, gap: Gap) -> Bool {
  claim if result { are_apart(a, b, gap) }

  // The shortest line between two segments is square to one of them, or joins two of their ends.
  is_gap_along(direction(a.from, a.to).turned(), a, b, gap)
    or is_gap_along(direction(b.from, b.to).turned(), a, b, gap)
    or is_gap_along(direction(a.from, b.from), a, b, gap)
    or is_gap_along(direction(a.from, b.to), a, b, gap)
    or is_gap_along(direction(a.to, b.from), a, b, gap)
    or is_gap_along(direction(a.to, b.to), a, b, gap)
}

// Whether the shadows of the segments on this axis are more than `gap` apart.
fn is_gap_along(axis: Direction, a: Segment, b: Segment, gap: Gap) -> Bool {
  claim if result { are_apart(a, b, gap) }

  (from, to) = (axis.dot(a.from), axis.dot(a.to))
  Shadow { axis, low: min(from, to), high: max(from, to) }.keeps_apart(b, gap)
}

// The stretch of an axis that a shape takes up, times the axis's length.
pub data Shadow { axis: Direction, low: Int, high: Int }

pub spec fn shadow(axis: Direction, point: Point) -> Int { axis.x * point.x + axis.y * point.y }

pub spec fn Shadow.has(self, point: Point) -> Bool { @low <= shadow(@axis, point) <= @high }

// Whether all that casts this shadow is more than `gap` from the segment.
pub fn Shadow.keeps_apart(self, b: Segment, gap: Gap) -> Bool {
  claim if result {
    every a: Segment {
      if @has(a.from) and @has(a.to) { are_apart(a, b, gap) }
    }
  }

  (from, to) = (@axis.dot(b.from), @axis.dot(b.to))
  lead = max(@low - max(from, to), min(from, to) - @high)
  if lead <= 0 or i128(lead) * lead <= i128(gap * gap) * @axis.squared_length() { return false }

  prove every a: Segment {
    if @has(a.from) and @has(a.to) { are_apart(a, b, gap) }
  } by {
    shadows_part_segments(@axis, a, b, gap, lead)
  }

  true
}
