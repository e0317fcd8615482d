// The rectangle that a pass sows, in exact arithmetic. This shares nothing with the code that lays
// the passes, so it can check them.
part swath_proofs

import ./geometry { Direction, Gap, Point, Segment, Shadow, direction, square }
import ./job { Width }

// How much shorter and narrower a swath is taken to be, to allow for rounding.
pub type Trim = Int where 0 <= it <= 10

// Whether the point gets seed from the pass, and is at least half of `trim` from each side and each
// end of its swath. The lengths are squared, since they're seldom whole.
pub spec fn is_under(pass: Segment, width: Int, trim: Int, point: Point) -> Bool {
  to_end = squared_length(pass) - magnitude(ahead(pass, point))
  pass.from != pass.to
    and to_end >= 0
    and square(to_end) >= square(trim) * squared_length(pass)
    and square(aside(pass, point)) <= square(width - trim) * squared_length(pass)
}

// For a pass that runs north, that's plainly the right rectangle.
pub proof fn northward_swath(pass: Segment, width: Width, trim: Trim, point: Point) {
  require pass.from.x == pass.to.x, pass.from.y < pass.to.y

  spec to_end = min(point.y - pass.from.y, pass.to.y - point.y)
  spec to_path = magnitude(point.x - pass.from.x)
  claim is_under(pass, width, trim, point) == (2 * to_end >= trim and width - 2 * to_path >= trim)

  length = pass.to.y - pass.from.y
  prove squared_length(pass) == square(length)
  prove squared_length(pass) - magnitude(ahead(pass, point)) == 2 * to_end * length
  prove magnitude(aside(pass, point)) == 2 * to_path * length
  roots_keep_order(trim * length, 2 * to_end * length)
  roots_keep_order(aside(pass, point), (width - trim) * length)
  scaling_keeps_order(trim, 2 * to_end, length)
  scaling_keeps_order(width - trim, 2 * to_path, length)
}

// How far the point is ahead of the pass's middle, times twice the pass's length.
spec fn ahead(pass: Segment, point: Point) -> Int {
  (pass.to.x - pass.from.x) * (2 * point.x - pass.from.x - pass.to.x)
    + (pass.to.y - pass.from.y) * (2 * point.y - pass.from.y - pass.to.y)
}

// How far it is to the left, in the same units.
spec fn aside(pass: Segment, point: Point) -> Int {
  (pass.to.x - pass.from.x) * (2 * point.y - pass.from.y - pass.to.y)
    - (pass.to.y - pass.from.y) * (2 * point.x - pass.from.x - pass.to.x)
}

spec fn squared_length(pass: Segment) -> Int {
  square(pass.to.x - pass.from.x) + square(pass.to.y - pass.from.y)
}

spec fn magnitude(n: Int) -> Int { max(n, -n) }

// A trimmed swath. Its limits are in the units of `ahead` and `aside`, and are rounded up. It has
// its middle even if all the rest is trimmed away, so that no pass is too small to be checked.
pub type Swath { pass: Segment, pub readonly middle: Point, most_ahead: Int, most_aside: Int }

pub spec fn Swath.has(self, point: Point) -> Bool {
  point == @middle
    or (@pass.from != @pass.to
      and magnitude(ahead(@pass, point)) <= @most_ahead
      and magnitude(aside(@pass, point)) <= @most_aside)
}

pub fn Swath.new(pass: Segment, width: Width, trim: Trim) -> Swath {
  claim every point: Point {
    if is_under(pass, width, trim, point) { result.has(point) }
  }

  step = direction(pass.from, pass.to)
  (trimmed, most_aside) = (scaled_length(pass, trim), scaled_length(pass, width - trim) + 1)
  most_ahead = step.squared_length() - trimmed
  prove every point: Point {
    if is_under(pass, width, trim, point) {
      magnitude(ahead(pass, point)) <= most_ahead and magnitude(aside(pass, point)) <= most_aside
    }
  } by {
    roots_keep_order(trimmed, squared_length(pass) - magnitude(ahead(pass, point)))
    roots_keep_order(most_aside, aside(pass, point))
  }

  Swath { pass, middle: pass.point_at(1, 2), most_ahead, most_aside }
}

// The pass's true length times the factor, rounded down, by Newton's method.
fn scaled_length(pass: Segment, factor: Gap) -> Size {
  claim square(result) <= square(factor) * squared_length(pass) < square(result + 1)

  squared = i128(factor * factor) * direction(pass.from, pass.to).squared_length()
  var root: Size = factor * pass.length()
  while i128(root) * root > squared {
    // A step never goes below the true root, rounded down.
    invariant squared < square(root + 1)

    root = Size((root + squared / root) / 2)
  }

  root
}

// This is rounded outward, so it also has the parts of the swath between whole points.
pub fn Swath.shadow_on(self, axis: Direction) -> Shadow {
  claim result.axis == axis
  claim every point: Point {
    if @has(point) { result.has(point) }
  }

  middle = axis.dot(@middle)
  step = direction(@pass.from, @pass.to)
  if @pass.from == @pass.to or @most_ahead < 0 { return Shadow { axis, low: middle, high: middle } }

  along = (axis.x * step.x + axis.y * step.y).abs()
  across = (axis.y * step.x - axis.x * step.y).abs()
  size = (i128(@most_ahead) * along + i128(@most_aside) * across) / step.squared_length() + 1
  ends = axis.dot(@pass.from) + axis.dot(@pass.to)
  prove every point: Point {
    if @has(point) and point != @middle {
      magnitude(2 * geometry.shadow(axis, point) - ends) <= size
    }
  } by {
    falls_in_shadow(self, axis, point, size)
  }

  Shadow {
    axis,
    low: min(middle, Int((ends - size).floor_div(2))),
    high: max(middle, Int((ends + size + 1).floor_div(2))),
  }
}

// Whether all of the swath is more than `gap` from the outline, and so on one side of it.
pub fn Swath.keeps_apart(self, outline: [Point], gap: Gap) -> Bool {
  claim if result {
    every point: Point {
      if @has(point) {
        geometry.is_inside(outline, point) == geometry.is_inside(outline, @middle)
          and every i in 0..outline.size {
            geometry.are_apart(
              Segment { from: point, to: point },
              geometry.side_at(outline, i),
              gap,
            )
          }
      }
    }
  }

  step = direction(@pass.from, @pass.to)
  (across, along) = (@shadow_on(step.turned()), @shadow_on(step))
  for i, from in outline {
    invariant every j in 0..i { @is_apart_from(geometry.side_at(outline, j), gap) }

    side = Segment { from, to: outline[(i + 1) % outline.size] }
    is_apart = across.keeps_apart(side, gap)
      or along.keeps_apart(side, gap)
      or @is_gap_along(direction(side.from, side.to).turned(), side, gap)
      or @is_gap_along(direction(@nearest_to(side.from), side.from), side, gap)
      or @is_gap_along(direction(@nearest_to(side.to), side.to), side, gap)
    if not is_apart { return false }
  }

  prove every point: Point {
    if @has(point) {
      geometry.is_inside(outline, point) == geometry.is_inside(outline, @middle)
    }
  } by {
    geometry.stays_on_its_side(outline, Segment { from: @middle, to: point }, gap)
  }

  true
}

// Two rectangles that don't meet have a gap between their shadows, along or across one of them.
pub fn Swath.misses(self, other: Swath) -> Bool {
  claim if result {
    every point: Point { not (@has(point) and other.has(point)) }
  }

  for pass in [@pass, other.pass] {
    step = direction(pass.from, pass.to)
    for axis in [step, step.turned()] {
      (own, others) = (@shadow_on(axis), other.shadow_on(axis))
      if own.high < others.low or others.high < own.low { return true }
    }
  }

  false
}

spec fn Swath.is_apart_from(self, side: Segment, gap: Int) -> Bool {
  every line: Segment {
    if @has(line.from) and @has(line.to) { geometry.are_apart(line, side, gap) }
  }
}

fn Swath.is_gap_along(self, axis: Direction, side: Segment, gap: Gap) -> Bool {
  claim if result { @is_apart_from(side, gap) }

  @shadow_on(axis).keeps_apart(side, gap)
}

// This is rounded, and only suggests an axis to try.
fn Swath.nearest_to(self, point: Point) -> Point {
  if @pass.from == @pass.to or @most_ahead < 0 { return @middle }

  (x, y) = (F64(@pass.to.x - @pass.from.x), F64(@pass.to.y - @pass.from.y))
  (ends_x, ends_y) = (F64(@pass.from.x + @pass.to.x), F64(@pass.from.y + @pass.to.y))
  (east, north) = (F64(2 * point.x) - ends_x, F64(2 * point.y) - ends_y)
  forward = (x * east + y * north).clamp(-F64(@most_ahead), F64(@most_ahead)) / (x * x + y * y)
  left = (x * north - y * east).clamp(-F64(@most_aside), F64(@most_aside)) / (x * x + y * y)
  Point { x: half_of(ends_x + forward * x - left * y), y: half_of(ends_y + forward * y + left * x) }
}

fn half_of(value: F64) -> Int {
  (value / 2.0).round().to_int() else panic("a place is finite")
}
