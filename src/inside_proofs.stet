// Why counting along a ray tells the inside from the outside. A path, and the rays that run east
// from its two ends, fence off a region. An outline goes into that as often as it comes out, so it
// crosses the three of them an even number of times in all.
part of geometry

// Whether the corner is in that region.
spec fn is_fenced_off(path: Segment, corner: Point) -> Bool {
  (corner.y > path.from.y) != (corner.y > path.to.y)
    and (turn(path, corner) > 0) == (path.from.y > path.to.y)
}

proof fn crossings_so_far(outline: [Point], path: Segment, sides: Int) {
  require 0 <= sides <= outline.size, outline.size > 0
  require every i in 0..outline.size { not touches(path, side_at(outline, i)) }

  spec from_is_odd = count_east_of(outline, path.from, sides) % 2 == 1
  spec to_is_odd = count_east_of(outline, path.to, sides) % 2 == 1
  claim ((from_is_odd != to_is_odd) != (count_crossed(outline, path, sides) % 2 == 1))
    == (is_fenced_off(path, outline[0]) != is_fenced_off(path, outline[sides % outline.size]))

  if sides > 0 {
    side = side_at(outline, sides - 1)
    crossings_so_far(outline, path, sides - 1)
    crossings_of_side(path, side)
    prove (sides - 1) % outline.size == sides - 1
    one_more(
      count_crossed(outline, path, sides - 1),
      crosses(path, side),
      count_crossed(outline, path, sides),
    )
  }
}

proof fn none_crossed(outline: [Point], path: Segment, sides: Int) {
  require 0 <= sides <= outline.size
  require every i in 0..sides { not crosses(path, side_at(outline, i)) }
  claim count_crossed(outline, path, sides) == 0

  if sides > 0 { none_crossed(outline, path, sides - 1) }
}

proof fn one_more(before: Int, counts: Bool, after: Int) {
  require before >= 0, after == before + if counts { 1 } else { 0 }
  claim (after % 2 == 1) == ((before % 2 == 1) != counts)
}

proof fn crossings_of_side(path: Segment, side: Segment) {
  require not touches(path, side)
  claim ((is_east_of(side, path.from) != is_east_of(side, path.to)) != crosses(path, side))
    == (is_fenced_off(path, side.from) != is_fenced_off(path, side.to))

  for_end(path, side, path.from)
  for_end(path, side, path.to)
  for_end(side, path, side.from)
  for_end(side, path, side.to)
}

// What the heights of three points say about their turns. With this known at all four ends, the
// rest is a matter of signs.
proof fn for_end(own: Segment, other: Segment, end: Point) {
  require end == own.from or end == own.to
  require not lies_on(other, end)

  spec first = turn(own, other.from)
  spec second = turn(own, other.to)
  claim may_add_up(
    product_sign(first, other.to.y - end.y),
    product_sign(turn(other, end), own.to.y - own.from.y),
    product_sign(second, other.from.y - end.y),
  )
  claim if turn(other, end) == 0 { first == second or product_sign(first, second) > 0 }
  claim if turn(other, end) == 0 and other.from.y != other.to.y {
    product_sign(other.from.y - end.y, other.to.y - end.y) > 0
  }

  signs_add_up(
    first,
    other.to.y - end.y,
    turn(other, end),
    own.to.y - own.from.y,
    second,
    other.from.y - end.y,
  )
  signs_add_up(
    first,
    other.to.x - end.x,
    turn(other, end),
    own.to.x - own.from.x,
    second,
    other.from.x - end.x,
  )
}

spec fn product_sign(a: Int, b: Int) -> Int {
  if a == 0 or b == 0 { 0 } else if (a > 0) == (b > 0) { 1 } else { -1 }
}

// Whether numbers with the first two signs can add up to one with the third.
spec fn may_add_up(a: Int, b: Int, sum: Int) -> Bool {
  if a == 0 { sum == b } else if b == 0 or a == b { sum == a } else { true }
}

proof fn signs_add_up(a: Int, b: Int, c: Int, d: Int, e: Int, f: Int) {
  require a * b + c * d == e * f
  claim may_add_up(product_sign(a, b), product_sign(c, d), product_sign(e, f))
}

proof fn apart_never_meet(a: Segment, b: Segment, gap: Int) {
  require are_apart(a, b, gap)
  claim not touches(a, b) and not crosses(a, b)

  (along_a, along_b) = (max(blocks(a.from, a.to), 1), max(blocks(b.from, b.to), 1))

  // Each way of meeting gives a point that's on both segments.
  if lies_on(a, b.from) {
    place_on(a, b.from)
    shared_point(a, b, gap, blocks(a.from, b.from), 0, along_a)
  } else if lies_on(a, b.to) {
    place_on(a, b.to)
    shared_point(a, b, gap, blocks(a.from, b.to), along_a, along_a)
  } else if lies_on(b, a.from) {
    place_on(b, a.from)
    shared_point(a, b, gap, 0, blocks(b.from, a.from), along_b)
  } else if lies_on(b, a.to) {
    place_on(b, a.to)
    shared_point(a, b, gap, along_b, blocks(b.from, a.to), along_b)
  } else if crosses(a, b) {
    crossing_is_shared(a, b, gap)
  }
}

proof fn crossing_is_shared(a: Segment, b: Segment, gap: Int) {
  require crosses(a, b)
  claim not are_apart(a, b, gap)

  // They cross `i / n` of the way along `a`, and `j / n` along `b`.
  (i, j, n) = (turn(b, a.from), -turn(a, b.from), turn(b, a.from) - turn(b, a.to))
  if n > 0 { shared_point(a, b, gap, i, j, n) } else { shared_point(a, b, gap, -i, -j, -n) }
}

// The distance by way of a street grid, which is a whole number.
spec fn blocks(a: Point, b: Point) -> Int { max(a.x - b.x, b.x - a.x) + max(a.y - b.y, b.y - a.y) }

proof fn place_on(line: Segment, point: Point) {
  require lies_on(line, point)

  spec part = blocks(line.from, point)
  spec whole = max(blocks(line.from, line.to), 1)
  claim part <= whole
  claim between(line.from.x, line.to.x, part, whole) == point.x * whole
  claim between(line.from.y, line.to.y, part, whole) == point.y * whole
}

proof fn shared_point(a: Segment, b: Segment, gap: Int, i: Int, j: Int, n: Int) {
  require 0 <= i <= n, 0 <= j <= n, 0 < n <= Int.max_value()
  require between(a.from.x, a.to.x, i, n) == between(b.from.x, b.to.x, j, n)
  require between(a.from.y, a.to.y, i, n) == between(b.from.y, b.to.y, j, n)
  claim not are_apart(a, b, gap)
}

// It doesn't matter which way a side runs, unless the point is on it.
proof fn east_either_way(side: Segment, point: Point) {
  spec back = Segment { from: side.to, to: side.from }

  require not lies_on(side, point)

  claim is_east_of(side, point) == is_east_of(back, point)
}
