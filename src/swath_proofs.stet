// The arithmetic behind a swath's size and its shadow.
part of swath

proof fn roots_keep_order(a: Int, b: Int) {
  claim (square(a) <= square(b)) == (magnitude(a) <= magnitude(b))
}

// A point's shadow is that of its step ahead plus that of its step aside, and each has a limit.
proof fn falls_in_shadow(swath: Swath, axis: Direction, point: Point, size: Int) {
  spec pass = swath.pass
  spec along = axis.x * (pass.to.x - pass.from.x) + axis.y * (pass.to.y - pass.from.y)
  spec across = axis.y * (pass.to.x - pass.from.x) - axis.x * (pass.to.y - pass.from.y)
  spec limit = swath.most_ahead * magnitude(along) + swath.most_aside * magnitude(across)
  spec offset = 2 * geometry.shadow(axis, point)
    - geometry.shadow(axis, pass.from)
    - geometry.shadow(axis, pass.to)

  require swath.has(point), point != swath.middle, squared_length(pass) > 0
  require size >= limit / squared_length(pass)

  claim magnitude(offset) <= size

  prove offset * squared_length(pass) == ahead(pass, point) * along + aside(pass, point) * across
  product_is_limited(ahead(pass, point), swath.most_ahead, along)
  product_is_limited(aside(pass, point), swath.most_aside, across)
  quotient_is_limited(offset, squared_length(pass), limit)
}

proof fn product_is_limited(n: Int, most: Int, factor: Int) {
  require magnitude(n) <= most
  claim magnitude(n * factor) <= most * magnitude(factor)
}

proof fn quotient_is_limited(n: Int, divisor: Int, limit: Int) {
  require divisor > 0, magnitude(n * divisor) <= limit
  claim magnitude(n) <= limit / divisor
}
