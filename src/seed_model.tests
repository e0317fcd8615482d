// A plain model of where seed lands, which shares nothing with the planner or the plan's check.
import math { tau }
import ./geometry { Point, Segment }
import ./job { Area, Job }

// A grid of points over a swath. The outer ones are `inset` from its outline, to allow for
// rounding.
pub fn swath_points(
  pass: Segment,
  width: F64,
  inset: F64 = 5.0,
  rows: Int = 12,
  columns: Int = 2,
) -> List<(F64, F64)> {
  (east, north) = (F64(pass.to.x - pass.from.x), F64(pass.to.y - pass.from.y))
  length = east.hypot(north)
  var points = List<(F64, F64)>()
  for row in 0..=rows {
    ahead = (inset + (length - 2.0 * inset) * F64(row) / F64(rows)) / length
    for column in 0..=columns {
      aside = (F64(column) / F64(columns) - 0.5) * (width - 2.0 * inset) / length
      points.push(
        (
          F64(pass.from.x) + east * ahead + north * aside,
          F64(pass.from.y) + north * ahead - east * aside,
        )
      )
    }
  }

  points
}

pub fn is_under(pass: Segment, width: F64, x: F64, y: F64) -> Bool {
  (east, north) = (F64(pass.to.x - pass.from.x), F64(pass.to.y - pass.from.y))
  (dx, dy) = (x - F64(pass.from.x), y - F64(pass.from.y))
  length = east.hypot(north)
  0.0 <= (dx * east + dy * north) / length <= length
    and (dx * north - dy * east).abs() / length <= width / 2.0
}

pub fn is_sowable(field: Job, x: F64, y: F64) -> Bool {
  is_wound_around(field.boundary, x, y)
    and field.areas.all(obstacle => distance_to_area(obstacle, x, y) > 0.0)
}

// This is 0 for a point that's in the area.
pub fn distance_to_area(obstacle: Area, x: F64, y: F64) -> F64 {
  if not obstacle.is_line and is_wound_around(obstacle.outline, x, y) { return 0.0 }
  var least = F64.infinity()
  for ends in edges_of(obstacle) { least = min(least, distance_to(ends, x, y)) }
  max(least - F64(obstacle.radius), 0.0)
}

// Each point is joined to the next, and the last to the first unless the area is a line.
pub fn edges_of(obstacle: Area) -> List<[Point; 2]> {
  points = obstacle.outline
  var edges = List<[Point; 2]>()
  for i in 1..points.size { edges.push([points[i - 1], points[i]]) }
  if not obstacle.is_line { edges.push([points[points.size - 1], points[0]]) }
  edges
}

fn is_wound_around(corners: [Point], x: F64, y: F64) -> Bool { windings(corners, x, y) != 0 }

// Adds up the angles that the sides take up, as seen from the point, in whole turns.
pub fn windings(corners: [Point], x: F64, y: F64) -> Int {
  var turned = 0.0
  for i, a in corners {
    b = corners[(i + 1) % corners.size]
    (ax, ay, bx, by) = (F64(a.x) - x, F64(a.y) - y, F64(b.x) - x, F64(b.y) - y)
    turned += (ax * by - ay * bx).atan2(ax * bx + ay * by)
  }

  (turned / tau).round().to_int() else panic("it's finite")
}

pub fn distance_to(corners: [Point], x: F64, y: F64) -> F64 {
  var least = F64.infinity()
  for i, a in corners {
    b = corners[(i + 1) % corners.size]
    (east, north, dx, dy) = (F64(b.x - a.x), F64(b.y - a.y), x - F64(a.x), y - F64(a.y))
    part = if a == b {
      0.0
    } else {
      ((dx * east + dy * north) / (east * east + north * north)).clamp(0.0, 1.0)
    }

    least = min(least, (dx - part * east).hypot(dy - part * north))
  }

  least
}

pub fn cross(a: [Point; 2], b: [Point; 2]) -> Bool { divides(a, b) and divides(b, a) }

// Whether the two points are on opposite sides of the line.
fn divides(line: [Point; 2], points: [Point; 2]) -> Bool {
  [a, b] = line
  [first, second] = points
  turn(a, b, first) * turn(a, b, second) < 0
}

fn turn(a: Point, b: Point, c: Point) -> Int {
  ((b.x - a.x) * (c.y - a.y) - (b.y - a.y) * (c.x - a.x)).sign()
}
