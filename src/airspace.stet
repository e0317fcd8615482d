// Where the drone may fly, and the corners at which a detour may turn.
import math { pi, tau }
import ./geometry { Point, Segment }
import ./ground { nearest, rounding_slack }
import ./job { Area, Job, Margin }

// An area that's off limits. It and its clearance lie within `reach` of `centre`.
type Hazard { area: Area, centre: Point, reach: F64 }

pub type Airspace { hazards: List<Hazard>, clearance: Margin }

// A vertex of a polygon that's drawn around a hazard and its clearance. The polygon turns by twice
// an angle there, whose sine is `bend`, and (`east`, `north`) is a unit step away from the hazard's
// `vertex`.
pub type Corner {
  pub readonly point: Point,
  vertex: Point,
  east: F64,
  north: F64,
  bend: F64,
  margin: F64,
}

// A detour goes around a small circle as an octagon would, and around a larger one by sides of at
// most this many centimetres. So it strays no more than a metre from either.
const sharpest_turn = tau / 8.0
const longest_side = 1_000.0

pub fn Airspace.new(job: Job) -> Airspace {
  hazards = job.obstacles().filter(area => area.kind.is_off_limits).map(area => {
    count = area.outline.size
    centre = Point { x: area.outline.sum(p => p.x) / count, y: area.outline.sum(p => p.y) / count }
    farthest =
      area.outline.map(p => geometry.distance(centre, p)).max() else panic("an outline has a point")
    Hazard { area, centre, reach: F64(farthest + area.radius + job.clearance) + rounding_slack }
  })

  Airspace { hazards, clearance: job.clearance }
}

// Whether a drone that's outside every hazard can fly this path.
pub fn Airspace.is_clear(self, path: Segment) -> Bool {
  @hazards.all(hazard => not hazard.may_touch(path) or hazard.area.keeps_apart(path, @clearance))
}

// A quick test, which spares most hazards the exact one.
fn Hazard.may_touch(self, path: Segment) -> Bool {
  (east, north) = (F64(path.to.x - path.from.x), F64(path.to.y - path.from.y))
  (x, y) = (F64(@centre.x - path.from.x), F64(@centre.y - path.from.y))
  closest = ((x * east + y * north) / max(east * east + north * north, 1.0)).clamp(0.0, 1.0)
  (x - closest * east).powi(2) + (y - closest * north).powi(2) <= @reach * @reach
}

// The corners of all the hazards, including those that are blocked.
pub fn Airspace.corners(self) -> List<Corner> {
  @hazards.flat_map(hazard => corners_around(hazard.area, @clearance))
}

// Whether the corner is inside a hazard or its clearance.
pub fn Airspace.blocks(self, corner: Corner) -> Bool {
  spot = Segment { from: corner.point, to: corner.point }
  @hazards.any(hazard => hazard.may_touch(spot) and hazard.area.is_near(corner.point, @clearance))
}

// Rounds the outside of each bend in the outline. Where that's the inside of the area, the corners
// are blocked, so it doesn't matter which way the outline winds.
fn corners_around(area: Area, clearance: Margin) -> List<Corner> {
  margin = F64(area.radius + clearance) + rounding_slack
  most_turn = min(sharpest_turn, 2.0 * (longest_side / 2.0).atan2(margin))
  count = area.outline.size
  var corners = List<Corner>()
  for i, vertex in area.outline {
    arc = if count == 1 {
      Arc { start: 0.0, sweep: tau }
    } else {
      outside_of_bend(area.outline[(i + count - 1) % count], vertex, area.outline[(i + 1) % count])
    }

    turns = nearest((arc.sweep / most_turn).ceil())
    for turn in 0..turns {
      half_turn = arc.sweep / F64(2 * turns)
      angle = arc.start + half_turn * F64(2 * turn + 1)
      (east, north) = (angle.cos(), angle.sin())
      out = margin / half_turn.cos()
      point = Point { x: vertex.x + nearest(east * out), y: vertex.y + nearest(north * out) }
      corners.push(Corner { point, vertex, east, north, bend: half_turn.sin(), margin })
    }
  }

  corners
}

// A range of directions, in radians counterclockwise from east.
type Arc { start: F64, sweep: F64 }

// The directions from a vertex that lead away from both of its neighbours.
fn outside_of_bend(before: Point, vertex: Point, after: Point) -> Arc {
  back = F64(before.y - vertex.y).atan2(F64(before.x - vertex.x))
  on = F64(after.y - vertex.y).atan2(F64(after.x - vertex.x))
  inside = (on - back) - tau * ((on - back) / tau).round()
  sweep = pi - inside.abs()
  Arc { start: back + inside / 2.0 + pi - sweep / 2.0, sweep }
}

// Whether a shortest route could join this corner to the point. It would only graze the polygon,
// unless the point is so close that it may be between the polygon and the hazard.
pub fn Corner.may_join(self, other: Point) -> Bool {
  (east, north) = (F64(other.x - @point.x), F64(other.y - @point.y))
  length = (east * east + north * north).sqrt()
  length <= min(@margin, 2.0 * longest_side)
    or (east * @east + north * @north).abs() <= length * @bend + 2.0 * rounding_slack
}

// A point between a corner and its hazard can see no other corner of that curve. Its other ways out
// are along the tangent, to either side, and a route may go on from those in any direction. Returns
// none for a point that's elsewhere.
pub fn Corner.exits(self, from: Point) -> List<Corner>? {
  // This quick test rules out nearly every corner.
  if F64(geometry.direction(from, @point).squared_length()) > longest_side.powi(2) { return none }

  out = geometry.distance(@vertex, @point)
  half_side = F64(out) * @bend + rounding_slack
  if F64(geometry.distance(from, @point)) > half_side { return none }

  height = geometry.distance(@vertex, from)
  if not (0 < height <= out) { return none }

  (east, north) = (F64(from.x - @vertex.x) / F64(height), F64(from.y - @vertex.y) / F64(height))
  [half_side, -half_side].map(aside => {
    point = Point {
      x: from.x + nearest(east * rounding_slack - north * aside),
      y: from.y + nearest(north * rounding_slack + east * aside),
    }

    Corner { ..self, point, east, north, bend: 1.0 }
  })
}
