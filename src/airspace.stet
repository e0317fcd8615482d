// Where the drone may fly, and the corners at which a detour may turn.
import math { pi, tau }
import ./boxes { Bounds, BoxTree }
import ./floats { rounded, rounded_up }
import ./geometry { Gap, Point, Segment }
import ./ground { rounding_slack }
import ./job { Area, Job, Margin }

// A side of a hazard, which every path stays more than `gap` from.
type Wall { side: Segment, gap: Gap }

// A hazard is an area that's off limits, or a span of such a line.
pub type Airspace {
  hazards: List<Area>,
  hazard_tree: BoxTree,
  walls: List<Wall>,
  wall_tree: BoxTree,
  clearance: Margin,
}

// A vertex of a polygon that's drawn around a hazard and its clearance. The polygon turns by twice
// an angle there, whose sine is `bend`, and (`east`, `north`) is a unit step away from the hazard's
// `vertex`.
pub type Corner {
  pub readonly point: Point,
  vertex: Point,
  east: F64,
  north: F64,
  bend: F64,
  margin: F64,
}

// A detour goes around a small circle as an octagon would, and around a larger one by sides of at
// most this many centimetres. So it strays no more than a metre from either.
const sharpest_turn = tau / 8.0
pub const longest_side = 1_000.0

pub fn Airspace.new(job: Job) -> Airspace {
  hazards = job.obstacles().filter(area => area.kind.is_off_limits)
  walls = hazards.flat_map(area => {
    geometry.sides_of(area.outline).map(side => Wall { side, gap: area.radius + job.clearance })
  })

  Airspace {
    hazard_tree: BoxTree(hazards.map(area => Bounds.of(area.outline))),
    wall_tree: BoxTree(walls.map(wall => wall.bounds())),
    hazards,
    walls,
    clearance: job.clearance,
  }
}

fn Wall.bounds(self) -> Bounds {
  Bounds.around(@side.from, @gap).joined(Bounds.around(@side.to, @gap))
}

fn Wall.blocks(self, path: Segment) -> Bool {
  @bounds().meets(path) and not geometry.keeps_apart(path, @side, @gap)
}

// Whether a drone that's outside every hazard can fly this path.
pub fn Airspace.is_clear(self, path: Segment) -> Bool { @wall_across(path) is none }

fn Airspace.wall_across(self, path: Segment) -> Size? {
  @wall_tree.find_along(path, i => @walls[i].blocks(path))
}

// A point that many paths are tried from. It keeps the last wall that was met in each direction,
// since that's likely to block the next path too.
pub type Lookout { pub readonly point: Point, last_walls: [Size?; 32] }

pub fn Lookout.new(point: Point) -> Lookout { Lookout { point, last_walls: [none; 32] } }

// Each quarter of the compass has eight sectors.
fn Lookout.sector_of(self, to: Point) -> Size {
  step = geometry.direction(@point, to)
  quarter = (if step.x < 0 { 2 } else { 0 }) + (if step.y < 0 { 1 } else { 0 })
  8 * quarter + 8 * step.x.abs() / (step.x.abs() + step.y.abs() + 1)
}

// Whether the path to the point is clear.
pub fn Lookout.sees(edit self, to: Point, space: Airspace) -> Bool {
  if @knows_hidden([to], space) { return false }
  @last_walls[@sector_of(to)] = space.wall_across(Segment { from: @point, to }) else return true
  false
}

// Whether one wall that's been met hides all these points. Its shadow is convex, so it then hides
// all that's between them too.
pub fn Lookout.knows_hidden(self, points: [Point], space: Airspace) -> Bool {
  wall = @last_walls[@sector_of(points[0])] else return false
  points.all(to => space.walls[wall].blocks(Segment { from: @point, to }))
}

// The corners of all the hazards, including those that are blocked.
pub fn Airspace.corners(self) -> List<Corner> {
  @hazards.flat_map(area => corners_around(area, @clearance))
}

// Whether the corner is inside a hazard or its clearance.
pub fn Airspace.blocks(self, corner: Corner) -> Bool {
  spot = Segment { from: corner.point, to: corner.point }
  not @is_clear(spot)
    or @hazard_tree.find_along(spot, i => @hazards[i].encloses(corner.point)) is not none
}

// Rounds the outside of each bend in the outline. Where that's the inside of the area, the corners
// are blocked, so it doesn't matter which way the outline winds.
fn corners_around(area: Area, clearance: Margin) -> List<Corner> {
  margin = F64(area.radius + clearance) + rounding_slack
  most_turn = min(sharpest_turn, 2.0 * (longest_side / 2.0).atan2(margin))
  count = area.outline.size
  var corners = List<Corner>()
  for i, vertex in area.outline {
    arc = if count == 1 {
      Arc { start: 0.0, sweep: tau }
    } else {
      outside_of_bend(area.outline[(i + count - 1) % count], vertex, area.outline[(i + 1) % count])
    }

    turns = rounded_up(arc.sweep / most_turn)
    for turn in 0..turns {
      half_turn = arc.sweep / F64(2 * turns)
      angle = arc.start + half_turn * F64(2 * turn + 1)
      (east, north) = (angle.cos(), angle.sin())
      out = margin / half_turn.cos()
      point = Point { x: vertex.x + rounded(east * out), y: vertex.y + rounded(north * out) }
      corners.push(Corner { point, vertex, east, north, bend: half_turn.sin(), margin })
    }
  }

  corners
}

// A range of directions, in radians counterclockwise from east.
type Arc { start: F64, sweep: F64 }

// The directions from a vertex that lead away from both of its neighbours.
fn outside_of_bend(before: Point, vertex: Point, after: Point) -> Arc {
  back = F64(before.y - vertex.y).atan2(F64(before.x - vertex.x))
  on = F64(after.y - vertex.y).atan2(F64(after.x - vertex.x))
  inside = (on - back) - tau * ((on - back) / tau).round()
  sweep = pi - inside.abs()
  Arc { start: back + inside / 2.0 + pi - sweep / 2.0, sweep }
}

// Whether a shortest route could join this corner to the point. It would only graze the polygon,
// unless the point is so close that it may be between the polygon and the hazard.
pub fn Corner.may_join(self, other: Point) -> Bool {
  (east, north) = (F64(other.x - @point.x), F64(other.y - @point.y))
  length = (east * east + north * north).sqrt()
  length <= min(@margin, 2.0 * longest_side)
    or (east * @east + north * @north).abs() <= length * @bend + 2.0 * rounding_slack
}

// If this is false, the corner may join no point in the box. The ground that's too far outward to
// join is convex, and so is the ground that's too far inward.
pub fn Corner.may_join_any(self, bounds: Bounds) -> Bool {
  others = bounds.corners()
  others.any(other => @may_join(other) or @is_outward(other) != @is_outward(others[0]))
    or F64(bounds.distance_to(@point)) <= 2.0 * longest_side
}

fn Corner.is_outward(self, other: Point) -> Bool {
  F64(other.x - @point.x) * @east + F64(other.y - @point.y) * @north > 0.0
}

// A point between a corner and its hazard can see no other corner of that curve. Its other ways out
// are along the tangent, to either side, and a route may go on from those in any direction. Returns
// none for a point that's elsewhere.
pub fn Corner.exits(self, from: Point) -> List<Corner>? {
  if F64(geometry.direction(from, @point).squared_length()) > longest_side.powi(2) { return none }

  out = geometry.distance(@vertex, @point)
  half_side = F64(out) * @bend + rounding_slack
  if F64(geometry.distance(from, @point)) > half_side { return none }

  height = geometry.distance(@vertex, from)
  if not (0 < height <= out) { return none }

  (east, north) = (F64(from.x - @vertex.x) / F64(height), F64(from.y - @vertex.y) / F64(height))
  [half_side, -half_side].map(aside => {
    point = Point {
      x: from.x + rounded(east * rounding_slack - north * aside),
      y: from.y + rounded(north * rounding_slack + east * aside),
    }

    Corner { ..self, point, east, north, bend: 1.0 }
  })
}
