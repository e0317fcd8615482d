// A slow, plain model of the way home, which shares nothing with the router. It gives obstacles a
// wider berth than the router may, so the router has to find a way that's no longer. That's a fifth
// more than they need, but never more than 2.2 m.
import math { tau }
import ./geometry { Point }
import ./job { Job }
import ./samples
import ./seed_model

// Paths stay more than `berth` from the line between the two ends.
data Wall { ends: [Point; 2], berth: F64 }

// A place to turn, and the length of the way home from there.
data Waypoint { point: Point, homeward: F64 }

pub type Reach { walls: List<Wall>, waypoints: List<Waypoint> }

pub fn Reach.new(field: Job) -> Reach {
  var reach = Reach { walls: [], waypoints: [] }
  var waiting = field.stops.map(point => Waypoint { point, homeward: 0.0 })
  for area in field.areas.filter(area => area.kind.is_off_limits) {
    needed = area.radius + field.clearance
    berth = min(F64(needed + 5) / (tau / 16.0).cos(), F64(needed + 105))
    spoke = min((needed + 10) * 6 / 5, needed + 220)
    var spokes = List.filled(8, spoke)
    while F64(spoke) * (tau / F64(2 * spokes.size)).cos() < berth + 1.0 { spokes.push(spoke) }
    for ends in seed_model.edges_of(area) { reach.walls.push(Wall { ends, berth }) }
    for corner in area.outline {
      for point in samples.star(corner.x, corner.y, spokes) {
        waiting.push(Waypoint { point, homeward: F64.infinity() })
      }
    }
  }

  // This is Dijkstra's algorithm.
  while waiting.find_min_by(waypoint => waypoint.homeward) is some(nearest) {
    settled = waiting.swap_remove(nearest)
    reach.waypoints.push(settled)
    for edit other in waiting { other.homeward = reach.shorter(other, settled) }
  }

  reach
}

// The way to whichever stop is nearest. This is infinite if the model finds no way.
pub fn Reach.homeward(self, point: Point) -> F64 {
  var best = Waypoint { point, homeward: F64.infinity() }
  for waypoint in @waypoints { best.homeward = @shorter(best, waypoint) }
  best.homeward
}

// The way that's known from `start`, or the one through `next` if that's clear and shorter.
fn Reach.shorter(self, start: Waypoint, next: Waypoint) -> F64 {
  length = gap([start.point], next.point) + next.homeward
  if length >= start.homeward { return start.homeward }
  if @walls.any(wall => wall.blocks([start.point, next.point])) { start.homeward } else { length }
}

fn Wall.blocks(self, path: [Point; 2]) -> Bool {
  seed_model.cross(path, @ends)
    or path.any(end => gap(@ends, end) <= @berth)
    or @ends.any(end => gap(path, end) <= @berth)
}

pub fn gap(line: [Point], point: Point) -> F64 {
  seed_model.distance_to(line, F64(point.x), F64(point.y))
}
