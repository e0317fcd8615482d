// Checks where a plan's seed lands.
import ./geometry { Direction, Point, Segment, Shadow }
import ./job { Area, Job, Width }
import ./swath { Swath, is_under }

// Seed may fall this many centimetres out of place. A swath may overhang by 2, and the rest is for
// rounding the ends of its pass, which also turns a short one a little.
const tolerance = 5

// Whether the pass's seed all lands in the field, and off every pond, tree and other area.
pub fn is_on_target(pass: Segment, job: Job) -> Bool {
  claim if result {
    every point: Point {
      if is_under(pass, job.drone.width, 2 * tolerance, point) { job.may_be_sown(point) }
    }
  }

  sown = Swath(pass, job.drone.width, 2 * tolerance)
  if not (sown.keeps_apart(job.boundary, 0) and geometry.encloses(job.boundary, sown.middle)) {
    return false
  }

  for area in job.areas {
    if not keeps_off(sown, area) { return false }
  }

  true
}

fn keeps_off(sown: Swath, area: Area) -> Bool {
  claim if result {
    every point: Point {
      if sown.has(point) {
        not area.has_inside(point) and area.is_apart_from(Segment { from: point, to: point }, 0)
      }
    }
  }

  if not area.is_line {
    return sown.keeps_apart(area.outline, area.radius) and not area.encloses(sown.middle)
  }

  for i in 0..area.outline.size - 1 {
    if not sown.keeps_apart(area.outline[i..i + 2], area.radius) { return false }
  }

  true
}

// Each swath is given half of the tolerance.
spec fn share_no_ground(a: Segment, b: Segment, width: Int) -> Bool {
  every point: Point {
    not (is_under(a, width, tolerance, point) and is_under(b, width, tolerance, point))
  }
}

spec fn none_share_ground(passes: [Segment], width: Int) -> Bool {
  every i in 0..passes.size {
    every j in 0..passes.size { i == j or share_no_ground(passes[i], passes[j], width) }
  }
}

// A pass's swath, and its shadow across the heading.
type Lane { pass: Segment, swath: Swath, shadow: Shadow }

spec fn Lane.has_all_its_seed(self, width: Int, across: Direction) -> Bool {
  @shadow.axis == across and every point: Point {
    if is_under(@pass, width, tolerance, point) { @swath.has(point) and @shadow.has(point) }
  }
}

fn Lane.new(pass: Segment, width: Width, across: Direction) -> Lane {
  claim result.pass == pass and result.has_all_its_seed(width, across)

  sown = Swath(pass, width, tolerance)
  Lane { pass, swath: sown, shadow: sown.shadow_on(across) }
}

// Whether no two swaths overlap. This works for any passes, and is quick for parallel ones.
pub fn sows_once(passes: [Segment], width: Width) -> Bool {
  claim if result { none_share_ground(passes, width) }

  longest = passes.max_by(pass => pass.length()) else return true
  across = geometry.direction(longest.from, longest.to).turned()
  var lanes = passes.map(pass => Lane(pass, width, across))
  spec as_flown = lanes
  lanes.sort_by(lane => lane.shadow.low)
  prove every lane in lanes { lane.has_all_its_seed(width, across) }
  for i, lane in lanes {
    invariant every done in 0..i {
      every j in done + 1..lanes.size { share_no_ground(lanes[done].pass, lanes[j].pass, width) }
    }

    for j in i + 1..lanes.size {
      invariant every done in i + 1..j { share_no_ground(lane.pass, lanes[done].pass, width) }

      if lanes[j].shadow.low > lane.shadow.high { break }
      if not lane.swath.misses(lanes[j].swath) { return false }
    }
  }

  prove every i, a in lanes {
    every j, b in lanes { i == j or share_no_ground(a.pass, b.pass, width) }
  }

  prove every i, a in as_flown {
    every j, b in as_flown { i == j or share_no_ground(a.pass, b.pass, width) }
  }

  true
}
