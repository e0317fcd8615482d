// Cuts a tour of the strips into flights that fit the hopper and the range. The strips are divided
// into short pieces, and a flight may turn for home after any piece.
import ./geometry { Point, Segment }
import ./job { Drone, Job }
import ./plan { Flight, Leg }
import ./routes { Route, Router }

// What things cost, as the centimetres that the drone could fly in the same time.
pub const refill_effort = 150_000
pub const pass_effort = 4_000

// A strip that's left half done is harder to follow on paper, so that has to save this much.
const interruption_effort = 20_000

const pieces_per_flight = 16

// The planner's answer, which hasn't been checked yet. `out_of_reach` is the length of strip that
// no flight could sow, because it's too far away or walled in.
pub data Proposal { passes: List<Segment>, flights: List<Flight>, out_of_reach: Int }

// How the drone gets to a piece from the one before.
type Link = same_pass | detour(Int) | none_found

// `out` and `back` are the lengths of the routes between the refill point and the piece's two ends.
data Piece { path: Segment, link: Link, out: Int, back: Int }

// A point on a strip. `homeward` is the length of its route home, or none if it's walled in. For a
// point that's plainly too far, it's just the straight distance.
data Mark { point: Point, homeward: Int? }

pub fn propose(tour: [Segment], job: Job, router: Router) -> Proposal {
  (pieces, out_of_reach) = divide(tour, job, router)
  var proposal = Proposal { passes: [], flights: [], out_of_reach }
  for (first, end) in cheapest_cuts(pieces, job.drone) {
    proposal.add_flight(joined(pieces[first..end]), job.drone, router)
  }

  proposal
}

// Drops the flights that carry less, with their passes. Only the passes' indexes change in the
// rest.
pub fn Proposal.carrying_at_least(self, grams: Size) -> Proposal {
  claim are_same_trips(result.flights, @flights.filter(flight => flight.load_grams >= grams))

  var passes = List<Segment>()
  var kept = @flights.filter(flight => flight.load_grams >= grams)
  for edit flight in kept {
    for edit leg in flight.legs {
      if leg.pass is none { continue }
      leg.pass = passes.size
      passes.push(leg.path)
    }
  }

  Proposal { passes, flights: kept, out_of_reach: @out_of_reach }
}

// They have the same stops, loads and paths, in the same order, and sow on the same legs.
pub spec fn are_same_trips(a: [Flight], b: [Flight]) -> Bool {
  a.size == b.size and every i in 0..a.size {
    a[i].stop == b[i].stop
      and a[i].load_grams == b[i].load_grams
      and are_same_legs(a[i].legs, b[i].legs)
  }
}

spec fn are_same_legs(a: [Leg], b: [Leg]) -> Bool {
  a.size == b.size and every i in 0..a.size {
    a[i].path == b[i].path and (a[i].pass is none) == (b[i].pass is none)
  }
}

pub fn Proposal.sown_length(self) -> Int { @passes.sum(path => path.length()) }

// Returns the pieces that would each fit a flight of their own, and the length of the others.
fn divide(tour: [Segment], job: Job, router: Router) -> (List<Piece>, Int) {
  var pieces = List<Piece>(), missed = List<Segment>()
  for strip in tour {
    marks = marks_along(strip, job, router)
    var is_spreading = false
    for i in 1..marks.size {
      path = Segment { from: marks[i - 1].point, to: marks[i].point }
      if marks[i - 1].homeward is some(out)
          and marks[i].homeward is some(back)
          and job.drone.can_fly(path.length(), out + path.length() + back) {
        link = if is_spreading { Link.same_pass } else { link_to(path.from, pieces, router) }
        pieces.push(Piece { path, link, out, back })
        is_spreading = true
      } else if i == 1 or is_spreading {
        missed.push(path)
        is_spreading = false
      } else {
        // Each length is rounded up, so a stretch is measured whole.
        missed[missed.size - 1].to = path.to
      }
    }
  }

  (pieces, missed.sum(stretch => stretch.length()))
}

// The ends of a strip's pieces. They're evenly spaced, but closer at the edge of the range, so that
// ground in reach isn't left out along with what's beyond it.
fn marks_along(strip: Segment, job: Job, router: Router) -> List<Mark> {
  drone = job.drone
  longest = max(min(drone.hopper_length(), drone.range / 2) / pieces_per_flight, drone.width / 2)
  count = strip.length().ceil_div(longest)
  var marks: List<Mark> = [Mark(strip.from, job, router)]

  // Each piece that's still to come ends `part / whole` of the way along, and the next one is last.
  var ahead = List.filled_by(count, i => (count - i, count))
  while ahead.pop() is some((part, whole)) {
    end = Mark(strip.point_at(part, whole), job, router)
    if is_worth_halving(marks[marks.size - 1], end, drone) {
      ahead.extend([(2 * part, 2 * whole), (2 * part - 1, 2 * whole)])
    } else {
      marks.push(end)
    }
  }

  marks
}

// Whether a piece is out of reach as a whole, though a part of it may not be. One that's no longer
// than it's wide stays whole, since each half could take a flight of its own.
fn is_worth_halving(start: Mark, end: Mark, drone: Drone) -> Bool {
  length = geometry.distance(start.point, end.point)
  length > drone.width and match (start.homeward, end.homeward) {
    (some(out), some(back)) => out + back - length <= drone.range < out + back + length
    (none, none) => false
    else => true
  }
}

fn Mark.new(point: Point, job: Job, router: Router) -> Mark {
  straight = geometry.distance(point, job.stops[0])
  if 2 * straight > job.drone.range + 1 { return Mark { point, homeward: straight } }
  Mark { point, homeward: router.route_home(point).map(route => routes.length(route)) }
}

fn link_to(start: Point, earlier: [Piece], router: Router) -> Link {
  last = earlier.last() else return :none_found
  :detour(routes.length(router.route(last.path.to, start) else return :none_found))
}

// The first and end index of each flight's pieces, for the least effort in all.
fn cheapest_cuts(pieces: [Piece], drone: Drone) -> List<(Size, Size)> {
  // The least effort for the first n pieces, and where the last of those flights begins.
  var efforts = List.filled(pieces.size + 1, Int.max_value())
  var starts = List.filled(pieces.size + 1, Size(0))
  efforts[0] = 0
  for first, opening in pieces {
    overhead = refill_effort + if opening.link is :same_pass { interruption_effort } else { 0 }
    var flown = opening.out, sown = 0
    for last in first..pieces.size {
      piece = pieces[last]
      if last > first {
        match piece.link {
          :same_pass => {}
          :detour(length) => flown += length
          :none_found => break
        }
      }

      flown += piece.path.length()
      sown += piece.path.length()
      if not drone.can_fly(sown, flown + piece.back) { break }

      effort = efforts[first] + overhead + flown + piece.back
      if effort < efforts[last + 1] {
        efforts[last + 1] = effort
        starts[last + 1] = first
      }
    }
  }

  var cuts = List<(Size, Size)>(), end = pieces.size
  while end > 0 {
    cuts.push((starts[end], end))
    end = starts[end]
  }

  cuts.reversed()
}

// Joins the pieces of each strip into one pass, which is no longer than they are together.
fn joined(pieces: [Piece]) -> List<Segment> {
  var passes = List<Segment>()
  for piece in pieces {
    if piece.link is :same_pass and not passes.is_empty() {
      passes[passes.size - 1].to = piece.path.to
    } else {
      passes.push(piece.path)
    }
  }

  passes
}

fn Proposal.add_flight(edit self, passes: [Segment], drone: Drone, router: Router) {
  var legs = List<Leg>()
  for i, path in passes {
    approach = if i == 0 {
      router.route_home(path.from).map(route => routes.reversed(route))
    } else {
      router.route(passes[i - 1].to, path.from)
    }

    legs.append(transit(approach))
    legs.push(Leg { path, pass: @passes.size })
    @passes.push(path)
  }

  legs.append(transit(router.route_home(passes[passes.size - 1].to)))
  @flights.push(Flight {
    stop: 0,
    legs,
    load_grams: drone.grams_for(passes.sum(path => path.length())),
  })
}

fn transit(route: Route?) -> List<Leg> {
  (route else panic("the route was found when the flight was cut")).map(path => Leg {
    path,
    pass: none,
  })
}
