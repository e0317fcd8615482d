// Cuts a tour of the strips into flights that fit the hopper and the range. The strips are divided
// into short pieces, and a flight may turn for home after any piece. Each flight leaves from the
// stop that suits it best.
import ./geometry { Point, Segment }
import ./job { Drone, Job }
import ./plan { Flight, Leg }
import ./routes { Route, Router }
import ./trips { NearestStop, Trip, Trips }

// What things cost, as the centimetres that the drone could fly in the same time.
pub const refill_effort = 150_000
pub const pass_effort = 4_000

// A strip that's left half done is harder to follow on paper, so that has to save this much.
const interruption_effort = 20_000

const pieces_per_flight = 16

// The planner's answer, which hasn't been checked yet. `out_of_reach` is the length of strip that
// no flight could sow, because it's too far away or walled in.
pub data Proposal { passes: List<Segment>, flights: List<Flight>, out_of_reach: Int }

// How the drone gets to a piece from the one before.
type Link = same_pass | detour(Int) | none_found

// `out` and `back` are for the piece's start and its end.
data Piece { path: Segment, link: Link, out: NearestStop, back: NearestStop }

// A flight from this stop, which sows the pieces `first..end`.
data Cut { stop: Size, first: Size, end: Size }

pub fn propose(tour: [Segment], job: Job, router: Router) -> Proposal {
  var trips = Trips(job, router)
  (pieces, out_of_reach) = divide(tour, job, router, edit trips)
  var proposal = Proposal { passes: [], flights: [], out_of_reach }
  for cut in cheapest_cuts(pieces, job.drone, edit trips).sorted_by(cut => cut.stop) {
    proposal.add_flight(cut.stop, joined(pieces[cut.first..cut.end]), job.drone, router)
  }

  proposal
}

// Drops the flights that carry less, with their passes. Only the passes' indexes change in the
// rest.
pub fn Proposal.carrying_at_least(self, grams: Size) -> Proposal {
  claim are_same_flights(result.flights, @flights.filter(flight => flight.load_grams >= grams))

  var passes = List<Segment>()
  var kept = @flights.filter(flight => flight.load_grams >= grams)
  for edit flight in kept {
    for edit leg in flight.legs {
      if leg.pass is none { continue }
      leg.pass = passes.size
      passes.push(leg.path)
    }
  }

  Proposal { passes, flights: kept, out_of_reach: @out_of_reach }
}

// They have the same stops, loads and paths, in the same order, and sow on the same legs.
pub spec fn are_same_flights(a: [Flight], b: [Flight]) -> Bool {
  a.size == b.size and every i in 0..a.size {
    a[i].stop == b[i].stop
      and a[i].load_grams == b[i].load_grams
      and are_same_legs(a[i].legs, b[i].legs)
  }
}

spec fn are_same_legs(a: [Leg], b: [Leg]) -> Bool {
  a.size == b.size and every i in 0..a.size {
    a[i].path == b[i].path and (a[i].pass is none) == (b[i].pass is none)
  }
}

pub fn Proposal.sown_length(self) -> Int { @passes.sum(path => path.length()) }

// Returns the pieces that would each fit a flight of their own from some stop, and the length of
// the others.
fn divide(tour: [Segment], job: Job, router: Router, edit trips: Trips) -> (List<Piece>, Int) {
  var pieces = List<Piece>(), missed = List<Segment>()
  for strip in tour {
    marks = marks_along(strip, job, edit trips)
    var is_spreading = false
    for i in 1..marks.size {
      path = Segment { from: marks[i - 1], to: marks[i] }
      if is_in_range(path.from, path.to, job.drone, edit trips)
          and path.length() <= job.drone.hopper_length()
          and trips.nearest(path.from) is some(out)
          and trips.nearest(path.to) is some(back) {
        link = if is_spreading {
          Link.same_pass
        } else {
          link_to(path.from, out.stop, pieces, job.drone, router, edit trips)
        }

        pieces.push(Piece { path, link, out, back })
        is_spreading = true
      } else {
        missed.push(path)
        is_spreading = false
      }
    }
  }

  (pieces, length_when_joined(missed))
}

// Each length is rounded up, so paths that meet end to end are measured as one stretch. They
// needn't follow each other, since a tour may divide a strip.
fn length_when_joined(paths: [Segment]) -> Int {
  var other_end = Map<Point, Point>()
  for path in paths {
    from = other_end.swap_remove(path.from) else path.from
    to = other_end.swap_remove(path.to) else path.to
    other_end[from] = to
    other_end[to] = from
  }

  // Each stretch is there from both of its ends.
  other_end.map((from, to) => geometry.distance(from, to)).sum(length => Int(length)) / 2
}

// The ends of a strip's pieces. They're evenly spaced, but closer at the edge of the range, so that
// ground in reach isn't left out along with what's beyond it.
fn marks_along(strip: Segment, job: Job, edit trips: Trips) -> List<Point> {
  drone = job.drone
  longest = max(min(drone.hopper_length(), drone.range / 2) / pieces_per_flight, drone.width / 2)
  count = strip.length().ceil_div(longest)
  var marks: List<Point> = [strip.from]

  // Each piece that's still to come ends `part / whole` of the way along, and the next one is last.
  var ahead = List.filled_by(count, i => (count - i, count))
  while ahead.pop() is some((part, whole)) {
    end = strip.point_at(part, whole)
    if is_worth_halving(marks[marks.size - 1], end, job, edit trips) {
      ahead.extend([(2 * part, 2 * whole), (2 * part - 1, 2 * whole)])
    } else {
      marks.push(end)
    }
  }

  marks
}

// Whether a piece is out of reach as a whole, though a part of it may not be. One that's no longer
// than it's wide stays whole, since each half could take a flight of its own.
fn is_worth_halving(start: Point, end: Point, job: Job, edit trips: Trips) -> Bool {
  length = geometry.distance(start, end)
  if length <= job.drone.width or is_in_range(start, end, job.drone, edit trips) { return false }

  for stop in 0..job.stops.size {
    match (trips.way_home(start, stop), trips.way_home(end, stop)) {
      (some(out), some(back)) => if out + back - length <= job.drone.range { return true }
      (none, none) => {}
      else => return true
    }
  }

  false
}

// Whether a flight could visit both points, if the way between them were straight.
fn is_in_range(first: Point, last: Point, drone: Drone, edit trips: Trips) -> Bool {
  trips.shortest(first, last) is some(trip)
    and trip.length() + geometry.distance(first, last) <= drone.range
}

// Two stops' pieces may have a wall between them, and a search for a way through one is very slow.
fn link_to(
  start: Point,
  stop: Size,
  earlier: [Piece],
  drone: Drone,
  router: Router,
  edit trips: Trips,
) -> Link {
  last = earlier.last() else return :none_found
  if last.back.stop != stop and not is_in_range(last.path.to, start, drone, edit trips) {
    return :none_found
  }

  :detour(routes.length(router.route(last.path.to, start) else return :none_found))
}

// The flights that sow the pieces for the least effort in all, in the order of the pieces.
fn cheapest_cuts(pieces: [Piece], drone: Drone, edit trips: Trips) -> List<Cut> {
  // The least effort for the first n pieces, and the last of those flights.
  var efforts = List.filled(pieces.size + 1, Int.max_value())
  var latest = List.filled(pieces.size + 1, Cut { stop: 0, first: 0, end: 0 })
  efforts[0] = 0
  for first, opening in pieces {
    overhead = refill_effort + if opening.link is :same_pass { interruption_effort } else { 0 }
    var flown = 0, sown = 0
    for last in first..pieces.size {
      piece = pieces[last]
      if last > first {
        match piece.link {
          :same_pass => {}
          :detour(length) => flown += length
          :none_found => break
        }
      }

      flown += piece.path.length()
      sown += piece.path.length()

      // No trip is shorter than the ways to both ends from their own nearest stops.
      if not drone.can_fly(sown, flown + opening.out.length + piece.back.length) { break }
      trip = trip_for(opening, piece, edit trips) else continue
      if flown + trip.length() > drone.range { continue }

      effort = efforts[first] + overhead + flown + trip.length()
      if effort < efforts[last + 1] {
        efforts[last + 1] = effort
        latest[last + 1] = Cut { stop: trip.stop, first, end: last + 1 }
      }
    }
  }

  var cuts = List<Cut>(), end = pieces.size
  while end > 0 {
    cuts.push(latest[end])
    end = latest[end].first
  }

  cuts.reversed()
}

// A flight that ends nearer another stop still has to come back to the one that it left.
fn trip_for(first: Piece, last: Piece, edit trips: Trips) -> Trip? {
  if first.out.stop != last.back.stop { return trips.shortest(first.path.from, last.path.to) }
  Trip { stop: first.out.stop, out: first.out.length, back: last.back.length }
}

// Joins the pieces of each strip into one pass, which is no longer than they are together.
fn joined(pieces: [Piece]) -> List<Segment> {
  var passes = List<Segment>()
  for piece in pieces {
    if piece.link is :same_pass and not passes.is_empty() {
      passes[passes.size - 1].to = piece.path.to
    } else {
      passes.push(piece.path)
    }
  }

  passes
}

fn Proposal.add_flight(edit self, stop: Size, passes: [Segment], drone: Drone, router: Router) {
  var legs = List<Leg>()
  for i, path in passes {
    approach = if i == 0 {
      router.route_home(path.from, stop).map(route => routes.reversed(route))
    } else {
      router.route(passes[i - 1].to, path.from)
    }

    legs.append(transit(approach))
    legs.push(Leg { path, pass: @passes.size })
    @passes.push(path)
  }

  legs.append(transit(router.route_home(passes[passes.size - 1].to, stop)))
  @flights.push(Flight {
    stop,
    legs,
    load_grams: drone.grams_for(passes.sum(path => path.length())),
  })
}

fn transit(route: Route?) -> List<Leg> {
  (route else panic("the route was found when the flight was cut")).map(path => Leg {
    path,
    pass: none,
  })
}
