// A plan that's safe to fly. The planner only proposes flights, and this module checks them.
// Nothing else can make a Plan, and the sheet is drawn from one.
import ./geometry { Point, Segment }
import ./job { Area, Job }
import ./sowing
import ./swath { is_under }

// A straight part of a flight. The spreader is open if it's a pass, and `pass` is then its index.
pub data Leg { path: Segment, pass: Size? }

// `stop` is the index of the stop that it leaves from.
pub data Flight { stop: Size, legs: List<Leg>, load_grams: Size }

pub type Plan {
  pub readonly job: Job,
  pub readonly passes: List<Segment>,
  pub readonly flights: List<Flight>,
  pub readonly stop_grams: List<Int>,  // the seed to bring to each stop
  pub readonly total_grams: Int,
}
  // Every pass belongs to exactly one flight, and nothing else is sown.
  claim every n in 0..@passes.size { @flights.sum(flight => times_flown(flight.legs, n)) == 1 }
  claim every flight in @flights { sows_only(flight.legs, @passes) }

  // The loads add up to the total. Each is its flight's seed, rounded up to a whole number of
  // steps, and fits the hopper.
  claim @total_grams == @flights.sum(flight => flight.load_grams)
  claim every flight in @flights { has_its_seed(flight, @job) }
  claim every flight in @flights { flight.load_grams <= @job.drone.hopper_grams }

  // Each stop's seed is the sum of its flights' loads, and the stops add up to the total.
  claim @stop_grams.size == @job.stops.size and @stop_grams.sum() == @total_grams
  claim every stop, grams in @stop_grams { grams == seed_from(stop, @flights) }

  // No flight carries less than the least load.
  claim every flight in @flights { flight.load_grams >= @job.least_load_grams }

  // The truck never goes back to an earlier stop.
  claim every i in 1..@flights.size { @flights[i - 1].stop <= @flights[i].stop }

  // Every flight comes home to the stop that it left, within the range.
  claim every flight in @flights { is_round_trip(flight, @job) }
  claim every flight in @flights {
    flight.legs.sum(leg => leg.path.length()) <= @job.drone.range
  }

  // Every leg begins and ends outside what's off limits, and never comes near its outline.
  claim every stop in @job.stops { is_in_the_open(stop, @job) }
  claim every flight in @flights { stays_outside(flight.legs, @job) }
  claim every flight in @flights { stays_clear(flight.legs, @job) }

  // No seed is aimed over the fence or at an obstacle, and no ground is sown twice.
  claim every pass in @passes { lands_in_field(pass, @job) }
  claim sows_nothing_twice(@passes, @job.drone.width)

pub spec fn seed_from(stop: Int, flights: [Flight]) -> Int {
  flights.sum(flight => if flight.stop == stop { flight.load_grams } else { 0 })
}

spec fn times_flown(legs: [Leg], pass: Int) -> Int {
  legs.count(leg => leg.pass is some(n) and n == pass)
}

spec fn sows_only(legs: [Leg], passes: [Segment]) -> Bool {
  every leg in legs {
    if leg.pass is some(n) { n < passes.size and leg.path == passes[n] }
  }
}

spec fn has_its_seed(flight: Flight, job: Job) -> Bool {
  sown = flight.legs.sum(leg => if leg.pass is none { 0 } else { leg.path.length() })
  exact = sown * job.drone.width * job.drone.grams_per_hectare
  hectare = geometry.square(100 * 100)  // Its side is 100 m.
  step = job.drone.load_step_grams
  flight.load_grams % step == 0
    and (flight.load_grams - step) * hectare < exact <= flight.load_grams * hectare
}

spec fn is_round_trip(flight: Flight, job: Job) -> Bool {
  legs = flight.legs
  legs.size > 0
    and flight.stop < job.stops.size
    and legs[0].path.from == job.stops[flight.stop]
    and legs[legs.size - 1].path.to == job.stops[flight.stop]
    and every i in 1..legs.size { legs[i].path.from == legs[i - 1].path.to }
}

// This doesn't ask `is_off_limits`, so that a slip in that table can't change the rule too.
spec fn is_forbidden(area: Area) -> Bool { area.kind is not :pond_to_fly_over }

spec fn is_in_the_open(point: Point, job: Job) -> Bool {
  every area in job.areas {
    if is_forbidden(area) { not area.has_inside(point) }
  }
}

spec fn stays_outside(legs: [Leg], job: Job) -> Bool {
  every leg in legs {
    is_in_the_open(leg.path.from, job) and is_in_the_open(leg.path.to, job)
  }
}

spec fn stays_clear(legs: [Leg], job: Job) -> Bool {
  every leg in legs {
    every area in job.areas {
      if is_forbidden(area) { area.is_apart_from(leg.path, job.clearance) }
    }
  }
}

// This leaves out the outer 5 cm of the swath.
spec fn lands_in_field(pass: Segment, job: Job) -> Bool {
  every point: Point {
    if is_under(pass, job.drone.width, 2 * 5, point) { job.may_be_sown(point) }
  }
}

// No point is 2.5 cm inside two swaths, as it would be where they overlapped by 5 cm.
spec fn sows_nothing_twice(passes: [Segment], width: Int) -> Bool {
  every i, a in passes {
    every j, b in passes {
      every point: Point {
        if is_under(a, width, 5, point) and is_under(b, width, 5, point) { i == j }
      }
    }
  }
}

// The rule that a proposal broke.
pub type Breach =
  | passes
  | load
  | hopper
  | least_load
  | stop_order
  | round_trip
  | range
  | off_limits
  | stray_seed
  | sown_twice

pub fn Flight.length(self) -> Int { @legs.sum(leg => leg.path.length()) }

pub fn Flight.sown_length(self) -> Int {
  @legs.sum(leg => if leg.pass is none { 0 } else { leg.path.length() })
}

pub fn Flight.passes(self) -> List<Segment> {
  @legs.filter(leg => leg.pass is not none).map(leg => leg.path)
}

// The stops that have flights, in order.
pub fn Plan.used_stops(self) -> List<Size> {
  var stops = @flights.map(flight => flight.stop)
  stops.dedup()
  stops
}

// The first stop that has flights, which the map is measured from.
pub fn Plan.origin(self) -> Point { @job.stops[@flights[0].stop] }

// The passes have to be listed in the order that they're flown.
pub fn Plan.checked(take job: Job, take passes: List<Segment>, take flights: List<Flight>) -> Plan {
  claim if succeeds {
    result.job == old job and result.passes == old passes and result.flights == old flights
  }

  for stop in job.stops {
    if job.areas.any(area => area.kind.is_off_limits and area.encloses(stop)) {
      fail Breach.off_limits
    }
  }

  for i in 1..flights.size {
    if flights[i].stop < flights[i - 1].stop { fail Breach.stop_order }
  }

  check_passes(flights, passes)
  for flight in flights {
    check_load(flight, job)
    check_path(flight, job)
  }

  check_seed(passes, job)
  prove every flight in flights { stays_outside(flight.legs, job) } by {
    never_gets_in(flight, job, flight.legs.size)
  }

  total_grams = flights.sum(flight => flight.load_grams)
  stop_grams = grams_by_stop(flights, job.stops.size)
  Plan { job, passes, flights, stop_grams, total_grams }
}

fn grams_by_stop(flights: [Flight], stop_count: Size) -> List<Int> {
  claim result.size == stop_count and result.sum() == flights.sum(flight => flight.load_grams)
  claim every stop, grams in result { grams == seed_from(stop, flights) }

  var totals = List.filled(stop_count, 0)
  for flight in flights { totals[flight.stop] += flight.load_grams }
  totals
}

fn check_passes(flights: [Flight], passes: [Segment]) {
  claim if succeeds {
    every n in 0..passes.size { flights.sum(flight => times_flown(flight.legs, n)) == 1 }
  }

  claim if succeeds {
    every flight in flights { sows_only(flight.legs, passes) }
  }

  var next: Size = 0
  for at, flight in flights {
    invariant every n: Int {
      flights[..at].sum(done => times_flown(done.legs, n)) == if 0 <= n < next { 1 } else { 0 }
    }

    next = check_passes_from(next, flight.legs, passes)
  }

  if next != passes.size { fail Breach.passes }
}

// Checks that the legs fly the passes in order from `first`, and returns the next one's index.
fn check_passes_from(first: Size, legs: [Leg], passes: [Segment]) -> Size {
  claim if succeeds { result >= first and sows_only(legs, passes) }
  claim if succeeds {
    every n: Int {
      times_flown(legs, n) == if first <= n < result { 1 } else { 0 }
    }
  }

  var next = first
  for leg in legs {
    pass = leg.pass else continue
    if pass != next or pass >= passes.size or leg.path != passes[pass] { fail Breach.passes }
    next += 1
  }

  next
}

fn check_load(flight: Flight, job: Job) {
  claim if succeeds {
    has_its_seed(flight, job)
      and job.least_load_grams <= flight.load_grams <= job.drone.hopper_grams
  }

  if flight.load_grams != job.drone.grams_for(flight.sown_length()) { fail Breach.load }
  if flight.load_grams > job.drone.hopper_grams { fail Breach.hopper }
  if flight.load_grams < job.least_load_grams { fail Breach.least_load }
}

fn check_path(flight: Flight, job: Job) {
  claim if succeeds { is_round_trip(flight, job) and stays_clear(flight.legs, job) }

  claim if succeeds { flight.legs.sum(leg => leg.path.length()) <= job.drone.range }

  legs = flight.legs
  home = job.stops.get(flight.stop) else fail Breach.round_trip
  if legs.is_empty() or legs[0].path.from != home or legs[legs.size - 1].path.to != home {
    fail Breach.round_trip
  }

  for i in 1..legs.size {
    if legs[i].path.from != legs[i - 1].path.to { fail Breach.round_trip }
  }

  for leg in legs {
    for area in job.areas {
      if area.kind.is_off_limits and not area.keeps_apart(leg.path, job.clearance) {
        fail Breach.off_limits
      }
    }
  }

  if flight.length() > job.drone.range { fail Breach.range }
}

fn check_seed(passes: [Segment], job: Job) {
  claim if succeeds {
    every pass in passes { lands_in_field(pass, job) }
  }

  claim if succeeds { sows_nothing_twice(passes, job.drone.width) }

  for pass in passes {
    if not sowing.is_on_target(pass, job) { fail Breach.stray_seed }
  }

  if not sowing.sows_once(passes, job.drone.width) { fail Breach.sown_twice }
}

// Only the stops have to be tested, since each leg begins where the one before it ended.
proof fn never_gets_in(flight: Flight, job: Job, flown: Int) {
  spec legs = flight.legs

  require is_round_trip(flight, job), is_in_the_open(job.stops[flight.stop], job)
  require stays_clear(legs, job)
  require 0 <= flown <= legs.size

  claim every i in 0..flown {
    is_in_the_open(legs[i].path.from, job) and is_in_the_open(legs[i].path.to, job)
  }

  if flown > 0 {
    never_gets_in(flight, job, flown - 1)
    path = legs[flown - 1].path
    prove every area in job.areas {
      if is_forbidden(area) { not area.has_inside(path.to) }
    } by {
      if not area.is_line {
        geometry.stays_on_its_side(area.outline, path, area.radius + job.clearance)
      }
    }
  }
}
