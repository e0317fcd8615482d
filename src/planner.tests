import ./reach { Reach }
import ./samples { MoreStops, Sketch, Trail, area, at, job_with, line, outline, rectangle, tree }
import ./seed_model

test "passes run the long way of a field" {
  expect choose(job_with([]), none).heading.degrees == 0.0
  expect choose(Job { ..job_with([]), boundary: rectangle(0, 0, 200, 100) }, none).heading.degrees
    == 90.0
}

test "passes follow a fence that's at no whole degree, and fill the field" {
  field = Job { ..job_with([]), boundary: outline([(0, 0), (300, 400), (340, 370), (40, -30)]) }
  choice = choose(field, none)
  expect choice.heading.degrees.to_fixed(2) == "36.87"
  expect choice.plan.total_grams == 50_000
}

test "a given heading is kept, whichever way it points" {
  choice = choose(job_with([]), each(90.0, 270.0))
  expect choice.heading.degrees == 90.0
  expect choice.plan.passes.all(path => path.from.y == path.to.y)
}

test "a field has the same plan far out on a map grid" {
  far = Job {
    ..job_with([tree(9_999_950, -9_999_900, 4)]),
    boundary: rectangle(9_999_900, -10_000_000, 10_000_000, -9_999_800),
    stops: [at(9_999_900, -10_000_000)],
  }

  expect choose(far, none).plan.total_grams
    == choose(job_with([tree(50, 100, 4)]), none).plan.total_grams
}

test "a job that can't be flown says why" {
  expect choose(job_with([tree(5, 0, 3)]), none) fails :refill_off_limits(0, _)
  expect choose(
    job_with([area(:pond, rectangle(-50, -50, 50, 50))]),
    none,
  ) fails :refill_off_limits(0, _)
  expect choose(Job { ..job_with([]), boundary: rectangle(0, 0, 9, 200) }, none) fails :no_room
  expect choose(Job { ..job_with([]), stops: [at(-1_500, 0)] }, none) fails :all_out_of_reach

  var small = job_with([])
  small.drone.hopper_grams = 199
  expect choose(small, none) fails :hopper_too_small
}

test "the refill point may be in a bay of what's off limits, but not in one of its arms" {
  arms = outline([
    (-90, -90),
    (-10, -90),
    (-10, -10),
    (-30, -10),
    (-30, -70),
    (-70, -70),
    (-70, -10),
    (-90, -10),
  ])
  field = job_with([area(:no_fly_zone, each(arms, arms.reversed()))])
  expect choose(Job { ..field, stops: [at(-50, -40)] }, 0.0).out_of_reach == 0
  expect choose(Job { ..field, stops: [at(each(-80, -20), -70)] }, 0.0) fails :refill_off_limits(
    0,
    _,
  )
}

test "the drone may land beside a pond that it may fly over, but not in it" {
  beside = job_with([area(:pond_to_fly_over, rectangle(1, -20, 30, 20))])
  expect choose(beside, none).out_of_reach == 0
  expect choose(Job { ..beside, stops: [at(2, 0)] }, none) fails :refill_in_pond(0)
}

test "the first stop that can't be a refill point is blamed, even if it wouldn't be used" {
  field = job_with([tree(50, 50, 3), area(:pond_to_fly_over, rectangle(9_000, 0, 9_100, 100))])
  (in_pond, by_tree) = (at(9_050, 50), at(55, 50))
  expect choose(Job { ..field, stops: [at(0, 0), in_pond, by_tree] }, none) fails :refill_in_pond(1)
  expect choose(
    Job { ..field, stops: [at(0, 0), at(9, 0), by_tree, in_pond] },
    none,
  ) fails :refill_off_limits(2, _)
}

// `choose` panics if its plan fails the check. This also tries points all over each swath, in a
// model that shares nothing with the check.
fn expect_seed_on_target(field: Job, degrees: u8?) {
  choice = choose(field, degrees.map(whole => F64(whole))) catch _ { return }
  width = F64(field.drone.width)
  for i, pass in choice.plan.passes {
    for (x, y) in seed_model.swath_points(pass, width) {
      expect seed_model.is_sowable(field, x, y)
      expect choice.plan.passes.find_where(other => seed_model.is_under(other, width, x, y)) == i
    }
  }
}

test "seed lands once, in the field and off every obstacle" (sketch: Sketch, degrees: u8?) {
  expect_seed_on_target(sketch.job(), degrees)
}

test "seed lands once, in the field and off a line" (sketch: Sketch, trail: Trail, degrees: u8) {
  expect_seed_on_target(sketch.job_with(trail), degrees)
}

test "a line has just the plan that its spans would have, as separate areas" (
  sketch: Sketch,
  trail: Trail,
  degrees: u8,
) {
  var apart = sketch.job()
  for [from, to] in seed_model.edges_of(trail.area()) {
    apart.areas.push(Area { ..area(trail.kind, [from, to]), radius: trail.radius })
  }

  whole = choose(sketch.job_with(trail), F64(degrees)) catch _ {
    expect choose(apart, F64(degrees)) fails _
    return
  }

  spans = choose(apart, F64(degrees))
  expect whole.plan.flights == spans.plan.flights and whole.out_of_reach == spans.out_of_reach
}

test "the refill point may be inside a line's bend, but not on the line" {
  field = job_with([line(:no_fly_zone, [(-20, -20), (-20, 220), (120, 220)], 5)])
  expect choose(Job { ..field, stops: [at(0, 200)] }, 0.0).plan.total_grams == 40_000
  expect choose(Job { ..field, stops: [at(100, 213)] }, 0.0) fails :refill_off_limits(0, _)
}

test "a line that ends where it began walls ground in, unless it may be flown over" {
  ring = [(15, 50), (85, 50), (85, 150), (15, 150), (15, 50)]
  expect choose(job_with([line(:trees, ring, 1)]), 0.0).out_of_reach == 6 * (10_000 - 2 * 303)
  ditch = choose(job_with([line(:pond_to_fly_over, ring, 1)]), 0.0)
  expect ditch.out_of_reach == 0
  expect ditch.plan.passes.any(pass => seed_model.is_under(pass, 1_000.0, 4_500.0, 10_000.0))
}

test "rounding never makes a plan fail its check" (seed: u64, tenths_of_degree: samples.Bearing) {
  choice = choose(samples.awkward_job(seed), F64(tenths_of_degree) / 10.0) catch _ { return }
  expect choice.plan.total_grams > 0
}

test "with range to spare, every strip among scattered trees is sown" (
  places: Set<(Slot, Slot)>,
  degrees: u8,
) {
  // The trees are on a grid, so there's always a way between them.
  field = job_with(places.map(((x, y)) => tree(15 + 20 * x, 15 + 20 * y, 6)))
  expect choose(field, F64(degrees)).out_of_reach == 0
}

type Slot = Int where 0 <= it <= 4

type ShortRange = Int where 6_000 <= it <= 50_000

// Walks along every strip in steps of a metre at most. The 3 cm are for rounding.
fn expect_all_in_reach_sown(field: Job, degrees: F64) {
  var passes = List<Segment>()
  laid = strips.lay(field, flush(field, degrees)).map(strip => strip.path)
  {
    choice = choose(field, degrees)
    passes = choice.plan.passes
    left = laid.sum(path => path.length()) - passes.sum(path => path.length())
    expect (choice.out_of_reach - left).abs() <= 3 * passes.size
  } catch refusal {
    if refusal is not :all_out_of_reach { return }
  }

  model = Reach(field)
  for strip in laid {
    steps = strip.length().ceil_div(100)
    for step in 0..=steps {
      point = strip.point_at(step, steps)
      if passes.any(pass => reach.gap([pass.from, pass.to], point) < 3.0) { continue }
      expect model.homeward(point) > F64(field.drone.range / 2 - field.drone.width - 3)
    }
  }
}

test "on open ground, only what's too far away is left out" (
  sketch: Sketch,
  range: ShortRange,
  degrees: u8,
) {
  var field = Job { ..sketch.job(), areas: [] }
  field.drone.range = range
  field.drone.width /= 4  // This makes a piece many times as long as it's wide.
  expect_all_in_reach_sown(field, F64(degrees))
}

test "among obstacles, only what a plain search can't reach is left out" (
  sketch: Sketch,
  range: ShortRange?,
  degrees: u8,
) {
  var field = sketch.job()
  field.drone.range = range else field.drone.range
  expect_all_in_reach_sown(field, F64(degrees))
}

test "among jagged obstacles at any width, only what's out of reach is left out" (
  seed: u64,
  degrees: u8,
) {
  expect_all_in_reach_sown(samples.awkward_job(seed), F64(degrees))
}

test "beside or between zones of any size, only what's out of reach is left out" (
  sketch: Sketch,
  zones: [samples.WideZone; 2],
  range: ShortRange,
  degrees: u8,
) {
  var field = Job { ..sketch.job(), areas: zones.map(zone => zone.area()) }
  field.drone.range = range
  expect_all_in_reach_sown(field, F64(degrees))
}

test "among the bends of a line, only what's out of reach is left out" (
  sketch: Sketch,
  trail: Trail,
  degrees: u8,
) {
  expect_all_in_reach_sown(Job { ..sketch.job(), areas: [trail.area()] }, F64(degrees))
}

test "with several stops, only what's too far from them all is left out" (
  sketch: Sketch,
  more: MoreStops,
  range: ShortRange,
  is_open: Bool,
  degrees: u8,
) {
  var field = more.added_to(sketch.job())
  field.drone.range = range
  if is_open {
    field.areas = []
    field.drone.width /= 4
  }

  expect_all_in_reach_sown(field, F64(degrees))
}

test "with up to 12 stops among jagged obstacles, only what's out of reach is left out" (
  seed: u64,
  degrees: u8,
) {
  expect_all_in_reach_sown(samples.awkward_job_with_stops(seed), F64(degrees))
}

test "where a line may cut a stop off, only what no stop can reach is left out" (
  sketch: Sketch,
  more: MoreStops,
  trail: Trail,
  degrees: u8,
) {
  field = more.added_to(Job { ..sketch.job(), areas: [trail.area()] })
  expect_all_in_reach_sown(field, F64(degrees))
}

test "the shortest pieces don't add their rounding to what's out of reach" {
  expect_all_in_reach_sown(samples.awkward_job(13), 3.0)
}

test "the cuts between the stops' shares don't add their rounding to what's out of reach" {
  expect_all_in_reach_sown(samples.awkward_job_with_stops(13_483_632_264_741_694_511), 253.0)
}

// No part of this field is 850 m from the refill point, and the range is 3,000 m.
test "a field on the rim of an airfield's zone is all in reach" {
  airfield = Area { ..tree(0, 0, 3_000), kind: :no_fly_zone }
  field = Job {
    ..job_with([airfield]),
    boundary: rectangle(-400, 2_900, 400, 3_300),
    stops: [at(-390, 2_990)],
  }

  expect choose(field, 90.0).out_of_reach == 0
}

test "a gap of 27 m between two wide zones doesn't wall in what's beyond it" {
  zones = [1, -1].map(side => Area {
    ..area(:no_fly_zone, outline([(-290 * side, 120 * side), (-3_000 * side, 120 * side)])),
    radius: 30_000,
  })

  field = Job {
    ..job_with(zones),
    boundary: rectangle(-300, -300, 300, 300),
    stops: [at(-290, -250)],
  }

  expect choose(field, 90.0).out_of_reach == 0
}

type BedWidth = Int where 10 <= it <= 25

test "a field that a pass fits is never said to have no room, whatever the heading" (
  metres: BedWidth,
  degrees: u8?,
) {
  bed = Job { ..job_with([]), boundary: rectangle(0, 0, metres, 200) }
  _ = choose(bed, degrees.map(whole => F64(whole))) catch refusal {
    expect refusal is not :no_room and degrees is not none
  }
}

// The least load is that of one of the flights, or a gram more.
test "a least load drops just the lighter flights, and changes nothing else" (
  sketch: Sketch,
  degrees: u8?,
  pick: Size,
  is_above: Bool,
) {
  heading = degrees.map(whole => F64(whole))
  full = choose(sketch.job(), heading) catch _ { return }
  all = full.plan.flights
  least = all[pick % all.size].load_grams + if is_above { 1 } else { 0 }
  field = Job { ..sketch.job(), least_load_grams: least }
  heavy = all.filter(flight => flight.load_grams >= least)
  if heavy.is_empty() {
    expect choose(field, heading) fails :all_under_least_load
    return
  }

  choice = choose(field, heading)
  expect choice.heading == full.heading and choice.out_of_reach == full.out_of_reach
  expect choice.under_least_load
    == all.sum(flight => if flight.load_grams < least { flight.sown_length() } else { 0 })
  expect choice.plan.passes == heavy.flat_map(flight => flight.passes())
  expect choice.plan.flights.size == heavy.size
  for i, flight in choice.plan.flights {
    expect flight.load_grams == heavy[i].load_grams
    expect flight.legs.map(leg => leg.path) == heavy[i].legs.map(leg => leg.path)
  }
}

test "a field that's all out of reach isn't blamed on the least load" {
  field = Job { ..job_with([]), stops: [at(-1_500, 0)], least_load_grams: 1_000 }
  expect choose(field, none) fails :all_out_of_reach
}

test "a load step has the flights of a hopper of whole steps, with their loads rounded up" (
  sketch: Sketch,
  more: MoreStops?,
  degrees: u8?,
  pick: Size,
) {
  var field = if more is some(stops) { stops.added_to(sketch.job()) } else { sketch.job() }
  step = 1 + pick % sketch.hopper_grams
  smaller = job.Drone { ..field.drone, hopper_grams: sketch.hopper_grams / step * step }
  field.drone.load_step_grams = step
  heading = degrees.map(whole => F64(whole))
  plain = choose(Job { ..field, drone: smaller }, heading) catch _ {
    expect choose(field, heading) fails _
    return
  }

  choice = choose(field, heading)
  expect choice.heading == plain.heading and choice.out_of_reach == plain.out_of_reach
  expect choice.plan.flights == plain.plan.flights.map(flight => {
    var load_grams = 0
    while load_grams < flight.load_grams { load_grams += step }
    plan.Flight { ..flight, load_grams }
  })
}

// A pass that's as long as it's wide takes 200 g.
test "a load step is blamed just if a full hopper would do, and its whole steps wouldn't" {
  var field = job_with([])
  field.drone.hopper_grams = 250
  field.drone.load_step_grams = 200
  expect choose(field, 0.0).out_of_reach == 0

  field.drone.load_step_grams = each(199, 251, 50_000)
  expect choose(field, none) fails :step_too_large
  field.drone.hopper_grams = 199
  expect choose(field, none) fails :hopper_too_small
}

// 2,800 m along a road, and 400 m deep.
fn roadside(stops_east: [Int]) -> Job {
  Job {
    ..job_with([]),
    boundary: rectangle(0, 0, 2_800, 400),
    stops: stops_east.map(east => at(east, -10)),
    drone: job.Drone {
      width: 700,
      grams_per_hectare: 25_000,
      hopper_grams: 50_000,
      range: 250_000,
    },
  }
}

test "four stops sow a long field in at most 92 flights, even with the passes along the road" {
  choice = choose(roadside([350, 1_050, 1_750, 2_450]), each(none, 90.0))
  expect choice.plan.flights.size <= 92 and choice.out_of_reach == 0
}

fn effort_of(choice: Choice) -> Int {
  choice.plan.flights.sum(flight => flight.length() + refill_effort)
    + choice.plan.passes.size * pass_effort
}

// The cuts weigh a half-done strip as 200 m, where the effort counts its extra turn as 40 m.
test "more stops don't make more work of a field that the first can sow" (
  sketch: Sketch,
  more: MoreStops,
  degrees: u8,
) {
  alone = choose(sketch.job(), F64(degrees)) catch _ { return }
  if alone.out_of_reach > 0 { return }
  choice = choose(more.added_to(sketch.job()), F64(degrees)) catch refusal {
    expect refusal is :refill_off_limits(_, _) | :refill_in_pond(_)
    return
  }

  expect choice.out_of_reach == 0
  expect effort_of(choice) <= effort_of(alone) + 16_000 * alone.plan.flights.size
}

test "seed lands once and on target from several stops" (
  sketch: Sketch,
  more: MoreStops,
  degrees: u8,
) {
  expect_seed_on_target(more.added_to(sketch.job()), degrees)
}
