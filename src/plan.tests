import ./samples { area, at, job_with, line, rectangle, tree }

const pass = Segment { from: at(30, 0), to: at(30, 40) }

// Flies 30 m out, sows 40 m and flies 50 m home.
fn triangle() -> Flight {
  Flight {
    stop: 0,
    legs: [
      Leg { path: Segment { from: at(0, 0), to: at(30, 0) }, pass: none },
      Leg { path: pass, pass: 0 },
      Leg { path: Segment { from: at(30, 40), to: at(0, 0) }, pass: none },
    ],
    load_grams: 800,
  }
}

test "a flight may use all of the hopper and the range, and no more" {
  var tight = job_with([])
  tight.drone.hopper_grams = 800
  tight.drone.range = 12_000
  expect Plan.checked(tight, [pass], [triangle()]).total_grams == 800

  tight.drone.range -= 1
  expect Plan.checked(tight, [pass], [triangle()]) fails :range
  tight.drone.hopper_grams -= 1
  expect Plan.checked(tight, [pass], [triangle()]) fails :hopper
}

test "a flight may carry the least load, and no less" {
  var field = Job { ..job_with([]), least_load_grams: 800 }
  expect Plan.checked(field, [pass], [triangle()]).total_grams == 800
  field.least_load_grams += 1
  expect Plan.checked(field, [pass], [triangle()]) fails :least_load
}

test "a pass can't be skipped, repeated or moved" {
  expect Plan.checked(job_with([]), [pass], []) fails :passes
  expect Plan.checked(job_with([]), [pass], [triangle(), triangle()]) fails :passes
  expect Plan.checked(job_with([]), [], [triangle()]) fails :passes
  expect Plan.checked(job_with([]), [pass.reversed()], [triangle()]) fails :passes
}

test "a load can't be a gram out" {
  flight = Flight { ..triangle(), load_grams: each(799, 801) }
  expect Plan.checked(job_with([]), [pass], [flight]) fails :load
}

test "a load is the fewest whole steps that are enough, and they have to fit the hopper" {
  var field = job_with([])
  field.drone.load_step_grams = 300
  wrong = Flight { ..triangle(), load_grams: each(600, 800, 899, 901, 1_200) }
  expect Plan.checked(field, [pass], [wrong]) fails :load

  rounded = Flight { ..triangle(), load_grams: 900 }
  expect Plan.checked(field, [pass], [rounded]).total_grams == 900
  field.drone.hopper_grams = 899
  expect Plan.checked(field, [pass], [rounded]) fails :hopper
}

test "a flight can't leave out its trip there or home" {
  var flight = triangle()
  _ = flight.legs.remove(each(0, 2))
  expect Plan.checked(job_with([]), [pass], [flight]) fails :round_trip
}

// The same again, 50 m to the east, from the second of two stops.
fn second_triangle() -> Flight {
  legs = triangle().legs.map(leg => Leg {
    path: Segment { from: moved_east(leg.path.from), to: moved_east(leg.path.to) },
    pass: leg.pass,
  })

  Flight { ..triangle(), stop: 1, legs }
}

fn moved_east(point: Point) -> Point { Point { ..point, x: point.x + 5_000 } }

// Numbers the passes in order, and checks the flights in a field that has two stops.
fn check_with_two_stops(take flights: List<Flight>) -> Plan {
  for i in 0..flights.size { flights[i].legs[1].pass = i }
  passes = flights.flat_map(flight => flight.passes())
  Plan.checked(Job { ..job_with([]), stops: [at(0, 0), at(50, 0)] }, passes, flights)
}

test "the truck may skip a stop, but can't go back to one" {
  expect check_with_two_stops([triangle(), second_triangle()]).total_grams == 1_600
  expect check_with_two_stops([second_triangle()]).total_grams == 800
  expect check_with_two_stops([second_triangle(), triangle()]) fails :stop_order
}

test "each stop has the seed of its own flights" {
  expect check_with_two_stops([triangle(), second_triangle()]).stop_grams == [800, 800]
  expect check_with_two_stops([second_triangle()]).stop_grams == [0, 800]
}

test "a flight can't land at another stop, or be counted under one" {
  var astray = triangle()
  astray.legs[2].path.to = at(50, 0)
  expect check_with_two_stops([Flight { ..astray, stop: each(0, 1) }]) fails :round_trip
  expect check_with_two_stops([Flight { ..triangle(), stop: each(1, 2) }]) fails :round_trip
}

test "no stop can be inside what's off limits" {
  field = Job {
    ..job_with([area(:no_fly_zone, rectangle(500, 500, 900, 900))]),
    stops: [at(0, 0), at(700, 700)],
  }

  expect Plan.checked(field, [pass], [triangle()]) fails :off_limits
}

test "a flight can't jump" {
  var flight = triangle()
  flight.legs[0].path.to = at(29, 0)
  expect Plan.checked(job_with([]), [pass], [flight]) fails :round_trip
}

test "a flight can't come near what's off limits, or be wholly inside it" {
  obstacle = each(
    tree(15, 20, 1),  // on the way home
    tree(35, 20, 3),  // exactly the clearance from the pass
    area(:pond, rectangle(10, -1, 12, 1)),
    area(:no_fly_zone, rectangle(-500, -500, 500, 500)),
  )
  expect Plan.checked(job_with([obstacle]), [pass], [triangle()]) fails :off_limits
}

test "a flight may pass a tree, and cross a pond that allows it" {
  var field = job_with([tree(36, 20, 3), area(:pond_to_fly_over, rectangle(10, -1, 12, 1))])
  field.drone.width = 500  // A wider swath would reach the tree.
  field.drone.grams_per_hectare = 40_000
  expect Plan.checked(field, [pass], [triangle()]).flights.size == 1
}

// The swath runs from 25 m to 35 m east, and from 0 to 40 m north.
test "a swath may hang over the fence by less than 5 cm, and no more" {
  (left, bottom, right, top) = each((1, 0, 0, 0), (0, 1, 0, 0), (0, 0, 1, 0), (0, 0, 0, 1))
  over = each(4, 5)
  (west, south) = (2_500 + left * over, bottom * over)
  (east, north) = (3_500 - right * over, 4_000 - top * over)
  var field = job_with([])
  field.boundary =
    [(west, south), (east, south), (east, north), (west, north)].map(((x, y)) => Point { x, y })
  if over < 5 {
    expect Plan.checked(field, [pass], [triangle()]).passes == [pass]
  } else {
    expect Plan.checked(field, [pass], [triangle()]) fails :stray_seed
  }
}

test "a swath can't be wholly outside the field, be larger than it, or span a notch" {
  boundary = each(
    rectangle(50, 0, 100, 200),
    rectangle(28, 18, 32, 22),
    samples.outline([(0, 0), (100, 0), (100, 9), (33, 10), (100, 11), (100, 200), (0, 200)]),
  )
  expect Plan.checked(Job { ..job_with([]), boundary }, [pass], [triangle()]) fails :stray_seed
}

test "seed can't land on an obstacle, though the drone keeps clear or may fly over it" {
  obstacle = each(
    tree(37, 20, 3),
    area(:no_fly_zone, rectangle(33, 5, 34, 6)),  // wholly under the swath
    area(:pond_to_fly_over, rectangle(10, 30, 50, 31)),
    area(:pond_to_fly_over, rectangle(10, -10, 50, 50)),  // all around the swath
  )
  expect Plan.checked(job_with([tree(90, 90, 1), obstacle]), [pass], [triangle()]) fails :stray_seed
}

test "two flights can't sow the same ground, even as different passes" {
  var again = triangle()
  again.legs[1].pass = 1
  expect Plan.checked(job_with([]), [pass, pass], [triangle(), again]) fails :sown_twice
}

test "a flight may be inside a line's bend, and cross between its ends" {
  bend = line(:no_fly_zone, [(-20, -40), (-20, 60), (70, 60)], 1)
  expect Plan.checked(job_with([bend]), [pass], [triangle()]).passes == [pass]
  closed = Area { ..bend, is_line: false }
  expect Plan.checked(job_with([closed]), [pass], [triangle()]) fails :off_limits
}

test "neither a flight nor its seed can touch a line's first or last span" {
  points: List<(Int, Int)> = [(90, 90), (90, 20), (32, 20)]
  path = each(points, points.reversed())
  expect Plan.checked(job_with([line(:trees, path, 1)]), [pass], [triangle()]) fails :off_limits
  ditch = line(:pond_to_fly_over, path, 1)
  expect Plan.checked(job_with([ditch]), [pass], [triangle()]) fails :stray_seed
}
