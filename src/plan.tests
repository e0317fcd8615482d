import ./samples { area, at, job_with, rectangle, tree }

const pass = Segment { from: at(30, 0), to: at(30, 40) }

// Flies 30 m out, sows 40 m and flies 50 m home.
fn triangle() -> Flight {
  Flight {
    legs: [
      Leg { path: Segment { from: at(0, 0), to: at(30, 0) }, pass: none },
      Leg { path: pass, pass: 0 },
      Leg { path: Segment { from: at(30, 40), to: at(0, 0) }, pass: none },
    ],
    load_grams: 800,
  }
}

test "a flight may use all of the hopper and the range, and no more" {
  var tight = job_with([])
  tight.drone.hopper_grams = 800
  tight.drone.range = 12_000
  expect Plan.checked(tight, [pass], [triangle()]).total_grams == 800

  tight.drone.range -= 1
  expect Plan.checked(tight, [pass], [triangle()]) fails :range
  tight.drone.hopper_grams -= 1
  expect Plan.checked(tight, [pass], [triangle()]) fails :hopper
}

test "a pass can't be skipped, repeated or moved" {
  expect Plan.checked(job_with([]), [pass], []) fails :passes
  expect Plan.checked(job_with([]), [pass], [triangle(), triangle()]) fails :passes
  expect Plan.checked(job_with([]), [], [triangle()]) fails :passes
  expect Plan.checked(job_with([]), [pass.reversed()], [triangle()]) fails :passes
}

test "a load can't be a gram out" {
  flight = Flight { ..triangle(), load_grams: each(799, 801) }
  expect Plan.checked(job_with([]), [pass], [flight]) fails :load
}

test "a flight can't leave out its trip there or home" {
  var flight = triangle()
  _ = flight.legs.remove(each(0, 2))
  expect Plan.checked(job_with([]), [pass], [flight]) fails :round_trip
}

test "a flight can't jump" {
  var flight = triangle()
  flight.legs[0].path.to = at(29, 0)
  expect Plan.checked(job_with([]), [pass], [flight]) fails :round_trip
}

test "a flight can't come near what's off limits, or be wholly inside it" {
  obstacle = each(
    tree(15, 20, 1),  // on the way home
    tree(35, 20, 3),  // exactly the clearance from the pass
    area(:pond, rectangle(10, -1, 12, 1)),
    area(:no_fly_zone, rectangle(-500, -500, 500, 500)),
  )
  expect Plan.checked(job_with([obstacle]), [pass], [triangle()]) fails :off_limits
}

test "a flight may pass a tree, and cross a pond that allows it" {
  obstacles = [tree(36, 20, 3), area(:pond_to_fly_over, rectangle(10, -1, 12, 1))]
  expect Plan.checked(job_with(obstacles), [pass], [triangle()]).flights.size == 1
}
