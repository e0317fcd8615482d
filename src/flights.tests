import ./ground { Heading }
import ./plan { Plan }
import ./samples { area, at, job_with, outline, rectangle }
import ./seed_model
import ./strips
import ./tour

// Plans passes that run north, and checks the plan.
fn northward(field: Job) -> Proposal {
  laid = strips.lay(field, Heading { degrees: 0.0, anchor: at(0, 0) })
  proposal = propose(tour.order(laid, field.stops[0]), field, Router(field))
  _ = Plan.checked(field, proposal.passes, proposal.flights) catch e {
    panic("the plan broke a rule")
  }

  expect proposal.passes.sum(path => path.length()) + proposal.out_of_reach
    == laid.sum(strip => strip.path.length())
  proposal
}

fn with_drone(hopper_grams: Int, range_metres: Int) -> Job {
  var field = job_with([])
  field.drone.hopper_grams = hopper_grams
  field.drone.range = range_metres * 100
  field
}

test "two full hoppers sow a field that takes exactly that much" {
  expect northward(with_drone(20_000, 3_000)).flights.map(flight => flight.load_grams)
    == [20_000, 20_000]
  expect northward(with_drone(19_999, 3_000)).flights.size == 3
}

test "a strip is left half done if that saves a flight" {
  proposal = northward(with_drone(14_000, 3_000))
  expect proposal.flights.size == 3
  expect proposal.passes.size > 10
}

test "a strip that takes more than a hopper is sown in several flights" {
  proposal = northward(with_drone(1_000, 3_000))
  expect proposal.out_of_reach == 0
  expect proposal.flights.size == 40
}

test "the range limits flights when the hopper doesn't" {
  proposal = northward(with_drone(100_000, 600))
  expect proposal.out_of_reach == 0
  expect proposal.flights.size == 5
}

test "what's too far to come home from is left out" {
  proposal = northward(with_drone(100_000, 300))
  expect proposal.out_of_reach > 0
  expect proposal.passes.any(path => path.to.y >= 14_000 or path.from.y >= 14_000)
}

test "a strip at the edge of the range is sown a few metres at a time" {
  var field = with_drone(100_000, 3_040)
  field.stops[0] = at(-1_500, 100)
  proposal = northward(field)
  expect proposal.passes.any(path => seed_model.is_under(path, 1_000.0, 500.0, 10_000.0))
}

test "the trip home is measured around obstacles" {
  var field = with_drone(100_000, 600)
  field.areas = [area(:no_fly_zone, rectangle(-400, 95, 500, 105))]
  proposal = northward(field)
  expect proposal.passes.size >= 10
  expect proposal.passes.all(path => path.from.y < 9_500 and path.to.y < 9_500)
}

test "ground that's walled in is left out" {
  walls = [
    area(:no_fly_zone, outline([(20, 40), (90, 40), (90, 50), (30, 50), (30, 150), (20, 150)])),
    area(:no_fly_zone, outline([(80, 40), (90, 40), (90, 150), (20, 150), (20, 140), (80, 140)])),
  ]
  expect northward(job_with(walls)).out_of_reach == 5 * (9_000 - 2 * 203)
}

// Each flight sows two strips, so they begin and end at 5 and 15 m east, 25 and 35 m, and so on.
test "a stop takes the flights that are shorter from there, and the truck never goes back" {
  field = Job { ..with_drone(8_000, 3_000), stops: [at(0, 0), at(5_000, 0), at(80, 0), at(40, 0)] }
  expect northward(field).flights.map(flight => flight.stop) == [0, 2, 2, 3, 3]
}

test "a second stop doesn't split what one flight can sow" {
  field = Job { ..with_drone(100_000, 3_000), stops: [at(0, 0), at(100, 200)] }
  expect northward(field).flights.size == 1
}

test "two stops share a strip that neither can sow, with little range to spare" {
  field = Job {
    ..with_drone(100_000, 215),
    boundary: rectangle(0, 0, 10, 200),
    stops: [at(5, 0), at(5, 200)],
  }

  proposal = northward(field)
  expect proposal.out_of_reach == 0 and proposal.flights.map(flight => flight.stop) == [0, 1]
  expect proposal.passes[0].to == proposal.passes[1].from
}

test "ground that's cut off from the nearest stop is sown from another" {
  field = Job {
    ..job_with([area(:no_fly_zone, rectangle(-9_000, 30, 9_000, 40))]),
    stops: [at(0, 0), at(0, 600)],
  }

  proposal = northward(field)
  expect proposal.out_of_reach == 0
  for flight in proposal.flights {
    expect flight.passes().all(path => (path.from.y < 3_000) == (flight.stop == 0))
  }
}
