import ./geometry
import ./samples { job_with, planned }

test "flights that lie side by side have different colours" {
  var field = job_with([])
  field.drone.hopper_grams = each(1_400, 2_000, 4_000)
  choice = planned(field)
  flights = choice.plan.flights
  colours = assign(choice.plan, choice.heading)
  for i, flight in flights {
    for j in 0..i {
      is_beside = flight.passes()
        .any(a => flights[j].passes().any(b => not geometry.keeps_apart(a, b, 1_000)))
      if is_beside { expect colours[i] != colours[j] }
    }
  }
}
