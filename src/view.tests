import ./planner
import ./samples { Sketch, at, job_with, planned }

const room = Panel { left: 10.0, top: 30.0, width: 180.0, height: 170.0 }

test "a field is centred at the closest round scale" {
  choice = planned(job_with([]), none)
  view = View(choice.plan, room)
  expect view.scale == 1_500
  expect view.grid_metres() == 50
  expect view.place(at(50, 100)).distance_to(Place { x: 100.0, y: 104.0 }) < 0.001
  expect view.place(at(65, 130)).distance_to(Place { x: 110.0, y: 84.0 }) < 0.001
}

test "the whole field and every path is on the map" (sketch: Sketch, degrees: u8) {
  choice = planner.choose(sketch.job(), F64(degrees)) catch _ { return }
  view = View(choice.plan, room)
  expect view.panel.height <= room.height
  expect choice.plan.job.boundary.all(corner => view.panel.has(view.place(corner)))
  for flight in choice.plan.flights {
    expect flight.legs.all(leg => view.panel.has(view.place(leg.path.from)))
  }
}
