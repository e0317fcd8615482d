import ./job { Job }
import ./planner
import ./samples { area, job_with, rectangle, tree }
import ./view { Panel }

// The numbers that are written on the map of a field that one flight sows.
fn count_numbers(obstacles: [Area]) -> Int {
  var field = job_with(copy obstacles)
  field.drone.hopper_grams = 100_000
  choice = planner.choose(field, 0.0) catch _ { panic("there should be a plan") }
  view = View(choice.plan, Panel { left: 0.0, top: 0.0, width: 180.0, height: 180.0 })
  draw(choice.plan, [:green], [], view).text().count(">1</text>")
}

test "a flight is numbered once in each place that it sows" {
  expect count_numbers([]) == 1
  expect count_numbers([area(:pond, rectangle(-5, 80, 105, 120))]) == 2
}

test "a tree's name goes below it if there's a mark above" {
  (north, is_below) = each((-10, true), (100, false))
  named = Area { ..tree(0, north, 3), name: "Ombú" }
  field = Job { ..job_with([named]), boundary: rectangle(0, -50, 100, 200) }
  choice = planner.choose(field, 0.0) catch _ { panic("there should be a plan") }
  view = View(choice.plan, Panel { left: 0.0, top: 0.0, width: 180.0, height: 180.0 })
  drawn = draw(choice.plan, choice.plan.flights.map(_ => Colour.green), [], view)
  place = name_places(named, view)[if is_below { 1 } else { 0 }]
  expect drawn.text().contains(svg.name_tag(place, "Ombú").text())
}
