import ./job { Job }
import ./samples { area, job_with, planned, rectangle, tree }
import ./view { Panel }

// The numbers that are written on the map of a field that one flight sows.
fn count_numbers(obstacles: [Area]) -> Int {
  var field = job_with(copy obstacles)
  field.drone.hopper_grams = 100_000
  choice = planned(field)
  view = View(choice.plan, Panel { left: 0.0, top: 0.0, width: 180.0, height: 180.0 })
  draw(choice.plan, [:green], [], view).text().count(">1</text>")
}

test "a flight is numbered once in each place that it sows" {
  expect count_numbers([]) == 1
  expect count_numbers([area(:pond, rectangle(-5, 80, 105, 120))]) == 2
}

test "a tree's name stands beside it, on whichever side has no mark" {
  (north, is_mark_above) = each((-4, true), (100, false))
  named = Area { ..tree(0, north, 1), name: "Ombú" }
  field = Job { ..job_with([named]), boundary: rectangle(0, -50, 100, 200) }
  choice = planned(field)
  view = View(choice.plan, Panel { left: 0.0, top: 0.0, width: 180.0, height: 180.0 })
  refill = crowd.Footprint { centre: view.origin_place, radius: svg.refill_radius }
  var taken = Crowd(view.panel)
  taken.add(refill.centre, refill.radius)
  [tag] = names.place([named], view, edit taken) else panic("it has a name")
  trunk = view.place(named.outline[0])
  expect tag.leader is none and tag.box.distance_to(trunk) < 2.0
  expect tag.box.distance_to(refill.centre) > refill.radius - 0.01
  if is_mark_above { expect tag.box.centre().y > trunk.y + 1.0 }
}
