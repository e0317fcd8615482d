import ./job { Job }
import ./legibility { expect_labels_clear, hidden_flights }
import ./planner { Choice }
import ./printout { Mark, marks_in, sheet_for, view_of }
import ./samples { Away, MoreStops, Sketch, area, at, farm_with, job_with, planned, rectangle }
import ./sheet
import ./view { Panel }

// The numbers that are written on the map of a field that one flight sows.
fn count_numbers(obstacles: [Area]) -> Int {
  var field = job_with(copy obstacles)
  field.drone.hopper_grams = 100_000
  choice = planned(field)
  view = View(choice.plan, Panel { left: 0.0, top: 0.0, width: 180.0, height: 180.0 })
  draw(choice.plan, [:green], [], view).text().count(">1</text>")
}

test "a flight is numbered once in each place that it sows" {
  expect count_numbers([]) == 1
  expect count_numbers([area(:pond, rectangle(-5, 80, 105, 120))]) == 2
}

test "no number is hidden among the short flights at the edge of the range" {
  var field = job_with([])
  field.drone.range = 20_000
  field.drone.width = 500
  expect hidden_flights(sheet_for(field)) == []
}

test "no number is hidden in a field that's far from the refill point" {
  var field = Job { ..job_with([]), stops: [at(0, -1_200)] }
  field.drone.hopper_grams = 4_000
  expect hidden_flights(sheet_for(field)) == []
}

// Moving the refill point away makes the field small on paper, and the map low.
test "no number or letter touches another mark, and each number points at its own flight" (
  sketch: Sketch,
  away: Away?,
  degrees: u8,
) {
  var field = sketch.job()
  field.stops[0].x -= away else 0
  field.drone.range += 2 * (away else 0)
  expect_labels_clear(planner.choose(field, F64(degrees)) catch _ { return })
}

test "no number touches a mark on a map that's too low for them all at full size" {
  var field = Job { ..job_with([]), boundary: rectangle(0, 0, 1_600, 30) }
  field.drone.hopper_grams = 1_600
  field.drone.range = 400_000
  expect_labels_clear(planned(field))
}

// The posts stand between the swaths, beside the middles of the passes, where numbers like to go.
test "no flight's number stands on a small hazard" {
  posts = List.filled_by(79, i => at(10 * i + 10, 350))
  hazards = posts.map(post => area(:no_fly_zone, samples.star(post.x, post.y, [1, 1, 1, 1])))
  choice = planned(Job { ..farm_with(hazards), clearance: 0 })

  (marks, view) = (marks_in(sheet.draw(choice)), view_of(choice))
  for post in posts {
    spot = Mark { centre: view.place(post), label: none }
    expect marks.all(mark => mark.label is none or not mark.overlaps(spot))
  }
}

// Each stop that has flights has its name once, on it or with a line to it, and no other stop has.
// The line crosses no number or letter. Nothing is drawn over a name, and it's inside the frame and
// large enough to read.
fn expect_stops_named(choice: Choice) {
  expect_labels_clear(choice)
  source = sheet.draw(choice)
  view = view_of(choice)
  marks = marks_in(source)
  for stop, point in choice.plan.job.stops {
    name = "R{stop + 1}"
    is_used = choice.plan.flights.any(flight => flight.stop == stop)
    expect marks.count(mark => mark.label == name) == if is_used { 1 } else { 0 }
    index = marks.find_where(mark => mark.label == name) else continue
    badge = marks[index]
    expect badge.points_at(source).any(place => place.distance_to(view.place(point)) < 0.02)
    for place in badge.points_at(source) {
      for other in marks {
        if other.label is none or other.label?.starts_with("R") == true { continue }
        expect other.centre.distance_to(other.centre.nearest_between(place, badge.centre))
          > max(other.radius, other.half_width)
      }
    }

    expect marks[index + 1..].all(later => not badge.overlaps(later))
    expect view.panel.inset(badge.half_width).has(badge.centre) and badge.half_height >= 1.7
  }
}

test "each stop that has flights is named on the map, and no number or letter touches one" (
  sketch: Sketch,
  more: MoreStops,
  away: Away?,
  degrees: u8,
) {
  var field = more.added_to(sketch.job())
  for edit stop in field.stops { stop.x -= away else 0 }
  field.drone.range += 2 * (away else 0)
  expect_stops_named(planner.choose(field, F64(degrees)) catch _ { return })
}

// Every strip takes a flight, and has a stop at its end. The field goes on far out of range, so the
// map is low, and the stops crowd one end of it.
test "twelve stops that stand close together are all named on the lowest map" {
  (pitch, length) = (each(1, 6, 12, 24, 48), each(1_000, 10_000))
  var field = Job {
    ..job_with([]),
    boundary: rectangle(0, 0, length, 10),
    stops: List.filled_by(12, i => Point { x: 100 * pitch * i + 50, y: 0 }),
  }

  field.drone = job.Drone { ..field.drone, width: 100, hopper_grams: 20, range: 6_000 }
  choice = planned(field)
  expect choice.plan.used_stops().size == 12
  expect_stops_named(choice)
}
