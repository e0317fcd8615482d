// What's written over the map: the grid, the flights' numbers and marks, and the names of things.
import markup
import ./geometry { Point }
import ./ground { nearest }
import ./job { Area }
import ./patches { Patch }
import ./plan { Flight, Plan }
import ./svg { Colour }
import ./view { Place, View }

// The largest patches are named by these, in order.
pub const letters = ["A", "B", "C", "D", "E", "F", "G", "H"]

// Labels that are this many millimetres apart don't crowd each other.
const elbow_room = 7.0

pub fn draw(shown: Plan, colours: [Colour], lettered: [Patch], view: View) -> Html {
  var marks = List<Html>(), taken: List<Place> = [view.origin_place]
  for area in shown.job.areas {
    place = name_place(area, view)
    if area.name.is_empty() or not view.panel.has(place) { continue }
    marks.push(svg.name_tag(place, area.name))
    taken.push(place)
  }

  for i, patch in lettered {
    marks.push(svg.patch_badge(view.place(patch.middle), letters[i]))
    taken.push(view.place(patch.middle))
  }

  for i, flight in shown.flights {
    passes = flight.passes()
    place = number_place(flight, taken, view)
    marks.push(svg.flight_badge(place, i, colours[i]))
    marks.push(svg.start_mark(view.place(passes[0].from), colours[i]))
    marks.push(svg.turn_back_mark(view.place(passes[passes.size - 1].to), colours[i]))
    taken.push(place)
  }

  "{marks}{svg.refill_mark(view.origin_place)}"
}

// The middle of an outline, or just above a circle.
fn name_place(area: Area, view: View) -> Place {
  count = area.outline.size
  middle = view.place(Point {
    x: area.outline.sum(p => p.x) / count,
    y: area.outline.sum(p => p.y) / count,
  })

  Place {
    x: middle.x,
    y: middle.y + if count == 1 { -view.on_paper(area.radius) - 1.0 } else { 0.9 },
  }
}

// A place on one of the flight's passes that's clear of other labels, or else the least crowded
// one. Long passes and their middles come first.
fn number_place(flight: Flight, taken: [Place], view: View) -> Place {
  passes = flight.passes().sorted_by(pass => -pass.length())
  choices = passes.first_items(4).flat_map(
    pass => [5, 6, 4, 7, 3, 8, 2, 9, 1].map(tenths => view.place(pass.point_at(tenths, 10)))
  )
  choices.min_by(place => -room_at(place, taken)) else panic("a flight has a pass")
}

fn room_at(place: Place, taken: [Place]) -> F64 {
  var room = elbow_room
  for other in taken { room = min(room, place.distance_to(other)) }
  room
}

// A frame, with lines at round distances east and north of the refill point.
pub fn grid(view: View) -> Html {
  (panel, origin) = (view.panel, view.origin_place)
  metres = view.grid_metres()
  step = view.on_paper(100 * metres)
  var lines = List<Html>()
  for n in nearest(((panel.left - origin.x) / step).ceil())..=nearest(
    ((panel.right() - origin.x) / step).floor()
  ) {
    x = origin.x + F64(n) * step
    lines.push(
      svg.line(Place { x, y: panel.top }, Place { x, y: panel.bottom() }, svg.rule_ink, 0.15)
    )
    lines.push(
      svg.text(Place { x, y: panel.bottom() + 2.6 }, 2.0, svg.grouped(n * metres), :middle, :faint)
    )
  }

  for n in nearest(((origin.y - panel.bottom()) / step).ceil())..=nearest(
    ((origin.y - panel.top) / step).floor()
  ) {
    y = origin.y - F64(n) * step
    lines.push(
      svg.line(Place { x: panel.left, y }, Place { x: panel.right(), y }, svg.rule_ink, 0.15)
    )
    lines.push(
      svg.text(
        Place { x: panel.left - 0.8, y: y + 0.7 },
        2.0,
        svg.grouped(n * metres),
        :end,
        :faint,
      )
    )
  }

  centre = Place { x: panel.left + panel.width / 2.0, y: panel.top + panel.height / 2.0 }
  "{lines}{svg.box(centre, panel.width, panel.height, "none", svg.faint_ink)}"
}
