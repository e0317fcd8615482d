// What's written over the map: the grid, the flights' numbers and marks, and the names of things.
import markup
import ./geometry { Point, Segment }
import ./ground { nearest }
import ./job { Area, Width }
import ./patches { Patch }
import ./plan { Flight, Plan }
import ./svg { Colour }
import ./view { Place, View }

// The largest patches are named by these, in order.
pub const letters = ["A", "B", "C", "D", "E", "F", "G", "H"]

// Labels that are this many millimetres apart don't crowd each other, and closer than the second
// they overlap.
const elbow_room = 7.0
const least_room = 4.6

// How far a patch's letter stands from the patch, so that it doesn't hide it.
const leader_length = 6.0

pub fn draw(shown: Plan, colours: [Colour], lettered: [Patch], view: View) -> Html {
  size = svg.mark_size(shown.flights.size)
  var marks = List<Html>(), taken: List<Place> = [view.origin_place]
  for i, flight in shown.flights {
    passes = flight.passes()
    (start, end) = (view.place(passes[0].from), view.place(passes[passes.size - 1].to))
    marks.extend([
      svg.start_mark(start, colours[i], size),
      svg.turn_back_mark(end, colours[i], size),
    ])
    taken.extend([start, end])
  }

  for area in shown.job.areas {
    if not area.name.is_empty() {
      place = roomiest(name_places(area, view), taken, elbow_room)
      if view.panel.has(place) {
        marks.push(svg.name_tag(place, area.name))
        taken.extend([Place { ..place, x: place.x - 3.0 }, Place { ..place, x: place.x + 3.0 }])
      }
    }

    if area.outline.size == 1 { taken.push(view.place(area.outline[0])) }
  }

  for i, patch in lettered {
    middle = view.place(patch.middle)
    place = roomiest(around(middle), taken, elbow_room)
    marks.extend([svg.line(middle, place, svg.ink, 0.25), svg.patch_badge(place, letters[i])])
    taken.push(place)
  }

  // Every flight gets its number. One that sows in several places gets it again in each that has
  // room.
  runs = shown.flights.map(flight => runs_of(flight, shown.job.drone.width))
  for is_repeat in [false, true] {
    for i, own in runs {
      for run in if is_repeat { own[1..] } else { own[..1] } {
        place = roomiest(places_on(run, view), taken, elbow_room * size)
        if is_repeat and room_at(place, taken) < least_room * size { continue }
        marks.push(svg.flight_badge(place, i, colours[i], size))
        taken.push(place)
      }
    }
  }

  "{marks}{svg.refill_mark(view.origin_place)}"
}

// The middle of an outline, or just above and just below a circle.
fn name_places(area: Area, view: View) -> List<Place> {
  count = area.outline.size
  middle = view.place(Point {
    x: area.outline.sum(p => p.x) / count,
    y: area.outline.sum(p => p.y) / count,
  })

  if count > 1 { return [Place { ..middle, y: middle.y + 0.9 }] }
  radius = view.on_paper(area.radius)
  [-radius - 1.0, radius + 2.8].map(down => Place { ..middle, y: middle.y + down })
}

// The flight's passes in groups that lie side by side, with the largest group first.
fn runs_of(flight: Flight, width: Width) -> List<List<Segment>> {
  var runs = List<List<Segment>>(), previous: Segment? = none
  for pass in flight.passes() {
    is_beside = previous is some(last) and not geometry.keeps_apart(last, pass, width * 3 / 2)
    if not is_beside { runs.push([]) }
    runs[runs.size - 1].push(pass)
    previous = pass
  }

  runs.sorted_by(run => -run.sum(pass => pass.length()))
}

// Places on the middle passes of a run, from its centre outward.
fn places_on(run: [Segment], view: View) -> List<Place> {
  middle = List.filled_by(run.size, i => i).sorted_by(i => (2 * i + 1 - run.size).abs())
  middle.first_items(4).flat_map(
    i => [5, 6, 4, 7, 3, 8, 2, 9, 1].map(tenths => view.place(run[i].point_at(tenths, 10)))
  )
}

fn around(centre: Place) -> List<Place> {
  List.filled_by(8, i => {
    angle = F64(45 * i).to_radians()
    Place { x: centre.x + leader_length * angle.cos(), y: centre.y - leader_length * angle.sin() }
  })
}

// The first choice that's clear of other labels, or else the least crowded one.
fn roomiest(choices: [Place], taken: [Place], enough: F64) -> Place {
  choices.first_where(place => room_at(place, taken) > enough)
    else choices.min_by(place => -room_at(place, taken))
    else panic("there's a place to choose")
}

fn room_at(place: Place, taken: [Place]) -> F64 {
  var room = F64.infinity()
  for other in taken { room = min(room, place.distance_to(other)) }
  room
}

// A frame, with lines at round distances east and north of the refill point.
pub fn grid(view: View) -> Html {
  (panel, origin) = (view.panel, view.origin_place)
  metres = view.grid_metres()
  step = view.on_paper(100 * metres)
  var lines = List<Html>()
  for n in nearest(((panel.left - origin.x) / step).ceil())..=nearest(
    ((panel.right() - origin.x) / step).floor()
  ) {
    x = origin.x + F64(n) * step
    lines.push(
      svg.line(Place { x, y: panel.top }, Place { x, y: panel.bottom() }, svg.rule_ink, 0.15)
    )
    lines.push(
      svg.text(Place { x, y: panel.bottom() + 2.6 }, 2.0, svg.grouped(n * metres), :middle, :faint)
    )
  }

  for n in nearest(((origin.y - panel.bottom()) / step).ceil())..=nearest(
    ((origin.y - panel.top) / step).floor()
  ) {
    y = origin.y - F64(n) * step
    lines.push(
      svg.line(Place { x: panel.left, y }, Place { x: panel.right(), y }, svg.rule_ink, 0.15)
    )
    lines.push(
      svg.text(
        Place { x: panel.left - 0.8, y: y + 0.7 },
        2.0,
        svg.grouped(n * metres),
        :end,
        :faint,
      )
    )
  }

  centre = Place { x: panel.left + panel.width / 2.0, y: panel.top + panel.height / 2.0 }
  "{lines}{svg.box(centre, panel.width, panel.height, "none", svg.faint_ink)}"
}
