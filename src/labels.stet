// What's written over the map: the stops, the flights' numbers and marks, and the names of things.
import markup
import ./crowd { Crowd }
import ./geometry { Point, Segment }
import ./ground { nearest }
import ./job { Area, Width, stop_name }
import ./names
import ./patches { Patch }
import ./plan { Flight, Plan }
import ./svg { Colour, badge_radius, stop_badge_radius }
import ./view { Place, View }

// The largest patches are named by these, in order.
pub const letters = ["A", "B", "C", "D", "E", "F", "G", "H"]

// How far a patch's letter stands from the patch, so that it doesn't hide it.
const leader_length = 6.0

// A stop's name is larger, and has to stand farther off for its line to show.
const stop_leader_length = 8.5

pub fn draw(shown: Plan, colours: [Colour], lettered: [Patch], view: View) -> Html {
  size = svg.mark_size(shown.flights.size)
  var leaders = List<Html>(), marks = List<Html>(), taken = Crowd(view.panel)
  stops = draw_stops(shown, view, edit taken)
  for i, flight in shown.flights {
    passes = flight.passes()
    (start, end) = (view.place(passes[0].from), view.place(passes[passes.size - 1].to))
    marks.extend([
      svg.start_mark(start, colours[i], size),
      svg.turn_back_mark(end, colours[i], size),
    ])
    taken.add(start, svg.start_radius * size)
    taken.add(end, svg.turn_back_radius * size)
  }

  keep_off_small(shown.job.areas, view, edit taken)
  middles = lettered.map(patch => view.place(patch.middle))
  for i, badge in taken.fit_all(
    middles.map(middle => around(middle, leader_length)),
    badge_radius,
  ) {
    leaders.push(svg.line(middles[i], badge.centre, svg.ink, 0.25))
    marks.push(svg.patch_badge(badge.centre, letters[i], badge.radius / badge_radius))
  }

  // Every flight gets its number, with a line to its passes if there's no room on them.
  runs = shown.flights.map(flight => runs_of(flight, shown.job.drone.width))
  choices = runs.map(own => places_on(own[0], view))
  for i, badge in taken.fit_all(choices, badge_radius * size) {
    if not choices[i].has(badge.centre) {
      leaders.push(svg.line(choices[i][0], badge.centre, svg.ink, 0.12 * size))
    }

    marks.push(svg.flight_badge(badge.centre, i, colours[i], badge.radius / badge_radius))
  }

  // Names take what room is left, so they never cost a flight its number.
  tags = names.place(shown.job.areas, view, edit taken)
  for tag in tags {
    if tag.leader is some(line) { leaders.push(svg.line(line.from, line.to, svg.ink, 0.15)) }
  }

  // A flight that sows in several places gets its number again in each that still has room.
  for i, own in runs {
    for run in own[1..] {
      badge = taken.fit(places_on(run, view), badge_radius * size) else continue
      marks.push(svg.flight_badge(badge.centre, i, colours[i], size))
    }
  }

  "{leaders}{tags.map(tag => svg.name_tag(tag.box.centre(), tag.name))}{marks}{stops}"
}

// The stops that have flights. They get their room first, so that their names are always in sight.
fn draw_stops(shown: Plan, view: View, edit taken: Crowd) -> Html {
  if not shown.job.has_several_stops() {
    taken.add(view.origin_place, svg.refill_radius)
    return svg.refill_mark(view.origin_place)
  }

  stops = shown.used_stops().map(stop => (stop_name(stop), view.place(shown.job.stops[stop])))
  var marks = List<Html>(), crowded = List<(Text, Place)>()
  for (name, place) in stops {
    if stops.count(((_, other)) => place.distance_to(other) < 2.0 * stop_badge_radius) == 1 {
      marks.push(svg.stop_badge(place, name))
      taken.add(place, stop_badge_radius)
    } else {
      marks.push(svg.stop_dot(place))
      taken.add(place, svg.stop_dot_radius)
      crowded.push((name, place))
    }
  }

  // The grid's numbers are just outside the frame.
  inner = view.panel.inset(stop_badge_radius)
  choices = crowded.map(
    ((_, place)) => around(place, stop_leader_length).filter(choice => inner.has(choice))
  )
  var leaders = List<Html>()
  for i, badge in taken.fit_all(choices, stop_badge_radius) {
    (name, place) = crowded[i]
    leaders.push(svg.line(place, badge.centre, svg.ink, 0.4))
    marks.push(svg.stop_tag(badge.centre, name, badge.radius / stop_badge_radius))

    // The line is drawn over the flights' marks, so their numbers keep off it.
    for millimetres in 1..nearest(place.distance_to(badge.centre)) {
      taken.add(place.moved_toward(badge.centre, F64(millimetres)), 0.5)
    }
  }

  "{leaders}{marks}"
}

// A number or a letter could hide a tree or a mast. Each takes up only a point, so that no number
// of them can leave the flights without room.
fn keep_off_small(areas: [Area], view: View, edit taken: Crowd) {
  for area in areas {
    count = area.outline.size
    mean = Point { x: area.outline.sum(p => p.x) / count, y: area.outline.sum(p => p.y) / count }
    if area.outline.all(point => view.on_paper(geometry.distance(point, mean)) < badge_radius) {
      taken.add(view.place(mean), 0.0)
    }
  }
}

// The flight's passes in groups that lie side by side, with the largest group first.
fn runs_of(flight: Flight, width: Width) -> List<List<Segment>> {
  var runs = List<List<Segment>>(), previous: Segment? = none
  for pass in flight.passes() {
    is_beside = previous is some(last) and not geometry.keeps_apart(last, pass, width * 3 / 2)
    if not is_beside { runs.push([]) }
    runs[runs.size - 1].push(pass)
    previous = pass
  }

  runs.sorted_by(run => -run.sum(pass => pass.length()))
}

// Places on the middle passes of a run, from its centre outward.
fn places_on(run: [Segment], view: View) -> List<Place> {
  middle = List.filled_by(run.size, i => i).sorted_by(i => (2 * i + 1 - run.size).abs())
  middle.first_items(4).flat_map(
    i => [5, 6, 4, 7, 3, 8, 2, 9, 1].map(tenths => view.place(run[i].point_at(tenths, 10)))
  )
}

fn around(centre: Place, distance: F64) -> List<Place> {
  List.filled_by(8, i => {
    angle = F64(45 * i).to_radians()
    Place { x: centre.x + distance * angle.cos(), y: centre.y - distance * angle.sin() }
  })
}
