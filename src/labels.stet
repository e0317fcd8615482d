// What's written over the map: the stops, the flights' numbers and marks, and the names of things.
import markup
import ./crowd { Crowd }
import ./floats { rounded }
import ./geometry { Point, Segment }
import ./job { Area, Width, stop_name }
import ./lettering
import ./names
import ./palette { Colour }
import ./patches { Patch }
import ./plan { Flight, Plan }
import ./svg
import ./symbols { badge_radius, stop_badge_radius }
import ./view { Place, View }

// The largest patches are named by these, in order.
pub const letters = ["A", "B", "C", "D", "E", "F", "G", "H"]

// How far a patch's letter stands from the patch, so that it doesn't hide it.
const leader_length = 6.0

// A stop's name is larger, and has to stand farther off for its line to show.
const stop_leader_length = 8.5

// Passes of one flight that lie side by side.
type Run = List<Segment>

// Labels of one kind, and the lines that lead to them.
data Layer { leaders: List<Html> = [], labels: List<Html> = [] }

pub fn draw(shown: Plan, colours: [Colour], lettered: [Patch], view: View) -> Html {
  size = symbols.mark_size(shown.flights.size)
  runs = shown.flights.map(flight => runs_of(flight, shown.job.drone.width))

  // This is the order of priority, since each gets only the room that those before it have left.
  var taken = Crowd(view.panel)
  stops = draw_stops(shown, view, edit taken)
  ends = draw_ends(shown.flights, colours, size, view, edit taken)
  keep_off_small(shown.job.areas, view, edit taken)
  unsown = draw_letters(lettered, view, edit taken)
  numbers = draw_numbers(runs, colours, size, view, edit taken)
  named = draw_names(shown.job.areas, view, edit taken)
  repeats = draw_repeats(runs, colours, size, view, edit taken)

  // They're painted in another order, with the thin lines underneath and the stops on top.
  leaders = unsown.leaders + numbers.leaders + named.leaders
  "{leaders}{named.labels}{ends}{unsown.labels}{numbers.labels}{repeats}{stops}"
}

// The stops that have flights.
fn draw_stops(shown: Plan, view: View, edit taken: Crowd) -> Html {
  if not shown.job.has_several_stops() {
    taken.add(view.origin_place, symbols.refill_radius)
    return symbols.refill_mark(view.origin_place)
  }

  stops = shown.used_stops().map(stop => (stop_name(stop), view.place(shown.job.stops[stop])))
  var marks = List<Html>(), crowded = List<(Text, Place)>()
  for (name, place) in stops {
    if stops.count(((_, other)) => place.distance_to(other) < 2.0 * stop_badge_radius) == 1 {
      marks.push(symbols.stop_badge(place, name))
      taken.add(place, stop_badge_radius)
    } else {
      marks.push(symbols.stop_dot(place))
      taken.add(place, symbols.stop_dot_radius)
      crowded.push((name, place))
    }
  }

  // The grid's numbers are just outside the frame.
  inner = view.panel.inset(stop_badge_radius)
  choices = crowded.map(
    ((_, place)) => around(place, stop_leader_length).filter(choice => inner.has(choice))
  )
  var leaders = List<Html>()
  for i, badge in taken.fit_all(choices, stop_badge_radius) {
    (name, place) = crowded[i]
    leaders.push(svg.line(place, badge.centre, palette.ink, 0.4))
    marks.push(symbols.stop_tag(badge.centre, name, badge.radius / stop_badge_radius))

    // The line is drawn over the flights' marks, so their numbers keep off it.
    for millimetres in 1..rounded(place.distance_to(badge.centre)) {
      taken.add(place.moved_toward(badge.centre, F64(millimetres)), 0.5)
    }
  }

  "{leaders}{marks}"
}

// The marks where each flight starts sowing, and where it turns back.
fn draw_ends(
  flights: [Flight],
  colours: [Colour],
  size: F64,
  view: View,
  edit taken: Crowd,
) -> Html {
  var marks = List<Html>()
  for i, flight in flights {
    passes = flight.passes()
    (start, end) = (view.place(passes[0].from), view.place(passes[passes.size - 1].to))
    marks.push(symbols.start_mark(start, colours[i], size))
    marks.push(symbols.turn_back_mark(end, colours[i], size))
    taken.add(start, symbols.start_radius * size)
    taken.add(end, symbols.turn_back_radius * size)
  }

  "{marks}"
}

// A number or a letter could hide a tree or a mast. Each takes up only a point, so that no number
// of them can leave the flights without room.
fn keep_off_small(areas: [Area], view: View, edit taken: Crowd) {
  for area in areas {
    count = area.outline.size
    mean = Point { x: area.outline.sum(p => p.x) / count, y: area.outline.sum(p => p.y) / count }
    if area.outline.all(point => view.on_paper(geometry.distance(point, mean)) < badge_radius) {
      taken.add(view.place(mean), 0.0)
    }
  }
}

fn draw_letters(lettered: [Patch], view: View, edit taken: Crowd) -> Layer {
  middles = lettered.map(patch => view.place(patch.middle))
  choices = middles.map(middle => around(middle, leader_length))
  var layer = Layer {}
  for i, badge in taken.fit_all(choices, badge_radius) {
    layer.leaders.push(svg.line(middles[i], badge.centre, palette.ink, 0.25))
    layer.labels.push(symbols.patch_badge(badge.centre, letters[i], badge.radius / badge_radius))
  }

  layer
}

// Every flight gets its number on its largest run, or with a line to that if there's no room on it.
fn draw_numbers(
  runs: [List<Run>],
  colours: [Colour],
  size: F64,
  view: View,
  edit taken: Crowd,
) -> Layer {
  choices = runs.map(own => places_on(own[0], view))
  var layer = Layer {}
  for i, badge in taken.fit_all(choices, badge_radius * size) {
    if not choices[i].has(badge.centre) {
      layer.leaders.push(svg.line(choices[i][0], badge.centre, palette.ink, 0.12 * size))
    }

    layer.labels.push(
      symbols.flight_badge(badge.centre, i, colours[i], badge.radius / badge_radius)
    )
  }

  layer
}

fn draw_names(areas: [Area], view: View, edit taken: Crowd) -> Layer {
  tags = names.fit_all(areas, view, edit taken)
  Layer {
    leaders: tags
      .filter_map(tag => tag.leader)
      .map(line => svg.line(line.from, line.to, palette.ink, 0.15)),
    labels: tags.map(tag => lettering.name_tag(tag.box.centre(), tag.name)),
  }
}

// A flight that sows in several places gets its number again in each that still has room.
fn draw_repeats(
  runs: [List<Run>],
  colours: [Colour],
  size: F64,
  view: View,
  edit taken: Crowd,
) -> Html {
  var badges = List<Html>()
  for i, own in runs {
    for run in own[1..] {
      badge = taken.fit(places_on(run, view), badge_radius * size) else continue
      badges.push(symbols.flight_badge(badge.centre, i, colours[i], size))
    }
  }

  "{badges}"
}

// The largest comes first.
fn runs_of(flight: Flight, width: Width) -> List<Run> {
  var runs = List<Run>(), previous: Segment? = none
  for pass in flight.passes() {
    is_beside = previous is some(last) and not geometry.keeps_apart(last, pass, width * 3 / 2)
    if not is_beside { runs.push([]) }
    runs[runs.size - 1].push(pass)
    previous = pass
  }

  runs.sorted_by(run => -run.sum(pass => pass.length()))
}

// Places on the middle passes of a run, from its centre outward.
fn places_on(run: [Segment], view: View) -> List<Place> {
  middle = List.filled_by(run.size, i => i).sorted_by(i => (2 * i + 1 - run.size).abs())
  middle.first_items(4).flat_map(
    i => [5, 6, 4, 7, 3, 8, 2, 9, 1].map(tenths => view.place(run[i].point_at(tenths, 10)))
  )
}

fn around(centre: Place, distance: F64) -> List<Place> {
  List.filled_by(8, i => {
    angle = F64(45 * i).to_radians()
    Place { x: centre.x + distance * angle.cos(), y: centre.y - distance * angle.sin() }
  })
}
