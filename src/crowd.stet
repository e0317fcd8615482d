// Finds room on the map for labels, so that none hides another or a mark. Sizes are in millimetres.
import ./floats { half_chord, rounded_down, rounded_up }
import ./lettering { name_height }
import ./spans { Span, subtract }
import ./view { Line, Panel, Place }

// A disc that a mark or a label fits in.
pub data Footprint { centre: Place, radius: F64 }

// All the room that's taken. A name stands in one of the bands that run across the map, which
// overlap, and `free` has the stretches of each band that are left for one.
pub type Crowd {
  panel: Panel,
  marks: List<Footprint> = [],
  names: List<Panel> = [],
  leaders: List<Line> = [],  // the lines that lead to names
  free: List<List<Span>>,
}

// A label looks best with nothing else within this many times its radius.
const elbow_room = 2.0

// The bands begin this far apart, and keep this far inside the map's frame.
const band_pitch = 0.5
const band_inset = 0.5

pub fn Crowd.new(panel: Panel) -> Crowd {
  inner = panel.inset(band_inset)
  band_count = rounded_down((inner.height - name_height) / band_pitch) + 1
  whole: List<Span> = [Span { from: inner.left, to: inner.right() }]
  Crowd { panel, free: List.filled(band_count, whole) }
}

pub fn Crowd.add(edit self, centre: Place, radius: F64) {
  @marks.push(Footprint { centre, radius })
  @keep_names_off(centre, radius)
}

pub fn Crowd.add_name(edit self, box: Panel, leader: Line?) {
  @names.push(box)
  if leader is some(line) { @leaders.push(line) }
  for i in 0..@free.size {
    if (@band(i).top - box.top).abs() <= name_height { @fill_band(i, box.left, box.right()) }
  }
}

// A round label may still stand on this disc.
pub fn Crowd.keep_names_off(edit self, centre: Place, radius: F64) {
  first = rounded_up((centre.y - radius - name_height - @band(0).top) / band_pitch)
  for i in max(first, 0)..@free.size {
    band = @band(i)
    if band.top > centre.y + radius { break }
    away = centre.y - band.nearest_to(centre).y
    if away.abs() >= radius { continue }
    half = half_chord(radius, away)
    @fill_band(i, centre.x - half, centre.x + half)
  }
}

fn Crowd.band(self, index: Int) -> Panel {
  inner = @panel.inset(band_inset)
  Panel { ..inner, top: inner.top + F64(index) * band_pitch, height: name_height }
}

// A wood's edges fill a band thousands of times, so this touches only the stretches that change.
fn Crowd.fill_band(edit self, index: Int, from: F64, to: F64) {
  edit spans = @free[index]
  first = spans.partition_point(span => span.to <= from)
  end = spans.partition_point(span => span.from < to)
  if first == end { return }

  left = subtract(spans[first..end], [Span { from, to }])
  spans.remove_range(first, end)
  for i, span in left { spans.insert(first + i, span) }
}

// The stretches that are free for a name this wide.
pub fn Crowd.gaps(self, width: F64) -> List<Panel> {
  var gaps = List<Panel>()
  for i, spans in @free {
    for span in spans {
      if span.length() >= width {
        gaps.push(Panel { ..@band(i), left: span.from, width: span.length() })
      }
    }
  }

  gaps
}

// Whether a name would keep off the other names' lines, and its own line would run under nothing.
pub fn Crowd.is_tidy(self, box: Panel, leader: Line?) -> Bool {
  if @leaders.any(other => other.meets(box)) { return false }
  own = leader else return true
  @names.all(name => not own.meets(name))
    and @marks.all(mark => own.distance_to(mark.centre) >= mark.radius)
}

// The first choice that has elbow room, or else the least crowded one.
pub fn Crowd.roomiest(self, choices: [Place], radius: F64) -> Place {
  choices.first_where(place => room_at(place, @marks) > elbow_room * radius)
    else choices.min_by(place => -room_at(place, @marks))
    else panic("there's a place to choose")
}

// Takes the roomiest choice, unless a label would touch something even there.
pub fn Crowd.fit(edit self, choices: [Place], radius: F64) -> Footprint? {
  open = choices.filter(place => @is_clear_of_names(place, radius))
  if open.is_empty() { return none }
  centre = @roomiest(open, radius)
  if room_at(centre, @marks) < radius { return none }
  @add(centre, radius)
  Footprint { centre, radius }
}

// Takes a place for every label. Those that fit none of their choices go to the nearest empty
// places, and shrink if there are too few.
pub fn Crowd.fit_all(edit self, labels: [List<Place>], radius: F64) -> List<Footprint> {
  fitted = labels.map(choices => @fit(choices, radius))
  var vacant = List<Place>(), smaller = radius
  left_over = fitted.count(footprint => footprint is none)
  while vacant.size < left_over {
    vacant = @vacancies(smaller)
    if vacant.size < left_over { smaller *= 0.8 }
  }

  List.filled_by(labels.size, i => {
    if fitted[i] is some(footprint) { return footprint }
    closest = vacant.find_min_by(place => place.distance_to(labels[i][0]))
      else panic("there's a vacancy for each")
    centre = vacant.swap_remove(closest)
    @add(centre, smaller)
    Footprint { centre, radius: smaller }
  })
}

// Places where labels would touch neither each other nor anything that's there already.
fn Crowd.vacancies(self, radius: F64) -> List<Place> {
  @panel.rows(2.0 * radius).flat_map(row => {
    near = @marks.filter(other => (other.centre.y - row[0].y).abs() < radius + other.radius)
    row.filter(place => room_at(place, near) >= radius and @is_clear_of_names(place, radius))
  })
}

fn Crowd.is_clear_of_names(self, centre: Place, radius: F64) -> Bool {
  @names.all(name => name.distance_to(centre) > radius)
    and @leaders.all(leader => leader.distance_to(centre) > radius)
}

fn room_at(place: Place, marks: [Footprint]) -> F64 {
  var room = F64.infinity()
  for other in marks {
    room = min(room, place.distance_to(other.centre) - other.radius)
  }

  room
}
