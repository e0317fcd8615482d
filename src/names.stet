// Finds room on the map for the areas' names, clear of each other, of every mark and of every red
// edge. Sizes are in millimetres.
import ./crowd { Footprint }
import ./ground { Span, nearest }
import ./job { Area }
import ./rim
import ./svg { name_height }
import ./view { Line, Panel, Place, View }

// A name, the box that all of it fits in, and any line to it from its area.
pub data Tag { name: Text, box: Panel, leader: Line? }

pub fn Tag.distance_to(self, place: Place) -> F64 {
  min(@box.distance_to(place), @leader?.distance_to(place) else F64.infinity())
}

// A name stands this near its area, if there's room. Its letters surely do if its box is `beside`
// it.
const near = 3.0
const beside = 1.1

// One that can't may stand this much farther off, to keep a line from running under a name or a
// mark.
const leeway = 3.0

const row_pitch = 0.5

// The bands across the map that a name may stand in, which overlap, and what's free of each.
type Room { panel: Panel, rows: List<List<Span>> }

// A place for a name. It's `away` from its area, and `leader` would join them if it's not on it.
data Choice { box: Panel, away: F64, leader: Line? }

// Leaves out a name if its area is off the map, or there's no place for it.
pub fn place(areas: [Area], marks: [Footprint], view: View) -> List<Tag> {
  named = List.filled_by(areas.size, i => i).filter(i => svg.name_width(areas[i].name) > 0.0)
  if named.is_empty() { return [] }

  edges = areas.map(area => rim.dots(area, view))
  var taken = copy marks
  for i, area in areas {
    if not area.kind.is_off_limits { continue }
    for centre in edges[i] { taken.push(Footprint { centre, radius: rim.dot_radius }) }
  }

  var room = Room(view.panel.inset(0.5), taken), tags = List<Tag>()
  for i in named.sorted_by(i => areas[i].kind is not :no_fly_zone) {
    all = choices(areas[i], edges[i], room, view)
    best = all.first() else continue
    farthest = if best.away <= near { beside } else { best.away + leeway }
    chosen = all.first_where(choice => {
      choice.away <= farthest
        and choice.is_tidy(tags, marks)
        and not choice.is_on_island(i, areas, edges, view)
    }) else best

    // A name that's beside two areas needs its line too.
    neighbours = edges.count(dots => dots.any(dot => chosen.box.distance_to(dot) <= beside))
    leader = if chosen.away <= beside and neighbours == 1 { none } else { chosen.leader }
    tags.push(Tag { name: areas[i].name, box: chosen.box, leader })
    room.fill(chosen.box)
  }

  tags
}

// The nearest to the area come first. Of those on it or beside it, the nearest to its middle do.
fn choices(area: Area, dots: [Place], room: Room, view: View) -> List<Choice> {
  if dots.is_empty() { return [] }

  (width, middle) = (svg.name_width(area.name), middle_of(area, dots, view))
  boxes = room.gaps(width).flat_map(gap => {
    [middle, nearest_dot(dots, gap)].map(target => gap.part_nearest(target, width))
  })

  ranked = boxes.map(box => {
    from = nearest_dot(dots, box)
    to_edge = box.distance_to(from)
    choice = if to_edge == 0.0 or is_on(area, box.centre(), view) {
      Choice { box, away: 0.0, leader: none }
    } else {
      Choice {
        box,
        away: to_edge,
        leader: Line { from, to: box.inset(svg.name_margin).nearest_to(from) },
      }
    }

    // Only a blue edge can be covered, and it's better not to.
    rank = (
      max(choice.away, beside),
      to_edge == 0.0,
      box.distance_to(middle),
      box.centre().distance_to(middle),
    )
    (rank, choice)
  })

  ranked.sorted_by(((rank, _)) => rank).map(((_, choice)) => choice)
}

// Whether it keeps off the other names' lines, and its own line would run under nothing.
fn Choice.is_tidy(self, tags: [Tag], marks: [Footprint]) -> Bool {
  if tags.any(tag => tag.leader is some(other) and other.meets(@box)) { return false }
  own = @leader else return true
  tags.all(tag => not own.meets(tag.box))
    and marks.all(mark => own.distance_to(mark.centre) >= mark.radius)
}

// Whether it's on its own area, but also on a smaller one, whose name it would be taken for.
fn Choice.is_on_island(self, own: Size, areas: [Area], edges: [List<Place>], view: View) -> Bool {
  if @leader is not none { return false }
  for i, other in areas {
    if edges[i].size < edges[own].size and is_on(other, @box.centre(), view) { return true }
  }

  false
}

// The middle of what shows of the area, unless that's outside it.
fn middle_of(area: Area, dots: [Place], view: View) -> Place {
  count = F64(dots.size)
  mean = Place { x: dots.sum(dot => dot.x) / count, y: dots.sum(dot => dot.y) / count }
  if is_on(area, mean, view) { return mean }
  dots.min_by(dot => dot.distance_to(mean)) else panic("the area shows")
}

fn nearest_dot(dots: [Place], box: Panel) -> Place {
  dots.min_by(dot => box.distance_to(dot)) else panic("the area shows")
}

fn is_on(area: Area, place: Place, view: View) -> Bool {
  view.point(place) is some(point) and area.is_near(point, 0)
}

fn Room.new(panel: Panel, taken: [Footprint]) -> Room {
  var room = Room { panel, rows: [] }
  var holes =
    List.filled(nearest(((panel.height - name_height) / row_pitch).floor()) + 1, List<Span>())
  for disc in taken {
    first = nearest(((disc.centre.y - disc.radius - name_height - panel.top) / row_pitch).ceil())
    for row in max(first, 0)..holes.size {
      band = room.band(row)
      if band.top > disc.centre.y + disc.radius { break }
      away = disc.centre.y - band.nearest_to(disc.centre).y
      if away.abs() >= disc.radius { continue }
      half_chord = (disc.radius.powi(2) - away.powi(2)).sqrt()
      holes[row].push(Span { from: disc.centre.x - half_chord, to: disc.centre.x + half_chord })
    }
  }

  room.rows = holes.map(own => ground.subtract([Span { from: panel.left, to: panel.right() }], own))
  room
}

fn Room.band(self, row: Int) -> Panel {
  Panel { ..@panel, top: @panel.top + F64(row) * row_pitch, height: name_height }
}

// The free stretches that are at least this wide.
fn Room.gaps(self, width: F64) -> List<Panel> {
  var gaps = List<Panel>()
  for row, spans in @rows {
    for span in spans {
      if span.length() >= width {
        gaps.push(Panel { ..@band(row), left: span.from, width: span.length() })
      }
    }
  }

  gaps
}

fn Room.fill(edit self, box: Panel) {
  for row in 0..@rows.size {
    if (@band(row).top - box.top).abs() > name_height { continue }
    @rows[row] = ground.subtract(@rows[row], [Span { from: box.left, to: box.right() }])
  }
}
