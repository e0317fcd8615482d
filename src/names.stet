// Finds room on the map for the areas' names, clear of each other, of every mark and of every red
// edge. Sizes are in millimetres.
import ./crowd { Crowd }
import ./job { Area }
import ./lettering
import ./rim
import ./view { Line, Panel, Place, View }

// A name, the box that all of it fits in, and any line to it from its area.
pub data Tag { name: Text, box: Panel, leader: Line? }

// A name stands this near its area, if there's room. Its letters surely do if its box is `beside`
// it.
const near = 3.0
const beside = 1.1

// One that can't may stand this much farther off, to keep a line from running under a name or a
// mark.
const leeway = 3.0

// A place for a name. It's `away` from its area, and `leader` would join them if it's not on it.
data Candidate { box: Panel, away: F64, leader: Line? }

// Leaves out a name if its area is off the map, or there's no place for it.
pub fn fit_all(areas: [Area], view: View, edit taken: Crowd) -> List<Tag> {
  named = List.filled_by(areas.size, i => i).filter(i => lettering.name_width(areas[i].name) > 0.0)
  if named.is_empty() { return [] }

  edges = areas.map(area => rim.dots(area, view))
  for i, area in areas {
    if not area.kind.is_off_limits { continue }
    for dot in edges[i] { taken.keep_names_off(dot, rim.dot_radius) }
  }

  var tags = List<Tag>()
  for i in named.sorted_by(i => areas[i].kind is not :no_fly_zone) {
    all = candidates(areas[i], edges[i], taken, view)
    best = all.first() else continue
    farthest = if best.away <= near { beside } else { best.away + leeway }
    chosen = all.first_where(candidate => {
      candidate.away <= farthest
        and taken.is_tidy(candidate.box, candidate.leader)
        and not candidate.is_on_island(i, areas, edges, view)
    }) else best

    // A name that's beside two areas needs its line too.
    neighbours = edges.count(dots => dots.any(dot => chosen.box.distance_to(dot) <= beside))
    leader = if chosen.away <= beside and neighbours == 1 { none } else { chosen.leader }
    tags.push(Tag { name: areas[i].name, box: chosen.box, leader })
    taken.add_name(chosen.box, leader)
  }

  tags
}

// The nearest to the area come first. Of those on it or beside it, the nearest to its middle do.
fn candidates(area: Area, dots: [Place], taken: Crowd, view: View) -> List<Candidate> {
  if dots.is_empty() { return [] }

  (width, middle) = (lettering.name_width(area.name), middle_of(area, dots, view))
  boxes = taken.gaps(width).flat_map(gap => {
    [middle, nearest_dot(dots, gap)].map(target => gap.part_nearest(target, width))
  })

  ranked = boxes.map(box => {
    from = nearest_dot(dots, box)
    to_edge = box.distance_to(from)
    candidate = if to_edge == 0.0 or is_on(area, box.centre(), view) {
      Candidate { box, away: 0.0, leader: none }
    } else {
      Candidate {
        box,
        away: to_edge,
        leader: Line { from, to: box.inset(lettering.name_margin).nearest_to(from) },
      }
    }

    // Only a blue edge can be covered, and it's better not to.
    rank = (
      max(candidate.away, beside),
      to_edge == 0.0,
      box.distance_to(middle),
      box.centre().distance_to(middle),
    )
    (rank, candidate)
  })

  ranked.sorted_by(((rank, _)) => rank).map(((_, candidate)) => candidate)
}

// Whether it's on its own area, but also on a smaller one, whose name it would be taken for.
fn Candidate.is_on_island(
  self,
  own: Size,
  areas: [Area],
  edges: [List<Place>],
  view: View,
) -> Bool {
  if @leader is not none { return false }
  for i, other in areas {
    if edges[i].size < edges[own].size and is_on(other, @box.centre(), view) { return true }
  }

  false
}

// The middle of what shows of the area, unless that's outside it.
fn middle_of(area: Area, dots: [Place], view: View) -> Place {
  count = F64(dots.size)
  mean = Place { x: dots.sum(dot => dot.x) / count, y: dots.sum(dot => dot.y) / count }
  if is_on(area, mean, view) { return mean }
  dots.min_by(dot => dot.distance_to(mean)) else panic("the area shows")
}

fn nearest_dot(dots: [Place], box: Panel) -> Place {
  dots.min_by(dot => box.distance_to(dot)) else panic("the area shows")
}

fn is_on(area: Area, position: Place, view: View) -> Bool {
  view.point(position) is some(point) and area.is_near(point, 0)
}
