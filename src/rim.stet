// Finds the edge that the map paints around an area, as dots on the paper.
import ./geometry
import ./job { Area }
import ./symbols
import ./view { Line, Place, View }

// The dots are the centres of squares this many millimetres wide, whose diagonal fits in an edge.
const pitch = 0.17

// All of an edge is within this of some dot.
pub const dot_radius = 0.3

// The area, as it's drawn.
type Shape { area: read Area, view: View, radius: F64 }

// There are none if the area is off the map.
pub fn dots(area: Area, view: View) -> List<Place> {
  sides = area.parts()
    .flat_map(part => geometry.sides_of(part.outline))
    .map(side => Line { from: view.place(side.from), to: view.place(side.to) })
  var found = List<Place>(), width = pitch
  while width < max(view.panel.width, view.panel.height) { width *= 2.0 }
  shape = Shape { area, view, radius: view.on_paper(area.radius) }
  shape.add_dots(edit found, view.panel.centre(), width, sides)
  found
}

// Looks in each quarter of a square, unless it's off the map, or all inside or outside the edge.
fn Shape.add_dots(self, edit found: List<Place>, centre: Place, width: F64, sides: [Line]) {
  (reach, outer) = (width.hypot(width) / 2.0, @radius + symbols.edge_width)
  near = sides.filter(side => side.distance_to(centre) <= outer + reach)
  gap = near.map(side => side.distance_to(centre)).min_by(gap => gap) else return
  if gap < @radius - reach or @view.panel.distance_to(centre) > reach { return }

  if width > pitch {
    for (right, down) in [(-0.25, -0.25), (0.25, -0.25), (-0.25, 0.25), (0.25, 0.25)] {
      quarter = Place { x: centre.x + right * width, y: centre.y + down * width }
      @add_dots(edit found, quarter, width / 2.0, near)
    }
  } else if gap <= outer and @view.panel.has(centre) {
    // An outline's fill covers the edge on its inner side.
    is_filled = gap > reach and @view.point(centre) is some(point) and @area.encloses(point)
    if not is_filled { found.push(centre) }
  }
}
