// Which part of the ground the map shows, at what scale, and where on the paper.
import ./boxes { Bounds }
import ./floats { rounded, rounded_down }
import ./geometry { Coordinate, Point }
import ./plan { Plan }

// A place on the paper, in millimetres from its top left corner.
pub data Place { x: F64, y: F64 }

pub fn Place.distance_to(self, other: Place) -> F64 {
  ((@x - other.x).powi(2) + (@y - other.y).powi(2)).sqrt()
}

// This stops at the other place, if that's closer than `distance`.
pub fn Place.moved_toward(self, other: Place, distance: F64) -> Place {
  whole = @distance_to(other)
  if whole <= distance { return other }
  Place { x: @x + (other.x - @x) * distance / whole, y: @y + (other.y - @y) * distance / whole }
}

// The nearest place on the line from `a` to `b`.
pub fn Place.nearest_between(self, a: Place, b: Place) -> Place {
  ahead = (@x - a.x) * (b.x - a.x) + (@y - a.y) * (b.y - a.y)
  if ahead <= 0.0 { a } else { a.moved_toward(b, ahead / a.distance_to(b)) }
}

// A straight line on the paper.
pub data Line { from: Place, to: Place }

pub fn Line.distance_to(self, place: Place) -> F64 {
  place.distance_to(place.nearest_between(@from, @to))
}

pub fn Line.meets(self, panel: Panel) -> Bool {
  (right, down, centre) = (@to.x - @from.x, @to.y - @from.y, panel.centre())

  // Every length here is doubled.
  (x, y) = (@from.x + @to.x - 2.0 * centre.x, @from.y + @to.y - 2.0 * centre.y)
  x.abs() <= panel.width + right.abs()
    and y.abs() <= panel.height + down.abs()
    and (x * down - y * right).abs() <= panel.width * down.abs() + panel.height * right.abs()
}

// A rectangle of the paper.
pub data Panel { left: F64, top: F64, width: F64, height: F64 }

pub fn Panel.right(self) -> F64 { @left + @width }

pub fn Panel.bottom(self) -> F64 { @top + @height }

pub fn Panel.centre(self) -> Place { Place { x: @left + @width / 2.0, y: @top + @height / 2.0 } }

pub fn Panel.has(self, place: Place) -> Bool {
  @left <= place.x <= @right() and @top <= place.y <= @bottom()
}

pub fn Panel.nearest_to(self, place: Place) -> Place {
  Place { x: place.x.clamp(@left, @right()), y: place.y.clamp(@top, @bottom()) }
}

pub fn Panel.distance_to(self, place: Place) -> F64 { place.distance_to(@nearest_to(place)) }

// The part of this width, and of the panel's full height, whose centre is nearest to the place.
pub fn Panel.part_nearest(self, place: Place, width: F64) -> Panel {
  Panel { ..self, left: max(@left, min(place.x - width / 2.0, @right() - width)), width }
}

pub fn Panel.inset(self, edge: F64) -> Panel {
  Panel {
    left: @left + edge,
    top: @top + edge,
    width: @width - 2.0 * edge,
    height: @height - 2.0 * edge,
  }
}

// The centres of as many squares of this size as fit in the panel, row by row.
pub fn Panel.rows(self, side: F64) -> List<List<Place>> {
  List.filled_by(rounded_down(@height / side), row => {
    List.filled_by(rounded_down(@width / side), column => Place {
      x: @left + (F64(column) + 0.5) * side,
      y: @top + (F64(row) + 0.5) * side,
    })
  })
}

// North is up, and the scale is 1 to `scale`. The first stop that has flights, `origin`, is drawn
// at `origin_place`.
pub data View { panel: Panel, scale: Int, origin: Point, origin_place: Place }

// Millimetres that are left free around the field.
const padding = 7.0

// The closest view at a round scale that shows the whole field and every path. It fills the width
// of `room`, and takes only the height that it needs.
pub fn View.new(shown: Plan, room: Panel) -> View {
  claim result.origin == shown.origin()

  origin = shown.origin()
  waypoints = shown.flights.flat_map(flight => flight.legs.map(leg => leg.path.to))
  Bounds { west, south, east, north } = Bounds.of(shown.job.boundary + waypoints + [origin])
  scale = round_number_from(
    10.0 * max(
      F64(east - west) / (room.width - 2.0 * padding),
      F64(north - south) / (room.height - 2.0 * padding),
    ),
    [100, 125, 150, 200, 250, 300, 400, 500, 600, 750],
  )
  mm = 10.0 / F64(scale)
  panel = Panel { ..room, height: (F64(north - south) * mm + 2.0 * padding).ceil() }
  origin_place = Place {
    x: panel.left + (panel.width + F64(2 * origin.x - west - east) * mm) / 2.0,
    y: panel.top + (panel.height + F64(north + south - 2 * origin.y) * mm) / 2.0,
  }

  View { panel, scale, origin, origin_place }
}

// The first of the steps, or of ten or a hundred times them and so on, that's at least `least`.
fn round_number_from(least: F64, steps: [Int]) -> Int {
  var power = 1
  loop {
    if steps.first_where(step => F64(step * power) >= least) is some(step) { return step * power }
    power *= 10
  }
}

// The millimetres on paper for some centimetres of ground.
pub fn View.on_paper(self, centimetres: Int) -> F64 { F64(centimetres) * 10.0 / F64(@scale) }

// The centimetres of ground for some millimetres on paper.
pub fn View.on_ground(self, millimetres: F64) -> F64 { millimetres * F64(@scale) / 10.0 }

pub fn View.place(self, point: Point) -> Place {
  Place {
    x: @origin_place.x + @on_paper(point.x - @origin.x),
    y: @origin_place.y - @on_paper(point.y - @origin.y),
  }
}

// Returns none for a place that's beyond any ground, as the margin of a vast field may be.
pub fn View.point(self, place: Place) -> Point? {
  Point {
    x: try Coordinate.of(@origin.x + rounded(@on_ground(place.x - @origin_place.x))),
    y: try Coordinate.of(@origin.y - rounded(@on_ground(place.y - @origin_place.y))),
  }
}

// The metres between the grid's lines, which is also the length of the scale bar.
pub fn View.grid_metres(self) -> Int { round_number_from(@on_ground(16.0) / 100.0, [1, 2, 5]) }
