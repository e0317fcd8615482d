// Reads a finished sheet's SVG back, since that's what the farmer gets.
import ./geometry { Point, Segment }
import ./job { Job }
import ./planner { Choice }
import ./samples { planned }
import ./sheet
import ./view { Line, Place, View }

// The passes run north.
pub fn sheet_for(field: Job) -> Text { sheet.draw(planned(field)) }

pub fn view_of(choice: Choice) -> View { View(choice.plan, sheet.map_room) }

pub fn ground_at(place: Place, view: View) -> (F64, F64) {
  (
    F64(view.origin.x) + view.on_ground(place.x - view.origin_place.x),
    F64(view.origin.y) - view.on_ground(place.y - view.origin_place.y),
  )
}

// Each piece of the text that's between `open` and the next `close`.
pub fn all_between(source: Str, open: Str, close: Str) -> List<Text> {
  source.split_text(open).list()[1..].map(rest => "{rest.cut_text(close).0}")
}

pub fn texts_in(source: Str) -> List<Text> {
  all_between(source, "<text ", "</text>")
    .map(element => "{element.cut('>').1 else panic("a tag ends")}")
}

pub fn whole(text: Str) -> Int {
  text.replace(" ", "").to_int() else panic("{text} isn't whole")
}

pub fn attribute(source: Str, name: Str) -> F64 {
  all_between(source, " {name}=\"", "\"")[0].trim_suffix("mm").to_float()
    else panic("{name} is a number")
}

// The square metres that a figure stands for, and how much its rounding may have changed them.
pub fn area_in(figure: Str) -> (F64, F64) {
  hectares = figure.strip_suffix(" ha") else return (F64(whole(figure.trim_suffix(" m²"))), 0.5)
  (10_000.0 * (hectares.to_float() else panic("{figure} is a number")), 50.0)
}

// The line of sown and unsown totals, and then each patch's letter and its size.
pub fn coverage_in(source: Str) -> List<Text> {
  texts = texts_in(source)
  first = texts.find_where(text => text.starts_with("Sown ")) else panic("there are totals")
  var end = first + 1
  while texts[end].size == 1 { end += 2 }
  copy texts[first..end]
}

// Each flight's number, passes, metres and grams, as they're written.
fn cells_in(source: Str) -> List<List<Text>> {
  all_between(source, `<g class="load">`, "</g>").map(row => texts_in(row))
}

pub fn rows_in(source: Str) -> List<List<Int>> {
  cells_in(source).map(row => row.map(cell => whole(cell)))
}

pub fn loads_in(source: Str) -> List<Text> { cells_in(source).map(row => row[3]) }

pub fn segments_in(group: Str, class: Str, origin: Point) -> List<Segment> {
  all_between(all_between(group, "class=\"{class}\" d=\"", "\"")[0], "M", "M").map(piece => {
    n = piece.replace("L", " ").words().map(word => whole(word))
    Segment {
      from: Point { x: origin.x + n[0], y: origin.y - n[1] },
      to: Point { x: origin.x + n[2], y: origin.y - n[3] },
    }
  })
}

pub fn corners_in(path: Str, origin: Point) -> List<Point> {
  all_between(all_between(path, `d="`, `"`)[0].trim_suffix("Z"), "L", "L").map(piece => {
    n = piece.words().map(word => whole(word))
    Point { x: origin.x + n[0], y: origin.y - n[1] }
  })
}

pub fn over_the_map(source: Str) -> Text { all_between(source, "</svg>", `<g id="scale-bar">`)[0] }

// A disc or a rectangle that's painted over the map. A disc has only a radius, and a rectangle has
// none.
pub data Mark {
  centre: Place,
  radius: F64 = 0.0,
  half_width: F64 = 0.0,
  half_height: F64 = 0.0,
  label: Text?,
}

pub fn marks_in(source: Str) -> List<Mark> {
  var marks = List<Mark>()
  for line in over_the_map(source).lines() {
    if line.starts_with("<circle") {
      centre = Place { x: attribute(line, "cx"), y: attribute(line, "cy") }
      marks.push(Mark { centre, radius: attribute(line, "r"), label: none })
    } else if line.starts_with("<rect") {
      (half_width, half_height) = (attribute(line, "width") / 2.0, attribute(line, "height") / 2.0)
      centre = Place { x: attribute(line, "x") + half_width, y: attribute(line, "y") + half_height }
      marks.push(Mark { centre, half_width, half_height, label: none })
    } else if line.starts_with("<text") {
      marks[marks.size - 1].label = texts_in(line)[0]
    }
  }

  marks
}

pub fn Mark.overlaps(self, other: Mark) -> Bool {
  x = max((@centre.x - other.centre.x).abs() - @half_width - other.half_width, 0.0)
  y = max((@centre.y - other.centre.y).abs() - @half_height - other.half_height, 0.0)
  x.hypot(y) <= @radius + other.radius
}

// The thin lines over the map. Each ends at the label that it leads to.
pub fn leaders_in(source: Str) -> List<Line> {
  all_between(over_the_map(source), "<line", ">").map(line => Line {
    from: Place { x: attribute(line, "x1"), y: attribute(line, "y1") },
    to: Place { x: attribute(line, "x2"), y: attribute(line, "y2") },
  })
}

// Where a label stands, and the other end of each line that leads to it.
pub fn Mark.points_at(self, source: Str) -> List<Place> {
  own = leaders_in(source).filter(line => @centre.distance_to(line.to) < 0.02)
  own.map(line => line.from) + [@centre]
}
