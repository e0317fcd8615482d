// A slow, plain model of a field's areas, which shares nothing with the code that measures them. It
// walks over the field on lines 5 cm apart, and adds up the stretches of each kind of ground.
import ./geometry { Point, Segment }
import ./job { Job }
import ./seed_model

// In square metres. `slivers` is the part of `unsown` that's no wider than 2 cm.
pub data Survey { sowable: F64, unsown: F64, slivers: F64 }

// Each line has one value of y.
data Place { x: F64, y: F64 }

type Layer = field | obstacle | swath

// Where a line goes into a shape, with a step of 1, or out of it, with -1.
data Crossing { x: F64, layer: Layer, step: Int }

type Lines = Map<Int, List<Crossing>>

const spacing = 5.0

// The lines run at about 45° to the passes, so that none follows a swath's side or end. They're
// this long where they cross a sliver of 2 cm there.
const sliver_length = 2.8

pub fn of(field: Job, degrees: F64, passes: [Segment]) -> Survey {
  angle = degrees.to_radians() + 0.8
  var lines = Lines()
  add_polygon(edit lines, field.boundary.map(corner => turned(corner, angle)), :field)
  for area in field.areas {
    corners = area.outline.map(corner => turned(corner, angle))
    if not area.is_line { add_polygon(edit lines, corners, :obstacle) }
    for corner in corners { add_disc(edit lines, corner, F64(area.radius)) }
    for [a, b] in seed_model.edges_of(area) {
      add_band(edit lines, turned(a, angle), turned(b, angle), F64(area.radius), :obstacle)
    }
  }

  for pass in passes {
    reach = F64(field.drone.width) / 2.0
    add_band(edit lines, turned(pass.from, angle), turned(pass.to, angle), reach, :swath)
  }

  var survey = Survey { sowable: 0.0, unsown: 0.0, slivers: 0.0 }
  for _, crossings in lines { survey.walk(crossings.sorted_by(crossing => crossing.x)) }
  survey
}

// How far a figure may be from the true area.
pub fn margin(square_metres: F64) -> F64 { max(0.01 * square_metres, 2.0) }

fn Survey.walk(edit self, crossings: [Crossing]) {
  var depths = [0; 3]
  for i in 1..crossings.size {
    depths[Int(crossings[i - 1].layer)] += crossings[i - 1].step
    [in_field, in_obstacles, in_swaths] = depths
    if in_field == 0 or in_obstacles > 0 { continue }
    length = crossings[i].x - crossings[i - 1].x
    square_metres = length * spacing / 10_000.0
    @sowable += square_metres
    if in_swaths > 0 { continue }
    @unsown += square_metres
    if length <= sliver_length { @slivers += square_metres }
  }
}

fn turned(point: Point, angle: F64) -> Place {
  (x, y) = (F64(point.x), F64(point.y))
  Place { x: x * angle.cos() - y * angle.sin(), y: x * angle.sin() + y * angle.cos() }
}

fn first_line_from(y: F64) -> Int { (y / spacing).ceil().to_int() else panic("it's finite") }

fn add_stretch(edit lines: Lines, line: Int, from: F64, to: F64, layer: Layer) {
  lines.get_or_insert(line, [])
    .extend([Crossing { x: from, layer, step: 1 }, Crossing { x: to, layer, step: -1 }])
}

fn add_polygon(edit lines: Lines, corners: [Place], layer: Layer) {
  var hits = List<(Int, F64)>()
  for i, a in corners {
    b = corners[(i + 1) % corners.size]
    for line in first_line_from(min(a.y, b.y))..first_line_from(max(a.y, b.y)) {
      hits.push((line, a.x + (b.x - a.x) * (F64(line) * spacing - a.y) / (b.y - a.y)))
    }
  }

  hits.sort_by(hit => hit)
  for i in 0..hits.size by 2 {
    add_stretch(edit lines, hits[i].0, hits[i].1, hits[i + 1].1, layer)
  }
}

fn add_disc(edit lines: Lines, centre: Place, radius: F64) {
  for line in first_line_from(centre.y - radius)..first_line_from(centre.y + radius) {
    half = max(radius.powi(2) - (F64(line) * spacing - centre.y).powi(2), 0.0).sqrt()
    add_stretch(edit lines, line, centre.x - half, centre.x + half, :obstacle)
  }
}

// The rectangle that reaches to each side of the line from `a` to `b`.
fn add_band(edit lines: Lines, a: Place, b: Place, reach: F64, layer: Layer) {
  if a == b { return }
  scale = reach / (b.x - a.x).hypot(b.y - a.y)
  (x, y) = ((a.y - b.y) * scale, (b.x - a.x) * scale)
  corners = [(a, 1.0), (b, 1.0), (b, -1.0), (a, -1.0)].map(((end, side)) => Place {
    x: end.x + side * x,
    y: end.y + side * y,
  })

  add_polygon(edit lines, corners, layer)
}
