// The field, turned so that the passes run along one axis. This works in floats, in centimetres.
import ./floats { half_chord, rounded, rounded_down, rounded_up }
import ./geometry { Point, Segment }
import ./job { Job }
import ./spans { Span, subtract }

// The passes run at `degrees` clockwise from north, and one swath's edge goes through `anchor`.
pub data Heading { degrees: F64, anchor: Point }

// A position relative to a heading's anchor. `across` grows to the right of the heading.
pub data Spot { along: F64, across: F64 }

pub type Frame { anchor: Point, sine: F64, cosine: F64 }

pub fn Frame.new(heading: Heading) -> Frame {
  angle = heading.degrees.to_radians()
  Frame { anchor: heading.anchor, sine: angle.sin(), cosine: angle.cos() }
}

pub fn Frame.spot(self, point: Point) -> Spot {
  (east, north) = (F64(point.x - @anchor.x), F64(point.y - @anchor.y))
  Spot { along: east * @sine + north * @cosine, across: east * @cosine - north * @sine }
}

pub fn Frame.point(self, spot: Spot) -> Point {
  Point {
    x: @anchor.x + rounded(spot.along * @sine + spot.across * @cosine),
    y: @anchor.y + rounded(spot.along * @cosine - spot.across * @sine),
  }
}

// The swath that a pass along this heading is in, and its stretch of that swath.
pub fn Frame.locate(self, pass: Segment, width: F64) -> (Int, Span) {
  (a, b) = (@spot(pass.from), @spot(pass.to))
  (rounded_down(a.across / width), Span { from: min(a.along, b.along), to: max(a.along, b.along) })
}

// Rounding to whole centimetres moves a path by less than this, so paths are laid this much wider
// of what's off limits than they have to be.
pub const rounding_slack = 3.0

// `extent` is how far the corners go across the heading.
type Shape { corners: List<Spot>, extent: Span }

// Seed stays `radius` from the shape, and the drone stays `keep_out` from it if it's off limits.
type Obstacle { shape: Shape, radius: F64, keep_out: F64? }

pub type Ground { pub readonly frame: Frame, boundary: Shape, obstacles: List<Obstacle> }

pub fn Ground.new(job: Job, heading: Heading) -> Ground {
  frame = Frame(heading)
  obstacles = job.obstacles().map(area => {
    keep_out = F64(area.radius + job.clearance) + rounding_slack
    Obstacle {
      shape: Shape(frame, area.outline),
      radius: F64(area.radius),
      keep_out: if area.kind.is_off_limits { keep_out } else { none },
    }
  })

  Ground { frame, boundary: Shape(frame, job.boundary), obstacles }
}

// The swaths that touch the field are first..end, where swath n is from n to n + 1 widths across.
pub fn Ground.swaths(self, width: F64) -> (Int, Int) {
  (rounded_down(@boundary.extent.from / width), rounded_up(@boundary.extent.to / width))
}

// The stretches, in order, where all the width of the band is in the field and clear of obstacles.
pub fn Ground.sowable(self, band: Span) -> List<Span> {
  var blocked = List<Span>()
  @boundary.add_side_shadows(edit blocked, band, 0.0)
  for obstacle in @obstacles {
    obstacle.shape.add_shadow(edit blocked, band, obstacle.radius)
  }

  subtract(@boundary.inside(band.middle()), blocked)
}

// The stretches of a line that are too close to something that's off limits.
pub fn Ground.unflyable(self, across: F64) -> List<Span> {
  var blocked = List<Span>()
  for obstacle in @obstacles {
    keep_out = obstacle.keep_out else continue
    obstacle.shape.add_shadow(edit blocked, Span { from: across, to: across }, keep_out)
  }

  blocked
}

fn Shape.new(frame: Frame, outline: [Point]) -> Shape {
  corners = outline.map(point => frame.spot(point))
  var extent = Span { from: corners[0].across, to: corners[0].across }
  for corner in corners {
    extent = Span { from: min(extent.from, corner.across), to: max(extent.to, corner.across) }
  }

  Shape { corners, extent }
}

// The stretches of a line that are inside the outline, in order.
fn Shape.inside(self, across: F64) -> List<Span> {
  var crossings = List<F64>(), a = @corners[@corners.size - 1]
  for b in @corners {
    if (a.across > across) != (b.across > across) { crossings.push(along_at(a, b, across)) }
    a = b
  }

  crossings.sort_by(along => along)
  List.filled_by(crossings.size / 2, i => Span { from: crossings[2 * i], to: crossings[2 * i + 1] })
}

// Adds the stretches where some of the band is inside the shape, or within `radius` of it.
fn Shape.add_shadow(self, edit shadows: List<Span>, band: Span, radius: F64) {
  if @extent.to + radius < band.from or @extent.from - radius > band.to { return }
  shadows.append(@inside(band.middle()))
  @add_side_shadows(edit shadows, band, radius)
}

// The ground within `radius` of a side is a rectangle with a disc on each end.
fn Shape.add_side_shadows(self, edit shadows: List<Span>, band: Span, radius: F64) {
  var previous = @corners[@corners.size - 1]
  for b in @corners {
    a = replace(edit previous, b)
    if max(a.across, b.across) + radius < band.from { continue }
    if min(a.across, b.across) - radius > band.to { continue }

    var shadow = Span { from: F64.infinity(), to: -F64.infinity() }
    cover_disc(edit shadow, a, radius, band)
    cover_disc(edit shadow, b, radius, band)
    length = (b.along - a.along).hypot(b.across - a.across)
    if length > 0.0 {
      for offset in [radius / length, -radius / length] {
        (along, across) = ((a.across - b.across) * offset, (b.along - a.along) * offset)
        cover_line(edit shadow, a.moved(along, across), b.moved(along, across), band)
      }
    }

    if shadow.from <= shadow.to { shadows.push(shadow) }
  }
}

pub fn Spot.moved(self, along: F64, across: F64) -> Spot {
  Spot { along: @along + along, across: @across + across }
}

// How far along the line from `a` to `b` is, at a place across.
pub fn along_at(a: Spot, b: Spot, across: F64) -> F64 {
  a.along + (b.along - a.along) * (across - a.across) / (b.across - a.across)
}

// Widens the span to cover the part of a disc that's in the band.
fn cover_disc(edit span: Span, centre: Spot, radius: F64, band: Span) {
  away = (centre.across - centre.across.clamp(band.from, band.to)).abs()
  if away > radius { return }
  half = half_chord(radius, away)
  span.cover(centre.along - half)
  span.cover(centre.along + half)
}

// Widens the span to cover where a line crosses the edges of the band. The discs cover its ends.
fn cover_line(edit span: Span, a: Spot, b: Spot, band: Span) {
  for edge in [band.from, band.to] {
    if (a.across > edge) != (b.across > edge) { span.cover(along_at(a, b, edge)) }
  }
}
