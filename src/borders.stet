// The edges of shapes on the ground, as straight lines and true arcs. A line that runs along the
// heading is in a shape wherever the steps of the borders that it has crossed add up to more
// than 0.
import math { pi, tau }
import ./floats { half_chord, rounded_down, rounded_up }
import ./ground { Spot }
import ./spans { Span }

// A border never turns back on either axis, so it stays in the box between its two ends. `left` is
// the end that's less far across. `step` is 1 where a line goes into the shape, and -1 where it
// comes out.
pub type Border {
  pub readonly left: Spot,
  pub readonly right: Spot,
  pub readonly step: Int,
  arc: Arc?,
}

// `side` is 1 if the arc is further along than its centre, and otherwise -1.
data Arc { centre: Spot, radius: F64, side: F64 }

const quarter_turn = pi / 2.0

// The borders of all that's inside the outline, or within `radius` of it. Each side is moved out by
// the radius, and arcs join them up. At a hollow corner the arc runs backward, and so cancels the
// parts of the two sides that overshoot.
pub fn around(outline: [Spot], radius: F64) -> List<Border> {
  if outline is [centre] { return arcs(centre, radius, 0.0, tau) }

  corners = if is_clockwise(outline) { outline.reversed() } else { copy outline }
  var borders = List<Border>()
  for i, a in corners {
    (b, c) = (corners[(i + 1) % corners.size], corners[(i + 2) % corners.size])
    outward = angle_of(a, b) - quarter_turn
    borders.push(Border(toward(a, outward, radius), toward(b, outward, radius), none))
    if radius > 0.0 {
      // This is from -3 to 3.28, so that a corridor's end is a half turn forward despite rounding.
      // A turn that's a whole circle too large only adds a disc that's already in the shape.
      turn = (angle_of(b, c) - angle_of(a, b) + 3.0).floor_mod(tau) - 3.0
      borders.append(arcs(b, radius, outward, outward + turn))
    }
  }

  borders
}

// The same border, for all that's outside the shape.
pub fn Border.inverted(self) -> Border { Border { ..self, step: -@step } }

// How far along the border is, at a place between its ends.
pub fn Border.along_at(self, across: F64) -> F64 {
  arc = @arc else return ground.along_at(@left, @right, across)
  arc.centre.along + arc.side * half_chord(arc.radius, across - arc.centre.across)
}

// How far along it is on average, over a stretch between its ends.
pub fn Border.mean_along(self, stretch: Span) -> F64 {
  (from, to) = (@along_at(stretch.from), @along_at(stretch.to))
  arc = @arc else return (from + to) / 2.0
  angle = 2.0 * (stretch.length().hypot(to - from) / (2.0 * arc.radius)).asin()
  beyond_chord = arc.radius * arc.radius * (angle - angle.sin()) / 2.0
  (from + to) / 2.0 + arc.side * beyond_chord / stretch.length()
}

// Has every place across where the borders cross, and where a curve comes within `near` of the
// other border. It may have other places too.
pub fn Border.meetings(self, other: Border, near: F64) -> List<F64> {
  shared = Span {
    from: max(@left.across, other.left.across),
    to: min(@right.across, other.right.across),
  }

  if shared.length() <= 0.0 or not @reach(near).overlaps(other.reach(0.0)) { return [] }

  places = match (@arc, other.arc) {
    (some(a), some(b)) => a.meet_circle(b)
    (some(arc), none) => arc.meet_line(other.left, angle_of(other.left, other.right))
    (none, some(arc)) => arc.meet_line(@left, angle_of(@left, @right))
    (none, none) => {
      before = @along_at(shared.from) - other.along_at(shared.from)
      after = @along_at(shared.to) - other.along_at(shared.to)
      if before * after >= 0.0 { return [] }
      [shared.from + shared.length() * before / (before - after)]
    }
  }

  places.filter(across => shared.from < across < shared.to)
}

// A shape's borders go round it anticlockwise, with `across` to the right and `along` upward.
fn Border.new(from: Spot, to: Spot, arc: Arc?) -> Border {
  if from.across < to.across { return Border { left: from, right: to, step: 1, arc } }
  Border { left: to, right: from, step: -1, arc }
}

// The stretch along that the border takes up, with `extra` at each end.
fn Border.reach(self, extra: F64) -> Span {
  Span { from: min(@left.along, @right.along) - extra, to: max(@left.along, @right.along) + extra }
}

// The arc from one angle to another, in a part for each quarter of the circle.
fn arcs(centre: Spot, radius: F64, from: F64, to: F64) -> List<Border> {
  (low, high) = (min(from, to), max(from, to))
  var parts = List<Border>()
  for quarter in rounded_down(low / quarter_turn)..rounded_up(high / quarter_turn) {
    [start, end] = [quarter, quarter + 1].map(n => (F64(n) * quarter_turn).clamp(low, high))
      else panic("a part has two ends")
    arc = Arc { centre, radius, side: if quarter.floor_mod(4) < 2 { 1.0 } else { -1.0 } }
    part = Border(toward(centre, start, radius), toward(centre, end, radius), arc)
    parts.push(if from < to { part } else { part.inverted() })
  }

  parts
}

// Where the whole circle crosses a line, or else where the line passes closest.
fn Arc.meet_line(self, on_line: Spot, angle: F64) -> List<F64> {
  (across, along) = (@centre.across - on_line.across, @centre.along - on_line.along)
  closest = across * angle.cos() + along * angle.sin()
  half = half_chord(@radius, across * angle.sin() - along * angle.cos())
  [closest - half, closest + half].map(distance => toward(on_line, angle, distance).across)
}

// Two circles cross on a line that's square to the one between their centres.
fn Arc.meet_circle(self, other: Arc) -> List<F64> {
  apart = (other.centre.across - @centre.across).hypot(other.centre.along - @centre.along)
  if apart == 0.0 { return [] }
  angle = angle_of(@centre, other.centre)
  distance = (apart * apart + @radius * @radius - other.radius * other.radius) / (2.0 * apart)
  @meet_line(toward(@centre, angle, distance), angle + quarter_turn)
}

fn is_clockwise(outline: [Spot]) -> Bool {
  var twice_area = 0.0, a = outline[outline.size - 1]
  for b in outline {
    twice_area += (a.across - b.across) * (a.along + b.along)
    a = b
  }

  twice_area < 0.0
}

// Angles are in radians, from the axis across toward the axis along.
fn angle_of(from: Spot, to: Spot) -> F64 { (to.along - from.along).atan2(to.across - from.across) }

fn toward(from: Spot, angle: F64, distance: F64) -> Spot {
  Spot { along: from.along + distance * angle.sin(), across: from.across + distance * angle.cos() }
}
