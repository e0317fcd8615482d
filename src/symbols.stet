// The map's symbols, and the room that each takes up. Sizes are in millimetres.
import markup
import ./palette { Colour, ink }
import ./svg { Style, box, disc, number, text }
import ./view { Place }

// How far an area's edge shows beyond it.
pub const edge_width = 0.25

// The paint for unsown ground, whose stripes are `pitch` apart. It's striped so that it shows on a
// black and white printer.
pub fn stripes(id: Str, pitch: F64) -> Html {
  """
    <pattern id="{id}" width="{number(pitch)}" height="{number(pitch)}" patternUnits="userSpaceOnUse" patternTransform="rotate(45)">
    <rect width="{number(pitch)}" height="{number(pitch)}" fill="#ffc04d"/>
    <rect width="{number(pitch / 3.0)}" height="{number(pitch)}" fill="#b35c00"/>
    </pattern>

    """
}

// The size of the flights' marks, where 1 is full size. They shrink when there are too many to fit,
// so that the sheet can still be read when it's enlarged.
pub fn mark_size(flight_count: Size) -> F64 { min(1.0, (60.0 / F64(flight_count)).sqrt()) }

// The marks' shapes at full size. Each has an edge, which is drawn with `mark_pen`.
const flight_ring = 2.2
const patch_side = 3.2
const refill_side = 4.4
const stop_width = 6.4
const stop_height = 4.4
const stop_ring = 1.1
const start_ring = 0.7
const turn_back_side = 1.7
const mark_pen = 0.3

// The radius that each mark takes up at full size, with its corners and its edge.
pub const badge_radius = max(around_ring(flight_ring), around_box(patch_side, patch_side))
pub const refill_radius = around_box(refill_side, refill_side)
pub const stop_badge_radius = around_box(stop_width, stop_height)
pub const stop_dot_radius = around_ring(stop_ring)
pub const start_radius = around_ring(start_ring)
pub const turn_back_radius = around_box(turn_back_side, turn_back_side)

fn around_ring(radius: F64) -> F64 { up_to_a_tenth(radius + mark_pen / 2.0) }

fn around_box(width: F64, height: F64) -> F64 {
  up_to_a_tenth((width + mark_pen).hypot(height + mark_pen) / 2.0)
}

fn up_to_a_tenth(length: F64) -> F64 { (10.0 * length).ceil() / 10.0 }

pub fn flight_badge(place: Place, flight: Size, colour: Colour, size: F64) -> Html {
  label = "{flight + 1}"
  ring = disc(place, flight_ring * size, "#fff", colour.line, mark_pen * size)
  "{ring}{centred(place, size * min(2.6, 6.3 / F64(label.size)), label, :bold)}"
}

pub fn patch_badge(place: Place, letter: Str, size: F64 = 1.0) -> Html {
  frame = box(place, patch_side * size, patch_side * size, "#ffe2ad", "#b35c00", mark_pen * size)
  "{frame}{centred(place, 2.4 * size, letter, :bold)}"
}

pub fn refill_mark(place: Place) -> Html {
  frame = box(place, refill_side, refill_side, ink, "#fff", mark_pen)
  "{frame}{centred(place, 3.2, "R", :reversed)}"
}

pub fn stop_badge(place: Place, name: Str) -> Html {
  frame = box(place, stop_width, stop_height, ink, "#fff", mark_pen)
  "{frame}{centred(place, 3.0, name, :reversed)}"
}

// A stop whose name has to stand aside.
pub fn stop_dot(place: Place) -> Html { disc(place, stop_ring, ink, "#fff", mark_pen) }

// That name. It's white, so that it isn't taken for the stop itself.
pub fn stop_tag(place: Place, name: Str, size: F64) -> Html {
  frame = box(place, stop_width * size, stop_height * size, "#fff", ink, mark_pen)
  "{frame}{centred(place, 3.0 * size, name, :bold)}"
}

pub fn start_mark(place: Place, colour: Colour, size: F64 = 1.0) -> Html {
  disc(place, start_ring * size, "#fff", colour.line, mark_pen * size)
}

pub fn turn_back_mark(place: Place, colour: Colour, size: F64 = 1.0) -> Html {
  box(place, turn_back_side * size, turn_back_side * size, colour.line, ink, mark_pen * size)
}

fn centred(place: Place, size: F64, content: Str, style: Style) -> Html {
  text(Place { x: place.x, y: place.y + 0.35 * size }, size, content, :middle, style)
}

expect mark_size(60) == 1.0 and mark_size(240) == 0.5
expect badge_radius == 2.5 and refill_radius == 3.4 and start_radius == 0.9
