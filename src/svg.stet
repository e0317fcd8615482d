// The elements and symbols that the sheet is drawn with. Sizes are in millimetres.
import markup
import ./formats { printable }
import ./palette { Colour, danger, faint_ink, ink }
import ./reading { is_plain, reads_as }
import ./view { Place }

// How far an area's edge shows beyond it.
pub const edge_width = 0.25

pub fn number(value: F64) -> Text { value.to_fixed(2) }

pub table Align {
  start
  middle
  end
}

pub table Style | fill: Str | weight: Str {
  plain         | ink       | "normal"
  bold          | ink       | "bold"
  faint         | faint_ink | "normal"
  reversed      | "#fff"    | "bold"
  warning       | danger    | "bold"
}

// `place` is on the baseline.
pub fn text(
  place: Place,
  size: F64,
  content: Str,
  align: Align = :start,
  style: Style = :plain,
) -> Html {
  claim if is_plain(content) { reads_as(result.text(), content.bytes + ['\n']) }

  element: Html = """
    <text x="{number(place.x)}" y="{number(place.y)}" font-size="{number(size)}" text-anchor="{align.name}" fill="{style.fill}" font-weight="{style.weight}">{content}</text>

    """
  proof {
    if is_plain(content) { reading.text_element(element.text(), content) }
  }

  element
}

const name_size = 2.5

// A name's box has room for its accents, its tails and its white border.
pub const name_height = 3.49

// At each end, it has this much for the border and the slant of the letters.
pub const name_margin = 0.65

// The width of a name's box, which is 0 if there's nothing to print.
pub fn name_width(name: Str) -> F64 {
  length = name_length(name)
  if length > 0.0 { length + 2.0 * name_margin } else { 0.0 }
}

// SVG sets any run of spaces as one, and none at either end.
fn name_length(name: Str) -> F64 {
  shown = printable(name).words().list().join(" ")
  name_size * shown.char_list().sum(char => letter_width(char))
}

// As a part of the type's size. The first rows are Helvetica's and Arial's, and the last are
// guesses.
fn letter_width(char: Char) -> F64 {
  match char {
    'i' | 'j' | 'l' | '\'' | '’' | '|' => 0.222
    'f' | 't' | 'I' | 'ì'..='ï' | 'Ì'..='Ï' => 0.278
    ' ' | '!' | ',' | '.' | '/' | ':' | ';' | '[' | ']' => 0.278
    'r' | '(' | ')' | '-' | '¡' | '“' | '”' => 0.333
    '"' | '*' | 'º' | 'ª' | '°' => 0.37
    'c' | 'k' | 's' | 'v' | 'x' | 'y' | 'z' | 'J' | 'ç' => 0.5
    'F' | 'T' | 'Z' | '¿' => 0.611
    'A' | 'B' | 'E' | 'K' | 'P' | 'S' | 'V' | 'X' | 'Y' | '&' | 'À'..='Å' | 'È'..='Ë' => 0.667
    'w' | 'C' | 'D' | 'H' | 'N' | 'R' | 'U' | 'Ç' | 'Ñ' | 'Ù'..='Ü' => 0.722
    'G' | 'O' | 'Q' | 'Ò'..='Ø' => 0.778
    'm' | 'M' => 0.833
    'W' | '%' | '@' => 0.944
    '\u{300}'..='\u{36f}' => 0.0  // accents that are set over the letter before
    else => if Int(char) < 0x1000 { 0.556 } else { 1.0 }
  }
}

// A name on the map, with a white border that keeps it legible over anything. Its length is given,
// so that it fits its box in whatever font there is.
pub fn name_tag(centre: Place, name: Str) -> Html {
  """
    <g font-style="italic" stroke="#fff" stroke-width="0.6" stroke-linejoin="round" paint-order="stroke"><text x="{number(centre.x)}" y="{number(centre.y + 0.85)}" font-size="{number(name_size)}" text-anchor="middle" fill="{ink}" textLength="{number(name_length(name))}" lengthAdjust="spacingAndGlyphs">{printable(name)}</text>
    </g>

    """
}

pub fn line(from: Place, to: Place, colour: Str, width: F64) -> Html {
  claim reads_as(result.text(), [])

  element: Html = """
    <line x1="{number(from.x)}" y1="{number(from.y)}" x2="{number(to.x)}" y2="{number(to.y)}" stroke="{colour}" stroke-width="{number(width)}"/>

    """
  proof reading.lone_tag(element.text())
  element
}

pub fn disc(place: Place, radius: F64, fill: Str, edge: Str, pen: F64 = 0.3) -> Html {
  """
    <circle cx="{number(place.x)}" cy="{number(place.y)}" r="{number(radius)}" fill="{fill}" stroke="{edge}" stroke-width="{number(pen)}"/>

    """
}

// The rectangle is centred on `place`.
pub fn box(place: Place, width: F64, height: F64, fill: Str, edge: Str, pen: F64 = 0.3) -> Html {
  claim reads_as(result.text(), [])

  element: Html = """
    <rect x="{number(place.x - width / 2.0)}" y="{number(place.y - height / 2.0)}" width="{number(width)}" height="{number(height)}" fill="{fill}" stroke="{edge}" stroke-width="{number(pen)}"/>

    """
  proof reading.lone_tag(element.text())
  element
}

// The paint for unsown ground, whose stripes are `pitch` apart. It's striped so that it shows on a
// black and white printer.
pub fn stripes(id: Str, pitch: F64) -> Html {
  """
    <pattern id="{id}" width="{number(pitch)}" height="{number(pitch)}" patternUnits="userSpaceOnUse" patternTransform="rotate(45)">
    <rect width="{number(pitch)}" height="{number(pitch)}" fill="#ffc04d"/>
    <rect width="{number(pitch / 3.0)}" height="{number(pitch)}" fill="#b35c00"/>
    </pattern>

    """
}

// The size of the flights' marks, where 1 is full size. They shrink when there are too many to fit,
// so that the sheet can still be read when it's enlarged.
pub fn mark_size(flight_count: Size) -> F64 { min(1.0, (60.0 / F64(flight_count)).sqrt()) }

// The marks' shapes at full size. Each has an edge, which is drawn with `mark_pen`.
const flight_ring = 2.2
const patch_side = 3.2
const refill_side = 4.4
const stop_width = 6.4
const stop_height = 4.4
const stop_ring = 1.1
const start_ring = 0.7
const turn_back_side = 1.7
const mark_pen = 0.3

// The radius that each mark takes up at full size, with its corners and its edge.
pub const badge_radius = max(around_ring(flight_ring), around_box(patch_side, patch_side))
pub const refill_radius = around_box(refill_side, refill_side)
pub const stop_badge_radius = around_box(stop_width, stop_height)
pub const stop_dot_radius = around_ring(stop_ring)
pub const start_radius = around_ring(start_ring)
pub const turn_back_radius = around_box(turn_back_side, turn_back_side)

fn around_ring(radius: F64) -> F64 { up_to_a_tenth(radius + mark_pen / 2.0) }

fn around_box(width: F64, height: F64) -> F64 {
  up_to_a_tenth((width + mark_pen).hypot(height + mark_pen) / 2.0)
}

fn up_to_a_tenth(length: F64) -> F64 { (10.0 * length).ceil() / 10.0 }

pub fn flight_badge(place: Place, flight: Size, colour: Colour, size: F64) -> Html {
  label = "{flight + 1}"
  ring = disc(place, flight_ring * size, "#fff", colour.line, mark_pen * size)
  "{ring}{centred(place, size * min(2.6, 6.3 / F64(label.size)), label, :bold)}"
}

pub fn patch_badge(place: Place, letter: Str, size: F64 = 1.0) -> Html {
  frame = box(place, patch_side * size, patch_side * size, "#ffe2ad", "#b35c00", mark_pen * size)
  "{frame}{centred(place, 2.4 * size, letter, :bold)}"
}

pub fn refill_mark(place: Place) -> Html {
  frame = box(place, refill_side, refill_side, ink, "#fff", mark_pen)
  "{frame}{centred(place, 3.2, "R", :reversed)}"
}

pub fn stop_badge(place: Place, name: Str) -> Html {
  frame = box(place, stop_width, stop_height, ink, "#fff", mark_pen)
  "{frame}{centred(place, 3.0, name, :reversed)}"
}

// A stop whose name has to stand aside.
pub fn stop_dot(place: Place) -> Html { disc(place, stop_ring, ink, "#fff", mark_pen) }

// That name. It's white, so that it isn't taken for the stop itself.
pub fn stop_tag(place: Place, name: Str, size: F64) -> Html {
  frame = box(place, stop_width * size, stop_height * size, "#fff", ink, mark_pen)
  "{frame}{centred(place, 3.0 * size, name, :bold)}"
}

pub fn start_mark(place: Place, colour: Colour, size: F64 = 1.0) -> Html {
  disc(place, start_ring * size, "#fff", colour.line, mark_pen * size)
}

pub fn turn_back_mark(place: Place, colour: Colour, size: F64 = 1.0) -> Html {
  box(place, turn_back_side * size, turn_back_side * size, colour.line, ink, mark_pen * size)
}

fn centred(place: Place, size: F64, content: Str, style: Style) -> Html {
  text(Place { x: place.x, y: place.y + 0.35 * size }, size, content, :middle, style)
}

expect mark_size(60) == 1.0 and mark_size(240) == 0.5
expect badge_radius == 2.5 and refill_radius == 3.4 and start_radius == 0.9
