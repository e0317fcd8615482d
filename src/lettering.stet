// How an area's name is set on the map, and the size of the box that it fits in. Sizes are in
// millimetres.
import markup
import ./formats { printable }
import ./palette { ink }
import ./svg { number }
import ./view { Place }

const name_size = 2.5

// A name's box has room for its accents, its tails and its white border. The bands that names stand
// in are 0.5 apart (see crowd.stet), and this is just under seven of those. At 3.5, a name would
// touch the seventh band above it and the seventh below, and no other could stand there.
pub const name_height = 3.49

// At each end, it has this much for the border and the slant of the letters.
pub const name_margin = 0.65

// The width of a name's box, which is 0 if there's nothing to print.
pub fn name_width(name: Str) -> F64 {
  length = name_length(name)
  if length > 0.0 { length + 2.0 * name_margin } else { 0.0 }
}

// SVG sets any run of spaces as one, and none at either end.
fn name_length(name: Str) -> F64 {
  shown = printable(name).words().list().join(" ")
  name_size * shown.char_list().sum(char => letter_width(char))
}

// As a part of the type's size. The first rows are Helvetica's and Arial's, and the last are
// guesses.
fn letter_width(char: Char) -> F64 {
  match char {
    'i' | 'j' | 'l' | '\'' | '’' | '|' => 0.222
    'f' | 't' | 'I' | 'ì'..='ï' | 'Ì'..='Ï' => 0.278
    ' ' | '!' | ',' | '.' | '/' | ':' | ';' | '[' | ']' => 0.278
    'r' | '(' | ')' | '-' | '¡' | '“' | '”' => 0.333
    '"' | '*' | 'º' | 'ª' | '°' => 0.37
    'c' | 'k' | 's' | 'v' | 'x' | 'y' | 'z' | 'J' | 'ç' => 0.5
    'F' | 'T' | 'Z' | '¿' => 0.611
    'A' | 'B' | 'E' | 'K' | 'P' | 'S' | 'V' | 'X' | 'Y' | '&' | 'À'..='Å' | 'È'..='Ë' => 0.667
    'w' | 'C' | 'D' | 'H' | 'N' | 'R' | 'U' | 'Ç' | 'Ñ' | 'Ù'..='Ü' => 0.722
    'G' | 'O' | 'Q' | 'Ò'..='Ø' => 0.778
    'm' | 'M' => 0.833
    'W' | '%' | '@' => 0.944
    '\u{300}'..='\u{36f}' => 0.0  // accents that are set over the letter before
    else => if Int(char) < 0x1000 { 0.556 } else { 1.0 }
  }
}

// A name on the map, with a white border that keeps it legible over anything. Its length is given,
// so that it fits its box in whatever font there is.
pub fn name_tag(centre: Place, name: Str) -> Html {
  """
    <g font-style="italic" stroke="#fff" stroke-width="0.6" stroke-linejoin="round" paint-order="stroke"><text x="{number(centre.x)}" y="{number(centre.y + 0.85)}" font-size="{number(name_size)}" text-anchor="middle" fill="{ink}" textLength="{number(name_length(name))}" lengthAdjust="spacingAndGlyphs">{printable(name)}</text>
    </g>

    """
}
