// The elements of SVG that the sheet is drawn with. Sizes are in millimetres.
import markup
import ./palette { danger, faint_ink, ink }
import ./reading { is_plain, reads_as }
import ./view { Place }

pub fn number(value: F64) -> Text { value.to_fixed(2) }

pub table Align {
  start
  middle
  end
}

pub table Style | fill: Str | weight: Str {
  plain         | ink       | "normal"
  bold          | ink       | "bold"
  faint         | faint_ink | "normal"
  reversed      | "#fff"    | "bold"
  warning       | danger    | "bold"
}

// `place` is on the baseline.
pub fn text(
  place: Place,
  size: F64,
  content: Str,
  align: Align = :start,
  style: Style = :plain,
) -> Html {
  claim if is_plain(content) { reads_as(result.text(), content.bytes + ['\n']) }

  element: Html = """
    <text x="{number(place.x)}" y="{number(place.y)}" font-size="{number(size)}" text-anchor="{align.name}" fill="{style.fill}" font-weight="{style.weight}">{content}</text>

    """
  proof {
    if is_plain(content) { reading.text_element(element.text(), content) }
  }

  element
}

pub fn line(from: Place, to: Place, colour: Str, width: F64) -> Html {
  claim reads_as(result.text(), [])

  element: Html = """
    <line x1="{number(from.x)}" y1="{number(from.y)}" x2="{number(to.x)}" y2="{number(to.y)}" stroke="{colour}" stroke-width="{number(width)}"/>

    """
  proof reading.lone_tag(element.text())
  element
}

pub fn disc(place: Place, radius: F64, fill: Str, edge: Str, pen: F64 = 0.3) -> Html {
  """
    <circle cx="{number(place.x)}" cy="{number(place.y)}" r="{number(radius)}" fill="{fill}" stroke="{edge}" stroke-width="{number(pen)}"/>

    """
}

// The rectangle is centred on `place`.
pub fn box(place: Place, width: F64, height: F64, fill: Str, edge: Str, pen: F64 = 0.3) -> Html {
  claim reads_as(result.text(), [])

  element: Html = """
    <rect x="{number(place.x - width / 2.0)}" y="{number(place.y - height / 2.0)}" width="{number(width)}" height="{number(height)}" fill="{fill}" stroke="{edge}" stroke-width="{number(pen)}"/>

    """
  proof reading.lone_tag(element.text())
  element
}
