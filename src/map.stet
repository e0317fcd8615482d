// Draws the field and its flights. The ground is drawn in whole centimetres from the view's origin,
// so the paths in the file are exactly those that were checked. Labels are drawn over it in
// millimetres.
part map_proofs

import markup
import ./geometry { Point, Segment }
import ./job { Area }
import ./palette { Colour }
import ./plan { Flight, Plan }
import ./svg { number }
import ./symbols
import ./view { View }

// Each flight has a group in the source, measured from `origin`.
pub spec fn has_flights(source: [u8], flights: [Flight], origin: Point) -> Bool {
  every i, flight in flights {
    any group: Html {
      source.contains(group.text()) and is_group_of(group.text(), i, flight, origin)
    }
  }
}

// The group has the flight's number, one path that's exactly its passes, and one that's exactly its
// other legs. Its five tags leave room for just one more, which is the arrowheads.
spec fn is_group_of(group: [u8], index: Int, flight: Flight, origin: Point) -> Bool {
  opaque
  passes = flight.legs.filter(leg => leg.pass is not none).map(leg => leg.path)
  transit = flight.legs.filter(leg => leg.pass is none).map(leg => leg.path)
  group.starts_with(`<g id="flight-`.bytes + signed_decimal(index + 1) + `"`)
    and group.contains(path_start("passes", passes, origin))
    and group.contains(path_start("transit", transit, origin))
    and group.ends_with("</g>\n")
    and group.count_of('<') == 5
}

spec fn path_start(class: [u8], segments: [Segment], origin: Point) -> [u8] {
  `<path class="`.bytes + class + `" d="` + strokes(segments, origin) + `"`
}

// SVG for a move to the start of each segment, and a line to its end. Its y runs south.
spec fn strokes(segments: [Segment], origin: Point) -> [u8] {
  segments.flat_map(line => ['M'] + position(line.from, origin) + ['L'] + position(line.to, origin))
}

spec fn position(point: Point, origin: Point) -> [u8] {
  signed_decimal(point.x - origin.x) + [' '] + signed_decimal(origin.y - point.y)
}

pub fn draw(shown: Plan, colours: [Colour], view: View) -> Html {
  claim has_flights(result.text(), shown.flights, view.origin)

  panel = view.panel
  window = [
    panel.left - view.origin_place.x,
    panel.top - view.origin_place.y,
    panel.width,
    panel.height,
  ]
    .map(millimetres => number(view.on_ground(millimetres)))
    .join(" ")
  field = outline_data(shown.job.boundary, view)
  width = shown.job.drone.width

  // The whole field is painted as unsown first, so whatever nothing covers is shown as unsown.
  land: Html = """
    <svg x="{number(panel.left)}" y="{number(panel.top)}" width="{number(panel.width)}" height="{number(panel.height)}" viewBox="{window}" fill="none" stroke-linejoin="round">
    {symbols.stripes("unsown", view.on_ground(0.8))}<path d="{field}" fill="url(#unsown)"/>
    {List.filled_by(shown.flights.size, i => swaths(shown.flights[i], colours[i], width, view))}
    {shown.job.areas.sorted_by(area => area.kind.is_off_limits).map(area => obstacle(area, view))}
    <path d="{field}" stroke="{palette.ink}" stroke-width="{pen(0.35, view)}"/>

    """
  flown = all_paths(shown, colours, view)
  "{land}{flown}\n</svg>\n"
}

fn swaths(flight: Flight, colour: Colour, width: Int, view: View) -> Html {
  """
    <path class="swaths" d="{path_data(flight.passes(), view)}" stroke="{colour.tint}" stroke-width="{width}"/>

    """
}

fn all_paths(shown: Plan, colours: [Colour], view: View) -> Html {
  claim has_flights(result.text(), shown.flights, view.origin)

  var drawn: Html = ""
  for i, flight in shown.flights {
    group = paths(flight, i, colours[i].line, shown, view)
    proof one_more_flight(drawn.text(), group, shown.flights, i, view.origin)
    drawn.add(group)
  }

  drawn
}

fn paths(flight: Flight, index: Size, colour: Str, shown: Plan, view: View) -> Html {
  claim is_group_of(result.text(), index, flight, view.origin)

  width = shown.job.drone.width
  passes = flight.passes()
  transit = flight.legs.filter(leg => leg.pass is none).map(leg => leg.path)
  dashed = transit_lines(transit, symbols.mark_size(shown.flights.size), view)
  solid = pass_lines(passes, width, view)
  drawn = numbered_group(index, colour, dashed, solid, arrows(passes, colour, width, view))
  proof start_of_a_piece(drawn.text(), dashed.text(), path_start("transit", transit, view.origin))
  proof start_of_a_piece(drawn.text(), solid.text(), path_start("passes", passes, view.origin))
  drawn
}

fn numbered_group(index: Size, colour: Str, first: Html, second: Html, third: Html) -> Html {
  claim result.text().starts_with(`<g id="flight-`.bytes + signed_decimal(index + 1) + `"`)
    and result.text().ends_with("</g>\n")
  claim result.text().contains(first.text()) and result.text().contains(second.text())
  claim tag_count(result) == 2 + tag_count(first) + tag_count(second) + tag_count(third)

  opening: Html = "<g id=\"flight-{index + 1}\" stroke=\"{colour}\">\n"
  prove tag_count(opening) == 1
  proof pieces_of_group(opening.text(), first.text(), second.text(), third.text())
  "{opening}{first}{second}{third}</g>\n"
}

spec fn tag_count(source: Html) -> Int { source.text().bytes.count_of('<') }

fn transit_lines(legs: [Segment], size: F64, view: View) -> Html {
  claim result.text().starts_with(path_start("transit", legs, view.origin))
  claim tag_count(result) == 1

  """
    <path class="transit" d="{path_data(legs, view)}" stroke-width="{pen(0.13 * size, view)}" stroke-dasharray="{pen(0.8, view)} {pen(0.5, view)}"/>

    """
}

fn pass_lines(passes: [Segment], width: Int, view: View) -> Html {
  claim result.text().starts_with(path_start("passes", passes, view.origin))
  claim tag_count(result) == 1

  """
    <path class="passes" d="{path_data(passes, view)}" stroke-width="{number(min(view.on_ground(0.2), F64(width) / 6.0))}"/>

    """
}

fn arrows(passes: [Segment], colour: Str, width: Int, view: View) -> Html {
  claim tag_count(result) == 1

  size = min(view.on_ground(0.55), 0.4 * F64(width))
  """
    <path d="{passes.map(pass => arrow_data(pass, size, view)).join("")}" fill="{colour}" stroke="none"/>

    """
}

// A pen that's twice the radius wide draws all that's within the radius. A wider one under it
// leaves an edge.
fn obstacle(area: Area, view: View) -> Html {
  paint = palette.fill_of(area.kind)
  shape = if area.is_line {
    line_data(area.outline, view)
  } else {
    outline_data(area.outline, view)
  }

  fill = if area.is_line { "none" } else { paint }
  """
    <g stroke-linecap="round">
    <path d="{shape}" stroke="{palette.edge_of(area.kind)}" stroke-width="{number(F64(2 * area.radius) + view.on_ground(2.0 * symbols.edge_width))}"/>
    <path d="{shape}" fill="{fill}" stroke="{paint}" stroke-width="{2 * area.radius}"/>
    </g>

    """
}

fn pen(millimetres: F64, view: View) -> Text { number(view.on_ground(millimetres)) }

fn pair(point: Point, view: View) -> Text { "{point.x - view.origin.x} {view.origin.y - point.y}" }

fn path_data(segments: [Segment], view: View) -> Text {
  claim result == strokes(segments, view.origin)
  claim every byte in result.bytes { byte is '0'..='9' | '-' | ' ' | 'M' | 'L' }

  segments.map(segment => "M{pair(segment.from, view)}L{pair(segment.to, view)}").join("")
}

fn outline_data(outline: [Point], view: View) -> Text { line_data(outline, view) + "Z" }

// The first corner is repeated, so that an outline of one point is still a line, which has round
// ends.
fn line_data(points: [Point], view: View) -> Text {
  "M{pair(points[0], view)}" + points.map(point => "L{pair(point, view)}").join("")
}

// An arrowhead that reaches `size` to each side of the pass, a third of the way along it.
fn arrow_data(pass: Segment, size: F64, view: View) -> Text {
  step = size / F64(pass.length())
  (x, y) = (F64(pass.to.x - pass.from.x) * step, F64(pass.from.y - pass.to.y) * step)
  "M{pair(pass.point_at(1, 3), view)}l{number(y - 2.5 * x)} {number(-x - 2.5 * y)} {number(-2.0 * y)} {number(2.0 * x)}z"
}
