// Draws the field and its flights. The ground is drawn in whole centimetres from the refill point,
// so the paths in the file are exactly those that were checked. Labels are drawn over it in
// millimetres.
import markup
import ./geometry { Point, Segment }
import ./job { Area }
import ./plan { Flight, Plan }
import ./svg { Colour, number }
import ./view { View }

pub fn draw(shown: Plan, colours: [Colour], view: View) -> Html {
  panel = view.panel
  window = [
    panel.left - view.origin_place.x,
    panel.top - view.origin_place.y,
    panel.width,
    panel.height,
  ]
    .map(millimetres => number(view.on_ground(millimetres)))
    .join(" ")
  field = outline_data(shown.job.boundary, view)
  width = shown.job.drone.width

  // The whole field is painted as unsown first, so whatever nothing covers is shown as unsown.
  """
    <svg x="{number(panel.left)}" y="{number(panel.top)}" width="{number(panel.width)}" height="{number(panel.height)}" viewBox="{window}" fill="none" stroke-linejoin="round">
    {svg.stripes("unsown", view.on_ground(0.8))}<path d="{field}" fill="url(#unsown)"/>
    {List.filled_by(shown.flights.size, i => swaths(shown.flights[i], colours[i], width, view))}
    {shown.job.areas.sorted_by(area => area.kind.is_off_limits).map(area => obstacle(area, view))}
    <path d="{field}" stroke="{svg.ink}" stroke-width="{pen(0.35, view)}"/>
    {List.filled_by(shown.flights.size, i => paths(shown.flights[i], i, colours[i].line, shown, view))}
    </svg>

    """
}

fn swaths(flight: Flight, colour: Colour, width: Int, view: View) -> Html {
  """
    <path class="swaths" d="{path_data(flight.passes(), view)}" stroke="{colour.tint}" stroke-width="{width}"/>

    """
}

fn paths(flight: Flight, index: Size, colour: Str, shown: Plan, view: View) -> Html {
  width = shown.job.drone.width
  passes = flight.passes()
  transit = flight.legs.filter(leg => leg.pass is none).map(leg => leg.path)
  arrow_size = min(view.on_ground(0.55), 0.4 * F64(width))
  """
    <g id="flight-{index + 1}" stroke="{colour}">
    <path class="transit" d="{path_data(transit, view)}" stroke-width="{pen(0.13 * svg.mark_size(shown.flights.size), view)}" stroke-dasharray="{pen(0.8, view)} {pen(0.5, view)}"/>
    <path class="passes" d="{path_data(passes, view)}" stroke-width="{number(min(view.on_ground(0.2), F64(width) / 6.0))}"/>
    <path d="{passes.map(pass => arrow_data(pass, arrow_size, view)).join("")}" fill="{colour}" stroke="none"/>
    </g>

    """
}

// A pen that's twice the radius wide draws all that's within the radius. A wider one under it
// leaves an edge.
fn obstacle(area: Area, view: View) -> Html {
  shape = outline_data(area.outline, view)
  fill = svg.fill_of(area.kind)
  """
    <g stroke-linecap="round">
    <path d="{shape}" stroke="{svg.edge_of(area.kind)}" stroke-width="{number(F64(2 * area.radius) + view.on_ground(0.5))}"/>
    <path d="{shape}" fill="{fill}" stroke="{fill}" stroke-width="{2 * area.radius}"/>
    </g>

    """
}

fn pen(millimetres: F64, view: View) -> Text { number(view.on_ground(millimetres)) }

fn pair(point: Point, view: View) -> Text { "{point.x - view.origin.x} {view.origin.y - point.y}" }

fn path_data(segments: [Segment], view: View) -> Text {
  segments.map(segment => "M{pair(segment.from, view)}L{pair(segment.to, view)}").join("")
}

// The first corner is repeated, so that an outline of one point is still a line, which has round
// ends.
fn outline_data(outline: [Point], view: View) -> Text {
  "M{pair(outline[0], view)}" + outline.map(corner => "L{pair(corner, view)}").join("") + "Z"
}

// An arrowhead that reaches `size` to each side of the pass, a third of the way along it.
fn arrow_data(pass: Segment, size: F64, view: View) -> Text {
  step = size / F64(pass.length())
  (x, y) = (F64(pass.to.x - pass.from.x) * step, F64(pass.from.y - pass.to.y) * step)
  "M{pair(pass.point_at(1, 3), view)}l{number(y - 2.5 * x)} {number(-x - 2.5 * y)} {number(-2.0 * y)} {number(2.0 * x)}z"
}
