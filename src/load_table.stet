// The list of flights and their loads, in columns, which runs on to more pages if it has to.
import markup
import ./ground { nearest }
import ./plan { Flight, Plan }
import ./svg { Colour, grouped, margin, page_height, page_width }
import ./view { Place }

pub data Table { drawing: Html, page_count: Int }

const column_count = 3
const column_pitch = 64.0
const column_width = 58.0
const row_height = 4.4

// The last row of a page ends above this, which leaves room for the total.
const last_row_bottom = page_height - margin - 6.0

// `top` is the baseline of the first page's column headings.
pub fn draw(shown: Plan, colours: [Colour], top: F64) -> Table {
  var parts = List<Html>(), next = 0, page_count = 0, bottom = top
  while next < shown.flights.size {
    start = if page_count == 0 { top } else { margin + 4.0 }
    y = page_height * F64(page_count) + start
    rows_that_fit = nearest(((last_row_bottom - start) / row_height).floor())
    rows = min(rows_that_fit, (shown.flights.size - next).ceil_div(column_count))
    for column, flights in shown.flights[next..].first_items(rows * column_count).chunks(rows) {
      x = margin + column_pitch * F64(column)
      parts.push(headings(Place { x, y }))
      for i, flight in flights {
        parts.push(row(Place { x, y: y + row_height * F64(i + 1) }, next, flight, colours[next]))
        next += 1
      }
    }

    bottom = y + row_height * F64(rows)
    page_count += 1
  }

  total = svg.text(
    Place { x: page_width - margin, y: bottom + 6.0 },
    3.6,
    "Total load {grouped(shown.total_grams)} g",
    :end,
    :bold,
  )
  Table { drawing: "{parts}{total}", page_count }
}

fn headings(place: Place) -> Html {
  cells(place, ["Flight", "Passes", "Flown (m)", "Load (g)"], 2.4, :faint, :faint)
}

// The box is for a tick once the flight is done.
fn row(place: Place, index: Size, flight: Flight, colour: Colour) -> Html {
  tick = svg.box(Place { x: place.x + 1.5, y: place.y - 1.0 }, 2.8, 2.8, colour.tint, colour.line)
  values = [index + 1, flight.passes().size, flight.length().ceil_div(100), flight.load_grams]
  "<g class=\"load\">{tick}{cells(place, values.map(value => grouped(value)), 2.9, :plain, :bold)}</g>"
}

fn cells(place: Place, texts: [Text], size: F64, style: svg.Style, last_style: svg.Style) -> Html {
  drawn = List.filled_by(texts.size, i => {
    right = Place { ..place, x: place.x + [11.0, 23.0, 40.0, column_width][i] }
    svg.text(right, size, texts[i], :end, if i == texts.size - 1 { last_style } else { style })
  })

  under = Place { ..place, y: place.y + 1.2 }
  "{drawn}{svg.line(under, Place { ..under, x: place.x + column_width }, svg.rule_ink, 0.15)}"
}
