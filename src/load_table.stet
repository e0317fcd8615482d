// The list of flights and their loads, in columns, which runs on to more pages if it has to.
import markup
import ./ground { nearest }
import ./plan { Flight, Plan }
import ./reading { is_plain, one_after_another, reads_as }
import ./svg { Colour, grouped, in_thousands, margin, page_height, page_width }
import ./view { Place }

// `figures` is every row, and the total.
pub data Table { headings: Html, figures: Html, page_count: Int }

// The left end of each baseline, and the right end of the total's.
data Layout { headings: List<Place>, rows: List<Place>, total: Place, page_count: Int }

const column_count = 3
const column_pitch = 64.0
const column_width = 58.0
const row_height = 4.4

// The last row of a page ends above this, which leaves room for the total.
const last_row_bottom = page_height - margin - 6.0

// A flight's number, its passes, its metres rounded up and its grams.
spec fn row_lines(index: Int, flight: Flight) -> [u8] {
  line(index + 1)
    + line(flight.legs.count(leg => leg.pass is not none))
    + line(flight.legs.sum(leg => leg.path.length()).ceil_div(100))
    + line(flight.load_grams)
}

spec fn line(figure: Int) -> [u8] { in_thousands(figure) + ['\n'] }

spec fn rows_lines(flights: [Flight]) -> [u8] {
  last = flights.last() else return []
  rows_lines(flights[..flights.size - 1]) + row_lines(flights.size - 1, last)
}

// The source says just this: a row for each flight, in order, and then the sum of their loads.
pub spec fn lists_loads(source: [u8], flights: [Flight]) -> Bool {
  total = in_thousands(flights.sum(flight => flight.load_grams))
  reads_as(source, rows_lines(flights) + ("Total load ".bytes + total + " g\n"))
}

// `top` is the baseline of the first page's column headings.
pub fn draw(shown: Plan, colours: [Colour], top: F64) -> Table {
  claim lists_loads(result.figures.text(), shown.flights)

  layout = Layout(shown.flights.size, top)
  listed = rows(shown.flights, colours, layout.rows)
  words = "Total load {grouped(shown.total_grams)} g"
  total = svg.text(layout.total, 3.6, words, :end, :bold)
  proof one_after_another(
    listed.text(),
    rows_lines(shown.flights),
    total.text(),
    words.bytes + ['\n'],
  )
  Table {
    headings: "{layout.headings.map(place => headings(place))}",
    figures: "{listed}{total}",
    page_count: layout.page_count,
  }
}

fn Layout.new(flight_count: Size, top: F64) -> Layout {
  var columns = List<Place>(), places = List<Place>(), page_count = 0, bottom = top
  while places.size < flight_count {
    start = if page_count == 0 { top } else { margin + 4.0 }
    y = page_height * F64(page_count) + start
    rows_that_fit = nearest(((last_row_bottom - start) / row_height).floor())
    depth = min(rows_that_fit, (flight_count - places.size).ceil_div(column_count))
    for column in 0..column_count {
      if places.size == flight_count { break }
      x = margin + column_pitch * F64(column)
      columns.push(Place { x, y })
      for i in 0..min(depth, flight_count - places.size) {
        places.push(Place { x, y: y + row_height * F64(i + 1) })
      }
    }

    bottom = y + row_height * F64(depth)
    page_count += 1
  }

  total = Place { x: page_width - margin, y: bottom + 6.0 }
  Layout { headings: columns, rows: places, total, page_count }
}

fn headings(place: Place) -> Html {
  cells(place, ["Flight", "Passes", "Flown (m)", "Load (g)"], 2.4, :faint, :faint)
}

fn rows(flights: [Flight], colours: [Colour], places: [Place]) -> Html {
  claim reads_as(result.text(), rows_lines(flights))

  var drawn: Html = ""
  for i, flight in flights {
    // What's drawn so far reads as the rows of the flights that are done.
    invariant reads_as(drawn.text(), rows_lines(flights[..i]))

    next = row(places[i], i, flight, colours[i])
    proof one_after_another(
      drawn.text(),
      rows_lines(flights[..i]),
      next.text(),
      row_lines(i, flight),
    )
    drawn.add(next)
  }

  drawn
}

// The box is for a tick once the flight is done.
fn row(place: Place, index: Size, flight: Flight, colour: Colour) -> Html {
  claim reads_as(result.text(), row_lines(index, flight))

  tick = svg.box(Place { x: place.x + 1.5, y: place.y - 1.0 }, 2.8, 2.8, colour.tint, colour.line)
  texts = [
    grouped(index + 1),
    grouped(flight.passes().size),
    grouped(flight.length().ceil_div(100)),
    grouped(flight.load_grams),
  ]
  figures = cells(place, texts, 2.9, :plain, :bold)
  prove flight.passes().size == flight.legs.count(leg => leg.pass is not none)
  proof reading.in_group(`<g class="load">`, tick.text(), figures.text(), row_lines(index, flight))
  "<g class=\"load\">{tick}{figures}</g>"
}

fn cells(
  place: Place,
  texts: [Text; 4],
  size: F64,
  style: svg.Style,
  last_style: svg.Style,
) -> Html {
  spec are_plain = every text in texts { is_plain(text) }
  claim if are_plain { reads_as(result.text(), lines_of(texts)) }

  var drawn: Html = ""
  for i, text in texts {
    right = Place { ..place, x: place.x + [11.0, 23.0, 40.0, column_width][i] }
    cell = svg.text(right, size, text, :end, if i == texts.size - 1 { last_style } else { style })
    proof {
      if are_plain {
        one_after_another(drawn.text(), lines_of(texts[..i]), cell.text(), text.bytes + ['\n'])
      }
    }

    drawn.add(cell)
  }

  under = Place { ..place, y: place.y + 1.2 }
  rule = svg.line(under, Place { ..under, x: place.x + column_width }, svg.rule_ink, 0.15)
  proof {
    if are_plain {
      one_after_another(drawn.text(), lines_of(texts), rule.text(), [])
    }
  }

  "{drawn}{rule}"
}

spec fn lines_of(texts: [Text]) -> [u8] { texts.flat_map(text => text.bytes + ['\n']) }
