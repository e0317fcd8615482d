// The list of flights and their loads, in columns, which runs on to more pages if it has to.
import markup
import ./floats { rounded_down }
import ./formats { counted, grouped, in_thousands }
import ./job { stop_name }
import ./page { margin, page_height, page_width }
import ./palette { Colour }
import ./plan { Flight, Plan }
import ./reading { is_plain, one_after_another, reads_as }
import ./svg
import ./view { Place }

// `figures` is every stop's line, every row, and the total.
pub data Table { headings: Html, figures: Html, page_count: Int }

// A line of the list. A row holds the stop whose line it's under, if the stops have lines.
type Entry = stop_line | row(Size?)

// The left end of each baseline, and the right end of the total's. A reminder names the stop whose
// rows have run on to a new column.
data Layout {
  headings: List<Place> = [],
  reminders: List<(Size, Place)> = [],
  stop_lines: List<Place> = [],
  rows: List<Place> = [],
  total: Place,
  page_count: Int = 0,
}

const column_count = 3
const column_pitch = 64.0
const column_width = 58.0
const row_height = 4.4

// The last row of a page ends above this, which leaves room for the total.
const last_row_bottom = page_height - margin - 6.0

// A flight's number, its passes, its metres rounded up and its grams.
spec fn row_lines(index: Int, flight: Flight) -> [u8] {
  line(index + 1)
    + line(flight.legs.count(leg => leg.pass is not none))
    + line(flight.legs.sum(leg => leg.path.length()).ceil_div(100))
    + line(flight.load_grams)
}

spec fn line(figure: Int) -> [u8] { in_thousands(figure) + ['\n'] }

// The rows of the flights that leave from this stop.
spec fn rows_lines(flights: [Flight], stop: Int) -> [u8] {
  last = flights.last() else return []
  earlier = rows_lines(flights[..flights.size - 1], stop)
  if last.stop == stop { earlier + row_lines(flights.size - 1, last) } else { earlier }
}

// A stop's name, how many flights leave from it, and the sum of their loads.
spec fn stop_words(flights: [Flight], stop: Int) -> [u8] {
  name = ['R'] + signed_decimal(stop + 1)
  count = flights.count(flight => flight.stop == stop)
  if count == 0 { return name + ": no flights" }
  noun = if count == 1 { " flight, ".bytes } else { " flights, ".bytes }
  name
    + ": "
    + in_thousands(count)
    + noun
    + in_thousands(plan.seed_from(stop, flights))
    + " g of seed"
}

// A stop's rows, under its line unless it's the only stop.
spec fn section_lines(shown: Plan, stop: Int) -> [u8] {
  listed = rows_lines(shown.flights, stop)
  if shown.job.stops.size == 1 { listed } else { stop_words(shown.flights, stop) + ['\n'] + listed }
}

spec fn sections_lines(shown: Plan, count: Int) -> [u8] {
  if count <= 0 {
    []
  } else {
    sections_lines(shown, count - 1) + section_lines(shown, count - 1)
  }
}

// The source says just this: each stop's section, in order, and then the sum of all the loads.
pub spec fn lists_loads(source: [u8], shown: Plan) -> Bool {
  total = in_thousands(shown.flights.sum(flight => flight.load_grams))
  reads_as(
    source,
    sections_lines(shown, shown.job.stops.size) + ("Total load ".bytes + total + " g\n"),
  )
}

// `top` is the baseline of the first page's column headings.
pub fn draw(shown: Plan, colours: [Colour], top: F64) -> Table {
  claim lists_loads(result.figures.text(), shown)

  layout = Layout(entries_of(shown), top)
  listed = sections(shown, colours, layout)
  words = "Total load {grouped(shown.total_grams)} g"
  total = svg.text(layout.total, 3.6, words, :end, :bold)
  proof one_after_another(
    listed.text(),
    sections_lines(shown, shown.job.stops.size),
    total.text(),
    words.bytes + ['\n'],
  )
  reminders =
    layout.reminders.map(((stop, place)) => svg.text(place, 2.7, "{stop_name(stop)}, continued"))
  Table {
    headings: "{layout.headings.map(place => headings(place))}{reminders}",
    figures: "{listed}{total}",
    page_count: layout.page_count,
  }
}

// Such as "R1: 22 flights, 698 258 g of seed".
pub fn stop_line(shown: Plan, stop: Size) -> Text {
  claim result == stop_words(shown.flights, stop) and is_plain(result)

  count = shown.flights.count(flight => flight.stop == stop)
  if count == 0 { return "{stop_name(stop)}: no flights" }
  "{stop_name(stop)}: {counted(count, "flight", "flights")}, {grouped(shown.stop_grams[stop])} g of seed"
}

fn entries_of(shown: Plan) -> List<Entry> {
  if not shown.job.has_several_stops() { return shown.flights.map(_ => Entry.row(none)) }

  var entries = List<Entry>()
  for stop in 0..shown.job.stops.size {
    entries.push(:stop_line)
    entries.grow_by(shown.flights.count(flight => flight.stop == stop), :row(stop))
  }

  entries
}

fn Layout.new(entries: [Entry], top: F64) -> Layout {
  var layout = Layout { total: Place { x: page_width - margin, y: top } }, done: Size = 0
  while done < entries.size {
    start = if layout.page_count == 0 { top } else { margin + 4.0 }
    y = page_height * F64(layout.page_count) + start
    rows_that_fit = rounded_down((last_row_bottom - start) / row_height)
    depth = min(rows_that_fit, least_depth(entries[done..]))
    for column in 0..column_count {
      if done == entries.size { break }
      end = done + column_size(entries[done..], depth)
      layout.add_column(entries[done..end], Place { x: margin + column_pitch * F64(column), y })
      done = end
    }

    layout.total.y = y + row_height * F64(depth) + 6.0
    layout.page_count += 1
  }

  layout
}

// The fewest lines in each column that would let one page hold all these entries.
fn least_depth(entries: [Entry]) -> Int {
  var depth = entries.size.ceil_div(column_count)
  loop {
    var done = 0
    for _ in 0..column_count { done += column_size(entries[done..], depth) }
    if done == entries.size { return depth }
    depth += 1
  }
}

// How many of the entries go in the next column. A reminder takes up one of its lines, and a stop's
// line isn't parted from its first row.
fn column_size(entries: [Entry], depth: Int) -> Size {
  room = if continued_stop(entries) is none { depth } else { depth - 1 }
  if entries.size <= room { return entries.size }
  if room > 0 and entries[room - 1] is :stop_line and entries[room] is :row(_) {
    room - 1
  } else {
    room
  }
}

// The stop that has to be named again, if a column begins with these entries.
fn continued_stop(entries: [Entry]) -> Size? {
  if entries.first() is some(:row(stop)) { stop } else { none }
}

fn Layout.add_column(edit self, entries: [Entry], heading: Place) {
  @headings.push(heading)
  var first_line = 1
  if continued_stop(entries) is some(stop) {
    @reminders.push((stop, Place { ..heading, y: heading.y + row_height }))
    first_line += 1
  }

  for i, entry in entries {
    place = Place { ..heading, y: heading.y + row_height * F64(first_line + i) }
    match entry {
      :stop_line => @stop_lines.push(place)
      :row(_) => @rows.push(place)
    }
  }
}

fn headings(place: Place) -> Html {
  cells(place, ["Flight", "Passes", "Flown (m)", "Load (g)"], 2.4, :faint, :faint)
}

fn sections(shown: Plan, colours: [Colour], layout: Layout) -> Html {
  claim reads_as(result.text(), sections_lines(shown, shown.job.stops.size))

  var drawn: Html = ""
  for stop in 0..shown.job.stops.size {
    // What's drawn so far reads as the sections of the stops that are done.
    invariant reads_as(drawn.text(), sections_lines(shown, stop))

    next = section(shown, stop, colours, layout)
    proof one_after_another(
      drawn.text(),
      sections_lines(shown, stop),
      next.text(),
      section_lines(shown, stop),
    )
    drawn.add(next)
  }

  drawn
}

fn section(shown: Plan, stop: Size, colours: [Colour], layout: Layout) -> Html {
  claim reads_as(result.text(), section_lines(shown, stop))

  listed = rows(shown.flights, stop, colours, layout.rows)
  if not shown.job.has_several_stops() { return listed }

  // A long line is set smaller, to stay in its column. Its letters average 0.55 of the type's size.
  words = stop_line(shown, stop)
  size = min(2.9, column_width / (0.55 * F64(words.size)))
  heading = svg.text(layout.stop_lines[stop], size, words, style: :bold)
  proof one_after_another(
    heading.text(),
    words.bytes + ['\n'],
    listed.text(),
    rows_lines(shown.flights, stop),
  )
  "{heading}{listed}"
}

fn rows(flights: [Flight], stop: Size, colours: [Colour], places: [Place]) -> Html {
  claim reads_as(result.text(), rows_lines(flights, stop))

  var drawn: Html = ""
  for i, flight in flights {
    // What's drawn so far reads as the rows of the flights that are done.
    invariant reads_as(drawn.text(), rows_lines(flights[..i], stop))

    if flight.stop != stop { continue }
    next = row(places[i], i, flight, colours[i])
    proof one_after_another(
      drawn.text(),
      rows_lines(flights[..i], stop),
      next.text(),
      row_lines(i, flight),
    )
    drawn.add(next)
  }

  drawn
}

// The box is for a tick once the flight is done.
fn row(place: Place, index: Size, flight: Flight, colour: Colour) -> Html {
  claim reads_as(result.text(), row_lines(index, flight))

  tick = svg.box(Place { x: place.x + 1.5, y: place.y - 1.0 }, 2.8, 2.8, colour.tint, colour.line)
  texts = [
    grouped(index + 1),
    grouped(flight.passes().size),
    grouped(flight.length().ceil_div(100)),
    grouped(flight.load_grams),
  ]
  figures = cells(place, texts, 2.9, :plain, :bold)
  prove flight.passes().size == flight.legs.count(leg => leg.pass is not none)
  proof reading.in_group(`<g class="load">`, tick.text(), figures.text(), row_lines(index, flight))
  "<g class=\"load\">{tick}{figures}</g>"
}

fn cells(
  place: Place,
  texts: [Text; 4],
  size: F64,
  style: svg.Style,
  last_style: svg.Style,
) -> Html {
  spec are_plain = every text in texts { is_plain(text) }
  claim if are_plain { reads_as(result.text(), lines_of(texts)) }

  var drawn: Html = ""
  for i, text in texts {
    right = Place { ..place, x: place.x + [11.0, 23.0, 40.0, column_width][i] }
    cell = svg.text(right, size, text, :end, if i == texts.size - 1 { last_style } else { style })
    proof {
      if are_plain {
        one_after_another(drawn.text(), lines_of(texts[..i]), cell.text(), text.bytes + ['\n'])
      }
    }

    drawn.add(cell)
  }

  under = Place { ..place, y: place.y + 1.2 }
  rule = svg.line(under, Place { ..under, x: place.x + column_width }, palette.rule_ink, 0.15)
  proof {
    if are_plain {
      one_after_another(drawn.text(), lines_of(texts), rule.text(), [])
    }
  }

  "{drawn}{rule}"
}

spec fn lines_of(texts: [Text]) -> [u8] { texts.flat_map(text => text.bytes + ['\n']) }
