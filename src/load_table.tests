import ./job { Job }
import ./planner
import ./printout { all_between, attribute, rows_in, segments_in, sheet_for, texts_in, whole }
import ./samples { MoreStops, Sketch, at, job_with }
import ./sheet

type FlightCount = Int where 1 <= it <= 600

// The table begins 33 mm under the map, which ends from 45 mm to 203 mm down the page.
type Top = Int where 78 <= it <= 236

fn expect_all_in_sight(layout: Layout) {
  listed = layout.rows + layout.stop_lines + layout.reminders.map(((_, place)) => place)
  for place in listed + [layout.total] {
    expect margin < place.y % page_height <= page_height - margin
    expect place.y < page_height * F64(layout.page_count)
  }

  lines = (listed + layout.headings).sorted_by(place => (place.x, place.y))
  for i, place in lines {
    expect place.x + column_width <= page_width - margin and place.y + row_height < layout.total.y
    next = lines.get(i + 1) else continue
    expect next.x >= place.x + column_width or next.y - place.y > 0.99 * row_height
  }
}

// The proof says what the rows read. This shows that they can all be seen.
test "every row has its own place on a page, and the total is below them" (
  count: FlightCount,
  top: Top,
) {
  layout = Layout(List.filled(count, Entry.row(none)), F64(top))
  expect layout.rows.size == count and layout.stop_lines == [] and layout.reminders == []
  expect_all_in_sight(layout)
}

type StopFlights = Int where 0 <= it <= 120
type FlightCounts = List<StopFlights> where 2 <= it.size <= 12

// Dividing the counts leaves many stops with few flights or none. Three warnings lower the table by
// 9 mm.
test "in any column, the nearest name above a row is its own stop's" (
  counts: FlightCounts,
  is_short: Bool,
  top: Top,
  is_lower: Bool,
) {
  var entries = List<Entry>(), owners = List<Size>()
  for stop, count in counts {
    flown = if is_short { count % 3 } else { count }
    entries.append([Entry.stop_line] + List.filled(flown, Entry.row(stop)))
    owners.grow_by(flown, stop)
  }

  layout = Layout(entries, F64(top) + if is_lower { 9.0 } else { 0.0 })
  expect layout.rows.size == owners.size and layout.stop_lines.size == counts.size
  expect_all_in_sight(layout)

  names =
    layout.reminders + List.filled_by(counts.size, stop => (Size(stop), layout.stop_lines[stop]))
  for i, row in layout.rows {
    page_top = row.y - row.y % page_height
    (stop, name) = names
        .filter(((_, place)) => place.x == row.x and page_top < place.y < row.y)
        .max_by(((_, place)) => place.y)
      else panic("a row is under no name")
    expect stop == owners[i]
    if owners.find(stop) == i { expect name == layout.stop_lines[stop] }
  }
}

test "a long list of flights runs on to more pages, and keeps off their edges" {
  var field = job_with([])
  field.drone.hopper_grams = 200
  source = sheet_for(field)
  expect rows_in(source).size == 200
  expect attribute(source, "height") == 2.0 * 297.0
  for row in all_between(source, `<g class="load">`, "</g>") {
    expect 12.0 < attribute(row, "y") % 297.0 < 285.0
  }
}

// Reads the list as the crew would, and follows each row's flight on the map.
test "each flight is listed under the stop that it's flown from, and the stops' seed adds up" (
  sketch: Sketch,
  more: MoreStops,
  least_load_grams: u8,
  degrees: u8,
) {
  field = Job { ..more.added_to(sketch.job()), least_load_grams }
  source = sheet.draw(planner.choose(field, F64(degrees)) catch _ { return })
  groups = all_between(source, `<g id="flight-`, "</g>")
  origin = field.stops[whole(all_between(source, "in metres from R", ".")[0]) - 1]
  sections = source.cut_text(">R1: ").1 else panic("the first stop has a line")
  var listed = 0, total = 0
  for stop, point in field.stops {
    from_line = if stop == 0 {
      sections
    } else {
      sections.cut_text(">R{stop + 1}: ").1 else panic("no line")
    }

    rows = rows_in(from_line.cut_text(">R{stop + 2}: ").0)
    grams = rows.sum(row => row[3])
    expect from_line.cut('<').0 == match rows.size {
      0 => "no flights"
      1 => "1 flight, {grouped(grams)} g of seed"
      else => "{grouped(rows.size)} flights, {grouped(grams)} g of seed"
    }

    if listed == 0 and not rows.is_empty() { expect point == origin }
    for row in rows {
      legs = segments_in(groups[listed], "passes", origin)
        + segments_in(groups[listed], "transit", origin)
      expect legs.any(leg => leg.from == point) and legs.any(leg => leg.to == point)
      listed += 1
      expect row[0] == listed
    }

    total += grams
  }

  expect listed == groups.size and total == whole(all_between(source, "Total load ", " g<")[0])
}

// Each stop has 100 flights. The first page holds some 40, so R2 begins in the fifth of six
// columns.
test "a stop's rows are named again in each column that they run on to" {
  var field = Job { ..job_with([]), stops: [at(50, 0), at(50, 200)] }
  field.drone.hopper_grams = 200
  expect texts_in(sheet_for(field)).filter(text => text.ends_with("continued"))
    == ["R1, continued", "R1, continued", "R1, continued", "R1, continued", "R2, continued"]
}
