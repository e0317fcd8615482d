type FlightCount = Int where 1 <= it <= 600

// The table begins 33 mm under the map, which ends from 45 mm to 203 mm down the page.
type Top = Int where 78 <= it <= 236

fn expect_all_in_sight(layout: Layout) {
  listed = layout.rows + layout.stop_lines + layout.reminders.map(((_, place)) => place)
  for place in listed + [layout.total] {
    expect margin < place.y % page_height <= page_height - margin
    expect place.y < page_height * F64(layout.page_count)
  }

  lines = (listed + layout.headings).sorted_by(place => (place.x, place.y))
  for i, place in lines {
    expect place.x + column_width <= page_width - margin and place.y + row_height < layout.total.y
    next = lines.get(i + 1) else continue
    expect next.x >= place.x + column_width or next.y - place.y > 0.99 * row_height
  }
}

// The proof says what the rows read. This shows that they can all be seen.
test "every row has its own place on a page, and the total is below them" (
  count: FlightCount,
  top: Top,
) {
  layout = Layout(List.filled(count, Entry.row(none)), F64(top))
  expect layout.rows.size == count and layout.stop_lines == [] and layout.reminders == []
  expect_all_in_sight(layout)
}

type StopFlights = Int where 0 <= it <= 120
type FlightCounts = List<StopFlights> where 2 <= it.size <= 12

// Dividing the counts leaves many stops with few flights or none. Three warnings lower the table by
// 9 mm.
test "in any column, the nearest name above a row is its own stop's" (
  counts: FlightCounts,
  is_short: Bool,
  top: Top,
  is_lower: Bool,
) {
  var entries = List<Entry>(), owners = List<Size>()
  for stop, count in counts {
    flown = if is_short { count % 3 } else { count }
    entries.append([Entry.stop_line] + List.filled(flown, Entry.row(stop)))
    owners.grow_by(flown, stop)
  }

  layout = Layout(entries, F64(top) + if is_lower { 9.0 } else { 0.0 })
  expect layout.rows.size == owners.size and layout.stop_lines.size == counts.size
  expect_all_in_sight(layout)

  names =
    layout.reminders + List.filled_by(counts.size, stop => (Size(stop), layout.stop_lines[stop]))
  for i, row in layout.rows {
    page_top = row.y - row.y % page_height
    (stop, name) = names
        .filter(((_, place)) => place.x == row.x and page_top < place.y < row.y)
        .max_by(((_, place)) => place.y)
      else panic("a row is under no name")
    expect stop == owners[i]
    if owners.find(stop) == i { expect name == layout.stop_lines[stop] }
  }
}
