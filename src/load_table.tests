type FlightCount = Int where 1 <= it <= 600

// The table begins 33 mm under the map, which ends from 45 mm to 203 mm down the page.
type Top = Int where 78 <= it <= 236

// The proof says what the rows read. This shows that they can all be seen.
test "every row has its own place on a page, and the total is below them" (
  count: FlightCount,
  top: Top,
) {
  layout = Layout(count, F64(top))
  expect layout.rows.size == count
  for place in layout.rows + [layout.total] {
    expect margin < place.y % page_height <= page_height - margin
    expect place.y < page_height * F64(layout.page_count)
  }

  lines = (layout.rows + layout.headings).sorted_by(place => (place.x, place.y))
  for i, place in lines {
    expect place.x + column_width <= page_width - margin and place.y + row_height < layout.total.y
    next = lines.get(i + 1) else continue
    expect next.x >= place.x + column_width or next.y - place.y > 0.99 * row_height
  }
}
