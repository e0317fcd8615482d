// Measures the connected pieces of a shape. It's cut into rows wherever a border begins, ends or
// crosses another, so each row is made of simple cells whose areas are exact.
import graph { UnionFind }
import ./borders { Border }
import ./ground { Spot }
import ./spans { Span }

// `area` is in square centimetres, and `middle` is a point in the region.
pub data Region { area: F64, middle: Spot }

// Ground that's joined by a neck of only this many centimetres is two regions.
pub const sliver_width = 2.0

// A row that's thinner than this comes from rounding in floats, and is skipped.
const least_row_width = 1e-6

// The ground between two borders in one row. `left` and `right` are its stretches at the row's
// sides.
data Cell { region: Region, left: Span, right: Span }

// What's left inside an outline, once the shapes that have these borders are taken out.
pub fn left_in(outline: [Spot], covers: [Border]) -> List<Region> {
  all = (borders.around(outline, 0.0).map(border => border.inverted()) + copy covers).sorted_by(
    border => border.left.across
  )
  var pieces = List<Region>(), joined = UnionFind(), before = List<Cell>()
  var in_row = List<Border>(), next = 0
  for row in rows_of(all) {
    while next < all.size and all[next].left.across <= row.from {
      in_row.push(all[next])
      next += 1
    }

    in_row.retain(border => border.right.across >= row.to)
    in_row.sort_by(border => border.along_at(row.middle()))
    cells = cells_of(row, in_row)
    first_before = pieces.size - before.size
    for cell in cells {
      for i, other in before {
        neck = min(cell.left.to, other.right.to) - max(cell.left.from, other.right.from)
        if neck > sliver_width { _ = joined.union(first_before + i, pieces.size) }
      }

      pieces.push(cell.region)
    }

    before = cells
  }

  var members = Map<Size, List<Region>>()
  for i, piece in pieces { members.get_or_insert(joined.find(i), []).push(piece) }
  members.map((_, own) => Region(own))
}

// The borders have to be in order of their left ends.
fn rows_of(all: [Border]) -> List<Span> {
  var cuts = List<F64>()
  for i, border in all {
    cuts.extend([border.left.across, border.right.across])
    for other in all[i + 1..] {
      if other.left.across >= border.right.across { break }
      cuts.append(border.meetings(other, sliver_width))
    }
  }

  cuts.sort_by(across => across)
  List
    .filled_by(cuts.size - 1, i => Span { from: cuts[i], to: cuts[i + 1] })
    .filter(row => row.length() >= least_row_width)
}

// The borders have to be in order along the row.
fn cells_of(row: Span, in_row: [Border]) -> List<Cell> {
  var cells = List<Cell>(), depth = 1  // A line starts outside the outline.
  for i in 1..in_row.size {
    (low, high) = (in_row[i - 1], in_row[i])
    depth += low.step
    if depth > 0 { continue }
    length = high.mean_along(row) - low.mean_along(row)
    if length < least_row_width { continue }
    middle = Spot { along: between(low, high, row.middle()).middle(), across: row.middle() }
    cells.push(Cell {
      region: Region { area: length * row.length(), middle },
      left: between(low, high, row.from),
      right: between(low, high, row.to),
    })
  }

  cells
}

fn between(low: Border, high: Border, across: F64) -> Span {
  Span { from: low.along_at(across), to: high.along_at(across) }
}

// The middle is in the piece that has half of the area before it, since a centroid could be in a
// pond.
fn Region.new(pieces: [Region]) -> Region {
  area = pieces.sum(piece => piece.area)
  var passed = 0.0, middle = pieces[0].middle
  for piece in pieces {
    if passed <= area / 2.0 { middle = piece.middle }
    passed += piece.area
  }

  Region { area, middle }
}
