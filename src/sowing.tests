fn segment(x1: Int, y1: Int, x2: Int, y2: Int) -> Segment {
  Segment { from: Point { x: x1, y: y1 }, to: Point { x: x2, y: y2 } }
}

// Its swath is 1 m wide in these tests.
const north = segment(0, 0, 0, 1_000)

test "swaths may overlap by less than 5 cm, side by side or end to end" {
  (overlap, is_allowed) = each((0, true), (4, true), (5, false), (60, false))
  beside = segment(100 - overlap, 1_000, 100 - overlap, 0)
  beyond = segment(0, 1_000 - overlap, 0, 1_500)
  expect sows_once([north, each(beside, beyond)], 100) == is_allowed
}

test "a swath can't cross another or lie inside it, whatever is flown in between" {
  other = each(segment(-300, 200, 400, 900), segment(0, 400, 0, 500), segment(9, 9, 9, 10))
  between = [segment(-200, 2_000, -200, 4_000), segment(200, 2_000, 200, 4_000)]
  expect sows_once([north] + between[..], 100) and sows_once(between[..] + [other], 100)
  expect not sows_once([north] + between[..] + [other], 100)
}

type Cell = Int where 0 <= it <= 5

test "squares of a slanting grid overlap just if one is sown twice" (cells: List<(Cell, Cell)>) {
  passes = cells.map(((ahead, right)) => {
    (x, y) = (60 * ahead + 80 * right, 80 * ahead - 60 * right)
    segment(x, y, x + 60, y + 80)
  })

  expect sows_once(passes, 100) == (Set.of(cells).size == cells.size)
}
