import ./samples { area, at, job_with, outline, rectangle, tree }

const north = Heading { degrees: 0.0, anchor: at(0, 0) }

// Where each strip of one swath begins and ends, in centimetres north.
fn stretches(field: Job, swath: Int) -> List<(Int, Int)> {
  lay(field, north)
    .filter(strip => strip.swath == swath)
    .map(strip => (strip.path.from.y, strip.path.to.y))
}

test "a rectangle is filled from fence to fence" {
  expect lay(job_with([]), north).map(strip => strip.path)
    == List.filled_by(10, i => Segment { from: at(5 + 10 * i, 0), to: at(5 + 10 * i, 200) })
  expect lay(job_with([]), Heading { degrees: 90.0, anchor: at(0, 0) }).size == 20
}

test "a swath that would hang over the fence is left out" {
  expect lay(Job { ..job_with([]), boundary: rectangle(0, 0, 99, 200) }, north).size == 9
}

test "a strip ends where its first corner meets a slanting fence" {
  field = Job { ..job_with([]), boundary: outline([(0, 0), (100, 0), (0, 100)]) }
  expect stretches(field, 2) == [(0, 7_002)]
  expect stretches(field, 9) == []
}

test "a notch in the boundary splits a swath" {
  corners = [(0, 0), (100, 0), (100, 50), (25, 50), (25, 150), (100, 150), (100, 200), (0, 200)]
  field = Job { ..job_with([]), boundary: outline(corners) }
  expect stretches(field, 1) == [(0, 20_000)]
  expect stretches(field, each(2, 3)) == [(0, 5_000), (15_000, 20_000)]
}

test "seed stays off a pond, and the drone keeps its clearance unless it may fly over" {
  shore = rectangle(28, 50, 60, 80)
  expect stretches(job_with([area(:pond, shore)]), 2) == [(0, 5_000), (8_000, 20_000)]
  expect stretches(job_with([area(:pond, shore)]), 4) == [(0, 4_797), (8_203, 20_000)]
  expect stretches(job_with([area(:pond_to_fly_over, shore)]), 4) == [(0, 5_000), (8_000, 20_000)]
}

test "a tree that's narrower than a swath still splits it" {
  expect stretches(job_with([tree(41, 100, 1)]), 4) == [(0, 9_900), (10_100, 20_000)]
  expect stretches(job_with([tree(41, 100, 1)]), 3) == [(0, 20_000)]
}

test "nothing is laid in a field that's all pond" {
  expect lay(job_with([area(:pond, rectangle(-50, -50, 500, 500))]), north).is_empty()
}
