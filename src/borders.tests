import ./floats { rounded }

fn spots(corners: [(Int, Int)]) -> List<Spot> {
  corners.map(((across, along)) => Spot { along: F64(along), across: F64(across) })
}

// Ground where the steps add up to 2 counts twice.
fn area_in(borders: [Border]) -> F64 {
  borders.sum(border => {
    extent = Span { from: border.left.across, to: border.right.across }
    if extent.length() == 0.0 { return 0.0 }
    -F64(border.step) * border.mean_along(extent) * extent.length()
  })
}

fn meetings_of(first: [Border], second: [Border]) -> Set<Int> {
  Set.of(first.flat_map(a => second.flat_map(b => a.meetings(b, 2.0))).map(place => rounded(place)))
}

test "a circle and a corridor have their true areas" {
  expect area_in(around(spots([(7, 9)]), 10.0)).is_near(100.0 * pi, 1e-6)
  far_end = each((30, 40), (-50, 0), (0, 50), (40, -30))
  expect area_in(around(spots([(0, 0), far_end]), 10.0)).is_near(1_000.0 + 100.0 * pi, 1e-6)
}

test "an outline has its true area, whichever way round it's given" {
  corners = spots([(0, 0), (40, 0), (0, 30)])
  outline = if each(false, true) { corners.reversed() } else { copy corners }
  expect area_in(around(outline, 0.0)).is_near(600.0, 1e-6)
  expect area_in(around(outline, 10.0)).is_near(600.0 + 1_200.0 + 100.0 * pi, 1e-6)
}

test "lines and circles meet where they cross" {
  circle = around(spots([(0, 0)]), 50.0)
  box = around(spots([(-90, 30), (90, 30), (90, 90), (-90, 90)]), 0.0)
  expect meetings_of(circle, box) == Set.of([-40, 40])
  expect meetings_of(circle, around(spots([(0, 80)]), 50.0)) == Set.of([-30, 30])
  expect meetings_of(box, around(spots([(0, 0), (60, 60), (-20, 60)]), 0.0)) == Set.of([-10, 30])
}

test "circles meet where they touch, or nearly do" {
  other = around(spots([(60, 80)]), each(50.0, 49.5))
  expect meetings_of(around(spots([(0, 0)]), 50.0), other) == Set.of([30])
}
