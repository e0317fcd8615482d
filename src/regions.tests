import ./floats { rounded }
import ./geometry { Point }
import ./ground { Frame, Heading }
import ./job { Area, Job }
import ./samples { at, job_with, outline, rectangle, tree }
import ./seed_model
import ./survey

fn regions_of(field: Job, degrees: u8) -> List<Region> {
  frame = Frame(Heading { degrees: F64(degrees), anchor: at(0, 0) })
  covers = field.areas.flat_map(
    area => borders.around(area.outline.map(corner => frame.spot(corner)), F64(area.radius))
  )
  left_in(field.boundary.map(corner => frame.spot(corner)), covers)
}

// The square metres that are left of a field of 100 m by 200 m, smallest first. The very tip of
// a sharp corner is a sliver, which may be a region of its own, so what rounds to 0 is left out.
fn sizes_among(obstacles: [Area], degrees: u8) -> List<Int> {
  regions_of(job_with(copy obstacles), degrees)
    .map(region => rounded(region.area / 1e4))
    .filter(size => size > 0)
    .sorted()
}

fn pond(take corners: List<Point>, radius: Int = 0) -> Area {
  Area { name: "", kind: :pond, outline: corners, radius }
}

test "ground that's under two obstacles, or outside the field, isn't taken out twice" {
  degrees: u8 = each(0, 37, 90)
  expect sizes_among([], degrees) == [20_000]
  expect sizes_among([tree(50, 50, 10), tree(50, 50, 10), tree(52, 50, 3)], degrees) == [19_686]
  expect sizes_among([tree(0, 0, 20), pond(rectangle(-9, -9, 5, 5))], degrees) == [19_686]
  expect sizes_among([pond(rectangle(-9, -9, 300, 300))], degrees) == []
}

test "the thinnest obstacle divides a region" (degrees: u8) {
  expect sizes_among([pond(outline([(30, -5), (30, 205)]), 1)], degrees) == [5_998, 13_998]
}

test "obstacles that only touch each other and the fence divide a region" (degrees: u8) {
  expect sizes_among([pond(rectangle(0, 50, 100, 60))], degrees) == [5_000, 14_000]
  trees = [tree(10, 80, 10), tree(60, 80, 40)]  // Each region loses 850 π m² to them.
  expect sizes_among(trees, degrees) == [5_330, 9_330]
}

test "a gap that's wider than a sliver keeps a region whole" (degrees: u8) {
  expect sizes_among([Area { ..tree(50, 80, 0), radius: 4_997 }], degrees) == [12_155]
}

test "a region's middle is in it, and not in a pond that it surrounds" (degrees: u8) {
  [region] = regions_of(job_with([tree(50, 100, 45)]), degrees) else panic("one region")
  middle = Frame(Heading { degrees: F64(degrees), anchor: at(0, 0) }).point(region.middle)
  expect seed_model.is_sowable(job_with([tree(50, 100, 45)]), F64(middle.x), F64(middle.y))
}

type Spoke = Int where 100 <= it <= 6_000
type Radius = Int where 0 <= it <= 3_000

test "jagged obstacles with a radius take out as much as a survey finds" (
  shapes: [([Spoke; 9], Radius); 2],
  degrees: u8,
) {
  field = job_with(List.filled_by(2, i => {
    (spokes, radius) = shapes[i]
    pond(samples.star(4_000 * i, 8_000 + 4_000 * i, spokes.map(spoke => Int(spoke))), radius)
  }))

  measured = regions_of(field, degrees).sum(region => region.area) / 1e4
  expect measured.is_near(survey.of(field, 0.0, []).sowable, 2.0)
}
