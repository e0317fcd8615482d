import ./floats { rounded }
import ./planner
import ./samples { Plot, Sketch, Trail, area, at, job_with, outline, planned, rectangle, tree }
import ./seed_model
import ./survey { margin }

fn patches_of(field: Job) -> List<Patch> {
  choice = planned(field)
  unsown(field, choice.heading, choice.plan.passes)
}

fn areas_of(field: Job) -> List<Int> {
  patches_of(field).map(patch => rounded(patch.square_metres))
}

test "a field that the swaths fill has no patches" { expect areas_of(job_with([])) == [] }

test "what's too narrow for a swath is one long patch" {
  [patch] =
    patches_of(Job { ..job_with([]), boundary: rectangle(0, 0, 105, 200) }) else panic("one patch")
  expect rounded(patch.square_metres) == 1_000
  expect 10_000 < patch.middle.x < 10_500 and patch.middle.y == 10_000
}

test "a slanting fence leaves a triangle at the end of each pass" {
  field = Job { ..job_with([]), boundary: outline([(0, 0), (30, 0), (30, 130), (0, 100)]) }
  expect areas_of(field) == [50, 50, 50]
}

test "an obstacle isn't counted as unsown, but its clearance is" {
  expect areas_of(job_with([area(:pond_to_fly_over, rectangle(20, 50, 70, 80))])) == []
  expect areas_of(job_with([area(:pond, rectangle(20, 50, 70, 80))])) == [102, 102]
}

test "a sliver along a fence doesn't join two patches, but a wider strip does" {
  (east, count) = each((10_001, 2), (10_003, 1))
  boundary: List<Point> = [
    at(0, 0),
    Point { x: east, y: 0 },
    Point { x: east, y: 20_000 },
    at(0, 200),
  ]
  field = Job { ..job_with([tree(93, 50, 2), tree(93, 150, 2)]), boundary }
  expect areas_of(field).count(size => size > 0) == count
}

test "slivers between swaths that were rounded to centimetres don't add up" {
  var field = Job {
    ..job_with([]),
    boundary: outline([(0, 0), (500, 1_200), (740, 1_100), (240, -100)]),
  }

  field.drone.range = 900_000
  choice = planned(field, none)
  expect choice.plan.total_grams >= 676_000
  expect unsown(field, choice.heading, choice.plan.passes).sum(patch => patch.square_metres) < 2.0
}

test "ground that's out of range is a patch" {
  var field = job_with([tree(50, 50, 3)])
  field.drone.range = 30_000
  expect patches_of(field)[0].middle.y > 15_000
}

test "the patches are as large as the unsown ground that's found by sampling" (
  sketch: Sketch,
  degrees: u8,
) {
  field = sketch.job()
  choice = planner.choose(field, F64(degrees)) catch _ { return }
  width = F64(field.drone.width)

  // Each sample stands for 4 square metres. The rows are staggered, so that no swath's edge follows
  // one.
  var sampled = 0.0
  for column in -62..62 {
    for row in -62..62 {
      x = 200.0 * (F64(column) + (F64(row) * 0.618) % 1.0)
      y = 200.0 * (F64(row) + (F64(column) * 0.414) % 1.0)
      if choice.plan.passes.any(pass => seed_model.is_under(pass, width, x, y)) { continue }
      if seed_model.is_sowable(field, x, y) { sampled += 4.0 }
    }
  }

  measured = unsown(field, choice.heading, choice.plan.passes).sum(patch => patch.square_metres)
  expect (measured - sampled).abs() <= 150.0 + 0.02 * sampled
}

fn expect_true_total(field: Job, degrees: F64) {
  choice = planner.choose(field, degrees) catch _ { return }
  truth = survey.of(field, degrees, choice.plan.passes)
  total = unsown(field, choice.heading, choice.plan.passes).sum(patch => patch.square_metres)
  least = truth.unsown - truth.slivers
  expect least - margin(least) <= total <= truth.unsown + margin(truth.unsown)
}

test "the unsown total is true among any obstacles" (sketch: Sketch, degrees: u8) {
  expect_true_total(sketch.job(), F64(degrees))
}

test "the unsown total is true around a line" (sketch: Sketch, trail: Trail, degrees: u8) {
  expect_true_total(sketch.job_with(trail), F64(degrees))
}

test "the unsown total has the ground of flights that were dropped" (
  sketch: Sketch,
  percent: samples.Percent,
  degrees: u8,
) {
  least_load_grams = sketch.hopper_grams * percent / 100
  expect_true_total(Job { ..sketch.job(), least_load_grams }, F64(degrees))
}

test "the unsown total is true where stops share the strips" (
  sketch: Sketch,
  more: samples.MoreStops,
  degrees: u8,
) {
  expect_true_total(more.added_to(sketch.job()), F64(degrees))
}

test "the unsown total is true where a fence runs beside the passes" (plot: Plot) {
  expect_true_total(plot.job(), plot.degrees())
}

test "each part of a strip beside a fence is a patch of its true size" (plot: Plot) {
  field = plot.job()
  choice = planned(field, plot.degrees())
  width = F64(plot.width)
  (near, far) = plot.strip_percents
  taper = (width * F64(far - near) / 100.0).atan2(F64(plot.length))

  // There's a trapezium between the fence and each pass of the last swath.
  sizes = choice.plan.passes.filter_map(pass => {
    (x, y) = (F64(pass.from.x + pass.to.x) / 2.0, F64(pass.from.y + pass.to.y) / 2.0)
    gap = seed_model.distance_to(field.boundary[2..], x, y) / taper.cos() - width / 2.0
    if gap < width { gap * F64(pass.length()) / 10_000.0 } else { none }
  })

  found = unsown(field, choice.heading, choice.plan.passes).map(patch => patch.square_metres)
  expect found.size >= sizes.size
  for i, size in sizes.sorted_by(size => -size) { expect found[i].is_near(size, margin(size)) }
  expect found[sizes.size..].all(size => size <= margin(0.0))
}
