import random
import ./job { Area }
import ./samples { area, at, job_with, outline, rectangle, tree }

fn metres(route: Route?) -> Int { length(route else panic("there should be a route")) / 100 }

test "a clear route is straight" {
  router = Router(job_with([tree(50, 0, 5), area(:pond_to_fly_over, rectangle(5, 5, 25, 25))]))
  expect router.route_home(at(30, 40), 0) == [Segment { from: at(30, 40), to: at(0, 0) }]
  expect router.route(at(7, 7), at(7, 7)) == []
}

test "a detour takes the shorter side, whichever way the outline winds" {
  shore = rectangle(30, -40, 70, 300)
  router = Router(Job { ..job_with([area(:pond, each(shore, shore.reversed()))]), clearance: 0 })
  expect metres(router.route_home(at(100, 0), 0)) == 140
  expect metres(router.route(at(0, 260), at(100, 260))) == 140
}

test "a route backs out of a bay" {
  bay = outline([
    (20, -30),
    (60, -30),
    (60, -20),
    (30, -20),
    (30, 20),
    (60, 20),
    (60, 30),
    (20, 30),
  ])
  router = Router(Job { ..job_with([area(:no_fly_zone, bay)]), clearance: 0 })
  expect metres(router.route_home(at(45, 0), 0)) == 25 + 10 + 40 + 36
}

test "there's no route into a ring of trees" {
  router = Router(job_with([tree(40, 50, 8), tree(60, 50, 8), tree(50, 40, 8), tree(50, 60, 7)]))
  expect router.route_home(Point { x: 5_000, y: 5_050 }, 0) is none
  expect router.route(at(0, 90), Point { x: 5_000, y: 5_050 }) is none
}

test "each stop has its own way home, even one that's far from the first" {
  field = Job {
    ..job_with([area(:pond, rectangle(9_030, -40, 9_070, 300))]),
    stops: [at(0, 0), at(9_000, 0), at(9_100, 50)],
    clearance: 0,
  }

  router = Router(field)
  expect [1, 2].map(stop => metres(router.route_home(at(9_100, 0), stop))) == [140, 50]
}

type Place = Int where 10 <= it <= 60
type Radius = Int where 1 <= it <= 12

fn expect_safe(route: Route, from: Point, to: Point, obstacles: [Area]) {
  var position = from
  for path in route {
    expect path.from == position
    expect obstacles.all(obstacle => obstacle.keeps_apart(path, 200))
    position = path.to
  }

  expect position == to
}

// Two trees can't wall anything in, even if they overlap.
test "there's a safe way around two trees" (
  trees: [(Place, Place, Radius); 2],
  x: Place,
  y: Place,
) {
  obstacles = trees.map(((east, north, radius)) => tree(east + 10, north, radius))
  if obstacles.any(obstacle => obstacle.is_near(at(x, y), 200)) { return }

  router = Router(job_with(obstacles))
  home = router.route_home(at(x, y), 0) else panic("no route home")
  out = router.route(at(0, 0), at(x, y)) else panic("no route out")
  expect_safe(home, at(x, y), at(0, 0), obstacles)
  expect_safe(out, at(0, 0), at(x, y), obstacles)
  expect length(home) == length(out)
}

type Height = Int where 3 <= it <= 5_000
type Apart = Int where 0 <= it <= 100_000

// Two places are some centimetres outside a circle's clearance, and `apart` along its rim. The
// shortest way between them follows a tangent, the rim and another tangent.
fn expect_near_shortest(radius: Int, degrees: Int, heights: [Height; 2], apart: Int) {
  rim = radius + 200
  (start, between) = (F64(degrees).to_radians(), min(F64(apart) / F64(rim), 3.14))
  refill = samples.polar(rim + heights[0], start)
  far = samples.polar(rim + heights[1], start + between)
  angles = heights.map(height => (F64(rim) / F64(rim + height)).acos())
  shortest = if between <= angles[0] + angles[1] {
    F64(distance(refill, far))
  } else {
    F64(rim) * (between + angles.sum(angle => angle.tan() - angle))
  }

  router = Router(Job { ..job_with([Area { ..tree(0, 0, 0), radius }]), stops: [refill] })
  for route in [router.route_home(far, 0), router.route(refill, far)] {
    expect F64(length(route else panic("there should be a route"))) <= shortest + 2_000.0
  }
}

// Each end may go back half of a 10 m leg to its corner, and then come forward again.
test "a way around a circle of any size is within 20 m of the shortest" (
  radius: samples.WideRadius,
  degrees: samples.Compass,
  heights: [Height; 2],
  apart: Apart,
) {
  expect_near_shortest(radius, degrees, heights, apart)
}

test "a way around a circle is within 20 m of the shortest when both ends double back" {
  expect_near_shortest(1_000, 309, [3, 3], 1_160)
}

test "there's a way out of the notch between two trees that overlap" {
  router = Router(job_with([tree(21, 12, 12), tree(22, 29, 11)]))
  expect metres(router.route_home(at(11, 22), 0)) <= 26
}

type Crown = Int where 100 <= it <= 6_000
type Spare = Int where 2 <= it <= 60
type Opening = Int where 5 <= it <= 175

// Two clearances pass just by the notch, and leave an opening of some degrees between them. The far
// tree can be seen from the notch, so it offers a long way round.
fn expect_short_way_out(crowns: [(Crown, Spare); 2], facing: Int, opening: Int, bearing: Int) {
  outward = F64(facing).to_radians()
  (notch, mouth) = (at(0, 0), samples.polar(2_000, outward))
  var obstacles: List<Area> = [Area { ..tree(0, 0, 3), outline: [samples.polar(90_000, outward)] }]
  for i, (radius, spare) in crowns {
    aside = F64(2 * i - 1) * (90.0 + F64(opening) / 2.0).to_radians()
    centre = samples.polar(radius + 200 + spare, outward + aside)
    obstacles.push(Area { ..tree(0, 0, 0), outline: [centre], radius })
  }

  open = samples.polar(20_000, F64(bearing).to_radians())
  for (from, refill) in [(notch, open), (open, notch)] {
    router = Router(Job { ..job_with(obstacles), stops: [refill] })
    by_mouth = 20 + metres(router.route(mouth, open))
    for route in [router.route_home(from, 0), router.route(from, refill)] {
      expect metres(route) <= by_mouth + 15
      expect_safe(route else panic("it was measured"), from, refill, obstacles)
    }
  }
}

test "the way out of a notch is little longer than straight out of its mouth" (
  crowns: [(Crown, Spare); 2],
  facing: samples.Compass,
  opening: Opening,
  bearing: samples.Compass,
) {
  expect_short_way_out(crowns, facing, opening, bearing)
}

test "the way out of a notch is short even if its corners are in the open, but out of its sight" {
  expect_short_way_out([(623, 2), (792, 2)], 0, 152, 80)
}

// Trees on a lattice, a wandering line and a jagged pond, which often wall each other in. They're
// all well away from the refill point.
fn thicket(edit rng: random.Rng) -> List<Area> {
  var obstacles = List.filled_by(
    rng.below(30),
    _ => tree(60 + 10 * rng.below(12), 60 + 10 * rng.below(12), 1 + rng.below(6)),
  )
  var points: List<Point> = [at(120, 120)], angle = 0.0
  for _ in 0..1 + rng.below(25) {
    angle += rng.float() - 0.5
    (last, step) = (points[points.size - 1], samples.polar(100 + rng.below(400), angle))
    points.push(Point { x: last.x + step.x, y: last.y + step.y })
  }

  shore =
    samples.star(9_000, 14_000, List.filled_by(3 + rng.below(15), _ => 500 + rng.below(2_500)))
  obstacles.push(area(:pond, shore))
  obstacles.push(Area { ..area(:no_fly_zone, points), radius: 1 + rng.below(800), is_line: true })
  obstacles
}

fn is_open(from: Point, to: Point, obstacles: [Area]) -> Bool {
  obstacles.all(obstacle => obstacle.keeps_apart(Segment { from, to }, 200))
}

// A slow, plain search, which tries every pair of corners against every obstacle. It gives each
// corner that can be reached, with the length of its way home.
fn ways_by_every_corner(field: Job) -> List<(Corner, Int)> {
  home = field.stops[0]
  var settled = List<(Corner, Int)>()
  var waiting = Airspace(field)
    .corners()
    .filter(corner => field.areas.all(obstacle => not obstacle.is_near(corner.point, 200)))
    .map(corner => {
      is_direct = corner.may_join(home) and is_open(home, corner.point, field.areas)
      (corner, if is_direct { Int(distance(home, corner.point)) } else { Int.max_value() })
    })

  while waiting.find_min_by(way => way.1) is some(nearest) {
    (last, flown) = waiting.swap_remove(nearest)
    if flown == Int.max_value() { break }
    settled.push((last, flown))
    for edit way in waiting {
      to = way.0.point
      total = flown + distance(last.point, to)
      if total >= way.1 or not last.may_join(to) or not way.0.may_join(last.point) { continue }
      if is_open(last.point, to, field.areas) { way.1 = total }
    }
  }

  settled
}

test "passing over groups of corners and walls never changes a route's length" (seed: u64) {
  var rng = random.new(seed)
  field = job_with(thicket(edit rng))
  (router, ways, home) = (Router(field), ways_by_every_corner(field), field.stops[0])
  for _ in 0..20 {
    from = Point { x: 4_000 + rng.below(16_000), y: 4_000 + rng.below(16_000) }
    if field.areas.any(obstacle => obstacle.is_near(from, 200)) { continue }

    var lengths = ways
      .filter(((corner, _)) => corner.may_join(from) and is_open(from, corner.point, field.areas))
      .map(((corner, flown)) => flown + distance(from, corner.point))
    if is_open(from, home, field.areas) { lengths.push(distance(from, home)) }
    for route in [
      router.home_by_corners(from, router.homes[0]),
      router.route_by_corners(from, home),
    ] {
      expect route.map(found => length(found)) == lengths.min()
      if route is some(found) { expect_safe(found, from, home, field.areas) }
    }
  }
}
