// Jobs for the tests, which are written in metres.
import math { tau }
import random { Rng }
import ./floats { rounded }
import ./geometry { Point }
import ./job { Area, Drone, Job, Kind }
import ./planner { Choice }

pub fn at(x: Int, y: Int) -> Point { Point { x: x * 100, y: y * 100 } }

pub fn outline(corners: [(Int, Int)]) -> List<Point> { corners.map(((x, y)) => at(x, y)) }

pub fn rectangle(left: Int, bottom: Int, right: Int, top: Int) -> List<Point> {
  outline([(left, bottom), (right, bottom), (right, top), (left, top)])
}

pub fn tree(x: Int, y: Int, radius: Int) -> Area {
  Area { name: "", kind: :trees, outline: [at(x, y)], radius: radius * 100 }
}

pub fn area(kind: Kind, take corners: List<Point>) -> Area {
  Area { name: "", kind, outline: corners, radius: 0 }
}

pub fn line(kind: Kind, points: [(Int, Int)], radius: Int) -> Area {
  Area { name: "", kind, outline: outline(points), radius: radius * 100, is_line: true }
}

// A field 100 m wide and 200 m long, with its refill point at a corner. The drone spreads 20 g on
// each metre of a pass that's 10 m wide, so its hopper lasts for 1,000 m.
pub fn job_with(take areas: List<Area>) -> Job {
  Job {
    name: "Test",
    boundary: rectangle(0, 0, 100, 200),
    areas,
    stops: [at(0, 0)],
    clearance: 200,
    drone: Drone { width: 1_000, grams_per_hectare: 20_000, hopper_grams: 20_000, range: 300_000 },
  }
}

// It's 56 ha, so a metre is a fifth of a millimetre on the map.
pub fn farm_with(take areas: List<Area>) -> Job {
  Job {
    ..job_with(areas),
    boundary: rectangle(0, 0, 800, 700),
    stops: [at(400, -10)],
    clearance: 500,
    drone: Drone { width: 1_000, grams_per_hectare: 25_000, hopper_grams: 30_000, range: 400_000 },
  }
}

// The plan for a job that has to have one. The passes run north, unless `degrees` says otherwise.
pub fn planned(field: Job, degrees: F64? = 0.0) -> Choice {
  planner.choose(field, degrees) catch _ { panic("there should be a plan") }
}

// A job for a test to generate. Its field is a star, which can't cross itself, and its obstacles
// may overlap each other and the boundary.
pub data Sketch {
  spokes: [Spoke; 7],
  obstacles: [Obstacle?; 5],
  refill: (Place, Place),
  clearance: Reach,
  width: Width,
  hopper_grams: Hopper,
  range: Range,
}

pub data Obstacle {
  kind: Kind,
  x: Place,
  y: Place,
  size: Size,
  corners: CornerCount,
  radius: Reach,
}

pub type Spoke = Int where 2_000 <= it <= 12_000
pub type Place = Int where -12_000 <= it <= 12_000
pub type Reach = Int where 0 <= it <= 900
pub type Width = Int where 400 <= it <= 1_500
pub type Hopper = Int where 500 <= it <= 40_000
pub type Range = Int where 15_000 <= it <= 300_000
pub type CornerCount = Int where 1 <= it <= 5

pub fn Sketch.job(self) -> Job {
  areas = @obstacles.filter_map(entry => {
    obstacle = try entry
    spokes = List.filled(obstacle.corners, 500 + obstacle.size % 3_000)
    Area {
      name: "",
      kind: obstacle.kind,
      outline: star(obstacle.x, obstacle.y, spokes),
      radius: obstacle.radius,
    }
  })

  Job {
    name: "Sketch",
    boundary: star(0, 0, @spokes.map(spoke => Int(spoke))),
    areas,
    stops: [Point { x: @refill.0, y: @refill.1 }],
    clearance: @clearance,
    drone: Drone {
      width: @width,
      grams_per_hectare: 23_456,
      hopper_grams: @hopper_grams,
      range: @range,
    },
  }
}

// A line for a test to generate. It wanders among a few posts, so it often crosses itself, doubles
// back or ends where it began.
pub data Trail { kind: Kind, posts: [(Place, Place); 5], hops: [Hop; 5], radius: TrailRadius }

pub type Hop = Int where 1 <= it <= 4
pub type TrailRadius = Int where 1 <= it <= 900

pub fn Trail.area(self) -> Area {
  // No two posts are in the same place, even if they were drawn so.
  posts = List.filled_by(5, i => Point { x: @posts[i].0 / 5 * 5 + i, y: @posts[i].1 })
  var points: List<Point> = [posts[0]], post = 0
  for hop in @hops {
    post = (post + hop) % posts.size
    points.push(posts[post])
  }

  Area { name: "", kind: @kind, outline: points, radius: @radius, is_line: true }
}

pub fn Sketch.job_with(self, trail: Trail) -> Job {
  var field = @job()
  field.areas.push(trail.area())
  field
}

// More stops for a test to generate. Each is in the field, or up to 360 m from its middle.
pub data MoreStops { first: (Place, Place), others: [(Place, Place, Spread)?; 4] }

pub type Spread = Int where 0 <= it <= 3

// No two stops are in the same place, though they may be a centimetre apart.
pub fn MoreStops.added_to(self, take field: Job) -> Job {
  for (x, y, spread) in [(@first.0, @first.1, 1)] + @others.filter_map(other => other) {
    var stop = Point { x: x * spread, y: y * spread }
    while field.stops.has(stop) { stop.x += 1 }
    field.stops.push(stop)
  }

  field
}

// How far a test moves the stops from the field.
pub type Away = Int where 0 <= it <= 500_000

// An awkward job with up to 12 stops, and often too little range for any one of them.
pub fn awkward_job_with_stops(seed: u64) -> Job {
  var field = awkward_job(seed), rng = random.new(~seed)
  width = field.drone.width
  field.drone.range = max(100, field.drone.range / (1 + rng.below(4)))
  for _ in 0..1 + rng.below(11) {
    stop = Point { x: rng.below(24 * width) - 12 * width, y: rng.below(24 * width) - 12 * width }
    if field.areas.all(area => not area.is_near(stop, field.clearance)) {
      field.stops.push_unique(stop)
    }
  }

  field
}

// A round zone, such as a school's or an airfield's, for a test to generate. It may be far larger
// than a sketch's field, and its rim passes `rim` from the middle of that.
pub data WideZone { radius: WideRadius, degrees: Compass, rim: Place }

pub type WideRadius = Int where 1_000 <= it <= 300_000
pub type Compass = Int where 0 <= it < 360

pub fn WideZone.area(self) -> Area {
  centre = polar(@radius + @rim.abs(), F64(@degrees).to_radians())
  Area { name: "", kind: :no_fly_zone, outline: [centre], radius: @radius }
}

// This is in centimetres.
pub fn polar(distance: Int, angle: F64) -> Point {
  Point { x: rounded(F64(distance) * angle.cos()), y: rounded(F64(distance) * angle.sin()) }
}

// A job that's hard on rounding. Its width is anything from 10 cm to 20 m, and most often small,
// its outlines are jagged, and its hopper often cuts the strips into the shortest passes there are.
pub fn awkward_job(seed: u64) -> Job {
  var rng = random.new(seed)
  width = 10 + rng.below([5, 40, 200, 2_000][rng.below(4)])
  boundary = jagged(edit rng, 0, 0, 3 + rng.below(12), 12 * width)
  var areas = List<Area>()
  for _ in 0..rng.below(5) {
    (x, y) = (rng.below(12 * width) - 6 * width, rng.below(12 * width) - 6 * width)
    corner_count = 1 + rng.below(9)
    areas.push(Area {
      name: "",
      kind: Kind.all[rng.below(Kind.all.size)],
      outline: jagged(edit rng, x, y, corner_count, 3 * width),
      radius: max(rng.below(2) * rng.below(2 * width), 3 - corner_count),
    })
  }

  // The drone spreads a gram on each 10 cm².
  hopper_length = width + rng.below([1, 3, 100][rng.below(3)] * width)
  Job {
    name: "Awkward",
    boundary,
    areas,
    stops: [Point { x: rng.below(20 * width) - 10 * width, y: rng.below(20 * width) - 10 * width }],
    clearance: rng.below(2) * rng.below(width),
    drone: Drone {
      width,
      grams_per_hectare: 10_000_000,
      hopper_grams: (hopper_length * width).ceil_div(10),
      range: (10 + rng.below(100)) * width,
    },
  }
}

fn jagged(edit rng: Rng, x: Int, y: Int, corner_count: Size, size: Int) -> List<Point> {
  star(x, y, List.filled_by(corner_count, _ => size / 5 + rng.below(size - size / 5)))
}

// A field of the usual kind, for a test to generate. It's as wide as some swaths and a strip that's
// too narrow for another, and may taper. Ditches may run right across it, and so divide the strip.
pub data Plot {
  tenths_of_degree: Bearing,
  width: Width,
  swaths: SwathCount,
  strip_percents: (Percent, Percent),  // of the width, at each end
  length: Length,
  ditch_radii: [DitchRadius?; 2],
}

pub type Bearing = Int where 0 <= it < 1_800
pub type SwathCount = Int where 1 <= it <= 3
pub type Percent = Int where 1 <= it <= 98
pub type Length = Int where 10_000 <= it <= 100_000
pub type DitchRadius = Int where 1 <= it <= 300

pub fn Plot.degrees(self) -> F64 { F64(@tenths_of_degree) / 10.0 }

// One flight sows it all. The strip is beside the fence from the third corner to the fourth.
pub fn Plot.job(self) -> Job {
  (near, far) = @strip_percents
  (near_width, far_width) =
    (@width * (100 * @swaths + near) / 100, @width * (100 * @swaths + far) / 100)
  var areas = List<Area>()
  for i, entry in @ditch_radii {
    radius = entry else continue
    ahead = @length * (2 * i + 1) / 5
    ends = [@point(ahead, -@width), @point(ahead, (@swaths + 2) * @width)]
    areas.push(Area { name: "", kind: :pond_to_fly_over, outline: ends, radius })
  }

  Job {
    ..job_with(areas),
    boundary: [@point(0, 0), @point(@length, 0), @point(@length, far_width), @point(0, near_width)],
    drone: Drone { width: @width, grams_per_hectare: 1_000, hopper_grams: 9_000, range: 900_000 },
  }
}

fn Plot.point(self, ahead: Int, right: Int) -> Point {
  (sine, cosine) = (@degrees().to_radians().sin(), @degrees().to_radians().cos())
  Point {
    x: rounded(F64(ahead) * sine + F64(right) * cosine),
    y: rounded(F64(ahead) * cosine - F64(right) * sine),
  }
}

pub fn star(x: Int, y: Int, spokes: [Int]) -> List<Point> {
  List.filled_by(spokes.size, i => {
    angle = tau * F64(i) / F64(spokes.size)
    Point {
      x: x + rounded(F64(spokes[i]) * angle.cos()),
      y: y + rounded(F64(spokes[i]) * angle.sin()),
    }
  })
}
