// What there is to plan: a field, what's in the way, and the drone. Lengths are in centimetres.
import ./geometry { Point, Segment }

// The ranges are far beyond any drone's, and keep the arithmetic exact.
pub type Margin = Int where 0 <= it <= 1_000_000
pub type Width = Int where 10 <= it <= 100_000
pub type Rate = Int where 1 <= it <= 100_000_000
pub type Hopper = Int where 1 <= it <= 100_000_000
pub type LoadStep = Int where 1 <= it <= 50_000
pub type Range = Int where 100 <= it <= 100_000_000

pub type Outline = List<Point> where it.size > 0

// The refill points, in the order that the truck visits them. A stop is known by its index here.
pub type Stops = List<Point> where it.size > 0

pub table Kind     | is_off_limits: Bool {
  pond             | true
  pond_to_fly_over | false
  trees            | true
  no_fly_zone      | true
}

// Ground that gets no seed: all that's inside the outline, or within `radius` of it. So one point
// makes a circle, and two make a corridor, such as a power line's.
pub data Area {
  name: Text,
  kind: Kind,
  outline: Outline,
  radius: Margin,
  is_line: Bool = false,  // the outline is left open, and has no inside
  place: Text = "",       // where it is in the field's file, such as trees[2]
} where not is_line or outline.size >= 2

pub data Drone {
  width: Width,
  grams_per_hectare: Rate,
  hopper_grams: Hopper,
  range: Range,
  load_step_grams: LoadStep = 1,  // its loads are weighed out in whole steps
}

pub data Job {
  name: Text,
  boundary: Outline,
  areas: List<Area>,
  stops: Stops,
  clearance: Margin,  // how far every path stays from what's off limits
  drone: Drone,
  least_load_grams: Size = 0,  // a flight that would carry less is dropped
}

pub fn stop_name(stop: Size) -> Text { "R{stop + 1}" }

// Only then are the stops named. A single one is just "the refill point".
pub fn Job.has_several_stops(self) -> Bool { @stops.size > 1 }

pub const cm2_per_hectare = 100_000_000

// The load for passes of this total length. It's their seed, rounded up to a whole number of steps
// so that the hopper doesn't run dry.
pub fn Drone.grams_for(self, sown: Size) -> Int {
  spec exact = sown * @width * @grams_per_hectare
  claim result % @load_step_grams == 0
  claim (result - @load_step_grams) * cm2_per_hectare < exact <= result * cm2_per_hectare

  grams = sown.mul_div(@width * @grams_per_hectare, cm2_per_hectare, :ceiling)
    else panic("no field takes that much seed")
  grams.round_up(@load_step_grams)
}

// The greatest length that one hopper sows. Only the whole steps that fit in it count, or a load
// could overfill it once it's rounded up.
pub fn Drone.hopper_length(self) -> Size {
  @length_sown_by(@hopper_grams - @hopper_grams % @load_step_grams)
}

pub fn Drone.length_sown_by(self, grams: Size) -> Size {
  grams * cm2_per_hectare / (@width * @grams_per_hectare)
}

// Whether one flight can be `flown` long, and sow for `sown` of that.
pub fn Drone.can_fly(self, sown: Int, flown: Int) -> Bool {
  sown <= @hopper_length() and flown <= @range
}

// A corridor for each of a line's spans. Any other area is its own only part.
pub fn Area.parts(self) -> List<Area> {
  if not @is_line { return [self] }
  List.filled_by(@outline.size - 1, i => @span(i))
}

fn Area.span(self, i: Size) -> Area {
  require i < @outline.size - 1

  Area { name: "", kind: @kind, outline: [@outline[i], @outline[i + 1]], radius: @radius }
}

// The same ground as the areas, in closed outlines.
pub fn Job.obstacles(self) -> List<Area> { @areas.flat_map(area => area.parts()) }

pub spec fn Area.has_inside(self, point: Point) -> Bool {
  not @is_line and geometry.is_inside(@outline, point)
}

pub fn Area.encloses(self, point: Point) -> Bool {
  claim result == @has_inside(point)

  not @is_line and geometry.encloses(@outline, point)
}

// Every point of the path is more than `clearance` beyond the area's radius, from all of its
// outline.
pub spec fn Area.is_apart_from(self, path: Segment, clearance: Int) -> Bool {
  sides = if @is_line { @outline.size - 1 } else { @outline.size }
  every i in 0..sides {
    geometry.are_apart(path, geometry.side_at(@outline, i), @radius + clearance)
  }
}

// A path that starts outside the area, and keeps apart from its outline, stays outside.
pub fn Area.keeps_apart(self, path: Segment, clearance: Margin) -> Bool {
  claim if result { @is_apart_from(path, clearance) }

  for i, from in @outline {
    if @is_line and i == @outline.size - 1 { break }
    side = Segment { from, to: @outline[(i + 1) % @outline.size] }
    if not geometry.keeps_apart(path, side, @radius + clearance) { return false }
  }

  true
}

// A line rules out just the paths and the points that its spans would, as separate areas.
pub proof fn line_is_its_spans(line: Area, path: Segment, clearance: Int) {
  require line.is_line
  claim not line.has_inside(path.from)
  claim line.is_apart_from(path, clearance) == every i in 0..line.outline.size - 1 {
    line.span(i).is_apart_from(path, clearance) and not line.span(i).has_inside(path.from)
  }

  gap = line.radius + clearance
  prove every i in 0..line.outline.size - 1 {
    geometry.are_apart(path, geometry.side_at(line.outline, i), gap)
      == (line.span(i).is_apart_from(path, clearance) and not line.span(i).has_inside(path.from))
  } by {
    geometry.corridor_has_one_side(line.span(i).outline, path, gap)
  }
}

// Whether the point is in the area, or within `clearance` of it.
pub fn Area.is_near(self, point: Point, clearance: Margin) -> Bool {
  @encloses(point) or not @keeps_apart(Segment { from: point, to: point }, clearance)
}

// The point is in the field, and is neither inside any area nor within its radius.
pub spec fn Job.may_be_sown(self, point: Point) -> Bool {
  geometry.is_inside(@boundary, point) and every area in @areas {
    not area.has_inside(point) and area.is_apart_from(Segment { from: point, to: point }, 0)
  }
}

test "a hectare takes the rate, and a part of a gram counts as one" {
  drone = Drone { width: 500, grams_per_hectare: 25_000, hopper_grams: 25_000, range: 100 }
  expect drone.grams_for(200_000) == 25_000
  expect drone.grams_for(1) == 1
  expect drone.hopper_length() == 200_000
}

test "a part of a step counts as one in a load, and as none in the hopper" {
  drone = Drone {
    width: 500,
    grams_per_hectare: 25_000,
    hopper_grams: 25_499,
    range: 100,
    load_step_grams: 500,
  }

  expect drone.grams_for(200_000) == 25_000
  expect drone.grams_for(200_001) == 25_500
  expect drone.hopper_length() == 200_000
}

test "a hopper's length is the most that it sows" (drone: Drone) {
  expect drone.grams_for(drone.hopper_length()) <= drone.hopper_grams
  expect drone.grams_for(drone.hopper_length() + 1) > drone.hopper_grams
}
