// Reads a job from its JSON file, which is in metres and kilograms. README.md describes the format.
import json { Json }
import ./floats { rounded }
import ./geometry { Point }
import ./job { Area, Drone, Job, Kind, Outline, Stops }

// What's wrong with a file, in words for the person who wrote it.
pub data Invalid { message: Text }

type Metres = Decimal(2)
type Kilograms = Decimal(3)
type Margin = Metres where 0 <= it <= 10_000
type Width = Metres where 0.1 <= it <= 1_000
type Range = Metres where 1 <= it <= 1_000_000
type Weight = Kilograms where 0.001 <= it <= 100_000
type LoadStep = Kilograms where 0.001 <= it <= 50

// A survey may give any number of decimals, so these are floats, and are rounded to centimetres.
type Ordinate = F64 where -10_000_000.0 <= it <= 10_000_000.0, "must be within 10000000 m of zero"
type Position = (Ordinate, Ordinate)
type Positions = List<Position> where it.size > 0, "needs at least one point"

const most_stops = 12

data JobEntry {
  name: Text = "",
  boundary: Positions,
  refill: Position?,
  refills: List<Position>?,
  ponds: List<AreaEntry> = [],
  trees: List<AreaEntry> = [],
  off_limits: List<AreaEntry> = [],
  clearance_m: Margin = 5,
  spread_width_m: Width,
  seed_rate_kg_per_ha: Weight,
  hopper_kg: Weight,
  range_m: Range,
  least_load_kg: Kilograms = 0,
  load_step_kg: LoadStep = 0.001,
}

JobEntry is Json { null_is_none = false }

data AreaEntry {
  name: Text = "",
  points: Positions,
  radius_m: Margin = 0,
  line: Bool = false,
  may_fly_over: Bool = false,
}

// An unknown name is refused, since a misspelled `off_limits` would otherwise be flown over.
pub fn parse(source: [u8]) -> Job {
  entry = json.decode_strict<JobEntry>(source) catch e { fail Invalid { message: "{e}" } }
  boundary = read_outline(entry.boundary, "boundary")
  if boundary.size < 3 {
    fail Invalid { message: "boundary needs at least three corners" }
  }

  if not (0 <= entry.least_load_kg <= entry.hopper_kg) {
    fail Invalid { message: "least_load_kg must be from 0 up to hopper_kg" }
  }

  Job {
    name: entry.name,
    boundary,
    areas: read_areas(entry.ponds, :pond, "ponds")
      + read_areas(entry.trees, :trees, "trees")
      + read_areas(entry.off_limits, :no_fly_zone, "off_limits"),
    stops: read_stops(entry),
    clearance: entry.clearance_m.units,
    drone: Drone {
      width: entry.spread_width_m.units,
      grams_per_hectare: entry.seed_rate_kg_per_ha.units,
      hopper_grams: entry.hopper_kg.units,
      range: entry.range_m.units,
      load_step_grams: entry.load_step_kg.units,
    },
    least_load_grams: entry.least_load_kg.units,
  }
}

fn read_stops(entry: JobEntry) -> Stops {
  positions = match (entry.refill, entry.refills) {
    (some(only), none) => return [read_point(only)]
    (none, some(several)) => several
    else => fail Invalid { message: "give either refill or refills, and not both" }
  }

  if not (1 <= positions.size <= most_stops) {
    fail Invalid { message: "refills needs from 1 to {most_stops} stops" }
  }

  stops = positions.map(position => read_point(position))
  for i, stop in stops {
    if stops[..i].has(stop) {
      fail Invalid { message: "refills[{i}] repeats an earlier stop" }
    }
  }

  stops
}

fn read_areas(entries: [AreaEntry], kind: Kind, list_name: Str) -> List<Area> {
  var areas = List<Area>()
  for i, entry in entries {
    place = "{list_name}[{i}]"
    outline = if entry.line { read_line(entry, place) } else { read_outline(entry.points, place) }
    if outline.size < 3 and entry.radius_m == 0 {
      fail Invalid { message: "{place} needs a radius_m, or at least three corners" }
    }

    if entry.may_fly_over and kind != :pond {
      fail Invalid { message: "{place} has may_fly_over, which is only for ponds" }
    }

    areas.push(Area {
      name: entry.name,
      kind: if entry.may_fly_over { :pond_to_fly_over } else { kind },
      outline,
      radius: entry.radius_m.units,
      is_line: entry.line,
      place,
    })
  }

  areas
}

// Drops repeated corners, such as a last one that closes the outline. An outline that crosses
// itself is refused, because it isn't clear what's inside it.
fn read_outline(positions: Positions, place: Str) -> Outline {
  var corners = positions.map(position => read_point(position))
  corners.dedup()
  if corners.size > 1 and corners[0] == corners[corners.size - 1] {
    corners.truncate(corners.size - 1)
  }

  sides = geometry.sides_of(corners)
  for i in 2..sides.size {
    first_apart = if i == sides.size - 1 { 1 } else { 0 }  // The last side meets the first.
    if sides[first_apart..i - 1].any(side => not geometry.keeps_apart(side, sides[i], 0)) {
      fail Invalid {
        message: "{place} crosses or touches itself, so check the order of its corners",
      }
    }
  }

  corners
}

// A line keeps a last point that's the same as its first, since that ends its last span.
fn read_line(entry: AreaEntry, place: Str) -> Outline {
  var points = entry.points.map(position => read_point(position))
  points.dedup()
  if points.size < 2 or entry.radius_m == 0 {
    fail Invalid {
      message: "{place} is a line, so it needs two different points and a radius_m above 0",
    }
  }

  points
}

fn read_point(position: Position) -> Point {
  Point { x: centimetres(position.0), y: centimetres(position.1) }
}

fn centimetres(metres: Ordinate) -> Int { rounded(metres * 100.0) }
