// Jobs for the tests, which are written in metres.
import ./geometry { Point }
import ./job { Area, Drone, Job, Kind }

pub fn at(x: Int, y: Int) -> Point { Point { x: x * 100, y: y * 100 } }

pub fn outline(corners: [(Int, Int)]) -> List<Point> { corners.map(((x, y)) => at(x, y)) }

pub fn rectangle(left: Int, bottom: Int, right: Int, top: Int) -> List<Point> {
  outline([(left, bottom), (right, bottom), (right, top), (left, top)])
}

pub fn tree(x: Int, y: Int, radius: Int) -> Area {
  Area { name: "", kind: :trees, outline: [at(x, y)], radius: radius * 100 }
}

pub fn area(kind: Kind, take corners: List<Point>) -> Area {
  Area { name: "", kind, outline: corners, radius: 0 }
}

// A field 100 m wide and 200 m long, with its refill point at a corner. The drone spreads 20 g on
// each metre of a pass that's 10 m wide, so its hopper lasts for 1,000 m.
pub fn job_with(take areas: List<Area>) -> Job {
  Job {
    name: "Test",
    boundary: rectangle(0, 0, 100, 200),
    areas,
    refill: at(0, 0),
    clearance: 200,
    drone: Drone { width: 1_000, grams_per_hectare: 20_000, hopper_grams: 20_000, range: 300_000 },
  }
}
