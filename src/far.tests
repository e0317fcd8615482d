import ./geometry { Point }
import ./samples { area, at, job_with, line, rectangle, tree }
import ./seed_model

// The field is 100 m wide and 200 m long.
fn is_found(shape: Area, refill: Point = at(0, 0)) -> Bool {
  not areas(Job { ..job_with([shape]), stops: [refill] }).is_empty()
}

fn a_centimetre_east(shape: Area) -> Area {
  Area { ..shape, outline: shape.outline.map(point => Point { ..point, x: point.x + 1 }) }
}

test "an area is far from just over 100 m, with its radius but not its clearance" {
  shape = each(
    tree(210, 100, 10),
    tree(166, 288, 10),  // off a corner
    area(:pond_to_fly_over, rectangle(200, -900, 300, 900)),
    line(:no_fly_zone, [(900, 900), (205, 900), (205, -900)], 5),
  )
  expect not is_found(shape) and is_found(a_centimetre_east(shape))
}

test "an area beside the refill point isn't far, but one on the way there may be" {
  refill = at(-1_000, 0)
  expect not is_found(tree(-890, 0, 10), refill)
  expect is_found(a_centimetre_east(tree(-890, 0, 10)), refill)
}

test "an area beside any of several stops isn't far" {
  stops: List<Point> = [at(0, 0), at(-9_000, 0), at(0, 200)]
  (near, beyond) = (tree(-8_890, 0, 10), a_centimetre_east(tree(-8_890, 0, 10)))
  expect areas(Job { ..job_with([near, beyond]), stops }) == [beyond]
}

test "an area that's deep inside the field, or surrounds it, isn't far" {
  wide = Job { ..job_with([tree(500, 500, 5)]), boundary: rectangle(0, 0, 1_000, 1_000) }
  expect areas(wide) == []
  expect not is_found(area(:pond_to_fly_over, rectangle(-900, -900, 900, 900)), at(2_000, 0))
  expect not is_found(tree(500, 500, 900), at(2_000, 0))
}

test "a line is only as near as its spans, and encloses nothing" {
  bend = line(:trees, [(-500, -500), (-500, 500), (500, 500)], 5)
  expect is_found(bend) and not is_found(Area { ..bend, is_line: false })
  expect is_found(line(:trees, [(-900, -500), (0, 900), (900, -500), (-900, -500)], 5))
}

// Two shapes either cross, or are nearest at a corner of one of them. This leaves out the radius.
fn gap_between(shape: Area, field: Job) -> F64 {
  (bare, land) = (Area { ..shape, radius: 0 }, area(:trees, field.boundary))
  if seed_model.edges_of(bare)
      .any(a => seed_model.edges_of(land).any(b => seed_model.cross(a, b))) {
    return 0.0
  }

  gaps = bare.outline.map(p => seed_model.distance_to_area(land, F64(p.x), F64(p.y)))
    + (field.boundary + field.stops).map(p => seed_model.distance_to_area(bare, F64(p.x), F64(p.y)))
  gaps.min_by(gap => gap) else panic("there are corners")
}

type Spoke = Int where 100 <= it <= 60_000
type Spokes = List<Spoke> where 1 <= it.size <= 7
type Place = Int where -80_000 <= it <= 80_000

// The radius is then set to a centimetre on either side of the limit.
test "an area is far just if a plain measurement says so" (
  fence: [Spoke; 5],
  spokes: Spokes,
  middle: (Place, Place),
  refill: (Place, Place),
  more_stops: [(Place, Place)?; 2],
  is_line: Bool,
) {
  corners = samples.star(middle.0, middle.1, spokes.map(spoke => Int(spoke)))
  shape = Area { ..area(:trees, corners), is_line: is_line and spokes.size > 1 }
  field = Job {
    ..job_with([shape]),
    boundary: samples.star(0, 0, fence.map(spoke => Int(spoke))),
    stops: ([refill] + more_stops.filter_map(stop => stop)).map(((x, y)) => Point { x, y }),
  }

  // The last term keeps a float's error from adding a centimetre to a whole distance.
  spare = (gap_between(shape, field) - 10_000.0 - 1e-9).ceil().to_int() else panic("it's finite")
  if spare <= 0 {
    expect areas(field) == []
  } else {
    (near, beyond) = (Area { ..shape, radius: spare }, Area { ..shape, radius: spare - 1 })
    expect areas(Job { ..field, areas: [near, beyond, shape] }) == [beyond, shape]
  }
}
