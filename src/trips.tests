import ./samples { MoreStops, Place, Sketch, at, job_with, tree }

test "a stop that's far beyond the nearest isn't measured" {
  field = Job { ..job_with([tree(50, 50, 5)]), stops: [at(900, 0), at(0, 0), at(0, 900)] }
  router = Router(field)
  var trips = Trips(field, router)
  expect trips.shortest(at(30, 40), at(0, 70)) == Trip { stop: 1, out: 5_000, back: 7_000 }
  expect trips.measured.size == 2
}

test "the trip is as short as if every stop had been measured" (
  sketch: Sketch,
  more: MoreStops,
  ends: [(Place, Place); 2],
) {
  field = more.added_to(sketch.job())
  [first, last] = ends.map(((x, y)) => Point { x, y }) else panic("there are two")
  if (field.stops + [first, last]).any(
    point => field.areas.any(area => area.is_near(point, field.clearance))
  ) {
    return
  }

  router = Router(field)
  var lazy = Trips(field, router), eager = Trips(field, router), lengths = List<Int>()
  for stop in 0..field.stops.size {
    out = eager.way_home(first, stop) else continue
    lengths.push(out + (eager.way_home(last, stop) else continue))
  }

  expect lazy.shortest(first, last)?.length() == lengths.min()
}
