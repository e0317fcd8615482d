import ./samples { MoreStops, Sketch, area, at, job_with, rectangle }

const north = Heading { degrees: 0.0, anchor: at(0, 0) }

fn shares_of(field: Job, heading: Heading) -> List<List<Strip>> {
  by_stop(strips.lay(field, heading), heading, field, Router(field))
}

// The metres of strip in each share.
fn lengths(field: Job) -> List<Int> {
  shares_of(field, north).map(share => share.sum(strip => strip.path.length()) / 100)
}

test "strips are cut halfway between two stops, and a far stop gets none" {
  field = Job { ..job_with([]), stops: [at(50, 0), at(9_000, 0), at(50, 60), at(50, 200)] }
  expect lengths(field) == [300, 0, 1_000, 700]
}

test "ground goes to the stop with the shortest route, which may not be the nearest" {
  field = Job {
    ..job_with([area(:no_fly_zone, rectangle(-900, 30, 900, 40))]),
    stops: [at(50, 0), at(50, 200)],
  }

  expect lengths(field) == [279, 1_579]
}

test "the parts of a strip meet end to end, and none is shorter than it's wide" (
  sketch: Sketch,
  more: MoreStops,
  degrees: u8,
) {
  field = more.added_to(Job { ..sketch.job(), areas: [] })
  heading = Heading { ..north, degrees: F64(degrees) }
  var parts = shares_of(field, heading).join([]).sorted_by(part => (part.swath, part.span.from))
  parts.reverse()
  for strip in strips.lay(field, heading) {
    var position = strip.path.from
    while position != strip.path.to {
      part = parts.pop() else panic("a part is missing")
      expect part.path.from == position
      expect part.span.length() >= F64(field.drone.width) - strips.overhang
      position = part.path.to
    }
  }

  expect parts.is_empty()
}
