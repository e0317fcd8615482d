// Divides the strips between the stops, so that a tour can finish the ground around one stop before
// it moves on. This only shapes the tour: a flight may still sow any ground that it can reach.
import ./floats { rounded_down }
import ./geometry { Point, Segment }
import ./ground { Frame, Heading, Spot }
import ./job { Job }
import ./routes { Router }
import ./spans { Span }
import ./strips { Strip }
import ./trips { Trips }

// A strip as a row of `count` equal cells. They're no shorter than they're wide, unless the strip
// is, and it's only cut between them, so no part is too short to fly.
data Cells { strip: Strip, frame: Frame, across: F64, count: Int }

// For each stop, the parts of the strips that have their shortest route to it, in the strips'
// order.
pub fn by_stop(all: [Strip], heading: Heading, job: Job, router: Router) -> List<List<Strip>> {
  var shares = List.filled(job.stops.size, List<Strip>()), trips = Trips(job, router)
  for strip in all {
    cells = Cells(strip, Frame(heading), F64(job.drone.width))
    var first = 0
    while first < cells.count {
      stop = nearest_stop(cells.middle(first), edit trips)
      end = end_of_run(first, cells.count, i => nearest_stop(cells.middle(i), edit trips) == stop)
      shares[stop].push(cells.part(first, end))
      first = end
    }
  }

  shares
}

// Ground that's walled in from every stop goes to the first.
fn nearest_stop(point: Point, edit trips: Trips) -> Size { trips.nearest(point)?.stop else 0 }

// Where the cells that are like `first` end. On open ground a stop has just one run of a strip, so
// this takes all that's between two like cells to be alike too.
fn end_of_run(first: Int, count: Int, is_alike: fn(Int) -> Bool) -> Int {
  if is_alike(count - 1) { return count }

  var alike = first, unlike = count - 1
  while unlike - alike > 1 {
    middle = (alike + unlike) / 2
    if is_alike(middle) { alike = middle } else { unlike = middle }
  }

  unlike
}

fn Cells.new(strip: Strip, frame: Frame, width: F64) -> Cells {
  count = max(rounded_down(strip.span.length() / width), 1)
  Cells { strip, frame, across: (F64(strip.swath) + 0.5) * width, count }
}

fn Cells.middle(self, i: Int) -> Point { @strip.path.point_at(2 * i + 1, 2 * @count) }

// The cells `first..end`. A new end is rounded just once, as the strip's own ends were.
fn Cells.part(self, first: Int, end: Int) -> Strip {
  span = Span { from: @along(first), to: @along(end) }
  path = Segment {
    from: if first == 0 { @strip.path.from } else { @point(span.from) },
    to: if end == @count { @strip.path.to } else { @point(span.to) },
  }

  Strip { swath: @strip.swath, span, path }
}

fn Cells.along(self, i: Int) -> F64 {
  @strip.span.from + @strip.span.length() * F64(i) / F64(@count)
}

fn Cells.point(self, along: F64) -> Point { @frame.point(Spot { along, across: @across }) }
