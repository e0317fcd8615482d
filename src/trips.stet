// Finds the stop that suits a flight best. Among obstacles a route is slow to measure, so that's
// only done for the stops that could be the best, and only once.
import ./geometry { Point, distance }
import ./job { Job }
import ./routes { Router }

// The lengths of the routes out from a stop to one point, and back to it from another.
pub data Trip { stop: Size, out: Int, back: Int }

pub fn Trip.length(self) -> Int { @out + @back }

// The stop that a point has the shortest route to, and the length of that route.
pub data NearestStop { stop: Size, length: Int }

pub type Trips { job: read Job, router: read Router, measured: Map<(Point, Size), Int?> }

pub fn Trips.new(job: Job, router: Router) -> Trips { Trips { job, router, measured: Map() } }

// Returns none if every stop is walled off from one of the points.
pub fn Trips.shortest(edit self, first: Point, last: Point) -> Trip? {
  straight = @job.stops.map(stop => distance(stop, first) + distance(last, stop))
  var best: Trip? = none
  for stop in List.filled_by(straight.size, i => Size(i)).sorted_by(i => straight[i]) {
    least = best?.length() else Int.max_value()
    if straight[stop] >= least { break }
    out = @way_home(first, stop) else continue
    back = @way_home(last, stop) else continue
    if out + back < least { best = Trip { stop, out, back } }
  }

  best
}

// Returns none if the point is walled in from every stop.
pub fn Trips.nearest(edit self, point: Point) -> NearestStop? {
  @shortest(point, point).map(trip => NearestStop { stop: trip.stop, length: trip.out })
}

// The length of the point's route to the stop, or none if it's walled in from there. For a point
// that's plainly too far for any flight, it's just the straight distance.
pub fn Trips.way_home(edit self, point: Point, stop: Size) -> Int? {
  straight = distance(point, @job.stops[stop])

  // `straight` is rounded up, so twice it may be nearly 2 cm more than the true way out and back.
  // The 1 allows for that, and passes over only a point that's truly out of range.
  if 2 * straight > @job.drone.range + 1 { return straight }
  if @measured.get((point, stop)) is some(known) { return known }

  length = @router.route_home(point, stop).map(route => routes.length(route))
  @measured[(point, stop)] = length
  length
}
