// Short routes that stay out of what's off limits. A route is a list of straight paths.
import parallel
import ./airspace { Airspace, Corner }
import ./geometry { Point, Segment, distance }
import ./job { Job }

pub type Route = List<Segment>

// A search reached `corner`, or its goal if that's none, by flying `length` from its start. It came
// straight from `previous`, or from the start. No route that goes on from here is shorter than
// `bound`.
data Step { corner: Size?, previous: Size?, length: Int, bound: Int }

// A stop, and the best way from there to each corner that can be reached.
data Home { point: Point, ways: Map<Size, Step> }

pub type Router {
  airspace: Airspace,
  all_corners: List<Corner>,
  corners: List<Corner>,   // those that aren't blocked
  homes: List<Home> = [],  // one for each stop
}

// Every stop has to be clear of everything that's off limits.
pub fn Router.new(job: Job) -> Router {
  space = Airspace(job)

  // A wide zone has thousands of corners, and those that are far beyond any flight only slow a
  // search.
  all_corners = space.corners()
    .filter(corner => job.stops.any(stop => distance(corner.point, stop) <= job.drone.range))
  corners = all_corners.filter(corner => not space.blocks(corner))
  var router = Router { airspace: space, all_corners, corners }
  for stop in job.stops { router.corners.append(router.exits(stop)) }
  router.homes =
    parallel.map(job.stops, point => Home { point, ways: router.search(point, none).0 })
  router
}

// Returns none if the point is walled in from this stop, or the only way goes far beyond the range.
pub fn Router.route_home(self, from: Point, stop: Size) -> Route? {
  home = @homes[stop]
  if @airspace.is_clear(Segment { from, to: home.point }) { return join([from, home.point]) }
  shortest(@doors(from).filter_map(door => join([from, door]) + try @home_by_corners(door, home)))
}

// Returns none if there's no way.
pub fn Router.route(self, from: Point, to: Point) -> Route? {
  if @airspace.is_clear(Segment { from, to }) { return join([from, to]) }
  entries = @doors(to)
  shortest(@doors(from).flat_map(door => entries.filter_map(entry => {
    between = try @route_by_corners(door, entry)
    join([from, door]) + between + join([entry, to])
  })))
}

// Where a route by the corners may begin or end, to serve this point.
fn Router.doors(self, point: Point) -> List<Point> {
  var doors: List<Point> = [point]
  for exit in @exits(point) { doors.push(exit.point) }
  doors
}

// The ways out for a point that can't see its own corner, as in the notch between two trees.
fn Router.exits(self, from: Point) -> List<Corner> {
  for corner in @all_corners {
    exits = corner.exits(from) else continue
    if @airspace.is_clear(Segment { from, to: corner.point }) { continue }
    clear = exits.filter(exit => @airspace.is_clear(Segment { from, to: exit.point }))
    if not clear.is_empty() { return clear }
  }

  []
}

fn shortest(choices: [Route]) -> Route? { copy try choices.min_by(route => length(route)) }

fn Router.home_by_corners(self, from: Point, home: Home) -> Route? {
  if @airspace.is_clear(Segment { from, to: home.point }) { return join([from, home.point]) }

  var choices = List<(Int, Size)>()
  for corner, step in home.ways {
    if not @corners[corner].may_join(from) { continue }
    choices.push((step.length + distance(from, @corners[corner].point), corner))
  }

  var queue = Heap.of(choices, (a, b) => a < b)
  while queue.pop((a, b) => a < b) is some((_, corner)) {
    if @airspace.is_clear(Segment { from, to: @corners[corner].point }) {
      return join(@trace_back(from, corner, home.ways, home.point))
    }
  }

  none
}

fn Router.route_by_corners(self, from: Point, to: Point) -> Route? {
  if @airspace.is_clear(Segment { from, to }) { return join([from, to]) }
  (reached, arrival) = @search(to, from)
  join(@trace_back(from, (try arrival).previous, reached, to))
}

pub fn length(route: Route) -> Int { route.sum(path => path.length()) }

pub fn reversed(route: Route) -> Route { route.reversed().map(path => path.reversed()) }

// An A* search over the corners, which returns the steps to those that it reached, and to the goal.
// With no goal it reaches all that it can. Testing a path is the slow part, so that waits until the
// path is the best one left.
fn Router.search(self, start: Point, goal: Point?) -> (Map<Size, Step>, Step?) {
  var reached = Map<Size, Step>(), queue = Heap<Step>()
  @queue_steps(edit queue, start, none, 0, goal, reached)
  while queue.pop((a, b) => a.bound < b.bound) is some(step) {
    from = if step.previous is some(previous) { @corners[previous].point } else { start }
    corner = step.corner else {
      if goal is some(to) and @airspace.is_clear(Segment { from, to }) { return (reached, step) }
      continue
    }

    to = @corners[corner].point
    if reached.has(corner) or not @airspace.is_clear(Segment { from, to }) { continue }
    reached[corner] = step
    @queue_steps(edit queue, to, corner, step.length, goal, reached)
  }

  (reached, none)
}

// Queues each step that could follow an arrival at `here`, which is the corner `previous` or the
// start.
fn Router.queue_steps(
  self,
  edit queue: Heap<Step>,
  here: Point,
  previous: Size?,
  flown: Int,
  goal: Point?,
  reached: Map<Size, Step>,
) {
  if goal is some(to) and @may_leave(previous, to) {
    total = flown + distance(here, to)
    queue.push(
      Step { corner: none, previous, length: total, bound: total },
      (a, b) => a.bound < b.bound,
    )
  }

  for i, corner in @corners {
    if not corner.may_join(here) or not @may_leave(previous, corner.point) or reached.has(i) {
      continue
    }

    total = flown + distance(here, corner.point)
    left = if goal is some(to) { distance(corner.point, to) } else { 0 }
    queue.push(
      Step { corner: i, previous, length: total, bound: total + left },
      (a, b) => a.bound < b.bound,
    )
  }
}

fn Router.may_leave(self, corner: Size?, to: Point) -> Bool {
  @corners[corner else return true].may_join(to)
}

// The points from `end`, by way of the corner `last`, back to where a search started.
fn Router.trace_back(
  self,
  end: Point,
  last: Size?,
  reached: Map<Size, Step>,
  start: Point,
) -> List<Point> {
  var points: List<Point> = [end], next = last
  while next is some(corner) {
    points.push(@corners[corner].point)
    next = reached[corner].previous
  }

  points + [start]
}

fn join(points: [Point]) -> Route {
  List
    .filled_by(points.size - 1, i => Segment { from: points[i], to: points[i + 1] })
    .filter(path => path.from != path.to)
}
