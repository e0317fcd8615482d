// Short routes that stay out of what's off limits. A route is a list of straight paths.
import parallel
import ./airspace { Airspace, Corner }
import ./floats { rounded }
import ./geometry { Point, Segment, distance }
import ./job { Job }
import ./search { Corners, Ways }

pub type Route = List<Segment>

// A stop, and the best way from there to each corner that can be reached.
data Home { point: Point, ways: Ways }

pub type Router {
  airspace: Airspace,
  all_corners: Corners,
  corners: Corners,   // those that aren't blocked
  homes: List<Home>,  // one for each stop
}

// Every stop has to be clear of everything that's off limits.
pub fn Router.new(job: Job) -> Router {
  space = Airspace(job)

  // A wide zone has thousands of corners, and those that are far beyond any flight only slow a
  // search.
  in_range = space.corners()
    .filter(corner => job.stops.any(stop => distance(corner.point, stop) <= job.drone.range))
  all_corners = Corners(in_range)
  corners = Corners(
    in_range.filter(corner => not space.blocks(corner))
      + job.stops.flat_map(stop => exits_from(stop, all_corners, space))
  )
  homes =
    parallel.map(job.stops, point => Home { point, ways: search.ways_from(space, corners, point) })
  Router { airspace: space, all_corners, corners, homes }
}

// Returns none if the point is walled in from this stop, or the only way goes far beyond the range.
pub fn Router.route_home(self, from: Point, stop: Size) -> Route? {
  home = @homes[stop]
  if @airspace.is_clear(Segment { from, to: home.point }) { return join([from, home.point]) }
  shortest(@doors(from).filter_map(door => join([from, door]) + try @home_by_corners(door, home)))
}

// Returns none if there's no way.
pub fn Router.route(self, from: Point, to: Point) -> Route? {
  if @airspace.is_clear(Segment { from, to }) { return join([from, to]) }
  entries = @doors(to)
  shortest(@doors(from).flat_map(door => entries.filter_map(entry => {
    between = try @route_by_corners(door, entry)
    join([from, door]) + between + join([entry, to])
  })))
}

// Where a route by the corners may begin or end, to serve this point.
fn Router.doors(self, point: Point) -> List<Point> {
  var doors: List<Point> = [point]
  for exit in exits_from(point, @all_corners, @airspace) { doors.push(exit.point) }
  doors
}

// The ways out for a point that can't see its own corner, as in the notch between two trees.
fn exits_from(from: Point, all_corners: Corners, space: Airspace) -> List<Corner> {
  for corner in all_corners.near(from, rounded(airspace.longest_side)) {
    exits = corner.exits(from) else continue
    if space.is_clear(Segment { from, to: corner.point }) { continue }
    clear = exits.filter(exit => space.is_clear(Segment { from, to: exit.point }))
    if not clear.is_empty() { return clear }
  }

  []
}

fn shortest(choices: [Route]) -> Route? { copy try choices.min_by(route => length(route)) }

fn Router.home_by_corners(self, from: Point, home: Home) -> Route? {
  if @airspace.is_clear(Segment { from, to: home.point }) { return join([from, home.point]) }
  join(try search.way_back(@airspace, @corners, from, home.point, home.ways))
}

fn Router.route_by_corners(self, from: Point, to: Point) -> Route? {
  if @airspace.is_clear(Segment { from, to }) { return join([from, to]) }
  join(try search.way_between(@airspace, @corners, from, to))
}

pub fn length(route: Route) -> Int { route.sum(path => path.length()) }

pub fn reversed(route: Route) -> Route { route.reversed().map(path => path.reversed()) }

fn join(points: [Point]) -> Route {
  List
    .filled_by(points.size - 1, i => Segment { from: points[i], to: points[i + 1] })
    .filter(path => path.from != path.to)
}
