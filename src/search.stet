// Finds the shortest way by the corners of what's off limits. It takes the corners a group at a
// time, and passes over any group that's out of the way, hidden or already reached.
import ./airspace { Airspace, Corner, Lookout }
import ./boxes { Bounds, BoxTree }
import ./geometry { Point, distance }

pub type Corners { pub readonly list: List<Corner>, tree: BoxTree }

const corners_in_group = 64

pub fn Corners.new(take list: List<Corner>) -> Corners {
  Corners { tree: BoxTree(list.map(corner => Bounds.around(corner.point)), corners_in_group), list }
}

// All that are within `reach` of the point, and some that are farther, in the list's order.
pub fn Corners.near(self, point: Point, reach: Int) -> List<Corner> {
  @tree.near(point, reach).sorted().map(i => @list[i])
}

// A search reached a corner, or its goal, by flying `length` from its start. It came straight from
// the corner `previous`, or from the start.
pub data Step { previous: Size?, length: Int }

// The last step of the best way to each corner that a search has reached.
pub type Ways = Map<Size, Step>

// A place to go on from, which is `flown` from the start. It's a corner, or else the start itself.
data Origin { lookout: Lookout, corner: Size?, flown: Int }

// A clear step to take, or a group of corners to try from an origin.
type Task = finish(Step) | reach(corner: Size, Step) | try_group(group: Size, origin: Size)

// No route that the task leads to is shorter than `bound`.
data Lead { task: Task, bound: Int }

// The next place that a search has found its best way to.
type Arrival = corner(Origin) | goal(Step)

type Search {
  space: read Airspace,
  corners: read Corners,
  origins: List<Origin> = [],
  leads: Heap<Lead> = Heap(),
  reached: Ways = Map(),
  reached_groups: Set<Size> = Set(),  // some of those whose corners have all been reached
  shortest: Map<Size, Int> = Map(),   // the best way so far to each corner that has been seen
}

// The best way from `start` to every corner that can be reached.
pub fn ways_from(space: Airspace, corners: Corners, start: Point) -> Ways {
  var search = Search { space, corners }
  search.go_on_from(Origin.at(start))
  while search.advance(_ => 0) is some(:corner(origin)) { search.go_on_from(origin) }
  search.reached
}

// The points of the best way, or none if there's no way. This is an A* search, which starts at `to`
// so that its steps are traced back in the order that they're flown.
pub fn way_between(space: Airspace, corners: Corners, from: Point, to: Point) -> List<Point>? {
  var search = Search { space, corners }, origin = Origin.at(to)
  loop {
    if origin.may_head_for(from, corners) and origin.lookout.sees(from, space) {
      step = origin.step_to(from)
      search.add(:finish(step), step.length)
    }

    search.go_on_from(origin)
    match try search.advance(bounds => bounds.distance_to(from)) {
      :corner(next) => origin = next
      :goal(step) => return corners.trace_back(from, step.previous, search.reached, to)
    }
  }
}

// The points of the best way to `home`, which is where `ways` start, or none if there's no way.
pub fn way_back(
  space: Airspace,
  corners: Corners,
  from: Point,
  home: Point,
  ways: Ways,
) -> List<Point>? {
  corners.trace_back(from, try first_corner(space, corners, from, home, ways), ways, home)
}

// Follows the best leads until one arrives, or returns none if they run out. `least_left` gives the
// least that would still have to be flown from anywhere in a box.
fn Search.advance(edit self, least_left: fn(Bounds) -> Int) -> Arrival? {
  while @leads.pop((a, b) => a.bound < b.bound) is some(lead) {
    match lead.task {
      :finish(step) => return :goal(step)
      :reach(corner, step) => if not @reached.has(corner) {
        @reached[corner] = step
        lookout = Lookout(@corners.list[corner].point)
        return :corner(Origin { lookout, corner, flown: step.length })
      }
      :try_group(group, origin) => @try_group(group, origin, least_left)
    }
  }

  none
}

fn Search.add(edit self, task: Task, bound: Int) {
  @leads.push(Lead { task, bound }, (a, b) => a.bound < b.bound)
}

fn Search.go_on_from(edit self, take origin: Origin) {
  if @corners.tree.top() is some(top) { @add(:try_group(top, @origins.size), origin.flown) }
  @origins.push(origin)
}

fn Search.try_group(edit self, index: Size, origin: Size, least_left: fn(Bounds) -> Int) {
  group = @corners.tree.groups[index]
  if @reached_groups.has(index) { return }
  if @origins[origin].lookout.knows_hidden(group.bounds.corners(), @space) { return }

  match group.contents {
    :halves(halves) => {
      if halves.all(half => @reached_groups.has(half)) { @reached_groups.add(index) }
      for half in halves {
        if @reached_groups.has(half) or not @origins[origin].may_head_into(half, @corners) {
          continue
        }

        bounds = @corners.tree.groups[half].bounds
        ahead = bounds.distance_to(@origins[origin].lookout.point) + least_left(bounds)
        @add(:try_group(half, origin), @origins[origin].flown + ahead)
      }
    }
    :things(corners) => {
      if corners.all(corner => @reached.has(corner)) { @reached_groups.add(index) }
      for corner in corners { @try_corner(corner, origin, least_left) }
    }
  }
}

// Testing the path is the slow part, so that comes last.
fn Search.try_corner(edit self, index: Size, origin: Size, least_left: fn(Bounds) -> Int) {
  corner = @corners.list[index]
  edit from = @origins[origin]
  if not corner.may_join(from.lookout.point) or not from.may_head_for(corner.point, @corners) {
    return
  }

  step = from.step_to(corner.point)
  if @shortest.get(index) is some(known) and known <= step.length { return }
  if not from.lookout.sees(corner.point, @space) { return }

  @shortest[index] = step.length
  @add(:reach(index, step), step.length + least_left(Bounds.around(corner.point)))
}

fn Origin.at(start: Point) -> Origin { Origin { lookout: Lookout(start), corner: none, flown: 0 } }

fn Origin.may_head_for(self, to: Point, corners: Corners) -> Bool {
  corners.list[@corner else return true].may_join(to)
}

fn Origin.may_head_into(self, group: Size, corners: Corners) -> Bool {
  corners.list[@corner else return true].may_join_any(corners.tree.groups[group].bounds)
}

fn Origin.step_to(self, to: Point) -> Step {
  Step { previous: @corner, length: @flown + distance(@lookout.point, to) }
}

// The points from `end`, by way of the corner `last`, back to where a search started.
fn Corners.trace_back(self, end: Point, last: Size?, reached: Ways, start: Point) -> List<Point> {
  var points: List<Point> = [end], next = last
  while next is some(corner) {
    points.push(@list[corner].point)
    next = reached[corner].previous
  }

  points + [start]
}

// The best corner to head for, in order to follow `ways` back to `home`, where they start.
fn first_corner(space: Airspace, corners: Corners, from: Point, home: Point, ways: Ways) -> Size? {
  var lookout = Lookout(from), best: Size? = none, least = Int.max_value()
  var waiting: List<Size> = [try corners.tree.top()]
  while waiting.pop() is some(index) {
    group = corners.tree.groups[index]
    if group.bounds.distance_to(from) + group.bounds.distance_to(home) >= least { continue }
    if lookout.knows_hidden(group.bounds.corners(), space) { continue }

    match group.contents {
      :halves(halves) => {
        (near, far) = corners.tree.nearer_first(halves, from)
        waiting.extend([far, near])
      }
      :things(things) => for i in things {
        corner = corners.list[i]
        if not corner.may_join(from) { continue }
        length = (ways.get(i) else continue).length + distance(from, corner.point)
        if length >= least or not lookout.sees(corner.point, space) { continue }
        best = i
        least = length
      }
    }
  }

  best
}
