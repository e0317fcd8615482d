// Finds the shortest way by the corners of what's off limits. It takes the corners a group at a
// time, and passes over any group that's out of the way, hidden or already reached.
import ./airspace { Airspace, Corner, Lookout }
import ./boxes { Bounds, BoxTree }
import ./geometry { Point, distance }

pub type Corners { pub readonly list: List<Corner>, tree: BoxTree }

const corners_in_group = 64

pub fn Corners.new(take list: List<Corner>) -> Corners {
  Corners { tree: BoxTree(list.map(corner => Bounds.around(corner.point)), corners_in_group), list }
}

// All that are within `reach` of the point, and some that are farther, in the list's order.
pub fn Corners.near(self, point: Point, reach: Int) -> List<Corner> {
  @tree.near(point, reach).sorted().map(i => @list[i])
}

// A search reached a corner, or its goal, by flying `length` from its start. It came straight from
// the corner `previous`, or from the start.
pub data Step { previous: Size?, length: Int }

// The last step of the best way to each corner that a search has reached.
pub type Ways = Map<Size, Step>

// A place to go on from, which is `flown` from the start. It's a corner, or else the start itself.
data Origin { lookout: Lookout, corner: Size?, flown: Int }

// A clear step to take, or a group of corners to try from an origin.
type Task = finish(Step) | reach(corner: Size, Step) | try_group(group: Size, origin: Size)

// No route that the task leads to is shorter than `bound`.
data Lead { task: Task, bound: Int }

type Search {
  space: read Airspace,
  corners: read Corners,
  goal: Point?,
  origins: List<Origin> = [],
  leads: Heap<Lead> = Heap(),
  reached: Ways = Map(),
  reached_groups: Set<Size> = Set(),  // some of those whose corners have all been reached
  shortest: Map<Size, Int> = Map(),   // the best way so far to each corner that has been seen
}

// An A* search, which returns the steps to the corners that it reached, and to the goal. With no
// goal it reaches all that it can.
pub fn run(space: Airspace, corners: Corners, start: Point, goal: Point?) -> (Ways, Step?) {
  var search = Search { space, corners, goal }
  search.go_on_from(Origin { lookout: Lookout(start), corner: none, flown: 0 })
  while search.leads.pop((a, b) => a.bound < b.bound) is some(lead) {
    match lead.task {
      :finish(step) => return (search.reached, step)
      :reach(corner, step) => if not search.reached.has(corner) {
        search.reached[corner] = step
        lookout = Lookout(corners.list[corner].point)
        search.go_on_from(Origin { lookout, corner, flown: step.length })
      }
      :try_group(group, origin) => search.try_group(group, origin)
    }
  }

  (search.reached, none)
}

fn Search.add(edit self, task: Task, bound: Int) {
  @leads.push(Lead { task, bound }, (a, b) => a.bound < b.bound)
}

fn Search.go_on_from(edit self, take origin: Origin) {
  if @goal is some(goal)
      and origin.may_head_for(goal, @corners)
      and origin.lookout.sees(goal, @space) {
    step = origin.step_to(goal)
    @add(:finish(step), step.length)
  }

  if @corners.tree.top() is some(top) { @add(:try_group(top, @origins.size), origin.flown) }
  @origins.push(origin)
}

fn Search.try_group(edit self, index: Size, origin: Size) {
  group = @corners.tree.groups[index]
  if @reached_groups.has(index) { return }
  if @origins[origin].lookout.knows_hidden(group.bounds.corners(), @space) { return }

  match group.contents {
    :halves(halves) => {
      if halves.all(half => @reached_groups.has(half)) { @reached_groups.add(index) }
      for half in halves {
        if @reached_groups.has(half) or not @origins[origin].may_head_into(half, @corners) {
          continue
        }

        ahead = @corners.least_by_way_of(half, @origins[origin].lookout.point, @goal)
        @add(:try_group(half, origin), @origins[origin].flown + ahead)
      }
    }
    :things(corners) => {
      if corners.all(corner => @reached.has(corner)) { @reached_groups.add(index) }
      for corner in corners { @try_corner(corner, origin) }
    }
  }
}

// Testing the path is the slow part, so that comes last.
fn Search.try_corner(edit self, index: Size, origin: Size) {
  corner = @corners.list[index]
  edit from = @origins[origin]
  if not corner.may_join(from.lookout.point) or not from.may_head_for(corner.point, @corners) {
    return
  }

  step = from.step_to(corner.point)
  if @shortest.get(index) is some(known) and known <= step.length { return }
  if not from.lookout.sees(corner.point, @space) { return }

  @shortest[index] = step.length
  left = if @goal is some(goal) { distance(corner.point, goal) } else { 0 }
  @add(:reach(index, step), step.length + left)
}

fn Origin.may_head_for(self, to: Point, corners: Corners) -> Bool {
  corners.list[@corner else return true].may_join(to)
}

fn Origin.may_head_into(self, group: Size, corners: Corners) -> Bool {
  corners.list[@corner else return true].may_join_any(corners.tree.groups[group].bounds)
}

fn Origin.step_to(self, to: Point) -> Step {
  Step { previous: @corner, length: @flown + distance(@lookout.point, to) }
}

// No way from the point to a corner in the group, and on to any goal, is shorter than this.
fn Corners.least_by_way_of(self, group: Size, from: Point, goal: Point?) -> Int {
  bounds = @tree.groups[group].bounds
  bounds.distance_to(from) + if goal is some(to) { bounds.distance_to(to) } else { 0 }
}

// The best corner to head for, in order to follow `ways` back to `home`, where they start.
pub fn first_corner(
  space: Airspace,
  corners: Corners,
  from: Point,
  home: Point,
  ways: Ways,
) -> Size? {
  var lookout = Lookout(from), best: Size? = none, least = Int.max_value()
  var waiting: List<Size> = [try corners.tree.top()]
  while waiting.pop() is some(index) {
    group = corners.tree.groups[index]
    if corners.least_by_way_of(index, from, home) >= least { continue }
    if lookout.knows_hidden(group.bounds.corners(), space) { continue }

    match group.contents {
      :halves(halves) => {
        (near, far) = corners.tree.nearer_first(halves, from)
        waiting.extend([far, near])
      }
      :things(things) => for i in things {
        corner = corners.list[i]
        if not corner.may_join(from) { continue }
        length = (ways.get(i) else continue).length + distance(from, corner.point)
        if length >= least or not lookout.sees(corner.point, space) { continue }
        best = i
        least = length
      }
    }
  }

  best
}
