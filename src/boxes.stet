// Sorts things on the ground into boxes within boxes, so that a search can pass over most of them.
import ./geometry { Coordinate, Gap, Length, Point, Segment }

// A rectangle that runs east and north, with its edges.
pub data Bounds { west: Coordinate, south: Coordinate, east: Coordinate, north: Coordinate }

pub fn Bounds.around(point: Point, gap: Gap = 0) -> Bounds {
  Bounds { west: point.x - gap, south: point.y - gap, east: point.x + gap, north: point.y + gap }
}

pub fn Bounds.of(points: [Point]) -> Bounds {
  var bounds = Bounds.around(points[0])
  for point in points { bounds = bounds.joined(Bounds.around(point)) }
  bounds
}

pub fn Bounds.joined(self, other: Bounds) -> Bounds {
  Bounds {
    west: min(@west, other.west),
    south: min(@south, other.south),
    east: max(@east, other.east),
    north: max(@north, other.north),
  }
}

pub fn Bounds.corners(self) -> [Point; 4] {
  [
    Point { x: @west, y: @south },
    Point { x: @east, y: @north },
    Point { x: @east, y: @south },
    Point { x: @west, y: @north },
  ]
}

fn Bounds.nearest_to(self, point: Point) -> Point {
  Point { x: min(max(point.x, @west), @east), y: min(max(point.y, @south), @north) }
}

// Nothing inside is nearer than this.
pub fn Bounds.distance_to(self, point: Point) -> Length {
  geometry.distance(point, @nearest_to(point))
}

fn Bounds.squared_distance_to(self, point: Point) -> Int {
  geometry.direction(point, @nearest_to(point)).squared_length()
}

pub fn Bounds.meets(self, path: Segment) -> Bool {
  (from, to) = (path.from, path.to)
  if max(from.x, to.x) < @west or min(from.x, to.x) > @east { return false }
  if max(from.y, to.y) < @south or min(from.y, to.y) > @north { return false }

  across = geometry.direction(from, to).turned()
  (west, east) = (across.x * @west, across.x * @east)
  (south, north) = (across.y * @south, across.y * @north)
  min(west, east) + min(south, north) <= across.dot(from) <= max(west, east) + max(south, north)
}

// A few things, by their indexes in the list that the tree was made from, or two smaller groups.
pub type Contents = things(List<Size>) | halves([Size; 2])

pub data Group { bounds: Bounds, contents: Contents }

// Each group comes after its halves.
pub type BoxTree { pub readonly groups: List<Group> }

// A group of more than `most_in_group` things is halved.
pub fn BoxTree.new(things: [Bounds], most_in_group: Size = 8) -> BoxTree {
  var tree = BoxTree { groups: [] }
  if not things.is_empty() {
    _ = tree.add(List.filled_by(things.size, i => Size(i)), things, most_in_group)
  }

  tree
}

// Returns the new group's index.
fn BoxTree.add(edit self, take members: List<Size>, things: [Bounds], most: Size) -> Size {
  var bounds = things[members[0]]
  for i in members { bounds = bounds.joined(things[i]) }

  contents: Contents = if members.size <= most {
    :things(members)
  } else {
    is_wide = bounds.east - bounds.west > bounds.north - bounds.south
    members.sort_by_int(i => if is_wide { things[i].west } else { things[i].south })
    rest = members.split_off(members.size / 2)
    :halves([@add(members, things, most), @add(rest, things, most)])
  }

  @groups.push(Group { bounds, contents })
  @groups.size - 1
}

// The group that has everything. There's none if the tree is empty.
pub fn BoxTree.top(self) -> Size? { Size.of(@groups.size - 1) }

// A thing that's wanted, among those in the boxes that the path meets. The search tends to find one
// near the path's start.
pub fn BoxTree.find_along(self, path: Segment, is_wanted: fn(Size) -> Bool) -> Size? {
  @find_in(try @top(), path, is_wanted)
}

fn BoxTree.find_in(self, group: Size, path: Segment, is_wanted: fn(Size) -> Bool) -> Size? {
  if not @groups[group].bounds.meets(path) { return none }
  match @groups[group].contents {
    :things(things) => things.first_where(is_wanted)
    :halves(halves) => {
      (near, far) = @nearer_first(halves, path.from)
      @find_in(near, path, is_wanted) else @find_in(far, path, is_wanted)
    }
  }
}

pub fn BoxTree.nearer_first(self, halves: [Size; 2], point: Point) -> (Size, Size) {
  [a, b] = halves
  (to_a, to_b) =
    (@groups[a].bounds.squared_distance_to(point), @groups[b].bounds.squared_distance_to(point))
  if to_a <= to_b { (a, b) } else { (b, a) }
}

// All the things within `reach` of the point, and some that are farther.
pub fn BoxTree.near(self, point: Point, reach: Int) -> List<Size> {
  var found = List<Size>(), waiting: List<Size> = [@top() else return []]
  while waiting.pop() is some(group) {
    if @groups[group].bounds.distance_to(point) > reach { continue }
    match @groups[group].contents {
      :things(things) => found.extend(things)
      :halves(halves) => waiting.extend(halves)
    }
  }

  found
}
