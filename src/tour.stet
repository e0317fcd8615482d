// Puts the strips in the order that they're flown. Obstacles split the field into blocks, and each
// block is flown back and forth before the drone moves on to the nearest other one.
import ./boxes { Bounds, BoxTree }
import ./geometry { Point, Segment, distance }
import ./strips { Strip }

// The paths of strips that lie side by side, from left to right.
type Block = List<Segment>

// The corner that a block is begun at.
data Entry { block: Size, is_from_right: Bool, is_backward: Bool, point: Point }

// Finds the block to fly next. `queue` has those that are left, in the order that settles a tie,
// and `ranks` gives each block's place in it.
//
// That order is whatever `swap_remove` leaves, which is no better than another, but takes a block
// out in one step. Rows of trees make many ties, so another order would change their plans. The
// plain tour in tour.tests settles ties in the same way.
type Waiting { entries: List<Entry>, tree: BoxTree, queue: List<Size>, ranks: List<Size?> }

// The search for the next block begins within this many centimetres, and widens from there.
const first_reach = 1_000

// Every strip's path once, pointing the way that it's flown.
pub fn order(all: [Strip], start: Point) -> List<Segment> {
  var blocks = blocks_of(all), waiting = Waiting(blocks), tour = List<Segment>(), position = start
  while not waiting.queue.is_empty() {
    entry = waiting.nearest(position)
    waiting.remove(entry.block)
    edit block = blocks[entry.block]
    if entry.is_from_right { block.reverse() }
    for i, path in block {
      flown = if entry.is_backward == (i % 2 == 0) { path.reversed() } else { path }
      tour.push(flown)
      position = flown.to
    }
  }

  tour
}

// A strip goes on with the block to its left if the two strips have no other neighbour there.
fn blocks_of(all: [Strip]) -> List<Block> {
  var blocks = List<Block>(), left = List<(Strip, Size)>()
  for swath in all.chunks_by(strip => strip.swath) {
    var placed = List<(Strip, Size)>()
    for strip in swath {
      neighbours = left.filter(((other, _)) => is_beside(other, strip))
      if neighbours is [(only, block)] and swath.count(other => is_beside(only, other)) == 1 {
        blocks[block].push(strip.path)
        placed.push((strip, block))
      } else {
        placed.push((strip, blocks.size))
        blocks.push([strip.path])
      }
    }

    left = placed
  }

  blocks
}

fn is_beside(left: Strip, right: Strip) -> Bool {
  left.swath + 1 == right.swath and left.span.overlaps(right.span)
}

fn Waiting.new(blocks: [Block]) -> Waiting {
  var entries = List<Entry>()
  for i, block in blocks {
    for is_from_right in [false, true] {
      path = block[if is_from_right { block.size - 1 } else { 0 }]
      for is_backward in [false, true] {
        point = if is_backward { path.to } else { path.from }
        entries.push(Entry { block: i, is_from_right, is_backward, point })
      }
    }
  }

  Waiting {
    tree: BoxTree(entries.map(entry => Bounds.around(entry.point))),
    entries,
    queue: List.filled_by(blocks.size, i => Size(i)),
    ranks: List.filled_by(blocks.size, i => Size.of(i)),
  }
}

fn Waiting.nearest(self, position: Point) -> Entry {
  require not @queue.is_empty()

  var reach = first_reach
  loop {
    choices = @tree.near(position, reach).filter_map(i => {
      (distance(position, @entries[i].point), try @ranks[@entries[i].block], i)
    })

    if choices.min() is some((gap, _, i)) and gap <= reach { return @entries[i] }
    reach *= 2
  }
}

fn Waiting.remove(edit self, block: Size) {
  rank = @ranks[block].take() else panic("a block is flown once")
  _ = @queue.swap_remove(rank)
  if @queue.get(rank) is some(moved) { @ranks[moved] = rank }
}
