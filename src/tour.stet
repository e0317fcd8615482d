// Puts the strips in the order that they're flown. Obstacles split the field into blocks, and each
// block is flown back and forth before the drone moves on to the nearest other one.
import ./geometry { Point, Segment, distance }
import ./strips { Strip }

// The paths of strips that lie side by side, from left to right.
type Block = List<Segment>

// The corner that a block is begun at.
data Entry { block: Size, is_from_right: Bool, is_backward: Bool }

// Every strip's path once, pointing the way that it's flown.
pub fn order(all: [Strip], start: Point) -> List<Segment> {
  var blocks = blocks_of(all), tour = List<Segment>(), position = start
  while nearest_entry(blocks, position) is some(entry) {
    var block = blocks.swap_remove(entry.block)
    if entry.is_from_right { block.reverse() }
    for i, path in block {
      flown = if entry.is_backward == (i % 2 == 0) { path.reversed() } else { path }
      tour.push(flown)
      position = flown.to
    }
  }

  tour
}

// A strip goes on with the block to its left if the two strips have no other neighbour there.
fn blocks_of(all: [Strip]) -> List<Block> {
  var blocks = List<Block>(), left = List<(Strip, Size)>()
  for swath in all.chunks_by(strip => strip.swath) {
    var placed = List<(Strip, Size)>()
    for strip in swath {
      neighbours = left.filter(((other, _)) => is_beside(other, strip))
      if neighbours is [(only, block)] and swath.count(other => is_beside(only, other)) == 1 {
        blocks[block].push(strip.path)
        placed.push((strip, block))
      } else {
        placed.push((strip, blocks.size))
        blocks.push([strip.path])
      }
    }

    left = placed
  }

  blocks
}

fn is_beside(left: Strip, right: Strip) -> Bool {
  left.swath + 1 == right.swath and left.span.overlaps(right.span)
}

fn nearest_entry(blocks: [Block], position: Point) -> Entry? {
  var best: Entry? = none, least = Int.max_value()
  for i, block in blocks {
    for is_from_right in [false, true] {
      path = block[if is_from_right { block.size - 1 } else { 0 }]
      for is_backward in [false, true] {
        gap = distance(position, if is_backward { path.to } else { path.from })
        if gap >= least { continue }
        best = Entry { block: i, is_from_right, is_backward }
        least = gap
      }
    }
  }

  best
}
