import ./ground { Heading }
import ./job { Area }
import ./samples { area, at, job_with, rectangle, tree }

fn strips_around(obstacles: [Area]) -> List<Strip> {
  strips.lay(job_with(copy obstacles), Heading { degrees: 0.0, anchor: at(0, 0) })
}

test "an open field is flown back and forth from the nearest corner" {
  tour = order(strips_around([]), at(110, 210))
  expect tour[..3].map(path => path.from) == [at(95, 200), at(85, 0), at(75, 200)]
}

test "a pond splits the field into the blocks on its four sides" {
  blocks = blocks_of(strips_around([area(:pond, rectangle(20, 50, 70, 80))]))
  expect blocks.map(block => block.size) == [2, 5, 5, 3]
}

test "every strip is flown once" (trees: List<(u8, u8)>, x: u8, y: u8) {
  all = strips_around(trees.map(((east, north)) => tree(east, north, 4)))
  tour = order(all, at(x, y))
  expect tour.size == all.size
  for strip in all {
    expect tour.count(path => path == strip.path or path == strip.path.reversed()) == 1
  }
}

// A slow, plain tour, which looks at every block each time. The first of the nearest wins.
fn plain_order(all: [Strip], start: Point) -> List<Segment> {
  var blocks = blocks_of(all), tour = List<Segment>()
  while not blocks.is_empty() {
    position = tour.last()?.to else start
    ways = blocks.flat_map(block => [block, block.reversed()].flat_map(paths => [0, 1].map(turn => {
      List.filled_by(paths.size, i => if i % 2 == turn { paths[i] } else { paths[i].reversed() })
    })))

    best = ways.find_min_by(way => distance(position, way[0].from)) else panic("there's a block")
    tour.extend(ways[best])
    _ = blocks.swap_remove(best / 4)
  }

  tour
}

// Trees on a lattice make for many ties.
test "the next block is always the nearest" (trees: List<(u8, u8)>, x: i16, y: i16) {
  all = strips_around(trees.map(((east, north)) => tree(east % 10 * 10, north % 10 * 20, 2)))
  expect order(all, at(x, y)) == plain_order(all, at(x, y))
}
