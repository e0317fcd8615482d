import ./ground { Heading }
import ./job { Area }
import ./samples { area, at, job_with, rectangle, tree }

fn strips_around(obstacles: [Area]) -> List<Strip> {
  strips.lay(job_with(copy obstacles), Heading { degrees: 0.0, anchor: at(0, 0) })
}

test "an open field is flown back and forth from the nearest corner" {
  tour = order(strips_around([]), at(110, 210))
  expect tour[..3].map(path => path.from) == [at(95, 200), at(85, 0), at(75, 200)]
}

test "a pond splits the field into the blocks on its four sides" {
  blocks = blocks_of(strips_around([area(:pond, rectangle(20, 50, 70, 80))]))
  expect blocks.map(block => block.size) == [2, 5, 5, 3]
}

test "every strip is flown once" (trees: List<(u8, u8)>, x: u8, y: u8) {
  all = strips_around(trees.map(((east, north)) => tree(east, north, 4)))
  tour = order(all, at(x, y))
  expect tour.size == all.size
  for strip in all {
    expect tour.count(path => path == strip.path or path == strip.path.reversed()) == 1
  }
}
