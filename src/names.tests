import ./crowd { Footprint }
import ./samples { at, tree }

// A metre is a millimetre, and the origin is in the middle.
fn square_view() -> View {
  panel = Panel { left: 0.0, top: 0.0, width: 100.0, height: 100.0 }
  View { panel, scale: 1_000, origin: at(0, 0), origin_place: panel.centre() }
}

fn tags_among(areas: [Area], marks: [Footprint], view: View) -> List<Tag> {
  var taken = Crowd(view.panel)
  for mark in marks { taken.add(mark.centre, mark.radius) }
  fit_all(areas, view, edit taken)
}

test "a name that's beside two areas has a line to its own" {
  (view, named) = (square_view(), Area { ..tree(0, 0, 1), name: "Ombú" })
  expect tags_among([named], [], view) is [alone] and alone.leader is none

  hedges = [-3, 3].map(north => Area {
    ..samples.area(:trees, [at(-30, north), at(30, north)]),
    radius: 30,
  })

  [tag] = tags_among([named, hedges[0], hedges[1]], [], view) else panic("there's one name")
  expect tag.leader is some(line) and line.from.distance_to(view.origin_place) <= 1.25
}

test "a name steps aside, so that its line doesn't run under a mark" {
  (view, named) = (square_view(), Area { ..tree(0, 0, 1), name: "Ombú" })
  wood = List.filled_by(49, i => tree(3 * (i % 7) - 9, 3 * (i / 7) - 9, 1))
  first = tags_among(wood + [named], [], view)[0].leader else panic("it's outside the wood")
  mark = Footprint { centre: first.from.moved_toward(first.to, 5.0), radius: 2.5 }
  second = tags_among(wood + [named], [mark], view)[0].leader else panic("it still is")
  expect second.distance_to(mark.centre) >= mark.radius
}

test "a pond's name stands on the water, even if there's room on its island" {
  view = square_view()
  areas = [
    Area { ..tree(0, 0, 40), kind: :pond, name: "Laguna" },
    Area { ..tree(0, 0, 15), name: "Isla" },
  ]
  [pond, island] = tags_among(areas, [], view) else panic("there are two names")
  expect 15.0 < pond.box.distance_to(view.origin_place) < 25.0
  expect island.box.has(view.origin_place)
}
