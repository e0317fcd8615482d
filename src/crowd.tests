const panel = Panel { left: 0.0, top: 0.0, width: 30.0, height: 15.0 }

test "a label moves aside for another" {
  choices = [0.0, 5.0, 10.0, 20.0].map(x => Place { x, y: 0.0 })
  var crowd = Crowd(panel)
  crowd.add(choices[0], 2.5)
  expect crowd.roomiest(choices, 2.5) == choices[2]
  expect crowd.roomiest(choices[..2], 2.5) == choices[1]
}

test "any number of labels that want one place each get their own" (count: u8) {
  var crowd = Crowd(panel)
  wanted: List<Place> = [Place { x: 11.0, y: 6.0 }]
  fitted = crowd.fit_all(List.filled(count, wanted), 2.5)
  expect fitted.size == count
  for i, own in fitted {
    expect panel.has(own.centre) and (own.radius == 2.5 or count > 15)
    for other in fitted[..i] {
      expect own.centre.distance_to(other.centre) > 0.999 * (own.radius + other.radius)
    }
  }
}

test "a label keeps off a name and its line, but not off what's only barred to names" {
  [on_name, on_line, on_edge] = [5.0, 15.0, 25.0].map(x => Place { x, y: 7.0 }) else panic("three")
  var crowd = Crowd(panel)
  box = Panel { left: 1.0, top: 5.0, width: 8.0, height: name_height }
  crowd.add_name(box, Line { from: on_line, to: box.nearest_to(on_line) })
  crowd.keep_names_off(on_edge, 1.0)
  expect crowd.gaps(1.0).all(gap => not gap.has(on_name) and not gap.has(on_edge))
  expect crowd.fit([on_name, on_line], 2.5) is none
  expect crowd.fit([on_name, on_line, on_edge], 2.5)?.centre == on_edge
}
