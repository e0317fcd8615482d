const panel = Panel { left: 0.0, top: 0.0, width: 30.0, height: 15.0 }

test "a label moves aside for another" {
  choices = [0.0, 5.0, 10.0, 20.0].map(x => Place { x, y: 0.0 })
  var crowd = Crowd(panel)
  crowd.add(choices[0], 2.5)
  expect crowd.roomiest(choices, 2.5) == choices[2]
  expect crowd.roomiest(choices[..2], 2.5) == choices[1]
}

test "any number of labels that want one place each get their own" (count: u8) {
  var crowd = Crowd(panel)
  wanted: List<Place> = [Place { x: 11.0, y: 6.0 }]
  fitted = crowd.fit_all(List.filled(count, wanted), 2.5)
  expect fitted.size == count
  for i, own in fitted {
    expect panel.has(own.centre) and (own.radius == 2.5 or count > 15)
    for other in fitted[..i] {
      expect own.centre.distance_to(other.centre) > 0.999 * (own.radius + other.radius)
    }
  }
}
