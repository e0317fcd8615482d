// What the numbers and letters have to be like on any map, whatever else is written on it.
import ./planner { Choice }
import ./printout { ground_at, marks_in, rows_in, view_of }
import ./seed_model
import ./sheet

// The flights that have no number which is clear of every other mark.
pub fn hidden_flights(source: Str) -> List<Int> {
  marks = marks_in(source)
  rows_in(source)
    .map(row => row[0])
    .filter(
      number => not marks.any(
        mark => mark.label == "{number}" and marks.count(other => mark.overlaps(other)) == 1
      )
    )
}

pub fn expect_labels_clear(choice: Choice) {
  source = sheet.draw(choice)
  view = view_of(choice)
  marks = marks_in(source)
  expect hidden_flights(source) == []
  for mark in marks {
    label = mark.label else continue

    // A stop has to be where it is, and so do the marks under it.
    if label.starts_with("R") { continue }
    expect view.panel.has(mark.centre) and marks.count(other => mark.overlaps(other)) == 1

    number = label.to_int() else continue
    expect mark.points_at(source)
      .any(place => choice.plan.flights[number - 1].passes().any(pass => {
        (x, y) = ground_at(place, view)
        seed_model.distance_to([pass.from, pass.to], x, y) <= view.on_ground(0.01) + 1.0
      }))
  }
}
