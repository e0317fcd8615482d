// Stretches of one axis, in whatever unit: centimetres of ground or millimetres of paper.

pub data Span { from: F64, to: F64 }

pub fn Span.length(self) -> F64 { @to - @from }

pub fn Span.middle(self) -> F64 { (@from + @to) / 2.0 }

pub fn Span.overlaps(self, other: Span) -> Bool { @from < other.to and other.from < @to }

// Widens the span to reach this position.
pub fn Span.cover(edit self, position: F64) {
  @from = min(@from, position)
  @to = max(@to, position)
}

// What's left of some spans, which are in order and apart, once any others are removed.
pub fn subtract(spans: [Span], take holes: List<Span>) -> List<Span> {
  holes.sort_by(hole => hole.from)
  var left = List<Span>()
  for span in spans {
    var from = span.from
    for hole in holes {
      if hole.from >= span.to { break }
      if hole.from > from { left.push(Span { from, to: hole.from }) }
      from = max(from, hole.to)
    }

    if from < span.to { left.push(Span { from, to: span.to }) }
  }

  left
}

expect subtract([Span { from: 0.0, to: 9.0 }], [Span { from: 2.0, to: 3.0 }])
  == [Span { from: 0.0, to: 2.0 }, Span { from: 3.0, to: 9.0 }]
