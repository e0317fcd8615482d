// Gives each flight a colour that tells it from the flights beside it.
import ./ground { Frame, Heading }
import ./palette { Colour }
import ./plan { Plan }
import ./spans { Span }

// One colour for each flight. A flight that touches every colour takes the one that it touches
// least.
pub fn assign(shown: Plan, heading: Heading) -> List<Colour> {
  frame = Frame(heading)
  width = F64(shown.job.drone.width)
  var colours = List<Colour>(), painted = Map<Int, List<(Span, Colour)>>()
  for index, flight in shown.flights {
    stretches = flight.passes().map(pass => frame.locate(pass, width))
    var contacts = List.filled(Colour.all.size, 0)
    for (swath, span) in stretches {
      reach = Span { from: span.from - width, to: span.to + width }
      for nearby in swath - 1..=swath + 1 {
        for (other, colour) in painted.get(nearby) else continue {
          if reach.overlaps(other) { contacts[Int(colour)] += 1 }
        }
      }
    }

    // Among equals, the colours take turns.
    chosen = Colour.all.min_by(
      colour => (contacts[Int(colour)], (Int(colour) - index).floor_mod(contacts.size))
    ) else panic("there's a colour")
    colours.push(chosen)
    for (swath, span) in stretches { painted.get_or_insert(swath, []).push((span, chosen)) }
  }

  colours
}
