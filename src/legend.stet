// The scale bar, the north arrow and the key to the map's symbols.
import markup
import ./formats { grouped }
import ./page { margin, page_width }
import ./palette { ink }
import ./svg
import ./symbols
import ./view { Place, View }

table Symbol | meaning: Str           | room: F64 {
  refill     | "Refill point"         | 22.0
  pass       | "Pass"                 | 15.0
  transit    | "Spreader shut"        | 25.0
  start      | "Start sowing"         | 22.0
  turn_back  | "Go back to refill"    | 26.0
  unsown     | "Unsown"               | 18.0
  trees      | "Trees"                | 15.0
  pond       | "Pond"                 | 15.0
  no_entry   | "Red edge: off limits" | 0.0
}

// Two lines, of which the first is centred on `y`.
pub fn draw(view: View, origin_name: Str, y: F64) -> Html {
  var key = List<Html>(), x = margin
  for symbol in Symbol.all {
    key.push(symbol.draw(Place { x: x + 2.2, y: y + 5.5 }))
    key.push(svg.text(Place { x: x + 5.4, y: y + 6.3 }, 2.4, symbol.meaning))
    x += symbol.room
  }

  "{scale_bar(view, origin_name, y)}{north_arrow(Place { x: page_width - margin - 2.0, y: 21.0 })}{symbols.stripes("key", 0.8)}{key}"
}

fn Symbol.draw(self, place: Place) -> Html {
  colour = palette.Colour.green
  (left, right) = (Place { ..place, x: place.x - 2.0 }, Place { ..place, x: place.x + 2.0 })
  match self {
    :refill => symbols.refill_mark(place)
    :pass =>
      "{svg.box(place, 4.0, 2.0, colour.tint, "none")}{svg.line(left, right, colour.line, 0.2)}"
    :transit => "<g stroke-dasharray=\"0.8 0.5\">{svg.line(left, right, colour.line, 0.2)}</g>"
    :start => symbols.start_mark(place, colour)
    :turn_back => symbols.turn_back_mark(place, colour)
    :unsown => svg.box(place, 4.0, 2.6, "url(#key)", "none")
    :trees => svg.disc(place, 1.5, palette.fill_of(:trees), "none")
    :pond => svg.box(place, 4.0, 2.6, palette.fill_of(:pond), "none")
    :no_entry => svg.box(place, 4.0, 2.6, "#fff", palette.danger)
  }
}

fn scale_bar(view: View, origin_name: Str, y: F64) -> Html {
  metres = view.grid_metres()
  length = view.on_paper(100 * metres)
  bar = svg.box(Place { x: margin + length / 2.0, y }, length, 1.2, "#fff", ink)
  half = svg.box(Place { x: margin + length / 4.0, y }, length / 2.0, 1.2, ink, ink)
  label = svg.text(
    Place { x: margin + length + 1.5, y: y + 0.9 },
    2.6,
    "{grouped(metres)} m",
    style: :bold,
  )
  note = svg.text(
    Place { x: page_width - margin, y: y + 0.9 },
    2.6,
    "Scale 1:{grouped(view.scale)} when printed at 100%. The grid is in metres from {origin_name}.",
    :end,
    :faint,
  )
  "<g id=\"scale-bar\">{bar}{half}{label}</g>{note}"
}

fn north_arrow(tip: Place) -> Html {
  letter = svg.text(Place { ..tip, y: tip.y - 0.8 }, 3.0, "N", :middle, :bold)
  "{letter}<path d=\"M{svg.number(tip.x)} {svg.number(tip.y)}l2 7l-2 -1.6l-2 1.6z\" fill=\"{ink}\"/>"
}
