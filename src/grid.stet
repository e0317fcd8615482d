// The map's frame, and its lines at round distances east and north of the view's origin.
import markup
import ./floats { rounded_down, rounded_up }
import ./formats
import ./palette
import ./svg
import ./view { Place, View }

// A line that's `offset` millimetres east or north of the origin, which is `metres` on the ground.
data Ruling { offset: F64, metres: Int }

pub fn draw(view: View) -> Html {
  (panel, origin) = (view.panel, view.origin_place)
  eastward = rulings(panel.left - origin.x, panel.right() - origin.x, view).map(ruling => {
    foot = Place { x: origin.x + ruling.offset, y: panel.bottom() }
    ruling.draw(Place { ..foot, y: panel.top }, foot, Place { ..foot, y: foot.y + 2.6 }, :middle)
  })

  northward = rulings(origin.y - panel.bottom(), origin.y - panel.top, view).map(ruling => {
    left = Place { x: panel.left, y: origin.y - ruling.offset }
    beside = Place { x: left.x - 0.8, y: left.y + 0.7 }
    ruling.draw(left, Place { ..left, x: panel.right() }, beside, :end)
  })

  frame = svg.box(panel.centre(), panel.width, panel.height, "none", palette.faint_ink)
  "{eastward}{northward}{frame}"
}

// Those whose offsets are from `least` to `most`.
fn rulings(least: F64, most: F64, view: View) -> List<Ruling> {
  metres = view.grid_metres()
  step = view.on_paper(100 * metres)
  var found = List<Ruling>()
  for n in rounded_up(least / step)..=rounded_down(most / step) {
    found.push(Ruling { offset: F64(n) * step, metres: n * metres })
  }

  found
}

fn Ruling.draw(self, from: Place, to: Place, figure_place: Place, align: svg.Align) -> Html {
  figure = svg.text(figure_place, 2.0, formats.grouped(@metres), align, :faint)
  "{svg.line(from, to, palette.rule_ink, 0.15)}{figure}"
}
