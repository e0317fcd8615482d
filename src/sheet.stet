// The sheet that the farmer is given, as A4 pages of SVG that are measured in millimetres.
import markup
import ./colours
import ./far
import ./floats { rounded }
import ./formats { counted, grouped, printable, shortened }
import ./grid
import ./job { stop_name }
import ./labels
import ./legend
import ./load_table
import ./map
import ./page { margin, page_height, page_width }
import ./patches { Patch }
import ./plan { Plan }
import ./planner { Choice }
import ./svg
import ./symbols
import ./view { Panel, Place, View }

pub const map_room = Panel { left: 18.0, top: 31.0, width: 180.0, height: 172.0 }

// The first warning stands beside the totals, and each of the others is this much lower.
const warning_pitch = 4.4

// A longer line of settings is set smaller, or it would run under the north arrow.
const most_settings_chars = 138.0

// Without this, a browser would print inside its own margins, and spoil the scale and the pages.
const print_setup =
  `<?xml-stylesheet type="text/css" href="data:text/css,@page{size:A4;margin:0}"?>`

// `xml` only replaces the control characters that XML forbids.
pub fn draw(choice: Choice) -> Text {
  claim result == "{print_setup}\n{pages(choice).xml()}"

  "{print_setup}\n{pages(choice).xml()}"
}

fn pages(choice: Choice) -> Html {
  // The map has the checked paths of every flight, under its number.
  claim map.has_flights(result.text(), choice.plan.flights, choice.plan.origin())

  // The sheet ends with a row for each of the checked flights, under its stop, and the sum of their
  // loads.
  claim any list: Html {
    result.text().ends_with(list.text() + "</svg>\n")
      and load_table.lists_loads(list.text(), choice.plan)
  }

  shown = choice.plan
  view = View(shown, map_room)
  unsown = patches.unsown(shown.job, choice.heading, shown.passes)
  lettered = worth_a_letter(unsown, choice)
  flight_colours = colours.assign(shown, choice.heading)
  field_map = map.draw(shown, flight_colours, view)
  below = view.panel.bottom()
  warnings = all_warnings(choice)
  loads = load_table.draw(shown, flight_colours, below + 33.0 + room_for(warnings))
  height = page_height * F64(loads.page_count)
  above_map: Html = """
    <svg xmlns="http://www.w3.org/2000/svg" width="{svg.number(page_width)}mm" height="{svg.number(height)}mm" viewBox="0 0 {svg.number(page_width)} {svg.number(height)}" font-family="Helvetica, Arial, sans-serif">
    <rect width="100%" height="100%" fill="#fff"/>
    {header(choice)}{grid.draw(view)}
    """
  after_map: Html = """
    {labels.draw(shown, flight_colours, lettered, view)}
    {legend.draw(view, origin_name(shown), below + 7.5)}{coverage(choice, unsown, lettered, warnings, below + 20.0)}{loads.headings}
    """
  rest: Html = "{after_map}{loads.figures}</svg>\n"
  "{above_map}{field_map}{rest}"
}

fn origin_name(shown: Plan) -> Text {
  if shown.job.has_several_stops() { stop_name(shown.flights[0].stop) } else { "the refill point" }
}

// The largest patches, but not the scraps that a slanting fence leaves at the end of each pass.
fn worth_a_letter(unsown: [Patch], choice: Choice) -> List<Patch> {
  width_metres = F64(choice.plan.job.drone.width) / 100.0
  unsown.first_items(labels.letters.size)
    .filter(patch => patch.square_metres >= 3.0 * width_metres * width_metres)
}

// Such as "21 flights, 141 passes, 709 570 g of seed".
pub fn summary(choice: Choice) -> Text {
  flights = counted(choice.plan.flights.size, "flight", "flights")
  passes = counted(choice.plan.passes.size, "pass", "passes")
  "{flights}, {passes}, {grouped(choice.plan.total_grams)} g of seed"
}

// There are none if every strip is sown.
pub fn unsown_warnings(choice: Choice) -> List<Text> {
  [
    (choice.out_of_reach, "out of range or walled in"),
    (choice.under_least_load, "under the least load"),
  ]
    .filter(((length, _)) => length > 0)
    .map(((length, why)) => "{swath_area(length, choice)} is {why}, and is left unsown")
}

fn all_warnings(choice: Choice) -> List<Text> {
  var warnings = unsown_warnings(choice)
  count = far.areas(choice.plan.job).size
  if count > 0 {
    warnings.push("{counted(count, "area is", "areas are")} far from the field")
  }

  warnings
}

// How far the warnings push down what's under them.
fn room_for(warnings: [Text]) -> F64 { warning_pitch * F64(max(warnings.size - 1, 0)) }

fn header(choice: Choice) -> Html {
  job = choice.plan.job
  drone = job.drone
  title = if job.name.is_blank() { "Seeding plan" } else { shortened(printable(job.name), 50) }

  // No letter is much wider than the type's size.
  title_size = min(6.0, (page_width - 2.0 * margin) / F64(title.char_count()))
  degrees = choice.heading.degrees
  var settings: List<Text> = [
    "Width {decimal(drone.width, 2)} m",
    "Rate {decimal(drone.grams_per_hectare, 3)} kg/ha",
    "Hopper {grouped(drone.hopper_grams)} g",
    "Range {decimal(drone.range, 2)} m",
    "Clearance {decimal(job.clearance, 2)} m",
  ]
  if job.least_load_grams > 0 {
    settings.push("Least load {grouped(job.least_load_grams)} g")
  }

  if drone.load_step_grams > 1 {
    settings.push("Load step {grouped(drone.load_step_grams)} g")
  }

  settings_line = settings.join(" · ")
  settings_size = 2.8 * min(1.0, most_settings_chars / F64(settings_line.char_count()))
  lines: List<Html> = [
    svg.text(Place { x: margin, y: 16.0 }, title_size, title, style: :bold),
    svg.text(
      Place { x: margin, y: 22.5 },
      3.6,
      "{summary(choice)}. Headings {degrees.to_fixed(1)}° and {(degrees + 180.0).to_fixed(1)}°.",
    ),
    svg.text(Place { x: margin, y: 27.5 }, settings_size, settings_line, style: :faint),
  ]
  "{lines}"
}

fn coverage(choice: Choice, unsown: [Patch], lettered: [Patch], warnings: [Text], y: F64) -> Html {
  left = unsown.sum(patch => patch.square_metres)

  // The swaths' own area would count what hangs over a fence. Rounding keeps a float's error from
  // taking a whole hectare for less.
  sown = (patches.sowable_square_metres(choice.plan.job, choice.heading) - left).round_to(2)
  totals = "Sown {area_text(sown)}, unsown {area_text(left)}"
  var lines: List<Html> = [svg.text(Place { x: margin, y }, 3.2, totals, style: :bold)]
  for i, message in warnings {
    place = Place { x: page_width - margin, y: y + warning_pitch * F64(i) }
    lines.push(svg.text(place, 3.2, message, :end, :warning))
  }

  top = y + room_for(warnings)
  for i, patch in lettered {
    x = margin + 23.5 * F64(i)
    lines.push(symbols.patch_badge(Place { x: x + 1.6, y: top + 4.5 }, labels.letters[i]))
    lines.push(svg.text(Place { x: x + 4.4, y: top + 5.5 }, 2.8, area_text(patch.square_metres)))
  }

  "{lines}"
}

fn swath_area(length: Int, choice: Choice) -> Text {
  area_text(F64(length) * F64(choice.plan.job.drone.width) / 10_000.0)
}

fn area_text(square_metres: F64) -> Text {
  if square_metres < 10_000.0 { return "{grouped(rounded(square_metres))} m²" }
  "{(square_metres / 10_000.0).to_fixed(2)} ha"
}

// Writes a number of hundredths or thousandths, without trailing zeros.
fn decimal(units: Int, places: Int) -> Text {
  one = 10.pow(places)
  "{grouped(units / one)}.{(units % one).zero_pad(places)}".without_trailing_zeros()
}

expect decimal(400_000, 2) == "4 000" and decimal(22_050, 3) == "22.05"
