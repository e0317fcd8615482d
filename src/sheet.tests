import ./geometry { Point }
import ./ground
import ./job { Job }
import ./printout {
  all_between, area_in, attribute, rows_in, segments_in, sheet_for, texts_in, whole,
}
import ./samples { Sketch, Trail, job_with }
import ./survey

test "the sheet shows the checked paths, and its loads add up to its total" (
  sketch: Sketch,
  degrees: u8,
) {
  field = sketch.job()
  choice = planner.choose(field, F64(degrees)) catch _ { return }
  source = draw(choice)
  rows = rows_in(source)
  groups = all_between(source, `<g id="flight-`, "</g>")
  expect rows.size == choice.plan.flights.size and groups.size == rows.size
  expect rows.sum(row => row[3]) == whole(all_between(source, "Total load ", " g<")[0])
  [flight_count, pass_count, grams] = texts_in(source)[1]
      .split(',')
      .map(phrase => whole(phrase[..phrase.bytes.skip(0, ascii_set("0123456789 "))]))
    else panic("the summary has three figures")
  expect flight_count == rows.size
  expect pass_count == rows.sum(row => row[1]) and grams == rows.sum(row => row[3])

  for i, flight in choice.plan.flights {
    passes = segments_in(groups[i], "passes", field.stops[0])
    transit = segments_in(groups[i], "transit", field.stops[0])
    expect passes == flight.passes()
    expect transit == flight.legs.filter(leg => leg.pass is none).map(leg => leg.path)
    metres = (passes + transit).sum(path => path.length()).ceil_div(100)
    expect rows[i] == [i + 1, passes.size, metres, flight.load_grams]
  }
}

test "three warnings have a line each on the first page, under the tallest map" {
  var field = Job {
    ..job_with([samples.tree(900, 0, 5)]),
    boundary: samples.rectangle(0, 0, 100, 237),
    least_load_grams: 1_000,
  }

  field.drone.range = 40_000
  source = sheet_for(field)
  expect attribute(all_between(source, "<svg x=", ">")[0], "height") == map_room.height

  // These are in order down the page, and the last A is a patch's letter.
  var above = 0.0
  for words in [
    "Red edge", "out of range", "under the least", "is far", ">A<", ">Flight<", "Total",
  ] {
    element = source.lines().last_where(line => line.contains(words)) else panic("no {words}")
    text = all_between(element, "<text", ">")[0]
    expect above + attribute(text, "font-size") < attribute(text, "y") <= page_height - margin
    above = attribute(text, "y")
  }
}

test "a field's name can't break the SVG" {
  source = sheet_for(Job { ..job_with([]), name: "<b>A & B\u{0}" })
  expect texts_in(source)[0] == "&lt;b&gt;A &amp; B "
}

test "a long title is set smaller, to stay on the page" {
  (letters, size) = each((20, 6.0), (50, 3.72))
  expect attribute(sheet_for(Job { ..job_with([]), name: "W".repeat(letters) }), "font-size")
    == size
}

test "the longest settings are set smaller, but only if they list a load step" {
  (load_step_grams, size) = each((1, 2.8), (50_000, 2.54))
  field = Job {
    ..job_with([]),
    boundary: samples.rectangle(0, 0, 101, 200),
    clearance: 999_999,
    least_load_grams: 10_000_000,
    drone: job.Drone {
      width: 10_025,
      grams_per_hectare: 10_999_999,
      hopper_grams: 100_000_000,
      range: 99_999_999,
      load_step_grams,
    },
  }

  source = sheet_for(field)
  line = source.lines().first_where(line => line.contains(">Width ")) else panic("no settings")
  expect attribute(line, "font-size") == size
}

test "the sheet says what's sown and what isn't" {
  texts = texts_in(sheet_for(Job { ..job_with([]), boundary: samples.rectangle(0, 0, 105, 205) }))
  expect texts.has("Sown 2.05 ha, unsown 1 025 m²")
  expect texts.count(text => text == "A") == 2  // on the map and in the list
}

test "seed that falls over the fence isn't counted as sown ground" {
  var field = job_with([])
  field.boundary = [(0, 0), (79, 0), (79, 100_000), (0, 100_000)].map(((x, y)) => Point { x, y })
  field.drone.width = 80
  expect texts_in(sheet_for(field)).first_where(text => text.starts_with("Sown "))
    == "Sown 790 m², unsown 0 m²"
}

fn expect_areas_add_up(field: Job, degrees: F64) {
  choice = planner.choose(field, degrees) catch _ { return }
  [(sown, sown_rounding), (unsown, unsown_rounding)] = all_between(draw(choice), ">Sown ", "<")[0]
      .split_text(", unsown ")
      .map(figure => area_in(figure))
    else panic("there are two figures")
  sowable = survey.of(field, degrees, []).sowable
  expect (sown + unsown).is_near(sowable, survey.margin(sowable) + sown_rounding + unsown_rounding)
}

test "the sown and unsown areas add up to the field less its obstacles" (
  sketch: Sketch,
  degrees: u8,
) {
  expect_areas_add_up(sketch.job(), F64(degrees))
}

test "the sown and unsown areas add up around a line, which encloses nothing" (
  sketch: Sketch,
  trail: Trail,
  degrees: u8,
) {
  expect_areas_add_up(sketch.job_with(trail), F64(degrees))
}

type NarrowWidth = Int where 10 <= it <= 400
type Spare = Int where -4 <= it <= 4

test "the sown and unsown areas add up in a narrow bed that the swaths only just fit" (
  width: NarrowWidth,
  swaths: samples.SwathCount,
  spare: Spare,
  degrees: u8,
) {
  east = swaths * width + spare
  frame = ground.Frame(ground.Heading { degrees: F64(degrees), anchor: Point { x: 0, y: 0 } })
  var field = job_with([])
  field.boundary = [(0, 0), (east, 0), (east, 50_000), (0, 50_000)].map(
    ((across, along)) => frame.point(ground.Spot { along: F64(along), across: F64(across) })
  )
  field.drone.width = width
  expect_areas_add_up(field, F64(degrees))
}
