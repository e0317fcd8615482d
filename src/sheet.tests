import ./geometry { Point }
import ./job { Job }
import ./printout {
  all_between, area_in, attribute, corners_in, over_the_map, rows_in, segments_in, sheet_for,
  texts_in, whole,
}
import ./samples { MoreStops, Sketch, Trail, at, job_with }
import ./survey

test "the sheet shows the checked paths, and its loads add up to its total" (
  sketch: Sketch,
  degrees: u8,
) {
  field = sketch.job()
  choice = planner.choose(field, F64(degrees)) catch _ { return }
  source = draw(choice)
  rows = rows_in(source)
  groups = all_between(source, `<g id="flight-`, "</g>")
  expect rows.size == choice.plan.flights.size and groups.size == rows.size
  expect rows.sum(row => row[3]) == whole(all_between(source, "Total load ", " g<")[0])
  [flight_count, pass_count, grams] = texts_in(source)[1]
      .split(',')
      .map(phrase => whole(phrase[..phrase.bytes.skip(0, ascii_set("0123456789 "))]))
    else panic("the summary has three figures")
  expect flight_count == rows.size
  expect pass_count == rows.sum(row => row[1]) and grams == rows.sum(row => row[3])

  for i, flight in choice.plan.flights {
    passes = segments_in(groups[i], "passes", field.stops[0])
    transit = segments_in(groups[i], "transit", field.stops[0])
    expect passes == flight.passes()
    expect transit == flight.legs.filter(leg => leg.pass is none).map(leg => leg.path)
    metres = (passes + transit).sum(path => path.length()).ceil_div(100)
    expect rows[i] == [i + 1, passes.size, metres, flight.load_grams]
  }
}

test "the map numbers every flight, and paints only its swaths over the unsown field" (
  sketch: Sketch,
  degrees: u8,
) {
  field = sketch.job()
  choice = planner.choose(field, F64(degrees)) catch _ { return }
  source = draw(choice)
  over_unsown = source.cut_text(`fill="url(#unsown)"`).1 else panic("the field is painted")
  painted =
    all_between(over_unsown, "<path ", "/>").filter(path => path.starts_with(`class="swaths"`))
  expect painted.map(path => segments_in(path, "swaths", field.stops[0]))
    == choice.plan.flights.map(flight => flight.passes())
  expect painted.all(path => attribute(path, "stroke-width") == F64(field.drone.width))

  written = Set.of(texts_in(over_the_map(source)))
  for number in 1..=choice.plan.flights.size { expect written.has("{number}") }
}

test "the map and the scale bar are true to the printed scale" {
  source = sheet_for(job_with([]))
  expect source.contains(`width="210.00mm" height="297.00mm" viewBox="0 0 210.00 297.00"`)
  expect source.contains(`@page{size:A4;margin:0}`)
  expect source.contains("Scale 1:1 500 ")

  // 180 mm of paper shows 270 m of ground, and 50 m takes 33.33 mm.
  inner = all_between(source, "<svg x=", ">")[0]
  expect attribute(inner, "width") == 180.0
  expect all_between(inner, `viewBox="`, `"`)[0].words().get(2) == "27000.00"
  bar = all_between(source, `<g id="scale-bar">`, "</g>")[0]
  expect attribute(bar, "width") == 33.33 and texts_in(bar) == ["50 m"]
}

test "so they are for any field, and the map lines up with its refill mark" (
  sketch: Sketch,
  degrees: u8,
) {
  source = draw(planner.choose(sketch.job(), F64(degrees)) catch _ { return })
  mm_per_cm = 10.0 / F64(whole(all_between(source, "Scale 1:", " when")[0]))
  inner = all_between(source, "<svg", ">")[1]
  [left, top, width, height] = all_between(inner, `viewBox="`, `"`)[0]
      .words()
      .map(word => mm_per_cm * (word.to_float() else panic("{word} is a number")))
    else panic("a viewBox has four numbers")
  expect attribute(inner, "width").is_near(width, 0.01)
  expect attribute(inner, "height").is_near(height, 0.01)

  bar = all_between(source, `<g id="scale-bar">`, "</g>")[0]
  bar_metres = whole(texts_in(bar)[0].trim_suffix(" m"))
  expect attribute(bar, "width").is_near(F64(100 * bar_metres) * mm_per_cm, 0.01)

  // The mark is a square of 4.4 mm, under the letter.
  mark =
    all_between(source.cut_text(">R</text>").0, "<rect", ">").last() else panic("there's a mark")
  expect (attribute(mark, "x") + 2.2).is_near(attribute(inner, "x") - left, 0.01)
  expect (attribute(mark, "y") + 2.2).is_near(attribute(inner, "y") - top, 0.01)
}

test "the whole field is striped, and each obstacle is painted at its true size" (
  sketch: Sketch,
  degrees: u8,
) {
  field = sketch.job()
  source = draw(planner.choose(field, F64(degrees)) catch _ { return })
  paths = all_between(source, "<path ", "/>")
  expect paths[0].contains("url(#unsown)")
    and corners_in(paths[0], field.stops[0]) == field.boundary

  filled =
    paths.filter(path => job.Kind.all.any(kind => path.contains("fill=\"{svg.fill_of(kind)}")))
  shapes = filled.map(path => (corners_in(path, field.stops[0]), attribute(path, "stroke-width")))
  expect shapes.size == field.areas.size
  expect paths[0].contains(`Z"`) and filled.all(path => path.contains(`Z"`))
  for area in field.areas {
    expect shapes.any(((corners, pen)) => corners == area.outline and pen == F64(2 * area.radius))
  }
}

test "a line is painted through its points, and is neither closed nor filled" (trail: Trail) {
  line = trail.area()
  source = draw(planner.choose(job_with([line]), 0.0) catch _ { return })
  [group] = all_between(source, `<g stroke-linecap="round">`, "</g>") else panic("one area")
  [edge, body] = all_between(group, "<path ", "/>") else panic("two pens")
  for path in [edge, body] {
    expect corners_in(path, at(0, 0)) == line.outline and not path.contains("Z")
  }

  expect body.contains(`fill="none"`) and not edge.contains("fill=")
  expect body.contains("stroke=\"{svg.fill_of(line.kind)}\"")
  expect attribute(body, "stroke-width") == F64(2 * line.radius)
}

test "the sheet says what's sown and what isn't" {
  texts = texts_in(sheet_for(Job { ..job_with([]), boundary: samples.rectangle(0, 0, 105, 205) }))
  expect texts.has("Sown 2.05 ha, unsown 1 025 m²")
  expect texts.count(text => text == "A") == 2  // on the map and in the list
}

test "seed that falls over the fence isn't counted as sown ground" {
  var field = job_with([])
  field.boundary = [(0, 0), (79, 0), (79, 100_000), (0, 100_000)].map(((x, y)) => Point { x, y })
  field.drone.width = 80
  expect texts_in(sheet_for(field)).first_where(text => text.starts_with("Sown "))
    == "Sown 790 m², unsown 0 m²"
}

test "a long list of flights runs on to more pages, and keeps off their edges" {
  var field = job_with([])
  field.drone.hopper_grams = 200
  source = sheet_for(field)
  expect rows_in(source).size == 200
  expect attribute(source, "height") == 2.0 * 297.0
  for row in all_between(source, `<g class="load">`, "</g>") {
    expect 12.0 < attribute(row, "y") % 297.0 < 285.0
  }
}

test "three warnings have a line each on the first page, under the tallest map" {
  var field = Job {
    ..job_with([samples.tree(900, 0, 5)]),
    boundary: samples.rectangle(0, 0, 100, 237),
    least_load_grams: 1_000,
  }

  field.drone.range = 40_000
  source = sheet_for(field)
  expect attribute(all_between(source, "<svg x=", ">")[0], "height") == map_room.height

  // These are in order down the page, and the last A is a patch's letter.
  var above = 0.0
  for words in [
    "Red edge", "out of range", "under the least", "is far", ">A<", ">Flight<", "Total",
  ] {
    element = source.lines().last_where(line => line.contains(words)) else panic("no {words}")
    text = all_between(element, "<text", ">")[0]
    expect above + attribute(text, "font-size") < attribute(text, "y") <= page_height - margin
    above = attribute(text, "y")
  }
}

test "a name can't break the file" {
  source = sheet_for(Job { ..job_with([]), name: "<b>A & B\u{0}" })
  expect texts_in(source)[0] == "&lt;b&gt;A &amp; B "
}

test "a long title is set smaller, to stay on the page" {
  (letters, size) = each((20, 6.0), (50, 3.72))
  expect attribute(sheet_for(Job { ..job_with([]), name: "W".repeat(letters) }), "font-size")
    == size
}

test "so are the longest settings, but only if they list a load step" {
  (load_step_grams, size) = each((1, 2.8), (50_000, 2.54))
  field = Job {
    ..job_with([]),
    boundary: samples.rectangle(0, 0, 101, 200),
    clearance: 999_999,
    least_load_grams: 10_000_000,
    drone: job.Drone {
      width: 10_025,
      grams_per_hectare: 10_999_999,
      hopper_grams: 100_000_000,
      range: 99_999_999,
      load_step_grams,
    },
  }

  source = sheet_for(field)
  line = source.lines().first_where(line => line.contains(">Width ")) else panic("no settings")
  expect attribute(line, "font-size") == size
}

fn expect_areas_add_up(field: Job, degrees: F64) {
  choice = planner.choose(field, degrees) catch _ { return }
  [(sown, sown_rounding), (unsown, unsown_rounding)] = all_between(draw(choice), ">Sown ", "<")[0]
      .split_text(", unsown ")
      .map(figure => area_in(figure))
    else panic("there are two figures")
  sowable = survey.of(field, degrees, []).sowable
  expect (sown + unsown).is_near(sowable, survey.margin(sowable) + sown_rounding + unsown_rounding)
}

test "the sown and unsown areas add up to the field less its obstacles" (
  sketch: Sketch,
  degrees: u8,
) {
  expect_areas_add_up(sketch.job(), F64(degrees))
}

test "they add up around a line, which encloses nothing" (
  sketch: Sketch,
  trail: Trail,
  degrees: u8,
) {
  expect_areas_add_up(sketch.job_with(trail), F64(degrees))
}

type NarrowWidth = Int where 10 <= it <= 400
type Spare = Int where -4 <= it <= 4

test "they also add up in a narrow bed that the swaths only just fit" (
  width: NarrowWidth,
  swaths: samples.SwathCount,
  spare: Spare,
  degrees: u8,
) {
  east = swaths * width + spare
  frame = ground.Frame(ground.Heading { degrees: F64(degrees), anchor: Point { x: 0, y: 0 } })
  var field = job_with([])
  field.boundary = [(0, 0), (east, 0), (east, 50_000), (0, 50_000)].map(
    ((across, along)) => frame.point(ground.Spot { along: F64(along), across: F64(across) })
  )
  field.drone.width = width
  expect_areas_add_up(field, F64(degrees))
}

// Reads the list as the crew would, and follows each row's flight on the map.
test "each flight is listed under the stop that it's flown from, and the stops' seed adds up" (
  sketch: Sketch,
  more: MoreStops,
  least_load_grams: u8,
  degrees: u8,
) {
  field = Job { ..more.added_to(sketch.job()), least_load_grams }
  source = draw(planner.choose(field, F64(degrees)) catch _ { return })
  groups = all_between(source, `<g id="flight-`, "</g>")
  origin = field.stops[whole(all_between(source, "in metres from R", ".")[0]) - 1]
  sections = source.cut_text(">R1: ").1 else panic("the first stop has a line")
  var listed = 0, total = 0
  for stop, point in field.stops {
    from_line = if stop == 0 {
      sections
    } else {
      sections.cut_text(">R{stop + 1}: ").1 else panic("no line")
    }

    rows = rows_in(from_line.cut_text(">R{stop + 2}: ").0)
    grams = rows.sum(row => row[3])
    expect from_line.cut('<').0 == match rows.size {
      0 => "no flights"
      1 => "1 flight, {grouped(grams)} g of seed"
      else => "{grouped(rows.size)} flights, {grouped(grams)} g of seed"
    }

    if listed == 0 and not rows.is_empty() { expect point == origin }
    for row in rows {
      legs = segments_in(groups[listed], "passes", origin)
        + segments_in(groups[listed], "transit", origin)
      expect legs.any(leg => leg.from == point) and legs.any(leg => leg.to == point)
      listed += 1
      expect row[0] == listed
    }

    total += grams
  }

  expect listed == groups.size and total == whole(all_between(source, "Total load ", " g<")[0])
}

// Each stop has 100 flights. The first page holds some 40, so R2 begins in the fifth of six
// columns.
test "a stop's rows are named again in each column that they run on to" {
  var field = Job { ..job_with([]), stops: [at(50, 0), at(50, 200)] }
  field.drone.hopper_grams = 200
  expect texts_in(sheet_for(field)).filter(text => text.ends_with("continued"))
    == ["R1, continued", "R1, continued", "R1, continued", "R1, continued", "R2, continued"]
}

test "an unused stop doesn't move the map, and the grid is from the first one that's used" {
  alone = sheet_for(job_with([]))
  source = sheet_for(Job { ..job_with([]), stops: [at(-9_000, 0), at(0, 0), at(0, 9_000)] })
  expect source.cut_text("</svg>").0 == alone.cut_text("</svg>").0
  expect source.contains("The grid is in metres from R2.")
  expect alone.contains("The grid is in metres from the refill point.")
}
