import random
import ./geometry { Point }
import ./job { Job }
import ./legibility { expect_labels_clear }
import ./printout {
  Mark, all_between, area_in, attribute, corners_in, ground_at, leaders_in, marks_in, over_the_map,
  rows_in, segments_in, sheet_for, texts_in, view_of, whole,
}
import ./samples { Away, MoreStops, Sketch, Trail, at, farm_with, job_with, planned }
import ./survey

test "the sheet shows the checked paths, and its loads add up to its total" (
  sketch: Sketch,
  degrees: u8,
) {
  field = sketch.job()
  choice = planner.choose(field, F64(degrees)) catch _ { return }
  source = draw(choice)
  rows = rows_in(source)
  groups = all_between(source, `<g id="flight-`, "</g>")
  expect rows.size == choice.plan.flights.size and groups.size == rows.size
  expect rows.sum(row => row[3]) == whole(all_between(source, "Total load ", " g<")[0])
  [flight_count, pass_count, grams] = texts_in(source)[1]
      .split(',')
      .map(phrase => whole(phrase[..phrase.bytes.skip(0, ascii_set("0123456789 "))]))
    else panic("the summary has three figures")
  expect flight_count == rows.size
  expect pass_count == rows.sum(row => row[1]) and grams == rows.sum(row => row[3])

  for i, flight in choice.plan.flights {
    passes = segments_in(groups[i], "passes", field.stops[0])
    transit = segments_in(groups[i], "transit", field.stops[0])
    expect passes == flight.passes()
    expect transit == flight.legs.filter(leg => leg.pass is none).map(leg => leg.path)
    metres = (passes + transit).sum(path => path.length()).ceil_div(100)
    expect rows[i] == [i + 1, passes.size, metres, flight.load_grams]
  }
}

test "the map numbers every flight, and paints only its swaths over the unsown field" (
  sketch: Sketch,
  degrees: u8,
) {
  field = sketch.job()
  choice = planner.choose(field, F64(degrees)) catch _ { return }
  source = draw(choice)
  over_unsown = source.cut_text(`fill="url(#unsown)"`).1 else panic("the field is painted")
  painted =
    all_between(over_unsown, "<path ", "/>").filter(path => path.starts_with(`class="swaths"`))
  expect painted.map(path => segments_in(path, "swaths", field.stops[0]))
    == choice.plan.flights.map(flight => flight.passes())
  expect painted.all(path => attribute(path, "stroke-width") == F64(field.drone.width))

  written = Set.of(texts_in(over_the_map(source)))
  for number in 1..=choice.plan.flights.size { expect written.has("{number}") }
}

test "the map and the scale bar are true to the printed scale" {
  source = sheet_for(job_with([]))
  expect source.contains(`width="210.00mm" height="297.00mm" viewBox="0 0 210.00 297.00"`)
  expect source.contains(`@page{size:A4;margin:0}`)
  expect source.contains("Scale 1:1 500 ")

  // 180 mm of paper shows 270 m of ground, and 50 m takes 33.33 mm.
  inner = all_between(source, "<svg x=", ">")[0]
  expect attribute(inner, "width") == 180.0
  expect all_between(inner, `viewBox="`, `"`)[0].words().get(2) == "27000.00"
  bar = all_between(source, `<g id="scale-bar">`, "</g>")[0]
  expect attribute(bar, "width") == 33.33 and texts_in(bar) == ["50 m"]
}

test "so they are for any field, and the map lines up with its refill mark" (
  sketch: Sketch,
  degrees: u8,
) {
  source = draw(planner.choose(sketch.job(), F64(degrees)) catch _ { return })
  mm_per_cm = 10.0 / F64(whole(all_between(source, "Scale 1:", " when")[0]))
  inner = all_between(source, "<svg", ">")[1]
  [left, top, width, height] = all_between(inner, `viewBox="`, `"`)[0]
      .words()
      .map(word => mm_per_cm * (word.to_float() else panic("{word} is a number")))
    else panic("a viewBox has four numbers")
  expect attribute(inner, "width").is_near(width, 0.01)
  expect attribute(inner, "height").is_near(height, 0.01)

  bar = all_between(source, `<g id="scale-bar">`, "</g>")[0]
  bar_metres = whole(texts_in(bar)[0].trim_suffix(" m"))
  expect attribute(bar, "width").is_near(F64(100 * bar_metres) * mm_per_cm, 0.01)

  // The mark is a square of 4.4 mm, under the letter.
  mark =
    all_between(source.cut_text(">R</text>").0, "<rect", ">").last() else panic("there's a mark")
  expect (attribute(mark, "x") + 2.2).is_near(attribute(inner, "x") - left, 0.01)
  expect (attribute(mark, "y") + 2.2).is_near(attribute(inner, "y") - top, 0.01)
}

test "the whole field is striped, and each obstacle is painted at its true size" (
  sketch: Sketch,
  degrees: u8,
) {
  field = sketch.job()
  source = draw(planner.choose(field, F64(degrees)) catch _ { return })
  paths = all_between(source, "<path ", "/>")
  expect paths[0].contains("url(#unsown)")
    and corners_in(paths[0], field.stops[0]) == field.boundary

  filled =
    paths.filter(path => job.Kind.all.any(kind => path.contains("fill=\"{svg.fill_of(kind)}")))
  shapes = filled.map(path => (corners_in(path, field.stops[0]), attribute(path, "stroke-width")))
  expect shapes.size == field.areas.size
  expect paths[0].contains(`Z"`) and filled.all(path => path.contains(`Z"`))
  for area in field.areas {
    expect shapes.any(((corners, pen)) => corners == area.outline and pen == F64(2 * area.radius))
  }
}

test "a line is painted through its points, and is neither closed nor filled" (trail: Trail) {
  line = trail.area()
  source = draw(planner.choose(job_with([line]), 0.0) catch _ { return })
  [group] = all_between(source, `<g stroke-linecap="round">`, "</g>") else panic("one area")
  [edge, body] = all_between(group, "<path ", "/>") else panic("two pens")
  for path in [edge, body] {
    expect corners_in(path, at(0, 0)) == line.outline and not path.contains("Z")
  }

  expect body.contains(`fill="none"`) and not edge.contains("fill=")
  expect body.contains("stroke=\"{svg.fill_of(line.kind)}\"")
  expect attribute(body, "stroke-width") == F64(2 * line.radius)
}

test "the sheet says what's sown and what isn't" {
  texts = texts_in(sheet_for(Job { ..job_with([]), boundary: samples.rectangle(0, 0, 105, 205) }))
  expect texts.has("Sown 2.05 ha, unsown 1 025 m²")
  expect texts.count(text => text == "A") == 2  // on the map and in the list
}

test "seed that falls over the fence isn't counted as sown ground" {
  var field = job_with([])
  field.boundary = [(0, 0), (79, 0), (79, 100_000), (0, 100_000)].map(((x, y)) => Point { x, y })
  field.drone.width = 80
  expect texts_in(sheet_for(field)).first_where(text => text.starts_with("Sown "))
    == "Sown 790 m², unsown 0 m²"
}

test "a long list of flights runs on to more pages, and keeps off their edges" {
  var field = job_with([])
  field.drone.hopper_grams = 200
  source = sheet_for(field)
  expect rows_in(source).size == 200
  expect attribute(source, "height") == 2.0 * 297.0
  for row in all_between(source, `<g class="load">`, "</g>") {
    expect 12.0 < attribute(row, "y") % 297.0 < 285.0
  }
}

test "three warnings have a line each on the first page, under the tallest map" {
  var field = Job {
    ..job_with([samples.tree(900, 0, 5)]),
    boundary: samples.rectangle(0, 0, 100, 237),
    least_load_grams: 1_000,
  }

  field.drone.range = 40_000
  source = sheet_for(field)
  expect attribute(all_between(source, "<svg x=", ">")[0], "height") == map_room.height

  // These are in order down the page, and the last A is a patch's letter.
  var above = 0.0
  for words in [
    "Red edge", "out of range", "under the least", "is far", ">A<", ">Flight<", "Total",
  ] {
    element = source.lines().last_where(line => line.contains(words)) else panic("no {words}")
    text = all_between(element, "<text", ">")[0]
    expect above + attribute(text, "font-size") < attribute(text, "y") <= page_height - margin
    above = attribute(text, "y")
  }
}

test "a name can't break the file" {
  source = sheet_for(Job { ..job_with([]), name: "<b>A & B\u{0}" })
  expect texts_in(source)[0] == "&lt;b&gt;A &amp; B "
}

test "no name changes the figures or the paths" (name: Text) {
  plain = sheet_for(job_with([samples.tree(50, 50, 3)]))
  named = sheet_for(Job { ..job_with([job.Area { ..samples.tree(50, 50, 3), name }]), name })
  expect rows_in(named) == rows_in(plain)
  expect all_between(named, `<g id="flight-`, "</g>")
    == all_between(plain, `<g id="flight-`, "</g>")
}

test "a long title is set smaller, to stay on the page" {
  (letters, size) = each((20, 6.0), (50, 3.72))
  expect attribute(sheet_for(Job { ..job_with([]), name: "W".repeat(letters) }), "font-size")
    == size
}

test "so are the longest settings, but only if they list a load step" {
  (load_step_grams, size) = each((1, 2.8), (50_000, 2.54))
  field = Job {
    ..job_with([]),
    boundary: samples.rectangle(0, 0, 101, 200),
    clearance: 999_999,
    least_load_grams: 10_000_000,
    drone: job.Drone {
      width: 10_025,
      grams_per_hectare: 10_999_999,
      hopper_grams: 100_000_000,
      range: 99_999_999,
      load_step_grams,
    },
  }

  source = sheet_for(field)
  line = source.lines().first_where(line => line.contains(">Width ")) else panic("no settings")
  expect attribute(line, "font-size") == size
}

fn expect_areas_add_up(field: Job, degrees: F64) {
  choice = planner.choose(field, degrees) catch _ { return }
  [(sown, sown_rounding), (unsown, unsown_rounding)] = all_between(draw(choice), ">Sown ", "<")[0]
      .split_text(", unsown ")
      .map(figure => area_in(figure))
    else panic("there are two figures")
  sowable = survey.of(field, degrees, []).sowable
  expect (sown + unsown).is_near(sowable, survey.margin(sowable) + sown_rounding + unsown_rounding)
}

test "the sown and unsown areas add up to the field less its obstacles" (
  sketch: Sketch,
  degrees: u8,
) {
  expect_areas_add_up(sketch.job(), F64(degrees))
}

test "they add up around a line, which encloses nothing" (
  sketch: Sketch,
  trail: Trail,
  degrees: u8,
) {
  expect_areas_add_up(sketch.job_with(trail), F64(degrees))
}

type NarrowWidth = Int where 10 <= it <= 400
type Spare = Int where -4 <= it <= 4

test "they also add up in a narrow bed that the swaths only just fit" (
  width: NarrowWidth,
  swaths: samples.SwathCount,
  spare: Spare,
  degrees: u8,
) {
  east = swaths * width + spare
  frame = ground.Frame(ground.Heading { degrees: F64(degrees), anchor: Point { x: 0, y: 0 } })
  var field = job_with([])
  field.boundary = [(0, 0), (east, 0), (east, 50_000), (0, 50_000)].map(
    ((across, along)) => frame.point(ground.Spot { along: F64(along), across: F64(across) })
  )
  field.drone.width = width
  expect_areas_add_up(field, F64(degrees))
}

// Reads the list as the crew would, and follows each row's flight on the map.
test "each flight is listed under the stop that it's flown from, and the stops' seed adds up" (
  sketch: Sketch,
  more: MoreStops,
  least_load_grams: u8,
  degrees: u8,
) {
  field = Job { ..more.added_to(sketch.job()), least_load_grams }
  source = draw(planner.choose(field, F64(degrees)) catch _ { return })
  groups = all_between(source, `<g id="flight-`, "</g>")
  origin = field.stops[whole(all_between(source, "in metres from R", ".")[0]) - 1]
  sections = source.cut_text(">R1: ").1 else panic("the first stop has a line")
  var listed = 0, total = 0
  for stop, point in field.stops {
    from_line = if stop == 0 {
      sections
    } else {
      sections.cut_text(">R{stop + 1}: ").1 else panic("no line")
    }

    rows = rows_in(from_line.cut_text(">R{stop + 2}: ").0)
    grams = rows.sum(row => row[3])
    expect from_line.cut('<').0 == match rows.size {
      0 => "no flights"
      1 => "1 flight, {grouped(grams)} g of seed"
      else => "{grouped(rows.size)} flights, {grouped(grams)} g of seed"
    }

    if listed == 0 and not rows.is_empty() { expect point == origin }
    for row in rows {
      legs = segments_in(groups[listed], "passes", origin)
        + segments_in(groups[listed], "transit", origin)
      expect legs.any(leg => leg.from == point) and legs.any(leg => leg.to == point)
      listed += 1
      expect row[0] == listed
    }

    total += grams
  }

  expect listed == groups.size and total == whole(all_between(source, "Total load ", " g<")[0])
}

// Each stop has 100 flights. The first page holds some 40, so R2 begins in the fifth of six
// columns.
test "a stop's rows are named again in each column that they run on to" {
  var field = Job { ..job_with([]), stops: [at(50, 0), at(50, 200)] }
  field.drone.hopper_grams = 200
  expect texts_in(sheet_for(field)).filter(text => text.ends_with("continued"))
    == ["R1, continued", "R1, continued", "R1, continued", "R1, continued", "R2, continued"]
}

test "an unused stop doesn't move the map, and the grid is from the first one that's used" {
  alone = sheet_for(job_with([]))
  source = sheet_for(Job { ..job_with([]), stops: [at(-9_000, 0), at(0, 0), at(0, 9_000)] })
  expect source.cut_text("</svg>").0 == alone.cut_text("</svg>").0
  expect source.contains("The grid is in metres from R2.")
  expect alone.contains("The grid is in metres from the refill point.")
}

fn gap_to(area: job.Area, place: Place, view: View) -> F64 {
  (x, y) = ground_at(place, view)
  samples.distance_to_area(area, x, y) / view.on_ground(1.0)
}

fn expect_named(shape: job.Area) {
  named = job.Area { ..shape, name: "Arroyo" }
  choice = planned(job_with([named]))
  expect names_in(draw(choice)) is [name] and name.gap_to(named, view_of(choice)) <= 3.0
  expect_names_right(choice)
}

test "a bent pond's name is on the pond, and not on the ground inside its bend" {
  shore = samples.outline([(20, 20), (95, 20), (95, 25), (25, 25), (25, 180), (20, 180)])
  expect_named(samples.area(:pond, shore))
}

test "a power line that runs far off the map still has its name" {
  line = samples.area(:no_fly_zone, [at(-50, 190), at(3_000, 190)])
  expect_named(job.Area { ..line, radius: 500 })
}

fn expect_named_if_shown(shape: job.Area) {
  named = job.Area { ..shape, name: "Arroyo" }
  expect_names_right(planner.choose(job_with([named]), 0.0) catch _ { return })
}

type Spoke = Int where 200 <= it <= 60_000
type Spokes = List<Spoke> where 1 <= it.size <= 9

// The stars are jagged, and many run off the map. So do most of the zones.
test "an area that shows on the map has its name on it or beside it" (
  spokes: Spokes,
  middle: (samples.Place, samples.Place),
  zone: samples.WideZone,
) {
  jagged = samples.star(middle.0, middle.1, spokes.map(spoke => Int(spoke)))
  expect_named_if_shown(job.Area { ..samples.area(:pond_to_fly_over, jagged), radius: 100 })
  expect_named_if_shown(zone.area())
}

test "so has a line, and not where its ends would be joined" (trail: Trail) {
  expect_named_if_shown(trail.area())
}

test "a line's name is written once" {
  bend = samples.line(:no_fly_zone, [(20, 20), (20, 180), (90, 180)], 2)
  expect_named(bend)
  expect sheet_for(job_with([job.Area { ..bend, name: "Arroyo" }])).count("Arroyo") == 1
}

// Some names, and how many millimetres wide a browser sets them.
const measured_names: List<(Text, F64)> = [
  ("7", 1.39),
  ("Antena", 7.92),
  ("Arroyo", 7.36),
  ("Casa", 5.84),
  ("Cortina de eucaliptos del puesto viejo", 41.55),
  ("Galpón", 8.06),
  ("Isla", 3.89),
  ("Laguna", 8.34),
  ("Línea de alta tensión", 23.21),
  ("MOLINO WILLIAMS", 22.50),
  ("Ñandubay (jagüel Nº 2)", 25.93),
]

// A name as it's printed. `baseline` is under its middle.
data Name { text: Text, baseline: Place, width: F64 }

fn names_in(source: Str) -> List<Name> {
  all_between(over_the_map(source), `<g font-style="italic"`, "</g>").map(group => {
    text = texts_in(group)[0]
    (_, width) =
      measured_names.first_where(known => known.0 == text) else panic("{text} isn't whole")
    expect attribute(group, "textLength").is_near(width, 0.05)
    Name { text, baseline: Place { x: attribute(group, "x"), y: attribute(group, "y") }, width }
  })
}

// All that it may cover, with its accents, tails and white border.
fn Name.cover(self) -> Mark {
  Mark {
    centre: Place { ..@baseline, y: @baseline.y - 0.84 },
    half_width: @width / 2.0 + 0.3,
    half_height: 1.66,
    label: @text,
  }
}

fn Name.touches(self, place: Place) -> Bool {
  @cover().overlaps(Mark { centre: place, radius: 0.2, label: none })
}

// Places all over a rectangle and its sides, no more than `pitch` apart.
fn Mark.places(self, pitch: F64) -> List<Place> {
  spread(@centre.x, @half_width, pitch)
    .flat_map(x => spread(@centre.y, @half_height, pitch).map(y => Place { x, y }))
}

fn spread(middle: F64, half: F64, pitch: F64) -> List<F64> {
  steps = nearest((2.0 * half / pitch).ceil())
  List.filled_by(steps + 1, i => middle + half * (2.0 * F64(i) / F64(steps) - 1.0))
}

// A red edge is the quarter of a millimetre around an area.
fn Mark.covers_red_edge(self, area: job.Area, view: View) -> Bool {
  area.kind is not :pond_to_fly_over
    and gap_to(area, @centre, view) < @half_width + @half_height
    and @places(0.2).any(place => 0.0 < gap_to(area, place, view) <= 0.25)
}

// Each name is whole and inside the map, and touches no red edge, no mark and no other name.
fn expect_names_clear(source: Str, field: Job, view: View) {
  (names, marks) = (names_in(source), marks_in(source))
  for name in names {
    cover = name.cover()
    expect not field.areas.any(area => cover.covers_red_edge(area, view))
    expect not marks.any(mark => cover.overlaps(Mark { ..mark, radius: mark.radius + 0.15 }))
    expect names.count(other => cover.overlaps(other.cover())) == 1
    expect cover.places(50.0).all(place => view.panel.has(place))
  }
}

// The millimetres from its small letters to the area.
fn Name.gap_to(self, area: job.Area, view: View) -> F64 {
  letters = Mark {
    centre: Place { ..@baseline, y: @baseline.y - 0.65 },
    half_width: @width / 2.0,
    half_height: 0.65,
    label: none,
  }

  letters.places(0.2).map(place => gap_to(area, place, view)).min_by(gap => gap)
    else panic("it has a corner")
}

// Whether a name this wide could stand at any of the places, with 2 mm to spare on every side.
fn has_room(width: F64, places: [Place], source: Str, field: Job, view: View) -> Bool {
  taken = marks_in(source) + names_in(source).map(name => name.cover())
  places.any(centre => {
    room = Mark { centre, half_width: width / 2.0 + 2.3, half_height: 3.7, label: none }
    not taken.any(mark => room.overlaps(mark))
      and room.places(50.0).all(place => view.panel.has(place))
      and not field.areas.any(area => room.covers_red_edge(area, view))
  })
}

// Each name is clear, and within 3 mm of its own area, or else as near as there's room for and with
// a line to it. It's only left out for want of room. No two areas may have the same name.
fn expect_names_right(choice: Choice) {
  (source, field, view) = (draw(choice), choice.plan.job, view_of(choice))
  expect_names_clear(source, field, view)
  expect_labels_clear(choice)

  (names, grid) = (names_in(source), view.panel.rows(4.0).join([]))
  for (text, width) in measured_names {
    area = field.areas.first_where(area => area.name == text) else continue
    expect names.count(name => name.text == text) <= 1
    name = names.first_where(name => name.text == text) else {
      is_shown = grid.any(place => gap_to(area, place, view) == 0.0)
        or area.outline.any(point => view.panel.has(view.place(point)))
      expect not is_shown or not has_room(width, grid, source, field, view)
      continue
    }

    lines = leaders_in(source).filter(line => name.touches(line.to))
    expect name.gap_to(area, view) <= 3.0 or lines.size == 1
    for line in lines {
      expect view.panel.has(line.from) and gap_to(area, line.from, view) <= 0.3
      nearer = grid.filter(place => place.distance_to(line.from) < line.to.distance_to(line.from))
      expect not has_room(width, nearer, source, field, view)
    }
  }
}

fn building(name: Str, west: Int, south: Int, east: Int, north: Int) -> job.Area {
  job.Area { ..samples.area(:no_fly_zone, samples.rectangle(west, south, east, north)), name }
}

fn expect_farm_named(areas: [job.Area], totals: Str) {
  choice = planned(farm_with(copy areas), none)
  expect summary(choice) == "{totals} of seed" and names_in(draw(choice)).size == areas.size
  expect_names_right(choice)
}

test "a mast's name doesn't hide it" {
  expect_farm_named([building("Antena", 200, 300, 204, 304)], "49 flights, 121 passes, 1 399 527 g")
}

test "a power line's name isn't cut by the flights' numbers" {
  wires = samples.area(:no_fly_zone, [at(400, 100), at(400, 600)])
  expect_farm_named(
    [job.Area { ..wires, name: "Línea de alta tensión", radius: 500 }],
    "48 flights, 116 passes, 1 374 132 g",
  )
}

test "the names of a house and its shed stand apart" {
  expect_farm_named(
    [building("Casa", 600, 300, 615, 312), building("Galpón", 625, 300, 645, 312)],
    "49 flights, 120 passes, 1 396 916 g",
  )
}

test "so do the names of a pond and its island" {
  pond = job.Area { ..building("Laguna", 300, 250, 500, 450), kind: :pond }
  island = job.Area { ..building("Isla", 380, 330, 420, 370), kind: :trees }
  expect_farm_named([pond, island], "45 flights, 133 passes, 1 284 920 g")
}

test "a shed's name isn't cut by the refill point's mark" {
  expect_farm_named([building("Galpón", 410, -16, 422, -6)], "49 flights, 116 passes, 1 400 000 g")
}

// An area for each name, of any kind, shape and size. They're often crowded together.
fn farmyard(seed: u64) -> List<job.Area> {
  var rng = random.new(seed)
  side = [1_000, 5_000, 30_000][rng.below(3)]
  (west, south) = (rng.below(30_001 - side) - 15_000, rng.below(30_001 - side) - 15_000)
  measured_names.map(((name, _)) => {
    (x, y, size) = (west + rng.below(side), south + rng.below(side), [50, 500, 3_000][rng.below(3)])
    outline = samples.star(x, y, List.filled_by(1 + rng.below(6), _ => size + rng.below(size)))
    is_line = outline.size > 2 and rng.below(3) == 0
    radius = if is_line or outline.size < 3 or rng.below(3) == 0 { 1 + rng.below(size) } else { 0 }
    job.Area { name, kind: job.Kind.all[rng.below(job.Kind.all.size)], outline, radius, is_line }
  })
}

test "every name can be read whole, points to its own area and hides no red edge" (
  sketch: Sketch,
  seed: u64,
  more: MoreStops?,
  away: Away?,
  degrees: u8,
) {
  var field = if more is some(stops) { stops.added_to(sketch.job()) } else { sketch.job() }
  field.areas.append(farmyard(seed))
  for edit stop in field.stops { stop.x -= away else 0 }
  field.drone.range += 2 * (away else 0)
  expect_names_right(planner.choose(field, F64(degrees)) catch _ { return })
}

// The map is low, and has room for only a few of the 40 names.
test "names that are off limits get their places first, and every flight keeps its number" {
  hazards =
    List.filled_by(4, i => building("Línea de alta tensión", 400 * i + 90, 10, 400 * i + 94, 14))
  others = List.filled_by(36, i => job.Area {
    ..samples.tree(40 * i + 30, 20, 1),
    kind: if i % 2 == 0 { :pond } else { :trees },
  })

  [crowded, alone] = ["MOLINO WILLIAMS", ""].map(name => {
    var field = farm_with(others.map(area => job.Area { ..area, name }) + hazards)
    field.boundary = samples.rectangle(0, 0, 1_600, 30)
    choice = planned(field, 90.0)
    expect_labels_clear(choice)
    expect_names_clear(draw(choice), field, view_of(choice))
    names_in(draw(choice))
  }) else panic("two sheets")

  expect alone.size == 4 and 4 < crowded.size < 40
  expect crowded.filter(name => name.text == hazards[0].name) == alone
}

test "a name that's wider than the map is left out, and so is a blank one" {
  mast = building(each("W".repeat(80), " \n "), 50, 50, 54, 54)
  expect sheet_for(job_with([mast])) == sheet_for(job_with([job.Area { ..mast, name: "" }]))
}
