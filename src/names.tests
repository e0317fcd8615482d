import random
import ./crowd { Footprint }
import ./floats { rounded_up }
import ./job { Job }
import ./legibility { expect_labels_clear }
import ./planner { Choice }
import ./printout {
  Mark, all_between, attribute, ground_at, leaders_in, marks_in, over_the_map, rows_in, sheet_for,
  texts_in, view_of, whole,
}
import ./samples {
  Away, MoreStops, Sketch, Trail, at, farm_with, job_with, planned, rectangle, tree,
}
import ./seed_model
import ./sheet
import ./symbols

// A metre is a millimetre, and the origin is in the middle.
fn square_view() -> View {
  panel = Panel { left: 0.0, top: 0.0, width: 100.0, height: 100.0 }
  View { panel, scale: 1_000, origin: at(0, 0), origin_place: panel.centre() }
}

fn tags_among(areas: [Area], marks: [Footprint], view: View) -> List<Tag> {
  var taken = Crowd(view.panel)
  for mark in marks { taken.add(mark.centre, mark.radius) }
  fit_all(areas, view, edit taken)
}

test "a name that's beside two areas has a line to its own" {
  (view, named) = (square_view(), Area { ..tree(0, 0, 1), name: "Ombú" })
  expect tags_among([named], [], view) is [alone] and alone.leader is none

  hedges = [-3, 3].map(north => Area {
    ..samples.area(:trees, [at(-30, north), at(30, north)]),
    radius: 30,
  })

  [tag] = tags_among([named, hedges[0], hedges[1]], [], view) else panic("there's one name")
  expect tag.leader is some(line) and line.from.distance_to(view.origin_place) <= 1.25
}

test "a name steps aside, so that its line doesn't run under a mark" {
  (view, named) = (square_view(), Area { ..tree(0, 0, 1), name: "Ombú" })
  wood = List.filled_by(49, i => tree(3 * (i % 7) - 9, 3 * (i / 7) - 9, 1))
  first = tags_among(wood + [named], [], view)[0].leader else panic("it's outside the wood")
  mark = Footprint { centre: first.from.moved_toward(first.to, 5.0), radius: 2.5 }
  second = tags_among(wood + [named], [mark], view)[0].leader else panic("it still is")
  expect second.distance_to(mark.centre) >= mark.radius
}

test "a pond's name stands on the water, even if there's room on its island" {
  view = square_view()
  areas = [
    Area { ..tree(0, 0, 40), kind: :pond, name: "Laguna" },
    Area { ..tree(0, 0, 15), name: "Isla" },
  ]
  [pond, island] = tags_among(areas, [], view) else panic("there are two names")
  expect 15.0 < pond.box.distance_to(view.origin_place) < 25.0
  expect island.box.has(view.origin_place)
}

test "a tree's name stands beside it, on whichever side has no mark" {
  (north, is_mark_above) = each((-4, true), (100, false))
  named = Area { ..tree(0, north, 1), name: "Ombú" }
  field = Job { ..job_with([named]), boundary: rectangle(0, -50, 100, 200) }
  choice = planned(field)
  view = View(choice.plan, Panel { left: 0.0, top: 0.0, width: 180.0, height: 180.0 })
  refill = Footprint { centre: view.origin_place, radius: symbols.refill_radius }
  [tag] = tags_among([named], [refill], view) else panic("it has a name")
  trunk = view.place(named.outline[0])
  expect tag.leader is none and tag.box.distance_to(trunk) < 2.0
  expect tag.box.distance_to(refill.centre) > refill.radius - 0.01
  if is_mark_above { expect tag.box.centre().y > trunk.y + 1.0 }
}

// The rest of these tests read the names back from a finished sheet.

// Some names, and how many millimetres wide a browser sets them.
const measured_names: List<(Text, F64)> = [
  ("7", 1.39),
  ("Antena", 7.92),
  ("Arroyo", 7.36),
  ("Casa", 5.84),
  ("Cortina de eucaliptos del puesto viejo", 41.55),
  ("Galpón", 8.06),
  ("Isla", 3.89),
  ("Laguna", 8.34),
  ("Línea de alta tensión", 23.21),
  ("MOLINO WILLIAMS", 22.50),
  ("Ñandubay (jagüel Nº 2)", 25.93),
]

// A name as it's printed. `baseline` is under its middle.
data Name { text: Text, baseline: Place, width: F64 }

fn names_in(source: Str) -> List<Name> {
  all_between(over_the_map(source), `<g font-style="italic"`, "</g>").map(group => {
    text = texts_in(group)[0]
    (_, width) =
      measured_names.first_where(known => known.0 == text) else panic("{text} isn't whole")
    expect attribute(group, "textLength").is_near(width, 0.05)
    Name { text, baseline: Place { x: attribute(group, "x"), y: attribute(group, "y") }, width }
  })
}

// All that it may cover, with its accents, tails and white border.
fn Name.cover(self) -> Mark {
  Mark {
    centre: Place { ..@baseline, y: @baseline.y - 0.84 },
    half_width: @width / 2.0 + 0.3,
    half_height: 1.66,
    label: @text,
  }
}

fn Name.touches(self, place: Place) -> Bool {
  @cover().overlaps(Mark { centre: place, radius: 0.2, label: none })
}

// The millimetres from its small letters to the area.
fn Name.gap_to(self, area: Area, view: View) -> F64 {
  letters = Mark {
    centre: Place { ..@baseline, y: @baseline.y - 0.65 },
    half_width: @width / 2.0,
    half_height: 0.65,
    label: none,
  }

  letters.places(0.2).map(place => gap_to(area, place, view)).min_by(gap => gap)
    else panic("it has a corner")
}

fn gap_to(area: Area, place: Place, view: View) -> F64 {
  (x, y) = ground_at(place, view)
  seed_model.distance_to_area(area, x, y) / view.on_ground(1.0)
}

// Places all over a rectangle and its sides, no more than `pitch` apart.
fn Mark.places(self, pitch: F64) -> List<Place> {
  spread(@centre.x, @half_width, pitch)
    .flat_map(x => spread(@centre.y, @half_height, pitch).map(y => Place { x, y }))
}

fn spread(middle: F64, half: F64, pitch: F64) -> List<F64> {
  steps = rounded_up(2.0 * half / pitch)
  List.filled_by(steps + 1, i => middle + half * (2.0 * F64(i) / F64(steps) - 1.0))
}

// A red edge is the quarter of a millimetre around an area.
fn Mark.covers_red_edge(self, area: Area, view: View) -> Bool {
  area.kind is not :pond_to_fly_over
    and gap_to(area, @centre, view) < @half_width + @half_height
    and @places(0.2).any(place => 0.0 < gap_to(area, place, view) <= 0.25)
}

// Whether a name this wide could stand at any of the places, with 2 mm to spare on every side.
fn has_room(width: F64, places: [Place], source: Str, field: Job, view: View) -> Bool {
  taken = marks_in(source) + names_in(source).map(name => name.cover())
  places.any(centre => {
    room = Mark { centre, half_width: width / 2.0 + 2.3, half_height: 3.7, label: none }
    not taken.any(mark => room.overlaps(mark))
      and room.places(50.0).all(place => view.panel.has(place))
      and not field.areas.any(area => room.covers_red_edge(area, view))
  })
}

// Each name is whole and inside the map, and touches no red edge, no mark and no other name.
fn expect_names_clear(source: Str, field: Job, view: View) {
  (names, marks) = (names_in(source), marks_in(source))
  for name in names {
    cover = name.cover()
    expect not field.areas.any(area => cover.covers_red_edge(area, view))
    expect not marks.any(mark => cover.overlaps(Mark { ..mark, radius: mark.radius + 0.15 }))
    expect names.count(other => cover.overlaps(other.cover())) == 1
    expect cover.places(50.0).all(place => view.panel.has(place))
  }
}

// Each name is clear, and within 3 mm of its own area, or else as near as there's room for and with
// a line to it. It's only left out for want of room. No two areas may have the same name.
fn expect_names_right(choice: Choice) {
  (source, field, view) = (sheet.draw(choice), choice.plan.job, view_of(choice))
  expect_names_clear(source, field, view)
  expect_labels_clear(choice)

  (names, grid) = (names_in(source), view.panel.rows(4.0).join([]))
  for (text, width) in measured_names {
    area = field.areas.first_where(area => area.name == text) else continue
    expect names.count(name => name.text == text) <= 1
    name = names.first_where(name => name.text == text) else {
      is_shown = grid.any(place => gap_to(area, place, view) == 0.0)
        or area.outline.any(point => view.panel.has(view.place(point)))
      expect not is_shown or not has_room(width, grid, source, field, view)
      continue
    }

    lines = leaders_in(source).filter(line => name.touches(line.to))
    expect name.gap_to(area, view) <= 3.0 or lines.size == 1
    for line in lines {
      expect view.panel.has(line.from) and gap_to(area, line.from, view) <= 0.3
      nearer = grid.filter(place => place.distance_to(line.from) < line.to.distance_to(line.from))
      expect not has_room(width, nearer, source, field, view)
    }
  }
}

fn expect_named(shape: Area) {
  named = Area { ..shape, name: "Arroyo" }
  choice = planned(job_with([named]))
  expect names_in(sheet.draw(choice)) is [name] and name.gap_to(named, view_of(choice)) <= 3.0
  expect_names_right(choice)
}

test "a bent pond's name is on the pond, and not on the ground inside its bend" {
  shore = samples.outline([(20, 20), (95, 20), (95, 25), (25, 25), (25, 180), (20, 180)])
  expect_named(samples.area(:pond, shore))
}

test "a power line that runs far off the map still has its name" {
  line = samples.area(:no_fly_zone, [at(-50, 190), at(3_000, 190)])
  expect_named(Area { ..line, radius: 500 })
}

fn expect_named_if_shown(shape: Area) {
  named = Area { ..shape, name: "Arroyo" }
  expect_names_right(planner.choose(job_with([named]), 0.0) catch _ { return })
}

type Spoke = Int where 200 <= it <= 60_000
type Spokes = List<Spoke> where 1 <= it.size <= 9

// The stars are jagged, and many run off the map. So do most of the zones.
test "an area that shows on the map has its name on it or beside it" (
  spokes: Spokes,
  middle: (samples.Place, samples.Place),
  zone: samples.WideZone,
) {
  jagged = samples.star(middle.0, middle.1, spokes.map(spoke => Int(spoke)))
  expect_named_if_shown(Area { ..samples.area(:pond_to_fly_over, jagged), radius: 100 })
  expect_named_if_shown(zone.area())
}

test "a line has its name beside it, and not where its ends would be joined" (trail: Trail) {
  expect_named_if_shown(trail.area())
}

test "a line's name is written once" {
  bend = samples.line(:no_fly_zone, [(20, 20), (20, 180), (90, 180)], 2)
  expect_named(bend)
  expect sheet_for(job_with([Area { ..bend, name: "Arroyo" }])).count("Arroyo") == 1
}

fn building(name: Str, west: Int, south: Int, east: Int, north: Int) -> Area {
  Area { ..samples.area(:no_fly_zone, rectangle(west, south, east, north)), name }
}

fn expect_farm_named(areas: [Area], totals: Str) {
  choice = planned(farm_with(copy areas), none)
  expect sheet.summary(choice) == "{totals} of seed"
    and names_in(sheet.draw(choice)).size == areas.size
  expect_names_right(choice)
}

test "a mast's name doesn't hide it" {
  expect_farm_named([building("Antena", 200, 300, 204, 304)], "49 flights, 121 passes, 1 399 527 g")
}

test "a power line's name isn't cut by the flights' numbers" {
  wires = samples.area(:no_fly_zone, [at(400, 100), at(400, 600)])
  expect_farm_named(
    [Area { ..wires, name: "Línea de alta tensión", radius: 500 }],
    "48 flights, 116 passes, 1 374 132 g",
  )
}

test "the names of a house and its shed stand apart" {
  expect_farm_named(
    [building("Casa", 600, 300, 615, 312), building("Galpón", 625, 300, 645, 312)],
    "49 flights, 120 passes, 1 396 916 g",
  )
}

test "the names of a pond and its island stand apart" {
  pond = Area { ..building("Laguna", 300, 250, 500, 450), kind: :pond }
  island = Area { ..building("Isla", 380, 330, 420, 370), kind: :trees }
  expect_farm_named([pond, island], "45 flights, 133 passes, 1 284 920 g")
}

test "a shed's name isn't cut by the refill point's mark" {
  expect_farm_named([building("Galpón", 410, -16, 422, -6)], "49 flights, 116 passes, 1 400 000 g")
}

// An area for each name, of any kind, shape and size. They're often crowded together.
fn farmyard(seed: u64) -> List<Area> {
  var rng = random.new(seed)
  side = [1_000, 5_000, 30_000][rng.below(3)]
  (west, south) = (rng.below(30_001 - side) - 15_000, rng.below(30_001 - side) - 15_000)
  measured_names.map(((name, _)) => {
    (x, y, size) = (west + rng.below(side), south + rng.below(side), [50, 500, 3_000][rng.below(3)])
    outline = samples.star(x, y, List.filled_by(1 + rng.below(6), _ => size + rng.below(size)))
    is_line = outline.size > 2 and rng.below(3) == 0
    radius = if is_line or outline.size < 3 or rng.below(3) == 0 { 1 + rng.below(size) } else { 0 }
    Area { name, kind: job.Kind.all[rng.below(job.Kind.all.size)], outline, radius, is_line }
  })
}

test "every name can be read whole, points to its own area and hides no red edge" (
  sketch: Sketch,
  seed: u64,
  more: MoreStops?,
  away: Away?,
  degrees: u8,
) {
  var field = if more is some(stops) { stops.added_to(sketch.job()) } else { sketch.job() }
  field.areas.append(farmyard(seed))
  for edit stop in field.stops { stop.x -= away else 0 }
  field.drone.range += 2 * (away else 0)
  expect_names_right(planner.choose(field, F64(degrees)) catch _ { return })
}

// The map is low, and has room for only a few of the 40 names.
test "names that are off limits get their places first, and every flight keeps its number" {
  hazards =
    List.filled_by(4, i => building("Línea de alta tensión", 400 * i + 90, 10, 400 * i + 94, 14))
  others = List.filled_by(36, i => Area {
    ..tree(40 * i + 30, 20, 1),
    kind: if i % 2 == 0 { :pond } else { :trees },
  })

  [crowded, alone] = ["MOLINO WILLIAMS", ""].map(name => {
    var field = farm_with(others.map(area => Area { ..area, name }) + hazards)
    field.boundary = rectangle(0, 0, 1_600, 30)
    choice = planned(field, 90.0)
    expect_labels_clear(choice)
    expect_names_clear(sheet.draw(choice), field, view_of(choice))
    names_in(sheet.draw(choice))
  }) else panic("two sheets")

  expect alone.size == 4 and 4 < crowded.size < 40
  expect crowded.filter(name => name.text == hazards[0].name) == alone
}

test "a name that's wider than the map is left out, and so is a blank one" {
  mast = building(each("W".repeat(80), " \n "), 50, 50, 54, 54)
  expect sheet_for(job_with([mast])) == sheet_for(job_with([Area { ..mast, name: "" }]))
}

test "no name changes the figures or the paths" (name: Text) {
  plain = sheet_for(job_with([tree(50, 50, 3)]))
  named = sheet_for(Job { ..job_with([Area { ..tree(50, 50, 3), name }]), name })
  expect rows_in(named) == rows_in(plain)
  expect all_between(named, `<g id="flight-`, "</g>")
    == all_between(plain, `<g id="flight-`, "</g>")
}
