import ./job { Job }
import ./palette
import ./planner
import ./printout {
  all_between, attribute, corners_in, over_the_map, segments_in, sheet_for, texts_in, whole,
}
import ./samples { Sketch, Trail, at, job_with }
import ./sheet

test "the map numbers every flight, and paints only its swaths over the unsown field" (
  sketch: Sketch,
  degrees: u8,
) {
  field = sketch.job()
  choice = planner.choose(field, F64(degrees)) catch _ { return }
  source = sheet.draw(choice)
  over_unsown = source.cut_text(`fill="url(#unsown)"`).1 else panic("the field is painted")
  painted =
    all_between(over_unsown, "<path ", "/>").filter(path => path.starts_with(`class="swaths"`))
  expect painted.map(path => segments_in(path, "swaths", field.stops[0]))
    == choice.plan.flights.map(flight => flight.passes())
  expect painted.all(path => attribute(path, "stroke-width") == F64(field.drone.width))

  written = Set.of(texts_in(over_the_map(source)))
  for number in 1..=choice.plan.flights.size { expect written.has("{number}") }
}

test "the whole field is striped, and each obstacle is painted at its true size" (
  sketch: Sketch,
  degrees: u8,
) {
  field = sketch.job()
  source = sheet.draw(planner.choose(field, F64(degrees)) catch _ { return })
  paths = all_between(source, "<path ", "/>")
  expect paths[0].contains("url(#unsown)")
    and corners_in(paths[0], field.stops[0]) == field.boundary

  filled =
    paths.filter(path => job.Kind.all.any(kind => path.contains("fill=\"{palette.fill_of(kind)}")))
  shapes = filled.map(path => (corners_in(path, field.stops[0]), attribute(path, "stroke-width")))
  expect shapes.size == field.areas.size
  expect paths[0].contains(`Z"`) and filled.all(path => path.contains(`Z"`))
  for area in field.areas {
    expect shapes.any(((corners, pen)) => corners == area.outline and pen == F64(2 * area.radius))
  }
}

test "a line is painted through its points, and is neither closed nor filled" (trail: Trail) {
  line = trail.area()
  source = sheet.draw(planner.choose(job_with([line]), 0.0) catch _ { return })
  [group] = all_between(source, `<g stroke-linecap="round">`, "</g>") else panic("one area")
  [edge, body] = all_between(group, "<path ", "/>") else panic("two pens")
  for path in [edge, body] {
    expect corners_in(path, at(0, 0)) == line.outline and not path.contains("Z")
  }

  expect body.contains(`fill="none"`) and not edge.contains("fill=")
  expect body.contains("stroke=\"{palette.fill_of(line.kind)}\"")
  expect attribute(body, "stroke-width") == F64(2 * line.radius)
}

test "the map and the scale bar are true to the printed scale" {
  source = sheet_for(job_with([]))
  expect source.contains(`width="210.00mm" height="297.00mm" viewBox="0 0 210.00 297.00"`)
  expect source.contains(`@page{size:A4;margin:0}`)
  expect source.contains("Scale 1:1 500 ")

  // 180 mm of paper shows 270 m of ground, and 50 m takes 33.33 mm.
  inner = all_between(source, "<svg x=", ">")[0]
  expect attribute(inner, "width") == 180.0
  expect all_between(inner, `viewBox="`, `"`)[0].words().get(2) == "27000.00"
  bar = all_between(source, `<g id="scale-bar">`, "</g>")[0]
  expect attribute(bar, "width") == 33.33 and texts_in(bar) == ["50 m"]
}

test "any field's map and scale bar are true to scale, and the map lines up with its refill mark" (
  sketch: Sketch,
  degrees: u8,
) {
  source = sheet.draw(planner.choose(sketch.job(), F64(degrees)) catch _ { return })
  mm_per_cm = 10.0 / F64(whole(all_between(source, "Scale 1:", " when")[0]))
  inner = all_between(source, "<svg", ">")[1]
  [left, top, width, height] = all_between(inner, `viewBox="`, `"`)[0]
      .words()
      .map(word => mm_per_cm * (word.to_float() else panic("{word} is a number")))
    else panic("a viewBox has four numbers")
  expect attribute(inner, "width").is_near(width, 0.01)
  expect attribute(inner, "height").is_near(height, 0.01)

  bar = all_between(source, `<g id="scale-bar">`, "</g>")[0]
  bar_metres = whole(texts_in(bar)[0].trim_suffix(" m"))
  expect attribute(bar, "width").is_near(F64(100 * bar_metres) * mm_per_cm, 0.01)

  // The mark is a square of 4.4 mm, under the letter.
  mark =
    all_between(source.cut_text(">R</text>").0, "<rect", ">").last() else panic("there's a mark")
  expect (attribute(mark, "x") + 2.2).is_near(attribute(inner, "x") - left, 0.01)
  expect (attribute(mark, "y") + 2.2).is_near(attribute(inner, "y") - top, 0.01)
}

test "an unused stop doesn't move the map, and the grid is from the first one that's used" {
  alone = sheet_for(job_with([]))
  source = sheet_for(Job { ..job_with([]), stops: [at(-9_000, 0), at(0, 0), at(0, 9_000)] })
  expect source.cut_text("</svg>").0 == alone.cut_text("</svg>").0
  expect source.contains("The grid is in metres from R2.")
  expect alone.contains("The grid is in metres from the refill point.")
}
