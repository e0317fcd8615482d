// These tests run the real main on a simulated machine.
import file_details
import sim
import server/scenarios { CommandResult, read_file, run_command, write_file }
import ./formats { grouped }
import ./printout { coverage_in, loads_in, rows_in }

// A field's file, key by key. A list is given without its outer brackets, and a key that's none is
// left out. The defaults are two hectares, which take two full hoppers.
data FieldFile {
  boundary: Text = rectangle(100, 200),
  refill: Text? = "[0, 0]",
  refills: Text? = none,
  ponds: Text? = none,
  trees: Text? = none,
  off_limits: Text? = none,
  spread_width_m: Int = 10,
  seed_rate_kg_per_ha: F64 = 20.0,
  hopper_kg: F64 = 20.0,
  range_m: Int = 3_000,
  least_load_kg: F64? = none,
  load_step_kg: F64? = none,
}

// The lists of areas are written in reverse, so that the warnings can't owe their order to the
// file.
fn FieldFile.json(self) -> Text {
  entries: List<Text?> = [
    "\"boundary\": [{@boundary}]",
    @refill.map(position => "\"refill\": {position}"),
    @refills.map(stops => "\"refills\": [{stops}]"),
    @off_limits.map(areas => "\"off_limits\": [{areas}]"),
    @trees.map(areas => "\"trees\": [{areas}]"),
    @ponds.map(areas => "\"ponds\": [{areas}]"),
    "\"spread_width_m\": {@spread_width_m}",
    "\"seed_rate_kg_per_ha\": {@seed_rate_kg_per_ha}",
    "\"hopper_kg\": {@hopper_kg}",
    "\"range_m\": {@range_m}",
    @least_load_kg.map(load => "\"least_load_kg\": {load}"),
    @load_step_kg.map(step => "\"load_step_kg\": {step}"),
  ]
  "\{{entries.filter_map(entry => entry).join(", ")}}"
}

fn rectangle(east: Int, north: Int) -> Text {
  "[0, 0], [{east}, 0], [{east}, {north}], [0, {north}]"
}

const field = FieldFile {}.json()

const ten_hectares = FieldFile {
  boundary: rectangle(100, 1_000),
  seed_rate_kg_per_ha: 25.0,
  hopper_kg: 50.0,
  range_m: 5_000,
}

// One strip of that, which takes 25 kg.
const strip = FieldFile { ..ten_hectares, boundary: rectangle(10, 1_000), refill: "[5, 0]" }

fn with_tool(scene: fn()) {
  scenarios.run(main, autostart: false, files: [("field.json", field)], scene)
}

fn run_on(file: FieldFile, options: Str = "") -> CommandResult {
  write_file("plot.json", file.json())
  run_command("plot.json {options}".trim())
}

fn run_northward(file: FieldFile) -> CommandResult { run_on(file, "--heading 0") }

fn refused(exit_code: u8, message: Str) -> CommandResult {
  CommandResult { exit_code, stderr: "field-sheet: {message}\n" }
}

fn expect_no_sheet(file: FieldFile, refusal: CommandResult, options: Str = "") {
  expect run_on(file, "-o sheet.svg {options}") == refusal and read_file("sheet.svg") is none
}

// Standard error has just these lines, and the sheet has all that they say.
fn expect_reported(outcome: CommandResult, lines: [Str]) {
  expect outcome.exit_code == 0 and outcome.stderr == lines.join("\n") + "\n"
  for line in lines {
    expect outcome.stdout.contains(">" + line.trim_prefix("warning: "))
  }
}

test "the sheet is printed or saved" with scenarios {
  with_tool(() => {
    printed = run_command("field.json")
    expect printed.exit_code == 0 and printed.stdout.starts_with("<?xml-stylesheet ")
    expect printed.stdout.lines()[1].starts_with("<svg ")
    expect run_command("field.json -o sheet.svg")
      == CommandResult { stderr: "2 flights, 10 passes, 40 000 g of seed\n" }
    expect read_file("sheet.svg") == printed.stdout
  })
}

test "a heading can be given" with scenarios {
  with_tool(() => {
    expect run_command("field.json --heading 90").stderr
      == "2 flights, 20 passes, 40 000 g of seed\n"
    expect run_command("field.json --heading {each("361", "-1", "nan", "north")}").exit_code == 2
  })
}

test "the top of the sheet gives the heading both ways, with the smaller first" with scenarios {
  with_tool(() => {
    outcome = run_command("field.json --heading 270")
    expect_reported(outcome, ["2 flights, 20 passes, 40 000 g of seed"])
    expect outcome.stdout.contains(" of seed. Headings 90.0° and 270.0°.<")
  })
}

test "a misspelled off_limits is refused, and not flown over" with scenarios {
  with_tool(() => {
    file = FieldFile { off_limits: `{"points": [[50, 100]], "radius_m": 10}` }
    write_file("plot.json", file.json().replace("off_limits", "offlimits"))
    expect run_command("plot.json -o sheet.svg")
      == refused(2, "plot.json: line 1: offlimits isn't allowed here. Did you mean off_limits?")
    expect read_file("sheet.svg") is none
  })
}

test "a boundary that crosses itself is refused" with scenarios {
  with_tool(() => {
    expect_no_sheet(
      FieldFile { boundary: "[0, 0], [100, 0], [0, 200], [100, 200]" },
      refused(
        2,
        "plot.json: boundary crosses or touches itself, so check the order of its corners",
      ),
    )
  })
}

test "a refill point that's exactly at a tree's clearance is too near it" with scenarios {
  with_tool(() => {
    expect_no_sheet(
      FieldFile { trees: `{"name": "Tala", "points": [[-7, 0]], "radius_m": 2}` },
      refused(
        1,
        "the refill point is in an area that's off limits (Tala), or within clearance_m of it",
      ),
    )
  })
}

test "a field that's all out of range has no plan" with scenarios {
  with_tool(() => {
    expect_no_sheet(
      FieldFile { refill: "[-1500, 0]" },
      refused(1, "the drone can't get to any pass and back within its range"),
    )
  })
}

test "a job that can't be flown exits with 1" with scenarios {
  with_tool(() => {
    tree = `{"name": "Ombú", "points": [[6, 0]], "radius_m": 2}`
    expect run_on(FieldFile { trees: tree }) == refused(
      1,
      "the refill point is in an area that's off limits (Ombú), or within clearance_m of it",
    )
    expect run_on(FieldFile { hopper_kg: 0.1 })
      == refused(1, "a full hopper wouldn't sow a pass that's as long as it's wide")
    expect run_on(FieldFile { boundary: rectangle(9, 200) })
      == refused(1, "no pass of this width fits in the field")
    expect run_on(FieldFile { range_m: 12 })
      == refused(1, "the drone can't get to any pass and back within its range")
  })
}

test "a heading with no room for a pass is blamed, and not the field" with scenarios {
  with_tool(() => {
    bed = FieldFile { boundary: rectangle(12, 200) }
    expect run_on(bed).exit_code == 0
    refusal = refused(1, "found no room for a pass at that heading, so try without --heading")
    expect run_on(bed, "--heading 45") == refusal
    expect_no_sheet(bed, refusal, "--heading 45")
  })
}

test "bad input exits with 2, and a sheet that can't be saved with 3" with scenarios {
  with_tool(() => {
    expect run_command("x") == refused(2, `"x": no such file or folder`)
    expect run_on(FieldFile { range_m: 0 })
      == refused(2, `plot.json: "range_m": must be 1 to 1000000`)
    unsaved = run_command("field.json -o missing/sheet.svg")
    expect unsaved.exit_code == 3 and unsaved.stderr.contains("missing")
    expect unsaved.stdout == "" and read_file("missing/sheet.svg") is none
  })
}

test "the field's file is never overwritten" with scenarios {
  with_tool(() => {
    expect run_command("field.json -o ./field.json")
      == refused(2, "--out would overwrite the field's file")
    expect read_file("field.json") == field
  })
}

// Runs `meanwhile` just before the command's nth file operation. Returns none if it has fewer.
fn run_interrupted(command: Str, n: Int, meanwhile: concurrent fn()) -> CommandResult? {
  (outcome, interruption) =
    sim.pause_at_file_operation(n, 1m, () => run_command(command), _ => meanwhile())
  if interruption is none { none } else { outcome }
}

// Planning comes just after the last file operation of a job that has no plan.
fn save_sheet_but_while_planning(meanwhile: concurrent fn()) -> CommandResult? {
  write_file("short.json", FieldFile { range_m: 12 }.json())
  var n = 1
  while run_interrupted("short.json -o sheet.svg", n, () => {}) is not none { n += 1 }
  run_interrupted("field.json -o sheet.svg", n, meanwhile)
}

test "the field's file isn't overwritten through a link made during planning" with scenarios {
  with_tool(() => {
    expect save_sheet_but_while_planning(() => Mishap.link.happen())
      == refused(2, "--out would overwrite the field's file")
    expect read_file("field.json") == field
  })
}

// The ways that sheet.svg can come to be the field's file.
type Mishap = link | hard_link | link_to_link | move | move_and_link_back

fn Mishap.happen(self) {
  {
    io.remove("sheet.svg")
    match self {
      :link => file_details.make_symlink("field.json", "sheet.svg")
      :hard_link => file_details.make_hard_link("field.json", "sheet.svg")
      :link_to_link => {
        file_details.make_symlink("field.json", "latest")
        file_details.make_symlink("latest", "sheet.svg")
      }
      :move => io.rename("field.json", "sheet.svg")
      :move_and_link_back => {
        io.rename("field.json", "sheet.svg")
        file_details.make_symlink("sheet.svg", "field.json")
      }
    }
  } catch e {
    panic("{e}")
  }
}

test "an output that becomes the field's file in any way during planning is refused"
    with scenarios {
  with_tool(() => {
    mishap = each(Mishap.all)
    if each(false, true) { write_file("sheet.svg", "an earlier sheet") }
    expect save_sheet_but_while_planning(() => mishap.happen())
      == refused(2, "--out would overwrite the field's file")
    expect (io.read_text("sheet.svg") catch e { "{e}" }) == field
  })
}

test "a link never costs the field's file, at whatever moment it's made" with scenarios {
  with_tool(() => {
    (mishap, n) = (each(Mishap.link, :hard_link, :link_to_link), each(1..=30))
    if each(false, true) { write_file("sheet.svg", "an earlier sheet") }
    outcome = run_interrupted("field.json -o sheet.svg", n, () => mishap.happen())
    if n == 30 { expect outcome is none }  // So no moment was left out.
    expect (io.read_text("field.json") catch e { "{e}" }) == field
  })
}

test "ground that's out of range gets a warning, on the sheet too" with scenarios {
  with_tool(() => {
    outcome = run_on(FieldFile { range_m: 400 })
    [_, warning] = outcome.stderr.lines() else panic("expected a summary and a warning")
    expect outcome.exit_code == 0
    expect warning.ends_with(" m² is out of range or walled in, and is left unsown")
    expect outcome.stdout.contains(warning.trim_prefix("warning: "))
  })
}

const square = FieldFile {
  ..ten_hectares,
  boundary: rectangle(1_000, 1_000),
  refill: "[0, -10]",
  spread_width_m: 7,
  range_m: 2_500,
}

// 3.09 ha of this square is more than 1,250 m from the refill point. The warning leaves out the
// scraps beside the fences there, and takes in a few metres at the edge of the range.
test "the range warning gives the area that's really out of range" with scenarios {
  with_tool(() => {
    expect run_on(square).stderr.lines()[1]
      == "warning: 3.05 ha is out of range or walled in, and is left unsown"
  })
}

fn areas_shown(boundary: Str, ponds: Str = "", options: Str = "--heading 0") -> List<Text> {
  outcome = run_on(FieldFile { ..ten_hectares, boundary, ponds }, options)
  expect outcome.exit_code == 0
  coverage_in(outcome.stdout)
}

test "a strip that's too narrow for a pass is shown at its true size" with scenarios {
  with_tool(() => {
    expect areas_shown("[0, 0], [101, 0], [101, 1000], [0, 1000]")
      == ["Sown 10.00 ha, unsown 1 000 m²", "A", "1 000 m²"]
    expect areas_shown("[0, 0], [100.25, 0], [100.25, 1000], [0, 1000]")
      == ["Sown 10.00 ha, unsown 250 m²"]
    expect areas_shown("[0, 0], [109, 0], [109, 109], [0, 109]")
      == ["Sown 1.09 ha, unsown 981 m²", "A", "981 m²"]
    expect areas_shown("[0, 0], [100, 0], [100, 1000], [0, 1000]") == ["Sown 10.00 ha, unsown 0 m²"]
  })
}

test "the unsown strips beside a pond are shown at their true size" with scenarios {
  with_tool(() => {
    pond = `{"points": [[21, 100], [49, 100], [49, 900], [21, 900]], "may_fly_over": true}`
    expect areas_shown("[0, 0], [100, 0], [100, 1000], [0, 1000]", pond)
      == ["Sown 7.60 ha, unsown 1 600 m²", "A", "800 m²", "B", "800 m²"]
  })
}

test "an unsown wedge, and a strip in a slanting field, are shown at their true size"
    with scenarios {
  with_tool(() => {
    expect areas_shown("[0, 0], [100, 0], [100.4, 1000], [0, 1000]")
      == ["Sown 10.00 ha, unsown 200 m²"]
    expect areas_shown("[0, 0], [600, 800], [680.8, 739.4], [80.8, -60.6]", options: "")
      == ["Sown 10.00 ha, unsown 1 000 m²", "A", "1 000 m²"]
  })
}

test "a patch gets a letter from exactly three times the square of the width" with scenarios {
  with_tool(() => {
    expect areas_shown("[0, 0], [1000, 0], [1000, -100.3], [0, -100.3]", options: "--heading 90")
      == ["Sown 10.00 ha, unsown 300 m²", "A", "300 m²"]
    expect areas_shown("[0, 0], [1000, 0], [1000, -100.29], [0, -100.29]", options: "--heading 90")
      == ["Sown 10.00 ha, unsown 290 m²"]
  })
}

test "a power line round two sides of a field takes none of it" with scenarios {
  with_tool(() => {
    wires = `{"name": "Power line", "points": [[-20, 0], [-20, 420], [400, 420]], `
      + `"line": true, "radius_m": 10}`
    file = FieldFile { ..ten_hectares, boundary: rectangle(400, 400), refill: "[400, 0]" }
    outcome = run_northward(FieldFile { ..file, off_limits: wires })
    expect outcome.exit_code == 0 and outcome.stderr == "8 flights, 40 passes, 400 000 g of seed\n"
    expect outcome.stdout.contains(">Sown 16.00 ha, unsown 0 m²<")
    no_radius = wires.replace(`, "radius_m": 10`, "")
    expect run_northward(FieldFile { ..file, off_limits: no_radius }) == refused(
      2,
      "plot.json: off_limits[0] is a line, so it needs two different points and a radius_m above 0",
    )
  })
}

// With this hopper, the strip takes two flights of 11,765 g and one of 1,471 g.
fn run_with_least_load(least_load_kg: F64) -> CommandResult {
  run_northward(FieldFile { ..strip, hopper_kg: 12.0, least_load_kg })
}

test "a flight that carries just the least load is kept" with scenarios {
  with_tool(() => {
    outcome = run_with_least_load(1.471)
    expect outcome.exit_code == 0 and outcome.stderr == "3 flights, 3 passes, 25 001 g of seed\n"
    expect outcome.stdout.contains("Clearance 5 m · Least load 1 471 g<")
    expect outcome.stdout.replace(" · Least load 1 471 g", "") == run_with_least_load(0.0).stdout
  })
}

test "a flight a gram under the least load is dropped, and its ground is unsown" with scenarios {
  with_tool(() => {
    outcome = run_with_least_load(1.472)
    warning = "588 m² is under the least load, and is left unsown"
    expect outcome.exit_code == 0
    expect outcome.stderr == "2 flights, 2 passes, 23 530 g of seed\nwarning: {warning}\n"
    expect outcome.stdout.contains(">{warning}<") and not outcome.stdout.contains("out of range")
    expect outcome.stdout.contains(">Sown 9 412 m², unsown 588 m²<")
  })
}

test "a least load that no flight has exits with 1, and one over the hopper with 2" with scenarios {
  with_tool(() => {
    expect run_with_least_load(12.0) == refused(1, "every flight would be under the least load")
    expect run_with_least_load(12.001)
      == refused(2, "plot.json: least_load_kg must be from 0 up to hopper_kg")
  })
}

test "what's under the least load is warned of after what's out of range" with scenarios {
  with_tool(() => {
    expect run_on(FieldFile { ..square, least_load_kg: 2.0 }).stderr.lines() == [
      "164 flights, 255 passes, 2 367 143 g of seed",
      "warning: 3.05 ha is out of range or walled in, and is left unsown",
      "warning: 1.31 ha is under the least load, and is left unsown",
    ]
  })
}

fn expect_warned_of(file: FieldFile, far_ones: [Str], on_sheet: Str) {
  outcome = run_northward(file)
  warnings = far_ones.map(one => "warning: {one} is far from the field, so check its position\n")
  expect outcome.exit_code == 0
  expect outcome.stderr == "5 flights, 10 passes, 250 000 g of seed\n" + warnings.join("")
  expect outcome.stdout.contains(">{on_sheet} far from the field<")
}

test "a mast with east and north swapped is warned of" with scenarios {
  with_tool(() => {
    mast = `{"name": "Mast", "points": [[800, 50]], "radius_m": 10}`
    file = FieldFile { ..ten_hectares, off_limits: mast }
    expect_warned_of(file, [`off_limits[0] "Mast"`], "1 area is")
    mended = run_northward(FieldFile { ..file, off_limits: mast.replace("800, 50", "50, 800") })
    expect mended.stderr.lines().size == 1 and not mended.stdout.contains("far from")
  })
}

test "a tree that's just 100 m away isn't warned of" with scenarios {
  with_tool(() => {
    trees = `{"points": [[210, 500]], "radius_m": 10}, {"points": [[210.01, 600]], "radius_m": 10}`
    expect_warned_of(FieldFile { ..ten_hectares, trees }, ["trees[1]"], "1 area is")
  })
}

test "each far area has one line: ponds, then trees, then off limits" with scenarios {
  with_tool(() => {
    file = FieldFile {
      ..ten_hectares,
      off_limits: `{"points": [[900, 0], [900, 90], [990, 90]], "line": true, "radius_m": 1}`,
      trees: `{"name": "Ombú\ngrande", "points": [[700, 0]], "radius_m": 1}`,
      ponds: `
        {"points": [[150, 0]], "radius_m": 1},
        {"points": [[500, 0]], "radius_m": 1, "may_fly_over": true},
        {"points": [[600, 0]], "radius_m": 1}
        `,
    }

    far_ones = ["ponds[1]", "ponds[2]", `trees[0] "Ombú\x0agrande"`, "off_limits[0]"]
    expect_warned_of(file, far_ones, "4 areas are")
  })
}

test "far areas are warned of last, and only if there's a sheet" with scenarios {
  with_tool(() => {
    file = FieldFile {
      ..square,
      least_load_kg: 2.0,
      trees: `{"points": [[2000, 0]], "radius_m": 1}`,
    }

    [_, range, load, tree] =
      run_northward(file).stderr.lines() else panic("expected a summary and three warnings")
    expect range.contains("out of range") and load.contains("least load")
    expect tree.starts_with("warning: trees[0] is far")

    unsaved = run_on(file, "--heading 0 -o missing/sheet.svg")
    expect unsaved.exit_code == 3 and not unsaved.stderr.contains("warning")
  })
}

test "a list of one stop is just the same as a refill point" with scenarios {
  with_tool(() => {
    place = each("[0, 0]", "[50, -1400]", "[50, 50]", "[-9000, 0]")
    ponds = `{"points": [[50, 50]], "radius_m": 5}`
    expect run_on(FieldFile { ponds, refill: none, refills: place })
      == run_on(FieldFile { ponds, refill: place })
  })
}

// The strip, with a stop at each end.
const two_stops = FieldFile { ..strip, refill: none, refills: "[5, 0], [5, 1000]", range_m: 2_000 }

// Any cut that both stops can reach takes the same effort, and each load is rounded up.
test "two stops share a strip" with scenarios {
  with_tool(() => {
    outcome = run_northward(FieldFile { ..two_stops, range_m: 1_100 })
    [total, first, second] = outcome.stderr.lines().map(line => {
      (line.cut_last(',').1 else "").trim_suffix(" g of seed").replace(" ", "").to_int()
        else panic("{line} has no seed")
    }) else panic("expected three lines")

    expect total is 25_000 | 25_001 and first + second == total
    expect_reported(outcome, [
      "2 flights, 2 passes, {grouped(total)} g of seed",
      "R1: 1 flight, {grouped(first)} g of seed",
      "R2: 1 flight, {grouped(second)} g of seed",
    ])
  })
}

const cut_by_railway = FieldFile {
  ..two_stops,
  off_limits: `{"name": "Railway", "points": [[-3000, 200], [3000, 200], [3000, 220], [-3000, 220]]}`,
}

test "each stop sows its own side of a railway" with scenarios {
  with_tool(() => {
    expect_reported(run_northward(cut_by_railway), [
      "2 flights, 2 passes, 24 250 g of seed",
      "R1: 1 flight, 4 875 g of seed",
      "R2: 1 flight, 19 375 g of seed",
    ])
  })
}

test "an unused stop is off the map, and an area beside it isn't far" with scenarios {
  with_tool(() => {
    mast = `{"name": "Mast", "points": [[55, -9000]], "radius_m": 10}`
    file = FieldFile { ..strip, refill: none, refills: "[5, -9000], [5, 0]", off_limits: mast }
    outcome = run_northward(file)
    expect_reported(outcome, [
      "1 flight, 1 pass, 25 000 g of seed",
      "R1: no flights",
      "R2: 1 flight, 25 000 g of seed",
    ])
    expect outcome.stdout.contains(">R2<") and not outcome.stdout.contains(">R1<")
  })
}

// Each stop reaches 550 m, and may stop a width short of that.
test "ground between two stops may be out of range of both" with scenarios {
  with_tool(() => {
    outcome = run_northward(FieldFile {
      ..two_stops,
      boundary: rectangle(10, 2_000),
      refills: "[5, 0], [5, 2000]",
      range_m: 1_100,
    })

    [_, first, second, warning] = outcome.stderr.lines() else panic("expected four lines")
    expect first.starts_with("R1: 1 flight, ") and second.starts_with("R2: 1 flight, ")
    figure = warning.trim_prefix("warning: ")
      .trim_suffix(" m² is out of range or walled in, and is left unsown")
    expect figure.replace(" ", "").to_int() is some(area) and 9_000 <= area <= 9_200
  })
}

test "a stop whose flight is dropped has none, and the next has flight 1" with scenarios {
  with_tool(() => {
    outcome = run_northward(FieldFile { ..cut_by_railway, least_load_kg: 5.0 })
    expect_reported(outcome, [
      "1 flight, 1 pass, 19 375 g of seed",
      "R1: no flights",
      "R2: 1 flight, 19 375 g of seed",
      "warning: 1 950 m² is under the least load, and is left unsown",
    ])
    expect outcome.stdout.contains(`id="flight-1"`) and not outcome.stdout.contains(">R1<")
    expect outcome.stdout.contains("The grid is in metres from R2.")
  })
}

test "a stop that can't be a refill point is named" with scenarios {
  with_tool(() => {
    pond = `{"points": [[5, 1050]], "radius_m": 20, "may_fly_over": true}`
    expect run_northward(FieldFile { ..two_stops, refills: "[5, 0], [5, 1050]", ponds: pond })
      == refused(1, "R2: the refill point is in a pond, where the drone can't land")
    by_the_rails = FieldFile { ..cut_by_railway, refills: "[5, 0], [5, 1000], [5, 196]" }
    expect run_northward(by_the_rails) == refused(
      1,
      "R3: the refill point is in an area that's off limits (Railway), or within clearance_m of it",
    )
  })
}

test "a repeated stop, or both keys, exits with 2" with scenarios {
  with_tool(() => {
    expect run_northward(FieldFile { ..two_stops, refills: "[5, 0], [5, 1000], [5.004, 0]" })
      == refused(2, "plot.json: refills[2] repeats an earlier stop")
    expect run_northward(FieldFile { ..two_stops, refill: "[5, 0]" })
      == refused(2, "plot.json: give either refill or refills, and not both")
  })
}

test "a load step of a gram is just the same as none" with scenarios {
  with_tool(() => {
    outcome = run_on(FieldFile { load_step_kg: 0.001 })
    expect outcome == run_command("field.json") and not outcome.stdout.contains("Load step")
  })
}

test "a load is rounded up to the step, unless it's already whole" with scenarios {
  with_tool(() => {
    (seed_rate_kg_per_ha, load_step_kg, step, load) = each(
      (24.1, 0.5, "500", "24 500"),
      (25.0, 0.5, "500", "25 000"),
      (25.001, 5.0, "5 000", "30 000"),
    )
    outcome = run_northward(FieldFile { ..strip, seed_rate_kg_per_ha, load_step_kg })
    expect_reported(outcome, ["1 flight, 1 pass, {load} g of seed"])
    expect loads_in(outcome.stdout) == [load] and outcome.stdout.contains(">Total load {load} g<")
    expect outcome.stdout.contains("Clearance 5 m · Load step {step} g<")
  })
}

test "the stops have the rounded loads, and a step's extra seed sows no ground" with scenarios {
  with_tool(() => {
    outcome = run_northward(FieldFile { ..cut_by_railway, load_step_kg: 0.4 })
    expect_reported(outcome, [
      "2 flights, 2 passes, 24 800 g of seed",
      "R1: 1 flight, 5 200 g of seed",
      "R2: 1 flight, 19 600 g of seed",
    ])
    expect loads_in(outcome.stdout) == ["5 200", "19 600"]
    expect outcome.stdout.contains(" · Load step 400 g<")
    for shown in [outcome, run_northward(cut_by_railway)] {
      expect shown.stdout.contains(">Sown 9 699 m², unsown 101 m²<")
    }
  })
}

// R1's flight spreads 4,875 g.
test "the least load is compared with the rounded load" with scenarios {
  with_tool(() => {
    stepped = FieldFile { ..cut_by_railway, load_step_kg: 0.5 }
    kept = run_northward(FieldFile { ..stepped, least_load_kg: 5.0 })
    expect_reported(kept, [
      "2 flights, 2 passes, 24 500 g of seed",
      "R1: 1 flight, 5 000 g of seed",
      "R2: 1 flight, 19 500 g of seed",
    ])
    expect loads_in(kept.stdout) == ["5 000", "19 500"]
    expect kept.stdout.contains("Least load 5 000 g · Load step 500 g<")

    dropped = run_northward(FieldFile { ..stepped, least_load_kg: 5.001 })
    expect_reported(dropped, [
      "1 flight, 1 pass, 19 500 g of seed",
      "R1: no flights",
      "R2: 1 flight, 19 500 g of seed",
      "warning: 1 950 m² is under the least load, and is left unsown",
    ])
    expect loads_in(dropped.stdout) == ["19 500"]
    expect dropped.stdout.contains("Least load 5 001 g · Load step 500 g<")
  })
}

// Two full hoppers of 20 kg would each be rounded up to 21 kg.
test "a load step never overfills the hopper, though that takes another flight" with scenarios {
  with_tool(() => {
    outcome = run_on(FieldFile { load_step_kg: 3.0 })
    loads = rows_in(outcome.stdout).map(row => row[3])
    expect loads.size == 3 and loads.all(load => load <= 18_000 and load % 3_000 == 0)
    expect outcome.stdout.contains(">Sown 2.00 ha, unsown 0 m²<")
  })
}

test "a load step may be the whole hopper, but a larger one exits with 1" with scenarios {
  with_tool(() => {
    expect loads_in(run_on(FieldFile { load_step_kg: 20.0 }).stdout) == ["20 000", "20 000"]
    expect run_on(FieldFile { load_step_kg: 20.001 }) == refused(
      1,
      "the hopper holds too few whole steps of load_step_kg to sow a pass that's as long as it's wide",
    )
  })
}

test "a load step of 0, or with four decimals, exits with 2 and saves no sheet" with scenarios {
  with_tool(() => {
    outcome = run_on(FieldFile { load_step_kg: each(0.0, 0.2505) }, "-o sheet.svg --heading 0")
    expect outcome.exit_code == 2 and outcome.stderr.contains("load_step_kg")
    expect outcome.stdout == "" and read_file("sheet.svg") is none
  })
}
