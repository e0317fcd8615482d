const sample = `
  {
    "name": "Lote 4",
    "boundary": [[0, 0], [100.004, 0], [100, 0], [100, 80.256], [0, 80], [0, 0]],
    "refill": [-5, 0],
    "ponds": [{"points": [[10, 10], [20, 10], [20, 20]], "may_fly_over": true}],
    "trees": [{"name": "Ombú", "points": [[50, 50]], "radius_m": 6.5}],
    "off_limits": [{"points": [[0, 90], [100, 90]], "radius_m": 3}],
    "spread_width_m": 7, "seed_rate_kg_per_ha": 22.5, "hopper_kg": 40.3, "range_m": 5000
  }
  `

fn complaint(before: Str, after: Str) -> Text {
  _ = parse(sample.replace(before, after)) catch e { return e.message }
  "accepted"
}

test "a file is read in centimetres and grams" {
  read = parse(sample)
  expect read.boundary.map(p => (p.x, p.y)) == [(0, 0), (10_000, 0), (10_000, 8_026), (0, 8_000)]
  expect read.stops == [Point { x: -500, y: 0 }]
  expect read.clearance == 500
  expect read.drone
    == Drone { width: 700, grams_per_hectare: 22_500, hopper_grams: 40_300, range: 500_000 }
  expect read.areas.map(area => (area.kind, area.outline.size, area.radius))
    == [(Kind.pond_to_fly_over, 3, 0), (Kind.trees, 1, 650), (Kind.no_fly_zone, 2, 300)]
}

test "a pond is off limits unless it says otherwise" {
  expect parse(sample.replace(`, "may_fly_over": true`, "")).areas
    .all(area => area.kind.is_off_limits)
}

test "a mistake is refused, and the message says where it is" {
  expect complaint("off_limits", "offlimits")
    == "line 7: offlimits isn't allowed here. Did you mean off_limits?"
  expect complaint(`"spread_width_m": 7`, `"spread_width_m": 0`)
    == `"spread_width_m": must be 0.1 to 1000`
  expect complaint("40.3", "-1") == `"hopper_kg": must be 0.001 to 100000`
  expect complaint("[-5, 0]", "[-5, 1e30]") == `"refill[1]": must be within 10000000 m of zero`
  expect complaint("[-5, 0]", "[-5, 0, 3]") == `"refill[2]": has the wrong number of items`
  expect complaint("[[50, 50]]", "[]") == `"trees[0].points": needs at least one point`
  expect complaint(`, "radius_m": 6.5`, "")
    == "trees[0] needs a radius_m, or at least three corners"
  expect complaint("6.5", `6.5, "may_fly_over": true`)
    == "trees[0] has may_fly_over, which is only for ponds"
  expect complaint("[100, 80.256], [0, 80], ", "") == "boundary needs at least three corners"
  expect complaint("[100, 80.256], [0, 80]", "[0, 80], [100, 80]")
    == "boundary crosses or touches itself, so check the order of its corners"
}

const corridor = `[[0, 90], [100, 90]], "radius_m": 3`

test "a line may cross itself, double back or end where it began" {
  (points, count) = each(
    ("[0, 90], [9, 90]", 2),
    ("[0, 90], [0, 90], [9, 90], [0, 90]", 3),
    ("[0, 90], [9, 99], [9, 90], [0, 99]", 4),
    ("[0, 90], [9, 90], [9, 99], [0, 90]", 4),
  )
  read = parse(sample.replace(corridor, "[{points}]" + `, "radius_m": 3, "line": true`))
  expect read.areas.map(area => area.is_line) == [false, false, true]
  expect read.areas[2].outline.size == count
}

test "any area may be a line, or say that it isn't" {
  pond = parse(sample.replace("true", `true, "line": true, "radius_m": 0.01`)).areas[0]
  expect pond.is_line and pond.kind is :pond_to_fly_over
  expect parse(sample.replace(`{"points"`, `{"line": false, "points"`)) == parse(sample)
}

test "a line needs two different points and a radius" {
  line = each(
    `[[0, 90]], "radius_m": 3`,
    `[[0, 90], [0, 90], [0.004, 90]], "radius_m": 3`,
    `[[0, 90], [9, 90]], "radius_m": 0`,
    `[[0, 90], [9, 90], [9, 99]]`,
  )
  expect complaint(corridor, line + `, "line": true`)
    == "off_limits[0] is a line, so it needs two different points and a radius_m above 0"
}

test "a least load is from 0 up to the hopper, and 0 if it's left out" {
  expect parse(sample).least_load_grams == 0
  (kilograms, grams) = each(("0", 0), ("0.001", 1), ("40.3", 40_300))
  expect parse(sample.replace("5000", `5000, "least_load_kg": ` + kilograms)).least_load_grams
    == grams
}

test "a least load that's out of range or malformed is refused by name" {
  wrong = each("40.301", "-0.001", "0.0001", "1e30", "null", `"two"`)
  expect complaint("5000", `5000, "least_load_kg": ` + wrong).contains("least_load_kg")
}

test "a load step is from a gram to 50 kg, and a gram if it's left out" {
  expect parse(sample).drone.load_step_grams == 1
  (kilograms, grams) = each(("0.001", 1), ("0.5", 500), ("49.999", 49_999), ("50", 50_000))
  read = parse(sample.replace("5000", `5000, "load_step_kg": ` + kilograms))
  expect read.drone.load_step_grams == grams
}

test "a load step may be in quotes, like the other weights" {
  drone = parse(sample.replace("40.3", `"40.3", "load_step_kg": "0.5"`)).drone
  expect drone.hopper_grams == 40_300 and drone.load_step_grams == 500
}

test "a load step that's out of range or malformed is refused by name" {
  wrong = each("0", "-0.5", "0.0005", "0.2505", "50.001", "1e30", "null", "true", "[1]", `"half"`)
  expect complaint("5000", `5000, "load_step_kg": ` + wrong).contains("load_step_kg")
}

const one_stop = `"refill": [-5, 0],`

fn stops_in_a_row(count: Size) -> Text {
  "\"refills\": [{List.filled_by(count, i => "[{i}, 0]").join(", ")}],"
}

test "refills gives from 1 to 12 stops, in order" {
  count = each(1, 2, 12)
  expect parse(sample.replace(one_stop, stops_in_a_row(count))).stops
    == List.filled_by(count, i => Point { x: 100 * i, y: 0 })
  expect complaint(one_stop, stops_in_a_row(each(0, 13))) == "refills needs from 1 to 12 stops"
}

test "a file has either refill or refills" {
  keys = each("", one_stop + stops_in_a_row(each(0, 2)))
  expect complaint(one_stop, keys) == "give either refill or refills, and not both"
  expect complaint(one_stop, one_stop + `"refills": null,`).contains("refills")
  expect complaint(one_stop, `"refill": null, "refills": [[0, 0]],`).contains(`"refill"`)
}

test "a stop can't repeat another once it's rounded" {
  expect complaint(one_stop, `"refills": [[5, 0], [9, 9], [5.004, 0], [9, 9]],`)
    == "refills[2] repeats an earlier stop"
  expect complaint(one_stop, `"refills": [[5, 0], [5.006, 0]],`) == "accepted"
}

test "a damaged file is read or refused" (position: u16, new_byte: u8?) {
  var source = copy sample.bytes
  at = Int(position) % source.size
  if new_byte is some(byte) { source[at] = byte } else { source.truncate(at) }
  read = parse(source) catch e {
    expect not e.message.is_empty()
    return
  }

  expect read.boundary.size >= 3
}
