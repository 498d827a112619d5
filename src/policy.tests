import ./helpers { range_of }
import ./mark

const sound = `
  {
    "cutoffs": {"Dean": 3.5},
    "repeats": "best",
    "repeats_by_course": {"Jazz Band": "all"},
    "scales": {"north": {
      "reported": "truncated to 1",
      "bands": {"B": {"from": 80, "below": 90}},
      "table": [
        {"from": 0, "to": 80, "points": 2},
        {"above": 80, "to": 100, "points": 3, "points_to": 4}
      ]
    }}
  }
  `

fn complaint(before: Str, after: Str) -> Text {
  _ = parse(sound.replace(before, after)) catch e { return e.message }
  "no complaint"
}

test "a scale reads numbers and bands" {
  policy = parse(sound)
  north = policy.scales.get("north") else panic("the scale was read")
  expect mark.parse(north, "90", north.reporting).points
    == range_of("[3.5, 3.55)").times(policy.ticks)
  expect mark.parse(north, "90.00", north.reporting) == mark.parse(north, "90", north.reporting)
  expect mark.parse(north, "B", :band).points == range_of("[2, 3.5)").times(policy.ticks)
  expect mark.parse(north, "B", north.reporting) fails :not_a_number
  expect mark.parse(north, "90.5", north.reporting) fails :off_step
  expect mark.parse(north, "101", north.reporting) fails :off_scale
  expect mark.parse(north, each("C", "b"), :band) fails :unknown_band
}

test "a course can have its own repeat rule, however its name is typed" {
  expect parse(sound).rule_for(each("Jazz Band", " JAZZ  band", "jazz\u{a0}band")) == :all
  expect parse(sound).rule_for("Algebra") == :best
}

test "a flawed table is refused" {
  table = `"scales.north.table": `
  expect complaint(`"above": 80`, `"from": 81`) == table + "has a gap at or just above 80"
  expect complaint(`"above": 80`, `"from": 80`) == table + "has rows that overlap at 80"
  expect complaint(`"above": 80`, `"from": 100`) == table + "has a gap at or just above 80"
  expect complaint(`"above": 80`, `"above": 100`)
    == `"scales.north.table[1]": has no marks between its ends`
  expect complaint(`"above": 80`, `"above": 80, "from": 80`)
    == `"scales.north.table[1]": needs one of "from" and "above"`
  expect complaint(`"from": 0, "to": 80,`, `"from": 80, "to": 80, "points_to": 3,`)
    == table + "gives two values for the mark 80"
  expect complaint(`"to": 80, `, "") == `"scales.north.table[0]": needs one of "to" and "below"`
}

test "other mistakes are refused, and say where they are" {
  expect complaint(`"below": 90`, `"below": 101`)
    == `"scales.north.bands.B": reaches outside the table`
  expect complaint(`"Dean": 3.5`, "") == `"cutoffs": needs at least one scholarship`
  expect complaint(`"all"`, `"all", "jazz band": "first"`)
    == `"repeats_by_course": names jazz band twice`
  expect complaint("truncated to 1", "truncated").starts_with(`"scales.north.reported": must be`)
  expect complaint("3.5", "-3.5").contains("can't be negative")
  expect complaint(`"repeats": "best",`, "").contains("repeats")
  expect complaint("points_to", "point_to").contains("point_to")
  expect complaint(`"Dean": 3.5`, `"Dean": 3.5, "Dean": 3`).contains("Dean")
}

test "a band has to start inside its table, and a table needs a row" {
  expect complaint(`{"from": 0, "to": 80, "points": 2},`, "")
    == `"scales.north.bands.B": reaches outside the table`
  expect complaint(`"scales": {`, `"scales": {"south": {"reported": "exact", "table": []}, `)
    == `"scales.south.table": needs at least one row`
}

fn complaint_about_ungraded(label: Str) -> Text {
  complaint(`"bands"`, "\"ungraded\": [\"W\", \"{label}\"], \"bands\"")
}

test "an ungraded label can't be blank, a number or a band" {
  path = `"scales.north.ungraded": `
  for blank in ["", " ", "\u{a0}"] {
    expect complaint_about_ungraded(blank) == path + "has a blank label"
  }

  for digits in ["0", "89.5", ".5", "+7", "1e2", "999", " 90"] {
    expect complaint_about_ungraded(digits) == path + "\"{digits}\" reads as a numeric mark"
  }

  expect complaint_about_ungraded("B") == path + `"B" is also one of the scale's bands`
  expect complaint_about_ungraded(each("P", "b", "W", "--", "-1", "W2")) == "no complaint"
}
