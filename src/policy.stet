// The policy file, in which staff give their scales, repeat rules and cutoffs.
import big { Integer }
import format
import json { Json }
import unicode
import ./conversion { Flaw, Row, Table }
import ./course { RepeatRule }
import ./number { Number }
import ./range { End, Range }
import ./scale { Scale }
import ./spelling

pub type Policy {
  pub readonly cutoffs: Map<Text, Number>,
  pub readonly scales: Map<Text, Frozen<Scale>>,
  pub readonly ticks: Integer,  // How many ticks every table counts to a billionth of a point.
  repeats: RepeatRule,
  pub readonly repeats_by_course: Map<Text, CourseRule>,  // By the courses' keys.
}

// `name` is as the policy spells it.
pub data CourseRule { name: Text, rule: RepeatRule }

pub data Invalid { message: Text }

data WrittenPolicy {
  cutoffs: Map<Text, Number>,
  repeats: RepeatRule,
  repeats_by_course: Map<Text, RepeatRule> = Map(),
  scales: Map<Text, WrittenScale>,
}

data WrittenScale {
  reported: Text,
  table: List<WrittenRow>,
  bands: Map<Text, Ends> = Map(),
  ungraded: List<Text> = [],
}

data WrittenRow { ends: format.Flat<Ends>, points: Number, points_to: Number? }
data Ends { from: Number?, above: Number?, to: Number?, below: Number? }

WrittenPolicy is Json

pub fn parse(source: [u8]) -> Policy {
  written = json.decode_strict<WrittenPolicy>(source) catch e {
    // The error's own text is meant for a log, and hides the names of scales and scholarships.
    fail Invalid { message: e.public_message() }
  }

  if written.cutoffs.is_empty() { fail invalid("cutoffs", "needs at least one scholarship") }

  var all_rows = List<Row>()
  for name, written_scale in written.scales { all_rows.append(written_scale.rows(name)) }
  ticks = conversion.ticks_per_unit(all_rows)

  var scales = Map<Text, Frozen<Scale>>()
  for name, written_scale in written.scales {
    scales[name] = Frozen.of(written_scale.scale(name, ticks))
  }

  var repeats_by_course = Map<Text, CourseRule>()
  for name, rule in written.repeats_by_course {
    key = spelling.name_key(name)
    if repeats_by_course.has(key) { fail invalid("repeats_by_course", "names {name} twice") }
    repeats_by_course[key] = CourseRule { name, rule }
  }

  Policy { cutoffs: written.cutoffs, scales, ticks, repeats: written.repeats, repeats_by_course }
}

pub fn Policy.rule_for(self, course_name: Str) -> RepeatRule {
  @repeats_by_course.get(spelling.name_key(course_name))?.rule else @repeats
}

fn WrittenScale.rows(self, name: Str) -> List<Row> {
  var rows = List<Row>()
  for at, row in @table {
    rows.push(Row {
      marks: row.ends.value.range("scales.{name}.table[{at}]"),
      points_at_low: row.points,
      points_at_high: row.points_to else row.points,
    })
  }

  rows
}

fn WrittenScale.scale(self, name: Str, ticks: Integer) -> Scale {
  path = "scales.{name}"
  reporting = scale.parse_reporting(@reported)
    else fail invalid("{path}.reported", "must be {scale.reporting_forms}")
  if @table.is_empty() { fail invalid("{path}.table", "needs at least one row") }
  table = Table(@rows(name), ticks) catch Flaw(flaw) {
    fail invalid("{path}.table", describe(flaw))
  }

  var bands = Map<Text, Range>()
  for label, ends in @bands {
    marks = ends.range("{path}.bands.{label}")
    if not table.covers(marks) {
      fail invalid("{path}.bands.{label}", "reaches outside the table")
    }

    bands[label] = marks
  }

  for label in @ungraded { @check_ungraded(label, "{path}.ungraded") }

  Scale { table, reporting, bands, ungraded: @ungraded }
}

// A label that could also be a graded mark, or a missing one, would drop rows that should count.
fn WrittenScale.check_ungraded(self, label: Str, path: Str) {
  cell = unicode.trim(label)
  if cell.is_empty() { fail invalid(path, "has a blank label") }
  if number.parse(cell) is not none { fail invalid(path, "\"{label}\" reads as a numeric mark") }
  if @bands.has(label) {
    fail invalid(path, "\"{label}\" is also one of the scale's bands")
  }
}

fn Ends.range(self, path: Str) -> Range {
  low = either_end(@from, @above) else fail invalid(path, `needs one of "from" and "above"`)
  high = either_end(@to, @below) else fail invalid(path, `needs one of "to" and "below"`)
  range.between(low, high) else fail invalid(path, "has no marks between its ends")
}

fn either_end(closed: Number?, open: Number?) -> End? {
  match (closed, open) {
    (some(at), none) => End { at: number.units(at) }
    (none, some(at)) => End { at: number.units(at), is_open: true }
    else => none
  }
}

// Writes a range of marks as the policy gives a row's ends, such as "from 89.5 below 90.5".
pub fn in_words(marks: Range) -> Text {
  start = if marks.low.is_open { "above" } else { "from" }
  end = if marks.high.is_open { "below" } else { "to" }
  "{start} {number.show(marks.low.at)} {end} {number.show(marks.high.at)}"
}

fn describe(flaw: Flaw) -> Text {
  match flaw {
    :gap_after(at) => "has a gap at or just above {number.show(at)}"
    :overlap_at(at) => "has rows that overlap at {number.show(at)}"
    :two_values_at(at) => "gives two values for the mark {number.show(at)}"
  }
}

fn invalid(path: Str, reason: Str) -> Invalid { Invalid { message: "\"{path}\": {reason}" } }
