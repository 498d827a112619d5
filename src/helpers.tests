import big { Integer }
import ./conversion { Row, Table }
import ./mark { Mark }
import ./number
import ./precision { ReportedMark }
import ./range { End, Range }
import ./scale { Scale }

// With only two, drawn rows often belong to the same file.
pub type Applicant = ann | bob

// Reads a range as mathematicians write it, such as "[80, 90)". It counts in billionths.
pub fn range_of(text: Str) -> Range {
  (low, some(high)) = text[1..text.size - 1].cut(',') else panic("a range has two ends")
  range.between(end_of(low, text.starts_with("(")), end_of(high, text.ends_with(")")))
    else panic("the range isn't empty")
}

fn end_of(digits: Str, is_open: Bool) -> End {
  at = number.Billionths.read(digits.trim()) else panic("an end is a number")
  End { at: Integer.from_int(at.units), is_open }
}

pub fn unrounded(text: Str) -> ReportedMark {
  ReportedMark { marks: range_of(text), rounding: none }
}

// A mark on a scale from 0 to 100, where each mark is worth as many points.
pub fn mark_of(text: Str) -> Mark {
  row = Row { marks: range_of("[0, 100]"), points_at_low: 0, points_at_high: 100 }
  table = Table([row], Integer.from_int(1)) catch _ { panic("the table is sound") }
  plain = Scale { table, reporting: :number(:exact), bands: Map(), ungraded: [] }
  mark.convert(Frozen.of(plain), unrounded(text)) else panic("the mark is on the scale")
}

// On the scale "plain" a mark is worth as many points. The scale "steps" jumps at 90.
pub const policy_text = `
  {
    "cutoffs": {"Merit": 85},
    "repeats": "best",
    "repeats_by_course": {"Band": "all"},
    "scales": {
      "plain": {
        "reported": "truncated to 1",
        "bands": {"B": {"from": 80, "below": 90}},
        "ungraded": ["P", "W"],
        "table": [{"from": 0, "to": 100, "points": 0, "points_to": 100}]
      },
      "steps": {
        "reported": "rounded to 1",
        "table": [{"from": 0, "below": 90, "points": 70}, {"from": 90, "to": 100, "points": 100}]
      }
    }
  }
  `

const jumping_table = `
  [
    {"from": 0, "below": 60, "points": 0}, {"from": 60, "below": 80, "points": 2},
    {"from": 80, "below": 90, "points": 3}, {"from": 90, "to": 100, "points": 4}
  ]
  `

// On g a mark is worth that many points, and on de low marks are best. The tables of pct and
// letters jump at 60, 80 and 90. P is ungraded on pct, but a band on letters.
const scales_out_of_four = `
  {
    "g": {
      "reported": "rounded to 0.1", "ungraded": ["W"], "bands": {"B": {"above": 2.5, "to": 3.5}},
      "table": [{"from": 0, "to": 4, "points": 0, "points_to": 4}]
    },
    "de": {
      "reported": "truncated to 0.1", "table": [{"from": 1, "to": 4, "points": 4, "points_to": 1}]
    },
    "pct": {"reported": "rounded half up to 1", "ungraded": ["P", "W"], "table": JUMPING},
    "letters": {
      "reported": "band", "ungraded": ["WD"], "table": JUMPING,
      "bands": {"P": {"from": 60, "to": 100}, "F": {"from": 0, "below": 60}}
    }
  }
  `

// A policy with those scales. `cutoffs` and `by_course` are the members of JSON objects.
pub fn out_of_four(cutoffs: Str = `"S": 3`, repeats: Str = "best", by_course: Str = "") -> Text {
  scales = scales_out_of_four.replace("JUMPING", jumping_table)
  var fields = "\"cutoffs\": \{{cutoffs}}, \"repeats\": \"{repeats}\", \"scales\": {scales}"
  if not by_course.is_empty() { fields.add(", \"repeats_by_course\": \{{by_course}}") }
  "\{{fields}}"
}
