import csv
import json
import ./answers { refine }
import ./helpers { policy_text, range_of }
import ./typing { Name, as_cell }

// The tests of answers, numbering and look-alike ids use these too.
pub const header = "file,course,attempt,credits,scale,mark,reported\n"

pub fn files_in(text: Str, policy_json: Str = policy_text) -> Map<Text, Transcript> {
  parse(text, policy.parse(policy_json))
}

pub fn problems_in(text: Str) -> List<Problem> {
  _ = files_in(text) catch Refused(refused) { return refused.problems }
  []
}

pub fn lines_refused_in(rows: Str) -> List<Int> {
  problems_in(header + rows).map(problem => problem.line)
}

pub fn in_words(problems: [Problem]) -> List<Text> {
  problems.map(problem => "{problem.line}: {problem.message}")
}

test "rows are gathered by file and course, wherever they are" {
  rows = "A,Algebra,2,3,plain,B,band\nB,Algebra,,3,plain,70,\nA, ALGEBRA ,1,3,plain,60,\n"
  files = files_in(header + rows)
  expect files.keys() == ["A", "B"]
  [algebra] = files.values()[0].courses.values() else panic("A has one course")
  expect algebra.name == "Algebra"
  expect algebra.attempts.map(attempt => attempt.mark.points)
    == [range_of("[60, 61)"), range_of("[80, 90)")]
}

test "a spreadsheet's export is read" {
  text =
    "\u{feff}Mark, File ,Course,Credits,Scale,Note\r\n70,A,\"Art, II\",1,plain,late\r\n,,,,,\r\n"
  expect problems_in(text) == []
}

test "the same digits are another mark on another scale or step, and in another file" {
  rows = """
    A,Art,,1,plain,90,
    A,Law,,1,steps,90,truncated to 1
    A,Math,,1,plain,90,truncated to 10
    B,Art,,1,plain,90,
    """

  var files = files_in(header + rows)
  refine(edit files, "file,course,mark,reported\nB,Art,90.5,exact\n")
  courses = files.values().flat_map(transcript => transcript.courses.values())
  expect courses.map(course => course.attempts[0].mark.points)
    == ["[90, 91)", "[100, 100]", "[90, 100)", "[90.5, 90.5]"].map(text => range_of(text))
}

test "a misspelled or missing column is refused" {
  expect in_words(problems_in("file,course,credits,scale,reproted\n"))
    == ["1: the column \"mark\" is missing", "1: the column \"reproted\" is unknown"]
  expect problems_in("file,course,credits,scale,mark,Mark\n").size == 1
  expect problems_in("").size == 5
}

test "a bad header is reported on its own line, even below blank ones" {
  expect in_words(problems_in("\n\nfile,course,credits,scale\n"))
    == ["3: the column \"mark\" is missing"]
}

test "every bad row is reported" {
  rows = """
    ,Art,,1,plain,70,
    A,Art,,1,moon,70,
    A,Art,,-1,plain,70,
    A,Art,,1,plain,70.5,
    A,Art,,1,plain,101,
    A,Art,,1,plain,,
    A,Art,one,1,plain,70,
    A,Art,,1,plain,70,
    A,Art,,1,plain,75,
    A,Art,2,2,plain,75,
    A,Art,3,1,plain,75,roughly
    A,Art,4
    """

  expect in_words(problems_in(header + rows)) == [
    "2: file is blank",
    "3: the policy has no scale \"moon\"",
    "4: credits isn't a number of 0 or more, with at most 9 decimal places",
    "5: the mark \"70.5\" isn't a multiple of the step that it's reported to",
    "6: the mark \"101\" is outside its scale's table",
    "7: mark is blank",
    "8: attempt isn't a whole number",
    "10: attempt 1 at Art is listed twice; number repeats in the column \"attempt\"",
    "11: the attempts at Art need the same credits for the best one to count",
    "12: reported must be {scale.reporting_forms}",
    "13: {csv.ErrorKind.wrong_cell_count.message()}",
  ]
}

test "an ungraded row is checked like any other, apart from its credits and reported" {
  rows = """
    A,Art,1,n/a,plain, W ,roughly
    A,Art,1,1,plain,70,
    A,Art,,,plain,P,
    A,Art,2,1,plain,70,
    A,Art,2,1,plain,W,
    A,Art,3,9,plain,W,
    A,Law,one,,plain,W,
    A,--,,,plain,W,
    A,Gym,,1,steps,P,
    A,Gym,,,,P,
    """

  twice = `at Art is listed twice; number repeats in the column "attempt"`
  expect in_words(problems_in(header + rows)) == [
    "3: attempt 1 {twice}",
    "4: attempt 1 {twice}",
    "6: attempt 2 {twice}",
    "8: attempt isn't a whole number",
    "9: course has no letter or digit; write it out in full",
    `10: the mark "P" isn't a number of 0 or more, with at most 9 decimal places`,
    "11: scale is blank",
  ]
}

test "a name needs a letter or a digit, in any script" {
  expect problems_in(header + "7,数学,,1,plain,70,\n٧,Ⅱ,,1,plain,70,\n") == []
  expect in_words(problems_in(header + "-,Art,,1,plain,70,\nA,\u{200b},,1,plain,70,\n")) == [
    "2: file has no letter or digit; write it out in full",
    "3: course has no letter or digit; write it out in full",
  ]
}

test "a course's rows, rule and precise marks find it, however each is typed" (name: Name) {
  retyped = name.retyped(may_change_case: true)
  own_policy = policy_text.replace(`"Band"`, json.encode(retyped))
  rows = "A,{as_cell(name.plain())},1,1,plain,50,\nA,{as_cell(retyped)},2,1,plain,95,\n"
  var files = files_in(header + rows, own_policy)
  expect files.values()[0].courses.map((_, course) => (course.rule, course.attempts.size))
    == [(:all, 2)]
  expect refine(
    edit files,
    "file,course,attempt,mark,reported\nA,{as_cell(retyped)},1,50.5,exact\n",
  ) succeeds
}

test "courses that read differently are never taken for a repeat" (one: Name, other: Name) {
  if one.plain() == other.plain() { return }
  rows = [one, other].map(name => "A,{as_cell(name.retyped(may_change_case: true))},,1,plain,50,\n")
  expect files_in(header + rows.join("")).values()[0].courses.size == 2
}

// As it stands in the CSV, whether it was typed there or saved by a spreadsheet.
table Ditto | written: Str {
  bare      | "\""
  escaped   | "\"\"\"\""
  curly     | "\u{201d}"
  doubled   | "''"
  japanese  | "\u{3003}"
  dashes    | "--"
}

type Column = Int where 0 <= it <= 7

// A row of a sheet that was typed by hand, which may leave out its blank cells.
data TypedRow { ditto: (Column, Ditto)?, is_short: Bool, ends_in_cr: Bool }

fn expect_whole_or_refused(typed_rows: [TypedRow]) {
  var clean = "file,course,attempt,credits,scale,mark,reported,note\n", typed = copy clean
  for at, row in typed_rows {
    var cells: List<Text> = ["A", "Art {at}", "", "1", "plain", "7{at}", "", "late"]
    clean.add("{cells.join(",")}\n")
    if row.ditto is some((column, ditto)) { cells[column] = ditto.written }
    if row.is_short { cells.retain(cell => not cell.is_empty()) }
    typed.add(cells.join(",") + if row.ends_in_cr { "\r" } else { "\n" })
  }

  files = files_in(typed) catch Refused(_) { return }
  expect files == files_in(clean)
}

test "wherever ditto marks are, the sheet is read whole or refused" (rows: [TypedRow; 3]) {
  expect_whole_or_refused(rows)
}

// Drawn rows seldom have a pair that closes.
test "wherever two stray quotes are, the sheet is read whole or refused" {
  expect_whole_or_refused([
    TypedRow {
      ditto: (each(0..8), :bare),
      is_short: each(false, true),
      ends_in_cr: each(false, true),
    },
    TypedRow { ditto: (each(0..8), :bare), is_short: each(false, true), ends_in_cr: false },
  ])
}

const school_header = "file,course,credits,scale,mark,school\n"

test "a school may be blank, but not a ditto mark" {
  expect in_words(
    problems_in(
      school_header + "A,Art,1,plain,70, \nA,Law,1,plain,70,{each(Ditto.all[1..]).written}\n"
    )
  ) == ["3: school has no letter or digit; write it out in full"]
}

test "a school keeps its first spelling, however it's retyped" (name: Name) {
  (first, retyped) = (as_cell(name.plain()), as_cell(name.retyped(may_change_case: true)))
  rows = "A,Art,1,plain,70,{first}\nB,Art,1,plain,70,{retyped}\n"
  for _, transcript in files_in(school_header + rows) {
    own = transcript.courses.values()[0].attempts[0].listing.school
      else panic("each row has a school")
    expect own.name == name.plain() and own.place == 0
  }
}
