import csv
import json
import ./answers { refine }
import ./helpers { policy_text, range_of }
import ./typing { Name, as_cell }

const header = "file,course,attempt,credits,scale,mark,reported\n"

fn files_in(text: Str, policy_json: Str = policy_text) -> Map<Text, Transcript> {
  parse(text, policy.parse(policy_json))
}

fn problems_in(text: Str) -> List<Problem> {
  _ = files_in(text) catch Refused(refused) { return refused.problems }
  []
}

fn problems_in_marks(edit files: Map<Text, Transcript>, text: Str) -> List<Problem> {
  refine(edit files, text) catch refused { return refused.problems }
  []
}

fn lines_refused_in(rows: Str) -> List<Int> {
  problems_in(header + rows).map(problem => problem.line)
}

fn in_words(problems: [Problem]) -> List<Text> {
  problems.map(problem => "{problem.line}: {problem.message}")
}

test "rows are gathered by file and course, wherever they are" {
  rows = "A,Algebra,2,3,plain,B,band\nB,Algebra,,3,plain,70,\nA, ALGEBRA ,1,3,plain,60,\n"
  files = files_in(header + rows)
  expect files.keys() == ["A", "B"]
  [algebra] = files.values()[0].courses.values() else panic("A has one course")
  expect algebra.name == "Algebra"
  expect algebra.attempts.map(attempt => attempt.mark.points)
    == [range_of("[60, 61)"), range_of("[80, 90)")]
}

test "a spreadsheet's export is read" {
  text =
    "\u{feff}Mark, File ,Course,Credits,Scale,Note\r\n70,A,\"Art, II\",1,plain,late\r\n,,,,,\r\n"
  expect problems_in(text) == []
}

test "every bad row is reported" {
  rows = """
    ,Art,,1,plain,70,
    A,Art,,1,moon,70,
    A,Art,,-1,plain,70,
    A,Art,,1,plain,70.5,
    A,Art,,1,plain,101,
    A,Art,,1,plain,,
    A,Art,one,1,plain,70,
    A,Art,,1,plain,70,
    A,Art,,1,plain,75,
    A,Art,2,2,plain,75,
    A,Art,3,1,plain,75,roughly
    A,Art,4
    """

  expect in_words(problems_in(header + rows)) == [
    "2: file is blank",
    "3: the policy has no scale \"moon\"",
    "4: credits isn't a number of 0 or more, with at most 9 decimal places",
    "5: the mark \"70.5\" isn't a multiple of the step that it's reported to",
    "6: the mark \"101\" is outside its scale's table",
    "7: mark is blank",
    "8: attempt isn't a whole number",
    "10: attempt 1 at Art is listed twice; number repeats in the column \"attempt\"",
    "11: the attempts at Art need the same credits for the best one to count",
    "12: reported must be {scale.reporting_forms}",
    "13: {csv.ErrorKind.wrong_cell_count.message()}",
  ]
}

test "a misspelled or missing column is refused" {
  expect in_words(problems_in("file,course,credits,scale,reproted\n"))
    == ["1: the column \"mark\" is missing", "1: the column \"reproted\" is unknown"]
  expect problems_in("file,course,credits,scale,mark,Mark\n").size == 1
  expect problems_in("").size == 5
}

test "a more precise mark has to match one attempt, and agree with it" {
  rows = "A,Art,,1,plain,70,\nA,Band,1,1,plain,70,\nA,Band,2,1,plain,80,\n"
  var files = files_in(header + rows)
  marks = """
    file,course,attempt,mark,reported
    B,Art,,70.5,exact
    A,Math,,70.5,exact
    A,Art,2,70.5,exact
    A,Band,,70.5,exact
    A,Art,,70.5,
    A,Art,,B,band
    A,Art,,71,exact
    A,Band,2,80.5,exact
    A,Band,2,80.6,exact
    A,Art,,70.5,rounded to 1
    """

  expect in_words(problems_in_marks(edit files, marks)) == [
    "2: there's no file B in the transcripts",
    "3: the file A has no course Math",
    "4: there's no attempt 2 at Art",
    "5: Band was repeated, so attempt can't be blank",
    `6: reported must say how precise the number is, as "exact" does`,
    `7: reported must say how precise the number is, as "exact" does`,
    `8: the mark "71" contradicts its scale or what was reported before`,
    `10: the mark "80.6" contradicts its scale or what was reported before`,
    `11: the mark "70.5" isn't a multiple of the step that it's reported to`,
  ]
}

test "an invisible character can't split a file in two" {
  id = each("\u{feff}A", "A\u{200b}", "A\u{200e}")
  expect in_words(problems_in(header + "A,Art,,1,plain,70,\n{id},Math,,1,plain,70,\n"))
    == ["3: file has an invisible character in it"]
}

test "ids ignore any spaces around them, but not their case" {
  rows = "A,Art,,1,plain,70,\n\u{a0}A\u{2003},Math,,1,plain,70,\na,Art,,1,plain,70,\nÄ,Art,,1,plain,70,\n"
  expect files_in(header + rows).keys() == ["A", "a", "Ä"]
}

test "a more precise mark may have a note, and needs no attempt if there was only one" {
  var files = files_in(header + "A,Art,1,1,plain,70,\n")
  refine(edit files, "file,course,mark,reported,note\nA,Art,70.5,exact,by phone\n")
  expect files.values()[0].courses.values()[0].attempts[0].mark.points == range_of("[70.5, 70.5]")
}

test "a course's rows, rule and precise marks find it, however each is typed" (name: Name) {
  retyped = name.retyped(may_change_case: true)
  own_policy = policy_text.replace(`"Band"`, json.encode(retyped))
  rows = "A,{as_cell(name.plain())},1,1,plain,50,\nA,{as_cell(retyped)},2,1,plain,95,\n"
  var files = files_in(header + rows, own_policy)
  expect files.values()[0].courses.map((_, course) => (course.rule, course.attempts.size))
    == [(:all, 2)]
  expect refine(
    edit files,
    "file,course,attempt,mark,reported\nA,{as_cell(retyped)},1,50.5,exact\n",
  ) succeeds
}

test "courses that read differently are never taken for a repeat" (one: Name, other: Name) {
  if one.plain() == other.plain() { return }
  rows = [one, other].map(name => "A,{as_cell(name.retyped(may_change_case: true))},,1,plain,50,\n")
  expect files_in(header + rows.join("")).values()[0].courses.size == 2
}

test "however an id is retyped, its transcript is kept whole or refused" (name: Name) {
  ids = [name.plain(), name.retyped(may_change_case: false)]
  rows = "{as_cell(ids[0])},Art,,1,plain,70,\n{as_cell(ids[1])},Math,,1,plain,70,\n"
  files = files_in(header + rows) catch Refused(refused) {
    expect ids[0] != ids[1] and refused.problems.map(problem => problem.line) == [3]
    return
  }

  expect files.size == 1
}

test "ids that read differently are different files" (one: Name, other: Name) {
  if one.plain() == other.plain() { return }
  rows = [one, other].map(name => "{as_cell(name.plain())},Art,,1,plain,70,\n")
  expect files_in(header + rows.join("")).keys() == [one.plain(), other.plain()]
}

test "an id that looks like another is refused on each of its rows" {
  rows = "A 1,Art,,1,plain,70,\nA1,Math,,1,plain,70,\nA 1,Band,,1,plain,70,\nA1,Law,,1,plain,70,\n"
  message = `the file "A1" looks like "A 1" above, but is typed differently`
  expect in_words(problems_in(header + rows)) == ["3: {message}", "5: {message}"]
}

// As it stands in the CSV, whether it was typed there or saved by a spreadsheet.
table Ditto | written: Str {
  bare      | "\""
  escaped   | "\"\"\"\""
  curly     | "\u{201d}"
  doubled   | "''"
  japanese  | "\u{3003}"
  dashes    | "--"
}

type Column = Int where 0 <= it <= 7

// A row of a sheet that was typed by hand, which may leave out its blank cells.
data TypedRow { ditto: (Column, Ditto)?, is_short: Bool, ends_in_cr: Bool }

fn expect_whole_or_refused(typed_rows: [TypedRow]) {
  var clean = "file,course,attempt,credits,scale,mark,reported,note\n", typed = copy clean
  for at, row in typed_rows {
    var cells: List<Text> = ["A", "Art {at}", "", "1", "plain", "7{at}", "", "late"]
    clean.add("{cells.join(",")}\n")
    if row.ditto is some((column, ditto)) { cells[column] = ditto.written }
    if row.is_short { cells.retain(cell => not cell.is_empty()) }
    typed.add(cells.join(",") + if row.ends_in_cr { "\r" } else { "\n" })
  }

  files = files_in(typed) catch Refused(_) { return }
  expect files == files_in(clean)
}

test "wherever ditto marks are, the sheet is read whole or refused" (rows: [TypedRow; 3]) {
  expect_whole_or_refused(rows)
}

// Drawn rows seldom have a pair that closes.
test "wherever two stray quotes are, the sheet is read whole or refused" {
  expect_whole_or_refused([
    TypedRow {
      ditto: (each(0..8), :bare),
      is_short: each(false, true),
      ends_in_cr: each(false, true),
    },
    TypedRow { ditto: (each(0..8), :bare), is_short: each(false, true), ends_in_cr: false },
  ])
}

test "a name needs a letter or a digit, in any script" {
  expect problems_in(header + "7,数学,,1,plain,70,\n٧,Ⅱ,,1,plain,70,\n") == []
  expect in_words(problems_in(header + "-,Art,,1,plain,70,\nA,\u{200b},,1,plain,70,\n")) == [
    "2: file has no letter or digit; write it out in full",
    "3: course has no letter or digit; write it out in full",
  ]
}

test "the same digits are another mark on another scale or step, and in another file" {
  rows = """
    A,Art,,1,plain,90,
    A,Law,,1,steps,90,truncated to 1
    A,Math,,1,plain,90,truncated to 10
    B,Art,,1,plain,90,
    """

  var files = files_in(header + rows)
  refine(edit files, "file,course,mark,reported\nB,Art,90.5,exact\n")
  courses = files.values().flat_map(transcript => transcript.courses.values())
  expect courses.map(course => course.attempts[0].mark.points)
    == ["[90, 91)", "[100, 100]", "[90, 100)", "[90.5, 90.5]"].map(text => range_of(text))
}

test "a bad header is reported on its own line, even below blank ones" {
  expect in_words(problems_in("\n\nfile,course,credits,scale\n"))
    == ["3: the column \"mark\" is missing"]
}

type Applicant = ann | bob
type Subject = art | band
type Order = Int where 0 <= it <= 4

// `order` is none for a blank cell.
data NumberedRow { applicant: Applicant, subject: Subject, order: Order?, is_withdrawn: Bool }

fn NumberedRow.place(self) -> (Applicant, Subject) { (@applicant, @subject) }

fn NumberedRow.number(self) -> Int { @order else 1 }

fn NumberedRow.written(self) -> Text {
  cell = @order.map(order => "{order}") else ""
  mark = if @is_withdrawn { "W" } else { "70" }
  "{@applicant.name},{@subject.name},{cell},1,plain,{mark},\n"
}

test "just the courses that aren't numbered 1, 2, 3 are refused, once each" (
  drawn: List<NumberedRow>,
) {
  // An attempt that's listed twice is another mistake.
  rows = Map.of(drawn, row => ((row.place(), row.number()), row)).values()
  var misnumbered = Set<(Applicant, Subject)>()
  for row in rows {
    numbers = rows.filter(other => other.place() == row.place()).map(other => other.number())
    if numbers.sorted() != List.filled_by(numbers.size, at => at + 1) {
      misnumbered.add(row.place())
    }
  }

  var blamed = List<(Applicant, Subject)>()
  for problem in problems_in(header + rows.map(row => row.written()).join("")) {
    row = rows[problem.line - 2]
    expect problem.message.contains("file {row.applicant.name} ")
    expect problem.message.contains(" at {row.subject.name}")
    blamed.push(row.place())
  }

  expect blamed.size == misnumbered.size and Set.of(blamed) == misnumbered
}

test "a row that's refused for another reason isn't also reported as missing" {
  second = each(
    "A,Art,2,1,plain,7O,",
    "A,ART,2,1,moon,70,",
    "A,Art,2,2,plain,70,",
    "A,Art,two,1,plain,70,",
    "A,Art,,1,plain,70,",
    ",Art,2,1,plain,70,",
    "A,--,2,1,plain,70,",
    ",,?,1,plain,70,",
    "A\u{200b},Art,2,1,plain,70,",
    "Ａ,Art,2,1,plain,70,",
    "A,Art,2",
    "A,Law,1,1,plain,70,\"\nA,Art,2,1,plain,70,\"",
  )

  expect lines_refused_in("A,Art,1,1,plain,70,\nA,Art,3,1,plain,70,\n{second}\n") == [4]
  expect lines_refused_in("A,Art,2,1,plain,70,\nA,Art,,1,plain,7O,\n") == [3]
}

test "a refused row doesn't hide a missing attempt that it can't be" {
  other = each(
    "B,Art,2,1,plain,7O,",
    "A,Law,2,1,plain,7O,",
    "A,Art,4,1,plain,7O,",
    "A,Law,two,1,plain,70,",
    ",Art,1,1,plain,70,",
    ",Law,2,1,plain,70,",
    "B,,2,1,plain,70,",
  )

  expect lines_refused_in("A,Art,1,1,plain,70,\nA,Art,3,1,plain,70,\n{other}\n") == [3, 4]
  expect in_words(problems_in(header + "A,Art,1,1,plain,7O,\nA,Art,3,1,plain,70,\n"))[1]
    .starts_with("3: the file A has attempt 3 at Art, but no attempt 2;")
}

test "the highest number that an attempt can have is refused at once" {
  last = "A,Art,{Int.max_value()},1,plain,70,\n"
  expect lines_refused_in(last) == [2]
  expect lines_refused_in(last + "A,Art,one,1,plain,70,\n") == [3]
}

// The digits 0 and 7. Full-width ones look like the plain ones, and Arabic ones don't.
table Digits | zero: Str | seven: Str {
  plain      | "0"       | "7"
  wide       | "０"      | "７"
  arabic     | "\u{660}" | "\u{667}"
}

table Stem | written: Str                | is_number: Bool {
  zero     | "0"                         | true
  seven    | "7"                         | true
  seventy  | "70"                        | true
  long     | "7000000000000000000000007" | true
  lettered | "7A"                        | false
  dashed   | "0-7"                       | false
  spaced   | "7 7"                       | false
}

type Zeros = Int where 0 <= it <= 2

data PaddedId { zeros: Zeros, stem: Stem, digits: Digits }

fn PaddedId.written(self) -> Text {
  ("0".repeat(@zeros) + @stem.written).replace("0", @digits.zero).replace("7", @digits.seven)
}

fn PaddedId.may_be_taken_for(self, other: PaddedId) -> Bool {
  @stem == other.stem
    and (@digits is :arabic) == (other.digits is :arabic)
    and (@stem.is_number or @zeros == other.zeros)
}

test "a number is refused if it's an earlier id with other leading zeros" (ids: List<PaddedId>) {
  var rows = "", kept = List<PaddedId>(), refused = List<Int>()
  for at, id in ids {
    rows.add("{id.written()},Art {at},,1,plain,70,\n")
    if kept.any(earlier => earlier != id and id.may_be_taken_for(earlier)) {
      refused.push(at + 2)
    } else {
      kept.push_unique(id)
    }
  }

  expect lines_refused_in(rows) == refused
  if refused.is_empty() {
    expect files_in(header + rows).keys() == kept.map(id => id.written())
  }
}

test "leading zeros don't merge a more precise mark into a file, or make an attempt missing" {
  var files = files_in(header + "007,Art,,1,plain,70,\n")
  expect refine(edit files, "file,course,mark,reported\n7,Art,70.5,exact\n") fails Refused { .. }
  expect lines_refused_in("007,Art,2,1,plain,70,\n7,Art,1,1,plain,70,\n") == [3]
}

test "an id with a space in it isn't a number, in any script" {
  expect lines_refused_in("٠٧ ٧,Art,,1,plain,70,\n٧ ٧,Art,,1,plain,70,\n") == []
}

const school_header = "file,course,credits,scale,mark,school\n"

test "a school may be blank, but not a ditto mark" {
  expect in_words(
    problems_in(
      school_header + "A,Art,1,plain,70, \nA,Law,1,plain,70,{each(Ditto.all[1..]).written}\n"
    )
  ) == ["3: school has no letter or digit; write it out in full"]
}

test "a school keeps its first spelling, however it's retyped" (name: Name) {
  (first, retyped) = (as_cell(name.plain()), as_cell(name.retyped(may_change_case: true)))
  rows = "A,Art,1,plain,70,{first}\nB,Art,1,plain,70,{retyped}\n"
  for _, transcript in files_in(school_header + rows) {
    own = transcript.courses.values()[0].attempts[0].listing.school
      else panic("each row has a school")
    expect own.name == name.plain() and own.place == 0
  }
}

test "a row with no number is checked like any other, but needs no precision" {
  rows = "A,Art,,1,plain,70,\nA,Band,1,1,plain,70,\nA,Band,2,1,plain,80,\n"
  var files = files_in(header + rows)
  answer = each("", " ", "unavailable", " UnAvailable ")
  marks = """
    file,course,attempt,mark,reported,school,known
    B,Art,,{answer},,,
    A,Math,,{answer},,,
    A,Art,2,{answer},,,
    A,Band,,{answer},,,
    A,Art,,{answer},roughly,,
    A,Art,,{answer},band,,
    A,Art,,{answer},,--,from 1 to 2
    A,Band,2,{answer},rounded to 7,Elsewhere,?
    A,Art,,not available,exact,,
    """

  expect in_words(problems_in_marks(edit files, marks)) == [
    "2: there's no file B in the transcripts",
    "3: the file A has no course Math",
    "4: there's no attempt 2 at Art",
    "5: Band was repeated, so attempt can't be blank",
    "6: reported must be {scale.reporting_forms}",
    `7: reported must say how precise the number is, as "exact" does`,
    `10: the mark "not available" isn't a number of 0 or more, with at most 9 decimal places`,
  ]
}

test "a ' is only dropped if it was printed, and can mean just one file or course" {
  rows = """
    =A,Art,,1,plain,70,
    '=A,Art,,1,plain,80,
    B,@Art,,1,plain,70,
    B,'@ART,,1,plain,80,
    007,Art,,1,plain,70,
    '007,Art,,1,plain,80,
    008,101,,1,plain,70,
    """

  var files = files_in(header + rows)
  marks = """
    file,course,mark,reported
    '=A,Art,,
    B,'@art,,
    '008,101,,
    008,'101,,
    '=C,Art,,
    =A,Art,70.5,exact
    ''=A,Art,80.5,exact
    B,@art,70.5,exact
    B,''@art,80.5,exact
    007,Art,70.5,exact
    '007,Art,80.5,exact
    """

  expect in_words(problems_in_marks(edit files, marks)) == [
    `2: the file could be "=A" with a protective ', or "'=A" without one`,
    `3: the course could be "@Art" with a protective ', or "'@ART" without one`,
    "4: there's no file '008 in the transcripts",
    "5: the file 008 has no course '101",
    "6: there's no file '=C in the transcripts",
  ]
}

test "a course's ' has to be straight if it follows a line break" {
  var files = files_in(header + "A,\"Art\n=I\",,1,plain,70,\n")
  marks = "file,course,mark,reported\nA,\"Art\n'=I\",,\nA,\"Art\n’=I\",,\n"
  expect in_words(problems_in_marks(edit files, marks)) == ["4: the file A has no course Art\n’=I"]
}

test "two stray quotes can't swallow an answer" {
  var files = files_in(header + "A,Art,,1,plain,70,\nA,Law,,1,plain,70,\n")
  marks = each(
    "file,course,mark,reported,note\nA,Art,,,\"\nA,Law,unavailable,\"\n",
    "school,file,course,attempt,known,mark,reported\n\",A,Art,1,?,70.5,exact\n\",A,Law,1,?,,\n",
    "school,file,course,attempt,known,mark,reported\n\",A,Art,?,unavailable\n\",A,Law,1,?,,\n",
  )

  expect in_words(problems_in_marks(edit files, marks))
    == ["2: a quote runs over what may be another row; remove it, or the cell's line breaks"]
}

test "an ungraded row is checked like any other, apart from its credits and reported" {
  rows = """
    A,Art,1,n/a,plain, W ,roughly
    A,Art,1,1,plain,70,
    A,Art,,,plain,P,
    A,Art,2,1,plain,70,
    A,Art,2,1,plain,W,
    A,Art,3,9,plain,W,
    A,Law,one,,plain,W,
    A,--,,,plain,W,
    A,Gym,,1,steps,P,
    A,Gym,,,,P,
    """

  twice = `at Art is listed twice; number repeats in the column "attempt"`
  expect in_words(problems_in(header + rows)) == [
    "3: attempt 1 {twice}",
    "4: attempt 1 {twice}",
    "6: attempt 2 {twice}",
    "8: attempt isn't a whole number",
    "9: course has no letter or digit; write it out in full",
    `10: the mark "P" isn't a number of 0 or more, with at most 9 decimal places`,
    "11: scale is blank",
  ]
}

test "a row that repeats an ungraded one's number may be the missing attempt" {
  expect lines_refused_in("A,Art,1,,plain,W,\nA,Art,3,1,plain,70,\nA,Art,,1,plain,70,\n") == [4]
}

test "an answer can't be for an ungraded row, and needs an attempt where the report gives one" {
  rows = """
    A,Gym,,,plain,P,
    A,Art,1,1,plain,70,
    A,Art,2,,plain,W,
    A,Law,1,,plain,W,
    A,Law,2,1,plain,70,
    """

  var files = files_in(header + rows)
  answer = each("70.5,exact", ",", "unavailable,")
  marks = """
    file,course,attempt,mark,reported
    A,Gym,,{answer}
    A,Art,2,{answer}
    A,Law,1,{answer}
    A,Law,,{answer}
    A,Gym,2,{answer}
    A,Art,,{answer}
    A,Law,2,{answer}
    """

  expect in_words(problems_in_marks(edit files, marks)) == [
    "2: attempt 1 at Gym is ungraded, so it was left out",
    "3: attempt 2 at Art is ungraded, so it was left out",
    "4: attempt 1 at Law is ungraded, so it was left out",
    "5: Law was repeated, so attempt can't be blank",
    "6: there's no attempt 2 at Gym",
  ]
}

test "an answer can't be an ungraded label, even one that would mean no more digits" {
  own_policy = policy_text.replace(`"P"`, `"Unavailable"`)
  var files = files_in(header + "A,Art,,1,plain,70,\nA,Law,,1,steps,70,\n", own_policy)
  label = each("W", "Unavailable")
  marks = """
    file,course,mark,reported
    A,Art,{label},{each("", "exact", "band")}
    A,Law,W,exact
    A,Art,unavailable,
    A,Law,Unavailable,
    """

  expect in_words(problems_in_marks(edit files, marks)) == [
    "2: the mark \"{label}\" is ungraded, which only the transcripts can say",
    `3: the mark "W" isn't a number of 0 or more, with at most 9 decimal places`,
  ]
}

// Ways to report the true mark 82.75, which is a tie for the steps 0.1 and 0.5. No two contradict
// each other. `rounded` has the step and the number, in tenths.
table Report    | cells: Str                      | rounded: (Int, Int)? {
  exact         | "82.75,exact"                   | none
  tenth_down    | "82.7,rounded to 0.1"           | (1, 827)
  tenth_up      | "82.8,rounded to 0.1"           | (1, 828)
  tenth_half_up | "82.80,rounded half up to 0.10" | (1, 828)
  tenth_cut     | "82.7,truncated to 0.1"         | none
  half_down     | "82.5,rounded to 0.5"           | (5, 825)
  half_up       | "83,rounded half up to 0.5"     | (5, 830)
  whole         | "83,rounded to 1"               | (10, 830)
}

fn Report.corrects(self, earlier: Report) -> Bool {
  (some(own), some(other)) = (@rounded, earlier.rounded) else return false
  own.0 == other.0 and own.1 != other.1
}

type Reports = List<(Applicant, Report)> where it.size <= 3

test "just the marks that differ from one rounded to the same step are refused, in any sheet" (
  first: Report,
  sheets: List<Reports>,
) {
  var accepted = Applicant.all.map(applicant => (applicant, first))
  rows = Applicant.all.map(applicant => "{applicant.name},Art,,1,plain,{first.cells}\n")
  var files = files_in(header + rows.join(""))
  for reports in sheets {
    var marks = "file,course,mark,reported\n", corrections = List<Int>()
    for at, (applicant, report) in reports {
      marks.add("{applicant.name},Art,{report.cells}\n")
      if accepted.any(((owner, earlier)) => owner == applicant and report.corrects(earlier)) {
        corrections.push(at + 2)
      } else {
        accepted.push((applicant, report))
      }
    }

    problems = problems_in_marks(edit files, marks)
    expect problems.map(problem => problem.line) == corrections
    expect problems.all(
      problem => problem.message.ends_with("correct the earlier mark where it stands")
    )
  }
}

// A school as the transcripts spell it, and the cells that name it in a sheet of marks.
table Source | spelled: Str   | answers_as: Str {
  blank      | ""             | "| "
  east       | "East High"    | "East High|EASTHIGH"
  west       | "West"         | "West|ｗest"
  apostrophe | "'West"        | "'West"
  hugo       | "Lycée Hugo"   | "Lycée Hugo"
  quoted     | "Lycée «Hugo»" | "Lycée «Hugo»|LYCÉE “HUGO”"
  formula    | "@Home"        | "@Home|'@Home|\u{2019}@ HOME"
  inner      | "North;=1"     | "North;=1|North;'=1"
}

test "an answer is applied only if its school is its attempt's, or either is blank" (
  sources: [Source; 2],
  is_second: Bool,
) {
  rows = "file,course,attempt,credits,scale,mark,school\n"
    + "A,Band,1,1,plain,70,{sources[0].spelled}\nA,Band,2,1,plain,70,{sources[1].spelled}\n"
  asked = files_in(rows)
  (order, own) = if is_second { (2, sources[1]) } else { (1, sources[0]) }
  for sender in Source.all {
    for cell in sender.answers_as.split('|') {
      for answer in ["70.5,exact", "unavailable,", ","] {
        var files = copy asked
        marks = "school,file,course,attempt,mark,reported\n{cell},A,Band,{order},{answer}\n"
        problems = problems_in_marks(edit files, marks)
        if sender == own or sender is :blank or own is :blank {
          expect problems == [] and (files == asked) == (answer == ",")
        } else {
          expect files == asked and problems.size == 1
          expect problems[0].message.contains("\"{cell}\"")
            and problems[0].message.contains("\"{own.spelled}\"")
        }
      }
    }
  }
}
