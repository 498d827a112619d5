// A slow, plain model of SPEC.md, which calls none of the program's code. It tries every
// combination of true marks that matters, and prints what the command should.
//
// Marks count in billionths, and credits in halves. Points count in 840ths of a billionth, which
// suits a slope over any run from 1 to 8.

const one = 1_000_000_000
const fine = 840

// Every scale has these.
const bands = `
  "reported": "exact",
  "ungraded": ["P", "W"],
  "bands": {"0": {"from": 0, "below": 2}, "2": {"from": 2, "below": 4},
            "4": {"from": 4, "to": 6}, "6": {"above": 6, "to": 8}}
  `

// It has slopes, jumps and a spike at 5.
const up_rows = `
  {"from": 0, "below": 3, "points": 0, "points_to": 1},
  {"from": 3, "below": 5, "points": 3},
  {"from": 5, "to": 5, "points": 4},
  {"above": 5, "to": 8, "points": 2, "points_to": 4}
  `

// Low marks are best.
const down_rows = `
  {"above": 3, "to": 8, "points": 1},
  {"from": 0, "to": 3, "points": 4, "points_to": 2}
  `

type Points = Int where 0 <= it <= 4
type Run = Int where 1 <= it <= 3

// A row of the drawn table, which starts where the one before it ends. The last one runs on to 8.
data Piece { run: Run, holds_high_end: Bool, at_low: Points, at_high: Points }
type Pieces = List<Piece> where 1 <= it.size <= 3

type Scale = drawn | up | down
type Subject = art | biology | chemistry

table Rule  | word: Str {
  best      | "best"
  every_one | "all"
  first     | "first"
  latest    | "latest"
}

table Method | words: Str {
  exact      | "exact"
  rounded    | "rounded to 1"
  half_up    | "rounded half up to 1"
  truncated  | "truncated to 1"
  band       | "band"
}

type Quarters = Int where 0 <= it <= 32

table Credits | halves: Int {
  one         | 2
  two         | 4
  three       | 6
  half        | 1
  zero        | 0
}

type NumberMethod = Method where it is not :band

pub type School = east | west

table NoNumber | cell: Str {
  blank        | ""
  unavailable  | "Unavailable"
}

// `is_refined` means that the school later sent the mark again, truncated to a half. It may also be
// on a second sheet, reported as `resent_as` says, and on a third with no number.
data Taken {
  subject: Subject,
  scale: Scale,
  quarters: Quarters,
  method: Method,
  credits: Credits,
  is_refined: Bool,
  resent_as: NumberMethod?,
  no_number: NoNumber?,
  school: School?,
}

// The attempts are in the order that they were made.
type Attempts = List<Taken> where 1 <= it.size <= 4

// A pass or a withdrawal, which follows this many of its file's graded attempts, or all of them.
data Ungraded { follows: Count, subject: Subject, scale: Scale, is_pass: Bool, school: School? }
type Count = Int where 0 <= it <= 4
type UngradedAttempts = List<Ungraded> where it.size <= 3

type Files = List<(Attempts, UngradedAttempts)> where it.size <= 3

// `at` is the position of a graded attempt, and `cells` runs from its credits to `reported`.
data Row { subject: Subject, school: School?, at: Int?, cells: Text }

// `by_subject` is in the order of Subject's cases.
data Rules { usual: Rule, by_subject: [Rule?; 3], pieces: Pieces }

pub data Case { rules: Rules, files: Files }

// No range or verdict is worked out from `ungraded`.
data File { id: Text, rules: Rules, attempts: Attempts, ungraded: UngradedAttempts }

fn Rules.of(self, subject: Subject) -> Rule { @by_subject[Int(subject)] else @usual }

fn Rules.points(self, scale: Scale, mark: Int) -> Int {
  third = fine / 3
  match scale {
    :drawn => @drawn_points(mark)
    :up if mark < 3 * one => third * mark
    :up if mark < 5 * one => fine * 3 * one
    :up if mark == 5 * one => fine * 4 * one
    :up => fine * 2 * one + 2 * third * (mark - 5 * one)
    :down if mark <= 3 * one => fine * 4 * one - 2 * third * mark
    :down => fine * one
  }
}

fn Rules.drawn_points(self, mark: Int) -> Int {
  var low = 0
  for at, piece in @pieces {
    is_last = at == @pieces.size - 1
    high = if is_last { 8 } else { low + piece.run }
    if is_last or mark < high * one or (mark == high * one and piece.holds_high_end) {
      slope = fine * (piece.at_high - piece.at_low) / (high - low)
      return fine * piece.at_low * one + slope * (mark - low * one)
    }

    low = high
  }

  panic("there's a last piece")
}

// The highest row is listed first.
fn Rules.drawn_rows(self) -> Text {
  var rows = List<Text>(), high = 0, start = "\"from\": 0"
  for at, piece in @pieces {
    high += piece.run
    end = if at == @pieces.size - 1 {
      "\"to\": 8"
    } else if piece.holds_high_end {
      "\"to\": {high}"
    } else {
      "\"below\": {high}"
    }

    rows.push("\{{start}, {end}, \"points\": {piece.at_low}, \"points_to\": {piece.at_high}}")
    start = if piece.holds_high_end { "\"above\": {high}" } else { "\"from\": {high}" }
  }

  rows.reversed().join(", ")
}

// What a school prints for a true mark. One that only says "rounded" takes a tie down here.
fn printed(method: Method, mark: Int) -> Int {
  match method {
    :exact => mark
    :rounded => (mark + one / 2 - 1) / one * one
    :half_up => (mark + one / 2) / one * one
    :truncated => mark / one * one
    :band => (if mark > 6 * one { 6 } else { min(mark / (2 * one) * 2, 4) }) * one
  }
}

fn Taken.truth(self) -> Int { @quarters * one / 4 }

fn Taken.could_be(self, mark: Int) -> Bool {
  0 <= mark <= 8 * one
    and @looks_like(mark, @method)
    and (not @is_refined or 2 * mark / one == @quarters / 2)
    and @looks_like(mark, @resent_as else @method)
}

fn Taken.looks_like(self, mark: Int, method: Method) -> Bool {
  seen = printed(method, @truth())
  printed(method, mark) == seen or (method is :rounded and printed(:half_up, mark) == seen)
}

fn Taken.cells(self, method: Method) -> Text {
  "{F64(printed(method, @truth())) / F64(one)},{method.words}"
}

// Tables and reports only change at a half, so the extremes are at one or right beside it.
fn Taken.candidates(self) -> List<Int> {
  var marks: List<Int> = [@truth()]
  for halves in 0..=16 {
    for nudge in -1..=1 { marks.push_unique(halves * one / 2 + nudge) }
  }

  marks.filter(mark => @could_be(mark))
}

// Every attempt, graded or not, in the order that they were made.
fn File.rows(self) -> List<Row> {
  var rows = List<Row>()
  for at in 0..=@attempts.size {
    for other in @ungraded {
      if min(other.follows, @attempts.size) != at { continue }
      scale = other.scale.name
      cells = if other.is_pass { "3,{scale},P,band" } else { ",{scale},W," }
      rows.push(Row { subject: other.subject, school: other.school, at: none, cells })
    }

    taken = @attempts.get(at) else continue
    cells = "{F64(@credits(at)) / 2.0},{taken.scale.name},{taken.cells(taken.method)}"
    rows.push(Row { subject: taken.subject, school: taken.school, at, cells })
  }

  rows
}

// Each subject's attempts are numbered from 1.
fn row_number(rows: [Row], place: Int) -> Int {
  1 + rows[..place].count(row => row.subject == rows[place].subject)
}

fn File.attempt_number(self, at: Int) -> Int {
  rows = @rows()
  row_number(rows, rows.find_where(row => row.at == at) else panic("each attempt has a row"))
}

// In the order of the transcripts, which list the latest attempt first.
fn File.subjects(self) -> List<Subject> {
  Set.of(@rows().reversed().map(row => row.subject)).keys()
}

// Under `best`, each attempt has the first one's credits, as the command requires.
fn File.credits(self, at: Int) -> Int {
  subject = @attempts[at].subject
  if @rules.of(subject) is not :best { return @attempts[at].credits.halves }
  @attempts.first_where(taken => taken.subject == subject)?.credits.halves
    else panic("it was taken")
}

fn File.counted_credits(self) -> Int { @totals(@attempts.map(taken => taken.truth())).1 }

// The sum of credits times points, and the sum of credits, when every mark is known.
fn File.totals(self, marks: [Int]) -> (Int, Int) {
  var total = 0, credits = 0
  for at, taken in @attempts {
    earned = @rules.points(taken.scale, marks[at])
    var is_displaced = false
    for other_at, other in @attempts {
      if other.subject != taken.subject { continue }
      displaces = match @rules.of(taken.subject) {
        :every_one => false
        :first => other_at < at
        :latest => other_at > at
        :best => (@rules.points(other.scale, marks[other_at]), other_at) > (earned, at)
      }

      if displaces { is_displaced = true }
    }

    if is_displaced { continue }
    total += @credits(at) * earned
    credits += @credits(at)
  }

  (total, credits)
}

// The total for each way to choose one mark for each attempt. The first attempt's changes fastest.
fn File.every_total(self, choices: [List<Int>]) -> List<Int> {
  var combinations = 1
  for choice in choices { combinations *= choice.size }
  var totals = List<Int>(), marks = List.filled(choices.size, 0)
  for combination in 0..combinations {
    var rest = combination
    for at, choice in choices {
      marks[at] = choice[rest % choice.size]
      rest /= choice.size
    }

    totals.push(@totals(marks).0)
  }

  totals
}

// The lowest and highest totals, if the true marks for one subject were known.
fn File.extremes(self, known: Subject?) -> (Int, Int) {
  totals = @every_total(@attempts.map(taken => {
    if known == taken.subject { List.filled(1, taken.truth()) } else { taken.candidates() }
  }))

  (some(low), some(high)) = (totals.min(), totals.max()) else panic("the true marks are a choice")
  (low, high)
}

// The attempts at a subject whose mark alone can ever change the total.
fn File.attempts_that_matter(self, subject: Subject) -> List<Int> {
  choices = @attempts.map(taken => {
    if taken.subject == subject { taken.candidates() } else { List.filled(1, taken.truth()) }
  })

  totals = @every_total(choices)
  var found = List<Int>(), stride = 1
  for at, choice in choices {
    for combination, total in totals {
      has_earlier_choice = combination / stride % choice.size > 0
      if has_earlier_choice and total != totals[combination - stride] { found.push_unique(at) }
    }

    stride *= choice.size
  }

  found
}

// Rounding takes out the nudges.
fn File.width(self, known: Subject?) -> Int {
  (low, high) = @extremes(known)
  (high - low + 500_000) / 1_000_000 * 1_000_000
}

// For each cutoff, the file's verdict and the rest of its row in the CSV.
fn File.expected(self) -> List<(Text, Text)> {
  (low, high) = @extremes(none)
  divisor = fine * @counted_credits()
  place = divisor * one / 10_000
  bounds = "{four_places(low / place)},{yes_if(low % place == 0)},"
    + "{four_places(high.ceil_div(place))},{yes_if(high % place == 0)}"

  var question = ",,", most = 0
  width = @width(none)
  for subject in @subjects() {
    gain = width - @width(subject)
    if gain > most {
      most = gain
      var is_repeated = false
      for at, taken in @attempts {
        if taken.subject == subject and @attempt_number(at) > 1 { is_repeated = true }
      }

      named: List<Int> = if is_repeated { @attempts_that_matter(subject) } else { [] }
      attempts = named.map(at => "{@attempt_number(at)}").join(" and ")
      question = "{four_places((gain + place / 2) / place)},{subject.name},{attempts}"
    }
  }

  cutoffs().map(quarters => {
    needed = quarters * one / 4 * divisor
    verdict = if low >= needed {
      "eligible"
    } else if high < needed {
      "ineligible"
    } else {
      "unresolved"
    }

    (Text(verdict), "{@id},{bounds},{question}")
  })
}

fn Case.file(self, id: Str, drawn: (Attempts, UngradedAttempts)) -> File {
  File { id, rules: @rules, attempts: drawn.0, ungraded: drawn.1 }
}

// In the order of their first rows.
fn Case.listed_files(self) -> List<File> {
  List.filled_by(@files.size, at => @file("F{at}", @files[at])).sorted_by(file => -file.rows().size)
}

// The CSV that's expected, apart from its header.
pub fn Case.expected_rows(self) -> List<Text> {
  by_file = @listed_files().map(file => file.expected())
  var rows = List<Text>()
  for quarters in cutoffs() {
    for wanted in verdicts {
      for expected in by_file {
        (verdict, rest) = expected[quarters]
        if verdict == wanted { rows.push("s{quarters},{verdict},{rest}") }
      }
    }
  }

  rows
}

fn File.is_unresolved(self) -> Bool { @expected().any(((verdict, _)) => verdict == "unresolved") }

// An end that's left out shows as a nudge.
fn Taken.known(self) -> Text {
  marks = @candidates()
  (some(low), some(high)) = (marks.min(), marks.max()) else panic("the true mark is a candidate")
  start = if low % 10 == 0 { "from" } else { "above" }
  end = if high % 10 == 0 { "to" } else { "below" }
  "{start} {without_nudge(low)} {end} {without_nudge(high)}"
}

fn without_nudge(mark: Int) -> F64 { F64((mark + 1) / 10 * 10) / F64(one) }

// Each of the file's rows on the request list: its school, and the cells after that.
fn File.requests(self) -> List<(School?, Text)> {
  @subjects()
    .sorted_by(subject => @width(subject))
    .flat_map(subject => @attempts_that_matter(subject))
    .filter(at => @attempts[at].no_number != :unavailable)
    .map(at => {
      taken = @attempts[at]
      (taken.school, "{@id},{taken.subject.name},{@attempt_number(at)},{taken.known()},,")
    })
}

// Each school's first spelling, in the order of the transcripts' rows.
pub fn Case.schools(self) -> Map<School, Text> {
  var names = Map<School, Text>()
  for row in @transcripts_csv().lines()[1..] {
    (_, some(name)) = row.cut_last(',') else panic("a row has commas")
    if School.from_name(name.lower_ascii()) is some(school) and not names.has(school) {
      names[school] = name
    }
  }

  names
}

// The request list apart from its header, for one school or for all.
pub fn Case.expected_requests(self, only: School?) -> Text {
  rows = @listed_files().filter(file => file.is_unresolved()).flat_map(file => file.requests())
  var groups: List<(School?, Text)> = [], text = ""
  for school, name in @schools() { groups.push((school, name)) }
  groups.push((none, ""))
  for (school, name) in groups {
    for (own, rest) in rows {
      if own == school and (only is none or only == school) { text.add("{name},{rest}\n") }
    }
  }

  text
}

// The files that are unresolved, with nothing left to ask.
pub fn Case.stuck_files(self) -> List<Text> {
  @listed_files()
    .filter(file => file.is_unresolved() and file.requests().is_empty())
    .map(file => file.id)
}

// The files that have a mark which is unavailable.
pub fn Case.incomplete_files(self) -> List<Text> {
  @listed_files()
    .filter(file => file.attempts.any(taken => taken.no_number == :unavailable))
    .map(file => file.id)
}

// Answers each row of a request list with its exact true mark.
pub fn Case.filled_in(self, list: Str) -> Text {
  var text = "{list.lines()[0]}\n"
  for row in list.lines()[1..] {
    for file in @listed_files() {
      for at, taken in file.attempts {
        if row.contains(",{file.id},{taken.subject.name},{file.attempt_number(at)},") {
          text.add("{row.trim_suffix(",")}{taken.cells(:exact)}\n")
        }
      }
    }
  }

  text
}

// The same findings as tables, with one space between words.
pub fn as_tables(csv_rows: [Text]) -> List<Text> {
  rows = csv_rows.map(row => row.split(',').map(cell => Text(cell)))
  var lines = List<Text>()
  for quarters in cutoffs() {
    own = rows.filter(cells => cells[0] == "s{quarters}")
    counts = verdicts.map(verdict => "{own.count(cells => cells[1] == verdict)} {verdict}")
    if quarters > 0 { lines.push("") }
    lines.push("s{quarters}, cutoff {F64(quarters) / 4.0}: {counts.join(", ")}")
    lines.push("verdict file lowest highest narrows by ask about")
    for cells in own { lines.push(table_line(cells)) }
  }

  lines
}

fn table_line(cells: [Text]) -> Text {
  [_, verdict, id, low, has_low, high, has_high, gain, subject, attempts] =
    cells else panic("a row has ten cells")
  above = if has_low == "no" { ">" } else { "" }
  below = if has_high == "no" { "<" } else { "" }
  line = "{verdict} {id} {above}{low} {below}{high}"
  if subject == "" { return line }
  if attempts == "" { return "{line} {gain} {subject}" }
  noun = if attempts.contains("and") { "attempts" } else { "attempt" }
  "{line} {gain} {subject} ({noun} {attempts})"
}

// Whether the second sheet has another number than the transcripts, though both are rounded to 1.
fn Taken.is_corrected(self) -> Bool {
  @method is :rounded | :half_up
    and @resent_as is some(again)
    and again is :rounded | :half_up
    and printed(again, @truth()) != printed(@method, @truth())
}

// What's said of the corrections in the second sheet of marks, if it's named n.
pub fn Case.expected_corrections(self) -> Text {
  var text = "", line = 1
  for file in @listed_files() {
    for taken in file.attempts {
      again = taken.resent_as else continue
      line += 1
      if not taken.is_corrected() { continue }
      text.add(
        "cutoff-bounds: n:{line}: the mark \"{printed(again, taken.truth()) / one}\" differs from an "
          + "earlier {printed(taken.method, taken.truth()) / one}, rounded to the same step; "
          + "correct the earlier mark where it stands\n"
      )
    }
  }

  text
}

// What's said of the files that lose a course or have no average, if the transcripts are named t.
pub fn Case.expected_refusals(self) -> Text {
  rows = @transcripts_csv().lines().map(row => Text(row))
  @listed_files()
    .flat_map(file => file.refusals())
    .map(((start, message)) => (line_of(start, rows), message))
    .sorted()
    .map(((line, message)) => "cutoff-bounds: t:{line}: {message}\n")
    .join("")
}

fn line_of(start: Str, rows: [Text]) -> Int {
  1 + (rows.find_where(row => row.starts_with(start)) else panic("the row was written"))
}

// How each refused row starts, and what's said of it.
fn File.refusals(self) -> List<(Text, Text)> {
  var found = List<(Text, Text)>()
  for at, taken in @attempts {
    if not @erases_subject(at) { continue }
    (name, order) = (taken.subject.name, @attempt_number(at))
    message = "the file {@id} would lose {name}, since attempt {order} counts and has 0 credits; "
      + "give the credits attempted, or an ungraded label"
    found.push(("{@id},{name},{order},", message))
  }

  if found.is_empty() and @counted_credits() == 0 {
    found.push((@id, "the file {@id} has no credits that count, so it has no average"))
  }

  found
}

fn File.erases_subject(self, at: Int) -> Bool {
  subject = @attempts[at].subject
  same = List
    .filled_by(@attempts.size, other => other)
    .filter(other => @attempts[other].subject == subject)
  is_chosen = match @rules.of(subject) {
    :first => same.first() == at
    :latest => same.last() == at
    :best | :every_one => false
  }

  is_chosen and @credits(at) == 0 and same.any(other => @credits(other) > 0)
}

// The names in `repeats_by_course` of the subjects that nobody was graded in, each with whether
// anybody took it.
pub fn Case.unused_rules(self) -> List<(Text, Bool)> {
  files = @listed_files()
  Subject.all
    .filter(subject => @rules.by_subject[Int(subject)] is not none)
    .filter(subject => files.all(file => file.attempts.all(taken => taken.subject != subject)))
    .map(subject => (subject.name.upper_ascii(), files.any(file => file.subjects().has(subject))))
}

pub fn Case.without_refused_files(self) -> Case {
  files = @files.filter(drawn => {
    file = @file("", drawn)
    file.refusals().is_empty() and not file.attempts.any(taken => taken.is_corrected())
  })

  Case { ..self, files }
}

const verdicts: List<Text> = ["eligible", "ineligible", "unresolved"]

fn cutoffs() -> List<Int> { List.filled_by(18, quarters => quarters) }

fn four_places(count: Int) -> Text { "{count / 10_000}.{(count % 10_000).zero_pad(4)}" }

fn yes_if(is_so: Bool) -> Str {
  if is_so { "yes" } else { "no" }
}

pub fn Case.policy_json(self) -> Text {
  scholarships = cutoffs().map(quarters => "\"s{quarters}\": {F64(quarters) / 4.0}").join(", ")
  by_course = Subject.all.filter_map(subject => {
    rule = try @rules.by_subject[Int(subject)]
    "\"{subject.name.upper_ascii()}\": \"{rule.word}\""
  })

  scales = Scale.all.map(scale => {
    rows = match scale {
      :drawn => @rules.drawn_rows()
      :up => Text(up_rows)
      :down => Text(down_rows)
    }

    "\"{scale.name}\": \{{bands}, \"table\": [{rows}]}"
  })

  "\{\"cutoffs\": \{{scholarships}}, \"repeats\": \"{@rules.usual.word}\", "
    + "\"repeats_by_course\": \{{by_course.join(", ")}}, \"scales\": \{{scales.join(", ")}}}"
}

// The files' rows are mixed together. The latest attempt is listed first, so that the order of the
// rows can't stand in for it.
pub fn Case.transcripts_csv(self) -> Text {
  var text = "file,course,attempt,credits,scale,mark,reported,school\n"
  files = @listed_files()
  for at in reverse 0..7 {
    for file in files {
      rows = file.rows()
      row = rows.get(at) else continue
      text.add("{file.id},{row.subject.name},{row_number(rows, at)},{row.cells},")
      school = row.school?.name else ""
      text.add("{if at % 2 == 0 { school.upper_ascii() } else { Text(school) }}\n")
    }
  }

  text
}

pub fn Case.marks_csv(self) -> Text {
  @sheet_of(taken => {
    if taken.is_refined { "{F64(taken.quarters / 2) / 2.0},truncated to 0.5" } else { none }
  })
}

pub fn Case.second_marks_csv(self) -> Text { @sheet_of(taken => taken.cells(try taken.resent_as)) }

pub fn Case.no_numbers_csv(self) -> Text { @sheet_of(taken => "{(try taken.no_number).cell},") }

fn Case.sheet_of(self, cells_for: fn(Taken) -> Text?) -> Text {
  var text = "file,course,attempt,mark,reported\n"
  for file in @listed_files() {
    for at, taken in file.attempts {
      cells = cells_for(taken) else continue
      text.add("{file.id},{taken.subject.name.upper_ascii()},{file.attempt_number(at)},{cells}\n")
    }
  }

  text
}
