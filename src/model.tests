// A slow, plain model of SPEC.md, which calls none of the program's code. It tries every
// combination of true marks that matters, and prints what the command should.
//
// Marks count in billionths, and credits in halves. Points count in thirds of a billionth, which
// the slopes below need.

const one = 1_000_000_000

// "up" has slopes, jumps and a spike at 5. On "down", low marks are best.
const scales = `
  "scales": {
    "up": {
      "reported": "exact",
      "bands": {"0": {"from": 0, "below": 2}, "2": {"from": 2, "below": 4},
                "4": {"from": 4, "to": 6}, "6": {"above": 6, "to": 8}},
      "table": [
        {"from": 0, "below": 3, "points": 0, "points_to": 1},
        {"from": 3, "below": 5, "points": 3},
        {"from": 5, "to": 5, "points": 4},
        {"above": 5, "to": 8, "points": 2, "points_to": 4}
      ]
    },
    "down": {
      "reported": "exact",
      "bands": {"0": {"from": 0, "below": 2}, "2": {"from": 2, "below": 4},
                "4": {"from": 4, "to": 6}, "6": {"above": 6, "to": 8}},
      "table": [
        {"above": 3, "to": 8, "points": 1},
        {"from": 0, "to": 3, "points": 4, "points_to": 2}
      ]
    }
  }
  `

type School = up | down
type Subject = art | biology | chemistry

table Rule  | word: Str {
  best      | "best"
  every_one | "all"
  first     | "first"
  latest    | "latest"
}

table Method | words: Str {
  exact      | "exact"
  rounded    | "rounded to 1"
  half_up    | "rounded half up to 1"
  truncated  | "truncated to 1"
  band       | "band"
}

type Quarters = Int where 0 <= it <= 32

table Credits | halves: Int {
  one         | 2
  two         | 4
  three       | 6
  half        | 1
  zero        | 0
}

type NumberMethod = Method where it is not :band

// `is_refined` means that the school later sent the mark again, truncated to a half. It may also be
// on a second sheet, reported as `resent_as` says.
data Taken {
  subject: Subject,
  school: School,
  quarters: Quarters,
  method: Method,
  credits: Credits,
  is_refined: Bool,
  resent_as: NumberMethod?,
}

// The attempts are in the order that they were made.
type Attempts = List<Taken> where 1 <= it.size <= 4
type Files = List<Attempts> where it.size <= 3

// `by_subject` is in the order of Subject's cases.
data Rules { usual: Rule, by_subject: [Rule?; 3] }

pub data Case { rules: Rules, files: Files }
data File { id: Text, rules: Rules, attempts: Attempts }

fn Rules.of(self, subject: Subject) -> Rule { @by_subject[Int(subject)] else @usual }

fn points(school: School, mark: Int) -> Int {
  match school {
    :up if mark < 3 * one => mark
    :up if mark < 5 * one => 9 * one
    :up if mark == 5 * one => 12 * one
    :up => 6 * one + 2 * (mark - 5 * one)
    :down if mark <= 3 * one => 12 * one - 2 * mark
    :down => 3 * one
  }
}

// What a school prints for a true mark. One that only says "rounded" takes a tie down here.
fn printed(method: Method, mark: Int) -> Int {
  match method {
    :exact => mark
    :rounded => (mark + one / 2 - 1) / one * one
    :half_up => (mark + one / 2) / one * one
    :truncated => mark / one * one
    :band => (if mark > 6 * one { 6 } else { min(mark / (2 * one) * 2, 4) }) * one
  }
}

fn Taken.truth(self) -> Int { @quarters * one / 4 }

fn Taken.could_be(self, mark: Int) -> Bool {
  0 <= mark <= 8 * one
    and @looks_like(mark, @method)
    and (not @is_refined or 2 * mark / one == @quarters / 2)
    and @looks_like(mark, @resent_as else @method)
}

fn Taken.looks_like(self, mark: Int, method: Method) -> Bool {
  seen = printed(method, @truth())
  printed(method, mark) == seen or (method is :rounded and printed(:half_up, mark) == seen)
}

fn Taken.cells(self, method: Method) -> Text {
  "{F64(printed(method, @truth())) / F64(one)},{method.words}"
}

// Tables and reports only change at a half, so the extremes are at one or right beside it.
fn Taken.candidates(self) -> List<Int> {
  var marks: List<Int> = [@truth()]
  for halves in 0..=16 {
    for nudge in -1..=1 { marks.push_unique(halves * one / 2 + nudge) }
  }

  marks.filter(mark => @could_be(mark))
}

// Under `best`, each attempt has the first one's credits, as the command requires.
fn File.credits(self, at: Int) -> Int {
  subject = @attempts[at].subject
  if @rules.of(subject) is not :best { return @attempts[at].credits.halves }
  @attempts.first_where(taken => taken.subject == subject)?.credits.halves
    else panic("it was taken")
}

fn File.counted_credits(self) -> Int { @totals(@attempts.map(taken => taken.truth())).1 }

// The sum of credits times points, and the sum of credits, when every mark is known.
fn File.totals(self, marks: [Int]) -> (Int, Int) {
  var total = 0, credits = 0
  for at, taken in @attempts {
    earned = points(taken.school, marks[at])
    var is_displaced = false
    for other_at, other in @attempts {
      if other.subject != taken.subject { continue }
      displaces = match @rules.of(taken.subject) {
        :every_one => false
        :first => other_at < at
        :latest => other_at > at
        :best => (points(other.school, marks[other_at]), other_at) > (earned, at)
      }

      if displaces { is_displaced = true }
    }

    if is_displaced { continue }
    total += @credits(at) * earned
    credits += @credits(at)
  }

  (total, credits)
}

// The total for each way to choose one mark for each attempt. The first attempt's changes fastest.
fn File.every_total(self, choices: [List<Int>]) -> List<Int> {
  var combinations = 1
  for choice in choices { combinations *= choice.size }
  var totals = List<Int>(), marks = List.filled(choices.size, 0)
  for combination in 0..combinations {
    var rest = combination
    for at, choice in choices {
      marks[at] = choice[rest % choice.size]
      rest /= choice.size
    }

    totals.push(@totals(marks).0)
  }

  totals
}

// The lowest and highest totals, if the true marks for one subject were known.
fn File.extremes(self, known: Subject?) -> (Int, Int) {
  totals = @every_total(@attempts.map(taken => {
    if known == taken.subject { List.filled(1, taken.truth()) } else { taken.candidates() }
  }))

  (some(low), some(high)) = (totals.min(), totals.max()) else panic("the true marks are a choice")
  (low, high)
}

// The attempts at a repeated subject whose mark alone can ever change the total.
fn File.attempts_that_matter(self, subject: Subject) -> List<Int> {
  if @attempts.count(taken => taken.subject == subject) == 1 { return [] }
  choices = @attempts.map(taken => {
    if taken.subject == subject { taken.candidates() } else { List.filled(1, taken.truth()) }
  })

  totals = @every_total(choices)
  var found = List<Int>(), stride = 1
  for at, choice in choices {
    for combination, total in totals {
      has_earlier_choice = combination / stride % choice.size > 0
      if has_earlier_choice and total != totals[combination - stride] { found.push_unique(at) }
    }

    stride *= choice.size
  }

  found
}

// Rounding takes out the nudges.
fn File.width(self, known: Subject?) -> Int {
  (low, high) = @extremes(known)
  (high - low + 500) / 1000 * 1000
}

// For each cutoff, the file's verdict and the rest of its row in the CSV.
fn File.expected(self) -> List<(Text, Text)> {
  (low, high) = @extremes(none)
  divisor = 3 * @counted_credits()
  place = divisor * one / 10_000
  bounds = "{four_places(low / place)},{yes_if(low % place == 0)},"
    + "{four_places(high.ceil_div(place))},{yes_if(high % place == 0)}"

  var question = ",,", most = 0
  width = @width(none)
  for taken in reverse @attempts {
    gain = width - @width(taken.subject)
    if gain > most {
      most = gain
      attempts = @attempts_that_matter(taken.subject).map(at => "{at}").join(" and ")
      question = "{four_places((gain + place / 2) / place)},{taken.subject.name},{attempts}"
    }
  }

  cutoffs().map(quarters => {
    needed = quarters * one / 4 * divisor
    verdict = if low >= needed {
      "eligible"
    } else if high < needed {
      "ineligible"
    } else {
      "unresolved"
    }

    (Text(verdict), "{@id},{bounds},{question}")
  })
}

// In the order of their first rows.
fn Case.listed_files(self) -> List<File> {
  List
    .filled_by(@files.size, at => File { id: "F{at}", rules: @rules, attempts: @files[at] })
    .sorted_by(file => -file.attempts.size)
}

// The CSV that's expected, apart from its header.
pub fn Case.expected_rows(self) -> List<Text> {
  by_file = @listed_files().map(file => file.expected())
  var rows = List<Text>()
  for quarters in cutoffs() {
    for wanted in ["eligible", "ineligible", "unresolved"] {
      for expected in by_file {
        (verdict, rest) = expected[quarters]
        if verdict == wanted { rows.push("s{quarters},{verdict},{rest}") }
      }
    }
  }

  rows
}

// What's said of the files that have no average, if the transcripts are named t.
pub fn Case.expected_refusals(self) -> Text {
  rows = @transcripts_csv().lines().map(row => Text(row))
  @listed_files()
    .filter(file => file.counted_credits() == 0)
    .map(file => {
      at = rows.find_where(row => row.starts_with(file.id)) else panic("each file has a row")
      "cutoff-bounds: t:{at + 1}: the file {file.id} has no credits that count, so it has no average\n"
    })
    .join("")
}

pub fn Case.without_refused_files(self) -> Case {
  Case {
    ..self,
    files: @files.filter(
      attempts => File { id: "", rules: @rules, attempts }.counted_credits() > 0
    ),
  }
}

fn cutoffs() -> List<Int> { List.filled_by(18, quarters => quarters) }

fn four_places(count: Int) -> Text { "{count / 10_000}.{(count % 10_000).zero_pad(4)}" }

fn yes_if(is_so: Bool) -> Str {
  if is_so { "yes" } else { "no" }
}

pub fn Case.policy_json(self) -> Text {
  scholarships = cutoffs().map(quarters => "\"s{quarters}\": {F64(quarters) / 4.0}").join(", ")
  by_course = Subject.all.filter_map(subject => {
    rule = try @rules.by_subject[Int(subject)]
    "\"{subject.name.upper_ascii()}\": \"{rule.word}\""
  })

  "\{\"cutoffs\": \{{scholarships}}, \"repeats\": \"{@rules.usual.word}\", "
    + "\"repeats_by_course\": \{{by_course.join(", ")}}, {scales}}"
}

// The files' rows are mixed together. The latest attempt is listed first, so that the order of the
// rows can't stand in for it.
pub fn Case.transcripts_csv(self) -> Text {
  var text = "file,course,attempt,credits,scale,mark,reported\n"
  files = @listed_files()
  for at in reverse 0..4 {
    for file in files {
      taken = file.attempts.get(at) else continue
      text.add("{file.id},{taken.subject.name},{at},{F64(file.credits(at)) / 2.0},")
      text.add("{taken.school.name},{taken.cells(taken.method)}\n")
    }
  }

  text
}

pub fn Case.marks_csv(self) -> Text {
  @sheet_of(taken => {
    if taken.is_refined { "{F64(taken.quarters / 2) / 2.0},truncated to 0.5" } else { none }
  })
}

pub fn Case.second_marks_csv(self) -> Text { @sheet_of(taken => taken.cells(try taken.resent_as)) }

fn Case.sheet_of(self, cells_for: fn(Taken) -> Text?) -> Text {
  var text = "file,course,attempt,mark,reported\n"
  for file in @listed_files() {
    for at, taken in file.attempts {
      cells = cells_for(taken) else continue
      text.add("{file.id},{taken.subject.name.upper_ascii()},{at},{cells}\n")
    }
  }

  text
}
