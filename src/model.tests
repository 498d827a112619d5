// A slow, plain model of SPEC.md, which calls none of the program's code. It tries every
// combination of true marks that matters, and prints what the command should.
//
// Marks count in billionths. Points count in thirds of a billionth, which the slopes below need.

const one = 1_000_000_000

// "up" has slopes, jumps and a spike at 5. On "down", low marks are best.
const scales = `
  "scales": {
    "up": {
      "reported": "exact",
      "bands": {"0": {"from": 0, "below": 2}, "2": {"from": 2, "below": 4},
                "4": {"from": 4, "to": 6}, "6": {"above": 6, "to": 8}},
      "table": [
        {"from": 0, "below": 3, "points": 0, "points_to": 1},
        {"from": 3, "below": 5, "points": 3},
        {"from": 5, "to": 5, "points": 4},
        {"above": 5, "to": 8, "points": 2, "points_to": 4}
      ]
    },
    "down": {
      "reported": "exact",
      "bands": {"0": {"from": 0, "below": 2}, "2": {"from": 2, "below": 4},
                "4": {"from": 4, "to": 6}, "6": {"above": 6, "to": 8}},
      "table": [
        {"above": 3, "to": 8, "points": 1},
        {"from": 0, "to": 3, "points": 4, "points_to": 2}
      ]
    }
  }
  `

type School = up | down
type Subject = art | biology | chemistry
pub type Rule = every_one | first | latest | best

table Method | words: Str {
  exact      | "exact"
  rounded    | "rounded to 1"
  half_up    | "rounded half up to 1"
  truncated  | "truncated to 1"
  band       | "band"
}

type Quarters = Int where 0 <= it <= 32
type Credits = Int where 1 <= it <= 3

// `is_refined` means that the school later sent the mark again, truncated to a half.
pub data Taken {
  subject: Subject,
  school: School,
  quarters: Quarters,
  method: Method,
  credits: Credits,
  is_refined: Bool,
}

// The attempts are in the order that they were made.
pub type Attempts = List<Taken> where 1 <= it.size <= 4
pub data Case { rule: Rule, attempts: Attempts }

fn points(school: School, mark: Int) -> Int {
  match school {
    :up if mark < 3 * one => mark
    :up if mark < 5 * one => 9 * one
    :up if mark == 5 * one => 12 * one
    :up => 6 * one + 2 * (mark - 5 * one)
    :down if mark <= 3 * one => 12 * one - 2 * mark
    :down => 3 * one
  }
}

// What a school prints for a true mark. One that only says "rounded" takes a tie down here.
fn printed(method: Method, mark: Int) -> Int {
  match method {
    :exact => mark
    :rounded => (mark + one / 2 - 1) / one * one
    :half_up => (mark + one / 2) / one * one
    :truncated => mark / one * one
    :band => (if mark > 6 * one { 6 } else { min(mark / (2 * one) * 2, 4) }) * one
  }
}

fn Taken.truth(self) -> Int { @quarters * one / 4 }

fn Taken.could_be(self, mark: Int) -> Bool {
  seen = printed(@method, @truth())
  matches =
    printed(@method, mark) == seen or (@method is :rounded and printed(:half_up, mark) == seen)
  0 <= mark <= 8 * one and matches and (not @is_refined or 2 * mark / one == @quarters / 2)
}

// Tables and reports only change at a half, so the extremes are at one or right beside it.
fn Taken.candidates(self) -> List<Int> {
  var marks: List<Int> = [@truth()]
  for halves in 0..=16 {
    for nudge in -1..=1 { marks.push_unique(halves * one / 2 + nudge) }
  }

  marks.filter(mark => @could_be(mark))
}

fn Case.credits(self, at: Int) -> Int {
  if @rule is :best { 1 + Int(@attempts[at].subject) } else { @attempts[at].credits }
}

// The sum of credits times points, and the sum of credits, when every mark is known.
fn Case.totals(self, marks: [Int]) -> (Int, Int) {
  var total = 0, credits = 0
  for at, taken in @attempts {
    earned = points(taken.school, marks[at])
    var is_displaced = false
    for other_at, other in @attempts {
      if other.subject != taken.subject { continue }
      displaces = match @rule {
        :every_one => false
        :first => other_at < at
        :latest => other_at > at
        :best => (points(other.school, marks[other_at]), other_at) > (earned, at)
      }

      if displaces { is_displaced = true }
    }

    if is_displaced { continue }
    total += @credits(at) * earned
    credits += @credits(at)
  }

  (total, credits)
}

// The total for each way to choose one mark for each attempt. The first attempt's changes fastest.
fn Case.every_total(self, choices: [List<Int>]) -> List<Int> {
  var combinations = 1
  for choice in choices { combinations *= choice.size }
  var totals = List<Int>(), marks = List.filled(choices.size, 0)
  for combination in 0..combinations {
    var rest = combination
    for at, choice in choices {
      marks[at] = choice[rest % choice.size]
      rest /= choice.size
    }

    totals.push(@totals(marks).0)
  }

  totals
}

// The lowest and highest totals, if the true marks for one subject were known.
fn Case.extremes(self, known: Subject?) -> (Int, Int) {
  totals = @every_total(@attempts.map(taken => {
    if known == taken.subject { List.filled(1, taken.truth()) } else { taken.candidates() }
  }))

  (some(low), some(high)) = (totals.min(), totals.max()) else panic("the true marks are a choice")
  (low, high)
}

// The attempts at a repeated subject whose mark alone can ever change the total.
fn Case.attempts_that_matter(self, subject: Subject) -> List<Int> {
  if @attempts.count(taken => taken.subject == subject) == 1 { return [] }
  choices = @attempts.map(taken => {
    if taken.subject == subject { taken.candidates() } else { List.filled(1, taken.truth()) }
  })

  totals = @every_total(choices)
  var found = List<Int>(), stride = 1
  for at, choice in choices {
    for combination, total in totals {
      has_earlier_choice = combination / stride % choice.size > 0
      if has_earlier_choice and total != totals[combination - stride] { found.push_unique(at) }
    }

    stride *= choice.size
  }

  found
}

// Rounding takes out the nudges.
fn Case.width(self, known: Subject?) -> Int {
  (low, high) = @extremes(known)
  (high - low + 500) / 1000 * 1000
}

// The CSV that's expected, apart from its header.
pub fn Case.expected_rows(self) -> List<Text> {
  (low, high) = @extremes(none)
  divisor = 3 * @totals(@attempts.map(taken => taken.truth())).1
  place = divisor * one / 10_000
  bounds = "{four_places(low / place)},{yes_if(low % place == 0)},"
    + "{four_places(high.ceil_div(place))},{yes_if(high % place == 0)}"

  var question = ",,", most = 0
  width = @width(none)
  for taken in reverse @attempts {
    gain = width - @width(taken.subject)
    if gain > most {
      most = gain
      attempts = @attempts_that_matter(taken.subject).map(at => "{at}").join(" and ")
      question = "{four_places((gain + place / 2) / place)},{taken.subject.name},{attempts}"
    }
  }

  cutoffs().map(quarters => {
    needed = quarters * one / 4 * divisor
    verdict = if low >= needed {
      "eligible"
    } else if high < needed {
      "ineligible"
    } else {
      "unresolved"
    }

    "s{quarters},{verdict},A,{bounds},{question}"
  })
}

fn cutoffs() -> List<Int> { List.filled_by(18, quarters => quarters) }

fn four_places(count: Int) -> Text { "{count / 10_000}.{(count % 10_000).zero_pad(4)}" }

fn yes_if(is_so: Bool) -> Str {
  if is_so { "yes" } else { "no" }
}

pub fn Case.policy_json(self) -> Text {
  scholarships = cutoffs().map(quarters => "\"s{quarters}\": {F64(quarters) / 4.0}").join(", ")
  rule = if @rule is :every_one { "all" } else { @rule.name }
  "\{\"cutoffs\": \{{scholarships}}, \"repeats\": \"{rule}\", {scales}}"
}

// The latest attempt is listed first, so that the order of the rows can't stand in for it.
pub fn Case.transcripts_csv(self) -> Text {
  var text = "file,course,attempt,credits,scale,mark,reported\n"
  for at, taken in reverse @attempts {
    mark = F64(printed(taken.method, taken.truth())) / F64(one)
    text.add("A,{taken.subject.name},{at},{@credits(at)},{taken.school.name},")
    text.add("{mark},{taken.method.words}\n")
  }

  text
}

pub fn Case.marks_csv(self) -> Text {
  var text = "file,course,attempt,mark,reported\n"
  for at, taken in @attempts {
    if not taken.is_refined { continue }
    text.add("A,{taken.subject.name},{at},{F64(taken.quarters / 2) / 2.0},truncated to 0.5\n")
  }

  text
}
