import ./answers
import ./sheet { Refused }
import ./transcripts { files_in, header, in_words, lines_refused_in, problems_in }
import ./typing { Name, as_cell }

test "ids ignore any spaces around them, but not their case" {
  rows = "A,Art,,1,plain,70,\n\u{a0}A\u{2003},Math,,1,plain,70,\na,Art,,1,plain,70,\nÄ,Art,,1,plain,70,\n"
  expect files_in(header + rows).keys() == ["A", "a", "Ä"]
}

test "ids that read differently are different files" (one: Name, other: Name) {
  if one.plain() == other.plain() { return }
  rows = [one, other].map(name => "{as_cell(name.plain())},Art,,1,plain,70,\n")
  expect files_in(header + rows.join("")).keys() == [one.plain(), other.plain()]
}

test "an invisible character can't split a file in two" {
  id = each("\u{feff}A", "A\u{200b}", "A\u{200e}")
  expect in_words(problems_in(header + "A,Art,,1,plain,70,\n{id},Math,,1,plain,70,\n"))
    == ["3: file has an invisible character in it"]
}

test "however an id is retyped, its transcript is kept whole or refused" (name: Name) {
  ids = [name.plain(), name.retyped(may_change_case: false)]
  rows = "{as_cell(ids[0])},Art,,1,plain,70,\n{as_cell(ids[1])},Math,,1,plain,70,\n"
  files = files_in(header + rows) catch Refused(refused) {
    expect ids[0] != ids[1] and refused.problems.map(problem => problem.line) == [3]
    return
  }

  expect files.size == 1
}

test "an id that looks like another is refused on each of its rows" {
  rows = "A 1,Art,,1,plain,70,\nA1,Math,,1,plain,70,\nA 1,Band,,1,plain,70,\nA1,Law,,1,plain,70,\n"
  message = `the file "A1" looks like "A 1" above, but is typed differently`
  expect in_words(problems_in(header + rows)) == ["3: {message}", "5: {message}"]
}

// The digits 0 and 7. Full-width ones look like the plain ones, and Arabic ones don't.
table Digits | zero: Str | seven: Str {
  plain      | "0"       | "7"
  wide       | "０"      | "７"
  arabic     | "\u{660}" | "\u{667}"
}

table Stem | written: Str                | is_number: Bool {
  zero     | "0"                         | true
  seven    | "7"                         | true
  seventy  | "70"                        | true
  long     | "7000000000000000000000007" | true
  lettered | "7A"                        | false
  dashed   | "0-7"                       | false
  spaced   | "7 7"                       | false
}

type Zeros = Int where 0 <= it <= 2

data PaddedId { zeros: Zeros, stem: Stem, digits: Digits }

fn PaddedId.written(self) -> Text {
  ("0".repeat(@zeros) + @stem.written).replace("0", @digits.zero).replace("7", @digits.seven)
}

fn PaddedId.may_be_taken_for(self, other: PaddedId) -> Bool {
  @stem == other.stem
    and (@digits is :arabic) == (other.digits is :arabic)
    and (@stem.is_number or @zeros == other.zeros)
}

test "a number is refused if it's an earlier id with other leading zeros" (ids: List<PaddedId>) {
  var rows = "", kept = List<PaddedId>(), refused = List<Int>()
  for at, id in ids {
    rows.add("{id.written()},Art {at},,1,plain,70,\n")
    if kept.any(earlier => earlier != id and id.may_be_taken_for(earlier)) {
      refused.push(at + 2)
    } else {
      kept.push_unique(id)
    }
  }

  expect lines_refused_in(rows) == refused
  if refused.is_empty() {
    expect files_in(header + rows).keys() == kept.map(id => id.written())
  }
}

test "leading zeros don't merge a more precise mark into a file, or make an attempt missing" {
  var files = files_in(header + "007,Art,,1,plain,70,\n")
  expect answers.refine(edit files, "file,course,mark,reported\n7,Art,70.5,exact\n") fails Refused {
    ..,
  }

  expect lines_refused_in("007,Art,2,1,plain,70,\n7,Art,1,1,plain,70,\n") == [3]
}

test "an id with a space in it isn't a number, in any script" {
  expect lines_refused_in("٠٧ ٧,Art,,1,plain,70,\n٧ ٧,Art,,1,plain,70,\n") == []
}
