import ./helpers { Applicant, policy_text, range_of }
import ./sheet { Problem }
import ./transcripts { files_in, header, in_words }

fn problems_in_marks(edit files: Map<Text, Transcript>, text: Str) -> List<Problem> {
  refine(edit files, text) catch refused { return refused.problems }
  []
}

test "a more precise mark may have a note, and needs no attempt if there was only one" {
  var files = files_in(header + "A,Art,1,1,plain,70,\n")
  refine(edit files, "file,course,mark,reported,note\nA,Art,70.5,exact,by phone\n")
  expect files.values()[0].courses.values()[0].attempts[0].mark.points == range_of("[70.5, 70.5]")
}

test "a more precise mark has to match one attempt, and agree with it" {
  rows = "A,Art,,1,plain,70,\nA,Band,1,1,plain,70,\nA,Band,2,1,plain,80,\n"
  var files = files_in(header + rows)
  marks = """
    file,course,attempt,mark,reported
    B,Art,,70.5,exact
    A,Math,,70.5,exact
    A,Art,2,70.5,exact
    A,Band,,70.5,exact
    A,Art,,70.5,
    A,Art,,B,band
    A,Art,,71,exact
    A,Band,2,80.5,exact
    A,Band,2,80.6,exact
    A,Art,,70.5,rounded to 1
    """

  expect in_words(problems_in_marks(edit files, marks)) == [
    "2: there's no file B in the transcripts",
    "3: the file A has no course Math",
    "4: there's no attempt 2 at Art",
    "5: Band was repeated, so attempt can't be blank",
    `6: reported must say how precise the number is, as "exact" does`,
    `7: reported must say how precise the number is, as "exact" does`,
    `8: the mark "71" contradicts its scale or what was reported before`,
    `10: the mark "80.6" contradicts its scale or what was reported before`,
    `11: the mark "70.5" isn't a multiple of the step that it's reported to`,
  ]
}

test "a row with no number is checked like any other, but needs no precision" {
  rows = "A,Art,,1,plain,70,\nA,Band,1,1,plain,70,\nA,Band,2,1,plain,80,\n"
  var files = files_in(header + rows)
  answer = each("", " ", "unavailable", " UnAvailable ")
  marks = """
    file,course,attempt,mark,reported,school,known
    B,Art,,{answer},,,
    A,Math,,{answer},,,
    A,Art,2,{answer},,,
    A,Band,,{answer},,,
    A,Art,,{answer},roughly,,
    A,Art,,{answer},band,,
    A,Art,,{answer},,--,from 1 to 2
    A,Band,2,{answer},rounded to 7,Elsewhere,?
    A,Art,,not available,exact,,
    """

  expect in_words(problems_in_marks(edit files, marks)) == [
    "2: there's no file B in the transcripts",
    "3: the file A has no course Math",
    "4: there's no attempt 2 at Art",
    "5: Band was repeated, so attempt can't be blank",
    "6: reported must be {scale.reporting_forms}",
    `7: reported must say how precise the number is, as "exact" does`,
    `10: the mark "not available" isn't a number of 0 or more, with at most 9 decimal places`,
  ]
}

test "two stray quotes can't swallow an answer" {
  var files = files_in(header + "A,Art,,1,plain,70,\nA,Law,,1,plain,70,\n")
  marks = each(
    "file,course,mark,reported,note\nA,Art,,,\"\nA,Law,unavailable,\"\n",
    "school,file,course,attempt,known,mark,reported\n\",A,Art,1,?,70.5,exact\n\",A,Law,1,?,,\n",
    "school,file,course,attempt,known,mark,reported\n\",A,Art,?,unavailable\n\",A,Law,1,?,,\n",
  )

  expect in_words(problems_in_marks(edit files, marks))
    == ["2: a quote runs over what may be another row; remove it, or the cell's line breaks"]
}

test "an answer can't be for an ungraded row, and needs an attempt where the report gives one" {
  rows = """
    A,Gym,,,plain,P,
    A,Art,1,1,plain,70,
    A,Art,2,,plain,W,
    A,Law,1,,plain,W,
    A,Law,2,1,plain,70,
    """

  var files = files_in(header + rows)
  answer = each("70.5,exact", ",", "unavailable,")
  marks = """
    file,course,attempt,mark,reported
    A,Gym,,{answer}
    A,Art,2,{answer}
    A,Law,1,{answer}
    A,Law,,{answer}
    A,Gym,2,{answer}
    A,Art,,{answer}
    A,Law,2,{answer}
    """

  expect in_words(problems_in_marks(edit files, marks)) == [
    "2: attempt 1 at Gym is ungraded, so it was left out",
    "3: attempt 2 at Art is ungraded, so it was left out",
    "4: attempt 1 at Law is ungraded, so it was left out",
    "5: Law was repeated, so attempt can't be blank",
    "6: there's no attempt 2 at Gym",
  ]
}

test "an answer can't be an ungraded label, even one that would mean no more digits" {
  own_policy = policy_text.replace(`"P"`, `"Unavailable"`)
  var files = files_in(header + "A,Art,,1,plain,70,\nA,Law,,1,steps,70,\n", own_policy)
  label = each("W", "Unavailable")
  marks = """
    file,course,mark,reported
    A,Art,{label},{each("", "exact", "band")}
    A,Law,W,exact
    A,Art,unavailable,
    A,Law,Unavailable,
    """

  expect in_words(problems_in_marks(edit files, marks)) == [
    "2: the mark \"{label}\" is ungraded, which only the transcripts can say",
    `3: the mark "W" isn't a number of 0 or more, with at most 9 decimal places`,
  ]
}

test "a ' is only dropped if it was printed, and can mean just one file or course" {
  rows = """
    =A,Art,,1,plain,70,
    '=A,Art,,1,plain,80,
    B,@Art,,1,plain,70,
    B,'@ART,,1,plain,80,
    007,Art,,1,plain,70,
    '007,Art,,1,plain,80,
    008,101,,1,plain,70,
    """

  var files = files_in(header + rows)
  marks = """
    file,course,mark,reported
    '=A,Art,,
    B,'@art,,
    '008,101,,
    008,'101,,
    '=C,Art,,
    =A,Art,70.5,exact
    ''=A,Art,80.5,exact
    B,@art,70.5,exact
    B,''@art,80.5,exact
    007,Art,70.5,exact
    '007,Art,80.5,exact
    """

  expect in_words(problems_in_marks(edit files, marks)) == [
    `2: the file could be "=A" with a protective ', or "'=A" without one`,
    `3: the course could be "@Art" with a protective ', or "'@ART" without one`,
    "4: there's no file '008 in the transcripts",
    "5: the file 008 has no course '101",
    "6: there's no file '=C in the transcripts",
  ]
}

test "a course's ' has to be straight if it follows a line break" {
  var files = files_in(header + "A,\"Art\n=I\",,1,plain,70,\n")
  marks = "file,course,mark,reported\nA,\"Art\n'=I\",,\nA,\"Art\n’=I\",,\n"
  expect in_words(problems_in_marks(edit files, marks)) == ["4: the file A has no course Art\n’=I"]
}

// Ways to report the true mark 82.75, which is a tie for the steps 0.1 and 0.5. No two contradict
// each other. `rounded` has the step and the number, in tenths.
table Report    | cells: Str                      | rounded: (Int, Int)? {
  exact         | "82.75,exact"                   | none
  tenth_down    | "82.7,rounded to 0.1"           | (1, 827)
  tenth_up      | "82.8,rounded to 0.1"           | (1, 828)
  tenth_half_up | "82.80,rounded half up to 0.10" | (1, 828)
  tenth_cut     | "82.7,truncated to 0.1"         | none
  half_down     | "82.5,rounded to 0.5"           | (5, 825)
  half_up       | "83,rounded half up to 0.5"     | (5, 830)
  whole         | "83,rounded to 1"               | (10, 830)
}

fn Report.corrects(self, earlier: Report) -> Bool {
  (some(own), some(other)) = (@rounded, earlier.rounded) else return false
  own.0 == other.0 and own.1 != other.1
}

type Reports = List<(Applicant, Report)> where it.size <= 3

test "just the marks that differ from one rounded to the same step are refused, in any sheet" (
  first: Report,
  sheets: List<Reports>,
) {
  var accepted = Applicant.all.map(applicant => (applicant, first))
  rows = Applicant.all.map(applicant => "{applicant.name},Art,,1,plain,{first.cells}\n")
  var files = files_in(header + rows.join(""))
  for reports in sheets {
    var marks = "file,course,mark,reported\n", corrections = List<Int>()
    for at, (applicant, report) in reports {
      marks.add("{applicant.name},Art,{report.cells}\n")
      if accepted.any(((owner, earlier)) => owner == applicant and report.corrects(earlier)) {
        corrections.push(at + 2)
      } else {
        accepted.push((applicant, report))
      }
    }

    problems = problems_in_marks(edit files, marks)
    expect problems.map(problem => problem.line) == corrections
    expect problems.all(
      problem => problem.message.ends_with("correct the earlier mark where it stands")
    )
  }
}

// A school as the transcripts spell it, and the cells that name it in a sheet of marks.
table Source | spelled: Str   | answers_as: Str {
  blank      | ""             | "| "
  east       | "East High"    | "East High|EASTHIGH"
  west       | "West"         | "West|ｗest"
  apostrophe | "'West"        | "'West"
  hugo       | "Lycée Hugo"   | "Lycée Hugo"
  quoted     | "Lycée «Hugo»" | "Lycée «Hugo»|LYCÉE “HUGO”"
  formula    | "@Home"        | "@Home|'@Home|\u{2019}@ HOME"
  inner      | "North;=1"     | "North;=1|North;'=1"
}

test "an answer is applied only if its school is its attempt's, or either is blank" (
  sources: [Source; 2],
  is_second: Bool,
) {
  rows = "file,course,attempt,credits,scale,mark,school\n"
    + "A,Band,1,1,plain,70,{sources[0].spelled}\nA,Band,2,1,plain,70,{sources[1].spelled}\n"
  asked = files_in(rows)
  (order, own) = if is_second { (2, sources[1]) } else { (1, sources[0]) }
  for sender in Source.all {
    for cell in sender.answers_as.split('|') {
      for answer in ["70.5,exact", "unavailable,", ","] {
        var files = copy asked
        marks = "school,file,course,attempt,mark,reported\n{cell},A,Band,{order},{answer}\n"
        problems = problems_in_marks(edit files, marks)
        if sender == own or sender is :blank or own is :blank {
          expect problems == [] and (files == asked) == (answer == ",")
        } else {
          expect files == asked and problems.size == 1
          expect problems[0].message.contains("\"{cell}\"")
            and problems[0].message.contains("\"{own.spelled}\"")
        }
      }
    }
  }
}
