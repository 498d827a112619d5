// What's found about each file, before it's compared with any cutoff.
part proofs/finding

import big { Integer }
import ./average { Average, TrueMarks }
import ./course { Course }
import ./number { Number }
import ./range { Range }
import ./sheet { Problem }
import ./span
import ./transcripts { Transcript }

// `printed` and `narrows_by` count in the last printed place. Verdicts never use them.
pub data Finding { file: Text, average: Average, printed: Range, question: Question? }

// The course whose exact mark would narrow the range most. `attempts` lists the ones to ask about,
// unless attempt 1 is its only graded one.
pub data Question { course: Text, attempts: List<Int>, narrows_by: Integer }

pub const printed_places = 4
const billionths_in_last_place = 100_000

pub fn assess(files: Map<Text, Transcript>, ticks: Integer) -> List<Finding> {
  // A course that has a graded attempt with credits never drops out of an average. The files are
  // refused just when one would, or a file has no credits that count.
  claim fails == any _, transcript in files {
    average.divisor_of(transcript.courses.values(), ticks) <= 0
      or any _, course in transcript.courses { not course.is_kept() }
  }

  claim if succeeds {
    result.size == files.size and every at, entry in files.entry_list() {
      result[at].describes(entry.key, entry.value.courses.values(), ticks)
    }
  }

  var findings = List<Finding>(), problems = List<Problem>()
  for file, transcript in files {
    erased = erased_courses(file, transcript)
    if not erased.is_empty() {
      problems.append(erased)
      continue
    }

    found = examine(file, transcript.courses.values(), ticks) else {
      message = "the file {file} has no credits that count, so it has no average"
      problems.push(Problem { line: transcript.line, message })
      continue
    }

    findings.push(found)
  }

  if not problems.is_empty() { fail sheet.by_line(problems) }
  findings
}

fn erased_courses(file: Str, transcript: Transcript) -> List<Problem> {
  claim result.is_empty() == every _, course in transcript.courses { course.is_kept() }

  var problems = List<Problem>()
  for _, course in transcript.courses {
    attempt = course.erasing_attempt() else continue
    message =
      "the file {file} would lose {course.name}, since attempt {attempt.listing.number} counts "
        + "and has 0 credits; give the credits attempted, or an ungraded label"
    problems.push(Problem { line: attempt.listing.line, message })
  }

  problems
}

// Returns none if no credits count.
fn examine(file: Str, courses: [Course], ticks: Integer) -> Finding? {
  claim (result is none) == (average.divisor_of(courses, ticks) <= 0)
  claim if result is some(found) { found.describes(file, courses, ticks) }

  mean = try average.of(courses, ticks)
  last_place = mean.divisor.mul_int(billionths_in_last_place)
  Finding {
    file,
    average: mean,
    printed: mean.total.divided_by(last_place),
    question: average.find_widest(courses).map(at => question_about(courses[at], last_place)),
  }
}

fn question_about(widest: Course, last_place: Integer) -> Question {
  claim if last_place.value() > 0 { result.is_about(widest, last_place.value()) }

  Question {
    course: widest.name,
    attempts: if widest.has_only_first_graded() { [] } else { widest.attempts_in_doubt() },
    narrows_by: widest.weighted().width().div_rounded(last_place, :half_up)
      else panic("an average's divisor isn't 0"),
  }
}

// Whether all of this finding comes from the one file.
pub spec fn Finding.describes(self, file: Str, courses: [Course], ticks: Integer) -> Bool {
  step = ten_thousandth(courses, ticks)
  @file == file
    and @average.is_of(courses, ticks)
    and @average.total.span().rounds_out_to(@printed.span(), step)
    and match @question {
      some(question) => any at, course in courses {
        average.is_widest(courses, at) and question.is_about(course, step)
      }
      none => every course in courses { course.span().width() <= 0 }
    }
}

spec fn Question.is_about(self, course: Course, step: Int) -> Bool {
  error = @narrows_by.value() * step - course.span().width()
  @course == course.name
    and (if course.attempts.size == 1 and course.attempts[0].listing.number == 1 {
      @attempts.size == 0
    } else {
      @attempts == course.numbers_in_doubt()
    })
    and 2 * error.abs() <= step
}

// What a total has to gain for its average to gain 0.0001 of a point.
spec fn ten_thousandth(courses: [Course], ticks: Integer) -> Int {
  average.divisor_of(courses, ticks) * 100_000
}
