// What's found about each file, before it's compared with any cutoff.
import big { Integer }
import ./average { Average }
import ./course { Course }
import ./range { Range }
import ./sheet { Problem, Refused }
import ./transcripts { Transcript }

// `printed` and `narrows_by` count in the last printed place. Verdicts never use them.
pub data Finding { file: Text, average: Average, printed: Range, question: Question? }

// The course whose exact mark would narrow the range most. If it was taken more than once,
// `attempts` lists the ones to ask about.
pub data Question { course: Text, attempts: List<Int>, narrows_by: Integer }

pub const printed_places = 4
const billionths_in_last_place = 100_000

pub fn assess(files: Map<Text, Transcript>, ticks: Integer) -> List<Finding> {
  var findings = List<Finding>(), problems = List<Problem>()
  for file, transcript in files {
    courses = transcript.courses.values()
    mean = average.of(courses, ticks) else {
      message = "the file {file} has no credits that count, so it has no average"
      problems.push(Problem { line: transcript.line, message })
      continue
    }

    last_place = mean.divisor.mul_int(billionths_in_last_place)
    findings.push(Finding {
      file,
      average: mean,
      printed: mean.total.divided_by(last_place),
      question: average.find_widest(courses).map(at => question_about(courses[at], last_place)),
    })
  }

  if not problems.is_empty() { fail Refused { problems } }
  findings
}

fn question_about(widest: Course, last_place: Integer) -> Question {
  Question {
    course: widest.name,
    attempts: if widest.attempts.size > 1 { widest.attempts_in_doubt() } else { [] },
    narrows_by: widest.weighted().width().div_rounded(last_place, :half_up)
      else panic("an average's divisor isn't 0"),
  }
}
