// The list of marks to ask schools for, which they fill in and send back as a sheet of marks.
part proofs/requests

import big { Integer }
import ./average
import ./course { Attempt, Course }
import ./finding { Finding }
import ./number { Number }
import ./policy
import ./protection
import ./school { School }
import ./transcripts { Transcript }

pub data Request { file: Text, course: Text, attempt: Attempt }

// `stuck_files` has the ids of the files that are unresolved, with nothing left to ask.
pub data RequestList { rows: List<Request>, stuck_files: List<Text> }

// `findings` has one for each file, in the same order.
pub fn gather(
  files: Map<Text, Transcript>,
  findings: [Finding],
  cutoffs: Map<Text, Number>,
) -> RequestList {
  require findings.size == files.size
  claim result.is_for(files, findings, cutoffs)

  var list = by_file(files, findings, cutoffs)
  list.rows.sort_by_int(row => row.attempt.listing.school?.place else Int.max_value())
  list
}

fn by_file(
  files: Map<Text, Transcript>,
  findings: [Finding],
  cutoffs: Map<Text, Number>,
) -> RequestList {
  require findings.size == files.size
  claim result.is_for(files, findings, cutoffs)

  var rows = List<Request>(), stuck_files = List<Text>()
  for at, found in findings {
    invariant RequestList { rows, stuck_files }.is_for(files, findings[..at], cutoffs)

    if cutoffs.any((_, cutoff) => found.average.verdict(cutoff) is :unresolved) {
      own = for_file(found.file, files.value_at(at).courses.values())
      if own.is_empty() { stuck_files.push(found.file) }
      rows.append(own)
    }
  }

  RequestList { rows, stuck_files }
}

fn for_file(file: Str, courses: [Course]) -> List<Request> {
  claim asks_all(result, file, courses)
  claim every row in result { row.is_needed(file, courses) }

  widest_first(courses).flat_map(at => for_course(file, courses[at]))
}

// The courses' positions, by how much each would narrow the range. Ties stay in their order.
fn widest_first(courses: [Course]) -> List<Int> {
  claim every at in 0..courses.size { result.has(at) }
  claim every at in result { 0 <= at < courses.size }

  widths = courses.map(course => course.weighted().width())
  var order = List.filled_by(courses.size, at => at)
  order.sort_with((a, b) => widths[a].compare(widths[b]) > 0)
  order
}

fn for_course(file: Str, course: Course) -> List<Request> {
  claim every attempt in course.attempts {
    if course.is_to_ask(attempt) {
      any row in result { row.is_for(file, course, attempt) }
    }
  }

  claim every row in result {
    any attempt in course.attempts {
      course.is_to_ask(attempt) and row.is_for(file, course, attempt)
    }
  }

  in_doubt = Set.of(course.attempts_in_doubt())
  course.attempts
    .filter(attempt => in_doubt.has(attempt.listing.number) and not attempt.is_unavailable)
    .map(attempt => Request { file, course: course.name, attempt })
}

// Whether any row of the transcripts is from this school, even one that needn't be asked about.
pub fn has_school(files: Map<Text, Transcript>, key: Str) -> Bool {
  files.any((_, transcript) => {
    transcript.courses.any((_, course) => course.listings().any(row => is_from(row.school, key)))
  })
}

pub fn keep_school(edit rows: List<Request>, key: Str) {
  // A school gets all of its own rows, and never sees any others.
  claim rows == (old rows).filter(row => row.attempt.listing.school is some(own) and own.key == key)

  rows.retain(row => is_from(row.attempt.listing.school, key))
}

fn is_from(source: Frozen<School>?, school_key: Str) -> Bool {
  source is some(own) and own.key == school_key
}

const header: List<Text> = ["school", "file", "course", "attempt", "known", "mark", "reported"]

pub fn as_csv(rows: [Request]) -> Text {
  var out = protection.writer()
  out.write_row(header)
  for row in rows { out.write_row(row.cells()) }

  out.take_text()
}

fn Request.cells(self) -> List<Text> {
  known = policy.in_words(@attempt.mark.possible())
  [
    @attempt.listing.school?.name else "",
    @file,
    @course,
    "{@attempt.listing.number}",
    known,
    "",
    "",
  ]
}
