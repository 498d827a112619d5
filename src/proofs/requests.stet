// What belongs on the request list, and why one list is enough.
part of requests

// Whether the list has all that can be asked about the unresolved files, and nothing else.
pub spec fn RequestList.is_for(
  self,
  files: Map<Text, Transcript>,
  findings: [Finding],
  cutoffs: Map<Text, Number>,
) -> Bool {
  is_complete = every at, found in findings {
    if is_unresolved(found, cutoffs) { asks_all(@rows, found.file, courses_at(files, at)) }
  }

  has_no_extra_row = every row in @rows {
    any at, found in findings {
      is_unresolved(found, cutoffs) and row.is_needed(found.file, courses_at(files, at))
    }
  }

  names_all_stuck = every at, found in findings {
    if is_stuck(found, courses_at(files, at), cutoffs) { @stuck_files.has(found.file) }
  }

  names_only_stuck = every id in @stuck_files {
    any at, found in findings {
      found.file == id and is_stuck(found, courses_at(files, at), cutoffs)
    }
  }

  is_complete and has_no_extra_row and names_all_stuck and names_only_stuck
}

spec fn courses_at(files: Map<Text, Transcript>, at: Int) -> [Course] {
  if 0 <= at < files.size { files.values()[at].courses.values() } else { [] }
}

spec fn is_unresolved(found: Finding, cutoffs: Map<Text, Number>) -> Bool {
  any _, cutoff in cutoffs { found.average.calls_for(:unresolved, cutoff) }
}

spec fn is_stuck(found: Finding, courses: [Course], cutoffs: Map<Text, Number>) -> Bool {
  is_unresolved(found, cutoffs) and every course in courses {
    every attempt in course.attempts { not course.is_to_ask(attempt) }
  }
}

spec fn Request.is_for(self, file: Str, course: Course, attempt: Attempt) -> Bool {
  @file == file and @course == course.name and identical(@attempt, attempt)
}

// In particular, no row names a pass or a withdrawal.
spec fn Request.is_needed(self, file: Str, courses: [Course]) -> Bool {
  any course in courses {
    (any attempt in course.attempts {
      course.is_to_ask(attempt) and @is_for(file, course, attempt)
    }) and every listing in course.ungraded { listing.number != @attempt.listing.number }
  }
}

spec fn asks_all(rows: [Request], file: Str, courses: [Course]) -> Bool {
  every course in courses {
    every attempt in course.attempts {
      if course.is_to_ask(attempt) {
        any row in rows { row.is_for(file, course, attempt) }
      }
    }
  }
}

// If each of a file's rows gets an exact mark, it's only left unresolved where a mark that matters
// is unavailable, and then it's warned of. A file that was resolved has no rows to answer.
pub proof fn one_round_is_enough(
  later: Finding,
  answered: [Course],
  earlier: Finding,
  asked: [Course],
  ticks: Integer,
  cutoffs: Map<Text, Number>,
) {
  require later.describes(later.file, answered, ticks),
    earlier.describes(earlier.file, asked, ticks)
  require average.are_as_precise(answered, asked)
  require if is_unresolved(earlier, cutoffs) {
    every at in 0..asked.size { answered[at].answers_list(asked[at]) }
  }

  claim if is_unresolved(later, cutoffs) {
    is_stuck(later, answered, cutoffs) and lacks_a_mark(asked)
  }

  average.precision_never_widens(answered, asked, ticks)
  if is_unresolved(earlier, cutoffs) {
    prove every at in 0..asked.size {
      every attempt in answered[at].attempts { not answered[at].is_to_ask(attempt) }
    } by {
      course.answers_leave_nothing_to_ask(answered[at], asked[at])
    }

    if not lacks_a_mark(asked) {
      average.answers_settle_the_verdict(later.average, answered, asked, ticks)
    }
  }
}

spec fn lacks_a_mark(courses: [Course]) -> Bool {
  any course in courses {
    any attempt in course.attempts {
      attempt.is_unavailable and course.numbers_in_doubt().has(attempt.listing.number)
    }
  }
}
