// The promises to applicants, stated over the true marks that nobody at the university has seen.
part of average

// A true mark for each attempt at each course. Any fractions can be put over one `bottom`.
pub spec data TrueMarks { by_course: List<List<Truth>>, bottom: Int }

spec fn TrueMarks.are_consistent_with(self, courses: [Course]) -> Bool {
  @bottom > 0
    and @by_course.size == courses.size
    and every at, course in courses { course.allows(@by_course[at], @bottom) }
}

spec fn TrueMarks.weighted(self, courses: [Course]) -> [Int] {
  range_list(0, courses.size).map(at => courses[at].true_weighted(@by_course.get(at) else []))
}

// The true total, divided by the credits that count, is at least the cutoff.
spec fn TrueMarks.qualify(self, courses: [Course], ticks: Integer, cutoff: Number) -> Bool {
  @weighted(courses).sum() >= cutoff.units * (credits_of(courses) * ticks.value()) * @bottom
}

// Nobody is ruled ineligible while any consistent marks would qualify, or eligible while any would
// fall short.
pub proof fn verdict_is_never_wrong(
  courses: [Course],
  ticks: Integer,
  cutoff: Number,
  truth: TrueMarks,
) {
  require truth.are_consistent_with(courses)
  claim if of(courses, ticks) is some(average) {
    wrong: Verdict = if truth.qualify(courses, ticks, cutoff) { :ineligible } else { :eligible }
    average.verdict(cutoff) != wrong
  }

  true_total_is_in_range(courses, truth)
}

pub proof fn true_total_is_in_range(courses: [Course], truth: TrueMarks) {
  require truth.are_consistent_with(courses)
  claim span_of(courses).holds(truth.weighted(courses).sum(), truth.bottom)

  prove every at in 0..courses.size {
    spans_of(courses)[at].holds(truth.weighted(courses)[at], truth.bottom)
  } by {
    course.weighted_holds(courses[at], truth.by_course[at], truth.bottom)
  }

  span.sum_and_highest_hold(spans_of(courses), truth.weighted(courses), truth.bottom)
}

pub proof fn precision_never_widens(precise: [Course], rough: [Course], ticks: Integer) {
  require precise.size == rough.size
  require every at in 0..rough.size { precise[at].is_as_precise_as(rough[at]) }
  claim if of(rough, ticks) is some(wide) {
    of(precise, ticks) is some(narrow)
      and narrow.divisor.value() == wide.divisor.value()
      and narrow.total.span().is_within(wide.total.span())
  }

  prove every at in 0..rough.size {
    spans_of(precise)[at].is_within(spans_of(rough)[at])
      and precise[at].counted_credits() == rough[at].counted_credits()
  } by {
    course.weighted_narrows(precise[at], rough[at])
  }

  prove credits_of(precise) == credits_of(rough)

  span.sum_and_highest_narrow(spans_of(precise), spans_of(rough))
}

// This is why the widest course is the one to ask about.
pub proof fn widths_add_up(courses: [Course]) {
  claim span_of(courses).width() == courses.sum(course => course.span().width())

  if courses.size > 0 { widths_add_up(courses[..courses.size - 1]) }
}
