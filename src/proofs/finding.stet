part of finding

// Rounding for print loses no average that the applicant may really have.
pub proof fn true_average_is_in_printed_range(
  found: Finding,
  courses: [Course],
  ticks: Integer,
  truth: TrueMarks,
) {
  require found.describes(found.file, courses, ticks), truth.are_consistent_with(courses)
  claim found.printed.span()
    .holds(truth.weighted(courses).sum(), ten_thousandth(courses, ticks) * truth.bottom)

  average.true_total_is_in_range(courses, truth)
}

// More precise marks never widen a file's range as it's printed, either.
pub proof fn precision_never_widens_printed_range(
  narrow: Finding,
  precise: [Course],
  wide: Finding,
  rough: [Course],
  ticks: Integer,
) {
  require narrow.describes(narrow.file, precise, ticks), wide.describes(wide.file, rough, ticks)
  require average.are_as_precise(precise, rough)
  claim narrow.printed.span().is_within(wide.printed.span())

  average.precision_never_widens(precise, rough, ticks)
  span.rounding_narrows(
    narrow.average.total.span(),
    narrow.printed.span(),
    wide.average.total.span(),
    wide.printed.span(),
    ten_thousandth(rough, ticks),
  )
}

// A blank or unavailable answer leaves each mark just as precise as it was.
pub proof fn same_precision_changes_no_range_or_verdict(
  later: Finding,
  answered: [Course],
  earlier: Finding,
  asked: [Course],
  ticks: Integer,
  cutoff: Number,
) {
  require later.describes(later.file, answered, ticks),
    earlier.describes(earlier.file, asked, ticks)
  require average.are_as_precise(answered, asked), average.are_as_precise(asked, answered)
  claim later.average.total.span() == earlier.average.total.span()
  claim later.average.divisor.value() == earlier.average.divisor.value()
  claim later.printed.span() == earlier.printed.span()
  claim later.average.verdict(cutoff) == earlier.average.verdict(cutoff)

  average.precision_never_widens(answered, asked, ticks)
  average.precision_never_widens(asked, answered, ticks)
  precision_never_widens_printed_range(later, answered, earlier, asked, ticks)
  precision_never_widens_printed_range(earlier, asked, later, answered, ticks)
}

// Passes and withdrawals may be added to any course, or be all of one.
pub proof fn ungraded_marks_change_no_range_or_verdict(
  found: Finding,
  courses: [Course],
  other_found: Finding,
  other_courses: [Course],
  ticks: Integer,
  cutoff: Number,
) {
  require found.describes(found.file, courses, ticks),
    other_found.describes(other_found.file, other_courses, ticks)
  require average.have_same_grades(courses, other_courses)
  claim found.average.total.span() == other_found.average.total.span()
  claim found.average.divisor.value() == other_found.average.divisor.value()
  claim found.printed.span() == other_found.printed.span()
  claim found.average.verdict(cutoff) == other_found.average.verdict(cutoff)

  average.same_grades_give_the_same_total(courses, other_courses, ticks)
  total = found.average.total.span()
  step = ten_thousandth(courses, ticks)
  span.rounding_narrows(total, found.printed.span(), total, other_found.printed.span(), step)
}
