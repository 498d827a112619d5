part of finding

// Rounding for print loses no average that the applicant may really have.
pub proof fn true_average_is_in_printed_range(
  found: Finding,
  courses: [Course],
  ticks: Integer,
  truth: TrueMarks,
) {
  require found.describes(found.file, courses, ticks), truth.are_consistent_with(courses)
  claim found.printed.span()
    .holds(truth.weighted(courses).sum(), ten_thousandth(courses, ticks) * truth.bottom)

  average.true_total_is_in_range(courses, truth)
}

pub proof fn precision_never_widens_printed_range(
  narrow: Finding,
  precise: [Course],
  wide: Finding,
  rough: [Course],
  ticks: Integer,
) {
  require narrow.describes(narrow.file, precise, ticks), wide.describes(wide.file, rough, ticks)
  require average.are_as_precise(precise, rough)
  claim narrow.printed.span().is_within(wide.printed.span())

  average.total_narrows(precise, rough, ticks)
  span.rounding_narrows(
    narrow.average.total.span(),
    narrow.printed.span(),
    wide.average.total.span(),
    wide.printed.span(),
    ten_thousandth(rough, ticks),
  )
}

// A blank or unavailable answer leaves each mark just as precise as it was.
pub proof fn same_precision_changes_no_range_or_verdict(
  later: Finding,
  answered: [Course],
  earlier: Finding,
  asked: [Course],
  ticks: Integer,
  cutoff: Number,
) {
  require later.describes(later.file, answered, ticks),
    earlier.describes(earlier.file, asked, ticks)
  require average.are_as_precise(answered, asked), average.are_as_precise(asked, answered)
  claim later.average.total.span() == earlier.average.total.span()
  claim later.average.divisor.value() == earlier.average.divisor.value()
  claim later.printed.span() == earlier.printed.span()
  claim later.average.verdict(cutoff) == earlier.average.verdict(cutoff)

  average.total_narrows(answered, asked, ticks)
  average.total_narrows(asked, answered, ticks)
  precision_never_widens_printed_range(later, answered, earlier, asked, ticks)
  precision_never_widens_printed_range(earlier, asked, later, answered, ticks)
}
