part of course

// Whatever the true marks are, what the repeat rule makes of them is in the course's range.
pub proof fn weighted_holds(course: Course, truths: [Truth], bottom: Int) {
  require course.allows(truths, bottom)
  claim course.span().holds(course.true_weighted(truths), bottom)

  prove every at in 0..truths.size {
    course.spans()[at].holds(course.earned(truths)[at], bottom)
  } by {
    attempt = course.attempts[at]
    mark.points_hold(attempt.mark, truths[at])
    span.times_holds(attempt.mark.points.span(), attempt.credits.units, truths[at].ticks, bottom)
  }

  span.sum_and_highest_hold(course.spans(), course.earned(truths), bottom)
}

pub proof fn weighted_narrows(precise: Course, rough: Course) {
  require precise.is_as_precise_as(rough)
  claim precise.span().is_within(rough.span())
  claim precise.counted_credits() == rough.counted_credits()

  prove every at in 0..precise.attempts.size {
    precise.spans()[at].is_within(rough.spans()[at])
  } by {
    mark.points_narrow(precise.attempts[at].mark, rough.attempts[at].mark)
  }

  span.sum_and_highest_narrow(precise.spans(), rough.spans())
}
