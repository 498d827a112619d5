part of course

// Whatever the true marks are, what the repeat rule makes of them is in the course's range.
pub proof fn weighted_holds(course: Course, truths: [Truth], bottom: Int) {
  require course.allows(truths, bottom)
  claim course.span().holds(course.true_weighted(truths), bottom)

  attempts_hold(course, truths, bottom)
  if course.attempts.size > 0 {
    span.sum_and_highest_hold(course.spans(), course.earned(truths), bottom)
  }
}

proof fn attempts_hold(course: Course, truths: [Truth], bottom: Int) {
  require course.allows(truths, bottom)
  claim every at in 0..truths.size { course.spans()[at].holds(course.earned(truths)[at], bottom) }

  prove every at in 0..truths.size {
    course.spans()[at].holds(course.earned(truths)[at], bottom)
  } by {
    attempt = course.attempts[at]
    mark.points_hold(attempt.mark, truths[at])
    span.times_holds(attempt.mark.points.span(), attempt.credits.units, truths[at].ticks, bottom)
  }
}

pub proof fn weighted_narrows(precise: Course, rough: Course) {
  require precise.is_as_precise_as(rough)
  claim precise.span().is_within(rough.span())
  claim precise.counted_credits() == rough.counted_credits()

  prove every at in 0..precise.attempts.size {
    precise.spans()[at].is_within(rough.spans()[at])
  } by {
    mark.points_narrow(precise.attempts[at].mark, rough.attempts[at].mark)
  }

  span.sum_and_highest_narrow(precise.spans(), rough.spans())
}

pub proof fn same_grades_add_the_same(one: Course, other: Course) {
  require one.has_same_grades(other)
  claim one.span() == other.span() and one.counted_credits() == other.counted_credits()
}

// True marks that make the course add the least or the most, to within `slack() / bottom`.
pub spec fn Course.extreme(self, side: Side, bottom: Int) -> [Truth] {
  @attempts.map(attempt => attempt.mark.extreme(side, bottom))
}

pub spec fn Course.slack(self) -> Int {
  claim result >= 0

  @slacks().sum()
}

spec fn Course.slacks(self) -> [Int] {
  claim every slack in result { slack >= 0 }

  @attempts.map(attempt => attempt.mark.slack() * attempt.credits.units)
}

pub proof fn extreme_is_near(course: Course, side: Side, bottom: Int) {
  require bottom >= 2, bottom >= course.slack()

  spec truths = course.extreme(side, bottom)
  claim course.allows(truths, bottom)
  claim course.span().is_near(side, course.true_weighted(truths), bottom, course.slack())

  attempts_are_near(course, side, bottom)
  span.sum_is_near(course.spans(), side, course.earned(truths), bottom, course.slacks())
  span.highest_is_near(course.spans(), side, course.earned(truths), bottom, course.slack())
}

proof fn attempts_are_near(course: Course, side: Side, bottom: Int) {
  require bottom >= 2

  spec truths = course.extreme(side, bottom)
  claim course.allows(truths, bottom)
  claim every at in 0..truths.size {
    course.spans()[at].is_near(side, course.earned(truths)[at], bottom, course.slacks()[at])
  }

  claim every slack in course.slacks() { slack <= course.slack() }

  prove every at in 0..truths.size {
    truths[at].mark.bottom == bottom
      and course.attempts[at].mark.allows(truths[at])
      and course.spans()[at].is_near(side, course.earned(truths)[at], bottom, course.slacks()[at])
  } by {
    attempt = course.attempts[at]
    mark.extreme_is_near(attempt.mark, side, bottom)
    span.times_is_near(
      attempt.mark.points.span(),
      attempt.credits.units,
      side,
      truths[at].ticks,
      bottom,
      attempt.mark.slack(),
    )
  }
}
