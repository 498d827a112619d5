// The promises to applicants, stated over the true marks that nobody at the university has seen.
part of average

// A true mark for each attempt at each course. Any fractions can be put over one `bottom`.
pub spec data TrueMarks { by_course: List<List<Truth>>, bottom: Int }

pub spec fn TrueMarks.are_consistent_with(self, courses: [Course]) -> Bool {
  @bottom > 0
    and @by_course.size == courses.size
    and every at, course in courses { course.allows(@by_course[at], @bottom) }
}

pub spec fn TrueMarks.weighted(self, courses: [Course]) -> [Int] {
  range_list(0, courses.size).map(at => courses[at].true_weighted(@by_course.get(at) else []))
}

// The true total, divided by the credits that count, is at least the cutoff.
spec fn TrueMarks.qualify(self, courses: [Course], ticks: Integer, cutoff: Number) -> Bool {
  @weighted(courses).sum() >= cutoff.units * divisor_of(courses, ticks) * @bottom
}

// What each verdict tells staff. It speaks only of true marks, and not of ranges.
pub spec fn is_true(verdict: Verdict, courses: [Course], ticks: Integer, cutoff: Number) -> Bool {
  match verdict {
    :eligible => every truth: TrueMarks {
      if truth.are_consistent_with(courses) { truth.qualify(courses, ticks, cutoff) }
    }
    :ineligible => every truth: TrueMarks {
      if truth.are_consistent_with(courses) { not truth.qualify(courses, ticks, cutoff) }
    }
    :unresolved => could_go_either_way(courses, ticks, cutoff)
  }
}

// Nobody is ruled ineligible while consistent marks would qualify, or eligible while any would fall
// short. A file is only unresolved if some consistent marks qualify and others don't.
// `of` and `Average.verdict` claim the two things that this requires.
pub proof fn verdict_is_true(
  average: Average,
  verdict: Verdict,
  courses: [Course],
  ticks: Integer,
  cutoff: Number,
) {
  require average.is_of(courses, ticks), average.calls_for(verdict, cutoff)
  claim is_true(verdict, courses, ticks, cutoff)

  extremes_straddle(courses, ticks, cutoff)
  prove every truth: TrueMarks {
    if truth.are_consistent_with(courses) {
      average.total.span().holds(truth.weighted(courses).sum(), truth.bottom)
    }
  } by {
    true_total_is_in_range(courses, truth)
  }
}

spec fn could_go_either_way(courses: [Course], ticks: Integer, cutoff: Number) -> Bool {
  (any truth: TrueMarks {
    truth.are_consistent_with(courses) and truth.qualify(courses, ticks, cutoff)
  })
    and any truth: TrueMarks {
      truth.are_consistent_with(courses) and not truth.qualify(courses, ticks, cutoff)
    }
}

proof fn extremes_straddle(courses: [Course], ticks: Integer, cutoff: Number) {
  spec needed = cutoff.units * divisor_of(courses, ticks)
  claim if span_of(courses).low_rank() < 2 * needed <= span_of(courses).high_rank() {
    could_go_either_way(courses, ticks, cutoff)
  }

  bottom = slack_of(courses) + 2
  extreme_is_near(courses, :low, bottom)
  extreme_is_near(courses, :high, bottom)

  // An open end is a whole unit past the cutoff, and the extremes miss their ends by less than
  // that.
  prove if span_of(courses).low_rank() < 2 * needed <= span_of(courses).high_rank() {
    extreme(courses, :high, bottom).qualify(courses, ticks, cutoff)
      and not extreme(courses, :low, bottom).qualify(courses, ticks, cutoff)
  }
}

// The range is no wider than it has to be. Consistent marks reach a closed end, and come within
// `1 / parts` of an open one, however many parts that is.
pub proof fn range_is_tight(courses: [Course], side: Side, parts: Int) {
  require parts > 0
  claim any truth: TrueMarks {
    truth.are_consistent_with(courses)
      and span_of(courses)
        .is_near(side, truth.weighted(courses).sum(), truth.bottom, truth.bottom / parts)
  }

  bottom = (slack_of(courses) + 2) * parts
  extreme_is_near(courses, side, bottom)
}

// The true marks over `bottom` that give the lowest or the highest total. A mark stays one step
// inside an open end, which costs `slack_of(courses) / bottom` at most. So a larger `bottom` gets
// closer.
spec fn extreme(courses: [Course], side: Side, bottom: Int) -> TrueMarks {
  TrueMarks { by_course: courses.map(course => course.extreme(side, bottom)), bottom }
}

spec fn slack_of(courses: [Course]) -> Int {
  claim result >= 0 and every course in courses { course.slack() <= result }

  courses.map(course => course.slack()).sum()
}

proof fn extreme_is_near(courses: [Course], side: Side, bottom: Int) {
  require bottom >= slack_of(courses) + 2

  spec truth = extreme(courses, side, bottom)
  claim truth.are_consistent_with(courses)
  claim span_of(courses).is_near(side, truth.weighted(courses).sum(), bottom, slack_of(courses))

  prove every at in 0..courses.size {
    courses[at].allows(truth.by_course[at], bottom)
      and spans_of(courses)[at]
        .is_near(side, truth.weighted(courses)[at], bottom, courses[at].slack())
  } by {
    course.extreme_is_near(courses[at], side, bottom)
  }

  span.sum_is_near(
    spans_of(courses),
    side,
    truth.weighted(courses),
    bottom,
    courses.map(course => course.slack()),
  )
}

pub proof fn true_total_is_in_range(courses: [Course], truth: TrueMarks) {
  require truth.are_consistent_with(courses)
  claim span_of(courses).holds(truth.weighted(courses).sum(), truth.bottom)

  prove every at in 0..courses.size {
    spans_of(courses)[at].holds(truth.weighted(courses)[at], truth.bottom)
  } by {
    course.weighted_holds(courses[at], truth.by_course[at], truth.bottom)
  }

  span.sum_and_highest_hold(spans_of(courses), truth.weighted(courses), truth.bottom)
}

pub spec fn are_as_precise(precise: [Course], rough: [Course]) -> Bool {
  precise.size == rough.size
    and every at in 0..rough.size { precise[at].is_as_precise_as(rough[at]) }
}

// More precise marks never widen a file's range. `answers.refine` claims what this requires of
// every sheet of marks, and `of` makes the average from just this span and this divisor.
pub proof fn precision_never_widens(precise: [Course], rough: [Course], ticks: Integer) {
  require are_as_precise(precise, rough)
  claim span_of(precise).is_within(span_of(rough))
  claim divisor_of(precise, ticks) == divisor_of(rough, ticks)

  prove every at in 0..rough.size {
    spans_of(precise)[at].is_within(spans_of(rough)[at])
      and precise[at].counted_credits() == rough[at].counted_credits()
  } by {
    course.weighted_narrows(precise[at], rough[at])
  }

  span.sum_and_highest_narrow(spans_of(precise), spans_of(rough))
}

spec fn graded(courses: [Course]) -> [Course] { courses.filter(course => course.attempts.size > 0) }

// Whether two files would be the same if their ungraded rows were deleted, and the rest renumbered.
pub spec fn have_same_grades(one: [Course], other: [Course]) -> Bool {
  graded(one).size == graded(other).size
    and every at, course in graded(one) { course.has_same_grades(graded(other)[at]) }
}

pub proof fn same_grades_give_the_same_total(one: [Course], other: [Course], ticks: Integer) {
  require have_same_grades(one, other)
  claim span_of(one) == span_of(other) and divisor_of(one, ticks) == divisor_of(other, ticks)

  only_graded_courses_add(one)
  only_graded_courses_add(other)
  prove every at in 0..graded(one).size {
    graded(one)[at].span() == graded(other)[at].span()
      and graded(one)[at].counted_credits() == graded(other)[at].counted_credits()
  } by {
    course.same_grades_add_the_same(graded(one)[at], graded(other)[at])
  }
}

proof fn only_graded_courses_add(courses: [Course]) {
  claim span_of(courses) == span_of(graded(courses))
  claim credits_of(courses) == credits_of(graded(courses))

  if courses.size > 0 { only_graded_courses_add(courses[..courses.size - 1]) }
}

// The school's answers take the named course's whole width off the range, whatever they are. No
// marks for any one course could take more.
pub proof fn named_course_narrows_most(
  courses: [Course],
  named: Int,
  answered: Course,
  other: Int,
  other_answered: Course,
) {
  require 0 <= named < courses.size, is_widest(courses, named), answered.answers(courses[named])
  require 0 <= other < courses.size

  spec left = span_of(courses.with_item_at(named, answered)).width()
  claim left == span_of(courses).width() - courses[named].span().width()
  claim left <= span_of(courses.with_item_at(other, other_answered)).width()

  course.answers_leave_no_width(answered, courses[named])
  course.width_is_never_negative(other_answered)

  // Before and after each answer, the range's width is the sum of its courses' widths.
  widths_add_up(courses)
  widths_add_up(courses.with_item_at(named, answered))
  widths_add_up(courses.with_item_at(other, other_answered))
}

pub proof fn answers_settle_the_verdict(
  average: Average,
  answered: [Course],
  asked: [Course],
  ticks: Integer,
) {
  require average.is_of(answered, ticks), answered.size == asked.size
  require every at in 0..asked.size { answered[at].answers(asked[at]) }
  claim every cutoff: Number { not average.calls_for(:unresolved, cutoff) }

  prove every at in 0..asked.size { answered[at].span().width() == 0 } by {
    course.answers_leave_no_width(answered[at], asked[at])
  }

  widths_add_up(answered)
}

// This is why the widest course is the one to ask about.
pub proof fn widths_add_up(courses: [Course]) {
  claim span_of(courses).width() == courses.sum(course => course.span().width())

  if courses.size > 0 { widths_add_up(courses[..courses.size - 1]) }
}
