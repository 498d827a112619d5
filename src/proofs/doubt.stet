// The attempts that staff are told to ask about are the right ones.
part of course

// Staff never have to go back to the school. Once the true marks of the named attempts are known,
// those of the others can't change what the course adds.
pub proof fn named_attempts_are_enough(course: Course, one: [Truth], other: [Truth], bottom: Int) {
  require course.allows(one, bottom), course.allows(other, bottom)
  require every at, attempt in course.attempts {
    if course.numbers_in_doubt().has(attempt.listing.number) { one[at].mark == other[at].mark }
  }

  claim course.true_weighted(one) == course.true_weighted(other)

  attempts_hold(course, one, bottom)
  attempts_hold(course, other, bottom)
  weighted_holds(course, one, bottom)
  weighted_holds(course, other, bottom)
  prove every at in 0..one.size {
    if course.is_in_doubt(at) or course.spans()[at].width() <= 0 {
      course.earned(one)[at] == course.earned(other)[at]
    }
  } by {
    if course.is_in_doubt(at) {
      mark.one_mark_earns_one_value(course.attempts[at].mark, one[at], other[at])
    }
  }

  if course.rule is :best {
    prove every at in 0..one.size {
      course.earned(one)[at] == course.earned(other)[at]
        or max(course.earned(one)[at], course.earned(other)[at]) <= course.span().low * bottom
    }
  }
}

// A course's true marks, and a second true mark for one of its attempts.
spec data Alternatives { truths: List<Truth>, other: Truth, bottom: Int }

// No attempt is named in vain. Its true mark alone can change what the course adds.
pub proof fn named_attempts_are_needed(course: Course, at: Int) {
  require 0 <= at < course.attempts.size,
    course.numbers_in_doubt().has(course.attempts[at].listing.number)
  claim any case: Alternatives { case.differ(course, at) }

  // Every attempt is at its worst, and then this one is at its best.
  bottom = 2 * course.slack() + 2
  worst = course.extreme(:low, bottom)
  best = course.extreme(:high, bottom)
  mixed = worst.with_item_at(at, best[at])
  attempts_are_near(course, :low, bottom)
  attempts_are_near(course, :high, bottom)
  extreme_is_near(course, :low, bottom)
  prove course.earned(mixed) == course.earned(worst).with_item_at(at, course.earned(best)[at])
  prove course.earned(best)[at] > course.earned(worst)[at]
  prove Alternatives { truths: worst, other: best[at], bottom }.differ(course, at)
}

spec fn Alternatives.differ(self, course: Course, at: Int) -> Bool {
  0 <= at < @truths.size
    and course.allows(@truths, @bottom)
    and course.allows(@truths.with_item_at(at, @other), @bottom)
    and course.true_weighted(@truths) != course.true_weighted(@truths.with_item_at(at, @other))
}

// Whether this is `asked` with an exact mark for each of the attempts that were named.
pub spec fn Course.answers(self, asked: Course) -> Bool {
  @is_as_precise_as(asked) and every at, attempt in asked.attempts {
    if asked.numbers_in_doubt().has(attempt.listing.number) { @attempts[at].mark.is_exact() }
  }
}

pub proof fn answers_leave_no_width(answered: Course, asked: Course) {
  require answered.answers(asked)
  claim answered.span().width() == 0

  prove every at in 0..asked.attempts.size {
    answered.spans()[at].is_within(asked.spans()[at])
      and answered.spans()[at].width() >= 0
      and if asked.is_in_doubt(at) or asked.spans()[at].width() <= 0 {
        answered.spans()[at].width() == 0
      }
  } by {
    mark.points_narrow(answered.attempts[at].mark, asked.attempts[at].mark)
    if asked.is_in_doubt(at) {
      mark.exact_mark_earns_exact_points(answered.attempts[at].mark)
    }
  }

  weighted_narrows(answered, asked)
  width_is_never_negative(answered)
  span.ends_of_sum_and_highest(answered.spans())
}

// Whether this is `asked` with an exact mark for each of its rows on the request list.
pub spec fn Course.answers_list(self, asked: Course) -> Bool {
  @is_as_precise_as(asked) and every at, attempt in asked.attempts {
    @attempts[at].is_unavailable == attempt.is_unavailable
      and if asked.is_to_ask(attempt) { @attempts[at].mark.is_exact() }
  }
}

// In particular, no answer brings back an attempt that the list left out.
pub proof fn answers_leave_nothing_to_ask(answered: Course, asked: Course) {
  require answered.answers_list(asked)
  claim every attempt in answered.attempts { not answered.is_to_ask(attempt) }

  weighted_narrows(answered, asked)
  prove every at in 0..asked.attempts.size {
    if answered.is_in_doubt(at) {
      asked.is_in_doubt(at) and not answered.attempts[at].mark.is_exact()
    }
  } by {
    precise = answered.attempts[at]
    rough = asked.attempts[at]
    mark.points_narrow(precise.mark, rough.mark)
    span.times_narrows(precise.mark.points.span(), rough.mark.points.span(), rough.credits.units)
    if precise.mark.is_exact() { mark.exact_mark_earns_exact_points(precise.mark) }
  }
}

pub proof fn width_is_never_negative(course: Course) {
  claim course.span().width() >= 0

  prove every part in course.spans() { part.width() >= 0 }

  span.ends_of_sum_and_highest(course.spans())
}
