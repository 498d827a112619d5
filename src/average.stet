// An applicant's credit-weighted average, and how it compares with a cutoff.
part proofs/average

import big { Integer }
import ./conversion { Truth }
import ./course { Course }
import ./number { Number }
import ./range { Range }
import ./span { Side, Span }

// The average is `total / divisor` billionths of a point. It's only divided to be printed.
pub type Average { pub readonly total: Range, pub readonly divisor: Integer }
  claim @divisor.value() > 0

pub type Verdict = eligible | ineligible | unresolved

// Returns none if no credits count. `ticks` is what the courses' tables were made with.
pub fn of(courses: [Course], ticks: Integer) -> Average? {
  claim (result is none) == (divisor_of(courses, ticks) <= 0)
  claim if result is some(average) { average.is_of(courses, ticks) }

  var credits = Integer.from_int(0)
  for at, course in courses {
    invariant credits.value() == credits_of(courses[..at])

    credits = credits.add(course.credits())
  }

  divisor = credits.mul(ticks)
  if divisor.sign() <= 0 { return none }
  parts = courses.map(course => course.weighted())
  prove range.spans_of(parts) == spans_of(courses)
  Average { total: range.sum(parts), divisor }
}

pub fn Average.verdict(self, cutoff: Number) -> Verdict {
  claim @calls_for(result, cutoff)

  bar = range.point(number.units(cutoff).mul(@divisor))
  if not @total.starts_before(bar) { return :eligible }
  if bar.ends_after(@total) { :ineligible } else { :unresolved }
}

// Finds the course whose exact marks would narrow the average most. The total's width is the sum of
// the courses' widths, so exact marks take a course's whole width off it, whatever they turn out to
// be. A tie goes to the earlier course. Returns none if the average is already exact.
pub fn find_widest(courses: [Course]) -> Size? {
  claim (result is none) == every course in courses { course.span().width() <= 0 }
  claim if result is some(widest) { is_widest(courses, widest) }

  var widest: Size? = none, most = Integer.from_int(0)
  for at, course in courses {
    invariant every earlier in courses[..at] { earlier.span().width() <= most.value() }
    invariant match widest {
      some(found) => found < at
        and most.value() == courses[found].span().width()
        and is_widest(courses[..at], found)
      none => most.value() == 0
    }

    width = course.weighted().width()
    if width.compare(most) > 0 {
      widest = at
      most = width
    }
  }

  widest
}

pub spec fn Average.is_of(self, courses: [Course], ticks: Integer) -> Bool {
  @total.span() == span_of(courses) and @divisor.value() == divisor_of(courses, ticks)
}

pub spec fn Average.calls_for(self, verdict: Verdict, cutoff: Number) -> Bool {
  needed = cutoff.units * @divisor.value()
  (verdict is :eligible) == (@total.span().low_rank() >= 2 * needed)
    and (verdict is :ineligible) == (@total.span().high_rank() < 2 * needed)
}

pub spec fn divisor_of(courses: [Course], ticks: Integer) -> Int {
  credits_of(courses) * ticks.value()
}

// Whether this course has some width, more than any before it, and as much as any after it.
pub spec fn is_widest(courses: [Course], widest: Int) -> Bool {
  width = courses.get(widest)?.span().width() else 0
  width > 0 and every at, course in courses {
    if at < widest { course.span().width() < width } else { course.span().width() <= width }
  }
}

spec fn credits_of(courses: [Course]) -> Int { courses.sum(course => course.counted_credits()) }

spec fn spans_of(courses: [Course]) -> [Span] { courses.map(course => course.span()) }

spec fn span_of(courses: [Course]) -> Span { span.sum(spans_of(courses)) }
