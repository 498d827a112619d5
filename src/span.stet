// The mathematics of ranges, for claims. Nothing here is built into the program.

// A true mark can have any number of digits, so it's a fraction, `top / bottom`.
pub spec data Fraction { top: Int, bottom: Int }

// The numbers from `low` to `high`. An open end is itself left out.
pub spec data Span { low: Int, is_low_open: Bool, high: Int, is_high_open: Bool }

// Ranks put ends in order. An open end lies just inside its number.
pub spec fn Span.low_rank(self) -> Int {
  2 * @low + if @is_low_open { 1 } else { 0 }
}

pub spec fn Span.high_rank(self) -> Int {
  2 * @high - if @is_high_open { 1 } else { 0 }
}

pub spec fn Span.is_empty(self) -> Bool { @low_rank() > @high_rank() }

pub spec fn Span.width(self) -> Int { @high - @low }

pub spec fn Span.holds(self, top: Int, bottom: Int) -> Bool {
  @starts_by(top, bottom) and @lasts_until(top, bottom)
}

pub spec fn Span.starts_by(self, top: Int, bottom: Int) -> Bool {
  if @is_low_open { @low * bottom < top } else { @low * bottom <= top }
}

pub spec fn Span.lasts_until(self, top: Int, bottom: Int) -> Bool {
  if @is_high_open { top < @high * bottom } else { top <= @high * bottom }
}

// Whether `next` starts just where this ends, with no number in both and none between them.
pub spec fn Span.meets(self, next: Span) -> Bool {
  @high == next.low and @is_high_open != next.is_low_open
}

pub type Side = low | high

pub spec fn Span.is_open_at(self, side: Side) -> Bool {
  if side is :low { @is_low_open } else { @is_high_open }
}

// How far inside one end `top / bottom` lies, over the same `bottom`.
pub spec fn Span.distance(self, side: Side, top: Int, bottom: Int) -> Int {
  if side is :low { top - @low * bottom } else { @high * bottom - top }
}

// Whether `top / bottom` reaches a closed end, or comes within `slack / bottom` of an open one.
pub spec fn Span.is_near(self, side: Side, top: Int, bottom: Int, slack: Int) -> Bool {
  @distance(side, top, bottom) <= if @is_open_at(side) { slack } else { 0 }
}

// The top of the outermost fraction over `bottom` that the span holds.
pub spec fn Span.outermost(self, side: Side, bottom: Int) -> Int {
  step = if @is_open_at(side) { 1 } else { 0 }
  if side is :low { @low * bottom + step } else { @high * bottom - step }
}

pub spec fn Span.is_within(self, outer: Span) -> Bool {
  outer.low_rank() <= @low_rank() and @high_rank() <= outer.high_rank()
}

// Whether `rounded` is this span in whole steps, with each end moved outward by less than a step.
// An end is only closed if the span really holds it.
pub spec fn Span.rounds_out_to(self, rounded: Span, step: Int) -> Bool {
  rounded.low * step <= @low < (rounded.low + 1) * step
    and (rounded.high - 1) * step < @high <= rounded.high * step
    and rounded.is_low_open == (@is_low_open or rounded.low * step != @low)
    and rounded.is_high_open == (@is_high_open or rounded.high * step != @high)
}

pub spec fn point(at: Int) -> Span {
  Span { low: at, is_low_open: false, high: at, is_high_open: false }
}

spec fn from_ends(lower: Span, upper: Span) -> Span {
  Span { ..lower, high: upper.high, is_high_open: upper.is_high_open }
}

pub spec fn Span.overlap(self, other: Span) -> Span {
  from_ends(
    if @low_rank() >= other.low_rank() { self } else { other },
    if @high_rank() <= other.high_rank() { self } else { other },
  )
}

pub spec fn Span.hull(self, other: Span) -> Span {
  from_ends(
    if @low_rank() <= other.low_rank() { self } else { other },
    if @high_rank() >= other.high_rank() { self } else { other },
  )
}

pub spec fn Span.plus(self, other: Span) -> Span {
  Span {
    low: @low + other.low,
    is_low_open: @is_low_open or other.is_low_open,
    high: @high + other.high,
    is_high_open: @is_high_open or other.is_high_open,
  }
}

pub spec fn Span.times(self, factor: Int) -> Span {
  if factor == 0 { return point(0) }
  if factor > 0 {
    return Span { ..self, low: @low * factor, high: @high * factor }
  }

  Span {
    low: @high * factor,
    is_low_open: @is_high_open,
    high: @low * factor,
    is_high_open: @is_low_open,
  }
}

pub spec fn Span.higher(self, other: Span) -> Span {
  from_ends(
    if @low_rank() >= other.low_rank() { self } else { other },
    if @high_rank() >= other.high_rank() { self } else { other },
  )
}

pub spec fn sum(parts: [Span]) -> Span {
  last = parts.last() else return point(0)
  sum(parts[..parts.size - 1]).plus(last)
}

pub spec fn highest(parts: [Span]) -> Span {
  last = parts.last() else return point(0)
  if parts.size == 1 { last } else { highest(parts[..parts.size - 1]).higher(last) }
}

pub spec fn greatest(values: [Int]) -> Int {
  claim every value in values { value <= result }
  claim values.size == 0 or any value in values { value == result }

  last = values.last() else return 0
  if values.size == 1 { last } else { max(greatest(values[..values.size - 1]), last) }
}

pub proof fn outer_holds(inner: Span, outer: Span, top: Int, bottom: Int) {
  require bottom > 0, inner.is_within(outer), inner.holds(top, bottom)
  claim outer.holds(top, bottom)
}

pub proof fn overlap_holds(a: Span, b: Span, top: Int, bottom: Int) {
  require bottom > 0, a.holds(top, bottom), b.holds(top, bottom)
  claim a.overlap(b).holds(top, bottom) and not a.overlap(b).is_empty()
}

pub proof fn times_holds(a: Span, factor: Int, top: Int, bottom: Int) {
  require a.holds(top, bottom)
  claim a.times(factor).holds(top * factor, bottom)
}

pub proof fn times_narrows(inner: Span, outer: Span, factor: Int) {
  require inner.is_within(outer)
  claim inner.times(factor).is_within(outer.times(factor))
}

pub proof fn sum_and_highest_hold(parts: [Span], tops: [Int], bottom: Int) {
  require bottom > 0, parts.size == tops.size
  require every at, part in parts { part.holds(tops[at], bottom) }
  claim sum(parts).holds(tops.sum(), bottom)
  claim highest(parts).holds(greatest(tops), bottom)

  if parts.size > 0 {
    sum_and_highest_hold(parts[..parts.size - 1], tops[..tops.size - 1], bottom)
  }
}

pub proof fn sum_and_highest_narrow(inner: [Span], outer: [Span]) {
  require inner.size == outer.size, every at, part in inner { part.is_within(outer[at]) }
  claim sum(inner).is_within(sum(outer))
  claim highest(inner).is_within(highest(outer))

  if inner.size > 0 {
    sum_and_highest_narrow(inner[..inner.size - 1], outer[..outer.size - 1])
  }
}

pub proof fn outermost_holds(a: Span, side: Side, bottom: Int) {
  require bottom >= 2, not a.is_empty()
  claim a.holds(a.outermost(side, bottom), bottom)
}

pub proof fn times_is_near(a: Span, factor: Int, side: Side, top: Int, bottom: Int, slack: Int) {
  require factor >= 0, a.is_near(side, top, bottom, slack)
  claim a.times(factor).is_near(side, top * factor, bottom, slack * factor)
}

pub proof fn sum_is_near(parts: [Span], side: Side, tops: [Int], bottom: Int, slacks: [Int]) {
  require parts.size == tops.size == slacks.size
  require every at, part in parts {
    slacks[at] >= 0 and part.is_near(side, tops[at], bottom, slacks[at])
  }

  claim sum(parts).is_near(side, tops.sum(), bottom, slacks.sum())

  last = parts.size - 1
  if last >= 0 {
    sum_is_near(parts[..last], side, tops[..last], bottom, slacks[..last])
  }
}

pub proof fn highest_is_near(parts: [Span], side: Side, tops: [Int], bottom: Int, slack: Int) {
  require parts.size == tops.size, 0 <= slack <= bottom
  require every at, part in parts { part.is_near(side, tops[at], bottom, slack) }
  claim highest(parts).is_near(side, greatest(tops), bottom, slack)

  last = parts.size - 1
  if last > 0 {
    highest_is_near(parts[..last], side, tops[..last], bottom, slack)
  }
}

pub proof fn ends_of_sum_and_highest(parts: [Span]) {
  claim sum(parts).width() == parts.sum(part => part.width())
  claim highest(parts).low == greatest(parts.map(part => part.low))
  claim highest(parts).high == greatest(parts.map(part => part.high))

  if parts.size > 0 { ends_of_sum_and_highest(parts[..parts.size - 1]) }
}

pub proof fn rounding_narrows(
  inner: Span,
  inner_rounded: Span,
  outer: Span,
  outer_rounded: Span,
  step: Int,
) {
  require step > 0, inner.is_within(outer)
  require inner.rounds_out_to(inner_rounded, step), outer.rounds_out_to(outer_rounded, step)
  claim inner_rounded.is_within(outer_rounded)
}
