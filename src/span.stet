// The mathematics of ranges, for claims. Nothing here is built into the program.

// A true mark can have any number of digits, so it's a fraction, `top / bottom`.
pub spec data Fraction { top: Int, bottom: Int }

// The numbers from `low` to `high`. An open end is itself left out.
pub spec data Span { low: Int, is_low_open: Bool, high: Int, is_high_open: Bool }

// Ranks put ends in order. An open end lies just inside its number.
pub spec fn Span.low_rank(self) -> Int {
  2 * @low + if @is_low_open { 1 } else { 0 }
}

pub spec fn Span.high_rank(self) -> Int {
  2 * @high - if @is_high_open { 1 } else { 0 }
}

pub spec fn Span.is_empty(self) -> Bool { @low_rank() > @high_rank() }

pub spec fn Span.width(self) -> Int { @high - @low }

pub spec fn Span.holds(self, top: Int, bottom: Int) -> Bool {
  @starts_by(top, bottom) and @lasts_until(top, bottom)
}

pub spec fn Span.starts_by(self, top: Int, bottom: Int) -> Bool {
  if @is_low_open { @low * bottom < top } else { @low * bottom <= top }
}

pub spec fn Span.lasts_until(self, top: Int, bottom: Int) -> Bool {
  if @is_high_open { top < @high * bottom } else { top <= @high * bottom }
}

// Whether `next` starts just where this ends, with no number in both and none between them.
pub spec fn Span.meets(self, next: Span) -> Bool {
  @high == next.low and @is_high_open != next.is_low_open
}

pub spec fn Span.is_within(self, outer: Span) -> Bool {
  outer.low_rank() <= @low_rank() and @high_rank() <= outer.high_rank()
}

pub spec fn point(at: Int) -> Span {
  Span { low: at, is_low_open: false, high: at, is_high_open: false }
}

spec fn from_ends(lower: Span, upper: Span) -> Span {
  Span { ..lower, high: upper.high, is_high_open: upper.is_high_open }
}

pub spec fn Span.overlap(self, other: Span) -> Span {
  from_ends(
    if @low_rank() >= other.low_rank() { self } else { other },
    if @high_rank() <= other.high_rank() { self } else { other },
  )
}

pub spec fn Span.hull(self, other: Span) -> Span {
  from_ends(
    if @low_rank() <= other.low_rank() { self } else { other },
    if @high_rank() >= other.high_rank() { self } else { other },
  )
}

pub spec fn Span.plus(self, other: Span) -> Span {
  Span {
    low: @low + other.low,
    is_low_open: @is_low_open or other.is_low_open,
    high: @high + other.high,
    is_high_open: @is_high_open or other.is_high_open,
  }
}

pub spec fn Span.times(self, factor: Int) -> Span {
  if factor == 0 { return point(0) }
  if factor > 0 {
    return Span { ..self, low: @low * factor, high: @high * factor }
  }

  Span {
    low: @high * factor,
    is_low_open: @is_high_open,
    high: @low * factor,
    is_high_open: @is_low_open,
  }
}

pub spec fn Span.higher(self, other: Span) -> Span {
  from_ends(
    if @low_rank() >= other.low_rank() { self } else { other },
    if @high_rank() >= other.high_rank() { self } else { other },
  )
}

pub spec fn sum(parts: [Span]) -> Span {
  last = parts.last() else return point(0)
  sum(parts[..parts.size - 1]).plus(last)
}

pub spec fn highest(parts: [Span]) -> Span {
  last = parts.last() else return point(0)
  if parts.size == 1 { last } else { highest(parts[..parts.size - 1]).higher(last) }
}

pub spec fn greatest(values: [Int]) -> Int {
  claim every value in values { value <= result }
  claim values.size == 0 or any value in values { value == result }

  last = values.last() else return 0
  if values.size == 1 { last } else { max(greatest(values[..values.size - 1]), last) }
}

pub proof fn outer_holds(inner: Span, outer: Span, top: Int, bottom: Int) {
  require bottom > 0, inner.is_within(outer), inner.holds(top, bottom)
  claim outer.holds(top, bottom)
}

pub proof fn overlap_holds(a: Span, b: Span, top: Int, bottom: Int) {
  require bottom > 0, a.holds(top, bottom), b.holds(top, bottom)
  claim a.overlap(b).holds(top, bottom) and not a.overlap(b).is_empty()
}

pub proof fn times_holds(a: Span, factor: Int, top: Int, bottom: Int) {
  require a.holds(top, bottom)
  claim a.times(factor).holds(top * factor, bottom)
}

pub proof fn times_narrows(inner: Span, outer: Span, factor: Int) {
  require inner.is_within(outer)
  claim inner.times(factor).is_within(outer.times(factor))
}

pub proof fn sum_and_highest_hold(parts: [Span], tops: [Int], bottom: Int) {
  require bottom > 0, parts.size == tops.size
  require every at, part in parts { part.holds(tops[at], bottom) }
  claim sum(parts).holds(tops.sum(), bottom)
  claim highest(parts).holds(greatest(tops), bottom)

  if parts.size > 0 {
    sum_and_highest_hold(parts[..parts.size - 1], tops[..tops.size - 1], bottom)
  }
}

pub proof fn sum_and_highest_narrow(inner: [Span], outer: [Span]) {
  require inner.size == outer.size, every at, part in inner { part.is_within(outer[at]) }
  claim sum(inner).is_within(sum(outer))
  claim highest(inner).is_within(highest(outer))

  if inner.size > 0 {
    sum_and_highest_narrow(inner[..inner.size - 1], outer[..outer.size - 1])
  }
}
