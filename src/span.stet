// The mathematics of ranges, for claims. Nothing here is built into the program.

// A true mark can have any number of digits, so it's a fraction, `top / bottom`.
pub spec data Fraction { top: Int, bottom: Int }

// The numbers from `low` to `high`. An open end is itself left out.
pub spec data Span { low: Int, is_low_open: Bool, high: Int, is_high_open: Bool }

// Ranks put ends in order. An open end lies just inside its number.
pub spec fn Span.low_rank(self) -> Int {
  2 * @low + if @is_low_open { 1 } else { 0 }
}

pub spec fn Span.high_rank(self) -> Int {
  2 * @high - if @is_high_open { 1 } else { 0 }
}

pub spec fn Span.is_empty(self) -> Bool { @low_rank() > @high_rank() }

pub spec fn Span.width(self) -> Int { @high - @low }

pub spec fn Span.holds(self, top: Int, bottom: Int) -> Bool {
  (if @is_low_open { @low * bottom < top } else { @low * bottom <= top })
    and (if @is_high_open { top < @high * bottom } else { top <= @high * bottom })
}

pub spec fn Span.is_within(self, outer: Span) -> Bool {
  outer.low_rank() <= @low_rank() and @high_rank() <= outer.high_rank()
}

pub spec fn point(at: Int) -> Span {
  Span { low: at, is_low_open: false, high: at, is_high_open: false }
}

spec fn from_ends(lower: Span, upper: Span) -> Span {
  Span { ..lower, high: upper.high, is_high_open: upper.is_high_open }
}

pub spec fn Span.overlap(self, other: Span) -> Span {
  from_ends(
    if @low_rank() >= other.low_rank() { self } else { other },
    if @high_rank() <= other.high_rank() { self } else { other },
  )
}

pub spec fn Span.hull(self, other: Span) -> Span {
  from_ends(
    if @low_rank() <= other.low_rank() { self } else { other },
    if @high_rank() >= other.high_rank() { self } else { other },
  )
}

pub spec fn Span.plus(self, other: Span) -> Span {
  Span {
    low: @low + other.low,
    is_low_open: @is_low_open or other.is_low_open,
    high: @high + other.high,
    is_high_open: @is_high_open or other.is_high_open,
  }
}

pub spec fn Span.times(self, factor: Int) -> Span {
  if factor == 0 { return point(0) }
  if factor > 0 {
    return Span { ..self, low: @low * factor, high: @high * factor }
  }

  Span {
    low: @high * factor,
    is_low_open: @is_high_open,
    high: @low * factor,
    is_high_open: @is_low_open,
  }
}

pub proof fn outer_holds(inner: Span, outer: Span, top: Int, bottom: Int) {
  require bottom > 0, inner.is_within(outer), inner.holds(top, bottom)
  claim outer.holds(top, bottom)
}

pub proof fn overlap_holds(a: Span, b: Span, top: Int, bottom: Int) {
  require bottom > 0, a.holds(top, bottom), b.holds(top, bottom)
  claim a.overlap(b).holds(top, bottom) and not a.overlap(b).is_empty()
}

pub proof fn times_holds(a: Span, factor: Int, top: Int, bottom: Int) {
  require a.holds(top, bottom)
  claim a.times(factor).holds(top * factor, bottom)
}

pub proof fn times_narrows(inner: Span, outer: Span, factor: Int) {
  require inner.is_within(outer)
  claim inner.times(factor).is_within(outer.times(factor))
}
