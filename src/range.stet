// Exact arithmetic on ranges. Whether an end belongs to a range matters: a truncated 89 comes as
// close to 90 as you like, but never earns what 90 does.
import big { Integer }
import ./span { Span }

// An open end is itself left out of its range.
pub data End { at: Integer, is_open: Bool = false }

// All the numbers between two ends, fractions included. It's never empty.
pub type Range { pub readonly low: End, pub readonly high: End }
  claim not span_of(@low, @high).is_empty()

pub spec fn span_of(low: End, high: End) -> Span {
  Span {
    low: low.at.value(),
    is_low_open: low.is_open,
    high: high.at.value(),
    is_high_open: high.is_open,
  }
}

pub spec fn Range.span(self) -> Span { span_of(@low, @high) }

// Returns none if no number lies between the ends.
pub fn between(take low: End, take high: End) -> Range? {
  claim (result is none) == span_of(old low, old high).is_empty()
  claim if result is some(range) { range.span() == span_of(old low, old high) }

  order = low.at.compare(high.at)
  if order > 0 or (order == 0 and (low.is_open or high.is_open)) { return none }
  Range { low, high }
}

pub fn point(at: Integer) -> Range {
  claim result.span() == span.point(at.value())

  Range { low: End { at }, high: End { at } }
}

pub fn Range.width(self) -> Integer {
  claim result.value() == @span().width()

  @high.at.sub(@low.at)
}

pub fn Range.starts_before(self, other: Range) -> Bool {
  claim result == (@span().low_rank() < other.span().low_rank())

  order = @low.at.compare(other.low.at)
  order < 0 or (order == 0 and not @low.is_open and other.low.is_open)
}

pub fn Range.ends_after(self, other: Range) -> Bool {
  claim result == (@span().high_rank() > other.span().high_rank())

  order = @high.at.compare(other.high.at)
  order > 0 or (order == 0 and not @high.is_open and other.high.is_open)
}

// Whether every number in this range is less than every number in the other.
pub fn Range.is_below(self, other: Range) -> Bool {
  claim result == (@span().high_rank() < other.span().low_rank())

  order = @high.at.compare(other.low.at)
  order < 0 or (order == 0 and (@high.is_open or other.low.is_open))
}

// The numbers that are in both ranges, if there are any.
pub fn Range.overlap(self, other: Range) -> Range? {
  claim (result is none) == @span().overlap(other.span()).is_empty()
  claim if result is some(shared) { shared.span() == @span().overlap(other.span()) }

  between(
    if @starts_before(other) { other.low } else { @low },
    if @ends_after(other) { other.high } else { @high },
  )
}

// The smallest range that holds both.
pub fn Range.hull(self, other: Range) -> Range {
  claim result.span() == @span().hull(other.span())

  Range {
    low: if other.starts_before(self) { other.low } else { @low },
    high: if other.ends_after(self) { other.high } else { @high },
  }
}

// What a number from this range and one from the other can add up to.
pub fn Range.plus(self, other: Range) -> Range {
  claim result.span() == @span().plus(other.span())

  Range { low: @low.plus(other.low), high: @high.plus(other.high) }
}

pub fn Range.times(self, factor: Integer) -> Range {
  claim result.span() == @span().times(factor.value())

  if factor.is_zero() { return point(factor) }
  low = @low.times(factor)
  high = @high.times(factor)
  if factor.sign() > 0 { Range { low, high } } else { Range { low: high, high: low } }
}

// Rounds both ends outward, so that nothing is lost. An end that had to move is open.
pub fn Range.divided_by(self, divisor: Integer) -> Range {
  require divisor.sign() > 0
  claim @span().is_within(result.span().times(divisor.value()))
  claim @span().rounds_out_to(result.span(), divisor.value())

  low = @low.at.div_rem_floor(divisor) else panic("the divisor isn't 0")
  high = @high.at.div_rem_floor(divisor) else panic("the divisor isn't 0")
  is_high_rounded = not high.remainder.is_zero()
  Range {
    low: End { at: low.quotient, is_open: @low.is_open or not low.remainder.is_zero() },
    high: End {
      at: if is_high_rounded { high.quotient.add_int(1) } else { high.quotient },
      is_open: @high.is_open or is_high_rounded,
    },
  }
}

// What the higher of a number from this range and one from the other can be.
fn Range.higher(self, other: Range) -> Range {
  claim result.span() == @span().higher(other.span())

  Range {
    low: if @starts_before(other) { copy other.low } else { copy @low },
    high: if other.ends_after(self) { copy other.high } else { copy @high },
  }
}

pub fn sum(parts: [Range]) -> Range {
  claim result.span() == span.sum(spans_of(parts))

  var total = point(Integer.from_int(0))
  for part in parts { total = total.plus(part) }

  total
}

pub fn highest(parts: [Range]) -> Range {
  require parts.size > 0
  claim result.span() == span.highest(spans_of(parts))

  var best = parts[0]
  for at in 1..parts.size { best = best.higher(parts[at]) }

  best
}

pub spec fn spans_of(ranges: [Range]) -> [Span] { ranges.map(range => range.span()) }

fn End.plus(self, other: End) -> End {
  End { at: @at.add(other.at), is_open: @is_open or other.is_open }
}

fn End.times(self, factor: Integer) -> End { End { at: @at.mul(factor), is_open: @is_open } }
