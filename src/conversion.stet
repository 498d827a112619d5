// Conversion tables, which turn a school's marks into the university's points.
//
// A sloping row can give points such as 2 1/3, and rounding those could move an applicant across a
// cutoff. So points are counted in ticks, which are small enough that every row's slope is a whole
// number of them.
part proofs/conversion

import big { Integer }
import ./number { Number }
import ./range { Range }
import ./span { Fraction, Side, Span }

// Points run in a straight line from the row's lowest mark to its highest, up, down or level.
pub data Row { marks: Range, points_at_low: Number, points_at_high: Number }

// A row as a line: a mark earns `mark * slope + offset` ticks.
type Line { marks: Range, slope: Integer, offset: Integer }

pub type Table { lines: List<Line> }
  claim are_joined(@lines)

// Each holds the mark at which the table goes wrong, in billionths.
pub type Flaw = gap_after(Integer) | overlap_at(Integer) | two_values_at(Integer)

// The fewest ticks in a billionth of a point that suit all these rows. Tables whose points will be
// added together have to share it.
pub fn ticks_per_unit(rows: [Row]) -> Integer {
  var ticks = Integer.from_int(1)
  for row in rows {
    run = row.marks.width()
    if run.is_zero() { continue }
    common = run.magnitude.gcd(row.rise().mul(ticks).magnitude).to_integer()
    ticks = ticks.mul(run.div_rounded(common, :floor) else panic("a divisor of the run isn't 0"))
  }

  ticks
}

fn Row.rise(self) -> Integer {
  number.units(@points_at_high).sub(number.units(@points_at_low))
}

fn Row.line(self, ticks: Integer) -> Line {
  claim if succeeds { result.follows(self, ticks) }

  rise = @rise().mul(ticks)
  slope = match rise.div_rem_floor(@marks.width()) {
    some(division) if division.remainder.is_zero() => division.quotient
    some(_) => panic("the ticks suit every row")
    none if rise.is_zero() => rise
    none => fail Flaw.two_values_at(@marks.low.at)
  }

  offset = number.units(@points_at_low).mul(ticks).sub(@marks.low.at.mul(slope))
  Line { marks: @marks, slope, offset }
}

// The rows may come in any order, but have to meet exactly, so that each mark from the lowest to
// the highest has one value.
pub fn Table.new(take rows: List<Row>, ticks: Integer) -> Table {
  claim if succeeds {
    every row in old rows {
      any line in result.lines { line.follows(row, ticks) }
    }
  }

  claim if succeeds {
    every line in result.lines {
      any row in old rows { line.follows(row, ticks) }
    }
  }

  rows.sort_with((a, b) => a.marks.starts_before(b.marks))
  for at in 1..rows.size {
    invariant every done in 1..at { rows[done - 1].marks.span().meets(rows[done].marks.span()) }

    before = rows[at - 1].marks
    after = rows[at].marks
    if before.overlap(after) is not none { fail Flaw.overlap_at(after.low.at) }
    if before.high.at != after.low.at or (before.high.is_open and after.low.is_open) {
      fail Flaw.gap_after(before.high.at)
    }
  }

  Table { lines: rows.map(row => row.line(ticks)) }
}

// Whether all these marks are on the scale.
pub fn Table.covers(self, marks: Range) -> Bool {
  claim every mark: Fraction {
    if result and mark.bottom > 0 and marks.span().holds(mark.top, mark.bottom) { @spans(mark) }
  }

  @lines.any(line => not marks.starts_before(line.marks))
    and @lines.any(line => not marks.ends_after(line.marks))
}

// Those of these marks that are on the scale, if any are.
pub fn Table.on_scale(self, marks: Range) -> Range? {
  claim every mark: Fraction {
    if mark.bottom > 0 {
      (marks.span().holds(mark.top, mark.bottom) and @spans(mark))
        == (result is some(kept) and kept.span().holds(mark.top, mark.bottom))
    }
  }

  lowest = try @lines.first()
  highest = try @lines.last()
  whole = lowest.marks.hull(highest.marks)
  proof lines_are_in_order(@lines)
  prove every line in @lines { line.marks.span().is_within(whole.span()) }
  prove every mark: Fraction {
    if mark.bottom > 0 { @spans(mark) == whole.span().holds(mark.top, mark.bottom) }
  }

  marks.overlap(whole)
}

// The smallest range that holds the ticks for all these marks, or none if they're all off the
// scale. The table may jump or fall, so converting the two ends wouldn't do.
pub fn Table.convert(self, marks: Range) -> Range? {
  claim (result is none) == (@image(marks.span()) is none)
  claim if result is some(points) { @image(marks.span()) == some(points.span()) }

  touched = @lines_touching(marks)
  var found: Range? = none
  for at, line in touched {
    invariant (found is none) == (image_of(touched[..at], marks.span()) is none)
    invariant if found is some(points) {
      image_of(touched[..at], marks.span()) == some(points.span())
    }

    shared = marks.overlap(line.marks) else panic("the line has some of the marks")
    points = shared.times(line.slope).plus(range.point(line.offset))
    found = if found is some(earlier) { earlier.hull(points) } else { points }
  }

  found
}

// A table may have thousands of lines, so this searches by halves.
fn Table.lines_touching(self, marks: Range) -> [Line] {
  claim image_of(result, marks.span()) == @image(marks.span())

  start = @lines.partition_point(line => line.marks.is_below(marks))
  end = @lines.partition_point(line => not marks.is_below(line.marks))
  proof lines_are_in_order(@lines)
  proof other_lines_add_nothing(@lines, marks.span(), start, end)
  @lines[start..end]
}

// A mark as it really was, and the `ticks / mark.bottom` ticks that it really earns.
pub spec data Truth { mark: Fraction, ticks: Int }

pub spec fn Truth.fits(self, table: Table, marks: Range) -> Bool {
  @mark.bottom > 0 and marks.span().holds(@mark.top, @mark.bottom) and table.gives(@mark, @ticks)
}

// Whether the table gives a mark `ticks / mark.bottom` ticks.
pub spec fn Table.gives(self, mark: Fraction, ticks: Int) -> Bool {
  any line in @lines { line.gives(mark, ticks) }
}

// Whether a mark lies between the table's lowest and highest. That doesn't say which row it's in.
pub spec fn Table.spans(self, mark: Fraction) -> Bool {
  (any line in @lines { line.marks.span().starts_by(mark.top, mark.bottom) })
    and any line in @lines { line.marks.span().lasts_until(mark.top, mark.bottom) }
}

spec fn are_joined(lines: [Line]) -> Bool {
  every at in 1..lines.size { lines[at - 1].marks.span().meets(lines[at].marks.span()) }
}

spec fn Line.gives(self, mark: Fraction, ticks: Int) -> Bool {
  @marks.span().holds(mark.top, mark.bottom)
    and ticks == mark.top * @slope.value() + @offset.value() * mark.bottom
}

// The line passes exactly through the points that staff gave for both ends of the row.
spec fn Line.follows(self, row: Row, ticks: Integer) -> Bool {
  @marks == row.marks
    and @ticks_at(@marks.span().low) == row.points_at_low.units * ticks.value()
    and @ticks_at(@marks.span().high) == row.points_at_high.units * ticks.value()
}

spec fn Line.ticks_at(self, mark: Int) -> Int { mark * @slope.value() + @offset.value() }

pub spec fn Table.image(self, marks: Span) -> Span? { image_of(@lines, marks) }

spec fn image_of(lines: [Line], marks: Span) -> Span? {
  line = lines.last() else return none
  earlier = image_of(lines[..lines.size - 1], marks)
  if marks.overlap(line.marks.span()).is_empty() { return earlier }
  if earlier is some(found) { found.hull(line.image(marks)) } else { line.image(marks) }
}

spec fn Line.image(self, marks: Span) -> Span {
  marks.overlap(@marks.span()).times(@slope.value()).plus(span.point(@offset.value()))
}
