part of conversion

// Whatever the table gives a mark in the range is in the converted range.
pub proof fn image_holds(table: Table, marks: Span, mark: Fraction, ticks: Int) {
  require mark.bottom > 0, marks.holds(mark.top, mark.bottom), table.gives(mark, ticks)
  claim table.image(marks) is some(points) and points.holds(ticks, mark.bottom)

  lines_hold(table.lines, marks, mark, ticks)
}

proof fn lines_hold(lines: [Line], marks: Span, mark: Fraction, ticks: Int) {
  require mark.bottom > 0, marks.holds(mark.top, mark.bottom)
  require any line in lines { line.gives(mark, ticks) }
  claim image_of(lines, marks) is some(points) and points.holds(ticks, mark.bottom)

  line = lines[lines.size - 1]
  earlier = lines[..lines.size - 1]
  if line.gives(mark, ticks) {
    span.overlap_holds(marks, line.marks.span(), mark.top, mark.bottom)
    span.times_holds(marks.overlap(line.marks.span()), line.slope.value(), mark.top, mark.bottom)
    prove line.image(marks).holds(ticks, mark.bottom)
    if image_of(lines, marks) is some(whole) {
      span.outer_holds(line.image(marks), whole, ticks, mark.bottom)
    }
  } else {
    lines_hold(earlier, marks, mark, ticks)
  }
}

// Fewer marks never convert to more points.
pub proof fn image_narrows(table: Table, inner: Span, outer: Span) {
  require inner.is_within(outer)
  claim if table.image(inner) is some(narrow) {
    table.image(outer) is some(wide) and narrow.is_within(wide)
  }

  lines_narrow(table.lines, inner, outer)
}

proof fn lines_narrow(lines: [Line], inner: Span, outer: Span) {
  require inner.is_within(outer)
  claim if image_of(lines, inner) is some(narrow) {
    image_of(lines, outer) is some(wide) and narrow.is_within(wide)
  }

  if lines.last() is some(line) {
    lines_narrow(lines[..lines.size - 1], inner, outer)
    marks = line.marks.span()
    span.times_narrows(inner.overlap(marks), outer.overlap(marks), line.slope.value())
    prove line.image(inner).is_within(line.image(outer))
  }
}

proof fn other_lines_add_nothing(lines: [Line], marks: Span, start: Int, end: Int) {
  require 0 <= start <= end <= lines.size
  require every at, line in lines {
    start <= at < end or marks.overlap(line.marks.span()).is_empty()
  }

  claim image_of(lines[start..end], marks) == image_of(lines, marks)

  last = lines.size - 1
  if last >= 0 {
    other_lines_add_nothing(lines[..last], marks, min(start, last), min(end, last))
  }
}

// No mark falls in a gap, where it would count as impossible and could rule someone out.
pub proof fn every_mark_has_a_value(table: Table, mark: Fraction) {
  require mark.bottom > 0, table.spans(mark)
  claim table.gives(mark, ticks_for(table.lines, mark))

  lines_are_in_order(table.lines)
  prove table.lines[0].marks.span().starts_by(mark.top, mark.bottom)
  prove table.lines[table.lines.size - 1].marks.span().lasts_until(mark.top, mark.bottom)
  some_line_gives(table.lines, mark)
}

pub proof fn no_mark_has_two_values(table: Table, mark: Fraction, ticks: Int, other_ticks: Int) {
  require mark.bottom > 0, table.gives(mark, ticks), table.gives(mark, other_ticks)
  claim ticks == other_ticks

  lines_are_in_order(table.lines)
}

// What the last line that starts by this mark gives it.
spec fn ticks_for(lines: [Line], mark: Fraction) -> Int {
  line = lines.last() else return 0
  if line.marks.span().starts_by(mark.top, mark.bottom) {
    mark.top * line.slope.value() + line.offset.value() * mark.bottom
  } else {
    ticks_for(lines[..lines.size - 1], mark)
  }
}

proof fn some_line_gives(lines: [Line], mark: Fraction) {
  require are_joined(lines), lines.size > 0
  require lines[0].marks.span().starts_by(mark.top, mark.bottom)
  require lines[lines.size - 1].marks.span().lasts_until(mark.top, mark.bottom)
  claim any line in lines { line.gives(mark, ticks_for(lines, mark)) }

  if not lines[lines.size - 1].marks.span().starts_by(mark.top, mark.bottom) {
    some_line_gives(lines[..lines.size - 1], mark)
  }
}

proof fn lines_are_in_order(lines: [Line]) {
  require are_joined(lines), every line in lines { not line.marks.span().is_empty() }
  claim every later in 0..lines.size {
    every at in 0..later {
      lines[at].marks.span().high_rank() < lines[later].marks.span().low_rank()
    }
  }

  if lines.size > 0 { lines_are_in_order(lines[..lines.size - 1]) }
}

// A mark over `bottom` that earns the least or the most of all these marks.
pub spec fn Table.extreme(self, marks: Span, side: Side, bottom: Int) -> Truth {
  extreme_of(@lines, marks, side, bottom)
}

// The most ticks that an extreme loses by staying one step inside an open end.
pub spec fn Table.slack(self) -> Int {
  claim result >= 0

  slack_of(@lines)
}

pub proof fn extreme_is_near(table: Table, marks: Span, side: Side, bottom: Int) {
  require bottom >= 2, table.image(marks) is not none

  spec truth = table.extreme(marks, side, bottom)
  claim truth.mark.bottom == bottom
    and marks.holds(truth.mark.top, bottom)
    and table.gives(truth.mark, truth.ticks)
  claim table.image(marks) is some(points)
    and points.is_near(side, truth.ticks, bottom, table.slack())

  lines_are_near(table.lines, marks, side, bottom, table.slack())
}

spec fn slack_of(lines: [Line]) -> Int {
  span.greatest(lines.map(line => line.slope.value().abs()))
}

spec fn extreme_of(lines: [Line], marks: Span, side: Side, bottom: Int) -> Truth {
  line = lines.last() else return Truth { mark: Fraction { top: 0, bottom }, ticks: 0 }
  earlier = lines[..lines.size - 1]
  if sets_end(lines, marks, side) {
    line.extreme(marks, side, bottom)
  } else {
    extreme_of(earlier, marks, side, bottom)
  }
}

// Whether the last line gives the converted range its end.
spec fn sets_end(lines: [Line], marks: Span, side: Side) -> Bool {
  line = lines.last() else return false
  if marks.overlap(line.marks.span()).is_empty() { return false }
  found = image_of(lines[..lines.size - 1], marks) else return true
  own = line.image(marks)
  if side is :low { own.low_rank() < found.low_rank() } else { own.high_rank() > found.high_rank() }
}

spec fn Line.extreme(self, marks: Span, side: Side, bottom: Int) -> Truth {
  end: Side = if (side is :low) == (@slope.value() >= 0) { :low } else { :high }
  top = marks.overlap(@marks.span()).outermost(end, bottom)
  Truth { mark: Fraction { top, bottom }, ticks: top * @slope.value() + @offset.value() * bottom }
}

proof fn line_is_near(line: Line, marks: Span, side: Side, bottom: Int) {
  require bottom >= 2, not marks.overlap(line.marks.span()).is_empty()

  spec truth = line.extreme(marks, side, bottom)
  claim marks.holds(truth.mark.top, bottom) and line.gives(truth.mark, truth.ticks)
  claim line.image(marks).is_near(side, truth.ticks, bottom, line.slope.value().abs())

  shared = marks.overlap(line.marks.span())

  // A rising line takes its least from the low end.
  span.outermost_holds(shared, :low, bottom)

  // A falling line takes it from the high end.
  span.outermost_holds(shared, :high, bottom)
}

proof fn lines_are_near(lines: [Line], marks: Span, side: Side, bottom: Int, slack: Int) {
  require bottom >= 2, image_of(lines, marks) is not none
  require every line in lines { line.slope.value().abs() <= slack }

  spec truth = extreme_of(lines, marks, side, bottom)
  claim truth.mark.bottom == bottom and marks.holds(truth.mark.top, bottom)
  claim any line in lines { line.gives(truth.mark, truth.ticks) }
  claim image_of(lines, marks) is some(points) and points.is_near(side, truth.ticks, bottom, slack)

  if sets_end(lines, marks, side) {
    line_is_near(lines[lines.size - 1], marks, side, bottom)
  } else {
    lines_are_near(lines[..lines.size - 1], marks, side, bottom, slack)
  }
}
