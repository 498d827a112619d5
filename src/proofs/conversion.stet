part of conversion

// Whatever the table gives a mark in the range is in the converted range.
pub proof fn image_holds(table: Table, marks: Span, mark: Fraction, ticks: Int) {
  require mark.bottom > 0, marks.holds(mark.top, mark.bottom), table.gives(mark, ticks)
  claim table.image(marks) is some(points) and points.holds(ticks, mark.bottom)

  lines_hold(table.lines, marks, mark, ticks)
}

proof fn lines_hold(lines: [Line], marks: Span, mark: Fraction, ticks: Int) {
  require mark.bottom > 0, marks.holds(mark.top, mark.bottom)
  require any line in lines { line.gives(mark, ticks) }
  claim image_of(lines, marks) is some(points) and points.holds(ticks, mark.bottom)

  line = lines[lines.size - 1]
  earlier = lines[..lines.size - 1]
  if line.gives(mark, ticks) {
    span.overlap_holds(marks, line.marks.span(), mark.top, mark.bottom)
    span.times_holds(marks.overlap(line.marks.span()), line.slope.value(), mark.top, mark.bottom)
    prove line.image(marks).holds(ticks, mark.bottom)
    if image_of(lines, marks) is some(whole) {
      span.outer_holds(line.image(marks), whole, ticks, mark.bottom)
    }
  } else {
    lines_hold(earlier, marks, mark, ticks)
  }
}

// Fewer marks never convert to more points.
pub proof fn image_narrows(table: Table, inner: Span, outer: Span) {
  require inner.is_within(outer)
  claim if table.image(inner) is some(narrow) {
    table.image(outer) is some(wide) and narrow.is_within(wide)
  }

  lines_narrow(table.lines, inner, outer)
}

proof fn lines_narrow(lines: [Line], inner: Span, outer: Span) {
  require inner.is_within(outer)
  claim if image_of(lines, inner) is some(narrow) {
    image_of(lines, outer) is some(wide) and narrow.is_within(wide)
  }

  if lines.last() is some(line) {
    lines_narrow(lines[..lines.size - 1], inner, outer)
    marks = line.marks.span()
    span.times_narrows(inner.overlap(marks), outer.overlap(marks), line.slope.value())
    prove line.image(inner).is_within(line.image(outer))
  }
}
