// What's known about one true mark, and the points that it may earn.
import ./conversion { Truth }
import ./number { Number }
import ./precision { ReportedMark, Rounding }
import ./range { Range }
import ./scale { Misfit, Reporting, Scale }
import ./span { Fraction, Side }

pub type Mark {
  pub readonly scale: Frozen<Scale>,
  marks: Range,
  pub readonly points: Range,
  roundings: List<Rounding>,  // Those of its reports that were rounded.
}
  claim @scale.table.image(@marks.span()) == some(@points.span())

// Why a second report can't be added to a mark. A correction holds the number that it would
// replace.
pub type Conflict = correction(Number) | contradiction

// Reads the mark on a row of the transcripts.
pub fn parse(scale: Frozen<Scale>, written: Str, reporting: Reporting) -> Mark {
  // No true mark that could lie behind the cell is left out, and no other is let in.
  claim every truth: Truth {
    (succeeds and result.allows(truth))
      == (truth.mark.bottom > 0
        and scale.may_write(reporting, truth.mark, written)
        and scale.table.gives(truth.mark, truth.ticks))
  }

  convert(scale, scale.read_mark(written, reporting)) else fail Misfit.off_scale
}

// Returns none if all the marks are off the scale's table.
pub fn convert(scale: Frozen<Scale>, reported: ReportedMark) -> Mark? {
  claim every truth: Truth {
    truth.fits(scale.table, reported.marks) == (result is some(mark) and mark.allows(truth))
  }

  marks = reported.marks
  prove every truth: Truth {
    if truth.fits(scale.table, marks) { scale.table.image(marks.span()) is not none }
  } by {
    conversion.image_holds(scale.table, marks.span(), truth.mark, truth.ticks)
  }

  roundings: List<Rounding> = if reported.rounding is some(first) { [first] } else { [] }
  Mark { scale, marks, points: try scale.table.convert(marks), roundings }
}

// Adds a second report of the same mark. Both are true, so the mark lies where they overlap. Taking
// the new one alone could widen the range: 89.5 to one place reaches past where 89 ends.
pub fn Mark.refined(self, later: ReportedMark) -> Mark {
  claim if succeeds { result.is_as_precise_as(self) }
  claim if @is_corrected_by(later) {
    fails
  } else {
    every truth: Truth {
      (@allows(truth) and later.marks.span().holds(truth.mark.top, truth.mark.bottom))
        == (succeeds and result.allows(truth))
    }
  }

  if @corrected_by(later) is some(earlier) { fail Conflict.correction(earlier) }
  marks = @marks.overlap(later.marks) else fail Conflict.contradiction
  var both = convert(@scale, ReportedMark { ..later, marks }) else fail Conflict.contradiction
  both.roundings.append(@roundings.filter(earlier => earlier != later.rounding))
  both
}

// An earlier report that was rounded to the same step, but is another number. The later one is then
// a correction, and combining the two could leave just the tie between them.
fn Mark.corrected_by(self, later: ReportedMark) -> Number? {
  own = try later.rounding
  @roundings.first_where(earlier => earlier.step == own.step and earlier.mark != own.mark)?.mark
}

// The true marks that are still possible. A rounded mark may reach past the end of its table.
pub fn Mark.possible(self) -> Range {
  claim every mark: Fraction {
    if mark.bottom > 0 { result.span().holds(mark.top, mark.bottom) == @may_be(mark) }
  }

  prove every mark: Fraction {
    if mark.bottom > 0 and @marks.span().holds(mark.top, mark.bottom) and @scale.table.spans(mark) {
      @may_be(mark)
    }
  } by {
    conversion.every_mark_has_a_value(@scale.table, mark)
  }

  @scale.table.on_scale(@marks) else panic("a mark that earns points is on its scale")
}

pub spec fn Mark.allows(self, truth: Truth) -> Bool { truth.fits(@scale.table, @marks) }

spec fn Mark.may_be(self, mark: Fraction) -> Bool {
  any truth: Truth { truth.mark == mark and @allows(truth) }
}

spec fn Mark.is_corrected_by(self, later: ReportedMark) -> Bool {
  later.rounding is some(own)
    and any earlier in @roundings { earlier.step == own.step and earlier.mark != own.mark }
}

pub spec fn Mark.is_exact(self) -> Bool { @marks.span().width() == 0 }

pub spec fn Mark.is_as_precise_as(self, other: Mark) -> Bool {
  @scale.table == other.scale.table and @marks.span().is_within(other.marks.span())
}

pub proof fn points_hold(mark: Mark, truth: Truth) {
  require mark.allows(truth)
  claim mark.points.span().holds(truth.ticks, truth.mark.bottom)

  conversion.image_holds(mark.scale.table, mark.marks.span(), truth.mark, truth.ticks)
}

pub proof fn points_narrow(precise: Mark, rough: Mark) {
  require precise.is_as_precise_as(rough)
  claim precise.points.span().is_within(rough.points.span())

  conversion.image_narrows(rough.scale.table, precise.marks.span(), rough.marks.span())
}

// A true mark that earns the least or the most that this one may, to within `slack() / bottom`.
pub spec fn Mark.extreme(self, side: Side, bottom: Int) -> Truth {
  @scale.table.extreme(@marks.span(), side, bottom)
}

pub spec fn Mark.slack(self) -> Int {
  claim result >= 0

  @scale.table.slack()
}

pub proof fn extreme_is_near(mark: Mark, side: Side, bottom: Int) {
  require bottom >= 2

  spec truth = mark.extreme(side, bottom)
  claim mark.allows(truth) and truth.mark.bottom == bottom
  claim mark.points.span().is_near(side, truth.ticks, bottom, mark.slack())

  conversion.extreme_is_near(mark.scale.table, mark.marks.span(), side, bottom)
}

pub proof fn one_mark_earns_one_value(mark: Mark, one: Truth, other: Truth) {
  require mark.allows(one), mark.allows(other), one.mark == other.mark
  claim one.ticks == other.ticks

  conversion.no_mark_has_two_values(mark.scale.table, one.mark, one.ticks, other.ticks)
}

pub proof fn exact_mark_earns_exact_points(mark: Mark) {
  require mark.is_exact()
  claim mark.points.span().width() == 0

  bottom = 2 * mark.slack() + 2
  extreme_is_near(mark, :low, bottom)
  extreme_is_near(mark, :high, bottom)
  one_mark_earns_one_value(mark, mark.extreme(:low, bottom), mark.extreme(:high, bottom))
}
