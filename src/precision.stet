// How a school shortened a mark, and so which true marks may lie behind it.
import big { Integer }
import ./number { Number }
import ./range { End, Range }
import ./span { Fraction }

// One place fewer than a Number, so that half a step is still a whole number of billionths.
type EightPlaces = Decimal(8)
pub type Step = EightPlaces where it > 0

pub type Precision =
  | exact
  | rounded(Step)  // To the nearest step. A tie may have gone either way.
  | rounded_half_up(Step)
  | truncated(Step)

// A mark that a school rounded to this step, half up or not.
pub data Rounding { step: Step, mark: Number }

// One report of a mark: the true marks that may lie behind it, and its rounding, if it was rounded.
pub data ReportedMark { marks: Range, rounding: Rounding? }

// Reads words such as "exact" or "rounded to 0.5".
pub fn parse(text: Str) -> Precision? {
  if text == "exact" { return :exact }
  (method, digits) = text.cut_text(" to ")
  step = try Step.of(try EightPlaces.read(try digits))
  match method {
    "rounded" => :rounded(step)
    "rounded half up" => :rounded_half_up(step)
    "truncated" => :truncated(step)
    else => none
  }
}

// Whether a school that works this way may print `mark` for a true mark, both in billionths.
pub spec fn Precision.may_report(self, truth: Fraction, mark: Int) -> Bool {
  miss = truth.top - mark * truth.bottom
  match self {
    :exact => miss == 0
    :rounded(step) => mark % size_of(step) == 0 and 2 * miss.abs() <= size_of(step) * truth.bottom
    :rounded_half_up(step) => rounds_down_to(
      mark,
      Fraction { ..truth, top: truth.top + 5 * step.units * truth.bottom },
      size_of(step),
    )
    :truncated(step) => rounds_down_to(mark, truth, size_of(step))
  }
}

spec fn rounds_down_to(mark: Int, value: Fraction, step: Int) -> Bool {
  step > 0 and mark % step == 0 and mark * value.bottom <= value.top < (mark + step) * value.bottom
}

spec fn size_of(step: Step) -> Int { 10 * step.units }

// Returns none if no school that works this way could print the mark, as with 89.5 rounded to 1.
pub fn Precision.true_marks(self, mark: Number) -> Range? {
  // The range has every mark that could have been reported this way, and no other.
  claim every truth: Fraction {
    if truth.bottom > 0 {
      @may_report(truth, mark.units)
        == (result is some(marks) and marks.span().holds(truth.top, truth.bottom))
    }
  }

  match self {
    :exact => range.point(number.units(mark))
    :rounded(step) => around(mark, step, tenths_below: 5, is_high_open: false)
    :rounded_half_up(step) => around(mark, step, tenths_below: 5, is_high_open: true)
    :truncated(step) => around(mark, step, tenths_below: 0, is_high_open: true)
  }
}

// Returns none unless a school that works this way rounded the mark.
pub fn Precision.rounding(self, mark: Number) -> Rounding? {
  match self {
    :rounded(step) | :rounded_half_up(step) => Rounding { step, mark }
    :exact | :truncated(_) => none
  }
}

// A range that's one step wide, and starts some tenths of a step below the mark.
fn around(mark: Number, step: Step, tenths_below: u8, is_high_open: Bool) -> Range? {
  tenth = i128(step.units)
  if i128(mark.units) % (10 * tenth) != 0 { return none }
  low = mark.units - tenths_below * tenth
  range.between(
    End { at: Integer.from_i128(low) },
    End { at: Integer.from_i128(low + 10 * tenth), is_open: is_high_open },
  )
}
