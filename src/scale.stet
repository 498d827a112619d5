// A school's scale: how it reports marks, and the table that converts them.
import ./conversion { Table }
import ./number
import ./precision { Precision, ReportedMark }
import ./range { Range }
import ./span { Fraction }

pub type Reporting = number(Precision) | band

pub data Scale {
  table: Table,
  reporting: Reporting,
  bands: Map<Text, Range>,
  ungraded: List<Text>,  // The labels, such as P and W, of marks that are left out.
}

// Each message finishes a sentence that starts with the mark.
pub table Misfit | message: Str {
  not_a_number   | "isn't a number of 0 or more, with at most 9 decimal places"
  off_step       | "isn't a multiple of the step that it's reported to"
  unknown_band   | "isn't one of its scale's bands"
  off_scale      | "is outside its scale's table"
}

pub const reporting_forms =
  `"exact", "band", "rounded to STEP", "rounded half up to STEP" or "truncated to STEP"`

pub fn parse_reporting(words: Str) -> Reporting? {
  if words == "band" { :band } else { :number(try precision.parse(words)) }
}

// The digits that are written don't say how precise a mark is, since a spreadsheet may have turned
// 89 into 89.00. Only `kept` does.
pub fn read_number(written: Str, kept: Precision) -> ReportedMark {
  claim every truth: Fraction {
    if truth.bottom > 0 {
      may_write(kept, truth, written)
        == (succeeds and result.marks.span().holds(truth.top, truth.bottom))
    }
  }

  value = number.parse(written) else fail Misfit.not_a_number
  marks = kept.true_marks(value) else fail Misfit.off_step
  ReportedMark { marks, rounding: kept.rounding(value) }
}

pub fn Scale.read_mark(self, written: Str, reporting: Reporting) -> ReportedMark {
  match reporting {
    :number(kept) => read_number(written, kept)
    :band => {
      marks = @bands.get(written) else fail Misfit.unknown_band
      ReportedMark { marks, rounding: none }
    }
  }
}

// Whether a school on this scale may write this for a true mark.
pub spec fn Scale.may_write(self, reporting: Reporting, truth: Fraction, written: Str) -> Bool {
  match reporting {
    :band => @bands.get(written) is some(marks) and marks.span().holds(truth.top, truth.bottom)
    :number(kept) => may_write(kept, truth, written)
  }
}

spec fn may_write(kept: Precision, truth: Fraction, written: Str) -> Bool {
  number.parse(written) is some(reported) and kept.may_report(truth, reported.units)
}
