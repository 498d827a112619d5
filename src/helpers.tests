import big { Integer }
import ./number
import ./range { End, Range }

// Reads a range as mathematicians write it, such as "[80, 90)". It counts in billionths.
pub fn range_of(text: Str) -> Range {
  (low, some(high)) = text[1..text.size - 1].cut(',') else panic("a range has two ends")
  range.between(end_of(low, text.starts_with("(")), end_of(high, text.ends_with(")")))
    else panic("the range isn't empty")
}

fn end_of(digits: Str, is_open: Bool) -> End {
  at = number.Billionths.read(digits.trim()) else panic("an end is a number")
  End { at: Integer.from_int(at.units), is_open }
}
