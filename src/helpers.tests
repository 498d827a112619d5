import big { Integer }
import ./range { End, Range }

// Reads a range of whole numbers as mathematicians write it, such as "[80, 90)".
pub fn range_of(text: Str) -> Range {
  (low, some(high)) = text[1..text.size - 1].cut(',') else panic("a range has two ends")
  range.between(end_of(low, text.starts_with("(")), end_of(high, text.ends_with(")")))
    else panic("the range isn't empty")
}

fn end_of(digits: Str, is_open: Bool) -> End {
  End { at: Integer.parse_decimal(digits.trim()) else panic("an end is a number"), is_open }
}
