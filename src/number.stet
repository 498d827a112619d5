// The numbers that staff write: marks, credits, points and cutoffs.
import big { Integer }

pub type Billionths = Decimal(9)
pub type Number = Billionths where it >= 0, "can't be negative"

// Ranges count in whole billionths.
pub fn units(number: Number) -> Integer {
  claim result.value() == number.units

  Integer.from_int(number.units)
}

pub fn sum(numbers: [Number]) -> Integer {
  claim result.value() == numbers.sum(number => number.units)

  var total = Integer.from_int(0)
  for number in numbers { total = total.add_int(number.units) }

  total
}

pub fn parse(text: Str) -> Number? { Number.of(try Billionths.read(text)) }

// Writes a count of billionths as staff would.
pub fn show(billionths: Integer) -> Text { with_places(billionths, 9).without_trailing_zeros() }

// Writes a count of the last place, which isn't negative, with a decimal point.
pub fn with_places(count: Integer, places: Size) -> Text {
  require count.sign() >= 0
  claim spells(result, count.value(), places)

  digits = count.decimal().pad_start(places + 1, '0')
  proof int_reads_back(count.value(), places + 1)
  proof ascii_has_a_char_per_byte(signed_decimal(count.value()))
  "{digits[..digits.size - places]}.{digits[digits.size - places..]}"
}

// Whether the text has this many places after its point, and its digits read as `count`.
pub spec fn spells(text: [u8], count: Int, places: Int) -> Bool {
  point = text.size - places - 1
  0 < point < text.size and text[point] == '.' and parsed_int(text.without(point)) == some(count)
}

proof fn ascii_has_a_char_per_byte(text: [u8]) {
  require every byte in text { byte < 128 }
  claim text.char_count() == text.size
}

expect show(units(90)) == "90"
expect show(units(0.05)) == "0.05"
expect parse("89.5") == 89.5
expect parse(each("", "-1", "89,5", "0.0000000001")) is none
