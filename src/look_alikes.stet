// Refuses a file id that only looks like another. It would split a transcript, and each half would
// be judged.
import unicode
import ./sheet { bad_row }
import ./spelling

// The first file id that had each look, and the first that was each number.
pub type FirstIds { by_look: Map<Text, Text>, by_number: Map<Text, Text> }

pub fn FirstIds.new() -> FirstIds { FirstIds { by_look: Map(), by_number: Map() } }

// Fails if the id looks like another that was added before it.
pub fn FirstIds.add(edit self, id: Str) {
  check_is_first(id, @by_look.get_or_insert(spelling.look(id), id))
  if as_number(id) is some(digits) { check_is_first(id, @by_number.get_or_insert(digits, id)) }
}

fn check_is_first(id: Str, first: Str) {
  if first != id {
    fail bad_row("the file \"{id}\" looks like \"{first}\" above, but is typed differently")
  }
}

// Ids that look alike have the same key.
pub fn key(id: Str) -> Text {
  seen = spelling.look(id)
  as_number(seen) else seen
}

// The id's digits without the leading zeros that a spreadsheet would drop, or none if it has
// anything but digits. They stay as text, since an id may be of any length.
fn as_number(id: Str) -> Text? {
  if not id.chars.all(c => unicode.is_digit(c)) { return none }

  var digits = "", has_only_zeros = true
  for c in spelling.look(id).chars {
    if has_only_zeros { digits.clear() }
    digits.push_char(c)
    has_only_zeros = has_only_zeros and unicode.digit_value(c) == 0
  }

  digits
}
