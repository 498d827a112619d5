// Reads the columns that the transcripts and the sheets of marks have in common.
import ./scale { Misfit, Reporting }
import ./sheet { BadRow, Cells, bad_row }
import ./spelling

// A ditto mark or a dash would be taken for a file or a course of its own.
pub fn read_name(cells: Cells, column: Str) -> Str {
  name = cells.required(column)
  if not spelling.has_letter_or_digit(name) {
    fail bad_row("{column} has no letter or digit; write it out in full")
  }

  name
}

pub fn read_file_id(cells: Cells) -> Str {
  id = read_name(cells, "file")
  if spelling.has_invisible(id) { fail bad_row("file has an invisible character in it") }
  id
}

// Returns none if the cell is blank.
pub fn read_attempt_number(cells: Cells) -> Int? {
  digits = cells.optional("attempt")
  if digits.is_empty() { return none }
  digits.parse_digits(10) else fail bad_row("attempt isn't a whole number")
}

// Returns none if the cell is blank.
pub fn read_reporting(cells: Cells) -> Reporting? {
  words = cells.optional("reported")
  if words.is_empty() { return none }
  scale.parse_reporting(words) else fail bad_row("reported must be {scale.reporting_forms}")
}

pub fn bad_mark(written: Str, misfit: Misfit) -> BadRow {
  bad_row("the mark \"{written}\" {misfit.message}")
}
