// CSV output puts a ' before anything that a spreadsheet would run as a formula. When the sheet is
// sent back, that may be there or not, depending on the spreadsheet.
//
// So a cell names a file, a course or a school if it matches it either as it's spelled or as it's
// printed. The three differ in just two ways:
// - An id has to match exactly, so only a straight ' will do. The name of a course or a school is
//   matched by its key, in which every quote is a '.
// - A file or a course has to be found among others, so the cell's ' is taken off to look it up,
//   and the caller refuses a cell that could name two. A school is only compared with its attempt's
//   own, so '@Home names both the school @Home and the school '@Home.
import csv
import ./course { Course }
import ./school { School }
import ./spelling { name_key }

pub fn writer() -> csv.Writer { csv.Writer.for_people(',', line_ending: :lf) }

// The id that's printed as this cell, if that's another one. '007 has none, since 007 gets no '.
pub fn id_behind(cell: Str) -> Text? {
  if not cell.has('\'') { return none }
  id = csv.unescape_formula(cell)
  if id != cell and as_printed(id) == cell { id } else { none }
}

// The key of the course that matches this cell only as it's printed, if there is one.
pub fn course_behind(cell: Str, cell_key: Str, courses: Map<Text, Course>) -> Text? {
  if not cell_key.has('\'') { return none }

  // Only a straight ' can be taken off, and spaces may decide where one goes. The cell still has
  // its spaces, and its key has every quote made straight, so both are tried. A course that needs
  // both, as when its ' follows a line break, is only found with a straight one.
  for typed in [cell, cell_key] {
    key = name_key(csv.unescape_formula(typed))
    course = courses.get(key) else continue
    if key != cell_key and printed_key(course.name) == cell_key { return key }
  }

  none
}

// Whether the cell matches this school's name, as it's spelled or as it's printed.
pub fn names_school(cell: Str, own: School) -> Bool {
  if cell == own.name { return true }
  cell_key = name_key(cell)
  own.key == cell_key or printed_key(own.name) == cell_key
}

fn printed_key(name: Str) -> Text { name_key(as_printed(name)) }

fn as_printed(name: Str) -> Text {
  var out = writer()
  out.write_cell(name)
  rows = csv.rows(out.take_text(), ',') catch _ { panic("a writer's CSV is well formed") }
  rows[0][0]
}
