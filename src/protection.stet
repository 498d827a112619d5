// CSV output puts a ' before anything that a spreadsheet would run as a formula. When the sheet is
// sent back, that may be there or not, depending on the spreadsheet.
import csv
import ./course { Course }
import ./school { School }
import ./spelling

pub fn writer() -> csv.Writer { csv.Writer.for_people(',', line_ending: :lf) }

// The id that's printed as this cell, if that's another one. '007 has none, since 007 gets no '.
pub fn id_behind(cell: Str) -> Text? {
  if not cell.has('\'') { return none }
  id = csv.unescape_formula(cell)
  if id != cell and as_printed(id) == cell { id } else { none }
}

// The key of the course that matches this cell only as it's printed, if there is one.
pub fn course_behind(cell: Str, cell_key: Str, courses: Map<Text, Course>) -> Text? {
  if not cell_key.has('\'') { return none }

  // The cell has the spaces that decide where a ' goes, and its key has a curly ' made straight.
  for typed in [cell, cell_key] {
    key = spelling.course_key(csv.unescape_formula(typed))
    course = courses.get(key) else continue
    if key != cell_key and spelling.course_key(as_printed(course.name)) == cell_key { return key }
  }

  none
}

// Whether the cell matches this school's name, as it's spelled or as it's printed.
pub fn names_school(cell: Str, own: School) -> Bool {
  if cell == own.name { return true }
  key = school.key_of(cell)
  key == own.key or key == school.key_of(as_printed(own.name))
}

fn as_printed(name: Str) -> Text {
  var out = writer()
  out.write_cell(name)
  rows = csv.rows(out.take_text(), ',') catch _ { panic("a writer's CSV is well formed") }
  rows[0][0]
}
