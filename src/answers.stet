// Applies the answers that schools send later, in a sheet of more precise marks.
import ./average
import ./columns { bad_mark, read_attempt_number, read_file_id, read_name, read_reporting }
import ./course { Attempt, Course, Listing }
import ./mark { Conflict }
import ./number
import ./precision { Precision, ReportedMark }
import ./protection
import ./scale { Scale }
import ./sheet { BadRow, Cells, Columns, bad_row }
import ./spelling
import ./transcripts { Transcript, have_every_attempt }

// What a school says of one attempt.
type Answer = not_yet | unavailable | number(ReportedMark)

// "reported" is required, since taking a mark for exact when it isn't could rule someone out.
const answer_columns = Columns {
  required: ["file", "course", "mark", "reported"],
  optional: ["attempt", "school", "known", "note"],
  prefilled: ["known"],
}

// Narrows the transcripts' marks with a sheet of more precise ones.
pub fn refine(edit files: Map<Text, Transcript>, text: Str) {
  claim are_as_precise(files, old files)
  claim if have_every_attempt(old files) { have_every_attempt(files) }

  sheet.each_row(text, answer_columns, cells => {
    invariant are_as_precise(files, old files)

    refine_row(edit files, cells)
  })
}

fn refine_row(edit files: Map<Text, Transcript>, cells: Cells) {
  claim are_as_precise(files, old files)
  claim if is_no_number(cells.optional("mark")) { are_as_precise(old files, files) }

  id = id_meant(read_file_id(cells), files)
  name = read_name(cells, "course")
  edit transcript = files.get(id) else fail bad_row("there's no file {id} in the transcripts")
  key = course_meant(name, transcript.courses)
  edit course = transcript.courses.get(key) else fail bad_row("the file {id} has no course {name}")
  refine_course(edit course, cells)
}

// A cell may have kept the protective ' that it was printed with.
fn id_meant(cell: Str, files: Map<Text, Transcript>) -> Text {
  other = protection.id_behind(cell) else return cell
  if not files.has(other) { return cell }
  if files.has(cell) { fail could_be_either("file", other, cell) }
  other
}

// Returns the course's key.
fn course_meant(cell: Str, courses: Map<Text, Course>) -> Text {
  key = spelling.name_key(cell)
  other = protection.course_behind(cell, key, courses) else return key
  if courses.get(key) is some(course) {
    fail could_be_either("course", courses[other].name, course.name)
  }

  other
}

fn could_be_either(column: Str, one: Str, other: Str) -> BadRow {
  bad_row("the {column} could be \"{one}\" with a protective ', or \"{other}\" without one")
}

fn refine_course(edit course: Course, cells: Cells) {
  claim course.is_as_precise_as(old course)
  claim if is_no_number(cells.optional("mark")) { (old course).is_as_precise_as(course) }

  // An answer that names one school is never applied to another school's attempt.
  claim every place, attempt in (old course).attempts {
    if is_at_another_school(attempt, cells.optional("school")) { course.attempts[place] == attempt }
  }

  at = attempt_meant(read_attempt_number(cells), course)
  check_school(cells.optional("school"), course.attempts[at].listing, course.name)
  match read_answer(cells, course.attempts[at].mark.scale) {
    :not_yet => {}
    :unavailable => course.set_unavailable(at)
    :number(later) => course.refine(at, later) catch conflict {
      fail conflicting_mark(cells.optional("mark"), conflict)
    }
  }
}

// Returns the position of a graded attempt. `named` is none if the cell is blank.
fn attempt_meant(named: Int?, course: Course) -> Size {
  claim if succeeds {
    course.attempts.get(result)?.listing.number == (named else 1)
  }

  claim if course.is_ungraded(named else 1) { fails }

  is_repeated = course.attempts.size + course.ungraded.size > 1
  if named is none and is_repeated and not course.has_only_first_graded() {
    fail bad_row("{course.name} was repeated, so attempt can't be blank")
  }

  order = named else 1
  if course.is_ungraded(order) {
    fail bad_row("attempt {order} at {course.name} is ungraded, so it was left out")
  }

  course.attempts.find_where(attempt => attempt.listing.number == order)
    else fail bad_row("there's no attempt {order} at {course.name}")
}

// A spreadsheet may have turned the row's id into that of a file at another school.
fn check_school(named: Str, listing: Listing, course_name: Str) {
  own = listing.school else return
  if named.is_empty() or protection.names_school(named, own.value) { return }
  fail bad_row(
    "the school is \"{named}\", but the transcripts have \"{own.name}\" "
      + "for attempt {listing.number} at {course_name}"
  )
}

fn read_answer(cells: Cells, marking: Scale) -> Answer {
  written = cells.optional("mark")
  if marking.ungraded.has(written) {
    fail bad_row("the mark \"{written}\" is ungraded, which only the transcripts can say")
  }

  stated = read_precision(cells)
  if written.is_empty() { return :not_yet }
  if written.equals_no_case_ascii("unavailable") { return :unavailable }

  kept = stated else fail no_precision()
  :number(scale.read_number(written, kept) catch misfit { fail bad_mark(written, misfit) })
}

// Returns none if `reported` is blank. A more precise mark is always a number, so "band" is a
// mistake in this column whatever the mark is, even a blank or "unavailable".
fn read_precision(cells: Cells) -> Precision? {
  match try read_reporting(cells) {
    :number(kept) => kept
    :band => fail no_precision()
  }
}

fn no_precision() -> BadRow {
  bad_row(`reported must say how precise the number is, as "exact" does`)
}

fn conflicting_mark(written: Str, conflict: Conflict) -> BadRow {
  bad_row(match conflict {
    :correction(earlier) =>
      "the mark \"{written}\" differs from an earlier {number.show(number.units(earlier))}, "
        + "rounded to the same step; correct the earlier mark where it stands"
    :contradiction => "the mark \"{written}\" contradicts its scale or what was reported before"
  })
}

spec fn is_at_another_school(attempt: Attempt, named: Str) -> Bool {
  named != ""
    and attempt.listing.school is some(own)
    and not protection.names_school(named, own.value)
}

spec fn is_no_number(written: Str) -> Bool {
  written == "" or written.equals_no_case_ascii("unavailable")
}

// Whether these are the same files and courses, with each mark known at least as precisely.
spec fn are_as_precise(precise: Map<Text, Transcript>, rough: Map<Text, Transcript>) -> Bool {
  precise.keys() == rough.keys() and every at, transcript in precise.values() {
    average.are_as_precise(transcript.courses.values(), rough.values()[at].courses.values())
  }
}
