// Reads the applicants' transcripts, which have a row for each attempt at a course, and the more
// precise marks that schools send later.
import ./average
import ./course { Attempt, Clash, Course, Listing }
import ./look_alikes { FirstIds }
import ./mark { Mark }
import ./number { Number }
import ./numbering { RowKey }
import ./policy { Policy }
import ./precision { Rounding }
import ./protection
import ./range { Range }
import ./scale { Misfit, Reporting }
import ./school { School, Schools }
import ./sheet { BadRow, Cells, Columns, Problem, Refused, bad_row }
import ./spelling

// One applicant's courses, by their keys, and the line that the first is on.
pub data Transcript { line: Size, courses: Map<Text, Course> }

// All that a mark's points depend on.
data WrittenMark { scale_name: Text, reporting: Reporting, written: Text }

// A band may touch hundreds of a table's rows, so each mark is converted once, and then shared.
type Conversions = Map<WrittenMark, Frozen<Mark>>

// A row of the transcripts.
type Entry = graded(Attempt) | ungraded(Listing)

// What a school says of one attempt. A number stands for the true marks that may lie behind it.
type Answer = not_yet | unavailable | number(Range, Rounding?)

const transcript_columns = Columns {
  required: ["file", "course", "credits", "scale", "mark"],
  optional: ["attempt", "reported", "school", "note"],
}

// "reported" is required, since taking a mark for exact when it isn't could rule someone out.
const refinement_columns = Columns {
  required: ["file", "course", "mark", "reported"],
  optional: ["attempt", "school", "known", "note"],
  prefilled: ["known"],
}

// Returns each transcript by its file's id, in the order that the files first appear.
pub fn parse(text: Str, rules: Policy) -> Map<Text, Transcript> {
  claim if succeeds { have_every_attempt(result) }

  var files = Map<Text, Transcript>(), first_ids = FirstIds()
  var conversions: Conversions = Map(), schools = Schools(), refused_rows = List<RowKey>()
  sheet.each_row(text, transcript_columns, cells => {
    {
      id = read_file_id(cells)
      if not files.has(id) { first_ids.add(id) }
      name = read_name(cells, "course")
      entry = read_entry(cells, rules, edit conversions, edit schools)
      files.get_or_insert(id, Transcript { line: cells.line(), courses: Map() })
        .add(name, entry, rules)
    } catch bad {
      refused_rows.push(read_row_key(cells))
      fail bad
    }
  }) catch refused {
    // If some rows couldn't even be split into cells, any attempt may be among them.
    if refused.problems.size > refused_rows.size { fail refused }
    fail sheet.by_line(refused.problems + numbering_problems(files, Set.of(refused_rows)))
  }

  problems = numbering_problems(files, Set())
  if not problems.is_empty() { fail sheet.by_line(problems) }
  files
}

fn numbering_problems(files: Map<Text, Transcript>, refused: Set<RowKey>) -> List<Problem> {
  claim if refused.is_empty() { result.is_empty() == have_every_attempt(files) }

  var problems = List<Problem>()
  for id, transcript in files {
    for _, known in transcript.courses {
      if numbering.problem(id, known, refused) is some(problem) { problems.push(problem) }
    }
  }

  problems
}

// Narrows the transcripts' marks with a sheet of more precise ones.
pub fn refine(edit files: Map<Text, Transcript>, text: Str) {
  claim are_as_precise(files, old files)
  claim if have_every_attempt(old files) { have_every_attempt(files) }

  sheet.each_row(text, refinement_columns, cells => {
    invariant are_as_precise(files, old files)

    refine_row(edit files, cells)
  })
}

fn refine_row(edit files: Map<Text, Transcript>, cells: Cells) {
  claim are_as_precise(files, old files)
  claim if is_no_number(cells.optional("mark")) { are_as_precise(old files, files) }

  id = id_meant(read_file_id(cells), files)
  name = read_name(cells, "course")
  edit transcript = files.get(id) else fail bad_row("there's no file {id} in the transcripts")
  key = course_meant(name, transcript.courses)
  edit known = transcript.courses.get(key) else fail bad_row("the file {id} has no course {name}")
  refine_course(edit known, cells)
}

// A cell may have kept the protective ' that it was printed with.
fn id_meant(cell: Str, files: Map<Text, Transcript>) -> Text {
  other = protection.id_behind(cell) else return cell
  if not files.has(other) { return cell }
  if files.has(cell) { fail could_be_either("file", other, cell) }
  other
}

// Returns the course's key.
fn course_meant(cell: Str, courses: Map<Text, Course>) -> Text {
  key = spelling.course_key(cell)
  other = protection.course_behind(cell, key, courses) else return key
  if courses.get(key) is some(known) {
    fail could_be_either("course", courses[other].name, known.name)
  }

  other
}

fn could_be_either(column: Str, one: Str, other: Str) -> BadRow {
  bad_row("the {column} could be \"{one}\" with a protective ', or \"{other}\" without one")
}

fn refine_course(edit known: Course, cells: Cells) {
  claim known.is_as_precise_as(old known)
  claim if is_no_number(cells.optional("mark")) { (old known).is_as_precise_as(known) }

  // An answer that names one school is never applied to another school's attempt.
  claim every place, attempt in (old known).attempts {
    if is_at_another_school(attempt, cells.optional("school")) { known.attempts[place] == attempt }
  }

  at = attempt_meant(read_attempt_number(cells), known)
  check_school(cells.optional("school"), known.attempts[at], known.name)
  written = cells.optional("mark")
  if known.attempts[at].ungraded_labels.has(written) {
    fail bad_row("the mark \"{written}\" is ungraded, which only the transcripts can say")
  }

  match read_answer(written, read_reporting(cells)) {
    :not_yet => {}
    :unavailable => known.set_unavailable(at)
    :number(marks, rounding) => {
      if rounding is some(later) and known.attempts[at].mark.corrected_by(later) is some(earlier) {
        fail correction(written, earlier)
      }

      if not known.refine(at, marks, rounding) {
        fail bad_row("the mark \"{written}\" contradicts its scale or what was reported before")
      }
    }
  }
}

// A spreadsheet may have turned the row's id into that of a file at another school.
fn check_school(named: Str, attempt: Attempt, course_name: Str) {
  own = attempt.school else return
  if named.is_empty() or protection.names_school(named, own.value) { return }
  fail bad_row(
    "the school is \"{named}\", but the transcripts have \"{own.name}\" "
      + "for attempt {attempt.number} at {course_name}"
  )
}

fn correction(written: Str, earlier: Number) -> BadRow {
  bad_row(
    "the mark \"{written}\" differs from an earlier {number.show(number.units(earlier))}, "
      + "rounded to the same step; correct the earlier mark where it stands"
  )
}

// Returns the position of a graded attempt. `named` is none if the cell is blank.
fn attempt_meant(named: Int?, known: Course) -> Size {
  claim if succeeds { known.attempts.get(result)?.number == (named else 1) }
  claim if known.is_ungraded(named else 1) { fails }

  is_repeated = known.attempts.size + known.ungraded.size > 1
  if named is none and is_repeated and not known.has_only_first_graded() {
    fail bad_row("{known.name} was repeated, so attempt can't be blank")
  }

  order = named else 1
  if known.is_ungraded(order) {
    fail bad_row("attempt {order} at {known.name} is ungraded, so it was left out")
  }

  known.attempts.find_where(attempt => attempt.number == order)
    else fail bad_row("there's no attempt {order} at {known.name}")
}

fn read_answer(written: Str, reporting: Reporting?) -> Answer {
  if reporting is not some(:band) {
    if written.is_empty() { return :not_yet }
    if written.equals_no_case_ascii("unavailable") { return :unavailable }
  }

  some(:number(kept)) =
    reporting else fail bad_row(`reported must say how precise the number is, as "exact" does`)
  marks = scale.read_number(written, kept) catch misfit { fail bad_mark(written, misfit) }
  :number(marks, scale.read_rounding(written, :number(kept)))
}

fn Transcript.add(edit self, name: Str, take entry: Entry, rules: Policy) {
  key = spelling.course_key(name)
  edit known = @courses.get_or_insert_by(key, () => Course(name, rules.rule_for(name)))
  match take entry {
    :graded(attempt) => {
      order = attempt.number
      known.add(attempt) catch clash { fail clashing_row(name, order, clash) }
    }
    :ungraded(listing) => {
      known.add_ungraded(listing) catch clash { fail clashing_row(name, listing.number, clash) }
    }
  }
}

fn clashing_row(name: Str, order: Int, clash: Clash) -> BadRow {
  bad_row(match clash {
    :attempt_listed_twice =>
      "attempt {order} at {name} is listed twice; number repeats in the column \"attempt\""
    :credits_differ => "the attempts at {name} need the same credits for the best one to count"
  })
}

// Reads what it can of a row that was refused.
fn read_row_key(cells: Cells) -> RowKey {
  id: Str? = read_name(cells, "file") catch _ { none }
  name: Str? = read_name(cells, "course") catch _ { none }
  order: Int? = (read_attempt_number(cells) else 1) catch _ { none }
  RowKey(id, name, order)
}

// A ditto mark or a dash would be taken for a file or a course of its own.
fn read_name(cells: Cells, column: Str) -> Str {
  name = cells.required(column)
  if not spelling.has_letter_or_digit(name) {
    fail bad_row("{column} has no letter or digit; write it out in full")
  }

  name
}

fn read_file_id(cells: Cells) -> Str {
  id = read_name(cells, "file")
  if spelling.has_invisible(id) { fail bad_row("file has an invisible character in it") }
  id
}

fn read_entry(
  cells: Cells,
  rules: Policy,
  edit conversions: Conversions,
  edit schools: Schools,
) -> Entry {
  // Just the marks that their own scale calls ungraded are left out.
  claim if succeeds {
    rules.scales.get(cells.optional("scale")) is some(own)
      and (result is :ungraded(_)) == own.ungraded.has(cells.optional("mark"))
  }

  scale_name = cells.required("scale")
  marking =
    rules.scales.get(scale_name) else fail bad_row("the policy has no scale \"{scale_name}\"")
  if marking.ungraded.has(cells.optional("mark")) {
    return :ungraded(read_listing(cells, edit schools))
  }

  credits = number.parse(cells.required("credits"))
    else fail bad_row("credits {Misfit.not_a_number.message}")
  written = cells.required("mark")
  reporting = read_reporting(cells) else marking.reporting
  mark = conversions.get_or_insert_by(WrittenMark { scale_name, reporting, written }, () => {
    Frozen.of(marking.read_mark(written, reporting))
  }) catch misfit {
    fail bad_mark(written, misfit)
  }

  listing = read_listing(cells, edit schools)
  :graded(Attempt {
    number: listing.number,
    line: listing.line,
    credits,
    mark,
    ungraded_labels: marking.ungraded,
    school: listing.school,
  })
}

fn read_listing(cells: Cells, edit schools: Schools) -> Listing {
  Listing {
    number: read_attempt_number(cells) else 1,
    line: cells.line(),
    school: read_school(cells, edit schools),
  }
}

// Returns none if the cell is blank.
fn read_school(cells: Cells, edit schools: Schools) -> Frozen<School>? {
  if cells.optional("school").is_empty() { return none }
  schools.named(read_name(cells, "school"))
}

// Returns none if the cell is blank.
fn read_attempt_number(cells: Cells) -> Int? {
  digits = cells.optional("attempt")
  if digits.is_empty() { return none }
  digits.parse_digits(10) else fail bad_row("attempt isn't a whole number")
}

// Returns none if the cell is blank.
fn read_reporting(cells: Cells) -> Reporting? {
  words = cells.optional("reported")
  if words.is_empty() { return none }
  scale.parse_reporting(words) else fail bad_row("reported must be {scale.reporting_forms}")
}

fn bad_mark(written: Str, misfit: Misfit) -> BadRow {
  bad_row("the mark \"{written}\" {misfit.message}")
}

spec fn is_at_another_school(attempt: Attempt, named: Str) -> Bool {
  named != "" and attempt.school is some(own) and not protection.names_school(named, own.value)
}

spec fn is_no_number(written: Str) -> Bool {
  written == "" or written.equals_no_case_ascii("unavailable")
}

// Whether these are the same files and courses, with each mark known at least as precisely.
spec fn are_as_precise(precise: Map<Text, Transcript>, rough: Map<Text, Transcript>) -> Bool {
  precise.keys() == rough.keys() and every at, transcript in precise.values() {
    average.are_as_precise(transcript.courses.values(), rough.values()[at].courses.values())
  }
}

// Whether the attempts at each course in each file are numbered 1, 2, 3 and so on.
pub spec fn have_every_attempt(files: Map<Text, Transcript>) -> Bool {
  every _, transcript in files {
    every _, known in transcript.courses { known.has_every_attempt() }
  }
}
