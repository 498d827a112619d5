// Reads the applicants' transcripts, which have a row for each attempt at a course.
import ./columns { bad_mark, read_attempt_number, read_file_id, read_name, read_reporting }
import ./course { Attempt, Clash, Course, Listing }
import ./look_alikes { FirstIds }
import ./mark { Mark }
import ./number
import ./numbering { RowKey }
import ./policy { Policy }
import ./scale { Misfit, Reporting }
import ./school { School, Schools }
import ./sheet { BadRow, Cells, Columns, Problem, Refused, bad_row }
import ./spelling

// One applicant's courses, by their keys, and the line that the first is on.
pub data Transcript { line: Size, courses: Map<Text, Course> }

// All that a mark's points depend on.
data WrittenMark { scale_name: Text, reporting: Reporting, written: Text }

// A band may touch hundreds of a table's rows, so each mark is converted once, and then shared.
type Conversions = Map<WrittenMark, Frozen<Mark>>

// A row of the transcripts.
type Entry = graded(Attempt) | ungraded(Listing)

const transcript_columns = Columns {
  required: ["file", "course", "credits", "scale", "mark"],
  optional: ["attempt", "reported", "school", "note"],
}

// Returns each transcript by its file's id, in the order that the files first appear.
pub fn parse(text: Str, rules: Policy) -> Map<Text, Transcript> {
  claim if succeeds { have_every_attempt(result) }

  var files = Map<Text, Transcript>(), first_ids = FirstIds()
  var conversions: Conversions = Map(), schools = Schools(), refused_rows = List<RowKey>()
  sheet.each_row(text, transcript_columns, cells => {
    {
      id = read_file_id(cells)
      if not files.has(id) { first_ids.add(id) }
      name = read_name(cells, "course")
      entry = read_entry(cells, rules, edit conversions, edit schools)
      files.get_or_insert(id, Transcript { line: cells.line(), courses: Map() })
        .add(name, entry, rules)
    } catch bad {
      refused_rows.push(read_row_key(cells))
      fail bad
    }
  }) catch refused {
    // If some rows couldn't even be split into cells, any attempt may be among them.
    if refused.problems.size > refused_rows.size { fail refused }
    fail sheet.by_line(refused.problems + numbering_problems(files, Set.of(refused_rows)))
  }

  problems = numbering_problems(files, Set())
  if not problems.is_empty() { fail sheet.by_line(problems) }
  files
}

fn read_entry(
  cells: Cells,
  rules: Policy,
  edit conversions: Conversions,
  edit schools: Schools,
) -> Entry {
  // Just the marks that their own scale calls ungraded are left out.
  claim if succeeds {
    rules.scales.get(cells.optional("scale")) is some(own)
      and (result is :ungraded(_)) == own.ungraded.has(cells.optional("mark"))
  }

  scale_name = cells.required("scale")
  marking =
    rules.scales.get(scale_name) else fail bad_row("the policy has no scale \"{scale_name}\"")
  if marking.ungraded.has(cells.optional("mark")) {
    return :ungraded(read_listing(cells, edit schools))
  }

  credits = number.parse(cells.required("credits"))
    else fail bad_row("credits {Misfit.not_a_number.message}")
  written = cells.required("mark")
  reporting = read_reporting(cells) else marking.reporting
  converted = conversions.get_or_insert_by(WrittenMark { scale_name, reporting, written }, () => {
    Frozen.of(mark.parse(marking, written, reporting))
  }) catch misfit {
    fail bad_mark(written, misfit)
  }

  listing = read_listing(cells, edit schools)
  :graded(Attempt { listing, credits, mark: converted })
}

fn read_listing(cells: Cells, edit schools: Schools) -> Listing {
  Listing {
    number: read_attempt_number(cells) else 1,
    line: cells.line(),
    school: read_school(cells, edit schools),
  }
}

// Returns none if the cell is blank.
fn read_school(cells: Cells, edit schools: Schools) -> Frozen<School>? {
  if cells.optional("school").is_empty() { return none }
  schools.named(read_name(cells, "school"))
}

fn Transcript.add(edit self, name: Str, take entry: Entry, rules: Policy) {
  key = spelling.name_key(name)
  edit course = @courses.get_or_insert_by(key, () => Course(name, rules.rule_for(name)))
  match take entry {
    :graded(attempt) => course.add(attempt)
    :ungraded(listing) => course.add_ungraded(listing)
  } catch clash {
    fail clashing_row(name, clash)
  }
}

fn clashing_row(name: Str, clash: Clash) -> BadRow {
  bad_row(match clash {
    :attempt_listed_twice(order) =>
      "attempt {order} at {name} is listed twice; number repeats in the column \"attempt\""
    :credits_differ => "the attempts at {name} need the same credits for the best one to count"
  })
}

// Reads what it can of a row that was refused.
fn read_row_key(cells: Cells) -> RowKey {
  id: Str? = read_name(cells, "file") catch _ { none }
  name: Str? = read_name(cells, "course") catch _ { none }
  order: Int? = (read_attempt_number(cells) else 1) catch _ { none }
  RowKey(id, name, order)
}

fn numbering_problems(files: Map<Text, Transcript>, refused: Set<RowKey>) -> List<Problem> {
  claim if refused.is_empty() { result.is_empty() == have_every_attempt(files) }

  var problems = List<Problem>()
  for id, transcript in files {
    for _, course in transcript.courses {
      if numbering.problem(id, course, refused) is some(problem) { problems.push(problem) }
    }
  }

  problems
}

// Whether the attempts at each course in each file are numbered 1, 2, 3 and so on.
pub spec fn have_every_attempt(files: Map<Text, Transcript>) -> Bool {
  every _, transcript in files {
    every _, course in transcript.courses { course.has_every_attempt() }
  }
}
