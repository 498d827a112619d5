// A course's attempts have to be numbered 1, 2, 3 and so on. That shows up a lost row, and a repeat
// whose name was misspelled, either of which could rule someone out.
import ./course { Course, Listing }
import ./look_alikes
import ./sheet { Problem }
import ./spelling

// Which attempt a row is. A part that's none couldn't be read, so it may be anything.
pub data RowKey { file: Text?, course: Text?, number: Int? }

// A row that's refused for its look-alike id may belong to the file that it resembles.
pub fn RowKey.new(id: Str?, name: Str?, number: Int?) -> RowKey {
  RowKey {
    file: id.map(typed => look_alikes.key(typed)),
    course: name.map(typed => spelling.name_key(typed)),
    number,
  }
}

// Returns the first thing that's wrong with the numbering of this course in the file `id`. An
// attempt isn't missing if it may be on a row that was refused.
pub fn problem(id: Str, course: Course, refused: Set<RowKey>) -> Problem? {
  claim if refused.is_empty() { (result is none) == course.has_every_attempt() }

  listings = course.listings()
  var previous = 0
  for at, attempt in listings {
    invariant previous == if at == 0 { 0 } else { listings[at - 1].number }
    invariant every earlier in listings[..at] { 1 <= earlier.number <= previous }
    invariant if refused.is_empty() {
      every order in 1..=previous { course.is_listed(order) }
    }

    prove course.is_listed(attempt.number)
    if attempt.number < 1 { return misnumbered(id, course, attempt, none) }
    for order in previous + 1..attempt.number {
      if not may_be_among(RowKey(id, course.name, order), refused) {
        if has_unnumbered_row(id, course, refused) { return none }
        return misnumbered(id, course, attempt, order)
      }
    }

    previous = attempt.number
  }

  none
}

// A row whose number can't be read, or is already taken, could fill any gap.
fn has_unnumbered_row(id: Str, course: Course, refused: Set<RowKey>) -> Bool {
  may_be_among(RowKey(id, course.name, none), refused)
    or course.listings().any(attempt => refused.has(RowKey(id, course.name, attempt.number)))
}

fn may_be_among(row: RowKey, refused: Set<RowKey>) -> Bool {
  refused.has(row)
    or refused.has(RowKey { ..row, file: none })
    or refused.has(RowKey { ..row, course: none })
    or refused.has(RowKey { ..row, file: none, course: none })
}

fn misnumbered(id: Str, course: Course, attempt: Listing, missing: Int?) -> Problem {
  gap = missing.map(order => ", but no attempt {order}") else ""
  Problem {
    line: attempt.line,
    message: "the file {id} has attempt {attempt.number} at {course.name}{gap}; "
      + "number each course's attempts 1, 2, 3 and so on, under one spelling",
  }
}
