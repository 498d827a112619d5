// A course's attempts have to be numbered 1, 2, 3 and so on. That shows up a lost row, and a repeat
// whose name was misspelled, either of which could rule someone out.
import ./course { Attempt, Course }
import ./sheet { Problem }

// Returns the first thing that's wrong with the numbering of this course in the file `id`.
pub fn problem(id: Str, known: Course) -> Problem? {
  claim (result is none) == known.has_every_attempt()

  for at, attempt in known.attempts {
    if attempt.number < 1 { return misnumbered(id, known, attempt, none) }
    if attempt.number != at + 1 { return misnumbered(id, known, attempt, at + 1) }
  }

  none
}

fn misnumbered(id: Str, known: Course, attempt: Attempt, missing: Int?) -> Problem {
  gap = missing.map(order => ", but no attempt {order}") else ""
  Problem {
    line: attempt.line,
    message: "the file {id} has attempt {attempt.number} at {known.name}{gap}; "
      + "number each course's attempts 1, 2, 3 and so on, under one spelling",
  }
}
