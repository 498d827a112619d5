import ./course { Attempt, Listing }
import ./helpers { mark_of }

fn courses_of(rows: [(Number, Str)]) -> List<Course> {
  rows.map(((credits, marks)) => {
    var taken = Course("a course", :all)
    taken.add(Attempt {
      listing: Listing { number: 1, line: 2 },
      credits,
      mark: Frozen.of(mark_of(marks)),
    })

    taken
  })
}

fn verdict_on(rows: [(Number, Str)], cutoff: Number) -> Verdict? {
  of(courses_of(rows), Integer.from_int(1))?.verdict(cutoff)
}

test "an average that only comes close to the cutoff is ineligible" {
  expect verdict_on([(1, "[89, 90)"), (3, "[90, 90]")], 90) == :ineligible
  expect verdict_on([(1, "[89, 90]"), (3, "[90, 90]")], 90) == :unresolved
}

test "an average that equals the cutoff is eligible" {
  expect verdict_on([(1, "[80, 81)"), (3, "[92, 92]")], 89) == :eligible
  expect verdict_on([(1, "[80, 81)"), (3, "[92, 92]")], 89.000000001) == :unresolved
}

test "a course with no credits counts for nothing" {
  expect verdict_on([(0, "(0, 100)"), (1, "[90, 90]")], 90) == :eligible
  expect verdict_on([(0, "[90, 90]")], 90) is none
  expect verdict_on([], 90) is none
}

test "credits decide which course is widest, and a tie goes to the first" {
  expect find_widest(courses_of([(1, "[80, 83)"), (4, "[80, 81)"), (2, "[80, 82)")])) == 1
  expect find_widest(courses_of([(1, "[80, 80]"), (0, "[80, 90)")])) is none
}
