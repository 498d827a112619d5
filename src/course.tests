import ./helpers { mark_of, range_of }

fn attempt(order: Int, credits: Number, marks: Str) -> Attempt {
  Attempt { listing: Listing { number: order, line: 2 }, credits, mark: Frozen.of(mark_of(marks)) }
}

// The attempts come out of order, and the best of them may be either of the first two.
fn taken_three_times(rule: RepeatRule) -> Course {
  var course = Course("Algebra", rule)
  course.add(attempt(2, 2, "[85, 86)"))
  course.add(attempt(3, 2, "[60, 60]"))
  course.add(attempt(1, 2, "[80, 90)"))
  course
}

fn expect_counted(course: Course, credits: Number, weighted: Str) {
  expect course.credits() == number.units(credits)
  expect course.weighted() == range_of(weighted).times(number.units(1))
}

test "each rule counts its own attempts" {
  expect_counted(taken_three_times(:all), 6, "[450, 472)")
  expect_counted(taken_three_times(:first), 2, "[160, 180)")
  expect_counted(taken_three_times(:latest), 2, "[120, 120]")
  expect_counted(taken_three_times(:best), 2, "[170, 180)")
}

test "an attempt brings its own credits" {
  var course = Course("Algebra", :latest)
  course.add(attempt(1, 4, "[50, 50]"))
  course.add(attempt(2, 3, "[70, 70]"))
  expect_counted(course, 3, "[210, 210]")
}

test "an attempt can't be counted twice" {
  var course = taken_three_times(each(:all, :first, :latest, :best))
  expect course.add(attempt(2, 2, "[85, 86)")) fails :attempt_listed_twice(2)
}

test "the best attempt can't be chosen among different credits" {
  var course = taken_three_times(:best)
  expect course.add(attempt(4, 3, "[99, 99]")) fails :credits_differ
}

test "only an attempt that may count is in doubt" {
  expect taken_three_times(each(:all, :best)).attempts_in_doubt() == [1, 2]
  expect taken_three_times(:first).attempts_in_doubt() == [1]
  expect taken_three_times(:latest).attempts_in_doubt() == []

  var course = taken_three_times(:best)
  course.add(attempt(4, 2, "[86, 86]"))
  expect course.attempts_in_doubt() == [1]
}
