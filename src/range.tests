import ./helpers { range_of }

test "ranges that touch overlap only if both hold the end" {
  expect range_of("[1, 2]").overlap(range_of("[2, 3]")) == range_of("[2, 2]")
  expect range_of("[1, 2)").overlap(range_of("[2, 3]")) is none
  expect range_of("[1, 2]").overlap(range_of("(2, 3]")) is none
  expect range_of("[1, 5)").overlap(range_of("(1, 5]")) == range_of("(1, 5)")
}

test "a hull holds an end that either range holds" {
  expect range_of("[1, 5)").hull(range_of("(1, 5]")) == range_of("[1, 5]")
  expect range_of("(1, 2]").hull(range_of("[7, 8)")) == range_of("(1, 8)")
}

test "a sum reaches an end only if both parts do" {
  expect range_of("[1, 2)").plus(range_of("[10, 20]")) == range_of("[11, 22)")
}

test "a negative factor turns a range around, and zero makes it a point" {
  expect range_of("[1, 2)").times(Integer.from_int(3)) == range_of("[3, 6)")
  expect range_of("[1, 2)").times(Integer.from_int(-3)) == range_of("(-6, -3]")
  expect range_of("(1, 2)").times(Integer.from_int(0)) == range_of("[0, 0]")
}

test "division rounds outward" {
  three = Integer.from_int(3)
  expect range_of("[3, 6)").divided_by(three) == range_of("[1, 2)")
  expect range_of("[1, 1]").divided_by(three) == range_of("(0.333333333, 0.333333334)")
}
