import ./helpers { mark_of, range_of, unrounded }

fn reported(written: Str, words: Str) -> ReportedMark {
  scale.read_number(written, precision.parse(words) else panic("that's a precision"))
}

test "a second report keeps only what both allow" {
  rough = mark_of("[88.5, 89.5)")
  expect rough.refined(unrounded("[89.45, 89.55)")).points == range_of("[89.45, 89.5)")
  expect rough.refined(unrounded("[80, 90)")) == rough
}

test "a second report can't contradict the first, or leave the scale" {
  expect mark_of("[89, 90)").refined(unrounded("[90, 90]")) fails :contradiction
  expect mark_of("[99.5, 100.5]").refined(unrounded("[100.2, 100.2]")) fails :contradiction
}

test "a second report can't be another number that's rounded to the same step" {
  first = mark_of("[80, 90]").refined(reported("85", "rounded to 1"))
  expect first.refined(reported("86", "rounded half up to 1")) fails :correction(85)
  expect first.refined(reported("85.0", "rounded to 1")) == first
}

test "the marks that are possible stop at the table's ends" {
  expect mark_of("[-0.5, 0.5)").possible() == range_of("[0, 0.5)")
  expect mark_of("(99.5, 100.5)").possible() == range_of("(99.5, 100]")
}
