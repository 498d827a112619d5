import ./helpers { mark_of, range_of }

test "a second report keeps only what both allow" {
  rough = mark_of("[88.5, 89.5)")
  expect rough.refined(range_of("[89.45, 89.55)"))?.points == range_of("[89.45, 89.5)")
  expect rough.refined(range_of("[80, 90)")) == rough
}

test "a second report can't contradict the first, or leave the scale" {
  expect mark_of("[89, 90)").refined(range_of("[90, 90]")) is none
  expect mark_of("[99.5, 100.5]").refined(range_of("[100.2, 100.2]")) is none
}

test "the marks that are possible stop at the table's ends" {
  expect mark_of("[-0.5, 0.5)").possible() == range_of("[0, 0.5)")
  expect mark_of("(99.5, 100.5)").possible() == range_of("(99.5, 100]")
}
