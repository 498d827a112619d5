import ./helpers { range_of }

fn behind(mark: Number, words: Str) -> Range? {
  (parse(words) else panic("that's a precision")).true_marks(mark)
}

test "each way of reporting hides its own range" {
  expect behind(89.25, "exact") == range_of("[89.25, 89.25]")
  expect behind(89, "rounded to 1") == range_of("[88.5, 89.5]")
  expect behind(89, "rounded half up to 1") == range_of("[88.5, 89.5)")
  expect behind(89, "truncated to 1") == range_of("[89, 90)")
  expect behind(4.75, "rounded to 0.25") == range_of("[4.625, 4.875]")
  expect behind(85, "truncated to 5") == range_of("[85, 90)")
  expect behind(1, "rounded to 0.00000001") == range_of("[0.999999995, 1.000000005]")
}

test "a mark that's off the step can't have been reported" {
  expect behind(89.5, each("rounded to 1", "rounded half up to 1", "truncated to 1")) is none
}

test "unknown words and impossible steps are refused" {
  expect parse(each("", "rounded", "rounded to 0", "rounded to -1", "floored to 1")) is none
}
