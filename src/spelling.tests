test "a plain name gets the same key as it would with an invisible character" (name: Text) {
  expect course_key(name) == course_key("\u{200b}{name}")
}

test "Turkish names match whatever their case" {
  expect course_key("IŞIK VE İKLİM") == course_key("Işık ve İklim")
}

test "numbers, accents and signs tell courses apart" {
  names = ["Algebra 12", "Algebra 1 2", "Algebra 1.2", "Algebra 1-2", "Algébra 12", "C", "C+", "C#"]
  expect Set.of(names.map(name => course_key(name))).size == names.size
  expect course_key("Algebra 1 \t 2") == course_key("algebra1 2")
}
