test "a plain name gets the same key as it would with an invisible character" (name: Text) {
  expect name_key(name) == name_key("\u{200b}{name}")
}

test "no ASCII character gets another key for being in a plain name" {
  for code in 0..128 {
    name = "x{Char(u8(code))}"
    expect name_key(name) == name_key("\u{200b}{name}")
  }
}

test "Turkish names match whatever their case" {
  expect name_key("IŞIK VE İKLİM") == name_key("Işık ve İklim")
}

test "numbers, accents and signs tell courses apart" {
  names = ["Algebra 12", "Algebra 1 2", "Algebra 1.2", "Algebra 1-2", "Algébra 12", "C", "C+", "C#"]
  expect Set.of(names.map(name => name_key(name))).size == names.size
  expect name_key("Algebra 1 \t 2") == name_key("algebra1 2")
}

// Every character that Unicode gives this property or category.
fn chars_with(property: Str) -> List<Char> {
  ranges = unicode.property_ranges(property) else panic("Unicode has that property")
  var chars = List<Char>()
  for ends in ranges.chunks(2) {
    for code in ends[0]..=ends[1] { chars.push(Char.of(u32(code)) else continue) }
  }

  chars
}

// Unicode's quotation marks, what people type in their place, and 《》 and 〈〉 in all their forms.
fn quotes() -> List<Char> {
  chars_with("Quotation_Mark")
    + "\u{2bc}\u{b4}`\u{2032}\u{2033}".char_list()
    + "《》\u{3008}\u{3009}\u{2329}\u{232a}\u{fe3d}\u{fe3e}\u{fe3f}\u{fe40}".char_list()
}

test "every quote matches every other, and no other character does" {
  start = each("Art", "Été")
  key = name_key("{start} 'I'")
  matching = chars_with("Assigned").filter(c => name_key("{start} {c}I{c}") == key)
  expect matching == quotes().sorted()
  expect name_key("{start} I") != key
}

test "a space counts between any two of Unicode's digits, and not beside a letter" {
  for digit in chars_with("Nd") {
    for other in [digit, '1', '२'] {
      expect name_key("x{digit} {other}") != name_key("x{digit}{other}")
      expect name_key("x {other}  {digit} y") == name_key("x{other} {digit}y")
    }
  }
}
