import ./shapes { outline }

pub fn count_areas(names: [Text]) -> Int {
  var outlines = names.map(name => outline(:named_area(name), []))
  unify_names(edit outlines)
  Set.of(outlines.map(found => found.role)).size
}

test "names that differ in an accent, a sign or a break between words are different areas" {
  expect count_areas(["Lote 1 2", "Lote 12", "Lote 1-2", "Loté 12", "Lo'te 12"]) == 5
}

test "just four characters in Unicode count as an apostrophe" {
  var alike = List<Int>()
  key = name_key("Ka'apor")
  for code in 0..=0x10ffff {
    letter = Char.of(u32(code)) else continue
    if name_key("Ka{letter}apor") == key { alike.push(code) }
  }

  expect alike == [0x27, 0x2bc, 0x2018, 0x2019]
}

test "an apostrophe's kind never tells two names apart, but its place does" {
  (one, other) = (each("'", "‘", "’", "ʼ"), each("'", "‘", "’", "ʼ"))
  expect count_areas(["'Y'y'", "{one}y{other}y{one}"]) == 1
  expect count_areas(["Yy", "{one}Yy", "Y{one}y", "Y{one}{other}y", "Yy{other}"]) == 5

  // This letter is an n with an apostrophe before it.
  expect count_areas(["\u{149}", "{one}n"]) == 1
}
