// Unicode has no letters, numerals or marks between plane 3 and plane 14, or after those.
fn chars_where(is_wanted: fn(Char) -> Bool) -> List<Char> {
  var chars = List<Char>()
  for plane in [0, 1, 2, 3, 14] {
    for code in plane << 16..(plane + 1) << 16 {
      if Char.of(u32(code)) is some(c) and is_wanted(c) { chars.push(c) }
    }
  }

  chars
}

test "no numeral is dropped, so a term that has one asks for more than a term without it" {
  numerals = chars_where(c => unicode.category(c).label.starts_with("N"))
  expect numerals.size > 1000
  for numeral in numerals {
    words = words_of("crown {numeral}")
    expect words.size == 2 and words[0] == "crown"
  }
}
