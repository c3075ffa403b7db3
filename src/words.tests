import ./place { pieces_of }

// Unicode has no letters, numerals or marks between plane 3 and plane 14, or after those.
fn chars_where(is_wanted: fn(Char) -> Bool) -> List<Char> {
  var chars = List<Char>()
  for plane in [0, 1, 2, 3, 14] {
    for code in plane << 16..(plane + 1) << 16 {
      if Char.of(u32(code)) is some(c) and is_wanted(c) { chars.push(c) }
    }
  }

  chars
}

test "no numeral is dropped, so a term that has one asks for more than a term without it" {
  numerals = chars_where(c => unicode.category(c).label.starts_with("N"))
  expect numerals.size > 1000
  for numeral in numerals {
    words = words_of("crown {numeral}")
    expect words.size == 2 and words[0] == "crown"
  }
}

test "every letter gives the same word in either case, and composed or not" {
  letters = chars_where(c => unicode.is_letter(c))
  expect letters.size > 100_000
  for letter in letters {
    word = "{letter}"
    for other in [
      "{unicode.upper_char(letter)}",
      "{unicode.lower_char(letter)}",
      unicode.nfd(word),
    ] {
      if other != word { expect (letter, words_of(other)) == (letter, words_of(word)) }
    }
  }
}

// These are Unicode's blocks of combining diacritical marks, half marks and variation selectors.
test "no accent or variation selector changes a word" {
  (first, last) = each(
    (0x300, 0x36f),
    (0x1ab0, 0x1abd),
    (0x1dc0, 0x1dff),
    (0x20d0, 0x20dc),
    (0xfe20, 0xfe2f),
    (0x180b, 0x180d),
    (0xfe00, 0xfe0f),
    (0xe0100, 0xe01ef),
  )
  for code in first..=last {
    mark = Char.of(u32(code)) else panic("that's a character")
    expect (code, words_of("Tsa{mark}r 葛{mark}飾")) == (code, ["tsar", "葛飾"])
  }
}

// This goes by Unicode's lists of the scripts that use each letter, which the code doesn't read.
test "a word is split beside the letters of the unspaced scripts, and beside nothing else" {
  scripts = ["Hani", "Bopo", "Hira", "Kana", "Hang", "Thai", "Laoo", "Khmr", "Mymr"]
  ranges = scripts.flat_map(name => unicode.property_ranges("scx={name}") else panic("a script"))
  var used = Set<Int>()
  for range in ranges.chunks(2) {
    for code in range[0]..=range[1] { used.add(code) }
  }

  // Latin text has the apostrophe and the tone marks below U+0300 too.
  for c in chars_where(c => unicode.is_letter(c) or unicode.category(c).label is "Nl" | "Nd") {
    if c is 'ｦ'..='ﾟ' { continue }  // No word has one, as the next test shows.
    is_unspaced = used.has(Int(c)) and Int(c) >= 0x300 and not unicode.is_digit(c)
    expect (c, segments_of("a{c}b").size) == (c, if is_unspaced { 3 } else { 1 })
  }
}

test "half-width katakana are replaced before a word is split" {
  for c in chars_where(is_word_char) {
    expect (c, words_of("a{c}b").join("").chars.any(kept => kept is 'ｦ'..='ﾟ')) == (c, false)
  }

  for letter in chars_where(c => c is 'ｦ'..='ﾝ') {
    expect (letter, segments_of(words_of("a{letter}b")[0]).size) == (letter, 3)
  }
}

test "an unspaced letter keeps its marks" {
  expect segments_of("สมาธิ") == ["ส", "ม", "า", "ธิ"]
  expect segments_of("ເຈົ້າ") == ["ເ", "ຈົ້", "າ"]
  expect segments_of("ព្រះ") == ["ព្", "រះ"]
  expect segments_of("ဘုရား") == ["ဘု", "ရား"]
  expect segments_of(words_of("ｶﾞﾗｽ")[0]) == ["ガ", "ラ", "ス"]
}

test "spaces don't count beside an unspaced letter, and do anywhere else" {
  space = each(" ", "   ", "\u{a0}", "\u{2009}", "\u{3000}", "\u{200b}", " \u{200b}\u{3000}")
  text = ["", "北", "斎", "a", "b", "ธิ", "1", "2", ""].join(space)
  expect runs_of(text) == [["北", "斎", "a"], ["b", "ธิ", "1"], ["2"]]
}

test "punctuation separates, even between spaces" {
  gap = each("、", "・", "-", "。", "（", "๚", "។", "။", " , ", "\u{200b}/")
  expect runs_of("{gap}瓷{gap}釉{gap}a{gap}") == [["瓷"], ["釉"], ["a"]]
}

// The two are read alike as a term, as a field and by the file's checks.
fn expect_alike(one: Str, other: Str) {
  expect (one, words_of(one)) == (one, words_of(other))
  expect (one, runs_of(one)) == (one, runs_of(other))
  expect (one, pieces_of(one)) == (one, pieces_of(other))
}

const half_width = "ｦｧｨｩｪｫｬｭｮｯｰｱｲｳｴｵｶｷｸｹｺｻｼｽｾｿﾀﾁﾂﾃﾄﾅﾆﾇﾈﾉﾊﾋﾌﾍﾎﾏﾐﾑﾒﾓﾔﾕﾖﾗﾘﾙﾚﾛﾜﾝﾞﾟ｡｢｣､･"
const full_width = "ヲァィゥェォャュョッーアイウエオカキクケコサシスセソタチツテトナニヌネノハヒフヘホマミムメモヤユヨラリルレロワン\u{3099}\u{309a}。「」、・"

test "any two katakana or their marks are read alike at either width" {
  narrow = half_width.char_list()
  wide = full_width.char_list()
  gap = each("", " ", "a")
  for first in 0..narrow.size {
    for second in 0..narrow.size {
      expected = "{wide[first]}{gap}{wide[second]}"
      expect_alike("{narrow[first]}{gap}{narrow[second]}", expected)
      expect_alike("{narrow[first]}{gap}{wide[second]}", expected)
      expect_alike("{wide[first]}{gap}{narrow[second]}", expected)
    }
  }
}

test "every kana keeps its voicing mark across any spaces" {
  kana = chars_where(c => unicode.is_letter(c) and unicode.script(c) is :hiragana | :katakana)
  expect kana.size > 200
  for space in [" ", "\u{a0}", "\u{200b}", " \u{200b}\u{3000}"] {
    for mark in ["\u{3099}", "\u{309a}", "ﾞ", "ﾟ"] {
      for letter in kana { expect_alike("{letter}{space}{mark}ン", "{letter}{mark}ン") }
    }
  }
}

test "a voicing mark joins no other words, and crosses no punctuation" {
  expect words_of("tea \u{3099}bowl") == ["tea", "bowl"]
  expect words_of("カ、 \u{3099}ラス") == ["カ", "ラス"]
}

test "each sign that stands for an apostrophe is read as one, wherever it is" (parts: List<Text>) {
  sign = each("ʿ", "ʾ", "ʻ", "ʼ", "‘", "’")
  expect_alike(parts.join(sign), parts.join("'"))
  neighbors = ["", " ", "a", "1", "北", "カ", "\u{3099}", "\u{304}"]
  for before in neighbors {
    for after in neighbors { expect_alike("{before}{sign}{after}", "{before}'{after}") }
  }
}
