// Splits text into the words that a search compares.
import text_search
import unicode

// Returns the stretches of letters and numerals, in lower case and without accents.
pub fn words_of(text: Str) -> List<Text> {
  folded = fold(respell(text))
  unicode
    .split_where(folded, c => not is_word_char(c))
    .filter(word => not word.is_empty())
    .map(word => copy word)
}

// Splits one of the words that `words_of` gives, at each place where a match may begin or end. A
// *segment* is an unspaced letter with its marks, or all that's between two of those.
pub fn segments_of(word: Str) -> List<Text> {
  var segments = List<Text>(), rest: Str = word
  while next_segment(rest) is some(segment) {
    segments.push(copy segment.text)
    rest = segment.rest
  }

  segments
}

// Splits a field into *runs*, each of which is the segments that stand side by side. Punctuation
// ends a run, and so do spaces that aren't beside an unspaced letter.
pub fn runs_of(text: Str) -> List<List<Text>> {
  folded = fold(respell(text))
  var runs = List<List<Text>>(), rest: Str = folded, was_unspaced = false
  while next_segment(rest) is some(segment) {
    is_joined = (was_unspaced or segment.is_unspaced) and segment.gap.chars.all(is_space)
    if is_joined and edit runs.last() is some(run) {
      run.push(copy segment.text)
    } else {
      runs.push([copy segment.text])
    }

    rest = segment.rest
    was_unspaced = segment.is_unspaced or (is_joined and segment.text.chars.all(is_mark))
  }

  // Text that's copied from a PDF may have a space between a letter and its mark. That space
  // doesn't count, but a word still ends at it, so the run is given both ways.
  for at in 0..runs.size {
    if runs[at][1..].any(starts_with_mark) { runs.push(segments_of(runs[at].join(""))) }
  }

  runs
}

// The first segment of a folded text, with what comes before and after it.
data Segment { gap: Str, text: Str, rest: Str, is_unspaced: Bool }

fn next_segment(folded: Str) -> Segment? {
  (gap, start) = unicode.split_prefix_where(folded, c => not is_word_char(c))
  (first, first_size) = try start.decode_char(0)
  is_unspaced = is_unspaced_letter(first)
  (_, rest) = unicode.split_prefix_where(start[first_size..], c => if is_unspaced {
    is_mark(c)
  } else {
    is_word_char(c) and not is_unspaced_letter(c)
  })

  Segment { gap, text: start[..start.size - rest.size], rest, is_unspaced }
}

// Chinese, Japanese, Korean, Thai, Lao, Khmer or Burmese.
fn is_unspaced_letter(c: Char) -> Bool {
  match unicode.script(c) {
    :han | :bopomofo | :hiragana | :katakana | :hangul | :thai | :lao | :khmer | :myanmar =>
      unicode.is_letter(c) or unicode.category(c) is :letter_number
    // Unicode gives these to no one script, since Japanese has several.
    else => c is '〆' | '〱'..='〵' | '〼' | 'ー' | 'ｰ' | 'ﾞ' | 'ﾟ'
  }
}

// The voicing marks of half-width katakana count too, though Unicode has them as letters.
fn is_mark(c: Char) -> Bool {
  unicode.category(c) is :nonspacing_mark | :spacing_mark or c is 'ﾞ' | 'ﾟ'
}

fn starts_with_mark(text: Str) -> Bool { text.decode_char(0) is some((c, _)) and is_mark(c) }

fn is_space(c: Char) -> Bool { c.is_space() or c == '\u{200b}' }

// Gives the same text whatever its case and accents, and whether or not its letters are composed.
// text_search does that only for the common alphabets, so this does the rest first.
pub fn fold(text: Str) -> Text {
  composed = unicode.nfc(text)
  var plain = ""
  for c in composed.chars {
    if not is_accent(c) { plain.push_char(unicode.fold_char(c)) }
  }

  text_search.fold(plain)
}

// The marks that all scripts share, Cyrillic's own, and the invisible ones that choose a glyph.
fn is_accent(c: Char) -> Bool {
  unicode.category(c) is :nonspacing_mark
    and (unicode.script(c) is :inherited | :cyrillic or unicode.is_default_ignorable(c))
}

// Gives one spelling to what has several. Ⅷ becomes VIII, ʿ an apostrophe and half-width katakana
// full-width, and a kana is joined to its voicing mark. A numeral such as ½ or ² is set apart, so
// that "Bowl²" still has the word "bowl".
fn respell(text: Str) -> Text {
  var spelled = ""
  for c in text.chars {
    if c is '\u{3099}' | '\u{309a}' | 'ﾞ' | 'ﾟ' { drop_spaces_after_kana(edit spelled) }
    match unicode.category(c) {
      _ if is_apostrophe_letter(c) => spelled.add("'")
      _ if c is 'ｦ'..='ﾟ' => spelled.add(unicode.nfkc("{c}"))
      :letter_number => spelled.add(unicode.nfkc("{c}"))
      :other_number => spelled.add(" {c} ")
      else => spelled.push_char(c)
    }
  }

  spelled
}

fn drop_spaces_after_kana(edit text: Text) {
  var before = unicode.split_suffix_where(text, is_space).0
  end = before.size
  last = before.next_back() else return
  if unicode.script(last) is :hiragana | :katakana { text.truncate(end) }
}

// Gives the same text however a place is punctuated or spaced, except between two digits.
pub fn place_key(place: Str) -> Text { pieces_of(place).join("") }

// Whether a reader would see, anywhere in the text, the place that has this key.
pub fn mentions(text: Str, key: Str) -> Bool {
  pieces = pieces_of(text)
  for start in 0..pieces.size {
    var rest = key
    for piece in pieces[start..] {
      rest = rest.strip_prefix(piece) else break
      if rest.is_empty() { return true }
    }
  }

  false
}

// Splits text wherever the mention of a place may begin or end. Chinese and Thai have no spaces,
// and Korean and Hebrew join "in" to its noun. So only digits and letters that have case stay
// together, and any other character of a word is a piece by itself. What's between two words is
// left out, but between two digits it becomes a space, since 1-12 isn't 11-2.
fn pieces_of(text: Str) -> List<Text> {
  var pieces = List<Text>(), was_digit = false
  for word in words_of(rejoin_letters(text)) {
    if was_digit and word.decode_char(0) is some((first, _)) and unicode.is_digit(first) {
      pieces.push(" ")
    }

    var run = ""
    for c in word.chars {
      was_digit = unicode.is_digit(c)
      if was_digit or unicode.is_lower(c) or unicode.is_upper(c) {
        run.push_char(c)
      } else {
        pieces.push(replace(edit run, ""))
        pieces.push("{c}")
      }
    }

    pieces.push(run)
  }

  pieces.retain(piece => not piece.is_empty())
  pieces
}

// A letter such as й or ガ may be written as several characters, and would fold to another letter
// if punctuation or a space came between them. So this moves any such gap to the end of the letter.
fn rejoin_letters(text: Str) -> Text {
  if text.is_ascii() { return text }
  var joined = "", gap = ""
  for c in text.chars {
    if not is_word_char(c) or is_apostrophe_letter(c) {
      gap.push_char(c)
      continue
    }

    if not gap.is_empty() and not continues_letter(c) {
      joined.add(gap)
      gap.clear()
    }

    joined.push_char(c)
  }

  joined
}

// Besides marks, Unicode composes Hangul's vowels and final consonants, and a vowel of Kirat Rai.
fn continues_letter(c: Char) -> Bool { is_mark(c) or c is '\u{1161}'..='\u{11c2}' | '\u{16d67}' }

// ʻ, ʼ, ʾ and ʿ count as apostrophes, though Unicode has them as letters.
fn is_apostrophe_letter(c: Char) -> Bool { c is '\u{2bb}' | '\u{2bc}' | '\u{2be}' | '\u{2bf}' }

// Many scripts write their vowels as marks, so those are part of a word too.
fn is_word_char(c: Char) -> Bool {
  unicode.is_letter(c)
    or unicode.category(c) is :decimal_number | :letter_number | :other_number
    or is_mark(c)
}

expect words_of("Blue-and-white BOWL, c.1720") == ["blue", "and", "white", "bowl", "c", "1720"]
expect words_of("Dürer Du\u{308}rer Sèvres") == ["durer", "durer", "sevres"]
expect words_of("ΑΜΦΟΡΕΎΣ") == words_of("αμφορεύς")
expect words_of("मूर्ति 北斎").size == 2
expect words_of("Henry Ⅷ, 2½d") == ["henry", "viii", "2", "½", "d"]
expect words_of("一九〇五") == ["一九〇五"]

// These marks are part of the spelling.
expect words_of("ガラス мой कुल") == ["ガラス", "мой", "कुल"]
expect words_of(" -- ").is_empty()
expect pieces_of("第12収蔵庫, Shelf 3b") == ["第", "12", "収", "蔵", "庫", "shelf", "3b"]
expect place_key("H.S.V. 3, case 1-12") == "hsv3case1 12"
expect segments_of("伊万里bowl第112号") == ["伊", "万", "里", "bowl", "第", "112", "号"]

expect runs_of("葛飾 北斎、Edo era 1831 年")
  == [["葛", "飾", "北", "斎"], ["edo"], ["era"], ["1831", "年"]]
