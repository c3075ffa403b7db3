// Splits text into the words that a search compares. place.stet starts from the same words, so a
// change to what `words_of` gives also changes which confidential locations are recognized.
import text_search
import unicode

// Returns the stretches of letters and numerals, in lower case and without accents.
pub fn words_of(text: Str) -> List<Text> {
  folded = fold(respell(text))
  unicode
    .split_where(folded, c => not is_word_char(c))
    .filter(word => not word.is_empty())
    .map(word => copy word)
}

// Splits one of the words that `words_of` gives, at each place where a match may begin or end. A
// *segment* is an unspaced letter with its marks, or all that's between two of those.
pub fn segments_of(word: Str) -> List<Text> {
  var segments = List<Text>(), rest: Str = word
  while next_segment(rest) is some(segment) {
    segments.push(copy segment.text)
    rest = segment.rest
  }

  segments
}

// Splits a field into *runs*, each of which is the segments that stand side by side. Punctuation
// ends a run, and so do spaces that aren't beside an unspaced letter.
pub fn runs_of(text: Str) -> List<List<Text>> {
  folded = fold(respell(text))
  var runs = List<List<Text>>(), rest: Str = folded, was_unspaced = false
  while next_segment(rest) is some(segment) {
    is_joined = (was_unspaced or segment.is_unspaced) and segment.gap.chars.all(is_space)
    if is_joined and edit runs.last() is some(run) {
      run.push(copy segment.text)
    } else {
      runs.push([copy segment.text])
    }

    rest = segment.rest
    was_unspaced = segment.is_unspaced or (is_joined and segment.text.chars.all(is_mark))
  }

  // Text that's copied from a PDF may have a space between an unspaced letter and its mark. That
  // space doesn't count, but a word may still end at it, so the run is given both ways. Only a kana
  // is always joined to its mark, by `drop_spaces_after_kana`.
  for at in 0..runs.size {
    if runs[at][1..].any(starts_with_mark) { runs.push(segments_of(runs[at].join(""))) }
  }

  runs
}

// The first segment of a folded text, with what comes before and after it.
data Segment { gap: Str, text: Str, rest: Str, is_unspaced: Bool }

fn next_segment(folded: Str) -> Segment? {
  (gap, start) = unicode.split_prefix_where(folded, c => not is_word_char(c))
  (first, first_size) = try start.decode_char(0)
  is_unspaced = is_unspaced_letter(first)
  (_, rest) = unicode.split_prefix_where(start[first_size..], c => if is_unspaced {
    is_mark(c)
  } else {
    is_word_char(c) and not is_unspaced_letter(c)
  })

  Segment { gap, text: start[..start.size - rest.size], rest, is_unspaced }
}

// Chinese, Japanese, Korean, Thai, Lao, Khmer or Burmese.
fn is_unspaced_letter(c: Char) -> Bool {
  match unicode.script(c) {
    :han | :bopomofo | :hiragana | :katakana | :hangul | :thai | :lao | :khmer | :myanmar =>
      unicode.is_letter(c) or unicode.category(c) is :letter_number
    // Unicode gives these to no one script, since Japanese has several.
    else => c is '〆' | '〱'..='〵' | '〼' | 'ー'
  }
}

pub fn is_mark(c: Char) -> Bool { unicode.category(c) is :nonspacing_mark | :spacing_mark }

// At either width. Unicode has the half-width ones as letters, and `respell` makes them marks.
pub fn is_voicing_mark(c: Char) -> Bool { c is '\u{3099}' | '\u{309a}' | 'ﾞ' | 'ﾟ' }

fn starts_with_mark(text: Str) -> Bool { text.decode_char(0) is some((c, _)) and is_mark(c) }

fn is_space(c: Char) -> Bool { c.is_space() or c == '\u{200b}' }

// Gives the same text whatever its case and accents, and whether or not its letters are composed.
// text_search does that only for the common alphabets, so this does the rest first.
pub fn fold(text: Str) -> Text {
  composed = unicode.nfc(text)
  var plain = ""
  for c in composed.chars {
    if not is_accent(c) { plain.push_char(unicode.fold_char(c)) }
  }

  text_search.fold(plain)
}

// The marks that all scripts share, Cyrillic's own, and the invisible ones that choose a glyph.
fn is_accent(c: Char) -> Bool {
  unicode.category(c) is :nonspacing_mark
    and (unicode.script(c) is :inherited | :cyrillic or unicode.is_default_ignorable(c))
}

// Gives one spelling to what has several. Ⅷ becomes VIII, ʿ an apostrophe and half-width katakana
// full-width, and a kana is joined to its voicing mark. A numeral such as ½ or ² is set apart, so
// that "Bowl²" still has the word "bowl".
fn respell(text: Str) -> Text {
  var spelled = ""
  for c in text.chars {
    if is_voicing_mark(c) { drop_spaces_after_kana(edit spelled) }
    match unicode.category(c) {
      _ if is_apostrophe_letter(c) => spelled.add("'")
      _ if c is 'ｦ'..='ﾟ' => spelled.add(unicode.nfkc("{c}"))
      :letter_number => spelled.add(unicode.nfkc("{c}"))
      :other_number => spelled.add(" {c} ")
      else => spelled.push_char(c)
    }
  }

  spelled
}

// A kana and its voicing mark make another letter, so no word ends between them. Unlike the
// spaces that `runs_of` closes up, these have to go before `fold`, which would drop the lone mark
// as an accent.
fn drop_spaces_after_kana(edit text: Text) {
  var before = unicode.split_suffix_where(text, is_space).0
  end = before.size
  last = before.next_back() else return
  if unicode.script(last) is :hiragana | :katakana { text.truncate(end) }
}

// ʻ, ʼ, ʾ and ʿ count as apostrophes, though Unicode has them as letters.
pub fn is_apostrophe_letter(c: Char) -> Bool { c is '\u{2bb}' | '\u{2bc}' | '\u{2be}' | '\u{2bf}' }

// Many scripts write their vowels as marks, so those are part of a word too.
pub fn is_word_char(c: Char) -> Bool {
  unicode.is_letter(c)
    or unicode.category(c) is :decimal_number | :letter_number | :other_number
    or is_mark(c)
}

expect words_of("Blue-and-white BOWL, c.1720") == ["blue", "and", "white", "bowl", "c", "1720"]
expect words_of("Dürer Du\u{308}rer Sèvres") == ["durer", "durer", "sevres"]
expect words_of("ΑΜΦΟΡΕΎΣ") == words_of("αμφορεύς")
expect words_of("मूर्ति 北斎").size == 2
expect words_of("Henry Ⅷ, 2½d") == ["henry", "viii", "2", "½", "d"]
expect words_of("一九〇五") == ["一九〇五"]

// These marks are part of the spelling.
expect words_of("ガラス мой कुल") == ["ガラス", "мой", "कुल"]
expect words_of(" -- ").is_empty()
expect segments_of("伊万里bowl第112号") == ["伊", "万", "里", "bowl", "第", "112", "号"]

expect runs_of("葛飾 北斎、Edo era 1831 年")
  == [["葛", "飾", "北", "斎"], ["edo"], ["era"], ["1831", "年"]]
