// Recognizes a place however it's written, so that start-up can refuse a file that would give away
// a confidential location. No search uses this.
import unicode
import ./words { is_apostrophe_letter, is_mark, is_voicing_mark, is_word_char, words_of }

// Gives the same text however a place is punctuated or spaced, except between two digits.
pub fn place_key(place: Str) -> Text {
  if place.is_empty() { return "" }  // Many locations are, so this shortens start-up.
  pieces_of(place).join("")
}

// Whether a reader would see, anywhere in the text, the place that has this key.
pub fn mentions(text: Str, key: Str) -> Bool {
  pieces = pieces_of(text)
  for start in 0..pieces.size {
    var rest = key
    for piece in pieces[start..] {
      rest = rest.strip_prefix(piece) else break
      if rest.is_empty() { return true }
    }
  }

  false
}

// Splits text wherever the mention of a place may begin or end. Chinese and Thai have no spaces,
// and Korean and Hebrew join "in" to its noun. So only digits and letters that have case stay
// together, and any other character of a word is a piece by itself. What's between two words is
// left out, but between two digits it becomes a space, since 1-12 isn't 11-2.
pub fn pieces_of(text: Str) -> List<Text> {
  var pieces = List<Text>(), was_digit = false
  for word in words_of(rejoin_letters(text)) {
    if was_digit and word.decode_char(0) is some((first, _)) and unicode.is_digit(first) {
      pieces.push(" ")
    }

    var piece = ""
    for c in word.chars {
      was_digit = unicode.is_digit(c)
      if was_digit or unicode.is_lower(c) or unicode.is_upper(c) {
        piece.push_char(c)
      } else {
        pieces.push(replace(edit piece, ""))
        pieces.push("{c}")
      }
    }

    pieces.push(piece)
  }

  pieces.retain(piece => not piece.is_empty())
  pieces
}

// A letter such as й or ガ may be written as several characters, and would fold to another letter
// if punctuation or a space came between them. So this moves any such gap to the end of the letter.
// A search closes up only spaces, and only in unspaced text. This goes further because no change of
// punctuation may get a location past a check, in any script.
fn rejoin_letters(text: Str) -> Text {
  if text.is_ascii() { return text }
  var joined = "", gap = ""
  for c in text.chars {
    if not is_word_char(c) or is_apostrophe_letter(c) {
      gap.push_char(c)
      continue
    }

    if not gap.is_empty() and not continues_letter(c) {
      joined.add(gap)
      gap.clear()
    }

    joined.push_char(c)
  }

  joined
}

// Besides marks, Unicode composes Hangul's vowels and final consonants, and a vowel of Kirat Rai.
fn continues_letter(c: Char) -> Bool {
  is_mark(c) or is_voicing_mark(c) or c is '\u{1161}'..='\u{11c2}' | '\u{16d67}'
}

expect pieces_of("第12収蔵庫, Shelf 3b") == ["第", "12", "収", "蔵", "庫", "shelf", "3b"]
expect place_key("H.S.V. 3, case 1-12") == "hsv3case1 12"
