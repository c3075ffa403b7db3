// Reads the span of a date such as "late 18th century". Either all of the date is understood, or it
// has no span.
import unicode
import ./span { Span, between }

pub fn read(date: Str) -> Span? {
  lower = date.lower_ascii()
  tokens = tokens_of(lower)
  match tokens {
    [digits] => year(try number(digits), :ad)  // A lone number is a year, however short.
    ["c" | "ca", ".", ..] => circa(try part_or_range(tokens[2..]))
    ["c" | "ca" | "circa", ..] => circa(try part_or_range(tokens[1..]))
    else => part_or_range(tokens)
  }
}

// Adds five years on each side, and a year 0 isn't one of them.
fn circa(span: Span) -> Span? {
  first = span.first - if 1 <= span.first <= 5 { 6 } else { 5 }
  last = span.last + if -5 <= span.last <= -1 { 6 } else { 5 }
  between(first, last)
}

// A part may have hyphens of its own, so each hyphen is tried as the one that joins two parts.
fn part_or_range(tokens: [Str]) -> Span? {
  whole = part_of(tokens)
  if whole.era is none and whole.has_short_year() { return none }
  if whole.span() is some(span) { return span }
  for at, token in tokens {
    if token is not "-" | "–" | "to" { continue }
    if range(part_of(tokens[..at]), part_of(tokens[at + 1..])) is some(span) { return span }
  }

  none
}

fn range(first: Part, second: Part) -> Span? {
  if first.is_day() and second.is_day() and first.tokens > second.tokens { return none }

  // The 17 of "17-18th century" is a century too.
  if first.is_short_number() and second.tokens is [.., "century"] {
    return until(try years_of_century(try number(first.tokens[0]), second.era else :ad), second)
  }

  has_era = first.era is not none or second.era is not none
  if not has_era and first.has_short_year() { return none }
  start = try first.span_before(second)
  as_written = if has_era or not second.has_short_year() { until(start, second) } else { none }
  full_year = expanded_year(first, second) else return as_written
  expanded = until(start, Part { tokens: [full_year], era: second.era })
  if second.era is none { return expanded }

  // With an era, the two digits are also a year by themselves, and "1750-25 BC" could end in
  // either.
  if expanded is none {
    as_written
  } else if as_written is none or as_written == expanded {
    expanded
  } else {
    none
  }
}

fn until(start: Span, end: Part) -> Span? { between(start.first, (try end.span()).last) }

// Returns the "1725" of "1715-25".
fn expanded_year(first: Part, second: Part) -> Text? {
  [full] = first.tokens else return none
  [short] = second.tokens else return none
  if first.era is not none or full.size != 4 or short.size != 2 { return none }
  full.first_bytes(2) + short
}

// Splits a date into numbers, words and single signs, without its spaces or its eras' full stops.
fn tokens_of(date: Str) -> List<Str> {
  var tokens = List<Str>(), rest = after_spaces(date)
  while next_token(rest) is some((token, after)) {
    tokens.push(token)
    rest = after_spaces(after)
  }

  tokens
}

fn after_spaces(text: Str) -> Str { unicode.split_prefix_where(text, c => c.is_space()).1 }

// Returns the first token, and the text after it.
fn next_token(text: Str) -> (Str, Str)? {
  (first, size) = try text.decode_char(0)
  if first is '0'..='9' { return unicode.split_prefix_where(text, c => c is '0'..='9') }
  if first is '\u{2010}' | '\u{2011}' { return ("-", text[size..]) }
  if first is not 'a'..='z' { return (text[..size], text[size..]) }

  for era in ["bce", "bc", "ce", "ad"] {
    if after_initials(text, era) is some(rest) { return (era, rest) }
  }

  unicode.split_prefix_where(text, c => c is 'a'..='z')
}

// Each initial may have a full stop, as in "b.c." or "b. c".
fn after_initials(text: Str, initials: Str) -> Str? {
  var rest = text
  for letter in initials.chars {
    rest = after_spaces(rest)
    if rest.next_char() != letter { return none }
    rest = rest.trim_prefix(".")
  }

  if rest.get(0) is some('a'..='z') { none } else { rest }
}

type Era = bc | ad

// A date that isn't a range. Its tokens leave out its era.
data Part { tokens: [Str], era: Era? }

fn part_of(tokens: [Str]) -> Part {
  match tokens {
    ["ad", _] => Part { tokens: tokens[1..], era: :ad }
    [.., "ad" | "ce"] => Part { tokens: tokens[..tokens.size - 1], era: :ad }
    [.., "bc" | "bce"] => Part { tokens: tokens[..tokens.size - 1], era: :bc }
    else => Part { tokens, era: none }
  }
}

fn Part.span(self) -> Span? {
  era = @era else :ad
  match @tokens {
    [digits] => year(try number(digits), era)
    [digits, "年"] if @era is none => year(try number(digits), era)
    [digits, "s"] if @era is none => decade(try number(digits))
    [digits, "-", month, "-", day] if @era is none and day_exists(digits, month, day) =>
      year(try number(digits), era)
    [.., "century"] => century(@tokens[..@tokens.size - 1], era)
    else => none
  }
}

// The first part of a range may leave out the second's era, or its word "century".
fn Part.span_before(self, second: Part) -> Span? {
  era = if @era is none and second.era == :bc { second.era } else { @era }
  if Part { tokens: @tokens, era }.span() is some(span) { return span }
  if second.tokens is [.., "century"] { century(@tokens, era else :ad) } else { none }
}

fn Part.is_day(self) -> Bool { @tokens is [_, "-", _, "-", _] }

fn Part.is_short_number(self) -> Bool { @era is none and @tokens is [digits] and digits.size <= 2 }

// With no era in the date, it's more likely a century, a month or a year's last digits, as in
// "C19", "12-1985" or "60s".
fn Part.has_short_year(self) -> Bool {
  @tokens is [digits] | [digits, "年" | "s"] and digits.size <= 2
}

// The number of a year or a century, in either era.
type Count = Int where 1 <= it <= 9_999_999

// Only a year of four digits is padded. "05" is more likely a month, or short for 1905.
fn number(digits: Str) -> Count? {
  if digits.starts_with("0") and digits.size != 4 { return none }
  Count.of(try digits.to_int())
}

fn year(count: Count, era: Era) -> Span? {
  signed = if era is :bc { -count } else { count }
  between(signed, signed)
}

// The 1700s are taken as a century.
fn decade(first: Count) -> Span? {
  if first % 10 != 0 { return none }
  between(first, first + if first % 100 == 0 { 99 } else { 9 })
}

fn day_exists(year_digits: Str, month: Str, day: Str) -> Bool {
  days = match month {
    "01" | "03" | "05" | "07" | "08" | "10" | "12" => 31
    "04" | "06" | "09" | "11" => 30
    // The date may be Julian, so 1700 is a leap year too.
    "02" => if number(year_digits) is some(count) and count % 4 == 0 { 29 } else { 28 }
    else => return false
  }

  year_digits.size == 4 and day.size == 2 and day.to_int() is some(nth) and 1 <= nth <= days
}

// Reads what comes before the word "century", such as "mid-18th".
fn century(tokens: [Str], era: Era) -> Span? {
  [.., digits, suffix] = tokens else return none
  count = try number(digits)
  if suffix != ordinal_suffix(count) { return none }
  (from, to) = match tokens[..tokens.size - 2] {
    [] => (0, 99)
    ["early"] | ["early", "-"] => (0, 32)
    ["mid"] | ["mid", "-"] => (33, 66)
    ["late"] | ["late", "-"] => (67, 99)
    else => return none
  }

  years_of_century(count, era, from, to)
}

// How far a year is into its century.
type Offset = Int where 0 <= it <= 99

fn years_of_century(count: Count, era: Era, from: Offset = 0, to: Offset = 99) -> Span? {
  // There's no year 0, so the first century of each era is a year short.
  match era {
    :ad => between(max(100 * (count - 1) + from, 1), 100 * (count - 1) + to)
    :bc => between(1 - 100 * count + from, min(1 - 100 * count + to, -1))
  }
}

fn ordinal_suffix(count: Count) -> Str {
  if count % 100 is 11..=13 { return "th" }
  match count % 10 {
    1 => "st"
    2 => "nd"
    3 => "rd"
    else => "th"
  }
}
