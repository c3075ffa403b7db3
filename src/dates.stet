// Reads the span of a date such as "late 18th century". Either all of the date is understood, or it
// has no span.
import unicode
import ./span { Span, between }

pub fn read(date: Str) -> Span? {
  lower = date.lower_ascii()
  tokens = tokens_of(lower)
  allows_short = allows_short_years(tokens)
  match tokens {
    ["c" | "ca", ".", ..] => circa(try part_or_range(tokens[2..], allows_short))
    ["c" | "ca" | "circa", ..] => circa(try part_or_range(tokens[1..], allows_short))
    else => part_or_range(tokens, allows_short)
  }
}

// A short number is a year only if it's the whole date, or the date names an era. Otherwise it's
// more likely a century, a month or a year's last digits, as in "C19", "12-1985" or "60s".
fn allows_short_years(tokens: [Str]) -> Bool {
  tokens.size == 1 or tokens.any(token => era_named(token) is not none)
}

fn is_short(digits: Str) -> Bool { digits.size <= 2 }

// Adds five years on each side, and a year 0 isn't one of them.
fn circa(span: Span) -> Span? {
  first = span.first - if 1 <= span.first <= 5 { 6 } else { 5 }
  last = span.last + if -5 <= span.last <= -1 { 6 } else { 5 }
  between(first, last)
}

// A part may have hyphens of its own, so each hyphen is tried as the one that joins two parts.
fn part_or_range(tokens: [Str], allows_short: Bool) -> Span? {
  if part_of(tokens, allows_short).span() is some(span) { return span }
  for at, token in tokens {
    if token is not "-" | "–" | "to" { continue }
    first = part_of(tokens[..at], allows_short)
    second = part_of(tokens[at + 1..], allows_short)
    if range(first, second) is some(span) { return span }
  }

  none
}

fn range(first: Part, second: Part) -> Span? {
  start = try first.span_before(second)
  if days_run_backwards(first, second) { return none }
  sole_reading(join(start, second.span()), join(start, second.shortened_after(first)))
}

// A span has only years, so it can't show that two days of one year are out of order.
fn days_run_backwards(first: Part, second: Part) -> Bool {
  first.day() is some(from) and second.day() is some(to) and from > to
}

fn join(start: Span, end: Span?) -> Span? { between(start.first, (try end).last) }

// "1750-25 BC" could end in 25 BC or in 1725 BC, so it has no span.
fn sole_reading(one: Span?, other: Span?) -> Span? {
  if one is not none and other is not none and one != other { return none }
  one else other
}

// Splits a date into numbers, words and single signs, without its spaces or its eras' full stops.
fn tokens_of(date: Str) -> List<Str> {
  var tokens = List<Str>(), rest = after_spaces(date)
  while next_token(rest) is some((token, after)) {
    tokens.push(token)
    rest = after_spaces(after)
  }

  tokens
}

fn after_spaces(text: Str) -> Str { unicode.split_prefix_where(text, c => c.is_space()).1 }

// Returns the first token, and the text after it.
fn next_token(text: Str) -> (Str, Str)? {
  (first, size) = try text.decode_char(0)
  if first is '0'..='9' { return unicode.split_prefix_where(text, c => c is '0'..='9') }
  if first is '\u{2010}' | '\u{2011}' { return ("-", text[size..]) }
  if first is not 'a'..='z' { return (text[..size], text[size..]) }

  for era in ["bce", "bc", "ce", "ad"] {
    if after_initials(text, era) is some(rest) { return (era, rest) }
  }

  unicode.split_prefix_where(text, c => c is 'a'..='z')
}

// Each initial may have a full stop, as in "b.c." or "b. c".
fn after_initials(text: Str, initials: Str) -> Str? {
  var rest = text
  for letter in initials.chars {
    rest = after_spaces(rest)
    if rest.next_char() != letter { return none }
    rest = rest.trim_prefix(".")
  }

  if rest.get(0) is some('a'..='z') { none } else { rest }
}

type Era = bc | ad

fn era_named(token: Str) -> Era? {
  match token {
    "ad" | "ce" => :ad
    "bc" | "bce" => :bc
    else => none
  }
}

// A date that isn't a range. Its tokens leave out its era, and `allows_short` is what
// `allows_short_years` says of the whole date.
data Part { tokens: [Str], era: Era?, allows_short: Bool }

fn part_of(tokens: [Str], allows_short: Bool) -> Part {
  match tokens {
    ["ad", _] => Part { tokens: tokens[1..], era: :ad, allows_short }
    [.., last] if era_named(last) is some(era) => Part {
      tokens: tokens[..tokens.size - 1],
      era,
      allows_short,
    }
    else => Part { tokens, era: none, allows_short }
  }
}

fn Part.span(self) -> Span? {
  era = @era else :ad
  match @tokens {
    [digits] => year(try @year_number(digits), era)
    [digits, "年"] if @era is none => year(try @year_number(digits), era)
    [digits, "s"] if @era is none => decade(try @year_number(digits))
    [.., "century"] => century(@tokens[..@tokens.size - 1], era)
    else => year((try @day()).year, era)
  }
}

fn Part.year_number(self, digits: Str) -> Count? {
  if is_short(digits) and not @allows_short { none } else { number(digits) }
}

// The first part of a range may leave out the second's era, or its word "century".
fn Part.span_before(self, second: Part) -> Span? {
  era = if @era is none and second.era == :bc { second.era } else { @era }
  borrowed = if second.tokens is [.., "century"] { @as_century(era else :ad) } else { none }
  borrowed else Part { ..self, era }.span()
}

// Reads the "late 17th" of "late 17th-18th century", or the "17" of "17-18th century".
fn Part.as_century(self, era: Era) -> Span? {
  match @tokens {
    [digits] if @era is none and is_short(digits) => years_of_century(try number(digits), era)
    else => century(@tokens, era)
  }
}

// Reads the "25" of "1715-25" as 1725.
fn Part.shortened_after(self, first: Part) -> Span? {
  [full] = first.tokens else return none
  [ending] = @tokens else return none
  if first.era is not none or full.size != 4 or ending.size != 2 { return none }
  year(try number(full.first_bytes(2) + ending), @era else :ad)
}

data Day { year: Count, month: Int, day: Int }

Day is Ordered

// Reads a day that exists, such as "1720-03-05".
fn Part.day(self) -> Day? {
  [yyyy, "-", mm, "-", dd] = @tokens else return none
  if @era is not none or yyyy.size != 4 or mm.size != 2 or dd.size != 2 { return none }
  date = Day { year: try number(yyyy), month: try mm.to_int(), day: try dd.to_int() }
  if date.exists() { date } else { none }
}

fn Day.exists(self) -> Bool {
  days = match @month {
    1 | 3 | 5 | 7 | 8 | 10 | 12 => 31
    4 | 6 | 9 | 11 => 30
    // The date may be Julian, so 1700 is a leap year too.
    2 => if @year % 4 == 0 { 29 } else { 28 }
    else => return false
  }

  1 <= @day <= days
}

// The number of a year or a century, in either era.
type Count = Int where 1 <= it <= 9_999_999

// Only a year of four digits is padded. "05" is more likely a month, or short for 1905.
fn number(digits: Str) -> Count? {
  if digits.starts_with("0") and digits.size != 4 { return none }
  Count.of(try digits.to_int())
}

fn year(count: Count, era: Era) -> Span? {
  signed = if era is :bc { -count } else { count }
  between(signed, signed)
}

// The 1700s are taken as a century.
fn decade(first: Count) -> Span? {
  if first % 10 != 0 { return none }
  between(first, first + if first % 100 == 0 { 99 } else { 9 })
}

// Reads what comes before the word "century", such as "mid-18th".
fn century(tokens: [Str], era: Era) -> Span? {
  [.., digits, suffix] = tokens else return none
  count = try number(digits)
  if suffix != ordinal_suffix(count) { return none }
  (from, to) = match tokens[..tokens.size - 2] {
    [] => (0, 99)
    ["early"] | ["early", "-"] => (0, 32)
    ["mid"] | ["mid", "-"] => (33, 66)
    ["late"] | ["late", "-"] => (67, 99)
    else => return none
  }

  years_of_century(count, era, from, to)
}

// How far a year is into its century.
type Offset = Int where 0 <= it <= 99

fn years_of_century(count: Count, era: Era, from: Offset = 0, to: Offset = 99) -> Span? {
  // There's no year 0, so the first century of each era is a year short.
  match era {
    :ad => between(max(100 * (count - 1) + from, 1), 100 * (count - 1) + to)
    :bc => between(1 - 100 * count + from, min(1 - 100 * count + to, -1))
  }
}

fn ordinal_suffix(count: Count) -> Str {
  if count % 100 is 11..=13 { return "th" }
  match count % 10 {
    1 => "st"
    2 => "nd"
    3 => "rd"
    else => "th"
  }
}
