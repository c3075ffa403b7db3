// The years that an object dates from, or that a search asks about.

// A year BC is negative, and 1 BC comes just before AD 1.
pub type Year = Int where -9_999_999 <= it <= 9999 and it != 0

// Both ends are included.
pub data Span { first: Year, last: Year } where first <= last

pub fn between(first: Int, last: Int) -> Span? {
  claim (result is not none) == (-9_999_999 <= first <= last <= 9999 and first != 0 and last != 0)
  claim if result is some(span) { span.first == first and span.last == last }

  if first > last { return none }
  Span { first: try Year.of(first), last: try Year.of(last) }
}

pub fn Span.in_words(self) -> Text { "{year_in_words(@first)} to {year_in_words(@last)}" }

fn year_in_words(year: Year) -> Text {
  if year < 0 { "{-year} BC" } else { "{year}" }
}

expect Span { first: -30, last: 14 }.in_words() == "30 BC to 14"
expect Span { first: -9_999_999, last: -1 }.in_words() == "9999999 BC to 1 BC"
expect Span { first: 1720, last: 1720 }.in_words() == "1720 to 1720"
