// The years that an object dates from, or that a search asks about.

// A year BC is negative, and 1 BC comes just before AD 1.
pub type Year = Int where -9_999_999 <= it <= 9999 and it != 0

// Both ends are included.
pub data Span { first: Year, last: Year } where first <= last

pub const all_years = Span { first: -9_999_999, last: 9999 }

pub fn between(first: Int, last: Int) -> Span? {
  claim (result is not none) == (-9_999_999 <= first <= last <= 9999 and first != 0 and last != 0)
  claim if result is some(span) { span.first == first and span.last == last }

  if first > last { return none }
  Span { first: try Year.of(first), last: try Year.of(last) }
}

pub type Relation = less | less_or_equal | equal | greater_or_equal | greater | within

spec fn Span.has(self, year: Int) -> Bool { @first <= year <= @last and year != 0 }

// What each relation means, year by year.
pub spec fn Span.relates(self, relation: Relation, period: Span) -> Bool {
  match relation {
    :less => any year: Int { @has(year) and year < period.first }
    :less_or_equal => any year: Int { @has(year) and year <= period.last }
    :equal => any year: Int { @has(year) and period.has(year) }
    :greater_or_equal => any year: Int { @has(year) and year >= period.first }
    :greater => any year: Int { @has(year) and year > period.last }
    :within => every year: Int {
      if @has(year) { period.has(year) }
    }
  }
}

pub fn Span.fits(self, relation: Relation, period: Span) -> Bool {
  claim result == @relates(relation, period)

  // If any year decides the answer, then one of these does.
  prove @has(@first) and @has(@last) and period.has(period.first)
  match relation {
    :less => @first < period.first
    :less_or_equal => @first <= period.last
    :equal => @first <= period.last and @last >= period.first
    :greater_or_equal => @last >= period.first
    :greater => @last > period.last
    :within => @first >= period.first and @last <= period.last
  }
}

// No span slips between searches: it's within a period unless it begins before it or ends after it.
pub proof fn no_span_is_missed(span: Span, period: Span) {
  claim span.fits(:within, period) == not (span.fits(:less, period) or span.fits(:greater, period))
  claim if span.fits(:within, period) { span.fits(:equal, period) }
  claim span.fits(:within, all_years)
}

pub fn Span.in_words(self) -> Text { "{year_in_words(@first)} to {year_in_words(@last)}" }

fn year_in_words(year: Year) -> Text {
  if year < 0 { "{-year} BC" } else { "{year}" }
}

expect Span { first: -30, last: 14 }.in_words() == "30 BC to 14"
expect Span { first: -9_999_999, last: -1 }.in_words() == "9999999 BC to 1 BC"
expect Span { first: 1720, last: 1720 }.in_words() == "1720 to 1720"
