// Reads a type-1 (RPN) query with Bib-1 attributes. Anything that the server can't honor fails with
// a Diagnostic, since ignoring it would answer a different question.
import ./attributes { Attributes, check_attribute_set }
import ./ber { Element, Malformed, context }
import ./dates
import ./diagnostic { Diagnostic }
import ./query { Operator, Query }
import ./span { Span, all_years }
import ./words { segments_of, words_of }

// These bound the work that one search can ask for.
pub const max_operators = 100
const max_words = 256

// How much of the query has been read.
data Counts { operators: Size = 0, words: Size = 0 }

pub fn decode(query: Element) -> Query {
  // Type 101 has the same form as type 1.
  if query.tag != context(1) and query.tag != context(101) {
    fail Diagnostic(:unsupported_query_type, "{query.tag.number}")
  }

  [attribute_set, structure] = query.children() else fail Malformed {}
  check_attribute_set(attribute_set)
  var counts = Counts {}
  decode_structure(structure, edit counts)
}

// allow(may-not-terminate): each level counts as an operator, and those are limited.
fn decode_structure(structure: Element, edit counts: Counts) -> Query {
  if structure.tag == context(0) { return decode_operand(structure.only_child(), edit counts) }
  [left, right, operator] = structure.children() else fail Malformed {}
  if structure.tag != context(1) or operator.tag != context(46) { fail Malformed {} }

  counts.operators += 1
  if counts.operators > max_operators { fail Diagnostic(:too_many_operators, "{max_operators}") }
  :combined(
    decode_operator(operator.only_child()),
    decode_structure(left, edit counts),
    decode_structure(right, edit counts),
  )
}

fn decode_operator(operator: Element) -> Operator {
  match operator.context_number() {
    0 => :both
    1 => :either
    2 => :first_only
    else => fail Diagnostic(:unsupported_operator, "{operator.tag.number}")
  }
}

fn decode_operand(operand: Element, edit counts: Counts) -> Query {
  match operand.context_number() {
    102 => {
      query = decode_term(operand)
      word_count = if query is :term(term) { term.words.size } else { 1 }
      if counts.words + word_count > max_words { fail Diagnostic(:too_many_words, "{max_words}") }

      counts.words += word_count
      query
    }
    31 => :result_set(operand.octets())
    214 => fail Diagnostic(:unsupported_restriction)
    else => fail Malformed {}
  }
}

// A period's attributes are checked before its term, and words before their attributes.
fn decode_term(operand: Element) -> Query {
  [list, term] = operand.children() else fail Malformed {}
  if list.tag != context(44) { fail Malformed {} }
  given = Attributes.read(list)
  comparison = given.period_comparison() else return :term(given.term_for(decode_words(term)))

  given.check_for_period()
  period = if comparison is :always_matches { all_years } else { decode_period(term) }
  :period(comparison.relation, period)
}

// What a term holds. Its text may not be UTF-8.
type Value = text(List<u8>) | number(Int)

fn decode_value(term: Element) -> Value {
  match term.context_number() {
    45 | 216 => :text(term.octets())  // general or characterString
    215 => :number(term.integer())
    else => fail Diagnostic(:unsupported_term_type, "{term.tag.number}")
  }
}

fn decode_period(term: Element) -> Span {
  match decode_value(term) {
    :text(bytes) => {
      text = bytes.utf8() else fail Diagnostic(:not_a_period, bytes)
      dates.read(text) else fail Diagnostic(:not_a_period, bytes)
    }
    :number(year) => span.between(year, year) else fail Diagnostic(:not_a_period, "{year}")
  }
}

fn decode_words(term: Element) -> List<List<Text>> {
  words = match decode_value(term) {
    :text(bytes) => words_of(bytes.utf8() else fail Diagnostic(:malformed_term, "it isn't UTF-8"))
    :number(number) => words_of("{number}")
  }

  if words.is_empty() {
    fail Diagnostic(:malformed_term, "it has no letters or digits")
  }

  words.map(word => segments_of(word))
}
