// Reads a type-1 (RPN) query with Bib-1 attributes. Anything that the server can't honor fails with
// a Diagnostic, since ignoring it would answer a different question.
import ./ber { Element, Malformed, context }
import ./catalogue { Term }
import ./dates
import ./diagnostic { Condition, Diagnostic }
import ./object { Field }
import ./query { Operator, Query }
import ./span { Relation, Span, all_years }
import ./words { segments_of, words_of }

// These bound the work that one search can ask for.
pub const max_operators = 100
const max_words = 256

const bib1_attributes = "1.2.840.10003.3.1"

// How much of the query has been read.
data Counts { operators: Size = 0, words: Size = 0 }

pub fn decode(query: Element) -> Query {
  // Type 101 has the same form as type 1.
  if query.tag != context(1) and query.tag != context(101) {
    fail Diagnostic(:unsupported_query_type, "{query.tag.number}")
  }

  [attribute_set, structure] = query.children() else fail Malformed {}
  check_attribute_set(attribute_set)
  var counts = Counts {}
  decode_structure(structure, edit counts)
}

fn check_attribute_set(element: Element) {
  id = element.object_identifier()
  if id != bib1_attributes { fail Diagnostic(:unsupported_attribute_set, id) }
}

// allow(may-not-terminate): each level counts as an operator, and those are limited.
fn decode_structure(structure: Element, edit counts: Counts) -> Query {
  if structure.tag == context(0) { return decode_operand(structure.only_child(), edit counts) }
  [left, right, operator] = structure.children() else fail Malformed {}
  if structure.tag != context(1) or operator.tag != context(46) { fail Malformed {} }

  counts.operators += 1
  if counts.operators > max_operators { fail Diagnostic(:too_many_operators, "{max_operators}") }
  :combined(
    decode_operator(operator.only_child()),
    decode_structure(left, edit counts),
    decode_structure(right, edit counts),
  )
}

fn decode_operator(operator: Element) -> Operator {
  match operator.context_number() {
    0 => :both
    1 => :either
    2 => :first_only
    else => fail Diagnostic(:unsupported_operator, "{operator.tag.number}")
  }
}

fn decode_operand(operand: Element, edit counts: Counts) -> Query {
  match operand.context_number() {
    102 => {
      query = decode_term(operand)
      word_count = if query is :term(term) { term.words.size } else { 1 }
      if counts.words + word_count > max_words { fail Diagnostic(:too_many_words, "{max_words}") }

      counts.words += word_count
      query
    }
    31 => :result_set(operand.octets())
    214 => fail Diagnostic(:unsupported_restriction)
    else => fail Malformed {}
  }
}

fn decode_term(operand: Element) -> Query {
  [attributes, value] = operand.children() else fail Malformed {}
  if attributes.tag != context(44) { fail Malformed {} }
  if decode_period_search(attributes, value) is some(query) { return query }

  var term = Term { fields: copy Field.all, words: decode_words(value), is_truncated: false }
  read_attributes(attributes, (kind, number) => apply_attribute(edit term, kind, number))
  :term(term)
}

fn read_attributes<E>(attributes: Element, apply: fn(Int, Int) fails E) {
  var seen = Set<Int>()
  for attribute in attributes.children() {
    if attribute.optional(1) is some(attribute_set) { check_attribute_set(attribute_set) }
    if attribute.optional(224) is not none { fail Diagnostic(:unsupported_complex_attribute) }
    kind = attribute.required(120).integer()
    if not seen.add(kind) { fail Diagnostic(:repeated_attribute, "{kind}") }
    apply(kind, attribute.required(121).integer())
  }
}

// Looks ahead for an attribute's value. What's wrong with the list is left for `read_attributes`.
fn peek_attribute(attributes: Element, kind: Int) -> Int? {
  {
    for attribute in attributes.children() {
      if attribute.required(120).integer() == kind { return attribute.required(121).integer() }
    }
  } catch _ {}

  none
}

const always_matches = 103

// Returns none if the attributes ask for a search of words.
fn decode_period_search(attributes: Element, value: Element) -> Query? {
  if peek_attribute(attributes, 1) is not some(30 | 31) { return none }
  code = peek_attribute(attributes, 2) else 3  // equal is the default
  relation: Relation = match code {
    1 => :less
    2 => :less_or_equal
    3 if peek_attribute(attributes, 4) == 4 => :equal  // with the structure "year"
    4 => :greater_or_equal
    5 => :greater
    103 | 104 => :within
    else => return none
  }

  read_attributes(attributes, (kind, number) => match (kind, number) {
    (1 | 2, _) => {}  // read above
    (4, 1) => {}      // A period may be a phrase of several words.
    (5, 1) => fail Diagnostic(:truncated_period, "a period can't be truncated")
    else => check_attribute(kind, number)
  })

  :period(relation, if code == always_matches { all_years } else { decode_period(value) })
}

fn decode_period(value: Element) -> Span {
  match value.context_number() {
    45 | 216 => {
      bytes = value.octets()
      text = bytes.utf8() else fail Diagnostic(:not_a_period, bytes)
      dates.read(text) else fail Diagnostic(:not_a_period, bytes)
    }
    215 => {
      year = value.integer()
      span.between(year, year) else refuse(:not_a_period, year)
    }
    else => fail Diagnostic(:unsupported_term_type, "{value.tag.number}")
  }
}

fn decode_words(value: Element) -> List<List<Text>> {
  bytes = match value.context_number() {
    45 | 216 => value.octets()
    215 => "{value.integer()}".into_bytes()
    else => fail Diagnostic(:unsupported_term_type, "{value.tag.number}")
  }

  words = words_of(bytes.utf8() else fail Diagnostic(:malformed_term, "it isn't UTF-8"))
  if words.is_empty() {
    fail Diagnostic(:malformed_term, "it has no letters or digits")
  }

  words.map(word => segments_of(word))
}

fn apply_attribute(edit term: Term, kind: Int, value: Int) {
  match (kind, value) {
    (1, _) => term.fields = fields_for_use(value) else refuse(:unsupported_use, value)
    (4, 1) if term.words.size == 1 => {}  // A phrase of one word is just a word.
    (5, 1) => term.is_truncated = true
    else => check_attribute(kind, value)
  }
}

// Accepts the attributes that make no difference to a search.
fn check_attribute(kind: Int, value: Int) {
  match (kind, value) {
    (2, 3) => {}  // equal
    (2, _) => refuse(:unsupported_relation, value)
    (3, 3) => {}  // any position in the field
    (3, _) => refuse(:unsupported_position, value)
    (4, 2 | 4 | 6) => {}  // word, year or word list
    (4, _) => refuse(:unsupported_structure, value)
    (5, 100) => {}  // don't truncate
    (5, _) => refuse(:unsupported_truncation, value)
    (6, 1) => {}  // incomplete subfield
    (6, _) => refuse(:unsupported_completeness, value)
    else => refuse(:unsupported_attribute_type, kind)
  }
}

fn refuse(condition: Condition, value: Int) -> never { fail Diagnostic(condition, "{value}") }

fn fields_for_use(use: Int) -> List<Field>? {
  match use {
    4 => [:title]
    1 | 1003 => [:maker]                  // personal name or author
    30 | 31 => [:date]                    // date or date of publication
    1031 => [:materials]                  // material type
    5000 => [:location]                   // Bib-1 has nothing for this, so it's the server's own.
    5001 => [:previous_location]          // So is this.
    1016 | 1017 | 1035 => copy Field.all  // any, server's choice or anywhere
    else => none
  }
}
