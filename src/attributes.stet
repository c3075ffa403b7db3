// What a term's Bib-1 attributes mean, and which of them each kind of search honors.
import ./ber { Element, Malformed }
import ./catalogue { Term }
import ./diagnostic { Condition, Diagnostic }
import ./object { Field }
import ./span { Relation }

const bib1_attributes = "1.2.840.10003.3.1"

pub fn check_attribute_set(element: Element) {
  id = element.object_identifier()
  if id != bib1_attributes { fail Diagnostic(:unsupported_attribute_set, id) }
}

// The types of attribute, and what a client is told if it gives one a value that isn't supported.
table Kind     | code: Int | refusal: Condition {
  use          | 1         | :unsupported_use
  relation     | 2         | :unsupported_relation
  position     | 3         | :unsupported_position
  structure    | 4         | :unsupported_structure
  truncation   | 5         | :unsupported_truncation
  completeness | 6         | :unsupported_completeness
}

fn Kind.unsupported(self, value: Int) -> Diagnostic { Diagnostic(@refusal, "{value}") }

// The values of the relation attribute.
pub table Comparison | code: Int | relation: Relation {
  less               | 1         | :less
  less_or_equal      | 2         | :less_or_equal
  equal              | 3         | :equal
  greater_or_equal   | 4         | :greater_or_equal
  greater            | 5         | :greater
  always_matches     | 103       | :within  // Its period is all years, whatever the term.
  within             | 104       | :within
}

type Attribute =
  | fields(List<Field>)
  | comparison(Comparison)
  | phrase(value: Int)
  | year
  | right_truncation
  | no_effect
  | unsupported(Kind, value: Int)
  | refused(Diagnostic)  // for something other than its value
  | malformed

fn Kind.meaning(self, value: Int) -> Attribute {
  match (self, value) {
    (:use, 4) => :fields([:title])
    (:use, 1 | 1003) => :fields([:maker])                  // personal name or author
    (:use, 30 | 31) => :fields([:date])                    // date or date of publication
    (:use, 1031) => :fields([:materials])                  // material type
    (:use, 5000) => :fields([:location])                   // the server's own, as Bib-1 has none
    (:use, 5001) => :fields([:previous_location])          // likewise
    (:use, 1016 | 1017 | 1035) => :fields(copy Field.all)  // any, server's choice or anywhere
    (:relation, _) if Comparison.all.first_where(one => one.code == value) is some(comparison) =>
      :comparison(comparison)
    (:position, 3) => :no_effect  // any position in the field
    (:structure, 1) => :phrase(value)
    (:structure, 2 | 6) => :no_effect  // word or word list
    (:structure, 4) => :year
    (:truncation, 1) => :right_truncation
    (:truncation, 100) => :no_effect  // don't truncate
    (:completeness, 1) => :no_effect  // incomplete subfield
    else => :unsupported(self, value)
  }
}

// A term's attributes, in the order that they were sent. A client is told of the first one that
// can't be honored, but which that is depends on the kind of search, and a later attribute may
// decide that. So reading them never fails, and each fault is kept in its place in the list.
pub type Attributes { list: List<Attribute> }

pub fn Attributes.read(encoded: Element) -> Attributes {
  var list = List<Attribute>(), seen = Set<Int>()
  {
    for element in encoded.children() {
      if fault_in_form(element) is some(fault) { list.push(fault) }
      code = element.required(120).integer()
      list.push(
        if seen.add(code) {
          read_value(element, code)
        } else {
          :refused(Diagnostic(:repeated_attribute, "{code}"))
        }
      )
    }
  } catch Malformed(_) {
    list.push(:malformed)  // The list, or an attribute's type, can't be read, so this is the last.
  }

  Attributes { list }
}

// An attribute can't be from another set, or be complex. If it is, it's still read as far as it can
// be, and counts toward the kind of search.
fn fault_in_form(element: Element) -> Attribute? {
  {
    if element.optional(1) is some(attribute_set) { check_attribute_set(attribute_set) }
    if element.optional(224) is not none { fail Diagnostic(:unsupported_complex_attribute) }
  } catch fault {
    return match fault {
      Diagnostic(why) => :refused(why)
      Malformed(_) => :malformed
    }
  }

  none
}

fn read_value(element: Element, code: Int) -> Attribute {
  value = element.required(121).integer() catch Malformed(_) { return :malformed }
  kind = Kind.all.first_where(one => one.code == code)
    else return :refused(Diagnostic(:unsupported_attribute_type, "{code}"))
  kind.meaning(value)
}

// Returns none if they ask for a search of words.
pub fn Attributes.period_comparison(self) -> Comparison? {
  var is_date = false, is_year = false, comparison = Comparison.equal
  for attribute in @list {
    match attribute {
      :fields(fields) => is_date = fields == [:date]
      :comparison(given) => comparison = given
      :year => is_year = true
      :unsupported(:relation, _) => return none
      else => {}
    }
  }

  if is_date and (is_year or comparison is not :equal) { comparison } else { none }
}

// Fails at the first attribute that a search by period can't honor. A period may be a phrase.
pub fn Attributes.check_for_period(self) {
  for attribute in @list {
    attribute.check()
    if attribute is :right_truncation {
      fail Diagnostic(:truncated_period, "a period can't be truncated")
    }
  }
}

// Fails at the first attribute that a search for these words can't honor.
pub fn Attributes.term_for(self, take words: List<List<Text>>) -> Term {
  var term = Term { fields: copy Field.all, words, is_truncated: false }
  for attribute in @list {
    attribute.check()
    match attribute {
      :fields(fields) => term.fields = fields
      :right_truncation => term.is_truncated = true
      :comparison(given) if given is not :equal => fail Kind.relation.unsupported(given.code)
      // A phrase of one word is just a word.
      :phrase(value) if term.words.size != 1 => fail Kind.structure.unsupported(value)
      else => {}
    }
  }

  term
}

// Fails if no search could honor it.
fn Attribute.check(self) {
  match self {
    :fields(_) | :comparison(_) | :phrase(_) | :year | :right_truncation | :no_effect => {}
    :unsupported(kind, value) => fail kind.unsupported(value)
    :refused(why) => fail why
    :malformed => fail Malformed {}
  }
}
