// Why a request, or one of its records, can't be served. The codes are those of Bib-1.

pub table Condition             | code: u8 {
  interrupted                   | 2
  too_many_words                | 5
  too_many_operators            | 6
  out_of_range                  | 13
  over_preferred_size           | 16
  over_exceptional_size         | 17
  result_set_exists             | 21
  naming_not_agreed             | 22
  unsupported_element_set       | 25
  element_set_not_generic       | 26
  no_such_result_set            | 30
  unsupported_query_type        | 107
  unsupported_operator          | 110
  too_many_databases            | 111
  too_many_result_sets          | 112
  unsupported_attribute_type    | 113
  unsupported_use               | 114
  unsupported_relation          | 117
  unsupported_structure         | 118
  unsupported_position          | 119
  unsupported_truncation        | 120
  unsupported_attribute_set     | 121
  unsupported_completeness      | 122
  repeated_attribute            | 123
  truncated_period              | 123
  malformed_term                | 125
  not_a_period                  | 126
  illegal_name                  | 128
  unsupported_term_type         | 229
  no_such_database              | 235
  unsupported_record_syntax     | 239
  unsupported_additional_ranges | 243
  unsupported_composition       | 244
  unsupported_restriction       | 245
  unsupported_complex_attribute | 246
}

// The detail is short, so that a diagnostic fits in the smallest message.
pub type Detail = List<u8> where it.size <= 64

pub type Diagnostic { pub readonly condition: Condition, pub readonly detail: Detail }

// The detail often repeats what the client sent, so it's cut short and kept to the printable ASCII
// that version 2 allows.
pub fn Diagnostic.new(condition: Condition, detail: [u8] = []) -> Diagnostic {
  claim result.condition == condition

  printable = detail.first_items(64).map(byte => if 0x20 <= byte < 0x7f { byte } else { u8('?') })
  Diagnostic { condition, detail: printable }
}

expect Diagnostic(:malformed_term, "é\n{"x".repeat(99)}").detail == "???{"x".repeat(61)}"
