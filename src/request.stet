// Reads the messages that a client sends. The numbers are the tags in the standard's ASN.1.
import ./agreement { Proposal, Services }
import ./ber { Element, Malformed }
import ./diagnostic { Diagnostic }
import ./query { Query }
import ./rpn

pub const max_request_size = 64 << 10

// A response repeats its request's reference id, so that has to fit in the smallest message.
pub type ReferenceId = List<u8> where it.size <= 64

pub data Request { reference_id: ReferenceId?, operation: Operation }

// `unsupported` is any other message, such as a Scan, a Sort or a response.
pub type Operation = init(Proposal) | search(Search) | present(Present) | close | unsupported

pub data Search {
  result_set: List<u8>,
  may_replace: Bool,
  databases: List<List<u8>>,
  query: ParsedQuery,
  piggyback: Piggyback,
}

// Which records to send with a Search's response. That depends on how many are found.
pub data Piggyback {
  small_set_upper_bound: Int,
  large_set_lower_bound: Int,
  medium_set_count: Int,
  small_set_refusal: Diagnostic?,
  medium_set_refusal: Diagnostic?,
}

// All of a small set, none of a large one, and the first few of any other.
pub fn Piggyback.range(self, hit_count: Size) -> Range? {
  if hit_count == 0 { return none }
  if hit_count <= @small_set_upper_bound {
    return Range { start: 1, count: hit_count, refusal: @small_set_refusal }
  }

  if hit_count >= @large_set_lower_bound or @medium_set_count <= 0 { return none }
  Range { start: 1, count: @medium_set_count, refusal: @medium_set_refusal }
}

// A query that's well formed but not supported gets a diagnostic, and the session goes on.
pub type ParsedQuery = valid(Query) | refused(Diagnostic)

pub data Present { result_set: List<u8>, range: Range }

// The records that are wanted. It has a refusal if they're wanted in a form that isn't supported.
pub data Range { start: Int, count: Int, refusal: Diagnostic? }

// Fails with Malformed or TooDeep, either of which is a protocol error.
pub fn decode(message: [u8]) -> Request {
  [pdu] = ber.parse(message) else fail Malformed {}
  operation: Operation = match pdu.context_number() {
    20 => :init(decode_init(pdu))
    22 => :search(decode_search(pdu))
    24 => :present(decode_present(pdu))
    48 => {
      _reason = pdu.required(211).integer()
      :close
    }
    else => :unsupported
  }

  Request { reference_id: decode_reference_id(pdu), operation }
}

fn decode_reference_id(pdu: Element) -> ReferenceId? {
  id = ReferenceId.of((try pdu.optional(2)).octets()) else fail Malformed {}
  id
}

fn decode_init(pdu: Element) -> Proposal {
  versions = pdu.required(3)
  options = pdu.required(4)
  knows_v2 = versions.has_bit(0) or versions.has_bit(1)
  Proposal {
    version: if versions.has_bit(2) { :v3 } else if knows_v2 { :v2 } else { none },
    services: Services {
      search: options.has_bit(0),
      present: options.has_bit(1),
      named_result_sets: options.has_bit(14),
    },
    preferred_size: pdu.required(5).integer(),
    exceptional_size: pdu.required(6).integer(),
  }
}

fn decode_search(pdu: Element) -> Search {
  Search {
    result_set: pdu.required(17).octets(),
    may_replace: pdu.required(16).boolean(),
    databases: pdu.required(18).children().map(name => name.octets()),
    query: decode_query(pdu.required(21).only_child()),
    piggyback: Piggyback {
      small_set_upper_bound: pdu.required(13).integer(),
      large_set_lower_bound: pdu.required(14).integer(),
      medium_set_count: pdu.required(15).integer(),
      small_set_refusal: format_refusal(pdu, 100),
      medium_set_refusal: format_refusal(pdu, 101),
    },
  }
}

fn decode_query(element: Element) -> ParsedQuery {
  :valid(rpn.decode(element) catch Diagnostic(why) { return :refused(why) })
}

fn decode_present(pdu: Element) -> Present {
  var refusal = format_refusal(pdu, 19)
  if pdu.optional(209) is not none { refusal = Diagnostic(:unsupported_composition) }
  if pdu.optional(212) is not none { refusal = Diagnostic(:unsupported_additional_ranges) }
  range = Range { start: pdu.required(30).integer(), count: pdu.required(29).integer(), refusal }
  Present { result_set: pdu.required(31).octets(), range }
}

const plain_text_syntax = "1.2.840.10003.5.101"  // SUTRS

// Records come in one form, which serves as both the full and the brief element set.
fn format_refusal(pdu: Element, element_set_tag: ber.TagNumber) -> Diagnostic? {
  if pdu.optional(104) is some(preferred) {
    syntax = preferred.object_identifier()
    if syntax != plain_text_syntax { return Diagnostic(:unsupported_record_syntax, syntax) }
  }

  names = (try pdu.optional(element_set_tag)).only_child()
  if names.context_number() != 0 { return Diagnostic(:element_set_not_generic) }
  name = names.octets()
  if name.equals_no_case_ascii("F") or name.equals_no_case_ascii("B") { return none }
  Diagnostic(:unsupported_element_set, name)
}
