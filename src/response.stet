// Writes the messages that the server sends. The numbers are the tags in the standard's ASN.1.
import ./agreement { Agreement, Services, Sizes, min_message_size }
import ./ber { bit_string, boolean, constructed, context, integer, primitive, universal }
import ./diagnostic { Diagnostic }
import ./request { ReferenceId }

// Why the server ends a session, with the standard's close reason and a message for the user.
pub table Ending | reason: u8 | message: Str {
  finished       | 0          | "goodbye"
  shutdown       | 1          | "the server is shutting down"
  full           | 4          | "the server is full"
  malformed      | 6          | "the request is malformed"
  too_long       | 6          | "the request is too long"
  unsupported    | 6          | "that service isn't supported"
  no_init        | 6          | "a session has to begin with Init"
  second_init    | 6          | "the session has already begun"
  not_agreed     | 6          | "that service wasn't proposed in Init"
  idle           | 7          | "the session was idle for too long"
}

fn reference(id: ReferenceId?) -> List<u8> { primitive(context(2), id else return []) }

pub fn close(id: ReferenceId?, ending: Ending) -> List<u8> {
  claim result.size <= min_message_size

  reason = integer(context(211), ending.reason)
  constructed(context(48), reference(id) + reason + primitive(context(3), ending.message))
}

// What a rejection tells the client that it could have had: the least sizes that are accepted.
const counteroffer: Agreement = Agreement {
  version: :v3,
  services: Services { search: true, present: true, named_result_sets: true },
  sizes: Sizes { preferred: min_message_size, exceptional: min_message_size },
}

// Accepts the session, or rejects it if there's no agreement.
pub fn init(id: ReferenceId?, agreed: Agreement?) -> List<u8> {
  claim result.size <= min_message_size

  Agreement { version, services, sizes } = (agreed else counteroffer)
  options = bit(0, services.search) | bit(1, services.present) | bit(14, services.named_result_sets)
  fields = reference(id)
    + bit_string(context(3), bit(0, true) | bit(1, true) | bit(2, version is :v3))
    + bit_string(context(4), options)
    + integer(context(5), sizes.preferred)
    + integer(context(6), sizes.exceptional)
    + boolean(context(12), agreed is not none)
    + primitive(context(111), "Collection Catalogue Search Target")
  constructed(context(21), fields)
}

fn bit(number: Int, is_on: Bool) -> u16 {
  if is_on { u16(0x8000) >> number } else { 0 }
}

const bib1_diagnostics: [u8; 7] = [0x2a, 0x86, 0x48, 0xce, 0x13, 4, 1]  // 1.2.840.10003.4.1

// The fields of a DefaultDiagFormat.
fn diagnostic_fields(why: Diagnostic) -> List<u8> {
  primitive(universal(6), bib1_diagnostics)
    + integer(universal(2), why.condition.code)
    + primitive(universal(26), why.detail)
}

pub fn failed_search(id: ReferenceId?, why: Diagnostic) -> List<u8> {
  claim result.size <= min_message_size

  no_result_set = 3
  fields = reference(id)
    + integer(context(23), 0)
    + integer(context(24), 0)
    + integer(context(25), 0)
    + boolean(context(22), false)
    + integer(context(26), no_result_set)
    + constructed(context(130), diagnostic_fields(why))
  constructed(context(23), fields)
}

pub fn search(id: ReferenceId?, hit_count: Size) -> List<u8> {
  claim result.size <= min_message_size

  fields = reference(id)
    + integer(context(23), hit_count)
    + integer(context(24), 0)
    + integer(context(25), min(hit_count, 1))
    + boolean(context(22), true)
    + integer(context(27), 0)
  constructed(context(23), fields)
}
