// Writes the messages that the server sends. The numbers are the tags in the standard's ASN.1.
import ./agreement { Agreement, Services, Sizes, min_message_size }
import ./ber { bit_string, boolean, constructed, context, integer, primitive }
import ./request { ReferenceId }

// Why the server ends a session, with the standard's close reason and a message for the user.
pub table Ending | reason: u8 | message: Str {
  finished       | 0          | "goodbye"
  shutdown       | 1          | "the server is shutting down"
  full           | 4          | "the server is full"
  malformed      | 6          | "the request is malformed"
  too_long       | 6          | "the request is too long"
  unsupported    | 6          | "that service isn't supported"
  no_init        | 6          | "a session has to begin with Init"
  second_init    | 6          | "the session has already begun"
  idle           | 7          | "the session was idle for too long"
}

fn reference(id: ReferenceId?) -> List<u8> { primitive(context(2), id else return []) }

pub fn close(id: ReferenceId?, ending: Ending) -> List<u8> {
  claim result.size <= min_message_size

  reason = integer(context(211), ending.reason)
  constructed(context(48), reference(id) + reason + primitive(context(3), ending.message))
}

// What a rejection tells the client that it could have had: the least sizes that are accepted.
const counteroffer: Agreement = Agreement {
  version: :v3,
  services: Services { search: true, present: true, named_result_sets: true },
  sizes: Sizes { preferred: min_message_size, exceptional: min_message_size },
}

// Accepts the session, or rejects it if there's no agreement.
pub fn init(id: ReferenceId?, agreed: Agreement?) -> List<u8> {
  claim result.size <= min_message_size

  Agreement { version, services, sizes } = (agreed else counteroffer)
  options = bit(0, services.search) | bit(1, services.present) | bit(14, services.named_result_sets)
  fields = reference(id)
    + bit_string(context(3), bit(0, true) | bit(1, true) | bit(2, version is :v3))
    + bit_string(context(4), options)
    + integer(context(5), sizes.preferred)
    + integer(context(6), sizes.exceptional)
    + boolean(context(12), agreed is not none)
    + primitive(context(111), "Collection Catalogue Search Target")
  constructed(context(21), fields)
}

fn bit(number: Int, is_on: Bool) -> u16 {
  if is_on { u16(0x8000) >> number } else { 0 }
}
