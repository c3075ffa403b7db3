// Writes the messages that the server sends. The numbers are the tags in the standard's ASN.1.
import ./ber { constructed, context, integer, primitive }
import ./request { ReferenceId }

// Why the server ends a session, with the standard's close reason and a message for the user.
pub table Ending | reason: u8 | message: Str {
  finished       | 0          | "goodbye"
  shutdown       | 1          | "the server is shutting down"
  full           | 4          | "the server is full"
  malformed      | 6          | "the request is malformed"
  too_long       | 6          | "the request is too long"
  unsupported    | 6          | "that service isn't supported"
  idle           | 7          | "the session was idle for too long"
}

fn reference(id: ReferenceId?) -> List<u8> { primitive(context(2), id else return []) }

pub fn close(id: ReferenceId?, ending: Ending) -> List<u8> {
  reason = integer(context(211), ending.reason)
  constructed(context(48), reference(id) + reason + primitive(context(3), ending.message))
}
