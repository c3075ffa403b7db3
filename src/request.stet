// Reads the messages that a client sends. The numbers are the tags in the standard's ASN.1.
import ./ber { Element, Malformed }

pub const max_request_size = 64 << 10

// A response repeats its request's reference id, so that has to fit in the smallest message.
pub type ReferenceId = List<u8> where it.size <= 64

pub data Request { reference_id: ReferenceId?, operation: Operation }

// `unsupported` is any other message, such as a Scan, a Sort or a response.
pub type Operation = close | unsupported

// Fails with Malformed or TooDeep, either of which is a protocol error.
pub fn decode(message: [u8]) -> Request {
  [pdu] = ber.parse(message) else fail Malformed {}
  if pdu.tag.class is not :context { fail Malformed {} }

  operation: Operation = match pdu.tag.number {
    48 => {
      _reason = pdu.required(211).integer()
      :close
    }
    else => :unsupported
  }

  Request { reference_id: decode_reference_id(pdu), operation }
}

fn decode_reference_id(pdu: Element) -> ReferenceId? {
  id = ReferenceId.of((try pdu.optional(2)).octets()) else fail Malformed {}
  id
}
