// Writes the messages that the server sends. The numbers are the tags in the standard's ASN.1.
import ./agreement { Agreement, Services, Sizes, min_message_size }
import ./ber {
  Tag, bit_string, boolean, constructed, context, element_size, integer, integer_size, primitive,
  universal,
}
import ./catalogue { database_name }
import ./diagnostic { Condition, Diagnostic }
import ./request { ReferenceId }

// Why the server ends a session, with the standard's close reason and a message for the user.
pub table Ending | reason: u8 | message: Str {
  finished       | 0          | "goodbye"
  shutdown       | 1          | "the server is shutting down"
  full           | 4          | "the server is full"
  malformed      | 6          | "the request is malformed"
  too_long       | 6          | "the request is too long"
  unsupported    | 6          | "that service isn't supported"
  no_init        | 6          | "a session has to begin with Init"
  second_init    | 6          | "the session has already begun"
  not_agreed     | 6          | "that service wasn't proposed in Init"
  idle           | 7          | "the session was idle for too long"
}

fn reference(id: ReferenceId?) -> List<u8> { primitive(context(2), id else return []) }

pub fn close(id: ReferenceId?, ending: Ending) -> List<u8> {
  claim result.size <= min_message_size

  reason = integer(context(211), ending.reason)
  constructed(context(48), reference(id) + reason + primitive(context(3), ending.message))
}

// What a rejection tells the client that it could have had: the least sizes that are accepted.
const counteroffer: Agreement = Agreement {
  version: :v3,
  services: Services { search: true, present: true, named_result_sets: true },
  sizes: Sizes { preferred: min_message_size, exceptional: min_message_size },
}

// Accepts the session, or rejects it if there's no agreement.
pub fn init(id: ReferenceId?, agreed: Agreement?) -> List<u8> {
  claim result.size <= min_message_size

  Agreement { version, services, sizes } = (agreed else counteroffer)
  options = bit(0, services.search) | bit(1, services.present) | bit(14, services.named_result_sets)
  fields = reference(id)
    + bit_string(context(3), bit(0, true) | bit(1, true) | bit(2, version is :v3))
    + bit_string(context(4), options)
    + integer(context(5), sizes.preferred)
    + integer(context(6), sizes.exceptional)
    + boolean(context(12), agreed is not none)
    + primitive(context(111), "Collection Catalogue Search Target")
  constructed(context(21), fields)
}

fn bit(number: Int, is_on: Bool) -> u16 {
  require 0 <= number < 16

  if is_on { u16(0x8000) >> number } else { 0 }
}

const bib1_diagnostics: [u8; 7] = [0x2a, 0x86, 0x48, 0xce, 0x13, 4, 1]  // 1.2.840.10003.4.1

// The fields of a DefaultDiagFormat.
fn diagnostic_fields(why: Diagnostic) -> List<u8> {
  primitive(universal(6), bib1_diagnostics)
    + integer(universal(2), why.condition.code)
    + primitive(universal(26), why.detail)
}

pub fn failed_search(id: ReferenceId?, why: Diagnostic) -> List<u8> {
  claim result.size <= min_message_size

  no_result_set = 3
  fields = reference(id)
    + integer(context(23), 0)
    + integer(context(24), 0)
    + integer(context(25), 0)
    + boolean(context(22), false)
    + integer(context(26), no_result_set)
    + constructed(context(130), diagnostic_fields(why))
  constructed(context(23), fields)
}

// What a response has for one position of a result set: its record, or why that's too large.
pub type Item = record(Str) | over_preferred | over_exceptional

pub data Batch { items: List<Item>, next_position: Size, is_complete: Bool }

pub spec fn Batch.items_size(self) -> Int { @items.sum(item => item.size()) }

const sutrs: [u8; 7] = [0x2a, 0x86, 0x48, 0xce, 0x13, 5, 101]  // 1.2.840.10003.5.101

pub const min_item_size = 30

pub fn Item.size(self) -> Int {
  claim result >= min_item_size

  content_size = match self {
    :record(text) => {
      string = element_size(universal(27), text.size)
      external = element_size(universal(6), sutrs.size) + element_size(context(0), string)
      element_size(context(1), element_size(universal(8), external))
    }
    :over_preferred | :over_exceptional => 18
  }

  name = element_size(context(0), database_name.size)
  element_size(universal(16), name + element_size(context(1), content_size))
}

// Writes a NamePlusRecord.
fn Item.encode(self) -> List<u8> {
  claim result.size == @size()

  content = match self {
    :record(text) => {
      string = primitive(universal(27), text)
      external = primitive(universal(6), sutrs) + constructed(context(0), string)
      constructed(context(1), constructed(universal(8), external))
    }
    :over_preferred => surrogate(:over_preferred_size)
    :over_exceptional => surrogate(:over_exceptional_size)
  }

  name = primitive(context(0), database_name)
  constructed(universal(16), name + constructed(context(1), content))
}

fn surrogate(condition: Condition) -> List<u8> {
  constructed(context(2), constructed(universal(16), diagnostic_fields(Diagnostic(condition))))
}

// The part of a response that goes around its records. It's a Search's if it has a hit count, and
// otherwise a Present's.
pub data Envelope { id: ReferenceId?, hit_count: Size? }

table PresentStatus | code: u8 {
  success           | 0
  cut_to_fit        | 2  // partial-2
  failure           | 5
}

// The size of the whole response, if it has `count` items that take `items_size` bytes.
pub fn Envelope.size_with(self, count: Size, next_position: Size, items_size: Size) -> Int {
  var size = integer_size(context(24), count) + integer_size(context(25), next_position)
  size += integer_size(context(27), 0)
  if @id is some(id) { size += element_size(context(2), id.size) }
  if @hit_count is some(hits) {
    size += integer_size(context(23), hits) + element_size(context(22), 1)
  }

  if count > 0 { size += element_size(context(28), items_size) }
  element_size(@tag(), size)
}

pub fn Envelope.with_batch(self, batch: Batch) -> List<u8> {
  claim result.size == @size_with(batch.items.size, batch.next_position, batch.items_size())

  var encoded = List<u8>()
  for at, item in batch.items {
    invariant encoded.size == batch.items[..at].sum(each => each.size())

    encoded.append(item.encode())
  }

  records = if batch.items.is_empty() { List<u8>() } else { constructed(context(28), encoded) }
  status: PresentStatus = if batch.is_complete { :success } else { :cut_to_fit }
  @around(batch.items.size, batch.next_position, status, records)
}

// Says why none of the records can be sent.
pub fn Envelope.with_refusal(self, why: Diagnostic) -> List<u8> {
  claim result.size <= min_message_size

  next_position = min(@hit_count else 0, 1)
  @around(0, next_position, :failure, constructed(context(130), diagnostic_fields(why)))
}

fn Envelope.tag(self) -> Tag {
  context(if @hit_count is none { 25 } else { 23 })
}

fn Envelope.around(
  self,
  count: Size,
  next_position: Size,
  status: PresentStatus,
  records: [u8],
) -> List<u8> {
  var fields = reference(@id)
  if @hit_count is some(hits) { fields += integer(context(23), hits) }
  fields += integer(context(24), count) + integer(context(25), next_position)
  if @hit_count is not none { fields += boolean(context(22), true) }
  fields += integer(context(27), status.code)
  fields.extend(records)
  constructed(@tag(), fields)
}
