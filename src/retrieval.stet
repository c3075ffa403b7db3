// Answers a request for some of a result set's records.
import bitset { BitSet }
import ./batch { Page, Room }
import ./catalogue { Catalogue }
import ./diagnostic { Diagnostic }
import ./request { Range }
import ./response { Envelope, min_item_size }

// A range may run past the end of the set, but it has to start inside it.
pub fn fetch(
  collection: Catalogue,
  set: BitSet,
  range: Range,
  envelope: Envelope,
  room: Room,
) -> List<u8> {
  claim result.size <= room.limit

  if range.refusal is some(why) { return envelope.with_refusal(why) }
  total = set.count()
  if not (1 <= range.start <= total) or range.count < 0 {
    return envelope.with_refusal(Diagnostic(:out_of_range, "{total}"))
  }

  // One more than could ever fit is enough to find that the response has to stop early.
  count = min(range.count, room.limit / min_item_size + 1)
  texts = members(set, range.start - 1, count).map(record => collection.records[record][..])
  envelope.with_batch(batch.pack(envelope, Page { texts, start: range.start, total }, room))
}

// Returns up to `count` of the set's members in order, leaving out the first `skip`.
fn members(set: BitSet, skip: Size, count: Size) -> List<Size> {
  // Counting a block at a time keeps the last page of a large set as quick as the first.
  block = 4096
  var from = 0, to_skip = skip
  while from + block <= (set.last() else 0) {
    in_block = set.count_in(from, from + block)
    if in_block > to_skip { break }
    to_skip -= in_block
    from += block
  }

  var found = List<Size>()
  for member in set.iter_from(from) {
    if found.size == count { break }
    if to_skip > 0 { to_skip -= 1 } else { found.push(member) }
  }

  found
}
