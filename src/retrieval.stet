// Answers a request for some of a result set's records.
import ./batch { Page, Room }
import ./catalogue { Catalogue }
import ./diagnostic { Diagnostic }
import ./record_set { RecordSet }
import ./request { Range }
import ./response { Envelope, min_item_size }

// A range may run past the end of the set, but it has to start inside it.
pub fn fetch(
  collection: Catalogue,
  set: RecordSet,
  range: Range,
  envelope: Envelope,
  room: Room,
) -> List<u8> {
  claim result.size <= room.limit

  if range.refusal is some(why) { return envelope.with_refusal(why) }
  total = set.count()
  if not (1 <= range.start <= total) or range.count < 0 {
    return envelope.with_refusal(Diagnostic(:out_of_range, "{total}"))
  }

  // One more than could ever fit is enough to find that the response has to stop early.
  count = min(range.count, room.limit / min_item_size + 1)
  texts = set.page(range.start - 1, count).map(record => collection.records[record][..])
  envelope.with_batch(batch.pack(envelope, Page { texts, start: range.start, total }, room))
}
