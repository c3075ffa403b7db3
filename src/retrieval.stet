// Answers a request for some of a result set's records.
import ./batch { Page, Room, item_owed, resumes_at }
import ./catalogue { Catalogue }
import ./diagnostic { Diagnostic }
import ./record_set { RecordSet }
import ./request { Range }
import ./response { Batch, Envelope, Item, min_item_size }

pub fn fetch(
  collection: Catalogue,
  set: RecordSet,
  range: Range,
  envelope: Envelope,
  room: Room,
) -> List<u8> {
  claim result.size <= room.limit
  claim if choose(collection, set, range, envelope, room) returns chosen {
    result == envelope.with_batch(chosen)
  }

  chosen = choose(collection, set, range, envelope, room) catch why {
    return envelope.with_refusal(why)
  }

  envelope.with_batch(chosen)
}

// What the client is owed for a position in the set. The first is 1.
spec fn owed_at(
  position: Size,
  collection: Catalogue,
  set: RecordSet,
  envelope: Envelope,
  room: Room,
) -> Item? {
  text = try collection.records.get(try set.members().get(position - 1))
  item_owed(text, resumes_at(position, set.members().size), envelope, room)
}

fn choose(
  collection: Catalogue,
  set: RecordSet,
  range: Range,
  envelope: Envelope,
  room: Room,
) -> Batch fails Diagnostic {
  // A range may run past the end of the set, but it has to start inside it.
  claim succeeds
    == (range.refusal is none and 1 <= range.start <= set.members().size and range.count >= 0)

  // The response fits.
  claim if succeeds {
    envelope.size_with(result.items.size, result.next_position, result.items_size()) <= room.limit
  }

  // It has the set's records from the position that was asked for, and resumes just after them.
  claim if succeeds {
    every at, item in result.items {
      owed_at(range.start + at, collection, set, envelope, room) == item
    }
  }

  claim if succeeds {
    result.next_position == resumes_at(range.start + result.items.size - 1, set.members().size)
  }

  // It's complete if it has all of the range that's in the set, and it never has more.
  claim if succeeds {
    wanted = min(range.count, set.members().size - range.start + 1)
    result.items.size <= wanted and result.is_complete == (result.items.size == wanted)
  }

  // Otherwise it has at least one, and the next wouldn't fit.
  claim if succeeds and not result.is_complete {
    count = result.items.size
    next = resumes_at(range.start + count, set.members().size)
    count >= 1
      and owed_at(range.start + count, collection, set, envelope, room) is some(item)
      and envelope.size_with(count + 1, next, result.items_size() + item.size()) > room.limit
  }

  if range.refusal is some(why) { fail why }
  total = set.count()
  if not (1 <= range.start <= total) or range.count < 0 {
    fail Diagnostic(:out_of_range, "{total}")
  }

  // One more than could ever fit is enough to find that the response has to stop early.
  count = min(range.count, room.limit / min_item_size + 1)
  texts = set.page(range.start - 1, count).map(record => collection.text_of(record))
  batch.pack(envelope, Page { texts, start: range.start, total }, room)
}

// Nobody is told to give up on a record that they could have, or to ask again for one they can't.
pub proof fn diagnostics_tell_the_truth(
  collection: Catalogue,
  set: RecordSet,
  range: Range,
  envelope: Envelope,
  room: Room,
  at: Size,
) {
  claim if choose(collection, set, range, envelope, room) returns first
      and first.items.get(at) is some(item)
      and item is not :record(_) {
    just_that = Range { start: range.start + at, count: 1, refusal: none }
    present = Envelope { id: envelope.id, hit_count: none }
    most = Room { limit: room.exceptional, exceptional: room.exceptional }
    if choose(collection, set, just_that, present, most) returns second {
      second.items.size == 1 and (second.items[0] is :record(_)) == (item is :over_preferred)
    }
  }
}
