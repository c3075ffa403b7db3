// Chooses the records that go in one response.
import ./agreement { MessageSize }
import ./response { Batch, Envelope, Item, min_item_size }

// The texts of consecutive records in a result set of `total`. The set's first position is 1.
pub data Page { texts: List<Str>, start: Size, total: Size }
  where 1 <= start and start + texts.size - 1 <= total

// `limit` is for this response, and `exceptional` for one whose record was asked for alone.
pub data Room { limit: MessageSize, exceptional: MessageSize }

// Where to resume after `count` of the page's records, or 0 if that's the end of the set.
fn Page.position_after(self, count: Size) -> Size {
  if @start + count > @total { 0 } else { @start + count }
}

fn size_alone(envelope: Envelope, page: Page, at: Size) -> Int {
  require at < page.texts.size

  envelope.size_with(1, page.position_after(at + 1), Item.record(page.texts[at]).size())
}

// The position that a response gives if its last record is the one at `last`.
pub spec fn resumes_at(last: Size, total: Size) -> Size {
  if last < total { last + 1 } else { 0 }
}

// What the client is owed for a record, given the position that follows it. Diagnostic 16 says that
// a Present of just that record would work, so it goes by a Present's size even in a Search.
pub spec fn item_owed(text: Str, next: Size, envelope: Envelope, room: Room) -> Item {
  size = Item.record(text).size()
  if envelope.size_with(1, next, size) <= room.limit { return :record(text) }
  in_present = Envelope { id: envelope.id, hit_count: none }.size_with(1, next, size)
  if in_present <= room.exceptional { :over_preferred } else { :over_exceptional }
}

spec fn Page.owed(self, at: Size, envelope: Envelope, room: Room) -> Item {
  require at < @texts.size

  item_owed(@texts[at], resumes_at(@start + at, @total), envelope, room)
}

// A record is too large only if it wouldn't fit even by itself. Otherwise it can wait for the next
// response.
fn item_for(envelope: Envelope, page: Page, at: Size, room: Room) -> Item {
  require at < page.texts.size
  claim result == page.owed(at, envelope, room)
  claim envelope.size_with(1, page.position_after(at + 1), result.size()) <= room.limit

  if size_alone(envelope, page, at) <= room.limit { return :record(page.texts[at]) }
  present = Envelope { ..envelope, hit_count: none }
  if size_alone(present, page, at) <= room.exceptional {
    :over_preferred
  } else {
    :over_exceptional
  }
}

pub fn pack(envelope: Envelope, page: Page, room: Room) -> Batch {
  // The response fits.
  claim envelope.size_with(result.items.size, result.next_position, result.items_size())
    <= room.limit
  claim result.items.size * min_item_size <= room.limit

  // It has the page's first records, in order, each one whole or else replaced by its diagnostic.
  claim result.items.size <= page.texts.size
  claim every at, item in result.items { item == page.owed(at, envelope, room) }

  // It says to resume at the first record that it doesn't have.
  claim result.next_position
    == if page.start + result.items.size > page.total { 0 } else { page.start + result.items.size }
  claim result.is_complete == (result.items.size == page.texts.size)

  // It stops early only if one more wouldn't fit, and never before the first.
  claim if not result.is_complete {
    count = result.items.size
    size = result.items_size() + page.owed(count, envelope, room).size()
    next = resumes_at(page.start + count, page.total)
    count >= 1 and envelope.size_with(count + 1, next, size) > room.limit
  }

  var items = List<Item>(), items_size = 0
  for at in 0..page.texts.size {
    invariant items.size == at and items_size == items.sum(each => each.size())
    invariant at * min_item_size <= items_size <= room.limit

    item = item_for(envelope, page, at, room)
    size = envelope.size_with(at + 1, page.position_after(at + 1), items_size + item.size())
    if size > room.limit { break }
    items_size += item.size()
    items.push(item)
  }

  next_position = page.position_after(items.size)
  is_complete = items.size == page.texts.size
  Batch { items, next_position, is_complete }
}
