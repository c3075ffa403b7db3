// Chooses the records that go in one response.
import ./agreement { MessageSize }
import ./response { Batch, Envelope, Item }

// The texts of consecutive records in a result set of `total`. The set's first position is 1.
pub data Page { texts: List<Str>, start: Size, total: Size }
  where 1 <= start and start + texts.size - 1 <= total

// `limit` is for this response, and `exceptional` for one whose record was asked for alone.
pub data Room { limit: MessageSize, exceptional: MessageSize }

// Where to resume after `count` of the page's records, or 0 if that's the end of the set.
fn Page.position_after(self, count: Size) -> Size {
  if @start + count > @total { 0 } else { @start + count }
}

fn size_alone(envelope: Envelope, page: Page, at: Size) -> Int {
  envelope.size_with(1, page.position_after(at + 1), Item.record(page.texts[at]).size())
}

// A record is too large only if it wouldn't fit even by itself. Otherwise it can wait for the next
// response.
fn item_for(envelope: Envelope, page: Page, at: Size, room: Room) -> Item {
  claim envelope.size_with(1, page.position_after(at + 1), result.size()) <= room.limit

  if size_alone(envelope, page, at) <= room.limit { return :record(page.texts[at]) }
  present = Envelope { ..envelope, hit_count: none }
  if size_alone(present, page, at) <= room.exceptional {
    :over_preferred
  } else {
    :over_exceptional
  }
}

pub fn pack(envelope: Envelope, page: Page, room: Room) -> Batch {
  // The response fits.
  claim envelope.size_with(result.items.size, result.next_position, result.items_size())
    <= room.limit

  // It has the page's first records, in order, each one whole or else replaced by a diagnostic.
  claim result.items.size <= page.texts.size
  claim every at, item in result.items {
    if size_alone(envelope, page, at) <= room.limit {
      item == :record(page.texts[at])
    } else {
      item is not :record(_)
    }
  }

  // It says to resume at the first record that it doesn't have.
  claim result.next_position
    == if page.start + result.items.size > page.total { 0 } else { page.start + result.items.size }
  claim result.is_complete == (result.items.size == page.texts.size)

  // It stops early only if one more wouldn't fit, and never before the first.
  claim if not result.is_complete {
    count = result.items.size
    size = result.items_size() + item_for(envelope, page, count, room).size()
    count >= 1 and envelope.size_with(count + 1, page.position_after(count + 1), size) > room.limit
  }

  var items = List<Item>(), items_size = 0
  for at in 0..page.texts.size {
    invariant items.size == at and items_size == items.sum(each => each.size())

    item = item_for(envelope, page, at, room)
    size = envelope.size_with(at + 1, page.position_after(at + 1), items_size + item.size())
    if size > room.limit { break }
    items_size += item.size()
    items.push(item)
  }

  next_position = page.position_after(items.size)
  is_complete = items.size == page.texts.size
  Batch { items, next_position, is_complete }
}
