import ./client
import ./request { ReferenceId }

type TextSize = Int where 0 <= it <= 700
type Limit = Int where 256 <= it <= 600

// Returns the response's bytes, and what the tests' own client finds in them.
fn send(envelope: Envelope, page: Page, room: Room) -> (Int, List<Text>, Int) {
  bytes = envelope.with_batch(pack(envelope, page, room))
  [reply] = client.parse(bytes) else panic("a response is one message")
  expect reply.int(0x98) == reply.records().size
  (bytes.size, reply.records(), reply.int(0x99))
}

test "a record fits to the byte" {
  text = "x".repeat(300)
  present = Envelope { id: none, hit_count: none }
  one = Page { texts: [text], start: 1, total: 1 }
  size = send(present, one, Room { limit: 999, exceptional: 999 }).0
  expect send(present, one, Room { limit: size, exceptional: size }) == (size, [text], 0)
  expect send(present, one, Room { limit: size - 1, exceptional: size }).1 == ["diagnostic 16"]
  expect send(present, one, Room { limit: size - 1, exceptional: size - 1 }).1 == ["diagnostic 17"]

  two = Page { texts: [text, text], start: 126, total: 200 }
  both = send(present, two, Room { limit: 999, exceptional: 999 })
  expect both.1 == [text, text] and both.2 == 128
  expect send(present, two, Room { limit: both.0, exceptional: 999 }) == both
  expect send(present, two, Room { limit: both.0 - 1, exceptional: 999 }) == (size, [text], 127)
}

// The positions are on both sides of 127, where the next one takes another byte.
test "a Search gives diagnostic 17 only if a Present of that record alone wouldn't fit" {
  text = "x".repeat(300)
  page = Page { texts: [text], start: each(1, 126, 127, 200), total: 200 }
  id: ReferenceId? = each(none, some(List.filled(64, u8(7))))
  size = send(Envelope { id, hit_count: none }, page, Room { limit: 999, exceptional: 999 }).0
  search = Envelope { id, hit_count: 200 }
  expect send(search, page, Room { limit: 256, exceptional: size }).1 == ["diagnostic 16"]
  expect send(search, page, Room { limit: size, exceptional: size }).1 == ["diagnostic 16"]
  expect send(search, page, Room { limit: 256, exceptional: size - 1 }).1 == ["diagnostic 17"]
}

test "resuming gives each record once, whole or as a diagnostic" (
  envelope: Envelope,
  sizes: List<TextSize>,
  limit: Limit,
) {
  texts = List.filled_by(sizes.size, at => "{at}".pad_end(sizes[at]))
  var received = List<Text>(), start = min(texts.size, 1)
  while start != 0 {
    page = Page { texts: texts[start - 1..].map(text => text[..]), start, total: texts.size }
    (size, records, next) = send(envelope, page, Room { limit, exceptional: 600 })
    expect size <= limit and not records.is_empty()
    received.append(records)
    start = next
  }

  expect received.size == texts.size
  for at, text in texts {
    expect received[at] == text
      or (text.size > limit - 170 and received[at].starts_with("diagnostic"))
  }
}
