part of ber

// The bytes aren't BER, or aren't the type that was asked for.
pub data Malformed {}

// A length of none is the indefinite form, whose contents run up to two zero bytes.
data Header { tag: Tag, is_constructed: Bool, length: Size?, size: Size }

// Returns none if the bytes end partway through the header.
fn read_header(bytes: [u8]) -> Header? {
  claim if succeeds and result is some(header) { 2 <= header.size <= bytes.size }

  first = try bytes.first()
  var number = Int(first & 0x1f), size = 1
  if number == 0x1f {
    number = 0
    loop {
      byte = try bytes.get(size)
      size += 1
      number = number * 128 + Int(byte & 0x7f)
      if byte < 0x80 { break }
      if size == 3 { fail Malformed {} }
    }
  }

  tag = Tag { class: Class.all[Int(first >> 6)], number }
  is_constructed = (first & 0x20) != 0
  form = Int(try bytes.get(size))
  size += 1
  if form < 0x80 { return Header { tag, is_constructed, length: form, size } }
  if form == 0x80 and is_constructed { return Header { tag, is_constructed, length: none, size } }
  if form is 0x80 | 0xff { fail Malformed {} }

  end = size + form - 0x80
  var length = 0
  for byte in try bytes.slice(size, end) {
    if length >= 1 << 40 { fail Malformed {} }
    length = length * 256 + Int(byte)
  }

  Header { tag, is_constructed, length, size: end }
}

// Finds where an element ends, in bytes that arrive a piece at a time. It remembers its place, so a
// peer that sends a byte at a time doesn't make it start again.
pub type Framer {
  pub readonly least_size: Size = 0,  // The element is known to be at least this long.
  open_count: Size = 0,               // How many indefinite lengths haven't ended.
}

pub fn Framer.new() -> Framer { Framer {} }

// Returns the element's size once all of it is in `bytes`, which is everything received so far.
pub fn Framer.find_end(edit self, bytes: [u8]) -> Size? {
  claim if succeeds and result is some(size) { size <= bytes.size }

  // There's room in it for its header, and for the zeros that end an indefinite length.
  claim if succeeds and result is some(size) and old @least_size == 0 and old @open_count == 0 {
    read_header(bytes) is some(first)
      and first.size + (if first.length is none { 2 } else { 0 }) <= size
  }

  while @least_size == 0 or @open_count > 0 {
    invariant if old @least_size == 0 and old @open_count == 0 {
      if @least_size == 0 {
        @open_count == 0
      } else {
        read_header(bytes) returns some(first)
          and first.size + (if first.length is none and @open_count == 0 { 2 } else { 0 })
            <= @least_size
      }
    }

    header = try read_header(try bytes.slice(@least_size, bytes.size))
    if header.tag == universal(0) {
      if @open_count == 0 or header.size != 2 or header.length != 0 { fail Malformed {} }
      @open_count -= 1
    }

    if header.length is none { @open_count += 1 }
    @least_size += header.size + (header.length else 0)
  }

  if @least_size <= bytes.size { @least_size } else { none }
}

// An element's children aren't parsed until they're asked for.
pub type Element { pub readonly tag: Tag, is_constructed: Bool, contents: [u8] }

// Splits bytes into the elements that follow one another in them.
pub fn parse(bytes: [u8]) -> List<Element> {
  var elements = List<Element>(), rest = bytes
  while not rest.is_empty() {
    var framer = Framer.new()
    size = framer.find_end(rest) else fail Malformed {}
    header = read_header(rest) else panic("the framer has read this header")
    contents = rest[header.size..if header.length is none { size - 2 } else { size }]
    elements.push(Element { tag: header.tag, is_constructed: header.is_constructed, contents })
    rest = rest[size..]
  }

  elements
}

pub fn Element.children(self) -> List<Element> {
  if not @is_constructed { fail Malformed {} }
  parse(@contents)
}

// Unwraps an explicit tag.
pub fn Element.only_child(self) -> Element {
  [child] = @children() else fail Malformed {}
  child
}

// Says which alternative of a CHOICE this is.
pub fn Element.context_number(self) -> TagNumber {
  if @tag.class is not :context { fail Malformed {} }
  @tag.number
}

// Returns the child that has the tag [number]. Children that nobody asks for are ignored.
pub fn Element.optional(self, number: TagNumber) -> Element? {
  found = @children().filter(child => child.tag == context(number))
  if found.size > 1 { fail Malformed {} }
  found.first()
}

pub fn Element.required(self, number: TagNumber) -> Element {
  @optional(number) else fail Malformed {}
}

pub fn Element.integer(self) -> Int {
  if @is_constructed or not (1 <= @contents.size <= 8) { fail Malformed {} }
  var number = Int(i8.wrap(@contents[0]))
  for byte in @contents[1..] { number = number * 256 + Int(byte) }
  number
}

pub fn Element.boolean(self) -> Bool {
  if @is_constructed or @contents.size != 1 { fail Malformed {} }
  @contents[0] != 0
}

// Reads one bit of a BIT STRING. Those past its end are off.
pub fn Element.has_bit(self, bit: Size) -> Bool {
  [unused, ..] = @contents else fail Malformed {}
  if @is_constructed or unused > 7 { fail Malformed {} }
  bit < (@contents.size - 1) * 8 - Int(unused)
    and (@contents[1 + bit / 8] & (0x80 >> (bit % 8))) != 0
}

// Returns the dotted form, such as 1.2.840.10003.
pub fn Element.object_identifier(self) -> Text {
  last = @contents.last() else fail Malformed {}
  if @is_constructed or last >= 0x80 { fail Malformed {} }

  var dotted = "", arc = 0
  for byte in @contents {
    if arc >= 1 << 56 { fail Malformed {} }
    arc = arc * 128 + Int(byte & 0x7f)
    if byte >= 0x80 { continue }

    // The first number holds the first two arcs.
    top = min(arc / 40, 2)
    dotted.add(if dotted.is_empty() { "{top}.{arc - top * 40}" } else { ".{arc}" })
    arc = 0
  }

  dotted
}

// Reads any type of string. BER lets the sender split one into segments.
pub fn Element.octets(self) -> List<u8> {
  max_depth 8

  if not @is_constructed { return copy @contents }
  var joined = List<u8>()
  for segment in @children() { joined.append(segment.octets()) }
  joined
}
