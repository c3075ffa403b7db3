part of ber

// Each writer has a function that gives the size of what it writes, so that a caller can tell what
// fits in a message before building it.

fn byte_count(number: Int) -> Int {
  if number < 1 << 8 { return 1 }
  if number < 1 << 16 { return 2 }
  if number < 1 << 24 { return 3 }
  if number < 1 << 32 { return 4 }
  if number < 1 << 40 { return 5 }
  if number < 1 << 48 { return 6 }
  if number < 1 << 56 { 7 } else { 8 }
}

fn big_endian(number: Size, size: Int) -> List<u8> {
  require 1 <= size <= 8
  claim result.size == size

  copy u64(number).be_bytes()[8 - size..]
}

fn tag_bytes(tag: Tag, is_constructed: Bool) -> List<u8> {
  first = Int(tag.class) * 0x40 + if is_constructed { 0x20 } else { 0 }
  if tag.number < 31 { return [u8(first + tag.number)] }
  if tag.number < 128 { return [u8(first + 31), u8(tag.number)] }
  [u8(first + 31), u8(0x80 + tag.number / 128), u8(tag.number % 128)]
}

fn length_bytes(length: Size) -> List<u8> {
  if length < 128 { return [u8(length)] }
  concat([[u8(0x80 + byte_count(length))], big_endian(length, byte_count(length))])
}

pub fn element_size(tag: Tag, content_size: Int) -> Int {
  require 0 <= content_size <= 1 << 57  // A caller may ask about a Size with some fields added.

  tag_size = if tag.number < 31 { 1 } else if tag.number < 128 { 2 } else { 3 }
  length_size = if content_size < 128 { 1 } else { 1 + byte_count(content_size) }
  tag_size + length_size + content_size
}

pub fn primitive(tag: Tag, contents: [u8]) -> List<u8> {
  claim result.size == element_size(tag, contents.size)

  tag_bytes(tag, false) + length_bytes(contents.size) + contents
}

// `children` is their encodings, one after another.
pub fn constructed(tag: Tag, children: [u8]) -> List<u8> {
  claim result.size == element_size(tag, children.size)

  tag_bytes(tag, true) + length_bytes(children.size) + children
}

// The doubling leaves room for the sign bit.
pub fn integer_size(tag: Tag, number: Size) -> Int { element_size(tag, byte_count(number * 2)) }

pub fn integer(tag: Tag, number: Size) -> List<u8> {
  claim result.size == integer_size(tag, number)

  primitive(tag, big_endian(number, byte_count(number * 2)))
}

pub fn boolean(tag: Tag, value: Bool) -> List<u8> {
  primitive(tag, [if value { 0xff } else { 0 }])
}

// Writes a BIT STRING of 16 bits. Bit 0 is the highest bit of `bits`.
pub fn bit_string(tag: Tag, bits: u16) -> List<u8> {
  primitive(tag, concat([[0], bits.be_bytes()]))
}
