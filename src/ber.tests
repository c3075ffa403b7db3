import codec

fn hex(text: Str) -> List<u8> {
  codec.from_hex(text.replace(" ", "")) else panic("that's hex")
}

fn end_of(bytes: [u8]) -> Size? {
  var framer = Framer.new()
  framer.find_end(bytes)
}

test "tags, lengths and integers have their standard forms" {
  expect integer(universal(2), 0) == hex("02 01 00")
  expect integer(context(30), 127) == hex("9e 01 7f")
  expect integer(context(31), 128) == hex("9f1f 02 0080")
  expect integer(context(211), 65_536) == hex("9f8153 03 010000")
  expect constructed(context(48), [0; 127]).starts_with(hex("bf30 7f"))
  expect constructed(context(48), [0; 128]).starts_with(hex("bf30 8180"))
  expect primitive(universal(4), [0; 256]).starts_with(hex("04 820100"))
}

// A byte too few would turn a hit count negative, and one too many isn't valid BER.
test "a number takes another byte just where it has to" {
  size = each(1..=7)
  first_too_large = 1 << (8 * size - 1)
  expect integer(universal(2), first_too_large - 1) == hex("02 0{size} 7f" + "ff".repeat(size - 1))
  expect integer(universal(2), first_too_large)
    == hex("02 0{size + 1} 0080" + "00".repeat(size - 1))
}

test "so does a length or a tag" {
  expect primitive(universal(4), "x".repeat(255)).starts_with(hex("04 81ff 78"))
  expect primitive(universal(4), "x".repeat(65_535)).starts_with(hex("04 82ffff 78"))
  expect primitive(universal(4), "x".repeat(65_536)).starts_with(hex("04 83010000 78"))
  expect primitive(context(127), []) == hex("9f7f 00")
  expect primitive(context(128), []) == hex("9f8100 00")
}

test "what's written reads back" (tag: Tag, number: Size, contents: List<u8>) {
  if tag == universal(0) { return }  // That tag only marks the end of an indefinite length.
  bytes = constructed(tag, integer(context(1), number) + primitive(context(200), contents))
  element = parse(bytes)[0]
  expect element.tag == tag
  expect element.required(1).integer() == number
  expect element.required(200).octets() == contents
}

test "integers are signed" {
  expect parse(hex("02 01 ff"))[0].integer() == -1
  expect parse(hex("02 08 8000000000000000"))[0].integer() == Int.min_value()
  expect parse(hex(each("02 00", "02 09 010000000000000000")))[0].integer() fails Malformed {}
}

test "indefinite lengths, padded lengths and segmented strings are read" {
  bytes = hex("30 80  a2 80 04 02 0000 04 01 61 0000  85 84 00000001 07  0000")
  expect parse(bytes)[0].required(2).octets() == [0, 0, 'a']
  expect parse(bytes)[0].required(5).integer() == 7

  var framer = Framer.new()
  for size in 0..bytes.size { expect framer.find_end(bytes[..size]) is none }
  expect framer.find_end(bytes + hex("0500")) == bytes.size
}

test "broken headers are refused" {
  broken = each("0000", "0480", "04ff", "1f818101 00", "04 88 ffffffffffffffff", "3080 000100")
  expect end_of(hex(broken)) fails Malformed {}
}

test "a child can't overrun its parent or come twice" {
  expect parse(hex("30 03 81 05 00"))[0].children() fails Malformed {}
  expect parse(hex("30 06 810100 810101"))[0].optional(1) fails Malformed {}
}

test "an element isn't read as a type that it can't be" {
  expect parse(hex("04 02 0500"))[0].children() fails Malformed {}
  expect parse(hex(each("30 00", "30 04 0500 0500")))[0].only_child() fails Malformed {}
  expect parse(hex(each("14 00", "54 00", "d4 00")))[0].context_number() fails Malformed {}
}

test "a Boolean or a bit string has to have its standard form" {
  expect parse(hex(each("01 00", "01 02 ffff", "21 01 ff")))[0].boolean() fails Malformed {}
  expect parse(hex(each("03 00", "03 02 08ff", "23 02 00ff")))[0].has_bit(0) fails Malformed {}
}

test "any bytes are parsed or refused" (bytes: List<u8>) {
  for element in (parse(bytes) catch _ { return }) {
    _ = element.octets() catch _ { continue }
  }
}

test "a bit string's unused bits are off" {
  bits = parse(hex("03 03 01 40 03"))[0]
  expect List.filled_by(24, bit => bit).filter(bit => bits.has_bit(bit)) == [1, 14]
}

test "an object identifier is read in its dotted form" {
  expect parse(hex("06 07 2a8648ce130565"))[0].object_identifier() == "1.2.840.10003.5.101"
  expect parse(hex("06 03 883703"))[0].object_identifier() == "2.999.3"
  expect parse(hex("06 04 28818000"))[0].object_identifier() == "1.0.16384"
  broken = each("06 00", "06 02 2a86", "06 02 2a80", "06 0a ffffffffffffffffff7f")
  expect parse(hex(broken))[0].object_identifier() fails Malformed {}
}
