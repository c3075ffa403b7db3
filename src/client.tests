// A Z39.50 client for the tests. It shares no code with the server, so that a slip in the server's
// BER can't cancel itself out. A tag is written as its bytes, so 0xbf30 is [48], constructed.
import codec

pub fn hex(text: Str) -> List<u8> {
  codec.from_hex(text.replace(" ", "")) else panic("that's hex")
}

pub fn element(tag: Int, contents: [u8]) -> List<u8> {
  tag_bytes = u32(tag).be_bytes()[..].filter(byte => byte != 0)
  concat([tag_bytes, [0x84], u32(contents.size).be_bytes(), contents])
}

pub fn number(tag: Int, value: Int) -> List<u8> { element(tag, u64.wrap(value).be_bytes()) }

// By default this proposes versions 1 to 3, search, present and named result sets.
pub fn init_request(
  preferred: Int = 4096,
  exceptional: Int = 4096,
  versions: Str = "05e0",
  options: Str = "01c002",
  extra: [u8] = [],
) -> List<u8> {
  bits = element(0x83, hex(versions)) + element(0x84, hex(options))
  element(0xb4, extra + bits + number(0x85, preferred) + number(0x86, exceptional))
}

pub fn close_request(reference: [u8] = []) -> List<u8> {
  element(0xbf30, reference + number(0x9f8153, 0))
}

pub const sutrs: List<u8> = hex("2a8648ce130565")
pub const bib1: List<u8> = hex("2a8648ce130301")

pub fn type_1(structure: [u8]) -> List<u8> { element(0xa1, element(0x06, bib1) + structure) }

// Each attribute is a type and a value.
pub fn term(text: [u8], attributes: [(Int, Int)] = []) -> List<u8> {
  any_term(element(0x9f2d, text), attributes)
}

pub fn numeric_term(value: Int, attributes: [(Int, Int)]) -> List<u8> {
  any_term(number(0x9f8157, value), attributes)
}

pub fn any_term(encoded: [u8], attributes: [(Int, Int)]) -> List<u8> {
  list = attributes.flat_map(
    ((kind, value)) => element(0x30, number(0x9f78, kind) + number(0x9f79, value))
  )
  element(0xa0, element(0xbf66, element(0xbf2c, list) + encoded))
}

pub fn result_set(name: [u8]) -> List<u8> { element(0xa0, element(0x9f1f, name)) }

// The operator is 0 for AND, 1 for OR and 2 for AND-NOT.
pub fn combine(operator: Int, left: [u8], right: [u8]) -> List<u8> {
  element(0xa1, concat([left, right, element(0xbf2e, element(0x80 + operator, []))]))
}

pub data SearchOptions {
  may_replace: Bool = true,
  databases: List<Text> = ["Default"],
  bounds: (Int, Int, Int) = (0, 1, 0),  // small set, large set, and how many of a medium one
  extra: List<u8> = [],
}

pub fn search_request(
  name: [u8],
  structure: [u8],
  options: SearchOptions = SearchOptions {},
) -> List<u8> {
  fields = concat([
    number(0x8d, options.bounds.0),
    number(0x8e, options.bounds.1),
    number(0x8f, options.bounds.2),
    element(0x90, [if options.may_replace { 1 } else { 0 }]),
    element(0x91, name),
    element(0xb2, options.databases.flat_map(database => element(0x9f69, database))),
    options.extra,
    element(0xb5, type_1(structure)),
  ])
  element(0xb6, fields)
}

pub fn present_request(name: [u8], start: Int, count: Int, extra: [u8] = []) -> List<u8> {
  element(0xb8, concat([element(0x9f1f, name), number(0x9e, start), number(0x9d, count), extra]))
}

// An element of a response. Its size includes its header.
pub data Node { tag: Int, size: Int, contents: List<u8> }

pub fn parse(bytes: [u8]) -> List<Node> {
  var nodes = List<Node>(), at = 0
  while at < bytes.size {
    start = at
    if bytes[at] % 32 == 31 {
      at += if bytes[at + 1] >= 128 { 2 } else { 1 }
    }

    tag = unsigned(bytes[start..at + 1])
    form = Int(bytes[at + 1])
    length = if form < 128 { form } else { unsigned(bytes[at + 2..at + form - 126]) }
    at += 2 + max(form - 128, 0) + length
    nodes.push(Node { tag, size: at - start, contents: copy bytes[at - length..at] })
  }

  nodes
}

fn unsigned(bytes: [u8]) -> Int {
  var value = 0
  for byte in bytes { value = value * 256 + Int(byte) }
  value
}

pub fn Node.find(self, tag: Int) -> Node? { parse(@contents).first_where(node => node.tag == tag) }

pub fn Node.at(self, tag: Int) -> Node { @find(tag) else panic("no {tag.hex(2)} in {@tag.hex(2)}") }

pub fn Node.int(self, tag: Int) -> Int {
  contents = @at(tag).contents
  if contents[0] >= 128 { panic("the server sends no negative numbers") }
  unsigned(contents)
}

pub fn Node.close_reason(self) -> Int? {
  if @tag == 0xbf30 { @int(0x9f8153) } else { none }
}

// The code of a diagnostic that's about the whole request.
pub fn Node.refusal(self) -> Int? { @find(0xbf8102)?.int(0x02) }

// A search's hit count, or none if it failed.
pub fn Node.hits(self) -> Int? {
  if @at(0x96).contents == [0] { none } else { @int(0x97) }
}

// The text of each record in a response, or "diagnostic CODE" for one that was replaced.
pub fn Node.records(self) -> List<Text> {
  parse((@find(0xbc) else return []).contents).map(item => {
    if item.at(0x80).contents != "Default" { panic("a record is from another database") }
    if item.at(0xa1).find(0xa2) is some(surrogate) {
      return "diagnostic {surrogate.at(0x30).int(0x02)}"
    }

    external = item.at(0xa1).at(0xa1).at(0x28)
    if external.at(0x06).contents != sutrs { panic("a record isn't plain text") }
    external.at(0xa0).at(0x1b).contents.utf8_lossy()
  })
}
