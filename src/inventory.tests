import unicode
import ./catalogue_file { Line, file_of }

fn parse_lines(lines: [Line]) -> Inventory { parse(file_of(lines)) }

fn ring_in(location: Str) -> Line { Line { title: "Ring", location } }

const jug = Line { title: "Jug" }

// Puts the text in one of the line's fields, and marks it public if it's a location.
fn Line.showing(take self, field: Field, text: Str) -> Line {
  match field {
    :title => Line { ..self, title: text }
    :maker => Line { ..self, maker: text }
    :date => Line { ..self, date: text }
    :materials => Line { ..self, materials: text }
    :location => Line { ..self, location: text, location_is_public: true }
    :previous_location => Line {
      ..self,
      previous_location: text,
      previous_location_is_public: true,
    }
  }
}

test "a location is confidential unless it's marked public" {
  objects = parse(
    [
      `{"title":"Jug","maker":"Ann","date":"1900","materials":"tin","location":"Hall","location_is_public":true}`,
      "",
      `{"title":"Ring","location":"Vault 3","location_is_public":false}`,
      `{"title":"Ring","location":"Vault 4"}`,
      `{"title":"Ring"}`,
    ].join("\r\n")
  ).objects
  ring = Object { title: "Ring", maker: "", date: "", materials: "", location: "" }
  shown = Object { title: "Jug", maker: "Ann", date: "1900", materials: "tin", location: "Hall" }
  expect objects == [shown, ring, ring, ring]
}

test "a line that isn't a record is refused" {
  line = each(
    `{"title":"Ring"`,
    `{"maker":"Ann"}`,
    `{"title":"Ring","locaton":"Vault 3"}`,
    `{"title":"Ring","location_is_public":"no"}`,
    `{"title":"Ring","location_is_public":false,"location_is_public":true}`,
  )
  expect parse("\n{line}") fails BadLine { line_number: 2, problem: :not_a_record }
}

expect parse("").objects.is_empty()
expect parse(`{"title":" "}`) fails BadLine { problem: :blank_title, .. }
expect parse(`{"title":"A","date":"1\nB"}`) fails BadLine { problem: :control_character(:date), .. }

test "a record can't name its own confidential location in another field" {
  expect parse(`{"title":"Ring (in VAULT-3)","location":"Vault 3"}`) fails BadLine {
    problem: :names_its_location(:title),
    ..,
  }

  expect parse(`{"title":"Vault boss, 3 parts","location":"Vault 3"}`).objects.size == 1
}

test "nor can it in a language that puts no spaces around the location" {
  (title, location) = each(
    ("茶碗（第三収蔵庫に保管）", "第三収蔵庫"),
    ("青花碗存于三号库房", "三号库房"),
    ("백자 수장고3에 보관", "수장고3"),
    ("קערה במחסן 3", "מחסן 3"),
  )
  expect parse_lines([Line { title, location }]) fails BadLine {
    problem: :names_its_location(:title),
    ..,
  }
}

test "a location that's only part of a longer word or number isn't given away" {
  expect parse(`{"title":"Restored bowl","location":"Store"}`).objects.size == 1
  expect parse(`{"title":"Ring","date":"1830","location":"3"}`).objects.size == 1
  expect parse(`{"title":"茶碗","date":"昭和30年","location":"3"}`).objects.size == 1
  expect parse(`{"title":"三彩碗","location":"三号库房"}`).objects.size == 1
}

test "every public field is checked, for the location and for control characters" {
  field = each(Field.maker, :date, :materials, :previous_location)
  ring = ring_in("Vault 3")
  naming = ring.showing(field, "see vault 3")
  expect parse_lines([naming]) fails BadLine { problem: :names_its_location(_), .. }
  for control in ["\0", "\u{1f}", "\u{7f}", "\u{9f}"] {
    line = ring.showing(field, control)
    expect parse_lines([line]) fails BadLine { problem: :control_character(_), .. }
  }

  expect parse_lines([ring.showing(field, "~ \u{a0}")]).objects[0].field(field) == "~ \u{a0}"
}

// Unicode's own categories say what's a control character or a separator of lines, and it has
// neither outside its first plane.
test "no field that's published can have any line break, and it may have any other character" {
  field = each(Field.all)
  template = jug.showing(field, "a*").json()  // JSON's escapes take the place of the star.
  var escapes = "", others = ""
  for code in 0..0x10000 {
    c = Char.of(u32(code)) else continue
    escape = `\u` + code.hex(4)
    if unicode.category(c).label is "Cc" | "Zl" | "Zp" {
      line = template.replace("*", "{escape}b")
      expect parse(line) fails BadLine { problem: :control_character(_), .. }
    } else {
      escapes.add(escape)
      others.push_char(c)
    }
  }

  expect parse(template.replace("*", escapes)).objects[0].field(field) == "a{others}"
}

test "a location can't be both public and confidential" {
  public = `{"title":"Jug","location":"vault  3","location_is_public":true}`
  confidential = `{"title":"Ring","location":"Vault 3"}`
  expect parse("{public}\n\n{confidential}") fails BadLine {
    line_number: 1,
    problem: :confidential_on_line(:location, 3),
  }

  expect parse("{confidential}\n{public}") fails BadLine { line_number: 2, .. }
}

test "spaces between Chinese characters don't make it another location" {
  public = `{"title":"Jug","location":"3 号库房","location_is_public":true}`
  confidential = `{"title":"Ring","location":"3号库房"}`
  expect parse("{public}\n{confidential}") fails BadLine {
    problem: :confidential_on_line(:location, 2),
    ..,
  }
}

test "a public previous location can't be where another object is kept confidentially" {
  (previous, location) = each(
    ("Vault 3", "Vault 3"),
    ("VAULT-3.", "vault  3"),
    ("Reserve", "Réserve"),
    ("3 号库房", "3号库房"),
  )
  now = each(jug, jug.showing(:location, "Hall"), Line { ..jug, location: "Attic" })
  moved = now.showing(:previous_location, previous).json()
  kept = ring_in(location).json()
  expect parse("{moved}\n\n{kept}") fails BadLine {
    line_number: 1,
    problem: :confidential_on_line(:previous_location, 3),
  }

  expect parse("{kept}\n{moved}") fails BadLine {
    line_number: 2,
    problem: :confidential_on_line(:previous_location, 1),
  }
}

test "a previous location needn't be anyone's now, and may share words with a confidential one" {
  location = each("", "?", "Gallery 5 store", "Gallery 50", "5")
  objects = parse_lines([jug.showing(:previous_location, "Gallery 5"), ring_in(location)]).objects
  expect objects.map(object => copy object.previous_location) == ["Gallery 5", ""]
}

test "an unmarked previous location may be any text, even a confidential location" (other: Text) {
  previous_location = each(other[..], "Vault 3", "Vault 4", "Vault\n3")
  mark = each<Bool?>(none, false)
  ring = ring_in("Vault 3")
  cup = Line { title: "Cup", location: "Vault 4", previous_location_is_public: mark }
  expect parse_lines([ring, Line { ..cup, previous_location }]) == parse_lines([ring, cup])
}

// The ways in which a file could publish its ring's confidential location.
type Leak = own_title | own_previous | other_location | other_previous

// A file that keeps a ring in `location`, and publishes `shown`.
fn Leak.file(self, location: Str, shown: Str) -> Text {
  ring = ring_in(location)
  match self {
    :own_title => file_of([ring.showing(:title, shown)])
    :own_previous => file_of([ring.showing(:previous_location, shown)])
    :other_location => file_of([ring, jug.showing(:location, shown)])
    :other_previous => file_of([ring, jug.showing(:previous_location, shown)])
  }
}

fn Leak.refusal(self) -> BadLine {
  (line_number, problem) = match self {
    :own_title => (1, Problem.names_its_location(:title))
    :own_previous => (1, Problem.names_its_location(:previous_location))
    :other_location => (2, Problem.confidential_on_line(:location, 1))
    :other_previous => (2, Problem.confidential_on_line(:previous_location, 1))
  }

  BadLine { line_number, problem }
}

fn Leak.is_refused(self, location: Str, shown: Str) -> Bool {
  _ = parse(@file(location, shown)) catch bad {
    expect bad == @refusal()
    return true
  }

  false
}

test "other punctuation or spaces don't make it another location" {
  (leak, location, shown) = each(
    (Leak.own_title, "Keeper's Safe", "Ring (Keepers Safe)"),
    (Leak.own_title, "Keepers Safe", "Ring (Keeper's Safe)"),
    (Leak.own_title, "Vault 3", "Ring in Vault3"),
    (Leak.own_title, "Vault 3", "Ring in Va\u{200b}ult 3"),
    (Leak.own_previous, "Store B-12", "Store B12"),
    (Leak.other_location, "Store B-12", "Store B12"),
    (Leak.other_previous, "H.S.V. 3", "HSV 3"),
  )
  expect leak.is_refused(location, shown)
}

test "nor does another spelling of its kana or its apostrophes" {
  expect Leak.other_location.is_refused("ʿAbbas Room", "Abbas Room")
  expect Leak.own_previous.is_refused("ｿｳｺ3", "ソウコ3")
  expect Leak.own_previous.is_refused("ガレージ3", "カ \u{3099}レージ3")
}

test "a longer word or another number is another location" {
  expect not Leak.own_title.is_refused("Store", "Restored ring")
  expect not Leak.own_title.is_refused("Vault 3", "Ring (Vault 31)")
  expect not Leak.other_location.is_refused("Case 1-12", "Case 11-2")
}

test "punctuation separates the decimal digits of any script, but not Roman numerals" {
  expect Leak.other_location.is_refused("Room III", "Room I-II")
  expect Leak.other_location.is_refused("Case १/१२", "Case १-१२")
  expect not Leak.other_location.is_refused("Case ११-२", "Case १-१२")
}

// A letter or a numeral, and what two spellings put after each of its characters.
data Spaced { letter: u8, gaps: [u8; 2] }

// The letters are decomposed, so a gap may come between a letter and its mark. Two digits are never
// side by side.
fn spell_spaced(letters: [Spaced], spelling: Size) -> Text {
  alphabet = [
    "a",
    "B",
    "é",
    "й",
    "x3",
    "Ⅷ",
    "½",
    "庫",
    "ガ",
    "장",
    "ธิ",
    "\u{0bca}",
    "أ",
    "\u{16d69}",
  ]
  gaps = ["", " ", "-", "'", ". ", "’", "ʼ", "、", "\u{200b}", "\u{3000}", "\u{2060}", "\u{feff}"]
  var text = ""
  for spaced in letters {
    decomposed = unicode.nfd(alphabet[Int(spaced.letter) % alphabet.size])
    for c in decomposed.chars {
      text.add("{c}{gaps[Int(spaced.gaps[spelling]) % gaps.size]}")
    }
  }

  text
}

test "no change to a location's punctuation or spaces gets it past any check" (
  first: Spaced,
  others: List<Spaced>,
) {
  location = spell_spaced([first] + others, 0)
  shown = spell_spaced([first] + others, 1)
  for leak in Leak.all { expect leak.is_refused(location, shown) }
  expect Leak.own_title.is_refused(location, "Ring 1 ({shown}) 2")
}

test "nor past the check of its years" {
  location = each("30BC", "30 B.C.", "30bcto14", "t-o 14")
  line = Line { title: "Coin", earliest_year: -30, latest_year: 14, location }
  expect parse_lines([line]) fails BadLine { problem: :years_name_its_location, .. }
}

// In these, "a" is a letter that has case, and "庫" is one that hasn't.
fn short_texts(longest: Int) -> List<Text> {
  if longest == 0 { return [] }
  (short_texts(longest - 1) + [""]).flat_map(text => ["a", "1", "庫", "-"].map(end => text + end))
}

fn without_hyphens(chars: [Char]) -> Text {
  var kept = ""
  for at, c in chars {
    if c == '1' and kept.ends_with("1") and chars[at - 1] == '-' { kept.push('-') }
    if c != '-' { kept.push_char(c) }
  }

  kept
}

// Every stretch of the text that cuts no word or number in two.
fn stretches(chars: [Char]) -> List<Text> {
  edges = List
    .filled_by(chars.size + 1, at => Int(at))
    .filter(at => at == 0 or at == chars.size or not chars[at - 1..at + 1].all(c => c is 'a' | '1'))
  edges.flat_map(from => edges.filter(to => from < to).map(to => without_hyphens(chars[from..to])))
}

test "a short location is recognized in just the short texts where a plain model finds it" {
  location = each(short_texts(3))
  key = without_hyphens(location.char_list())
  for shown in short_texts(4) {
    is_mentioned = not key.is_empty() and stretches(shown.char_list()).has(key)
    is_same = not key.is_empty() and without_hyphens(shown.char_list()) == key
    expect (shown, Leak.own_title.is_refused(location, shown)) == (shown, is_mentioned)
    expect (shown, Leak.other_location.is_refused(location, shown)) == (shown, is_same)
  }
}

test "a numeral of any kind is part of a location" {
  expect parse(`{"title":"Ring ③","location":"③"}`) fails BadLine {
    problem: :names_its_location(:title),
    ..,
  }

  expect parse_lines([jug.showing(:location, "Room Ⅳ"), ring_in("Room Ⅲ")]).objects.size == 2
}

// Text in these scripts may run straight into a location, with no space or punctuation.
table Script | sample: Str {
  han        | "三号库房存于"
  kana       | "くらのガラス"
  hangul     | "수장고에보관"
  thai       | "อยู่ในห้องเก็บ"
  khmer      | "នៅក្នុងឃ្លាំង"
  tibetan    | "མཛོདཁངནང"
  devanagari | "भंडारमें"
  arabic     | "بالمخزن"
  hebrew     | "במחסן"
}

// Some of a script's letters, each with its marks.
data Phrase { script: Script, first: u8, others: List<u8> }

fn Phrase.spell(self) -> Text {
  letters = unicode.graphemes(@script.sample).list()
  ([@first] + @others).map(at => letters[Int(at) % letters.size]).join("")
}

type Place = named(Phrase) | numbered(Phrase, u8) | vault(u8)

fn Place.spell(self) -> Text {
  match self {
    :named(name) => name.spell()
    :numbered(name, number) => "{name.spell()}{number}"
    :vault(number) => "Vault {number}"
  }
}

test "whatever the script, a file is refused if a record would show its confidential location" (
  place: Place,
  before: Phrase?,
  after: Phrase?,
) {
  field = each(Field.title, :maker, :date, :materials, :previous_location)
  location = place.spell()
  text = (before?.spell() else "") + location + (after?.spell() else "")
  line = ring_in(location).showing(field, text)
  expect parse_lines([line]) fails BadLine { problem: :names_its_location(_), .. }
}

test "a line may give its years, up to the limits" {
  (first, last) = each((-30, 14), (1720, 1720), (-1, 1), (-9_999_999, 9999))
  line = Line { title: "Coin", earliest_year: first, latest_year: last }
  expect parse_lines([line]).objects[0].years == Span { first, last }
}

test "a line is refused unless its years are both there, in order and within the limits" {
  line = each(
    `{"title":"Coin","earliest_year":-30}`,
    `{"title":"Coin","latest_year":14}`,
    `{"title":"Coin","earliest_year":15,"latest_year":14}`,
    `{"title":"Coin","earliest_year":0,"latest_year":14}`,
    `{"title":"Coin","earliest_year":-30,"latest_year":0}`,
    `{"title":"Coin","earliest_year":-10000000,"latest_year":14}`,
    `{"title":"Coin","earliest_year":-30,"latest_year":10000}`,
    `{"title":"Coin","earliest_year":-30,"latest_year":99999999999999999999}`,
    `{"title":"Coin","earliest_year":-30,"latest_year":14.0}`,
    `{"title":"Coin","earliest_year":true,"latest_year":14}`,
    `{"title":"Coin","earliest_year":null,"latest_year":null}`,
  )
  expect parse("\n{line}") fails BadLine { line_number: 2, problem: :bad_years }
}

test "a record's years can't repeat its confidential location" {
  coin = Line { title: "Coin", earliest_year: 1615, latest_year: 1868, location: "1868" }
  expect parse_lines([coin]) fails BadLine { problem: :years_name_its_location, .. }
  expect parse_lines([Line { ..coin, location: "Vault 1868" }]).objects.size == 1
  expect parse_lines([Line { ..coin, location_is_public: true }]).objects.size == 1
}

test "an object is listed by its line if it has a date, and neither that nor its years give a span" {
  lines = [
    `{"title":"Coin","date":"1720"}`,
    `{"title":"Coin","date":"Edo"}`,
    "",
    `{"title":"Coin","date":"Edo","earliest_year":1615,"latest_year":1868}`,
    `{"title":"Coin","location":"1720"}`,
    `{"title":"Coin","date":" "}`,
    `{"title":"Coin","date":"?","location":"1720"}`,
  ]
  expect parse(lines.join("\n")).lines_without_span() == [2, 7]
}
