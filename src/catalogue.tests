import ./span { Relation, Span }

// With so few words, objects and terms often share one, and one is a prefix of another.
type Word = tea | teapot | tin | ash

data Sketch { title: List<Word>, maker: List<Word>, location: List<Word>, previous: List<Word> }

fn spell(words: [Word]) -> Text { words.map(word => word.name).join(", ").upper_ascii() }

fn Sketch.object(self) -> Object {
  Object {
    title: spell(@title),
    maker: spell(@maker),
    date: "",
    materials: "",
    location: spell(@location),
    previous_location: spell(@previous),
  }
}

test "the index finds what reading every record would" (
  sketches: List<Sketch>,
  fields: List<Field>,
  others: List<Word>,
  last: Word,
  is_truncated: Bool,
) {
  catalogue = Catalogue.new(sketches.map(sketch => sketch.object()))
  wanted = others.first_items(2)
  set = catalogue.find(Term {
    fields,
    words: (wanted + [last]).map(word => [copy word.name]),
    is_truncated,
  })

  found = set.page(0, set.count())
  expect catalogue.records.size == sketches.size
  expect found.all(at => at < sketches.size)
  for at, record in catalogue.records {
    lines = record.lines().filter(line => fields.any(field => line.starts_with("{field.label}: ")))
    text = " {lines.join(" ").replace(",", "").lower_ascii()} "
    has_last = text.contains(if is_truncated { " {last}" } else { " {last} " })
    expect found.has(at) == (has_last and wanted.all(word => text.contains(" {word} ")))
  }
}

test "the order of the file doesn't show in the order of the records" (
  sketches: List<Sketch>,
  cut: Size,
) {
  objects = sketches.map(sketch => sketch.object())
  at = cut % (objects.size + 1)
  shuffled = objects[..at].reversed() + objects[at..]
  expect Catalogue.new(shuffled).records == Catalogue.new(objects).records
}

test "records are plain text, in order of title whatever its case and accents" {
  jug = Object { title: "Jug", maker: "Ann", date: "1900", materials: "tin", location: "Hall" }
  ewer = Object { title: "éwer", maker: "", date: "", materials: "gold", location: "" }
  expect Catalogue.new([jug, ewer]).records == [
    "Title: éwer\nMaterials: gold\n",
    "Title: Jug\nMaker: Ann\nDate: 1900\nMaterials: tin\nLocation: Hall\n",
  ]
}

test "a record shows its years where its date goes, even if it has no date" {
  years = Span { first: -30, last: 14 }
  coin = Object { title: "Coin", maker: "Mint", date: "", materials: "tin", location: "", years }
  expect Catalogue.new([coin]).records
    == ["Title: Coin\nMaker: Mint\nYears: 30 BC to 14\nMaterials: tin\n"]
}

test "a title has the same place in the order, however it's written" {
  titles: List<Text> = ["ⲁ", "Ⲃ", "ⲅ", "カン", "カ\u{3099}ラス", "キ"]
  objects = titles.map(title => Object { title, maker: "", date: "", materials: "", location: "" })
  expect Catalogue.new(objects).records == titles.map(title => "Title: {title}\n")
}

// A character of each kind that the rules for unspaced text tell apart.
table Sign | text: Str {
  han      | "北"
  thai     | "ก"
  mark     | "\u{e34}"
  latin    | "a"
  digit    | "1"
  space    | " "
  comma    | "、"
}

fn Sign.is_in_word(self) -> Bool { self is not :space | :comma }

fn written(signs: [Sign]) -> Text { signs.map(sign => sign.text).join("") }

// Whether these end with an unspaced letter, and any marks that it has.
fn ends_unspaced(signs: [Sign]) -> Bool {
  signs.last_where(sign => sign is not :mark) is some(:han | :thai)
}

// Whether a word of the field may begin or end before its character `at`.
fn is_edge(field: [Sign], at: Int) -> Bool {
  at == 0
    or at == field.size
    or not field[at - 1].is_in_word()
    or not field[at].is_in_word()
    or field[at] is :han | :thai
    or (ends_unspaced(field[..at]) and field[at] is not :mark)
}

// A plain model, which reads the field a character at a time from `start`.
fn reads_at(field: [Sign], start: Int, word: [Sign], is_truncated: Bool) -> Bool {
  var at = start
  for count, sign in word {
    next = at + (field[at..].find_where(other => other is not :space) else return false)
    is_beside = ends_unspaced(field[..at]) or field[next] is :han | :thai
    if count > 0 and is_beside and field[next] is not :mark { at = next }
    if field[at] != sign { return false }
    at += 1
  }

  is_edge(field, start) and (is_truncated or is_edge(field, at))
}

// A mark after a space either begins a word, as it would in any script, or goes with its letter.
fn model_has(field: [Sign], word: [Sign], is_truncated: Bool) -> Bool {
  for reading in [field, with_marks_closed_up(field)[..]] {
    for start in 0..reading.size {
      if reads_at(reading, start, word, is_truncated) { return true }
    }
  }

  false
}

// Leaves out the spaces between an unspaced letter and its marks.
fn with_marks_closed_up(field: [Sign]) -> List<Sign> {
  var closed = List<Sign>()
  for at, sign in field {
    is_before_mark = field[at..].first_where(other => other is not :space) is some(:mark)
    if not (sign is :space and is_before_mark and ends_unspaced(closed)) { closed.push(sign) }
  }

  closed
}

// The titles keep the records in the order of their makers.
fn catalogue_of_makers(makers: [List<Sign>]) -> Catalogue {
  Catalogue.new(List.filled_by(makers.size, at => Object {
    title: at.zero_pad(6),
    maker: written(makers[at]),
    date: "",
    materials: "",
    location: "",
  }))
}

fn Catalogue.expect_model(self, makers: [List<Sign>], word: [Sign], is_truncated: Bool) {
  words = [words.segments_of(written(word))]
  set = @find(Term { fields: [:maker], words, is_truncated })
  found = Set.of(set.page(0, set.count()))
  var wrong = List<List<Sign>>()
  for at, maker in makers {
    if found.has(at) != model_has(maker, word, is_truncated) { wrong.push(maker) }
  }

  expect (word, is_truncated, wrong.first_items(3)) == (word, is_truncated, [])
}

fn every_text(signs: [Sign], longest: Int) -> List<List<Sign>> {
  if longest == 0 { return [] }
  every_text(signs, longest - 1).flat_map(text => signs.map(sign => text + [sign]))
    + signs.map(sign => List.filled(1, sign))
}

test "every short word is found in just the short fields where a plain model finds it" {
  makers = every_text([:han, :thai, :mark, :latin, :space, :comma], 5)
  catalogue = catalogue_of_makers(makers)
  for word in every_text([:han, :thai, :mark, :latin], 3) {
    for is_truncated in [false, true] { catalogue.expect_model(makers, word, is_truncated) }
  }
}

// A word is cut from the fields as if they were all one, so it's often in one of them, and often
// just misses.
test "a longer word is found where the plain model finds it" (
  letters: List<List<Letter>>,
  start: u8,
  size: u8,
  is_truncated: Bool,
) {
  makers = letters.map(maker => maker.flat_map(letter => letter.signs()))
  all = makers.flat_map(maker => maker.filter(sign => sign.is_in_word()))
  word = all[Int(start) % (all.size + 1)..].first_items(1 + Int(size) % 8)
  if not word.is_empty() {
    catalogue_of_makers(makers).expect_model(makers, word, is_truncated)
  }
}

type Letter = han | thai | marked | latin | digit | space | comma

fn Letter.signs(self) -> List<Sign> {
  if Sign.from_name(@name) is some(sign) { [sign] } else { [:thai, :mark] }
}

test "looking inside a field loses none of its whole words, nor any beginning of one" (
  signs: List<Sign>,
  others: List<Char>,
) {
  text = written(signs) + others.map(c => "{c}").join("") + written(signs)
  catalogue =
    Catalogue.new([Object { title: text, maker: "", date: "", materials: "", location: "" }])
  for word in words.words_of(text) {
    whole = Term { fields: [:title], words: [words.segments_of(word)], is_truncated: false }
    expect catalogue.find(whole).count() == 1
    var beginning = ""
    for c in word.chars {
      beginning.push_char(c)
      term = Term { ..whole, words: [words.segments_of(beginning)], is_truncated: true }
      expect catalogue.find(term).count() == 1
    }
  }
}

fn dated(title: Str, date: Str, years: Span? = none) -> Object {
  Object { title, maker: "", date, materials: "", location: "", years }
}

test "a record keeps its own span when it's sorted, and its years outrank its date" {
  catalogue = Catalogue.new([
    dated("d", "1720"),
    dated("c", "1720", Span { first: 1800, last: 1800 }),
    dated("b", "1720?"),
    dated("a", "", Span { first: 1700, last: 1720 }),
  ])
  expect catalogue.find_dated(:equal, Span { first: 1720, last: 1720 }).page(0, 9) == [0, 3]
  expect catalogue.find_dated(:within, span.all_years).page(0, 9) == [0, 2, 3]
}

test "each relation finds what going through the years one by one would" {
  years: List<Int> = [-3, -2, -1, 1, 2, 3]
  spans = years.flat_map(first => years.filter_map(last => span.between(first, last)))
  objects = List.filled_by(spans.size, at => dated(at.zero_pad(2), "", spans[at]))
  catalogue = Catalogue.new(objects + [dated("none", ""), dated("unread", "Edo")])
  relation = each(Relation.all)
  for period in spans {
    asked = years.filter(year => period.first <= year <= period.last)
    expected = List.filled_by(spans.size, at => at).filter(at => {
      own = years.filter(year => spans[at].first <= year <= spans[at].last)
      match relation {
        :less => own.any(year => asked.all(other => year < other))
        :less_or_equal => own.any(year => asked.any(other => year <= other))
        :equal => own.any(year => asked.has(year))
        :greater_or_equal => own.any(year => asked.any(other => year >= other))
        :greater => own.any(year => asked.all(other => year > other))
        :within => own.all(year => asked.has(year))
      }
    })

    expect catalogue.find_dated(relation, period).page(0, 99) == expected
  }
}
