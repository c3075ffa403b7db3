// With so few words, objects and terms often share one, and one is a prefix of another.
type Word = tea | teapot | tin | ash

data Sketch { title: List<Word>, maker: List<Word>, location: List<Word> }

fn spell(words: [Word]) -> Text { words.map(word => word.name).join(", ").upper_ascii() }

fn Sketch.object(self) -> Object {
  Object {
    title: spell(@title),
    maker: spell(@maker),
    date: "",
    materials: "",
    location: spell(@location),
  }
}

test "the index finds what reading every record would" (
  sketches: List<Sketch>,
  fields: List<Field>,
  others: List<Word>,
  last: Word,
  is_truncated: Bool,
) {
  catalogue = Catalogue.new(sketches.map(sketch => sketch.object()))
  wanted = others.first_items(2)
  set = catalogue.find(Term {
    fields,
    words: (wanted + [last]).map(word => [copy word.name]),
    is_truncated,
  })

  found = set.page(0, set.count())
  expect catalogue.records.size == sketches.size
  expect found.all(at => at < sketches.size)
  for at, record in catalogue.records {
    lines = record.lines().filter(line => fields.any(field => line.starts_with("{field.label}: ")))
    text = " {lines.join(" ").replace(",", "").lower_ascii()} "
    has_last = text.contains(if is_truncated { " {last}" } else { " {last} " })
    expect found.has(at) == (has_last and wanted.all(word => text.contains(" {word} ")))
  }
}

test "the order of the file doesn't show in the order of the records" (
  sketches: List<Sketch>,
  cut: Size,
) {
  objects = sketches.map(sketch => sketch.object())
  at = cut % (objects.size + 1)
  shuffled = objects[..at].reversed() + objects[at..]
  expect Catalogue.new(shuffled).records == Catalogue.new(objects).records
}

test "records are plain text, in order of title whatever its case and accents" {
  jug = Object { title: "Jug", maker: "Ann", date: "1900", materials: "tin", location: "Hall" }
  ewer = Object { title: "éwer", maker: "", date: "", materials: "gold", location: "" }
  expect Catalogue.new([jug, ewer]).records == [
    "Title: éwer\nMaterials: gold\n",
    "Title: Jug\nMaker: Ann\nDate: 1900\nMaterials: tin\nLocation: Hall\n",
  ]
}

test "a title has the same place in the order, however it's written" {
  titles: List<Text> = ["ⲁ", "Ⲃ", "ⲅ", "カン", "カ\u{3099}ラス", "キ"]
  objects = titles.map(title => Object { title, maker: "", date: "", materials: "", location: "" })
  expect Catalogue.new(objects).records == titles.map(title => "Title: {title}\n")
}
