// The records that clients search and fetch. They never change while the server runs.
import text_search
import ./object { Field, Object }
import ./record_set { RecordSet }
import ./word_index { WordIndex }

// This is the name that most clients use unless they're told another.
pub const database_name = "Default"

// A record is known by its position in `records`. There's an index for each Field, in order.
pub type Catalogue { pub readonly records: List<Text>, indexes: List<WordIndex> }
  claim @indexes.size == Field.all.size

// Matches a record that has all of these words, each in one of these fields. If it's truncated, the
// last only has to begin a word. The words come from `words_of`.
pub data Term { fields: List<Field>, words: List<Text>, is_truncated: Bool }

pub fn Catalogue.new(take objects: List<Object>) -> Catalogue {
  // A museum's file may go shelf by shelf, and then its order would show what's kept together. So
  // the order depends only on what's public.
  var sorted = List<(Text, Text, Object)>()
  for object in take objects {
    sorted.push((text_search.fold(object.title), plain_text(object), object))
  }

  sorted.sort_by(row => (row.0[..], row.1[..]))

  indexes = Field.all.map(field => WordIndex.new(sorted.size, at => copy sorted[at].2.field(field)))
  Catalogue { records: sorted.map(row => copy row.1), indexes }
}

// An empty field has no line, so a confidential location looks like one that isn't recorded.
fn plain_text(object: Object) -> Text {
  var text = ""
  for field in Field.all {
    if not object.field(field).is_empty() { text.add("{field.label}: {object.field(field)}\n") }
  }

  text
}

pub fn Catalogue.text_of(self, record: Size) -> Str {
  @records.get(record) else panic("a result set holds only this catalogue's records")
}

pub fn Catalogue.find(self, term: Term) -> RecordSet {
  var found = RecordSet.new()
  for at, word in term.words {
    is_prefix = term.is_truncated and at == term.words.size - 1
    var with_word = RecordSet.new()
    for field in term.fields {
      @indexes[Int(field)].add_matches(edit with_word, word, is_prefix)
    }

    if at == 0 { found = with_word } else { found.retain_all(with_word) }
  }

  found
}
