// The records that clients search and fetch. They never change while the server runs.
import ./object { Field, Object }
import ./record_set { RecordSet }
import ./span { Relation, Span }
import ./word_index { WordIndex }
import ./words { fold, runs_of }

// This is the name that most clients use unless they're told another.
pub const database_name = "Default"

// A record is known by its position in `records` and `spans`. There's an index for each Field, in
// order. `objects` has the one that each record came from, for the claims to go by.
pub type Catalogue {
  pub readonly records: List<Text>,
  indexes: List<WordIndex>,
  spans: List<Span?>,
  objects: ProofOnly<List<Object>>,
}
  claim @indexes.size == Field.all.size

// Matches a record that has all of these words, each in one of these fields. If it's truncated, the
// last may end anywhere. The words come from `words_of`, and each is split by `segments_of`.
pub data Term { fields: List<Field>, words: List<List<Text>>, is_truncated: Bool }

pub fn Catalogue.new(take objects: List<Object>) -> Catalogue {
  // Each object has one record, which shows its fields and is found by their words.
  claim is_permutation(result.objects, objects) and result.records.size == objects.size
  claim every record, object in result.objects { result.records[record] == plain_text(object) }
  claim every field: Field {
    runs = result.indexes[Int(field)].runs
    runs.size == objects.size
      and every record, object in result.objects { runs[record] == runs_of(object.field(field)) }
  }

  claim result.spans.size == objects.size
  claim every record, object in result.objects { result.spans[record] == object.span() }
  claim every later in 1..objects.size {
    order_key(result.objects[later - 1]) <= order_key(result.objects[later])
  }

  // A museum's file may go shelf by shelf, and then its order would show what's kept together. So
  // the order depends only on what's public.
  var sorted = List<(Text, Text, Object)>()
  for at, object in take objects {
    invariant sorted.map(row => row.2) == (old objects)[..at]

    sorted.push((fold(object.title), plain_text(object), object))
  }

  sorted.sort_by(row => (row.0[..], row.1[..]))

  indexes = Field.all.map(field => WordIndex.new(sorted.size, at => copy sorted[at].2.field(field)))
  Catalogue {
    records: sorted.map(row => copy row.1),
    indexes,
    spans: sorted.map(row => row.2.span()),
    objects: proof_only(sorted.map(row => row.2)),
  }
}

// This is for the claims alone, so that a slip in the sort's own key can't change them too.
fn order_key(object: Object) -> (Text, Text) { (fold(object.title), plain_text(object)) }

// Two files that have the same objects in different orders give the same records in the same order.
pub proof fn order_of_the_file_is_hidden(a: List<Object>, b: List<Object>) {
  require is_permutation(a, b)
  require every object in a { order_key(object) returns _ }
  claim if Catalogue.new(a) returns first and Catalogue.new(b) returns second {
    first.records == second.records
  }

  if Catalogue.new(a) returns first and Catalogue.new(b) returns second {
    prove is_permutation(first.objects, second.objects)
    prove every object in first.objects { order_key(object) returns _ }
    prove every object in second.objects { order_key(object) returns _ }
    permutation_map(first.objects, second.objects, object => order_key(object))
    spec first_keys = first.objects.map(object => order_key(object))
    spec second_keys = second.objects.map(object => order_key(object))
    prove every at in 1..a.size {
      first_keys[at - 1] <= first_keys[at] and second_keys[at - 1] <= second_keys[at]
    }

    permutation_sorted(first_keys, second_keys, (one, other) => one < other)
  }
}

// An empty field has no line, so a confidential location looks like one that isn't recorded.
fn plain_text(object: Object) -> Text {
  var text = ""
  for field in Field.all {
    if not object.field(field).is_empty() { text.add("{field.label}: {object.field(field)}\n") }
    if field is :date and object.years is some(years) { text.add("Years: {years.in_words()}\n") }
  }

  text
}

pub fn Catalogue.text_of(self, record: Size) -> Str {
  @records.get(record) else panic("a result set holds only this catalogue's records")
}

spec fn Catalogue.has_word(self, record: Int, term: Term, at: Int) -> Bool {
  require 0 <= at < term.words.size

  is_prefix = term.is_truncated and at == term.words.size - 1
  any field in term.fields {
    @indexes[Int(field)].has_match(record, term.words[at], is_prefix)
  }
}

// What a term means, for one record.
pub spec fn Catalogue.matches(self, record: Int, term: Term) -> Bool {
  term.words.size > 0 and every at in 0..term.words.size { @has_word(record, term, at) }
}

pub fn Catalogue.find(self, term: Term) -> RecordSet {
  claim every record: Int { result.has(record) == @matches(record, term) }

  var found = RecordSet.new()
  for at, word in term.words {
    invariant every record: Int {
      found.has(record) == (at > 0 and every done in 0..at { @has_word(record, term, done) })
    }

    is_prefix = term.is_truncated and at == term.words.size - 1
    var with_word = RecordSet.new()
    for count, field in term.fields {
      invariant every record: Int {
        with_word.has(record) == any done in term.fields[..count] {
          @indexes[Int(done)].has_match(record, word, is_prefix)
        }
      }

      @indexes[Int(field)].add_matches(edit with_word, word, is_prefix)
    }

    if at == 0 { found = with_word } else { found.retain_all(with_word) }
  }

  found
}

// What a search by period means, for one record.
pub spec fn Catalogue.is_dated(self, record: Int, relation: Relation, period: Span) -> Bool {
  0 <= record < @spans.size and @spans[record] is some(span) and span.relates(relation, period)
}

// Comparing every span takes a few milliseconds for 500,000 records, so there's no index.
pub fn Catalogue.find_dated(self, relation: Relation, period: Span) -> RecordSet {
  claim every record: Int { result.has(record) == @is_dated(record, relation, period) }

  var found = RecordSet.new()
  for at, years in @spans {
    if years is some(span) and span.fits(relation, period) { found.add(at) }
  }

  found
}
