// Which records have each word, for one field.
import ./record_set { RecordSet }
import ./words { words_of }

data Posting { word: Text, records: List<u32> }

// The postings are in order of their words, so those with the same prefix are together.
pub type WordIndex { postings: List<Posting> }

// `text_of` gives the field's text in each record, from 0 up to `record_count`.
pub fn WordIndex.new(record_count: Size, text_of: fn(Size) -> Text) -> WordIndex {
  var records_by_word = Map<Text, List<u32>>()
  for record in 0..record_count {
    number = u32.of(record) else panic("a catalogue has fewer than 2^32 records")
    for word in words_of(text_of(record)) {
      edit records = records_by_word.get_or_insert(word, [])
      if records.last() != number { records.push(number) }
    }
  }

  var postings = records_by_word.map((word, records) => Posting { word, records })
  postings.sort_by(posting => posting.word[..])
  WordIndex { postings }
}

// Adds the records that have this word, or with `is_prefix`, any word that begins with it.
pub fn WordIndex.add_matches(self, edit found: RecordSet, word: Str, is_prefix: Bool) {
  for posting in @postings[@postings.partition_point(each => each.word < word)..] {
    is_match = if is_prefix { posting.word.starts_with(word) } else { posting.word == word }
    if not is_match { break }
    for record in posting.records { found.add(Int(record)) }
  }
}
