// Which records have each word, for one field.
import ./record_set { RecordSet }
import ./words { words_of }

data Posting { word: Text, records: List<u32> }

// The postings are in order of their words, so those with the same prefix are together.
// `words` has each record's words, for the claims to go by.
pub type WordIndex { postings: List<Posting>, pub readonly words: ProofOnly<List<List<Text>>> }
  claim every posting in @postings {
    every record in posting.records { record < @words.size and @words[record].has(posting.word) }
  }
  claim every record, its_words in @words {
    every word in its_words {
      any posting in @postings {
        posting.word == word and any listed in posting.records { listed == record }
      }
    }
  }
  claim every later in 0..@postings.size {
    every earlier in 0..later { @postings[earlier].word <= @postings[later].word }
  }

pub spec fn word_matches(candidate: [u8], word: [u8], is_prefix: Bool) -> Bool {
  if is_prefix { candidate.starts_with(word) } else { candidate == word }
}

pub spec fn WordIndex.has_match(self, record: Int, word: [u8], is_prefix: Bool) -> Bool {
  0 <= record < @words.size
    and any candidate in @words[record] { word_matches(candidate, word, is_prefix) }
}

// Whether the index lists the record under a word that matches.
spec fn WordIndex.lists(self, record: Int, word: [u8], is_prefix: Bool) -> Bool {
  any posting in @postings { posting.lists(record, word, is_prefix) }
}

spec fn Posting.lists(self, record: Int, word: [u8], is_prefix: Bool) -> Bool {
  word_matches(@word, word, is_prefix) and any listed in @records { listed == record }
}

// `text_of` gives the field's text in each record, from 0 up to `record_count`.
pub fn WordIndex.new(record_count: Size, text_of: fn(Size) -> Text) -> WordIndex {
  claim result.words.size == record_count
  claim every record in 0..record_count { result.words[record] == words_of(text_of(record)) }

  var records_by_word = Map<Text, List<u32>>()
  spec var seen = List<List<Text>>()
  for record in 0..record_count {
    invariant seen.size == record
    invariant every done in 0..record { seen[done] == words_of(text_of(done)) }
    invariant lists_only(records_by_word, seen)
    invariant every done in 0..record { lists_all(records_by_word, done, seen[done]) }

    number = u32.of(record) else panic("a catalogue has fewer than 2^32 records")
    words = words_of(text_of(record))
    spec seen = seen + [words]
    for at, word in words {
      invariant lists_only(records_by_word, seen)
      invariant every done in 0..record { lists_all(records_by_word, done, seen[done]) }
      invariant lists_all(records_by_word, record, words[..at])

      edit records = records_by_word.get_or_insert(word, [])
      if records.last() != number { records.push(number) }
    }
  }

  var postings = records_by_word.map((word, records) => Posting { word, records })
  postings.sort_by(posting => posting.word[..])
  WordIndex { postings, words: proof_only(seen) }
}

spec fn lists_only(records_by_word: Map<Text, List<u32>>, words: [List<Text>]) -> Bool {
  every word, records in records_by_word {
    every record in records { record < words.size and words[record].has(word) }
  }
}

spec fn lists_all(records_by_word: Map<Text, List<u32>>, record: Int, words: [Text]) -> Bool {
  every word in words {
    records_by_word.get(word) is some(records) and any listed in records { listed == record }
  }
}

// Adds the records that have this word, or with `is_prefix`, any word that begins with it.
pub fn WordIndex.add_matches(self, edit found: RecordSet, word: Str, is_prefix: Bool) {
  claim every record: Int {
    found.has(record) == ((old found).has(record) or @has_match(record, word, is_prefix))
  }

  prove every record: Int {
    @has_match(record, word, is_prefix) == @lists(record, word, is_prefix)
  }

  first = @postings.partition_point(each => each.word < word)

  // Every match is at `first` or after it. They're together, so the loop can stop at the first
  // miss.
  prove every at in 0..first { not word_matches(@postings[at].word, word, is_prefix) }

  for at in first..@postings.size {
    invariant every record: Int {
      found.has(record)
        == ((old found).has(record)
          or any done in 0..at { @postings[done].lists(record, word, is_prefix) })
    }

    posting = @postings[at]
    is_match = if is_prefix { posting.word.starts_with(word) } else { posting.word == word }
    if not is_match { break }

    spec before = found
    for count, record in posting.records {
      invariant every other: Int {
        found.has(other)
          == (before.has(other) or any done in 0..count { posting.records[done] == other })
      }

      found.add(Int(record))
    }
  }
}
