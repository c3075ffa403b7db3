// Lemmas that tie a match in the codes to a match in a run.
part of run_index

// The codes from `start` on spell the word.
spec fn RunIndex.reads(self, start: Int, word: [Text], is_prefix: Bool) -> Bool {
  0 <= start <= @codes.size - word.size and every at, segment in word {
    code = Int(@codes[start + at])
    code < @places.size
      and segment_matches(@places.key_at(code), segment, is_prefix and at == word.size - 1)
  }
}

// A match can't cross a gap, so it's all in the run that has one of its segments.
proof fn match_is_in_run(
  index: RunIndex,
  run: Run,
  start: Int,
  word: [Text],
  is_prefix: Bool,
  offset: Int,
) {
  require index.runs.has(run), index.reads(start, word, is_prefix)
  require 0 <= offset < word.size, run.start <= start + offset < run.start + run.segments.size
  claim run_has(run.segments, word, is_prefix)

  prove stands_at(run.segments, start - run.start, word, is_prefix)
}

// The word's segment at `offset` has this code, so its places show every match.
proof fn matches_are_at_places(
  index: RunIndex,
  word: [Text],
  is_prefix: Bool,
  offset: Int,
  code: Int,
) {
  require 0 <= offset < word.size - 1,
    0 <= code < index.places.size,
    index.places.key_at(code) == word[offset]
  claim every record: Int {
    index.has_match(record, word, is_prefix) == any place in index.places.value_at(code) {
      place.record == record and index.reads(place.at - offset, word, is_prefix)
    }
  }

  prove every place in index.places.value_at(code) {
    every run in index.runs {
      if run.covers(place) and index.reads(place.at - offset, word, is_prefix) {
        run_has(run.segments, word, is_prefix)
      }
    }
  } by {
    match_is_in_run(index, run, place.at - offset, word, is_prefix, offset)
  }
}
