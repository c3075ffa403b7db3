// Lemmas that tie a match in the codes to a match in a run.
part of run_index

// The codes from `start` on spell the word.
spec fn RunIndex.reads(self, start: Int, word: [Text], is_prefix: Bool) -> Bool {
  0 <= start <= @codes.size - word.size and every at, segment in word {
    code = Int(@codes[start + at])
    code < @places.size
      and segment_matches(@places.key_at(code), segment, is_prefix and at == word.size - 1)
  }
}

proof fn unknown_segment_is_nowhere(index: RunIndex, word: [Text], is_prefix: Bool, at: Int) {
  require 0 <= at < word.size, at < word.size - 1 or not is_prefix
  require not index.places.has(word[at])
  claim every record: Int { not index.has_match(record, word, is_prefix) }
}

// A match can't cross a gap, so it's all in the run that has one of its segments.
proof fn match_is_in_run(
  index: RunIndex,
  run: Run,
  start: Int,
  word: [Text],
  is_prefix: Bool,
  offset: Int,
) {
  require index.runs.has(run), index.reads(start, word, is_prefix)
  require 0 <= offset < word.size, run.start <= start + offset < run.start + run.segments.size
  claim run_has(run.segments, word, is_prefix)

  prove every at in start..start + word.size { index.codes[at] != gap } by {
    prove segment_matches(
      index.places.key_at(Int(index.codes[at])),
      word[at - start],
      is_prefix and at - start == word.size - 1,
    )
  }

  prove run.start <= start
  prove start + word.size <= run.start + run.segments.size
  prove stands_at(run.segments, start - run.start, word, is_prefix)
}

proof fn match_has_a_place(
  index: RunIndex,
  run: Run,
  start: Int,
  word: [Text],
  is_prefix: Bool,
  offset: Int,
  code: Int,
) {
  require index.runs.has(run), stands_at(run.segments, start, word, is_prefix)
  require 0 <= offset < word.size - 1,
    0 <= code < index.places.size,
    index.places.key_at(code) == word[offset]
  claim any place in index.places.value_at(code) {
    place.record == run.record and index.reads(place.at - offset, word, is_prefix)
  }

  prove index.reads(run.start + start, word, is_prefix)
  prove index.codes[run.start + start + offset] == code
}

// The word's segment at `offset` has this code, so its places show every match.
proof fn matches_are_at_places(
  index: RunIndex,
  word: [Text],
  is_prefix: Bool,
  offset: Int,
  code: Int,
) {
  require 0 <= offset < word.size - 1,
    0 <= code < index.places.size,
    index.places.key_at(code) == word[offset]
  claim every record: Int {
    index.has_match(record, word, is_prefix) == any place in index.places.value_at(code) {
      place.record == record and index.reads(place.at - offset, word, is_prefix)
    }
  }

  prove every place in index.places.value_at(code) {
    every run in index.runs {
      if run.covers(place) and index.reads(place.at - offset, word, is_prefix) {
        run_has(run.segments, word, is_prefix)
      }
    }
  } by {
    match_is_in_run(index, run, place.at - offset, word, is_prefix, offset)
  }

  prove every run in index.runs {
    every start in 0..run.segments.size {
      if stands_at(run.segments, start, word, is_prefix) {
        any place in index.places.value_at(code) {
          place.record == run.record and index.reads(place.at - offset, word, is_prefix)
        }
      }
    }
  } by {
    match_has_a_place(index, run, start, word, is_prefix, offset, code)
  }
}
