// Where each segment stands in one field's runs, to find a word that has several segments.
part proofs/run_index

import ./record_set { RecordSet }

pub spec fn segment_matches(candidate: [u8], segment: [u8], is_prefix: Bool) -> Bool {
  if is_prefix { candidate.starts_with(segment) } else { candidate == segment }
}

// The run has the word's segments side by side and in order. With `is_prefix`, the last only has to
// begin a segment.
pub spec fn run_has(run: [Text], word: [Text], is_prefix: Bool) -> Bool {
  word.size > 0 and any start in 0..run.size { stands_at(run, start, word, is_prefix) }
}

spec fn stands_at(run: [Text], start: Int, word: [Text], is_prefix: Bool) -> Bool {
  0 <= start <= run.size - word.size and every at, segment in word {
    segment_matches(run[start + at], segment, is_prefix and at == word.size - 1)
  }
}

// This follows each run, and is no segment's code.
const gap = u32.max_value()

// A segment in `codes` that has another after it. That one's code is repeated here, since a search
// is several times as fast if it can pass over most places without looking them up.
data Place { record: u32, at: u32, next: u32 }

pub spec data Run { record: Int, segments: List<Text>, start: Int }

// `codes` has the runs one after another. A segment's code is its position in `places`.
// `runs` has those that were added, for the claims to go by.
pub type RunIndex {
  codes: List<u32> = [],
  places: Map<Text, List<Place>> = Map(),
  pub readonly runs: ProofOnly<List<Run>> = proof_only([]),
}
  claim @codes.size == 0 or @codes[@codes.size - 1] == gap
  claim every code in @codes { code == gap or code < @places.size }
  claim every run in @runs { is_spelled(run, @codes, @places.keys()) }
  claim every code in 0..@places.size {
    every place in @places.value_at(code) {
      place.at + 1 < @codes.size
        and @codes[place.at] == code
        and @codes[place.at + 1] == place.next
        and any run in @runs { run.covers(place) }
    }
  }
  claim every run in @runs {
    every at in run.start..run.start + run.segments.size - 1 {
      any place in @places.value_at(Int(@codes[at])) {
        place.at == at and place.record == run.record
      }
    }
  }

spec fn Run.covers(self, place: Place) -> Bool {
  @record == place.record and @start <= place.at < @start + @segments.size - 1
}

// The run's codes stand for its segments, and have a gap on each side.
spec fn is_spelled(run: Run, codes: [u32], segments: [Text]) -> Bool {
  0 <= run.start < codes.size - run.segments.size
    and (run.start == 0 or codes[run.start - 1] == gap)
    and codes[run.start + run.segments.size] == gap
    and every at, segment in run.segments {
      codes[run.start + at] < segments.size and segments[codes[run.start + at]] == segment
    }
}

pub spec fn RunIndex.has_match(self, record: Int, word: [Text], is_prefix: Bool) -> Bool {
  any run in @runs {
    run.record == record and run_has(run.segments, word, is_prefix)
  }
}

pub fn RunIndex.new() -> RunIndex {
  claim result.runs.size == 0

  RunIndex {}
}

pub fn RunIndex.add(edit self, record: u32, run: [Text]) {
  claim @runs == old @runs + [Run { record, segments: run, start: (old @codes).size }]

  start = @codes.size
  for count, segment in run {
    invariant @codes.size == start + count and @codes[..start] == old @codes
    invariant (old @places).size <= @places.size <= gap  // so no segment's code is the gap
    invariant every at in start..@codes.size {
      @codes[at] < @places.size and @places.key_at(Int(@codes[at])) == run[at - start]
    }

    @codes.push(u32(@places.position_or_insert(segment, [])))
  }

  spec before = @places
  for at in start..@codes.size - 1 {
    invariant every code in 0..before.size { @places.key_at(code) == before.key_at(code) }
    invariant every done in start..at {
      any place in @places.value_at(Int(@codes[done])) {
        place.at == done and place.record == record
      }
    }

    position = u32.of(at) else panic("a field has fewer than 2^32 segments in all")
    @places.value_at(Int(@codes[at])).push(Place { record, at: position, next: @codes[at + 1] })
  }

  @codes.push(gap)
  @runs = proof_only(@runs + [Run { record, segments: run, start }])
}

// Adds the records in which a run has the word.
pub fn RunIndex.add_matches(self, edit found: RecordSet, word: [Text], is_prefix: Bool) {
  require word.size >= 2
  claim every record: Int {
    found.has(record) == ((old found).has(record) or @has_match(record, word, is_prefix))
  }

  last = word.size - 1
  var whole = List<u32>()
  for count, segment in if is_prefix { word[..last] } else { word } {
    invariant whole.size == count
    invariant every at, code in whole {
      code < @places.size and @places.key_at(Int(code)) == word[at]
    }

    whole.push(u32(@places.position(segment) else return))
  }

  // A match has all of the segments, so it's enough to look wherever the rarest is.
  rarest = whole[..last].find_min_by(code => @places.value_at(Int(code)).size)
    else panic("a word has a segment before its last")
  places = @places.value_at(Int(whole[rarest]))
  proof matches_are_at_places(self, word, is_prefix, rarest, Int(whole[rarest]))
  for count, place in places {
    invariant every record: Int {
      found.has(record)
        == ((old found).has(record) or any done in 0..count {
          places[done].record == record and @reads(places[done].at - rarest, word, is_prefix)
        })
    }

    start = Int(place.at) - rarest
    is_match = @fits(place.next, word, whole, rarest + 1)
      and (word.size == 2
        or (0 <= start < @codes.size - last
          and @codes[start..start + last] == whole[..last]
          and @fits(@codes[start + last], word, whole, last)))

    // Those tests come to the same as comparing each segment's text.
    prove is_match == @reads(start, word, is_prefix)
    if is_match { found.add(Int(place.record)) }
  }
}

// Whether a code will do for the word's segment `at`. `whole` has the codes of all but a prefix.
inline fn RunIndex.fits(self, code: u32, word: [Text], whole: [u32], at: Int) -> Bool {
  if at < whole.size { return code == whole[at] }
  code != gap and @places.key_at(Int(code)).starts_with(word[at])
}
