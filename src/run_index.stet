// Where each segment stands in one field's runs, to find a word that has several segments.
import ./record_set { RecordSet }

pub spec fn segment_matches(candidate: [u8], segment: [u8], is_prefix: Bool) -> Bool {
  if is_prefix { candidate.starts_with(segment) } else { candidate == segment }
}

// The run has the word's segments side by side and in order. With `is_prefix`, the last only has to
// begin a segment.
pub spec fn run_has(run: [Text], word: [Text], is_prefix: Bool) -> Bool {
  word.size > 0 and any start in 0..run.size { stands_at(run, start, word, is_prefix) }
}

spec fn stands_at(run: [Text], start: Int, word: [Text], is_prefix: Bool) -> Bool {
  0 <= start <= run.size - word.size and every at, segment in word {
    segment_matches(run[start + at], segment, is_prefix and at == word.size - 1)
  }
}

// This follows each run, and is no segment's code.
const gap = u32.max_value()

// A segment in `codes` that has another after it. That one's code is repeated here, since a search
// is several times as fast if it can pass over most places without looking them up.
data Place { record: u32, at: u32, next: u32 }

// `codes` has the runs one after another. A segment's code is its position in `places`.
pub type RunIndex { codes: List<u32> = [], places: Map<Text, List<Place>> = Map() }

pub fn RunIndex.new() -> RunIndex { RunIndex {} }

pub fn RunIndex.add(edit self, record: u32, run: [Text]) {
  start = @codes.size
  for segment in run { @codes.push(u32(@places.position_or_insert(segment, []))) }
  for at in start..@codes.size - 1 {
    position = u32.of(at) else panic("a field has fewer than 2^32 segments in all")
    @places.value_at(Int(@codes[at])).push(Place { record, at: position, next: @codes[at + 1] })
  }

  @codes.push(gap)
}

// Adds the records in which a run has the word.
pub fn RunIndex.add_matches(self, edit found: RecordSet, word: [Text], is_prefix: Bool) {
  require word.size >= 2

  last = word.size - 1
  var whole = List<u32>()
  for segment in if is_prefix { word[..last] } else { word } {
    whole.push(u32(@places.position(segment) else return))
  }

  // A match has all of the segments, so it's enough to look wherever the rarest is.
  rarest = whole[..last].find_min_by(code => @places.value_at(Int(code)).size)
    else panic("a word has a segment before its last")
  for place in @places.value_at(Int(whole[rarest])) {
    if not @fits(place.next, word, whole, rarest + 1) { continue }
    start = Int(place.at) - rarest
    is_match = word.size == 2
      or (0 <= start < @codes.size - last
        and @codes[start..start + last] == whole[..last]
        and @fits(@codes[start + last], word, whole, last))
    if is_match { found.add(Int(place.record)) }
  }
}

// Whether a code will do for the word's segment `at`. `whole` has the codes of all but a prefix.
inline fn RunIndex.fits(self, code: u32, word: [Text], whole: [u32], at: Int) -> Bool {
  if at < whole.size { return code == whole[at] }
  code != gap and @places.key_at(Int(code)).starts_with(word[at])
}
