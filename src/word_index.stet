// Which records have each word, for one field. A word is given as its segments, and most have one.
import ./record_set { RecordSet }
import ./run_index { RunIndex, run_has, segment_matches }
import ./words { runs_of }

data Posting { segment: Text, records: List<u32> }

// The postings are in order of their segments, so those with the same prefix are together.
// `long_runs` has the runs of several segments, which only text with unspaced letters has.
// `runs` has each record's runs, for the claims to go by.
pub type WordIndex {
  postings: List<Posting>,
  long_runs: RunIndex,
  pub readonly runs: ProofOnly<List<List<List<Text>>>>,
}
  claim every posting in @postings {
    every record in posting.records { has_segment(@runs, record, posting.segment) }
  }
  claim every record, its_runs in @runs {
    every run in its_runs {
      every segment in run {
        any posting in @postings {
          posting.segment == segment and any listed in posting.records { listed == record }
        }
      }
    }
  }
  claim every later in 0..@postings.size {
    every earlier in 0..later { @postings[earlier].segment <= @postings[later].segment }
  }
  claim holds_only(@long_runs, @runs)
  claim every record, its_runs in @runs { holds_all(@long_runs, record, its_runs) }

spec fn holds_only(long_runs: RunIndex, runs: [List<List<Text>>]) -> Bool {
  every held in long_runs.runs {
    0 <= held.record < runs.size and runs[held.record].has(held.segments)
  }
}

spec fn holds_all(long_runs: RunIndex, record: Int, runs: [List<Text>]) -> Bool {
  every run in runs {
    run.size <= 1 or any held in long_runs.runs { held.record == record and held.segments == run }
  }
}

spec fn has_segment(runs: [List<List<Text>>], record: Int, segment: Text) -> Bool {
  0 <= record < runs.size and any run in runs[record] { run.has(segment) }
}

pub spec fn WordIndex.has_match(self, record: Int, word: [Text], is_prefix: Bool) -> Bool {
  0 <= record < @runs.size and any run in @runs[record] { run_has(run, word, is_prefix) }
}

// Whether the index lists the record under a segment that matches.
spec fn WordIndex.lists(self, record: Int, segment: [u8], is_prefix: Bool) -> Bool {
  any posting in @postings { posting.lists(record, segment, is_prefix) }
}

spec fn Posting.lists(self, record: Int, segment: [u8], is_prefix: Bool) -> Bool {
  segment_matches(@segment, segment, is_prefix) and any listed in @records { listed == record }
}

// `text_of` gives the field's text in each record, from 0 up to `record_count`.
pub fn WordIndex.new(record_count: Size, text_of: fn(Size) -> Text) -> WordIndex {
  claim result.runs.size == record_count
  claim every record in 0..record_count { result.runs[record] == runs_of(text_of(record)) }

  var records_by_segment = Map<Text, List<u32>>(), long_runs = RunIndex.new()
  spec var seen = List<List<List<Text>>>()
  for record in 0..record_count {
    invariant seen.size == record
    invariant every done in 0..record { seen[done] == runs_of(text_of(done)) }
    invariant lists_only(records_by_segment, seen)
    invariant every done in 0..record { lists_all(records_by_segment, done, seen[done]) }
    invariant holds_only(long_runs, seen)
    invariant every done in 0..record { holds_all(long_runs, done, seen[done]) }

    number = u32.of(record) else panic("a catalogue has fewer than 2^32 records")
    runs = runs_of(text_of(record))
    spec seen = seen + [runs]
    for at, run in runs {
      invariant lists_only(records_by_segment, seen)
      invariant every done in 0..record { lists_all(records_by_segment, done, seen[done]) }
      invariant lists_all(records_by_segment, record, runs[..at])
      invariant holds_only(long_runs, seen)
      invariant every done in 0..record { holds_all(long_runs, done, seen[done]) }
      invariant holds_all(long_runs, record, runs[..at])

      for segment in run {
        edit records = records_by_segment.get_or_insert(segment, [])
        if records.last() != number { records.push(number) }
      }

      if run.size > 1 { long_runs.add(number, run) }
    }
  }

  var postings = records_by_segment.map((segment, records) => Posting { segment, records })
  postings.sort_by(posting => posting.segment[..])
  WordIndex { postings, long_runs, runs: proof_only(seen) }
}

spec fn lists_only(records_by_segment: Map<Text, List<u32>>, runs: [List<List<Text>>]) -> Bool {
  every segment, records in records_by_segment {
    every record in records { has_segment(runs, record, segment) }
  }
}

spec fn lists_all(
  records_by_segment: Map<Text, List<u32>>,
  record: Int,
  runs: [List<Text>],
) -> Bool {
  every run in runs {
    every segment in run {
      records_by_segment.get(segment) is some(records)
        and any listed in records { listed == record }
    }
  }
}

// Adds the records that have this word. With `is_prefix`, it may end anywhere.
pub fn WordIndex.add_matches(self, edit found: RecordSet, word: [Text], is_prefix: Bool) {
  claim every record: Int {
    found.has(record) == ((old found).has(record) or @has_match(record, word, is_prefix))
  }

  match word {
    [] => {}
    [segment] => @add_listed(edit found, segment, is_prefix)
    else => @long_runs.add_matches(edit found, word, is_prefix)
  }
}

// Adds the records that have this segment, or with `is_prefix`, any that begins with it.
fn WordIndex.add_listed(self, edit found: RecordSet, segment: Str, is_prefix: Bool) {
  claim every record: Int {
    found.has(record) == ((old found).has(record) or @lists(record, segment, is_prefix))
  }

  first = @postings.partition_point(each => each.segment < segment)

  // Every match is at `first` or after it. They're together, so the loop can stop at the first
  // miss.
  prove every at in 0..first {
    not segment_matches(@postings[at].segment, segment, is_prefix)
  }

  for at in first..@postings.size {
    // What's been added is just what the postings so far list.
    invariant every record: Int {
      found.has(record)
        == ((old found).has(record)
          or any done in 0..at { @postings[done].lists(record, segment, is_prefix) })
    }

    posting = @postings[at]
    is_match = if is_prefix {
      posting.segment.starts_with(segment)
    } else {
      posting.segment == segment
    }

    if not is_match { break }

    spec before = found
    for count, record in posting.records {
      invariant every other: Int {
        found.has(other)
          == (before.has(other) or any done in 0..count { posting.records[done] == other })
      }

      found.add(Int(record))
    }
  }
}
