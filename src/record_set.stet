// A set of records, as a bit for each. The library's BitSet is laid out the same way, but a proof
// can't tell what its counts are, and hit counts and positions rest on those.
part proofs/record_set

pub type RecordSet { words: List<u64> = [] }

pub fn RecordSet.new() -> RecordSet {
  claim every record: Int { not result.has(record) }

  RecordSet {}
}

pub spec fn RecordSet.has(self, record: Int) -> Bool {
  0 <= record < 64 * @words.size and has_bit(@words[record / 64], record % 64)
}

// The set's records in ascending order. The one at a client's position 1 comes first.
pub spec fn RecordSet.members(self) -> [Int] { @members_below(64 * @words.size) }

spec fn RecordSet.members_below(self, end: Int) -> [Int] {
  range_list(0, end).filter(record => @has(record))
}

pub fn RecordSet.add(edit self, record: Size) {
  claim every other: Int { @has(other) == (other == record or (old self).has(other)) }

  if record / 64 >= @words.size { @words.grow_to(record / 64 + 1, 0) }
  @words[record / 64] |= u64(1) << (record % 64)
}

pub fn RecordSet.add_all(edit self, other: RecordSet) {
  claim every record: Int {
    @has(record) == ((old self).has(record) or other.has(record))
  }

  @words.grow_to(other.words.size, 0)
  for at, word in other.words { @words[at] |= word }
}

pub fn RecordSet.retain_all(edit self, other: RecordSet) {
  claim every record: Int {
    @has(record) == ((old self).has(record) and other.has(record))
  }

  @words.truncate(other.words.size)
  for at in 0..@words.size { @words[at] &= other.words[at] }
}

pub fn RecordSet.remove_all(edit self, other: RecordSet) {
  claim every record: Int {
    @has(record) == ((old self).has(record) and not other.has(record))
  }

  for at in 0..min(@words.size, other.words.size) { @words[at] &= ~other.words[at] }
}

pub fn RecordSet.count(self) -> Size {
  claim result == @members().size

  var count = 0
  for at, word in @words {
    invariant count == @members_below(64 * at).size

    proof word_count(self, at)
    count += word.count_ones()
  }

  count
}

// Returns up to `count` of the members, leaving out the first `skip`.
pub fn RecordSet.page(self, skip: Size, count: Size) -> List<Size> {
  claim result.size == max(min(count, @members().size - skip), 0)
  claim every at, record in result { record == @members()[skip + at] }

  var found = List<Size>(), seen = 0
  for at, word in @words {
    invariant seen == @members_below(64 * at).size
    invariant found.size == max(min(count, seen - skip), 0)
    invariant every k, record in found {
      skip + k < @members().size and record == @members()[skip + k]
    }

    proof word_count(self, at)
    proof lower_come_first(self, 64 * at)
    if found.size == count { break }

    // Counting a word at a time keeps the last page of a large set about as quick as the first.
    if seen + word.count_ones() <= skip or word == 0 {
      seen += word.count_ones()
      continue
    }

    for bit in 0..64 {
      invariant seen == @members_below(64 * at + bit).size
      invariant found.size == max(min(count, seen - skip), 0)
      invariant every k, record in found {
        skip + k < @members().size and record == @members()[skip + k]
      }

      proof one_more(self, 64 * at + bit)
      proof lower_come_first(self, 64 * at + bit + 1)
      prove @has(64 * at + bit) == has_bit(word, bit)
      if ((word >> bit) & 1) == 0 { continue }
      if seen >= skip and found.size < count { found.push(64 * at + bit) }
      seen += 1
    }
  }

  found
}
