// Lemmas that tie the bits of each word to the list of members.
part of record_set

proof fn one_more(set: RecordSet, end: Int) {
  require end >= 0
  claim set.members_below(end + 1) == set.members_below(end) + if set.has(end) { [end] } else { [] }
}

proof fn lower_come_first(set: RecordSet, end: Int) {
  require 0 <= end <= 64 * set.words.size
  claim set.members_below(end).is_prefix_of(set.members())

  prove range_list(0, 64 * set.words.size)
    == range_list(0, end) + range_list(end, 64 * set.words.size)
}

proof fn bits_count(set: RecordSet, at: Int, bits: Int) {
  require 0 <= at < set.words.size, 0 <= bits <= 64
  claim set.members_below(64 * at + bits).size
    == set.members_below(64 * at).size
      + range_list(0, bits).count(bit => has_bit(set.words[at], bit))

  if bits > 0 {
    bits_count(set, at, bits - 1)
    one_more(set, 64 * at + bits - 1)
  }
}

proof fn ones_are_bits(word: u64) {
  claim word.count_ones() == range_list(0, 64).count(bit => has_bit(word, bit))
}

proof fn word_count(set: RecordSet, at: Int) {
  require 0 <= at < set.words.size
  claim set.members_below(64 * at + 64).size
    == set.members_below(64 * at).size + set.words[at].count_ones()

  bits_count(set, at, 64)
  ones_are_bits(set.words[at])
}
