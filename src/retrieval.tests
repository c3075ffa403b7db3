test "members gives a slice of the set's list" (numbers: List<u16>, skip: u8, count: u8) {
  set = BitSet.of(numbers.map(number => Int(number)))
  all = set.list()
  from = Int(skip) % (all.size + 2)
  expect members(set, from, count) == all[min(from, all.size)..].first_items(count)
}

test "members is right at the edges of its blocks" {
  set = BitSet.new().complement(3 * 4096 + 1)
  skip = each(0, 4095, 4096, 4097, 8192, 3 * 4096 - 1)
  expect members(set, skip, 2) == [skip, skip + 1]
  expect members(set, 3 * 4096, 2) == [3 * 4096]
}
