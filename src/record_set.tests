// These compare a RecordSet with the library's BitSet.
import bitset { BitSet }

fn set_of(records: [Size]) -> RecordSet {
  var set = RecordSet.new()
  for record in records { set.add(record) }
  set
}

test "a page is a slice of the set's list" (numbers: List<u16>, skip: u8, count: u8) {
  records = numbers.map(number => Size(number))
  all = BitSet.of(records).list()
  from = Int(skip) % (all.size + 2)
  expect set_of(records).count() == all.size
  expect set_of(records).page(from, count) == all[min(from, all.size)..].first_items(count)
}

test "a page is right at the edges of words" {
  set = set_of(List.filled_by(3 * 4096 + 1, record => record))
  skip = each(0, 63, 64, 65, 4095, 4096, 4097, 8192, 3 * 4096 - 1)
  expect set.page(skip, 2) == [skip, skip + 1]
  expect set.page(3 * 4096, 2) == [3 * 4096]
}

test "sets of different lengths can be combined" (first: List<u8>, second: List<u8>) {
  (left, right) = (first.map(number => Size(number)), second.map(number => Size(number)))
  var both = set_of(left), either = set_of(left), first_only = set_of(left)
  both.retain_all(set_of(right))
  either.add_all(set_of(right))
  first_only.remove_all(set_of(right))
  expect both.page(0, 256) == BitSet.of(left.filter(record => right.has(record))).list()
  expect either.page(0, 256) == BitSet.of(left + right).list()
  expect first_only.page(0, 256) == BitSet.of(left.filter(record => not right.has(record))).list()
}
