import random

fn expect_sorts(ranks: [u64]) {
  position_bits = u64(ranks.size).bit_width()
  var entries =
    List.filled_by(ranks.size, i => (ranks[i] >> position_bits << position_bits) | u64(i))
  expected = entries.sorted()

  var spare = List.filled(8 * ranks.size, u8(0xa5)), counters = new_counters()
  sort_entries(edit entries, position_bits, edit spare, edit counters)
  expect entries == expected
}

test "entries are sorted, whichever bits vary" (seed: u32, varying: u64, count: u8) {
  var rng = random.new(seed)
  expect_sorts(List.filled_by(3 * Int(count), _ => rng.next() & varying))
}

test "skewed entries are sorted, which takes many passes" {
  var rng = random.new(1)
  expect_sorts(List.filled_by(each(few, few + 1, few + 2, 5000), _ => rng.next() >> rng.below(64)))
}

test "a bucket is sorted whether it's just large or just small, and wherever it is" {
  size = each(few, few + 1, few + 2)
  bucket = u64(each(0, 1, 2)) << 62
  crowd = List.filled_by(size, i => bucket | (u64(size - i) << 20))
  expect_sorts(crowd + [u64(1 << 62) | (1 << 61), u64(1 << 61)])
}

test "buckets within buckets are sorted, whether they come first, last or in between" {
  var rng = random.new(1)
  center = each(u64(0), u64.max_value(), 0x5555_5555_5555_5555)
  expect_sorts(List.filled_by(each(200, 3000), _ => center ^ (rng.next() >> rng.below(64))))
}
