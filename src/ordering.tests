import random
import ./model
import ./samples

fn order_of(records: [u8], record_size: Int, keys: [Key]) -> List<u64> {
  count = records.size / record_size
  var order = List.filled(count, u64.max_value()), scratch = List.filled(8 * count, u8(0xa5))
  find_order(Table { records, record_size, keys }, first_place, edit order, edit scratch)
  order
}

fn expect_plain_order(seed: Int, record_size: Int, count: Int) {
  var rng = random.new(seed)
  keys = samples.any_keys(edit rng, record_size)
  records = samples.any_records(edit rng, record_size, count)
  expect order_of(records, record_size, keys) == model.plain_order(records, record_size, keys)
}

test "the order is the plain sort's" (seed: Int, size: u8, count: u8) {
  expect_plain_order(seed, 1 + size % 40, count)
}

test "the order of thousands of records is the plain sort's" {
  expect_plain_order(each(0..6), 24, 4097)
}

test "a later key decides between texts that only differ after their ends" {
  keys = [Key { offset: 0, size: 12, kind: :text }, Key { offset: 12, size: 1, kind: :unsigned }]
  records = concat(["ab", [0], "aaaaaaaaa", [2], "ab", [0], "zzzzzzzzz", [1]])
  expect order_of(records, 13, keys) == [1, 0]
}

test "a long text that sheds one record at each byte is sorted" {
  size = 300
  records = List.filled_by(size * size, at => if at / size == at % size { u8('b') } else { 'a' })
  keys = [Key { offset: 0, size, kind: :text, direction: each(Direction.all) }]
  expect order_of(records, size, keys) == model.plain_order(records, size, keys)
}

test "texts that share a long prefix are sorted by what follows it" {
  shared = each(7, 8, 9, 31, 32, 33, max_shared_text - 1, max_shared_text, max_shared_text + 1, 600)
  prefix = "p".repeat(shared)
  records = concat([prefix, "b1", prefix, "a2", prefix, "b0", prefix, "a2"])
  keys = [
    Key { offset: 0, size: shared + 1, kind: :text },
    Key { offset: shared + 1, size: 1, kind: :signed },
  ]
  expect order_of(records, shared + 2, keys) == [1, 3, 2, 0]
}

test "bytes that are shared past a text's end don't make the rest of it count" {
  keys = [Key { offset: 0, size: 14, kind: :text }]
  expect order_of(concat(["ab", [0], "0123456789z", "ab", [0], "0123456789a"]), 14, keys) == [0, 1]
}

test "texts that repeat are in the plain sort's order, whatever comes before and after" (
  seed: Int,
  size: u8,
  count: u8,
  direction: Direction,
) {
  var rng = random.new(seed), keys = List<Key>()
  (name_size, total) = (9 + size % 70, min_dictionary_group + Int(count))
  records = samples.any_names(edit rng, name_size, 2, total)
  if rng.chance(0.3) {
    keys.push(Key { offset: rng.below(name_size), size: 1, kind: :signed })
  }

  keys.push(Key { offset: 0, size: name_size, kind: :text, direction })
  if rng.chance(0.7) {
    keys.push(Key { offset: name_size, size: 1, kind: :unsigned })
  }

  table = Table { records, record_size: name_size + 2, keys }
  sorter = Sorter { table, position_bits: 56 - rng.below(48) }
  var entries = List.filled_by(total, i => u64(i)), counters = radix.new_counters()
  var scratch = rng.bytes(total * (8 << rng.below(4)))
  sorter.sort_group<with_dictionary>(edit entries, first_place, edit scratch, edit counters)
  sorter.clear_ranks(edit entries)
  expect entries == model.plain_order(records, name_size + 2, keys)
}

test "a byte that never varies takes no room in an entry" {
  keys = [Key { offset: 0, size: 4, kind: :unsigned }, Key { offset: 4, size: 4, kind: :text }]
  records = concat([[0x11, 0xff, 0x22, 0x33], "abc", [1], [0x11, 0, 0x22, 0x33], "abc", [0xfe]])
  sorter = Sorter { table: Table { records, record_size: 8, keys }, position_bits: 48 }

  var entries = [u64(0), 1], place = first_place, scratch = [u8(0); 16]
  var counters = radix.new_counters()
  byte_count = sorter.pack<with_dictionary>(edit entries, edit place, edit scratch, edit counters)
  expect sorter.table.ends_within(place, byte_count)
  expect entries == [0xff00_0000_0000_0000, 0x00fd_0000_0000_0001]
}

test "small numbers of both signs take few bits" {
  spread = Spread { low: (1 << 63) - 100, high: (1 << 63) + 100, varying: u64.max_value() }
  expect spread.shift_to_fit(8) == 0 and spread.width(0) == 8
}

test "billions of records would leave less room for ranks" (seed: Int, count: u8) {
  var rng = random.new(seed)
  keys = samples.any_keys(edit rng, 20)
  records = samples.any_records(edit rng, 20, count)
  table = Table { records, record_size: 20, keys }
  sorter = Sorter { table, position_bits: 56 - rng.below(25) }

  var entries = List.filled_by(count, i => u64(i)), counters = radix.new_counters()
  var scratch = rng.bytes(8 * Int(count))
  sorter.sort_group<with_dictionary>(edit entries, first_place, edit scratch, edit counters)
  expect entries.map(entry => u64(sorter.position_of(entry)))
    == model.plain_order(records, 20, keys)
}
