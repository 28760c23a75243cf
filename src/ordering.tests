import random
import ./keys { Direction }
import ./model
import ./samples

fn order_of(records: [u8], record_size: Int, keys: [Key]) -> List<u64> {
  count = records.size / record_size
  var order = List.filled(count, u64.max_value()), scratch = List.filled(8 * count, u8(0xa5))
  find_order(records, record_size, keys, edit order, edit scratch)
  order
}

fn expect_plain_order(seed: Int, record_size: Int, count: Int) {
  var rng = random.new(seed)
  keys = samples.any_keys(edit rng, record_size)
  records = samples.any_records(edit rng, record_size, count)
  expect order_of(records, record_size, keys) == model.plain_order(records, record_size, keys)
}

test "the order is the plain sort's" (seed: Int, size: u8, count: u8) {
  expect_plain_order(seed, 1 + size % 40, count)
}

test "the order of thousands of records is the plain sort's" {
  expect_plain_order(each(0..6), 24, 4097)
}

test "a later key decides between texts that only differ after their ends" {
  keys = [Key { offset: 0, size: 12, kind: :text }, Key { offset: 12, size: 1, kind: :unsigned }]
  records = concat(["ab", [0], "aaaaaaaaa", [2], "ab", [0], "zzzzzzzzz", [1]])
  expect order_of(records, 13, keys) == [1, 0]
}

test "a long text that sheds one record at each byte is sorted" {
  size = 300
  records = List.filled_by(size * size, at => if at / size == at % size { u8('b') } else { 'a' })
  keys = [Key { offset: 0, size, kind: :text, direction: each(Direction.all) }]
  expect order_of(records, size, keys) == model.plain_order(records, size, keys)
}
