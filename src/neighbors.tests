import random
import ./keys { Key }
import ./model
import ./samples

test "the count in order stops at the first record that's out of it" (
  seed: Int,
  size: u8,
  count: u8,
) {
  var rng = random.new(seed)
  (record_size, total) = (1 + size % 80, 1 + 3 * Int(count))
  keys = samples.any_keys(edit rng, record_size)
  var records =
    model.plain_sort(samples.any_records(edit rng, record_size, total), record_size, keys)
  expect sorted_count(Table { records, record_size, keys }) == total

  records.copy_items(rng.below(total) * record_size, rng.below(total) * record_size, record_size)
  is_descent = List.filled_by(total - 1, k => {
    model.plain_order(records[k * record_size..][..2 * record_size], record_size, keys) == [1, 0]
  })

  expect sorted_count(Table { records, record_size, keys })
    == 1 + (is_descent.find(true) else total - 1)
}

test "a record that's out of order is found at each edge of a batch" {
  at = each(1, batch_size - 2, batch_size - 1, batch_size, batch_size + 1, 2 * batch_size - 1)
  records = List.filled_by(2 * batch_size, k => u8(k != at))
  keys = [Key { offset: 0, size: 1, kind: each(:text, :unsigned) }]
  expect sorted_count(Table { records, record_size: 1, keys }) == at
}

test "texts tie whatever follows their zero, if they fit in a word and if they don't" {
  size = each(3, 8, 9, 33)
  records = ["a\0z", "a\0y", "b\0x"].flat_map(text => text.pad_end(size, text[2]).into_bytes())

  var starts = List<Bool>()
  table = Table { records, record_size: size, keys: [Key { offset: 0, size, kind: :text }] }
  expect each_record(table, (_, is_start) => starts.push(is_start)) is none
  expect starts == [true, false, true]
}
