fn text_key(offset: Int, size: Int) -> Key { Key { offset, size, kind: :text } }

test "a key may reach the record's last byte, and no further" {
  expect check_keys([text_key(0, 12), text_key(11, 1)], 12) succeeds
  expect check_keys([text_key(0, 12), text_key(11, 2)], 12) fails :key_outside_record(1)
  expect check_keys([text_key(12, 1)], 12) fails :key_outside_record(0)
  expect check_keys([text_key(0, 13)], 12) fails :key_outside_record(0)
  expect check_keys([text_key(-1, 2)], 12) fails :key_outside_record(0)
}

test "a key whose end overflows is outside the record" {
  huge = Int.max_value()
  expect check_keys([text_key(huge, 2)], 12) fails :key_outside_record(0)
  expect check_keys([text_key(2, huge)], 12) fails :key_outside_record(0)
  expect check_keys([text_key(huge, huge)], huge) fails :key_outside_record(0)
}

test "a key of any kind needs at least one byte" {
  key = Key { offset: 0, size: each(0, -1, Int.min_value()), kind: each(Kind.all) }
  expect check_keys([key], 12) fails :bad_key_size(0)
}

test "a float has 4 or 8 bytes" {
  expect check_keys([Key { offset: 1, size: each(4, 8), kind: :float }], 20) succeeds
  odd = Key { offset: 1, size: each(1, 2, 5, 10, 16), kind: :float }
  expect check_keys([odd], 20) fails :bad_key_size(0)
}

test "a record needs at least one byte, and needn't have keys" {
  expect check_keys([], 1) succeeds
  expect check_keys([], each(0, -1)) fails :bad_record_size
}
