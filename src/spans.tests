fn table_of(records: [u8], keys: [Key]) -> Table { Table { records, record_size: 24, keys } }

fn key_at(offset: Int, size: Int) -> Key { Key { offset, size, kind: :unsigned } }

test "a span ends at a gap, at a key that goes back, and at a long key" {
  keys = [key_at(0, 4), key_at(4, 8), key_at(13, 1), key_at(14, 9), key_at(0, 2), key_at(0, 2)]
  expect List.filled_by(6, from => span_end(table_of("", keys), from)) == [2, 2, 3, 3, 5, 6]
}

test "a span is shared unless one of the records has another byte inside it" {
  (position, at) = (each(0..5), each(0..24))
  var records = List.filled(5 * 24, u8(7))
  records[24 * position + at] = 8

  (keys, end) = ([key_at(2, 4), key_at(6, 4), key_at(10, 3)], each(1..=3))
  is_inside = 1 <= position <= 3 and 2 <= at < keys[end - 1].offset + keys[end - 1].size
  expect is_shared(table_of(records, keys), 0, end, 1, 2) == not is_inside
}
