import ./keys { Kind }
import ./samples

fn depths_of(table: Table) -> List<u64> {
  var depths = List.filled(8 * table.count(), u8(0xa5))
  expect write_depths<8>(table, edit depths) is none
  words = List.filled_by(table.count(), at => depths.load_le64(8 * at))

  expect write_depths<1>(table, edit depths[..words.size]) is none
  expect depths[..words.size].map(depth => u64(depth)) == words
  words
}

test "a depth is odd where two values differ, and even at a tie or a first NaN" {
  (one, two, nan, other_nan) = (0x3f80_0000, 0x4000_0000, 0x7fc0_0000, 0xff80_0001)
  fields = [[one, one], [one, two], [one, nan], [one, other_nan], [two, one], [nan, nan]]
  records = fields.flat_map(row => samples.bytes_of(row, 4))
  keys = [Key { offset: 0, size: 4, kind: :float }, Key { offset: 4, size: 4, kind: :float }]
  expect depths_of(Table { records, record_size: 8, keys }) == [0, 3, 2, 4, 1, 0]
  expect depths_of(Table { records, record_size: 8, keys: [] }) == [0, 0, 0, 0, 0, 0]
}

test "a depth is written at each edge of a batch, and a descent is found there" {
  at = each(1, batch_size - 2, batch_size - 1, batch_size, batch_size + 1, 2 * batch_size - 1)
  records = List.filled_by(2 * batch_size, k => u8(k >= at))
  key = Key { offset: 0, size: 1, kind: :unsigned }
  expect depths_of(Table { records, record_size: 1, keys: [key] })
    == List.filled_by(records.size, k => u64(if k == 0 { 0 } else if k == at { 1 } else { 2 }))

  var depths = List.filled(8 * records.size, u8(0))
  keys = [Key { ..key, direction: :descending }]
  expect write_depths<8>(Table { records, record_size: 1, keys }, edit depths) == at
}

test "a pair that still ties when the rest of its batch doesn't is compared by the later keys" {
  (one, two, nan) = (0x3f80_0000, 0x4000_0000, 0x7fc0_0000)
  (first, second, kind, depth) = each(
    (one, two, Kind.float, 9),
    (one, nan, Kind.float, 8),
    (one, nan, Kind.unsigned, 9),
    (nan, nan + 1, Kind.float, 10),
  )

  rows = List.filled_by(8, k => [k, 0, 0, 0, 0]) + [[8, 0, 0, 0, first], [8, 0, 0, 0, second]]
  var records = rows.flat_map(row => samples.bytes_of(row, 4))
  keys =
    List.filled_by(5, k => Key { offset: 4 * k, size: 4, kind: if k < 4 { :signed } else { kind } })
  expect depths_of(Table { records, record_size: 20, keys })
    == [0, 1, 1, 1, 1, 1, 1, 1, 1, u64(depth)]

  records.store_le32(records.size - 4, 0)
  var depths = List.filled(rows.size, u8(0))
  expect write_depths<1>(Table { records, record_size: 20, keys }, edit depths) == 9
}
