// The spec's rules about order, for claims to use. Nothing here is built, and it shares no code
// with the sort, so it only has to be obvious.

import ./keys { Key, Kind, is_valid }

// The records or items in a buffer. Bytes that are left over at its end belong to none.
pub spec fn items_of(bytes: [u8], size: Int) -> [[u8]] {
  opaque

  if size < 1 { return [] }
  range_list(0, bytes.size / size).map(i => bytes.slice(i * size, i * size + size) else [])
}

// The order names each position exactly once. Any other would lose an item.
pub spec fn is_order(order: [u64]) -> Bool {
  every i in 0..order.size {
    order[i] < order.size and every j in 0..i { order[j] != order[i] }
  }
}

pub spec fn is_rising(numbers: [u64]) -> Bool {
  every j in 0..numbers.size {
    every i in 0..j { numbers[i] < numbers[j] }
  }
}

// Each item has the bytes of the original that the order names for its position.
pub spec fn follows_order(items: [[u8]], originals: [[u8]], order: [u64]) -> Bool {
  items.size == order.size and every i in 0..order.size {
    order[i] < originals.size and items[i] == originals[Int(order[i])]
  }
}

// The records are in the order of their keys, and those that tie are in the order that they had.
// `order` has the positions that they came from.
pub spec fn is_sorted(records: [[u8]], order: [u64], keys: [Key]) -> Bool {
  records.size == order.size and every j in 0..order.size {
    every i in 0..j {
      goes_before(records[i], records[j], keys)
        or (tie(records[i], records[j], keys) and order[i] < order[j])
    }
  }
}

// No record should go before an earlier one.
pub spec fn is_in_order(records: [[u8]], keys: [Key]) -> Bool {
  every j in 0..records.size {
    every i in 0..j { not goes_before(records[j], records[i], keys) }
  }
}

// The record at this position is the first that should go before the one just ahead of it.
pub spec fn is_first_out_of_order(records: [[u8]], at: Int, keys: [Key]) -> Bool {
  1 <= at < records.size
    and goes_before(records[at], records[at - 1], keys)
    and is_in_order(records[..at], keys)
}

// The first, the middle and the last record, by themselves.
pub spec fn ends_and_middle(records: [[u8]]) -> [[u8]] {
  if records.size == 0 { return [] }
  [records[0], records[records.size / 2], records[records.size - 1]]
}

// No earlier record ties with the one at this position.
pub spec fn is_first_of_group(records: [[u8]], at: Int, keys: [Key]) -> Bool {
  0 <= at < records.size and every i in 0..at { not tie(records[i], records[at], keys) }
}

// No later record ties with the one at this position.
pub spec fn is_last_of_group(records: [[u8]], at: Int, keys: [Key]) -> Bool {
  0 <= at < records.size
    and every j in at + 1..records.size { not tie(records[at], records[j], keys) }
}

// The position of each group's first record, in order.
pub spec fn group_starts(records: [[u8]], keys: [Key]) -> [Int] {
  range_list(0, records.size).filter(at => is_first_of_group(records, at, keys))
}

// Two records tie exactly when none of these starts comes between them.
pub spec fn splits_at_differences(starts: [u64], records: [[u8]], keys: [Key]) -> Bool {
  every j in 0..records.size {
    every i in 0..j {
      tie(records[i], records[j], keys) == every start in starts { not (i < start <= j) }
    }
  }
}

// Every record ties with one of the first `count`, and no two of those tie.
pub spec fn has_one_of_each(records: [[u8]], count: Int, keys: [Key]) -> Bool {
  0 <= count <= records.size
    and (every j in 0..count {
      every i in 0..j { goes_before(records[i], records[j], keys) }
    })
    and every j in count..records.size {
      any i in 0..count { tie(records[i], records[j], keys) }
    }
}

// The `count` records from `start` on are all that tie with the sample, and those before them are
// all that go before it.
pub spec fn is_group_of(
  sample: [u8],
  start: Int,
  count: Int,
  records: [[u8]],
  keys: [Key],
) -> Bool {
  every i in 0..records.size {
    (i < start) == goes_before(records[i], sample, keys)
      and (start <= i < start + count) == tie(records[i], sample, keys)
  }
}

// No record with a NaN comes before one with a number there, unless an earlier key put it first.
pub spec fn nans_are_last(records: [[u8]], keys: [Key]) -> Bool {
  every j in 0..records.size {
    every i in 0..j {
      every k in 0..keys.size { not is_nan_first(records[i], records[j], keys, k) }
    }
  }
}

pub spec fn is_nan_first(a: [u8], b: [u8], keys: [Key], k: Int) -> Bool {
  require 0 <= k < keys.size

  tie(a, b, keys[..k]) and has_nan(a, keys[k]) and not has_nan(b, keys[k])
}

pub spec fn has_no_nans(records: [[u8]], keys: [Key]) -> Bool {
  every record in records {
    every key in keys { not has_nan(record, key) }
  }
}

// The same keys, each in its other direction.
pub spec fn opposite(keys: [Key]) -> [Key] { keys.map(key => opposite_key(key)) }

spec fn opposite_key(key: Key) -> Key {
  Key { ..key, direction: if key.direction is :ascending { :descending } else { :ascending } }
}

// The first key on which two records don't tie decides between them.
pub spec fn goes_before(a: [u8], b: [u8], keys: [Key]) -> Bool {
  any k in 0..keys.size { key_goes_before(a, b, keys[k]) and tie(a, b, keys[..k]) }
}

pub spec fn tie(a: [u8], b: [u8], keys: [Key]) -> Bool {
  every key in keys {
    not key_goes_before(a, b, key) and not key_goes_before(b, a, key)
  }
}

pub spec fn key_goes_before(a: [u8], b: [u8], key: Key) -> Bool {
  opaque

  if not is_valid(key, a.size) or not is_valid(key, b.size) { return false }
  if has_nan(a, key) or has_nan(b, key) { return not has_nan(a, key) }

  (x, y) = (field(a, key), field(b, key))
  if key.direction is :ascending { is_less(x, y, key.kind) } else { is_less(y, x, key.kind) }
}

pub spec fn has_nan(record: [u8], key: Key) -> Bool {
  if key.kind is not :float or not is_valid(key, record.size) { return false }

  bytes = field(record, key)
  if key.size == 4 { float(bytes).is_nan() } else { double(bytes).is_nan() }
}

pub spec fn field(record: [u8], key: Key) -> [u8] {
  require is_valid(key, record.size)

  record[key.offset..key.offset + key.size]
}

pub spec fn is_less(x: [u8], y: [u8], kind: Kind) -> Bool {
  require x.size == y.size, if kind is :float { x.size == 4 or x.size == 8 } else { x.size >= 1 }

  match kind {
    :signed => signed(x) < signed(y)
    :unsigned => little_endian(x) < little_endian(y)
    :float => if x.size == 4 { float(x) < float(y) } else { double(x) < double(y) }
    :text => text(x) < text(y)
  }
}

pub spec fn signed(bytes: [u8]) -> Int {
  require bytes.size >= 1

  little_endian(bytes) - if bytes[bytes.size - 1] >= 128 { pow256(bytes.size) } else { 0 }
}

pub spec fn float(bytes: [u8]) -> F32 {
  require bytes.size == 4

  F32.from_bits(bytes.load_le32(0))
}

pub spec fn double(bytes: [u8]) -> F64 {
  require bytes.size == 8

  F64.from_bits(bytes.load_le64(0))
}

pub spec fn text(bytes: [u8]) -> [u8] {
  bytes[..bytes.find_where(byte => byte == 0) else bytes.size]
}
