// A slow and obvious sort, and its groups, written from the spec. It shares nothing with the
// library but its types.

import ./keys { Key }

pub fn plain_order(records: [u8], record_size: Int, keys: [Key]) -> List<u64> {
  rows = records.chunks(record_size).list()
  positions = rows.sorted_indexes((a, b) => goes_before(a, b, keys))  // This sort is stable.
  positions.map(position => u64(position))
}

pub fn plain_sort(records: [u8], record_size: Int, keys: [Key]) -> List<u8> {
  plain_reorder(records, record_size, plain_order(records, record_size, keys))
}

pub fn plain_reorder(items: [u8], item_size: Int, order: [u64]) -> List<u8> {
  order.flat_map(source => copy items.chunk(Int(source), item_size))
}

pub fn opposite_keys(keys: [Key]) -> List<Key> {
  keys.map(key => {
    Key { ..key, direction: if key.direction is :ascending { :descending } else { :ascending } }
  })
}

// Returns the positions of the records that tie with no earlier one.
pub fn plain_firsts(records: [u8], record_size: Int, keys: [Key]) -> List<u64> {
  rows = records.chunks(record_size).list()
  positions = List.filled_by(rows.size, at => u64(at))
  positions.filter(at => not rows[..Int(at)].any(row => tie(row, rows[Int(at)], keys)))
}

// The same, for those that tie with no later one.
pub fn plain_lasts(records: [u8], record_size: Int, keys: [Key]) -> List<u64> {
  rows = records.chunks(record_size).list()
  positions = List.filled_by(rows.size, at => u64(at))
  positions.filter(at => not rows[Int(at) + 1..].any(row => tie(row, rows[Int(at)], keys)))
}

// Returns the position of the first record that should go before the one just ahead of it.
pub fn plain_descent(records: [u8], record_size: Int, keys: [Key]) -> Int? {
  rows = records.chunks(record_size).list()
  for at in 1..rows.size {
    if goes_before(rows[at], rows[at - 1], keys) { return at }
  }

  none
}

// Returns whether the first, the middle and the last record are in order by themselves.
pub fn looks_in_order(records: [u8], record_size: Int, keys: [Key]) -> Bool {
  rows = records.chunks(record_size).list()
  if rows.is_empty() { return true }

  three = concat([rows[0], rows[rows.size / 2], rows[rows.size - 1]])
  plain_descent(three, record_size, keys) is none
}

// Returns how many records go before the sample, and how many tie with it.
pub fn plain_find(records: [u8], record_size: Int, keys: [Key], sample: [u8]) -> (Int, Int) {
  rows = records.chunks(record_size).list()
  (rows.count(row => goes_before(row, sample, keys)), rows.count(row => tie(row, sample, keys)))
}

fn tie(a: [u8], b: [u8], keys: [Key]) -> Bool {
  not goes_before(a, b, keys) and not goes_before(b, a, keys)
}

fn goes_before(a: [u8], b: [u8], keys: [Key]) -> Bool {
  for key in keys {
    x = a[key.offset..key.offset + key.size]
    y = b[key.offset..key.offset + key.size]
    if field_goes_before(x, y, key) { return true }
    if field_goes_before(y, x, key) { return false }
  }

  false
}

fn field_goes_before(x: [u8], y: [u8], key: Key) -> Bool {
  if key.kind is :float and float(x).is_nan() { return false }
  if key.kind is :float and float(y).is_nan() { return true }
  if key.direction is :ascending { is_less(x, y, key) } else { is_less(y, x, key) }
}

fn is_less(x: [u8], y: [u8], key: Key) -> Bool {
  match key.kind {
    :signed if is_negative(x) != is_negative(y) => is_negative(x)
    :signed | :unsigned => x.reversed() < y.reversed()
    :float => float(x) < float(y)
    :text => x[..x.find_or_end(0)] < y[..y.find_or_end(0)]
  }
}

fn is_negative(integer: [u8]) -> Bool { integer[integer.size - 1] >= 128 }

fn float(bytes: [u8]) -> F64 {
  if bytes.size == 4 {
    F32.from_bits(bytes.load_le32(0))
  } else {
    F64.from_bits(bytes.load_le64(0))
  }
}
