// Terms and lemmas for the proof that records are compared as the sort compares them.

part of comparing

// The flags say how two ranks compare by their first `end` bytes.
spec fn are_flags(ties: u64, descent: u64, x: [u8], y: [u8], end: Int) -> Bool {
  opaque

  ties == u64(agree(x, y, 0, end)) and descent == u64(not agree(x, y, 0, end) and y < x)
}

proof fn flags_go_on(
  ties: u64,
  descent: u64,
  x: [u8],
  y: [u8],
  start: Int,
  end: Int,
  is_same: Bool,
  is_descent: Bool,
) {
  require 0 <= start <= end,
    are_flags(ties, descent, x, y, start),
    is_same == agree(x, y, start, end)
  require not agree(x, y, 0, start) or is_descent == (not is_same and y < x)
  claim are_flags(ties & u64(is_same), descent | (ties & u64(is_descent)), x, y, end)
}

proof fn flags_are_final(ties: u64, descent: u64, x: [u8], y: [u8], end: Int) {
  require are_flags(ties, descent, x, y, end), x.size == y.size, ties == 0 or end >= x.size
  claim descent == u64(y < x) and ties == u64(x == y)
}

spec fn text_in(table: Table, position: Int, key: Key) -> [u8] {
  start = position * table.record_size + key.offset
  table.records.slice(start, start + key.size) else []
}

// What a comparison of two records' texts says about their ranks.
proof fn texts_decide(table: Table, a: Int, other: Table, b: Int, number: Int) {
  require table.is_valid(), other.keys == table.keys, other.record_size == table.record_size
  require 0 <= a < table.items().size, 0 <= b < other.items().size
  require 0 <= number < table.keys.size, table.keys[number].kind is :text

  spec (key, start) = (table.keys[number], key_start(table.keys, number))
  spec (x, y) = (table.ranks()[a], other.ranks()[b])
  spec (own, theirs) = (text(text_in(table, a, key)), text(text_in(other, b, key)))
  claim 0 <= a * table.record_size and (a + 1) * table.record_size <= table.records.size
  claim 0 <= b * table.record_size and (b + 1) * table.record_size <= other.records.size
  claim agree(x, y, start, start + key.size) == (own == theirs)
  claim if agree(x, y, 0, start) and own != theirs {
    (y < x) == ((theirs < own) == (key.direction is :ascending))
  }

  item_bytes(table.records, table.record_size, a)
  item_bytes(other.records, table.record_size, b)
  prove text_in(table, a, key) == field(table.items()[a], key)
  prove text_in(other, b, key) == field(other.items()[b], key)
  key_decides(table.items()[a], other.items()[b], table.keys, number)
}
