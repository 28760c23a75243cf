// Terms and lemmas for the proof that records are compared as the sort compares them.

part of comparing

spec fn text_in(table: Table, position: Int, key: Key) -> [u8] {
  start = position * table.record_size + key.offset
  table.records.slice(start, start + key.size) else []
}

// What a comparison of two records' texts says about their ranks.
pub proof fn texts_decide(table: Table, a: Int, other: Table, b: Int, number: Int) {
  require table.is_valid(), other.keys == table.keys, other.record_size == table.record_size
  require 0 <= a < table.items().size, 0 <= b < other.items().size
  require 0 <= number < table.keys.size, table.keys[number].kind is :text

  spec (key, start) = (table.keys[number], key_start(table.keys, number))
  spec (x, y) = (table.ranks()[a], other.ranks()[b])
  spec (own, theirs) = (text(text_in(table, a, key)), text(text_in(other, b, key)))
  claim 0 <= a * table.record_size and (a + 1) * table.record_size <= table.records.size
  claim 0 <= b * table.record_size and (b + 1) * table.record_size <= other.records.size
  claim agree(x, y, start, start + key.size) == (own == theirs)
  claim if agree(x, y, 0, start) and own != theirs {
    (y < x) == ((theirs < own) == (key.direction is :ascending))
  }

  item_bytes(table.records, table.record_size, a)
  item_bytes(other.records, table.record_size, b)
  prove text_in(table, a, key) == field(table.items()[a], key)
  prove text_in(other, b, key) == field(other.items()[b], key)
  key_decides(table.items()[a], other.items()[b], table.keys, number)
}
