// Terms and lemmas for the proof that the merge compares records as the sort does.

part of merging

// The flags say how two ranks compare by their first `end` bytes.
spec fn are_flags(ties: u64, descent: u64, x: [u8], y: [u8], end: Int) -> Bool {
  opaque

  ties == u64(agree(x, y, 0, end)) and descent == u64(not agree(x, y, 0, end) and y < x)
}

proof fn flags_go_on(
  ties: u64,
  descent: u64,
  x: [u8],
  y: [u8],
  start: Int,
  end: Int,
  is_same: Bool,
  is_descent: Bool,
) {
  require 0 <= start <= end,
    are_flags(ties, descent, x, y, start),
    is_same == agree(x, y, start, end)
  require not agree(x, y, 0, start) or is_descent == (not is_same and y < x)
  claim are_flags(ties & u64(is_same), descent | (ties & u64(is_descent)), x, y, end)
}

proof fn flags_are_final(ties: u64, descent: u64, x: [u8], y: [u8], end: Int) {
  require are_flags(ties, descent, x, y, end), x.size == y.size, ties == 0 or end >= x.size
  claim descent == u64(y < x)
}

spec fn text_in(table: Table, position: Int, key: Key) -> [u8] {
  start = position * table.record_size + key.offset
  table.records.slice(start, start + key.size) else []
}

// What a comparison of two records' texts says about their ranks.
proof fn texts_decide(table: Table, a: Int, other: Table, b: Int, number: Int) {
  require table.is_valid(), other.keys == table.keys, other.record_size == table.record_size
  require 0 <= a < table.items().size, 0 <= b < other.items().size
  require 0 <= number < table.keys.size, table.keys[number].kind is :text

  spec (key, start) = (table.keys[number], key_start(table.keys, number))
  spec (x, y) = (table.ranks()[a], other.ranks()[b])
  spec (own, theirs) = (text(text_in(table, a, key)), text(text_in(other, b, key)))
  claim 0 <= a * table.record_size and (a + 1) * table.record_size <= table.records.size
  claim 0 <= b * table.record_size and (b + 1) * table.record_size <= other.records.size
  claim agree(x, y, start, start + key.size) == (own == theirs)
  claim if agree(x, y, 0, start) and own != theirs {
    (y < x) == ((theirs < own) == (key.direction is :ascending))
  }

  item_bytes(table.records, table.record_size, a)
  item_bytes(other.records, table.record_size, b)
  prove text_in(table, a, key) == field(table.items()[a], key)
  prove text_in(other, b, key) == field(other.items()[b], key)
  key_decides(table.items()[a], other.items()[b], table.keys, number)
}

// The old records before `left`, and the new ones from `waiting`, all belong before those merged.
spec fn is_last(merged: [u64], ranks: [[u8]], left: Int, waiting: [u64]) -> Bool {
  is_ranked(merged, ranks) and every position in merged {
    (every i in 0..left { precedes(ranks, i, position) })
      and every source in waiting { precedes(ranks, source, position) }
  }
}

spec fn are_in_order(ranks: [[u8]], count: Int) -> Bool {
  count <= ranks.size and every j in 0..count {
    every i in 0..j { ranks[i] <= ranks[j] }
  }
}

proof fn all_in_order(ranks: [[u8]], count: Int) {
  require count <= ranks.size, every i in 1..count { ranks[i - 1] <= ranks[i] }
  decreases count
  claim are_in_order(ranks, count)

  if count > 1 { all_in_order(ranks, count - 1) }
}

// The new records were sorted alone, so their positions have to be counted from the first old one.
proof fn new_records_move_up(
  given: [[u8]],
  order: [u64],
  sources: [u64],
  originals: [[u8]],
  keys: [Key],
  old_count: Int,
) {
  require 0 <= old_count <= order.size <= 1 << 56,
    given.size == order.size,
    originals.size == order.size
  require is_sort_of(given[old_count..], order[old_count..], originals[old_count..], keys)
  require sources.size == order.size - old_count
  require every k in 0..sources.size { sources[k] == order[old_count + k] +% u64(old_count) }
  claim every k in 0..sources.size { sources[k] == order[old_count + k] + old_count }
  claim follows_order(given[old_count..], originals, sources)
    and is_ranked(sources, ranks_of(originals, keys))
}

proof fn one_more_merged(merged: [u64], ranks: [[u8]], left: Int, end: Int, waiting: [u64]) {
  require 0 <= end <= left <= 1 << 56,
    are_in_order(ranks, left),
    waiting.size >= 1,
    is_ranked(waiting, ranks)
  require is_last(merged, ranks, left, waiting), every source in waiting { source >= left }

  spec newest = waiting[waiting.size - 1]

  require every i in 0..left { (i >= end) == (ranks[Int(newest)] < ranks[i]) }

  claim is_last(
    [newest] + positions_from(end, left) + merged,
    ranks,
    end,
    waiting[..waiting.size - 1],
  )
}
