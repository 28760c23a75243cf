// Terms and lemmas for the proof that records are compared as the sort compares them.

part of comparing

// The flags say how two ranks compare by their first `end` bytes.
spec fn are_flags(ties: u64, descent: u64, x: [u8], y: [u8], end: Int) -> Bool {
  opaque

  ties == u64(agree(x, y, 0, end)) and descent == u64(not agree(x, y, 0, end) and y < x)
}

proof fn flags_go_on(
  ties: u64,
  descent: u64,
  x: [u8],
  y: [u8],
  start: Int,
  end: Int,
  is_same: Bool,
  is_descent: Bool,
) {
  require 0 <= start <= end,
    are_flags(ties, descent, x, y, start),
    is_same == agree(x, y, start, end)
  require not agree(x, y, 0, start) or is_descent == (not is_same and y < x)
  claim are_flags(ties & u64(is_same), descent | (ties & u64(is_descent)), x, y, end)
}

proof fn flags_are_final(ties: u64, descent: u64, x: [u8], y: [u8], end: Int) {
  require are_flags(ties, descent, x, y, end), x.size == y.size, ties == 0 or end >= x.size
  claim descent == u64(y < x) and ties == u64(x == y)
}

spec fn text_in(table: Table, position: Int, key: Key) -> [u8] {
  start = position * table.record_size + key.offset
  table.records.slice(start, start + key.size) else []
}

// What a comparison of two records' texts says about their ranks.
proof fn texts_decide(table: Table, a: Int, other: Table, b: Int, number: Int) {
  require table.is_valid(), other.keys == table.keys, other.record_size == table.record_size
  require 0 <= a < table.items().size, 0 <= b < other.items().size
  require 0 <= number < table.keys.size, table.keys[number].kind is :text

  spec (key, start) = (table.keys[number], key_start(table.keys, number))
  spec (x, y) = (table.ranks()[a], other.ranks()[b])
  spec (own, theirs) = (text(text_in(table, a, key)), text(text_in(other, b, key)))
  claim 0 <= a * table.record_size and (a + 1) * table.record_size <= table.records.size
  claim 0 <= b * table.record_size and (b + 1) * table.record_size <= other.records.size
  claim agree(x, y, start, start + key.size) == (own == theirs)
  claim if agree(x, y, 0, start) and own != theirs {
    (y < x) == ((theirs < own) == (key.direction is :ascending))
  }

  item_bytes(table.records, table.record_size, a)
  item_bytes(other.records, table.record_size, b)
  prove text_in(table, a, key) == field(table.items()[a], key)
  prove text_in(other, b, key) == field(other.items()[b], key)
  key_decides(table.items()[a], other.items()[b], table.keys, number)
}

spec fn depth_before(table: Table, at: Int) -> Int {
  if at < 1 or at >= table.items().size { return 0 }
  depth_of(table.items()[at - 1], table.items()[at], table.keys)
}

// Records that tie on the first `done` keys count as tying on all, until a later one parts them.
spec fn depth_so_far(table: Table, at: Int, done: Int) -> Int {
  if depth_before(table, at) < 2 * done { depth_before(table, at) } else { 2 * table.keys.size }
}

// Keys on which a batch's records agree change neither their flags nor their depths so far.
proof fn Neighbors.shared_keys_are_passed(
  self,
  table: Table,
  first: Int,
  count: Int,
  done: Int,
  end: Int,
) {
  spec (items, ranks, keys) = (table.items(), table.ranks(), table.keys)

  require table.is_valid(), 0 <= done <= end <= keys.size
  require @have_compared(ranks, first, count, key_start(keys, done))
  require every at in first..first + count {
    spans.agree_on(ranks[at], ranks[at + 1], keys, done, end)
  }

  claim @have_compared(ranks, first, count, key_start(keys, end))
  claim every k in 0..count {
    depth_so_far(table, first + k + 1, end) == depth_so_far(table, first + k + 1, done)
  } by {
    ranks_give_depth(items[first + k], items[first + k + 1], keys, done)
    ranks_give_depth(items[first + k], items[first + k + 1], keys, end)
  }
}

// A float's rank says whether it's a NaN.
proof fn rank_shows_nan(table: Table, at: Int, number: Int, word: u64) {
  require table.is_valid(), 0 <= at < table.items().size, 0 <= number < table.keys.size

  spec (record, key) = (table.items()[at], table.keys[number])

  require key.kind is :float
  require is_piece(word, table.ranks()[at], key_start(table.keys, number), key.size)

  claim (word == nan_rank) == has_nan(record, key)

  rank_has_key(record, table.keys, number)
  spec whole = float_word(field(record, key), key.direction)
  prove every k in 0..8 {
    byte_of(word, 7 - k) == if k < key.size { byte_of(whole, 7 - k) } else { 0 }
  }
}

// What the flag and the words from one more key say about the depth of a record and the next.
proof fn key_gives_depth(table: Table, at: Int, number: Int, ties: u64, word: u64, next: u64) {
  require table.is_valid(), 0 <= at < table.items().size - 1, 0 <= number < table.keys.size

  spec (x, y, key) = (table.ranks()[at], table.ranks()[at + 1], table.keys[number])
  spec (start, depth) = (key_start(table.keys, number), depth_before(table, at + 1))

  require ties == u64(agree(x, y, 0, key_start(table.keys, number + 1)))
  require key.kind is not :float
    or (is_piece(word, x, start, key.size) and is_piece(next, y, start, key.size))

  claim ties == u64(depth >= 2 * number + 2)
  claim if depth >= 2 * number {
    (depth == 2 * number) == (key.kind is :float and (word == nan_rank) != (next == nan_rank))
  }

  ranks_give_depth(table.items()[at], table.items()[at + 1], table.keys, number + 1)
  if key.kind is :float { rank_shows_nan(table, at, number, word) }
}

// The keys after the first `done` don't matter, if there are none or the pair no longer ties.
proof fn depth_is_final(table: Table, at: Int, done: Int, ties: u64, descent: u64) {
  require table.is_valid(), 0 <= at < table.items().size - 1, 0 <= done <= table.keys.size

  spec (x, y, end) = (table.ranks()[at], table.ranks()[at + 1], key_start(table.keys, done))

  require are_flags(ties, descent, x, y, end), ties == 0 or done == table.keys.size

  claim descent == u64(y < x) and depth_so_far(table, at + 1, done) == depth_before(table, at + 1)

  ranks_give_depth(table.items()[at], table.items()[at + 1], table.keys, done)
}
