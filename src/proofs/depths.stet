// Terms and lemmas for the proof that the depths are right, and what they mean for the opposite
// keys.

part of depths

spec fn depth_before(table: Table, at: Int) -> Int {
  if at < 1 or at >= table.items().size { return 0 }
  depth_of(table.items()[at - 1], table.items()[at], table.keys)
}

// Records that tie on the first `done` keys count as tying on all, until a later one parts them.
spec fn depth_so_far(table: Table, at: Int, done: Int) -> Int {
  if depth_before(table, at) < 2 * done { depth_before(table, at) } else { 2 * table.keys.size }
}

// Keys on which a batch's records agree change neither their flags nor their depths so far.
proof fn shared_keys_are_passed(
  neighbors: Neighbors,
  table: Table,
  first: Int,
  count: Int,
  done: Int,
  end: Int,
) {
  spec (items, ranks, keys) = (table.items(), table.ranks(), table.keys)

  require table.is_valid(), 0 <= done <= end <= keys.size
  require neighbors.have_compared(ranks, first, count, key_start(keys, done))
  require every at in first..first + count {
    spans.agree_on(ranks[at], ranks[at + 1], keys, done, end)
  }

  claim neighbors.have_compared(ranks, first, count, key_start(keys, end))
  claim every k in 0..count {
    depth_so_far(table, first + k + 1, end) == depth_so_far(table, first + k + 1, done)
  } by {
    ranks_give_depth(items[first + k], items[first + k + 1], keys, done)
    ranks_give_depth(items[first + k], items[first + k + 1], keys, end)
  }
}

// A float's rank says whether it's a NaN.
proof fn rank_shows_nan(table: Table, at: Int, number: Int, word: u64) {
  require table.is_valid(), 0 <= at < table.items().size, 0 <= number < table.keys.size

  spec (record, key) = (table.items()[at], table.keys[number])

  require key.kind is :float
  require is_piece(word, table.ranks()[at], key_start(table.keys, number), key.size)

  claim (word == nan_rank) == has_nan(record, key)

  rank_has_key(record, table.keys, number)
  spec whole = float_word(field(record, key), key.direction)
  prove every k in 0..8 {
    byte_of(word, 7 - k) == if k < key.size { byte_of(whole, 7 - k) } else { 0 }
  }
}

// What the flag and the words from one more key say about the depth of a record and the next.
proof fn key_gives_depth(table: Table, at: Int, number: Int, ties: u64, word: u64, next: u64) {
  require table.is_valid(), 0 <= at < table.items().size - 1, 0 <= number < table.keys.size

  spec (x, y, key) = (table.ranks()[at], table.ranks()[at + 1], table.keys[number])
  spec (start, depth) = (key_start(table.keys, number), depth_before(table, at + 1))

  require ties == u64(agree(x, y, 0, key_start(table.keys, number + 1)))
  require key.kind is not :float
    or (is_piece(word, x, start, key.size) and is_piece(next, y, start, key.size))

  claim ties == u64(depth >= 2 * number + 2)
  claim if depth >= 2 * number {
    (depth == 2 * number) == (key.kind is :float and (word == nan_rank) != (next == nan_rank))
  }

  ranks_give_depth(table.items()[at], table.items()[at + 1], table.keys, number + 1)
  if key.kind is :float { rank_shows_nan(table, at, number, word) }
}

// The keys after the first `done` don't matter, if there are none or the pair no longer ties.
proof fn depth_is_final(table: Table, at: Int, done: Int, ties: u64, descent: u64) {
  require table.is_valid(), 0 <= at < table.items().size - 1, 0 <= done <= table.keys.size

  spec (x, y, end) = (table.ranks()[at], table.ranks()[at + 1], key_start(table.keys, done))

  require are_flags(ties, descent, x, y, end), ties == 0 or done == table.keys.size

  claim descent == u64(y < x) and depth_so_far(table, at + 1, done) == depth_before(table, at + 1)

  ranks_give_depth(table.items()[at], table.items()[at + 1], table.keys, done)
}

// Records are alike to twice the number of the keys on which their ranks agree.
proof fn ranks_give_depth(a: [u8], b: [u8], keys: [Key], count: Int) {
  require a.size == b.size, are_valid(keys, a.size), 0 <= count <= keys.size
  decreases count
  claim (depth_of(a, b, keys) >= 2 * count)
    == agree(rank_string(a, keys), rank_string(b, keys), 0, key_start(keys, count))

  if count > 0 {
    ranks_give_depth(a, b, keys, count - 1)
    key_decides(a, b, keys, count - 1)
  }
}

// The first key on which two records in order differ puts them in that order.
proof fn first_difference_rises(a: [u8], b: [u8], keys: [Key]) {
  require not goes_before(b, a, keys)

  spec count = tied_count(a, b, keys, 0)
  claim if count < keys.size {
    key_goes_before(a, b, keys[count]) and not key_goes_before(b, a, keys[count])
  }
}

// Of three records in order, the outer two are as alike as the less alike of the other pairs.
pub proof fn depths_nest(a: [u8], b: [u8], c: [u8], keys: [Key]) {
  require a.size == b.size, b.size == c.size, are_valid(keys, a.size)
  require not goes_before(b, a, keys), not goes_before(c, b, keys)
  claim depth_of(a, c, keys) == min(depth_of(a, b, keys), depth_of(b, c, keys))

  spec count = min(tied_count(a, b, keys, 0), tied_count(b, c, keys, 0))
  first_difference_rises(a, b, keys)
  first_difference_rises(b, c, keys)
  prove every k in 0..count { key_ties(a, c, keys[k]) } by { key_is_transitive(a, b, c, keys[k]) }

  if count < keys.size { key_is_transitive(a, b, c, keys[count]) }
  prove tied_count(a, c, keys, 0) == count
}

proof fn key_is_transitive(a: [u8], b: [u8], c: [u8], key: Key) {
  require is_valid(key, a.size), is_valid(key, b.size), is_valid(key, c.size)
  require not key_goes_before(b, a, key), not key_goes_before(c, b, key)
  claim key_ties(a, c, key) == (key_ties(a, b, key) and key_ties(b, c, key))
  claim if has_nan(a, key) { has_nan(b, key) }
  claim if has_nan(b, key) { has_nan(c, key) }
  claim if key_ties(a, b, key) { has_nan(a, key) == has_nan(b, key) }
  claim if key_ties(b, c, key) { has_nan(b, key) == has_nan(c, key) }
}

// The opposite keys put two records the other way just if their depth is odd.
pub proof fn depth_decides(a: [u8], b: [u8], keys: [Key]) {
  require not goes_before(b, a, keys)
  claim if depth_of(a, b, keys) % 2 == 1 {
    goes_before(b, a, opposite(keys))
  } else {
    goes_before(a, b, opposite(keys)) or tie(a, b, opposite(keys))
  }

  spec count = tied_count(a, b, keys, 0)
  prove tie(a, b, opposite(keys)[..count]) and tie(b, a, opposite(keys)[..count])
}
