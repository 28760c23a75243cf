// Says what a record's rank is, for proofs. It's a string with as many bytes as the keys have, and
// records compare as their ranks do. So the other proofs only have to deal with strings.

part proofs/rank_strings

import ./keys { Direction, Key, are_valid, has_valid_size, is_valid }
import ./rules {
  double, field, float, follows_order, goes_before, is_less, is_order, key_goes_before, text, tie,
}
import ./strings { agree, byte_at, difference_decides, first_difference, is_piece, pieces_decide }

// Where a key's bytes start in a rank.
pub spec fn key_start(keys: [Key], number: Int) -> Int {
  decreases number
  claim result >= 0

  if number <= 0 or number > keys.size {
    0
  } else {
    key_start(keys, number - 1) + max(keys[number - 1].size, 0)
  }
}

pub spec fn rank_size(keys: [Key]) -> Int { key_start(keys, keys.size) }

pub spec fn rank_string(record: [u8], keys: [Key]) -> [u8] {
  opaque

  claim result.size == rank_size(keys)

  first_ranks(record, keys, keys.size)
}

spec fn first_ranks(record: [u8], keys: [Key], count: Int) -> [u8] {
  require 0 <= count <= keys.size
  decreases count
  claim result.size == key_start(keys, count)

  if count == 0 {
    []
  } else {
    first_ranks(record, keys, count - 1) + key_rank(record, keys[count - 1])
  }
}

pub spec fn key_rank(record: [u8], key: Key) -> [u8] {
  opaque

  claim result.size == max(key.size, 0)

  range_list(0, key.size)
    .map(at => if is_valid(key, record.size) { rank_byte(field(record, key), key, at) } else { 0 })
}

pub spec fn rank_byte(bytes: [u8], key: Key, at: Int) -> u8 {
  require has_valid_size(key), bytes.size == key.size, 0 <= at < key.size

  match key.kind {
    :unsigned => directed(bytes[key.size - 1 - at], key)
    :signed => directed(bytes[key.size - 1 - at] ^ if at == 0 { 0x80 } else { 0 }, key)
    :float => byte_of(float_word(bytes, key.direction), 7 - at)
    :text => directed(text_byte(bytes, at), key)
  }
}

pub spec fn directed(byte: u8, key: Key) -> u8 {
  if key.direction is :ascending { byte } else { ~byte }
}

// A text's bytes count as zeros once it has ended.
pub spec fn text_byte(bytes: [u8], at: Int) -> u8 {
  if has_ended(bytes, at) { 0 } else { byte_at(bytes, at) }
}

pub spec fn has_ended(bytes: [u8], at: Int) -> Bool {
  any before in 0..at { byte_at(bytes, before) == 0 }
}

// A float's rank, in the top of a word.
pub spec fn float_word(bytes: [u8], direction: Direction) -> u64 {
  require bytes.size == 4 or bytes.size == 8

  if bytes.size == 4 {
    ranked_bits(u64(bytes.load_le32(0)) <<% 32, 0x7f80_0000_0000_0000, direction)
  } else {
    ranked_bits(bytes.load_le64(0), 0x7ff0_0000_0000_0000, direction)
  }
}

pub spec fn ranked_bits(bits: u64, infinity: u64, direction: Direction) -> u64 {
  (middle, magnitude) = (u64(1 << 63), bits & 0x7fff_ffff_ffff_ffff)
  if magnitude > infinity { return 0xfff8_0000_0000_0000 }
  if (bits >= middle) == (direction is :ascending) {
    middle -% magnitude
  } else {
    middle +% magnitude
  }
}

// Records compare as their ranks do, for keys of every kind, size and direction.
pub proof fn ranks_compare(a: [u8], b: [u8], keys: [Key]) {
  require a.size == b.size, are_valid(keys, a.size)
  claim goes_before(a, b, keys) == (rank_string(a, keys) < rank_string(b, keys))
  claim tie(a, b, keys) == (rank_string(a, keys) == rank_string(b, keys))

  first_ranks_compare(a, b, keys, keys.size)
}

// A key's part of a record's rank.
pub proof fn rank_has_key(record: [u8], keys: [Key], number: Int) {
  require 0 <= number < keys.size, are_valid(keys, record.size)

  spec (key, start) = (keys[number], key_start(keys, number))
  claim key_start(keys, number + 1) == start + key.size and start + key.size <= rank_size(keys)
  claim every at in start..start + key.size {
    byte_at(rank_string(record, keys), at) == rank_byte(field(record, key), key, at - start)
  }

  first_ranks_have_key(record, keys, number, keys.size)
}

pub spec fn ranks_of(records: [[u8]], keys: [Key]) -> [[u8]] {
  opaque

  claim result.size == records.size
  claim every i in 0..records.size { result[i] == rank_string(records[i], keys) }

  records.map(record => rank_string(record, keys))
}

// One key's bytes of two ranks compare as the records do by that key.
pub proof fn key_decides(a: [u8], b: [u8], keys: [Key], number: Int) {
  require a.size == b.size, are_valid(keys, a.size), 0 <= number < keys.size

  spec (x, y, key) = (rank_string(a, keys), rank_string(b, keys), keys[number])
  spec start = key_start(keys, number)
  claim agree(x, y, start, start + key.size)
    == (not key_goes_before(a, b, key) and not key_goes_before(b, a, key))
  claim if agree(x, y, 0, start) and key_goes_before(a, b, key) { x < y }
  claim if agree(x, y, 0, start) and key_goes_before(b, a, key) { y < x }

  spec (own, other) = (key_rank(a, key), key_rank(b, key))
  spec at = first_difference(own, other, 0)
  rank_has_key(a, keys, number)
  rank_has_key(b, keys, number)
  key_rank_bytes(a, key)
  key_rank_bytes(b, key)
  key_ranks_compare(a, b, key)
  if at < key.size {
    if agree(x, y, 0, start) { difference_decides(x, y, start + at) }
  }
}

// The first `count` ranks never fall.
pub spec fn are_in_order(ranks: [[u8]], count: Int) -> Bool {
  count <= ranks.size and every j in 0..count {
    every i in 0..j { ranks[i] <= ranks[j] }
  }
}

pub proof fn all_in_order(ranks: [[u8]], count: Int) {
  require count <= ranks.size, every i in 1..count { ranks[i - 1] <= ranks[i] }
  decreases count
  claim are_in_order(ranks, count)

  if count > 1 { all_in_order(ranks, count - 1) }
}

// The record at position `a` belongs before the one at `b`, in a stable sort.
pub spec fn precedes(ranks: [[u8]], a: Int, b: Int) -> Bool {
  0 <= a < ranks.size
    and 0 <= b < ranks.size
    and (ranks[a] < ranks[b] or (ranks[a] == ranks[b] and a < b))
}

// These positions are in the order of a stable sort.
pub spec fn is_ranked(order: [u64], ranks: [[u8]]) -> Bool {
  every j in 0..order.size {
    order[j] < ranks.size and every i in 0..j { precedes(ranks, order[i], order[j]) }
  }
}

pub spec fn positions_from(start: Int, end: Int) -> [u64] {
  opaque

  claim result.size == max(end - start, 0)
  claim if 0 <= start and end <= 1 << 56 {
    every i in 0..result.size { result[i] == start + i }
  }

  range_list(start, end).map(position => u64.of(position) else 0)
}

// The records are the originals in the order of a stable sort, and `order` says where each was.
pub spec fn is_sort_of(records: [[u8]], order: [u64], originals: [[u8]], keys: [Key]) -> Bool {
  originals.size == order.size
    and follows_order(records, originals, order)
    and is_ranked(order, ranks_of(originals, keys))
}

// Each position is one of the earlier ones. A ranked order has no repeats, so it then has them all.
pub spec fn is_drawn_from(order: [u64], earlier: [u64]) -> Bool {
  order.size == earlier.size and every position in order { earlier.has(position) }
}

// The order is as it was, but for a range of it, which has the positions that it had.
pub spec fn is_redrawn(order: [u64], earlier: [u64], start: Int, end: Int) -> Bool {
  order.size == earlier.size and 0 <= start <= end <= order.size and every at in 0..order.size {
    if start <= at < end {
      any from in start..end { order[at] == earlier[from] }
    } else {
      order[at] == earlier[at]
    }
  }
}

pub proof fn range_is_redrawn(order: [u64], earlier: [u64], start: Int, end: Int) {
  require order.size == earlier.size,
    0 <= start <= end <= order.size,
    is_drawn_from(order[start..end], earlier[start..end])
  require order[..start] == earlier[..start], order[end..] == earlier[end..]
  claim is_redrawn(order, earlier, start, end) and is_drawn_from(order, earlier)
}

// A ranked order of all the records names each position once.
pub proof fn ranked_is_order(order: [u64], ranks: [[u8]]) {
  require order.size == ranks.size, is_ranked(order, ranks)
  claim is_order(order)
}
