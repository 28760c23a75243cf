// Says how deeply two records are alike, for proofs, and what that means for the opposite keys.

import ./keys { Key, are_valid, is_valid }
import ./rank_strings { key_decides, key_start, rank_string }
import ./rules { goes_before, has_nan, key_goes_before, opposite, tie }
import ./strings { agree }

spec fn key_ties(a: [u8], b: [u8], key: Key) -> Bool {
  not key_goes_before(a, b, key) and not key_goes_before(b, a, key)
}

// How many keys the records tie on, from the first, given that they tie on the first `from`.
spec fn tied_count(a: [u8], b: [u8], keys: [Key], from: Int) -> Int {
  require 0 <= from <= keys.size
  decreases keys.size - from
  claim from <= result <= keys.size and (result == keys.size or not key_ties(a, b, keys[result]))
  claim every k in from..result { key_ties(a, b, keys[k]) }

  if from < keys.size and key_ties(a, b, keys[from]) {
    tied_count(a, b, keys, from + 1)
  } else {
    from
  }
}

pub spec fn depth_of(a: [u8], b: [u8], keys: [Key]) -> Int {
  opaque

  claim 0 <= result <= 2 * keys.size

  count = tied_count(a, b, keys, 0)
  2 * count + Int(count < keys.size and has_nan(a, keys[count]) == has_nan(b, keys[count]))
}

// Each record has its depth with the one before it, and the first has 0.
pub spec fn are_depths(depths: [u64], records: [[u8]], keys: [Key]) -> Bool {
  1 <= depths.size <= records.size
    and depths[0] == 0
    and every i in 1..depths.size { depths[i] == depth_of(records[i - 1], records[i], keys) }
}

// Records are alike to twice the number of the keys on which their ranks agree.
pub proof fn ranks_give_depth(a: [u8], b: [u8], keys: [Key], count: Int) {
  require a.size == b.size, are_valid(keys, a.size), 0 <= count <= keys.size
  decreases count
  claim (depth_of(a, b, keys) >= 2 * count)
    == agree(rank_string(a, keys), rank_string(b, keys), 0, key_start(keys, count))

  if count > 0 {
    ranks_give_depth(a, b, keys, count - 1)
    key_decides(a, b, keys, count - 1)
  }
}

// The first key on which two records in order differ puts them in that order.
proof fn first_difference_rises(a: [u8], b: [u8], keys: [Key]) {
  require not goes_before(b, a, keys)

  spec count = tied_count(a, b, keys, 0)
  claim if count < keys.size {
    key_goes_before(a, b, keys[count]) and not key_goes_before(b, a, keys[count])
  }
}

// Of three records in order, the outer two are as alike as the less alike of the other pairs.
pub proof fn depths_nest(a: [u8], b: [u8], c: [u8], keys: [Key]) {
  require a.size == b.size, b.size == c.size, are_valid(keys, a.size)
  require not goes_before(b, a, keys), not goes_before(c, b, keys)
  claim depth_of(a, c, keys) == min(depth_of(a, b, keys), depth_of(b, c, keys))

  spec count = min(tied_count(a, b, keys, 0), tied_count(b, c, keys, 0))
  first_difference_rises(a, b, keys)
  first_difference_rises(b, c, keys)
  prove every k in 0..count { key_ties(a, c, keys[k]) } by { key_is_transitive(a, b, c, keys[k]) }

  if count < keys.size { key_is_transitive(a, b, c, keys[count]) }
  prove tied_count(a, c, keys, 0) == count
}

proof fn key_is_transitive(a: [u8], b: [u8], c: [u8], key: Key) {
  require is_valid(key, a.size), is_valid(key, b.size), is_valid(key, c.size)
  require not key_goes_before(b, a, key), not key_goes_before(c, b, key)
  claim key_ties(a, c, key) == (key_ties(a, b, key) and key_ties(b, c, key))
  claim if has_nan(a, key) { has_nan(b, key) }
  claim if has_nan(b, key) { has_nan(c, key) }
  claim if key_ties(a, b, key) { has_nan(a, key) == has_nan(b, key) }
  claim if key_ties(b, c, key) { has_nan(b, key) == has_nan(c, key) }
}

// The opposite keys put two records the other way just if their depth is odd.
pub proof fn depth_decides(a: [u8], b: [u8], keys: [Key]) {
  require not goes_before(b, a, keys)
  claim if depth_of(a, b, keys) % 2 == 1 {
    goes_before(b, a, opposite(keys))
  } else {
    goes_before(a, b, opposite(keys)) or tie(a, b, opposite(keys))
  }

  spec count = tied_count(a, b, keys, 0)
  prove tie(a, b, opposite(keys)[..count]) and tie(b, a, opposite(keys)[..count])
}
