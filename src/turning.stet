// Puts records that are in order into the order of the opposite keys, without sorting them.
//
// Reversing them all would also reverse those that tie, and put the NaNs first. But two records
// have to change places just if they're alike to an odd depth (see `write_depths`). So this works
// outward from the deepest records, and each pass reverses every run that's alike to some depth.
// With no NaNs there are two passes at most: one for the runs that tie, and one for the whole.

import ./comparing { write_depths }
import ./items { prefetch_item, swap_items, with_size }
import ./refusal { Refusal }
import ./scratch { word_at }
import ./tables { Table }
import ./keys { Key }

// How many items ahead a loop fetches.
const lookahead = 32

pub fn turn(
  edit records: [u8],
  record_size: Size,
  keys: [Key],
  edit order: [u64],
  edit scratch: [u8],
) fails Refusal {
  // The order can't be written until all the records have been compared.
  edit depths = scratch[..8 * order.size]
  if write_depths(Table { records, record_size, keys }, edit depths) is some(position) {
    fail :out_of_order(position)
  }

  for position, edit source in order { source = u64(position) }

  var level = 2 * keys.size
  while next_level(depths, level) is some(next) {
    reverse_runs(edit records, record_size, edit order, depths, next)
    level = next
  }
}

// Returns the greatest depth below this level that's odd if the level is even, or even if it's odd.
// The passes for any levels between would only undo one another.
simd fn next_level(depths: [u8], level: Int) -> Int? {
  var found = -1
  for at in 0..depths.size / 8 {
    depth = Int(word_at(depths, at))
    found = max(found, if depth < level and (depth ^ level) & 1 == 1 { depth } else { -1 })
  }

  if found >= 0 { found } else { none }
}

// Reverses each run of records that are alike to more than this depth, and its part of the order.
simd fn reverse_runs(
  edit records: [u8],
  record_size: Size,
  edit order: [u64],
  depths: [u8],
  level: Int,
) {
  with_size(record_size, size => {
    var start = 0
    for end in 1..=order.size {
      if end < order.size and word_at(depths, end) > level { continue }

      order[start..end].reverse()
      reverse_items(edit records, start, end, size)
      start = end
    }
  })
}

inline fn reverse_items(edit items: [u8], start: Int, end: Int, size: Size) {
  for k in 0..(end - start) / 2 {
    (front, back) = (start + k, end - 1 - k)
    prefetch_item(items, (back - lookahead) *% size, size)
    swap_items(edit items, front, back, front + lookahead, size)
  }
}
