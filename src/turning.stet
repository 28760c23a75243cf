// Puts records that are in order into the order of the opposite keys, without sorting them.
//
// Reversing them all would also reverse those that tie, and put the NaNs first. Two records have to
// change places just if they're alike to an odd depth (see `write_depths`). The records that are
// alike to some depth make a run, and the runs nest. So a run is reversed if its depth is odd and
// that of the run around it is even, or the other way round. With no NaNs, that reverses each group
// that ties, and then the whole.

import ./comparing { write_depths }
import ./items { prefetch_item, swap_items, with_size }
import ./keys { Key }
import ./refusal { Refusal }
import ./scratch { number_at }
import ./tables { Table }

// How many items ahead a loop fetches.
const lookahead = 32

pub fn turn(
  edit records: [u8],
  record_size: Size,
  keys: [Key],
  edit order: [u64],
  edit scratch: [u8],
) fails Refusal {
  // A depth nearly always fits in a byte, and bytes are faster to write and to search.
  if 2 * keys.size <= 255 {
    turn_by_depths<1>(edit records, record_size, keys, edit order, edit scratch[..order.size])
  } else {
    turn_by_depths<8>(edit records, record_size, keys, edit order, edit scratch[..8 * order.size])
  }
}

// `depths` has `width` bytes for each record.
fn turn_by_depths<width>(
  edit records: [u8],
  record_size: Size,
  keys: [Key],
  edit order: [u64],
  edit depths: [u8],
) fails Refusal {
  // The order can't be written until all the records have been compared.
  if write_depths<width>(Table { records, record_size, keys }, edit depths) is some(position) {
    fail :out_of_order(position)
  }

  for position, edit source in order { source = u64(position) }
  reverse_runs<width>(edit records, record_size, edit order, depths)
}

// Runs end where the depths fall. Each is reversed just after those inside it, so a short one is
// still in the cache.
simd fn reverse_runs<width>(edit items: [u8], item_size: Size, edit order: [u64], depths: [u8]) {
  with_size(item_size, size => {
    var end: Size = 0
    while end < order.size {
      end = next_fall<width>(depths, end + 1)
      close_runs<width>(edit items, size, edit order, depths, end)
    }
  })
}

// Deals with each run that ends here, from the innermost out.
inline fn close_runs<width>(
  edit items: [u8],
  size: Size,
  edit order: [u64],
  depths: [u8],
  end: Size,
) {
  last_depth = if end < order.size { number_at(depths, width, end) } else { 0 }
  var start: Size = end - 1
  var depth = number_at(depths, width, start)
  while depth > last_depth {
    start = run_start<width>(depths, start, depth)
    outer_depth = max(number_at(depths, width, start), last_depth)
    if outer_depth % 2 != depth % 2 { reverse_run(edit items, size, edit order, start, end) }
    depth = outer_depth
  }
}

// Returns the first position from this one on whose depth is less than the one before, or else the
// number of records.
inline fn next_fall<width>(depths: [u8], from: Size) -> Size {
  require from >= 1

  for at in from..depths.size / width {
    if number_at(depths, width, at) < number_at(depths, width, at - 1) { return at }
  }

  depths.size / width
}

// Returns where the run of this depth starts, given a later position in it.
inline fn run_start<width>(depths: [u8], inside: Size, depth: u64) -> Size {
  require inside <= depths.size / width

  for at in reverse 0..inside {
    if number_at(depths, width, at) < depth { return at }
  }

  0
}

inline fn reverse_run(edit items: [u8], size: Size, edit order: [u64], start: Size, end: Size) {
  for k in 0..(end - start) / 2 {
    (front, back) = (start + k, end - 1 - k)
    prefetch_item(items, (back - lookahead) *% size, size)
    swap_items(edit items, front, back, front + lookahead, size)
    order.swap(front, back)
  }
}
