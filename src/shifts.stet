// Moves items whose order is mostly runs that shift toward the back, as when a few new records are
// sorted in among old ones. It takes one pass over the array.

import masks

const sample_count = 64

// How far ahead the pass fetches, in items of the order and in bytes of the array.
const order_lookahead = 512
const items_lookahead = 4096

// Guesses from a sample. A wrong guess only costs time.
pub fn looks_shifted(order: [u64]) -> Bool {
  if order.size < 4 * sample_count { return false }

  var shifted = 0
  for k in 0..sample_count {
    at = k * (order.size / sample_count) + k % 3
    shifted += Int(order[at] <= at and order[at + 1] == order[at] + 1)
  }

  4 * shifted >= 3 * sample_count
}

// Returns false, having moved nothing, if the items that go toward the front don't fit in `saved`.
pub simd fn try_to_shift(
  edit items: [u8],
  item_size: Size,
  order: [u64],
  edit saved: [u8],
) -> Bool {
  var saved_size: Size = 0
  each_run(order, (position, source, count) => {
    if source <= position { return }

    run = items[source * item_size..][..count * item_size]
    if run.size <= saved.size - saved_size { saved[saved_size..][..run.size].copy_from(run) }
    saved_size += run.size
  })

  if saved_size > saved.size { return false }

  // The rest come from nearer the front, so going backward, none has been written over yet.
  var restored: Size = 0
  each_run(order, (position, source, count) => {
    (from, to, size) = (source * item_size, position * item_size, count * item_size)
    if source > position {
      items[to..][..size].copy_from(saved[restored..][..size])
      restored += size
    } else if source < position {
      for ahead in 0..min(size, items_lookahead) by 64 {
        items.prefetch(from + ahead - items_lookahead)
        items.prefetch(to + ahead - items_lookahead)
      }

      items.copy_items(from, to, size)
    }
  })

  true
}

// Calls `visit` with the first position, the first source and the length of each run of sources
// that follow one another. It starts with the last run.
inline fn each_run(order: [u64], visit: fn(Size, Size, Size)) {
  var end = order.size
  for first in reverse 0..order.size by 32 {
    for ahead in 0..32 by 8 { order.prefetch(first + ahead - order_lookahead) }

    var starts = run_starts(order, first)
    while starts != 0 {
      k = starts.bit_width() - 1
      visit(first + k, Size(order[first + k]), end - (first + k))
      (starts, end) = (starts ^ (u32(1) << k), first + k)
    }
  }
}

// Returns a bit for each of the 32 positions from `first` on, which is set if a run starts there.
inline fn run_starts(order: [u64], first: Size) -> u32 {
  if first >= 1 and first + 32 <= order.size {
    return masks.bitmask_x32(k => order[first + k] -% order[first + k - 1] != 1)
  }

  var starts: u32 = 0
  for at in first..min(first + 32, order.size) {
    starts |= u32(at == 0 or order[at] != order[at - 1] + 1) << (at - first)
  }

  starts
}
