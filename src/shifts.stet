// Moves items whose order is mostly runs that shift toward the back, as when a few new records are
// sorted in among old ones. It takes one pass over the array.

import ./items { copy_item, copy_within, prefetch_item, with_size }

const sample_count = 64

// How far ahead the pass fetches, in items of the order and in bytes of the array.
const order_lookahead = 256
const items_lookahead = 2048

// Guesses from a sample. A wrong guess only costs time.
pub fn looks_shifted(order: [u64]) -> Bool {
  if order.size < 4 * sample_count { return false }

  var shifted = 0
  for k in 0..sample_count {
    at = k * (order.size / sample_count) + k % 3
    shifted += Int(order[at] <= at and order[at + 1] == order[at] + 1)
  }

  4 * shifted >= 3 * sample_count
}

// Returns false, having moved nothing, if the items that go toward the front don't fit in `saved`.
pub simd fn try_to_shift(
  edit items: [u8],
  item_size: Size,
  order: [u64],
  edit saved: [u8],
) -> Bool {
  var saved_size: Size = 0
  for position, source in order {
    order.prefetch(position + order_lookahead)
    if source <= position { continue }
    if saved_size + item_size > saved.size { return false }

    copy_item(items, Int(source) * item_size, edit saved, saved_size, item_size)
    saved_size += item_size
  }

  // The rest come from nearer the front, so going backward, none has been written over yet.
  with_size(item_size, size => {
    var left = saved_size
    for position, source in reverse order {
      order.prefetch(position - order_lookahead)
      (from, to) = (Int(source) * size, position * size)
      if source > position {
        left -= size
        copy_item(saved, left, edit items, to, size)
      } else {
        items.prefetch(from - items_lookahead)
        items.prefetch(to - items_lookahead)
        copy_within(edit items, from, to, size)
      }
    }
  })

  true
}
