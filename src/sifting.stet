// Moves some of an array's items to the front, and keeps the order of those and of the rest.
//
// It works in rounds. Each saves as many of the chosen items as the scratch memory holds, shifts
// the others that were before them toward the back, and puts the saved ones in the gap. All of that
// goes through memory in order, so a few rounds take less time than a move by blocks.

import ./items { copy_item, copy_item_within, copy_run, prefetch_item, with_size }
import ./moves
import ./rules { follows_order, is_order, items_of }

// The rounds aren't used if they could shift more than this many times the whole array.
const max_passes = 3

// How many items ahead a loop fetches.
const lookahead = 32

// The order has the chosen items' positions in its first `count` places, and then the others'.
pub fn move_items(
  edit items: [u8],
  item_size: Size,
  order: [u64],
  count: Size,
  edit scratch: [u8],
) {
  proved require item_size >= 1,
    items.size == order.size * item_size,
    scratch.size >= 8 * order.size
  proved require 1 <= count <= order.size, is_order(order)
  claim follows_order(items_of(items, item_size), items_of(old items, item_size), order)

  room = scratch.size / item_size
  if room == 0 or order.size - count > max_passes * order.size / count.ceil_div(room) {
    return moves.move_items(edit items, item_size, order, edit scratch)
  }

  for done in 0..count by room {
    move_round(
      edit items,
      item_size,
      order[..count],
      order[count..],
      done,
      min(done + room, count),
      edit scratch,
    )
  }
}

// The first `done` chosen items are at the front. This brings those up to `end` there too.
simd fn move_round(
  edit items: [u8],
  item_size: Size,
  chosen: [u64],
  others: [u64],
  done: Size,
  end: Size,
  edit saved: [u8],
) {
  passed_count = Int(chosen[end - 1]) - (end - 1)
  if passed_count == 0 { return }

  with_size(item_size, size => {
    for k in done..end {
      if chosen.get(k + lookahead) is some(coming) {
        prefetch_item(items, Int(coming) * size, size)
      }

      copy_item(items, Int(chosen[k]), edit saved, k - done, size)
    }

    // Those that an earlier round passed are just after the chosen ones, and the rest haven't
    // moved.
    for k in reverse 0..passed_count {
      source = max(Int(others[k]), done + k)
      prefetch_item(items, (source - lookahead) * size, size)
      prefetch_item(items, (end + k - lookahead) * size, size)
      copy_item_within(edit items, source, end + k, size)
    }
  })

  copy_run(saved, 0, edit items, done, end - done, item_size)
}
