// Gathers some of an array's items at the front, and keeps the order of those and of the rest.
//
// It works in rounds. Each saves as many of the chosen items as the scratch memory holds, shifts
// the others that were before them toward the back, and puts the saved ones in the gap. All of that
// goes through memory in order, so a few rounds take less time than a move by blocks.

import ../items { copy_item, copy_item_within, copy_run, prefetch_item, with_size }
import ../rules { follows_order, is_order, items_of }
import ./moves

// The rounds aren't used if they could shift more than this many times the whole array.
const max_passes = 3

// How many items ahead a loop fetches.
const lookahead = 32

// The two lists of positions both rise, and between them they count up from 0. So a position less
// its place in its own list is how many of the other list's come before it.
pub spec fn are_interleaved(chosen: [u64], others: [u64]) -> Bool {
  (every g in 0..chosen.size { g <= chosen[g] <= g + others.size })
    and (every k in 0..others.size { k <= others[k] <= k + chosen.size })
    and (every h in 0..chosen.size {
      every g in 0..h { chosen[g] - g <= chosen[h] - h }
    })
    and (every k in 0..others.size {
      every j in 0..k { others[j] - j <= others[k] - k }
    })
    and every g in 0..chosen.size {
      every k in 0..others.size { (k < chosen[g] - g) == (others[k] - k <= g) }
    }
}

// The order has the chosen items' positions in its first `count` places, and then the others'.
pub spec fn is_gathering(order: [u64], count: Int) -> Bool {
  0 <= count <= order.size and are_interleaved(order[..count], order[count..])
}

// The first `done` chosen items are at the front, and the others that they passed follow them.
spec fn is_under_way(
  items: [[u8]],
  originals: [[u8]],
  chosen: [u64],
  others: [u64],
  done: Int,
) -> Bool {
  items.size == chosen.size + others.size
    and originals.size == items.size
    and 0 <= done <= chosen.size
    and (every g in 0..chosen.size {
      chosen[g] < items.size
        and items[if g < done { g } else { Int(chosen[g]) }] == originals[Int(chosen[g])]
    })
    and every k in 0..others.size {
      others[k] < items.size and items[max(Int(others[k]), done + k)] == originals[Int(others[k])]
    }
}

pub fn gather(edit items: [u8], item_size: Size, order: [u64], count: Size, edit scratch: [u8]) {
  proved require item_size >= 1,
    items.size == order.size * item_size,
    scratch.size >= 8 * order.size
  proved require count >= 1, is_gathering(order, count), is_order(order)
  claim follows_order(items_of(items, item_size), items_of(old items, item_size), order)

  room = scratch.size / item_size
  if room == 0 or order.size - count > max_passes * order.size / count.ceil_div(room) {
    return moves.move_items(edit items, item_size, order, edit scratch)
  }

  spec originals = items_of(items, item_size)
  for done in 0..count by room {
    // Every item is somewhere known between rounds, so none is left in the scratch memory.
    invariant is_under_way(
      items_of(items, item_size),
      originals,
      order[..count],
      order[count..],
      min(done, count),
    )

    move_round(
      edit items,
      item_size,
      order[..count],
      order[count..],
      done,
      min(done + room, count),
      edit scratch,
      proof_only(originals),
    )
  }
}

// The first `done` chosen items are at the front. This brings those up to `end` there too.
simd fn move_round(
  edit items: [u8],
  item_size: Size,
  chosen: [u64],
  others: [u64],
  done: Size,
  end: Size,
  edit saved: [u8],
  originals: ProofOnly<[[u8]]>,
) {
  spec before = items_of(old items, item_size)

  proved require item_size >= 1, done < end <= chosen.size, are_interleaved(chosen, others)
  proved require end - done <= items_of(saved, item_size).size
  proved require is_under_way(before, originals, chosen, others, done)
  claim is_under_way(items_of(items, item_size), originals, chosen, others, end)

  passed_count = Int(chosen[end - 1]) - (end - 1)
  if passed_count == 0 { return }

  with_size(item_size, size => {
    for k in done..end {
      invariant end - done <= items_of(saved, size).size
      invariant every g in done..k { items_of(saved, size)[g - done] == originals[Int(chosen[g])] }

      if chosen.get(k + lookahead) is some(coming) {
        prefetch_item(items, Int(coming) * size, size)
      }

      copy_item(items, Int(chosen[k]), edit saved, k - done, size)
    }

    // Those that an earlier round passed are just after the chosen ones, and the rest haven't
    // moved.
    for k in reverse 0..passed_count {
      invariant items_of(items, size).size == before.size
      invariant every i in 0..before.size {
        items_of(items, size)[i]
          == if end + k <= i < end + passed_count {
            originals[Int(others[i - end])]
          } else {
            before[i]
          }
      }

      source = max(Int(others[k]), done + k)
      prefetch_item(items, (source - lookahead) * size, size)
      prefetch_item(items, (end + k - lookahead) * size, size)
      copy_item_within(edit items, source, end + k, size)
    }
  })

  copy_run(saved, 0, edit items, done, end - done, item_size)
}
