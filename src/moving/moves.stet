// Moves fixed-size items into a given order. An order holds, for each new position, the position
// that its item comes from.
//
// Each module in this folder is one way to do that. They all give the same result, and this is
// which call uses which.
//
// `reorder` may be given any order, so `move_items`, below, takes the first of these that applies:
// - A copy through the scratch memory, if the items fit there and in the cache.
// - insertions.stet, if a few items go in among the others, since that takes one pass.
// - blocks.stet, for a large array of small items, which would be slow to visit at random.
// - cycles.stet, which works for items of any size.
//
// `sort` uses `move_items` too, unless it splits or merges the records, which moves them as it goes
// (see sorting.stet). A split then sorts each part in the cache, where cycles.stet is quick.
//
// `keep_one` uses gathering.stet, since both parts of its order rise, and so can be read in order.
// That leaves the job to `move_items` if the scratch memory would need too many rounds.
//
// `turn_round` usually reverses the records where they lie. Where that would be slow, `choose_way`
// in turning.stet takes one of these:
// - sliding.stet, if most of the records stay together, since those then move in one copy.
// - lanes.stet, which moves each record once, and reads those that move together in order.

import ../items { copy_item, prefetch_item, with_size }
import ../rules { follows_order, is_order, items_of }
import ../scratch { set_word, words_of }
import ./blocks
import ./cycles { move_by_cycles }
import ./insertions { looks_like_insertions, try_to_insert }

// How many items ahead a loop fetches, when it reads at random.
const lookahead = 32

// Items that take no more than this stay in a core's own cache, in whatever order they're read.
const cached_bytes = 1 << 21

spec fn has_bit(bits: [u8], index: Int) -> Bool { bits[index / 8] & (u8(1) << (index % 8)) != 0 }

pub fn check_order(order: [u64], edit scratch: [u8]) -> Bool {
  require scratch.size >= order.size
  claim result == is_order(order)

  edit seen = scratch[..order.size.ceil_div(8)]
  seen.fill(0)
  for at, source in order {
    invariant every i in 0..at {
      order[i] < order.size and every j in 0..i { order[j] != order[i] }
    }

    invariant every position in 0..order.size {
      has_bit(seen, position) == any i in 0..at { order[i] == position }
    }

    order.prefetch(at + 256)
    bit = u8(1) << (source % 8)
    if source >= order.size or seen[source / 8] & bit != 0 { return false }
    seen[source / 8] |= bit
  }

  true
}

pub fn move_items(edit items: [u8], item_size: Size, order: [u64], edit scratch: [u8]) {
  require items.size == order.size * item_size, scratch.size >= 8 * order.size
  proved require item_size >= 1, is_order(order)
  claim follows_order(items_of(items, item_size), items_of(old items, item_size), order)

  if scratch.size >= items.size and items.size <= cached_bytes {
    return move_by_copy(edit items, item_size, order, edit scratch[..items.size])
  }

  if looks_like_insertions(order) and try_to_insert(edit items, item_size, order, edit scratch) {
    return
  }

  if items.size > cached_bytes and blocks.plan(order.size, item_size, scratch.size) is some(plan) {
    return plan.move_by_blocks(edit items, order, edit scratch)
  }

  edit sources = scratch[..8 * order.size]
  for position, source in order {
    invariant words_of(sources)[..position] == order[..position]

    set_word(edit sources, position, source)
  }

  move_by_cycles(edit items, item_size, edit sources)
}

simd fn move_by_copy(edit items: [u8], item_size: Size, order: [u64], edit moved: [u8]) {
  spec originals = items_of(old items, item_size)

  proved require item_size >= 1,
    is_order(order),
    items.size == order.size * item_size,
    moved.size == items.size
  claim follows_order(items_of(items, item_size), originals, order)

  with_size(item_size, size => {
    for position, source in order {
      invariant follows_order(items_of(moved, size)[..position], originals, order[..position])

      order.prefetch(position + 256)
      if order.get(position + lookahead) is some(coming) {
        prefetch_item(items, Int(coming) * size, size)
      }

      copy_item(items, Int(source), edit moved, position, size)
    }
  })

  items.copy_from(moved)
}
