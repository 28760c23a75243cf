// Moves fixed-size items into a given order. An order holds, for each new position, the position
// that its item comes from.

import ./scratch { set_word, word_at }

// Returns whether the order names each position exactly once. Any other would lose an item.
pub fn is_order(order: [u64], edit scratch: [u8]) -> Bool {
  require scratch.size >= order.size

  edit seen = scratch[..order.size]
  seen.fill(0)
  for source in order {
    if source >= order.size or seen[source] != 0 { return false }
    seen[source] = 1
  }

  true
}

pub fn move_items(edit items: [u8], item_size: Size, order: [u64], edit scratch: [u8]) {
  require items.size == order.size * item_size, scratch.size >= 8 * order.size

  for position, source in order { set_word(edit scratch, Int(source), u64(position)) }

  for position in 0..order.size {
    loop {
      destination = Int(word_at(scratch, position))
      if destination == position { break }

      swap_items(edit items, item_size, position, destination)
      set_word(edit scratch, position, word_at(scratch, destination))
      set_word(edit scratch, destination, u64(destination))
    }
  }
}

inline fn swap_items(edit items: [u8], item_size: Size, first: Int, second: Int) {
  for at in 0..item_size { items.swap(first * item_size + at, second * item_size + at) }
}
