// Moves items by following the cycles of their order. Each item is visited once, at random, so this
// suits items that are large, and arrays that fit in the cache.

import ./items { swap_items }
import ./scratch { int_at, set_int }

// `sources` has a word for each item, which is the position that it comes from. It's used up.
pub simd fn move_by_cycles(edit items: [u8], size: Size, edit sources: [u8]) {
  for first in 0..sources.size / 8 {
    // The first item is passed along the cycle, until it reaches the place that's waiting for it.
    var place = first, source = int_at(sources, first)
    while source != first {
      next = int_at(sources, source)
      swap_items(edit items, place * size, source * size, next * size, size)
      set_int(edit sources, place, place)
      (place, source) = (source, next)
    }

    set_int(edit sources, place, place)
  }
}
