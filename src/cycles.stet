// Moves items by following the cycles of their order. Each item is visited once, at random, so this
// suits items that are large, and arrays that fit in the cache.

import ./items { copy_item, copy_within, swap_items, with_size }
import ./scratch { int_at, set_int }

// `sources` has a word for each item, which is the position that it comes from. It's used up.
pub simd fn move_by_cycles(edit items: [u8], size: Size, edit sources: [u8]) {
  for first in 0..sources.size / 8 {
    // The first item is passed along the cycle, until it reaches the place that's waiting for it.
    var place = first, source = int_at(sources, first)
    while source != first {
      next = int_at(sources, source)
      swap_items(edit items, place * size, source * size, next * size, size)
      set_int(edit sources, place, place)
      (place, source) = (source, next)
    }

    set_int(edit sources, place, place)
  }
}

// The same for small items that are in the cache. Each step waits for the last one's source, so
// those have 32 bits, to stay in the fastest cache.
pub simd fn move_cached(edit items: [u8], item_size: Size, edit sources: [u8]) {
  require item_size <= 256

  var held = [u8(0); 256]
  with_size(item_size, size => {
    for first in 0..sources.size / 4 {
      var place = first, source = Int(sources.load_le32(4 * first))
      if source == first { continue }

      copy_item(items, first * size, edit held, 0, size)
      while source != first {
        copy_within(edit items, source * size, place * size, size)
        place = source
        source = sources.load_le32(4 * place)
        sources.store_le32(4 * place, u32(place))
      }

      copy_item(held, 0, edit items, place * size, size)
    }
  })
}
