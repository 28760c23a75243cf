// Moves items by following the cycles of their order. Each item is visited once, at random, so this
// suits items that are large, and arrays that fit in the cache.

import ../items { copy_item, copy_item_within, swap_items, with_size }
import ../rules { follows_order, is_order, items_of }
import ../scratch { int_at, set_int, set_word32, word32_at, words32_of, words_of }

// A place is settled once it's its own source, and then it has its item. The others haven't been
// touched, apart from `hole`, which is waiting for its item.
spec fn is_under_way(
  items: [[u8]],
  sources: [u64],
  originals: [[u8]],
  order: [u64],
  hole: Int,
) -> Bool {
  items.size == order.size
    and sources.size == order.size
    and originals.size == order.size
    and every i in 0..order.size {
      order[i] < order.size
        and if sources[i] == i {
          items[i] == originals[Int(order[i])]
        } else {
          sources[i] == order[i] and (i == hole or items[i] == originals[i])
        }
    }
}

// No place that's unsettled is waiting for an item that has left, apart from the one from `first`.
spec fn are_waiting(sources: [u64], first: Int, hole: Int) -> Bool {
  every i in 0..sources.size {
    source = Int(sources[i])
    source == i
      or source == first
      or (source < sources.size and sources[source] != source and source != hole)
  }
}

pub spec fn unsettled(sources: [u64]) -> Int {
  opaque

  claim result >= 0

  range_list(0, sources.size).count(at => (sources.get(at) else 0) != at)
}

// Settling one place, and no other, leaves fewer that are unsettled.
pub proof fn place_is_settled(after: [u64], before: [u64], place: Size) {
  require after.size == before.size,
    place < before.size,
    before[place] != place,
    after[place] == place
  require every at in 0..before.size { at == place or (after[at] == at) == (before[at] == at) }
  claim unsettled(after) < unsettled(before)

  count_differs_at(
    range_list(0, before.size),
    place,
    at => (before.get(at) else 0) != at,
    at => (after.get(at) else 0) != at,
  )
}

// `sources` has a word for each item, which is the position that it comes from. It's used up.
pub simd fn move_by_cycles(edit items: [u8], size: Size, edit sources: [u8]) {
  spec originals = items_of(old items, size)
  spec order = words_of(old sources)

  proved require size >= 1, is_order(order), originals.size == order.size
  claim follows_order(items_of(items, size), originals, order)

  for first in 0..sources.size / 8 {
    invariant is_under_way(items_of(items, size), words_of(sources), originals, order, -1)
    invariant are_waiting(words_of(sources), -1, -1)

    // The items before `first` are in their places.
    invariant every i in 0..first { words_of(sources)[i] == i }

    var place = first, source = int_at(sources, first)
    if source == first { continue }

    // The first item is passed along the cycle, until it reaches the place that's waiting for it.
    while source != first {
      invariant first <= place < order.size
        and source == words_of(sources)[place]
        and source != place
      invariant is_under_way(items_of(items, size), words_of(sources), originals, order, place)
      invariant are_waiting(words_of(sources), first, place)
      invariant every i in 0..first { words_of(sources)[i] == i }
      invariant place == first or words_of(sources)[first] == first
      invariant items_of(items, size)[place] == originals[first]
      decreases unsettled(words_of(sources))

      spec before = words_of(sources)
      next = int_at(sources, source)
      swap_items(edit items, place, source, next, size)
      set_int(edit sources, place, place)
      proof place_is_settled(words_of(sources), before, place)
      (place, source) = (source, next)
    }

    set_int(edit sources, place, place)
  }
}

// The same for small items that are in the cache. Each step waits for the last one's source, so
// those have 32 bits, to stay in the fastest cache.
pub simd fn move_cached(edit items: [u8], item_size: Size, edit sources: [u8]) {
  spec originals = items_of(old items, item_size)
  spec order = words32_of(old sources)

  require item_size <= 256
  proved require item_size >= 1,
    is_order(order),
    originals.size == order.size,
    order.size <= 1 << 32
  claim follows_order(items_of(items, item_size), originals, order)

  var held = [u8(0); 256]
  with_size(item_size, size => {
    for first in 0..sources.size / 4 {
      invariant is_under_way(items_of(items, size), words32_of(sources), originals, order, -1)
      invariant are_waiting(words32_of(sources), -1, -1) and items_of(held, size).size >= 1
      invariant every i in 0..first { words32_of(sources)[i] == i }

      var place = first, source = word32_at(sources, first)
      if source == first { continue }

      copy_item(items, first, edit held, 0, size)
      while source != first {
        invariant first <= place < order.size
          and source == words32_of(sources)[place]
          and source != place
        invariant is_under_way(items_of(items, size), words32_of(sources), originals, order, place)
        invariant are_waiting(words32_of(sources), first, place)
        invariant every i in 0..first { words32_of(sources)[i] == i }
        invariant place == first or words32_of(sources)[first] == first
        decreases unsettled(words32_of(sources))

        spec before = words32_of(sources)
        copy_item_within(edit items, source, place, size)
        set_word32(edit sources, place, u32(place))
        proof place_is_settled(words32_of(sources), before, place)
        (place, source) = (source, word32_at(sources, source))
      }

      copy_item(held, 0, edit items, place, size)
      set_word32(edit sources, place, u32(place))
    }
  })
}
