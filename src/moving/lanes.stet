// Moves items by following many of their order's cycles at once. Each lane has a place, and keeps
// sending the item there to its home, until the one that comes back belongs there. So an item is
// fetched once, and long before it's needed. Lanes start side by side, so items that move together
// are read in order.

import ../items { prefetch_item, swap_items, with_size }
import ../order_laws { order_has }
import ../rules { follows_order, is_order, items_of }
import ../scratch { int_at, set_int, words_of }
import ./cycles { place_is_settled, unsettled }

const max_lanes = 128

// The lanes' items take no more than this, so that they stay in the cache.
const lane_bytes = 1 << 17

// Each item has a home of its own, and is the one that the order names for it.
spec fn know_homes(items: [[u8]], homes: [u64], originals: [[u8]], order: [u64]) -> Bool {
  items.size == order.size
    and homes.size == order.size
    and is_order(homes)
    and every i in 0..order.size {
      source = order[Int(homes[i])]
      source < originals.size and items[i] == originals[Int(source)]
    }
}

// `homes` is scratch memory, with a word for each item.
pub simd fn move_in_lanes(edit items: [u8], item_size: Size, order: [u64], edit homes: [u8]) {
  spec originals = items_of(old items, item_size)

  require item_size >= 1
  proved require is_order(order), 1 <= order.size == originals.size, homes.size == 8 * order.size
  claim follows_order(items_of(items, item_size), originals, order)

  write_homes(order, edit homes)

  lane_count = min((lane_bytes / item_size).clamp(1, max_lanes), order.size)
  var places: [Size; max_lanes] = [0; max_lanes], lane = 0
  for k in 0..lane_count { places[k] = k }

  with_size(item_size, size => {
    for place in lane_count..order.size {
      invariant know_homes(items_of(items, size), words_of(homes), originals, order)
      invariant 0 <= lane < lane_count and are_taken(words_of(homes), places[..lane_count], place)

      home = int_at(homes, place)
      if home == place { continue }

      homes.prefetch(8 * home)
      prefetch_item(items, home *% size, size)

      // The lanes take turns, until one is free for this place.
      loop {
        invariant know_homes(items_of(items, size), words_of(homes), originals, order)
        invariant 0 <= lane < lane_count and are_taken(words_of(homes), places[..lane_count], place)
        decreases unsettled(words_of(homes))

        lane = if lane + 1 < lane_count { lane + 1 } else { 0 }
        if send_home(edit items, size, edit homes, places[lane]) { break }
      }

      spec before = places[..lane_count]
      places[lane] = place
      proof place_is_taken(words_of(homes), places[..lane_count], before, lane, place)
    }
  })

  // Only the lanes' own items can still be away from home.
  for k in 0..lane_count {
    invariant know_homes(items_of(items, item_size), words_of(homes), originals, order)
    invariant are_taken(words_of(homes), places[..lane_count], order.size)
    invariant every j in 0..k { words_of(homes)[places[j]] == places[j] }

    loop {
      invariant know_homes(items_of(items, item_size), words_of(homes), originals, order)
      invariant are_taken(words_of(homes), places[..lane_count], order.size)
      invariant every j in 0..k { words_of(homes)[places[j]] == places[j] }
      decreases unsettled(words_of(homes))

      if send_home(edit items, item_size, edit homes, places[k]) { break }
    }
  }
}

// Each place before `end` has its item, or else it has a lane.
spec fn are_taken(homes: [u64], places: [Size], end: Int) -> Bool {
  end <= homes.size
    and (every place in places { place < end })
    and every i in 0..end { homes[i] == i or places.has(i) }
}

proof fn place_is_taken(homes: [u64], places: [Size], before: [Size], lane: Int, place: Size) {
  require place < homes.size, are_taken(homes, before, place), 0 <= lane < before.size
  require homes[before[lane]] == before[lane], places == before.with_item_at(lane, place)
  claim are_taken(homes, places, place + 1)
}

fn write_homes(order: [u64], edit homes: [u8]) {
  proved require is_order(order), homes.size == 8 * order.size
  claim is_order(words_of(homes))
  claim every i in 0..order.size { order[Int(words_of(homes)[i])] == i }

  for position, source in order {
    invariant every at in 0..position { words_of(homes)[Int(order[at])] == at }

    set_int(edit homes, Int(source), position)
  }

  prove every i in 0..order.size {
    words_of(homes)[i] < order.size and order[Int(words_of(homes)[i])] == i
  } by {
    order_has(order, i)
  }
}

// Swaps the item at this place with the one at its home. Returns whether the place is then settled.
inline fn send_home(edit items: [u8], size: Size, edit homes: [u8], place: Size) -> Bool {
  spec before = items_of(old items, size)
  spec earlier = words_of(old homes)

  proved require size >= 1, is_order(earlier), place < earlier.size, before.size == earlier.size
  claim words_of(homes) == swapped(earlier, place, Int(earlier[place]))
  claim items_of(items, size) == swapped(before, place, Int(earlier[place]))
  claim result == (words_of(homes)[place] == place)
  claim result or unsettled(words_of(homes)) < unsettled(earlier)

  home = int_at(homes, place)
  if home == place { return true }

  next = int_at(homes, home)
  homes.prefetch(8 * next)
  swap_items(edit items, place, home, next, size)
  set_int(edit homes, place, next)
  set_int(edit homes, home, home)
  proof if next != place { place_is_settled(words_of(homes), earlier, home) }
  next == place
}

spec fn swapped<T: Exact>(list: [T], a: Int, b: Int) -> [T] {
  require 0 <= a < list.size, 0 <= b < list.size

  list.with_item_at(a, list[b]).with_item_at(b, list[a])
}
