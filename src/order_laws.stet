// An order names each position once, so it leaves none out, and a move by it loses no item.

import ./rules { follows_order, is_order }
import ./tallies { distinct_places }

pub proof fn order_has(order: [u64], position: Int) {
  require is_order(order), 0 <= position < order.size
  claim any source in order { source == position }

  spec sources = order.map(source => Int(source))
  distinct_places(sources)
  prove range_list(0, order.size)[position] == position
}

pub proof fn order_loses_nothing(items: [[u8]], originals: [[u8]], order: [u64]) {
  require is_order(order), follows_order(items, originals, order), originals.size == order.size
  claim is_permutation(items, originals)

  spec (sources, places) = (order.map(source => Int(source)), range_list(0, order.size))
  distinct_places(sources)
  prove sources.map(place => originals.get(place) else []) == items
  prove places.map(place => originals.get(place) else []) == originals
}
