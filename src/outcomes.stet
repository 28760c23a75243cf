// What a stable sort by ranks means for the job's records, in the spec's own terms.

import ./keys { Key, are_valid }
import ./rank_strings { is_sort_of, ranks_compare }
import ./rules {
  follows_order, goes_before, is_nan_first, is_order, is_sorted, items_of, nans_are_last, tie,
}
import ./tallies { distinct_places }

pub proof fn sort_keeps_rules(
  records: [[u8]],
  order: [u64],
  bytes: [u8],
  record_size: Int,
  keys: [Key],
) {
  spec originals = items_of(bytes, record_size)

  require are_valid(keys, record_size), is_sort_of(records, order, originals, keys)

  claim is_order(order) and is_permutation(records, originals)
  claim is_sorted(records, order, keys) and nans_are_last(records, keys)

  order_loses_nothing(records, originals, order)
  prove every at in 0..order.size { records[at].size == record_size }

  prove every j in 0..order.size {
    every i in 0..j {
      goes_before(records[i], records[j], keys)
        or (tie(records[i], records[j], keys) and order[i] < order[j])
    }
  } by {
    ranks_compare(records[i], records[j], keys)
  }

  prove every j in 0..order.size {
    every i in 0..j {
      every k in 0..keys.size { not is_nan_first(records[i], records[j], keys, k) }
    }
  } by {
    ranks_compare(records[j], records[i], keys)
    prove tie(records[i], records[j], keys[..k]) == tie(records[j], records[i], keys[..k])
  }
}

pub proof fn order_loses_nothing(items: [[u8]], originals: [[u8]], order: [u64]) {
  require is_order(order), follows_order(items, originals, order), originals.size == order.size
  claim is_permutation(items, originals)

  spec (sources, places) = (order.map(source => Int(source)), range_list(0, order.size))
  distinct_places(sources)
  prove sources.map(place => originals.get(place) else []) == items
  prove places.map(place => originals.get(place) else []) == originals
}
