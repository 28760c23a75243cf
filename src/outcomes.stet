// What a stable sort by ranks, and a choice of groups, mean for the job's records, in the spec's
// own terms.

import ./item_laws { item_bytes }
import ./keys { Key, are_valid }
import ./order_laws { order_has, order_loses_nothing }
import ./rank_strings { all_in_order, is_sort_of, ranks_compare }
import ./rules {
  follows_order, goes_before, group_starts, has_one_of_each, is_first_of_group,
  is_first_out_of_order, is_in_order, is_last_of_group, is_nan_first, is_order, is_rising,
  is_sorted, items_of, nans_are_last, splits_at_differences, tie,
}
import ./tables { Table }

pub proof fn sort_keeps_rules(
  records: [[u8]],
  order: [u64],
  bytes: [u8],
  record_size: Int,
  keys: [Key],
) {
  spec originals = items_of(bytes, record_size)

  require are_valid(keys, record_size), is_sort_of(records, order, originals, keys)

  claim is_order(order) and is_permutation(records, originals)
  claim is_sorted(records, order, keys) and nans_are_last(records, keys)
  claim every count in 0..=keys.size { is_in_order(records, keys[..count]) }

  order_loses_nothing(records, originals, order)
  prove every at in 0..order.size { records[at].size == record_size }

  prove every j in 0..order.size {
    every i in 0..j {
      goes_before(records[i], records[j], keys)
        or (tie(records[i], records[j], keys) and order[i] < order[j])
    }
  } by {
    ranks_compare(records[i], records[j], keys)
  }

  prove every j in 0..order.size {
    every i in 0..j {
      every k in 0..keys.size { not is_nan_first(records[i], records[j], keys, k) }
    }
  } by {
    ranks_compare(records[j], records[i], keys)
    prove tie(records[i], records[j], keys[..k]) == tie(records[j], records[i], keys[..k])
  }

  prove every count in 0..=keys.size {
    every j in 0..order.size {
      every i in 0..j { not goes_before(records[j], records[i], keys[..count]) }
    }
  } by {
    first_keys_decide(records[j], records[i], keys, count)
  }
}

proof fn first_keys_decide(a: [u8], b: [u8], keys: [Key], count: Int) {
  require 0 <= count <= keys.size
  claim if goes_before(a, b, keys[..count]) { goes_before(a, b, keys) }
}

// Any two of the table's records compare as their ranks do.
pub proof fn records_compare(table: Table) {
  spec (items, ranks) = (table.items(), table.ranks())

  require table.is_valid()

  claim every i in 0..items.size {
    every j in 0..items.size {
      goes_before(items[i], items[j], table.keys) == (ranks[i] < ranks[j])
        and tie(items[i], items[j], table.keys) == (ranks[i] == ranks[j])
    }
  } by {
    item_bytes(table.records, table.record_size, i)
    item_bytes(table.records, table.record_size, j)
    ranks_compare(items[i], items[j], table.keys)
  }
}

pub proof fn descent_is_first(table: Table, at: Int) {
  spec (items, ranks) = (table.items(), table.ranks())

  require table.is_valid(), 1 <= at < ranks.size, ranks[at] < ranks[at - 1]
  require every i in 1..at { ranks[i - 1] <= ranks[i] }

  claim is_first_out_of_order(items, at, table.keys) and not is_in_order(items, table.keys)

  records_compare(table)
  all_in_order(ranks, at)
}

pub proof fn starts_split_groups(starts: [u64], table: Table) {
  spec (items, ranks) = (table.items(), table.ranks())
  spec expected = group_starts(items, table.keys)

  require table.is_valid(), is_in_order(items, table.keys)
  require starts.size == expected.size, every g in 0..starts.size { starts[g] == expected[g] }

  claim splits_at_differences(starts, items, table.keys)

  records_compare(table)
  prove every start in starts { is_first_of_group(items, start, table.keys) }
  prove every j in 0..items.size {
    every i in 0..j {
      if ranks[i] != ranks[j] {
        any start in starts { i < start <= j }
      }
    }
  } by {
    spec first = first_tie(ranks, j)
    prove is_first_of_group(items, first, table.keys)
    prove expected.has(first)
  }
}

pub proof fn one_of_each_is_kept(records: [[u8]], order: [u64], count: Int, table: Table) {
  spec (items, ranks) = (table.items(), table.ranks())

  require table.is_valid(), is_in_order(items, table.keys), 0 <= count <= order.size
  require items.size == order.size,
    is_order(order),
    follows_order(records, items, order),
    is_rising(order[..count])
  require (every at, source in order {
    (at < count) == is_first_of_group(items, source, table.keys)
  }) or every at, source in order { (at < count) == is_last_of_group(items, source, table.keys) }

  claim has_one_of_each(records, count, table.keys)

  records_compare(table)
  prove every j in count..order.size {
    any i in 0..count { tie(records[i], records[j], table.keys) }
  } by {
    spec (first, last) = (first_tie(ranks, order[j]), last_tie(ranks, order[j]))
    prove is_first_of_group(items, first, table.keys) and is_last_of_group(items, last, table.keys)
    order_has(order, first)
    order_has(order, last)
  }
}

// The ends of the run of equal ranks that has this position.
spec fn first_tie(ranks: [[u8]], at: Int) -> Int {
  require 0 <= at < ranks.size
  decreases at
  claim 0 <= result <= at and ranks[result] == ranks[at]
  claim result == 0 or ranks[result - 1] != ranks[at]

  if at > 0 and ranks[at - 1] == ranks[at] { first_tie(ranks, at - 1) } else { at }
}

spec fn last_tie(ranks: [[u8]], at: Int) -> Int {
  require 0 <= at < ranks.size
  decreases ranks.size - at
  claim at <= result < ranks.size and ranks[result] == ranks[at]
  claim result + 1 == ranks.size or ranks[result + 1] != ranks[at]

  if at + 1 < ranks.size and ranks[at + 1] == ranks[at] { last_tie(ranks, at + 1) } else { at }
}
