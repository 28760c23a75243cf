// Terms and lemmas for the proof that reversing the runs sorts by the opposite keys.

part of turning

// The least of `cap` and the depths from `start` up to `end`.
spec fn least(depths: [u64], start: Int, end: Int, cap: Int) -> Int {
  opaque

  decreases end - start
  claim result <= cap and every at in max(start, 0)..min(end, depths.size) { result <= depths[at] }
  claim result == cap or any at in max(start, 0)..min(end, depths.size) { result == depths[at] }

  if end <= start { return cap }
  rest = least(depths, start, end - 1, cap)
  if 1 <= end <= depths.size { min(rest, Int(depths[end - 1])) } else { rest }
}

// The depth of the records that were at two positions, of which `a` is the earlier.
spec fn depth_between(depths: [u64], a: Int, b: Int) -> Int {
  least(depths, a + 1, b, Int(depths.get(b) else 0))
}

// The runs that end before `end` are closed, and so are those that end there and are deeper than
// `depth`. Two records in a closed run are in order for the deepest open run that's around them.
spec fn is_swapped(depths: [u64], end: Int, depth: Int, a: Int, b: Int) -> Bool {
  opaque

  (own, open) = (depth_between(depths, a, b), least(depths, b + 1, end, depth))
  b < end and own > open and own % 2 != open % 2
}

spec fn comes_first(depths: [u64], end: Int, depth: Int, a: Int, b: Int) -> Bool {
  (a < b and not is_swapped(depths, end, depth, a, b))
    or (b < a and is_swapped(depths, end, depth, b, a))
}

// No closed run has both this position and the one before it.
spec fn is_edge(depths: [u64], end: Int, depth: Int, at: Int) -> Bool {
  opaque

  at >= end or (depths.get(at) else 0) <= least(depths, at + 1, end, depth)
}

// Records have only moved inside the closed runs.
spec fn is_under_way(order: [u64], depths: [u64], end: Int, depth: Int) -> Bool {
  opaque

  order.size == depths.size
    and 0 <= end <= order.size
    and (every j in 0..order.size {
      order[j] < order.size
        and every i in 0..j { comes_first(depths, end, depth, order[i], order[j]) }
    })
    and every edge in 0..=order.size {
      not is_edge(depths, end, depth, edge)
        or every i in 0..order.size { (i < edge) == (order[i] < edge) }
    }
}

// The items have moved with their positions, or else not at all.
spec fn have_followed(items: [[u8]], originals: [[u8]], order: [u64], with_items: Bool) -> Bool {
  if with_items { follows_order(items, originals, order) } else { items == originals }
}

spec fn mirrored(at: Int, start: Int, end: Int) -> Int {
  if start <= at < end { start + end - 1 - at } else { at }
}

// The list has had the part from `start` up to `end` reversed.
spec fn is_mirrored<T: Exact>(after: [T], before: [T], start: Int, end: Int) -> Bool {
  after.size == before.size
    and 0 <= start <= end <= before.size
    and every i in 0..after.size { identical(after[i], before[mirrored(i, start, end)]) }
}

// No run ends where the depths don't fall.
proof fn runs_go_on(order: [u64], depths: [u64], end: Int, later: Int) {
  require 0 <= end < later <= depths.size, is_under_way(order, depths, end, depths[end])
  require every at in end + 1..later { depths[at - 1] <= depths[at] }

  spec (depth, later_depth) = (Int(depths[end]), Int(depths[later - 1]))
  claim is_under_way(order, depths, later, later_depth)

  depths_rise(depths, end, later)
  prove every b in 0..end {
    least(depths, b + 1, later, later_depth) == least(depths, b + 1, end, depth)
  }
}

proof fn depths_rise(depths: [u64], start: Int, end: Int) {
  require 0 <= start < end <= depths.size
  require every at in start + 1..end { depths[at - 1] <= depths[at] }
  decreases end
  claim every j in start..end {
    every i in start..j { depths[i] <= depths[j] }
  }

  if end - 1 > start { depths_rise(depths, start, end - 1) }
}

// The records from `start` up to `end` are a run of this depth, and the one around it is at
// `outer`.
spec fn is_run(depths: [u64], start: Int, end: Int, depth: Int, outer: Int) -> Bool {
  0 <= start < end <= depths.size
    and depths[start] <= outer < depth
    and every at in start + 1..end { depths[at] >= depth }
}

proof fn run_is_closed(
  order: [u64],
  before: [u64],
  depths: [u64],
  start: Int,
  end: Int,
  depth: Int,
  outer: Int,
) {
  require is_run(depths, start, end, depth, outer), is_under_way(before, depths, end, depth)
  require if outer % 2 == depth % 2 {
    order == before
  } else {
    is_mirrored(order, before, start, end)
  }

  claim is_under_way(order, depths, end, outer)

  prove is_edge(depths, end, depth, start) and is_edge(depths, end, depth, end)

  prove every j in 0..order.size {
    every i in 0..j { comes_first(depths, end, outer, order[i], order[j]) }
  } by {
    if outer % 2 == depth % 2 {
      prove comes_first(depths, end, depth, order[i], order[j])
    } else if start <= i and j < end {
      prove comes_first(depths, end, depth, order[j], order[i])
    } else {
      prove comes_first(depths, end, depth, order[i], order[j])
    }
  }
}

// Neighbors' depths give the depth of any two records.
proof fn depth_is_between(depths: [u64], records: [[u8]], keys: [Key], size: Int, a: Int, b: Int) {
  require are_valid(keys, size), every record in records { record.size == size }
  require is_in_order(records, keys), are_depths(depths, records, keys), 0 <= a < b < depths.size
  decreases b
  claim depth_between(depths, a, b) == depth_of(records[a], records[b], keys)

  if a < b - 1 {
    depth_is_between(depths, records, keys, size, a, b - 1)
    depths_nest(records[a], records[b - 1], records[b], keys)
  }
}

proof fn closed_runs_are_sorted(order: [u64], depths: [u64], table: Table) {
  spec (items, turned_keys) = (table.items(), opposite(table.keys))

  require table.is_valid(), is_in_order(items, table.keys), depths.size == items.size
  require are_depths(depths, items, table.keys), is_under_way(order, depths, depths.size, 0)

  claim is_ranked(order, ranks_of(items, turned_keys))

  spec ranks = ranks_of(items, turned_keys)
  prove every i in 0..items.size { items[i].size == table.record_size }

  prove every b in 0..items.size {
    every a in 0..b {
      if is_swapped(depths, depths.size, 0, a, b) {
        precedes(ranks, b, a)
      } else {
        precedes(ranks, a, b)
      }
    }
  } by {
    depth_is_between(depths, items, table.keys, table.record_size, a, b)
    depth_decides(items[a], items[b], table.keys)
    ranks_compare(items[a], items[b], turned_keys)
  }
}
