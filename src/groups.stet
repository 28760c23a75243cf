// Works on groups of records that tie, in a table that's in order.

import ./comparing { compare }
import ./rank_strings { are_in_order }
import ./tables { Table }

// The `count` records from position `start` on.
pub data Group { start: Size, count: Size }

// Returns the records that tie with the sample, by two binary searches.
pub simd fn find(table: Table, sample: [u8]) -> Group {
  spec ranks = table.ranks()
  spec rank = Table { ..table, records: sample }.ranks()[0]
  spec is_ordered = are_in_order(ranks, ranks.size)

  proved require table.is_valid(), sample.size == table.record_size
  claim result.start + result.count <= ranks.size
  claim if is_ordered {
    every i in 0..ranks.size {
      (i < result.start) == (ranks[i] < rank)
        and (i >= result.start + result.count) == (rank < ranks[i])
    }
  }

  // The search for the start also narrows the one for the end, which then finds most of its records
  // in the cache.
  var low = 0, high = table.count(), end = table.count()
  while low < high {
    middle = (low + high) / 2
    (differ, is_greater) = compare(table, middle, sample)
    if differ and not is_greater { low = middle + 1 } else { high = middle }
    if is_greater { end = middle }
  }

  start = low
  while low < end {
    middle = (low + end) / 2
    if compare(table, middle, sample).1 { end = middle } else { low = middle + 1 }
  }

  Group { start, count: end - start }
}
