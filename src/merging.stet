// Sorts records that are in order up to some point, by merging the rest in among those.

part proofs/merging

import ./comparing { compare }
import ./item_laws { is_written, items_of_slice }
import ./items { copy_item, copy_item_within, with_size }
import ./keys { Key, are_valid }
import ./rank_strings {
  all_in_order, are_in_order, is_ranked, is_sort_of, positions_from, precedes, ranks_of,
}
import ./rules { follows_order, items_of }
import ./scratch { set_word, word_at, words_of }
import ./tables { Table }

// How many bytes ahead the merge fetches the records that it reads, which its searches need early,
// and the places that it writes.
const source_lookahead = 1 << 15
const target_lookahead = 1 << 11

// The same for the order, in items.
const order_lookahead = 256

// With fewer old records than this for each new one, it's quicker to sort them all.
const min_gap = 4

// Returns whether there's scratch memory to merge the new records, and enough old ones to pay for
// a search among them for each.
pub fn is_worthwhile(
  old_count: Size,
  new_count: Size,
  record_size: Size,
  scratch_size: Size,
) -> Bool {
  claim if result { new_count * (record_size + 8) <= scratch_size }

  new_count <= old_count / min_gap and new_count <= scratch_size / (record_size + 8)
}

// The first `old_count` records are in order, and so are the rest, whose part of the order says
// where each was among them. This merges the two, and fills in the whole order.
pub fn merge(
  edit records: [u8],
  record_size: Size,
  keys: [Key],
  old_count: Size,
  edit order: [u64],
  edit scratch: [u8],
  originals: ProofOnly<[[u8]]>,
) {
  spec ranks = ranks_of(originals, keys)
  spec given = items_of(old records, record_size)

  proved require are_valid(keys, record_size), records.size == order.size * record_size
  proved require old_count <= order.size, given.size == order.size, originals.size == order.size
  proved require given[..old_count] == originals[..old_count],
    every i in 1..old_count { ranks[i - 1] <= ranks[i] }
  proved require is_sort_of(given[old_count..], order[old_count..], originals[old_count..], keys)
  proved require (order.size - old_count) * (record_size + 8) <= scratch.size
  claim is_sort_of(items_of(records, record_size), order, originals, keys)

  new_count = order.size - old_count
  spec sources = (old order)[old_count..].map(position => position +% u64(old_count))
  proof all_in_order(ranks, old_count)
  proof new_records_move_up(given, order, sources, originals, keys, old_count)
  proof items_of_slice(records, record_size, old_count, order.size)

  scratch.edit_split(8 * new_count, (edit positions, edit rest) => {
    for k in 0..new_count {
      invariant words_of(positions)[..k] == sources[..k]

      set_word(edit positions, k, u64(old_count) + order[old_count + k])
    }

    edit new_records = rest[..new_count * record_size]
    new_records.copy_from(records[old_count * record_size..])
    prove items_of(new_records, record_size) == given[old_count..]

    // Going backward, each old record moves past as many new ones as are left.
    var left = old_count
    for k in reverse 0..new_count {
      invariant 0 <= left <= old_count and items_of(records, record_size).size == order.size
      invariant items_of(records, record_size)[..left] == originals[..left]
      invariant follows_order(
        items_of(records, record_size)[left + k..],
        originals,
        order[left + k..],
      )
      invariant is_last(order[left + k..], ranks, left, sources[..k])

      spec merged = order[left + k + 1..]
      proof items_of_slice(records, record_size, 0, left)
      proof items_of_slice(new_records, record_size, k, new_count)
      old_records = Table { records: records[..left * record_size], record_size, keys }
      prove old_records.ranks() == ranks[..left]
      end = count_not_after(old_records, new_records[k * record_size..], left / (k + 1))
      prove every i in 0..left { (i >= end) == (ranks[Int(sources[k])] < ranks[i]) }

      shift(edit records, record_size, edit order, end, left, k + 1)
      copy_item(new_records, k, edit records, end + k, record_size)
      order[end + k] = word_at(positions, k)

      proof one_more_merged(merged, ranks, left, end, sources[..k + 1])
      left = end
    }

    for position in 0..left { order[position] = u64(position) }
  })
}

// Returns how many of the table's records don't go after `record`. The search starts from the end,
// and expects to pass about `gap` of them.
simd fn count_not_after(table: Table, record: [u8], gap: Size) -> Size {
  spec ranks = table.ranks()
  spec rank = Table { ..table, records: record }.ranks()[0]

  proved require table.is_valid(), items_of(record, table.record_size).size >= 1
  proved require every j in 0..ranks.size {
    every i in 0..j { ranks[i] <= ranks[j] }
  }

  claim result <= ranks.size and every i in 0..ranks.size { (i >= result) == (rank < ranks[i]) }

  var low = 0, high = table.count(), step = gap + 1
  while high - step >= 0 {
    invariant low == 0
      and 0 <= high <= ranks.size
      and step >= 1
      and every i in high..ranks.size { rank < ranks[i] }

    if not compare(table, high - step, record).goes_after {
      low = high - step + 1
      break
    }

    (high, step) = (high - step, 2 * step)
  }

  while low < high {
    invariant 0 <= low <= high <= ranks.size and every i in high..ranks.size { rank < ranks[i] }

    // An old record that ties stays before the new one, which keeps the sort stable.
    invariant every i in 0..low { ranks[i] <= rank }

    middle = (low + high) / 2
    if compare(table, middle, record).goes_after { high = middle } else { low = middle + 1 }
  }

  low
}

// Moves the records from `start` up to `end` toward the back, and notes where they came from.
simd fn shift(
  edit records: [u8],
  record_size: Size,
  edit order: [u64],
  start: Size,
  end: Size,
  distance: Size,
) {
  spec before = items_of(old records, record_size)

  proved require record_size >= 1,
    distance >= 1,
    start <= end,
    end + distance <= order.size,
    before.size == order.size
  claim is_written(items_of(records, record_size), before, start + distance, before[start..end])
  claim is_written(order, old order, start + distance, positions_from(start, end))

  with_size(record_size, size => {
    for source in reverse start..end {
      invariant is_written(items_of(records, size), before, source + distance, before[source..end])
      invariant is_written(order, old order, source + distance, positions_from(source, end))

      (from, to) = (source * size, (source + distance) * size)
      for ahead in 0..size by 64 {
        records.prefetch(from + ahead - source_lookahead)
        records.prefetch(to + ahead - target_lookahead)
      }

      order.prefetch(source + distance - order_lookahead)
      copy_item_within(edit records, source, source + distance, size)
      order[source + distance] = u64(source)
    }
  })
}
