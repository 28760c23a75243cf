// Terms and lemmas for the proof that the merge is a stable sort.

part of merging

// The old records before `left`, and the new ones from `waiting`, all belong before those merged.
spec fn is_last(merged: [u64], ranks: [[u8]], left: Int, waiting: [u64]) -> Bool {
  is_ranked(merged, ranks) and every position in merged {
    (every i in 0..left { precedes(ranks, i, position) })
      and every source in waiting { precedes(ranks, source, position) }
  }
}

// The new records were sorted alone, so their positions have to be counted from the first old one.
proof fn new_records_move_up(
  given: [[u8]],
  order: [u64],
  sources: [u64],
  originals: [[u8]],
  keys: [Key],
  old_count: Int,
) {
  require 0 <= old_count <= order.size <= 1 << 56,
    given.size == order.size,
    originals.size == order.size
  require is_sort_of(given[old_count..], order[old_count..], originals[old_count..], keys)
  require sources.size == order.size - old_count
  require every k in 0..sources.size { sources[k] == order[old_count + k] +% u64(old_count) }
  claim every k in 0..sources.size { sources[k] == order[old_count + k] + old_count }
  claim follows_order(given[old_count..], originals, sources)
    and is_ranked(sources, ranks_of(originals, keys))
}

proof fn one_more_merged(merged: [u64], ranks: [[u8]], left: Int, end: Int, waiting: [u64]) {
  require 0 <= end <= left <= 1 << 56,
    are_in_order(ranks, left),
    waiting.size >= 1,
    is_ranked(waiting, ranks)
  require is_last(merged, ranks, left, waiting), every source in waiting { source >= left }

  spec newest = waiting[waiting.size - 1]

  require every i in 0..left { (i >= end) == (ranks[Int(newest)] < ranks[i]) }

  claim is_last(
    [newest] + positions_from(end, left) + merged,
    ranks,
    end,
    waiting[..waiting.size - 1],
  )
}
