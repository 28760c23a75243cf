// Inserts a few items among the others, as when new records are sorted in among old ones. The order
// is then mostly runs that shift toward the back, so this takes one pass over the array.

import masks
import ../bit_laws { top_bit }
import ../item_laws { item_count, items_of_slice, items_written }
import ../rules { follows_order, is_order, items_of }

const sample_count = 64

// How far ahead the pass fetches, in items of the order and in bytes of the array.
const order_lookahead = 512
const items_lookahead = 4096

// Guesses from a sample. A wrong guess only costs time.
pub fn looks_like_insertions(order: [u64]) -> Bool {
  if order.size < 4 * sample_count { return false }

  var shifted = 0
  for k in 0..sample_count {
    at = k * (order.size / sample_count) + k % 3
    shifted += Int(order[at] <= at and order[at + 1] == order[at] + 1)
  }

  4 * shifted >= 3 * sample_count
}

// Returns false, having moved nothing, if the items that go toward the front don't fit in `saved`.
pub simd fn try_to_insert(
  edit items: [u8],
  item_size: Size,
  order: [u64],
  edit saved: [u8],
) -> Bool {
  spec originals = items_of(old items, item_size)

  proved require item_size >= 1, is_order(order), items.size == order.size * item_size
  claim if result {
    follows_order(items_of(items, item_size), originals, order)
  } else {
    items == old items
  }

  proof item_count(items, item_size, order.size)
  spec all = leaving(items, item_size, order, order.size)

  var saved_size: Size = 0, runs = Runs.new(order)
  while runs.next(order) is some((position, source, count)) {
    invariant saved_size <= all.size
      and leaving(items, item_size, order, runs.end) == all[saved_size..]
    invariant if saved_size <= saved.size { saved[..saved_size] == all[..saved_size] }

    proof run_leaves(items, item_size, order, position, count)
    if source <= position { continue }

    run = items[source * item_size..][..count * item_size]
    if run.size <= saved.size - saved_size { saved[saved_size..][..run.size].copy_from(run) }
    saved_size += run.size
  }

  if saved_size > saved.size { return false }

  // The rest come from nearer the front, so going backward, none has been written over yet.
  var restored: Size = 0
  runs = Runs.new(order)
  while runs.next(order) is some((position, source, count)) {
    invariant restored <= all.size
      and leaving(old items, item_size, order, runs.end) == all[restored..]
    invariant items[..runs.end * item_size] == (old items)[..runs.end * item_size]
    invariant every i in runs.end..order.size {
      items_of(items, item_size)[i] == originals[Int(order[i])]
    }

    spec before = items
    proof run_leaves(old items, item_size, order, position, count)
    (from, to, size) = (source * item_size, position * item_size, count * item_size)
    if source > position {
      items[to..][..size].copy_from(saved[restored..][..size])
      restored += size
    } else if source < position {
      for ahead in 0..min(size, items_lookahead) by 64 {
        items.prefetch(from + ahead - items_lookahead)
        items.prefetch(to + ahead - items_lookahead)
      }

      items.copy_items(from, to, size)
    }

    proof items_of_slice(old items, item_size, source, source + count)
    proof items_written(items, before, item_size, position, count, (old items)[from..from + size])
  }

  true
}

spec fn starts_run(order: [u64], at: Int) -> Bool {
  at <= 0 or at >= order.size or order[at] != order[at - 1] + 1
}

spec fn is_run(order: [u64], position: Int, count: Int) -> Bool {
  0 <= position
    and 1 <= count
    and position + count <= order.size
    and starts_run(order, position)
    and every i in position + 1..position + count { not starts_run(order, i) }
}

spec fn run_start(order: [u64], at: Int) -> Int {
  decreases at
  claim if at >= 0 { 0 <= result <= at and starts_run(order, result) }
  claim every i in result + 1..at + 1 { not starts_run(order, i) }

  if starts_run(order, at) { at } else { run_start(order, at - 1) }
}

// The bytes of the runs before `end` that go toward the front, starting with the last run.
spec fn leaving(items: [u8], item_size: Int, order: [u64], end: Int) -> [u8] {
  opaque

  decreases end
  claim result.size <= max(end, 0) * max(item_size, 0)

  if end <= 0 or end > order.size { return [] }

  position = run_start(order, end - 1)
  source = Int(order[position])
  run = items.slice(source * item_size, (source + end - position) * item_size) else []
  (if source > position { run } else { [] }) + leaving(items, item_size, order, position)
}

proof fn run_leaves(items: [u8], item_size: Int, order: [u64], position: Int, count: Int) {
  require item_size >= 1, is_order(order), items.size == order.size * item_size
  require is_run(order, position, count)

  spec source = Int(order[position])
  claim every i in position..position + count { order[i] == source + i - position }
  claim source + count <= order.size
  claim 0 <= source * item_size <= (source + count) * item_size <= items.size
  claim leaving(items, item_size, order, position + count)
    == (if source > position {
      items[source * item_size..(source + count) * item_size]
    } else {
      []
    }) + leaving(items, item_size, order, position)
}

// Goes through the runs of sources that follow one another, starting with the last. Those from
// `end` on are done, and `starts` has a bit for each other one that starts from `first` on.
type Runs { end: Size, first: Size, starts: u32 }

spec fn Runs.is_in(self, order: [u64]) -> Bool {
  @end <= order.size
    and @first % 32 == 0
    and min(@first, order.size) <= @end
    and (every i in @first + 32..@end { not starts_run(order, i) })
    and every k in 0..32 {
      has_bit(@starts, k) == (@first + k < @end and starts_run(order, @first + k))
    }
}

inline fn Runs.new(order: [u64]) -> Runs {
  claim result.end == order.size and result.is_in(order)

  Runs { end: order.size, first: order.size.round_up(32), starts: 0 }
}

// Returns the next run's first position, its first source and its length.
inline fn Runs.next(edit self, order: [u64]) -> (Size, Size, Size)? {
  proved require is_order(order), @is_in(order)
  claim @is_in(order)
  claim if result is some((position, source, count)) {
    is_run(order, position, count)
      and source == order[position]
      and @end == position
      and old @end == position + count
  } else {
    @end == 0 and old @end == 0
  }

  if @end == 0 { return none }

  while @starts == 0 {
    invariant @is_in(order) and @end == old @end

    @first -= 32
    for ahead in 0..32 by 8 { order.prefetch(@first + ahead - order_lookahead) }
    @starts = run_starts(order, @first)
  }

  k = @starts.bit_width() - 1
  proof top_bit(@starts)

  (position, end) = (@first + k, @end)
  (@starts, @end) = (@starts ^ (u32(1) << k), position)
  (position, Size(order[position]), end - position)
}

// Returns a bit for each of the 32 positions from `first` on, which is set if a run starts there.
inline fn run_starts(order: [u64], first: Size) -> u32 {
  proved require is_order(order)
  claim every k in 0..32 {
    has_bit(result, k) == (first + k < order.size and starts_run(order, first + k))
  }

  if first >= 1 and first + 32 <= order.size {
    return masks.bitmask_x32(k => order[first + k] -% order[first + k - 1] != 1)
  }

  var starts: u32 = 0
  for at in first..min(first + 32, order.size) {
    starts |= u32(at == 0 or order[at] != order[at - 1] + 1) << (at - first)
  }

  starts
}
