// Moves items when most of them stay together, as a group that ties does in a turn. That run slides
// to its place in one copy, while the others wait in the scratch memory.

import ../item_laws { items_of_slice, items_written }
import ../items { copy_item, copy_run }
import ../rules { follows_order, is_order, items_of }
import ../searches { after_last_where, next_where }

// The `count` items from position `source` on stay together, and go to position `start`.
pub data Slide { source: Size, start: Size, count: Size }

// The order has this run, and the other items fit in the scratch memory.
pub spec fn Slide.suits(self, order: [u64], size: Int, scratch_size: Int) -> Bool {
  @count >= 1
    and max(@source, @start) + @count <= order.size
    and (every at in @start..@start + @count { order[at] == @source + at - @start })
    and (order.size - @count) * size <= scratch_size
}

// Returns whether this many items can wait in the scratch memory while the rest slide.
pub inline fn has_room(other_count: Size, size: Size, scratch_size: Size) -> Bool {
  proved require other_count * size <= 1 << 56

  other_count * size <= scratch_size
}

// Returns the slide of the run that has the middle item, unless there's no room for the others.
pub simd fn plan(order: [u64], size: Size, scratch_size: Size) -> Slide? {
  proved require order.size >= 1, is_order(order), order.size * size <= 1 << 56
  claim if result is some(slide) { slide.suits(order, size, scratch_size) }

  (start, end) = middle_run(order)
  if not has_room(order.size - (end - start), size, scratch_size) { return none }

  Slide { source: Size(order[start]), start, count: end - start }
}

pub simd fn Slide.move_by_sliding(
  self,
  edit items: [u8],
  size: Size,
  order: [u64],
  edit saved: [u8],
) {
  spec originals = items_of(old items, size)

  proved require size >= 1, order.size == originals.size, is_order(order)
  proved require @suits(order, size, saved.size)
  claim follows_order(items_of(items, size), originals, order)

  (source, start, count) = (@source, @start, @count)
  other_count = order.size - count
  copy_run(items, 0, edit saved, 0, source, size)
  copy_run(items, source + count, edit saved, source, other_count - source, size)

  proof items_of_slice(items, size, source, source + count)
  spec run = items[source * size..(source + count) * size]
  if source != start { items.copy_items(source * size, start * size, count * size) }
  proof items_written(items, old items, size, start, count, run)

  for k in 0..other_count {
    // The run is in its place, and so are the first k of the others.
    invariant items_of(items, size).size == order.size and every i in 0..order.size {
      (i >= start + count and i - count >= k)
        or (k <= i < start)
        or items_of(items, size)[i] == originals[Int(order[i])]
    }

    position = if k < start { k } else { k + count }
    from = Int(order[position])
    prove not (source <= from < source + count) or order[start + from - source] == from
    copy_item(saved, if from < source { from } else { from - count }, edit items, position, size)
  }
}

// Returns the start and the end of the positions around the middle whose sources follow one
// another.
inline fn middle_run(order: [u64]) -> (Size, Size) {
  proved require order.size >= 1, is_order(order)
  claim result.0 < result.1 <= order.size
  claim every at in result.0..result.1 { order[at] == order[result.0] + at - result.0 }

  middle = order.size / 2
  source = order[middle]
  start = after_last_where(middle, at => not are_in_step(order[at], at, source, middle))
  prove every at in start..middle { are_in_step(order[at], at, source, middle) }
  end = next_where(middle, order.size, at => not are_in_step(order[at], at, source, middle))
  prove every at in middle..end { are_in_step(order[at], at, source, middle) }
  (start, end)
}

// Returns whether two items move the same distance. The sums can't wrap, and a guard would rule out
// vectors.
inline fn are_in_step(source: u64, position: Size, other_source: u64, other: Size) -> Bool {
  claim if source <= 1 << 56 and other_source <= 1 << 56 {
    result == (source - position == other_source - other)
  }

  source +% u64(other) == other_source +% u64(position)
}
