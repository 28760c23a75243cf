// Copies and swaps the fixed-size items in a buffer.

import ./item_laws { is_set, is_written, items_of_slice, items_written }
import ./rules { items_of }

const line_size = 64

// Calls `body` with the size, as a literal if it's a common one. A loop that's inlined there then
// copies each item with a few loads and stores, and no branch.
pub inline fn with_size(size: Size, body: fn(Size)) {
  match size {
    1 => body(1)
    2 => body(2)
    4 => body(4)
    8 => body(8)
    16 => body(16)
    24 => body(24)
    32 => body(32)
    64 => body(64)
    else => body(size)
  }
}

// Calls `step` with the offset and the size of each of some pieces that cover an item. The last may
// overlap the one before it. Each size is a literal, so a copy of a piece needs no call.
inline fn cover(size: Size, step: fn(Int, Size)) {
  if size >= 32 {
    step(0, 32)
    for at in 32..size - 32 by 32 { step(at, 32) }
    if size > 32 { step(size - 32, 32) }
  } else if size >= 16 {
    step(0, 16)
    if size > 16 { step(size - 16, 16) }
  } else if size >= 8 {
    step(0, 8)
    if size > 8 { step(size - 8, 8) }
  } else if size >= 4 {
    step(0, 4)
    if size > 4 { step(size - 4, 4) }
  } else {
    if size >= 2 { step(0, 2) }
    if size % 2 == 1 { step(size - 1, 1) }
  }
}

pub inline fn copy_item(from: [u8], source: Int, edit to: [u8], target: Int, size: Size) {
  proved require size >= 1,
    0 <= source < items_of(from, size).size,
    0 <= target < items_of(to, size).size
  claim is_set(items_of(to, size), items_of(old to, size), target, items_of(from, size)[source])

  copy_bytes(from, source * size, edit to, target * size, size)
}

pub inline fn copy_item_within(edit items: [u8], source: Int, target: Int, size: Size) {
  spec before = items_of(old items, size)

  proved require size >= 1, 0 <= source < before.size, 0 <= target < before.size
  claim is_set(items_of(items, size), before, target, before[source])

  copy_bytes_within(edit items, source * size, target * size, size)
}

// Copies `count` items that follow one another.
pub inline fn copy_run(
  from: [u8],
  source: Size,
  edit to: [u8],
  target: Size,
  count: Size,
  size: Size,
) {
  proved require size >= 1,
    source + count <= items_of(from, size).size,
    target + count <= items_of(to, size).size
  claim is_written(
    items_of(to, size),
    items_of(old to, size),
    target,
    items_of(from, size)[source..source + count],
  )

  run = from[source * size..(source + count) * size]
  to[target * size..][..run.size].copy_from(run)
  proof {
    items_of_slice(from, size, source, source + count)
    items_written(to, old to, size, target, count, run)
  }
}

pub inline fn copy_bytes(from: [u8], source: Int, edit to: [u8], target: Int, size: Size) {
  proved require 0 <= source, source + size <= from.size, 0 <= target, target + size <= to.size
  claim is_written(to, old to, target, from[source..source + size])

  item = from[source..][..size]
  edit place = to[target..][..size]
  cover(size, (at, n) => place[at..][..n].copy_from(item[at..][..n]))
}

pub inline fn copy_bytes_within(edit items: [u8], source: Int, target: Int, size: Size) {
  proved require 0 <= source, source + size <= items.size, 0 <= target, target + size <= items.size
  proved require size >= 1, source == target or source + size <= target or target + size <= source
  claim is_written(items, old items, target, (old items)[source..source + size])

  cover(size, (at, n) => items.copy_items(source + at, target + at, n))
}

// A fetch is only a hint, and may be for any place at all, so the sums for one are left to wrap.
pub inline fn prefetch_item(items: [u8], at: Int, size: Size) {
  for offset in 0..size - 1 by line_size { items.prefetch(at +% offset) }
  items.prefetch(at +% (size - 1))
}

// Swaps the items at `a` and `b`, and meanwhile fetches the one at `coming`.
pub inline fn swap_items(edit items: [u8], a: Int, b: Int, coming: Int, size: Size) {
  spec before = items_of(old items, size)

  proved require size >= 1, 0 <= a < before.size, 0 <= b < before.size, a != b
  claim items_of(items, size) == before.with_item_at(a, before[b]).with_item_at(b, before[a])

  swap_bytes(edit items, a * size, b * size, coming *% size, size)
}

inline fn swap_bytes(edit items: [u8], a: Int, b: Int, coming: Int, size: Size) {
  proved require a + size <= b or b + size <= a
  proved require 0 <= a, 0 <= b, a + size <= items.size, b + size <= items.size
  claim every i in 0..items.size {
    items[i]
      == (old items)[
        if a <= i < a + size { i - a + b } else if b <= i < b + size { i - b + a } else { i }
      ]
  }

  var done = 0
  while size - done >= 32 {
    items.prefetch(coming +% done)
    swap_next<32>(edit items, a, b, edit done)
  }

  items.prefetch(coming +% (size - 1))
  if size - done >= 16 { swap_next<16>(edit items, a, b, edit done) }
  if size - done >= 8 { swap_next<8>(edit items, a, b, edit done) }
  if size - done >= 4 { swap_next<4>(edit items, a, b, edit done) }
  while done < size { swap_next<1>(edit items, a, b, edit done) }
}

// Swaps the next n bytes of the items that start at `a` and `b`.
inline fn swap_next<n>(edit items: [u8], a: Int, b: Int, edit done: Int) {
  var held = [u8(0); n]
  held.copy_from(items[a + done..][..n])
  items.copy_items(b + done, a + done, n)
  items[b + done..][..n].copy_from(held)
  done += n
}
