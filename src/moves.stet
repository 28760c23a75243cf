// Moves fixed-size items into a given order. An order holds, for each new position, the position
// that its item comes from.
//
// Most of the time here goes to waiting for memory, so the loops fetch ahead, or keep to the cache.

import ./scratch { replace_word, set_word, word_at }

// How many items ahead a loop fetches, when it reads or writes at random.
const lookahead = 32

// A block of this many bytes stays in a core's own cache, along with its destinations.
const cached_bytes = 1 << 18

// A split makes at most 256 parts. With more, the places that it fills fall out of the cache.
const max_split_bits = 8

// The order names each position exactly once. Any other would lose an item.
pub spec fn is_order(order: [u64]) -> Bool {
  every i in 0..order.size {
    order[i] < order.size and every j in 0..i { order[j] != order[i] }
  }
}

// Each item has the bytes of the original that the order names for its position.
pub spec fn follows_order(items: [u8], originals: [u8], item_size: Int, order: [u64]) -> Bool {
  every i in 0..order.size {
    items[i * item_size..][..item_size] == originals[Int(order[i]) * item_size..][..item_size]
  }
}

spec fn has_bit(bits: [u8], index: Int) -> Bool { bits[index / 8] & (u8(1) << (index % 8)) != 0 }

pub fn check_order(order: [u64], edit scratch: [u8]) -> Bool {
  require scratch.size >= order.size
  claim result == is_order(order)

  edit seen = scratch[..order.size.ceil_div(8)]
  seen.fill(0)
  for at, source in order {
    invariant every i in 0..at {
      order[i] < order.size and every j in 0..i { order[j] != order[i] }
    }

    invariant every position in 0..order.size {
      has_bit(seen, position) == any i in 0..at { order[i] == position }
    }

    bit = u8(1) << (source % 8)
    if source >= order.size or seen[source / 8] & bit != 0 { return false }
    seen[source / 8] |= bit
  }

  true
}

pub fn move_items(edit items: [u8], item_size: Size, order: [u64], edit scratch: [u8]) {
  require items.size == order.size * item_size, scratch.size >= 8 * order.size

  // A copy is up to three times as fast as swaps for small items, and about as fast for large ones.
  if scratch.size >= items.size {
    move_by_copy(edit items, item_size, order, edit scratch[..items.size])
  } else {
    move_by_swaps(edit items, item_size, order, edit scratch, cached_bytes)
  }
}

fn move_by_copy(edit items: [u8], item_size: Size, order: [u64], edit moved: [u8]) {
  // With a literal size, an item's copy is one load and one store.
  match item_size {
    1 => gather(items, 1, order, edit moved)
    2 => gather(items, 2, order, edit moved)
    4 => gather(items, 4, order, edit moved)
    8 => gather(items, 8, order, edit moved)
    else => gather(items, item_size, order, edit moved)
  }

  items.copy_from(moved)
}

inline fn gather(items: [u8], item_size: Size, order: [u64], edit moved: [u8]) {
  for position, source in order {
    if order.get(position + lookahead) is some(coming) {
      items.prefetch(Int(coming) * item_size)
      items.prefetch(Int(coming) * item_size + item_size - 1)
    }

    moved.chunk(position, item_size).copy_from(items.chunk(Int(source), item_size))
  }
}

fn move_by_swaps(
  edit items: [u8],
  item_size: Size,
  order: [u64],
  edit destinations: [u8],
  block_limit: Size,
) {
  for position, source in order {
    if order.get(position + lookahead) is some(coming) { destinations.prefetch(8 * Int(coming)) }
    set_word(edit destinations, Int(source), u64(position))
  }

  move_block(edit items, item_size, edit destinations[..8 * order.size], 0, block_limit)
}

// A block is a run of items whose destinations are all inside it, and `first` is its position in
// the whole array. One that's over `block_limit` bytes is split into smaller blocks first, since
// swaps at random in a large array take twice as long.
fn move_block(
  edit items: [u8],
  item_size: Size,
  edit destinations: [u8],
  first: Size,
  block_limit: Size,
) {
  decreases destinations.size

  count = destinations.size / 8
  if count <= 1 { return }
  if items.size <= block_limit {
    return finish_block(edit items, item_size, edit destinations, first)
  }

  split_bits = min(u64(items.size / block_limit).bit_width(), max_split_bits)
  length_bits = max(u64(count - 1).bit_width() - split_bits, 0)
  split_block(edit items, item_size, edit destinations, first, length_bits)

  for start in 0..count by 1 << length_bits {
    end = min(start + (1 << length_bits), count)
    edit block = items[start * item_size..end * item_size]
    move_block(
      edit block,
      item_size,
      edit destinations[8 * start..8 * end],
      first + start,
      block_limit,
    )
  }
}

// Swaps each item into the part that has its destination. A part has 2^length_bits items, or fewer
// if it's the last.
fn split_block(
  edit items: [u8],
  item_size: Size,
  edit destinations: [u8],
  first: Size,
  length_bits: Int,
) {
  count = destinations.size / 8
  part_count = count.ceil_div(1 << length_bits)
  var filled = [0; 1 << max_split_bits]  // Where each part's own items end, so far.
  for part in 0..part_count { filled[part] = part << length_bits }

  for part in 0..part_count {
    for position in filled[part]..min((part + 1) << length_bits, count) {
      var destination = word_at(destinations, position)
      loop {
        target = (Int(destination) - first) >> length_bits
        if target == part { break }

        slot = filled[target]
        filled[target] += 1
        items.prefetch((slot + 2) * item_size)
        destinations.prefetch(8 * (slot + 8))

        swap_items(edit items, item_size, position, slot)
        destination = replace_word(edit destinations, slot, destination)
      }

      set_word(edit destinations, position, destination)
    }
  }
}

// Sends the item at each position to its destination, then the item that was there, and so on until
// the position has its own.
fn finish_block(edit items: [u8], item_size: Size, edit destinations: [u8], first: Size) {
  for at in 0..items.size by 64 { items.prefetch(at) }

  for position in 0..destinations.size / 8 {
    var destination = word_at(destinations, position)
    while destination != first + position {
      slot = Int(destination) - first
      swap_items(edit items, item_size, position, slot)
      destination = replace_word(edit destinations, slot, destination)
    }
  }
}

inline fn swap_items(edit items: [u8], item_size: Size, first: Int, second: Int) {
  (a, b) = (first * item_size, second * item_size)
  var done = 0
  while item_size - done >= 32 { swap_next<32>(edit items, a, b, edit done) }
  if item_size - done >= 16 { swap_next<16>(edit items, a, b, edit done) }
  if item_size - done >= 8 { swap_next<8>(edit items, a, b, edit done) }
  if item_size - done >= 4 { swap_next<4>(edit items, a, b, edit done) }
  while done < item_size { swap_next<1>(edit items, a, b, edit done) }
}

// Swaps the next n bytes of the items that start at `a` and `b`.
inline fn swap_next<n>(edit items: [u8], a: Int, b: Int, edit done: Int) {
  var held = [u8(0); n]
  held.copy_from(items[a + done..][..n])
  items.copy_items(b + done, a + done, n)
  items[b + done..][..n].copy_from(held)
  done += n
}
