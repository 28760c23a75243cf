import random

// Scratch memory starts with anything in it.
fn dirty_scratch(size: Size) -> List<u8> { List.filled(size, u8(0xa5)) }

fn reordered(items: [u8], item_size: Int, order: [u64], scratch_size: Size) -> List<u8> {
  var moved = copy items, scratch = dirty_scratch(scratch_size)
  reorder(edit moved, item_size, order, edit scratch) catch refusal {
    expect moved == items
    fail refusal
  }

  moved
}

test "an item comes from the position that the order names" {
  expect reordered("aabbccdd", 2, [2, 0, 1, 3], 32) == "ccaabbdd".bytes
}

test "an empty array is reordered, whatever its items' size" {
  expect reordered("", each(1, Int.max_value()), [], 0) == []
}

test "an order that would lose an item is refused" {
  expect reordered("abc", 1, [2, 0, 0], 24) fails :bad_order
  expect reordered("abc", 1, [2, 0, each(3, u64.max_value())], 24) fails :bad_order
}

test "a companion of the wrong size is refused" {
  expect reordered("aabbcc", each(1, 2, 4, Int.max_value()), [1, 0], 16) fails :count_mismatch
  expect reordered("", each(0, -1), [], 16) fails :bad_record_size
  expect reordered("aabb", 2, [1, 0], 15) fails :scratch_too_small
}

test "items of any size follow any order" (seed: u32, count: u8, size: u8, is_roomy: Bool) {
  var rng = random.new(seed), order = List.filled_by(count, i => u64(i))
  rng.shuffle(edit order)
  item_size = Int(size) + 1
  items = rng.bytes(count * item_size)

  expected = order.flat_map(source => copy items.chunk(Int(source), item_size))
  scratch_size = count * if is_roomy { max(item_size, 8) } else { 8 }
  expect reordered(items, item_size, order, scratch_size) == expected
}
