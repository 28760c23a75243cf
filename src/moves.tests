import random

fn expect_swaps_follow_order(seed: u32, count: Size, item_size: Size, block_limit: Size) {
  var rng = random.new(seed), order = List.filled_by(count, i => u64(i))
  rng.shuffle(edit order)
  original = rng.bytes(count * item_size)

  var items = copy original, scratch = rng.bytes(8 * count + 3)
  move_by_swaps(edit items, item_size, order, edit scratch, block_limit)
  expect items == order.flat_map(source => copy original.chunk(Int(source), item_size))
}

test "swaps follow the order, whatever a block's limit" (
  seed: u32,
  count: u8,
  size: u8,
  limit: u8,
) {
  expect_swaps_follow_order(seed, count, 1 + size % 100, 1 + Int(limit))
}

test "swaps follow the order when a block is split more than once" {
  expect_swaps_follow_order(1, each(256, 257, 1023, 1024, 1025), 3, each(1, 4))
}

test "an order has each position once" {
  order = [u64(each(0..4)), u64(each(0..4)), u64(each(0..4))]
  var scratch = [u8(0xff); 3]
  expect check_order(order, edit scratch) == (order.sorted() == [0, 1, 2])
}
