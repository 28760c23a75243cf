import random
import ../model
import ../samples

fn expect_follows(order: [u64], item_size: Size, block_bits: Int, page_bits: Int, extra: Size) {
  var rng = random.new(order.size)
  original = rng.bytes(order.size * item_size)
  chosen = Plan { count: order.size, item_size, block_bits, page_bits }

  var items = copy original, scratch = List.filled(chosen.scratch_needed() + extra, u8(0xa5))
  chosen.move_by_blocks(edit items, order, edit scratch)
  expect items == model.plain_reorder(original, item_size, order)
}

test "items follow the order, whatever the sizes of blocks and pages" (
  seed: u32,
  count: u8,
  size: u8,
  bits: u8,
  is_roomy: Bool,
) {
  var rng = random.new(seed)
  order = samples.any_order(edit rng, count)
  (item_size, block_bits) = (1 + size % 100, Int(bits % 8))
  extra = if is_roomy { 100_000 } else { 0 }
  expect_follows(order, item_size, block_bits, bits / 8 % (block_bits + 1), extra)
}

test "items follow the order when the last block or page is just full, or isn't" {
  var rng = random.new(1)
  order = samples.any_order(edit rng, each(256, 257, 1023, 1024, 1025))
  expect_follows(order, each(3, 4, 8, 16, 24, 32, 64), 6, 2, 0)
}

test "items follow the order in the largest blocks with short names, and in larger ones" {
  var rng = random.new(1)
  order = samples.any_order(edit rng, (1 << short_name_bits) + 500)
  expect_follows(order, 2, each(short_name_bits, short_name_bits + 1), 8, each(0, 1 << 20))
}

test "there's always a free page, however the blocks take turns" {
  stride = each(1, 63, 64, 65, 1020)  // The count is prime, so each of these makes an order.
  expect_follows(List.filled_by(1021, i => u64(i * stride % 1021)), 5, 6, each(0, 3, 6), 0)
}

test "a plan fits in the scratch memory that it's made for" (count: u32, size: u8) {
  if plan(count, Int(size) + 1, 8 * Int(count)) is some(found) {
    expect found.scratch_needed() <= 8 * Int(count)
  }
}
