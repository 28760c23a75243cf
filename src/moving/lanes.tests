import random
import ../model
import ../samples

fn expect_moved(edit rng: random.Rng, item_size: Size, order: [u64]) {
  original = rng.bytes(order.size * item_size)
  var items = copy original, homes = rng.bytes(8 * order.size)
  move_in_lanes(edit items, item_size, order, edit homes)
  expect items == model.plain_reorder(original, item_size, order)
}

test "items of any size follow any order" (seed: u32, count: u8, size: u8) {
  var rng = random.new(seed)
  order = samples.any_order(edit rng, 1 + 2 * Int(count))
  expect_moved(edit rng, 1 + size % 100, order)
}

test "items follow a rotation, with fewer of them than lanes or more" {
  (count, moved) = (each(1, max_lanes - 1, max_lanes, max_lanes + 1, 700), each(0, 1, 128, 699))
  var rng = random.new(1)
  expect_moved(edit rng, 3, List.filled_by(count, i => u64((i + moved) % count)))
}

test "items that are too large for many lanes follow their order" {
  var rng = random.new(1)
  expect_moved(edit rng, each(lane_bytes / 2, lane_bytes + 1), [2, 0, 1, 4, 3])
}
