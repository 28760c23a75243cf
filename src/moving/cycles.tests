import random
import ../model
import ../samples

test "items of any size follow any order" (seed: u32, count: u8, size: u8) {
  var rng = random.new(seed)
  order = samples.any_order(edit rng, count)
  item_size = 1 + size % 100
  original = rng.bytes(Int(count) * item_size)

  var items = copy original, sources = order.flat_map(source => source.le_bytes().list())
  move_by_cycles(edit items, item_size, edit sources)
  expect items == model.plain_reorder(original, item_size, order)
}
