import random
import ../model
import ../samples

test "items follow an order with a long run if the others fit, and otherwise stay" (
  seed: u32,
  other_count: u8,
  size: u8,
) {
  var rng = random.new(seed)
  (count, item_size) = (Int(other_count) + 1 + rng.below(100), 1 + size % 100)
  (source, start) = (rng.below(Int(other_count) + 1), rng.below(Int(other_count) + 1))
  others =
    samples.any_order(edit rng, other_count).map(k => if k < source { k } else { k + u64(count) })
  order = others[..start] + List.filled_by(count, k => u64(source + k)) + others[start..]
  original = rng.bytes(order.size * item_size)

  var items = copy original, saved = rng.bytes(Int(other_count) * item_size)
  if not order.is_sorted() {
    expect not try_to_slide(edit items, item_size, order, edit saved[..item_size - 1])
    expect items == original
  }

  expect try_to_slide(edit items, item_size, order, edit saved)
  expect items == model.plain_reorder(original, item_size, order)
}
