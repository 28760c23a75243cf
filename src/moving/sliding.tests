import random
import ../model
import ../samples

test "items slide with a long run of their order, if the others fit" (
  seed: u32,
  other_count: u8,
  size: u8,
) {
  var rng = random.new(seed)
  (count, item_size) = (Int(other_count) + 1 + rng.below(100), 1 + size % 100)
  (source, start) = (rng.below(Int(other_count) + 1), rng.below(Int(other_count) + 1))
  others =
    samples.any_order(edit rng, other_count).map(k => if k < source { k } else { k + u64(count) })
  order = others[..start] + List.filled_by(count, k => u64(source + k)) + others[start..]
  original = rng.bytes(order.size * item_size)

  if not order.is_sorted() { expect plan(order, item_size, item_size - 1) is none }

  var items = copy original, saved = rng.bytes(Int(other_count) * item_size)
  slide = plan(order, item_size, saved.size) else panic("the others fit")
  slide.move_by_sliding(edit items, item_size, order, edit saved)
  expect items == model.plain_reorder(original, item_size, order)
}
