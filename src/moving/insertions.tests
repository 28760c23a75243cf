import random
import ../model

// The last `new_count` items go in among the others.
fn merged_order(seed: u32, old_count: Size, new_count: Size) -> List<u64> {
  var rng = random.new(seed), order = List.filled_by(old_count, i => u64(i))
  for source in old_count..old_count + new_count {
    order.insert(rng.below(source + 1), u64(source))
  }

  order
}

test "items follow any order if there's room, and otherwise stay" (
  seed: u32,
  old_count: u8,
  new_count: u8,
  size: u8,
) {
  (order, item_size) = (merged_order(seed, old_count, new_count), 1 + size % 100)
  forward_count = List.filled_by(order.size, i => Int(order[i] > i)).sum()
  var rng = random.new(seed)
  original = rng.bytes(order.size * item_size)

  var items = copy original, saved = rng.bytes(forward_count * item_size)
  if forward_count > 0 {
    expect not try_to_insert(edit items, item_size, order, edit saved[1..])
    expect items == original
  }

  expect try_to_insert(edit items, item_size, order, edit saved)
  expect items == model.plain_reorder(original, item_size, order)
}

test "only an order that's mostly runs looks like insertions" {
  expect looks_like_insertions(merged_order(1, 980, 20))
  expect looks_like_insertions(merged_order(1, 4 * sample_count, 0))
  expect not looks_like_insertions(merged_order(1, 20, 980))
}

test "items follow an order of long runs, wherever those start and end" {
  (count, moved) = (each(1, 31, 32, 33, 64, 65, 100), each(0, 1, 31, 32, 33, 64))
  order = List.filled_by(count, i => u64((i + moved) % count))
  var items = List.filled_by(count, i => u8(i)), saved = List.filled(count, u8(0xa5))
  expect try_to_insert(edit items, 1, order, edit saved)
  expect items == order.map(source => u8(source))
}
