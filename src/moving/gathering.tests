import random
import ../model

// Large items have no room in the scratch memory, or would take too many rounds.
test "any of the items move to the front, in any number of rounds" (
  seed: Int,
  size: u8,
  total: u8,
) {
  var rng = random.new(seed)
  (item_size, share) = (1 + Int(size) / (1 + rng.below(8)), rng.float())
  positions = List.filled_by(Int(total) + 1, at => u64(at))
  surely_chosen = rng.below(positions.size)
  is_chosen = positions.map(at => at == surely_chosen or rng.chance(share))
  chosen = positions.filter(at => is_chosen[Int(at)])
  order = chosen + positions.filter(at => not is_chosen[Int(at)])

  original = rng.bytes(order.size * item_size)
  var items = copy original, scratch = rng.bytes(8 * order.size + rng.below(item_size))
  gather(edit items, item_size, order, chosen.size, edit scratch)
  expect items == model.plain_reorder(original, item_size, order)
}

test "items that are in place stay there, and later ones pass the same others in each round" {
  order: List<u64> = [0, 1, 4, 5, 7, 2, 3, 6]
  item_size = each(8, 32, 64, 65)
  var items = List.filled_by(8 * item_size, at => u8(at / item_size)), scratch = [u8(0); 64]
  gather(edit items, item_size, order, 5, edit scratch)
  expect items == order.flat_map(source => List.filled(item_size, u8(source)))
}
