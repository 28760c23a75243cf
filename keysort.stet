// Sorts a C program's fixed-size records in place, by several typed keys.

import ./src/moves
import ./src/refusal { Refusal }

// A call needs this many bytes of scratch memory for each record or item, at any alignment.
export const scratch_per_record = 8

// Reorders a companion array in place, so that its item i is the one that was at order[i].
export fn reorder(edit items: [u8], item_size: Int, order: [u64], edit scratch: [u8])
    fails Refusal {
  claim if fails { items == old items }

  if item_size < 1 { fail :bad_record_size }
  check_sizes(items.size, item_size, order.size, scratch.size)
  if not moves.is_order(order, edit scratch) { fail :bad_order }

  if order.size > 1 { moves.move_items(edit items, item_size, order, edit scratch) }
}

fn check_sizes(buffer_size: Size, item_size: Int, count: Size, scratch_size: Size) fails Refusal {
  if count.checked_mul(item_size) != buffer_size { fail :count_mismatch }
  if scratch_size < count * scratch_per_record { fail :scratch_too_small }
}
