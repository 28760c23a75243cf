// Chooses a sort's route. Records that are mostly in order are merged, a large array is split, and
// any others have their order found and are then moved.

import ./item_laws { item_count, items_of_slice, items_written }
import ./keys { Key, are_valid }
import ./merging
import ./moving/moves
import ./neighbors
import ./ordering
import ./rank_strings { is_sort_of, ranked_is_order }
import ./rules { items_of }
import ./splitting
import ./tables { Table, first_place }

// If most of the records are in order already, this sorts just the rest, and merges them in.
pub fn sort_or_merge(
  edit records: [u8],
  record_size: Size,
  keys: [Key],
  edit order: [u64],
  edit scratch: [u8],
) {
  spec given = items_of(old records, record_size)

  proved require are_valid(keys, record_size),
    records.size == order.size * record_size,
    scratch.size >= 8 * order.size
  claim is_sort_of(items_of(records, record_size), order, given, keys)

  proof item_count(records, record_size, order.size)
  old_count = neighbors.sorted_count(Table { records, record_size, keys })
  if not merging.is_worthwhile(old_count, order.size - old_count, record_size, scratch.size) {
    return sort_all(edit records, record_size, keys, edit order, edit scratch)
  }

  proof items_of_slice(records, record_size, old_count, order.size)
  edit new_records = records[old_count * record_size..]
  sort_all(edit new_records, record_size, keys, edit order[old_count..], edit scratch)

  spec sorted = new_records
  proof items_written(records, old records, record_size, old_count, order.size - old_count, sorted)
  merging.merge(
    edit records,
    record_size,
    keys,
    old_count,
    edit order,
    edit scratch,
    proof_only(given),
  )
}

// Sorts records with no regard to any order that they're in.
fn sort_all(
  edit records: [u8],
  record_size: Size,
  keys: [Key],
  edit order: [u64],
  edit scratch: [u8],
) {
  proved require are_valid(keys, record_size),
    records.size == order.size * record_size,
    scratch.size >= 8 * order.size
  claim is_sort_of(items_of(records, record_size), order, items_of(old records, record_size), keys)

  if order.is_empty() { return }

  if splitting.plan(order.size, record_size, keys, scratch.size) is some(plan) {
    return plan.sort(edit records, edit order, edit scratch)
  }

  table = Table { records, record_size, keys }
  ordering.find_order(table, first_place, edit order, edit scratch)

  // The order that's found names each position once, so moving by it can't lose a record.
  proof ranked_is_order(order, table.ranks())
  moves.move_items(edit records, record_size, order, edit scratch)
}
