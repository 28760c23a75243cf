// Sorts a C program's fixed-size records in place, by several typed keys, turns them round, and
// works on the groups of them that tie.

must be proved
must only panic explicitly

import ./src/grouping { Choice, Group }
import ./src/keys { Key, are_valid, check_keys, has_valid_size, is_first_bad, is_inside }
import ./src/moving/gathering
import ./src/moving/moves
import ./src/order_laws { order_loses_nothing }
import ./src/outcomes { one_of_each_is_kept, sort_keeps_rules, starts_split_groups }
import ./src/refusal { Refusal }
import ./src/rules {
  ends_and_middle, follows_order, group_starts, has_no_nans, has_one_of_each, is_first_of_group,
  is_first_out_of_order, is_group_of, is_in_order, is_last_of_group, is_order, is_rising, is_sorted,
  items_of, nans_are_last, opposite, splits_at_differences,
}
import ./src/sorting
import ./src/tables { Table }
import ./src/turn_laws { turned_records_show, turning_back_restores }
import ./src/turning

// A call needs this many bytes of scratch memory for each record or item, at any alignment.
export const scratch_per_record = 8

// Sorts the records in place. The first key decides, and each later one breaks ties. Records that
// tie on every key keep their order.
//
// `order` needs an item for each record. The call sets order[i] to the position that record i came
// from, which `reorder` takes for each companion array.
export fn sort(
  edit records: [u8],
  record_size: Int,
  keys: [Key],
  edit order: [u64],
  edit scratch: [u8],
) fails Refusal {
  spec originals = items_of(old records, record_size)

  claim succeeds
    == (are_valid(keys, record_size) and sizes_agree(records, record_size, order, scratch))
  claim if fails { records == old records and order == old order }
  claim if succeeds { is_order(order) }
  claim if succeeds {
    follows_order(items_of(records, record_size), originals, order)
  }

  claim if succeeds { is_sorted(items_of(records, record_size), order, keys) }

  // No record is lost, repeated or changed, and no NaN goes before a number.
  claim if succeeds { is_permutation(items_of(records, record_size), originals) }
  claim if succeeds { nans_are_last(items_of(records, record_size), keys) }

  // The calls for groups accept the sorted records, by these keys or just the first few.
  claim if succeeds {
    every count in 0..=keys.size { is_in_order(items_of(records, record_size), keys[..count]) }
  }

  // A refusal gives a true reason, and a key that it names is the first bad one.
  claim if fails reason {
    match reason {
      :count_mismatch | :scratch_too_small =>
        is_size_fault(reason, records, record_size, order, scratch)
      else => is_key_fault(reason, record_size, keys)
    }
  }

  // Every call finishes, and none stops the job.
  claim terminates
  claim never panics
  claim never allocates

  check_keys(keys, record_size)
  check_sizes(records.size, record_size, order.size, scratch.size)
  if order.is_empty() { return }

  sorting.sort_or_merge(edit records, record_size, keys, edit order, edit scratch)
  proof sort_keeps_rules(items_of(records, record_size), order, old records, record_size, keys)
}

// Reorders a companion array in place, so that its item i is the one that was at order[i].
export fn reorder(edit items: [u8], item_size: Int, order: [u64], edit scratch: [u8])
    fails Refusal {
  claim succeeds == (sizes_agree(items, item_size, order, scratch) and is_order(order))
  claim if fails { items == old items }
  claim if succeeds {
    follows_order(items_of(items, item_size), items_of(old items, item_size), order)
  }

  // No item is lost, repeated or changed.
  claim if succeeds {
    is_permutation(items_of(items, item_size), items_of(old items, item_size))
  }

  // A refusal gives a true reason.
  claim if fails reason {
    match reason {
      :bad_record_size => item_size < 1
      :bad_order => not is_order(order)
      else => is_size_fault(reason, items, item_size, order, scratch)
    }
  }

  // Every call finishes, and none stops the job.
  claim terminates
  claim never panics
  claim never allocates

  if item_size < 1 { fail :bad_record_size }
  check_sizes(items.size, item_size, order.size, scratch.size)
  if not moves.check_order(order, edit scratch) { fail :bad_order }
  if order.is_empty() { return }

  moves.move_items(edit items, item_size, order, edit scratch)
  proof order_loses_nothing(items_of(items, item_size), items_of(old items, item_size), order)
}

// Returns how many groups there are, and writes the position at which each starts, in order. A
// group is all the records that tie on these keys. The rest of `starts` is left alone.
//
// The records have to be in order by these keys, as they are by the first few keys of a sort.
export fn list_groups(records: [u8], record_size: Int, keys: [Key], edit starts: [u64]) -> Size
    fails Refusal {
  spec items = items_of(records, record_size)
  spec expected = group_starts(items, keys)

  claim succeeds
    == (is_table(records, record_size, keys)
      and is_in_order(items, keys)
      and expected.size <= starts.size)
  claim if fails { starts == old starts }
  claim if succeeds {
    result == expected.size and every g in 0..result { starts[g] == expected[g] }
  }

  claim if succeeds { starts[result..] == (old starts)[result..] }

  // No group is split in two, and no two are joined.
  claim if succeeds { splits_at_differences(starts[..result], items, keys) }

  // A refusal gives a true reason, and a short array is only blamed if the records are in order.
  claim if fails reason {
    match reason {
      :out_of_order(at) => is_first_out_of_order(items, at, keys)
      :too_many_groups(count) =>
        is_in_order(items, keys) and count == expected.size and count > starts.size
      else => is_table_fault(reason, records, record_size, keys)
    }
  }

  // Every call finishes, and none stops the job.
  claim terminates
  claim never panics
  claim never allocates

  check_table(records, record_size, keys)
  if records.is_empty() { return 0 }

  table = Table { records, record_size, keys }
  count = grouping.list(table, edit starts)
  proof starts_split_groups(starts[..count], table)
  count
}

// Moves the first or the last record of each group to the front, and returns how many that is. The
// others follow, and both parts stay in the order that they had. The records have to be in order by
// these keys.
//
// `order` and `scratch` are as for `sort`. The call sets order[i] to the position that record i had
// just before it, so reorder each companion for the sort first.
export fn keep_one(
  edit records: [u8],
  record_size: Int,
  keys: [Key],
  choice: Choice,
  edit order: [u64],
  edit scratch: [u8],
) -> Size fails Refusal {
  spec originals = items_of(old records, record_size)

  claim succeeds
    == (are_valid(keys, record_size)
      and sizes_agree(records, record_size, order, scratch)
      and is_in_order(originals, keys))
  claim if fails { records == old records and order == old order }
  claim if succeeds { is_order(order) and result <= order.size }
  claim if succeeds {
    follows_order(items_of(records, record_size), originals, order)
  }

  claim if succeeds { is_rising(order[..result]) and is_rising(order[result..]) }
  claim if succeeds {
    every at, source in order {
      (at < result) == match choice {
        :first => is_first_of_group(originals, source, keys)
        :last => is_last_of_group(originals, source, keys)
      }
    }
  }

  // No record is lost, repeated or changed, and no group is left out or kept twice.
  claim if succeeds { is_permutation(items_of(records, record_size), originals) }
  claim if succeeds {
    has_one_of_each(items_of(records, record_size), result, keys)
  }

  // A refusal gives a true reason.
  claim if fails reason {
    is_rearranging_fault(reason, old records, record_size, keys, order, scratch)
  }

  // Every call finishes, and none stops the job.
  claim terminates
  claim never panics
  claim never allocates

  check_table(records, record_size, keys)
  check_sizes(records.size, record_size, order.size, scratch.size)
  if order.is_empty() { return 0 }

  count = grouping.choose(Table { records, record_size, keys }, choice, edit order, edit scratch)
  gathering.gather(edit records, record_size, order, count, edit scratch)
  proof {
    spec moved = items_of(records, record_size)
    order_loses_nothing(moved, originals, order)
    one_of_each_is_kept(moved, order, count, Table { records: old records, record_size, keys })
  }

  count
}

// Finds the records that tie with the sample, which has the size of one record, and may be one of
// them. Only its key fields matter. If none ties, the count is 0, and the start is where the sample
// would go.
//
// The records have to be in order by these keys. That's only checked of the first, the middle and
// the last. If just others are out of order, the group may be the wrong one, but it's still inside
// the buffer.
export fn find_group(records: [u8], record_size: Int, keys: [Key], sample: [u8]) -> Group
    fails Refusal {
  spec items = items_of(records, record_size)

  claim succeeds
    == (is_table(records, record_size, keys)
      and sample.size == record_size
      and is_in_order(ends_and_middle(items), keys))
  claim if succeeds { result.start + result.count <= items.size }

  // Records that are in order are never refused, and get the right answer.
  claim if is_table(records, record_size, keys)
      and sample.size == record_size
      and is_in_order(items, keys) {
    succeeds and is_group_of(sample, result.start, result.count, items, keys)
  }

  // After a turn, a find by the old keys never misses a record, unless some have NaNs.
  claim if succeeds and is_in_order(items, opposite(keys)) and has_no_nans(items, keys) {
    is_group_of(sample, result.start, result.count, items, keys)
  }

  // A refusal gives a true reason, and the order is only blamed if the keys and sizes are good.
  claim if fails reason {
    match reason {
      :bad_sample_size => sample.size != record_size
      :out_of_order(at) => is_table(records, record_size, keys)
        and sample.size == record_size
        and is_first_out_of_order(items, at, keys)
      else => is_table_fault(reason, records, record_size, keys)
    }
  }

  // Every call finishes, and none stops the job.
  claim terminates
  claim never panics
  claim never allocates

  check_table(records, record_size, keys)
  if sample.size != record_size { fail :bad_sample_size }

  table = Table { records, record_size, keys }
  grouping.check_ends_and_middle(table)
  proof turned_records_show(table)
  grouping.find(table, sample)
}

// Turns records round, so that they run in the opposite direction on every key. They have to be in
// order by these keys, and end up just as a sort by the opposite keys would leave them. So records
// that tie keep their order, and NaNs stay last.
//
// `order` and `scratch` are as for `sort`. The call sets order[i] to the position that record i had
// just before it, so reorder each companion for the sort first.
export fn turn_round(
  edit records: [u8],
  record_size: Int,
  keys: [Key],
  edit order: [u64],
  edit scratch: [u8],
) fails Refusal {
  spec originals = items_of(old records, record_size)

  claim succeeds
    == (are_valid(keys, record_size)
      and sizes_agree(records, record_size, order, scratch)
      and is_in_order(originals, keys))
  claim if fails { records == old records and order == old order }
  claim if succeeds { is_order(order) }
  claim if succeeds {
    follows_order(items_of(records, record_size), originals, order)
  }

  claim if succeeds {
    is_sorted(items_of(records, record_size), order, opposite(keys))
  }

  // No record is lost, repeated or changed, and no NaN goes before a number.
  claim if succeeds { is_permutation(items_of(records, record_size), originals) }
  claim if succeeds {
    nans_are_last(items_of(records, record_size), opposite(keys))
  }

  // The other calls accept the turned records, by the opposite keys or just the first few.
  claim if succeeds {
    every count in 0..=keys.size {
      is_in_order(items_of(records, record_size), opposite(keys)[..count])
    }
  }

  // A refusal gives a true reason.
  claim if fails reason {
    is_rearranging_fault(reason, old records, record_size, keys, order, scratch)
  }

  // Every call finishes, and none stops the job.
  claim terminates
  claim never panics
  claim never allocates

  check_table(records, record_size, keys)
  check_sizes(records.size, record_size, order.size, scratch.size)
  if order.is_empty() { return }

  turning.turn(edit records, record_size, keys, edit order, edit scratch)
  proof sort_keeps_rules(
    items_of(records, record_size),
    order,
    old records,
    record_size,
    opposite(keys),
  )
}

// This is only here to prove a rule about two calls, and isn't in the built library. It fails if
// the first turn is refused, and returns whether the second was accepted.
pub fn turn_and_turn_back(
  edit records: [u8],
  record_size: Int,
  keys: [Key],
  opposite_keys: [Key],
  edit order: [u64],
  edit back_order: [u64],
  edit scratch: [u8],
) -> Bool {
  proved require opposite_keys == opposite(keys), back_order.size == order.size

  // Records that can be turned can always be turned back.
  claim succeeds
    == (are_valid(keys, record_size)
      and sizes_agree(records, record_size, order, scratch)
      and is_in_order(items_of(old records, record_size), keys))
  claim if succeeds { result }

  // Each record is then where it was, even among those that tie, and so is a companion's item.
  claim if succeeds { records == old records }
  claim if succeeds {
    every at, source in back_order { source < order.size and order[Int(source)] == at }
  }

  turn_round(edit records, record_size, keys, edit order, edit scratch)
  spec turned = records
  prove opposite(keys)[..keys.size] == opposite_keys and opposite(opposite_keys) == keys
  turn_round(edit records, record_size, opposite_keys, edit back_order, edit scratch) catch _ {
    return false
  }

  proof turning_back_restores(old records, turned, records, record_size, keys, order, back_order)
  true
}

spec fn is_table(records: [u8], record_size: Int, keys: [Key]) -> Bool {
  are_valid(keys, record_size) and records.size % record_size == 0
}

spec fn sizes_agree(items: [u8], item_size: Int, order: [u64], scratch: [u8]) -> Bool {
  item_size >= 1 and items.size == order.size * item_size and scratch.size >= 8 * order.size
}

// Each of the next four says that the reason for a refusal is one of those that it lists, and is
// true.

// A key that the reason names has to be the first bad one.
spec fn is_key_fault(reason: Refusal, record_size: Int, keys: [Key]) -> Bool {
  match reason {
    :bad_record_size => record_size < 1
    :key_outside_record(at) =>
      is_first_bad(keys, at, record_size) and not is_inside(keys[at], record_size)
    :bad_key_size(at) => is_first_bad(keys, at, record_size) and not has_valid_size(keys[at])
    else => false
  }
}

spec fn is_size_fault(
  reason: Refusal,
  items: [u8],
  item_size: Int,
  order: [u64],
  scratch: [u8],
) -> Bool {
  match reason {
    :count_mismatch => items.size != order.size * item_size
    :scratch_too_small => scratch.size < 8 * order.size
    else => false
  }
}

spec fn is_table_fault(reason: Refusal, records: [u8], record_size: Int, keys: [Key]) -> Bool {
  match reason {
    :partial_record => are_valid(keys, record_size) and records.size % record_size != 0
    else => is_key_fault(reason, record_size, keys)
  }
}

// Keeping and turning both rearrange records that are in order, and have the same reasons.
spec fn is_rearranging_fault(
  reason: Refusal,
  records: [u8],
  record_size: Int,
  keys: [Key],
  order: [u64],
  scratch: [u8],
) -> Bool {
  match reason {
    :count_mismatch | :scratch_too_small =>
      is_size_fault(reason, records, record_size, order, scratch)
    :out_of_order(at) => is_first_out_of_order(items_of(records, record_size), at, keys)
    else => is_table_fault(reason, records, record_size, keys)
  }
}

fn check_table(records: [u8], record_size: Int, keys: [Key]) fails Refusal {
  claim succeeds == is_table(records, record_size, keys)

  check_keys(keys, record_size)
  if records.size % record_size != 0 { fail :partial_record }
}

fn check_sizes(buffer_size: Size, item_size: Int, count: Size, scratch_size: Size) fails Refusal {
  if count.checked_mul(item_size) != buffer_size { fail :count_mismatch }
  if scratch_size < count * scratch_per_record { fail :scratch_too_small }
}
