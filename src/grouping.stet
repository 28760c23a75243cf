// Works on groups of records that tie, in a table that's in order.

part proofs/grouping

import ./comparing { Comparison, compare, goes_after }
import ./item_laws { item_bytes, item_count }
import ./moving/gathering { are_interleaved, is_gathering }
import ./neighbors { each_record, sorted_count }
import ./outcomes { descent_is_first, records_compare }
import ./rank_strings { all_in_order, are_in_order, ranks_compare }
import ./refusal { Refusal }
import ./rules {
  ends_and_middle, goes_before, group_starts, is_first_of_group, is_first_out_of_order, is_group_of,
  is_in_order, is_last_of_group, is_order, items_of, tie,
}
import ./tables { Table }

// Which record of each group is kept.
pub type Choice = first | last

// The `count` records from position `start` on.
pub data Group { start: Size, count: Size }

// Writes where each group starts, and returns how many there are. A refusal has to leave `starts`
// as it was, so the records are read twice.
pub fn list(table: Table, edit starts: [u64]) -> Size fails Refusal {
  spec items = table.items()
  spec expected = group_starts(items, table.keys)

  proved require table.is_valid()
  claim succeeds == (is_in_order(items, table.keys) and expected.size <= starts.size)
  claim if succeeds {
    result == expected.size
      and (every g in 0..result { starts[g] == expected[g] })
      and starts[result..] == (old starts)[result..]
  }

  claim if fails reason {
    starts == old starts and match reason {
      :out_of_order(at) => is_first_out_of_order(items, at, table.keys)
      :too_many_groups(count) => is_in_order(items, table.keys) and count == expected.size
      else => false
    }
  }

  count = count_groups(table)
  proof neighbors_decide(table)
  if count > starts.size { fail :too_many_groups(count) }

  write_starts(table, edit starts[..count])
  count
}

fn count_groups(table: Table) -> Size fails Refusal {
  spec ranks = table.ranks()

  proved require table.is_valid()
  claim if succeeds {
    never_fall(ranks) and result == starts_before(ranks, ranks.size).size
  }

  claim if fails reason {
    reason is :out_of_order(at)
      and is_first_out_of_order(table.items(), at, table.keys)
      and not is_in_order(table.items(), table.keys)
  }

  var count: Size = 0
  spec var done = 0
  descent = each_record(table, (position, is_start) => {
    invariant 0 <= done <= ranks.size and count == starts_before(ranks, done).size

    prove position == done and is_start == starts_group(ranks, position)
    proof one_more_start(ranks, position)
    count += Int(is_start)
    spec done += 1
  })

  if descent is some(position) {
    proof descent_is_first(table, position)
    fail :out_of_order(position)
  }

  count
}

fn write_starts(table: Table, edit starts: [u64]) {
  spec ranks = table.ranks()
  spec expected = starts_before(ranks, ranks.size)

  proved require table.is_valid(), never_fall(ranks), starts.size == expected.size
  claim every g in 0..starts.size { starts[g] == expected[g] }

  var written: Size = 0
  spec var done = 0
  _ = each_record(table, (position, is_start) => {
    invariant 0 <= done <= ranks.size and written == starts_before(ranks, done).size
    invariant every g in 0..min(written, starts.size) { starts[g] == starts_before(ranks, done)[g] }

    prove position == done and is_start == starts_group(ranks, position)
    proof one_more_start(ranks, position)

    // Each position is written, and stays only if a group starts there. So no branch depends on it.
    if written < starts.size { starts[written] = u64(position) }
    written += Int(is_start)
    spec done += 1
  })
}

// Sets the order to the positions of the records to keep, and then those of the others. Returns how
// many are kept.
pub fn choose(table: Table, choice: Choice, edit order: [u64], edit scratch: [u8]) -> Size
    fails Refusal {
  spec items = table.items()
  spec ranks = table.ranks()

  proved require table.is_valid(), order.size == items.size, 1 <= order.size <= scratch.size
  claim succeeds == is_in_order(items, table.keys)
  claim if fails reason {
    order == old order
      and reason is :out_of_order(at)
      and is_first_out_of_order(items, at, table.keys)
  }

  claim if succeeds {
    result >= 1 and is_gathering(order, result) and is_order(order)
  }

  claim if succeeds {
    every at, source in order {
      (at < result) == match choice {
        :first => is_first_of_group(items, source, table.keys)
        :last => is_last_of_group(items, source, table.keys)
      }
    }
  }

  // A record's mark is 1 if it's kept. The order can't be written until all have been compared.
  edit marks = scratch[..order.size]
  spec var done = 0
  descent = each_record(table, (position, is_start) => {
    invariant every i in 0..done { (marks[i] != 0) == starts_group(ranks, i) }

    prove position == done and is_start == starts_group(ranks, position)
    marks[position] = u8(is_start)
    spec done += 1
  })

  if descent is some(position) {
    proof descent_is_first(table, position)
    fail :out_of_order(position)
  }

  proof neighbors_decide(table)

  // A group's last record is the one before the next group's first.
  if choice is :last {
    marks.copy_items(1, 0, marks.size - 1)
    marks[marks.size - 1] = 1
  }

  prove marks[if choice is :first { 0 } else { marks.size - 1 }] != 0
  order_by_marks(marks, edit order)
}

// Puts the marked positions first, and returns how many there are.
simd fn order_by_marks(marks: [u8], edit order: [u64]) -> Size {
  proved require order.size == marks.size
  claim result == marks.count(mark => mark != 0)
  claim is_gathering(order, result) and is_order(order)
  claim every at, source in order { (at < result) == (marks[Int(source)] != 0) }

  count = marks.count(mark => mark != 0)
  var marked: Size = 0
  for position, mark in marks {
    invariant marked == marks[..position].count(each => each != 0)
    invariant are_interleaved(order[..marked], order[count..count + position - marked])
    invariant every at in 0..marked { marks[Int(order[at])] != 0 }
    invariant every at in count..count + position - marked { marks[Int(order[at])] == 0 }

    proof count_join(marks[..position + 1], marks[position + 1..], each => each != 0)
    order[if mark != 0 { marked } else { count + position - marked }] = u64(position)
    marked += Int(mark != 0)
  }

  count
}

// A find can't read every record, so this compares just the first, the middle and the last. Only
// a refusal reads on, to name the same record as a listing would.
pub simd fn check_ends_and_middle(table: Table) fails Refusal {
  spec items = table.items()

  proved require table.is_valid()
  claim succeeds == is_in_order(ends_and_middle(items), table.keys)
  claim if is_in_order(items, table.keys) { succeeds }
  claim if fails reason {
    reason is :out_of_order(at) and is_first_out_of_order(items, at, table.keys)
  }

  if table.count() == 0 { return }

  proof records_compare(table)
  (middle, last) = (table.count() / 2, table.count() - 1)
  if goes_after(table, 0, middle) or goes_after(table, middle, last) {
    position = sorted_count(table)
    proof all_in_order(table.ranks(), position)
    fail :out_of_order(position)
  }
}

// Returns the records that tie with the sample, by two binary searches.
pub simd fn find(table: Table, sample: [u8]) -> Group {
  spec ranks = table.ranks()
  spec is_ordered = is_in_order(table.items(), table.keys)

  proved require table.is_valid(), sample.size == table.record_size
  claim result.start + result.count <= ranks.size
  claim if is_ordered {
    is_group_of(sample, result.start, result.count, table.items(), table.keys)
  }

  proof sample_compares(table, sample)
  spec rank = Table { ..table, records: sample }.ranks()[0]

  // The search for the start also narrows the one for the end, which then finds most of its records
  // in the cache.
  var low = 0, high = table.count(), end = table.count()
  while low < high {
    invariant 0 <= low <= high <= end <= ranks.size
    invariant if is_ordered {
      every i in 0..low { ranks[i] < rank }
    }

    invariant if is_ordered {
      every i in high..ranks.size { rank <= ranks[i] }
    }

    invariant if is_ordered {
      every i in end..ranks.size { rank < ranks[i] }
    }

    middle = (low + high) / 2
    Comparison { tied_count, goes_after: is_after } = compare(table, middle, sample)
    if tied_count < table.keys.size and not is_after { low = middle + 1 } else { high = middle }
    if is_after { end = middle }
  }

  start = low
  while low < end {
    invariant start <= low <= end <= ranks.size
    invariant if is_ordered {
      every i in start..low { ranks[i] <= rank }
    }

    invariant if is_ordered {
      every i in end..ranks.size { rank < ranks[i] }
    }

    middle = (low + end) / 2
    if compare(table, middle, sample).goes_after { end = middle } else { low = middle + 1 }
  }

  Group { start, count: end - start }
}
