// Works on groups of records that tie, in a table that's in order.

import ./comparing { compare, each_record }
import ./rank_strings { are_in_order }
import ./refusal { Refusal }
import ./tables { Table }

// Which record of each group is kept.
pub type Choice = first | last

// The `count` records from position `start` on.
pub data Group { start: Size, count: Size }

// Writes where each group starts, and returns how many there are. A refusal has to leave `starts`
// as it was, so the records are read twice.
pub fn list(table: Table, edit starts: [u64]) -> Size fails Refusal {
  proved require table.is_valid()

  var count: Size = 0
  descent = each_record(table, (_, is_start) => { count += Int(is_start) })
  if descent is some(position) { fail :out_of_order(position) }
  if count > starts.size { fail :too_many_groups(count) }

  // Each position is written, and stays only if a group starts there. That takes no branch.
  var written: Size = 0
  _ = each_record(table, (position, is_start) => {
    if written < count { starts[written] = u64(position) }
    written += Int(is_start)
  })

  count
}

// Sets the order to the positions of the records to keep, and then those of the others. Returns how
// many are kept.
pub fn choose(table: Table, choice: Choice, edit order: [u64], edit scratch: [u8]) -> Size
    fails Refusal {
  proved require table.is_valid(), order.size == table.items().size, scratch.size >= order.size

  // A record's mark is 1 if it's kept. The order can't be written until all have been compared.
  edit marks = scratch[..order.size]
  descent = each_record(table, (position, is_start) => { marks[position] = u8(is_start) })
  if descent is some(position) { fail :out_of_order(position) }

  // A group's last record is the one before the next group's first.
  if choice is :last and not marks.is_empty() {
    marks.copy_items(1, 0, marks.size - 1)
    marks[marks.size - 1] = 1
  }

  order_by_marks(marks, edit order)
}

// Puts the marked positions first, and returns how many there are.
simd fn order_by_marks(marks: [u8], edit order: [u64]) -> Size {
  proved require order.size == marks.size

  count = marks.count(mark => mark != 0)
  var marked: Size = 0
  for position, mark in marks {
    order[if mark != 0 { marked } else { count + position - marked }] = u64(position)
    marked += Int(mark != 0)
  }

  count
}

// Returns the records that tie with the sample, by two binary searches.
pub simd fn find(table: Table, sample: [u8]) -> Group {
  spec ranks = table.ranks()
  spec rank = Table { ..table, records: sample }.ranks()[0]
  spec is_ordered = are_in_order(ranks, ranks.size)

  proved require table.is_valid(), sample.size == table.record_size
  claim result.start + result.count <= ranks.size
  claim if is_ordered {
    every i in 0..ranks.size {
      (i < result.start) == (ranks[i] < rank)
        and (i >= result.start + result.count) == (rank < ranks[i])
    }
  }

  // The search for the start also narrows the one for the end, which then finds most of its records
  // in the cache.
  var low = 0, high = table.count(), end = table.count()
  while low < high {
    middle = (low + high) / 2
    (differ, is_greater) = compare(table, middle, sample)
    if differ and not is_greater { low = middle + 1 } else { high = middle }
    if is_greater { end = middle }
  }

  start = low
  while low < end {
    middle = (low + end) / 2
    if compare(table, middle, sample).1 { end = middle } else { low = middle + 1 }
  }

  Group { start, count: end - start }
}
