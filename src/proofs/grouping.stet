// Terms and lemmas that relate neighbors' ranks to the spec's groups.

part of grouping

spec fn never_fall(ranks: [[u8]]) -> Bool {
  every i in 1..ranks.size { ranks[i - 1] <= ranks[i] }
}

spec fn starts_group(ranks: [[u8]], at: Int) -> Bool {
  0 <= at < ranks.size and (at == 0 or ranks[at - 1] != ranks[at])
}

spec fn starts_before(ranks: [[u8]], end: Int) -> [Int] {
  opaque

  range_list(0, end).filter(at => starts_group(ranks, at))
}

proof fn one_more_start(ranks: [[u8]], at: Int) {
  require at >= 0
  claim starts_before(ranks, 0).size == 0 and starts_before(ranks, at).size <= at
  claim starts_before(ranks, at + 1)
    == if starts_group(ranks, at) {
      starts_before(ranks, at) + [at]
    } else {
      starts_before(ranks, at)
    }
}

// If no record goes before its neighbor, then neighbors alone say where the groups are.
proof fn neighbors_decide(table: Table) {
  spec (items, ranks) = (table.items(), table.ranks())

  require table.is_valid(), never_fall(ranks)

  claim is_in_order(items, table.keys)
  claim every at in 0..ranks.size {
    is_first_of_group(items, at, table.keys) == starts_group(ranks, at)
  }

  claim every at in 0..ranks.size {
    is_last_of_group(items, at, table.keys) == (at + 1 == ranks.size or starts_group(ranks, at + 1))
  }

  claim group_starts(items, table.keys) == starts_before(ranks, ranks.size)

  records_compare(table)
  all_in_order(ranks, ranks.size)  // So records that tie have only their like between them.
}

proof fn sample_compares(table: Table, sample: [u8]) {
  spec (items, ranks) = (table.items(), table.ranks())
  spec rank = Table { ..table, records: sample }.ranks()[0]

  require table.is_valid(), sample.size == table.record_size

  claim items_of(sample, table.record_size).size == 1
  claim is_in_order(items, table.keys) == are_in_order(ranks, ranks.size)
  claim every i in 0..items.size {
    goes_before(items[i], sample, table.keys) == (ranks[i] < rank)
      and tie(items[i], sample, table.keys) == (ranks[i] == rank)
  } by {
    item_bytes(table.records, table.record_size, i)
    ranks_compare(items[i], sample, table.keys)
  }

  item_count(sample, table.record_size, 1)
  item_bytes(sample, table.record_size, 0)
  records_compare(table)
}
