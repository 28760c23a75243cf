// What a turn means for the calls that come after it: a find by the old keys, and a turn back.

import ./item_laws { item_bytes }
import ./keys { Key, are_valid }
import ./outcomes { records_compare }
import ./rules {
  ends_and_middle, follows_order, goes_before, has_nan, has_no_nans, is_in_order, is_rising,
  is_sorted, items_of, opposite, tie,
}
import ./tables { Table }

// Turned records with no NaNs only look as if they're still in order if they all tie.
pub proof fn turned_records_show(table: Table) {
  spec (items, keys) = (table.items(), table.keys)

  require table.is_valid(), is_in_order(ends_and_middle(items), keys)

  claim if is_in_order(items, opposite(keys)) and has_no_nans(items, keys) {
    is_in_order(items, keys)
  }

  if items.size >= 1 and is_in_order(items, opposite(keys)) and has_no_nans(items, keys) {
    spec (first, last) = (items[0], items[items.size - 1])
    records_compare(Table { ..table, keys: opposite(keys) })
    numbers_change_places(first, last, keys)
    prove tie(first, last, opposite(keys))
    prove every j in 0..items.size {
      every i in 0..j { not goes_before(items[j], items[i], keys) }
    } by {
      prove tie(items[j], items[i], opposite(keys))
      prove opposite(opposite(keys)) == keys
      opposites_tie(items[j], items[i], opposite(keys))
    }
  }
}

// Two stable sorts, of which the second is by the keys that the records began in order by.
pub proof fn turning_back_restores(
  bytes: [u8],
  turned_bytes: [u8],
  back_bytes: [u8],
  size: Int,
  keys: [Key],
  order: [u64],
  back_order: [u64],
) {
  spec (originals, turned) = (items_of(bytes, size), items_of(turned_bytes, size))
  spec back = items_of(back_bytes, size)

  require are_valid(keys, size), bytes.size == order.size * size, back_bytes.size == bytes.size
  require is_in_order(originals, keys), back_order.size == order.size
  require follows_order(turned, originals, order), is_sorted(turned, order, opposite(keys))
  require follows_order(back, turned, back_order), is_sorted(back, back_order, keys)

  claim every at, source in back_order { order[Int(source)] == at }
  claim back_bytes == bytes

  spec sources = back_order.map(source => order.get(Int(source)) else 0)
  prove every j in 0..order.size {
    every i in 0..j { sources[i] < sources[j] }
  } by {
    opposites_tie(back[j], back[i], keys)
  }

  prove every at in 0..order.size { sources[at] == at } by {
    rises_by_steps(sources, 0, at)
    rises_by_steps(sources, at, order.size - 1)
  }

  prove every at in 0..bytes.size { back_bytes[at] == bytes[at] } by {
    item_bytes(back_bytes, size, at / size)
  }
}

proof fn rises_by_steps(numbers: [u64], from: Int, to: Int) {
  require is_rising(numbers), 0 <= from <= to < numbers.size
  decreases to
  claim numbers[to] - numbers[from] >= to - from

  if from < to { rises_by_steps(numbers, from, to - 1) }
}

// Records that tie still do by the opposite keys.
proof fn opposites_tie(a: [u8], b: [u8], keys: [Key]) {
  claim if tie(a, b, keys) {
    tie(a, b, opposite(keys)) and not goes_before(b, a, opposite(keys))
  }
}

// With no NaNs, the opposite keys put any two records that don't tie the other way.
proof fn numbers_change_places(a: [u8], b: [u8], keys: [Key]) {
  require not goes_before(b, a, keys),
    every key in keys { not has_nan(a, key) and not has_nan(b, key) }
  claim goes_before(b, a, opposite(keys)) or tie(a, b, opposite(keys))
}
