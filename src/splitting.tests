import random
import ./model
import ./samples

fn expect_plain_sort(chosen: Plan, original: [u8]) {
  count = original.size / chosen.record_size
  var records = copy original, order = List.filled(count, u64.max_value())
  var scratch = List.filled(chosen.scratch_needed(count), u8(0xa5))
  chosen.sort(edit records, edit order, edit scratch)

  expect order == model.plain_order(original, chosen.record_size, chosen.keys)
  expect records == model.plain_reorder(original, chosen.record_size, order)
}

// Pages and parts this small take every path with a few hundred records.
fn tiny_plan(record_size: Size, keys: [Key]) -> Plan {
  Plan { record_size, keys, page_bits: 2, part_records: 8, capacity: 16 }
}

test "records come out as from the plain sort, whatever the plan" (seed: Int, size: u8, count: u8) {
  var rng = random.new(seed)
  record_size = 1 + size % 70
  keys = samples.any_keys(edit rng, record_size)
  page_bits = rng.below(4)
  part_records = (1 << page_bits) + rng.below(8)
  chosen = Plan {
    record_size,
    keys,
    page_bits,
    part_records,
    capacity: part_records << rng.below(4),
  }

  expect_plain_sort(chosen, samples.any_records(edit rng, record_size, 1 + 2 * Int(count)))
}

test "records of each common size are sorted, whether or not they fill their last page" {
  var rng = random.new(1)
  size = each(1, 2, 4, 8, 16, 24, 32, 64)
  keys = [Key { offset: size - 1, size: 1, kind: :signed }]
  expect_plain_sort(tiny_plan(size, keys), rng.bytes(size * each(256, 259)))
}

test "the scratch memory that a plan asks for has room to sort its sample" {
  keys = [Key { offset: 0, size: 1, kind: :unsigned }]
  expect_plain_sort(
    Plan { record_size: 1, keys, page_bits: 0, part_records: 1, capacity: 1 },
    "cab",
  )
}

test "records that all tie stay where they are" {
  keys = [Key { offset: 0, size: 70, kind: :text }]
  expect_plain_sort(
    tiny_plan(71, keys),
    List.filled_by(71 * 50, at => u8(if at % 71 < 70 { 1 } else { at / 71 })),
  )
}

test "a long text that sheds one record at each byte is sorted" {
  size = 100
  records = List.filled_by(size * size, at => if at / size == at % size { u8('b') } else { 'a' })
  expect_plain_sort(tiny_plan(size, [Key { offset: 0, size, kind: :text }]), records)
}

test "records are sorted when the sample is nothing like the rest" {
  keys = [Key { offset: 0, size: 8, kind: :unsigned }]
  chosen = Plan { ..tiny_plan(8, keys), part_records: 60, capacity: 60 }
  (count, lowest) = (1000, each(u64(1), 1 << 40, u64.max_value() - 1000))
  var words = List.filled_by(count, i => lowest + u64(i * 7 % count))
  for k in 0..samples_per_part * chosen.part_count(count) { words[sample_position(k, count)] = 0 }
  expect_plain_sort(chosen, words.flat_map(word => word.le_bytes().list()))
}

test "a large array is split in the least scratch memory" {
  count = each(1_000_000, 10_000_000, 1 << 33)
  expect plan(count, each(4, 64, 200), [], 8 * count) is not none
}

test "the backlog has room when every part is just over the capacity" {
  (keys, copies) = ([Key { offset: 0, size: 9, kind: :text }], 17)
  records = List.filled_by(9 * copies * min_parts, at => {
    u8(1 + if at % 9 == 8 { at % 7 } else { at / 9 % min_parts })
  })

  expect_plain_sort(tiny_plan(9, keys), records)
}
