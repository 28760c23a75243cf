// Tests the six calls, in the order that keysort.stet has them.

import random
import ./src/model
import ./src/samples { bytes_of }

// ---- Keys and records ----

const letter = Key { offset: 0, size: 1, kind: :text }
const digit_down = Key { offset: 1, size: 1, kind: :unsigned, direction: :descending }

const int_up = Key { offset: 0, size: 4, kind: :signed }
const int_down = Key { ..int_up, direction: :descending }
const int_outside = Key { ..int_up, offset: 1 }
const double_up = Key { offset: 0, size: 8, kind: :float }
const double_down = Key { ..double_up, direction: :descending }

const city = Key { offset: 0, size: 8, kind: :text }
const amount_down = Key { offset: 8, size: 8, kind: :float, direction: :descending }
const both_keys = [city, amount_down]

const amount_up = Key { ..amount_down, direction: :ascending }
const city_down = Key { ..city, direction: :descending }
const opposite_keys = [city_down, amount_up]

// The second key reaches outside a sale.
const bad_keys = [city, Key { ..amount_down, offset: 9 }]

const plain_nan = F64.from_bits(0x7ff8_0000_0000_0000)
const odd_nan = F64.from_bits(0xfff8_0000_0000_0123)

fn ints(numbers: [Int]) -> List<u8> { bytes_of(numbers, 4) }

fn doubles(numbers: [F64]) -> List<u8> { bytes_of(numbers.map(x => Int.wrap(x.bits())), 8) }

fn sale(name: Str, amount: F64) -> List<u8> {
  concat([name, List.filled(8 - name.size, u8(0)), amount.bits().le_bytes()])
}

// These are in order by both keys, and some that tie have different bytes.
fn sales() -> List<u8> {
  concat([
    sale("Lima", 7.0),
    sale("Lima\0xyz", 7.0),
    sale("Lima", plain_nan),
    sale("Lima", odd_nan),
    sale("Oslo", 9.0),
    sale("Oslo", 0.0),
    sale("Oslo", -0.0),
    sale("Rome", 1.0),
  ])
}

// These are in order by both keys, and none tie.
fn report() -> List<u8> {
  concat([
    sale("Lima", 7.0),
    sale("Lima", -2.5),
    sale("Oslo", 9.0),
    sale("Oslo\0xyz", 1.5),
    sale("Rome", 4.0),
  ])
}

// Returns records that are full of ties, and some of the first keys that they're sorted by.
fn any_sorted(edit rng: random.Rng, record_size: Int, count: Int) -> (List<u8>, List<Key>) {
  keys = samples.any_keys(edit rng, record_size)
  records = model.plain_sort(samples.any_records(edit rng, record_size, count), record_size, keys)
  (records, copy keys[..keys.size - rng.below(1 + rng.below(keys.size + 1))])
}

// Half of the time, one record is replaced by another, which may put them out of order.
fn maybe_disturb(edit rng: random.Rng, edit records: [u8], record_size: Int) {
  count = records.size / record_size
  if rng.chance(0.5) { return }
  records.copy_items(rng.below(count) * record_size, rng.below(count) * record_size, record_size)
}

// ---- The calls, on copies of their buffers ----

// Scratch memory starts with anything in it.
fn dirty_scratch(size: Size) -> List<u8> { List.filled(size, u8(0xa5)) }

const unwritten = u64.max_value()

// Lends `call` a copy of the records, an order of `count` places and scratch memory, and returns
// the first two. The records have to follow the order, or if the call is refused, neither may
// change.
fn rearranged(
  records: [u8],
  record_size: Int,
  count: Size,
  scratch_size: Size,
  call: fn(edit [u8], edit [u64], edit [u8]) fails Refusal,
) -> (List<u8>, List<u64>) {
  var moved = copy records, order = List.filled(count, unwritten)
  var scratch = dirty_scratch(scratch_size)
  call(edit moved, edit order, edit scratch) catch refusal {
    expect moved == records and order.all(source => source == unwritten)
    fail refusal
  }

  expect moved == model.plain_reorder(records, record_size, order)
  (moved, order)
}

fn sorted_with(
  records: [u8],
  record_size: Int,
  keys: [Key],
  count: Size,
  scratch_size: Size,
) -> (List<u8>, List<u64>) {
  rearranged(records, record_size, count, scratch_size, (edit moved, edit order, edit scratch) => {
    sort(edit moved, record_size, keys, edit order, edit scratch)
  })
}

fn sorted(records: [u8], record_size: Int, keys: [Key], count: Size) -> List<u8> {
  sorted_with(records, record_size, keys, count, 8 * count).0
}

fn reordered(items: [u8], item_size: Int, order: [u64], scratch_size: Size) -> List<u8> {
  var moved = copy items, scratch = dirty_scratch(scratch_size)
  reorder(edit moved, item_size, order, edit scratch) catch refusal {
    expect moved == items
    fail refusal
  }

  moved
}

// Lists the groups into an array with this much room, and returns the part that was written.
fn listed(records: [u8], record_size: Int, keys: [Key], room: Size) -> List<u64> {
  var starts = List.filled(room, unwritten)
  count = list_groups(records, record_size, keys, edit starts) catch refusal {
    expect starts.all(start => start == unwritten)
    fail refusal
  }

  expect starts[count..].all(start => start == unwritten)
  copy starts[..count]
}

// Returns how many records are kept, and the order.
fn kept_with(
  records: [u8],
  record_size: Int,
  keys: [Key],
  choice: Choice,
  count: Size,
  scratch_size: Size,
) -> (Int, List<u64>) {
  var kept_count = 0
  (_, order) = rearranged(
    records,
    record_size,
    count,
    scratch_size,
    (edit moved, edit sources, edit scratch) => {
      kept_count = keep_one(edit moved, record_size, keys, choice, edit sources, edit scratch)
    },
  )

  (kept_count, order)
}

fn kept_sales(keys: [Key], choice: Choice) -> (Int, List<u64>) {
  kept_with(sales(), 16, keys, choice, 8, 64)
}

fn found(records: [u8], record_size: Int, keys: [Key], sample: [u8]) -> (Int, Int) {
  group = find_group(records, record_size, keys, sample)
  (group.start, group.count)
}

fn turned_with(
  records: [u8],
  record_size: Int,
  keys: [Key],
  count: Size,
  scratch_size: Size,
) -> (List<u8>, List<u64>) {
  rearranged(records, record_size, count, scratch_size, (edit moved, edit order, edit scratch) => {
    turn_round(edit moved, record_size, keys, edit order, edit scratch)
  })
}

fn turned(records: [u8], record_size: Int, keys: [Key]) -> (List<u8>, List<u64>) {
  count = records.size / record_size
  turned_with(records, record_size, keys, count, 8 * count)
}

// ---- Sorting ----

test "a later key breaks ties, and records that still tie keep their order" {
  expect sorted("b1p a1q b2r a1s a2t ", 4, [letter, digit_down], 5) == "a2t a1q a1s b2r b1p ".bytes
  expect sorted("b1p a1q b2r a1s a2t ", 4, [digit_down], 5) == "b2r a2t b1p a1q a1s ".bytes
}

test "with no keys, all the records tie" { expect sorted("cab", 1, [], 3) == "cab".bytes }

test "NaNs go last in either direction, and keep their bits and their order" {
  (one, two, nan, other_nan) = (0x3f80_0000, 0x4000_0000, 0xffc0_0001, 0x7f80_0002)
  records = bytes_of([nan, one, other_nan, two], 4)
  key = Key { offset: 0, size: 4, kind: :float }
  expect sorted(records, 4, [key], 4) == bytes_of([one, two, nan, other_nan], 4)
  expect sorted(records, 4, [Key { ..key, direction: :descending }], 4)
    == bytes_of([two, one, nan, other_nan], 4)
}

test "signed numbers of 3 bytes are sorted, out to the ends of their range" {
  records = bytes_of([-1, 8_388_607, -8_388_608, 0, 256, -1], 3)
  expect sorted_with(records, 3, [Key { ..int_down, size: 3 }], 6, 48).1 == [1, 4, 3, 0, 5, 2]
}

test "keys may overlap" {
  whole = Key { ..int_up, kind: :unsigned }
  keys = [Key { ..whole, size: 1, direction: :descending }, whole]
  expect sorted_with(ints([513, 258, 257, 514]), 4, keys, 4, 32).1 == [1, 3, 2, 0]
}

test "a bad key is refused, even if it would never be read" {
  outside = Key { offset: 1, size: 2, kind: :signed }
  expect sorted("b1a2", 2, [letter, outside], 2) fails :key_outside_record(1)
  expect sorted("", 2, [outside], 0) fails :key_outside_record(0)
}

test "no records, or one, are sorted already" {
  expect sorted("", each(1, Int.max_value()), [letter], 0) == []
  expect sorted("z9", 2, [letter], 1) == "z9".bytes
}

test "a buffer that doesn't hold the order's count of whole records is refused" {
  expect sorted("b1a2c", 2, [letter], each(2, 3)) fails :count_mismatch
  expect sorted("b1a2", 2, [letter], each(0, 1, 3)) fails :count_mismatch
}

test "records and a companion come out in the plain sort's order" (seed: Int, size: u8, count: u8) {
  var rng = random.new(seed)
  record_size = Int(size) + 1
  keys = samples.any_keys(edit rng, record_size)
  original = samples.any_records(edit rng, record_size, count)
  expected = model.plain_order(original, record_size, keys)

  var records = copy original, order = List.filled(count, u64(0))
  var scratch = dirty_scratch(8 * Int(count) + rng.below(2 * original.size + 1))
  sort(edit records, record_size, keys, edit order, edit scratch)
  expect records == model.plain_reorder(original, record_size, expected)

  var companion = List.filled_by(count, i => u8(i))
  reorder(edit companion, 1, order, edit scratch)
  expect companion == expected.map(source => u8(source))
}

test "records that are mostly in order come out in the plain sort's order" (
  seed: Int,
  size: u8,
  count: u8,
) {
  var rng = random.new(seed)
  (record_size, total) = (1 + size % 40, 1 + 2 * Int(count))
  keys = samples.any_keys(edit rng, record_size)
  var original = samples.any_records(edit rng, record_size, total)

  // There's room to merge about half of these counts of new records.
  old_count = total - min(rng.below(16 * total / (record_size + 8) + 1), total)
  edit old_records = original[..old_count * record_size]
  old_records.copy_from(model.plain_sort(old_records, record_size, keys))

  expect sorted(original, record_size, keys, total) == model.plain_sort(original, record_size, keys)
}

test "records that are too large for the cache, together or alone, are sorted" {
  (count, record_size) = each((600, 1000), (3, 300_000))
  var rng = random.new(1)
  records = rng.bytes(count * record_size)
  keys = [Key { offset: record_size - 1, size: 1, kind: :signed }]

  order = model.plain_order(records, record_size, keys)
  expected = model.plain_reorder(records, record_size, order)
  expect sorted(records, record_size, keys, count) == expected
  expect reordered(records, record_size, order, 8 * count) == expected
}

test "a sort with too little scratch memory is refused" {
  expect sorted_with("cab", 1, [letter], 3, 23) fails :scratch_too_small
}

test "of several faults, a sort gives a key's size, then its place, and then the order's size" {
  records = ints([1, 2, 3])
  expect sorted(records, 4, [Key { offset: 3, size: 2, kind: :float }], 3) fails :bad_key_size(0)
  expect sorted_with(records, 4, [int_outside], 2, 0) fails :key_outside_record(0)
  expect sorted_with(records, 4, [int_up], 2, 0) fails :count_mismatch
}

// ---- Reordering ----

test "an item comes from the position that the order names" {
  expect reordered("aabbccdd", 2, [2, 0, 1, 3], 32) == "ccaabbdd".bytes
}

test "an empty array is reordered, whatever its items' size" {
  expect reordered("", each(1, Int.max_value()), [], 0) == []
}

test "an order that would lose an item is refused" {
  expect reordered("abc", 1, [2, 0, 0], 24) fails :bad_order
  expect reordered("abc", 1, [2, 0, each(3, u64.max_value())], 24) fails :bad_order
}

test "a companion of the wrong size is refused" {
  expect reordered("aabbcc", each(1, 2, 4, Int.max_value()), [1, 0], 16) fails :count_mismatch
  expect reordered("", each(0, -1), [], 16) fails :bad_record_size
  expect reordered("aabb", 2, [1, 0], 15) fails :scratch_too_small
}

test "a companion that's refused can be given again with the same order" {
  (_, order) = sorted_with(ints([30, 10, 20]), 4, [int_up], 3, 24)
  expect order == [1, 2, 0]
  expect reordered(ints([101, 102, 103, 104]), 4, order, 32) fails :count_mismatch
  expect reordered(ints([101, 102, 103]), 4, order, 32) == ints([102, 103, 101])
}

test "too little scratch memory is refused before a bad order" {
  expect reordered(ints([1, 2, 3]), 4, [0, 0, 1], 23) fails :scratch_too_small
}

test "items of any size follow any order" (seed: u32, count: u8, size: u8, is_roomy: Bool) {
  var rng = random.new(seed)
  order = samples.any_order(edit rng, count)
  item_size = Int(size) + 1
  items = rng.bytes(count * item_size)

  expected = model.plain_reorder(items, item_size, order)
  scratch_size = count * if is_roomy { max(item_size, 8) } else { 8 }
  expect reordered(items, item_size, order, scratch_size) == expected
}

// ---- Listing ----

test "a listing gives where each group starts, and leaves the rest of the array alone" {
  expect listed(sales(), 16, both_keys, each(5, 6)) == [0, 2, 4, 5, 7]
  expect listed(sales(), 16, [city], 8) == [0, 4, 7]
  expect listed(sales(), 16, [], 8) == [0]
  expect listed(sales()[..112], 16, both_keys, 8) == [0, 2, 4, 5]
  expect listed("", 16, both_keys[..each(0, 2)], each(0, 1)) == []
}

test "an array that's too short is refused, with the number of groups" {
  expect listed(sales(), 16, both_keys, each(0, 4)) fails :too_many_groups(5)
}

test "a listing refuses records that aren't in order, before it refuses a short array" {
  expect listed(sales(), 16, [amount_down], each(1, 8)) fails :out_of_order(4)
  expect listed(sales(), 16, [city, amount_up], each(1, 8)) fails :out_of_order(5)
}

test "a listing refuses bad keys and sizes" {
  expect listed(sales()[..each(0, 128)], 16, bad_keys, 8) fails :key_outside_record(1)
  expect listed(sales(), 16, [Key { ..city, size: 0 }], 8) fails :bad_key_size(0)
  expect listed(sales(), each(0, -16), [], 8) fails :bad_record_size
  expect listed(sales()[..127], 16, both_keys, 8) fails :partial_record
}

test "of several faults, a listing gives a bad key, and then a partial record" {
  records = ints([3, 2, 1])
  expect listed(records[..11], 4, [int_outside], 0) fails :key_outside_record(0)
  expect listed(records[..11], 4, [int_up], 0) fails :partial_record
}

test "a group that starts at the edge of a batch is listed" {
  at = each(1, 254, 255, 256, 257, 510, 511)
  records = List.filled_by(512, k => u8(k >= at))
  expect listed(records, 1, [Key { ..letter, kind: each(:text, :signed) }], 3) == [0, u64(at)]
}

test "a listing agrees with a comparison of every pair" (seed: Int, size: u8, count: u8) {
  var rng = random.new(seed)
  (record_size, total) = (1 + size % 80, 1 + 2 * Int(count))
  var (records, keys) = any_sorted(edit rng, record_size, total)
  maybe_disturb(edit rng, edit records, record_size)

  if model.plain_descent(records, record_size, keys) is some(at) {
    expect listed(records, record_size, keys, total) fails :out_of_order(at)
  } else {
    expect listed(records, record_size, keys, total)
      == model.plain_firsts(records, record_size, keys)
  }
}

// ---- Keeping ----

test "the kept records move to the front, and both parts stay in order" {
  expect kept_sales(both_keys, :first) == (5, [0, 2, 4, 5, 7, 1, 3, 6])
  expect kept_sales(both_keys, :last) == (5, [1, 3, 4, 6, 7, 0, 2, 5])
  expect kept_sales([], :first) == (1, [0, 1, 2, 3, 4, 5, 6, 7])
  expect kept_sales([], :last) == (1, [7, 0, 1, 2, 3, 4, 5, 6])
  expect kept_with("", 16, both_keys, each(Choice.all), 0, 0) == (0, [])
  expect kept_with("z", 1, [letter], each(Choice.all), 1, 8) == (1, [0])
}

test "a kept record still has what's after its text's end" {
  var records = sales(), order = [u64(0); 8], scratch = dirty_scratch(64)
  expect keep_one(edit records, 16, both_keys, :last, edit order, edit scratch) == 5
  expect records[..8] == "Lima\0xyz".bytes
}

test "a companion follows the kept records" {
  (count, order) = kept_sales([city], :last)
  expect count == 3 and order == [3, 6, 7, 0, 1, 2, 4, 5]
  expect reordered([100, 101, 102, 103, 104, 105, 106, 107], 1, order, 64)
    == [103, 106, 107, 100, 101, 102, 104, 105]
}

test "after keeping, the rejects are in order but the whole buffer isn't" {
  var records = ints([1, 1, 2, 2, 3]), order = [u64(0); 5], scratch = dirty_scratch(40)
  expect keep_one(edit records, 4, [int_up], :last, edit order, edit scratch) == 3
  expect records == ints([1, 2, 3, 1, 2]) and order == [1, 3, 4, 0, 2]
  expect listed(records, 4, [int_up], 5) fails :out_of_order(3)
  expect listed(records[12..], 4, [int_up], 5) == [0, 1]
}

test "keeping refuses records that aren't in order" {
  expect kept_sales([amount_down], each(Choice.all)) fails :out_of_order(4)
  expect kept_sales([city, amount_up], each(Choice.all)) fails :out_of_order(5)
}

test "keeping refuses bad keys and sizes" {
  expect kept_sales(bad_keys, :first) fails :key_outside_record(1)
  expect kept_with("", 16, bad_keys, :first, 0, 0) fails :key_outside_record(1)
  expect kept_sales([Key { ..city, size: 0 }], :first) fails :bad_key_size(0)
  expect kept_with(sales(), each(0, -16), [], :first, 8, 64) fails :bad_record_size
  expect kept_with(sales()[..127], 16, both_keys, :first, each(7, 8), 64) fails :partial_record
  expect kept_with(sales(), 16, both_keys, :first, each(0, 7, 9), 72) fails :count_mismatch
  expect kept_with(sales(), 16, both_keys, :first, 8, 63) fails :scratch_too_small
}

test "of several faults, keeping gives the order's size, and then the scratch memory's" {
  (records, choice) = (ints([3, 2, 1]), each(Choice.all))
  expect kept_with(records, 4, [int_up], choice, 2, 0) fails :count_mismatch
  expect kept_with(records, 4, [int_up], choice, 3, 23) fails :scratch_too_small
}

test "keeping agrees with a comparison of every pair" (
  seed: Int,
  size: u8,
  count: u8,
  choice: Choice,
) {
  var rng = random.new(seed)
  (record_size, total) = (1 + size % 80, 1 + 2 * Int(count))
  var (records, keys) = any_sorted(edit rng, record_size, total)
  maybe_disturb(edit rng, edit records, record_size)
  scratch_size = 8 * total + if rng.chance(0.5) { 0 } else { rng.below(2 * records.size) }

  if model.plain_descent(records, record_size, keys) is some(at) {
    expect kept_with(records, record_size, keys, choice, total, scratch_size) fails :out_of_order(
      at
    )
    return
  }

  chosen = match choice {
    :first => model.plain_firsts(records, record_size, keys)
    :last => model.plain_lasts(records, record_size, keys)
  }

  others = List.filled_by(total, at => u64(at)).filter(at => not chosen.has(at))
  expect kept_with(records, record_size, keys, choice, total, scratch_size)
    == (chosen.size, chosen + others)
}

// ---- Finding ----

test "a find gives the records that tie with the sample" {
  expect found(sales(), 16, both_keys, sale("Oslo", -0.0)) == (5, 2)
  expect found(sales(), 16, both_keys, sale("Lima", each(plain_nan, -plain_nan, odd_nan))) == (2, 2)
  expect found(sales(), 16, [city], sale("Oslo", each(5.0, plain_nan))) == (4, 3)
  expect found(sales(), 16, [], sale("Zug", 1.0)) == (0, 8)
}

test "a find that has no match gives where the sample would go" {
  expect found(sales(), 16, both_keys, sale("Oslo", 5.0)) == (5, 0)
  expect found(sales(), 16, both_keys, sale("Oslo", plain_nan)) == (7, 0)
  expect found(sales(), 16, both_keys, sale("Zug", 1.0)) == (8, 0)
  expect found(sales(), 16, [city], sale("Bern", each(5.0, plain_nan))) == (0, 0)
  expect found("", 16, both_keys, sale("Oslo", 5.0)) == (0, 0)
}

test "a sample that isn't one record is refused" {
  expect found(sales(), 16, both_keys, sales()[..each(0, 15, 17, 32)]) fails :bad_sample_size
  expect found("", 16, [], "") fails :bad_sample_size
}

test "a find refuses bad keys and sizes" {
  sample = sale("Oslo", 5.0)
  expect found(sales()[..each(0, 128)], 16, bad_keys, sample) fails :key_outside_record(1)
  expect found(sales(), 16, [Key { ..amount_down, size: 2 }], sample) fails :bad_key_size(0)
  expect found(sales(), each(0, -16), [], sample) fails :bad_record_size
  expect found(sales()[..127], 16, both_keys, sample) fails :partial_record
}

test "a find refuses a partial record before a sample of the wrong size" {
  expect found(ints([3, 2, 1])[..11], 4, [int_up], "abc") fails :partial_record
}

test "a find agrees with a count of every record" (seed: Int, size: u8, count: u8) {
  var rng = random.new(seed)
  record_size = 1 + size % 80
  (all, keys) = any_sorted(edit rng, record_size, Int(count) + 1)

  // The sample is taken out, so it may have no match.
  at = rng.below(Int(count) + 1)
  sample = all.chunk(at, record_size)
  records = concat([all[..at * record_size], all[(at + 1) * record_size..]])
  expect found(records, record_size, keys, sample)
    == model.plain_find(records, record_size, keys, sample)
  expect found(all, record_size, keys, sample) == model.plain_find(all, record_size, keys, sample)
}

fn expect_refused_or_inside(records: [u8], record_size: Int, keys: [Key], sample: [u8]) {
  if model.looks_in_order(records, record_size, keys) {
    (start, count) = found(records, record_size, keys, sample)
    expect start + count <= records.size / record_size
  } else {
    at = model.plain_descent(records, record_size, keys) else panic("they're all in order")
    expect found(records, record_size, keys, sample) fails :out_of_order(at)
  }
}

test "a find refuses records that aren't in order, or stays inside them" (
  records: List<u8>,
  sample: u8,
) {
  expect_refused_or_inside(records, 1, [letter], [sample])
}

test "a find by keys with some directions switched is refused as the model says" (
  seed: Int,
  size: u8,
  count: u8,
) {
  var rng = random.new(seed)
  (record_size, total) = (1 + size % 80, 1 + 2 * Int(count) + rng.below(2))
  var (records, keys) = any_sorted(edit rng, record_size, total)
  for at, switched in model.opposite_keys(keys) {
    if rng.chance(0.5) { keys[at] = switched }
  }

  expect_refused_or_inside(records, record_size, keys, records.chunk(rng.below(total), record_size))
}

test "after a turn, a find by the old keys is refused" {
  (records, _) = turned(ints([1, 2, 3, 4, 5]), 4, [int_up])
  expect records == ints([5, 4, 3, 2, 1])
  expect found(records, 4, [int_up], ints([each(0..=6)])) fails :out_of_order(1)
  expect found(records, 4, [int_down], ints([4])) == (1, 1)
}

test "a find refuses bad keys and sizes before records that aren't in order" {
  records = ints([5, 4, 3, 2, 1])
  expect found(records, 4, [int_up, double_up], ints([4])) fails :key_outside_record(1)
  expect found(records[..19], 4, [int_up], ints([4])) fails :partial_record
  expect found(records, 4, [int_up], "abc") fails :bad_sample_size
}

test "a find by the old keys is refused when the turned records end with a NaN" {
  records = doubles([9.0, 9.0, 4.0, 2.0, 1.0, plain_nan])
  expect found(records, 8, [double_up], doubles([each(9.0, plain_nan)])) fails :out_of_order(2)
  expect found(records, 8, [double_down], doubles([9.0])) == (0, 2)
  expect found(records, 8, [double_down], doubles([odd_nan])) == (5, 1)
}

test "NaNs can hide a turn from a find by the old keys, though not from a listing" {
  (records, order) = turned(doubles([1.0, 2.0, plain_nan, plain_nan]), 8, [double_up])
  expect order == [1, 0, 2, 3]
  expect listed(records, 8, [double_up], 4) fails :out_of_order(1)

  (start, count) = found(records, 8, [double_up], doubles([1.0]))
  expect start + count <= 4
}

test "only the first, the middle and the last record decide whether a find is refused" {
  sample = ints([each(0..=10)])
  expect found(ints([2, 1, 5, 6, 3]), 4, [int_up], sample) fails :out_of_order(1)
  expect found(ints([1, 2, 9, 3]), 4, [int_up], sample) fails :out_of_order(3)
  expect found(ints([2, 1]), 4, [int_up], sample) fails :out_of_order(1)

  (start, count) = found(ints([1, 9, 2, 3]), 4, [int_up], sample)
  expect start + count <= 4
}

test "a find accepts records that all tie, and one record or none, in either direction" {
  count = each(0, 1, 3)
  expect found(ints([7, 7, 7][..count]), 4, [each(int_up, int_down)], ints([7])) == (0, count)
}

// ---- Turning ----

test "turned records run from the far end back to the start, and a companion follows" {
  (records, order) = turned(report(), 16, both_keys)
  expect order == [4, 3, 2, 1, 0]
  expect records == concat([
    sale("Rome", 4.0),
    sale("Oslo\0xyz", 1.5),
    sale("Oslo", 9.0),
    sale("Lima", -2.5),
    sale("Lima", 7.0),
  ])
  expect reordered([100, 101, 102, 103, 104], 1, order, 40) == [104, 103, 102, 101, 100]
}

test "turned records are in order by the opposite keys, and turn back by those" {
  (records, _) = turned(report(), 16, both_keys)
  expect listed(records, 16, [city_down], 5) == [0, 1, 3]
  expect found(records, 16, opposite_keys, sale("Oslo", 9.0)) == (2, 1)
  expect turned(records, 16, both_keys) fails :out_of_order(1)
  expect turned(records, 16, opposite_keys) == (report(), [4, 3, 2, 1, 0])
}

test "the kept records are turned without their rejects" {
  var records = report(), order = [u64(0); 5], scratch = dirty_scratch(40)
  expect keep_one(edit records, 16, [city], :first, edit order, edit scratch) == 3
  turn_round(edit records[..48], 16, [city], edit order[..3], edit scratch)
  expect order[..3] == [2, 1, 0]
  expect records[..48] == concat([sale("Rome", 4.0), sale("Oslo", 9.0), sale("Lima", 7.0)])
  expect records[48..] == concat([sale("Lima", -2.5), sale("Oslo\0xyz", 1.5)])
}

test "turning refuses records that aren't in order" {
  expect turned(report(), 16, [city, amount_up]) fails :out_of_order(1)
  expect turned(report(), 16, [amount_down]) fails :out_of_order(2)
}

test "turning refuses bad keys and sizes" {
  expect turned_with(report()[..79], 16, both_keys, 5, 40) fails :partial_record
  expect turned_with(report(), 16, both_keys, each(0, 4, 6), 48) fails :count_mismatch
  expect turned_with(report(), 16, both_keys, 5, 39) fails :scratch_too_small
  expect turned(report()[..each(0, 80)], 16, bad_keys) fails :key_outside_record(1)
  expect turned(report(), 16, [Key { ..city, size: 0 }]) fails :bad_key_size(0)
  expect turned_with(report(), each(0, -16), [], 5, 40) fails :bad_record_size
}

test "signed numbers are turned, and so is one record or none" {
  keys = [Key { offset: 0, size: 2, kind: :signed }]
  expect turned(bytes_of([-300, -1, 0, 256], 2), 2, keys)
    == (bytes_of([256, 0, -1, -300], 2), [3, 2, 1, 0])
  expect turned(bytes_of([-300], 2), 2, keys) == (bytes_of([-300], 2), [0])
  expect turned("", each(2, Int.max_value()), keys) == ([], [])
}

test "in a turn, records that tie keep their order, and NaNs stay last in their group" {
  expect turned(sales(), 16, [city]).1 == [7, 4, 5, 6, 0, 1, 2, 3]
  expect turned(sales(), 16, []).1 == [0, 1, 2, 3, 4, 5, 6, 7]

  (records, order) = turned(sales(), 16, both_keys)
  expect order == [7, 5, 6, 4, 0, 1, 2, 3]
  expect turned(records, 16, opposite_keys).0 == sales()
}

test "records with a NaN are turned by the keys after it" {
  records =
    concat([sale("Oslo", 9.0), sale("Lima", 1.0), sale("Lima", odd_nan), sale("Rome", plain_nan)])

  expect turned(records, 16, [amount_down, city]).1 == [1, 0, 3, 2]
}

fn expect_plain_turn(records: [u8], record_size: Int, keys: [Key]) {
  opposite = model.opposite_keys(keys)
  (moved, order) = turned(records, record_size, keys)
  expect order == model.plain_order(records, record_size, opposite)

  (back, back_order) = turned(moved, record_size, opposite)
  expect back == records
  expect back_order.map(source => order[Int(source)]) == List.filled_by(order.size, at => u64(at))
}

test "a turn agrees with a plain sort, and can be undone" (seed: Int, size: u8, count: u8) {
  var rng = random.new(seed)
  (record_size, total) = (1 + size % 80, 1 + 2 * Int(count))
  var (records, keys) = any_sorted(edit rng, record_size, total)
  maybe_disturb(edit rng, edit records, record_size)

  if model.plain_descent(records, record_size, keys) is some(at) {
    expect turned(records, record_size, keys) fails :out_of_order(at)
  } else {
    expect_plain_turn(records, record_size, keys)
  }
}

test "records with NaNs in many keys are turned" (seed: Int, count: u8) {
  var rng = random.new(seed)
  field_count = 1 + rng.below(1 << rng.below(9))
  (records, keys) = samples.any_floats(edit rng, field_count, count)
  expect_plain_turn(model.plain_sort(records, 4 * field_count, keys), 4 * field_count, keys)
}

// Records that are this large are moved once, and not with each run that's reversed.
test "large records with NaNs are turned" (seed: Int, count: u8) {
  var rng = random.new(seed)
  (field_count, record_size) = (1 + rng.below(1 << rng.below(9)), 1500)
  (fields, keys) = samples.any_floats(edit rng, field_count, count)
  records = fields.chunks(4 * field_count).list().flat_map(row => {
    concat([row, rng.bytes(4), List.filled(record_size - row.size - 4, u8(0))])
  })

  expect_plain_turn(model.plain_sort(records, record_size, keys), record_size, keys)
}

test "records that are alike in more keys than a byte can count are turned" {
  key_count = each(127, 128, 129, 300)
  keys = List.filled(key_count - 1, city) + [amount_down]
  expect turned(sales(), 16, keys).1 == [7, 5, 6, 4, 0, 1, 2, 3]
}

test "both zeros keep their order in a turn, and NaNs stay last in each key" {
  records = concat([
    doubles([0.0, 0.0]),
    doubles([-0.0, 0.0]),
    doubles([0.0, 5.0]),
    doubles([0.0, plain_nan]),
    doubles([3.0, 0.0]),
    doubles([plain_nan, 0.0]),
    doubles([plain_nan, 2.0]),
  ])

  keys = [double_up, Key { ..double_up, offset: 8 }]
  (moved, order) = turned(records, 16, keys)
  expect order == [4, 2, 0, 1, 3, 6, 5]
  expect turned(moved, 16, model.opposite_keys(keys)) == (records, [2, 3, 1, 4, 0, 6, 5])
}

// ---- Rules that several calls share ----

test "no records have no groups, whatever their size" {
  record_size = each((1 << 56) + 1, Int.max_value())
  expect listed("", record_size, [letter], 0) == []
  expect kept_with("", record_size, [letter], :first, 0, 0) == (0, [])
  expect found("", record_size, [letter], "a") fails :bad_sample_size
}

test "of several faults, turning gives the one that keeping does" {
  (records, record_size) = (report()[..each(0, 79, 80)], each(0, 16))
  keys = [both_keys, bad_keys, opposite_keys][each(0..3)]
  (count, scratch_size) = (each(4, 5), each(31, 40))
  _ = kept_with(records, record_size, keys, :first, count, scratch_size) catch expected {
    _ = turned_with(records, record_size, keys, count, scratch_size) catch refusal {
      expect refusal == expected
      return
    }

    panic("only keeping was refused")
  }

  expect turned_with(records, record_size, keys, count, scratch_size).1 == [4, 3, 2, 1, 0]
}
