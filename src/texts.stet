// Works on texts 32 bytes at a time, with vectors.

part proofs/texts

import masks
import ./bit_laws { lowest_bit }
import ./item_laws { item_bytes }
import ./items { copy_item }
import ./rank_strings { text_byte }
import ./rules { items_of, text }
import ./scratch { set_word16, word16_at, words16_of }
import ./strings { byte_at }

pub const row_size = 32

pub type Row = [u8; row_size]

// Returns the 32 bytes at `at`, with zeros for any that are past the end.
inline fn load_row(records: [u8], at: Size) -> Row {
  proved require at <= records.size
  claim every k in 0..row_size { result[k] == byte_at(records, at + k) }

  if at + row_size > records.size { return padded_row(records[at..]) }

  var row: Row = [0; row_size]
  row.copy_from(records[at..at + row_size])
  row
}

fn padded_row(bytes: [u8]) -> Row {
  require bytes.size <= row_size
  claim every k in 0..row_size { result[k] == byte_at(bytes, k) }

  var row: Row = [0; row_size]
  row[..bytes.size].copy_from(bytes)
  row
}

// The row has this text, with zeros from its end on.
pub spec fn is_row_of(row: [u8], bytes: [u8]) -> Bool {
  opaque

  row.size == row_size and every k in 0..row_size { row[k] == text_byte(bytes, k) }
}

// Returns the text at `at`, which has at most `size` bytes, with zeros from its end on.
pub inline fn text_row(records: [u8], at: Size, size: Int) -> Row {
  require 1 <= size <= row_size, at + size <= records.size
  claim is_row_of(result, records[at..at + size])

  var row = load_row(records, at)
  spec loaded = row
  zeros = masks.bitmask_x32(k => row[k] == 0)
  length = u8((u64(zeros) | (u64(1) << size)).trailing_zeros())

  // The length is that of the text, and so it fits in a byte.
  proof {
    lowest_bit(zeros)
    stop_is_added(zeros, size)
  }

  for k in 0..row_size {
    row[k] = if u8(k) < length { row[k] } else { 0 }
  }

  proof row_is_cut(row, loaded, records[at..at + size], length)
  row
}

// Compares the texts that start at `a_start` and `b_start`, as strncmp does. Returns whether they
// differ, and whether the first is the greater.
pub inline fn compare_texts(
  a: [u8],
  a_start: Size,
  b: [u8],
  b_start: Size,
  size: Int,
) -> (Bool, Bool) {
  spec first = a[a_start..a_start + size]
  spec second = b[b_start..b_start + size]

  proved require size >= 1, a_start + size <= a.size, b_start + size <= b.size
  claim result.0 == (text(first) != text(second)) and result.1 == (text(second) < text(first))

  var done: Size = 0
  loop {
    invariant done < size and every at in 0..done { first[at] == second[at] and first[at] != 0 }

    (x, y) = (load_row(a, a_start + done), load_row(b, b_start + done))
    inside = u32.max_value() >> (row_size - min(size - done, row_size))
    differences = masks.bitmask_x32(k => x[k] != y[k]) & inside
    stops = differences | masks.bitmask_x32(k => x[k] == 0)

    spec count = min(size - done, row_size)
    prove every k in 0..32 { has_bit(differences, k) == (k < count and x[k] != y[k]) }
    spec stop = stops.trailing_zeros()
    proof lowest_bit(stops)

    if stops != 0 or size - done <= row_size {
      first_difference = differences & (stops ^ (stops -% 1))
      greater = masks.bitmask_x32(k => x[k] > y[k])
      proof first_stop(differences, stops, greater)
      proof texts_stop(first, second, done + min(stop, count))
      return (first_difference != 0, first_difference & greater != 0)
    }

    done += row_size
  }
}

// Gives each different text a number, in the order that they're met.
//
// A slot has 16 bits, for a text's number plus 1. Half of the slots at least are left empty.
pub data Dictionary { capacity: Size, slot_bits: Int }
  where capacity < 1 << 15 and 1 <= slot_bits <= 16

// A search that's longer than this is given up, so that texts whose hashes collide can't be slow.
const max_probes = 40

// Returns the largest dictionary of up to `most` texts whose rows and slots fit in `room` bytes,
// with `extra` more for each text.
pub fn Dictionary.new(most: Size, room: Size, extra: Size) -> Dictionary {
  claim result.capacity <= most and result.capacity * (row_size + 8 + extra) <= room
  claim 2 << result.slot_bits <= max(8 * result.capacity, 4)

  capacity = min(min(most, (1 << 15) - 1), room / (row_size + 8 + extra))
  Dictionary { capacity, slot_bits: u64(capacity).bit_width() + 1 }
}

pub fn Dictionary.rows_size(self) -> Size { row_size * @capacity }

pub fn Dictionary.slots_size(self) -> Size { 2 << @slot_bits }

// Numbers the text `row_of(k)`, for each k that `numbers` has 16 bits for, and copies each new text
// to `rows`. Returns how many there are, or none if they seldom repeat.
pub inline fn Dictionary.number_texts(
  self,
  row_of: fn(Size) -> Row,
  edit numbers: [u8],
  edit rows: [u8],
  edit slots: [u8],
) -> Size? {
  require rows.size >= @rows_size(), slots.size >= @slots_size()
  claim if result is some(count) {
    count <= @capacity
      and are_distinct(items_of(rows, row_size), count)
      and every k in 0..numbers.size / 2 {
        words16_of(numbers)[k] < count
          and items_of(rows, row_size)[Int(words16_of(numbers)[k])] == row_of(k)
      }
  }

  slots.fill(0)
  total = numbers.size / 2

  var count: Size = 0
  spec var known: List<Row> = []
  for k in 0..total {
    invariant count <= @capacity
      and known.size == count
      and are_stored(known, rows)
      and are_distinct(known, count)
    invariant @has_all(known, words16_of(slots))
    invariant every done in 0..k {
      words16_of(numbers)[done] < count and known[Int(words16_of(numbers)[done])] == row_of(done)
    }

    row = row_of(k)
    var slot = @first_slot(row), found = word16_at(slots, slot), probes = 0
    while found != 0 and not is_row(rows, found - 1, row) {
      invariant 0 <= probes <= max_probes
        and slot == @slot_after(row, probes)
        and 0 <= slot < slots.size / 2
        and found == words16_of(slots)[slot]
      invariant @has_passed(known, words16_of(slots), row, probes)

      probes += 1
      if probes > max_probes { return none }

      slot = (slot + 1) & ((1 << @slot_bits) - 1)
      found = word16_at(slots, slot)
    }

    if found == 0 {
      is_mostly_new = count > total / 8 and count > k - k / 32
      if count == @capacity or is_mostly_new { return none }

      proof @row_is_new(known, words16_of(slots), row, probes)
      copy_item(row, 0, edit rows, count, row_size)
      proof item_bytes(row, row_size, 0)
      spec known = known + [row]
      count += 1
      found = count
      set_word16(edit slots, slot, u16(found))
    }

    set_word16(edit numbers, k, u16(found - 1))
  }

  count
}

inline fn Dictionary.first_slot(self, row: Row) -> Int { Int(hash(row) >> (64 - @slot_bits)) }

pub spec fn are_distinct<T: Exact>(rows: [T], count: Int) -> Bool {
  count <= rows.size and every j in 0..count {
    every i in 0..j { not identical(rows[i], rows[j]) }
  }
}

inline fn is_row(rows: [u8], number: Size, row: Row) -> Bool {
  proved require number < items_of(rows, row_size).size
  claim result == (items_of(rows, row_size)[number] == row)

  other = rows.chunk(number, row_size)
  differences = masks.bitmask_x32(k => other[k] != row[k])
  differences == 0
}

// Only the top bits are well mixed.
inline fn hash(row: Row) -> u64 {
  (row.load_le64(0) *% 0x9e37_79b9_7f4a_7c15)
    +% (row.load_le64(8) *% 0xbf58_476d_1ce4_e5b9)
    +% (row.load_le64(16) *% 0x94d0_49bb_1331_11eb)
    +% (row.load_le64(24) *% 0xd6e8_feb8_6659_fd93)
}
