// Lemmas for the proofs about texts.

part of texts

proof fn first_stop(differences: u32, stops: u32, greater: u32) {
  require every k in 0..32 {
    if has_bit(differences, k) { has_bit(stops, k) }
  }

  spec (first, stop) = (differences & (stops ^ (stops -% 1)), stops.trailing_zeros())
  claim (first != 0) == has_bit(differences, stop)
  claim (first & greater != 0) == (has_bit(differences, stop) and has_bit(greater, stop))
}

// Two texts compare as their bytes do, where they first differ or end.
proof fn texts_stop(x: [u8], y: [u8], stop: Int) {
  require x.size == y.size,
    0 <= stop <= x.size,
    every at in 0..stop { x[at] == y[at] and x[at] != 0 }
  require stop == x.size or x[stop] != y[stop] or x[stop] == 0
  claim (text(x) != text(y)) == (stop < x.size and x[stop] != y[stop])
  claim (text(y) < text(x)) == (stop < x.size and x[stop] > y[stop])

  less_past(text(y), text(x), stop)
}

proof fn stop_is_added(zeros: u32, size: Int) {
  require 1 <= size <= 32
  claim (u64(zeros) | (u64(1) << size)).trailing_zeros() == min(zeros.trailing_zeros(), size) by {
    cases size
  }
}

proof fn row_is_cut(row: [u8], loaded: [u8], bytes: [u8], length: Int) {
  require row.size == row_size,
    loaded.size == row_size,
    0 <= length <= bytes.size <= row_size,
    loaded[..bytes.size] == bytes
  require length == bytes.size or loaded[length] == 0, every k in 0..length { loaded[k] != 0 }
  require every k in 0..row_size {
    row[k] == if k < length { loaded[k] } else { 0 }
  }

  claim is_row_of(row, bytes)
}

spec fn are_stored(known: [Row], rows: [u8]) -> Bool {
  known.size <= items_of(rows, row_size).size
    and every n in 0..known.size { items_of(rows, row_size)[n] == known[n] }
}

// The slot that a search for this row has reached, after passing this many.
spec fn Dictionary.slot_after(self, row: Row, probes: Int) -> Int {
  decreases probes
  claim 0 <= result < 1 << @slot_bits

  if probes <= 0 {
    @first_slot(row)
  } else {
    (@slot_after(row, probes - 1) + 1) & ((1 << @slot_bits) - 1)
  }
}

spec fn Dictionary.found_after(self, slots: [u64], row: Row, probes: Int) -> Int {
  slots.get(@slot_after(row, probes)) else 0
}

// A search for the row reaches its number before any empty slot.
spec fn Dictionary.has_row(self, slots: [u64], row: Row, number: Int) -> Bool {
  opaque

  any probes in 0..max_probes + 1 {
    @found_after(slots, row, probes) == number + 1
      and every passed in 0..probes { @found_after(slots, row, passed) != 0 }
  }
}

spec fn Dictionary.has_all(self, known: [Row], slots: [u64]) -> Bool {
  (every found in slots { found <= known.size })
    and every n in 0..known.size { @has_row(slots, known[n], n) }
}

// The slots that the search has passed are all for other rows.
spec fn Dictionary.has_passed(self, known: [Row], slots: [u64], row: Row, probes: Int) -> Bool {
  every passed in 0..probes {
    found = @found_after(slots, row, passed)
    1 <= found <= known.size and known[found - 1] != row
  }
}

// A search that reaches an empty slot is for a new row, and later ones will find it there.
proof fn Dictionary.row_is_new(self, known: [Row], slots: [u64], row: Row, probes: Int) {
  spec slot = @slot_after(row, probes)

  require @has_all(known, slots), @has_passed(known, slots, row, probes), 0 <= probes <= max_probes
  require slot < slots.size, slots[slot] == 0, known.size < 1 << 15

  claim every n in 0..known.size { known[n] != row }
  claim @has_all(known + [row], slots.with_item_at(slot, u64(known.size + 1)))

  spec after = slots.with_item_at(slot, u64(known.size + 1))
  prove every n in 0..known.size { known[n] != row } by { unfold @has_row(slots, known[n], n) }
  prove every n in 0..known.size { @has_row(after, known[n], n) } by {
    unfold @has_row(slots, known[n], n)
  }

  prove @found_after(after, row, probes) == known.size + 1
}
