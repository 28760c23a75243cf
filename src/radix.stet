// Sorts entries. An entry is a word with some bits of a record's rank at the top, and the record's
// position at the bottom. So no two are equal, and those whose ranks tie sort by position.

import ./scratch { set_word, word_at }

const max_digit_bits = 11

// Up to this many entries are left to an insertion sort.
const few = 24

// A counter for each value of a digit. One table serves all of a sort's passes.
pub type Counters = [Int; 1 << max_digit_bits]

pub fn new_counters() -> Counters { [0; 1 << max_digit_bits] }

// Sorts entries that come in order of position. Each pass splits them by the highest bits that vary
// among them, and the more entries there are, the more bits it takes.
pub fn sort_entries(
  edit entries: [u64],
  position_bits: Int,
  edit spare: [u8],
  edit counters: Counters,
) {
  if entries.size <= few { return insertion_sort(edit entries) }

  if entries.is_sorted() { return }  // They are if all their ranks tie.

  varying = varying_bits(entries) >> position_bits << position_bits

  lowest = varying.trailing_zeros()
  digit_bits = min(min(u64(entries.size).bit_width(), max_digit_bits), varying.bit_width() - lowest)
  shift = varying.bit_width() - digit_bits
  distribute(edit entries, shift, edit spare, edit counters[..1 << digit_bits])
  if shift == lowest { return }

  // A large bucket gets passes of its own. The small ones between those are finished together.
  var sorted = 0, at = 0
  while at + few < entries.size {
    if (entries[at] ^ entries[at + few]) >> shift != 0 {
      at += 1
      continue
    }

    end = run_end(entries, at, shift)
    insertion_sort(edit entries[sorted..at])
    sort_entries(edit entries[at..end], position_bits, edit spare, edit counters)
    (sorted, at) = (end, end)
  }

  insertion_sort(edit entries[sorted..])
}

// Returns the end of the run of entries that agree with entries[start], but for their low bits.
pub inline fn run_end(entries: [u64], start: Int, low_bits: Int) -> Int {
  var end = start + 1
  while end < entries.size and (entries[end] ^ entries[start]) >> low_bits == 0 { end += 1 }
  end
}

fn varying_bits(entries: [u64]) -> u64 {
  first = entries[0]
  var varying: u64 = 0
  for entry in entries { varying |= entry ^ first }
  varying
}

// One stable radix pass, by the digit at `shift` that has a value for each counter.
fn distribute(edit entries: [u64], shift: Int, edit spare: [u8], edit counters: [Int]) {
  require 0 <= shift < 64, counters.size >= 1

  mask = u64(counters.size - 1)
  counters.fill(0)
  for entry in entries { counters[(entry >> shift) & mask] += 1 }

  var start = 0
  for edit counter in counters { (counter, start) = (start, start + counter) }

  for entry in entries {
    edit next = counters[(entry >> shift) & mask]
    spare.prefetch(8 * (next + 8))
    set_word(edit spare, next, entry)
    next += 1
  }

  for at in 0..entries.size { entries[at] = word_at(spare, at) }
}

fn insertion_sort(edit entries: [u64]) {
  for next in 1..entries.size {
    entry = entries[next]
    var at = next
    while at > 0 and entries[at - 1] > entry {
      entries[at] = entries[at - 1]
      at -= 1
    }

    entries[at] = entry
  }
}
