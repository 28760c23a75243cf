// Sorts entries. An entry is a word with some bits of a record's rank at the top, and the record's
// position at the bottom. So no two are equal, and those whose ranks tie sort by position.

import ./scratch { set_word, word_at }

const wide_digit_bits = 11
const digit_bits = 9
const max_digits = 4

// Up to this many entries are left to an insertion sort.
const few = 24

// More entries than this don't stay in the cache, so one wide pass divides them first.
const max_cached = 1 << 16

// Passes are added until the digits could take about this many values for each entry.
const values_per_entry = 8.0

// A counter for each value of one wide digit, or of several others. One table serves a whole sort.
pub type Counters = [Size; 1 << wide_digit_bits]

pub fn new_counters() -> Counters { [0; 1 << wide_digit_bits] }

// Sorts entries, among which those whose ranks tie already come in order of position.
pub fn sort_entries(
  edit entries: [u64],
  position_bits: Int,
  edit spare: [u8],
  edit counters: Counters,
) {
  if entries.size <= few { return insertion_sort(edit entries) }

  if entries.is_sorted() { return }  // They are if all their ranks tie.

  varying = varying_bits(entries) >> position_bits << position_bits
  shift = sort_by_top_bits(edit entries, varying, edit spare, edit counters)
  if shift <= varying.trailing_zeros() { return }

  // An entry that's out of order agrees with its neighbors in those bits. If many of them do, they
  // get passes of their own.
  var at = next_descent(entries, 1)
  while at < entries.size {
    if at >= few and (entries[at] ^ entries[at - few]) >> shift == 0 {
      var start = at - few
      while start > 0 and (entries[at] ^ entries[start - 1]) >> shift == 0 { start -= 1 }
      end = run_end(entries, at, shift)
      sort_entries(edit entries[start..end], position_bits, edit spare, edit counters)
      at = end - 1
    } else {
      insert(edit entries, at)
    }

    at = next_descent(entries, at + 1)
  }
}

inline fn next_descent(entries: [u64], from: Size) -> Int {
  require from >= 1

  for at in from..entries.size {
    if entries[at] < entries[at - 1] { return at }
  }

  entries.size
}

// Returns the first entry from `start` on that agrees with the next, but for their low bits. If
// there's none, it returns the count of entries.
pub inline fn next_tie(entries: [u64], start: Size, low_bits: Int) -> Int {
  limit = u64(1) << low_bits
  for at in start..entries.size - 1 {
    if entries[at] ^ entries[at + 1] < limit { return at }
  }

  entries.size
}

// Returns the end of the run of entries that agree with entries[start], but for their low bits.
pub inline fn run_end(entries: [u64], start: Int, low_bits: Int) -> Int {
  var end = start + 1
  while end < entries.size and (entries[end] ^ entries[start]) >> low_bits == 0 { end += 1 }
  end
}

simd fn varying_bits(entries: [u64]) -> u64 {
  first = entries[0]
  var varying: u64 = 0
  for entry in entries { varying |= entry ^ first }
  varying
}

// Chooses digits from the highest bits that vary, until they tell most of the entries apart, and
// makes a stable pass for each from the lowest. Returns how many low bits it hasn't sorted by.
simd fn sort_by_top_bits(
  edit entries: [u64],
  varying: u64,
  edit spare: [u8],
  edit counters: Counters,
) -> Int {
  require varying != 0, spare.size >= 8 * entries.size

  is_cached = entries.size <= max_cached
  bits = if is_cached {
    min(u64(entries.size).bit_width() - 1, digit_bits)
  } else {
    wide_digit_bits
  }

  mask = (u64(1) << bits) - 1

  var shifts = [0; max_digits], digit_count = 0, left = varying, values = 1.0
  while left != 0 and values < values_per_entry * F64(entries.size) {
    shift = max(left.bit_width() - bits, 0)
    values *= count_digit(entries, shift, mask, edit counters.chunk(digit_count, 1 << bits))
    left &= (u64(1) << shift) - 1
    shifts[digit_count] = shift
    digit_count += 1
    if digit_count == max_digits or not is_cached { break }
  }

  var is_in_spare = false
  for digit in reverse 0..digit_count {
    shift = shifts[digit]
    edit starts = counters.chunk(digit, 1 << bits)
    if is_in_spare {
      for at in 0..entries.size {
        entry = word_at(spare, at)
        edit next = starts[(entry >> shift) & mask]
        to = next
        (entries[to], next) = (entry, to + 1)
      }
    } else {
      for entry in entries {
        edit next = starts[(entry >> shift) & mask]
        to = next
        spare.prefetch(8 * (to + 8))
        set_word(edit spare, to, entry)
        next = to + 1
      }
    }

    is_in_spare = not is_in_spare
  }

  if is_in_spare {
    for at in 0..entries.size { entries[at] = word_at(spare, at) }
  }

  shifts[digit_count - 1]
}

// Sets `starts` to where the entries with each value of the digit will start. Returns how many
// values an evenly spread digit would need, to have as few ties as this one.
inline fn count_digit(entries: [u64], shift: Int, mask: u64, edit starts: [Size]) -> F64 {
  require 0 <= shift < 64, mask < starts.size

  starts.fill(0)
  for entry in entries { starts[(entry >> shift) & mask] += 1 }

  var start = 0, pairs = 0.0
  for edit counter in starts {
    pairs += F64(counter) * F64(counter)
    (counter, start) = (start, start + counter)
  }

  F64(entries.size) * F64(entries.size) / pairs
}

fn insertion_sort(edit entries: [u64]) {
  for next in 1..entries.size { insert(edit entries, next) }
}

// Moves an entry back to its place among those before it, which are in order.
inline fn insert(edit entries: [u64], from: Int) {
  entry = entries[from]
  var at = from
  while at > 0 and entries[at - 1] > entry {
    entries[at] = entries[at - 1]
    at -= 1
  }

  entries[at] = entry
}
