// Sorts entries. An entry is a word with some bits of a record's rank at the top, and the record's
// position at the bottom. So no two are equal, and those whose ranks tie sort by position.

part proofs/radix

import ./scratch { set_word, word_at, words_of }
import ./tallies {
  dealt_is_permutation, is_dealt, next_is_free, origin_is, start_of, tally, tally_below,
}

const wide_digit_bits = 11
const digit_bits = 9
const max_digits = 4

// Up to this many entries are left to an insertion sort.
const few = 24

// More entries than this don't stay in the cache, so one wide pass divides them first.
const max_cached = 1 << 16

// Passes are added until the digits could take about this many values for each entry.
const values_per_entry = 8.0

// A counter for each value of one wide digit, or of several others. One table serves a whole sort.
pub type Counters = [Size; 1 << wide_digit_bits]

pub fn new_counters() -> Counters { [0; 1 << wide_digit_bits] }

// An entry without its low bits.
pub spec fn above(entry: u64, low_bits: Int) -> u64 {
  opaque

  if low_bits >= 64 { 0 } else { entry >> max(low_bits, 0) }
}

// Entries that agree from bit `top` up are in order, by their bits from `low` up.
pub spec fn is_ordered(entries: [u64], top: Int, low: Int) -> Bool {
  every j in 0..entries.size {
    every i in 0..j {
      above(entries[i], top) != above(entries[j], top)
        or above(entries[i], low) <= above(entries[j], low)
    }
  }
}

pub spec fn is_ascending(entries: [u64]) -> Bool {
  every j in 0..entries.size {
    every i in 0..j { entries[i] <= entries[j] }
  }
}

// The entries up to `end` have had passes, and are in order but for their low `shift` bits.
data Level { end: Size, shift: Int }

// Each level has a smaller shift than the one around it, so no more than this can be waiting.
type Levels = [Level; 64]

// Sorts entries, among which those whose ranks tie already come in order of position.
pub fn sort_entries(
  edit entries: [u64],
  position_bits: Int,
  edit spare: [u8],
  edit counters: Counters,
) {
  proved require 0 <= position_bits < 64,
    is_ordered(entries, position_bits, 0),
    spare.size >= 8 * entries.size
  claim is_ascending(entries) and is_permutation(entries, old entries)

  if entries.size <= few { return insertion_sort(edit entries) }

  if entries.is_sorted() { return }  // They are if all their ranks tie.

  shift = sort_roughly(edit entries, position_bits, edit spare, edit counters, proof_only(64))
  if shift > 0 {
    sort_low_bits(edit entries, shift, position_bits, edit spare, edit counters)
  }
}

// Makes passes over the top bits that vary, which are below bit `top`. Returns how many low bits
// the entries may still be out of order in.
inline fn sort_roughly(
  edit entries: [u64],
  position_bits: Int,
  edit spare: [u8],
  edit counters: Counters,
  top: ProofOnly<Int>,
) -> Int {
  proved require 0 <= position_bits < 64,
    is_ordered(entries, position_bits, 0),
    spare.size >= 8 * entries.size
  proved require entries.size > few, not entries.is_sorted(), is_run(entries, top), 0 <= top <= 64
  claim 0 <= result < top and if result == 0 { is_ascending(entries) }
  claim is_permutation(entries, old entries) and is_ordered(entries, position_bits, 0)

  all_varying = varying_bits(entries)
  varying = all_varying >> position_bits << position_bits
  proof ranks_vary(entries, all_varying, position_bits)
  proof run_varies_below(entries, all_varying.bit_width(), top)
  shift =
    sort_by_top_bits(edit entries, varying, edit spare, edit counters, proof_only(position_bits))
  if shift > varying.trailing_zeros() { return shift }

  proof nothing_is_left(entries, varying, position_bits, shift)
  0
}

// Sorts entries that are in order but for their low `shift` bits. One that's out of order agrees
// with its neighbors in the rest. If many of them do, they get passes of their own, as an inner
// level.
fn sort_low_bits(
  edit entries: [u64],
  shift: Int,
  position_bits: Int,
  edit spare: [u8],
  edit counters: Counters,
) {
  proved require 0 <= position_bits < 64,
    is_ordered(entries, position_bits, 0),
    spare.size >= 8 * entries.size
  proved require entries.size > 0, 0 <= shift < 64
  claim is_ascending(entries) and is_permutation(entries, old entries)

  var level = Level { end: entries.size, shift }, outer: Levels = [level; 64], depth = 0

  // What's left of the level begins at `first`, and the entries before `at` are in order.
  var first = 0, at = 1
  loop {
    invariant 0 <= first < level.end <= entries.size and max(first, 1) <= at <= level.end
    invariant are_nested(outer, depth, level, entries.size)
    invariant is_ordered(entries, position_bits, 0)

    // The levels only save time, since this alone makes the result right.
    invariant is_ascending(entries[..at]) and is_permutation(entries, old entries)
    decreases (entries.size - first, level.shift, entries.size - at)

    spec before = entries
    at = next_descent(entries[..level.end], at)
    if at == level.end {
      if depth == 0 { return }

      depth -= 1
      (level, first) = (outer[depth], at)
    } else if long_run(entries[..level.end], first, at, level.shift) is some((start, end)) {
      if end < level.end {
        outer[depth] = level
        depth += 1
      }

      edit run = entries[start..end]
      left =
        sort_roughly(edit run, position_bits, edit spare, edit counters, proof_only(level.shift))
      proof range_stays_stable(entries, before, start, end, position_bits)
      (level, first, at) = (Level { end, shift: left }, start, max(start, 1))
    } else {
      insert(edit entries, at)
      proof range_stays_stable(entries, before, 0, at + 1, position_bits)
      at += 1
    }
  }
}

// The entry at `at` is out of order. If it and many before it agree, but for their low bits, this
// returns the start and end of their run. It looks no further back than `first`.
inline fn long_run(entries: [u64], first: Size, at: Size, low_bits: Int) -> (Size, Size)? {
  proved require 1 <= at < entries.size,
    0 <= low_bits < 64,
    is_ascending(entries[..at]),
    entries[at] < entries[at - 1]
  claim if result is some((start, end)) {
    first <= start <= at - few
      and at < end <= entries.size
      and is_run(entries[start..end], low_bits)
      and not entries[start..end].is_sorted()
  }

  entry = entries[at]
  if at - first < few or (entry ^ entries[at - few]) >> low_bits != 0 { return none }

  // The passes have seen to this, but testing it keeps the levels' order out of the proof.
  if (entry ^ entries[at - 1]) >> low_bits != 0 { return none }

  proof ends_agree(entries[at - few..at], entry, low_bits)
  var start = at - few
  while start > first and (entry ^ entries[start - 1]) >> low_bits == 0 {
    proof same_above(entry, entries[start - 1], low_bits)
    start -= 1
  }

  (start, run_end(entries, at, low_bits))
}

inline fn next_descent(entries: [u64], from: Size) -> Int {
  require from >= 1
  proved require from <= entries.size, is_ascending(entries[..from])
  claim from <= result <= entries.size and is_ascending(entries[..result])
  claim result == entries.size or entries[result] < entries[result - 1]

  for at in from..entries.size {
    if entries[at] < entries[at - 1] { return at }
  }

  entries.size
}

// Returns the first entry from `start` on that agrees with the next, but for their low bits. If
// there's none, it returns the count of entries.
pub inline fn next_tie(entries: [u64], start: Size, low_bits: Int) -> Int {
  proved require start <= entries.size, 0 <= low_bits < 64
  claim start <= result <= entries.size
  claim result == entries.size
    or (result + 1 < entries.size
      and above(entries[result], low_bits) == above(entries[result + 1], low_bits))
  claim every at in start..min(result, entries.size - 1) {
    above(entries[at], low_bits) != above(entries[at + 1], low_bits)
  }

  limit = u64(1) << low_bits
  for at in start..entries.size - 1 {
    if entries[at] ^ entries[at + 1] < limit { return at }
  }

  entries.size
}

// Returns the end of the run of entries that agree with entries[start], but for their low bits.
pub inline fn run_end(entries: [u64], start: Int, low_bits: Int) -> Int {
  spec top = above(entries[start], low_bits)

  proved require 0 <= start < entries.size, 0 <= low_bits < 64
  claim start < result <= entries.size
    and every at in start..result { above(entries[at], low_bits) == top }
  claim result == entries.size or above(entries[result], low_bits) != top

  var end = start + 1
  while end < entries.size and (entries[end] ^ entries[start]) >> low_bits == 0 {
    proof same_above(entries[end], entries[start], low_bits)
    end += 1
  }

  proof if end < entries.size { same_above(entries[end], entries[start], low_bits) }
  end
}

simd fn varying_bits(entries: [u64]) -> u64 {
  require entries.size > 0
  claim every entry in entries { is_within(entry ^ entries[0], result) }
  claim result == 0
    or any entry in entries { (entry ^ entries[0]).bit_width() == result.bit_width() }

  first = entries[0]
  var varying: u64 = 0
  for entry in entries {
    proof bits_are_added(varying, entry ^ first)
    varying |= entry ^ first
  }

  varying
}

// Chooses digits from the highest bits that vary, until they tell most of the entries apart, and
// makes a stable pass for each from the lowest. Returns how many low bits it hasn't sorted by.
simd fn sort_by_top_bits(
  edit entries: [u64],
  varying: u64,
  edit spare: [u8],
  edit counters: Counters,
  position_bits: ProofOnly<Int>,
) -> Int {
  require varying != 0, spare.size >= 8 * entries.size
  proved require 0 <= position_bits < 64,
    entries.size > few,
    is_ordered(entries, position_bits, 0),
    vary_in(entries, varying, position_bits)
  claim 0 <= result < varying.bit_width() and is_permutation(entries, old entries)
  claim is_ordered(entries, 64, result) and is_ordered(entries, position_bits, 0)

  is_cached = entries.size <= max_cached
  bits = if is_cached {
    min(u64(entries.size).bit_width() - 1, digit_bits)
  } else {
    wide_digit_bits
  }

  var shifts = [0; max_digits], digit_count = 0, left = varying, values = 1.0
  loop {
    invariant 0 <= digit_count < max_digits
      and left != 0
      and left == left_after(varying, shifts, digit_count)
    invariant every digit in 0..digit_count { is_digit(varying, shifts, bits, digit) }
    invariant every digit in 0..digit_count {
      are_starts(counters_for(counters, digit, bits), entries, shifts[digit], bits)
    }

    invariant every digit in 0..digit_count {
      shifts[digit_count - 1] <= shifts[digit] < varying.bit_width()
    }

    spec before = counters
    shift = max(left.bit_width() - bits, 0)
    values *= count_digit(entries, shift, bits, edit counters.chunk(digit_count, 1 << bits))
    proof counters_are_kept(counters, before, digit_count, bits)
    proof if digit_count > 0 {
      masks_narrow(varying, shifts[digit_count - 1], 0)
      masks_narrow(varying, shifts[digit_count - 1], shift)
    }

    left &= (u64(1) << shift) - 1
    shifts[digit_count] = shift
    digit_count += 1

    has_enough = left == 0 or values >= values_per_entry * F64(entries.size)
    if has_enough or digit_count == max_digits or not is_cached { break }
  }

  spec low = shifts[digit_count - 1]
  edit words = spare[..8 * entries.size]
  var is_in_spare = false
  for digit in reverse 0..digit_count {
    spec current = if is_in_spare { words_of(words) } else { entries }

    invariant is_permutation(current, old entries) and is_ordered(current, position_bits, 0)
    invariant is_ordered(current, if digit == 0 { 64 } else { shifts[digit - 1] }, low)
    invariant every later in 0..digit {
      are_starts(counters_for(counters, later, bits), old entries, shifts[later], bits)
    }

    spec before = counters
    spec unsorted = if is_in_spare { words_of(words) } else { entries }
    shift = shifts[digit]
    proof starts_stay(counters_for(counters, digit, bits), old entries, unsorted, shift, bits)
    edit starts = counters.chunk(digit, 1 << bits)
    if is_in_spare {
      pass_from_spare(words, shift, bits, edit starts, edit entries)
    } else {
      pass_to_spare(entries, shift, bits, edit starts, edit words)
    }

    is_in_spare = not is_in_spare
    spec sorted = if is_in_spare { words_of(words) } else { entries }
    proof counters_are_kept(counters, before, digit, bits)
    proof digit_is_sorted(
      sorted,
      unsorted,
      old entries,
      varying,
      shifts,
      bits,
      digit,
      low,
      position_bits,
    )
  }

  if is_in_spare {
    for at in 0..entries.size { entries[at] = word_at(words, at) }
    prove entries == words_of(words)
  }

  shifts[digit_count - 1]
}

inline fn pass_to_spare(
  entries: [u64],
  shift: Int,
  bits: Int,
  edit starts: [Size],
  edit spare: [u8],
) {
  spec digits = digits_of(entries, shift, bits)

  proved require are_starts(starts, entries, shift, bits), spare.size == 8 * entries.size
  claim is_dealt(words_of(spare), entries, digits, entries.size)

  mask = (u64(1) << bits) - 1
  for at, entry in entries {
    invariant are_next(starts, digits, at) and is_dealt(words_of(spare), entries, digits, at)

    proof next_is_free(digits, at)
    edit next = starts[(entry >> shift) & mask]
    to = next
    spare.prefetch(8 * (to + 8))
    set_word(edit spare, to, entry)
    next = to + 1
  }
}

inline fn pass_from_spare(
  spare: [u8],
  shift: Int,
  bits: Int,
  edit starts: [Size],
  edit entries: [u64],
) {
  spec digits = digits_of(words_of(spare), shift, bits)

  proved require are_starts(starts, words_of(spare), shift, bits), spare.size == 8 * entries.size
  claim is_dealt(entries, words_of(spare), digits, entries.size)

  mask = (u64(1) << bits) - 1
  for at in 0..entries.size {
    invariant are_next(starts, digits, at) and is_dealt(entries, words_of(spare), digits, at)

    proof next_is_free(digits, at)
    entry = word_at(spare, at)
    edit next = starts[(entry >> shift) & mask]
    to = next
    (entries[to], next) = (entry, to + 1)
  }
}

// Sets `starts` to where the entries with each value of the digit will start. Returns how many
// values an evenly spread digit would need, to have as few ties as this one.
inline fn count_digit(entries: [u64], shift: Int, bits: Int, edit starts: [Size]) -> F64 {
  spec digits = digits_of(entries, shift, bits)

  require 0 <= shift < 64, 0 <= bits <= wide_digit_bits, starts.size == 1 << bits
  claim are_starts(starts, entries, shift, bits)

  mask = (u64(1) << bits) - 1
  starts.fill(0)
  for at, entry in entries {
    invariant every digit in 0..starts.size { starts[digit] == tally(digits, digit, at) }

    starts[(entry >> shift) & mask] += 1
  }

  var start = 0, pairs = 0.0
  for digit, edit counter in starts {
    invariant start == start_of(digits, digit)
    invariant every other in 0..starts.size {
      starts[other]
        == if other < digit { start_of(digits, other) } else { tally(digits, other, digits.size) }
    }

    pairs += F64(counter) * F64(counter)
    (counter, start) = (start, start + counter)
  }

  F64(entries.size) * F64(entries.size) / pairs
}

fn insertion_sort(edit entries: [u64]) {
  claim is_ascending(entries) and is_permutation(entries, old entries)

  for next in 1..entries.size { insert(edit entries, next) }
}

// Moves an entry back to its place among those before it, which are in order.
inline fn insert(edit entries: [u64], from: Int) {
  proved require 0 <= from < entries.size, is_ascending(entries[..from])
  claim is_ascending(entries[..from + 1])
    and is_permutation(entries[..from + 1], (old entries)[..from + 1])
  claim entries[from + 1..] == (old entries)[from + 1..] and is_permutation(entries, old entries)

  entry = entries[from]
  var at = from
  while at > 0 and entries[at - 1] > entry {
    invariant 0 <= at <= from and every i in 0..entries.size {
      i == at
        or if at < i <= from {
          entries[i] == (old entries)[i - 1] and entries[i] > entry
        } else {
          entries[i] == (old entries)[i]
        }
    }

    entries[at] = entries[at - 1]
    at -= 1
  }

  entries[at] = entry
  prove entries[..from + 1] == (old entries)[..at] + [entry] + (old entries)[at..from]
  proof range_is_permuted(entries, old entries, 0, from + 1)
}
