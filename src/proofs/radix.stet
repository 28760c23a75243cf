// Terms and lemmas for the proof that the radix passes sort entries.

part of radix

pub proof fn same_above(a: u64, b: u64, low_bits: Int) {
  require 0 <= low_bits < 64
  claim ((a ^ b) >> low_bits == 0) == (above(a, low_bits) == above(b, low_bits))
  claim (a ^ b < u64(1) << low_bits) == (above(a, low_bits) == above(b, low_bits))
}

pub proof fn above_keeps_order(a: u64, b: u64, low_bits: Int) {
  claim if a <= b { above(a, low_bits) <= above(b, low_bits) }
  claim above(a, 0) == a and above(b, 0) == b and above(a, 64) == 0 and above(b, 64) == 0
}

pub spec fn is_within(bits: u64, all: u64) -> Bool {
  opaque

  bits & ~all == 0
}

pub proof fn bits_are_added(all: u64, more: u64) {
  claim is_within(more, all | more)
  claim every bits: u64 {
    if is_within(bits, all) { is_within(bits, all | more) }
  }

  claim (all | more).bit_width() == max(all.bit_width(), more.bit_width())
}

// The two entries' ranks differ only in the bits of `varying`, which are all above the position.
spec fn differ_in(a: u64, b: u64, varying: u64, position_bits: Int) -> Bool {
  opaque

  0 <= position_bits < 64
    and varying >> position_bits <<% position_bits == varying
    and ((a ^ b) & ~varying) >> position_bits == 0
}

spec fn vary_in(entries: [u64], varying: u64, position_bits: Int) -> Bool {
  every a in entries {
    every b in entries { differ_in(a, b, varying, position_bits) }
  }
}

proof fn ranks_vary(entries: [u64], all: u64, position_bits: Int) {
  require 0 <= position_bits < 64, every entry in entries { is_within(entry ^ entries[0], all) }
  require is_ordered(entries, position_bits, 0), not entries.is_sorted()

  spec varying = all >> position_bits <<% position_bits
  claim vary_in(entries, varying, position_bits)
    and varying != 0
    and varying.bit_width() == all.bit_width()

  low_bits_cleared(all, position_bits, 0)
  prove every a in entries {
    every b in entries { differ_in(a, b, varying, position_bits) }
  } by {
    unfold is_within(a ^ entries[0], all)
    unfold is_within(b ^ entries[0], all)
    unfold differ_in(a, b, varying, position_bits)
  }

  if varying == 0 {
    prove every i in 1..entries.size { entries[i - 1] <= entries[i] } by {
      gap_is_shared(entries[i - 1], entries[i], varying, position_bits, 64, position_bits)
    }
  }
}

// Two entries that agree from bit `top` up also agree below it, down to where they may next differ.
proof fn gap_is_shared(a: u64, b: u64, varying: u64, position_bits: Int, top: Int, low: Int) {
  require differ_in(a, b, varying, position_bits), 0 <= top <= 64, position_bits <= low <= 64
  require (if top == 64 { varying } else { varying & ((u64(1) << top) -% 1) }).bit_width() <= low
  claim if above(a, top) == above(b, top) { above(a, low) == above(b, low) }

  if low < 64 and above(a, top) == above(b, top) {
    spec mask = if top == 64 { u64.max_value() } else { (u64(1) << top) -% 1 }

    same_above(a, b, low)
    zeros_join(a ^ b, varying, mask, low)
  }
}

proof fn zeros_join(bits: u64, varying: u64, mask: u64, low: Int) {
  require 0 <= low < 64,
    bits & mask == bits,
    (bits & ~varying) >> low == 0,
    (varying & mask) >> low == 0
  claim bits >> low == 0 by bits
}

proof fn low_bits_cleared(all: u64, count: Int, mask: u64) {
  require 0 <= count < 64

  spec high = all >> count <<% count
  claim high >> count <<% count == high by bits
  claim high == 0 or high.bit_width() == all.bit_width() by { cases count }
  claim high & mask == 0 or (high & mask).bit_width() > count
}

proof fn masks_narrow(bits: u64, wide: Int, narrow: Int) {
  require 0 <= narrow <= wide < 64

  spec low = bits & ((u64(1) << wide) -% 1)
  claim low & ((u64(1) << narrow) -% 1) == bits & ((u64(1) << narrow) -% 1) by bits
  claim low.bit_width() <= wide
}

// The entries agree, but for their low bits.
spec fn is_run(entries: [u64], low_bits: Int) -> Bool {
  every entry in entries { above(entry, low_bits) == above(entries[0], low_bits) }
}

proof fn run_varies_below(entries: [u64], width: Int, top: Int) {
  require is_run(entries, top), 0 <= top <= 64
  require any entry in entries { (entry ^ entries[0]).bit_width() == width }
  claim width <= top

  if top < 64
      and entries.first_where(entry => (entry ^ entries[0]).bit_width() == width) is some(other) {
    same_above(other, entries[0], top)
  }
}

// If the first and last of some sorted entries agree with another, they all do.
proof fn ends_agree(sorted: [u64], other: u64, low_bits: Int) {
  require sorted.size > 0, is_ascending(sorted), 0 <= low_bits < 64
  require (other ^ sorted[0]) >> low_bits == 0, (other ^ sorted[sorted.size - 1]) >> low_bits == 0
  claim every entry in sorted { above(entry, low_bits) == above(other, low_bits) }

  same_above(other, sorted[0], low_bits)
  same_above(other, sorted[sorted.size - 1], low_bits)
}

// Each level ends before those around it, and the outermost ends at `size`.
spec fn are_nested(outer: Levels, depth: Int, level: Level, size: Int) -> Bool {
  0 <= depth
    and 0 <= level.shift < outer.size - depth
    and (if depth == 0 { level.end } else { outer[0].end }) == size
    and every k in 0..depth {
      0 <= outer[k].shift < outer.size - k
        and level.end < outer[k].end <= size
        and every j in 0..k { outer[k].end < outer[j].end }
    }
}

// No rank varies below the bits that the entries have been sorted by.
proof fn nothing_is_left(entries: [u64], varying: u64, position_bits: Int, shift: Int) {
  require 0 <= position_bits < 64,
    0 <= shift < 64,
    shift <= varying.trailing_zeros(),
    vary_in(entries, varying, position_bits)
  require is_ordered(entries, 64, shift), is_ordered(entries, position_bits, 0)
  claim is_ascending(entries)

  prove varying & ((u64(1) << shift) -% 1) == 0
  prove every j in 0..entries.size {
    every i in 0..j { entries[i] <= entries[j] }
  } by {
    gap_is_shared(entries[i], entries[j], varying, position_bits, shift, position_bits)
  }
}

pub proof fn range_is_permuted(after: [u64], before: [u64], start: Int, end: Int) {
  require 0 <= start <= end <= before.size, after.size == before.size
  require after[..start] == before[..start],
    after[end..] == before[end..],
    is_permutation(after[start..end], before[start..end])
  claim is_permutation(after, before)
  claim every at in start..end {
    any from in start..end { after[at] == before[from] }
  }
}

// Entries whose ranks tie stay in order of position, if those in the range that's moved do.
proof fn range_stays_stable(after: [u64], before: [u64], start: Int, end: Int, position_bits: Int) {
  require 0 <= start < end <= before.size,
    after.size == before.size,
    is_permutation(after[start..end], before[start..end])
  require after[..start] == before[..start], after[end..] == before[end..]
  require is_ordered(before, position_bits, 0),
    is_ordered(after[start..end], position_bits, 0) or is_ascending(after[start..end])
  claim is_ordered(after, position_bits, 0) and is_permutation(after, before)
}

spec fn digit_of(entry: u64, shift: Int, bits: Int) -> Int {
  if 0 <= shift < 64 and 0 <= bits < 64 {
    Int((entry >> shift) & ((u64(1) << bits) -% 1))
  } else {
    0
  }
}

spec fn digits_of(entries: [u64], shift: Int, bits: Int) -> [Int] {
  opaque

  claim result.size == entries.size
    and every at in 0..entries.size { result[at] == digit_of(entries[at], shift, bits) }

  entries.map(entry => digit_of(entry, shift, bits))
}

spec fn are_next(starts: [Size], digits: [Int], done: Int) -> Bool {
  every digit in 0..starts.size {
    starts[digit] == start_of(digits, digit) + tally(digits, digit, done)
  }
}

spec fn are_starts(starts: [Size], entries: [u64], shift: Int, bits: Int) -> Bool {
  0 <= shift < 64
    and 0 <= bits <= wide_digit_bits
    and starts.size == 1 << bits
    and are_next(starts, digits_of(entries, shift, bits), 0)
}

spec fn counters_for(counters: Counters, digit: Int, bits: Int) -> [Size] {
  if bits < 0 {
    []
  } else {
    counters.slice(digit * (1 << bits), (digit + 1) * (1 << bits)) else []
  }
}

proof fn counters_are_kept(after: Counters, before: Counters, digit: Int, bits: Int) {
  require 0 <= bits <= wide_digit_bits, 0 <= digit < max_digits, digit * (1 << bits) <= after.size
  require after[..digit * (1 << bits)] == before[..digit * (1 << bits)]
  claim every other in 0..digit {
    counters_for(after, other, bits) == counters_for(before, other, bits)
  }
}

// The bits that vary below the first `count` digits.
spec fn left_after(varying: u64, shifts: [Int; max_digits], count: Int) -> u64 {
  if 1 <= count <= max_digits and 0 <= shifts[count - 1] < 64 {
    varying & ((u64(1) << shifts[count - 1]) -% 1)
  } else {
    varying
  }
}

// The digit starts with the highest bit that varies and isn't in an earlier one.
spec fn is_digit(varying: u64, shifts: [Int; max_digits], bits: Int, digit: Int) -> Bool {
  left = left_after(varying, shifts, digit)
  0 <= digit < max_digits and left != 0 and shifts[digit] == max(left.bit_width() - bits, 0)
}

proof fn digits_below(entries: [u64], shift: Int, bits: Int, digit: Int, end: Int) {
  require 0 <= end <= entries.size
  decreases end
  claim tally_below(digits_of(entries, shift, bits), digit, end)
    == entries[..end].count(entry => digit_of(entry, shift, bits) < digit)

  if end > 0 { digits_below(entries, shift, bits, digit, end - 1) }
}

// The counts were made before the earlier passes, which only changed the entries' order.
proof fn starts_stay(starts: [Size], before: [u64], after: [u64], shift: Int, bits: Int) {
  require are_starts(starts, before, shift, bits), is_permutation(after, before)
  claim are_starts(starts, after, shift, bits)

  prove every digit in 0..starts.size {
    start_of(digits_of(after, shift, bits), digit)
      == start_of(digits_of(before, shift, bits), digit)
  } by {
    digits_below(before, shift, bits, digit, before.size)
  }
}

proof fn digit_decides(a: u64, b: u64, shift: Int, bits: Int, low: Int, position_bits: Int) {
  require 0 <= low <= shift, 1 <= bits <= wide_digit_bits, 0 <= position_bits <= shift + bits <= 64

  spec (x, y) = (digit_of(a, shift, bits), digit_of(b, shift, bits))
  claim if above(a, shift + bits) == above(b, shift + bits) {
    (if x == y { above(a, shift) == above(b, shift) })
      and (if x < y { above(a, low) <= above(b, low) and a <= b })
  }

  claim if above(a, position_bits) == above(b, position_bits) {
    above(a, shift + bits) == above(b, shift + bits)
  }

  above_keeps_order(a, b, low)
}

// A pass extends the entries' order over its digit, and over the bits above it that don't vary.
proof fn digit_is_sorted(
  sorted: [u64],
  unsorted: [u64],
  first: [u64],
  varying: u64,
  shifts: [Int; max_digits],
  bits: Int,
  digit: Int,
  low: Int,
  position_bits: Int,
) {
  require 1 <= bits <= wide_digit_bits,
    is_digit(varying, shifts, bits, digit),
    digit == 0 or 0 <= shifts[digit - 1] < 64
  require is_permutation(unsorted, first), vary_in(first, varying, position_bits), first.size > 0

  spec (shift, digits) = (shifts[digit], digits_of(unsorted, shifts[digit], bits))
  spec top = if digit == 0 { 64 } else { shifts[digit - 1] }

  require 0 <= low <= shift,
    is_ordered(unsorted, shift, low),
    is_ordered(unsorted, position_bits, 0)
  require is_dealt(sorted, unsorted, digits, unsorted.size)

  claim is_permutation(sorted, first)
    and is_ordered(sorted, top, low)
    and is_ordered(sorted, position_bits, 0)

  dealt_is_permutation(sorted, unsorted, digits)
  low_bits_cleared(
    varying,
    position_bits,
    if digit == 0 { u64.max_value() } else { (u64(1) << top) -% 1 },
  )
  prove 0 <= position_bits <= shift + bits <= 64
  prove vary_in(unsorted, varying, position_bits)
  prove every j in 0..sorted.size {
    every i in 0..j {
      (above(sorted[i], top) != above(sorted[j], top)
          or above(sorted[i], low) <= above(sorted[j], low))
        and (above(sorted[i], position_bits) != above(sorted[j], position_bits)
          or above(sorted[i], 0) <= above(sorted[j], 0))
    }
  } by {
    origin_is(digits, i)
    origin_is(digits, j)
    digit_decides(sorted[i], sorted[j], shift, bits, low, position_bits)
    gap_is_shared(sorted[i], sorted[j], varying, position_bits, top, shift + bits)
  }
}
