// Works out from a turn's depths how its records would move, so that it can choose a way. A wrong
// guess only costs time.
//
// Costs are counted in bytes reversed. Each run of an even depth adds to the one reversal of the
// whole: a group that ties adds its own, and a run that has numbers and NaNs for some key adds its
// own and that of its numbers.

import ./scratch { is_below, number_at, numbers_of }
import ./searches { after_last_where, next_where }

// A smaller record takes as long to reverse as one of this size.
const least_cost = 24

// Moving a record once costs a third more than reversing it, and then this much.
const move_cost = 80

// It costs this much more if the record differs from the one before, and so moves by itself.
const scatter_cost = 200

// A run of this size stays in the cache, where it's reversed four times as fast.
const cached_bytes = 1 << 20

// Returns how many records tie with the one before, in the middle record's group. Records that tie
// have a depth of `tied_depth`.
pub simd fn middle_ties<width>(depths: [u8], tied_depth: u64) -> Size {
  proved require width == 8 or (width == 1 and tied_depth <= 255)
  claim result <= numbers_of(depths, width).size

  run_length<width>(depths, depths.size / width / 2, tied_depth)
}

// Guesses whether reversing the records with each run costs no more than moving each one once.
pub simd fn are_reversals_cheap<width>(depths: [u8], tied_depth: u64, record_size: Size) -> Bool {
  spec all = numbers_of(depths, width)

  proved require width == 8 or (width == 1 and tied_depth <= 255)
  proved require 1 <= all.size <= 1 << 53, all.size * record_size <= 1 << 56

  count = depths.size / width
  var differing = 0
  for at in 0..count { differing += Int(is_below(depths, width, at, tied_depth)) }

  size = max(record_size, least_cost)

  // This stops as soon as nothing is left, so it never searches much more than a turn reverses.
  var spare = count * (size / 3 + move_cost) + differing * scatter_cost - (count - differing) * size
  var from: Size = 0
  while spare >= 0 {
    decreases count - from

    // The NaNs of a run start at its one position of an even depth.
    edge = next_where(from, count, at => {
      (number_at(depths, width, at) % 2 == 0) & is_below(depths, width, at, tied_depth)
    })

    if edge == count { return true }

    from = edge + 1
    depth = number_at(depths, width, edge)
    if depth == 0 { continue }  // The whole is only reversed once, with NaNs or without.

    run_size = run_length<width>(depths, edge, depth) * size
    spare -= if run_size <= cached_bytes { run_size / 2 } else { 2 * run_size }
  }

  false
}

// Returns how many positions around this one have at least this depth.
inline fn run_length<width>(depths: [u8], inside: Size, depth: u64) -> Size {
  spec all = numbers_of(depths, width)

  proved require width == 8 or (width == 1 and depth <= 255), inside <= all.size
  claim result <= all.size

  next_where(inside, depths.size / width, at => is_below(depths, width, at, depth))
    - after_last_where(inside, at => is_below(depths, width, at, depth))
}
