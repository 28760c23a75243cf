// Searches a range of positions 32 at a time, so that a long search can use vectors.

import masks
import ./bit_laws { lowest_bit, top_bit }

// Returns the first position from `start` up to `end` that passes the test, or else `end`.
pub inline fn next_where(start: Size, end: Size, test: pure fn(Size) -> Bool) -> Size {
  require start <= end

  var from = start
  while from + 32 <= end {
    found = masks.bitmask_x32(k => test(from + k))
    proof lowest_bit(found)
    if found != 0 { return from + found.trailing_zeros() }
    from += 32
  }

  for at in from..end {
    if test(at) { return at }
  }

  end
}

// Returns the position just after the last one before `end` that passes the test, or else 0.
pub inline fn after_last_where(end: Size, test: pure fn(Size) -> Bool) -> Size {
  var to = end
  while to >= 32 {
    found = masks.bitmask_x32(k => test(to - 32 + k))
    proof if found != 0 { top_bit(found) }
    if found != 0 { return to - 32 + found.bit_width() }
    to -= 32
  }

  for at in reverse 0..to {
    if test(at) { return at + 1 }
  }

  0
}
