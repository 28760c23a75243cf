// Searches a range of positions 32 at a time, so that a long search can use vectors.

import masks

// Returns the first position from `start` up to `end` that passes the test, or else `end`.
pub inline fn next_where(start: Size, end: Size, test: pure fn(Size) -> Bool) -> Size {
  require start <= end

  var from = start
  while from + 32 <= end {
    invariant start <= from <= end and every at in start..from { not test(at) }

    found = masks.bitmask_x32(k => test(from + k))
    spec skipped = found.trailing_zeros()
    prove every at in from..from + skipped { not has_bit(found, at - from) and not test(at) }
    if found != 0 { return from + found.trailing_zeros() }
    from += 32
  }

  for at in from..end {
    invariant every done in start..at { not test(done) }

    if test(at) { return at }
  }

  end
}

// Returns the position just after the last one before `end` that passes the test, or else 0.
pub inline fn after_last_where(end: Size, test: pure fn(Size) -> Bool) -> Size {
  var to = end
  while to >= 32 {
    invariant to <= end and every at in to..end { not test(at) }

    found = masks.bitmask_x32(k => test(to - 32 + k))
    spec kept = found.bit_width()
    prove every at in to - 32 + kept..to { not has_bit(found, at - (to - 32)) and not test(at) }
    if found != 0 { return to - 32 + found.bit_width() }
    to -= 32
  }

  for at in reverse 0..to {
    invariant every done in at..end { not test(done) }

    if test(at) { return at + 1 }
  }

  0
}
