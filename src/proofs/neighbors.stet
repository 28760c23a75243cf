// Terms and lemmas for the proof that a batch's flags say how its records compare.

part of neighbors

// The flags say how two ranks compare by their first `end` bytes.
pub spec fn are_flags(ties: u64, descent: u64, x: [u8], y: [u8], end: Int) -> Bool {
  opaque

  ties == u64(agree(x, y, 0, end)) and descent == u64(not agree(x, y, 0, end) and y < x)
}

proof fn flags_go_on(
  ties: u64,
  descent: u64,
  x: [u8],
  y: [u8],
  start: Int,
  end: Int,
  is_same: Bool,
  is_descent: Bool,
) {
  require 0 <= start <= end,
    are_flags(ties, descent, x, y, start),
    is_same == agree(x, y, start, end)
  require not agree(x, y, 0, start) or is_descent == (not is_same and y < x)
  claim are_flags(ties & u64(is_same), descent | (ties & u64(is_descent)), x, y, end)
}

proof fn flags_are_final(ties: u64, descent: u64, x: [u8], y: [u8], end: Int) {
  require are_flags(ties, descent, x, y, end), x.size == y.size, ties == 0 or end >= x.size
  claim descent == u64(y < x) and ties == u64(x == y)
}
