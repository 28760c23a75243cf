// Lemmas for the proofs about texts.

part of texts

proof fn lowest_bit(bits: u32) {
  spec low = bits.trailing_zeros()
  claim 0 <= low <= 32 and (low == 32) == (bits == 0) and (bits == 0 or has_bit(bits, low))
  claim every k in 0..32 {
    if k < low { not has_bit(bits, k) }
  }
}

proof fn first_stop(differences: u32, stops: u32, greater: u32) {
  require every k in 0..32 {
    if has_bit(differences, k) { has_bit(stops, k) }
  }

  spec (first, stop) = (differences & (stops ^ (stops -% 1)), stops.trailing_zeros())
  claim (first != 0) == has_bit(differences, stop)
  claim (first & greater != 0) == (has_bit(differences, stop) and has_bit(greater, stop))
}

// Two texts compare as their bytes do, where they first differ or end.
proof fn texts_stop(x: [u8], y: [u8], stop: Int) {
  require x.size == y.size,
    0 <= stop <= x.size,
    every at in 0..stop { x[at] == y[at] and x[at] != 0 }
  require stop == x.size or x[stop] != y[stop] or x[stop] == 0
  claim (text(x) != text(y)) == (stop < x.size and x[stop] != y[stop])
  claim (text(y) < text(x)) == (stop < x.size and x[stop] > y[stop])

  prove text(x).size >= stop and text(y).size >= stop
  prove text(x)[..stop] == text(y)[..stop]
  prove stop == x.size or (text(x).size == stop) == (x[stop] == 0)
  prove stop == x.size or (text(y).size == stop) == (y[stop] == 0)

  less_past(text(y), text(x), stop)
}
