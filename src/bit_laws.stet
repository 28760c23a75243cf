// What the highest and the lowest bit that's set say about the rest of a mask.

pub proof fn top_bit(bits: u32) {
  require bits != 0

  spec top = bits.bit_width() - 1
  claim 0 <= top < 32 and has_bit(bits, top)
  claim every k in 0..32 {
    if k > top { not has_bit(bits, k) }
  }

  claim every k in 0..32 {
    has_bit(bits ^ (u32(1) << top), k) == (k < top and has_bit(bits, k))
  }
}

pub proof fn lowest_bit(bits: u32) {
  spec low = bits.trailing_zeros()
  claim 0 <= low <= 32 and (low == 32) == (bits == 0) and (bits == 0 or has_bit(bits, low))
  claim every k in 0..32 {
    if k < low { not has_bit(bits, k) }
  }
}
