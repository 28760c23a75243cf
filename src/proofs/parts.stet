// Terms and lemmas for the proof that a word is given the part whose range has it.

part of parts

spec fn last_at_most(lows: [u64], word: u64) -> Int {
  decreases lows.size
  claim 0 <= result < max(lows.size, 1) and (result == 0 or lows[result] <= word)
  claim every later in result + 1..lows.size { word < lows[later] }

  if lows.size <= 1 { return 0 }
  if lows[lows.size - 1] <= word {
    lows.size - 1
  } else {
    last_at_most(lows[..lows.size - 1], word)
  }
}

spec fn are_lows(lows: [u64], count: Int) -> Bool {
  1 <= count <= lows.size
    and lows[0] == 0
    and (every at in count..lows.size { lows[at] == u64.max_value() })
    and every j in 0..count {
      every i in 0..j { lows[i] < lows[j] }
    }
}

spec fn cell_for(word: u64, base: u64, shift: Int) -> Int {
  opaque

  if 0 <= shift < 64 and word >= base { min(u64(word - base) >> shift, cell_count - 1) } else { 0 }
}

// The cell's words are in the part `first`, or one of the next few.
spec fn is_cell(lows: [u64], base: u64, shift: Int, cell: Int, first: Int, reach: Int) -> Bool {
  0 <= first < lows.size
    and (first == 0 or cell_for(lows[first], base, shift) < cell)
    and any last in first..min(first + reach, lows.size) {
      last + 1 == lows.size or cell_for(lows[last + 1], base, shift) > cell
    }
}

spec fn are_divided(lows: [u64], a: u64, b: u64) -> Bool {
  a > b
    or if a < b {
      any low in lows { a < low <= b }
    } else {
      lows.has(a) and (a == u64.max_value() or any low in lows { low == a + 1 })
    }
}
