// Divides the range of a word of rank into parts that have about as many records each.
//
// A word's part is looked up by its top bits that vary, as in a radix pass. Real keys crowd into a
// few of those cells, so a cell may have several parts, which a short search tells apart.

part proofs/parts

const part_bits = 11
pub const max_parts = 1 << part_bits

const cell_bits = 12
const cell_count = 1 << cell_bits

type Part = u16 where it < max_parts

pub type Parts {
  pub readonly count: Size,
  // Each part's lowest word. The rest are the highest word, so a search can run past the last part.
  lows: [u64; 2 * max_parts],
  // The part that each cell starts in. The first and last cells take the words outside the sample.
  cells: [Part; cell_count],
  base: u64,
  shift: Int,
  // How many steps a search in any cell needs.
  depth: Size,
} where 1 <= count <= max_parts and 0 <= shift < 64

// The part's range has this word.
pub spec fn Parts.has(self, part: Int, word: u64) -> Bool {
  0 <= part < @count and @lows[part] <= word and (part + 1 == @count or word < @lows[part + 1])
}

pub spec fn Parts.part_for(self, word: u64) -> Int {
  opaque

  last_at_most(@lows[..@count], word)
}

// Two words that are in order only share a part if that has no other words.
pub spec fn Parts.divide(self, a: u64, b: u64) -> Bool { are_divided(@lows[..@count], a, b) }

// The ranges cover every word in order, and a search from a word's cell can reach its part.
pub spec fn Parts.are_valid(self) -> Bool {
  opaque

  are_lows(@lows, @count) and @depth <= part_bits and every cell in 0..cell_count {
    is_cell(@lows[..@count], @base, @shift, cell, @cells[cell], 1 << @depth)
  }
}

// Makes up to `most` parts from a sorted sample. A word that would fill two gets a part to itself.
pub fn Parts.new(sample: [u64], most: Size) -> Parts {
  require 1 <= most <= max_parts, sample.size >= 1
  proved require sample[0] <= sample[sample.size - 1]
  claim result.are_valid() and result.count <= most
  claim if most >= 3 {
    result.divide(sample[sample.size / most], sample[2 * sample.size / most])
  }

  var lows = [u64.max_value(); 2 * max_parts], count = 1
  lows[0] = 0
  for k in 1..most {
    invariant k != 2 or (count == 2 and lows[1] == max(sample[sample.size / most], 1))
    invariant k < 3
      or are_divided(lows[..count], sample[sample.size / most], sample[2 * sample.size / most])

    (word, last) = (sample[k * sample.size / most], lows[count - 1])
    if word < last or last == u64.max_value() { continue }

    lows[count] = if word == last { word + 1 } else { word }
    count += 1
  }

  base = sample[0]
  shift = max((sample[sample.size - 1] - base).bit_width() - cell_bits, 0)

  var cells: [Part; cell_count] = [0; cell_count], part = 0, most_in_cell = 0
  for cell in 0..cell_count {
    invariant 0 <= part < count
      and 0 <= most_in_cell < max_parts
      and (part == 0 or cell_for(lows[part], base, shift) < cell)
    invariant every done in 0..cell {
      is_cell(lows[..count], base, shift, done, cells[done], most_in_cell + 1)
    }

    cells[cell] = u16(part)
    while part + 1 < count and cell_of(lows[part + 1], base, shift) <= cell {
      invariant cells[cell] <= part < count
        and (part == 0 or cell_for(lows[part], base, shift) <= cell)

      part += 1
    }

    most_in_cell = max(most_in_cell, part - cells[cell])
  }

  Parts { count, lows, cells, base, shift, depth: u64(most_in_cell).bit_width() }
}

inline fn cell_of(word: u64, base: u64, shift: Int) -> Int {
  claim result == cell_for(word, base, shift)

  Int(min((max(word, base) - base) >> shift, cell_count - 1))
}

// Returns the lowest and highest words that a part can have.
pub fn Parts.range(self, part: Size) -> (u64, u64) {
  proved require @are_valid(), part < @count
  claim every word: u64 { @has(part, word) == (result.0 <= word <= result.1) }
  claim result.0 <= result.1
  claim every a: u64 {
    every b: u64 {
      if @divide(a, b) and result.0 <= a <= b <= result.1 { result.0 == result.1 }
    }
  }

  (@lows[part], if part + 1 < @count { @lows[part + 1] - 1 } else { u64.max_value() })
}

// Calls `body` with enough steps for any search, as a literal, so that the search is unrolled.
pub inline fn Parts.with_depth(self, body: fn(Int)) {
  match @depth {
    0 | 1 => body(1)
    2 => body(2)
    3 | 4 => body(4)
    5 | 6 => body(6)
    7 | 8 => body(8)
    else => body(part_bits)
  }
}

pub spec fn Parts.is_deep_enough(self, depth: Int) -> Bool {
  min(@depth, part_bits) <= depth <= part_bits
}

pub inline fn Parts.part_of(self, word: u64, depth: Int) -> Size {
  spec found = @part_for(word)

  proved require @are_valid(), @is_deep_enough(depth)
  claim result == found

  var part = Int(@cells[cell_of(word, @base, @shift)])
  for level in reverse 0..depth {
    invariant 0 <= part
      and part + (1 << level) <= max_parts + (1 << depth)
      and min(part, @count - 1) <= found < part + (1 << level)

    further = part + (1 << level)
    part = if @lows[further] <= word { further } else { part }
  }

  min(part, @count - 1)
}
