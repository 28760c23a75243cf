// Divides the range of a word of rank into parts that have about as many records each.
//
// A word's part is looked up by its top bits that vary, as in a radix pass. Real keys crowd into a
// few of those cells, so a cell may have several parts, which a short search tells apart.

const part_bits = 11
pub const max_parts = 1 << part_bits

const cell_bits = 12
const cell_count = 1 << cell_bits

type Part = u16 where it < max_parts

pub type Parts {
  pub readonly count: Size,
  // Each part's lowest word. The rest are the highest word, so a search can run past the last part.
  lows: [u64; 2 * max_parts],
  // The part that each cell starts in. The first and last cells take the words outside the sample.
  cells: [Part; cell_count],
  base: u64,
  shift: Int,
  // How many steps a search in any cell needs.
  depth: Size,
} where 1 <= count <= max_parts and 0 <= shift < 64

// Makes up to `most` parts from a sorted sample. A word that would fill two gets a part to itself.
pub fn Parts.new(sample: [u64], most: Size) -> Parts {
  require 1 <= most <= max_parts, sample.size >= 1

  var lows = [u64.max_value(); 2 * max_parts], count = 1
  lows[0] = 0
  for k in 1..most {
    (word, last) = (sample[k * sample.size / most], lows[count - 1])
    if word < last or last == u64.max_value() { continue }

    lows[count] = if word == last { word + 1 } else { word }
    count += 1
  }

  base = sample[0]
  shift = max((sample[sample.size - 1] - base).bit_width() - cell_bits, 0)

  var cells: [Part; cell_count] = [0; cell_count], part = 0, most_in_cell = 0
  for cell in 0..cell_count {
    cells[cell] = u16(part)
    while part + 1 < count and cell_of(lows[part + 1], base, shift) <= cell { part += 1 }
    most_in_cell = max(most_in_cell, part - cells[cell])
  }

  Parts { count, lows, cells, base, shift, depth: u64(most_in_cell).bit_width() }
}

inline fn cell_of(word: u64, base: u64, shift: Int) -> Int {
  Int(min((max(word, base) - base) >> shift, cell_count - 1))
}

// Returns the lowest and highest words that a part can have.
pub fn Parts.range(self, part: Size) -> (u64, u64) {
  (@lows[part], if part + 1 < @count { @lows[part + 1] - 1 } else { u64.max_value() })
}

// Calls `visit` with each word's index and its part.
pub inline fn Parts.classify(self, words: [u64], visit: fn(Size, Size)) {
  // With a literal depth, the search is unrolled.
  match @depth {
    0 | 1 => @search(words, 1, visit)
    2 => @search(words, 2, visit)
    3 | 4 => @search(words, 4, visit)
    5 | 6 => @search(words, 6, visit)
    7 | 8 => @search(words, 8, visit)
    else => @search(words, part_bits, visit)
  }
}

inline fn Parts.search(self, words: [u64], depth: Int, visit: fn(Size, Size)) {
  (base, shift, last) = (@base, @shift, @count - 1)
  for k, word in words {
    var part = Int(@cells[cell_of(word, base, shift)])
    for level in reverse 0..depth {
      further = part + (1 << level)
      part = if @lows[further] <= word { further } else { part }
    }

    visit(k, min(part, last))
  }
}
