// Terms for proofs about strings of bytes that all have one size, and are compared a word at a
// time.

// A string is read as if zeros followed it.
pub spec fn byte_at(string: [u8], at: Int) -> u8 {
  if 0 <= at < string.size { string[at] } else { 0 }
}

// The two strings have the same bytes from `start` up to `end`.
pub spec fn agree(x: [u8], y: [u8], start: Int, end: Int) -> Bool {
  every at in start..end { byte_at(x, at) == byte_at(y, at) }
}

// Where two strings first differ, or their size if they don't.
pub spec fn first_difference(x: [u8], y: [u8], from: Int) -> Int {
  require x.size == y.size, 0 <= from <= x.size
  decreases x.size - from
  claim from <= result <= x.size and (result == x.size or x[result] != y[result])
  claim every at in from..result { x[at] == y[at] }

  if from == x.size or x[from] != y[from] { from } else { first_difference(x, y, from + 1) }
}

pub proof fn difference_decides(x: [u8], y: [u8], at: Int) {
  require x.size == y.size, agree(x, y, 0, at), byte_at(x, at) != byte_at(y, at)
  claim (x < y) == (byte_at(x, at) < byte_at(y, at))
    and (y < x) == (byte_at(y, at) < byte_at(x, at))
}

pub proof fn all_agree(x: [u8], y: [u8], end: Int) {
  require x.size == y.size, x.size <= end, agree(x, y, 0, end)
  claim x == y
}

// The word has `size` of the string's bytes at its top, starting with byte `at`, and then zeros.
pub spec fn is_piece(word: u64, string: [u8], at: Int, size: Int) -> Bool {
  opaque

  every k in 0..8 {
    byte_of(word, 7 - k) == if k < size { byte_at(string, at + k) } else { 0 }
  }
}

// The first byte in which two different words differ, counting from the top.
pub proof fn top_difference(a: u64, b: u64) {
  require a != b

  spec k = (a ^ b).leading_zeros() / 8
  claim 0 <= k < 8 and byte_of(a, 7 - k) != byte_of(b, 7 - k)
  claim (a < b) == (byte_of(a, 7 - k) < byte_of(b, 7 - k))
  claim every j in 0..8 {
    if j < k { byte_of(a, 7 - j) == byte_of(b, 7 - j) }
  }
}

// Where two strings agree so far, their next pieces compare as they do.
pub proof fn pieces_decide(a: u64, b: u64, x: [u8], y: [u8], at: Int, size: Int) {
  require x.size == y.size,
    0 <= at,
    0 <= size <= 8,
    is_piece(a, x, at, size),
    is_piece(b, y, at, size)
  claim (a == b) == agree(x, y, at, at + size)
  claim if agree(x, y, 0, at) and a != b { (x < y) == (a < b) and (y < x) == (b < a) }

  if a != b {
    spec k = (a ^ b).leading_zeros() / 8
    top_difference(a, b)
    if agree(x, y, 0, at) { difference_decides(x, y, at + k) }
  }
}

// If the top bytes of two pieces are the same, so are those bytes of their strings.
pub proof fn tops_agree(a: u64, b: u64, x: [u8], y: [u8], at: Int, size: Int, count: Int) {
  require 0 <= size <= 8, is_piece(a, x, at, size), is_piece(b, y, at, size)
  require every k in 0..8 {
    if k < count { byte_of(a, 7 - k) == byte_of(b, 7 - k) }
  }

  claim agree(x, y, at, at + min(count, size))
}

pub proof fn words_join(first: u64, second: u64, size: Int) {
  require 0 <= size < 8, every k in 0..8 { k < size or byte_of(first, 7 - k) == 0 }
  claim every k in 0..8 {
    byte_of(first | (second >> (8 * size)), 7 - k)
      == if k < size { byte_of(first, 7 - k) } else { byte_of(second, 7 - (k - size)) }
  }
}

// The 8 bytes of a string from `at` on, with the first at the top.
pub spec fn word_of(string: [u8], at: Int) -> u64 {
  opaque

  claim is_piece(result, string, at, 8)

  (u64(byte_at(string, at)) << 56)
    | (u64(byte_at(string, at + 1)) << 48)
    | (u64(byte_at(string, at + 2)) << 40)
    | (u64(byte_at(string, at + 3)) << 32)
    | (u64(byte_at(string, at + 4)) << 24)
    | (u64(byte_at(string, at + 5)) << 16)
    | (u64(byte_at(string, at + 6)) << 8)
    | u64(byte_at(string, at + 7))
}

pub proof fn piece_is_word(word: u64, string: [u8], at: Int) {
  require at >= 0, is_piece(word, string, at, 8)
  claim word == word_of(string, at)
}
