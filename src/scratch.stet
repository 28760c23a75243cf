// The caller's scratch memory is plain bytes, at any alignment. This uses it as an array of words.

pub inline fn word_at(scratch: [u8], index: Int) -> u64 { scratch.load_le64(8 * index) }

pub inline fn set_word(edit scratch: [u8], index: Int, word: u64) {
  scratch.store_le64(8 * index, word)
}

// Returns the word that was there before.
pub inline fn replace_word(edit scratch: [u8], index: Int, word: u64) -> u64 {
  previous = word_at(scratch, index)
  set_word(edit scratch, index, word)
  previous
}
