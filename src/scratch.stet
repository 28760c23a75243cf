// The caller's scratch memory is plain bytes, at any alignment. This uses it as an array of words.

pub inline fn word_at(scratch: [u8], index: Int) -> u64 { scratch.load_le64(8 * index) }

pub inline fn set_word(edit scratch: [u8], index: Int, word: u64) {
  scratch.store_le64(8 * index, word)
}

// Reads a word that `set_int` wrote.
pub inline fn int_at(scratch: [u8], index: Int) -> Size { Size(word_at(scratch, index)) }

pub inline fn set_int(edit scratch: [u8], index: Int, number: Size) {
  set_word(edit scratch, index, u64(number))
}

// Lends `body` two areas of these sizes, and then the rest.
pub inline fn divide(
  edit scratch: [u8],
  first_size: Int,
  second_size: Int,
  body: fn(edit [u8], edit [u8], edit [u8]),
) {
  scratch.edit_split(first_size, (edit first, edit rest) => {
    body(edit first, edit rest[..second_size], edit rest[second_size..])
  })
}
