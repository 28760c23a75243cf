// The caller's scratch memory is plain bytes, at any alignment. This uses it as an array of words.

import ./item_laws { is_set }

pub spec fn words_of(scratch: [u8]) -> [u64] {
  opaque

  claim result.size == scratch.size / 8

  range_list(0, scratch.size / 8).map(i => scratch.load_le64(8 * i))
}

pub inline fn word_at(scratch: [u8], index: Int) -> u64 {
  proved require 0 <= index < words_of(scratch).size
  claim 0 <= index < words_of(scratch).size and result == words_of(scratch)[index]

  scratch.load_le64(8 * index)
}

pub inline fn set_word(edit scratch: [u8], index: Int, word: u64) {
  proved require 0 <= index < words_of(scratch).size
  claim is_set(words_of(scratch), words_of(old scratch), index, word)

  scratch.store_le64(8 * index, word)
}

// Reads a word that `set_int` wrote.
pub inline fn int_at(scratch: [u8], index: Int) -> Size {
  proved require 0 <= index < words_of(scratch).size, words_of(scratch)[index] <= 1 << 56

  Size(word_at(scratch, index))
}

pub inline fn set_int(edit scratch: [u8], index: Int, number: Size) {
  proved require 0 <= index < words_of(scratch).size

  set_word(edit scratch, index, u64(number))
}

// The same memory, as an array of 32-bit numbers.
pub spec fn words32_of(bytes: [u8]) -> [u64] {
  opaque

  claim result.size == bytes.size / 4

  range_list(0, bytes.size / 4).map(i => u64(bytes.load_le32(4 * i)))
}

pub inline fn word32_at(bytes: [u8], index: Int) -> Int {
  proved require 0 <= index < words32_of(bytes).size
  claim 0 <= index < bytes.size / 4 and result == words32_of(bytes)[index]

  bytes.load_le32(4 * index)
}

pub inline fn set_word32(edit bytes: [u8], index: Int, word: u32) {
  proved require 0 <= index < words32_of(bytes).size
  claim is_set(words32_of(bytes), words32_of(old bytes), index, u64(word))

  bytes.store_le32(4 * index, word)
}

// The same memory, as an array of 16-bit numbers.
pub spec fn words16_of(bytes: [u8]) -> [u64] {
  opaque

  claim result.size == bytes.size / 2

  range_list(0, bytes.size / 2).map(i => u64(bytes.load_le16(2 * i)))
}

pub inline fn word16_at(bytes: [u8], index: Int) -> Int {
  proved require 0 <= index < words16_of(bytes).size
  claim 0 <= index < bytes.size / 2 and result == words16_of(bytes)[index]

  bytes.load_le16(2 * index)
}

pub inline fn set_word16(edit bytes: [u8], index: Int, word: u16) {
  proved require 0 <= index < words16_of(bytes).size
  claim is_set(words16_of(bytes), words16_of(old bytes), index, u64(word))

  bytes.store_le16(2 * index, word)
}

// The same memory, as an array of numbers of `width` bytes, which is 1 or 8.
pub spec fn numbers_of(bytes: [u8], width: Int) -> [u64] {
  opaque

  claim result.size == if width == 1 { bytes.size } else { bytes.size / 8 }

  if width == 1 { bytes.map(byte => u64(byte)) } else { words_of(bytes) }
}

pub inline fn number_at(bytes: [u8], width: Int, index: Int) -> u64 {
  proved require 0 <= index < numbers_of(bytes, width).size
  claim result == numbers_of(bytes, width)[index]

  if width == 1 { u64(bytes[index]) } else { word_at(bytes, index) }
}

// Bytes are compared as bytes, so that a vector holds eight times as many.
pub inline fn is_below(bytes: [u8], width: Int, index: Int, limit: u64) -> Bool {
  proved require 0 <= index < numbers_of(bytes, width).size, width != 1 or limit <= 255
  claim result == (numbers_of(bytes, width)[index] < limit)

  if width == 1 { bytes[index] < u8(limit) } else { word_at(bytes, index) < limit }
}

pub inline fn set_number(edit bytes: [u8], width: Int, index: Int, number: u64) {
  proved require 0 <= index < numbers_of(bytes, width).size, width != 1 or number <= 255
  claim is_set(numbers_of(bytes, width), numbers_of(old bytes, width), index, number)

  if width == 1 { bytes[index] = u8(number) } else { set_word(edit bytes, index, number) }
}

// Lends `body` two areas of these sizes, and then the rest.
pub inline fn divide(
  edit scratch: [u8],
  first_size: Int,
  second_size: Int,
  body: fn(edit [u8], edit [u8], edit [u8]),
) {
  scratch.edit_split(first_size, (edit first, edit rest) => {
    body(edit first, edit rest[..second_size], edit rest[second_size..])
  })
}
