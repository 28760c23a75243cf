// Turns a field into its rank: a string of as many bytes, which sorts as the field should when it's
// compared a byte at a time. Ranks are read up to 8 bytes at once, into the top of a word.

part proofs/ranks

import ./item_laws { item_bytes }
import ./keys { Direction, Key, Kind, has_valid_size, is_valid }
import ./rank_strings { directed, float_word, has_ended, key_rank, rank_byte, text_byte }
import ./rules { field, items_of }
import ./strings { is_piece }

const sign_bit = u64(1 << 63)

// The bits of infinity, in the top of a word. Anything above that, apart from its sign, is a NaN.
const infinity_32 = u64(0x7f80 << 48)
const infinity_64 = u64(0x7ff0 << 48)

// This is above every number's rank in both sizes. Its low bytes are zero, as those of round
// numbers are, so that a NaN among them doesn't make those bytes vary.
pub const nan_rank = u64(0xfff8 << 48)

// Some bytes of a key's rank: `size` of them, after the first `skip`.
pub data Piece { key: Key, skip: Size, size: Int }
  where 1 <= size <= 8 and (key.kind is not :float or skip < 8)

// Returns the piece of the record at `start`, in the top bytes of a word. The others are zero.
// For a text, the bytes that are skipped mustn't include its end.
//
// A loop over many records takes these two steps apart, so that the second can use vectors.
pub inline fn Piece.read(self, records: [u8], start: Int) -> u64 {
  require start + @key.offset + @key.size <= records.size
  proved require start >= 0, @fits(records.size - start)

  @rank_of(load(records, start + @offset()))
}

// Returns where the bytes that the piece is made from start, in a record.
pub inline fn Piece.offset(self) -> Int {
  match @key.kind {
    :signed | :unsigned => @key.offset + @key.size - @skip - @size
    :float => @key.offset
    :text => @key.offset + @skip
  }
}

// Makes the piece from the 8 bytes that were loaded at its offset.
pub inline fn Piece.rank_of(self, loaded: u64) -> u64 {
  claim result.trailing_zeros() >= 64 - 8 * @size
  claim never panics

  unused_bits = 64 - 8 * @size
  flip = if @key.direction is :descending { u64.max_value() } else { 0 }

  rank = match @key.kind {
    :signed | :unsigned => {
      sign = if @key.kind is :signed and @skip == 0 { sign_bit } else { 0 }
      (loaded <<% unused_bits) ^ (sign ^ flip)
    }
    :float => {
      infinity = if @key.size == 4 { infinity_32 } else { infinity_64 }
      bits = loaded <<% if @key.size == 4 { 32 } else { 0 }
      float_rank(bits, infinity, @key.direction) <<% (8 * @skip)
    }
    :text => text_rank(loaded) ^ flip
  }

  rank & (u64.max_value() <<% unused_bits)
}

// The word has the 8 bytes from `at` on, or as many as there are.
pub spec fn is_loaded(word: u64, bytes: [u8], at: Int) -> Bool {
  0 <= at and every k in 0..8 { at + k >= bytes.size or byte_of(word, k) == bytes[at + k] }
}

// The piece is inside its key, and that's inside a record of this size.
pub spec fn Piece.fits(self, record_size: Int) -> Bool {
  is_valid(@key, record_size) and @skip + @size <= @key.size
}

// The word is this piece of the record's rank.
pub spec fn Piece.is_of(self, word: u64, record: [u8]) -> Bool {
  opaque

  if not @fits(record.size) { return false }
  (@key.kind is :text and has_ended(field(record, @key), @skip))
    or is_piece(word, key_rank(record, @key), @skip, @size)
}

// Any piece of any key is read rightly, whatever bytes were loaded along with it.
pub proof fn Piece.is_read(self, loaded: u64, records: [u8], record_size: Int, position: Int) {
  require @fits(record_size),
    record_size <= 1 << 56,
    0 <= position < items_of(records, record_size).size
  require is_loaded(loaded, records, position * record_size + @offset())
  claim @is_of(@rank_of(loaded), items_of(records, record_size)[position])

  spec record = items_of(records, record_size)[position]
  item_bytes(records, record_size, position)
  if @key.kind is :float {
    @float_is_read(loaded, field(record, @key))
  } else if @key.kind is :text {
    if not has_ended(field(record, @key), @skip) { @text_is_read(loaded, field(record, @key)) }
  } else {
    @integer_is_read(loaded, field(record, @key))
  }
}

// One load serves a field of any size, and the bytes past the field are dropped afterward.
pub inline fn load(records: [u8], at: Int) -> u64 {
  proved require 0 <= at <= records.size
  claim is_loaded(result, records, at)

  if at + 8 <= records.size { records.load_le64(at) } else { records[at..].load_le64_padded() }
}

// A descending float is negated and not inverted, as other fields are, so that NaNs stay last.
inline fn float_rank(bits: u64, infinity: u64, direction: Direction) -> u64 {
  proved require infinity == infinity_32 or infinity == infinity_64

  // All NaNs tie, and every number goes before them, whatever the direction.
  claim if bits % sign_bit > infinity { result == nan_rank } else { result < nan_rank }

  magnitude = bits & ~sign_bit
  is_low = (bits >= sign_bit) != (direction is :descending)
  rank = if is_low { sign_bit - magnitude } else { sign_bit + magnitude }
  if magnitude > infinity { nan_rank } else { rank }
}

// Takes 8 characters with the first in the lowest byte. Returns them with the first in the highest,
// and with zeros in place of whatever follows a zero.
inline fn text_rank(characters: u64) -> u64 {
  claim every k in 0..8 {
    has_ended = any j in 0..k { u8.wrap(characters >> (8 * j)) == 0 }
    u8.wrap(result >> (56 - 8 * k)) == if has_ended { 0 } else { u8.wrap(characters >> (8 * k)) }
  }

  // The lowest bit that's set here is the top bit of the first zero byte.
  zeros = (characters -% 0x0101_0101_0101_0101) & ~characters & 0x8080_8080_8080_8080
  (characters & (zeros ^ (zeros -% 1))).swap_bytes()
}
