// Why a piece that's read has the bytes of its key's rank, for each kind of key.

part of ranks

spec fn Piece.has_rank_bytes(self, word: u64, bytes: [u8]) -> Bool {
  require has_valid_size(@key), bytes.size == @key.size, @skip + @size <= @key.size

  every k in 0..8 {
    byte_of(word, 7 - k) == if k < @size { rank_byte(bytes, @key, @skip + k) } else { 0 }
  }
}

proof fn Piece.integer_is_read(self, loaded: u64, bytes: [u8]) {
  require @key.kind is :signed | :unsigned, bytes.size == @key.size, @skip + @size <= @key.size
  require is_loaded(loaded, bytes, @key.size - @skip - @size)
  claim @has_rank_bytes(@rank_of(loaded), bytes)

  spec start = @key.size - @skip - @size
  spec shifted = loaded <<% (64 - 8 * @size)
  prove every k in 0..8 {
    k >= @size or byte_of(shifted, 7 - k) == byte_of(loaded, @size - 1 - k)
  }

  prove every k in 0..8 {
    k >= @size or byte_of(shifted, 7 - k) == bytes[@key.size - 1 - @skip - k]
  } by {
    prove byte_of(loaded, @size - 1 - k) == bytes[start + (@size - 1 - k)]
  }

  prove every k in 0..8 {
    sign: u8 = if @key.kind is :signed and @skip == 0 and k == 0 { 0x80 } else { 0 }
    byte_of(@rank_of(loaded), 7 - k)
      == if k < @size { directed(byte_of(shifted, 7 - k) ^ sign, @key) } else { 0 }
  } by bits
}

proof fn Piece.float_is_read(self, loaded: u64, bytes: [u8]) {
  require @key.kind is :float,
    has_valid_size(@key),
    bytes.size == @key.size,
    @skip + @size <= @key.size
  require is_loaded(loaded, bytes, 0)
  claim @has_rank_bytes(@rank_of(loaded), bytes)

  spec word = float_word(bytes, @key.direction)

  prove @rank_of(loaded) == (word <<% (8 * @skip)) & (u64.max_value() <<% (64 - 8 * @size))
  bytes_are_shifted(word, @skip, @size)
}

proof fn bytes_are_shifted(word: u64, skip: Int, size: Int) {
  require 0 <= skip, 1 <= size, skip + size <= 8
  claim every k in 0..8 {
    byte_of((word <<% (8 * skip)) & (u64.max_value() <<% (64 - 8 * size)), 7 - k)
      == if k < size { byte_of(word, 7 - skip - k) } else { 0 }
  }
}

proof fn Piece.text_is_read(self, loaded: u64, bytes: [u8]) {
  require @key.kind is :text, bytes.size == @key.size, @skip + @size <= @key.size
  require is_loaded(loaded, bytes, @skip), not has_ended(bytes, @skip)
  claim @has_rank_bytes(@rank_of(loaded), bytes)

  prove every k in 0..8 {
    k >= @size or byte_of(text_rank(loaded), 7 - k) == text_byte(bytes, @skip + k)
  } by {
    prove has_ended(bytes, @skip + k) == any j in 0..k { byte_of(loaded, j) == 0 }
  }

  prove every k in 0..8 {
    byte_of(@rank_of(loaded), 7 - k)
      == if k < @size { directed(byte_of(text_rank(loaded), 7 - k), @key) } else { 0 }
  }
}
