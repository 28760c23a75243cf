// Reads records by their keys. A record's ranks, one key after another, make a string of bytes that
// sorts as the record should.

import ./keys { Key, Kind }
import ./ranks { Piece, load }

// The keys have to be valid for the record size.
pub data Table { records: [u8], record_size: Size, keys: [Key] }

// A place in the string of ranks, which is `skip` bytes into the rank of keys[key].
pub data Place { key: Size, skip: Size }

pub const first_place = Place { key: 0, skip: 0 }

pub inline fn Table.count(self) -> Size { @records.size / @record_size }

// Returns a text key's bytes from `skip` on, in the record at this position.
pub inline fn Table.text_of(self, position: Size, key: Key, skip: Size) -> [u8] {
  @records[position * @record_size + key.offset..][skip..key.size]
}

// Returns the place that's `byte_count` bytes on, for the records that tie with this one until
// there. If their text has ended by then, the rest of it can't vary, so that's skipped too.
pub fn Table.advance(self, place: Place, byte_count: Int, position: Size) -> Place {
  var skip = place.skip, left = byte_count
  for number in place.key..@keys.size {
    key = @keys[number]
    if left < key.size - skip {
      has_ended = key.kind is :text and @text_of(position, key, skip)[..left].has(0)
      return if has_ended {
        Place { key: number + 1, skip: 0 }
      } else {
        Place { key: number, skip: skip + left }
      }
    }

    (left, skip) = (left - (key.size - skip), 0)
  }

  Place { key: @keys.size, skip: 0 }
}

// Returns whether the ranks end within this many bytes of the place.
pub fn Table.ends_within(self, place: Place, byte_count: Int) -> Bool {
  var left = place.skip + byte_count
  for key in @keys[place.key..] {
    left -= key.size
    if left < 0 { return false }
  }

  true
}

// Calls `body` with the same piece, but with a literal for its kind. A loop that's inlined there
// then has only that kind's code.
pub inline fn with_kind(piece: Piece, body: fn(Piece)) {
  match piece.key.kind {
    :signed => body(of_kind(piece, :signed))
    :unsigned => body(of_kind(piece, :unsigned))
    :float => body(of_kind(piece, :float))
    :text => body(of_kind(piece, :text))
  }
}

inline fn of_kind(piece: Piece, kind: Kind) -> Piece {
  Piece { ..piece, key: Key { ..piece.key, kind } }
}

// Tables are read this many records at a time.
pub const batch_size = 256

pub type Batch = [u64; batch_size]

pub fn new_batch() -> Batch { [0; batch_size] }

// Sets each word to the 8 bytes of rank at `place`, for the records from position `first` on.
pub simd fn Table.read_words(
  self,
  place: Place,
  first: Size,
  edit words: [u64],
  edit loaded: Batch,
) {
  require words.size <= batch_size

  words.fill(0)

  var filled = 0, skip = place.skip
  for key in @keys[place.key..] {
    any_piece = Piece { key, skip, size: min(key.size - skip, 8 - filled) }
    @load_words(first, any_piece.offset(), edit loaded[..words.size])

    shift = 8 * filled
    with_kind(any_piece, piece => {
      for k, edit word in words { word |= piece.rank_of(loaded[k]) >> shift }
    })

    (filled, skip) = (filled + any_piece.size, 0)
    if filled == 8 { break }
  }
}

// Sets each word to the 8 bytes at this offset in a record, for those from position `first` on.
pub fn Table.load_words(self, first: Size, offset: Size, edit words: [u64]) {
  @load_each(first, words.size, offset, (k, word) => { words[k] = word })
}

// The same for `count` records, but it gives each word to `visit`, with its index.
pub inline fn Table.load_each(self, first: Size, count: Size, offset: Size, visit: fn(Int, u64)) {
  (fields, record_size) = (@records[first * @record_size + offset..], @record_size)

  // One test of the buffer's end serves four loads.
  var at = 0, done = 0
  while done + 4 <= count and at + 3 * record_size + 8 <= fields.size {
    for k in 0..4 { visit(done + k, fields.load_le64(at + k * record_size)) }
    (at, done) = (at + 4 * record_size, done + 4)
  }

  for k in done..count { visit(k, load(fields, k * record_size)) }
}
