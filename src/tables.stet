// Reads records by their keys. A record's ranks, one key after another, make a string of bytes that
// sorts as the record should.

import ./keys { Key, Kind }
import ./ranks { Piece }

// The keys have to be valid for the record size.
pub data Table { records: [u8], record_size: Size, keys: [Key] }

// A place in the string of ranks, which is `skip` bytes into the rank of keys[key].
pub data Place { key: Size, skip: Size }

pub const first_place = Place { key: 0, skip: 0 }

// Returns a text key's bytes from `skip` on, in the record at this position.
pub inline fn Table.text_of(self, position: Size, key: Key, skip: Size) -> [u8] {
  @records[position * @record_size + key.offset..][skip..key.size]
}

// Returns the place that's `byte_count` bytes on, for the records that tie with this one until
// there. If their text has ended by then, the rest of it can't vary, so that's skipped too.
pub fn Table.advance(self, place: Place, byte_count: Int, position: Size) -> Place {
  var skip = place.skip, left = byte_count
  for number in place.key..@keys.size {
    key = @keys[number]
    if left < key.size - skip {
      has_ended = key.kind is :text and @text_of(position, key, skip)[..left].has(0)
      return if has_ended {
        Place { key: number + 1, skip: 0 }
      } else {
        Place { key: number, skip: skip + left }
      }
    }

    (left, skip) = (left - (key.size - skip), 0)
  }

  Place { key: @keys.size, skip: 0 }
}

// Returns whether the ranks end within this many bytes of the place.
pub fn Table.ends_within(self, place: Place, byte_count: Int) -> Bool {
  var left = place.skip + byte_count
  for key in @keys[place.key..] {
    left -= key.size
    if left < 0 { return false }
  }

  true
}

// Calls `body` with the same piece, but with a literal for its kind. A loop that's inlined there
// then has only that kind's code.
pub inline fn with_kind(piece: Piece, body: fn(Piece)) {
  match piece.key.kind {
    :signed => body(of_kind(piece, :signed))
    :unsigned => body(of_kind(piece, :unsigned))
    :float => body(of_kind(piece, :float))
    :text => body(of_kind(piece, :text))
  }
}

inline fn of_kind(piece: Piece, kind: Kind) -> Piece {
  Piece { ..piece, key: Key { ..piece.key, kind } }
}
