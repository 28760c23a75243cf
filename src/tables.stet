// Reads records by their keys. A record's ranks, one key after another, make a string of bytes that
// sorts as the record should.

part proofs/tables

import ./item_laws { item_bytes }
import ./keys { Key, Kind, are_valid, is_valid }
import ./rank_strings {
  directed, has_ended, is_ranked, key_rank_bytes, key_start, rank_has_key, rank_size, ranks_of,
  text_byte,
}
import ./ranks { Piece, is_loaded, load }
import ./rules { field, items_of }
import ./strings { agree, byte_at, is_piece, words_join }

pub data Table { records: [u8], record_size: Size, keys: [Key] }

pub spec fn Table.is_valid(self) -> Bool { are_valid(@keys, @record_size) }

pub spec fn Table.items(self) -> [[u8]] { items_of(@records, @record_size) }

pub spec fn Table.ranks(self) -> [[u8]] { ranks_of(@items(), @keys) }

// A place in the string of ranks, which is `skip` bytes into the rank of keys[key].
pub data Place { key: Size, skip: Size }

pub const first_place = Place { key: 0, skip: 0 }

pub spec fn Place.is_in(self, keys: [Key]) -> Bool {
  if @key < keys.size { @skip < keys[@key].size } else { @key == keys.size and @skip == 0 }
}

pub spec fn Place.offset(self, keys: [Key]) -> Int { key_start(keys, @key) + @skip }

// A rank can be read from this place on, since that isn't past the end of a text.
pub spec fn Place.is_open(self, rank: [u8], keys: [Key]) -> Bool {
  @key >= keys.size
    or keys[@key].kind is not :text
    or every at in key_start(keys, @key)..@offset(keys) {
      byte_at(rank, at) != directed(0, keys[@key])
    }
}

// These records are in order of position, tie before the place, and can be read from there.
pub spec fn Place.has_group(self, positions: [u64], ranks: [[u8]], keys: [Key]) -> Bool {
  @is_in(keys) and every j in 0..positions.size {
    positions[j] < ranks.size and @is_open(ranks[Int(positions[j])], keys) and every i in 0..j {
      positions[i] < positions[j]
        and agree(ranks[Int(positions[i])], ranks[Int(positions[j])], 0, @offset(keys))
    }
  }
}

// All the records tie before the place, and can be read from there.
pub spec fn Table.ties_before(self, place: Place) -> Bool {
  @is_valid() and place.is_in(@keys) and every rank in @ranks() {
    place.is_open(rank, @keys) and agree(rank, @ranks()[0], 0, place.offset(@keys))
  }
}

// Any record that has the same `byte_count` bytes after the place as this rank ties with it until
// `next`, and can be read from there.
pub spec fn Table.leads_to(self, place: Place, byte_count: Int, rank: [u8], next: Place) -> Bool {
  start = place.offset(@keys)
  next.is_in(@keys)
    and start <= next.offset(@keys)
    and min(start + byte_count, rank_size(@keys)) <= next.offset(@keys)
    and every other in @ranks() {
      not place.is_open(other, @keys)
        or not agree(other, rank, start, start + byte_count)
        or (next.is_open(other, @keys) and agree(other, rank, start, next.offset(@keys)))
    }
}

pub inline fn Table.count(self) -> Size {
  proved require @record_size >= 1
  claim result == @items().size

  @records.size / @record_size
}

// Returns a text key's bytes from `skip` on, in the record at this position.
pub inline fn Table.text_of(self, position: Size, key: Key, skip: Size) -> [u8] {
  proved require is_valid(key, @record_size), position < @items().size, skip <= key.size
  claim @items()[position].size == @record_size and result == field(@items()[position], key)[skip..]

  @records[position * @record_size + key.offset..][skip..key.size]
}

// Returns the place that's `byte_count` bytes on, for the records that tie with this one until
// there. If their text has ended by then, the rest of it can't vary, so that's skipped too.
pub fn Table.advance(self, place: Place, byte_count: Int, position: Size) -> Place {
  spec target = place.offset(@keys) + byte_count

  proved require @is_valid(), place.is_in(@keys), position < @items().size, byte_count >= 0
  proved require place.is_open(@ranks()[position], @keys)
  claim @leads_to(place, byte_count, @ranks()[position], result)
  claim if place.key < @keys.size and place.skip + byte_count == @keys[place.key].size {
    result == Place { key: place.key + 1, skip: 0 }
  }

  claim if place.key < @keys.size
      and place.skip + byte_count < @keys[place.key].size
      and @keys[place.key].kind is not :text {
    result == Place { key: place.key, skip: place.skip + byte_count }
  }

  var skip = place.skip, left = byte_count
  for number in place.key..@keys.size {
    invariant left >= 0 and key_start(@keys, number) + skip + left == target

    key = @keys[number]
    if left < key.size - skip {
      has_ended = key.kind is :text and @text_of(position, key, skip)[..left].has(0)
      next = if has_ended {
        Place { key: number + 1, skip: 0 }
      } else {
        Place { key: number, skip: skip + left }
      }

      proof @stops_in_key(place, byte_count, position, Place { key: number, skip }, left, next)
      return next
    }

    (left, skip) = (left - (key.size - skip), 0)
  }

  Place { key: @keys.size, skip: 0 }
}

// Returns whether the ranks end within this many bytes of the place.
pub fn Table.ends_within(self, place: Place, byte_count: Int) -> Bool {
  proved require @is_valid(), place.is_in(@keys), 0 <= byte_count <= 1 << 56
  claim result == (place.offset(@keys) + byte_count >= rank_size(@keys))

  var left = place.skip + byte_count
  for number in place.key..@keys.size {
    invariant left >= 0 and key_start(@keys, number) + left == place.offset(@keys) + byte_count

    left -= @keys[number].size
    if left < 0 { return false }
  }

  true
}

// Calls `body` with the same piece, but with a literal for its kind. A loop that's inlined there
// then has only that kind's code.
pub inline fn with_kind(piece: Piece, body: fn(Piece)) {
  match piece.key.kind {
    :signed => body(of_kind(piece, :signed))
    :unsigned => body(of_kind(piece, :unsigned))
    :float => body(of_kind(piece, :float))
    :text => body(of_kind(piece, :text))
  }
}

inline fn of_kind(piece: Piece, kind: Kind) -> Piece {
  Piece { ..piece, key: Key { ..piece.key, kind } }
}

// Tables are read this many records at a time.
pub const batch_size = 256

pub type Batch = [u64; batch_size]

pub fn new_batch() -> Batch { [0; batch_size] }

// The words are these pieces of the ranks of the records from position `first` on.
pub spec fn Table.are_pieces(self, words: [u64], first: Int, start: Int, size: Int) -> Bool {
  0 <= first
    and first + words.size <= @ranks().size
    and every k in 0..words.size { is_piece(words[k], @ranks()[first + k], start, size) }
}

// Sets each word to the 8 bytes of rank at `place`, for the records from position `first` on.
pub simd fn Table.read_words(
  self,
  place: Place,
  first: Size,
  edit words: [u64],
  edit loaded: Batch,
) {
  spec start = place.offset(@keys)

  require words.size <= batch_size
  proved require @is_valid(), place.is_in(@keys), 1 <= words.size <= @items().size - first
  proved require every at in first..first + words.size { place.is_open(@ranks()[at], @keys) }
  claim @are_pieces(words, first, start, 8)

  words.fill(0)

  var filled = 0, skip = place.skip
  for number in place.key..@keys.size {
    invariant 0 <= filled < 8 and start + filled == key_start(@keys, number) + skip

    key = @keys[number]
    any_piece = Piece { key, skip, size: min(key.size - skip, 8 - filled) }
    @load_words(first, any_piece.offset(), edit loaded[..words.size])

    spec before = words
    shift = 8 * filled
    with_kind(any_piece, piece => {
      for k, edit word in words { word |= piece.rank_of(loaded[k]) >> shift }
    })

    proof @piece_is_added(
      words,
      before,
      loaded[..words.size],
      first,
      Place { key: number, skip },
      any_piece,
      filled,
    )
    (filled, skip) = (filled + any_piece.size, 0)
    if filled == 8 { return }
  }
}

// Sets each word to the 8 bytes at this offset in a record, for those from position `first` on.
pub fn Table.load_words(self, first: Size, offset: Size, edit words: [u64]) {
  proved require offset < @record_size, 1 <= words.size <= @items().size - first
  claim every k in 0..words.size { @has_loaded(words[k], first + k, offset) }

  spec var done = 0
  @load_each(first, words.size, offset, (k, word) => {
    invariant every j in 0..done { j < words.size and @has_loaded(words[j], first + j, offset) }

    prove k == done and k < words.size  // The words are visited in order.
    words[k] = word
    spec done += 1
  })
}

pub spec fn Table.has_loaded(self, word: u64, position: Int, offset: Int) -> Bool {
  opaque

  is_loaded(word, @records, position * @record_size + offset)
}

// The same for `count` records, but it gives each word to `visit`, with its index.
pub inline fn Table.load_each(self, first: Size, count: Size, offset: Size, visit: fn(Int, u64)) {
  proved require offset < @record_size, 1 <= count <= @items().size - first

  proof item_bytes(@records, @record_size, first)
  (fields, record_size) = (@records[first * @record_size + offset..], @record_size)

  // One test of the buffer's end serves four loads.
  var at = 0, done = 0
  while done + 4 <= count and at + 3 * record_size + 8 <= fields.size {
    invariant at == done * record_size

    for k in 0..4 {
      word = fields.load_le64(at + k * record_size)
      prove @has_loaded(word, first + done + k, offset)
      visit(done + k, word)
    }

    (at, done) = (at + 4 * record_size, done + 4)
  }

  for k in done..count {
    proof item_bytes(@records, record_size, first + k)
    word = load(fields, k * record_size)
    prove @has_loaded(word, first + k, offset)
    visit(k, word)
  }
}
