// Lemmas that tie a place in the ranks to the bytes of a record.

part of tables

// A text has ended before a place exactly when its rank isn't open there.
pub proof fn Table.text_is_open(self, place: Place, position: Int) {
  require @is_valid(), place.key < @keys.size, @keys[place.key].kind is :text
  require place.skip <= @keys[place.key].size, 0 <= position < @items().size

  spec (key, record, rank) = (@keys[place.key], @items()[position], @ranks()[position])
  spec start = key_start(@keys, place.key)
  claim record.size == @record_size and key_start(@keys, place.key + 1) == start + key.size
  claim every at in start..start + key.size {
    byte_at(rank, at) == directed(text_byte(field(record, key), at - start), key)
  }

  claim place.is_open(rank, @keys) == not has_ended(field(record, key), place.skip)

  rank_has_key(record, @keys, place.key)
}

pub proof fn Table.piece_is_read(self, place: Place, piece: Piece, loaded: u64, position: Int) {
  require @is_valid(),
    place.key < @keys.size,
    piece.key == @keys[place.key],
    piece.skip == place.skip
  require piece.fits(@record_size),
    0 <= position < @items().size,
    place.is_open(@ranks()[position], @keys)
  require @has_loaded(loaded, position, piece.offset())
  claim is_piece(piece.rank_of(loaded), @ranks()[position], place.offset(@keys), piece.size)

  spec record = @items()[position]
  item_bytes(@records, @record_size, position)
  piece.is_read(loaded, @records, @record_size, position)
  unfold piece.is_of(piece.rank_of(loaded), record)
  rank_has_key(record, @keys, place.key)
  key_rank_bytes(record, piece.key)
  if piece.key.kind is :text { @text_is_open(place, position) }
}

// `byte_count` bytes after the place is `left` bytes after `last`, and inside its key.
proof fn Table.stops_in_key(
  self,
  place: Place,
  byte_count: Int,
  position: Int,
  last: Place,
  left: Int,
  next: Place,
) {
  require @is_valid(),
    place.is_in(@keys),
    0 <= position < @items().size,
    last.key < @keys.size,
    left >= 0
  require place.is_open(@ranks()[position], @keys)
  require last == place or last.skip == 0, place.offset(@keys) <= last.offset(@keys)
  require last.offset(@keys) + left == place.offset(@keys) + byte_count
  require last.skip + left < @keys[last.key].size,
    @items()[position].size == @record_size or @keys[last.key].kind is not :text

  spec (key, rank, start) = (@keys[last.key], @ranks()[position], place.offset(@keys))
  spec is_over = key.kind is :text and field(@items()[position], key)[last.skip..][..left].has(0)

  require if is_over {
    next.key == last.key + 1 and next.skip == 0
  } else {
    next.key == last.key and next.skip == last.skip + left
  }

  claim @leads_to(place, byte_count, rank, next)

  if key.kind is :text {
    prove every i in 0..@items().size {
      other = @ranks()[i]
      not place.is_open(other, @keys)
        or not agree(other, rank, start, start + byte_count)
        or (next.is_open(other, @keys) and agree(other, rank, start, next.offset(@keys)))
    } by {
      @text_is_open(last, i)
      @text_is_open(last, position)
      spec (own, theirs) = (field(@items()[position], key), field(@items()[i], key))
      spec other = @ranks()[i]
      if place.is_open(other, @keys) and agree(other, rank, start, start + byte_count) {
        prove every at in last.skip..last.skip + left {
          text_byte(own, at) == text_byte(theirs, at)
        }
      }
    }
  }
}

proof fn Table.piece_is_added(
  self,
  words: [u64],
  before: [u64],
  loaded: [u64],
  first: Int,
  place: Place,
  piece: Piece,
  filled: Int,
) {
  spec start = place.offset(@keys) - filled

  require @is_valid(),
    place.key < @keys.size,
    piece.key == @keys[place.key],
    piece.skip == place.skip,
    piece.fits(@record_size)
  require 0 <= filled < 8,
    before.size == words.size,
    loaded.size == words.size,
    @are_pieces(before, first, start, filled)
  require every at in first..first + words.size { place.is_open(@ranks()[at], @keys) }
  require every k in 0..words.size { @has_loaded(loaded[k], first + k, piece.offset()) }
  require every k in 0..words.size {
    words[k] == before[k] | (piece.rank_of(loaded[k]) >> (8 * filled))
  }

  claim @are_pieces(words, first, start, filled + piece.size)

  prove every i in 0..words.size {
    is_piece(words[i], @ranks()[first + i], start, filled + piece.size)
  } by {
    @piece_joins(before[i], loaded[i], first + i, place, piece, filled)
  }
}

proof fn Table.piece_joins(
  self,
  word: u64,
  loaded: u64,
  position: Int,
  place: Place,
  piece: Piece,
  filled: Int,
) {
  spec start = place.offset(@keys) - filled

  require @is_valid(),
    place.key < @keys.size,
    piece.key == @keys[place.key],
    piece.skip == place.skip,
    piece.fits(@record_size)
  require 0 <= filled < 8,
    0 <= position < @items().size,
    is_piece(word, @ranks()[position], start, filled)
  require place.is_open(@ranks()[position], @keys), @has_loaded(loaded, position, piece.offset())

  claim is_piece(
    word | (piece.rank_of(loaded) >> (8 * filled)),
    @ranks()[position],
    start,
    filled + piece.size,
  )

  @piece_is_read(place, piece, loaded, position)
  spec (rank, more) = (@ranks()[position], piece.rank_of(loaded))
  words_join(word, more, filled)
}

// A group that ties to the end of its ranks is sorted already, as is a group of one.
pub proof fn tied_ranks_are_ranked(order: [u64], records: [[u8]], keys: [Key], place: Place) {
  spec ranks = ranks_of(records, keys)

  require place.has_group(order, ranks, keys), order.size <= 1 or place.key >= keys.size

  claim is_ranked(order, ranks)
}

pub proof fn Place.is_inside(self, keys: [Key]) {
  require @is_in(keys)
  claim 0 <= @offset(keys) <= rank_size(keys)
    and (@offset(keys) < rank_size(keys)) == (@key < keys.size)
}
