// Compares each record with the next. It takes a batch of them at once, and a key at a time, so
// that no branch depends on a record.

part proofs/neighbors

import ./comparing { texts_decide }
import ./rank_strings { key_start }
import ./ranks { Piece }
import ./strings { agree, is_piece, pieces_decide }
import ./tables { Batch, Place, Table, batch_size, new_batch, with_kind }
import ./texts { compare_texts }

// Returns how many records are in order, from the first.
pub fn sorted_count(table: Table) -> Size {
  spec ranks = table.ranks()

  proved require table.is_valid()
  claim result <= ranks.size and every i in 1..result { ranks[i - 1] <= ranks[i] }
  claim result == ranks.size or (result >= 1 and ranks[result] < ranks[result - 1])

  each_record(table, (_, _) => {}) else table.count()
}

// Gives `visit` each position in turn, and whether its record differs from the one before, as the
// first always does. It stops short of a record that's out of order, and returns its position.
pub inline fn each_record(table: Table, visit: fn(Size, Bool)) -> Size? {
  spec ranks = table.ranks()

  proved require table.is_valid()

  if table.count() > 0 { visit(0, true) }

  var neighbors = Neighbors {}
  each_batch(table.count(), (first, count) => {
    // The records that have been visited are in order.
    invariant every i in 1..min(first + 1, ranks.size) { ranks[i - 1] <= ranks[i] }

    if neighbors.first_descent(table, first, count) is some(k) { return k }
    for k in 0..count { visit(first + k + 1, neighbors.ties[k] == 0) }
    none
  })
}

// Gives `compare_batch` the first position of each batch, and its number of pairs of neighbors. If
// that returns a pair that's out of order, this stops, and returns the position of its second
// record.
pub inline fn each_batch(record_count: Size, compare_batch: fn(Int, Size) -> Int?) -> Int? {
  // Each batch's last record is the next one's first.
  for first in 0..record_count - 1 by batch_size - 1 {
    count = min(batch_size - 1, record_count - 1 - first)
    if compare_batch(first, count) is some(k) { return first + k + 1 }
  }

  none
}

// How a batch compares so far. Item k of `ties` and `descents` is 1 or 0, for record k and the one
// after it.
pub data Neighbors {
  ties: Batch = new_batch(),
  descents: Batch = new_batch(),
  words: Batch = new_batch(),
}

// The flags say how each record compares with the next, by the first `end` bytes of their ranks.
pub spec fn Neighbors.have_compared(self, ranks: [[u8]], first: Int, count: Int, end: Int) -> Bool {
  0 <= first
    and first + count < ranks.size
    and count < batch_size
    and (every k in count..batch_size { k < 0 or @descents[k] == 0 })
    and every k in 0..count {
      are_flags(@ties[k], @descents[k], ranks[first + k], ranks[first + k + 1], end)
    }
}

// Before any key has been compared, every pair ties.
pub inline fn Neighbors.reset(edit self) {
  @ties.fill(1)
  @descents.fill(0)
}

// Returns the first of the batch's pairs that's out of order, by all the keys.
simd fn Neighbors.first_descent(edit self, table: Table, first: Size, count: Size) -> Int? {
  spec ranks = table.ranks()

  require count < batch_size
  proved require table.is_valid(), first + count < ranks.size
  claim if result is some(k) { 0 <= k < count and ranks[first + k + 1] < ranks[first + k] }
  claim every i in first + 1..first + 1 + (result else count) { ranks[i - 1] <= ranks[i] }
  claim every k in 0..count { @ties[k] == u64(ranks[first + k] == ranks[first + k + 1]) }

  @reset()

  spec var end = 0
  for number in 0..table.keys.size {
    invariant end == key_start(table.keys, number) and @have_compared(ranks, first, count, end)

    @compare_key(table, number, first, count)
    spec end = key_start(table.keys, number + 1)
    if not has_any(@ties[..count]) { break }
  }

  prove every j in 0..count {
    @descents[j] == u64(ranks[first + j + 1] < ranks[first + j])
      and @ties[j] == u64(ranks[first + j] == ranks[first + j + 1])
  } by {
    flags_are_final(@ties[j], @descents[j], ranks[first + j], ranks[first + j + 1], end)
  }

  @first_flagged(count)
}

pub inline fn Neighbors.first_flagged(self, count: Size) -> Int? {
  if has_any(@descents[..count]) { @descents.find(1) } else { none }
}

// This leaves a float's ranks in `words`.
pub inline fn Neighbors.compare_key(
  edit self,
  table: Table,
  number: Size,
  first: Size,
  count: Size,
) {
  spec ranks = table.ranks()
  spec start = key_start(table.keys, number)

  require count < batch_size
  proved require table.is_valid(), number < table.keys.size
  proved require @have_compared(ranks, first, count, start)
  claim @have_compared(ranks, first, count, key_start(table.keys, number + 1))
  claim if table.keys[number].kind is :float {
    table.are_pieces(@words[..count + 1], first, start, table.keys[number].size)
  }

  key = table.keys[number]
  if key.kind is :text and key.size > 8 { return @compare_texts(table, number, first, count) }

  for skip in 0..key.size by 8 {
    invariant @have_compared(ranks, first, count, start + min(skip, key.size))

    @compare_piece(table, Place { key: number, skip }, first, count)
  }
}

// This uses vectors, where `has` wouldn't.
inline fn has_any(flags: [u64]) -> Bool {
  claim result == flags.any(flag => flag != 0)

  var all: u64 = 0
  for flag in flags { all |= flag }

  all != 0
}

simd fn Neighbors.compare_texts(edit self, table: Table, number: Size, first: Size, count: Size) {
  spec ranks = table.ranks()
  spec start = key_start(table.keys, number)
  spec end = key_start(table.keys, number + 1)

  require count < batch_size
  proved require table.is_valid(), number < table.keys.size, table.keys[number].kind is :text
  proved require @have_compared(ranks, first, count, start)
  claim @have_compared(ranks, first, count, end)

  key = table.keys[number]
  (fields, record_size) = (table.records[key.offset..], table.record_size)
  is_ascending = key.direction is :ascending
  var at: Size = first * record_size
  for k in 0..count {
    invariant at == (first + k) * record_size
    invariant every j in 0..k {
      are_flags(@ties[j], @descents[j], ranks[first + j], ranks[first + j + 1], end)
    }

    proof texts_decide(table, first + k, table, first + k + 1, number)
    fields.prefetch(at + batch_size * record_size)
    (differ, is_greater) = compare_texts(fields, at, fields, at + record_size, key.size)
    proof flags_go_on(
      @ties[k],
      @descents[k],
      ranks[first + k],
      ranks[first + k + 1],
      start,
      end,
      not differ,
      differ and is_greater == is_ascending,
    )
    @descents[k] |= @ties[k] & u64(differ & (is_greater == is_ascending))
    @ties[k] &= u64(not differ)
    at += record_size
  }
}

// Compares up to 8 bytes of a number, or the whole of a text that's no longer than that.
simd fn Neighbors.compare_piece(edit self, table: Table, place: Place, first: Size, count: Size) {
  spec ranks = table.ranks()
  spec start = place.offset(table.keys)
  spec end = min(start + 8, key_start(table.keys, place.key + 1))

  require count < batch_size
  proved require table.is_valid(),
    place.key < table.keys.size,
    place.is_in(table.keys),
    table.keys[place.key].kind is not :text or place.skip == 0
  proved require @have_compared(ranks, first, count, start)
  claim @have_compared(ranks, first, count, end)
  claim table.are_pieces(@words[..count + 1], first, start, end - start)

  key = table.keys[place.key]
  any_piece = Piece { key, skip: place.skip, size: min(key.size - place.skip, 8) }
  table.load_words(first, any_piece.offset(), edit @words[..count + 1])
  spec loaded = @words
  with_kind(any_piece, piece => {
    for k in 0..=count { @words[k] = piece.rank_of(@words[k]) }
  })

  prove every j in 0..count + 1 {
    is_piece(@words[j], ranks[first + j], start, any_piece.size)
  } by {
    table.piece_is_read(place, any_piece, loaded[j], first + j)
  }

  for k in 0..count {
    invariant every j in 0..k {
      are_flags(@ties[j], @descents[j], ranks[first + j], ranks[first + j + 1], end)
    }

    proof pieces_decide(
      @words[k],
      @words[k + 1],
      ranks[first + k],
      ranks[first + k + 1],
      start,
      any_piece.size,
    )
    proof flags_go_on(
      @ties[k],
      @descents[k],
      ranks[first + k],
      ranks[first + k + 1],
      start,
      end,
      @words[k] == @words[k + 1],
      @words[k] > @words[k + 1],
    )
    @descents[k] |= @ties[k] & u64(@words[k] > @words[k + 1])
    @ties[k] &= u64(@words[k] == @words[k + 1])
  }
}
