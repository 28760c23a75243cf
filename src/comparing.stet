// Compares records by their keys, where they lie.

part proofs/comparing

import ./depths { are_depths, depth_of, ranks_give_depth }
import ./item_laws { item_bytes, items_of_slice }
import ./keys { Key }
import ./rank_strings { float_word, key_decides, key_start, rank_has_key, rank_size }
import ./ranks { Piece, load, nan_rank }
import ./rules { field, has_nan, text }
import ./scratch { numbers_of, set_number }
import ./spans
import ./strings { agree, all_agree, is_piece, pieces_decide }
import ./tables { Batch, Place, Table, batch_size, new_batch, with_kind }
import ./texts { compare_texts }

// Pairs are only compared singly if at least this many keys are left, since each has a fixed cost.
const min_keys_left = 4

// Returns how many records are in order, from the first.
pub fn sorted_count(table: Table) -> Size {
  spec ranks = table.ranks()

  proved require table.is_valid()
  claim result <= ranks.size and every i in 1..result { ranks[i - 1] <= ranks[i] }
  claim result == ranks.size or (result >= 1 and ranks[result] < ranks[result - 1])

  each_record(table, (_, _) => {}) else table.count()
}

// Gives `visit` each position in turn, and whether its record differs from the one before, as the
// first always does. It stops short of a record that's out of order, and returns its position.
pub inline fn each_record(table: Table, visit: fn(Size, Bool)) -> Size? {
  spec ranks = table.ranks()

  proved require table.is_valid()

  if table.count() > 0 { visit(0, true) }

  var neighbors = Neighbors {}
  each_batch(table, (first, count) => {
    // The records that have been visited are in order.
    invariant every i in 1..min(first + 1, ranks.size) { ranks[i - 1] <= ranks[i] }

    if neighbors.first_descent(table, first, count) is some(k) { return k }
    for k in 0..count { visit(first + k + 1, neighbors.ties[k] == 0) }
    none
  })
}

// Gives `compare_batch` the first position of each batch, and its number of pairs of neighbors. If
// that returns a pair that's out of order, this stops, and returns the position of its second
// record.
pub inline fn each_batch(table: Table, compare_batch: fn(Int, Size) -> Int?) -> Size? {
  proved require table.is_valid()

  // Each batch's last record is the next one's first.
  for first in 0..table.count() - 1 by batch_size - 1 {
    count = min(batch_size - 1, table.count() - 1 - first)
    if compare_batch(first, count) is some(k) { return first + k + 1 }
  }

  none
}

// Sets number i of `depths` to the depth to which record i is alike with the one before it. Each
// key has two levels: whether it's a NaN, and then its value. The depth is how many levels two
// records share, from the first, so it's odd just where the opposite keys would put them the other
// way.
//
// It stops short of a record that's out of order, and returns its position.
pub simd fn write_depths<width>(table: Table, edit depths: [u8]) -> Size? {
  spec ranks = table.ranks()

  proved require table.is_valid(), 1 <= ranks.size == numbers_of(depths, width).size
  proved require width != 1 or 2 * table.keys.size <= 255
  claim if result is some(at) { 1 <= at < ranks.size and ranks[at] < ranks[at - 1] }
  claim every i in 1..(result else ranks.size) { ranks[i - 1] <= ranks[i] }
  claim if result is none {
    are_depths(numbers_of(depths, width), table.items(), table.keys)
  }

  set_number(edit depths, width, 0, 0)

  var neighbors = Neighbors {}, found = new_batch()
  each_batch(table, (first, count) => {
    if neighbors.find_depths(table, first, count, edit found) is some(k) { return k }

    for k in 0..count {
      invariant every i in 0..first + k + 1 {
        numbers_of(depths, width)[i] == depth_before(table, i)
      }

      set_number(edit depths, width, first + k + 1, found[k])
    }

    none
  })
}

// Compares a batch of records with their neighbors, a key at a time, so that no branch depends on a
// record. Item k of `ties` and `descents` is 1 or 0, for record k and the one after it.
type Neighbors {
  ties: Batch = new_batch(),
  descents: Batch = new_batch(),
  words: Batch = new_batch(),
}

// The flags say how each record compares with the next, by the first `end` bytes of their ranks.
spec fn Neighbors.have_compared(self, ranks: [[u8]], first: Int, count: Int, end: Int) -> Bool {
  0 <= first
    and first + count < ranks.size
    and count < batch_size
    and (every k in count..batch_size { k < 0 or @descents[k] == 0 })
    and every k in 0..count {
      are_flags(@ties[k], @descents[k], ranks[first + k], ranks[first + k + 1], end)
    }
}

simd fn Neighbors.first_descent(edit self, table: Table, first: Size, count: Size) -> Int? {
  spec ranks = table.ranks()

  require count < batch_size
  proved require table.is_valid(), first + count < ranks.size
  claim if result is some(k) { 0 <= k < count and ranks[first + k + 1] < ranks[first + k] }
  claim every i in first + 1..first + 1 + (result else count) { ranks[i - 1] <= ranks[i] }
  claim every k in 0..count { @ties[k] == u64(ranks[first + k] == ranks[first + k + 1]) }

  @ties.fill(1)
  @descents.fill(0)

  spec var end = 0
  for number in 0..table.keys.size {
    invariant end == key_start(table.keys, number) and @have_compared(ranks, first, count, end)

    @compare_key(table, number, first, count)
    spec end = key_start(table.keys, number + 1)
    if not has_any(@ties[..count]) { break }
  }

  prove every j in 0..count {
    @descents[j] == u64(ranks[first + j + 1] < ranks[first + j])
      and @ties[j] == u64(ranks[first + j] == ranks[first + j + 1])
  } by {
    flags_are_final(@ties[j], @descents[j], ranks[first + j], ranks[first + j + 1], end)
  }

  @first_flagged(count)
}

inline fn Neighbors.first_flagged(self, count: Size) -> Int? {
  if has_any(@descents[..count]) { @descents.find(1) } else { none }
}

// This is like `first_descent`, but it also sets depths[k] to the depth to which record k and the
// next are alike.
simd fn Neighbors.find_depths(
  edit self,
  table: Table,
  first: Size,
  count: Size,
  edit depths: Batch,
) -> Int? {
  spec ranks = table.ranks()

  require count < batch_size
  proved require table.is_valid(), first + count < ranks.size
  claim if result is some(k) { 0 <= k < count and ranks[first + k + 1] < ranks[first + k] }
  claim every i in first + 1..first + 1 + (result else count) { ranks[i - 1] <= ranks[i] }
  claim every k in 0..count { depths[k] == depth_before(table, first + k + 1) }

  @ties.fill(1)
  @descents.fill(0)

  tied_depth = u64(2 * table.keys.size)
  depths.fill(tied_depth)

  // The keys before `done` have been compared, and those before `tried` have been in a span.
  var done: Size = 0, tried: Size = 0
  while done < table.keys.size {
    // The flags and the depths are right as far as the keys that are done.
    invariant done <= table.keys.size
      and @have_compared(ranks, first, count, key_start(table.keys, done))
    invariant every k in 0..count { depths[k] == depth_so_far(table, first + k + 1, done) }
    decreases table.keys.size - done

    if done >= tried {
      tried = spans.span_end(table, done)
      if tried > done and spans.is_shared(table, done, tried, first, count) {
        proof @shared_keys_are_passed(table, first, count, done, tried)
        done = tried
        continue
      }
    }

    key = table.keys[done]
    @compare_key(table, done, first, count)
    for k in 0..count {
      invariant every j in 0..count {
        depths[j] == depth_so_far(table, first + j + 1, if j < k { done + 1 } else { done })
      }

      proof key_gives_depth(table, first + k, done, @ties[k], @words[k], @words[k + 1])
      has_one_nan = (key.kind is :float) & ((@words[k] == nan_rank) != (@words[k + 1] == nan_rank))
      if (depths[k] == tied_depth) & (@ties[k] == 0) {
        depths[k] = u64(2 * done) + u64(not has_one_nan)
      }
    }

    done += 1
    tie_count = @ties[..count].count(flag => flag != 0)
    if tie_count == 0 { break }

    // A few records that are repeated mustn't make the whole batch read every key.
    if tie_count <= count / 4 and table.keys.size - done >= min_keys_left {
      @finish_singly(table, done, first, count, edit depths)
      return @first_flagged(count)
    }
  }

  prove every j in 0..count {
    @descents[j] == u64(ranks[first + j + 1] < ranks[first + j])
      and depths[j] == depth_before(table, first + j + 1)
  } by {
    depth_is_final(table, first + j, done, @ties[j], @descents[j])
  }

  @first_flagged(count)
}

// Compares the pairs that tie on the first `done` keys by the rest, one pair at a time.
fn Neighbors.finish_singly(
  edit self,
  table: Table,
  done: Size,
  first: Size,
  count: Size,
  edit depths: Batch,
) {
  spec ranks = table.ranks()

  require count < batch_size
  proved require table.is_valid(), done <= table.keys.size
  proved require @have_compared(ranks, first, count, key_start(table.keys, done))
  proved require every k in 0..count { depths[k] == depth_so_far(table, first + k + 1, done) }

  claim every k in count..batch_size { @descents[k] == 0 }
  claim every k in 0..count {
    @descents[k] == u64(ranks[first + k + 1] < ranks[first + k])
      and depths[k] == depth_before(table, first + k + 1)
  }

  for k in 0..count {
    // The pairs before k have been compared by all the keys.
    invariant every j in 0..k {
      @descents[j] == u64(ranks[first + j + 1] < ranks[first + j])
        and depths[j] == depth_before(table, first + j + 1)
    }

    if @ties[k] == 0 {
      proof depth_is_final(table, first + k, done, @ties[k], @descents[k])
      continue
    }

    (depth, is_descent) = compare_with_next(table, first + k, done)
    (depths[k], @descents[k]) = (u64(depth), u64(is_descent))
  }
}

// Returns the depth to which a record and the next are alike, and whether they're out of order.
// They have to tie on the first `done` keys.
inline fn compare_with_next(table: Table, position: Size, done: Size) -> (Int, Bool) {
  spec ranks = table.ranks()

  proved require table.is_valid(), position + 1 < ranks.size, done <= table.keys.size
  proved require agree(ranks[position], ranks[position + 1], 0, key_start(table.keys, done))
  claim result.0 == depth_before(table, position + 1)
  claim result.1 == (ranks[position + 1] < ranks[position])

  proof items_of_slice(table.records, table.record_size, position + 1, position + 2)
  Comparison { tied_count: tied, goes_after: is_descent } =
    compare(table, position, table.records.chunk(position + 1, table.record_size), done)
  proof ranks_give_depth(table.items()[position], table.items()[position + 1], table.keys, tied)
  if tied == table.keys.size { return (2 * tied, is_descent) }

  key = table.keys[tied]
  if key.kind is not :float {
    proof key_gives_depth(table, position, tied, 0, 0, 0)
    return (2 * tied + 1, is_descent)
  }

  (own, next) = (float_rank_at(table, position, tied), float_rank_at(table, position + 1, tied))
  proof key_gives_depth(table, position, tied, 0, own, next)
  (2 * tied + Int((own == nan_rank) == (next == nan_rank)), is_descent)
}

inline fn float_rank_at(table: Table, position: Size, number: Size) -> u64 {
  proved require table.is_valid(), position < table.items().size, number < table.keys.size
  proved require table.keys[number].kind is :float
  claim is_piece(
    result,
    table.ranks()[position],
    key_start(table.keys, number),
    table.keys[number].size,
  )

  (key, start) = (table.keys[number], position * table.record_size)
  piece = Piece { key, skip: 0, size: key.size }
  proof item_bytes(table.records, table.record_size, position)
  proof table.piece_is_read(
    Place { key: number, skip: 0 },
    piece,
    load(table.records, start + piece.offset()),
    position,
  )
  piece.read(table.records, start)
}

// This leaves a float's ranks in `words`.
inline fn Neighbors.compare_key(edit self, table: Table, number: Size, first: Size, count: Size) {
  spec ranks = table.ranks()
  spec start = key_start(table.keys, number)

  require count < batch_size
  proved require table.is_valid(), number < table.keys.size
  proved require @have_compared(ranks, first, count, start)
  claim @have_compared(ranks, first, count, key_start(table.keys, number + 1))
  claim if table.keys[number].kind is :float {
    table.are_pieces(@words[..count + 1], first, start, table.keys[number].size)
  }

  key = table.keys[number]
  if key.kind is :text and key.size > 8 { return @compare_texts(table, number, first, count) }

  for skip in 0..key.size by 8 {
    invariant @have_compared(ranks, first, count, start + min(skip, key.size))

    @compare_piece(table, Place { key: number, skip }, first, count)
  }
}

// This uses vectors, where `has` wouldn't.
inline fn has_any(flags: [u64]) -> Bool {
  claim result == flags.any(flag => flag != 0)

  var all: u64 = 0
  for flag in flags { all |= flag }

  all != 0
}

simd fn Neighbors.compare_texts(edit self, table: Table, number: Size, first: Size, count: Size) {
  spec ranks = table.ranks()
  spec start = key_start(table.keys, number)
  spec end = key_start(table.keys, number + 1)

  require count < batch_size
  proved require table.is_valid(), number < table.keys.size, table.keys[number].kind is :text
  proved require @have_compared(ranks, first, count, start)
  claim @have_compared(ranks, first, count, end)

  key = table.keys[number]
  (fields, record_size) = (table.records[key.offset..], table.record_size)
  is_ascending = key.direction is :ascending
  var at: Size = first * record_size
  for k in 0..count {
    invariant at == (first + k) * record_size
    invariant every j in 0..k {
      are_flags(@ties[j], @descents[j], ranks[first + j], ranks[first + j + 1], end)
    }

    proof texts_decide(table, first + k, table, first + k + 1, number)
    fields.prefetch(at + batch_size * record_size)
    (differ, is_greater) = compare_texts(fields, at, fields, at + record_size, key.size)
    proof flags_go_on(
      @ties[k],
      @descents[k],
      ranks[first + k],
      ranks[first + k + 1],
      start,
      end,
      not differ,
      differ and is_greater == is_ascending,
    )
    @descents[k] |= @ties[k] & u64(differ & (is_greater == is_ascending))
    @ties[k] &= u64(not differ)
    at += record_size
  }
}

// Compares up to 8 bytes of a number, or the whole of a text that's no longer than that.
simd fn Neighbors.compare_piece(edit self, table: Table, place: Place, first: Size, count: Size) {
  spec ranks = table.ranks()
  spec start = place.offset(table.keys)
  spec end = min(start + 8, key_start(table.keys, place.key + 1))

  require count < batch_size
  proved require table.is_valid(),
    place.key < table.keys.size,
    place.is_in(table.keys),
    table.keys[place.key].kind is not :text or place.skip == 0
  proved require @have_compared(ranks, first, count, start)
  claim @have_compared(ranks, first, count, end)
  claim table.are_pieces(@words[..count + 1], first, start, end - start)

  key = table.keys[place.key]
  any_piece = Piece { key, skip: place.skip, size: min(key.size - place.skip, 8) }
  table.load_words(first, any_piece.offset(), edit @words[..count + 1])
  spec loaded = @words
  with_kind(any_piece, piece => {
    for k in 0..=count { @words[k] = piece.rank_of(@words[k]) }
  })

  prove every j in 0..count + 1 {
    is_piece(@words[j], ranks[first + j], start, any_piece.size)
  } by {
    table.piece_is_read(place, any_piece, loaded[j], first + j)
  }

  for k in 0..count {
    invariant every j in 0..k {
      are_flags(@ties[j], @descents[j], ranks[first + j], ranks[first + j + 1], end)
    }

    proof pieces_decide(
      @words[k],
      @words[k + 1],
      ranks[first + k],
      ranks[first + k + 1],
      start,
      any_piece.size,
    )
    proof flags_go_on(
      @ties[k],
      @descents[k],
      ranks[first + k],
      ranks[first + k + 1],
      start,
      end,
      @words[k] == @words[k + 1],
      @words[k] > @words[k + 1],
    )
    @descents[k] |= @ties[k] & u64(@words[k] > @words[k + 1])
    @ties[k] &= u64(@words[k] == @words[k + 1])
  }
}

// How many keys two records tie on, from the first, and whether the first record goes after the
// second.
pub data Comparison { tied_count: Size, goes_after: Bool }

pub inline fn goes_after(table: Table, position: Size, other: Size) -> Bool {
  spec ranks = table.ranks()

  proved require table.is_valid(), position < ranks.size, other < ranks.size
  claim result == (ranks[other] < ranks[position])

  compare(table, position, table.records.chunk(other, table.record_size)).goes_after
}

// Compares the record at this position with the one at the start of `record`, which have to tie on
// the first `done` keys.
pub inline fn compare(table: Table, position: Size, record: [u8], done: Size = 0) -> Comparison {
  spec other_table = Table { ..table, records: record }
  spec own_rank = table.ranks()[position]
  spec other_rank = other_table.ranks()[0]

  proved require table.is_valid(), position < table.items().size, other_table.items().size >= 1
  proved require done <= table.keys.size,
    agree(own_rank, other_rank, 0, key_start(table.keys, done))
  claim (result.tied_count < table.keys.size) == (own_rank != other_rank)
    and result.goes_after == (other_rank < own_rank)
  claim result.tied_count <= table.keys.size
    and agree(own_rank, other_rank, 0, key_start(table.keys, result.tied_count))
  claim if result.tied_count < table.keys.size {
    not agree(own_rank, other_rank, 0, key_start(table.keys, result.tied_count + 1))
  }

  proof {
    item_bytes(table.records, table.record_size, position)
    item_bytes(record, table.record_size, 0)
  }

  start = position * table.record_size
  for number in done..table.keys.size {
    invariant agree(own_rank, other_rank, 0, key_start(table.keys, number))

    key = table.keys[number]
    if key.kind is :text {
      proof texts_decide(table, position, other_table, 0, number)
      (differ, is_greater) =
        compare_texts(table.records, start + key.offset, record, key.offset, key.size)
      if differ {
        return Comparison {
          tied_count: number,
          goes_after: is_greater == (key.direction is :ascending),
        }
      }

      continue
    }

    for skip in 0..key.size by 8 {
      invariant agree(own_rank, other_rank, 0, key_start(table.keys, number) + min(skip, key.size))

      piece = Piece { key, skip, size: min(key.size - skip, 8) }
      (own, other) = (piece.read(table.records, start), piece.read(record, 0))

      spec place = Place { key: number, skip }
      proof table.piece_is_read(place, piece, load(table.records, start + piece.offset()), position)
      proof other_table.piece_is_read(place, piece, load(record, piece.offset()), 0)
      proof pieces_decide(own, other, own_rank, other_rank, place.offset(table.keys), piece.size)
      if own != other {
        return Comparison { tied_count: number, goes_after: own > other }
      }
    }
  }

  proof all_agree(own_rank, other_rank, rank_size(table.keys))
  Comparison { tied_count: table.keys.size, goes_after: false }
}
