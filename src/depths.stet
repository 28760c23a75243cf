// Works out how deeply each record is alike with the one before it, for a turn.
//
// Each key has two levels: whether it's a NaN, and then its value. The depth is how many levels two
// records share, from the first, so it's odd just where the opposite keys would put them the other
// way.

part proofs/depths

import ./comparing { Comparison, compare }
import ./item_laws { item_bytes, items_of_slice }
import ./keys { Key, are_valid, is_valid }
import ./neighbors { Neighbors, are_flags, each_batch }
import ./rank_strings { float_word, key_decides, key_start, rank_has_key, rank_string }
import ./ranks { Piece, load, nan_rank }
import ./rules { field, goes_before, has_nan, key_goes_before, opposite, tie }
import ./scratch { numbers_of, set_number }
import ./spans
import ./strings { agree, is_piece }
import ./tables { Batch, Place, Table, batch_size, new_batch }

// Pairs are only compared singly if at least this many keys are left, since each has a fixed cost.
const min_keys_left = 4

spec fn key_ties(a: [u8], b: [u8], key: Key) -> Bool {
  not key_goes_before(a, b, key) and not key_goes_before(b, a, key)
}

// How many keys the records tie on, from the first, given that they tie on the first `from`.
spec fn tied_count(a: [u8], b: [u8], keys: [Key], from: Int) -> Int {
  require 0 <= from <= keys.size
  decreases keys.size - from
  claim from <= result <= keys.size and (result == keys.size or not key_ties(a, b, keys[result]))
  claim every k in from..result { key_ties(a, b, keys[k]) }

  if from < keys.size and key_ties(a, b, keys[from]) {
    tied_count(a, b, keys, from + 1)
  } else {
    from
  }
}

pub spec fn depth_of(a: [u8], b: [u8], keys: [Key]) -> Int {
  opaque

  claim 0 <= result <= 2 * keys.size

  count = tied_count(a, b, keys, 0)
  2 * count + Int(count < keys.size and has_nan(a, keys[count]) == has_nan(b, keys[count]))
}

// Each record has its depth with the one before it, and the first has 0.
pub spec fn are_depths(depths: [u64], records: [[u8]], keys: [Key]) -> Bool {
  1 <= depths.size <= records.size
    and depths[0] == 0
    and every i in 1..depths.size { depths[i] == depth_of(records[i - 1], records[i], keys) }
}

// Sets number i of `depths` to the depth to which record i is alike with the one before it. It
// stops short of a record that's out of order, and returns its position.
pub simd fn write_depths<width>(table: Table, edit depths: [u8]) -> Size? {
  spec ranks = table.ranks()

  proved require table.is_valid(), 1 <= ranks.size == numbers_of(depths, width).size
  proved require width != 1 or 2 * table.keys.size <= 255
  claim if result is some(at) { 1 <= at < ranks.size and ranks[at] < ranks[at - 1] }
  claim every i in 1..(result else ranks.size) { ranks[i - 1] <= ranks[i] }
  claim if result is none {
    are_depths(numbers_of(depths, width), table.items(), table.keys)
  }

  set_number(edit depths, width, 0, 0)

  var neighbors = Neighbors {}, found = new_batch()
  each_batch(table.count(), (first, count) => {
    if find_depths(edit neighbors, table, first, count, edit found) is some(k) { return k }

    for k in 0..count {
      invariant every i in 0..first + k + 1 {
        numbers_of(depths, width)[i] == depth_before(table, i)
      }

      set_number(edit depths, width, first + k + 1, found[k])
    }

    none
  })
}

// This is like `Neighbors.first_descent`, but it also sets depths[k] to the depth to which record k
// and the next are alike.
simd fn find_depths(
  edit neighbors: Neighbors,
  table: Table,
  first: Size,
  count: Size,
  edit depths: Batch,
) -> Int? {
  spec ranks = table.ranks()

  require count < batch_size
  proved require table.is_valid(), first + count < ranks.size
  claim if result is some(k) { 0 <= k < count and ranks[first + k + 1] < ranks[first + k] }
  claim every i in first + 1..first + 1 + (result else count) { ranks[i - 1] <= ranks[i] }
  claim every k in 0..count { depths[k] == depth_before(table, first + k + 1) }

  neighbors.reset()

  tied_depth = u64(2 * table.keys.size)
  depths.fill(tied_depth)

  // The keys before `done` have been compared, and those before `tried` have been in a span.
  var done: Size = 0, tried: Size = 0
  while done < table.keys.size {
    // The flags and the depths are right as far as the keys that are done.
    invariant done <= table.keys.size
      and neighbors.have_compared(ranks, first, count, key_start(table.keys, done))
    invariant every k in 0..count { depths[k] == depth_so_far(table, first + k + 1, done) }
    decreases table.keys.size - done

    if done >= tried {
      tried = spans.span_end(table, done)
      if tried > done and spans.is_shared(table, done, tried, first, count) {
        proof shared_keys_are_passed(neighbors, table, first, count, done, tried)
        done = tried
        continue
      }
    }

    key = table.keys[done]
    neighbors.compare_key(table, done, first, count)
    for k in 0..count {
      invariant every j in 0..count {
        depths[j] == depth_so_far(table, first + j + 1, if j < k { done + 1 } else { done })
      }

      proof key_gives_depth(
        table,
        first + k,
        done,
        neighbors.ties[k],
        neighbors.words[k],
        neighbors.words[k + 1],
      )
      has_one_nan = (key.kind is :float)
        & ((neighbors.words[k] == nan_rank) != (neighbors.words[k + 1] == nan_rank))
      if (depths[k] == tied_depth) & (neighbors.ties[k] == 0) {
        depths[k] = u64(2 * done) + u64(not has_one_nan)
      }
    }

    done += 1
    tie_count = neighbors.ties[..count].count(flag => flag != 0)
    if tie_count == 0 { break }

    // A few records that are repeated mustn't make the whole batch read every key.
    if tie_count <= count / 4 and table.keys.size - done >= min_keys_left {
      finish_singly(edit neighbors, table, done, first, count, edit depths)
      return neighbors.first_flagged(count)
    }
  }

  prove every j in 0..count {
    neighbors.descents[j] == u64(ranks[first + j + 1] < ranks[first + j])
      and depths[j] == depth_before(table, first + j + 1)
  } by {
    depth_is_final(table, first + j, done, neighbors.ties[j], neighbors.descents[j])
  }

  neighbors.first_flagged(count)
}

// Compares the pairs that tie on the first `done` keys by the rest, one pair at a time.
fn finish_singly(
  edit neighbors: Neighbors,
  table: Table,
  done: Size,
  first: Size,
  count: Size,
  edit depths: Batch,
) {
  spec ranks = table.ranks()

  require count < batch_size
  proved require table.is_valid(), done <= table.keys.size
  proved require neighbors.have_compared(ranks, first, count, key_start(table.keys, done))
  proved require every k in 0..count { depths[k] == depth_so_far(table, first + k + 1, done) }

  claim every k in count..batch_size { neighbors.descents[k] == 0 }
  claim every k in 0..count {
    neighbors.descents[k] == u64(ranks[first + k + 1] < ranks[first + k])
      and depths[k] == depth_before(table, first + k + 1)
  }

  for k in 0..count {
    // The pairs before k have been compared by all the keys.
    invariant every j in 0..k {
      neighbors.descents[j] == u64(ranks[first + j + 1] < ranks[first + j])
        and depths[j] == depth_before(table, first + j + 1)
    }

    if neighbors.ties[k] == 0 {
      proof depth_is_final(table, first + k, done, neighbors.ties[k], neighbors.descents[k])
      continue
    }

    (depth, is_descent) = compare_with_next(table, first + k, done)
    (depths[k], neighbors.descents[k]) = (u64(depth), u64(is_descent))
  }
}

// Returns the depth to which a record and the next are alike, and whether they're out of order.
// They have to tie on the first `done` keys.
inline fn compare_with_next(table: Table, position: Size, done: Size) -> (Int, Bool) {
  spec ranks = table.ranks()

  proved require table.is_valid(), position + 1 < ranks.size, done <= table.keys.size
  proved require agree(ranks[position], ranks[position + 1], 0, key_start(table.keys, done))
  claim result.0 == depth_before(table, position + 1)
  claim result.1 == (ranks[position + 1] < ranks[position])

  proof items_of_slice(table.records, table.record_size, position + 1, position + 2)
  Comparison { tied_count: tied, goes_after: is_descent } =
    compare(table, position, table.records.chunk(position + 1, table.record_size), done)
  proof ranks_give_depth(table.items()[position], table.items()[position + 1], table.keys, tied)
  if tied == table.keys.size { return (2 * tied, is_descent) }

  key = table.keys[tied]
  if key.kind is not :float {
    proof key_gives_depth(table, position, tied, 0, 0, 0)
    return (2 * tied + 1, is_descent)
  }

  (own, next) = (float_rank_at(table, position, tied), float_rank_at(table, position + 1, tied))
  proof key_gives_depth(table, position, tied, 0, own, next)
  (2 * tied + Int((own == nan_rank) == (next == nan_rank)), is_descent)
}

inline fn float_rank_at(table: Table, position: Size, number: Size) -> u64 {
  proved require table.is_valid(), position < table.items().size, number < table.keys.size
  proved require table.keys[number].kind is :float
  claim is_piece(
    result,
    table.ranks()[position],
    key_start(table.keys, number),
    table.keys[number].size,
  )

  (key, start) = (table.keys[number], position * table.record_size)
  piece = Piece { key, skip: 0, size: key.size }
  proof item_bytes(table.records, table.record_size, position)
  proof table.piece_is_read(
    Place { key: number, skip: 0 },
    piece,
    load(table.records, start + piece.offset()),
    position,
  )
  piece.read(table.records, start)
}
