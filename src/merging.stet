// Sorts records that are in order up to some point, by merging the rest in among those.

part proofs/merging

import ./item_laws { is_written, item_bytes, items_of_slice }
import ./items { copy_item, copy_item_within, with_size }
import ./keys { Key, are_valid }
import ./rank_strings {
  is_ranked, is_sort_of, key_decides, key_start, positions_from, precedes, rank_size, ranks_of,
}
import ./ranks { Piece, load }
import ./rules { field, follows_order, items_of, text }
import ./scratch { set_word, word_at, words_of }
import ./strings { agree, all_agree, is_piece, pieces_decide }
import ./tables { Batch, Place, Table, batch_size, new_batch, with_kind }
import ./texts { compare_texts }

// How many bytes ahead the merge fetches the records that it reads, which its searches need early,
// and the places that it writes.
const source_lookahead = 1 << 15
const target_lookahead = 1 << 11

// The same for the order, in items.
const order_lookahead = 256

// With fewer old records than this for each new one, it's quicker to sort them all.
const min_gap = 4

// Returns how many records are in order, from the first.
pub fn sorted_count(table: Table) -> Size {
  spec ranks = table.ranks()

  proved require table.is_valid()
  claim result <= ranks.size and every i in 1..result { ranks[i - 1] <= ranks[i] }
  claim result == ranks.size or (result >= 1 and ranks[result] < ranks[result - 1])

  var neighbors = Neighbors {}

  // Each batch's last record is the next one's first.
  for first in 0..table.count() - 1 by batch_size - 1 {
    invariant every i in 1..min(first + 1, ranks.size) { ranks[i - 1] <= ranks[i] }

    pair_count = min(batch_size - 1, table.count() - 1 - first)
    if neighbors.first_descent(table, first, pair_count) is some(k) { return first + k + 1 }
  }

  table.count()
}

// Compares a batch of records with their neighbors, a key at a time, so that no branch depends on a
// record. Item k of `ties` and `descents` is 1 or 0, for record k and the one after it.
type Neighbors {
  ties: Batch = new_batch(),
  descents: Batch = new_batch(),
  words: Batch = new_batch(),
}

// The flags say how each record compares with the next, by the first `end` bytes of their ranks.
spec fn Neighbors.have_compared(self, ranks: [[u8]], first: Int, count: Int, end: Int) -> Bool {
  0 <= first
    and first + count < ranks.size
    and count < batch_size
    and (every k in count..batch_size { k < 0 or @descents[k] == 0 })
    and every k in 0..count {
      are_flags(@ties[k], @descents[k], ranks[first + k], ranks[first + k + 1], end)
    }
}

simd fn Neighbors.first_descent(edit self, table: Table, first: Size, count: Size) -> Int? {
  spec ranks = table.ranks()

  require count < batch_size
  proved require table.is_valid(), first + count < ranks.size
  claim if result is some(k) { 0 <= k < count and ranks[first + k + 1] < ranks[first + k] }
  claim every i in first + 1..first + 1 + (result else count) { ranks[i - 1] <= ranks[i] }

  @ties.fill(1)
  @descents.fill(0)

  spec var end = 0
  for number, key in table.keys {
    invariant end == key_start(table.keys, number) and @have_compared(ranks, first, count, end)

    if key.kind is :text {
      @compare_texts(table, number, first, count)
    } else {
      for skip in 0..key.size by 8 {
        invariant end == key_start(table.keys, number) + min(skip, key.size)
          and @have_compared(ranks, first, count, end)

        @compare_piece(table, Place { key: number, skip }, first, count)
        spec end += min(key.size - skip, 8)
      }
    }

    spec end = key_start(table.keys, number + 1)
    if not has_any(@ties[..count]) { break }
  }

  prove every j in 0..count { @descents[j] == u64(ranks[first + j + 1] < ranks[first + j]) } by {
    flags_are_final(@ties[j], @descents[j], ranks[first + j], ranks[first + j + 1], end)
  }

  if has_any(@descents[..count]) { @descents.find(1) } else { none }
}

// This uses vectors, where `has` wouldn't.
inline fn has_any(flags: [u64]) -> Bool {
  claim result == flags.any(flag => flag != 0)

  var all: u64 = 0
  for flag in flags { all |= flag }

  all != 0
}

simd fn Neighbors.compare_texts(edit self, table: Table, number: Size, first: Size, count: Size) {
  spec ranks = table.ranks()
  spec start = key_start(table.keys, number)
  spec end = key_start(table.keys, number + 1)

  require count < batch_size
  proved require table.is_valid(), number < table.keys.size, table.keys[number].kind is :text
  proved require @have_compared(ranks, first, count, start)
  claim @have_compared(ranks, first, count, end)

  key = table.keys[number]
  (fields, record_size) = (table.records[key.offset..], table.record_size)
  is_ascending = key.direction is :ascending
  var at: Size = first * record_size
  for k in 0..count {
    invariant at == (first + k) * record_size
    invariant every j in 0..k {
      are_flags(@ties[j], @descents[j], ranks[first + j], ranks[first + j + 1], end)
    }

    proof texts_decide(table, first + k, table, first + k + 1, number)
    fields.prefetch(at + batch_size * record_size)
    (differ, is_greater) = compare_texts(fields, at, fields, at + record_size, key.size)
    proof flags_go_on(
      @ties[k],
      @descents[k],
      ranks[first + k],
      ranks[first + k + 1],
      start,
      end,
      not differ,
      differ and is_greater == is_ascending,
    )
    @descents[k] |= @ties[k] & u64(differ & (is_greater == is_ascending))
    @ties[k] &= u64(not differ)
    at += record_size
  }
}

// Compares up to 8 bytes of a number.
simd fn Neighbors.compare_piece(edit self, table: Table, place: Place, first: Size, count: Size) {
  spec ranks = table.ranks()
  spec start = place.offset(table.keys)
  spec end = min(start + 8, key_start(table.keys, place.key + 1))

  require count < batch_size
  proved require table.is_valid(),
    place.key < table.keys.size,
    place.is_in(table.keys),
    table.keys[place.key].kind is not :text
  proved require @have_compared(ranks, first, count, start)
  claim @have_compared(ranks, first, count, end)

  key = table.keys[place.key]
  any_piece = Piece { key, skip: place.skip, size: min(key.size - place.skip, 8) }
  table.load_words(first, any_piece.offset(), edit @words[..count + 1])
  spec loaded = @words
  with_kind(any_piece, piece => {
    for k in 0..=count { @words[k] = piece.rank_of(@words[k]) }
  })

  prove every j in 0..count + 1 {
    is_piece(@words[j], ranks[first + j], start, any_piece.size)
  } by {
    table.piece_is_read(place, any_piece, loaded[j], first + j)
  }

  for k in 0..count {
    invariant every j in 0..k {
      are_flags(@ties[j], @descents[j], ranks[first + j], ranks[first + j + 1], end)
    }

    proof pieces_decide(
      @words[k],
      @words[k + 1],
      ranks[first + k],
      ranks[first + k + 1],
      start,
      any_piece.size,
    )
    proof flags_go_on(
      @ties[k],
      @descents[k],
      ranks[first + k],
      ranks[first + k + 1],
      start,
      end,
      @words[k] == @words[k + 1],
      @words[k] > @words[k + 1],
    )
    @descents[k] |= @ties[k] & u64(@words[k] > @words[k + 1])
    @ties[k] &= u64(@words[k] == @words[k + 1])
  }
}

// Returns whether there's scratch memory to merge the new records, and enough old ones to pay for
// a search among them for each.
pub fn is_worthwhile(
  old_count: Size,
  new_count: Size,
  record_size: Size,
  scratch_size: Size,
) -> Bool {
  claim if result { new_count * (record_size + 8) <= scratch_size }

  new_count <= old_count / min_gap and new_count <= scratch_size / (record_size + 8)
}

// The first `old_count` records are in order, and so are the rest, whose part of the order says
// where each was among them. This merges the two, and fills in the whole order.
pub fn merge(
  edit records: [u8],
  record_size: Size,
  keys: [Key],
  old_count: Size,
  edit order: [u64],
  edit scratch: [u8],
  originals: ProofOnly<[[u8]]>,
) {
  spec ranks = ranks_of(originals, keys)
  spec given = items_of(old records, record_size)

  proved require are_valid(keys, record_size), records.size == order.size * record_size
  proved require old_count <= order.size, given.size == order.size, originals.size == order.size
  proved require given[..old_count] == originals[..old_count],
    every i in 1..old_count { ranks[i - 1] <= ranks[i] }
  proved require is_sort_of(given[old_count..], order[old_count..], originals[old_count..], keys)
  proved require (order.size - old_count) * (record_size + 8) <= scratch.size
  claim is_sort_of(items_of(records, record_size), order, originals, keys)

  new_count = order.size - old_count
  spec sources = (old order)[old_count..].map(position => position +% u64(old_count))
  proof all_in_order(ranks, old_count)
  proof new_records_move_up(given, order, sources, originals, keys, old_count)
  proof items_of_slice(records, record_size, old_count, order.size)

  scratch.edit_split(8 * new_count, (edit positions, edit rest) => {
    for k in 0..new_count {
      invariant words_of(positions)[..k] == sources[..k]

      set_word(edit positions, k, u64(old_count) + order[old_count + k])
    }

    edit new_records = rest[..new_count * record_size]
    new_records.copy_from(records[old_count * record_size..])
    prove items_of(new_records, record_size) == given[old_count..]

    // Going backward, each old record moves past as many new ones as are left.
    var left = old_count
    for k in reverse 0..new_count {
      invariant 0 <= left <= old_count and items_of(records, record_size).size == order.size
      invariant items_of(records, record_size)[..left] == originals[..left]
      invariant follows_order(
        items_of(records, record_size)[left + k..],
        originals,
        order[left + k..],
      )
      invariant is_last(order[left + k..], ranks, left, sources[..k])

      spec merged = order[left + k + 1..]
      proof items_of_slice(records, record_size, 0, left)
      proof items_of_slice(new_records, record_size, k, new_count)
      old_records = Table { records: records[..left * record_size], record_size, keys }
      prove old_records.ranks() == ranks[..left]
      end = count_not_after(old_records, new_records[k * record_size..], left / (k + 1))
      prove every i in 0..left { (i >= end) == (ranks[Int(sources[k])] < ranks[i]) }

      shift(edit records, record_size, edit order, end, left, k + 1)
      copy_item(new_records, k, edit records, end + k, record_size)
      order[end + k] = word_at(positions, k)

      proof one_more_merged(merged, ranks, left, end, sources[..k + 1])
      left = end
    }

    for position in 0..left { order[position] = u64(position) }
  })
}

// Returns how many of the table's records don't go after `record`. The search starts from the end,
// and expects to pass about `gap` of them.
simd fn count_not_after(table: Table, record: [u8], gap: Size) -> Size {
  spec ranks = table.ranks()
  spec rank = Table { ..table, records: record }.ranks()[0]

  proved require table.is_valid(), items_of(record, table.record_size).size >= 1
  proved require every j in 0..ranks.size {
    every i in 0..j { ranks[i] <= ranks[j] }
  }

  claim result <= ranks.size and every i in 0..ranks.size { (i >= result) == (rank < ranks[i]) }

  var low = 0, high = table.count(), step = gap + 1
  while high - step >= 0 {
    invariant low == 0
      and 0 <= high <= ranks.size
      and step >= 1
      and every i in high..ranks.size { rank < ranks[i] }

    if not goes_after(table, high - step, record) {
      low = high - step + 1
      break
    }

    (high, step) = (high - step, 2 * step)
  }

  while low < high {
    invariant 0 <= low <= high <= ranks.size and every i in high..ranks.size { rank < ranks[i] }

    // An old record that ties stays before the new one, which keeps the sort stable.
    invariant every i in 0..low { ranks[i] <= rank }

    middle = (low + high) / 2
    if goes_after(table, middle, record) { high = middle } else { low = middle + 1 }
  }

  low
}

// Returns whether the record at this position goes after the one at the start of `record`.
inline fn goes_after(table: Table, position: Size, record: [u8]) -> Bool {
  spec other_table = Table { ..table, records: record }
  spec own_rank = table.ranks()[position]
  spec other_rank = other_table.ranks()[0]

  proved require table.is_valid(), position < table.items().size, other_table.items().size >= 1
  claim result == (other_rank < own_rank)

  proof {
    item_bytes(table.records, table.record_size, position)
    item_bytes(record, table.record_size, 0)
  }

  start = position * table.record_size
  for number, key in table.keys {
    invariant agree(own_rank, other_rank, 0, key_start(table.keys, number))

    if key.kind is :text {
      proof texts_decide(table, position, other_table, 0, number)
      (differ, is_greater) =
        compare_texts(table.records, start + key.offset, record, key.offset, key.size)
      if differ { return is_greater == (key.direction is :ascending) }
      continue
    }

    for skip in 0..key.size by 8 {
      invariant agree(own_rank, other_rank, 0, key_start(table.keys, number) + min(skip, key.size))

      piece = Piece { key, skip, size: min(key.size - skip, 8) }
      (own, other) = (piece.read(table.records, start), piece.read(record, 0))

      spec place = Place { key: number, skip }
      proof table.piece_is_read(place, piece, load(table.records, start + piece.offset()), position)
      proof other_table.piece_is_read(place, piece, load(record, piece.offset()), 0)
      proof pieces_decide(own, other, own_rank, other_rank, place.offset(table.keys), piece.size)
      if own != other { return own > other }
    }
  }

  proof all_agree(own_rank, other_rank, rank_size(table.keys))
  false
}

// Moves the records from `start` up to `end` toward the back, and notes where they came from.
simd fn shift(
  edit records: [u8],
  record_size: Size,
  edit order: [u64],
  start: Size,
  end: Size,
  distance: Size,
) {
  spec before = items_of(old records, record_size)

  proved require record_size >= 1,
    distance >= 1,
    start <= end,
    end + distance <= order.size,
    before.size == order.size
  claim is_written(items_of(records, record_size), before, start + distance, before[start..end])
  claim is_written(order, old order, start + distance, positions_from(start, end))

  with_size(record_size, size => {
    for source in reverse start..end {
      invariant is_written(items_of(records, size), before, source + distance, before[source..end])
      invariant is_written(order, old order, source + distance, positions_from(source, end))

      (from, to) = (source * size, (source + distance) * size)
      for ahead in 0..size by 64 {
        records.prefetch(from + ahead - source_lookahead)
        records.prefetch(to + ahead - target_lookahead)
      }

      order.prefetch(source + distance - order_lookahead)
      copy_item_within(edit records, source, source + distance, size)
      order[source + distance] = u64(source)
    }
  })
}
