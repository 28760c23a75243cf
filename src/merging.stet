// Sorts records that are in order up to some point, by merging the rest in among those.

import ./items { copy_item_within, with_size }
import ./keys { Key }
import ./ranks { Piece }
import ./scratch { set_word, word_at }
import ./tables { Batch, Table, batch_size, new_batch, with_kind }
import ./texts { compare_texts }

// How many bytes ahead the merge fetches the records that it reads, which its searches need early,
// and the places that it writes.
const source_lookahead = 1 << 15
const target_lookahead = 1 << 11

// The same for the order, in items.
const order_lookahead = 256

// With fewer old records than this for each new one, it's quicker to sort them all.
const min_gap = 4

// Returns how many records are in order, from the first.
pub fn sorted_count(table: Table) -> Size {
  var neighbors = Neighbors {}

  // Each batch's last record is the next one's first.
  for first in 0..table.count() - 1 by batch_size - 1 {
    pair_count = min(batch_size - 1, table.count() - 1 - first)
    if neighbors.first_descent(table, first, pair_count) is some(k) { return first + k + 1 }
  }

  table.count()
}

// Compares a batch of records with their neighbors, a key at a time, so that no branch depends on a
// record. Item k of `ties` and `descents` is 1 or 0, for record k and the one after it.
type Neighbors {
  ties: Batch = new_batch(),
  descents: Batch = new_batch(),
  words: Batch = new_batch(),
}

simd fn Neighbors.first_descent(edit self, table: Table, first: Size, count: Size) -> Int? {
  require count < batch_size

  @ties.fill(1)
  @descents.fill(0)

  for key in table.keys {
    if key.kind is :text {
      @compare_texts(table, key, first, count)
    } else {
      for skip in 0..key.size by 8 {
        @compare_piece(table, Piece { key, skip, size: min(key.size - skip, 8) }, first, count)
      }
    }

    if not has_any(@ties[..count]) { break }
  }

  if has_any(@descents[..count]) { @descents.find(1) } else { none }
}

// This uses vectors, where `has` wouldn't.
inline fn has_any(flags: [u64]) -> Bool {
  var all: u64 = 0
  for flag in flags { all |= flag }
  all != 0
}

simd fn Neighbors.compare_texts(edit self, table: Table, key: Key, first: Size, count: Size) {
  require count < batch_size

  (fields, record_size) = (table.records[key.offset..], table.record_size)
  is_ascending = key.direction is :ascending
  var at: Size = first * record_size
  for k in 0..count {
    fields.prefetch(at + batch_size * record_size)
    (differ, is_greater) = compare_texts(fields, at, fields, at + record_size, key.size)
    @descents[k] |= @ties[k] & u64(differ & (is_greater == is_ascending))
    @ties[k] &= u64(not differ)
    at += record_size
  }
}

simd fn Neighbors.compare_piece(
  edit self,
  table: Table,
  any_piece: Piece,
  first: Size,
  count: Size,
) {
  require count < batch_size

  table.load_words(first, any_piece.offset(), edit @words[..count + 1])
  with_kind(any_piece, piece => {
    for k in 0..=count { @words[k] = piece.rank_of(@words[k]) }
  })

  for k in 0..count {
    @descents[k] |= @ties[k] & u64(@words[k] > @words[k + 1])
    @ties[k] &= u64(@words[k] == @words[k + 1])
  }
}

// Returns whether there's scratch memory to merge the new records, and enough old ones to pay for
// a search among them for each.
pub fn is_worthwhile(
  old_count: Size,
  new_count: Size,
  record_size: Size,
  scratch_size: Size,
) -> Bool {
  new_count <= old_count / min_gap and new_count <= scratch_size / (record_size + 8)
}

// The first `old_count` records are in order, and so are the rest, whose part of the order says
// where each was among them. This merges the two, and fills in the whole order.
pub fn merge(
  edit records: [u8],
  record_size: Size,
  keys: [Key],
  old_count: Size,
  edit order: [u64],
  edit scratch: [u8],
) {
  new_count = order.size - old_count
  scratch.edit_split(8 * new_count, (edit positions, edit rest) => {
    for k in 0..new_count {
      set_word(edit positions, k, u64(old_count) + order[old_count + k])
    }

    edit new_records = rest[..new_count * record_size]
    new_records.copy_from(records[old_count * record_size..])

    // Going backward, each old record moves past as many new ones as are left.
    var left = old_count
    for k in reverse 0..new_count {
      old_records = Table { records: records[..left * record_size], record_size, keys }
      end = count_not_after(old_records, new_records[k * record_size..], left / (k + 1))
      shift(edit records, record_size, edit order, end, left, k + 1)
      records.chunk(end + k, record_size).copy_from(new_records.chunk(k, record_size))
      order[end + k] = word_at(positions, k)
      left = end
    }

    for position in 0..left { order[position] = u64(position) }
  })
}

// Returns how many of the table's records don't go after `record`. The search starts from the end,
// and expects to pass about `gap` of them.
simd fn count_not_after(table: Table, record: [u8], gap: Size) -> Size {
  var low = 0, high = table.count(), step = gap + 1
  while high - step >= 0 {
    if not goes_after(table, high - step, record) {
      low = high - step + 1
      break
    }

    (high, step) = (high - step, 2 * step)
  }

  while low < high {
    middle = (low + high) / 2
    if goes_after(table, middle, record) { high = middle } else { low = middle + 1 }
  }

  low
}

inline fn goes_after(table: Table, position: Size, record: [u8]) -> Bool {
  start = position * table.record_size
  for key in table.keys {
    if key.kind is :text {
      (differ, is_greater) =
        compare_texts(table.records, start + key.offset, record, key.offset, key.size)
      if differ { return is_greater == (key.direction is :ascending) }
      continue
    }

    for skip in 0..key.size by 8 {
      piece = Piece { key, skip, size: min(key.size - skip, 8) }
      (own, other) = (piece.read(table.records, start), piece.read(record, 0))
      if own != other { return own > other }
    }
  }

  false
}

// Moves the records from `start` up to `end` toward the back, and notes where they came from.
simd fn shift(
  edit records: [u8],
  record_size: Size,
  edit order: [u64],
  start: Size,
  end: Size,
  distance: Size,
) {
  with_size(record_size, size => {
    for source in reverse start..end {
      (from, to) = (source * size, (source + distance) * size)
      for ahead in 0..size by 64 {
        records.prefetch(from + ahead - source_lookahead)
        records.prefetch(to + ahead - target_lookahead)
      }

      order.prefetch(source + distance - order_lookahead)
      copy_item_within(edit records, source, source + distance, size)
      order[source + distance] = u64(source)
    }
  })
}
