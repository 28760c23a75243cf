// How a change to a buffer's bytes changes its list of items. With these, no other proof has to
// reason about an item's bytes.

import ./rules { items_of }

// The list has had the part from `at` on replaced by `piece`, and is otherwise as it was.
pub spec fn is_written<T: Exact>(after: [T], before: [T], at: Int, piece: [T]) -> Bool {
  after.size == before.size
    and 0 <= at
    and at + piece.size <= before.size
    and every i in 0..after.size {
      identical(after[i], if at <= i < at + piece.size { piece[i - at] } else { before[i] })
    }
}

// The list has had one item replaced.
pub spec fn is_set<T: Exact>(after: [T], before: [T], at: Int, item: T) -> Bool {
  0 <= at < before.size and identical(after, before.with_item_at(at, item))
}

// The list is as it was from `start` on.
pub spec fn is_same_from<T: Exact>(after: [T], before: [T], start: Int) -> Bool {
  after.size == before.size
    and every i in max(start, 0)..after.size { identical(after[i], before[i]) }
}

pub proof fn item_count(bytes: [u8], size: Int, count: Int) {
  require size >= 1
  claim items_of(bytes, size).size == bytes.size / size
  claim (count <= items_of(bytes, size).size) == (count * size <= bytes.size)
  claim if bytes.size == count * size { items_of(bytes, size).size == count }
}

pub proof fn item_bytes(bytes: [u8], size: Int, index: Int) {
  require size >= 1, 0 <= index < items_of(bytes, size).size
  claim 0 <= index * size and index * size + size <= bytes.size
  claim items_of(bytes, size)[index] == bytes[index * size..index * size + size]
}

pub proof fn items_of_slice(bytes: [u8], size: Int, start: Int, end: Int) {
  require size >= 1, 0 <= start <= end, end * size <= bytes.size
  claim 0 <= start * size <= end * size and end <= items_of(bytes, size).size
  claim items_of(bytes[start * size..end * size], size) == items_of(bytes, size)[start..end]
}

pub proof fn items_written(
  after: [u8],
  before: [u8],
  size: Int,
  start: Int,
  count: Int,
  piece: [u8],
) {
  require size >= 1, piece.size == count * size, is_written(after, before, start * size, piece)
  claim is_written(items_of(after, size), items_of(before, size), start, items_of(piece, size))

  item_count(before, size, start + count)
  item_count(piece, size, count)
  prove every i in 0..items_of(after, size).size {
    items_of(after, size)[i]
      == if start <= i < start + count {
        items_of(piece, size)[i - start]
      } else {
        items_of(before, size)[i]
      }
  } by {
    item_bytes(before, size, i)
  }
}

pub proof fn item_copied(
  after: [u8],
  before: [u8],
  target: Int,
  from: [u8],
  source: Int,
  size: Int,
) {
  require size >= 1, 0 <= source * size, source * size + size <= from.size
  require is_written(after, before, target * size, from[source * size..source * size + size])
  claim 0 <= source < items_of(from, size).size
  claim is_set(items_of(after, size), items_of(before, size), target, items_of(from, size)[source])
}
