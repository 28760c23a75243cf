// A span is some keys that follow one another, both in their list and in a record. One comparison
// of its bytes can show that records tie on all of them.

import ./item_laws { item_bytes }
import ./items { with_size }
import ./keys { Key, are_valid }
import ./rank_strings { key_start, rank_has_key, rank_string }
import ./strings { agree }
import ./tables { Table }

spec fn is_span(keys: [Key], from: Int, end: Int) -> Bool {
  0 <= from < end <= keys.size and every k in from..end {
    keys[from].offset <= keys[k].offset
      and keys[k].offset + keys[k].size <= keys[end - 1].offset + keys[end - 1].size
  }
}

pub spec fn agree_on(x: [u8], y: [u8], keys: [Key], from: Int, end: Int) -> Bool {
  agree(x, y, key_start(keys, from), key_start(keys, end))
}

// Returns the end of the span that starts at this key. A long key is in none, since it may be a
// text that ends early.
pub fn span_end(table: Table, from: Size) -> Size {
  spec keys = table.keys

  proved require table.is_valid(), from < keys.size
  claim result == from or is_span(keys, from, result)

  var offset = table.keys[from].offset
  for number in from..table.keys.size {
    invariant if number == from {
      offset == keys[from].offset
    } else {
      is_span(keys, from, number) and offset == keys[number - 1].offset + keys[number - 1].size
    }

    key = table.keys[number]
    if key.offset != offset or key.size > 8 { return number }
    offset += key.size
  }

  table.keys.size
}

// Returns whether the record at `first` and the `count` after it have the same bytes in the span of
// keys from `from` up to `end`.
pub simd fn is_shared(table: Table, from: Size, end: Size, first: Size, count: Size) -> Bool {
  spec ranks = table.ranks()

  proved require table.is_valid(), is_span(table.keys, from, end), first + count < ranks.size
  claim if result {
    every at in first..first + count { agree_on(ranks[at], ranks[at + 1], table.keys, from, end) }
  }

  (offset, last_key) = (table.keys[from].offset, table.keys[end - 1])
  (fields, record_size) = (table.records[offset..], table.record_size)
  var are_same = true
  with_size(last_key.offset + last_key.size - offset, size => {
    // In sorted records, the first and the last are the likeliest to differ.
    proof item_bytes(table.records, record_size, first + count)
    last = fields[(first + count) * record_size..][..size]
    for at in first..first + count {
      invariant are_same
        and every i in first..at { table.items()[i][offset..offset + size] == last }

      proof item_bytes(table.records, record_size, at)
      if fields[at * record_size..][..size] != last {
        are_same = false
        break
      }
    }
  })

  proof if are_same { span_agrees(table, from, end, first, count) }
  are_same
}

proof fn span_agrees(table: Table, from: Int, end: Int, first: Int, count: Int) {
  spec (items, ranks, keys) = (table.items(), table.ranks(), table.keys)

  require table.is_valid(), is_span(keys, from, end), 0 <= first <= first + count < items.size

  spec (low, high) = (keys[from].offset, keys[end - 1].offset + keys[end - 1].size)

  require every at in first..first + count {
    items[at][low..high] == items[first + count][low..high]
  }

  claim every at in first..first + count {
    agree_on(ranks[at], ranks[at + 1], keys, from, end)
  } by {
    item_bytes(table.records, table.record_size, at + 1)
    bytes_agree(items[at], items[at + 1], keys, from, end, low, high)
  }
}

// Records that have the same bytes around some keys have the same ranks for them.
proof fn bytes_agree(a: [u8], b: [u8], keys: [Key], from: Int, end: Int, low: Int, high: Int) {
  require a.size == b.size, are_valid(keys, a.size), 0 <= from <= end <= keys.size
  require 0 <= low <= high <= a.size, a[low..high] == b[low..high]
  require every k in from..end {
    low <= keys[k].offset and keys[k].offset + keys[k].size <= high
  }

  decreases end
  claim agree_on(rank_string(a, keys), rank_string(b, keys), keys, from, end)

  if from < end {
    bytes_agree(a, b, keys, from, end - 1, low, high)
    rank_has_key(a, keys, end - 1)
    rank_has_key(b, keys, end - 1)
  }
}
