// Finds the order of the records, without moving them.
//
// A record's ranks, one key after another, make a string of bytes. A group of records that tie so
// far is sorted by its next few bytes, leaving out those that don't vary in the group. The records
// that still tie then make smaller groups. At first all the records are one group.

import ./keys { Key }
import ./radix { Counters }
import ./ranks { Piece }
import ./scratch { set_word, word_at }

// An entry has a record's position in its low `position_bits` bits, and the rest are for its rank.
type Table { records: [u8], record_size: Size, keys: [Key], position_bits: Int }
  where 0 <= position_bits <= 56

// A place in the string of ranks, which is `skip` bytes into the rank of keys[key].
type Place { key: Size, skip: Size }

// Sets order[i] to the position of the record that belongs at i. The keys have to be valid.
pub fn find_order(
  records: [u8],
  record_size: Size,
  keys: [Key],
  edit order: [u64],
  edit scratch: [u8],
) {
  require records.size == order.size * record_size, scratch.size >= 8 * order.size

  for position in 0..order.size { order[position] = u64(position) }
  if order.size < 2 { return }

  table = Table { records, record_size, keys, position_bits: u64(order.size - 1).bit_width() }
  var counters = radix.new_counters()
  table.sort_group(edit order, Place { key: 0, skip: 0 }, edit scratch, edit counters)
  for edit entry in order { entry = table.position_of(entry) }
}

inline fn Table.position_of(self, entry: u64) -> u64 { entry & ((1 << @position_bits) - 1) }

inline fn Table.start_of(self, entry: u64) -> Int { Int(@position_of(entry)) * @record_size }

// Sorts entries whose records tie before `first_place`, and which come in order of position.
fn Table.sort_group(
  self,
  edit entries: [u64],
  first_place: Place,
  edit scratch: [u8],
  edit counters: Counters,
) {
  var start = 0, end = entries.size, place = first_place
  while end - start > 1 and place.key < @keys.size {
    edit group = entries[start..end]
    varying = @read_words(group, place, edit scratch)
    if varying == 0 {
      place = @advance(place, 8, group[0])
      continue
    }

    byte_count = @pack(edit group, scratch, varying)
    radix.sort_entries(edit group, @position_bits, edit scratch, edit counters)

    // A run that has most of the group is left to this loop's next pass. So each call has at most
    // half of its caller's entries, and long keys can't use up the stack.
    var at = 0, large_start = 0, large_end = 0
    while at < group.size {
      run_end = radix.run_end(group, at, @position_bits)
      if run_end - at > group.size / 2 {
        (large_start, large_end) = (at, run_end)
      } else if run_end - at > 1 {
        next_place = @advance(place, byte_count, group[at])
        @sort_group(edit group[at..run_end], next_place, edit scratch, edit counters)
      }

      at = run_end
    }

    place = @advance(place, byte_count, group[large_start])
    (start, end) = (start + large_start, start + large_end)
  }
}

// Fills `words` with the 8 bytes of rank at `place` for each entry, and returns the bits that vary.
fn Table.read_words(self, entries: [u64], place: Place, edit words: [u8]) -> u64 {
  words[..8 * entries.size].fill(0)

  var filled = 0, skip = place.skip
  for key in @keys[place.key..] {
    piece = Piece { key, skip, size: min(key.size - skip, 8 - filled) }
    for at, entry in entries {
      rank = piece.read(@records, @start_of(entry))
      set_word(edit words, at, word_at(words, at) | (rank >> (8 * filled)))
    }

    (filled, skip) = (filled + piece.size, 0)
    if filled == 8 { break }
  }

  var varying: u64 = 0
  for at in 0..entries.size { varying |= word_at(words, at) ^ word_at(words, 0) }
  varying
}

// Puts the varying bits of each word at the top of its entry. It takes as many of the words' bytes
// as there's room for, and returns how many that was.
fn Table.pack(self, edit entries: [u64], words: [u8], varying: u64) -> Int {
  var masks = [u64(0); 8], shifts = [0; 8], free_bits = 64, byte_count = 0
  while byte_count < 8 {
    mask = varying & (u64(0xff << 56) >> (8 * byte_count))
    if mask != 0 {
      width = mask.bit_width() - mask.trailing_zeros()
      if free_bits - width < @position_bits { break }

      (masks[byte_count], shifts[byte_count]) = (mask, free_bits - mask.bit_width())
      free_bits -= width
    }

    byte_count += 1
  }

  for at, edit entry in entries {
    word = word_at(words, at)
    entry = @position_of(entry)
    for k in 0..8 { entry |= (word & masks[k]) <<% shifts[k] }
  }

  byte_count
}

// Returns the place that's `byte_count` bytes on, for the records that tie with this entry's until
// there. If their text has ended by then, the rest of it can't vary, so that's skipped too.
fn Table.advance(self, place: Place, byte_count: Int, entry: u64) -> Place {
  var skip = place.skip, left = byte_count
  for position in place.key..@keys.size {
    key = @keys[position]
    if left < key.size - skip {
      passed = @records[@start_of(entry) + key.offset + skip..][..left]
      if key.kind is :text and passed.has(0) { return Place { key: position + 1, skip: 0 } }
      return Place { key: position, skip: skip + left }
    }

    (left, skip) = (left - (key.size - skip), 0)
  }

  Place { key: @keys.size, skip: 0 }
}
