// Finds the order of the records, without moving them.
//
// A record's ranks, one key after another, make a string of bytes. A group of records that tie so
// far is sorted by its next few bytes, leaving out those that don't vary in the group. The records
// that still tie then make smaller groups. At first all the records are one group.

import ./keys { Key }
import ./radix { Counters }
import ./ranks { Piece }
import ./scratch { set_word, word_at }

// How many entries ahead a loop fetches records.
const lookahead = 24

// All the keys in a word are read for this many entries at a time, while their records are cached.
const batch_size = 256

// A search for the text that a group shares looks no further, so that a wasted one costs little.
const max_shared_text = 256

// An entry has a record's position in its low `position_bits` bits, and the rest are for its rank.
type Table { records: [u8], record_size: Size, keys: [Key], position_bits: Int }
  where 0 <= position_bits <= 56

// A place in the string of ranks, which is `skip` bytes into the rank of keys[key].
type Place { key: Size, skip: Size }

// Sets order[i] to the position of the record that belongs at i. The keys have to be valid.
pub fn find_order(
  records: [u8],
  record_size: Size,
  keys: [Key],
  edit order: [u64],
  edit scratch: [u8],
) {
  require records.size == order.size * record_size, scratch.size >= 8 * order.size

  for position in 0..order.size { order[position] = u64(position) }
  if order.size < 2 { return }

  table = Table { records, record_size, keys, position_bits: u64(order.size - 1).bit_width() }
  var counters = radix.new_counters()
  table.sort_group(edit order, Place { key: 0, skip: 0 }, edit scratch, edit counters)
  for edit entry in order { entry = table.position_of(entry) }
}

inline fn Table.position_of(self, entry: u64) -> u64 { entry & ((1 << @position_bits) - 1) }

inline fn Table.start_of(self, entry: u64) -> Int { Int(@position_of(entry)) * @record_size }

// Returns a text key's bytes from `skip` on, in the entry's record.
inline fn Table.text_of(self, entry: u64, key: Key, skip: Size) -> [u8] {
  @records[@start_of(entry) + key.offset..][skip..key.size]
}

// Sorts entries whose records tie before `first_place`, and which come in order of position.
fn Table.sort_group(
  self,
  edit entries: [u64],
  first_place: Place,
  edit scratch: [u8],
  edit counters: Counters,
) {
  decreases entries.size

  var start = 0, end = entries.size, place = first_place
  while end - start > 1 and place.key < @keys.size {
    edit group = entries[start..end]
    if @shared_text(group, place) is some(byte_count) {
      place = @advance(place, byte_count, group[0])
      continue
    }

    varying = @read_words(group, place, edit scratch)
    if varying == 0 {
      place = @advance(place, 8, group[0])
      continue
    }

    byte_count = @pack(edit group, scratch, varying)
    radix.sort_entries(edit group, @position_bits, edit scratch, edit counters)
    if @ends_within(place, byte_count) { return }

    // A run that has most of the group is left to this loop's next pass. So each call has at most
    // half of its caller's entries, and long keys can't use up the stack.
    var at = 0, fetched = 0, large_start = 0, large_end = 0
    while at < group.size {
      while fetched < min(at + lookahead, group.size - 1) {
        @prefetch_tie(group[fetched], group[fetched + 1], place)
        fetched += 1
      }

      run_end = radix.run_end(group, at, @position_bits)
      if run_end - at > group.size / 2 {
        (large_start, large_end) = (at, run_end)
      } else if run_end - at > 1 {
        next_place = @advance(place, byte_count, group[at])
        @sort_group(edit group[at..run_end], next_place, edit scratch, edit counters)
      }

      (at, fetched) = (run_end, max(fetched, run_end))
    }

    place = @advance(place, byte_count, group[large_start])
    (start, end) = (start + large_start, start + large_end)
  }
}

// Starts to fetch two neighbors' records if they tie, since they'll then be read again.
inline fn Table.prefetch_tie(self, entry: u64, next: u64, place: Place) {
  if (entry ^ next) >> @position_bits != 0 { return }

  field = @keys[place.key].offset + place.skip
  @records.prefetch(@start_of(entry) + field)
  @records.prefetch(@start_of(next) + field)
}

// Returns how many bytes of text the records all share from `place` on, if that's at least a word.
// This passes a long prefix, or a text that's repeated, with one visit to each record.
fn Table.shared_text(self, entries: [u64], place: Place) -> Int? {
  key = @keys[place.key]
  if key.kind is not :text { return none }

  var shared = @text_of(entries[0], key, place.skip).first_items(max_shared_text)
  for at in 1..entries.size {
    if shared.size < 8 { return none }
    if entries.get(at + lookahead) is some(coming) {
      @records.prefetch(@start_of(coming) + key.offset + place.skip)
    }

    shared = shared.common_prefix(@text_of(entries[at], key, place.skip))
  }

  if shared.size < 8 { none } else { shared.size }
}

// Fills `words` with the 8 bytes of rank at `place` for each entry, and returns the bits that vary.
fn Table.read_words(self, entries: [u64], place: Place, edit words: [u8]) -> u64 {
  var varying: u64 = 0
  for start in 0..entries.size by batch_size {
    end = min(start + batch_size, entries.size)
    @read_batch(entries[start..], place, edit words[8 * start..8 * end])

    first = word_at(words, 0)
    for at in start..end { varying |= word_at(words, at) ^ first }
  }

  varying
}

// Reads as many entries as there are words. Those after them are only fetched.
inline fn Table.read_batch(self, entries: [u64], place: Place, edit words: [u8]) {
  var filled = 0, skip = place.skip
  for key in @keys[place.key..] {
    piece = Piece { key, skip, size: min(key.size - skip, 8 - filled) }
    @read_piece(entries, piece, filled, edit words)
    (filled, skip) = (filled + piece.size, 0)
    if filled == 8 { break }
  }
}

// Adds a piece to each word, below the `filled` bytes that it has already.
fn Table.read_piece(self, entries: [u64], piece: Piece, filled: Int, edit words: [u8]) {
  require 0 <= filled < 8

  for at in 0..words.size / 8 {
    if entries.get(at + lookahead) is some(coming) {
      @records.prefetch(@start_of(coming) + piece.key.offset + piece.skip)
    }

    earlier = if filled == 0 { 0 } else { word_at(words, at) }
    rank = piece.read(@records, @start_of(entries[at]))
    set_word(edit words, at, earlier | (rank >> (8 * filled)))
  }
}

// Puts the varying bits of each word at the top of its entry. It takes as many of the words' bytes
// as there's room for, and returns how many that was.
fn Table.pack(self, edit entries: [u64], words: [u8], varying: u64) -> Int {
  require words.size >= 8 * entries.size

  var masks = [u64(0); 8], shifts = [0; 8], free_bits = 64, byte_count = 0
  while byte_count < 8 {
    mask = varying & (u64(0xff << 56) >> (8 * byte_count))
    if mask != 0 {
      width = mask.bit_width() - mask.trailing_zeros()
      if free_bits - width < @position_bits { break }

      (masks[byte_count], shifts[byte_count]) = (mask, free_bits - mask.bit_width())
      free_bits -= width
    }

    byte_count += 1
  }

  for at, edit entry in entries {
    word = word_at(words, at)
    entry = @position_of(entry)
    for k in 0..8 { entry |= (word & masks[k]) <<% shifts[k] }
  }

  byte_count
}

// Returns the place that's `byte_count` bytes on, for the records that tie with this entry's until
// there. If their text has ended by then, the rest of it can't vary, so that's skipped too.
fn Table.advance(self, place: Place, byte_count: Int, entry: u64) -> Place {
  var skip = place.skip, left = byte_count
  for position in place.key..@keys.size {
    key = @keys[position]
    if left < key.size - skip {
      has_ended = key.kind is :text and @text_of(entry, key, skip)[..left].has(0)
      return if has_ended {
        Place { key: position + 1, skip: 0 }
      } else {
        Place { key: position, skip: skip + left }
      }
    }

    (left, skip) = (left - (key.size - skip), 0)
  }

  Place { key: @keys.size, skip: 0 }
}

// Returns whether the ranks end within this many bytes of the place.
fn Table.ends_within(self, place: Place, byte_count: Int) -> Bool {
  var left = place.skip + byte_count
  for key in @keys[place.key..] {
    left -= key.size
    if left < 0 { return false }
  }

  true
}
