// Finds the order of the records, without moving them.
//
// A group of records that tie so far is sorted by the next bits of their ranks, leaving out those
// that don't vary in the group. The records that still tie then make smaller groups. At first all
// the records are one group.

part repeats

import ./items { prefetch_item }
import ./keys { Direction, Key }
import ./radix { Counters }
import ./ranks { Piece, load }
import ./scratch { divide, set_word, word_at }
import ./tables { Place, Table, first_place, with_kind }
import ./texts { Dictionary, row_size, text_row }

// How many entries ahead a loop fetches records.
const lookahead = 24

// Records that take more than this may have left the cache when their ties are read again.
const cached_bytes = 1 << 21

// A search for the text that a group shares looks no further, so that a wasted one costs little.
const max_shared_text = 256

// Less shared text than this is passed as quickly in other ways.
const min_shared_text = 32

// A smaller group than this is quicker to sort without a dictionary of its texts.
const min_dictionary_group = 64

// An entry has a record's position in its low `position_bits` bits, and the rest are for its rank.
// `may_repeat` is false for a dictionary's own texts, which all differ.
type Sorter { table: Table, position_bits: Int, may_repeat: Bool = true }
  where 0 <= position_bits <= 56

// The lowest and highest of some words, and the bits that vary among them.
type Spread { low: u64, high: u64, varying: u64 }

// Sets order[i] to the position of the record that belongs at i. The records have to tie before
// `place`.
pub fn find_order(table: Table, place: Place, edit order: [u64], edit scratch: [u8]) {
  require table.records.size == order.size * table.record_size, scratch.size >= 8 * order.size

  for position in 0..order.size { order[position] = u64(position) }
  if order.size < 2 { return }

  sorter = Sorter { table, position_bits: u64(order.size - 1).bit_width() }
  var counters = radix.new_counters()
  sorter.sort_group(edit order, place, edit scratch, edit counters)
  sorter.clear_ranks(edit order)
}

inline fn Sorter.position_of(self, entry: u64) -> Size { Size(entry & ((1 << @position_bits) - 1)) }

inline fn Sorter.start_of(self, entry: u64) -> Int { @position_of(entry) * @table.record_size }

simd fn Sorter.clear_ranks(self, edit entries: [u64]) {
  mask = (u64(1) << @position_bits) - 1
  for edit entry in entries { entry &= mask }
}

// Sorts entries whose records tie before `from`, and which come in order of position.
fn Sorter.sort_group(
  self,
  edit entries: [u64],
  from: Place,
  edit scratch: [u8],
  edit counters: Counters,
) {
  decreases entries.size

  var start = 0, end = entries.size, place = from
  while end - start > 1 and place.key < @table.keys.size {
    edit group = entries[start..end]

    // allow(may-not-terminate): this only leads back here for a dictionary's texts, and just once.
    byte_count = @pack(edit group, edit place, edit scratch, edit counters)
    radix.sort_entries(edit group, @position_bits, edit scratch, edit counters)
    if @table.ends_within(place, byte_count) { return }

    // A run that has most of the group is left to this loop's next pass. So each call has at most
    // half of its caller's entries, and long keys can't use up the stack.
    var at = radix.next_tie(group, 0, @position_bits), fetched = 0, large_start = 0, large_end = 0
    while at < group.size {
      if @table.records.size > cached_bytes {
        for coming in max(fetched, at)..min(at + lookahead, group.size - 1) {
          @prefetch_tie(group[coming], group[coming + 1], place)
        }

        fetched = at + lookahead
      }

      run_end = radix.run_end(group, at, @position_bits)
      if run_end - at > group.size / 2 {
        (large_start, large_end) = (at, run_end)
      } else {
        next_place = @table.advance(place, byte_count, @position_of(group[at]))
        @sort_group(edit group[at..run_end], next_place, edit scratch, edit counters)
      }

      at = radix.next_tie(group, run_end, @position_bits)
    }

    place = @table.advance(place, byte_count, @position_of(group[large_start]))
    (start, end) = (start + large_start, start + large_end)
  }
}

// Starts to fetch two neighbors' records if they tie, since they'll then be read again.
inline fn Sorter.prefetch_tie(self, entry: u64, next: u64, place: Place) {
  if (entry ^ next) >> @position_bits != 0 { return }

  field = @table.keys[place.key].offset + place.skip
  @table.records.prefetch(@start_of(entry) + field)
  @table.records.prefetch(@start_of(next) + field)
}

// Fills the entries with as much of their ranks from `place` on as there's room for, a piece at a
// time. Afterward, entries that tie have records that tie until the result's count of bytes past
// `place`, which this may have advanced.
fn Sorter.pack(
  self,
  edit entries: [u64],
  edit place: Place,
  edit scratch: [u8],
  edit counters: Counters,
) -> Int {
  @clear_ranks(edit entries)

  var free_bits = 64 - @position_bits
  while place.key < @table.keys.size and free_bits >= 8 {
    key = @table.keys[place.key]
    left = key.size - place.skip
    if @shared_text(entries, place) is some(byte_count) {
      place = @table.advance(place, byte_count, @position_of(entries[0]))
      continue
    }

    if key.kind is :text and left > 8 and entries.size >= min_dictionary_group and @may_repeat {
      if @pack_texts(edit entries, place, edit free_bits, edit scratch, edit counters)
          is some(have_ended) {
        if not have_ended { return row_size }

        place = Place { key: place.key + 1, skip: 0 }
        continue
      }
    }

    piece = Piece { key, skip: place.skip, size: min(left, 8) }
    spread = @read_piece(entries, piece, edit scratch)
    if spread.varying != 0 {
      shift = spread.shift_to_fit(free_bits)
      free_bits -= spread.width(shift)
      add_bits(edit entries, scratch, shift, spread.low >> shift, @position_bits + free_bits)
      if shift > spread.varying.trailing_zeros() { return (64 - shift) / 8 }

      // Some of these texts may have ended, so only those that tie can be read further together.
      if key.kind is :text and piece.size < left { return piece.size }
    }

    place = @table.advance(place, piece.size, @position_of(entries[0]))
  }

  0
}

// Returns how many bytes of text the records all share from `place` on, if that's a lot. This
// passes a long prefix, or a text that's repeated, with one visit to each record.
fn Sorter.shared_text(self, entries: [u64], place: Place) -> Int? {
  key = @table.keys[place.key]
  if key.kind is not :text { return none }

  var shared =
    @table.text_of(@position_of(entries[0]), key, place.skip).first_items(max_shared_text)
  for at in 1..entries.size {
    if shared.size < min_shared_text { return none }
    if entries.get(at + lookahead) is some(coming) {
      @table.records.prefetch(@start_of(coming) + key.offset + place.skip)
    }

    shared = shared.common_prefix(@table.text_of(@position_of(entries[at]), key, place.skip))
  }

  if shared.size < min_shared_text { none } else { shared.size }
}

// Fills `words` with that piece of each entry's rank.
fn Sorter.read_piece(self, entries: [u64], piece: Piece, edit words: [u8]) -> Spread {
  edit own = words[..8 * entries.size]
  @load_words(entries, piece.offset(), edit own)
  rank_words(piece, edit own)
}

fn Sorter.load_words(self, entries: [u64], offset: Size, edit words: [u8]) {
  require words.size == 8 * entries.size

  (fields, record_size) = (@table.records[offset..], @table.record_size)
  mask = (u64(1) << @position_bits) - 1
  if entries.size * record_size == @table.records.size {
    // These are all the records, in order.
    @table.load_each(0, entries.size, offset, (at, word) => set_word(edit words, at, word))
  } else if fields.size <= cached_bytes {
    for at, entry in entries {
      set_word(edit words, at, load(fields, Int(entry & mask) * record_size))
    }
  } else {
    for at, entry in entries {
      if entries.get(at + lookahead) is some(coming) {
        fields.prefetch(Int(coming & mask) * record_size)
      }

      set_word(edit words, at, load(fields, Int(entry & mask) * record_size))
    }
  }
}

// Turns each word that was loaded for a piece into that piece.
simd fn rank_words(any_piece: Piece, edit words: [u8]) -> Spread {
  first = any_piece.rank_of(word_at(words, 0))
  var spread = Spread { low: first, high: first, varying: 0 }
  with_kind(any_piece, piece => {
    var low = first, high = first, varying: u64 = 0
    for at in 0..words.size / 8 {
      word = piece.rank_of(word_at(words, at))
      set_word(edit words, at, word)
      (low, high, varying) = (min(low, word), max(high, word), varying | (word ^ first))
    }

    spread = Spread { low, high, varying }
  })

  spread
}

// Returns how many bits tell the words apart, once their lowest `shift` are dropped. They're
// counted from the lowest word, so small numbers of both signs take few.
fn Spread.width(self, shift: Int) -> Int { ((@high >> shift) - (@low >> shift)).bit_width() }

// Returns the fewest low bits to drop so that the rest fit, counting those that don't vary.
fn Spread.shift_to_fit(self, free_bits: Int) -> Int {
  shift = max(@varying.trailing_zeros(), @width(0) - free_bits)
  if @width(shift) > free_bits { shift + 1 } else { shift }
}

// Puts each word in its entry at bit `to`, without its lowest `shift` bits, and less `base`.
// Neither operator can wrap, given the words' spread, and a guard would rule out vectors.
simd fn add_bits(edit entries: [u64], words: [u8], shift: Int, base: u64, to: Int) {
  require words.size >= 8 * entries.size, 0 <= shift < 64, 0 <= to < 64

  for at, edit entry in entries { entry |= ((word_at(words, at) >> shift) -% base) <<% to }
}
