// Finds the order of the records, without moving them.
//
// A group of records that tie so far is sorted by the next bits of their ranks, leaving out those
// that don't vary in the group. The records that still tie then make smaller groups. At first all
// the records are one group.

part repeats, proofs/entries, proofs/packing, proofs/repeats, proofs/stretches

import ./item_laws { item_bytes, item_count, items_of_slice }
import ./items { prefetch_item }
import ./keys { Direction, Key, is_valid }
import ./radix { Counters, above, bits_are_added, is_ascending, is_ordered, is_within }
import ./rank_strings {
  directed, is_drawn_from, is_ranked, is_redrawn, positions_from, precedes, rank_has_key, rank_size,
  rank_string, ranks_of, text_byte,
}
import ./ranks { Piece, load }
import ./rules { field, is_order, is_rising, items_of }
import ./scratch { divide, set_word, set_word16, word16_at, word_at, words16_of, words_of }
import ./strings {
  agree, byte_at, difference_decides, first_difference, is_piece, pieces_decide, tops_agree,
}
import ./tables { Place, Table, first_place, with_kind }
import ./texts { Dictionary, are_distinct, is_row_of, row_size, text_row }

// How many entries ahead a loop fetches records.
const lookahead = 24

// Records that take more than this may have left the cache when their ties are read again.
const cached_bytes = 1 << 21

// A search for the text that a group shares looks no further, so that a wasted one costs little.
const max_shared_text = 256

// Less shared text than this is passed as quickly in other ways.
const min_shared_text = 32

// A smaller group than this is quicker to sort without a dictionary of its texts.
const min_dictionary_group = 64

// Whether a sort may use a dictionary. That of a dictionary's own texts doesn't, since they all
// differ. Each choice gets its own copy of the code, so neither calls itself.
const with_dictionary = 1
const without_dictionary = 0

// An entry has a record's position in its low `position_bits` bits, and the rest are for its rank.
type Sorter { table: Table, position_bits: Int } where 0 <= position_bits <= 56

// The lowest and highest of some words, and the bits that vary among them.
type Spread { low: u64, high: u64, varying: u64 } where low <= high

// The entries from `start` up to `end`, which have been packed and sorted. Those that tie have
// records that do until `byte_count` bytes past `place`. Ties before `fetched` have been fetched.
data Stretch { start: Size, end: Size, place: Place, byte_count: Size, fetched: Int }

inline fn Stretch.size(self) -> Int { @end - @start }

// No count of entries can be halved more often than this.
const max_waiting = 57

type Stretches = [Stretch; max_waiting]

// Sets order[i] to the position of the record that belongs at i. The records have to tie before
// `place`.
pub fn find_order(table: Table, place: Place, edit order: [u64], edit scratch: [u8]) {
  require table.records.size == order.size * table.record_size, scratch.size >= 8 * order.size
  proved require table.ties_before(place)
  claim is_ranked(order, table.ranks()) and table.ranks().size == order.size

  proof item_count(table.records, table.record_size, order.size)
  for position in 0..order.size { order[position] = u64(position) }
  if order.size < 2 { return }

  sorter = Sorter { table, position_bits: u64(order.size - 1).bit_width() }
  proof sorter.has_no_ranks(order)
  var counters = radix.new_counters()
  sorter.sort_group<with_dictionary>(edit order, place, edit scratch, edit counters)
  sorter.clear_ranks(edit order)
}

inline fn Sorter.position_of(self, entry: u64) -> Size { Size(entry & ((1 << @position_bits) - 1)) }

// Starts to fetch a key of an entry's record. That's only a hint, so its sums are left to wrap.
inline fn Sorter.prefetch(self, entry: u64, key: Key, skip: Size) {
  @table.records.prefetch(@position_of(entry) *% @table.record_size +% key.offset +% skip)
}

simd fn Sorter.clear_ranks(self, edit entries: [u64]) {
  claim entries == @positions(old entries)

  mask = (u64(1) << @position_bits) - 1
  for edit entry in entries { entry &= mask }
}

// Sorts entries whose records tie before `from`, and which come in order of position.
fn Sorter.sort_group<mode>(
  self,
  edit entries: [u64],
  from: Place,
  edit scratch: [u8],
  edit counters: Counters,
) {
  spec keys = @table.keys

  proved require @is_group(entries, from), scratch.size >= 8 * entries.size
  claim is_ranked(@positions(entries), @table.ranks())

  if entries.size < 2 { return }

  prove entries[0..entries.size] == entries
  var stretch = @sort_range<mode>(edit entries, 0, entries.size, from, edit scratch, edit counters)
  var waiting: Stretches = [stretch; max_waiting], count = 0
  proof @first_stretch_is_all(entries, stretch)
  loop {
    invariant 0 <= count <= max_waiting and have_halved(waiting[..count], stretch)
    invariant @is_stretch(entries, stretch)
      and @are_waiting(entries, waiting[..count], stretch.start, stretch.end)
    decreases work_in(waiting[..count], keys) + stretch.work(keys)

    spec (before, earlier) = (entries, waiting[..count])
    (start, end) = @next_run(entries, stretch) else {
      proof @last_is_next(entries, earlier, stretch.start, stretch.end)
      if count == 0 { return }

      count -= 1
      stretch = waiting[count]
      prove waiting[..count] == earlier[..count] and earlier == waiting[..count] + [stretch]
      continue
    }

    place = @place_after(entries, stretch, start, end)
    run = @sort_range<mode>(edit entries, start, end, place, edit scratch, edit counters)
    rest = Stretch { ..stretch, start: end, fetched: start + lookahead }
    proof @run_is_sorted(entries, before, earlier, stretch, run, rest)
    proof work_shrinks(stretch, run, rest, keys)

    // The smaller goes first, so each that waits leaves at most half as many entries to go on with.
    spec whole = stretch
    proof there_is_room(earlier, whole)
    (stretch, waiting[count]) = if run.size() <= rest.size() { (run, rest) } else { (rest, run) }
    spec later = waiting[count]
    proof @stretch_waits(entries, earlier, whole, later, stretch)
    proof halves_again(earlier, whole, later, stretch)
    count += 1
    prove waiting[..count] == earlier + [later]
  }
}

// Sorts a group by as much of its ranks as fits in its entries.
inline fn Sorter.sort_range<mode>(
  self,
  edit entries: [u64],
  start: Size,
  end: Size,
  from: Place,
  edit scratch: [u8],
  edit counters: Counters,
) -> Stretch {
  spec keys = @table.keys

  proved require start + 1 < end <= entries.size,
    @is_group(entries[start..end], from),
    scratch.size >= 8 * entries.size
  claim result.start == start and result.end == end and @is_stretch(entries, result)
  claim @is_redrawn(entries, old entries, start, end)
  claim result.reach(keys) >= min(from.offset(keys) + 1, rank_size(keys))

  var place = from
  edit group = entries[start..end]
  byte_count = @pack<mode>(edit group, edit place, edit scratch, edit counters)

  spec packed = group
  proof @packed_ties_are_ordered(packed, place, byte_count)
  radix.sort_entries(edit group, @position_bits, edit scratch, edit counters)
  proof @runs_are_found(group, packed, place, byte_count)
  proof @range_has_positions(entries, old entries, start, end)
  Stretch { start, end, place, byte_count, fetched: start }
}

// Returns the start and end of a stretch's first run of entries that tie, unless it's all in order.
inline fn Sorter.next_run(self, entries: [u64], stretch: Stretch) -> (Size, Size)? {
  proved require @is_stretch(entries, stretch)
  claim if result is some((start, end)) {
    @is_first_run(entries, stretch, start, end)
      and stretch.reach(@table.keys) < rank_size(@table.keys)
  } else {
    @is_ranked_within(entries, stretch.start, stretch.end)
  }

  if @table.ends_within(stretch.place, stretch.byte_count) {
    proof @last_runs_are_ranked(entries, stretch)
    return none
  }

  own = entries[..stretch.end]
  start = radix.next_tie(own, stretch.start, @position_bits)
  if start == own.size {
    proof @single_entries_are_ranked(entries, stretch)
    return none
  }

  if @table.records.size > cached_bytes {
    for coming in max(stretch.fetched, start)..min(start + lookahead, own.size - 1) {
      @prefetch_tie(own[coming], own[coming + 1], stretch.place)
    }
  }

  (start, radix.run_end(own, start, @position_bits))
}

// Returns where to read a run's records from next.
inline fn Sorter.place_after(
  self,
  entries: [u64],
  stretch: Stretch,
  start: Size,
  end: Size,
) -> Place {
  spec keys = @table.keys

  proved require @is_stretch(entries, stretch), @is_first_run(entries, stretch, start, end)
  claim @is_group(entries[start..end], result)
    and result.offset(keys) >= min(stretch.reach(keys), rank_size(keys))

  next = @table.advance(stretch.place, stretch.byte_count, @position_of(entries[start]))
  proof @run_is_group(entries, stretch, start, end, next)
  next
}

// Starts to fetch two neighbors' records if they tie, since they'll then be read again.
inline fn Sorter.prefetch_tie(self, entry: u64, next: u64, place: Place) {
  proved require place.key < @table.keys.size

  if (entry ^ next) >> @position_bits != 0 { return }

  key = @table.keys[place.key]
  @prefetch(entry, key, place.skip)
  @prefetch(next, key, place.skip)
}

// Fills the entries with as much of their ranks from `place` on as there's room for, a piece at a
// time. Afterward, entries that tie have records that tie until the result's count of bytes past
// `place`, which this may have advanced.
fn Sorter.pack<mode>(
  self,
  edit entries: [u64],
  edit place: Place,
  edit scratch: [u8],
  edit counters: Counters,
) -> Int {
  spec keys = @table.keys

  proved require @is_group(entries, place), entries.size > 1, scratch.size >= 8 * entries.size
  claim @positions(entries) == @positions(old entries)
    and 0 <= result <= row_size
    and @is_packed(entries, place, result)
  claim place.offset(keys) + result >= min((old place).offset(keys) + 1, rank_size(keys))

  @clear_ranks(edit entries)
  proof @packing_starts(entries, old entries, place)

  var free_bits = 64 - @position_bits
  while place.key < @table.keys.size and free_bits >= 8 {
    invariant @positions(entries) == @positions(old entries)
      and @is_packed(entries, place, 0)
      and @has_room(entries, free_bits)
    invariant place.offset(keys) > (old place).offset(keys)
      or (place == old place and free_bits >= 8)
    decreases rank_size(keys) - place.offset(keys)

    spec here = place
    proof place.is_inside(keys)
    prove @is_readable(entries[0], place)
    key = @table.keys[place.key]
    left = key.size - place.skip
    if @shared_text(entries, place) is some(byte_count) {
      place = @table.advance(place, byte_count, @position_of(entries[0]))
      proof @shared_bytes_are_passed(entries, here, byte_count, place)
      continue
    }

    if mode == with_dictionary
        and key.kind is :text
        and left > 8
        and entries.size >= min_dictionary_group {
      if @pack_texts(edit entries, place, edit free_bits, edit scratch, edit counters)
          is some(have_ended) {
        if not have_ended { return row_size }

        place = Place { key: place.key + 1, skip: 0 }
        proof @packed_bytes_are_passed(entries, here, left, place)
        continue
      }
    }

    piece = Piece { key, skip: place.skip, size: min(left, 8) }
    edit words = scratch[..8 * entries.size]
    spread = @read_piece(entries, place, piece, edit words)
    if spread.varying == 0 {
      proof @piece_is_shared(entries, words_of(words), spread, place, piece.size)
      place = @table.advance(place, piece.size, @position_of(entries[0]))
      proof @shared_bytes_are_passed(entries, here, piece.size, place)
      continue
    }

    spec before = entries
    proof words_drop_bits(
      spread.low,
      spread.high,
      words_of(words)[0],
      spread.varying,
      spread.varying.trailing_zeros(),
    )
    proof shifts_keep_order(spread.low, spread.high, spread.varying.trailing_zeros())
    shift = spread.shift_to_fit(free_bits)
    free_bits -= spread.width(shift)
    add_bits(edit entries, words, shift, spread.low >> shift, @position_bits + free_bits)
    proof @piece_is_packed(
      entries,
      before,
      words_of(words),
      spread,
      shift,
      free_bits,
      place,
      piece.size,
    )
    if shift > spread.varying.trailing_zeros() { return (64 - shift) / 8 }

    // Some of these texts may have ended, so only those that tie can be read further together.
    if key.kind is :text and piece.size < left { return piece.size }

    prove @is_readable(entries[0], place)
    place = @table.advance(place, piece.size, @position_of(entries[0]))
    proof @packed_bytes_are_passed(entries, here, piece.size, place)
  }

  0
}

// Returns how many bytes of text the records all share from `place` on, if that's a lot. This
// passes a long prefix, or a text that's repeated, with one visit to each record.
fn Sorter.shared_text(self, entries: [u64], place: Place) -> Int? {
  proved require @is_packed(entries, place, 0), entries.size > 1, place.key < @table.keys.size
  claim if result is some(byte_count) { byte_count >= 1 and @all_share(entries, place, byte_count) }

  key = @table.keys[place.key]
  if key.kind is not :text { return none }

  var shared =
    @table.text_of(@position_of(entries[0]), key, place.skip).first_items(max_shared_text)
  for at in 1..entries.size {
    invariant every done in 0..at { shared.is_prefix_of(@text_from(entries[done], place)) }

    if shared.size < min_shared_text { return none }
    if entries.get(at + lookahead) is some(coming) { @prefetch(coming, key, place.skip) }

    prove @is_readable(entries[at], place)
    shared = shared.common_prefix(@table.text_of(@position_of(entries[at]), key, place.skip))
  }

  proof @text_is_shared(entries, place, shared)
  if shared.size < min_shared_text { none } else { shared.size }
}

// Fills `words` with that piece of each entry's rank.
fn Sorter.read_piece(self, entries: [u64], place: Place, piece: Piece, edit words: [u8]) -> Spread {
  proved require @is_packed(entries, place, 0),
    is_rising(@positions(entries)),
    entries.size > 1,
    words.size == 8 * entries.size
  proved require place.key < @table.keys.size,
    piece.key == @table.keys[place.key],
    piece.skip == place.skip,
    piece.fits(@table.record_size)
  claim @are_pieces(words_of(words), entries, place, piece.size) and result.covers(words_of(words))
  claim result.varying.trailing_zeros() >= 64 - 8 * piece.size

  @load_words(entries, piece.offset(), edit words)
  spec loaded = words_of(words)
  spread = rank_words(piece, edit words)
  prove every at in 0..entries.size {
    is_piece(words_of(words)[at], @rank(entries[at]), place.offset(@table.keys), piece.size)
  } by {
    @table.piece_is_read(place, piece, loaded[at], @position(entries[at]))
  }

  spread
}

fn Sorter.load_words(self, entries: [u64], offset: Size, edit words: [u8]) {
  require words.size == 8 * entries.size
  proved require offset < @table.record_size,
    entries.size >= 1,
    is_rising(@positions(entries)),
    every entry in entries { @position(entry) < @table.items().size }
  claim @has_loaded(words_of(words), entries, offset, entries.size)

  proof rising_gap(@positions(entries), 0, entries.size - 1)
  proof item_count(@table.records, @table.record_size, entries.size)

  (fields, record_size) = (@table.records[offset..], @table.record_size)
  mask = (u64(1) << @position_bits) - 1
  if entries.size * record_size == @table.records.size {
    // These are all the records, in order.
    proof item_count(@table.records, record_size, entries.size)
    prove every at in 0..entries.size { @position(entries[at]) == at }

    spec var done = 0
    @table.load_each(0, entries.size, offset, (at, word) => {
      invariant @has_loaded(words_of(words), entries, offset, done)

      prove at == done and @table.has_loaded(word, at, offset)
      set_word(edit words, at, word)
      spec done += 1
    })
  } else if fields.size <= cached_bytes {
    for at, entry in entries {
      word = load(fields, Int(entry & mask) * record_size)
      set_word(edit words, at, word)
    }
  } else {
    for at, entry in entries {
      if entries.get(at + lookahead) is some(coming) {
        fields.prefetch(Int(coming & mask) * record_size)
      }

      word = load(fields, Int(entry & mask) * record_size)
      set_word(edit words, at, word)
    }
  }
}

// Turns each word that was loaded for a piece into that piece.
simd fn rank_words(any_piece: Piece, edit words: [u8]) -> Spread {
  spec loaded = words_of(old words)

  proved require words.size >= 8
  claim every at in 0..loaded.size { words_of(words)[at] == any_piece.rank_of(loaded[at]) }
  claim result.covers(words_of(words))
    and result.varying.trailing_zeros() >= 64 - 8 * any_piece.size

  var spread = Spread { low: 0, high: 0, varying: 0 }
  with_kind(any_piece, piece => { spread = rank_each(piece, edit words) })
  spread
}

inline fn rank_each(piece: Piece, edit words: [u8]) -> Spread {
  spec loaded = words_of(old words)

  proved require words.size >= 8
  claim every at in 0..loaded.size { words_of(words)[at] == piece.rank_of(loaded[at]) }
  claim result.covers(words_of(words)) and result.varying.trailing_zeros() >= 64 - 8 * piece.size

  first = piece.rank_of(word_at(words, 0))
  var low = first, high = first, varying: u64 = 0
  for at in 0..words.size / 8 {
    invariant words_of(words)[at..] == loaded[at..]
    invariant every i in 0..at { words_of(words)[i] == piece.rank_of(loaded[i]) }
    invariant every i in 0..at {
      low <= words_of(words)[i] <= high and is_within(words_of(words)[i] ^ first, varying)
    }

    invariant varying.trailing_zeros() >= 64 - 8 * piece.size
    invariant is_within(low ^ first, varying) and is_within(high ^ first, varying)
    invariant (varying == 0) == (low == high) and low <= first <= high

    word = piece.rank_of(word_at(words, at))
    set_word(edit words, at, word)
    proof bits_are_added(varying, word ^ first)
    proof low_bits_are_zero(varying, word, first, 64 - 8 * piece.size)
    (low, high, varying) = (min(low, word), max(high, word), varying | (word ^ first))
  }

  Spread { low, high, varying }
}

// Returns how many bits tell the words apart, once their lowest `shift` are dropped. They're
// counted from the lowest word, so small numbers of both signs take few.
fn Spread.width(self, shift: Int) -> Int {
  require 0 <= shift < 64
  claim never panics

  ((@high >> shift) - (@low >> shift)).bit_width()
}

// Returns the fewest low bits to drop so that the rest fit, counting those that don't vary.
fn Spread.shift_to_fit(self, free_bits: Int) -> Int {
  proved require @varying != 0,
    @low >> @varying.trailing_zeros() < @high >> @varying.trailing_zeros(),
    8 <= free_bits <= 64
  claim 0 <= result < 64 and 1 <= @width(result) <= free_bits
  claim result == @varying.trailing_zeros() or @varying.trailing_zeros() < result <= 56

  shift = max(@varying.trailing_zeros(), @width(0) - free_bits)
  proof dropped_bits_fit(@low, @high, shift, free_bits)

  if @width(shift) > free_bits { shift + 1 } else { shift }
}

// Puts each word in its entry at bit `to`, without its lowest `shift` bits, and less `base`.
// Neither operator can wrap, given the words' spread, and a guard would rule out vectors.
simd fn add_bits(edit entries: [u64], words: [u8], shift: Int, base: u64, to: Int) {
  require words.size >= 8 * entries.size, 0 <= shift < 64, 0 <= to < 64
  claim to < 64 and every at in 0..entries.size {
    entries[at] == (old entries)[at] | (((words_of(words)[at] >> shift) -% base) <<% to)
  }

  for at, edit entry in entries { entry |= ((word_at(words, at) >> shift) -% base) <<% to }
}
