// Terms and lemmas for the proof that packed entries compare as their records do.

part of ordering

// Nothing has been packed into the `free_bits` bits above the position.
spec fn Sorter.is_free(self, entry: u64, free_bits: Int) -> Bool {
  opaque

  0 <= free_bits <= 64 - @position_bits and @packed(entry) & low_mask(free_bits) == 0
}

spec fn low_mask(bits: Int) -> u64 {
  if bits >= 64 { u64.max_value() } else { (u64(1) << max(bits, 0)) -% 1 }
}

spec fn Sorter.has_room(self, entries: [u64], free_bits: Int) -> Bool {
  0 <= free_bits <= 64 - @position_bits and every entry in entries { @is_free(entry, free_bits) }
}

// All the records have the same `byte_count` bytes after the place.
spec fn Sorter.all_share(self, entries: [u64], place: Place, byte_count: Int) -> Bool {
  start = place.offset(@table.keys)
  entries.size > 0 and every entry in entries {
    agree(@rank(entry), @rank(entries[0]), start, start + byte_count)
  }
}

spec fn Sorter.text_from(self, entry: u64, place: Place) -> [u8] {
  key = @table.keys.get(place.key) else return []
  record = @table.items().get(@position(entry)) else return []
  if is_valid(key, record.size) and place.skip <= key.size {
    field(record, key)[place.skip..]
  } else {
    []
  }
}

spec fn Sorter.has_loaded(self, words: [u64], entries: [u64], offset: Int, count: Int) -> Bool {
  count <= words.size
    and count <= entries.size
    and every at in 0..count { @table.has_loaded(words[at], @position(entries[at]), offset) }
}

spec fn Sorter.are_pieces(self, words: [u64], entries: [u64], place: Place, size: Int) -> Bool {
  words.size == entries.size and every at in 0..entries.size {
    is_piece(words[at], @rank(entries[at]), place.offset(@table.keys), size)
  }
}

spec fn Spread.covers(self, words: [u64]) -> Bool {
  words.size > 0
    and is_within(@low ^ words[0], @varying)
    and is_within(@high ^ words[0], @varying)
    and (@varying == 0) == (@low == @high)
    and every word in words {
      @low <= word <= @high and is_within(word ^ words[0], @varying)
    }
}

// Where two ranks agree until `start`, their numbers compare as they do, up to `end`.
spec fn numbers_decide(a: u64, b: u64, x: [u8], y: [u8], start: Int, end: Int) -> Bool {
  opaque

  not agree(x, y, 0, start) or ((a >= b or x < y) and (a != b or agree(x, y, start, end)))
}

proof fn rising_gap(numbers: [u64], i: Int, j: Int) {
  require is_rising(numbers), 0 <= i <= j < numbers.size
  decreases j - i
  claim numbers[j] - numbers[i] >= j - i

  if i < j { rising_gap(numbers, i, j - 1) }
}

proof fn dropped_bits_fit(low: u64, high: u64, shift: Int, free_bits: Int) {
  require low <= high,
    0 <= shift < 64,
    8 <= free_bits <= 64,
    (high - low).bit_width() <= shift + free_bits

  spec (top, bottom) = (high >> shift, low >> shift)
  claim bottom <= top
  claim if (top - bottom).bit_width() > free_bits {
    shift < 56 and ((high >> (shift + 1)) - (low >> (shift + 1))).bit_width() <= free_bits
  }

  width_is_limit(high - low, shift + free_bits)
  width_is_limit(top - bottom, free_bits)
  if shift >= 56 {
    prove top < 256
  } else {
    shift_of_sum(shift, free_bits)
    prove high >> (shift + 1) == top / 2 and low >> (shift + 1) == bottom / 2
  }
}

proof fn width_is_limit(number: u64, width: Int) {
  require 0 <= width
  claim (number.bit_width() <= width) == (number < 1 << width)
}

proof fn Sorter.packing_starts(self, entries: [u64], before: [u64], place: Place) {
  require entries == @positions(before), @is_group(before, place)
  claim @positions(entries) == entries
    and @is_packed(entries, place, 0)
    and @has_room(entries, 64 - @position_bits)

  prove every at in 0..entries.size {
    @position(entries[at]) == entries[at]
      and @packed(entries[at]) == 0
      and @is_free(entries[at], 64 - @position_bits)
  }
}

proof fn Sorter.shared_bytes_are_passed(
  self,
  entries: [u64],
  place: Place,
  byte_count: Int,
  next: Place,
) {
  require @is_packed(entries, place, 0),
    @all_share(entries, place, byte_count),
    @table.leads_to(place, byte_count, @rank(entries[0]), next)
  claim @is_packed(entries, next, 0)

  spec (start, end) = (place.offset(@table.keys), next.offset(@table.keys))
  prove every entry in entries {
    @is_readable(entry, next) and agree(@rank(entry), @rank(entries[0]), start, end)
  }

  prove every a in entries {
    every b in entries { @compare_rightly(a, b, end + 0) }
  } by {
    unfold @compare_rightly(a, b, start + 0)
  }
}

proof fn Sorter.packed_bytes_are_passed(
  self,
  entries: [u64],
  place: Place,
  byte_count: Int,
  next: Place,
) {
  spec keys = @table.keys

  require @is_packed(entries, place, byte_count),
    next.is_in(keys),
    next.offset(keys) == place.offset(keys) + byte_count
  require next.skip == 0 or keys[next.key].kind is not :text

  claim @is_packed(entries, next, 0)
}

// The rank's bytes from the place on are those of the rest of the text.
proof fn Sorter.rank_has_text(self, entry: u64, place: Place) {
  spec keys = @table.keys

  require @table.is_valid(),
    place.key < keys.size,
    place.is_in(keys),
    keys[place.key].kind is :text,
    @is_readable(entry, place)

  spec (key, rest, start) = (keys[place.key], @text_from(entry, place), place.offset(keys))
  claim rest.size == key.size - place.skip and @rank(entry).size == rank_size(keys)
  claim every at in start..start + rest.size {
    byte_at(@rank(entry), at) == directed(text_byte(rest, at - start), key)
  }

  @table.text_is_open(place, @position(entry))
}

proof fn prefix_has_text(prefix: [u8], bytes: [u8]) {
  require prefix.is_prefix_of(bytes)
  claim every at in 0..prefix.size { text_byte(prefix, at) == text_byte(bytes, at) }
}

proof fn Sorter.text_is_shared(self, entries: [u64], place: Place, shared: [u8]) {
  require @is_packed(entries, place, 0),
    entries.size > 0,
    place.key < @table.keys.size,
    @table.keys[place.key].kind is :text
  require every at in 0..entries.size { shared.is_prefix_of(@text_from(entries[at], place)) }
  claim @all_share(entries, place, shared.size)

  spec start = place.offset(@table.keys)
  @rank_has_text(entries[0], place)
  prefix_has_text(shared, @text_from(entries[0], place))
  prove every entry in entries {
    agree(@rank(entry), @rank(entries[0]), start, start + shared.size)
  } by {
    @rank_has_text(entry, place)
    prefix_has_text(shared, @text_from(entry, place))
  }
}

proof fn Sorter.piece_is_shared(
  self,
  entries: [u64],
  words: [u64],
  spread: Spread,
  place: Place,
  size: Int,
) {
  require @is_packed(entries, place, 0),
    @are_pieces(words, entries, place, size),
    spread.covers(words),
    spread.varying == 0,
    1 <= size <= 8
  claim @all_share(entries, place, size)
}

// A number is put in the top of an entry's free bits, which leaves `free_bits` of them.
proof fn Sorter.number_is_added(self, entry: u64, number: u64, width: Int, free_bits: Int) {
  require @is_free(entry, free_bits + width),
    0 <= free_bits,
    number.bit_width() <= width,
    @position_bits + free_bits < 64

  spec after = entry | (number <<% (@position_bits + free_bits))
  claim @position(after) == @position(entry) and @is_free(after, free_bits)
  claim @packed(after) == @packed(entry) | (number <<% free_bits)

  number_is_shifted(entry, number, @position_bits, free_bits, width)
  low_bits_stay_free(@packed(entry), number, free_bits, free_bits + width)
}

proof fn number_is_shifted(entry: u64, number: u64, low: Int, free: Int, width: Int) {
  require 0 <= low,
    0 <= free,
    low + free < 64,
    low + free + width <= 64,
    number.bit_width() <= width

  spec after = entry | (number <<% (low + free))
  claim after & ((u64(1) << low) - 1) == entry & ((u64(1) << low) - 1) by bits
  claim after >> low == (entry >> low) | (number <<% free)

  number_fits(number, width, low + free)
  number_fits(number, width, free)
  shift_of_sum(free, low)
  prove (number <<% (low + free)) >> low == number <<% free
}

proof fn number_fits(number: u64, width: Int, count: Int) {
  require 0 <= count < 64, number.bit_width() <= width, count + width <= 64
  claim number <<% count == Int(number) * (1 << count)
    and number <<% count <= low_mask(count + width)

  prove Int(number) * (1 << count) < 1 << (width + count) <= 1 << 64
}

proof fn low_bits_stay_free(high: u64, number: u64, free: Int, was_free: Int) {
  require 0 <= free < 64, free <= was_free <= 64, high & low_mask(was_free) == 0
  claim (high | (number <<% free)) & low_mask(free) == 0 by bits
}

proof fn high_bits_decide(a: u64, b: u64, x: u64, y: u64, bits: Int) {
  require 0 <= bits <= 64,
    a & low_mask(bits) == 0,
    b & low_mask(bits) == 0,
    x <= low_mask(bits),
    y <= low_mask(bits)
  claim (a | x < b | y) == (a < b or (a == b and x < y)) by bits
  claim (a | x == b | y) == (a == b and x == y) by bits
}

// Numbers that compare as the next bytes of the ranks do have been packed below the earlier ones.
proof fn Sorter.numbers_are_packed(
  self,
  entries: [u64],
  before: [u64],
  numbers: [u64],
  width: Int,
  free_bits: Int,
  place: Place,
  byte_count: Int,
) {
  spec start = place.offset(@table.keys)

  require @is_packed(before, place, 0),
    @has_room(before, free_bits + width),
    0 <= free_bits,
    0 <= width,
    @position_bits + free_bits < 64,
    byte_count >= 0
  require entries.size == before.size, numbers.size == before.size
  require every at in 0..before.size {
    numbers[at].bit_width() <= width
      and entries[at] == before[at] | (numbers[at] <<% (@position_bits + free_bits))
  }

  require every i in 0..before.size {
    every j in 0..before.size {
      numbers_decide(
        numbers[i],
        numbers[j],
        @rank(before[i]),
        @rank(before[j]),
        start,
        start + byte_count,
      )
    }
  }

  claim @positions(entries) == @positions(before)
    and @is_packed(entries, place, byte_count)
    and @has_room(entries, free_bits)

  prove every at in 0..before.size {
    @position(entries[at]) == @position(before[at])
      and @is_free(entries[at], free_bits)
      and @is_readable(entries[at], place)
  } by {
    @number_is_added(before[at], numbers[at], width, free_bits)
  }

  prove every i in 0..before.size {
    every j in 0..before.size { @compare_rightly(entries[i], entries[j], start + byte_count) }
  } by {
    @pair_is_packed(
      before[i],
      before[j],
      numbers[i],
      numbers[j],
      width,
      free_bits,
      start,
      start + byte_count,
    )
  }
}

proof fn Sorter.pair_is_packed(
  self,
  a: u64,
  b: u64,
  x: u64,
  y: u64,
  width: Int,
  free_bits: Int,
  start: Int,
  end: Int,
) {
  spec to = @position_bits + free_bits

  require @is_free(a, free_bits + width),
    @is_free(b, free_bits + width),
    0 <= free_bits,
    to < 64,
    x.bit_width() <= width,
    y.bit_width() <= width
  require @compare_rightly(a, b, start + 0), numbers_decide(x, y, @rank(a), @rank(b), start, end)

  claim @compare_rightly(a | (x <<% to), b | (y <<% to), end)

  @number_is_added(a, x, width, free_bits)
  @number_is_added(b, y, width, free_bits)
  number_fits(x, width, free_bits)
  number_fits(y, width, free_bits)
  high_bits_decide(@packed(a), @packed(b), x <<% free_bits, y <<% free_bits, free_bits + width)
}

proof fn words_drop_bits(a: u64, b: u64, first: u64, varying: u64, shift: Int) {
  require 0 <= shift < 64, is_within(a ^ first, varying), is_within(b ^ first, varying)
  claim if a >> shift < b >> shift { a < b }
  claim if a >> shift == b >> shift and shift <= varying.trailing_zeros() { a == b }
  claim if a >> shift == b >> shift {
    every k in 0..8 {
      if k < (64 - shift) / 8 { byte_of(a, 7 - k) == byte_of(b, 7 - k) }
    }
  }

  if shift <= varying.trailing_zeros() { prove (a ^ b) & low_mask(shift) == 0 by bits }
}

proof fn Sorter.piece_is_packed(
  self,
  entries: [u64],
  before: [u64],
  words: [u64],
  spread: Spread,
  shift: Int,
  free_bits: Int,
  place: Place,
  size: Int,
) {
  require 0 <= shift < 64, spread.covers(words), spread.low >> shift <= spread.high >> shift

  spec (base, start) = (spread.low >> shift, place.offset(@table.keys))
  spec width = ((spread.high >> shift) - base).bit_width()
  spec byte_count = if shift > spread.varying.trailing_zeros() { (64 - shift) / 8 } else { size }

  require @is_packed(before, place, 0),
    @has_room(before, free_bits + width),
    0 <= free_bits,
    @position_bits + free_bits < 64
  require @are_pieces(words, before, place, size), 1 <= size <= 8, entries.size == before.size
  require every at in 0..before.size {
    entries[at] == before[at] | (((words[at] >> shift) -% base) <<% (@position_bits + free_bits))
  }

  require spread.varying.trailing_zeros() >= 64 - 8 * size

  claim @positions(entries) == @positions(before)
    and @is_packed(entries, place, byte_count)
    and @has_room(entries, free_bits)

  spec numbers = words.map(word => (word >> shift) -% base)
  prove every at in 0..before.size {
    numbers[at].bit_width() <= width and numbers[at] + base == words[at] >> shift
  }

  prove every i in 0..before.size {
    every j in 0..before.size {
      numbers_decide(
        numbers[i],
        numbers[j],
        @rank(before[i]),
        @rank(before[j]),
        start,
        start + byte_count,
      )
    }
  } by {
    words_drop_bits(words[i], words[j], words[0], spread.varying, shift)
    pieces_decide(words[i], words[j], @rank(before[i]), @rank(before[j]), start, size)
    if numbers[i] == numbers[j] {
      tops_agree(
        words[i],
        words[j],
        @rank(before[i]),
        @rank(before[j]),
        start,
        size,
        (64 - shift) / 8,
      )
    }
  }

  @numbers_are_packed(entries, before, numbers, width, free_bits, place, byte_count)
}

proof fn low_bits_are_zero(varying: u64, a: u64, b: u64, count: Int) {
  require varying.trailing_zeros() >= count,
    a.trailing_zeros() >= count,
    b.trailing_zeros() >= count
  claim (varying | (a ^ b)).trailing_zeros() >= count
}

proof fn shifts_keep_order(low: u64, high: u64, shift: Int) {
  require low <= high, 0 <= shift < 64
  claim low >> shift <= high >> shift
}
