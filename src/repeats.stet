// Long texts that repeat, such as names, would take a round of radix passes for every few bytes. In
// their place an entry gets a short number, which leaves room for the keys after them.

part of ordering

// If the next 32 bytes of the texts often repeat, this sorts just the different ones, and packs
// each entry with its text's place among those. It then returns whether all the texts end there.
fn Sorter.pack_texts(
  self,
  edit entries: [u64],
  place: Place,
  edit free_bits: Int,
  edit scratch: [u8],
  edit counters: Counters,
) -> Bool? {
  spec keys = @table.keys

  proved require @is_packed(entries, place, 0),
    @has_room(entries, free_bits),
    free_bits >= 8,
    entries.size > 1,
    scratch.size >= 8 * entries.size
  proved require place.key < keys.size, keys[place.key].kind is :text
  claim @positions(entries) == @positions(old entries) and @has_room(entries, free_bits)
  claim if result is some(have_ended) {
    @is_packed(
      entries,
      place,
      if have_ended { keys[place.key].size - place.skip } else { row_size },
    )
  } else {
    entries == old entries and free_bits == old free_bits
  }

  most = min(entries.size / 2, 1 << min(free_bits, 16))
  dictionary = Dictionary.new(most, scratch.size - 2 * entries.size, extra: 16)

  var have_ended: Bool? = none
  divide(
    edit scratch,
    2 * entries.size,
    dictionary.rows_size(),
    (edit numbers, edit rows, edit rest) => {
      edit slots = rest[..dictionary.slots_size()]
      count =
        @number_texts(entries, place, dictionary, edit numbers, edit rows, edit slots) else return
      used = rows[..count * row_size]
      proof items_of_slice(rows, row_size, 0, count)

      // The slots are finished with, so they make room for the ranks.
      have_ended =
        @pack_rows(edit entries, place, edit free_bits, numbers, used, edit rest, edit counters)
    },
  )

  have_ended
}

// Packs each entry with its row's place among the rows, and returns whether all the texts end
// there.
fn Sorter.pack_rows(
  self,
  edit entries: [u64],
  place: Place,
  edit free_bits: Int,
  numbers: [u8],
  rows: [u8],
  edit scratch: [u8],
  edit counters: Counters,
) -> Bool {
  spec keys = @table.keys
  spec texts = items_of(rows, row_size)

  proved require @is_packed(entries, place, 0),
    @has_room(entries, free_bits),
    place.key < keys.size,
    keys[place.key].kind is :text
  proved require @have_rows(entries, place, words16_of(numbers), texts),
    are_distinct(texts, texts.size),
    numbers.size == 2 * entries.size
  proved require rows.size == texts.size * row_size,
    scratch.size >= 18 * texts.size,
    entries.size > 1
  proved require texts.size <= entries.size / 2, texts.size <= 1 << min(free_bits, 16)
  claim @positions(entries) == @positions(old entries) and @has_room(entries, free_bits)
  claim @is_packed(
    entries,
    place,
    if result { keys[place.key].size - place.skip } else { row_size },
  )

  (key, count) = (@table.keys[place.key], rows.size / row_size)
  have_ended = key.size - place.skip <= row_size or have_all_ended(rows)
  spec byte_count = if have_ended { key.size - place.skip } else { row_size }

  rank_rows(
    rows,
    key.direction,
    edit entries[..count],
    edit scratch[..2 * count],
    edit scratch[2 * count..],
    edit counters,
  )
  ranks = scratch[..2 * count]
  spec row_ranks = words16_of(numbers).map(number => words16_of(ranks).get(number) else 0)
  proof @rows_decide(
    entries,
    place,
    words16_of(numbers),
    texts,
    words16_of(ranks),
    row_ranks,
    byte_count,
  )
  if count == 1 {
    proof @nothing_is_packed(entries, row_ranks, place, byte_count)
    return have_ended
  }

  width = u64(count - 1).bit_width()
  free_bits -= width
  add_ranks(edit entries, numbers, ranks, @position_bits + free_bits)
  proof @numbers_are_packed(entries, old entries, row_ranks, width, free_bits, place, byte_count)
  have_ended
}

fn have_all_ended(rows: [u8]) -> Bool {
  claim if result {
    every row in items_of(rows, row_size) { row.size == row_size and row[row_size - 1] == 0 }
  }

  for number in 0..rows.size / row_size {
    if rows.chunk(number, row_size)[row_size - 1] != 0 { return false }
  }

  true
}

simd fn Sorter.number_texts(
  self,
  entries: [u64],
  place: Place,
  dictionary: Dictionary,
  edit numbers: [u8],
  edit rows: [u8],
  edit slots: [u8],
) -> Size? {
  proved require entries.size >= 1,
    rows.size >= dictionary.rows_size(),
    slots.size >= dictionary.slots_size()
  proved require @is_packed(entries, place, 0),
    place.key < @table.keys.size,
    numbers.size == 2 * entries.size
  claim if result is some(count) {
    count <= dictionary.capacity
      and are_distinct(items_of(rows, row_size), count)
      and @have_rows(entries, place, words16_of(numbers), items_of(rows, row_size)[..count])
  }

  key = @table.keys[place.key]
  size = min(key.size - place.skip, row_size)
  prove @is_readable(entries[0], place)
  proof item_bytes(@table.records, @table.record_size, @position(entries[0]))
  (fields, record_size) = (@table.records[key.offset + place.skip..], @table.record_size)
  mask = (u64(1) << @position_bits) - 1
  is_cached = fields.size <= cached_bytes
  count = try dictionary.number_texts(at => {
    if not is_cached and entries.get(at + lookahead) is some(coming) {
      prefetch_item(fields, Int(coming & mask) * record_size, row_size)
    }

    text_row(fields, Int(entries[at] & mask) * record_size, size)
  }, edit numbers, edit rows, edit slots)

  prove every at in 0..entries.size {
    is_row_of(
      items_of(rows, row_size)[Int(words16_of(numbers)[at])],
      @text_from(entries[at], place).first_items(row_size),
    )
  } by {
    // Each row was made from the bytes of its own entry's text.
    spec start = Int(entries[at] & mask) * record_size
    prove @is_readable(entries[at], place)
    item_bytes(@table.records, record_size, @position(entries[at]))
    prove fields[start..start + size] == @text_from(entries[at], place).first_items(row_size)
    prove items_of(rows, row_size)[Int(words16_of(numbers)[at])] == text_row(fields, start, size)
  }

  count
}

// Sets 16 bits of `ranks` for each row, to its place among the rows. There's nowhere else for the
// rows' own entries, so this borrows some, and leaves them as they were.
fn rank_rows(
  rows: [u8],
  direction: Direction,
  edit borrowed: [u64],
  edit ranks: [u8],
  edit spare: [u8],
  edit counters: Counters,
) {
  proved require rows.size == borrowed.size * row_size,
    borrowed.size <= 1 << 16,
    ranks.size == 2 * borrowed.size,
    spare.size >= 16 * borrowed.size
  claim borrowed == old borrowed
    and are_ranks(words16_of(ranks), ranks_of(items_of(rows, row_size), [row_key(direction)]))

  keys = [row_key(direction)]
  table = Table { records: rows, record_size: row_size, keys }
  sorter = Sorter { table, position_bits: 16 }
  proof item_count(rows, row_size, borrowed.size)

  saved_size = 8 * borrowed.size
  for at in 0..borrowed.size {
    invariant words_of(spare[..saved_size])[..at] == (old borrowed)[..at]
      and borrowed[at..] == (old borrowed)[at..]

    set_word(edit spare[..saved_size], at, borrowed[at])
    borrowed[at] = u64(at)
  }

  spec saved = spare[..saved_size]
  proof sorter.has_no_ranks(borrowed)
  sorter.sort_group<without_dictionary>(
    edit borrowed,
    first_place,
    edit spare[saved_size..],
    edit counters,
  )

  prove spare[..saved_size] == saved
  spec order = sorter.positions(borrowed)
  for at in 0..borrowed.size {
    invariant every done in 0..at { words16_of(ranks)[Int(order[done])] == done }

    set_word16(edit ranks, sorter.position_of(borrowed[at]), u16(at))
    borrowed[at] = word_at(spare[..saved_size], at)
  }

  proof order_gives_ranks(words16_of(ranks), order, table.ranks())
}

inline fn row_key(direction: Direction) -> Key {
  Key { offset: 0, size: row_size, kind: :text, direction }
}

// The shift can't wrap, since the ranks fit in the free bits.
simd fn add_ranks(edit entries: [u64], numbers: [u8], ranks: [u8], to: Int) {
  require numbers.size == 2 * entries.size, 0 <= to < 64
  proved require every number in words16_of(numbers) { number < ranks.size / 2 }
  claim every at in 0..entries.size {
    entries[at]
      == (old entries)[at] | ((words16_of(ranks).get(words16_of(numbers)[at]) else 0) <<% to)
  }

  for at, edit entry in entries {
    entry |= u64(word16_at(ranks, word16_at(numbers, at))) <<% to
  }
}
