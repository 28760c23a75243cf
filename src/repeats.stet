// Long texts that repeat, such as names, would take a round of radix passes for every few bytes. In
// their place an entry gets a short number, which leaves room for the keys after them.

part of ordering

// If the next 32 bytes of the texts often repeat, this sorts just the different ones, and packs
// each entry with its text's place among those. It then returns whether all the texts end there.
fn Sorter.pack_texts(
  self,
  edit entries: [u64],
  place: Place,
  edit free_bits: Int,
  edit scratch: [u8],
  edit counters: Counters,
) -> Bool? {
  key = @table.keys[place.key]
  size = min(key.size - place.skip, row_size)
  most = min(entries.size / 2, 1 << min(free_bits, 16))
  dictionary = Dictionary.new(most, scratch.size - 2 * entries.size, extra: 16)

  var have_ended: Bool? = none
  divide(
    edit scratch,
    2 * entries.size,
    dictionary.rows_size(),
    (edit numbers, edit rows, edit rest) => {
      edit slots = rest[..dictionary.slots_size()]
      offset = key.offset + place.skip
      count = @number_texts(entries, offset, size, dictionary, edit numbers, edit rows, edit slots)
        else return
      used = rows[..count * row_size]

      // The slots are finished with, so they make room for the ranks.
      rest.edit_split(2 * count, (edit ranks, edit spare) => {
        rank_rows(used, key.direction, edit entries[..count], edit ranks, edit spare, edit counters)
        free_bits -= u64(count - 1).bit_width()
        if count > 1 {
          add_ranks(edit entries, numbers, ranks, @position_bits + free_bits)
        }
      })

      have_ended =
        size == key.size - place.skip or used.chunks(row_size).all(row => row[row_size - 1] == 0)
    },
  )

  have_ended
}

simd fn Sorter.number_texts(
  self,
  entries: [u64],
  offset: Size,
  size: Int,
  dictionary: Dictionary,
  edit numbers: [u8],
  edit rows: [u8],
  edit slots: [u8],
) -> Size? {
  (fields, record_size) = (@table.records[offset..], @table.record_size)
  mask = (u64(1) << @position_bits) - 1
  is_cached = fields.size <= cached_bytes
  dictionary.number_texts(at => {
    if not is_cached and entries.get(at + lookahead) is some(coming) {
      prefetch_item(fields, Int(coming & mask) * record_size, row_size)
    }

    text_row(fields, Int(entries[at] & mask) * record_size, size)
  }, edit numbers, edit rows, edit slots)
}

// Sets 16 bits of `ranks` for each row, to its place among the rows. There's nowhere else for the
// rows' own entries, so this borrows some, and leaves them as they were.
fn rank_rows(
  rows: [u8],
  direction: Direction,
  edit borrowed: [u64],
  edit ranks: [u8],
  edit spare: [u8],
  edit counters: Counters,
) {
  keys = [Key { offset: 0, size: row_size, kind: :text, direction }]
  table = Table { records: rows, record_size: row_size, keys }
  sorter = Sorter { table, position_bits: 16, may_repeat: false }

  for at, edit entry in borrowed {
    set_word(edit spare, at, entry)
    entry = u64(at)
  }

  sorter.sort_group(edit borrowed, first_place, edit spare[8 * borrowed.size..], edit counters)
  for at, edit entry in borrowed {
    ranks.store_le16(2 * sorter.position_of(entry), u16(at))
    entry = word_at(spare, at)
  }
}

simd fn add_ranks(edit entries: [u64], numbers: [u8], ranks: [u8], to: Int) {
  require numbers.size == 2 * entries.size, 0 <= to < 64

  for at, edit entry in entries {
    entry |= u64(ranks.load_le16(2 * Int(numbers.load_le16(2 * at)))) << to
  }
}
