// Terms and lemmas for the proof that a text's place among the different ones can stand in for it.

part of ordering

// Each entry's number is that of a row with the next 32 bytes of its text.
spec fn Sorter.have_rows(self, entries: [u64], place: Place, numbers: [u64], rows: [[u8]]) -> Bool {
  numbers.size == entries.size and every at in 0..entries.size {
    numbers[at] < rows.size
      and is_row_of(rows[Int(numbers[at])], @text_from(entries[at], place).first_items(row_size))
  }
}

// Each string has a different number, and a lower one if it's lower.
spec fn are_ranks(numbers: [u64], strings: [[u8]]) -> Bool {
  numbers.size == strings.size and every a in 0..numbers.size {
    numbers[a] < numbers.size and every b in 0..numbers.size {
      (a == b or numbers[a] != numbers[b])
        and (numbers[a] >= numbers[b] or strings[a] <= strings[b])
    }
  }
}

proof fn order_gives_ranks(numbers: [u64], order: [u64], strings: [[u8]]) {
  require order.size == strings.size,
    numbers.size == strings.size,
    is_ranked(order, strings),
    is_order(order)
  require every at in 0..order.size { numbers[Int(order[at])] == at }
  claim are_ranks(numbers, strings)

  pigeonhole_in_range(order, position => Int(position), 0, order.size)
}

// A row is its own text, and has the bytes of its record's rank.
proof fn Sorter.row_has_rank(self, entry: u64, place: Place, row: [u8]) {
  spec keys = @table.keys

  require @table.is_valid(),
    place.key < keys.size,
    place.is_in(keys),
    keys[place.key].kind is :text,
    @is_readable(entry, place)
  require is_row_of(row, @text_from(entry, place).first_items(row_size))

  spec (key, start) = (keys[place.key], place.offset(keys))
  spec (left, row_rank) = (key.size - place.skip, rank_string(row, [row_key(key.direction)]))
  claim row.size == row_size and row_rank.size == row_size and @rank(entry).size == rank_size(keys)
  claim every at in 0..row_size {
    byte_at(row_rank, at) == directed(row[at], key) and (at < left or row[at] == 0)
  }

  claim every at in start..start + left {
    if at - start < row_size {
      byte_at(@rank(entry), at) == directed(row[at - start], key)
    } else {
      row[row_size - 1] != 0 or byte_at(@rank(entry), at) == directed(0, key)
    }
  }

  spec rest = @text_from(entry, place)
  spec prefix = rest.first_items(row_size)
  @rank_has_text(entry, place)
  prefix_has_text(prefix, rest)
  prove every at in 0..row_size { text_byte(row, at) == row[at] }
  rank_has_key(row, [row_key(key.direction)], 0)
}

proof fn Sorter.two_rows_decide(
  self,
  a: u64,
  b: u64,
  place: Place,
  a_row: [u8],
  b_row: [u8],
  byte_count: Int,
) {
  spec keys = @table.keys

  require @table.is_valid(),
    place.key < keys.size,
    place.is_in(keys),
    keys[place.key].kind is :text,
    @is_readable(a, place),
    @is_readable(b, place)
  require is_row_of(a_row, @text_from(a, place).first_items(row_size)),
    is_row_of(b_row, @text_from(b, place).first_items(row_size))

  spec (key, start) = (keys[place.key], place.offset(keys))
  spec (x, y) =
    (rank_string(a_row, [row_key(key.direction)]), rank_string(b_row, [row_key(key.direction)]))

  require byte_count <= key.size - place.skip,
    byte_count <= row_size or byte_at(a_row, row_size - 1) == 0

  claim if a_row == b_row { agree(@rank(a), @rank(b), start, start + byte_count) }
  claim if a_row != b_row and x <= y and agree(@rank(a), @rank(b), 0, start) { @rank(a) < @rank(b) }

  @row_has_rank(a, place, a_row)
  @row_has_rank(b, place, b_row)
  if a_row != b_row and agree(@rank(a), @rank(b), 0, start) {
    spec at = first_difference(a_row, b_row, 0)
    prove agree(x, y, 0, at) and agree(@rank(a), @rank(b), start, start + at)
    difference_decides(@rank(a), @rank(b), start + at)
  }
}

proof fn Sorter.rows_decide(
  self,
  entries: [u64],
  place: Place,
  numbers: [u64],
  rows: [[u8]],
  ranks: [u64],
  row_ranks: [u64],
  byte_count: Int,
) {
  spec (keys, start) = (@table.keys, place.offset(@table.keys))

  require @is_packed(entries, place, 0),
    place.key < keys.size,
    keys[place.key].kind is :text,
    @have_rows(entries, place, numbers, rows)
  require are_distinct(rows, rows.size),
    are_ranks(ranks, ranks_of(rows, [row_key(keys[place.key].direction)]))
  require row_ranks.size == entries.size,
    every at in 0..entries.size { row_ranks[at] == ranks[Int(numbers[at])] }
  require byte_count <= keys[place.key].size - place.skip,
    byte_count <= row_size or every row in rows { byte_at(row, row_size - 1) == 0 }

  claim every rank in row_ranks { rank < rows.size }
  claim every i in 0..entries.size {
    every j in 0..entries.size {
      numbers_decide(
        row_ranks[i],
        row_ranks[j],
        @rank(entries[i]),
        @rank(entries[j]),
        start,
        start + byte_count,
      )
    }
  }

  prove every i in 0..entries.size {
    every j in 0..entries.size {
      numbers_decide(
        row_ranks[i],
        row_ranks[j],
        @rank(entries[i]),
        @rank(entries[j]),
        start,
        start + byte_count,
      )
    }
  } by {
    @two_rows_decide(
      entries[i],
      entries[j],
      place,
      rows[Int(numbers[i])],
      rows[Int(numbers[j])],
      byte_count,
    )
  }
}

// Numbers that are all the same take no bits.
proof fn Sorter.nothing_is_packed(
  self,
  entries: [u64],
  numbers: [u64],
  place: Place,
  byte_count: Int,
) {
  spec start = place.offset(@table.keys)

  require @is_packed(entries, place, 0),
    byte_count >= 0,
    numbers.size == entries.size,
    every number in numbers { number == 0 }
  require every i in 0..entries.size {
    every j in 0..entries.size {
      numbers_decide(
        numbers[i],
        numbers[j],
        @rank(entries[i]),
        @rank(entries[j]),
        start,
        start + byte_count,
      )
    }
  }

  claim @is_packed(entries, place, byte_count)
}
