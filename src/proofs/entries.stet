// Terms and lemmas for the proof that sorting packed entries sorts their records, apart from ties.

part of ordering

spec fn Sorter.position(self, entry: u64) -> u64 { entry & ((u64(1) << @position_bits) - 1) }

spec fn Sorter.positions(self, entries: [u64]) -> [u64] {
  opaque

  claim result.size == entries.size
    and every at in 0..entries.size { result[at] == @position(entries[at]) }

  entries.map(entry => @position(entry))
}

spec fn Sorter.rank(self, entry: u64) -> [u8] { @table.ranks().get(@position(entry)) else [] }

// The bits of rank that an entry has been packed with.
spec fn Sorter.packed(self, entry: u64) -> u64 { above(entry, @position_bits) }

spec fn Sorter.is_group(self, entries: [u64], place: Place) -> Bool {
  @table.is_valid() and place.has_group(@positions(entries), @table.ranks(), @table.keys)
}

spec fn Sorter.is_readable(self, entry: u64, place: Place) -> Bool {
  @position(entry) < @table.ranks().size and place.is_open(@rank(entry), @table.keys)
}

// Two entries' packed bits compare as their ranks do. If they tie, so do the first `end` bytes.
spec fn Sorter.compare_rightly(self, a: u64, b: u64, end: Int) -> Bool {
  opaque

  (@packed(a) >= @packed(b) or @rank(a) < @rank(b))
    and (@packed(a) != @packed(b) or agree(@rank(a), @rank(b), 0, end))
}

spec fn Sorter.is_packed(self, entries: [u64], place: Place, byte_count: Int) -> Bool {
  @table.is_valid() and place.is_in(@table.keys) and byte_count >= 0 and every a in entries {
    @is_readable(a, place) and every b in entries {
      @compare_rightly(a, b, place.offset(@table.keys) + byte_count)
    }
  }
}

// The entries have been packed and sorted.
spec fn Sorter.has_runs(self, entries: [u64], place: Place, byte_count: Int) -> Bool {
  @is_packed(entries, place, byte_count) and is_rising(entries)
}

proof fn Sorter.entries_compare(self, a: u64, b: u64) {
  claim (a < b)
    == (@packed(a) < @packed(b) or (@packed(a) == @packed(b) and @position(a) < @position(b)))
}

proof fn Sorter.has_no_ranks(self, entries: [u64]) {
  require entries.size <= 1 << @position_bits, every at in 0..entries.size { entries[at] == at }
  claim @positions(entries) == positions_from(0, entries.size)
}

proof fn Sorter.packed_ties_are_ordered(self, entries: [u64], place: Place, byte_count: Int) {
  require is_rising(@positions(entries))
  claim is_ordered(entries, @position_bits, 0)

  prove every j in 0..entries.size {
    every i in 0..j {
      @packed(entries[i]) != @packed(entries[j]) or above(entries[i], 0) <= above(entries[j], 0)
    }
  } by {
    @entries_compare(entries[i], entries[j])
  }
}

proof fn Sorter.runs_are_found(self, sorted: [u64], entries: [u64], place: Place, byte_count: Int) {
  require @is_packed(entries, place, byte_count),
    is_rising(@positions(entries)),
    is_ascending(sorted),
    is_permutation(sorted, entries)
  claim @has_runs(sorted, place, byte_count)
    and is_drawn_from(@positions(sorted), @positions(entries))

  prove every j in 0..entries.size {
    every i in 0..j { entries[i] != entries[j] }
  }
}

// Only the entries from `start` up to `end` have changed, and they have the positions that they
// had.
spec fn Sorter.is_redrawn(self, entries: [u64], before: [u64], start: Int, end: Int) -> Bool {
  is_redrawn(@positions(entries), @positions(before), start, end)
    and entries[..start] == before[..start]
    and entries[end..] == before[end..]
}

proof fn Sorter.range_has_positions(self, entries: [u64], before: [u64], start: Int, end: Int) {
  require entries.size == before.size,
    0 <= start <= end <= entries.size,
    entries[..start] == before[..start],
    entries[end..] == before[end..]
  require is_drawn_from(@positions(entries[start..end]), @positions(before[start..end]))
  claim @is_redrawn(entries, before, start, end)

  prove @positions(entries[start..end]) == @positions(entries)[start..end]
}
