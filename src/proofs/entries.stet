// Terms and lemmas for the proof that sorting packed entries, and then each run of them that ties,
// sorts their records.

part of ordering

spec fn Sorter.position(self, entry: u64) -> u64 { entry & ((u64(1) << @position_bits) - 1) }

spec fn Sorter.positions(self, entries: [u64]) -> [u64] {
  opaque

  claim result.size == entries.size
    and every at in 0..entries.size { result[at] == @position(entries[at]) }

  entries.map(entry => @position(entry))
}

spec fn Sorter.rank(self, entry: u64) -> [u8] { @table.ranks().get(@position(entry)) else [] }

// The bits of rank that an entry has been packed with.
spec fn Sorter.packed(self, entry: u64) -> u64 { above(entry, @position_bits) }

spec fn Sorter.is_group(self, entries: [u64], place: Place) -> Bool {
  @table.is_valid() and place.has_group(@positions(entries), @table.ranks(), @table.keys)
}

spec fn Sorter.is_readable(self, entry: u64, place: Place) -> Bool {
  @position(entry) < @table.ranks().size and place.is_open(@rank(entry), @table.keys)
}

// Two entries' packed bits compare as their ranks do. If they tie, so do the first `end` bytes.
spec fn Sorter.compare_rightly(self, a: u64, b: u64, end: Int) -> Bool {
  opaque

  (@packed(a) >= @packed(b) or @rank(a) < @rank(b))
    and (@packed(a) != @packed(b) or agree(@rank(a), @rank(b), 0, end))
}

spec fn Sorter.is_packed(self, entries: [u64], place: Place, byte_count: Int) -> Bool {
  @table.is_valid() and place.is_in(@table.keys) and byte_count >= 0 and every a in entries {
    @is_readable(a, place) and every b in entries {
      @compare_rightly(a, b, place.offset(@table.keys) + byte_count)
    }
  }
}

// The entries have been packed and sorted.
spec fn Sorter.has_runs(self, entries: [u64], place: Place, byte_count: Int) -> Bool {
  @is_packed(entries, place, byte_count) and is_rising(entries)
}

// No entry before `at` ties with one from there on.
spec fn Sorter.is_boundary(self, sorted: [u64], at: Int) -> Bool {
  0 <= at <= sorted.size
    and (at == 0 or at == sorted.size or @packed(sorted[at - 1]) != @packed(sorted[at]))
}

spec fn Sorter.is_run(self, sorted: [u64], start: Int, end: Int) -> Bool {
  start < end
    and @is_boundary(sorted, start)
    and @is_boundary(sorted, end)
    and every at in start..end { @packed(sorted[at]) == @packed(sorted[start]) }
}

// The runs before `at` have been sorted, apart from a large one.
spec fn Sorter.has_sorted_runs(
  self,
  entries: [u64],
  sorted: [u64],
  at: Int,
  large_start: Int,
  large_end: Int,
) -> Bool {
  entries.size == sorted.size
    and @is_boundary(sorted, at)
    and entries[at..] == sorted[at..]
    and 0 <= large_start <= large_end <= at
    and (large_start == large_end
      or (@is_run(sorted, large_start, large_end) and large_end - large_start > sorted.size / 2))
    and entries[large_start..large_end] == sorted[large_start..large_end]
    and @is_ranked_but_for_runs(@positions(entries), sorted, at, large_start, large_end)
}

spec fn Sorter.is_ranked_but_for_runs(
  self,
  order: [u64],
  sorted: [u64],
  at: Int,
  large_start: Int,
  large_end: Int,
) -> Bool {
  order.size == sorted.size and every j in 0..order.size {
    order[j] < @table.ranks().size and every i in 0..j {
      precedes(@table.ranks(), order[i], order[j])
        or (large_start <= i and j < large_end)
        or (at <= i and @packed(sorted[i]) == @packed(sorted[j]))
    }
  }
}

proof fn Sorter.entries_compare(self, a: u64, b: u64) {
  claim (a < b)
    == (@packed(a) < @packed(b) or (@packed(a) == @packed(b) and @position(a) < @position(b)))
}

proof fn Sorter.has_no_ranks(self, entries: [u64]) {
  require entries.size <= 1 << @position_bits, every at in 0..entries.size { entries[at] == at }
  claim @positions(entries) == positions_from(0, entries.size)
}

proof fn Sorter.packed_ties_are_ordered(self, entries: [u64], place: Place, byte_count: Int) {
  require is_rising(@positions(entries))
  claim is_ordered(entries, @position_bits, 0)

  prove every j in 0..entries.size {
    every i in 0..j {
      @packed(entries[i]) != @packed(entries[j]) or above(entries[i], 0) <= above(entries[j], 0)
    }
  } by {
    @entries_compare(entries[i], entries[j])
  }
}

proof fn Sorter.runs_are_found(self, sorted: [u64], entries: [u64], place: Place, byte_count: Int) {
  require @is_packed(entries, place, byte_count),
    is_rising(@positions(entries)),
    is_ascending(sorted),
    is_permutation(sorted, entries)
  claim @has_runs(sorted, place, byte_count)
    and is_drawn_from(@positions(sorted), @positions(entries))

  prove every j in 0..entries.size {
    every i in 0..j { entries[i] != entries[j] }
  }
}

proof fn Sorter.runs_start(self, sorted: [u64], place: Place, byte_count: Int) {
  require @has_runs(sorted, place, byte_count)
  claim @has_sorted_runs(sorted, sorted, 0, 0, 0)
}

proof fn Sorter.last_runs_are_ranked(self, sorted: [u64], place: Place, byte_count: Int) {
  require @has_runs(sorted, place, byte_count),
    place.offset(@table.keys) + byte_count >= rank_size(@table.keys)
  claim is_ranked(@positions(sorted), @table.ranks())

  prove every j in 0..sorted.size {
    every i in 0..j {
      precedes(@table.ranks(), @position(sorted[i]), @position(sorted[j]))
    }
  } by {
    @entries_compare(sorted[i], sorted[j])
    unfold @compare_rightly(sorted[i], sorted[j], place.offset(@table.keys) + byte_count)
  }
}

proof fn Sorter.boundary_divides(self, sorted: [u64], at: Int, i: Int, j: Int) {
  require is_rising(sorted), @is_boundary(sorted, at), 0 <= i < at <= j < sorted.size
  claim @packed(sorted[i]) != @packed(sorted[j])
}

// An entry that ties with neither neighbor is in its place.
proof fn Sorter.runs_are_skipped(
  self,
  entries: [u64],
  sorted: [u64],
  from: Int,
  to: Int,
  large_start: Int,
  large_end: Int,
) {
  require is_rising(sorted),
    @has_sorted_runs(entries, sorted, from, large_start, large_end),
    from <= to <= sorted.size
  require every at in from..min(to, sorted.size - 1) {
    @packed(entries[at]) != @packed(entries[at + 1])
  }

  claim @has_sorted_runs(entries, sorted, to, large_start, large_end)

  prove every i in from..to {
    every j in i + 1..sorted.size { @packed(sorted[i]) != @packed(sorted[j]) }
  }
}

proof fn Sorter.run_is_left(
  self,
  entries: [u64],
  sorted: [u64],
  start: Int,
  end: Int,
  large_start: Int,
  large_end: Int,
) {
  require is_rising(sorted),
    @has_sorted_runs(entries, sorted, start, large_start, large_end),
    @is_run(sorted, start, end),
    end - start > sorted.size / 2
  claim @has_sorted_runs(entries, sorted, end, start, end)
}

proof fn Sorter.range_has_positions(self, entries: [u64], before: [u64], start: Int, end: Int) {
  require entries.size == before.size,
    0 <= start <= end <= entries.size,
    entries[..start] == before[..start],
    entries[end..] == before[end..]
  require is_drawn_from(@positions(entries[start..end]), @positions(before[start..end]))
  claim is_redrawn(@positions(entries), @positions(before), start, end)
    and is_drawn_from(@positions(entries), @positions(before))
  claim @positions(entries[start..end]) == @positions(entries)[start..end]

  prove @positions(entries[start..end]) == @positions(entries)[start..end]
}

proof fn Sorter.run_is_ranked(
  self,
  entries: [u64],
  before: [u64],
  sorted: [u64],
  start: Int,
  end: Int,
  large_start: Int,
  large_end: Int,
) {
  require is_rising(sorted),
    @has_sorted_runs(before, sorted, start, large_start, large_end),
    @is_run(sorted, start, end)
  require entries.size == before.size,
    entries[..start] == before[..start],
    entries[end..] == before[end..]
  require is_drawn_from(@positions(entries[start..end]), @positions(before[start..end])),
    is_ranked(@positions(entries[start..end]), @table.ranks())
  claim @has_sorted_runs(entries, sorted, end, large_start, large_end)
    and is_drawn_from(@positions(entries), @positions(before))

  spec order = @positions(entries)
  @range_has_positions(entries, before, start, end)
  prove every i in start..end {
    every j in end..sorted.size { @packed(sorted[i]) != @packed(sorted[j]) }
  } by {
    @boundary_divides(sorted, end, i, j)
  }

  prove @is_ranked_but_for_runs(order, sorted, end, large_start, large_end)
}

proof fn Sorter.run_is_group(
  self,
  sorted: [u64],
  start: Int,
  end: Int,
  place: Place,
  byte_count: Int,
  next: Place,
) {
  require @has_runs(sorted, place, byte_count),
    @is_run(sorted, start, end),
    @table.leads_to(place, byte_count, @rank(sorted[start]), next)
  claim @is_group(sorted[start..end], next)

  spec (keys, first) = (@table.keys, sorted[start])
  prove every at in start..end {
    @is_readable(sorted[at], next) and agree(@rank(sorted[at]), @rank(first), 0, next.offset(keys))
  }

  prove every j in start..end {
    every i in start..j { @position(sorted[i]) < @position(sorted[j]) }
  } by {
    @entries_compare(sorted[i], sorted[j])
  }
}

proof fn Sorter.group_narrows(
  self,
  entries: [u64],
  before: [u64],
  start: Int,
  end: Int,
  large_start: Int,
  large_end: Int,
) {
  spec ranks = @table.ranks()

  require entries.size == before.size,
    0 <= start <= end <= entries.size,
    entries[..start] == before[..start],
    entries[end..] == before[end..]
  require is_drawn_from(@positions(entries[start..end]), @positions(before[start..end])),
    is_ranked_outside(@positions(before), ranks, start, end)
  require is_ranked_outside(@positions(entries[start..end]), ranks, large_start, large_end)

  claim is_ranked_outside(@positions(entries), ranks, start + large_start, start + large_end)
    and is_drawn_from(@positions(entries), @positions(before))

  @range_has_positions(entries, before, start, end)
}

proof fn Sorter.tied_group_is_ranked(self, entries: [u64], start: Int, end: Int, place: Place) {
  require 0 <= start <= end <= entries.size,
    @is_group(entries[start..end], place),
    end - start <= 1 or place.key >= @table.keys.size
  require is_ranked_outside(@positions(entries), @table.ranks(), start, end)
  claim is_ranked(@positions(entries), @table.ranks())

  spec order = @positions(entries)
  prove @positions(entries[start..end]) == order[start..end]
}
