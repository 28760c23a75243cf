// Terms and lemmas for the proof that all the entries are in order once no stretch is waiting, that
// there's room for those that wait, and that they run out.

part of ordering

// How many bytes of their ranks the records share, if their entries tie.
spec fn Stretch.reach(self, keys: [Key]) -> Int { @place.offset(keys) + @byte_count }

spec fn Stretch.holds(self, i: Int, j: Int) -> Bool { @start <= i and j < @end }

spec fn Stretch.is_outside(self, start: Int, end: Int) -> Bool { @end <= start or end <= @start }

// The stretch's entries are as it says.
spec fn Sorter.is_stretch(self, entries: [u64], stretch: Stretch) -> Bool {
  stretch.start <= stretch.end <= entries.size
    and stretch.byte_count <= row_size
    and @has_runs(entries[stretch.start..stretch.end], stretch.place, stretch.byte_count)
}

spec fn Sorter.is_still_stretch(self, entries: [u64], stretch: Stretch) -> Bool {
  opaque

  @is_stretch(entries, stretch)
}

// The entries from `start` up to `end` tie, and no earlier one in the stretch ties with the next.
spec fn Sorter.is_first_run(self, entries: [u64], stretch: Stretch, start: Int, end: Int) -> Bool {
  stretch.start <= start
    and start + 1 < end <= stretch.end <= entries.size
    and (every at in stretch.start..start { @packed(entries[at]) != @packed(entries[at + 1]) })
    and (every at in start..end { @packed(entries[at]) == @packed(entries[start]) })
    and (end == stretch.end or @packed(entries[end]) != @packed(entries[start]))
}

spec fn Sorter.is_in_order(self, entries: [u64], i: Int, j: Int) -> Bool {
  0 <= i < j < entries.size
    and precedes(@table.ranks(), @positions(entries)[i], @positions(entries)[j])
}

spec fn Sorter.is_ranked_within(self, entries: [u64], start: Int, end: Int) -> Bool {
  every j in start..end {
    every i in start..j { @is_in_order(entries, i, j) }
  }
}

// No stretch overlaps another, or the entries from `start` up to `end`. Two entries are only out of
// order if they're both in one of those.
spec fn Sorter.are_waiting(self, entries: [u64], waiting: [Stretch], start: Int, end: Int) -> Bool {
  0 <= start <= end <= entries.size
    and (every k in 0..waiting.size {
      @is_still_stretch(entries, waiting[k])
        and waiting[k].is_outside(start, end)
        and every other in 0..k { waiting[other].is_outside(waiting[k].start, waiting[k].end) }
    })
    and every j in 0..entries.size {
      @positions(entries)[j] < @table.ranks().size and every i in 0..j {
        @is_in_order(entries, i, j) or (start <= i and j < end) or are_together(waiting, i, j)
      }
    }
}

spec fn are_together(waiting: [Stretch], i: Int, j: Int) -> Bool {
  opaque

  any stretch in waiting { stretch.holds(i, j) }
}

// The two stretches are apart, and have all that's left to sort of the whole one.
spec fn Sorter.are_left(self, entries: [u64], whole: Stretch, a: Stretch, b: Stretch) -> Bool {
  whole.holds(a.start, a.end - 1)
    and whole.holds(b.start, b.end - 1)
    and a.is_outside(b.start, b.end)
    and @is_still_stretch(entries, a)
    and @is_still_stretch(entries, b)
    and every j in whole.start..whole.end {
      every i in whole.start..j {
        @is_in_order(entries, i, j) or a.holds(i, j) or b.holds(i, j)
      }
    }
}

proof fn Sorter.pair_compares(self, entries: [u64], stretch: Stretch, i: Int, j: Int) {
  require @is_stretch(entries, stretch), stretch.start <= i < j < stretch.end

  spec (a, b) = (entries[i], entries[j])
  claim @is_readable(a, stretch.place) and @is_readable(b, stretch.place)
  claim if @packed(a) == @packed(b) {
    @position(a) < @position(b) and agree(@rank(a), @rank(b), 0, stretch.reach(@table.keys))
  } else {
    @packed(a) < @packed(b) and @is_in_order(entries, i, j)
  }

  @entries_compare(a, b)
}

// No entry before a change in the packed bits is out of order with one after it.
proof fn Sorter.change_divides(self, entries: [u64], stretch: Stretch, at: Int, i: Int, j: Int) {
  require @is_stretch(entries, stretch), stretch.start <= i < at <= j < stretch.end
  require @packed(entries[at - 1]) != @packed(entries[at])
  claim @is_in_order(entries, i, j)

  if i < at - 1 { @pair_compares(entries, stretch, i, at - 1) }
  if at < j { @pair_compares(entries, stretch, at, j) }
  @pair_compares(entries, stretch, at - 1, at)
}

proof fn Sorter.last_runs_are_ranked(self, entries: [u64], stretch: Stretch) {
  require @is_stretch(entries, stretch), stretch.reach(@table.keys) >= rank_size(@table.keys)
  claim @is_ranked_within(entries, stretch.start, stretch.end)

  prove every j in stretch.start..stretch.end {
    every i in stretch.start..j { @is_in_order(entries, i, j) }
  } by {
    @pair_compares(entries, stretch, i, j)
  }
}

proof fn Sorter.single_entries_are_ranked(self, entries: [u64], stretch: Stretch) {
  require @is_stretch(entries, stretch)
  require every at in stretch.start..stretch.end - 1 {
    @packed(entries[at]) != @packed(entries[at + 1])
  }

  claim @is_ranked_within(entries, stretch.start, stretch.end)

  prove every j in stretch.start..stretch.end {
    every i in stretch.start..j { @is_in_order(entries, i, j) }
  } by {
    @change_divides(entries, stretch, i + 1, i, j)
  }
}

proof fn Sorter.run_is_group(
  self,
  entries: [u64],
  stretch: Stretch,
  start: Int,
  end: Int,
  next: Place,
) {
  require @is_stretch(entries, stretch),
    @is_first_run(entries, stretch, start, end),
    @table.leads_to(stretch.place, stretch.byte_count, @rank(entries[start]), next)
  claim @is_group(entries[start..end], next)

  spec (keys, first) = (@table.keys, entries[start])
  prove every at in start..end {
    @is_readable(entries[at], next)
      and agree(@rank(entries[at]), @rank(first), 0, next.offset(keys))
  } by {
    @pair_compares(entries, stretch, start, max(at, start + 1))
  }

  prove every j in start..end {
    every i in start..j { @position(entries[i]) < @position(entries[j]) }
  } by {
    @pair_compares(entries, stretch, i, j)
  }
}

proof fn Sorter.first_stretch_is_all(self, entries: [u64], stretch: Stretch) {
  require @is_stretch(entries, stretch), stretch.start == 0, stretch.end == entries.size
  claim @are_waiting(entries, [], 0, entries.size)
}

proof fn Sorter.stretch_stays(
  self,
  entries: [u64],
  before: [u64],
  stretch: Stretch,
  start: Int,
  end: Int,
) {
  require @is_still_stretch(before, stretch),
    @is_redrawn(entries, before, start, end),
    stretch.is_outside(start, end)
  claim @is_still_stretch(entries, stretch)
}

proof fn Sorter.others_still_wait(
  self,
  entries: [u64],
  before: [u64],
  waiting: [Stretch],
  start: Int,
  end: Int,
) {
  require @are_waiting(before, waiting, start, end), @is_redrawn(entries, before, start, end)
  claim @are_waiting(entries, waiting, start, end)

  prove every k in 0..waiting.size { @is_still_stretch(entries, waiting[k]) }

  prove every j in 0..entries.size {
    every i in 0..j {
      if are_together(waiting, i, j) { j < start or end <= i }
    }
  }
}

proof fn Sorter.run_is_sorted(
  self,
  entries: [u64],
  before: [u64],
  waiting: [Stretch],
  whole: Stretch,
  run: Stretch,
  rest: Stretch,
) {
  require @is_stretch(before, whole),
    @is_first_run(before, whole, run.start, run.end),
    @are_waiting(before, waiting, whole.start, whole.end)
  require @is_redrawn(entries, before, run.start, run.end),
    @is_stretch(entries, run),
    rest == Stretch { ..whole, start: run.end, fetched: rest.fetched }
  claim @are_waiting(entries, waiting, whole.start, whole.end)
  claim @are_left(entries, whole, run, rest) and @are_left(entries, whole, rest, run)

  @others_still_wait(entries, before, waiting, whole.start, whole.end)
  prove before[rest.start..rest.end] == before[whole.start..whole.end][rest.start - whole.start..]
  @stretch_stays(entries, before, rest, run.start, run.end)
  prove every j in whole.start..whole.end {
    every i in whole.start..j {
      @is_in_order(before, i, j) or run.holds(i, j) or rest.holds(i, j)
    }
  } by {
    if i < run.start {
      @change_divides(before, whole, i + 1, i, j)
    } else if i < run.end <= j {
      @change_divides(before, whole, run.end, i, j)
    }
  }
}

proof fn Sorter.stretch_waits(
  self,
  entries: [u64],
  waiting: [Stretch],
  whole: Stretch,
  later: Stretch,
  next: Stretch,
) {
  require @are_waiting(entries, waiting, whole.start, whole.end),
    @are_left(entries, whole, later, next)
  claim @is_stretch(entries, next)
    and @are_waiting(entries, waiting + [later], next.start, next.end)
}

proof fn Sorter.last_is_next(self, entries: [u64], waiting: [Stretch], start: Int, end: Int) {
  require @are_waiting(entries, waiting, start, end), @is_ranked_within(entries, start, end)
  claim if waiting.last() is some(last) {
    @is_stretch(entries, last)
      and @are_waiting(entries, waiting[..waiting.size - 1], last.start, last.end)
  } else {
    is_ranked(@positions(entries), @table.ranks())
  }
}

// The count of entries has been halved once for each stretch that's waiting ahead of this one.
spec fn Stretch.fits_after(self, count: Int) -> Bool {
  0 <= count <= max_waiting and @end - @start <= (1 << 56) >> count
}

spec fn have_halved(waiting: [Stretch], next: Stretch) -> Bool {
  next.fits_after(waiting.size) and every k in 0..waiting.size { waiting[k].fits_after(k) }
}

proof fn there_is_room(waiting: [Stretch], next: Stretch) {
  require have_halved(waiting, next), next.start < next.end
  claim waiting.size < max_waiting
}

proof fn halves_again(waiting: [Stretch], whole: Stretch, larger: Stretch, smaller: Stretch) {
  require have_halved(waiting, whole), 0 <= smaller.size() <= larger.size()
  require 0 < smaller.size() + larger.size() <= whole.size()
  claim waiting.size < max_waiting and have_halved(waiting + [larger], smaller)
}

// A limit on how many more turns the stretch can take, along with those that come of it.
spec fn Stretch.work(self, keys: [Key]) -> Int {
  opaque

  claim result >= 1

  1 + max(@end - @start, 0) * max(rank_size(keys) - @reach(keys), 0)
}

spec fn work_in(waiting: [Stretch], keys: [Key]) -> Int {
  claim result >= 0

  waiting.sum(stretch => stretch.work(keys))
}

proof fn work_shrinks(whole: Stretch, run: Stretch, rest: Stretch, keys: [Key]) {
  require whole.start <= run.start,
    run.start + 1 < run.end <= whole.end,
    rest == Stretch { ..whole, start: run.end, fetched: rest.fetched }
  require whole.reach(keys) < min(run.reach(keys), rank_size(keys))
  claim run.work(keys) + rest.work(keys) < whole.work(keys)

  unfold run.work(keys)
  unfold rest.work(keys)
  unfold whole.work(keys)
}
