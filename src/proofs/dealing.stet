// Terms and lemmas for the proof that each record is dealt to a slot of its own.

part of pages

spec fn Deal.page_size(self) -> Int { 1 << @page_bits }

// The part of each page in the array, once `end` records have been dealt.
spec fn Deal.opened(self, end: Int) -> [Int] {
  decreases end

  if end <= 0 or end > @labels.size { return [] }
  part = @labels[end - 1]
  @opened(end - 1) + if tally(@labels, part, end) % @page_size() == 0 { [part] } else { [] }
}

pub spec fn Deal.owners(self) -> [Int] { @opened(@labels.size) }

// The slot for a part's next record, when it has `count` of them.
spec fn Deal.slot_for(self, part: Int, count: Int) -> Int {
  opaque

  size = @page_size()
  if count < size {
    (part - @part_count) * size + count
  } else {
    @home_for(part, count / size) * size + count % size
  }
}

// Where a part's page is at first. Its page 0 is in the scratch memory.
spec fn Deal.home_for(self, part: Int, page: Int) -> Int {
  origin(@owners(), start_of(@owners(), part) + page - 1)
}

spec fn Deal.slot_of(self, at: Int) -> Int {
  opaque

  part = @labels.get(at) else 0
  @slot_for(part, tally(@labels, part, at))
}

spec fn Dealer.has_dealt(self, deal: Deal, tenants: [u64], done: Int) -> Bool {
  @page_bits == deal.page_bits
    and deal.part_count <= max_parts
    and @used_count == deal.opened(done).size
    and are_owners(tenants, deal.opened(done), 0)
    and every part in 0..deal.part_count {
      @next_slots[part] == deal.slot_for(part, tally(deal.labels, part, done))
    }
}

spec fn are_owners(tenants: [u64], owners: [Int], start: Int) -> Bool {
  0 <= start
    and owners.size <= tenants.size
    and every home in start..owners.size { tenants[home] == owners[home] }
}

// The first `done` records are in their slots.
spec fn Deal.are_in_slots(
  self,
  records: [[u8]],
  order: [u64],
  first_records: [[u8]],
  first_positions: [u64],
  done: Int,
) -> Bool {
  every at in 0..done {
    slot = @slot_of(at)
    if slot >= 0 {
      @is_at(records, order, slot, at)
    } else {
      @is_at(first_records, first_positions, @part_count * @page_size() + slot, at)
    }
  }
}

// The same, and the rest haven't been written over.
spec fn Pages.has_copied(
  self,
  deal: Deal,
  records: [u8],
  order: [u64],
  is_fresh: Bool,
  first_records: [u8],
  first_positions: [u8],
  done: Int,
) -> Bool {
  items = items_of(records, @record_size)
  0 <= done
    and order.size == deal.positions.size
    and is_same_from(items, deal.records, done)
    and (every at in done..order.size {
      deal.positions[at] == if is_fresh { at } else { Int(order[at]) }
    })
    and deal.are_in_slots(
      items,
      order,
      items_of(first_records, @record_size),
      words_of(first_positions),
      done,
    )
}

proof fn Deal.pages_are_added(self, from: Int, to: Int) {
  require 0 <= from <= to <= @labels.size
  decreases to - from
  claim @opened(from).is_prefix_of(@opened(to))

  if from < to { @pages_are_added(from, to - 1) }
}

proof fn count_goes_on(count: Int, size: Int) {
  require count >= 0, size >= 1
  claim if (count + 1) % size == 0 {
    (count + 1) / size == count / size + 1 and count % size == size - 1
  } else {
    (count + 1) / size == count / size and (count + 1) % size == count % size + 1
  }
}

// A part gets a page each time that it fills one.
proof fn Deal.pages_of_part(self, part: Int, end: Int) {
  require 0 <= end <= @labels.size
  decreases end
  claim tally(@owners(), part, @opened(end).size) == tally(@labels, part, end) / @page_size()

  if end > 0 {
    @pages_of_part(part, end - 1)
    @pages_are_added(end, @labels.size)
  }
}

proof fn Deal.pages_below(self, part: Int, end: Int) {
  require @is_valid(), 0 <= part, 0 <= end <= @labels.size
  decreases part
  claim tally_below(@owners(), part, @opened(end).size) * @page_size()
    <= tally_below(@labels, part, end)

  @pages_are_added(end, @labels.size)
  if part == 0 {
    @opened_are_parts(@labels.size)
    labels_between(@owners(), 0, @part_count, @opened(end).size)
  } else {
    @pages_below(part - 1, end)
    @pages_of_part(part - 1, end)
    labels_follow(@owners(), part - 1, part, @opened(end).size)
  }
}

proof fn Deal.opened_are_parts(self, end: Int) {
  require @is_valid()
  decreases end
  claim every part in @opened(end) { 0 <= part < @part_count }

  if end > 0 { @opened_are_parts(end - 1) }
}

// No more pages have been filled than read.
proof fn Deal.pages_are_read(self, end: Int) {
  require @is_valid(), 0 <= end <= @labels.size
  claim @opened(end).size * @page_size() <= end and @opened(end).size <= @labels.size >> @page_bits

  @pages_below(@part_count, end)
  @pages_are_added(end, @labels.size)
  @opened_are_parts(@labels.size)
  labels_between(@owners(), 0, @part_count, @opened(end).size)
}

proof fn Deal.owners_are_parts(self) {
  require @is_valid()
  claim (every part in @owners() { 0 <= part < @part_count })
    and @owners().size <= @labels.size >> @page_bits
  claim start_of(@owners(), 0) == 0 and start_of(@owners(), @part_count) == @owners().size

  @opened_are_parts(@labels.size)
  @pages_are_read(@labels.size)
}

// A part's page, if it had that by the time that `end` records were dealt.
proof fn Deal.home_is_opened(self, part: Int, page: Int, end: Int) {
  require 0 <= end <= @labels.size, 1 <= page <= tally(@labels, part, end) / @page_size()

  spec home = @home_for(part, page)
  claim 0 <= home < @opened(end).size <= @owners().size
    and @owners()[home] == part
    and tally(@owners(), part, home) == page - 1

  @pages_are_added(end, @labels.size)
  @pages_of_part(part, end)
  origin_has_label(@owners(), part, start_of(@owners(), part) + page - 1)
}

// The page that a slot is in, which is below zero for a first page.
spec fn Deal.page_for(self, part: Int, count: Int) -> Int {
  if count < @page_size() { part - @part_count } else { @home_for(part, count / @page_size()) }
}

proof fn Deal.slot_in_page(self, part: Int, count: Int) {
  require count >= 0
  claim @slot_for(part, count) == @page_for(part, count) * @page_size() + count % @page_size()
  claim @slot_for(part, count) & (@page_size() - 1) == count % @page_size()

  offset_is_masked(@page_for(part, count), count % @page_size(), @page_bits)
}

proof fn offset_is_masked(page: Int, offset: Int, bits: Int) {
  require 0 <= bits <= 16, 0 <= offset < 1 << bits
  claim (page * (1 << bits) + offset) & ((1 << bits) - 1) == offset
}

proof fn Deal.slot_is_next(self, at: Int) {
  require @is_valid(), 0 <= at < @labels.size

  spec part = @labels[at]
  spec count = tally(@labels, part, at)
  spec (slot, next) = (@slot_of(at), @slot_for(part, count + 1))
  claim slot == @slot_for(part, count)
  claim if (slot + 1) & (@page_size() - 1) == 0 {
    next == @opened(at).size * @page_size()
      and @opened(at + 1) == @opened(at) + [part]
      and @opened(at).size < @labels.size >> @page_bits
  } else {
    next == slot + 1 and @opened(at + 1) == @opened(at)
  }

  @slot_in_page(part, count)
  @slot_in_page(part, count + 1)
  count_goes_on(count, @page_size())
  @pages_are_read(at + 1)
  if (count + 1) % @page_size() == 0 {
    offset_is_masked(@page_for(part, count) + 1, 0, @page_bits)
    @pages_are_added(at + 1, @labels.size)
    @pages_of_part(part, at)
    origin_of_destination(@owners(), @opened(at).size)
  }
}

proof fn Deal.last_page_is_partial(self, part: Int) {
  spec count = tally(@labels, part, @labels.size)
  claim tally(@owners(), part, @owners().size) == count >> @page_bits
  claim tally(@owners(), part, @owners().size) * @page_size()
      + (@slot_for(part, count) & (@page_size() - 1))
    == count

  @pages_of_part(part, @labels.size)
  @slot_in_page(part, count)
}

proof fn Deal.slot_is_read(self, at: Int) {
  require @is_valid(), 0 <= at < @labels.size

  spec part = @labels[at]
  spec count = tally(@labels, part, at)
  spec page = @page_for(part, count)
  claim @slot_of(at) == page * @page_size() + count % @page_size()
    and -@part_count * @page_size() <= @slot_of(at) < at
  claim (page < 0) == (count < @page_size()) and (@slot_of(at) < 0) == (page < 0)
  claim page < 0
    or (page < @owners().size
      and @owners()[page] == part
      and tally(@owners(), part, page) == count / @page_size() - 1)

  unfold @slot_of(at)
  @pages_are_read(at)
  if count >= @page_size() { @home_is_opened(part, count / @page_size(), at) }
}

proof fn pages_differ(a: Int, x: Int, b: Int, y: Int, size: Int) {
  require 0 <= x < size, 0 <= y < size
  claim (a * size + x == b * size + y) == (a == b and x == y)
}

// A record's slot has been read, and no earlier record has it.
proof fn Deal.slot_is_free(self, at: Int) {
  require @is_valid(), 0 <= at < @labels.size
  claim -@part_count * @page_size() <= @slot_of(at) < at
  claim every earlier in 0..at { @slot_of(earlier) != @slot_of(at) }

  @slot_is_read(at)
  prove every earlier in 0..at { @slot_of(earlier) != @slot_of(at) } by {
    spec (own, other) = (tally(@labels, @labels[at], at), tally(@labels, @labels[earlier], earlier))
    @slot_is_read(earlier)
    pages_differ(
      @page_for(@labels[at], own),
      own % @page_size(),
      @page_for(@labels[earlier], other),
      other % @page_size(),
      @page_size(),
    )
  }
}
