// Terms and lemmas for the proof that one split puts a group's records in order of part.

part of splitting

spec fn Plan.label_of(self, position: Int, ranks: [[u8]], place: Place, parts: Parts) -> Int {
  parts.part_for(@word_at_place(position, ranks, place))
}

spec fn Plan.labels_of(self, positions: [u64], ranks: [[u8]], place: Place, parts: Parts) -> [Int] {
  opaque

  claim result.size == positions.size and every at in 0..positions.size {
    result[at] == @label_of(positions[at], ranks, place, parts)
  }

  positions.map(position => @label_of(position, ranks, place, parts))
}

spec fn Plan.deal_of(
  self,
  records: [[u8]],
  positions: [u64],
  ranks: [[u8]],
  place: Place,
  parts: Parts,
) -> Deal {
  Deal {
    records,
    positions,
    labels: @labels_of(positions, ranks, place, parts),
    page_bits: @page_bits,
    part_count: parts.count,
  }
}

spec fn Plan.are_in_part(
  self,
  positions: [u64],
  ranks: [[u8]],
  place: Place,
  parts: Parts,
  part: Int,
) -> Bool {
  every position in positions { parts.has(part, @word_at_place(position, ranks, place)) }
}

// A part is sorted if it's within the capacity, and otherwise it's a group.
spec fn Plan.is_part(
  self,
  positions: [u64],
  ranks: [[u8]],
  place: Place,
  parts: Parts,
  part: Int,
) -> Bool {
  @are_in_part(positions, ranks, place, parts, part)
    and if positions.size <= @capacity {
      is_ranked(positions, ranks)
    } else {
      place.has_group(positions, ranks, @keys)
    }
}

spec fn Plan.is_part_of(
  self,
  deal: Deal,
  order: [u64],
  ranks: [[u8]],
  place: Place,
  parts: Parts,
  part: Int,
) -> Bool {
  opaque

  (start, end) = (start_of(deal.labels, part), start_of(deal.labels, part + 1))
  start <= end <= order.size
    and @is_part(order[start..end], ranks, place, parts, part)
    and every position in order[start..end] { deal.positions.has(position) }
}

spec fn part_start(group: Group, counts: Counts, part: Int) -> Int {
  decreases part
  claim result >= group.start

  if part <= 0 or part > max_parts {
    group.start
  } else {
    part_start(group, counts, part - 1) + counts[part - 1]
  }
}

spec fn Plan.has_part(
  self,
  order: [u64],
  ranks: [[u8]],
  group: Group,
  parts: Parts,
  start: Int,
  end: Int,
  part: Int,
) -> Bool {
  opaque

  group.start <= start <= end <= group.end <= order.size
    and @is_part(order[start..end], ranks, group.place, parts, part)
    and every at in end..group.end { @label_of(order[at], ranks, group.place, parts) > part }
}

// The group has been put in order of part.
spec fn Plan.is_split(
  self,
  order: [u64],
  ranks: [[u8]],
  group: Group,
  parts: Parts,
  counts: Counts,
) -> Bool {
  parts.are_valid()
    and group.start < group.end <= order.size
    and group.place.key < @keys.size
    and part_start(group, counts, parts.count) == group.end
    and @are_in_range(order[group.start..group.end], ranks, group.place, group.range)
    and (every j in group.start..group.end {
      order[j] < ranks.size and every i in group.start..j {
        agree(ranks[Int(order[i])], ranks[Int(order[j])], 0, group.place.offset(@keys))
      }
    })
    and every part in 0..parts.count {
      @has_part(
        order,
        ranks,
        group,
        parts,
        part_start(group, counts, part),
        part_start(group, counts, part + 1),
        part,
      )
    }
}

spec fn follows_from(items: [[u8]], originals: [[u8]], order: [u64], start: Int) -> Bool {
  0 <= start and items.size == order.size and every at in start..order.size {
    order[at] < originals.size and items[at] == originals[Int(order[at])]
  }
}

proof fn Plan.deal_is_valid(self, deal: Deal, originals: [[u8]], place: Place, parts: Parts) {
  spec ranks = ranks_of(originals, @keys)

  require parts.are_valid(),
    deal == @deal_of(deal.records, deal.positions, ranks, place, parts),
    follows_order(deal.records, originals, deal.positions),
    deal.positions.size <= 1 << 56

  claim deal.is_valid()
    and start_of(deal.labels, 0) == 0
    and start_of(deal.labels, parts.count) == deal.labels.size
  claim every at in 0..deal.labels.size {
    ranks_of(deal.records, @keys)[at] == ranks[Int(deal.positions[at])]
  }
}

// A part's records are still in order of position, since a split is stable.
proof fn Plan.part_is_collected(
  self,
  deal: Deal,
  items: [[u8]],
  order: [u64],
  originals: [[u8]],
  place: Place,
  parts: Parts,
  part: Int,
) {
  spec ranks = ranks_of(originals, @keys)
  spec (start, end) = (start_of(deal.labels, part), start_of(deal.labels, part + 1))

  require parts.are_valid(),
    deal == @deal_of(deal.records, deal.positions, ranks, place, parts),
    follows_order(deal.records, originals, deal.positions)
  require place.has_group(deal.positions, ranks, @keys),
    start <= end <= order.size,
    deal.is_collected(items, order, start, end),
    follows_from(items, originals, order, end)

  claim follows_from(items, originals, order, start)
    and place.has_group(order[start..end], ranks, @keys)
  claim @are_in_part(order[start..end], ranks, place, parts, part)
    and every position in order[start..end] { deal.positions.has(position) }

  prove every at in start..end { parts.has(part, @word_at_place(order[at], ranks, place)) } by {
    origin_has_label(deal.labels, part, at)
  }

  prove every j in start..end {
    every i in start..j { origin(deal.labels, i) < origin(deal.labels, j) }
  } by {
    origin_has_label(deal.labels, part, i)
    origin_has_label(deal.labels, part, j)
  }
}

proof fn Plan.later_parts_stay(
  self,
  deal: Deal,
  order: [u64],
  before: [u64],
  ranks: [[u8]],
  place: Place,
  parts: Parts,
  part: Int,
) {
  require is_same_from(order, before, start_of(deal.labels, part + 1))
  require every later in part + 1..parts.count {
    @is_part_of(deal, before, ranks, place, parts, later)
  }

  claim every later in part + 1..parts.count {
    @is_part_of(deal, order, ranks, place, parts, later)
  }
}

proof fn starts_add_up(group: Group, counts: Counts, labels: [Int], part: Int) {
  require 0 <= part <= max_parts,
    start_of(labels, 0) == 0,
    every earlier in 0..part { counts[earlier] == tally(labels, earlier, labels.size) }
  decreases part
  claim part_start(group, counts, part) == group.start + start_of(labels, part)

  if part > 0 {
    starts_add_up(group, counts, labels, part - 1)
    labels_follow(labels, part - 1, part, labels.size)
  }
}

proof fn Plan.place_has_label(
  self,
  own: [u64],
  ranks: [[u8]],
  place: Place,
  parts: Parts,
  deal: Deal,
  at: Int,
) {
  require parts.are_valid(),
    deal.is_valid(),
    deal.part_count == parts.count,
    own.size == deal.labels.size,
    0 <= at < own.size
  require every part in 0..parts.count { @is_part_of(deal, own, ranks, place, parts, part) }

  spec part = @label_of(own[at], ranks, place, parts)
  claim deal.positions.has(own[at])
    and start_of(deal.labels, part) <= at < start_of(deal.labels, part + 1)

  origin_is(deal.labels, at)
  destination_is(deal.labels, origin(deal.labels, at))
  spec label = deal.labels[origin(deal.labels, at)]
  unfold @is_part_of(deal, own, ranks, place, parts, label)
}

proof fn Plan.parts_are_split(
  self,
  order: [u64],
  given: [u64],
  ranks: [[u8]],
  group: Group,
  parts: Parts,
  counts: Counts,
  deal: Deal,
) {
  require parts.are_valid(),
    @is_group(group, given, ranks),
    group.place.key < @keys.size,
    order.size == given.size

  spec own = order[group.start..group.end]

  require deal == @deal_of(deal.records, given[group.start..group.end], ranks, group.place, parts),
    deal.records.size == own.size
  require order[..group.start] == given[..group.start], order[group.end..] == given[group.end..]
  require every part in 0..parts.count {
    counts[part] == tally(deal.labels, part, own.size)
      and @is_part_of(deal, own, ranks, group.place, parts, part)
  }

  claim is_redrawn(order, given, group.start, group.end)
    and @is_split(order, ranks, group, parts, counts)

  prove every at in 0..own.size { 0 <= deal.labels[at] < parts.count }

  prove every at in 0..own.size { deal.positions.has(own[at]) } by {
    @place_has_label(own, ranks, group.place, parts, deal, at)
  }

  range_is_redrawn(order, given, group.start, group.end)
  prove every part in 0..parts.count {
    @has_part(
      order,
      ranks,
      group,
      parts,
      part_start(group, counts, part),
      part_start(group, counts, part + 1),
      part,
    )
  } by {
    starts_add_up(group, counts, deal.labels, part)
    starts_add_up(group, counts, deal.labels, part + 1)
    @part_is_placed(
      order,
      ranks,
      group,
      parts,
      deal,
      part,
      part_start(group, counts, part),
      part_start(group, counts, part + 1),
    )
  }
}

proof fn Plan.part_is_placed(
  self,
  order: [u64],
  ranks: [[u8]],
  group: Group,
  parts: Parts,
  deal: Deal,
  part: Int,
  start: Int,
  end: Int,
) {
  require group.start <= group.end <= order.size

  spec own = order[group.start..group.end]

  require parts.are_valid(),
    deal.is_valid(),
    deal.part_count == parts.count,
    own.size == deal.labels.size,
    0 <= part < parts.count
  require every other in 0..parts.count { @is_part_of(deal, own, ranks, group.place, parts, other) }
  require start == group.start + start_of(deal.labels, part),
    end == group.start + start_of(deal.labels, part + 1)

  claim @has_part(order, ranks, group, parts, start, end, part)

  prove every at in end..group.end { @label_of(order[at], ranks, group.place, parts) > part } by {
    @place_has_label(own, ranks, group.place, parts, deal, at - group.start)
  }
}

proof fn Plan.part_is_apart(
  self,
  order: [u64],
  originals: [[u8]],
  group: Group,
  parts: Parts,
  counts: Counts,
  part: Int,
) {
  spec ranks = ranks_of(originals, @keys)
  spec (start, end) = (part_start(group, counts, part), part_start(group, counts, part + 1))

  require @is_split(order, ranks, group, parts, counts), 0 <= part < parts.count

  claim is_apart(order, ranks, start, end, group.end)
    and @is_part(order[start..end], ranks, group.place, parts, part)
  claim @are_in_range(order[start..end], ranks, group.place, group.range)

  spec offset = group.place.offset(@keys)
  unfold @has_part(order, ranks, group, parts, start, end, part)

  prove every j in end..group.end {
    every i in start..end { precedes(ranks, order[i], order[j]) }
  } by {
    spec (x, y) = (ranks[Int(order[i])], ranks[Int(order[j])])
    pieces_decide(word_of(x, offset), word_of(y, offset), x, y, offset, 8)
  }
}
