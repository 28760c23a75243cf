// Terms and lemmas for the proof that one split puts a group's records in order of part.

part of splitting

spec fn Plan.label_of(self, position: Int, ranks: [[u8]], place: Place, parts: Parts) -> Int {
  parts.part_for(@word_at_place(position, ranks, place))
}

spec fn Plan.labels_of(self, positions: [u64], ranks: [[u8]], place: Place, parts: Parts) -> [Int] {
  opaque

  claim result.size == positions.size and every at in 0..positions.size {
    result[at] == @label_of(positions[at], ranks, place, parts)
  }

  positions.map(position => @label_of(position, ranks, place, parts))
}

spec fn Plan.deal_of(
  self,
  records: [[u8]],
  positions: [u64],
  ranks: [[u8]],
  place: Place,
  parts: Parts,
) -> Deal {
  Deal {
    records,
    positions,
    labels: @labels_of(positions, ranks, place, parts),
    page_bits: @page_bits,
    part_count: parts.count,
  }
}

spec fn Plan.are_in_part(
  self,
  positions: [u64],
  ranks: [[u8]],
  place: Place,
  parts: Parts,
  part: Int,
) -> Bool {
  every position in positions { parts.has(part, @word_at_place(position, ranks, place)) }
}

// A part is sorted if it's within the capacity, and otherwise it's a group.
spec fn Plan.is_part(
  self,
  positions: [u64],
  ranks: [[u8]],
  place: Place,
  parts: Parts,
  part: Int,
) -> Bool {
  @are_in_part(positions, ranks, place, parts, part)
    and if positions.size <= @capacity {
      is_ranked(positions, ranks)
    } else {
      place.has_group(positions, ranks, @keys)
    }
}

spec fn Plan.is_part_of(
  self,
  deal: Deal,
  order: [u64],
  ranks: [[u8]],
  place: Place,
  parts: Parts,
  part: Int,
) -> Bool {
  opaque

  (start, end) = (start_of(deal.labels, part), start_of(deal.labels, part + 1))
  start <= end <= order.size
    and @is_part(order[start..end], ranks, place, parts, part)
    and every position in order[start..end] { deal.positions.has(position) }
}

spec fn part_start(group: Group, counts: Counts, part: Int) -> Int {
  decreases part
  claim result >= group.start

  if part <= 0 or part > max_parts {
    group.start
  } else {
    part_start(group, counts, part - 1) + counts[part - 1]
  }
}

spec fn Plan.has_part(
  self,
  order: [u64],
  ranks: [[u8]],
  group: Group,
  parts: Parts,
  start: Int,
  end: Int,
  part: Int,
) -> Bool {
  opaque

  group.start <= start <= end <= group.end <= order.size
    and @is_part(order[start..end], ranks, group.place, parts, part)
    and every at in end..group.end { @label_of(order[at], ranks, group.place, parts) > part }
}

// The group has been put in order of part.
spec fn Plan.is_split(
  self,
  order: [u64],
  ranks: [[u8]],
  group: Group,
  parts: Parts,
  counts: Counts,
) -> Bool {
  parts.are_valid()
    and group.start < group.end <= order.size
    and group.place.key < @keys.size
    and part_start(group, counts, parts.count) == group.end
    and @are_in_range(order[group.start..group.end], ranks, group.place, group.range)
    and (every j in group.start..group.end {
      order[j] < ranks.size and every i in group.start..j {
        agree(ranks[Int(order[i])], ranks[Int(order[j])], 0, group.place.offset(@keys))
      }
    })
    and every part in 0..parts.count {
      @has_part(
        order,
        ranks,
        group,
        parts,
        part_start(group, counts, part),
        part_start(group, counts, part + 1),
        part,
      )
    }
}

spec fn follows_from(items: [[u8]], originals: [[u8]], order: [u64], start: Int) -> Bool {
  0 <= start and items.size == order.size and every at in start..order.size {
    order[at] < originals.size and items[at] == originals[Int(order[at])]
  }
}

proof fn part_is_label(parts: Parts, part: Int, word: u64) {
  require parts.are_valid()
  claim parts.has(part, word) == (part == parts.part_for(word))
    and 0 <= parts.part_for(word) < parts.count

  parts.part_has(word)
}

proof fn Plan.deal_is_valid(self, deal: Deal, originals: [[u8]], place: Place, parts: Parts) {
  spec ranks = ranks_of(originals, @keys)

  require parts.are_valid(),
    deal == @deal_of(deal.records, deal.positions, ranks, place, parts),
    follows_order(deal.records, originals, deal.positions),
    deal.positions.size <= 1 << 56

  claim deal.is_valid()
    and start_of(deal.labels, 0) == 0
    and start_of(deal.labels, parts.count) == deal.labels.size
  claim every at in 0..deal.labels.size {
    ranks_of(deal.records, @keys)[at] == ranks[Int(deal.positions[at])]
  }

  prove every at in 0..deal.labels.size { 0 <= deal.labels[at] < parts.count } by {
    part_is_label(parts, 0, @word_at_place(deal.positions[at], ranks, place))
  }

  labels_between(deal.labels, 0, parts.count, deal.labels.size)
}

// A part's records are still in order of position, since a split is stable.
proof fn Plan.part_is_collected(
  self,
  deal: Deal,
  items: [[u8]],
  order: [u64],
  originals: [[u8]],
  place: Place,
  parts: Parts,
  part: Int,
) {
  spec ranks = ranks_of(originals, @keys)
  spec (start, end) = (start_of(deal.labels, part), start_of(deal.labels, part + 1))

  require parts.are_valid(),
    deal == @deal_of(deal.records, deal.positions, ranks, place, parts),
    follows_order(deal.records, originals, deal.positions)
  require place.has_group(deal.positions, ranks, @keys),
    start <= end <= order.size,
    deal.is_collected(items, order, start, end),
    follows_from(items, originals, order, end)

  claim follows_from(items, originals, order, start)
    and place.has_group(order[start..end], ranks, @keys)
  claim @are_in_part(order[start..end], ranks, place, parts, part)
    and every position in order[start..end] { deal.positions.has(position) }

  prove every at in start..end { parts.has(part, @word_at_place(order[at], ranks, place)) } by {
    origin_has_label(deal.labels, part, at)
    part_is_label(parts, part, @word_at_place(order[at], ranks, place))
  }

  prove every j in start..end {
    every i in start..j { origin(deal.labels, i) < origin(deal.labels, j) }
  } by {
    origin_has_label(deal.labels, part, i)
    origin_has_label(deal.labels, part, j)
    destinations_differ(deal.labels, origin(deal.labels, i), origin(deal.labels, j))
  }
}

proof fn Plan.later_parts_stay(
  self,
  deal: Deal,
  order: [u64],
  before: [u64],
  ranks: [[u8]],
  place: Place,
  parts: Parts,
  part: Int,
) {
  require is_same_from(order, before, start_of(deal.labels, part + 1))
  require every later in part + 1..parts.count {
    @is_part_of(deal, before, ranks, place, parts, later)
  }

  claim every later in part + 1..parts.count {
    @is_part_of(deal, order, ranks, place, parts, later)
  }

  prove every later in part + 1..parts.count {
    @is_part_of(deal, order, ranks, place, parts, later)
  } by {
    spec (start, end) = (start_of(deal.labels, later), start_of(deal.labels, later + 1))
    labels_follow(deal.labels, part, later, deal.labels.size)
    unfold @is_part_of(deal, before, ranks, place, parts, later)
    prove order[start..end] == before[start..end]
    unfold @is_part_of(deal, order, ranks, place, parts, later)
  }
}

proof fn range_follows(
  items: [[u8]],
  order: [u64],
  last_items: [[u8]],
  last_order: [u64],
  own: [[u8]],
  originals: [[u8]],
  start: Int,
  end: Int,
) {
  require follows_order(last_items, originals, last_order),
    is_written(items, last_items, start, own),
    order.size == last_order.size,
    0 <= start <= end <= order.size
  require order[..start] == last_order[..start],
    order[end..] == last_order[end..],
    follows_order(own, originals, order[start..end])
  claim follows_order(items, originals, order)

  prove every at in start..end {
    order[at] < originals.size and items[at] == originals[Int(order[at])]
  } by {
    prove own[at - start] == originals[Int(order[start..end][at - start])]
  }
}

proof fn starts_add_up(group: Group, counts: Counts, labels: [Int], part: Int) {
  require 0 <= part <= max_parts,
    start_of(labels, 0) == 0,
    every earlier in 0..part { counts[earlier] == tally(labels, earlier, labels.size) }
  decreases part
  claim part_start(group, counts, part) == group.start + start_of(labels, part)

  if part > 0 {
    starts_add_up(group, counts, labels, part - 1)
    labels_follow(labels, part - 1, part, labels.size)
  }
}

proof fn Plan.place_has_label(
  self,
  own: [u64],
  ranks: [[u8]],
  place: Place,
  parts: Parts,
  deal: Deal,
  at: Int,
) {
  require parts.are_valid(),
    deal.is_valid(),
    deal.part_count == parts.count,
    own.size == deal.labels.size,
    0 <= at < own.size
  require every part in 0..parts.count { @is_part_of(deal, own, ranks, place, parts, part) }

  spec part = @label_of(own[at], ranks, place, parts)
  claim deal.positions.has(own[at])
    and start_of(deal.labels, part) <= at < start_of(deal.labels, part + 1)

  origin_is(deal.labels, at)
  destination_is(deal.labels, origin(deal.labels, at))
  spec label = deal.labels[origin(deal.labels, at)]
  spec (start, end) = (start_of(deal.labels, label), start_of(deal.labels, label + 1))
  unfold @is_part_of(deal, own, ranks, place, parts, label)
  prove own[start..end][at - start] == own[at]
  part_is_label(parts, label, @word_at_place(own[at], ranks, place))
}

proof fn Plan.parts_are_split(
  self,
  order: [u64],
  given: [u64],
  ranks: [[u8]],
  group: Group,
  parts: Parts,
  counts: Counts,
  deal: Deal,
) {
  require parts.are_valid(),
    @is_group(group, given, ranks),
    group.place.key < @keys.size,
    order.size == given.size

  spec own = order[group.start..group.end]

  require deal == @deal_of(deal.records, given[group.start..group.end], ranks, group.place, parts),
    deal.records.size == own.size
  require order[..group.start] == given[..group.start], order[group.end..] == given[group.end..]
  require every part in 0..parts.count {
    counts[part] == tally(deal.labels, part, own.size)
      and @is_part_of(deal, own, ranks, group.place, parts, part)
  }

  claim is_redrawn(order, given, group.start, group.end)
    and @is_split(order, ranks, group, parts, counts)

  prove every at in 0..own.size { 0 <= deal.labels[at] < parts.count } by {
    part_is_label(parts, 0, @word_at_place(deal.positions[at], ranks, group.place))
  }

  labels_between(deal.labels, 0, parts.count, own.size)
  prove every at in 0..own.size { deal.positions.has(own[at]) } by {
    @place_has_label(own, ranks, group.place, parts, deal, at)
  }

  range_is_redrawn(order, given, group.start, group.end)
  starts_add_up(group, counts, deal.labels, parts.count)
  prove every part in 0..parts.count {
    @has_part(
      order,
      ranks,
      group,
      parts,
      part_start(group, counts, part),
      part_start(group, counts, part + 1),
      part,
    )
  } by {
    starts_add_up(group, counts, deal.labels, part)
    starts_add_up(group, counts, deal.labels, part + 1)
    @part_is_placed(
      order,
      ranks,
      group,
      parts,
      deal,
      part,
      part_start(group, counts, part),
      part_start(group, counts, part + 1),
    )
  }

  prove every j in group.start..group.end {
    every i in group.start..j {
      agree(ranks[Int(order[i])], ranks[Int(order[j])], 0, group.place.offset(@keys))
    }
  } by {
    prove deal.positions.has(own[i - group.start]) and deal.positions.has(own[j - group.start])
  }
}

proof fn Plan.part_is_placed(
  self,
  order: [u64],
  ranks: [[u8]],
  group: Group,
  parts: Parts,
  deal: Deal,
  part: Int,
  start: Int,
  end: Int,
) {
  require group.start <= group.end <= order.size

  spec own = order[group.start..group.end]

  require parts.are_valid(),
    deal.is_valid(),
    deal.part_count == parts.count,
    own.size == deal.labels.size,
    0 <= part < parts.count
  require every other in 0..parts.count { @is_part_of(deal, own, ranks, group.place, parts, other) }
  require start == group.start + start_of(deal.labels, part),
    end == group.start + start_of(deal.labels, part + 1)

  claim @has_part(order, ranks, group, parts, start, end, part)

  unfold @is_part_of(deal, own, ranks, group.place, parts, part)
  prove order[start..end] == own[start_of(deal.labels, part)..start_of(deal.labels, part + 1)]
  prove every at in end..group.end { @label_of(order[at], ranks, group.place, parts) > part } by {
    @place_has_label(own, ranks, group.place, parts, deal, at - group.start)
    spec label = @label_of(order[at], ranks, group.place, parts)
    if label <= part { labels_follow(deal.labels, label, part + 1, own.size) }
  }

  unfold @has_part(order, ranks, group, parts, start, end, part)
}

proof fn Plan.part_is_apart(
  self,
  order: [u64],
  originals: [[u8]],
  group: Group,
  parts: Parts,
  counts: Counts,
  part: Int,
) {
  spec ranks = ranks_of(originals, @keys)
  spec (start, end) = (part_start(group, counts, part), part_start(group, counts, part + 1))

  require @is_split(order, ranks, group, parts, counts), 0 <= part < parts.count

  claim is_apart(order, ranks, start, end, group.end)
    and @is_part(order[start..end], ranks, group.place, parts, part)
  claim @are_in_range(order[start..end], ranks, group.place, group.range)

  spec offset = group.place.offset(@keys)
  unfold @has_part(order, ranks, group, parts, start, end, part)
  prove every at in start..end {
    order[start..end][at - start] == order[group.start..group.end][at - group.start]
  }

  prove every j in end..group.end {
    every i in start..end { precedes(ranks, order[i], order[j]) }
  } by {
    spec (x, y) = (ranks[Int(order[i])], ranks[Int(order[j])])
    prove parts.has(part, @word_at_place(order[start..end][i - start], ranks, group.place))
    part_is_label(parts, part, word_of(x, offset))
    parts.parts_rise(word_of(x, offset), word_of(y, offset))
    pieces_decide(word_of(x, offset), word_of(y, offset), x, y, offset, 8)
  }
}

// Records that were in order of position have been sorted by their places among themselves.
proof fn orders_combine(
  order: [u64],
  positions: [u64],
  found: [u64],
  items: [[u8]],
  originals: [[u8]],
  keys: [Key],
) {
  require follows_order(items, originals, positions),
    is_rising(positions),
    is_ranked(found, ranks_of(items, keys)),
    found.size == positions.size,
    order.size == found.size
  require every at in 0..order.size { order[at] == positions[Int(found[at])] }
  claim is_ranked(order, ranks_of(originals, keys)) and is_drawn_from(order, positions)

  prove every at in 0..positions.size {
    ranks_of(items, keys)[at] == ranks_of(originals, keys)[Int(positions[at])]
  }
}
