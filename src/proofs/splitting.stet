// Terms and lemmas for the proof that one split puts a pile's records in order of part.

part of splitting

spec fn Plan.label_of(self, position: Int, ranks: [[u8]], place: Place, parts: Parts) -> Int {
  parts.part_for(@word_at_place(position, ranks, place))
}

spec fn Plan.labels_of(self, positions: [u64], ranks: [[u8]], place: Place, parts: Parts) -> [Int] {
  opaque

  claim result.size == positions.size and every at in 0..positions.size {
    result[at] == @label_of(positions[at], ranks, place, parts)
  }

  positions.map(position => @label_of(position, ranks, place, parts))
}

spec fn Plan.deal_of(
  self,
  records: [[u8]],
  positions: [u64],
  ranks: [[u8]],
  place: Place,
  parts: Parts,
) -> Deal {
  Deal {
    records,
    positions,
    labels: @labels_of(positions, ranks, place, parts),
    page_bits: @page_bits,
    part_count: parts.count,
  }
}

spec fn Plan.are_in_part(
  self,
  positions: [u64],
  ranks: [[u8]],
  place: Place,
  parts: Parts,
  part: Int,
) -> Bool {
  every position in positions { parts.has(part, @word_at_place(position, ranks, place)) }
}

// A part is sorted if it's within the capacity, and otherwise it's a pile.
spec fn Plan.is_part(
  self,
  positions: [u64],
  ranks: [[u8]],
  place: Place,
  parts: Parts,
  part: Int,
) -> Bool {
  @are_in_part(positions, ranks, place, parts, part)
    and if positions.size <= @capacity {
      is_ranked(positions, ranks)
    } else {
      place.has_group(positions, ranks, @keys)
    }
}

spec fn Plan.is_part_of(
  self,
  deal: Deal,
  order: [u64],
  ranks: [[u8]],
  place: Place,
  parts: Parts,
  part: Int,
) -> Bool {
  opaque

  (start, end) = (start_of(deal.labels, part), start_of(deal.labels, part + 1))
  start <= end <= order.size
    and @is_part(order[start..end], ranks, place, parts, part)
    and every position in order[start..end] { deal.positions.has(position) }
}

spec fn part_start(pile: Pile, counts: Counts, part: Int) -> Int {
  decreases part
  claim result >= pile.start

  if part <= 0 or part > max_parts {
    pile.start
  } else {
    part_start(pile, counts, part - 1) + counts[part - 1]
  }
}

spec fn Plan.has_part(
  self,
  order: [u64],
  ranks: [[u8]],
  pile: Pile,
  parts: Parts,
  start: Int,
  end: Int,
  part: Int,
) -> Bool {
  opaque

  pile.start <= start <= end <= pile.end <= order.size
    and @is_part(order[start..end], ranks, pile.place, parts, part)
    and every at in end..pile.end { @label_of(order[at], ranks, pile.place, parts) > part }
}

// The pile has been put in order of part.
spec fn Plan.is_split(
  self,
  order: [u64],
  ranks: [[u8]],
  pile: Pile,
  parts: Parts,
  counts: Counts,
) -> Bool {
  parts.are_valid()
    and pile.start < pile.end <= order.size
    and pile.place.key < @keys.size
    and part_start(pile, counts, parts.count) == pile.end
    and @are_in_range(order[pile.start..pile.end], ranks, pile.place, pile.range)
    and (every j in pile.start..pile.end {
      order[j] < ranks.size and every i in pile.start..j {
        agree(ranks[Int(order[i])], ranks[Int(order[j])], 0, pile.place.offset(@keys))
      }
    })
    and every part in 0..parts.count {
      @has_part(
        order,
        ranks,
        pile,
        parts,
        part_start(pile, counts, part),
        part_start(pile, counts, part + 1),
        part,
      )
    }
}

spec fn follows_from(items: [[u8]], originals: [[u8]], order: [u64], start: Int) -> Bool {
  0 <= start and items.size == order.size and every at in start..order.size {
    order[at] < originals.size and items[at] == originals[Int(order[at])]
  }
}

proof fn Plan.deal_is_valid(self, deal: Deal, originals: [[u8]], place: Place, parts: Parts) {
  spec ranks = ranks_of(originals, @keys)

  require parts.are_valid(),
    deal == @deal_of(deal.records, deal.positions, ranks, place, parts),
    follows_order(deal.records, originals, deal.positions),
    deal.positions.size <= 1 << 56

  claim deal.is_valid()
    and start_of(deal.labels, 0) == 0
    and start_of(deal.labels, parts.count) == deal.labels.size
  claim every at in 0..deal.labels.size {
    ranks_of(deal.records, @keys)[at] == ranks[Int(deal.positions[at])]
  }
}

// A part's records are still in order of position, since a split is stable.
proof fn Plan.part_is_collected(
  self,
  deal: Deal,
  items: [[u8]],
  order: [u64],
  originals: [[u8]],
  place: Place,
  parts: Parts,
  part: Int,
) {
  spec ranks = ranks_of(originals, @keys)
  spec (start, end) = (start_of(deal.labels, part), start_of(deal.labels, part + 1))

  require parts.are_valid(),
    deal == @deal_of(deal.records, deal.positions, ranks, place, parts),
    follows_order(deal.records, originals, deal.positions)
  require place.has_group(deal.positions, ranks, @keys),
    start <= end <= order.size,
    deal.is_collected(items, order, start, end),
    follows_from(items, originals, order, end)

  claim follows_from(items, originals, order, start)
    and place.has_group(order[start..end], ranks, @keys)
  claim @are_in_part(order[start..end], ranks, place, parts, part)
    and every position in order[start..end] { deal.positions.has(position) }

  prove every at in start..end { parts.has(part, @word_at_place(order[at], ranks, place)) } by {
    origin_has_label(deal.labels, part, at)
  }

  prove every j in start..end {
    every i in start..j { origin(deal.labels, i) < origin(deal.labels, j) }
  } by {
    origin_has_label(deal.labels, part, i)
    origin_has_label(deal.labels, part, j)
  }
}

proof fn Plan.later_parts_stay(
  self,
  deal: Deal,
  order: [u64],
  before: [u64],
  ranks: [[u8]],
  place: Place,
  parts: Parts,
  part: Int,
) {
  require is_same_from(order, before, start_of(deal.labels, part + 1))
  require every later in part + 1..parts.count {
    @is_part_of(deal, before, ranks, place, parts, later)
  }

  claim every later in part + 1..parts.count {
    @is_part_of(deal, order, ranks, place, parts, later)
  }
}

proof fn starts_add_up(pile: Pile, counts: Counts, labels: [Int], part: Int) {
  require 0 <= part <= max_parts,
    start_of(labels, 0) == 0,
    every earlier in 0..part { counts[earlier] == tally(labels, earlier, labels.size) }
  decreases part
  claim part_start(pile, counts, part) == pile.start + start_of(labels, part)

  if part > 0 {
    starts_add_up(pile, counts, labels, part - 1)
    labels_follow(labels, part - 1, part, labels.size)
  }
}

proof fn Plan.place_has_label(
  self,
  own: [u64],
  ranks: [[u8]],
  place: Place,
  parts: Parts,
  deal: Deal,
  at: Int,
) {
  require parts.are_valid(),
    deal.is_valid(),
    deal.part_count == parts.count,
    own.size == deal.labels.size,
    0 <= at < own.size
  require every part in 0..parts.count { @is_part_of(deal, own, ranks, place, parts, part) }

  spec part = @label_of(own[at], ranks, place, parts)
  claim deal.positions.has(own[at])
    and start_of(deal.labels, part) <= at < start_of(deal.labels, part + 1)

  origin_is(deal.labels, at)
  destination_is(deal.labels, origin(deal.labels, at))
  spec label = deal.labels[origin(deal.labels, at)]
  unfold @is_part_of(deal, own, ranks, place, parts, label)
}

proof fn Plan.parts_are_split(
  self,
  order: [u64],
  given: [u64],
  ranks: [[u8]],
  pile: Pile,
  parts: Parts,
  counts: Counts,
  deal: Deal,
) {
  require parts.are_valid(),
    @is_pile(pile, given, ranks),
    pile.place.key < @keys.size,
    order.size == given.size

  spec own = order[pile.start..pile.end]

  require deal == @deal_of(deal.records, given[pile.start..pile.end], ranks, pile.place, parts),
    deal.records.size == own.size
  require order[..pile.start] == given[..pile.start], order[pile.end..] == given[pile.end..]
  require every part in 0..parts.count {
    counts[part] == tally(deal.labels, part, own.size)
      and @is_part_of(deal, own, ranks, pile.place, parts, part)
  }

  claim is_redrawn(order, given, pile.start, pile.end)
    and @is_split(order, ranks, pile, parts, counts)

  prove every at in 0..own.size { 0 <= deal.labels[at] < parts.count }

  prove every at in 0..own.size { deal.positions.has(own[at]) } by {
    @place_has_label(own, ranks, pile.place, parts, deal, at)
  }

  range_is_redrawn(order, given, pile.start, pile.end)
  prove every part in 0..parts.count {
    @has_part(
      order,
      ranks,
      pile,
      parts,
      part_start(pile, counts, part),
      part_start(pile, counts, part + 1),
      part,
    )
  } by {
    starts_add_up(pile, counts, deal.labels, part)
    starts_add_up(pile, counts, deal.labels, part + 1)
    @part_is_placed(
      order,
      ranks,
      pile,
      parts,
      deal,
      part,
      part_start(pile, counts, part),
      part_start(pile, counts, part + 1),
    )
  }
}

proof fn Plan.part_is_placed(
  self,
  order: [u64],
  ranks: [[u8]],
  pile: Pile,
  parts: Parts,
  deal: Deal,
  part: Int,
  start: Int,
  end: Int,
) {
  require pile.start <= pile.end <= order.size

  spec own = order[pile.start..pile.end]

  require parts.are_valid(),
    deal.is_valid(),
    deal.part_count == parts.count,
    own.size == deal.labels.size,
    0 <= part < parts.count
  require every other in 0..parts.count { @is_part_of(deal, own, ranks, pile.place, parts, other) }
  require start == pile.start + start_of(deal.labels, part),
    end == pile.start + start_of(deal.labels, part + 1)

  claim @has_part(order, ranks, pile, parts, start, end, part)

  prove every at in end..pile.end { @label_of(order[at], ranks, pile.place, parts) > part } by {
    @place_has_label(own, ranks, pile.place, parts, deal, at - pile.start)
  }
}

proof fn Plan.part_is_apart(
  self,
  order: [u64],
  originals: [[u8]],
  pile: Pile,
  parts: Parts,
  counts: Counts,
  part: Int,
) {
  spec ranks = ranks_of(originals, @keys)
  spec (start, end) = (part_start(pile, counts, part), part_start(pile, counts, part + 1))

  require @is_split(order, ranks, pile, parts, counts), 0 <= part < parts.count

  claim is_apart(order, ranks, start, end, pile.end)
    and @is_part(order[start..end], ranks, pile.place, parts, part)
  claim @are_in_range(order[start..end], ranks, pile.place, pile.range)

  spec offset = pile.place.offset(@keys)
  unfold @has_part(order, ranks, pile, parts, start, end, part)

  prove every j in end..pile.end {
    every i in start..end { precedes(ranks, order[i], order[j]) }
  } by {
    spec (x, y) = (ranks[Int(order[i])], ranks[Int(order[j])])
    pieces_decide(word_of(x, offset), word_of(y, offset), x, y, offset, 8)
  }
}
