// Terms and lemmas for the proof that all the records are in order once no pile is waiting, and
// that the backlog runs out.

part of splitting

spec fn Plan.word_at_place(self, position: Int, ranks: [[u8]], place: Place) -> u64 {
  word_of(ranks.get(position) else [], place.offset(@keys))
}

spec fn Plan.are_in_range(
  self,
  positions: [u64],
  ranks: [[u8]],
  place: Place,
  range: (u64, u64)?,
) -> Bool {
  (low, high) = range else return true
  every position in positions { low <= @word_at_place(position, ranks, place) <= high }
}

// The pile's records are as it says.
spec fn Plan.is_pile(self, pile: Pile, order: [u64], ranks: [[u8]]) -> Bool {
  pile.start < pile.end <= order.size
    and pile.place.has_group(order[pile.start..pile.end], ranks, @keys)
    and @are_in_range(order[pile.start..pile.end], ranks, pile.place, pile.range)
    and if pile.range is some((low, high)) { low <= high and pile.place.key < @keys.size }
}

spec fn Plan.is_still_pile(self, pile: Pile, order: [u64], ranks: [[u8]]) -> Bool {
  opaque

  @is_pile(pile, order, ranks)
}

// The piles come in order, and end by `start`. Two records are only out of order if they're in one
// of those, or both from `start` up to `end`.
spec fn Plan.are_waiting(
  self,
  piles: [Pile],
  order: [u64],
  ranks: [[u8]],
  start: Int,
  end: Int,
) -> Bool {
  0 <= start <= end <= order.size
    and piles.size * @capacity <= start
    and (every j in 0..piles.size {
      @is_still_pile(piles[j], order, ranks)
        and j * @capacity <= piles[j].start < piles[j].end <= start
        and every i in 0..j { piles[i].end <= piles[j].start }
    })
    and every j in 0..order.size {
      order[j] < ranks.size and every i in 0..j {
        precedes(ranks, order[i], order[j]) or (start <= i and j < end) or are_together(piles, i, j)
      }
    }
}

spec fn are_together(piles: [Pile], i: Int, j: Int) -> Bool {
  opaque

  any pile in piles { pile.start <= i and j < pile.end }
}

// How many words a pile's records could have.
spec fn range_size(pile: Pile) -> Int {
  if pile.range is some((low, high)) { high - low + 1 } else { (1 << 64) + 1 }
}

// Each pile is simpler than the one before it, so there can't be an endless run of them.
spec fn Plan.is_simpler(self, pile: Pile, last: Pile) -> Bool {
  (offset, last_offset) = (pile.place.offset(@keys), last.place.offset(@keys))
  pile.end < last.end
    or (pile.end == last.end
      and (pile.start > last.start
        or (pile.start == last.start
          and (offset > last_offset
            or (offset == last_offset and range_size(pile) < range_size(last))))))
}

// No part has the whole range, unless that part is a single word.
spec fn suits(parts: Parts, range: (u64, u64)?) -> Bool {
  (low, high) = range else return true
  any a: u64 {
    any b: u64 { low <= a <= b <= high and parts.divide(a, b) }
  }
}

// A pile's records make a table that ties as far as the pile does.
proof fn pile_is_table(table: Table, positions: [u64], originals: [[u8]], place: Place) {
  spec ranks = ranks_of(originals, table.keys)

  require table.is_valid(), follows_order(table.items(), originals, positions), is_rising(positions)

  claim every at in 0..positions.size { table.ranks()[at] == ranks[Int(positions[at])] }
  claim table.ties_before(place) == place.has_group(positions, ranks, table.keys)
}

proof fn Plan.pile_is_redrawn(
  self,
  piles: [Pile],
  order: [u64],
  before: [u64],
  ranks: [[u8]],
  pile: Pile,
) {
  require @are_waiting(piles, before, ranks, pile.start, pile.end),
    is_redrawn(order, before, pile.start, pile.end)
  claim @are_waiting(piles, order, ranks, pile.start, pile.end)
}

// Each record from `start` up to `middle` belongs before each from there up to `end`.
spec fn is_apart(order: [u64], ranks: [[u8]], start: Int, middle: Int, end: Int) -> Bool {
  0 <= start <= middle <= end <= order.size and every j in middle..end {
    every i in start..middle { precedes(ranks, order[i], order[j]) }
  }
}

proof fn Plan.range_is_done(
  self,
  piles: [Pile],
  order: [u64],
  ranks: [[u8]],
  start: Int,
  middle: Int,
  end: Int,
) {
  require @are_waiting(piles, order, ranks, start, end),
    is_apart(order, ranks, start, middle, end),
    is_ranked(order[start..middle], ranks)
  claim @are_waiting(piles, order, ranks, middle, end)
}

proof fn Plan.range_is_added(
  self,
  piles: [Pile],
  order: [u64],
  ranks: [[u8]],
  pile: Pile,
  end: Int,
) {
  require @are_waiting(piles, order, ranks, pile.start, end),
    is_apart(order, ranks, pile.start, pile.end, end)
  require @is_pile(pile, order, ranks), pile.end - pile.start > @capacity
  claim @are_waiting(piles + [pile], order, ranks, pile.end, end)
    and piles.size + 1 <= order.size / @capacity
}

proof fn Plan.last_is_next(self, piles: [Pile], order: [u64], ranks: [[u8]], end: Int) {
  require @are_waiting(piles, order, ranks, end, end)
  claim piles.size <= order.size / @capacity
  claim if piles.last() is some(last) {
    @is_pile(last, order, ranks)
      and @are_waiting(piles[..piles.size - 1], order, ranks, last.start, last.end)
  } else {
    is_ranked(order, ranks)
  }
}

spec fn Plan.most_parts(self, count: Int) -> Int {
  min(max(count / @part_records, min_parts), max_parts)
}

spec fn Plan.pages_size(self, count: Int, part_count: Int) -> Int {
  part_count * (1 << @page_bits) * (@record_size + 8) + 24 * (count >> @page_bits)
}

spec fn Plan.room_for(self, count: Int) -> Int {
  max(
    8 * samples_per_part * @most_parts(count),
    @pages_size(count, @most_parts(count)) + 16 * @capacity,
  )
}

proof fn Plan.pages_fit(self, count: Int, part_count: Int) {
  require part_count <= @most_parts(count)
  claim @pages_size(count, part_count) + 16 * @capacity <= @room_for(count)
}

proof fn Plan.room_grows(self, count: Int, more: Int) {
  require 0 <= count <= more
  claim @room_for(count) <= @room_for(more)
}

// Each place is a word on from the last, for the table's first record.
spec fn is_trail(table: Table, trail: [Place]) -> Bool {
  trail.size >= 1
    and table.ranks().size >= 1
    and table.ties_before(trail[0])
    and every k in 1..trail.size { is_step(table, trail[k - 1], trail[k]) }
}

spec fn is_step(table: Table, place: Place, next: Place) -> Bool {
  opaque

  table.ranks().size >= 1 and table.leads_to(place, 8, table.ranks()[0], next)
}

// The rank has the first record's bytes, for the first `byte_count` bytes of the trail's words.
spec fn shares(table: Table, trail: [Place], rank: [u8], byte_count: Int) -> Bool {
  table.ranks().size >= 1 and every k in 0..trail.size {
    start = trail[k].offset(table.keys)
    agree(rank, table.ranks()[0], start, start + min(byte_count - 8 * k, 8))
  }
}

proof fn trail_is_followed(table: Table, trail: [Place], rank: [u8], byte_count: Int, number: Int) {
  spec keys = table.keys

  require is_trail(table, trail),
    table.ranks().has(rank),
    shares(table, trail, rank, byte_count),
    0 <= number < trail.size,
    8 * number <= byte_count
  decreases number

  claim trail[number].is_in(keys)
    and trail[number].is_open(rank, keys)
    and agree(rank, table.ranks()[0], 0, trail[number].offset(keys))
  claim trail[number].offset(keys) >= min(trail[0].offset(keys) + 8 * number, rank_size(keys))

  if number > 0 {
    trail_is_followed(table, trail, rank, byte_count, number - 1)
  }
}

proof fn trail_is_shared(table: Table, trail: [Place], byte_count: Int) {
  require is_trail(table, trail),
    0 <= byte_count <= 8 * (trail.size - 1),
    every rank in table.ranks() { shares(table, trail, rank, byte_count) }

  spec place = trail[byte_count / 8]
  spec start = place.offset(table.keys)
  claim table.ties_before(place)
    and every rank in table.ranks() { agree(rank, table.ranks()[0], start, start + byte_count % 8) }
  claim start >= min(trail[0].offset(table.keys) + byte_count / 8 * 8, rank_size(table.keys))

  prove every rank in table.ranks() {
    place.is_open(rank, table.keys) and agree(rank, table.ranks()[0], 0, start)
  } by {
    trail_is_followed(table, trail, rank, byte_count, byte_count / 8)
  }
}

proof fn word_is_shared(
  table: Table,
  trail: [Place],
  rank: [u8],
  number: Int,
  word: u64,
  first: u64,
  varying: u64,
) {
  require 0 <= number < trail.size,
    shares(table, trail, rank, 8 * number),
    is_within(word ^ first, varying)

  spec start = trail[number].offset(table.keys)

  require is_piece(word, rank, start, 8), is_piece(first, table.ranks()[0], start, 8)

  claim shares(table, trail, rank, 8 * number + varying.leading_zeros() / 8)

  unfold is_within(word ^ first, varying)
  prove every k in 0..8 {
    if k < varying.leading_zeros() / 8 { byte_of(word, 7 - k) == byte_of(first, 7 - k) }
  }

  tops_agree(word, first, rank, table.ranks()[0], start, 8, varying.leading_zeros() / 8)
}

proof fn range_shares_bytes(a: u64, b: u64, low: u64, high: u64) {
  require low <= a <= high, low <= b <= high
  claim every k in 0..8 {
    if k < (low ^ high).leading_zeros() / 8 { byte_of(a, 7 - k) == byte_of(b, 7 - k) }
  }
}
