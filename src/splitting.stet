// Sorts a large array by splitting it into parts that fit in the cache, and sorting each of those
// there. So no record is visited at random in main memory, however many keys it takes to place it.

part proofs/piles, proofs/splitting

import ./backlog { Backlog, Pile, pile_size }
import ./item_laws { is_same_from, item_count, items_of_slice, items_written }
import ./keys { Key, are_valid }
import ./moving/cycles { move_cached }
import ./ordering
import ./pages { Counts, Deal, Pages, max_record_size }
import ./parts { Parts, max_parts }
import ./radix { bits_are_added, is_ascending, is_within }
import ./rank_strings {
  is_drawn_from, is_ranked, is_redrawn, is_sort_of, positions_from, precedes, range_is_redrawn,
  rank_size, ranked_is_order, ranks_of,
}
import ./rules { follows_order, is_rising, items_of }
import ./scratch { divide, set_word, set_word32, word_at, words32_of, words_of }
import ./strings { agree, is_piece, pieces_decide, tops_agree, word_of }
import ./tables { Batch, Place, Table, batch_size, first_place, new_batch, tied_ranks_are_ranked }
import ./tallies {
  destination_is, labels_follow, origin, origin_has_label, origin_is, start_of, tally,
}

// A part of this size stays in a core's own cache, with a copy and all else that its sort needs.
const part_bytes = 400_000

// A part that's larger than this is quicker to split again.
const max_part_bytes = 1 << 24

// An array that's smaller than this is quicker to sort without a split.
const min_array_bytes = 1 << 21

const page_bytes = 1 << 11
const min_page_bits = 4
const min_parts = 16
const samples_per_part = 4

// A search for the rank that all the records share looks no further at once.
const max_shared_words = 8

pub data Plan {
  record_size: Size,
  keys: [Key],
  // A page has 2^page_bits records.
  page_bits: Int,
  // A split aims for parts of this many records.
  part_records: Size,
  // A part with more records than this is split again.
  capacity: Size,
}
  where 0 <= page_bits <= 16
    and 1 << page_bits <= part_records <= capacity <= max_part_bytes
    and 1 <= record_size <= max_record_size

// Returns none if a split wouldn't pay, or there's too little scratch memory for one.
pub fn plan(count: Size, record_size: Size, keys: [Key], scratch_size: Size) -> Plan? {
  require record_size >= 1
  proved require count * record_size <= 1 << 56
  claim if result is some(found) {
    found.record_size == record_size
      and found.keys == keys
      and found.scratch_needed(count) <= scratch_size
  }

  if count * record_size < min_array_bytes or record_size > max_record_size { return none }

  // A record that's being sorted takes a word for its position, and one for the radix passes.
  capacity = min(max_part_bytes / (record_size + 16), scratch_size / 2 / 16)
  part_records = min(part_bytes / (record_size + 16), capacity / 2)
  most_bits = max(u64(page_bytes / (record_size + 8)).bit_width(), min_page_bits)
  for page_bits in reverse min_page_bits..=most_bits {
    if 1 << page_bits > part_records { continue }

    candidate = Plan { record_size, keys, page_bits, part_records, capacity }
    if candidate.scratch_needed(count) <= scratch_size { return candidate }
  }

  none
}

fn Plan.part_count(self, count: Size) -> Size {
  claim result == @most_parts(count)

  (count / @part_records).clamp(min_parts, max_parts)
}

// The piles that are waiting don't overlap, and each is over the capacity.
fn Plan.backlog_size(self, count: Size) -> Int { pile_size * (count / @capacity) }

// The scratch memory that it takes to split a pile of this many records.
fn Plan.split_size(self, count: Size) -> Int {
  claim result == @room_for(count)
  claim never panics

  pages = Pages.new(count, @record_size, @page_bits, @part_count(count))
  to_sample = 8 * samples_per_part * @part_count(count)
  max(to_sample, pages.firsts_size() + pages.books_size() + 16 * @capacity)
}

pub fn Plan.scratch_needed(self, count: Size) -> Int { @backlog_size(count) + @split_size(count) }

// Sorts the records, and sets order[i] to the position that record i came from.
pub fn Plan.sort(self, edit records: [u8], edit order: [u64], edit scratch: [u8]) {
  require records.size == order.size * @record_size, scratch.size >= @scratch_needed(order.size)
  require order.size >= 1
  proved require are_valid(@keys, @record_size)
  claim is_sort_of(
    items_of(records, @record_size),
    order,
    items_of(old records, @record_size),
    @keys,
  )

  backlog_size = @backlog_size(order.size)
  @sort_piles(edit records, edit order, edit scratch[..backlog_size], edit scratch[backlog_size..])
}

fn Plan.sort_piles(
  self,
  edit records: [u8],
  edit order: [u64],
  edit waiting: [u8],
  edit scratch: [u8],
) {
  spec given = items_of(old records, @record_size)
  spec ranks = ranks_of(given, @keys)

  proved require are_valid(@keys, @record_size),
    order.size >= 1,
    records.size == order.size * @record_size
  proved require waiting.size == pile_size * (order.size / @capacity),
    scratch.size >= @room_for(order.size)
  claim is_sort_of(items_of(records, @record_size), order, given, @keys)

  originals: ProofOnly<[[u8]]> = proof_only(given)
  proof item_count(records, @record_size, order.size)

  // Until the first split, the order hasn't been filled in.
  var is_fresh = true, backlog = Backlog.new()
  var pile = Pile { start: 0, end: order.size, place: first_place }
  loop {
    spec positions = if is_fresh { positions_from(0, order.size) } else { order }

    invariant follows_order(items_of(records, @record_size), given, positions)
      and @is_pile(pile, positions, ranks)
    invariant @are_waiting(backlog.piles(waiting), positions, ranks, pile.start, pile.end)
    invariant not is_fresh or (pile.start == 0 and pile.end == order.size)
    decreases (
      pile.end,
      pile.end - pile.start,
      rank_size(@keys) - pile.place.offset(@keys),
      range_size(pile),
    )

    spec last = pile
    spec before = if is_fresh { positions_from(0, order.size) } else { order }
    proof pile.place.is_inside(@keys)
    proof @room_grows(pile.end - pile.start, order.size)
    proof items_of_slice(records, @record_size, pile.start, pile.end)
    own = records[pile.start * @record_size..pile.end * @record_size]
    proof pile_is_table(@table(own), before[pile.start..pile.end], given, pile.place)

    var place = pile.place
    if @choose_parts(own, edit place, pile.range, edit scratch) is some(parts) {
      proof pile_is_table(@table(own), before[pile.start..pile.end], given, place)
      pile.place = place
      counts = @split_pile(edit records, edit order, pile, parts, is_fresh, edit scratch, originals)
      proof @pile_is_redrawn(backlog.piles(waiting), order, before, ranks, pile)
      @add_large_parts(records, order, pile, parts, counts, edit backlog, edit waiting, originals)
      is_fresh = false
    } else {
      proof pile_is_table(@table(own), before[pile.start..pile.end], given, place)
      proof tied_ranks_are_ranked(before[pile.start..pile.end], given, @keys, place)
      proof @range_is_done(backlog.piles(waiting), before, ranks, pile.start, pile.end, pile.end)
    }

    spec piles = backlog.piles(waiting)
    spec after = if is_fresh { positions_from(0, order.size) } else { order }
    prove every other in piles { @is_simpler(other, last) }
    proof @last_is_next(piles, after, ranks, pile.end)
    pile = backlog.pop(waiting) else break
    prove pile == piles[piles.size - 1] and backlog.piles(waiting) == piles[..piles.size - 1]
  }

  if is_fresh {
    for position in 0..order.size { order[position] = u64(position) }
  }
}

inline fn Plan.table(self, records: [u8]) -> Table {
  Table { records, record_size: @record_size, keys: @keys }
}

// Adds the parts of a pile that were too large for its split to sort.
fn Plan.add_large_parts(
  self,
  records: [u8],
  order: [u64],
  pile: Pile,
  parts: Parts,
  counts: Counts,
  edit backlog: Backlog,
  edit waiting: [u8],
  originals: ProofOnly<[[u8]]>,
) {
  spec ranks = ranks_of(originals, @keys)

  proved require are_valid(@keys, @record_size),
    follows_order(items_of(records, @record_size), originals, order)
  proved require @is_split(order, ranks, pile, parts, counts), suits(parts, pile.range)
  proved require @are_waiting(backlog.piles(waiting), order, ranks, pile.start, pile.end),
    waiting.size == pile_size * (order.size / @capacity)
  claim @are_waiting(backlog.piles(waiting), order, ranks, pile.end, pile.end)
  claim every other in backlog.piles(waiting) { @is_simpler(other, pile) }

  var end = pile.start
  for part in 0..parts.count {
    invariant end == part_start(pile, counts, part) and pile.start <= end <= pile.end
    invariant @are_waiting(backlog.piles(waiting), order, ranks, end, pile.end)

    // Each pile that's added is simpler than the one that was split, so the backlog runs out.
    invariant every other in backlog.piles(waiting) { @is_simpler(other, pile) }

    proof @part_is_apart(order, originals, pile, parts, counts, part)
    start = end
    end += counts[part]
    if end - start <= @capacity { continue }

    large = @large_part(records, order, pile, parts, part, start, end, originals)
    proof @range_is_added(backlog.piles(waiting), order, ranks, large, pile.end)
    backlog.push(large, edit waiting)
  }
}

// Makes a pile of the part whose records are from `start` up to `end`.
inline fn Plan.large_part(
  self,
  records: [u8],
  order: [u64],
  pile: Pile,
  parts: Parts,
  part: Size,
  start: Size,
  end: Size,
  originals: ProofOnly<[[u8]]>,
) -> Pile {
  spec ranks = ranks_of(originals, @keys)

  proved require are_valid(@keys, @record_size),
    follows_order(items_of(records, @record_size), originals, order),
    parts.are_valid(),
    suits(parts, pile.range)
  proved require pile.start <= start < end <= pile.end <= order.size,
    pile.place.key < @keys.size,
    part < parts.count
  proved require pile.place.has_group(order[start..end], ranks, @keys),
    @are_in_part(order[start..end], ranks, pile.place, parts, part)
  proved require @are_in_range(order[start..end], ranks, pile.place, pile.range)
  claim result.start == start
    and result.end == end
    and @is_pile(result, order, ranks)
    and @is_simpler(result, pile)

  (low, high) = parts.range(part)
  prove @are_in_range(order[start..end], ranks, pile.place, (low, high))
  proof pile.place.is_inside(@keys)
  if low == high {
    proof items_of_slice(records, @record_size, start, end)
    own = @table(records[start * @record_size..end * @record_size])
    proof pile_is_table(own, order[start..end], originals, pile.place)
    place = past_shared(own, pile.place, low, high)
    proof pile_is_table(own, order[start..end], originals, place)
    return Pile { start, end, place }
  }

  if end - start <= (pile.end - pile.start) / 2 { return Pile { start, end, place: pile.place } }

  (known_low, known_high) = pile.range else (low, high)
  Pile { start, end, place: pile.place, range: (max(low, known_low), min(high, known_high)) }
}

// Returns the place after the bytes that all the words from `low` to `high` share.
fn past_shared(table: Table, place: Place, low: u64, high: u64) -> Place {
  spec start = place.offset(table.keys)

  proved require table.ties_before(place),
    table.items().size >= 1,
    every rank in table.ranks() { low <= word_of(rank, start) <= high }
  claim table.ties_before(result)
    and (low != high or result.offset(table.keys) >= min(start + 8, rank_size(table.keys)))

  byte_count = (low ^ high).leading_zeros() / 8
  prove every rank in table.ranks() {
    agree(rank, table.ranks()[0], start, start + byte_count)
  } by {
    range_shares_bytes(word_of(rank, start), word_of(table.ranks()[0], start), low, high)
  }

  table.advance(place, byte_count, 0)
}

// Chooses parts from a sample of the records, and may first advance `place` past what they all
// share. Returns none if they tie to the end.
//
// If a sample has put most of them in one part, `range` has its words. That's then divided evenly,
// so that no arrangement of records can make it shrink slowly.
fn Plan.choose_parts(
  self,
  records: [u8],
  edit place: Place,
  range: (u64, u64)?,
  edit scratch: [u8],
) -> Parts? {
  spec count = items_of(records, @record_size).size

  proved require @table(records).ties_before(place), count >= 1, scratch.size >= @room_for(count)
  proved require if range is some((low, high)) { low <= high and place.key < @keys.size }
  claim @table(records).ties_before(place)
    and (place == old place or (range is none and place.offset(@keys) > (old place).offset(@keys)))
  claim (result is none) == (place.key >= @keys.size)
  claim if result is some(parts) {
    parts.are_valid() and parts.count <= @most_parts(count) and suits(parts, range)
  }

  table = @table(records)
  most = @part_count(table.count())
  var words = [u64(0); samples_per_part * max_parts]
  edit sample = words[..samples_per_part * most]

  if range is some((low, high)) { return divide_evenly(low, high, most, edit sample) }

  while place.key < @keys.size {
    invariant table.ties_before(place)
      and (place == old place or place.offset(@keys) > (old place).offset(@keys))
    decreases rank_size(@keys) - place.offset(@keys)

    take_sample(table, place, edit sample, edit scratch)
    has_common_byte = (sample[0] ^ sample[sample.size - 1]) >> 56 == 0
    if not has_common_byte or not is_crowded(sample) { return Parts.new(sample, most) }

    unshared = skip_shared(table, place)
    if unshared == place { return Parts.new(sample, most) }
    place = unshared
  }

  none
}

fn divide_evenly(low: u64, high: u64, most: Size, edit sample: [u64]) -> Parts {
  proved require low <= high, min_parts <= most <= max_parts, sample.size == samples_per_part * most
  claim result.are_valid() and result.count <= most and suits(result, (low, high))

  step = u64.max_value() / u64(sample.size)
  for k in 0..sample.size {
    invariant is_ascending(sample[..k])
      and every word in sample[..k] { low <= word <= low + (high - low) * (k * step) / (1 << 64) }

    sample[k] = low + (high - low).mul_high(u64(k) * step)
  }

  Parts.new(sample, most)
}

// Fills the sample with the sorted words of records from all over the table.
fn take_sample(table: Table, place: Place, edit sample: [u64], edit scratch: [u8]) {
  proved require table.ties_before(place), table.items().size >= 1, scratch.size >= 8 * sample.size
  claim is_ascending(sample)

  var loaded = new_batch()
  for k in 0..sample.size {
    table.read_words(place, sample_position(k, table.count()), edit sample[k..k + 1], edit loaded)
  }

  var counters = radix.new_counters()
  radix.sort_entries(edit sample, 0, edit scratch, edit counters)
}

// These are the multiples of the golden ratio, which don't keep step with any period in the data.
fn sample_position(k: Size, count: Size) -> Size {
  claim result < max(count, 1)

  Size((u64(k) *% 0x9e37_79b9_7f4a_7c15).mul_high(u64(count)))
}

// Returns whether one word takes up so much of a sorted sample that its part would be split again.
fn is_crowded(sample: [u64]) -> Bool {
  reach = sample.size / min_parts
  for k in reach..sample.size {
    if sample[k] == sample[k - reach] { return true }
  }

  false
}

// Returns a place that all the records tie until. It's `place` only if they differ in its byte.
fn skip_shared(table: Table, place: Place) -> Place {
  spec keys = table.keys
  spec ranks = table.ranks()

  proved require table.ties_before(place), ranks.size >= 1, place.key < keys.size
  claim table.ties_before(result) and (result == place or result.offset(keys) > place.offset(keys))

  // These are where the first record's next few words start.
  var places = [place; max_shared_words + 1], word_count = 0
  while word_count < max_shared_words and places[word_count].key < table.keys.size {
    invariant 0 <= word_count <= max_shared_words
      and places[0] == place
      and is_trail(table, places[..word_count + 1])

    places[word_count + 1] = table.advance(places[word_count], 8, 0)
    word_count += 1
  }

  trail = places[..word_count + 1]
  var shared = 8 * word_count, words = new_batch(), loaded = new_batch()
  for start in 0..table.count() by words.size {
    invariant 0 <= shared <= 8 * word_count
      and every at in 0..min(start, ranks.size) { shares(table, trail, ranks[at], shared) }

    shared = shared_bytes(
      table,
      trail,
      shared,
      start,
      edit words[..min(words.size, table.count() - start)],
      edit loaded,
    )
    if shared == 0 { return place }
  }

  proof trail_is_shared(table, trail, shared)
  proof place.is_inside(keys)
  table.advance(trail[shared / 8], shared % 8, 0)
}

// Returns how many bytes of the trail's words a batch of records shares with the first record, up
// to `most`.
inline fn shared_bytes(
  table: Table,
  trail: [Place],
  most: Int,
  start: Size,
  edit batch: [u64],
  edit loaded: Batch,
) -> Int {
  spec ranks = table.ranks()

  proved require is_trail(table, trail),
    0 <= most <= 8 * (trail.size - 1),
    start + batch.size <= ranks.size,
    1 <= batch.size <= batch_size
  claim 0 <= result <= most
    and every at in start..start + batch.size { shares(table, trail, ranks[at], result) }

  var first = [u64(0)]
  for number in 0..most.ceil_div(8) {
    invariant every at in start..start + batch.size { shares(table, trail, ranks[at], 8 * number) }

    proof trail_is_followed(table, trail, ranks[0], 8 * number, number)
    prove every at in start..start + batch.size {
      trail[number].is_open(ranks[at], table.keys)
    } by {
      trail_is_followed(table, trail, ranks[at], 8 * number, number)
    }

    table.read_words(trail[number], 0, edit first, edit loaded)
    table.read_words(trail[number], start, edit batch, edit loaded)

    var varying: u64 = 0
    for k, word in batch {
      table.records.prefetch((start + batch.size + k) * table.record_size)
      proof bits_are_added(varying, word ^ first[0])
      varying |= word ^ first[0]
    }

    shared = 8 * number + varying.leading_zeros() / 8
    prove every at in start..start + batch.size { shares(table, trail, ranks[at], shared) } by {
      word_is_shared(table, trail, ranks[at], number, batch[at - start], first[0], varying)
    }

    if varying != 0 { return min(shared, most) }
  }

  most
}

// Splits one pile of the array's records.
fn Plan.split_pile(
  self,
  edit records: [u8],
  edit order: [u64],
  pile: Pile,
  parts: Parts,
  is_fresh: Bool,
  edit scratch: [u8],
  originals: ProofOnly<[[u8]]>,
) -> Counts {
  spec ranks = ranks_of(originals, @keys)
  spec given = if is_fresh { positions_from(0, (old order).size) } else { old order }

  proved require are_valid(@keys, @record_size),
    records.size == order.size * @record_size,
    follows_order(items_of(records, @record_size), originals, given)
  proved require @is_pile(pile, given, ranks),
    pile.place.key < @keys.size,
    not is_fresh or (pile.start == 0 and pile.end == order.size)
  proved require parts.are_valid(),
    parts.count <= @most_parts(pile.end - pile.start),
    scratch.size >= @room_for(pile.end - pile.start)
  claim follows_order(items_of(records, @record_size), originals, order)
    and is_redrawn(order, given, pile.start, pile.end)
  claim @is_split(order, ranks, pile, parts, result)

  (start, end) = (pile.start, pile.end)
  proof items_of_slice(records, @record_size, start, end)
  paged = Pages.new(end - start, @record_size, @page_bits, parts.count)
  deal: ProofOnly<Deal> = proof_only(
    @deal_of(
      items_of(records, @record_size)[start..end],
      given[start..end],
      ranks,
      pile.place,
      parts,
    )
  )
  proof @pages_fit(end - start, parts.count)

  var counts: Counts = [0; max_parts]
  edit own = records[start * @record_size..end * @record_size]
  divide(
    edit scratch,
    paged.firsts_size(),
    paged.books_size(),
    (edit firsts, edit books, edit spare) => {
      counts = @split(
        edit own,
        edit order[start..end],
        pile.place,
        parts,
        is_fresh,
        paged,
        edit firsts,
        edit books,
        edit spare,
        deal,
        originals,
      )
    },
  )

  spec moved = own
  proof items_written(records, old records, @record_size, start, end - start, moved)
  proof @parts_are_split(order, given, ranks, pile, parts, counts, deal)
  counts
}

// Puts the records in order of part, and sorts each part that's within the capacity.
fn Plan.split(
  self,
  edit records: [u8],
  edit order: [u64],
  place: Place,
  parts: Parts,
  is_fresh: Bool,
  empty: Pages,
  edit firsts: [u8],
  edit books: [u8],
  edit spare: [u8],
  deal: ProofOnly<Deal>,
  originals: ProofOnly<[[u8]]>,
) -> Counts {
  spec ranks = ranks_of(originals, @keys)

  proved require are_valid(@keys, @record_size),
    records.size == order.size * @record_size,
    parts.are_valid()
  proved require deal == @deal_of(
    items_of(records, @record_size),
    if is_fresh { positions_from(0, order.size) } else { order },
    ranks,
    place,
    parts,
  )
  proved require follows_order(deal.records, originals, deal.positions),
    place.has_group(deal.positions, ranks, @keys)
  proved require empty == Pages.new(order.size, @record_size, @page_bits, parts.count)
  proved require firsts.size == empty.firsts_size(),
    books.size == empty.books_size(),
    spare.size >= 16 * @capacity
  claim follows_order(items_of(records, @record_size), originals, order)
  claim every part in 0..parts.count {
    result[part] == tally(deal.labels, part, order.size)
      and @is_part_of(deal, order, ranks, place, parts, part)
  }

  proof @deal_is_valid(deal, originals, place, parts)
  var paged = empty
  counts = paged.deal(
    edit records,
    edit order,
    is_fresh,
    @keys,
    place,
    parts,
    edit firsts,
    edit books,
    deal,
  )

  var end = order.size
  for part in reverse 0..parts.count {
    invariant paged.has_layout_of(empty)
      and paged.can_collect(deal, records, order, firsts, books, part)
      and end == start_of(deal.labels, part)
    invariant follows_from(items_of(records, @record_size), originals, order, end)

    spec last_order = order
    proof labels_follow(deal.labels, part, part + 1, order.size)
    start = end - counts[part]
    paged.collect(edit records, edit order, part, start, counts[part], firsts, edit books, deal)
    proof @part_is_collected(
      deal,
      items_of(records, @record_size),
      order,
      originals,
      place,
      parts,
      part,
    )

    if 1 < end - start <= @capacity {
      spec collected = records
      spec collected_order = order
      (low, high) = parts.range(part)
      @sort_range(edit records, edit order, start, end, place, low, high, edit spare, originals)
      proof paged.collected_may_change(
        deal, records, order, collected, collected_order, firsts, books, part,
      )
    }

    prove @is_part_of(deal, order, ranks, place, parts, part)

    proof @later_parts_stay(deal, order, last_order, ranks, place, parts, part)
    end = start
  }

  counts
}

// Sorts the part from `start` up to `end`, whose words at the place are from `low` to `high`.
inline fn Plan.sort_range(
  self,
  edit records: [u8],
  edit order: [u64],
  start: Size,
  end: Size,
  place: Place,
  low: u64,
  high: u64,
  edit scratch: [u8],
  originals: ProofOnly<[[u8]]>,
) {
  spec ranks = ranks_of(originals, @keys)
  spec before = items_of(old records, @record_size)

  proved require are_valid(@keys, @record_size),
    records.size == order.size * @record_size,
    start < end <= order.size,
    end - start <= @capacity,
    scratch.size >= 16 * @capacity
  proved require follows_from(before, originals, order, start),
    place.has_group(order[start..end], ranks, @keys),
    @are_in_range(order[start..end], ranks, place, (low, high))
  claim follows_from(items_of(records, @record_size), originals, order, start)
    and items_of(records, @record_size)[..start] == before[..start]
  claim order[..start] == (old order)[..start] and order[end..] == (old order)[end..]
  claim is_ranked(order[start..end], ranks)
    and is_drawn_from(order[start..end], (old order)[start..end])

  proof items_of_slice(records, @record_size, start, end)

  edit own = records[start * @record_size..end * @record_size]
  proof pile_is_table(@table(own), order[start..end], originals, place)
  @sort_part(
    edit own,
    edit order[start..end],
    past_shared(@table(own), place, low, high),
    edit scratch[..8 * (end - start)],
    edit scratch[8 * (end - start)..],
    originals,
  )

  spec sorted = own
  proof items_written(records, old records, @record_size, start, end - start, sorted)
}

// Sorts records that were just collected, and so are in the cache, along with their positions.
simd fn Plan.sort_part(
  self,
  edit records: [u8],
  edit order: [u64],
  place: Place,
  edit positions: [u8],
  edit spare: [u8],
  originals: ProofOnly<[[u8]]>,
) {
  proved require records.size == order.size * @record_size,
    order.size <= @capacity,
    positions.size == 8 * order.size,
    spare.size >= 8 * order.size
  proved require @table(records).ties_before(place),
    follows_order(items_of(records, @record_size), originals, order),
    is_rising(order)
  claim follows_order(items_of(records, @record_size), originals, order)
  claim is_ranked(order, ranks_of(originals, @keys)) and is_drawn_from(order, old order)

  for at, position in order {
    invariant words_of(positions)[..at] == order[..at]

    set_word(edit positions, at, position)
  }

  ordering.find_order(@table(records), place, edit order, edit spare)
  spec found = order
  proof ranked_is_order(found, @table(records).ranks())

  edit sources = spare[..4 * order.size]
  for at in 0..order.size {
    invariant words32_of(sources)[..at] == found[..at] and order[at..] == found[at..]
    invariant every done in 0..at { order[done] == (old order)[Int(found[done])] }

    source = order[at]
    set_word32(edit sources, at, u32(source))
    order[at] = word_at(positions, Size(source))
  }

  move_cached(edit records, @record_size, edit sources)
}
