// Sorts a large array by splitting it into parts that fit in the cache, and sorting each of those
// there. So no record is visited at random in main memory, however many keys it takes to place it.

import ./backlog { Backlog, Group, group_size }
import ./cycles { move_cached }
import ./keys { Key }
import ./ordering
import ./pages { Counts, Deal, Pages, max_record_size }
import ./parts { Parts, max_parts }
import ./radix
import ./scratch { divide, set_word, word_at }
import ./tables { Place, Table, first_place, new_batch }

// A part of this size stays in a core's own cache, with a copy and all else that its sort needs.
const part_bytes = 400_000

// A part that's larger than this is quicker to split again.
const max_part_bytes = 1 << 24

// An array that's smaller than this is quicker to sort without a split.
const min_array_bytes = 1 << 21

const page_bytes = 1 << 11
const min_page_bits = 4
const min_parts = 16
const samples_per_part = 4

// A search for the rank that all the records share looks no further at once.
const max_shared_words = 8

pub data Plan {
  record_size: Size,
  keys: [Key],
  // A page has 2^page_bits records.
  page_bits: Int,
  // A split aims for parts of this many records.
  part_records: Size,
  // A part with more records than this is split again.
  capacity: Size,
} where 0 <= page_bits <= 16 and 1 << page_bits <= part_records <= capacity

// Returns none if a split wouldn't pay, or there's too little scratch memory for one.
pub fn plan(count: Size, record_size: Size, keys: [Key], scratch_size: Size) -> Plan? {
  if count * record_size < min_array_bytes or record_size > max_record_size { return none }

  // A record that's being sorted takes a word for its position, and one for the radix passes.
  capacity = min(max_part_bytes / (record_size + 16), scratch_size / 2 / 16)
  part_records = min(part_bytes / (record_size + 16), capacity / 2)
  most_bits = max(u64(page_bytes / (record_size + 8)).bit_width(), min_page_bits)
  for page_bits in reverse min_page_bits..=most_bits {
    if 1 << page_bits > part_records { continue }

    candidate = Plan { record_size, keys, page_bits, part_records, capacity }
    if candidate.scratch_needed(count) <= scratch_size { return candidate }
  }

  none
}

fn Plan.part_count(self, count: Size) -> Size {
  (count / @part_records).clamp(min_parts, max_parts)
}

// The groups that are waiting don't overlap, and each is over the capacity.
fn Plan.backlog_size(self, count: Size) -> Size { group_size * (count / @capacity) }

fn Plan.scratch_needed(self, count: Size) -> Size {
  pages = Pages.new(count, @record_size, @page_bits, @part_count(count))
  to_sample = 8 * samples_per_part * @part_count(count)
  @backlog_size(count) + max(to_sample, pages.firsts_size() + pages.books_size() + 16 * @capacity)
}

// Sorts the records, and sets order[i] to the position that record i came from.
pub fn Plan.sort(self, edit records: [u8], edit order: [u64], edit scratch: [u8]) {
  require records.size == order.size * @record_size, scratch.size >= @scratch_needed(order.size)

  // Until the first split, the order hasn't been filled in.
  var is_fresh = true
  scratch.edit_split(@backlog_size(order.size), (edit waiting, edit spare) => {
    var backlog = Backlog.new()
    var next: Group? = Group { start: 0, end: order.size, place: first_place }
    while next is some(group) {
      edit own = records[group.start * @record_size..group.end * @record_size]
      var place = group.place
      if @choose_parts(own, edit place, group.range, edit spare) is some(parts) {
        edit positions = order[group.start..group.end]
        counts = @split(edit own, edit positions, place, parts, is_fresh, edit spare)
        @add_large_parts(
          records,
          Group { ..group, place },
          parts,
          counts,
          edit backlog,
          edit waiting,
        )
        is_fresh = false
      }

      next = backlog.pop(waiting)
    }
  })

  if is_fresh {
    for position in 0..order.size { order[position] = u64(position) }
  }
}

inline fn Plan.table(self, records: [u8]) -> Table {
  Table { records, record_size: @record_size, keys: @keys }
}

// Adds the parts of a group that were too large for its split to sort.
fn Plan.add_large_parts(
  self,
  records: [u8],
  group: Group,
  parts: Parts,
  counts: Counts,
  edit backlog: Backlog,
  edit waiting: [u8],
) {
  var end = group.start
  for part, count in counts[..parts.count] {
    start = end
    end += count
    if count <= @capacity { continue }

    var large = Group { start, end, place: group.place }
    (low, high) = parts.range(part)
    if low == high {
      large.place = @table(records).advance(group.place, 8, start)
    } else if count > (group.end - group.start) / 2 {
      (known_low, known_high) = group.range else (low, high)
      large.range = (max(low, known_low), min(high, known_high))
    }

    backlog.push(large, edit waiting)
  }
}

// Chooses parts from a sample of the records, and may first advance `place` past what they all
// share. Returns none if they tie to the end.
//
// If a sample has put most of them in one part, `range` has its words. That's then divided evenly,
// so that no arrangement of records can make it shrink slowly.
fn Plan.choose_parts(
  self,
  records: [u8],
  edit place: Place,
  range: (u64, u64)?,
  edit scratch: [u8],
) -> Parts? {
  table = @table(records)
  most = @part_count(table.count())
  var words = [u64(0); samples_per_part * max_parts]
  edit sample = words[..samples_per_part * most]

  if range is some((low, high)) {
    step = u64.max_value() / u64(sample.size)
    for k, edit word in sample { word = low + (high - low).mul_high(u64(k) * step) }
    return Parts.new(sample, most)
  }

  while place.key < @keys.size {
    take_sample(table, place, edit sample, edit scratch)
    has_common_byte = (sample[0] ^ sample[sample.size - 1]) >> 56 == 0
    if not has_common_byte or not is_crowded(sample) { return Parts.new(sample, most) }

    unshared = skip_shared(table, place)
    if unshared == place { return Parts.new(sample, most) }
    place = unshared
  }

  none
}

// Fills the sample with the sorted words of records from all over the table.
fn take_sample(table: Table, place: Place, edit sample: [u64], edit scratch: [u8]) {
  var loaded = new_batch()
  for k in 0..sample.size {
    table.read_words(place, sample_position(k, table.count()), edit sample[k..k + 1], edit loaded)
  }

  var counters = radix.new_counters()
  radix.sort_entries(edit sample, 0, edit scratch, edit counters)
}

// These are the multiples of the golden ratio, which don't keep step with any period in the data.
fn sample_position(k: Size, count: Size) -> Size {
  Size((u64(k) *% 0x9e37_79b9_7f4a_7c15).mul_high(u64(count)))
}

// Returns whether one word takes up so much of a sorted sample that its part would be split again.
fn is_crowded(sample: [u64]) -> Bool {
  reach = sample.size / min_parts
  for k in reach..sample.size {
    if sample[k] == sample[k - reach] { return true }
  }

  false
}

// Returns a place that all the records tie until. It's `place` only if they differ in its byte.
fn skip_shared(table: Table, place: Place) -> Place {
  var shared = 8 * max_shared_words, words = new_batch(), loaded = new_batch(), first = [u64(0)]
  for start in 0..table.count() by words.size {
    edit batch = words[..min(words.size, table.count() - start)]
    var at = place, offset = 0
    while offset < shared and at.key < table.keys.size {
      table.read_words(at, 0, edit first, edit loaded)
      table.read_words(at, start, edit batch, edit loaded)

      var varying: u64 = 0
      for k, word in batch {
        table.records.prefetch((start + batch.size + k) * table.record_size)
        varying |= word ^ first[0]
      }

      if varying != 0 { shared = min(shared, offset + varying.leading_zeros() / 8) }
      (at, offset) = (table.advance(at, 8, 0), offset + 8)
    }

    if shared == 0 { break }
  }

  var unshared = place
  for offset in 0..shared by 8 {
    unshared = table.advance(unshared, min(shared - offset, 8), 0)
  }

  unshared
}

// Puts the records in order of part, and sorts each part that's within the capacity.
fn Plan.split(
  self,
  edit records: [u8],
  edit order: [u64],
  place: Place,
  parts: Parts,
  is_fresh: Bool,
  edit scratch: [u8],
) -> Counts {
  deal: ProofOnly<Deal> =
    proof_only(Deal { records: [], positions: [], labels: [], page_bits: 0, part_count: 1 })
  var paged = Pages.new(order.size, @record_size, @page_bits, parts.count)
  var counts: Counts = [0; max_parts]
  divide(
    edit scratch,
    paged.firsts_size(),
    paged.books_size(),
    (edit firsts, edit books, edit spare) => {
      counts = paged.deal(
        edit records,
        edit order,
        is_fresh,
        @keys,
        place,
        parts,
        edit firsts,
        edit books,
        deal,
      )
      var end = order.size
      for part, count in reverse counts[..parts.count] {
        start = end - count
        paged.collect(edit records, edit order, part, start, count, firsts, edit books, deal)
        if 1 < count <= @capacity {
          edit own = records[start * @record_size..end * @record_size]
          (low, high) = parts.range(part)
          unshared = @table(own).advance(place, (low ^ high).leading_zeros() / 8, 0)
          @sort_part(edit own, edit order[start..end], unshared, edit spare)
        }

        end = start
      }
    },
  )

  counts
}

// Sorts records that were just collected, and so are in the cache, along with their positions.
simd fn Plan.sort_part(
  self,
  edit records: [u8],
  edit order: [u64],
  place: Place,
  edit scratch: [u8],
) {
  scratch.edit_split(8 * order.size, (edit positions, edit spare) => {
    for at, position in order { set_word(edit positions, at, position) }
    ordering.find_order(@table(records), place, edit order, edit spare)

    edit sources = spare[..4 * order.size]
    for at, edit entry in order {
      sources.store_le32(4 * at, u32(entry))
      entry = word_at(positions, Size(entry))
    }

    move_cached(edit records, @record_size, edit sources)
  })
}
