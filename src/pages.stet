// Splits records into parts in place, and keeps their order within each part.
//
// Each record is dealt to its part's current page. A part's first page is in scratch memory, and
// the others reuse pages of the array that have been read. Then the parts are collected from the
// last to the first, and whatever pages are where one belongs move to where its own were. Each
// record's original position goes along with it, in the same page of the order.

import ./items { copy_bytes_within, copy_item, copy_item_within, prefetch_item, with_size }
import ./keys { Key }
import ./parts { Parts, max_parts }
import ./scratch { int_at, set_int, set_word, word_at }
import ./tables { Place, Table, batch_size, new_batch }

// How many slots ahead the records are fetched.
const lookahead = 20

// The same for whole pages, as they're collected.
const pages_ahead = 2

pub type Counts = [Size; max_parts]

// Three tables follow the pages around, with a word in each for every page of the array.
// - `homes` has where each page is. Pages are numbered in order of part, and then of age.
// - `tenants` has the number of the page that's in each place, or while dealing, its part.
// - `vacancies` is a stack of the places that are free.
type Book = homes | tenants | vacancies

pub type Pages {
  record_size: Size,
  // A page has 2^page_bits records.
  page_bits: Int,
  part_count: Size,
  page_count: Size,
  // The pages with lower numbers than this haven't been collected.
  live_count: Size = 0,
  // The places from here on have been cleared for collected records.
  cleared: Size,
  vacancy_count: Size = 0,
} where 0 <= page_bits <= 16 and part_count <= max_parts

pub fn Pages.new(count: Size, record_size: Size, page_bits: Int, part_count: Size) -> Pages {
  page_count = count >> page_bits
  Pages { record_size, page_bits, part_count, page_count, cleared: page_count }
}

// The scratch memory has the first pages' records, then their positions, and then the three tables.
pub fn Pages.scratch_needed(self) -> Size { @book_start(:vacancies) + 8 * @page_count }

inline fn Pages.positions_start(self) -> Size { (@part_count << @page_bits) * @record_size }

inline fn Pages.book_start(self, book: Book) -> Size {
  @positions_start() + 8 * (@part_count << @page_bits) + 8 * @page_count * Int(book)
}

inline fn Pages.get(self, scratch: [u8], book: Book, index: Size) -> Size {
  int_at(scratch[@book_start(book)..], index)
}

inline fn Pages.set(self, edit scratch: [u8], book: Book, index: Size, number: Size) {
  set_int(edit scratch[@book_start(book)..], index, number)
}

// Deals each record to the part that has its word of rank at `place`, and returns the parts' sizes.
// If `is_fresh`, the order hasn't been filled in, and each record is at its original position.
pub fn Pages.deal(
  edit self,
  edit records: [u8],
  edit order: [u64],
  is_fresh: Bool,
  keys: [Key],
  place: Place,
  parts: Parts,
  edit scratch: [u8],
) -> Counts {
  var dealer = Dealer { page_bits: @page_bits }
  for part in 0..@part_count {
    dealer.next_slots[part] = (part - @part_count) * (1 << @page_bits)
  }

  var words = new_batch(), loaded = new_batch(), slots: Slots = [0; batch_size]
  for first in 0..order.size by batch_size {
    count = min(batch_size, order.size - first)
    table = Table { records, record_size: @record_size, keys }
    table.read_words(place, first, edit words[..count], edit loaded)
    dealer.choose_slots(parts, words[..count], edit slots, edit scratch[@book_start(:tenants)..])
    @copy_to_slots(edit records, edit order, is_fresh, first, slots[..count], edit scratch)
  }

  var counts: Counts = [0; max_parts]
  for home in 0..dealer.used_count { counts[@get(scratch, :tenants, home)] += 1 << @page_bits }
  for part in 0..@part_count {
    counts[part] += dealer.next_slots[part] & ((1 << @page_bits) - 1)
  }

  @number_pages(counts, dealer.used_count, edit scratch)
  counts
}

// A slot is a position in the array. Those below zero are in the first pages, and count from their
// end.
type Slots = [Int; batch_size]

type Dealer { page_bits: Int, next_slots: [Int; max_parts] = [0; max_parts], used_count: Size = 0 }
  where 0 <= page_bits <= 16

// Gives each word the next slot of its part.
simd fn Dealer.choose_slots(
  edit self,
  parts: Parts,
  words: [u64],
  edit slots: Slots,
  edit tenants: [u8],
) {
  require words.size <= batch_size

  page_mask = (1 << @page_bits) - 1
  parts.classify(words, (k, part) => {
    slot = @next_slots[part]
    next = slot + 1
    (slots[k], @next_slots[part]) = (slot, next)

    // No more pages have been filled than read, so there's one to reuse.
    if next & page_mask == 0 {
      @next_slots[part] = @used_count << @page_bits
      set_int(edit tenants, @used_count, part)
      @used_count += 1
    }
  })
}

// Copies the records from `first` on, and meanwhile fetches the next batch.
simd fn Pages.copy_to_slots(
  self,
  edit records: [u8],
  edit order: [u64],
  is_fresh: Bool,
  first: Size,
  slots: [Int],
  edit scratch: [u8],
) {
  (first_slots, positions_start) = (@part_count << @page_bits, @positions_start())
  with_size(@record_size, size => {
    for k, slot in slots {
      at = first + k
      for ahead in 0..size by 64 { records.prefetch((at + batch_size) * size + ahead) }
      if slots.get(k + lookahead) is some(coming) {
        prefetch_item(records, coming * size, size)
        order.prefetch(coming)
      }

      position = if is_fresh { u64(at) } else { order[at] }
      if slot >= 0 {
        copy_item_within(edit records, at, slot, size)
        order[slot] = position
      } else {
        copy_item(records, at, edit scratch, first_slots + slot, size)
        set_word(edit scratch[positions_start..], first_slots + slot, position)
      }
    }
  })
}

fn Pages.number_pages(edit self, counts: Counts, used_count: Size, edit scratch: [u8]) {
  var next_numbers = [0; max_parts]
  for part in 0..@part_count {
    next_numbers[part] = @live_count
    @live_count += counts[part] >> @page_bits
  }

  for home in 0..used_count {
    edit number = next_numbers[@get(scratch, :tenants, home)]
    @set(edit scratch, :tenants, home, number)
    @set(edit scratch, :homes, number, home)
    number += 1
  }

  for home in used_count..@page_count {
    @set(edit scratch, :tenants, home, used_count)
    @add_vacancy(edit scratch, home)
  }
}

inline fn Pages.add_vacancy(edit self, edit scratch: [u8], home: Size) {
  @set(edit scratch, :vacancies, @vacancy_count, home)
  @vacancy_count += 1
}

// Puts a part's `count` records together, from position `start` on. All the later parts have to
// have been collected already.
pub simd fn Pages.collect(
  edit self,
  edit records: [u8],
  edit order: [u64],
  part: Size,
  start: Size,
  count: Size,
  edit scratch: [u8],
) {
  (record_size, page_records) = (@record_size, 1 << @page_bits)

  // The last page is only partly filled, and may be empty.
  for page in reverse 1..=count >> @page_bits {
    target = start + page * page_records
    @clear_from(edit records, edit order, target, edit scratch)

    @live_count -= 1
    home = @get(scratch, :homes, @live_count)
    coming = @get(scratch, :homes, max(@live_count - pages_ahead, 0))
    @copy_page(
      edit records,
      edit order,
      home,
      target,
      min(page_records, start + count - target),
      coming,
    )
    @add_vacancy(edit scratch, home)
  }

  @clear_from(edit records, edit order, start, edit scratch)
  (first_slot, first_count) = (part * page_records, min(count, page_records))
  first_records = scratch[first_slot * record_size..][..first_count * record_size]
  records[start * record_size..][..first_records.size].copy_from(first_records)
  for k in 0..first_count {
    order[start + k] = word_at(scratch[@positions_start()..], first_slot + k)
  }
}

// Moves away any pages that have records from position `start` on. There's room for them, because
// each part that's left has as many whole pages before there as it has pages in the array.
inline fn Pages.clear_from(
  edit self,
  edit records: [u8],
  edit order: [u64],
  start: Size,
  edit scratch: [u8],
) {
  limit = start >> @page_bits
  for home in reverse limit..@cleared {
    number = @get(scratch, :tenants, home)
    if number >= @live_count { continue }

    // The newest vacancy is still in the cache. Any that have since been cleared are dropped.
    var new_home = limit
    while new_home >= limit {
      @vacancy_count -= 1
      new_home = @get(scratch, :vacancies, @vacancy_count)
    }

    @set(edit scratch, :tenants, new_home, number)
    @set(edit scratch, :homes, number, new_home)
    @copy_page(
      edit records,
      edit order,
      home,
      new_home << @page_bits,
      1 << @page_bits,
      max(home - pages_ahead, 0),
    )
  }

  @cleared = limit
}

// Copies the first `count` records of a page to position `target`, and meanwhile fetches another.
inline fn Pages.copy_page(
  self,
  edit records: [u8],
  edit order: [u64],
  home: Size,
  target: Size,
  count: Size,
  coming: Size,
) {
  (source, ahead) = (home << @page_bits, coming << @page_bits)
  for done in 0..count - 7 by 8 {
    order.prefetch(ahead + done)
    order.copy_items(source + done, target + done, 8)
  }

  order.prefetch(ahead + count - 1)
  if count % 8 != 0 {
    order.copy_items(source + count / 8 * 8, target + count / 8 * 8, count % 8)
  }

  (from, to, fetched) = (source * @record_size, target * @record_size, ahead * @record_size)
  size = count * @record_size
  for done in 0..size - 63 by 64 {
    records.prefetch(fetched + done)
    copy_bytes_within(edit records, from + done, to + done, 64)
  }

  records.prefetch(fetched + size - 1)
  if size % 64 != 0 {
    records.copy_items(from + size / 64 * 64, to + size / 64 * 64, size % 64)
  }
}
