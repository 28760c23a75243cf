// Splits records into parts in place, and keeps their order within each part.
//
// Each record is dealt to its part's current page. A part's first page is in scratch memory, and
// the others reuse pages of the array that have been read. Then the parts are collected from the
// last to the first, and whatever pages are where one belongs move to where its own were. Each
// record's original position goes along with it, in the same page of the order.

part proofs/dealing, proofs/collecting

import ./item_laws { is_same_from, is_written, item_count, items_of_slice, items_written }
import ./items {
  copy_bytes_within, copy_item, copy_item_within, copy_run, prefetch_item, with_size,
}
import ./keys { Key, are_valid }
import ./parts { Parts, max_parts }
import ./rank_strings { positions_from, ranks_of }
import ./rules { items_of }
import ./scratch { int_at, set_int, set_word, word_at, words_of }
import ./strings { piece_is_word, word_of }
import ./tables { Place, Table, batch_size, new_batch }
import ./tallies {
  destination, labels_between, labels_follow, next_is_free, origin, origin_has_label, origin_is,
  origin_of_destination, start_of, tally, tally_below,
}

// Larger records than this are quicker to sort without a split.
pub const max_record_size = 256

// How many slots ahead the records are fetched.
const lookahead = 20

// The same for whole pages, as they're collected.
const pages_ahead = 2

pub type Counts = [Size; max_parts]

// Three tables follow the pages around, with a word in each for every page of the array.
// - `homes` has where each page is. Pages are numbered in order of part, and then of age.
// - `tenants` has the number of the page that's in each place, or while dealing, its part.
// - `vacancies` is a stack of the places that are free.
type Book = homes | tenants | vacancies

pub type Pages {
  record_size: Size,
  // A page has 2^page_bits records.
  page_bits: Int,
  part_count: Size,
  page_count: Size,
  // The pages with lower numbers than this haven't been collected.
  live_count: Size = 0,
  // The places from here on have been cleared for collected records.
  cleared: Size,
  vacancy_count: Size = 0,
} where 0 <= page_bits <= 16 and part_count <= max_parts and record_size <= max_record_size

// What a split has to do, for its proof. Each record comes with its position, and is labeled with
// its part.
pub spec data Deal {
  records: [[u8]],
  positions: [u64],
  labels: [Int],
  page_bits: Int,
  part_count: Int,
} where 0 <= page_bits <= 16

pub spec fn Deal.is_valid(self) -> Bool {
  @records.size == @labels.size
    and @positions.size == @labels.size <= 1 << 56
    and 1 <= @part_count <= max_parts
    and every label in @labels { 0 <= label < @part_count }
}

// The places from `start` up to `end` have what belongs there once the parts are collected.
pub spec fn Deal.is_collected(self, records: [[u8]], order: [u64], start: Int, end: Int) -> Bool {
  every at in start..end { @is_at(records, order, at, origin(@labels, at)) }
}

// This place has the record that was dealt as number `source`, along with its position.
pub spec fn Deal.is_at(self, records: [[u8]], order: [u64], at: Int, source: Int) -> Bool {
  0 <= at < records.size
    and at < order.size
    and 0 <= source < @records.size
    and source < @positions.size
    and records[at] == @records[source]
    and order[at] == @positions[source]
}

pub spec fn Pages.is_for(self, deal: Deal) -> Bool {
  deal.is_valid()
    and @page_bits == deal.page_bits
    and @part_count == deal.part_count
    and @record_size >= 1
    and @page_count == deal.labels.size >> @page_bits
}

// The parts from `part` on have been collected, and the others can be.
pub spec fn Pages.can_collect(
  self,
  deal: Deal,
  records: [u8],
  order: [u64],
  firsts: [u8],
  books: [u8],
  part: Int,
) -> Bool {
  firsts.size == @firsts_size()
    and @live_count == start_of(deal.owners(), part)
    and @cleared == start_of(deal.labels, part) >> @page_bits
    and @has_live_pages(deal, records, order, books)
    and @has_vacancies(books, @cleared)
    and deal.has_firsts(
      items_of(firsts[..@positions_start()], @record_size),
      words_of(firsts[@positions_start()..]),
    )
}

pub fn Pages.new(count: Size, record_size: Size, page_bits: Int, part_count: Size) -> Pages {
  require 0 <= page_bits <= 16, part_count <= max_parts, record_size <= max_record_size

  page_count = count >> page_bits
  Pages { record_size, page_bits, part_count, page_count, cleared: page_count }
}

// A split needs two areas of scratch memory. `firsts` has the first pages' records, and then their
// positions. `books` has the three tables.
pub inline fn Pages.firsts_size(self) -> Size {
  @positions_start() + 8 * (@part_count << @page_bits)
}

pub inline fn Pages.books_size(self) -> Int { 3 * 8 * @page_count }

inline fn Pages.positions_start(self) -> Size { (@part_count << @page_bits) * @record_size }

inline fn Pages.get(self, books: [u8], book: Book, index: Size) -> Size {
  proved require books.size == @books_size(),
    index < @page_count,
    books_of(books).of(book)[index] <= 1 << 56
  claim result == books_of(books).of(book)[index]

  int_at(books, @page_count * Int(book) + index)
}

inline fn Pages.set(self, edit books: [u8], book: Book, index: Size, number: Size) {
  proved require books.size == @books_size(), index < @page_count
  claim books_of(books) == books_of(old books).with_entry(book, index, u64(number))

  set_int(edit books, @page_count * Int(book) + index, number)
}

// Deals each record to the part that has its word of rank at `place`, and returns the parts' sizes.
// If `is_fresh`, the order hasn't been filled in, and each record is at its original position.
pub fn Pages.deal(
  edit self,
  edit records: [u8],
  edit order: [u64],
  is_fresh: Bool,
  keys: [Key],
  place: Place,
  parts: Parts,
  edit firsts: [u8],
  edit books: [u8],
  deal: ProofOnly<Deal>,
) -> Counts {
  spec ranks = ranks_of(deal.records, keys)

  proved require @is_for(deal),
    @live_count == 0,
    @vacancy_count == 0,
    @cleared == @page_count,
    firsts.size == @firsts_size(),
    books.size == @books_size()
  proved require records.size == order.size * @record_size,
    deal.records == items_of(records, @record_size)
  proved require deal.positions == if is_fresh { positions_from(0, order.size) } else { order }
  proved require are_valid(keys, @record_size),
    place.is_in(keys),
    every rank in ranks { place.is_open(rank, keys) }
  proved require parts.are_valid(),
    every at in 0..ranks.size {
      deal.labels[at] == parts.part_for(word_of(ranks[at], place.offset(keys)))
    }

  claim @can_collect(deal, records, order, firsts, books, @part_count) and @has_layout_of(old self)
  claim every part in 0..@part_count { result[part] == tally(deal.labels, part, order.size) }

  var dealer = Dealer { page_bits: @page_bits }
  for part in 0..@part_count {
    invariant dealer.page_bits == @page_bits
      and dealer.used_count == 0
      and every done in 0..part { dealer.next_slots[done] == deal.slot_for(done, 0) }

    dealer.next_slots[part] = (part - @part_count) * (1 << @page_bits)
  }

  positions_start = @positions_start()
  var words = new_batch(), loaded = new_batch(), slots: Slots = [0; batch_size]
  for first in 0..order.size by batch_size {
    spec done = min(first, order.size)

    invariant @has_copied(
      deal,
      records,
      order,
      is_fresh,
      firsts[..positions_start],
      firsts[positions_start..],
      done,
    )

    count = min(batch_size, order.size - first)
    proof items_of_slice(records, @record_size, first, order.size)
    unread = Table { records: records[first * @record_size..], record_size: @record_size, keys }
    prove unread.ranks() == ranks[first..]
    unread.read_words(place, 0, edit words[..count], edit loaded)
    prove every k in 0..count { deal.labels[first + k] == parts.part_for(words[k]) } by {
      piece_is_word(words[k], ranks[first + k], place.offset(keys))
    }

    dealer.choose_slots(
      self,
      parts,
      words[..count],
      edit slots,
      edit books,
      deal,
      proof_only(first),
    )
    @copy_to_slots(
      edit records,
      edit order,
      is_fresh,
      first,
      slots[..count],
      edit firsts[..positions_start],
      edit firsts[positions_start..],
      deal,
    )
  }

  counts = @count_parts(dealer, books, deal)
  @number_pages(counts, dealer.used_count, edit books, deal)
  proof deal.all_are_dealt(
    items_of(records, @record_size),
    order,
    items_of(firsts[..positions_start], @record_size),
    words_of(firsts[positions_start..]),
    books_of(books).homes,
  )
  counts
}

pub spec fn Pages.has_layout_of(self, other: Pages) -> Bool {
  @record_size == other.record_size
    and @page_bits == other.page_bits
    and @part_count == other.part_count
    and @page_count == other.page_count
}

// A slot is a position in the array. Those below zero are in the first pages, and count from their
// end.
type Slots = [Int; batch_size]

type Dealer { page_bits: Int, next_slots: [Int; max_parts] = [0; max_parts], used_count: Size = 0 }
  where 0 <= page_bits <= 16

// Gives each word the next slot of its part.
simd fn Dealer.choose_slots(
  edit self,
  pages: Pages,
  parts: Parts,
  words: [u64],
  edit slots: Slots,
  edit books: [u8],
  deal: ProofOnly<Deal>,
  first: ProofOnly<Int>,
) {
  require words.size <= batch_size
  proved require pages.is_for(deal),
    books.size == pages.books_size(),
    parts.are_valid(),
    0 <= first,
    first + words.size <= deal.labels.size
  proved require @has_dealt(deal, books_of(books).tenants, first),
    every k in 0..words.size { deal.labels[first + k] == parts.part_for(words[k]) }
  claim @has_dealt(deal, books_of(books).tenants, first + words.size)
  claim every k in 0..words.size { slots[k] == deal.slot_of(first + k) }

  page_mask = (1 << @page_bits) - 1
  parts.with_depth(depth => {
    for k, word in words {
      invariant @has_dealt(deal, books_of(books).tenants, first + k)
      invariant every done in 0..k { slots[done] == deal.slot_of(first + done) }

      proof {
        deal.slot_is_next(first + k)
        deal.slot_is_free(first + k)
      }

      part = parts.part_of(word, depth)
      slot = @next_slots[part]
      next = slot + 1
      (slots[k], @next_slots[part]) = (slot, next)

      // No more pages have been filled than read, so there's one to reuse.
      if next & page_mask == 0 {
        @next_slots[part] = @used_count << @page_bits
        pages.set(edit books, :tenants, @used_count, part)
        @used_count += 1
      }
    }
  })
}

// Copies the records from `first` on, and meanwhile fetches the next batch.
simd fn Pages.copy_to_slots(
  self,
  edit records: [u8],
  edit order: [u64],
  is_fresh: Bool,
  first: Size,
  slots: [Int],
  edit first_records: [u8],
  edit first_positions: [u8],
  deal: ProofOnly<Deal>,
) {
  proved require first_records.size == @positions_start(),
    first_positions.size == 8 * (@part_count << @page_bits)
  proved require @is_for(deal),
    first + slots.size <= order.size,
    every k in 0..slots.size { slots[k] == deal.slot_of(first + k) }
  proved require @has_copied(deal, records, order, is_fresh, first_records, first_positions, first)
  claim @has_copied(
    deal,
    records,
    order,
    is_fresh,
    first_records,
    first_positions,
    first + slots.size,
  )

  first_slots = @part_count << @page_bits
  proof item_count(first_records, @record_size, first_slots)
  with_size(@record_size, size => {
    for k, slot in slots {
      invariant @has_copied(
        deal,
        records,
        order,
        is_fresh,
        first_records,
        first_positions,
        first + k,
      )
      invariant items_of(first_records, size).size == first_slots

      at = first + k
      for ahead in 0..size by 64 { records.prefetch((at + batch_size) * size + ahead) }
      if slots.get(k + lookahead) is some(coming) {
        prefetch_item(records, coming *% size, size)
        order.prefetch(coming)
      }

      proof deal.slot_is_free(at)
      position = if is_fresh { u64(at) } else { order[at] }
      if slot >= 0 {
        copy_item_within(edit records, at, slot, size)
        order[slot] = position
      } else {
        copy_item(records, at, edit first_records, first_slots + slot, size)
        set_word(edit first_positions, first_slots + slot, position)
      }
    }
  })
}

fn Pages.count_parts(self, dealer: Dealer, books: [u8], deal: ProofOnly<Deal>) -> Counts {
  spec owners = deal.owners()

  proved require @is_for(deal),
    books.size == @books_size(),
    dealer.has_dealt(deal, books_of(books).tenants, deal.labels.size)
  claim every part in 0..@part_count { result[part] == tally(deal.labels, part, deal.labels.size) }

  proof deal.owners_are_parts()
  var counts: Counts = [0; max_parts]
  for home in 0..dealer.used_count {
    invariant every part in 0..@part_count {
      counts[part] == tally(owners, part, home) * (1 << @page_bits)
    }

    counts[@get(books, :tenants, home)] += 1 << @page_bits
  }

  for part in 0..@part_count {
    invariant every other in 0..@part_count {
      counts[other]
        == if other < part {
          tally(deal.labels, other, deal.labels.size)
        } else {
          tally(owners, other, owners.size) * (1 << @page_bits)
        }
    }

    proof deal.last_page_is_partial(part)
    counts[part] += dealer.next_slots[part] & ((1 << @page_bits) - 1)
  }

  counts
}

fn Pages.number_pages(
  edit self,
  counts: Counts,
  used_count: Size,
  edit books: [u8],
  deal: ProofOnly<Deal>,
) {
  spec owners = deal.owners()

  proved require @is_for(deal),
    books.size == @books_size(),
    @live_count == 0,
    @vacancy_count == 0,
    @cleared == @page_count
  proved require used_count == owners.size, are_owners(books_of(books).tenants, owners, 0)
  proved require every part in 0..@part_count {
    counts[part] == tally(deal.labels, part, deal.labels.size)
  }

  claim @has_layout_of(old self) and @cleared == @page_count and @live_count == owners.size
  claim are_kept(books_of(books), @live_count, @cleared, @vacancy_count)
    and @has_vacancies(books, @cleared)
  claim every number in 0..owners.size { books_of(books).homes[number] == origin(owners, number) }

  proof deal.owners_are_parts()
  var next_numbers = [0; max_parts], number_count: Size = 0
  for part in 0..@part_count {
    invariant number_count == start_of(owners, part)
      and every done in 0..part { next_numbers[done] == start_of(owners, done) }

    proof {
      deal.last_page_is_partial(part)
      labels_follow(owners, part, part + 1, owners.size)
    }

    next_numbers[part] = number_count
    number_count += counts[part] >> @page_bits
  }

  for home in 0..used_count {
    invariant every part in 0..@part_count {
      next_numbers[part] == start_of(owners, part) + tally(owners, part, home)
    }

    invariant are_owners(books_of(books).tenants, owners, home)
      and are_numbered(books_of(books), owners, home)

    proof next_is_free(owners, home)
    edit number = next_numbers[@get(books, :tenants, home)]
    @set(edit books, :tenants, home, number)
    @set(edit books, :homes, number, home)
    number += 1
  }

  for home in used_count..@page_count {
    invariant are_numbered(books_of(books), owners, used_count)
      and are_vacant(books_of(books), used_count, home)

    @set(edit books, :tenants, home, used_count)
    @set(edit books, :vacancies, home - used_count, home)
  }

  proof numbers_are_kept(books_of(books), owners)
  (@live_count, @vacancy_count) = (used_count, @page_count - used_count)
}

// Puts a part's `count` records together, from position `start` on. All the later parts have to
// have been collected already.
pub simd fn Pages.collect(
  edit self,
  edit records: [u8],
  edit order: [u64],
  part: Size,
  start: Size,
  count: Size,
  firsts: [u8],
  edit books: [u8],
  deal: ProofOnly<Deal>,
) {
  spec end = start + count
  spec before = items_of(old records, old @record_size)

  proved require @can_collect(deal, records, order, firsts, books, part + 1), part < @part_count
  proved require start == start_of(deal.labels, part), end == start_of(deal.labels, part + 1)
  claim @can_collect(deal, records, order, firsts, books, part) and @has_layout_of(old self)
  claim deal.is_collected(items_of(records, @record_size), order, start, end)
  claim is_same_from(items_of(records, @record_size), before, end)
    and is_same_from(order, old order, end)

  (record_size, page_records) = (@record_size, 1 << @page_bits)
  proof {
    item_count(records, record_size, order.size)
    deal.part_has_pages(part)
  }

  // The last page is only partly filled, and may be empty.
  for page in reverse 1..(count >> @page_bits) + 1 {
    spec done = min(start + page * page_records, end)

    invariant @has_layout_of(old self)
      and @live_count == start_of(deal.owners(), part) + page - 1
      and @cleared == done >> @page_bits
    invariant deal.is_collected(items_of(records, record_size), order, done, end)
    invariant is_same_from(items_of(records, record_size), before, end)
      and is_same_from(order, old order, end)

    proof deal.page_of_part(part, page)
    target = start + page * page_records
    @clear_from(edit records, edit order, target, edit books, deal)
    @collect_page(
      edit records,
      edit order,
      target,
      min(page_records, start + count - target),
      edit books,
      deal,
    )
  }

  @clear_from(edit records, edit order, start, edit books, deal)

  spec cleared_records = records
  spec cleared_order = order
  (first_slot, first_count) = (part * page_records, min(count, page_records))
  (first_records, first_positions) = (firsts[..@positions_start()], firsts[@positions_start()..])
  proof first_page_fits(part, @part_count, page_records, first_count, record_size)
  copy_run(first_records, first_slot, edit records, start, first_count, record_size)
  for k in 0..first_count {
    invariant is_written(
      order,
      cleared_order,
      start,
      words_of(first_positions)[first_slot..first_slot + k],
    )

    order[start + k] = word_at(first_positions, first_slot + k)
  }

  proof deal.pages_stay(
    items_of(records, record_size),
    order,
    items_of(cleared_records, record_size),
    cleared_order,
    books_of(books),
    @live_count,
    @cleared,
    @vacancy_count,
  )
  proof deal.run_is_collected(
    items_of(records, record_size),
    order,
    items_of(first_records, record_size),
    words_of(first_positions),
    first_slot,
    start,
    start + first_count,
  )
}

// Copies the page with the highest number that's left to `target`, which has been cleared for it.
inline fn Pages.collect_page(
  edit self,
  edit records: [u8],
  edit order: [u64],
  target: Size,
  count: Size,
  edit books: [u8],
  deal: ProofOnly<Deal>,
) {
  spec before = items_of(old records, old @record_size)

  proved require @has_live_pages(deal, records, order, books),
    @has_vacancies(books, @cleared),
    @live_count >= 1,
    @cleared << @page_bits <= target
  proved require target == deal.page_start(@live_count - 1),
    target + count == deal.page_end(@live_count - 1),
    target + count <= order.size
  claim @has_layout_of(old self) and @live_count == old @live_count - 1 and @cleared == old @cleared
  claim @has_live_pages(deal, records, order, books) and @has_vacancies(books, @cleared)
  claim deal.is_collected(items_of(records, @record_size), order, target, target + count)
  claim is_same_from(items_of(records, @record_size), before, target + count)
    and is_same_from(order, old order, target + count)

  proof page_is_vacated(books_of(books), @live_count, @cleared, @vacancy_count)
  @live_count -= 1
  home = @get(books, :homes, @live_count)
  coming = @get(books, :homes, max(@live_count - pages_ahead, 0))
  proof mul_monotonic(home + 1, @cleared, 1 << @page_bits)
  @copy_page(edit records, edit order, home, target, count, coming)
  proof deal.run_is_collected(
    items_of(records, @record_size),
    order,
    before,
    old order,
    home * deal.page_size(),
    target,
    target + count,
  )
  proof deal.pages_stay(
    items_of(records, @record_size),
    order,
    before,
    old order,
    books_of(books),
    @live_count + 1,
    @cleared,
    @vacancy_count,
  )

  @set(edit books, :vacancies, @vacancy_count, home)
  @vacancy_count += 1
}

// Moves away any pages that have records from position `start` on. There's room for them, because
// each part that's left has as many whole pages before there as it has pages in the array.
inline fn Pages.clear_from(
  edit self,
  edit records: [u8],
  edit order: [u64],
  start: Size,
  edit books: [u8],
  deal: ProofOnly<Deal>,
) {
  spec before = items_of(old records, old @record_size)

  proved require @has_live_pages(deal, records, order, books),
    @has_vacancies(books, @cleared),
    @live_count <= start >> @page_bits <= @cleared
  claim @has_layout_of(old self)
    and @live_count == old @live_count
    and @cleared == start >> @page_bits
  claim @has_live_pages(deal, records, order, books) and @has_vacancies(books, @cleared)
  claim is_same_from(items_of(records, @record_size), before, start)
    and is_same_from(order, old order, start)

  limit = start >> @page_bits
  while @cleared > limit {
    invariant @has_live_pages(deal, records, order, books) and @has_vacancies(books, limit)

    spec last_records = items_of(records, @record_size)
    spec last_order = order
    spec last_books = books_of(books)
    spec stacked = @vacancy_count
    @cleared -= 1
    home = @cleared
    number = @get(books, :tenants, home)
    if number >= @live_count { continue }

    // The newest vacancy is still in the cache. Any that have since been cleared are dropped.
    proof some_home_is_vacant(last_books, @live_count, home + 1, stacked, limit)
    var left = @vacancy_count - 1
    while @get(books, :vacancies, left) >= limit { left -= 1 }

    new_home = @get(books, :vacancies, left)
    @vacancy_count = left
    @set(edit books, :tenants, new_home, number)
    @set(edit books, :homes, number, new_home)
    proof {
      mul_monotonic(new_home + 1, limit, 1 << @page_bits)
      mul_monotonic(limit, home, 1 << @page_bits)
    }

    @copy_page(
      edit records,
      edit order,
      home,
      new_home << @page_bits,
      1 << @page_bits,
      max(home - pages_ahead, 0),
    )
    proof page_is_rehomed(books_of(books), last_books, @live_count, home + 1, stacked, left, limit)
    proof deal.page_is_moved(
      items_of(records, @record_size),
      order,
      last_records,
      last_order,
      last_books,
      @live_count,
      home + 1,
      stacked,
      u64(new_home),
    )
  }
}

// Copies the first `count` records of a page to position `target`, and meanwhile fetches another.
inline fn Pages.copy_page(
  self,
  edit records: [u8],
  edit order: [u64],
  home: Size,
  target: Size,
  count: Size,
  coming: Size,
) {
  spec first = home * (1 << @page_bits)
  spec before = items_of(old records, @record_size)

  proved require @record_size >= 1,
    records.size == order.size * @record_size,
    first + count <= order.size,
    target + count <= order.size
  proved require first + count <= target or target + count <= first
  claim before.size == order.size
    and is_written(items_of(records, @record_size), before, target, before[first..first + count])
  claim is_written(order, old order, target, (old order)[first..first + count])

  (source, ahead) = (home << @page_bits, coming <<% @page_bits)
  for line in 0..count / 8 {
    invariant is_written(order, old order, target, (old order)[source..source + 8 * line])

    order.prefetch(ahead +% 8 * line)
    order.copy_items(source + 8 * line, target + 8 * line, 8)
  }

  order.prefetch(ahead +% (count - 1))
  if count % 8 != 0 {
    order.copy_items(source + count / 8 * 8, target + count / 8 * 8, count % 8)
  }

  proof {
    item_count(records, @record_size, order.size)
    items_of_slice(records, @record_size, source, source + count)
  }

  proof if source + count <= target { mul_monotonic(source + count, target, @record_size) }

  (from, to, fetched) = (source * @record_size, target * @record_size, ahead *% @record_size)
  size = count * @record_size
  for line in 0..size / 64 {
    invariant is_written(records, old records, to, (old records)[from..from + 64 * line])

    records.prefetch(fetched +% 64 * line)
    copy_bytes_within(edit records, from + 64 * line, to + 64 * line, 64)
  }

  records.prefetch(fetched +% (size - 1))
  if size % 64 != 0 {
    records.copy_items(from + size / 64 * 64, to + size / 64 * 64, size % 64)
  }

  proof items_written(
    records,
    old records,
    @record_size,
    target,
    count,
    (old records)[from..from + size],
  )
}
