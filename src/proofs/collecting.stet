// Terms and lemmas for the proof that the pages are collected, and that none is written over first.

part of pages

spec data Books { homes: [u64], tenants: [u64], vacancies: [u64] }

spec fn books_of(books: [u8]) -> Books {
  opaque

  claim result.homes.size == books.size / 24
    and result.tenants.size == books.size / 24
    and result.vacancies.size == books.size / 24

  (words, count) = (words_of(books), books.size / 24)
  Books {
    homes: words[..count],
    tenants: words[count..2 * count],
    vacancies: words[2 * count..3 * count],
  }
}

spec fn Books.of(self, book: Book) -> [u64] {
  match book {
    :homes => @homes
    :tenants => @tenants
    :vacancies => @vacancies
  }
}

spec fn Books.with_entry(self, book: Book, index: Int, number: u64) -> Books {
  require 0 <= index < @of(book).size

  match book {
    :homes => Books { ..self, homes: @homes.with_item_at(index, number) }
    :tenants => Books { ..self, tenants: @tenants.with_item_at(index, number) }
    :vacancies => Books { ..self, vacancies: @vacancies.with_item_at(index, number) }
  }
}

// Each of the `live` pages has a home of its own below `cleared`, and the other homes there are
// vacant.
spec fn are_kept(books: Books, live: Int, cleared: Int, stacked: Int) -> Bool {
  (homes, tenants, vacancies) = (books.homes, books.tenants, books.vacancies)
  0 <= live <= homes.size
    and 0 <= cleared <= homes.size
    and 0 <= stacked <= homes.size
    and tenants.size == homes.size
    and vacancies.size == homes.size
    and (every number in 0..live {
      homes[number] < cleared and tenants[Int(homes[number])] == number
    })
    and (every home in 0..cleared {
      live <= tenants[home] <= homes.size
        or (tenants[home] < live and homes[Int(tenants[home])] == home)
    })
    and every j in 0..stacked {
      vacancies[j] < homes.size
        and (vacancies[j] >= cleared or tenants[Int(vacancies[j])] >= live)
        and every i in 0..j { vacancies[i] != vacancies[j] }
    }
}

// Every vacant home below `limit` is on the stack.
spec fn are_listed(books: Books, live: Int, limit: Int, stacked: Int) -> Bool {
  limit <= books.tenants.size and stacked <= books.vacancies.size and every home in 0..limit {
    books.tenants[home] < live or any at in 0..stacked { books.vacancies[at] == home }
  }
}

spec fn are_numbered(books: Books, owners: [Int], done: Int) -> Bool {
  done <= books.tenants.size and every home in 0..done {
    number = destination(owners, home)
    0 <= number < owners.size
      and number < books.homes.size
      and books.tenants[home] == number
      and books.homes[number] == home
  }
}

spec fn are_vacant(books: Books, start: Int, end: Int) -> Bool {
  0 <= start
    and end <= books.tenants.size
    and end <= books.vacancies.size
    and (every home in start..end { books.tenants[home] == start })
    and every at in 0..end - start { books.vacancies[at] == start + at }
}

proof fn numbers_are_kept(books: Books, owners: [Int]) {
  spec count = books.homes.size

  require books.tenants.size == count,
    books.vacancies.size == count,
    are_numbered(books, owners, owners.size),
    are_vacant(books, owners.size, count)

  claim are_kept(books, owners.size, count, count - owners.size)
    and are_listed(books, owners.size, count, count - owners.size)
  claim every number in 0..owners.size { books.homes[number] == origin(owners, number) }

  prove every number in 0..owners.size {
    books.homes[number] == origin(owners, number)
      and books.homes[number] < owners.size
      and books.tenants[Int(books.homes[number])] == number
  } by {
    origin_is(owners, number)
  }

  prove every home in owners.size..count { books.vacancies[home - owners.size] == home }
}

// The last page's home becomes a vacancy.
proof fn page_is_vacated(books: Books, live: Int, cleared: Int, stacked: Int) {
  require are_kept(books, live, cleared, stacked),
    are_listed(books, live, cleared, stacked),
    live >= 1
  claim stacked < books.vacancies.size

  spec after = books.with_entry(:vacancies, stacked, books.homes[live - 1])
  claim are_kept(after, live - 1, cleared, stacked + 1)
    and are_listed(after, live - 1, cleared, stacked + 1)

  pigeonhole_in_range(
    books.vacancies[..stacked] + [books.homes[live - 1]],
    home => Int(home),
    0,
    books.homes.size,
  )
}

// There are more homes below `limit` than pages there, since one page is further on.
proof fn some_home_is_vacant(books: Books, live: Int, cleared: Int, stacked: Int, limit: Int) {
  require are_kept(books, live, cleared, stacked),
    are_listed(books, live, limit, stacked),
    0 <= live <= limit < cleared,
    books.tenants[cleared - 1] < live
  claim any at in 0..stacked { books.vacancies[at] < limit }

  if every home in 0..limit { books.tenants[home] < live } {
    spec numbers = books.tenants[..limit] + [books.tenants[cleared - 1]]

    pigeonhole_in_range(numbers, number => Int(number), 0, live)
  }
}

// The page in the last home has moved to the vacancy at `left` on the stack.
proof fn page_is_rehomed(
  after: Books,
  books: Books,
  live: Int,
  cleared: Int,
  stacked: Int,
  left: Int,
  limit: Int,
) {
  require are_kept(books, live, cleared, stacked),
    are_listed(books, live, limit, stacked),
    0 <= limit < cleared,
    books.tenants[cleared - 1] < live
  require 0 <= left < stacked,
    books.vacancies[left] < limit,
    every later in left + 1..stacked { books.vacancies[later] >= limit }

  spec (number, home) = (books.tenants[cleared - 1], books.vacancies[left])

  require after == books.with_entry(:tenants, home, number).with_entry(:homes, number, home)

  claim are_kept(after, live, cleared - 1, left) and are_listed(after, live, limit, left)
}

// Where the page with this number belongs, once it's collected.
spec fn Deal.page_start(self, number: Int) -> Int {
  opaque

  part = @owners().get(origin(@owners(), number)) else 0
  start_of(@labels, part) + (number - start_of(@owners(), part) + 1) * @page_size()
}

spec fn Deal.page_end(self, number: Int) -> Int {
  opaque

  claim result <= @page_start(number) + @page_size()

  part = @owners().get(origin(@owners(), number)) else 0
  min(@page_start(number) + @page_size(), start_of(@labels, part + 1))
}

// What belongs from `start` up to `end` is at `from`.
spec fn Deal.has_run(self, records: [[u8]], order: [u64], from: Int, start: Int, end: Int) -> Bool {
  opaque

  every at in start..end {
    @is_at(records, order, from + at - start, origin(@labels, at))
  }
}

spec fn Deal.has_page(self, records: [[u8]], order: [u64], home: Int, number: Int) -> Bool {
  opaque

  @has_run(records, order, home * @page_size(), @page_start(number), @page_end(number))
}

spec fn Deal.has_pages(self, records: [[u8]], order: [u64], homes: [u64], live: Int) -> Bool {
  live <= homes.size
    and every number in 0..live { @has_page(records, order, homes[number], number) }
}

spec fn Deal.has_firsts(self, records: [[u8]], positions: [u64]) -> Bool {
  opaque

  every part in 0..@part_count {
    start = start_of(@labels, part)
    @has_run(
      records,
      positions,
      part * @page_size(),
      start,
      min(start + @page_size(), start_of(@labels, part + 1)),
    )
  }
}

spec fn Pages.has_live_pages(self, deal: Deal, records: [u8], order: [u64], books: [u8]) -> Bool {
  @is_for(deal)
    and order.size == deal.labels.size
    and records.size == order.size * @record_size
    and books.size == @books_size()
    and are_kept(books_of(books), @live_count, @cleared, @vacancy_count)
    and deal.has_pages(items_of(records, @record_size), order, books_of(books).homes, @live_count)
}

proof fn Deal.part_has_pages(self, part: Int) {
  require @is_valid(), 0 <= part < @part_count

  spec count = start_of(@labels, part + 1) - start_of(@labels, part)
  claim count == tally(@labels, part, @labels.size) and start_of(@labels, part + 1) <= @labels.size
  claim start_of(@owners(), part + 1) == start_of(@owners(), part) + (count >> @page_bits)
  claim start_of(@owners(), part) <= start_of(@labels, part) >> @page_bits

  labels_follow(@owners(), part, part + 1, @owners().size)
  @last_page_is_partial(part)
  @pages_below(part, @labels.size)
}

proof fn Deal.page_of_part(self, part: Int, page: Int) {
  require @is_valid(),
    0 <= part < @part_count,
    1 <= page <= tally(@labels, part, @labels.size) >> @page_bits

  spec number = start_of(@owners(), part) + page - 1
  spec start = start_of(@labels, part) + page * @page_size()
  claim @page_start(number) == start
    and @page_end(number) == min(start + @page_size(), start_of(@labels, part + 1))
  claim start <= @page_end(number)
    and number < start >> @page_bits <= @page_end(number) >> @page_bits

  @part_has_pages(part)
  @home_is_opened(part, page, @labels.size)
  prove start >> @page_bits == (start_of(@labels, part) >> @page_bits) + page
}

// The slot that a record was dealt to, by the place where it belongs.
proof fn Deal.slot_of_origin(self, part: Int, page: Int, at: Int) {
  spec start = start_of(@labels, part) + page * @page_size()

  require @is_valid(),
    0 <= page,
    start <= at < start + @page_size(),
    at < start_of(@labels, part + 1)

  claim 0 <= origin(@labels, at) < @labels.size
    and (@slot_of(origin(@labels, at)) < 0) == (page == 0)
  claim @slot_of(origin(@labels, at))
    == (if page == 0 { part - @part_count } else { @home_for(part, page) }) * @page_size()
      + at
      - start

  origin_has_label(@labels, part, at)
  @slot_is_read(origin(@labels, at))
}

proof fn Deal.all_are_dealt(
  self,
  records: [[u8]],
  order: [u64],
  first_records: [[u8]],
  first_positions: [u64],
  homes: [u64],
) {
  require @is_valid(), @are_in_slots(records, order, first_records, first_positions, @labels.size)
  require @owners().size <= homes.size,
    every number in 0..@owners().size { homes[number] == origin(@owners(), number) }
  claim @has_pages(records, order, homes, @owners().size)
    and @has_firsts(first_records, first_positions)
  claim start_of(@owners(), @part_count) == @owners().size
    and start_of(@labels, @part_count) == @labels.size

  prove every number in 0..@owners().size { @has_page(records, order, homes[number], number) } by {
    @page_is_dealt(records, order, first_records, first_positions, number)
  }

  prove every part in 0..@part_count {
    start = start_of(@labels, part)
    @has_run(
      first_records,
      first_positions,
      part * @page_size(),
      start,
      min(start + @page_size(), start_of(@labels, part + 1)),
    )
  } by {
    @first_is_dealt(records, order, first_records, first_positions, part)
  }
}

proof fn Deal.first_is_dealt(
  self,
  records: [[u8]],
  order: [u64],
  first_records: [[u8]],
  first_positions: [u64],
  part: Int,
) {
  require @is_valid(), @are_in_slots(records, order, first_records, first_positions, @labels.size)

  spec start = start_of(@labels, part)
  spec end = min(start + @page_size(), start_of(@labels, part + 1))
  claim @has_run(first_records, first_positions, part * @page_size(), start, end)

  prove every place in start..end {
    @is_at(
      first_records,
      first_positions,
      part * @page_size() + place - start,
      origin(@labels, place),
    )
  } by {
    @slot_of_origin(part, 0, place)
  }
}

proof fn Deal.page_is_dealt(
  self,
  records: [[u8]],
  order: [u64],
  first_records: [[u8]],
  first_positions: [u64],
  number: Int,
) {
  require @is_valid(),
    @are_in_slots(records, order, first_records, first_positions, @labels.size),
    0 <= number < @owners().size
  claim @has_page(records, order, origin(@owners(), number), number)

  spec home = origin(@owners(), number)
  origin_is(@owners(), number)
  spec part = @owners()[home]
  spec page = number - start_of(@owners(), part) + 1
  spec (start, end) = (@page_start(number), @page_end(number))
  prove every place in start..end {
    @is_at(records, order, home * @page_size() + place - start, origin(@labels, place))
  } by {
    @slot_of_origin(part, page, place)
  }
}

// The `size` places from `to` on have what was at `from`.
spec fn is_copied(
  records: [[u8]],
  order: [u64],
  last_records: [[u8]],
  last_order: [u64],
  from: Int,
  to: Int,
  size: Int,
) -> Bool {
  records.size == last_records.size
    and order.size == last_order.size
    and order.size == records.size
    and 0 <= from
    and 0 <= to
    and from + size <= order.size
    and to + size <= order.size
    and every at in to..to + size {
      records[at] == last_records[at - to + from] and order[at] == last_order[at - to + from]
    }
}

proof fn Deal.page_is_copied(
  self,
  records: [[u8]],
  order: [u64],
  last_records: [[u8]],
  last_order: [u64],
  home: Int,
  new_home: Int,
  number: Int,
) {
  require @has_page(last_records, last_order, home, number),
    is_copied(
      records,
      order,
      last_records,
      last_order,
      home * @page_size(),
      new_home * @page_size(),
      @page_size(),
    )
  claim @has_page(records, order, new_home, number)
}

// The live pages are all before the places that have been cleared, so writing there spares them.
proof fn Deal.pages_stay(
  self,
  records: [[u8]],
  order: [u64],
  last_records: [[u8]],
  last_order: [u64],
  books: Books,
  live: Int,
  cleared: Int,
  stacked: Int,
) {
  require are_kept(books, live, cleared, stacked),
    @has_pages(last_records, last_order, books.homes, live)
  require is_copied(records, order, last_records, last_order, 0, 0, cleared * @page_size())
  claim @has_pages(records, order, books.homes, live)
}

proof fn Deal.page_is_moved(
  self,
  records: [[u8]],
  order: [u64],
  last_records: [[u8]],
  last_order: [u64],
  books: Books,
  live: Int,
  cleared: Int,
  stacked: Int,
  new_home: u64,
) {
  require are_kept(books, live, cleared, stacked),
    @has_pages(last_records, last_order, books.homes, live),
    new_home < cleared - 1
  require books.tenants[cleared - 1] < live,
    books.tenants[Int(new_home)] >= live,
    last_records.size == last_order.size,
    cleared * @page_size() <= last_order.size

  spec (from, to) = ((cleared - 1) * @page_size(), Int(new_home) * @page_size())
  spec homes = books.homes.with_item_at(books.tenants[cleared - 1], new_home)

  require is_written(records, last_records, to, last_records[from..from + @page_size()]),
    is_written(order, last_order, to, last_order[from..from + @page_size()])

  claim @has_pages(records, order, homes, live)

  prove every number in 0..live { @has_page(records, order, homes[number], number) } by {
    spec home = Int(books.homes[number])

    @page_is_copied(records, order, last_records, last_order, home, homes[number], number)
  }
}

proof fn Deal.run_is_collected(
  self,
  records: [[u8]],
  order: [u64],
  from_records: [[u8]],
  from_order: [u64],
  from: Int,
  start: Int,
  end: Int,
) {
  require @has_run(from_records, from_order, from, start, end),
    0 <= start <= end,
    end <= records.size,
    end <= order.size
  require 0 <= from, from + end - start <= from_records.size, from + end - start <= from_order.size
  require every at in start..end {
    records[at] == from_records[from + at - start] and order[at] == from_order[from + at - start]
  }

  claim @is_collected(records, order, start, end)
}

proof fn first_page_fits(part: Int, part_count: Int, page_size: Int, count: Int, record_size: Int) {
  require 0 <= part < part_count, 0 <= count <= page_size, record_size >= 1
  claim part * page_size + count <= part_count * page_size
  claim (part * page_size + count) * record_size <= part_count * page_size * record_size
}

spec fn Pages.has_vacancies(self, books: [u8], limit: Int) -> Bool {
  are_listed(books_of(books), @live_count, limit, @vacancy_count)
}

// The parts that have been collected can be rearranged, with no harm to the others.
pub proof fn Pages.collected_may_change(
  self,
  deal: Deal,
  records: [u8],
  order: [u64],
  last_records: [u8],
  last_order: [u64],
  firsts: [u8],
  books: [u8],
  part: Int,
) {
  spec start = start_of(deal.labels, part)
  spec (items, last_items) = (items_of(records, @record_size), items_of(last_records, @record_size))

  require @can_collect(deal, last_records, last_order, firsts, books, part),
    records.size == last_records.size,
    order.size == last_order.size
  require start <= items.size,
    start <= last_items.size,
    items[..start] == last_items[..start],
    order[..start] == last_order[..start]

  claim @can_collect(deal, records, order, firsts, books, part)

  item_count(last_records, @record_size, order.size)
  deal.pages_stay(
    items,
    order,
    last_items,
    last_order,
    books_of(books),
    @live_count,
    @cleared,
    @vacancy_count,
  )
}
