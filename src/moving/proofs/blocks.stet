// Terms and lemmas for the proof of the move by blocks. It's a counting sort of the positions,
// whose labels are the blocks that their items come from.

part of blocks

spec fn Plan.fits(self, items: [u8], order: [u64]) -> Bool {
  order.size == @count and is_order(order) and items.size == @count * @item_size
}

spec fn Plan.blocks_of(self, order: [u64]) -> [Int] {
  opaque

  claim result.size == order.size

  order.map(source => Int(source >> @block_bits))
}

spec fn Plan.block_start(self, block: Int) -> Int { min(block * (1 << @block_bits), @count) }

spec fn Plan.size_of(self, block: Int) -> Int { @block_start(block + 1) - @block_start(block) }

// The item that's at this place, once every block has been arranged.
spec fn Plan.arranged_at(self, originals: [[u8]], order: [u64], place: Int) -> [u8] {
  originals.get(order.get(origin(@blocks_of(order), place)) else 0) else []
}

// The item that a position takes from the arranged blocks.
spec fn Plan.needed(self, arranged: [[u8]], order: [u64], position: Int) -> [u8] {
  arranged.get(destination(@blocks_of(order), position)) else []
}

// The same, where each block starts `stride` bytes after the last.
spec fn Plan.item_for(self, blocks: [u8], stride: Int, order: [u64], position: Int) -> [u8] {
  opaque

  block = @blocks_of(order).get(position) else 0
  at = block * stride + tally(@blocks_of(order), block, position) * @item_size
  blocks.slice(at, at + @item_size) else []
}

// The cursors have passed the items for the positions before this one.
spec fn Plan.are_at(self, cursors: Cursors, stride: Int, order: [u64], position: Int) -> Bool {
  @block_count() <= max_blocks and every block in 0..@block_count() {
    cursors[block] == block * stride + tally(@blocks_of(order), block, position) * @item_size
  }
}

spec fn Plan.name_size(self) -> Int {
  if @block_bits <= short_name_bits { 2 } else { 4 }
}

spec fn Plan.name_at(self, list: [u8], at: Int) -> Int {
  if at < 0 or @name_size() * (at + 1) > list.size { return -1 }
  if @name_size() == 2 { list.load_le16(2 * at) } else { list.load_le32(4 * at) }
}

// The list names what the positions before `end` need from this block.
spec fn Plan.is_list(self, list: [u8], order: [u64], block: Int, end: Int) -> Bool {
  opaque

  labels = @blocks_of(order)
  every i in 0..min(end, order.size) {
    labels[i] != block or @name_at(list, tally(labels, block, i)) == order[i] - @block_start(block)
  }
}

spec fn Plan.follows_list(self, arranged: [[u8]], block: [[u8]], list: [u8], end: Int) -> Bool {
  end <= arranged.size and every at in 0..end {
    0 <= @name_at(list, at) < block.size and arranged[at] == block[@name_at(list, at)]
  }
}

spec fn Plan.is_arranged(self, items: [[u8]], originals: [[u8]], order: [u64], block: Int) -> Bool {
  @size_of(block) <= items.size and every at in 0..@size_of(block) {
    items[at] == @arranged_at(originals, order, @block_start(block) + at)
  }
}

proof fn Plan.blocks_cover(self) {
  claim @block_start(@block_count()) == @count
  claim every block in 0..@block_count() {
    @block_start(block) == block * (1 << @block_bits) and @size_of(block) >= 1
  }
}

// An order has each position once, so it has `limit` that are below any limit.
proof fn count_below(order: [u64], limit: Int) {
  require is_order(order), 0 <= limit <= order.size
  claim order.count(source => source < limit) == limit

  spec low = order.filter(source => source < limit)
  spec high = order.filter(source => source >= limit)
  pigeonhole_in_range(low, source => Int(source), 0, limit)
  pigeonhole_in_range(high, source => Int(source), limit, order.size)
}

proof fn Plan.sources_below(self, order: [u64], block: Int, end: Int) {
  require order.size == @count, is_order(order), 0 <= block, 0 <= end <= @count
  decreases end
  claim tally_below(@blocks_of(order), block, end)
    == order[..end].count(source => source < @block_start(block))

  if end > 0 { @sources_below(order, block, end - 1) }
}

proof fn Plan.block_starts(self, order: [u64], block: Int) {
  require order.size == @count, is_order(order), 0 <= block
  claim start_of(@blocks_of(order), block) == @block_start(block)

  count_below(order, @block_start(block))
}

proof fn Plan.source_in_block(self, order: [u64], position: Int) {
  require order.size == @count, is_order(order), 0 <= position < @count

  spec labels = @blocks_of(order)
  spec block = labels[position]
  claim block == order[position] >> @block_bits and 0 <= block < @block_count()
  claim @block_start(block) == block * (1 << @block_bits)
  claim order[position] & ((u64(1) << @block_bits) - 1) == order[position] - @block_start(block)
  claim tally(labels, block, position) < @size_of(block) <= 1 << @block_bits
  claim destination(labels, position) == @block_start(block) + tally(labels, block, position)

  destination_is(labels, position)
  @block_starts(order, block)
  @block_starts(order, block + 1)
}

proof fn Plan.block_items(self, items: [u8], order: [u64], block: Int) {
  require @fits(items, order), 0 <= block < @block_count()

  spec (start, end) = (@block_start(block), @block_start(block + 1))
  claim 0 <= start < end <= @count and start * @item_size == block * @block_size()
  claim end * @item_size == min((block + 1) * @block_size(), items.size)
  claim items_of(items, @item_size).size == @count
  claim items_of(items[start * @item_size..end * @item_size], @item_size)
    == items_of(items, @item_size)[start..end]
  claim (end * @item_size - start * @item_size) / @item_size == end - start

  @blocks_cover()
  items_of_slice(items, @item_size, start, end)
}

proof fn Plan.name_listed(
  self,
  lists: [u8],
  before: [u8],
  stride: Int,
  order: [u64],
  position: Int,
) {
  require order.size == @count, is_order(order), 0 <= position < @count, stride >= @list_size()
  require lists.size == @block_count() * stride, before.size == lists.size

  spec labels = @blocks_of(order)
  spec block = labels[position]
  spec at = block * stride + @name_size() * tally(labels, block, position)

  require 0 <= at, at + @name_size() <= lists.size
  require every i in 0..lists.size { at <= i < at + @name_size() or lists[i] == before[i] }
  require (if @name_size() == 2 { Int(lists.load_le16(at)) } else { Int(lists.load_le32(at)) })
    == order[position] - @block_start(block)
  require items_of(before, stride).size == @block_count()
  require every other in 0..@block_count() {
    @is_list(items_of(before, stride)[other], order, other, position)
  }

  claim items_of(lists, stride).size == @block_count()
  claim every other in 0..@block_count() {
    @is_list(items_of(lists, stride)[other], order, other, position + 1)
  }

  @source_in_block(order, position)
  item_count(lists, stride, @block_count())
  item_bytes(lists, stride, block)
  item_bytes(before, stride, block)
  spec list = items_of(lists, stride)[block]
  spec old_list = items_of(before, stride)[block]
  items_written(lists, before, stride, block, 1, list)
  prove every i in 0..position {
    labels[i] != block
      or @name_at(list, tally(labels, block, i)) == @name_at(old_list, tally(labels, block, i))
  } by {
    tally_grows(labels, block, i + 1, position)
  }

  prove @name_at(list, tally(labels, block, position)) == order[position] - @block_start(block)
  prove every other in 0..@block_count() {
    @is_list(items_of(lists, stride)[other], order, other, position + 1)
  } by {
    unfold @is_list(items_of(lists, stride)[other], order, other, position + 1)
    unfold @is_list(items_of(before, stride)[other], order, other, position)
  }
}

proof fn Plan.list_arranges(
  self,
  list: [u8],
  arranged: [[u8]],
  originals: [[u8]],
  order: [u64],
  block: Int,
) {
  require order.size == @count,
    is_order(order),
    originals.size == @count,
    0 <= block < @block_count()
  require @is_list(list, order, block, @count)
  require @follows_list(
    arranged,
    originals[@block_start(block)..@block_start(block + 1)],
    list,
    @size_of(block),
  )
  claim @is_arranged(arranged, originals, order, block)

  @block_starts(order, block)
  prove every at in 0..@size_of(block) {
    arranged[at] == @arranged_at(originals, order, @block_start(block) + at)
  } by {
    origin_has_label(@blocks_of(order), block, @block_start(block) + at)
  }
}

proof fn Plan.found_in_slot(
  self,
  slots: [u8],
  stride: Int,
  originals: [[u8]],
  order: [u64],
  position: Int,
) {
  require order.size == @count, is_order(order), originals.size == @count, 0 <= position < @count
  require stride >= 1, items_of(slots, stride).size >= @block_count()
  require every block in 0..@block_count() {
    @is_arranged(items_of(items_of(slots, stride)[block], @item_size), originals, order, block)
  }

  claim @item_for(slots, stride, order, position) == originals[Int(order[position])]

  spec labels = @blocks_of(order)
  spec block = labels[position]
  @source_in_block(order, position)
  origin_of_destination(labels, position)
  item_bytes(slots, stride, block)
  item_bytes(items_of(slots, stride)[block], @item_size, tally(labels, block, position))
}

// How far a merge in place has got. It has read the items for the positions before `end`.
spec data Progress { arranged: [[u8]], order: [u64], end: Int, placed: [Int] }

// The bytes start with the items for these positions.
spec fn Plan.is_merged(
  self,
  bytes: [u8],
  arranged: [[u8]],
  order: [u64],
  start: Int,
  end: Int,
) -> Bool {
  end - start <= items_of(bytes, @item_size).size and every i in start..end {
    items_of(bytes, @item_size)[i - start] == @needed(arranged, order, i)
  }
}

spec fn Plan.is_page(self, bytes: [u8], arranged: [[u8]], order: [u64], page: Int) -> Bool {
  opaque

  @is_merged(bytes, arranged, order, page * (1 << @page_bits), (page + 1) * (1 << @page_bits))
}

// The items for the positions from `start` on haven't been written over.
spec fn Plan.has_unread(self, items: [u8], arranged: [[u8]], order: [u64], start: Int) -> Bool {
  items_of(items, @item_size).size == @count and every i in start..@count {
    @needed(items_of(items, @item_size), order, i) == @needed(arranged, order, i)
  }
}

spec fn Plan.is_taken(self, free: FreePages, page: Int) -> Bool {
  opaque

  any block in 0..min(@block_count(), max_blocks) {
    block * @pages_per_block() <= page < free.next_pages[block]
  }
}

spec fn Plan.stays_in_blocks(self, free: FreePages) -> Bool {
  @block_count() <= max_blocks and every block in 0..@block_count() {
    block * @pages_per_block() <= free.next_pages[block] <= (block + 1) * @pages_per_block()
  }
}

// Each of these pages is in a home of its own.
spec fn Plan.has_placed(
  self,
  items: [u8],
  homes: [u64],
  free: FreePages,
  arranged: [[u8]],
  order: [u64],
  placed: [Int],
) -> Bool {
  pages = items_of(items, @page_size())
  @stays_in_blocks(free)
    and free.block < max(@block_count(), 1)
    and @taken_count(free, @block_count()) == placed.size
    and pages.size == @count >> @page_bits
    and homes.size == pages.size
    and (every page in placed {
      0 <= page < homes.size
        and homes[page] < pages.size
        and @is_taken(free, homes[page])
        and @is_page(pages[Int(homes[page])], arranged, order, page)
    })
    and every a in placed {
      every b in placed { a == b or homes[a] != homes[b] }
    }
}

proof fn Plan.pages_cover(self) {
  spec page_count = @count >> @page_bits
  claim @pages_per_block() * (1 << @page_bits) == 1 << @block_bits
  claim page_count * (1 << @page_bits) <= @count < (page_count + 1) * (1 << @page_bits)
  claim page_count * @page_size() <= @count * @item_size < (page_count + 1) * @page_size()
  claim @count * @item_size / @page_size() == page_count
}

proof fn Plan.was_merged(
  self,
  merged: [u8],
  items: [u8],
  arranged: [[u8]],
  order: [u64],
  start: Int,
  end: Int,
) {
  require @fits(items, order),
    0 <= start <= end <= @count,
    @has_unread(items, arranged, order, start)
  require end - start <= items_of(merged, @item_size).size
  require every i in start..end {
    items_of(merged, @item_size)[i - start] == @item_for(items, @block_size(), order, i)
  }

  claim @is_merged(merged, arranged, order, start, end)

  prove every i in start..end {
    @item_for(items, @block_size(), order, i) == @needed(items_of(items, @item_size), order, i)
  } by {
    @source_in_block(order, i)
    item_bytes(items, @item_size, destination(@blocks_of(order), i))
  }
}

// No item that's still needed is in a page that its block's cursor has passed.
proof fn Plan.page_is_read(self, order: [u64], end: Int, block: Int, page: Int) {
  spec labels = @blocks_of(order)
  spec page_items = 1 << @page_bits

  require order.size == @count,
    is_order(order),
    0 <= end <= @count,
    0 <= block,
    block * @pages_per_block() <= page
  require (page + 1) * @page_size()
    <= block * @block_size() + tally(labels, block, end) * @item_size
  require block < @block_count()

  claim page < (block + 1) * @pages_per_block() and page < @count >> @page_bits
  claim every i in end..@count {
    not (page * page_items <= destination(labels, i) < page * page_items + page_items)
  }

  @pages_cover()
  @blocks_cover()
  @block_starts(order, block)
  @block_starts(order, block + 1)
  labels_follow(labels, block, block + 1, @count)
  tally_grows(labels, block, end, @count)
  prove (page + 1) * page_items <= @block_start(block) + tally(labels, block, end)
  prove every i in end..@count {
    not (page * page_items <= destination(labels, i) < page * page_items + page_items)
  } by {
    origin_has_label(labels, block, destination(labels, i))
    origin_of_destination(labels, i)
  }
}

proof fn Plan.page_is_taken(self, free: FreePages, before: FreePages, page: Int) {
  require @stays_in_blocks(before),
    free.block < @block_count(),
    page < (free.block + 1) * @pages_per_block()
  require is_set(free.next_pages, before.next_pages, free.block, page + 1),
    page == before.next_pages[free.block]
  claim @taken_count(free, @block_count()) == @taken_count(before, @block_count()) + 1
  claim @stays_in_blocks(free) and @is_taken(free, page) and not @is_taken(before, page)
  claim every other: u64 {
    if @is_taken(before, other) { @is_taken(free, other) }
  }

  @one_more_is_taken(free, before, page, @block_count())
}

proof fn Plan.held_page(
  self,
  held: [u8],
  arranged: [[u8]],
  order: [u64],
  held_count: Int,
  page: Int,
) {
  require 0 <= page < held_count,
    @is_merged(held, arranged, order, 0, held_count * (1 << @page_bits))
  claim (page + 1) * @page_size() <= held.size
  claim @is_page(held[page * @page_size()..(page + 1) * @page_size()], arranged, order, page)

  items_of_slice(held, @item_size, page * (1 << @page_bits), (page + 1) * (1 << @page_bits))
}

proof fn Plan.all_placed(
  self,
  items: [u8],
  homes: [u64],
  free: FreePages,
  arranged: [[u8]],
  order: [u64],
  held_count: Int,
) {
  spec page_count = @count >> @page_bits
  spec placed = range_list(held_count, page_count) + range_list(0, held_count)
  spec pages = items_of(items, @page_size())

  require 0 <= held_count <= page_count, @has_placed(items, homes, free, arranged, order, placed)

  claim is_order(homes)
    and every page in 0..page_count { @is_page(pages[Int(homes[page])], arranged, order, page) }
  claim page_count * @page_size() <= items.size
    and items_of(items[..page_count * @page_size()], @page_size()) == pages

  prove every page in 0..page_count { placed.has(page) } by {
    prove placed[if page < held_count { page + page_count - held_count } else { page - held_count }]
      == page
  }
}

proof fn Plan.pages_join(self, items: [u8], last: [u8], arranged: [[u8]], order: [u64]) {
  spec (page_count, page_items) = (@count >> @page_bits, 1 << @page_bits)
  spec end = page_count * @page_size()

  require items.size == @count * @item_size, end <= items.size, items.size - end <= last.size
  require items_of(items[..end], @page_size()).size == page_count
  require every page in 0..page_count {
    @is_page(items_of(items[..end], @page_size())[page], arranged, order, page)
  }

  require @is_merged(last, arranged, order, page_count * page_items, @count),
    items[end..] == last[..items.size - end]

  claim @is_merged(items, arranged, order, 0, @count)

  items_of_slice(items, @item_size, page_count * page_items, @count)
  items_of_slice(last, @item_size, 0, @count - page_count * page_items)
  prove every i in 0..page_count * page_items {
    items_of(items, @item_size)[i] == @needed(arranged, order, i)
  } by {
    spec page = i / page_items
    item_bytes(items[..end], @page_size(), page)
    items_of_slice(items, @item_size, page * page_items, (page + 1) * page_items)
  }
}

proof fn Plan.sizes_are_small(self) {
  claim @count <= 1 << 42
    and 1 <= @page_size() <= @block_size() <= 1 << 40
    and 0 < @list_size() <= 1 << 35
  claim 0 <= @block_count() * @list_size() <= 1 << 45
    and 0 <= (@held_pages() + 1) * @page_size() <= 1 << 52
  claim @pages_per_block() * @page_size() == @block_size() and @pages_per_block() <= 1 << 32

  @pages_cover()
}

// The list starts with `count` names, of items in a block of this size.
spec fn Plan.has_names(self, list: [u8], count: Int, block_size: Int) -> Bool {
  every at in 0..count { 0 <= @name_at(list, at) < block_size }
}

proof fn Plan.list_has_names(self, list: [u8], order: [u64], block: Int) {
  require order.size == @count,
    is_order(order),
    0 <= block < @block_count(),
    @is_list(list, order, block, @count)
  claim @has_names(list, @size_of(block), @size_of(block))

  @block_starts(order, block)
  prove every at in 0..@size_of(block) { 0 <= @name_at(list, at) < @size_of(block) } by {
    origin_has_label(@blocks_of(order), block, @block_start(block) + at)
  }
}

// There's room for every block's items, where each starts `stride` bytes after the last.
spec fn Plan.has_blocks(self, bytes: [u8], stride: Int) -> Bool {
  stride >= 0 and every block in 0..@block_count() {
    block * stride + @size_of(block) * @item_size <= bytes.size
  }
}

proof fn Plan.slots_have_blocks(self, slots: [u8], stride: Int) {
  require stride >= @block_size(), @block_count() * stride <= slots.size
  claim @has_blocks(slots, stride)
}

proof fn Plan.array_has_blocks(self, items: [u8], order: [u64]) {
  require @fits(items, order)
  claim @has_blocks(items, @block_size())
}

proof fn Plan.item_is_inside(self, bytes: [u8], stride: Int, order: [u64], position: Int) {
  require order.size == @count, is_order(order), 0 <= position < @count, @has_blocks(bytes, stride)

  spec block = @blocks_of(order)[position]
  spec taken = tally(@blocks_of(order), block, position)
  claim block * stride + taken * @item_size + @item_size <= bytes.size

  @source_in_block(order, position)
}

// The block's cursor has passed its next page.
spec fn FreePages.has_page(self, block: Int, cursors: [Size], page_size: Int) -> Bool {
  0 <= block < min(cursors.size, max_blocks)
    and (@next_pages[block] + 1) * page_size <= cursors[block]
}

// How many pages have been taken from the blocks before `end`.
spec fn Plan.taken_count(self, free: FreePages, end: Int) -> Int {
  decreases end

  if end <= 0 or end > max_blocks { return 0 }
  @taken_count(free, end - 1) + free.next_pages[end - 1] - (end - 1) * @pages_per_block()
}

proof fn Plan.none_are_taken(self, free: FreePages, end: Int) {
  require 0 <= end <= max_blocks,
    every block in 0..end { free.next_pages[block] == block * @pages_per_block() }
  decreases end
  claim @taken_count(free, end) == 0

  if end > 0 { @none_are_taken(free, end - 1) }
}

proof fn Plan.one_more_is_taken(self, free: FreePages, before: FreePages, page: Int, end: Int) {
  require 0 <= end <= max_blocks,
    is_set(free.next_pages, before.next_pages, free.block, page + 1),
    page == before.next_pages[free.block]
  decreases end
  claim @taken_count(free, end) == @taken_count(before, end) + Int(free.block < end)

  if end > 0 { @one_more_is_taken(free, before, page, end - 1) }
}

// Either a page has been held back for each block, or everything has been read.
spec fn Plan.has_held_enough(self, progress: Progress) -> Bool {
  placed = progress.placed.size
  @block_count() >= 1
    and ((placed + @block_count()) * (1 << @page_bits) <= progress.end
      or (progress.end == @count and placed < @count >> @page_bits))
}

// If no block before `end` has a free page, each has read less than a page more than it has given.
proof fn Plan.little_is_read(
  self,
  free: FreePages,
  cursors: Cursors,
  order: [u64],
  read: Int,
  end: Int,
) {
  spec (labels, page_items) = (@blocks_of(order), 1 << @page_bits)

  require order.size == @count,
    is_order(order),
    0 <= read <= @count,
    0 <= end <= @block_count(),
    @are_at(cursors, @block_size(), order, read)
  require every block in 0..end { not free.has_page(block, cursors, @page_size()) }
  decreases end

  claim tally_below(labels, end, read) + end <= (@taken_count(free, end) + end) * page_items
  claim read < @count or @block_start(end) < (@taken_count(free, end) + 1) * page_items

  @pages_cover()
  if end == 0 {
    @sources_below(order, 0, read)
  } else {
    spec block = end - 1
    spec taken = free.next_pages[block] - block * @pages_per_block()
    @little_is_read(free, cursors, order, read, block)
    labels_follow(labels, block, end, read)
    prove tally(labels, block, read) * @item_size < (taken + 1) * page_items * @item_size
    if read == @count {
      @blocks_cover()
      @block_starts(order, block)
      @block_starts(order, end)
      prove block * @pages_per_block() <= @taken_count(free, block)
    }
  }
}

proof fn Plan.some_page_is_free(self, free: FreePages, cursors: Cursors, progress: Progress) {
  spec order = progress.order

  require order.size == @count,
    is_order(order),
    0 <= progress.end <= @count,
    @are_at(cursors, @block_size(), order, progress.end)
  require @stays_in_blocks(free),
    @taken_count(free, @block_count()) == progress.placed.size,
    @has_held_enough(progress)

  claim any block in 0..@block_count() {
    free.has_page(block, cursors[..@block_count()], @page_size())
  }

  claim every block in 0..@block_count() { free.next_pages[block] * @page_size() <= 1 << 52 }

  @sizes_are_small()
  prove every block in 0..@block_count() { free.next_pages[block] * @page_size() <= 1 << 52 } by {
    mul_monotonic(free.next_pages[block], (block + 1) * @pages_per_block(), @page_size())
    mul_monotonic(block + 1, max_blocks, @block_size())
  }

  if every block in 0..@block_count() { not free.has_page(block, cursors, @page_size()) } {
    @little_is_read(free, cursors, order, progress.end, @block_count())
    @blocks_cover()
    @pages_cover()
    @sources_below(order, @block_count(), progress.end)
  }
}
