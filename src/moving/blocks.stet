// Moves a large array of small items without visiting it at random, which takes several times as
// long as reading it in order. A block is a run of items that fits in the cache.
//
// 1. For each block, list its items in the order that they'll be needed.
// 2. Arrange each block's items in that order.
// 3. Merge the blocks. The item for each position is now the next one of its source's block.

part proofs/blocks

import ../item_laws { is_set, item_bytes, item_copied, item_count, items_of_slice, items_written }
import ../items { copy_bytes, copy_item, with_size }
import ../rules { follows_order, is_order, items_of }
import ../scratch { divide, set_int, words_of }
import ../tallies {
  destination, destination_is, labels_follow, origin, origin_has_label, origin_of_destination,
  start_of, tally, tally_below, tally_grows,
}
import ./cycles { move_by_cycles }

const block_bytes = 1 << 20
const page_bytes = 1 << 13

// An array that would have more blocks than this gets larger ones.
const max_blocks = 1024

// Items that are larger than this move faster by cycles.
const max_item_size = 256

// The blocks' slots fill at about the same rate. Without a gap they'd compete for one cache set.
const slot_gap = 192

// A list names an item of a block this small by 2 bytes, and otherwise by 4.
const short_name_bits = 16

// A block has 2^block_bits items, and a page has 2^page_bits.
pub data Plan { count: Size, item_size: Size, block_bits: Int, page_bits: Int }
  where 1 <= item_size <= max_item_size
    and 0 <= page_bits <= block_bits <= 32
    and count <= max_blocks << block_bits

// For each block, the place that it's been read or written up to, in bytes.
type Cursors = [Size; max_blocks]

// Returns none if the items are too large, or there's too little scratch memory for their blocks.
pub fn plan(count: Size, item_size: Size, scratch_size: Size) -> Plan? {
  require item_size >= 1
  claim if result is some(found) { found.count == count and found.item_size == item_size }

  cached_bits = u64(min(block_bytes, scratch_size / 8) / max(item_size, 4)).bit_width() - 1
  block_bits = max(min(cached_bits, short_name_bits), u64(count / max_blocks).bit_width())
  if item_size > max_item_size or block_bits > 32 { return none }

  for page_bits in reverse 0..min(u64(page_bytes / item_size).bit_width(), block_bits) {
    candidate = Plan { count, item_size, block_bits, page_bits }
    if candidate.scratch_needed() <= scratch_size { return candidate }
  }

  none
}

fn Plan.block_count(self) -> Int {
  claim 0 <= result <= max_blocks

  @count.ceil_div(1 << @block_bits)
}

fn Plan.block_size(self) -> Int { @item_size << @block_bits }

fn Plan.has_short_names(self) -> Bool { @block_bits <= short_name_bits }

fn Plan.list_size(self) -> Int {
  ((if @has_short_names() { 2 } else { 4 }) << @block_bits) + slot_gap
}

fn Plan.page_size(self) -> Int { @item_size << @page_bits }

fn Plan.pages_per_block(self) -> Int { 1 << (@block_bits - @page_bits) }

// Each block can have a page that's only partly read. So the merge has to hold back a page for each
// block to be sure of a free one, and it holds back twice that so that the search is short.
fn Plan.held_pages(self) -> Int { min(2 * @block_count(), @count >> @page_bits) }

fn Plan.scratch_needed(self) -> Int {
  claim never panics

  to_arrange = @block_count() * @list_size() + @block_size()
  to_merge = 8 * (@count >> @page_bits) + (@held_pages() + 1) * @page_size()
  max(to_arrange, to_merge)
}

pub fn Plan.move_by_blocks(self, edit items: [u8], order: [u64], edit scratch: [u8]) {
  require order.size == @count, items.size == @count * @item_size, scratch.size >= @scratch_needed()
  proved require is_order(order)
  claim follows_order(items_of(items, @item_size), items_of(old items, @item_size), order)

  slot_size = max(@list_size(), @block_size() + slot_gap)
  if (@block_count() + 1) * slot_size <= scratch.size {
    @move_through_slots(edit items, order, slot_size, edit scratch)
  } else {
    @arrange_in_place(edit items, order, edit scratch)
    divide(
      edit scratch,
      8 * (@count >> @page_bits),
      @page_size(),
      (edit homes, edit buffer, edit held) => {
        @merge_in_place(edit items, order, edit homes, edit buffer, edit held)
      },
    )
  }
}

// Each block is arranged into the slot before its list's, whose own list has been used by then.
fn Plan.move_through_slots(
  self,
  edit items: [u8],
  order: [u64],
  slot_size: Size,
  edit slots: [u8],
) {
  spec originals = items_of(old items, @item_size)

  proved require @fits(items, order), slot_size >= @list_size(), slot_size >= @block_size()
  proved require slot_size <= 1 << 41, (@block_count() + 1) * slot_size <= slots.size
  claim follows_order(items_of(items, @item_size), originals, order)

  proof item_count(items, @item_size, @count)
  proof item_count(slots, slot_size, @block_count() + 1)
  @list_sources(order, slot_size, edit slots[slot_size..][..@block_count() * slot_size])
  proof items_of_slice(slots, slot_size, 1, @block_count() + 1)
  for block in 0..@block_count() {
    invariant every later in block..@block_count() {
      @is_list(items_of(slots, slot_size)[later + 1], order, later, @count)
    }

    invariant every done in 0..block {
      @is_arranged(items_of(items_of(slots, slot_size)[done], @item_size), originals, order, done)
    }

    spec before = slots
    proof item_bytes(slots, slot_size, block + 1)

    proof @block_items(items, order, block)
    proof @list_has_names(items_of(slots, slot_size)[block + 1], order, block)
    own = items.chunk_up_to(block, @block_size())
    slots[block * slot_size..].edit_split(slot_size, (edit arranged, edit list) => {
      @arrange(own, list[..slot_size], edit arranged[..own.size])
    })

    spec slot = slots[block * slot_size..block * slot_size + slot_size]
    proof items_written(slots, before, slot_size, block, 1, slot)
    proof items_of_slice(slots, slot_size, block, block + 1)
    proof item_bytes(slots, slot_size, block)
    proof items_of_slice(slot, @item_size, 0, @size_of(block))
    proof @list_arranges(
      items_of(before, slot_size)[block + 1],
      items_of(slot, @item_size),
      originals,
      order,
      block,
    )
  }

  proof @slots_have_blocks(slots, slot_size)
  var cursors = @starts(slot_size)
  @merge(slots, order, 0, @count, proof_only(slot_size), edit cursors, edit items)
  prove every i in 0..@count { items_of(items, @item_size)[i] == originals[Int(order[i])] } by {
    @found_in_slot(slots, slot_size, originals, order, i)
  }
}

// Afterward, the item that each position needs is at that position's destination.
fn Plan.arrange_in_place(self, edit items: [u8], order: [u64], edit scratch: [u8]) {
  spec originals = items_of(old items, @item_size)

  proved require @fits(items, order), scratch.size >= @scratch_needed()
  claim items_of(items, @item_size).size == @count and originals.size == @count
  claim every i in 0..@count {
    @needed(items_of(items, @item_size), order, i) == originals[Int(order[i])]
  }

  proof item_count(items, @item_size, @count)
  scratch.edit_split(@block_size(), (edit original, edit rest) => {
    edit lists = rest[..@block_count() * @list_size()]
    @list_sources(order, @list_size(), edit lists)
    for block in 0..@block_count() {
      invariant items_of(items, @item_size).size == @count
      invariant every at in @block_start(block)..@count {
        items_of(items, @item_size)[at] == originals[at]
      }

      invariant every at in 0..@block_start(block) {
        items_of(items, @item_size)[at] == @arranged_at(originals, order, at)
      }

      spec before = items
      proof @block_items(items, order, block)
      proof item_bytes(lists, @list_size(), block)
      proof @list_has_names(items_of(lists, @list_size())[block], order, block)
      edit own = items.chunk_up_to(block, @block_size())
      original[..own.size].copy_from(own)
      @arrange(original[..own.size], lists.chunk(block, @list_size()), edit own)

      spec arranged = own
      proof @list_arranges(
        items_of(lists, @list_size())[block],
        items_of(arranged, @item_size),
        originals,
        order,
        block,
      )
      proof items_written(items, before, @item_size, @block_start(block), @size_of(block), arranged)
    }
  })

  proof @blocks_cover()
  prove every i in 0..@count {
    @needed(items_of(items, @item_size), order, i) == originals[Int(order[i])]
  } by {
    origin_of_destination(@blocks_of(order), i)
  }
}

// Calls `body` with the size of a name in a list, as a literal.
inline fn Plan.with_name_size(self, body: fn(Size)) {
  if @has_short_names() { body(2) } else { body(4) }
}

fn Plan.starts(self, stride: Size) -> Cursors {
  proved require stride <= 1 << 41
  claim every block in 0..@block_count() { result[block] == block * stride }

  var cursors: Cursors = [0; max_blocks]
  for block in 0..@block_count() { cursors[block] = block * stride }
  cursors
}

simd fn Plan.list_sources(self, order: [u64], stride: Size, edit lists: [u8]) {
  spec labels = @blocks_of(order)

  proved require order.size == @count,
    is_order(order),
    @list_size() <= stride <= 1 << 41,
    lists.size == @block_count() * stride
  claim items_of(lists, stride).size == @block_count()
  claim every block in 0..@block_count() {
    @is_list(items_of(lists, stride)[block], order, block, @count)
  }

  var cursors = @starts(stride)
  bits = @block_bits
  mask = (u64(1) << bits) - 1
  @with_name_size(name_size => {
    for position, source in order {
      invariant items_of(lists, stride).size == @block_count()
      invariant every block in 0..@block_count() {
        cursors[block] == block * stride + name_size * tally(labels, block, position)
      }

      invariant every block in 0..@block_count() {
        @is_list(items_of(lists, stride)[block], order, block, position)
      }

      spec before = lists
      proof @source_in_block(order, position)
      order.prefetch(position + 256)
      edit cursor = cursors[source >> bits]
      (at, name) = (cursor, source & mask)
      if name_size == 2 { lists.store_le16(at, u16(name)) } else { lists.store_le32(at, u32(name)) }
      lists.prefetch(at + 64)
      cursor = at + name_size
      proof @name_listed(lists, before, stride, order, position)
    }
  })
}

// Fills `arranged` with the items that the list names.
simd fn Plan.arrange(self, block: [u8], list: [u8], edit arranged: [u8]) {
  proved require @has_names(list, arranged.size / @item_size, items_of(block, @item_size).size)
  claim @follows_list(
    items_of(arranged, @item_size),
    items_of(block, @item_size),
    list,
    arranged.size / @item_size,
  )

  @with_name_size(name_size => {
    with_size(@item_size, size => {
      for at in 0..arranged.size / size {
        invariant @follows_list(items_of(arranged, size), items_of(block, size), list, at)

        list.prefetch(name_size * at + 1024)
        name: Int = if name_size == 2 { list.load_le16(2 * at) } else { list.load_le32(4 * at) }
        prove name == @name_at(list, at)
        copy_item(block, name, edit arranged, at, size)
      }
    })
  })
}

// Takes an item from its source's block for each position from `start` up to `end`.
simd fn Plan.merge(
  self,
  blocks: [u8],
  order: [u64],
  start: Size,
  end: Size,
  stride: ProofOnly<Size>,
  edit cursors: Cursors,
  edit merged: [u8],
) {
  proved require order.size == @count,
    is_order(order),
    start <= end <= @count,
    @are_at(cursors, stride, order, start)
  proved require (end - start) * @item_size <= merged.size, @has_blocks(blocks, stride)
  claim @are_at(cursors, stride, order, end) and end - start <= items_of(merged, @item_size).size
  claim every i in start..end {
    items_of(merged, @item_size)[i - start] == @item_for(blocks, stride, order, i)
  }

  proof item_count(merged, @item_size, end - start)
  (bits, sources) = (@block_bits, order[start..end])
  with_size(@item_size, size => {
    for position, source in sources {
      invariant @are_at(cursors, stride, order, start + position)
        and end - start <= items_of(merged, size).size
      invariant every i in start..start + position {
        items_of(merged, size)[i - start] == @item_for(blocks, stride, order, i)
      }

      spec before = merged
      proof @source_in_block(order, start + position)
      proof @item_is_inside(blocks, stride, order, start + position)
      proof item_bytes(merged, size, position)
      sources.prefetch(position + 256)
      edit cursor = cursors[source >> bits]
      at = cursor
      copy_bytes(blocks, at, edit merged, position * size, size)
      for ahead in 0..size by 64 { blocks.prefetch(at + size + 64 + ahead) }
      cursor = at + size

      spec item = blocks[at..at + size]
      prove item == @item_for(blocks, stride, order, start + position)
      proof item_copied(merged, before, position, item, 0, size)
      proof item_bytes(item, size, 0)
    }
  })
}

// Merges a page at a time, into any page of the array that has been read to its end. Then it moves
// the pages to where they belong.
fn Plan.merge_in_place(
  self,
  edit items: [u8],
  order: [u64],
  edit homes: [u8],
  edit buffer: [u8],
  edit held: [u8],
) {
  spec arranged = items_of(old items, @item_size)

  proved require @fits(items, order), homes.size == 8 * (@count >> @page_bits)
  proved require buffer.size == @page_size(), held.size >= @held_pages() * @page_size()
  claim @is_merged(items, arranged, order, 0, @count)

  (page_count, held_count) = (@count >> @page_bits, @held_pages())
  (page_items, page_size) = (1 << @page_bits, @page_size())
  var cursors = @starts(@block_size())
  var free = FreePages { next_pages: @starts(@pages_per_block()) }
  proof {
    @array_has_blocks(items, order)
    @none_are_taken(free, @block_count())
  }

  spec stride = @block_size()
  proof {
    item_count(items, @item_size, @count)
    item_count(items, page_size, page_count)
    @pages_cover()
  }

  @merge(items, order, 0, held_count * page_items, proof_only(stride), edit cursors, edit held)
  proof @was_merged(held, items, arranged, order, 0, held_count * page_items)

  for page in held_count..page_count {
    // No item is written over before it has been read.
    invariant @has_unread(items, arranged, order, page * page_items)
    invariant @has_placed(
      items,
      words_of(homes),
      free,
      arranged,
      order,
      range_list(held_count, page),
    )

    (start, end) = (page * page_items, (page + 1) * page_items)
    @merge(items, order, start, end, proof_only(stride), edit cursors, edit buffer)
    proof @was_merged(buffer, items, arranged, order, start, end)
    @place_page(
      edit items,
      buffer,
      page,
      cursors,
      edit free,
      edit homes,
      proof_only(Progress { arranged, order, end, placed: range_list(held_count, page) }),
    )
  }

  @merge(
    items,
    order,
    page_count * page_items,
    @count,
    proof_only(stride),
    edit cursors,
    edit buffer,
  )
  proof @was_merged(buffer, items, arranged, order, page_count * page_items, @count)

  spec later = range_list(held_count, page_count)
  for page in 0..held_count {
    proof @held_page(held, arranged, order, held_count, page)
    @place_page(
      edit items,
      held.chunk(page, page_size),
      page,
      cursors,
      edit free,
      edit homes,
      proof_only(Progress { arranged, order, end: @count, placed: later + range_list(0, page) }),
    )
  }

  proof @all_placed(items, words_of(homes), free, arranged, order, held_count)
  items.edit_split(page_count * page_size, (edit pages, edit last_items) => {
    move_by_cycles(edit pages, page_size, edit homes)
    last_items.copy_from(buffer[..last_items.size])
  })

  proof @pages_join(items, buffer, arranged, order)
}

// Copies a page that has been merged to a free page of the array, and notes where it is.
inline fn Plan.place_page(
  self,
  edit items: [u8],
  merged: [u8],
  page: Size,
  cursors: Cursors,
  edit free: FreePages,
  edit homes: [u8],
  progress: ProofOnly<Progress>,
) {
  spec arranged = progress.arranged
  spec order = progress.order

  proved require @fits(items, order),
    @are_at(cursors, @block_size(), order, progress.end),
    0 <= progress.end <= @count
  proved require @has_unread(items, arranged, order, progress.end)
  proved require @has_placed(items, words_of(homes), free, arranged, order, progress.placed)
  proved require @is_page(merged, arranged, order, page), merged.size == @page_size()
  proved require page < @count >> @page_bits,
    not progress.placed.has(page),
    @has_held_enough(progress)
  claim @has_unread(items, arranged, order, progress.end)
  claim @has_placed(items, words_of(homes), free, arranged, order, progress.placed + [page])

  proof {
    @sizes_are_small()
    @some_page_is_free(free, cursors, progress)
  }

  home = free.next(cursors[..@block_count()], @page_size())
  proof @page_is_read(order, progress.end, free.block, home)
  proof item_bytes(items, @page_size(), home)
  items.chunk(home, @page_size()).copy_from(merged)
  set_int(edit homes, page, home)

  proof items_written(
    items,
    old items,
    @item_size,
    home * (1 << @page_bits),
    1 << @page_bits,
    merged,
  )
  proof items_written(items, old items, @page_size(), home, 1, merged)
  proof {
    item_count(merged, @page_size(), 1)
    item_bytes(merged, @page_size(), 0)
  }

  proof @page_is_taken(free, old free, home)
}

// `next_pages` has each block's first page that hasn't been reused, and `block` is where to look.
type FreePages { next_pages: Cursors, block: Size = 0 }

// Takes a page that its block's cursor has passed.
fn FreePages.next(edit self, cursors: [Size], page_size: Size) -> Size {
  proved require @block < cursors.size <= max_blocks, 1 <= page_size <= 1 << 41
  proved require every block in 0..cursors.size { @next_pages[block] * page_size <= 1 << 52 }
  proved require any block in 0..cursors.size { @has_page(block, cursors, page_size) }
  claim @block < cursors.size and (result + 1) * page_size <= cursors[@block]
  claim is_set(@next_pages, old @next_pages, @block, result + 1)
    and result == (old @next_pages)[@block]

  for step in 0..cursors.size {
    spec turned = old @block + step - cursors.size

    invariant @next_pages == old @next_pages
      and @block == if turned < 0 { old @block + step } else { turned }
    invariant every block in 0..cursors.size {
      not (old self).has_page(block, cursors, page_size)
        or not (block < turned or old @block <= block < old @block + step)
    }

    page = @next_pages[@block]
    if (page + 1) * page_size <= cursors[@block] {
      @next_pages[@block] = page + 1
      return page
    }

    @block = (@block + 1) % cursors.size
  }

  never
}
