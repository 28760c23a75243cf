// Moves a large array of small items without visiting it at random, which takes several times as
// long as reading it in order. A block is a run of items that fits in the cache.
//
// 1. For each block, list its items in the order that they'll be needed.
// 2. Arrange each block's items in that order.
// 3. Merge the blocks. The item for each position is now the next one of its source's block.

import ./cycles { move_by_cycles }
import ./items { copy_bytes, copy_item, prefetch_item, with_size }
import ./scratch { divide, set_int }

const block_bytes = 1 << 20
const page_bytes = 1 << 13

// An array that would have more blocks than this gets larger ones.
const max_blocks = 1024

// Items that are larger than this move faster by cycles.
const max_item_size = 256

// The blocks' slots fill at about the same rate. Without a gap they'd compete for one cache set.
const slot_gap = 192

// A list names an item of a block this small by 2 bytes, and otherwise by 4.
const short_name_bits = 16

// A block has 2^block_bits items, and a page has 2^page_bits.
pub data Plan { count: Size, item_size: Size, block_bits: Int, page_bits: Int }
  where 1 <= item_size <= max_item_size and 0 <= page_bits <= block_bits <= 32

// For each block, the place that it's been read or written up to, in bytes.
type Cursors = [Size; max_blocks]

// Returns none if the items are too large, or there's too little scratch memory for their blocks.
pub fn plan(count: Size, item_size: Size, scratch_size: Size) -> Plan? {
  require item_size >= 1

  cached_bits = u64(min(block_bytes, scratch_size / 8) / max(item_size, 4)).bit_width() - 1
  block_bits = max(min(cached_bits, short_name_bits), u64(count / max_blocks).bit_width())
  if item_size > max_item_size or block_bits > 32 { return none }

  for page_bits in reverse 0..min(u64(page_bytes / item_size).bit_width(), block_bits) {
    candidate = Plan { count, item_size, block_bits, page_bits }
    if candidate.scratch_needed() <= scratch_size { return candidate }
  }

  none
}

fn Plan.block_count(self) -> Int { @count.ceil_div(1 << @block_bits) }

fn Plan.block_size(self) -> Int { @item_size << @block_bits }

fn Plan.has_short_names(self) -> Bool { @block_bits <= short_name_bits }

fn Plan.list_size(self) -> Int {
  ((if @has_short_names() { 2 } else { 4 }) << @block_bits) + slot_gap
}

fn Plan.page_size(self) -> Int { @item_size << @page_bits }

// Each block can have a page that's only partly read. So the merge has to hold back a page for each
// block to be sure of a free one, and it holds back twice that so that the search is short.
fn Plan.held_pages(self) -> Int { min(2 * @block_count(), @count >> @page_bits) }

fn Plan.scratch_needed(self) -> Int {
  to_arrange = @block_count() * @list_size() + @block_size()
  to_merge = 8 * (@count >> @page_bits) + (@held_pages() + 1) * @page_size()
  max(to_arrange, to_merge)
}

pub fn Plan.move_items(self, edit items: [u8], order: [u64], edit scratch: [u8]) {
  require order.size == @count, items.size == @count * @item_size, scratch.size >= @scratch_needed()

  slot_size = max(@list_size(), @block_size() + slot_gap)
  if (@block_count() + 1) * slot_size <= scratch.size {
    @move_through_slots(edit items, order, slot_size, edit scratch)
  } else {
    @arrange_in_place(edit items, order, edit scratch)
    @merge_in_place(edit items, order, edit scratch)
  }
}

// Each block is arranged into the slot before its list's, whose own list has been used by then.
fn Plan.move_through_slots(
  self,
  edit items: [u8],
  order: [u64],
  slot_size: Size,
  edit slots: [u8],
) {
  @list_sources(order, slot_size, edit slots[slot_size..])
  for block in 0..@block_count() {
    own = items.chunk_up_to(block, @block_size())
    slots[block * slot_size..].edit_split(slot_size, (edit arranged, edit list) => {
      @arrange(own, list, edit arranged[..own.size])
    })
  }

  var cursors = @starts(slot_size)
  @merge(slots, order, edit cursors, edit items)
}

fn Plan.arrange_in_place(self, edit items: [u8], order: [u64], edit scratch: [u8]) {
  scratch.edit_split(@block_size(), (edit original, edit lists) => {
    @list_sources(order, @list_size(), edit lists)
    for block in 0..@block_count() {
      edit own = items.chunk_up_to(block, @block_size())
      original[..own.size].copy_from(own)
      @arrange(original, lists.chunk(block, @list_size()), edit own)
    }
  })
}

// Calls `body` with the size of a name in a list, as a literal.
inline fn Plan.with_name_size(self, body: fn(Size)) {
  if @has_short_names() { body(2) } else { body(4) }
}

fn Plan.starts(self, stride: Size) -> Cursors {
  var cursors: Cursors = [0; max_blocks]
  for block in 0..@block_count() { cursors[block] = block * stride }
  cursors
}

simd fn Plan.list_sources(self, order: [u64], stride: Size, edit lists: [u8]) {
  var cursors = @starts(stride)
  bits = @block_bits
  mask = (u64(1) << bits) - 1
  @with_name_size(name_size => {
    for position, source in order {
      order.prefetch(position + 256)
      edit cursor = cursors[source >> bits]
      (at, name) = (cursor, source & mask)
      if name_size == 2 { lists.store_le16(at, u16(name)) } else { lists.store_le32(at, u32(name)) }
      lists.prefetch(at + 64)
      cursor = at + name_size
    }
  })
}

// Fills `arranged` with the items that the list names.
simd fn Plan.arrange(self, block: [u8], list: [u8], edit arranged: [u8]) {
  @with_name_size(name_size => {
    with_size(@item_size, size => {
      for at in 0..arranged.size / size {
        list.prefetch(name_size * at + 1024)
        name: Int = if name_size == 2 { list.load_le16(2 * at) } else { list.load_le32(4 * at) }
        copy_item(block, name, edit arranged, at, size)
      }
    })
  })
}

// Takes an item for each source from its block.
simd fn Plan.merge(self, blocks: [u8], sources: [u64], edit cursors: Cursors, edit merged: [u8]) {
  bits = @block_bits
  with_size(@item_size, size => {
    for position, source in sources {
      sources.prefetch(position + 256)
      edit cursor = cursors[source >> bits]
      at = cursor
      copy_bytes(blocks, at, edit merged, position * size, size)
      for ahead in 0..size by 64 { blocks.prefetch(at + size + 64 + ahead) }
      cursor = at + size
    }
  })
}

// Merges a page at a time, into any page of the array that has been read to its end. Then it moves
// the pages to where they belong.
fn Plan.merge_in_place(self, edit items: [u8], order: [u64], edit scratch: [u8]) {
  (page_count, held_count) = (@count >> @page_bits, @held_pages())
  (page_items, page_size) = (1 << @page_bits, @page_size())
  var cursors = @starts(@block_size()), free = FreePages { starts: cursors, page_size }

  divide(edit scratch, 8 * page_count, page_size, (edit homes, edit buffer, edit held) => {
    @merge(items, order[..held_count * page_items], edit cursors, edit held)

    for page in held_count..page_count {
      @merge(items, order.chunk(page, page_items), edit cursors, edit buffer)
      home = free.next(cursors[..@block_count()])
      items.chunk(home, page_size).copy_from(buffer)
      set_int(edit homes, page, home)
    }

    @merge(items, order[page_count * page_items..], edit cursors, edit buffer)
    edit last_items = items[page_count * page_size..]
    last_items.copy_from(buffer[..last_items.size])

    for page in 0..held_count {
      home = free.next(cursors[..@block_count()])
      items.chunk(home, page_size).copy_from(held.chunk(page, page_size))
      set_int(edit homes, page, home)
    }

    move_by_cycles(edit items, page_size, edit homes)
  })
}

// `starts` has each block's first page that hasn't been reused, and `block` is where to look next.
type FreePages { starts: Cursors, page_size: Size, block: Size = 0 }

// Takes a page that its block's cursor has passed.
fn FreePages.next(edit self, cursors: [Size]) -> Size {
  for _ in 0..cursors.size {
    start = @starts[@block]
    if start + @page_size <= cursors[@block] {
      @starts[@block] += @page_size
      return start / @page_size
    }

    @block = (@block + 1) % cursors.size
  }

  panic("too few pages were held back")
}
