// Puts records that are in order into the order of the opposite keys, without sorting them.
//
// Reversing them all would also reverse those that tie, and put the NaNs first. Two records have to
// change places just if they're alike to an odd depth (see depths.stet). The records that are
// alike to some depth make a run, and the runs nest. So a run is reversed if its depth is odd and
// that of the run around it is even, or the other way round. With no NaNs, that reverses each group
// that ties, and then the whole.
//
// With NaNs, a record can be in two such runs for every key. So the records don't always move with
// each reversal: `Way` has the other ways, and `choose_way` says when each is taken.

part proofs/turning

import ./depths { are_depths, depth_decides, depth_of, depths_nest, write_depths }
import ./estimates { are_reversals_cheap, middle_ties }
import ./items { prefetch_item, swap_items, with_size }
import ./keys { Key, are_valid }
import ./moving/lanes { move_in_lanes }
import ./moving/sliding { Slide }
import ./outcomes { descent_is_first, records_compare }
import ./rank_strings { is_ranked, is_sort_of, precedes, ranks_compare, ranks_of }
import ./refusal { Refusal }
import ./rules { follows_order, is_first_out_of_order, is_in_order, is_order, items_of, opposite }
import ./scratch { is_below, number_at, numbers_of }
import ./searches { after_last_where, next_where }
import ./tables { Table }

// How many items ahead a loop fetches.
const lookahead = 32

// How the records get to their places.
type Way =
  // Each run of them is reversed, along with its part of the order.
  | reversals
  // Most of them stay together and move in one copy, while the others wait in the scratch memory.
  | slide(Slide)
  // Each moves once, straight to its place.
  | lanes

pub fn turn(
  edit records: [u8],
  record_size: Size,
  keys: [Key],
  edit order: [u64],
  edit scratch: [u8],
) fails Refusal {
  spec originals = items_of(old records, record_size)

  proved require are_valid(keys, record_size),
    1 <= order.size == originals.size,
    scratch.size >= 8 * order.size
  claim succeeds == is_in_order(originals, keys)
  claim if succeeds {
    is_sort_of(items_of(records, record_size), order, originals, opposite(keys))
  }

  claim if fails reason {
    records == old records
      and order == old order
      and reason is :out_of_order(at)
      and is_first_out_of_order(originals, at, keys)
  }

  // A depth nearly always fits in a byte, and bytes are faster to write and to search.
  if 2 * keys.size <= 255 {
    turn_by_depths<1>(edit records, record_size, keys, edit order, edit scratch)
  } else {
    turn_by_depths<8>(edit records, record_size, keys, edit order, edit scratch)
  }
}

// A depth takes `width` bytes.
fn turn_by_depths<width>(
  edit records: [u8],
  record_size: Size,
  keys: [Key],
  edit order: [u64],
  edit scratch: [u8],
) fails Refusal {
  spec originals = items_of(old records, record_size)

  proved require are_valid(keys, record_size),
    1 <= order.size == originals.size,
    scratch.size >= 8 * order.size
  proved require width == 8 or (width == 1 and 2 * keys.size <= 255)
  claim succeeds == is_in_order(originals, keys)
  claim if succeeds {
    is_sort_of(items_of(records, record_size), order, originals, opposite(keys))
  }

  claim if fails reason {
    records == old records
      and order == old order
      and reason is :out_of_order(at)
      and is_first_out_of_order(originals, at, keys)
  }

  spec table = Table { records: old records, record_size, keys }

  // The order can't be written until all the records have been compared.
  edit depths = scratch[..width * order.size]
  if write_depths<width>(Table { records, record_size, keys }, edit depths) is some(position) {
    proof descent_is_first(table, position)
    fail :out_of_order(position)
  }

  proof records_compare(table)
  spec all = numbers_of(depths, width)

  // With more room than this, a slide would copy records twice that the lanes move once.
  edit room = scratch[..8 * order.size]
  move_records<width>(edit records, record_size, u64(2 * keys.size), edit order, edit room)
  proof closed_runs_are_sorted(order, all, table)
}

// Makes the order, and moves the records to match. The depths are at the start of `room`, and
// records that tie have `tied_depth`.
simd fn move_records<width>(
  edit records: [u8],
  record_size: Size,
  tied_depth: u64,
  edit order: [u64],
  edit room: [u8],
) {
  spec originals = items_of(old records, record_size)

  proved require width == 8 or (width == 1 and tied_depth <= 255)
  proved require record_size >= 1, 1 <= order.size == originals.size, room.size == 8 * order.size

  spec all = numbers_of((old room)[..width * order.size], width)

  proved require all[0] == 0
  claim follows_order(items_of(records, record_size), originals, order)
  claim is_under_way(order, all, order.size, 0)

  for position, edit source in order { source = u64(position) }

  depths = room[..width * order.size]
  match choose_way<width>(depths, tied_depth, record_size, room.size, edit order) {
    :reversals =>
      reverse_runs<width>(edit records, record_size, edit order, depths, with_items: true)
    :slide(slide) => slide.move_by_sliding(edit records, record_size, order, edit room)
    :lanes => move_in_lanes(edit records, record_size, order, edit room)
  }
}

// Reversals make the order as they go, so they're chosen from the depths alone. The other ways move
// the records by a finished order, and only that shows whether a slide fits. So for those, this
// finishes the order.
fn choose_way<width>(
  depths: [u8],
  tied_depth: u64,
  record_size: Size,
  room_size: Size,
  edit order: [u64],
) -> Way {
  spec all = numbers_of(depths, width)

  proved require width == 8 or (width == 1 and tied_depth <= 255)
  proved require 1 <= order.size == all.size, order.size * record_size <= 1 << 56
  proved require all[0] == 0, every i in 0..order.size { order[i] == i }
  claim if result is :reversals {
    order == old order
  } else {
    is_under_way(order, all, order.size, 0) and is_order(order)
  }

  claim if result is :slide(slide) { slide.suits(order, record_size, room_size) }

  other_count = order.size - middle_ties<width>(depths, tied_depth)
  if other_count <= 1 { return :reversals }  // All the records tie, so nothing is reversed.

  // A group that has most of the records slides quicker than even cheap reversals would move it.
  expects_slide =
    other_count <= order.size / 3 and sliding.has_room(other_count, record_size, room_size)
  if not expects_slide and are_reversals_cheap<width>(depths, tied_depth, record_size) {
    return :reversals
  }

  var no_items = [u8(0); 0]
  reverse_runs<width>(edit no_items, 1, edit order, depths, with_items: false)
  if sliding.plan(order, record_size, room_size) is some(slide) { :slide(slide) } else { :lanes }
}

// Runs end where the depths fall. Each is reversed just after those inside it, so a short one is
// still in the cache. The items are left alone, unless `with_items` is true.
simd fn reverse_runs<width>(
  edit items: [u8],
  size: Size,
  edit order: [u64],
  depths: [u8],
  with_items: Bool,
) {
  spec originals = items_of(old items, size)
  spec all = numbers_of(depths, width)

  proved require size >= 1,
    1 <= order.size == all.size,
    not with_items or originals.size == order.size
  proved require all[0] == 0, every i in 0..order.size { order[i] == i }
  claim have_followed(items_of(items, size), originals, order, with_items)
  claim is_under_way(order, all, order.size, 0)

  var end: Size = 0
  while end < order.size {
    invariant end <= order.size and is_under_way(order, all, end, all.get(end) else 0)
    invariant have_followed(items_of(items, size), originals, order, with_items)
    decreases order.size - end

    fall = next_fall<width>(depths, end + 1)
    proof runs_go_on(order, all, end, fall)
    close_runs<width>(edit items, size, edit order, depths, with_items, fall, proof_only(originals))
    end = fall
  }
}

// Deals with each run that ends here, from the innermost out.
inline fn close_runs<width>(
  edit items: [u8],
  size: Size,
  edit order: [u64],
  depths: [u8],
  with_items: Bool,
  end: Size,
  originals: ProofOnly<[[u8]]>,
) {
  spec all = numbers_of(depths, width)

  proved require size >= 1, 1 <= end <= order.size, all.size == order.size, all[0] == 0
  proved require (all.get(end) else 0) <= all[end - 1], is_under_way(order, all, end, all[end - 1])
  proved require have_followed(items_of(items, size), originals, order, with_items)
  claim have_followed(items_of(items, size), originals, order, with_items)
  claim is_under_way(order, all, end, all.get(end) else 0)

  last_depth = if end < order.size { number_at(depths, width, end) } else { 0 }
  var start: Size = end - 1
  var depth = number_at(depths, width, start)
  while depth > last_depth {
    invariant start < end and depth == max(all[start], last_depth)
    invariant every at in start + 1..end { all[at] >= depth }

    // The runs that are deeper than this are done, and any record that moves is with its position.
    invariant is_under_way(order, all, end, depth)
    invariant have_followed(items_of(items, size), originals, order, with_items)
    decreases depth

    spec before = order
    start = run_start<width>(depths, start, depth)
    outer_depth = max(number_at(depths, width, start), last_depth)
    if outer_depth % 2 != depth % 2 {
      if with_items {
        reverse_run(edit items, size, edit order, start, end)
      } else {
        order[start..end].reverse()
      }
    }

    proof run_is_closed(order, before, all, start, end, depth, outer_depth)
    depth = outer_depth
  }
}

// Returns the first position from this one on whose depth is less than the one before, or else the
// number of records.
inline fn next_fall<width>(depths: [u8], from: Size) -> Size {
  spec all = numbers_of(depths, width)

  require from >= 1
  proved require from <= all.size
  claim from <= result <= all.size and (result == all.size or all[result] < all[result - 1])
  claim every at in from..result { all[at - 1] <= all[at] }

  fall = next_where(from, depths.size / width, at => falls_at(depths, width, at))
  prove every at in from..fall { not falls_at(depths, width, at) }
  fall
}

inline fn falls_at(depths: [u8], width: Int, at: Size) -> Bool {
  spec all = numbers_of(depths, width)

  proved require 1 <= at < all.size
  claim result == (all[at] < all[at - 1])

  number_at(depths, width, at) < number_at(depths, width, at - 1)
}

// Returns where the run of this depth starts, given a later position in it.
inline fn run_start<width>(depths: [u8], inside: Size, depth: u64) -> Size {
  spec all = numbers_of(depths, width)

  require inside <= depths.size / width
  proved require inside >= 1, all[0] < depth, width != 1 or depth <= 255
  claim result < inside and all[result] < depth
  claim every at in result + 1..inside { all[at] >= depth }

  after_last_where(inside, at => is_below(depths, width, at, depth)) - 1
}

inline fn reverse_run(
  edit items: [u8],
  item_size: Size,
  edit order: [u64],
  start: Size,
  end: Size,
) {
  spec before = items_of(old items, item_size)

  proved require item_size >= 1, start <= end <= order.size, before.size == order.size
  claim is_mirrored(items_of(items, item_size), before, start, end)
  claim is_mirrored(order, old order, start, end)

  with_size(item_size, size => {
    for k in 0..(end - start) / 2 {
      invariant items_of(items, size).size == before.size and every i in 0..order.size {
        source = if start + k <= i < end - k { i } else { mirrored(i, start, end) }
        items_of(items, size)[i] == before[source] and order[i] == (old order)[source]
      }

      (front, back) = (start + k, end - 1 - k)
      prefetch_item(items, (back - lookahead) *% size, size)
      swap_items(edit items, front, back, front + lookahead, size)
      order.swap(front, back)
    }
  })
}
