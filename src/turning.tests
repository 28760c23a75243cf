fn way_for(depths: [u8], tied_depth: u64, record_size: Size) -> Way {
  var order = List.filled_by(depths.size, at => u64(at))
  choose_way<1>(depths, tied_depth, record_size, 8 * order.size, edit order)
}

// These are the depths of two groups that tie, and of one amount and one NaN for each key.
fn nested_depths(key_count: Int) -> List<u8> {
  others = List.filled_by(2 * key_count, at => u8(2 * key_count - 1 - at))
  ties = List.filled(500_000, u8(2 * key_count))
  concat([[0], ties, [u8(2 * key_count - 1)], ties, others])
}

test "records that would be reversed for each of many keys are moved once" {
  expect way_for(nested_depths(12), 24, 8) is :slide(_)
  expect way_for(nested_depths(12), 24, each(64, 2920)) is :lanes
}

test "records that all differ are reversed, whatever their size" {
  expect way_for([0, 1, 3, 1, 5], 6, each(1, 64, 2920)) is :reversals
}

test "records that all tie are left to the reversals, which move nothing" {
  expect way_for([0, 2, 2, 2, 2], 2, each(1, 64, 2920)) is :reversals
}

test "groups that tie are reversed if their records are small" {
  depths = List.filled_by(1000, at => u8(if at % 50 == 0 { min(at, 1) } else { 2 }))
  expect way_for(depths, 2, each(4, 64)) is :reversals
  expect way_for(depths, 2, 2920) is :lanes
}

test "a group that has nearly all the records slides, if the others fit" {
  depths = List.filled_by(1000, at => u8(if at < 20 { min(at, 1) } else { 2 }))
  expect way_for(depths, 2, each(4, 64)) == :slide(Slide { source: 19, start: 0, count: 981 })
  expect way_for(depths, 2, 2920) is :lanes
}

test "a group and the NaNs after it slide together, though they don't tie" {
  depths = List.filled_by(1000, at => u8(if at < 2 { at } else if at == 500 { 2 } else { 4 }))
  expect way_for(depths, 4, 2920) == :slide(Slide { source: 1, start: 0, count: 999 })
}
