// These are the depths of two groups that tie, and of one amount and one NaN for each key.
fn nested_depths(key_count: Int) -> List<u8> {
  others = List.filled_by(2 * key_count, at => u8(2 * key_count - 1 - at))
  ties = List.filled(500_000, u8(2 * key_count))
  concat([[0], ties, [u8(2 * key_count - 1)], ties, others])
}

test "records that would be reversed for each of many keys are moved once" {
  expect not are_reversals_quicker<1>(nested_depths(12), 24, each(8, 64, 2920))
}

test "records that all differ are reversed, whatever their size" {
  expect are_reversals_quicker<1>([0, 1, 3, 1, 5], 6, each(1, 64, 2920))
}

test "groups that tie are reversed if their records are small" {
  depths = List.filled_by(1000, at => u8(if at % 50 == 0 { min(at, 1) } else { 2 }))
  expect are_reversals_quicker<1>(depths, 2, each(4, 64))
  expect not are_reversals_quicker<1>(depths, 2, 2920)
}

test "a group that has nearly all the records isn't reversed" {
  depths = List.filled_by(1000, at => u8(if at < 20 { min(at, 1) } else { 2 }))
  expect not are_reversals_quicker<1>(depths, 2, each(4, 64))
}
