test "new records go after the old ones that they tie with" {
  var records = copy "b1b2d3a4b5e6".bytes, order = [u64(9), 9, 9, 2, 0, 1], scratch = [u8(0); 30]
  keys = [Key { offset: 0, size: 1, kind: :text }]
  merge(edit records, 2, keys, 3, edit order, edit scratch, proof_only(items_of("b1b2d3b5e6a4", 2)))
  expect records == "a4b1b2b5d3e6".bytes
  expect order == [5, 0, 1, 3, 2, 4]
}

test "a merge needs room for the new records, and far more old ones" {
  expect is_worthwhile(980, 20, 64, 20 * 72) and is_worthwhile(1, 0, 64, 8)
  expect not is_worthwhile(980, 20, 64, 20 * 72 - 1)
  expect not is_worthwhile(2, 998, 64, 1 << 30)
}
