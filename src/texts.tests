fn numbers_of(texts: [u8], size: Int, capacity: Size) -> List<u16>? {
  dictionary = Dictionary.new(capacity, 1 << 20, 0)
  var numbers = List.filled(2 * (texts.size / size), u8(0xa5))
  var rows = List.filled(dictionary.rows_size(), u8(0xa5))
  var slots = List.filled(dictionary.slots_size(), u8(0xa5))
  _ = try dictionary.number_texts(
    k => text_row(texts, k * size, size),
    edit numbers,
    edit rows,
    edit slots,
  )
  numbers.load_le16s(number => number)
}

test "texts compare up to their first zero or their size, wherever they first differ" {
  size = each(1, 31, 32, 33, 64, 70)
  at = each(0, size / 2, size - 1, size)
  var a = List.filled(71, u8('m')), b = copy a
  b[at] = each(0, 'a', 0xc3)
  expect compare_texts(a, 0, b, 0, size) == (at < size, at < size and b[at] < 'm')

  if at > 0 {
    (a[at - 1], b[at - 1]) = (0, 0)
    expect compare_texts(a, 0, b, 0, size) == (false, false)
  }
}

test "texts get the same number if they're the same up to their ends" {
  texts = concat(["a", [0], "x", "a", [0], "y", "abc", "abc", "a", [0], "z", "abd"])
  expect numbers_of(texts, 3, 3) == [0, 0, 1, 1, 0, 2]
  expect numbers_of(texts, 3, 2) is none
}

test "texts that never repeat are given up on" {
  expect numbers_of(List.filled_by(100, i => u8(i + 1)), 1, 100) is none
}

test "texts whose hashes collide are told apart, unless there are very many" {
  var colliding = List<u8>(), number: u64 = 0x0101_0101
  count = each(max_probes + 1, max_probes + 2)
  while colliding.size < 4 * count {
    number += 1
    text = u32(number).le_bytes()
    if not text.has(0) and hash(text_row(text, 0, 4)) >> 56 == 0 { colliding.extend(text) }
  }

  expected = List.filled_by(count, i => u16(i)).repeat(10)
  expect numbers_of(colliding.repeat(10), 4, 100)
    == if count <= max_probes + 1 { expected } else { none }
}
