// Why records compare as their ranks do.

part of rank_strings

pub proof fn key_rank_bytes(record: [u8], key: Key) {
  require is_valid(key, record.size)
  claim every at in 0..key.size {
    key_rank(record, key)[at] == rank_byte(field(record, key), key, at)
  }
}

proof fn first_ranks_have_key(record: [u8], keys: [Key], number: Int, count: Int) {
  require 0 <= number < count <= keys.size
  decreases count
  claim key_start(keys, number) <= key_start(keys, number + 1) <= key_start(keys, count)
  claim first_ranks(record, keys, count)[key_start(keys, number)..key_start(keys, number + 1)]
    == key_rank(record, keys[number])

  if number + 1 < count { first_ranks_have_key(record, keys, number, count - 1) }
}

proof fn first_ranks_compare(a: [u8], b: [u8], keys: [Key], count: Int) {
  require a.size == b.size, are_valid(keys, a.size), 0 <= count <= keys.size
  decreases count
  claim (any k in 0..count { key_goes_before(a, b, keys[k]) and tie(a, b, keys[..k]) })
    == (first_ranks(a, keys, count) < first_ranks(b, keys, count))
  claim tie(a, b, keys[..count]) == (first_ranks(a, keys, count) == first_ranks(b, keys, count))

  if count > 0 {
    spec key = keys[count - 1]
    first_ranks_compare(a, b, keys, count - 1)
    key_ranks_compare(a, b, key)
  }
}

proof fn key_ranks_compare(a: [u8], b: [u8], key: Key) {
  require is_valid(key, a.size), is_valid(key, b.size)
  claim key_goes_before(a, b, key) == (key_rank(a, key) < key_rank(b, key))

  spec (x, y) = (key_rank(a, key), key_rank(b, key))
  spec at = first_difference(x, y, 0)
  key_rank_bytes(a, key)
  key_rank_bytes(b, key)

  // The first byte that differs decides, if there is one.
  if at < key.size { difference_decides(x, y, at) } else { prove x == y }

  if key.kind is :float {
    float_words_compare(field(a, key), field(b, key), key.direction)
    prove is_piece(float_word(field(a, key), key.direction), x, 0, key.size)
    prove is_piece(float_word(field(b, key), key.direction), y, 0, key.size)
    pieces_decide(
      float_word(field(a, key), key.direction),
      float_word(field(b, key), key.direction),
      x,
      y,
      0,
      key.size,
    )
  } else if key.kind is :text {
    texts_compare(field(a, key), field(b, key), at)
    texts_compare(field(b, key), field(a, key), at)
  } else {
    integers_compare(field(a, key), field(b, key), key, at)
  }
}

proof fn float_words_compare(x: [u8], y: [u8], direction: Direction) {
  require x.size == y.size, x.size == 4 or x.size == 8

  spec is_x_nan = if x.size == 4 { float(x).is_nan() } else { double(x).is_nan() }
  spec is_y_nan = if x.size == 4 { float(y).is_nan() } else { double(y).is_nan() }
  spec is_first = if direction is :ascending {
    is_less(x, y, :float)
  } else {
    is_less(y, x, :float)
  }

  claim (float_word(x, direction) < float_word(y, direction))
    == (not is_x_nan and (is_y_nan or is_first))
  claim if x.size == 4 {
    u32.wrap(float_word(x, direction)) == 0 and u32.wrap(float_word(y, direction)) == 0
  }
}

// The highest byte in which two numbers differ decides between them.
proof fn high_byte_decides(x: [u8], y: [u8], at: Int) {
  require x.size == y.size, 0 <= at < x.size, x[at] < y[at], x[at + 1..] == y[at + 1..]
  decreases at
  claim little_endian(x) < little_endian(y)

  if at > 0 { high_byte_decides(x[1..], y[1..], at - 1) }
}

// The two integers' ranks first differ in byte `at`, if at all.
proof fn integers_compare(x: [u8], y: [u8], key: Key, at: Int) {
  require key.kind is :signed | :unsigned,
    key.size >= 1,
    x.size == key.size,
    y.size == key.size,
    0 <= at <= key.size
  require every i in 0..at { rank_byte(x, key, i) == rank_byte(y, key, i) }
  require at == key.size or rank_byte(x, key, at) != rank_byte(y, key, at)
  claim (if key.direction is :ascending {
    is_less(x, y, key.kind)
  } else {
    is_less(y, x, key.kind)
  }) == (at < key.size and rank_byte(x, key, at) < rank_byte(y, key, at))

  spec high = key.size - 1 - at
  prove every i in high + 1..key.size { x[i] == y[i] } by {
    prove rank_byte(x, key, key.size - 1 - i) == rank_byte(y, key, key.size - 1 - i)
  }

  if at == key.size {
    prove x == y  // No byte differs.
  } else if x[high] < y[high] {
    high_byte_decides(x, y, high)
  } else {
    high_byte_decides(y, x, high)
  }
}

// The two texts first differ in byte `at`, if at all.
proof fn texts_compare(x: [u8], y: [u8], at: Int) {
  require x.size == y.size,
    0 <= at <= x.size,
    every i in 0..at { text_byte(x, i) == text_byte(y, i) }
  require at == x.size or text_byte(x, at) != text_byte(y, at)
  claim (text(x) < text(y)) == (at < x.size and text_byte(x, at) < text_byte(y, at))

  spec shared = min(at, min(text(x).size, text(y).size))
  prove shared == at or byte_at(text(x), shared) == byte_at(text(y), shared)
}
