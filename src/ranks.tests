// Reads a field of up to 8 bytes, from between bytes that have to be ignored.
fn rank(field: [u8], kind: Kind, direction: Direction = :ascending) -> u64 {
  key = Key { offset: 1, size: field.size, kind, direction }
  Piece { key, skip: 0, size: field.size }.read(concat(["<<", field, ">"]), 1)
}

test "integers rank as they compare" (a: i32, b: i32, direction: Direction) {
  (x, y) = (u32.wrap(a), u32.wrap(b))
  is_before = rank(x.le_bytes(), :signed, direction) < rank(y.le_bytes(), :signed, direction)
  expect is_before == if direction is :ascending { a < b } else { a > b }

  is_below = rank(x.le_bytes(), :unsigned, direction) < rank(y.le_bytes(), :unsigned, direction)
  expect is_below == if direction is :ascending { x < y } else { x > y }
}

fn goes_before(a: F64, b: F64, direction: Direction) -> Bool {
  if a.is_nan() or b.is_nan() { return not a.is_nan() }
  if direction is :ascending { a < b } else { a > b }
}

test "doubles rank as they compare" (a: F64, b: F64, direction: Direction) {
  (x, y) = (a.bits().le_bytes(), b.bits().le_bytes())
  expect (rank(x, :float, direction) < rank(y, :float, direction)) == goes_before(a, b, direction)
}

test "floats rank as they compare" (a: F32, b: F32, direction: Direction) {
  (x, y) = (a.bits().le_bytes(), b.bits().le_bytes())
  expect (rank(x, :float, direction) < rank(y, :float, direction)) == goes_before(a, b, direction)
}

test "all NaNs tie, after both infinities" {
  direction = each(Direction.all)
  nan = rank(each(u32(0x7f80_0001), 0x7fc0_0000, 0xffff_ffff).le_bytes(), :float, direction)
  expect nan == rank(u32(0xffc0_0000).le_bytes(), :float, direction)
  expect nan > rank(each(u32(0x7f80_0000), 0xff80_0000).le_bytes(), :float, direction)
}

test "the two zeros tie" {
  direction = each(Direction.all)
  expect rank([0, 0, 0, 0x80], :float, direction) == rank([0, 0, 0, 0], :float, direction)
}

test "a text ends at its first zero" {
  expect rank(['a', 0, 1, 'z'], :text) == rank(['a', 0, 0, 0], :text)
  expect rank(['a', 0, 'z'], :text) < rank(['a', 1, 0], :text)
  expect rank(['a', 'z'], :text) < rank(['a', 0xc3], :text)
  expect rank(['a', 0], :text, :descending) > rank(['a', 'b'], :text, :descending)
}

test "a piece is that part of the whole rank" (kind: Kind, direction: Direction) {
  field = "12345678"
  skip = each(0..8)
  size = each(1..=8 - skip)
  piece = Piece { key: Key { offset: 0, size: 8, kind, direction }, skip, size }
  whole = rank(field, kind, direction).be_bytes()
  expect piece.read(field, 0).be_bytes()[..size] == whole[skip..skip + size]
}
