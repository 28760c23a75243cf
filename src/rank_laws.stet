// Two number fields' ranks compare as the spec says that the numbers should. In each law, `a` and
// `b` are where the fields start.

part of ranks

// The rank of the number at `start`, as a key of this size and kind reads it.
fn rank_at(records: [u8], start: Size, size: Int, kind: Kind, direction: Direction) -> u64 {
  require 1 <= size <= 8, start + size <= records.size
  require kind is not :float or size is 4 | 8
  claim never panics

  Piece { key: Key { offset: 0, size, kind, direction }, skip: 0, size }.read(records, start)
}

spec fn unsigned_at(records: [u8], start: Int, size: Int) -> u64 {
  match size {
    1 => records[start]
    2 => records.load_le16(start)
    4 => records.load_le32(start)
    else => records.load_le64(start)
  }
}

// The integer that these bits stand for, in a field of this size and kind.
spec fn integer(bits: u64, size: Int, kind: Kind) -> Int {
  if kind is not :signed { return bits }

  match size {
    1 => i8.wrap(bits)
    2 => i16.wrap(bits)
    4 => i32.wrap(bits)
    else => Int.wrap(bits)
  }
}

pub proof fn integers_rank_in_order(
  records: [u8],
  a: Size,
  b: Size,
  size: Int,
  kind: Kind,
  direction: Direction,
) {
  require kind is :signed | :unsigned, size is 1 | 2 | 4 | 8
  require a + size <= records.size, b + size <= records.size

  spec x = integer(unsigned_at(records, a, size), size, kind)
  spec y = integer(unsigned_at(records, b, size), size, kind)
  claim (rank_at(records, a, size, kind, direction) < rank_at(records, b, size, kind, direction))
    == if direction is :ascending { x < y } else { x > y }

  // Each rank depends only on its field's own bits, so the rest is a fact about two numbers.
  integer_rank_at(records, a, size, kind, direction)
  integer_rank_at(records, b, size, kind, direction)  // The same goes for the second.
  integer_ranks_compare(
    unsigned_at(records, a, size),
    unsigned_at(records, b, size),
    size,
    kind,
    direction,
  )
}

pub proof fn doubles_rank_in_order(records: [u8], a: Size, b: Size, direction: Direction) {
  require a + 8 <= records.size, b + 8 <= records.size

  spec x = F64.from_bits(records.load_le64(a))
  spec y = F64.from_bits(records.load_le64(b))
  claim (rank_at(records, a, 8, :float, direction) < rank_at(records, b, 8, :float, direction))
    == (not x.is_nan() and (y.is_nan() or if direction is :ascending { x < y } else { x > y }))
}

pub proof fn floats_rank_in_order(records: [u8], a: Size, b: Size, direction: Direction) {
  require a + 4 <= records.size, b + 4 <= records.size

  spec x = F32.from_bits(records.load_le32(a))
  spec y = F32.from_bits(records.load_le32(b))
  claim (rank_at(records, a, 4, :float, direction) < rank_at(records, b, 4, :float, direction))
    == (not x.is_nan() and (y.is_nan() or if direction is :ascending { x < y } else { x > y }))

  load_starts_with_field(records, a, 4)
  load_starts_with_field(records, b, 4)
}

spec fn integer_rank(bits: u64, size: Int, kind: Kind, direction: Direction) -> u64 {
  require 1 <= size <= 8

  sign = if kind is :signed { sign_bit } else { 0 }
  flip = if direction is :descending { u64.max_value() } else { 0 }
  ((bits <<% (64 - 8 * size)) ^ sign ^ flip) & (u64.max_value() <<% (64 - 8 * size))
}

proof fn integer_rank_at(records: [u8], start: Size, size: Int, kind: Kind, direction: Direction) {
  require kind is :signed | :unsigned, size is 1 | 2 | 4 | 8, start + size <= records.size
  claim rank_at(records, start, size, kind, direction)
    == integer_rank(unsigned_at(records, start, size), size, kind, direction)

  load_starts_with_field(records, start, size)
}

proof fn integer_ranks_compare(a: u64, b: u64, size: Int, kind: Kind, direction: Direction) {
  require size is 1 | 2 | 4 | 8, a < 1 << (8 * size), b < 1 << (8 * size)

  spec x = integer(a, size, kind)
  spec y = integer(b, size, kind)
  claim (integer_rank(a, size, kind, direction) < integer_rank(b, size, kind, direction))
    == if direction is :ascending { x < y } else { x > y }
}

proof fn load_starts_with_field(records: [u8], start: Size, size: Int) {
  require size is 1 | 2 | 4 | 8, start + size <= records.size, records.size <= 1 << 48
  claim load(records, start) <<% (64 - 8 * size)
    == unsigned_at(records, start, size) <<% (64 - 8 * size)
}
