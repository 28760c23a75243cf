// Describes the fields that records are sorted by.

import ./refusal { Refusal }

pub type Kind =
  // A little-endian integer in two's complement, of any size.
  | signed
  // A little-endian integer with no sign, of any size.
  | unsigned
  // A float or a double. NaNs go last in either direction, and -0.0 equals 0.0.
  | float
  // A char array, compared as by strncmp. It ends at its first zero byte, if it has one.
  | text

pub type Direction = ascending | descending

// A field to sort by, which takes `size` bytes and starts `offset` bytes into each record.
pub data Key { offset: Int, size: Int, kind: Kind, direction: Direction = :ascending }

pub spec fn is_inside(key: Key, record_size: Int) -> Bool {
  0 <= key.offset and key.offset + key.size <= record_size
}

pub spec fn has_valid_size(key: Key) -> Bool {
  if key.kind is :float { key.size == 4 or key.size == 8 } else { key.size >= 1 }
}

pub spec fn is_valid(key: Key, record_size: Int) -> Bool {
  has_valid_size(key) and is_inside(key, record_size)
}

pub spec fn are_valid(keys: [Key], record_size: Int) -> Bool {
  record_size >= 1 and every key in keys { is_valid(key, record_size) }
}

pub spec fn is_first_bad(keys: [Key], position: Int, record_size: Int) -> Bool {
  0 <= position < keys.size
    and are_valid(keys[..position], record_size)
    and not is_valid(keys[position], record_size)
}

// Refuses keys that can't be read from a record of this size.
pub fn check_keys(keys: [Key], record_size: Int) fails Refusal {
  claim succeeds == are_valid(keys, record_size)

  if record_size < 1 { fail :bad_record_size }

  for position, key in keys {
    if key.size < 1 or (key.kind is :float and key.size != 4 and key.size != 8) {
      fail :bad_key_size(position)
    }

    // This subtracts, since the offset plus the size could overflow.
    if key.offset < 0 or key.offset > record_size - key.size { fail :key_outside_record(position) }
  }
}
