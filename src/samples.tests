// Makes keys, records and orders for tests. Plain random bytes would never tie, so the records that
// are drawn are full of ties.

import random { Rng }
import ./keys { Direction, Key, Kind }

// Returns each number's lowest `size` bytes, with the least significant first.
pub fn bytes_of(numbers: [Int], size: Int) -> List<u8> {
  numbers.flat_map(number => copy u64.wrap(number).le_bytes()[..size])
}

pub fn any_order(edit rng: Rng, count: Size) -> List<u64> {
  var order = List.filled_by(count, i => u64(i))
  rng.shuffle(edit order)
  order
}

// The keys may overlap, and have any alignment.
pub fn any_keys(edit rng: Rng, record_size: Int) -> List<Key> {
  List.filled_by(1 + rng.below(5), _ => any_key(edit rng, record_size))
}

fn any_key(edit rng: Rng, record_size: Int) -> Key {
  kind = Kind.all[rng.below(Kind.all.size)]
  longest = if rng.chance(0.5) { min(record_size, 8) } else { record_size }
  size = if kind is :float { 4 << rng.below(2) } else { 1 + rng.below(longest) }
  if size > record_size { return any_key(edit rng, record_size) }

  offset = rng.below(record_size - size + 1)
  Key { offset, size, kind, direction: Direction.all[rng.below(2)] }
}

// These make zeros of both signs, infinities, NaNs, the ends of ranges and texts that end early.
const edge_bytes: [u8; 8] = [0, 0, 1, 0x7f, 0x80, 0xf0, 0xff, 0xff]

// Each record is a copy of an earlier one, with a few bytes changed or none.
pub fn any_records(edit rng: Rng, record_size: Int, count: Int) -> List<u8> {
  edge_share = rng.float()
  max_changes = 1 << rng.below(5)
  first = List.filled_by(record_size, _ => any_byte(edit rng, edge_share))

  var records = first.repeat(count)
  for position in 1..count {
    records.copy_items(rng.below(position) * record_size, position * record_size, record_size)
    for _ in 0..rng.below(max_changes + 1) {
      at = position * record_size + rng.below(record_size)
      records[at] = any_byte(edit rng, edge_share)
    }
  }

  records
}

// Each field is one of a few floats, so there are ties and NaNs at every depth. The keys are the
// fields in turn.
pub fn any_floats(edit rng: Rng, field_count: Int, count: Int) -> (List<u8>, List<Key>) {
  (nan_share, change_share) = (rng.float(), 1.0 / F64(1 + rng.below(field_count)))
  var records = List.filled(4 * field_count * count, u8(0))
  for at in 0..records.size by 4 {
    if not rng.chance(change_share) { continue }
    bits = if rng.chance(nan_share) { 0x7fc0_0000 + rng.below(9) } else { rng.below(3) }
    records.store_le32(at, u32(bits + (rng.below(2) << 31)))
  }

  keys = List.filled_by(field_count, k => {
    Key { offset: 4 * k, size: 4, kind: :float, direction: Direction.all[rng.below(2)] }
  })

  (records, keys)
}

// Each record starts with one of a few texts, which may end anywhere or not at all, and which often
// start alike. After a text's end, and in the `extra` bytes after its field, there's anything.
pub fn any_names(edit rng: Rng, name_size: Int, extra: Int, count: Int) -> List<u8> {
  var names = [List.filled(name_size, u8('n'))].list()
  for _ in 0..rng.below(1 << rng.below(7)) {
    var name = copy names[rng.below(names.size)]
    name[rng.below(name_size)] = if rng.chance(0.3) { 0 } else { any_byte(edit rng, 0.5) }
    names.push(name)
  }

  var records = List<u8>()
  for _ in 0..count {
    name = names[rng.below(names.size)]
    kept = name.first_items(name.find_or_end(0) + 1)
    records.extend(kept)
    records.append(rng.bytes(name_size - kept.size + extra))
  }

  records
}

fn any_byte(edit rng: Rng, edge_share: F64) -> u8 {
  if rng.chance(edge_share) { edge_bytes[rng.below(edge_bytes.size)] } else { u8(rng.below(256)) }
}
