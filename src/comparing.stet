// Compares two records by their keys, where they lie.

part proofs/comparing

import ./item_laws { item_bytes }
import ./keys { Key }
import ./rank_strings { key_decides, key_start, rank_size }
import ./ranks { Piece, load }
import ./rules { field, text }
import ./strings { agree, all_agree, pieces_decide }
import ./tables { Place, Table }
import ./texts { compare_texts }

// How many keys two records tie on, from the first, and whether the first record goes after the
// second.
pub data Comparison { tied_count: Size, goes_after: Bool }

pub inline fn goes_after(table: Table, position: Size, other: Size) -> Bool {
  spec ranks = table.ranks()

  proved require table.is_valid(), position < ranks.size, other < ranks.size
  claim result == (ranks[other] < ranks[position])

  compare(table, position, table.records.chunk(other, table.record_size)).goes_after
}

// Compares the record at this position with the one at the start of `record`, which have to tie on
// the first `done` keys.
pub inline fn compare(table: Table, position: Size, record: [u8], done: Size = 0) -> Comparison {
  spec other_table = Table { ..table, records: record }
  spec own_rank = table.ranks()[position]
  spec other_rank = other_table.ranks()[0]

  proved require table.is_valid(), position < table.items().size, other_table.items().size >= 1
  proved require done <= table.keys.size,
    agree(own_rank, other_rank, 0, key_start(table.keys, done))
  claim (result.tied_count < table.keys.size) == (own_rank != other_rank)
    and result.goes_after == (other_rank < own_rank)
  claim result.tied_count <= table.keys.size
    and agree(own_rank, other_rank, 0, key_start(table.keys, result.tied_count))
  claim if result.tied_count < table.keys.size {
    not agree(own_rank, other_rank, 0, key_start(table.keys, result.tied_count + 1))
  }

  proof {
    item_bytes(table.records, table.record_size, position)
    item_bytes(record, table.record_size, 0)
  }

  start = position * table.record_size
  for number in done..table.keys.size {
    invariant agree(own_rank, other_rank, 0, key_start(table.keys, number))

    key = table.keys[number]
    if key.kind is :text {
      proof texts_decide(table, position, other_table, 0, number)
      (differ, is_greater) =
        compare_texts(table.records, start + key.offset, record, key.offset, key.size)
      if differ {
        return Comparison {
          tied_count: number,
          goes_after: is_greater == (key.direction is :ascending),
        }
      }

      continue
    }

    for skip in 0..key.size by 8 {
      invariant agree(own_rank, other_rank, 0, key_start(table.keys, number) + min(skip, key.size))

      piece = Piece { key, skip, size: min(key.size - skip, 8) }
      (own, other) = (piece.read(table.records, start), piece.read(record, 0))

      spec place = Place { key: number, skip }
      proof table.piece_is_read(place, piece, load(table.records, start + piece.offset()), position)
      proof other_table.piece_is_read(place, piece, load(record, piece.offset()), 0)
      proof pieces_decide(own, other, own_rank, other_rank, place.offset(table.keys), piece.size)
      if own != other {
        return Comparison { tied_count: number, goes_after: own > other }
      }
    }
  }

  proof all_agree(own_rank, other_rank, rank_size(table.keys))
  Comparison { tied_count: table.keys.size, goes_after: false }
}
