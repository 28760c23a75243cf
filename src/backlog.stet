// Keeps the groups of records that still have to be split. It's a stack in scratch memory, so that
// no arrangement of records can use up the thread's own.

import ./scratch { int_at, set_int, set_word, word_at }
import ./tables { Place }

// The records from `start` up to `end`, which tie before `place`. If a sample has put most of an
// earlier group in this one, `range` has the lowest and highest words that it can have there.
pub data Group { start: Size, end: Size, place: Place, range: (u64, u64)? = none }

// Each group takes this many bytes.
pub const group_size = 56

pub type Backlog { count: Size }

pub fn Backlog.new() -> Backlog { Backlog { count: 0 } }

pub fn Backlog.push(edit self, group: Group, edit scratch: [u8]) {
  edit words = scratch.chunk(@count, group_size)
  @count += 1

  (low, high) = group.range else (0, 0)
  set_int(edit words, 0, group.start)
  set_int(edit words, 1, group.end)
  set_int(edit words, 2, group.place.key)
  set_int(edit words, 3, group.place.skip)
  set_word(edit words, 4, u64(group.range is not none))
  set_word(edit words, 5, low)
  set_word(edit words, 6, high)
}

pub fn Backlog.pop(edit self, scratch: [u8]) -> Group? {
  if @count == 0 { return none }

  @count -= 1
  words = scratch.chunk(@count, group_size)
  Group {
    start: int_at(words, 0),
    end: int_at(words, 1),
    place: Place { key: int_at(words, 2), skip: int_at(words, 3) },
    range: if word_at(words, 4) == 0 { none } else { (word_at(words, 5), word_at(words, 6)) },
  }
}
