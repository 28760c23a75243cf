// Keeps the groups of records that still have to be split. It's a stack in scratch memory, so that
// no arrangement of records can use up the thread's own.

import ./scratch { int_at, set_int, set_word, word_at, words_of }
import ./tables { Place, first_place }

// The records from `start` up to `end`, which tie before `place`. If a sample has put most of an
// earlier group in this one, `range` has the lowest and highest words that it can have there.
pub data Group { start: Size, end: Size, place: Place, range: (u64, u64)? = none }

// Each group takes this many bytes.
pub const group_size = 56

pub type Backlog { pub readonly count: Size }

pub spec fn Backlog.groups(self, scratch: [u8]) -> [Group] {
  opaque

  claim result.size == @count

  range_list(0, @count)
    .map(number => group_in(scratch.slice(number * group_size, (number + 1) * group_size) else []))
}

spec fn group_in(bytes: [u8]) -> Group {
  opaque

  words = words_of(bytes)
  if words.size != 7 or max(max(words[0], words[1]), max(words[2], words[3])) > 1 << 56 {
    return Group { start: 0, end: 0, place: first_place }
  }

  Group {
    start: Size(words[0]),
    end: Size(words[1]),
    place: Place { key: Size(words[2]), skip: Size(words[3]) },
    range: if words[4] == 0 { none } else { (words[5], words[6]) },
  }
}

pub fn Backlog.new() -> Backlog {
  claim result.count == 0

  Backlog { count: 0 }
}

pub fn Backlog.push(edit self, group: Group, edit scratch: [u8]) {
  proved require (@count + 1) * group_size <= scratch.size
  claim @groups(scratch) == (old self).groups(old scratch) + [group]

  write_group(group, edit scratch.chunk(@count, group_size))
  @count += 1
}

pub fn Backlog.pop(edit self, scratch: [u8]) -> Group? {
  proved require @count * group_size <= scratch.size,
    every group in @groups(scratch) { group.end > 0 }
  claim (old self).groups(scratch)
    == @groups(scratch) + if result is some(group) { [group] } else { [] }
  claim (result is none) == (old @count == 0)

  if @count == 0 { return none }

  @count -= 1
  read_group(scratch.chunk(@count, group_size))
}

fn write_group(group: Group, edit words: [u8]) {
  require words.size == group_size
  claim group_in(words) == group

  (low, high) = group.range else (0, 0)
  set_int(edit words, 0, group.start)
  set_int(edit words, 1, group.end)
  set_int(edit words, 2, group.place.key)
  set_int(edit words, 3, group.place.skip)
  set_word(edit words, 4, u64(group.range is not none))
  set_word(edit words, 5, low)
  set_word(edit words, 6, high)
}

fn read_group(words: [u8]) -> Group {
  require words.size == group_size
  proved require group_in(words).end > 0
  claim result == group_in(words)

  Group {
    start: int_at(words, 0),
    end: int_at(words, 1),
    place: Place { key: int_at(words, 2), skip: int_at(words, 3) },
    range: if word_at(words, 4) == 0 { none } else { (word_at(words, 5), word_at(words, 6)) },
  }
}
