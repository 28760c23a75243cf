// Keeps the piles of records that a sort still has to split. It's a stack in scratch memory, so
// that no arrangement of records can use up the thread's own.

import ./scratch { int_at, set_int, set_word, word_at, words_of }
import ./tables { Place, first_place }

// The records from `start` up to `end`, which tie before `place`. If a sample has put most of an
// earlier pile in this one, `range` has the lowest and highest words that it can have there.
pub data Pile { start: Size, end: Size, place: Place, range: (u64, u64)? = none }

// Each pile takes this many bytes.
pub const pile_size = 56

pub type Backlog { pub readonly count: Size }

pub spec fn Backlog.piles(self, scratch: [u8]) -> [Pile] {
  opaque

  claim result.size == @count

  range_list(0, @count)
    .map(number => pile_in(scratch.slice(number * pile_size, (number + 1) * pile_size) else []))
}

spec fn pile_in(bytes: [u8]) -> Pile {
  opaque

  words = words_of(bytes)
  if words.size != 7 or max(max(words[0], words[1]), max(words[2], words[3])) > 1 << 56 {
    return Pile { start: 0, end: 0, place: first_place }
  }

  Pile {
    start: Size(words[0]),
    end: Size(words[1]),
    place: Place { key: Size(words[2]), skip: Size(words[3]) },
    range: if words[4] == 0 { none } else { (words[5], words[6]) },
  }
}

pub fn Backlog.new() -> Backlog {
  claim result.count == 0

  Backlog { count: 0 }
}

pub fn Backlog.push(edit self, pile: Pile, edit scratch: [u8]) {
  proved require (@count + 1) * pile_size <= scratch.size
  claim @piles(scratch) == (old self).piles(old scratch) + [pile]

  write_pile(pile, edit scratch.chunk(@count, pile_size))
  @count += 1
}

pub fn Backlog.pop(edit self, scratch: [u8]) -> Pile? {
  proved require @count * pile_size <= scratch.size, every pile in @piles(scratch) { pile.end > 0 }
  claim (old self).piles(scratch)
    == @piles(scratch) + if result is some(pile) { [pile] } else { [] }
  claim (result is none) == (old @count == 0)

  if @count == 0 { return none }

  @count -= 1
  read_pile(scratch.chunk(@count, pile_size))
}

fn write_pile(pile: Pile, edit words: [u8]) {
  require words.size == pile_size
  claim pile_in(words) == pile

  (low, high) = pile.range else (0, 0)
  set_int(edit words, 0, pile.start)
  set_int(edit words, 1, pile.end)
  set_int(edit words, 2, pile.place.key)
  set_int(edit words, 3, pile.place.skip)
  set_word(edit words, 4, u64(pile.range is not none))
  set_word(edit words, 5, low)
  set_word(edit words, 6, high)
}

fn read_pile(words: [u8]) -> Pile {
  require words.size == pile_size
  proved require pile_in(words).end > 0
  claim result == pile_in(words)

  Pile {
    start: int_at(words, 0),
    end: int_at(words, 1),
    place: Place { key: int_at(words, 2), skip: int_at(words, 3) },
    range: if word_at(words, 4) == 0 { none } else { (word_at(words, 5), word_at(words, 6)) },
  }
}
