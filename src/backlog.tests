test "piles come back as they were, and the last comes first" (piles: List<Pile>) {
  var backlog = Backlog.new(), scratch = List.filled(pile_size * piles.size, u8(0xa5))
  for pile in piles { backlog.push(pile, edit scratch) }
  for pile in reverse piles { expect backlog.pop(scratch) == pile }
  expect backlog.pop(scratch) is none
}
