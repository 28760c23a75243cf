test "groups come back as they were, and the last comes first" (groups: List<Group>) {
  var backlog = Backlog.new(), scratch = List.filled(group_size * groups.size, u8(0xa5))
  for group in groups { backlog.push(group, edit scratch) }
  for group in reverse groups { expect backlog.pop(scratch) == group }
  expect backlog.pop(scratch) is none
}
