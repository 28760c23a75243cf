test "a search finds a position at each edge of its blocks of 32" {
  at = each(3, 34, 35, 36, 66, 67, 68, 69)
  expect next_where(3, 70, position => position == at or position == 69) == at
  expect after_last_where(70, position => position == 72 - at or position == 3) == 73 - at
}

test "a search that finds nothing stops at the end of its range" {
  end = each(3, 34, 35, 70)
  expect next_where(3, end, position => position < 3 or position >= end) == end
  expect after_last_where(end, position => position >= end) == 0
}
