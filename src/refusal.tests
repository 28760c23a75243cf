test "each reason has a message that says what to mend" {
  expect Refusal.bad_record_size.message().contains("size of a record")
  expect Refusal.key_outside_record(0).message().contains("outside its record")
  expect Refusal.bad_key_size(0).message().contains("4 or 8 bytes")
  expect Refusal.count_mismatch.message().contains("one record or item for each place")
  expect Refusal.scratch_too_small.message().contains("scratch memory")
  expect Refusal.bad_order.message().contains("each position exactly once")
  expect Refusal.partial_record.message().contains("whole number of records")
  expect Refusal.bad_sample_size.message().contains("sample")
  expect Refusal.out_of_order(1).message().contains("aren't in the order")
  expect Refusal.too_many_groups(1).message().contains("too short for the groups")
}
