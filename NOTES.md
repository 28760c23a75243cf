# Notes

## Rules that must always hold
1. Every record comes out exactly once, with its bytes intact, from a sort, from keeping one of
   each group and from turning. Each item of a companion array ends up at the same position as its
   record.
2. Records come out in the order of their keys, and those with equal keys keep their original order.
   Floats that aren't numbers go last, in either direction.
3. A key that reaches outside its record is refused. A refused call leaves the records, the order
   and the array of positions as they were.
4. The library allocates nothing: the job supplies all scratch memory.
5. No call recurses. The header's figure for the stack leaves recursion out, and a sort that ran out
   of stack partway would lose records.
6. In records that are in order, listing, keeping and finding put two records in one group exactly
   when a sort would tie them.
7. A find finishes on any records, and its position plus its count never exceeds their number. It
   never refuses records that are in order as out of order, and any position that it gives for that
   refusal is the first that's out of place.
8. A turn gives just what a sort by the opposite keys would, in the same memory. Turning back by
   those keys puts each record where it was.
9. Each reason for a refusal keeps its number, so new ones go at the end.

## Other rules
- With no keys, a sort or a turn moves nothing, and its order is 0, 1, 2 and so on.
- A key of no bytes is refused, since it's most likely a size that was never set. So is a
  `long double`, since its layout differs between machines.
- Keys are checked even when there are no records, and a refusal counts them from 0.
- Empty buffers may be NULL.
- A companion that's refused doesn't undo the sort. The order is still good, so the call can be made
  again with the right sizes.
- What's in the scratch memory doesn't matter before a call, and means nothing after one.
- A call with several faults is refused for the first of these:
  1. The size of a record or an item.
  2. Each key in turn, by its size and then by its place in the record.
  3. A buffer that ends partway through a record. That's `count_mismatch` from `sort` and `reorder`,
     and `partial_record` from the other calls.
  4. The size of the order or the sample, and then that of the scratch memory.
  5. Records that are out of order, or an order that doesn't name each position once.
  6. An array that's too short for the groups.
