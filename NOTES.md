# Notes

## Open questions
None.

## Rules that must always hold
1. Every record comes out exactly once, with its bytes intact, from a sort, from keeping one of
   each group and from turning.
2. Records come out in the order of their keys, and those with equal keys keep their original order.
3. Floats that aren't numbers go last, in either direction.
4. Each item of a companion array ends up at the same position as its record.
5. A key that reaches outside its record is refused. A refused call leaves the records, the order
   and the array of positions as they were.
6. The library allocates nothing: the job supplies all scratch memory.
7. No call recurses. The header's figure for the stack leaves recursion out, and a sort that ran out
   of stack partway would lose records.
8. In records that are in order, listing, keeping and finding put two records in one group exactly
   when a sort would tie them.
9. A find finishes even on records that aren't in order, and its position plus its count never
   exceeds the number of records.
10. A turn gives just what a sort by the opposite keys would, in the same memory. Turning back by
    those keys puts each record where it was.
11. A find never refuses records that are in order as out of order. Any position that it gives for
    that refusal is the first that's out of place.

## Other rules
- With no keys, all the records tie. So a sort or a turn moves nothing, and its order is 0, 1, 2 and
  so on.
- A `long double` key is refused, since its layout differs between machines.
- Keys are checked even when there are no records. Empty buffers may be NULL.
- A key of no bytes is refused, since it's most likely a size that was never set.
- A refusal for a key gives the position of the first bad one, counting from 0.
- A companion that's refused doesn't undo the sort. The order is still good, so the call can be made
  again with the right sizes.
- What's in the scratch memory doesn't matter before a call, and means nothing after one.
- Each reason for a refusal keeps its number, so new ones go at the end.
- Listing, keeping, finding and turning check the keys first, then that the buffer is a whole number
  of records, and then the other sizes. Records that are out of order are refused after those, and a
  short array last.
- Those four calls refuse a buffer that ends partway through a record as `partial_record`. `sort`
  and `reorder` refuse it as `count_mismatch`.
