# Notes

## Open questions
The spec is silent on these. Each says what the library does for now.

- **Does a text field end at its first zero byte?** It does, as for `strncmp`, so what's left in a
  `char[]` after the string is ignored. Bytes compare as unsigned numbers, with no locale.
- **Are -0.0 and 0.0 equal?** They are, as in C, so such records keep their order.
- **Is a `long double` a floating-point field?** It's refused, as is any float of other than 4 or 8
  bytes. Its layout differs between machines, so it would need a kind of its own.
- **Are numbers in the machine's byte order?** They're read as little-endian, which is how a C
  struct holds them on every machine that the library builds for.
- **May a call start threads?** None does. Stet's parallel loops allocate, and the spec says that the
  job supplies all scratch memory. Large sorts could be faster on several cores if that were allowed.
- **Is one call for each companion array acceptable?** A Stet export can't take a list of buffers to
  edit in place, so `sort` leaves the order with the job, which passes it to `reorder` for each.

## Rules that must always hold
1. Every record comes out exactly once, with its bytes intact.
2. Records come out in the order of their keys, and those with equal keys keep their original order.
3. Floats that aren't numbers go last, in either direction.
4. Each item of a companion array ends up at the same position as its record.
5. A key that reaches outside its record is refused, and a refused call moves nothing.
6. The library allocates nothing: the job supplies all scratch memory.
7. No call recurses. The header's figure for the stack leaves recursion out, and a sort that ran out
   of stack partway would lose records.

## Other rules
- With no keys, all the records tie, so nothing moves and the order is 0, 1, 2 and so on.
- Keys are checked even when there are no records. Empty buffers may be NULL.
- A key of no bytes is refused, since it's most likely a size that was never set.
- A refusal for a key gives the position of the first bad one, counting from 0.
- A companion that's refused doesn't undo the sort. The order is still good, so the call can be made
  again with the right sizes.
- What's in the scratch memory doesn't matter before a call, and means nothing after one.
