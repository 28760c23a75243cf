# Notes

## Open questions
The spec is silent on these. Each says what the library does for now.

- **Does a text field end at its first zero byte?** It does, as for `strncmp`, so what's left in a
  `char[]` after the string is ignored. Bytes compare as unsigned numbers, with no locale.
- **Are -0.0 and 0.0 equal?** They are, as in C, so such records keep their order.
- **Are numbers in the machine's byte order?** They're read as little-endian, which is how a C
  struct holds them on every machine that the library builds for.

## Rules that must always hold
1. Every record comes out exactly once, with its bytes intact.
2. Records come out in the order of their keys, and those with equal keys keep their original order.
3. Floats that aren't numbers go last, in either direction.
4. Each item of a companion array ends up at the same position as its record.
5. A key that reaches outside its record is refused, and a refused call moves nothing.
6. The library allocates nothing: the job supplies all scratch memory.
