# keysort

A library for C programs that sorts fixed-size records in place, by several typed keys, and reorders
companion arrays to match. You describe the keys, and write no comparison. The sort is stable. It
skips key bytes that don't vary, and chooses its radix passes from those that do.

## Build it, and run the small caller

    stet release keysort.stet --lib c -o out
    cc -O2 -iquote out hosts/c/nightly.c out/libkeysort.a -pthread -o out/nightly
    out/nightly

[hosts/c/nightly.c](hosts/c/nightly.c) sorts sales by three keys, and is the program to start from.
This is the shortest use:

```c
#include "keysort.h"

typedef struct { char city[12]; float amount; } Sale;

int main(void) {
  Sale sales[3] = {{"Oslo", 1.5f}, {"Lima", 2.0f}, {"Oslo", 9.0f}};
  int invoices[3] = {101, 102, 103};
  keysort_Key keys[2] = {
      {.offset = offsetof(Sale, city), .size = 12, .kind = keysort_Kind_text},
      {.offset = offsetof(Sale, amount), .size = sizeof(float), .kind = keysort_Kind_float,
       .direction = keysort_Direction_descending},
  };

  uint64_t order[3];
  uint8_t memory[3 * keysort_scratch_per_record];
  keysort_MutableBytes scratch = {memory, sizeof memory};

  keysort_NothingOrRefusal result =
      keysort_sort((keysort_MutableBytes){(uint8_t *)sales, sizeof sales}, sizeof(Sale),
                   (keysort_KeySlice){keys, 2}, (keysort_MutableU64Slice){order, 3}, scratch);
  if (result.kind != keysort_NothingOrRefusal_ok) return 1;

  // Call this once for each companion array. The invoices become 102, 103, 101.
  result = keysort_reorder((keysort_MutableBytes){(uint8_t *)invoices, sizeof invoices},
                           sizeof(int), (keysort_U64Slice){order, 3}, scratch);
  return result.kind != keysort_NothingOrRefusal_ok;
}
```

## Keys

The first key decides, and each later one breaks ties. Keys may overlap, and have any alignment.

| Kind | Size in bytes | Order |
|-|-|-|
| `signed`, `unsigned` | any | As little-endian integers |
| `float` | 4 or 8 | As numbers. NaNs tie with each other, and go last in either direction. -0.0 ties with 0.0 |
| `text` | any | As by `strncmp`: unsigned bytes, up to the first zero or the field's end |

## Memory and refusals

You supply 16 bytes for each record, whatever its size: 8 for `order` and 8 of scratch. The sort
leaves in `order[i]` the position that record `i` came from. More scratch gains little on a large
array. Calls share no state and start no threads. Leave each the `keysort_stet_stack` bytes of stack
that the header gives, which is about 230 KB whatever the records are. That's more than a thread has
by default on some systems, such as those with musl.

A call is refused, with nothing moved, for a key that reaches outside its record or has a bad size,
for sizes that don't agree, or for an order that doesn't name each position once.
`keysort_Refusal_message(&result.failed)` says which. Buffers that overlap, or a kind or direction
that doesn't exist, abort the program before anything moves, unless the call is in `keysort_TRY`.

## Speed

These are seconds for 10 million records of 64 bytes, with the least scratch, on one core of a
shared virtual Xeon, where times vary by a quarter. [hosts/c/night.c](hosts/c/night.c) does a night's
work, which is four sorts with two companions each. It takes about 4.7 s, and touches 40 MB of its
80 MB of scratch.

| Keys | Records | 4-byte items | 24-byte items |
|-|-:|-:|-:|
| Region, date and amount | 0.95 | 0.13 | 0.26 |
| Name, date and balance | 1.22 | 0.10 | 0.26 |
| The same, with the first 98% in order | 0.38 | 0.05 | 0.09 |
| Random 64-bit ids | 0.85 | 0.11 | 0.27 |

[hosts/c/scale.c](hosts/c/scale.c) gives `qsort` a comparison that reads the same list of keys.

| Keys | keysort | qsort |
|-|-:|-:|
| Random 64-bit ids | 0.8 | 11.2 |
| Ids that are already in order | 0.2 | 1.7 |
| Region, day and amount | 1.2 | 15.8 |
| Names with one long prefix | 1.1 | 16.3 |

A large array is split in place into parts that fit the cache, and each is sorted there by radix
passes. If most of it is in order from the start, only the rest is sorted, and then merged in. The
slowest input that's been tried is a long text in which each byte sets only a few records apart. At
200 bytes that takes about 2 µs a record, and at 256 bytes over 3 µs, which is five times as long as
`qsort`.

## What's proved, and what isn't

**Proved,** for every input, and whichever way the library chooses to sort or move it:
- `sort` leaves the records in the order of their keys, as the table above describes it, for any
  list of keys of any valid sizes. Records that tie keep their order, and NaNs go last in either
  direction.
- Every record comes out exactly once, with its bytes intact, and `order[i]` is the position that
  record `i` came from.
- After `reorder`, item `i` is the one that was at `order[i]`. Every item comes out exactly once,
  with its bytes intact.
- A call is refused exactly when its keys, sizes or order are invalid. A refused call leaves the
  records, the companion and the order as they were. The reason that it gives is true, and a key
  that it names is the first bad one.
- Every call finishes, and none stops the job or reaches outside a buffer. None recurses, so the
  stack that it needs has a fixed limit.
- The library's code allocates nothing.

To review that, read the claims of `sort` and `reorder` in [keysort.stet](keysort.stet), and the
terms that they use in [src/rules.stet](src/rules.stet) and [src/keys.stet](src/keys.stet). Those
terms share no code with the sort. `stet doc FILE --code` prints a module without its proofs.

**Where the proofs stop:** they're about the Stet code, from the moment that it has its arguments.
They take Stet's compiler, its standard library and its C interface on trust. They also suppose that
each pointer has as much memory behind it as its size says, and that no other thread changes it
during the call. The call also has to have the stack that the header asks for. Nothing
checks that, and a call with much less can crash partway, with records lost.

**Checked on every call,** before anything moves: that the buffers don't overlap, that each kind and
direction exists, and that the order given to `reorder` names each position once. `sort` doesn't
check its own order, since that's proved to be right. `stet build` skips the proofs, so
ship only what `stet release` builds.

**Only tested:**
- That the header's figure for the stack, which the compiler works out, is enough. The generated
  tables and the largest ones are sorted within it.
- That Stet's runtime allocates nothing either, and that calls on several threads don't disturb one
  another.
- That each reason's message describes it.
- That key bytes which never vary are skipped. Speed is only measured, and no proof limits how long
  a call takes.
- That the built library agrees with C's own comparisons. The tests sort thousands of generated
  tables through it, and 17 million records in more than 4 GiB: by a split, by a merge and by
  neither. That last test needs about 5 GiB of memory.
