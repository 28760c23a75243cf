# keysort

This library sorts a C program's fixed-size records in place, by several typed keys, and reorders
companion arrays to match. You describe the keys, and write no comparison. Records that tie keep
their order. By the same keys, it can then list, thin and find the [groups](#groups) of records that
tie, and [turn](#turning) sorted records round.

It's written in Stet, whose compiler proves that no record is lost and that the order is right.
[What's proved, and what's only tested](#whats-proved-and-whats-only-tested) has the details.

## Building

You need `stet` and a C compiler. Run this in the project's folder, to build a library to try:

```sh
stet build --lib c keysort.stet -o dist/demo
```

That skips the proofs, and takes about a minute the first time. For a library that you'll ship, run
`stet release keysort.stet --lib c -o out` instead. **A release takes many minutes,** up to a
quarter of an hour on four cores, because it proves every claim and runs the tests.

## Sorting

This program sorts sales by city, with the largest amount first, and keeps an array of invoice
numbers in step with them. Save it as `dist/demo/example.c`:

```c
#include <stdio.h>

#include "keysort.h"

typedef struct { char city[12]; float amount; } Sale;

int main(void) {
  Sale sales[3] = {{"Oslo", 1.5f}, {"Lima", 2.0f}, {"Oslo", 9.0f}};
  int invoices[3] = {101, 102, 103};
  keysort_Key keys[2] = {
      {.offset = offsetof(Sale, city), .size = 12, .kind = keysort_Kind_text},
      {.offset = offsetof(Sale, amount), .size = sizeof(float), .kind = keysort_Kind_float,
       .direction = keysort_Direction_descending},
  };

  // The sort writes where each record came from in `order`, and works in the scratch memory.
  uint64_t order[3];
  uint8_t memory[3 * keysort_scratch_per_record];
  keysort_MutableBytes scratch = {memory, sizeof memory};

  keysort_NothingOrRefusal result =
      keysort_sort((keysort_MutableBytes){(uint8_t *)sales, sizeof sales}, sizeof(Sale),
                   (keysort_KeySlice){keys, 2}, (keysort_MutableU64Slice){order, 3}, scratch);
  if (result.kind != keysort_NothingOrRefusal_ok) return 1;

  // Call this once for each companion array.
  result = keysort_reorder((keysort_MutableBytes){(uint8_t *)invoices, sizeof invoices},
                           sizeof(int), (keysort_U64Slice){order, 3}, scratch);
  if (result.kind != keysort_NothingOrRefusal_ok) return 1;

  for (int i = 0; i < 3; i++) {
    printf("%.12s %.2f, invoice %d\n", sales[i].city, sales[i].amount, invoices[i]);
  }
}
```

Then compile it and run it:

```sh
cc -O2 dist/demo/example.c dist/demo/libkeysort.a -pthread -o dist/demo/example
dist/demo/example
```

It prints:

```text
Lima 2.00, invoice 102
Oslo 9.00, invoice 103
Oslo 1.50, invoice 101
```

For a job of your own, start from [hosts/c/nightly.c](hosts/c/nightly.c), which also allocates its
buffers and reports a refusal. If your program isn't in the library's folder, give `cc` that folder
with `-iquote`.

## Keys

The first key decides, and each later one breaks ties. Keys may overlap, and have any alignment.

| Kind | Size in bytes | Order |
|-|-|-|
| `signed`, `unsigned` | any | As little-endian integers |
| `float` | 4 or 8 | As numbers. NaNs tie with each other, and go last in either direction. -0.0 ties with 0.0 |
| `text` | any | As by `strncmp`: unsigned bytes, up to the first zero or the field's end |

## Groups

A group is all the records that tie on some keys, just as they would in a sort. With no keys, all
the records are one group. These calls take records that are already in order by the keys that you
give, which are often just the first few that they were sorted by.

| Call | What it does | What you supply |
|-|-|-|
| `list_groups` | Gives the number of groups, and writes where each starts | An array with room for the starts. The rest of it is left alone |
| `keep_one` | Moves the first or the last of each group to the front, and gives their number. The others follow, and both parts stay in order | An order and scratch memory, as for a sort |
| `find_group` | Gives the start and the count of the records that tie with a sample. If none does, the count is 0, and the start is where the sample would go | A sample of one record's size, which may be one of the records. Only its key fields matter |

This program makes all three calls. Save it and run it just like the first:

```c
#include <stdio.h>

#include "keysort.h"

typedef struct { char city[12]; float amount; } Sale;

int main(void) {
  // These are already sorted by city.
  Sale sales[4] = {{"Lima", 2.0f}, {"Lima", 0.5f}, {"Oslo", 9.0f}, {"Oslo", 1.5f}};
  int invoices[4] = {101, 102, 103, 104};
  keysort_Key city = {.offset = offsetof(Sale, city), .size = 12, .kind = keysort_Kind_text};
  keysort_KeySlice keys = {&city, 1};
  keysort_Bytes records = {(uint8_t *)sales, sizeof sales};

  uint64_t starts[4];
  keysort_IntOrRefusal groups =
      keysort_list_groups(records, sizeof(Sale), keys, (keysort_MutableU64Slice){starts, 4});
  if (groups.kind != keysort_IntOrRefusal_ok) return 1;

  for (int64_t g = 0; g < groups.ok; g++) {
    uint64_t end = g + 1 < groups.ok ? starts[g + 1] : 4;
    double total = 0;
    for (uint64_t i = starts[g]; i < end; i++) total += sales[i].amount;
    printf("%.12s totals %.2f\n", sales[starts[g]].city, total);
  }

  Sale oslo = {.city = "Oslo"};
  keysort_GroupOrRefusal found = keysort_find_group(records, sizeof(Sale), keys,
                                                    (keysort_Bytes){(uint8_t *)&oslo, sizeof oslo});
  if (found.kind != keysort_GroupOrRefusal_ok) return 1;
  printf("Oslo has %d sales, from position %d\n", (int)found.ok.count, (int)found.ok.start);

  uint64_t order[4];
  uint8_t memory[4 * keysort_scratch_per_record];
  keysort_MutableBytes scratch = {memory, sizeof memory};
  keysort_IntOrRefusal kept =
      keysort_keep_one((keysort_MutableBytes){(uint8_t *)sales, sizeof sales}, sizeof(Sale), keys,
                       keysort_Choice_last, (keysort_MutableU64Slice){order, 4}, scratch);
  if (kept.kind != keysort_IntOrRefusal_ok) return 1;

  keysort_NothingOrRefusal moved =
      keysort_reorder((keysort_MutableBytes){(uint8_t *)invoices, sizeof invoices}, sizeof(int),
                      (keysort_U64Slice){order, 4}, scratch);
  if (moved.kind != keysort_NothingOrRefusal_ok) return 1;

  for (int i = 0; i < 4; i++) {
    printf("%s %.12s, invoice %d\n", i < kept.ok ? "Kept" : "Rejected", sales[i].city, invoices[i]);
  }
}
```

It prints:

```text
Lima totals 2.50
Oslo totals 10.50
Oslo has 2 sales, from position 2
Kept Lima, invoice 102
Kept Oslo, invoice 104
Rejected Lima, invoice 101
Rejected Oslo, invoice 103
```

The order from `keep_one` says where each record was just before that call. So after a sort, reorder
the companions by the sort's order first, and then again by this one. Afterward each part is in
order, but the whole buffer usually isn't, so give later calls just one part.

## Turning

`turn_round` makes records that are in order run in the opposite direction on every key, without
sorting them again. Give it the keys that they're in order by now, and an order and scratch memory
as for a sort. It doesn't change the keys, so give later calls a list with each direction switched.
A turn by those opposite keys puts every record back where it was.

The result is just what a sort by the opposite keys would give. So records that tie keep their
order, and NaNs stay last. If none tie and none has a NaN in a key, they're simply reversed.

This program turns five amounts round. Save it and run it just like the first:

```c
#include <math.h>
#include <stdio.h>

#include "keysort.h"

int main(void) {
  // These are already sorted, with the smallest first.
  double amounts[5] = {0.5, 2.0, 2.0, 9.0, NAN};
  int invoices[5] = {101, 102, 103, 104, 105};
  keysort_Key smallest_first = {.size = sizeof(double), .kind = keysort_Kind_float};

  uint64_t order[5];
  uint8_t memory[5 * keysort_scratch_per_record];
  keysort_MutableBytes scratch = {memory, sizeof memory};
  keysort_NothingOrRefusal result = keysort_turn_round(
      (keysort_MutableBytes){(uint8_t *)amounts, sizeof amounts}, sizeof(double),
      (keysort_KeySlice){&smallest_first, 1}, (keysort_MutableU64Slice){order, 5}, scratch);
  if (result.kind != keysort_NothingOrRefusal_ok) return 1;

  result = keysort_reorder((keysort_MutableBytes){(uint8_t *)invoices, sizeof invoices},
                           sizeof(int), (keysort_U64Slice){order, 5}, scratch);
  if (result.kind != keysort_NothingOrRefusal_ok) return 1;

  for (int i = 0; i < 5; i++) printf("Invoice %d: %.2f\n", invoices[i], amounts[i]);
}
```

It prints:

```text
Invoice 104: 9.00
Invoice 102: 2.00
Invoice 103: 2.00
Invoice 101: 0.50
Invoice 105: nan
```

As with `keep_one`, the order says where each record was just before this call. A turn is refused
for the same reasons as `keep_one`, and gives the same one if there are several.

## Memory and refusals

You supply 16 bytes for each record, whatever its size: 8 for `order` and 8 of scratch. The sort
leaves in `order[i]` the position that record `i` came from. More scratch gains little on a large
array. Keeping and turning take the same memory, and listing and finding need no scratch. Calls
share no state and start no threads. Leave each the `keysort_stet_stack` bytes of stack that the
header gives, which is about 230 KB whatever the records are. That's more than a thread has by
default on some systems, such as those with musl.

A call is refused, with nothing moved, for a key that reaches outside its record or has a bad size,
for sizes that don't agree, or for an order that doesn't name each position once.
`keysort_Refusal_message(&result.failed)` says which. The calls for groups and for turning have four
more reasons between them:

| `failed.kind` | Why | The number that it gives |
|-|-|-|
| `partial_record` | The buffer isn't a whole number of records | |
| `bad_sample_size` | The sample isn't the size of one record | |
| `out_of_order` | Listing, keeping, finding or turning met records that aren't in order | `failed.out_of_order` is the position of the first that should go before the one just ahead of it |
| `too_many_groups` | The records are in order, but the array is too short | `failed.too_many_groups` is the number of groups |

A find can't read every record. It's refused as `out_of_order` exactly when the first, the middle
and the last record, taken by themselves, aren't in order by the keys. The middle position is half
the number of records, rounded down. That refusal gives the same position as a listing's would, and
may take as long. It comes after those for the keys, a partial record and the sample's size.

On any other records that aren't in order, a find's answer may be wrong, but it finishes and stays
inside the buffer. So the rule catches a find by the old keys after a turn, unless NaNs hide the
slip, as they do in 2, 1, NaN, NaN.

A buffer that's written and overlaps another, or a kind, direction or choice that doesn't exist,
aborts the program before anything moves, unless the call is in `keysort_TRY`.

## Speed

These are seconds for 10 million records of 64 bytes, in a random order and with the least scratch
memory. Each column has the same records throughout. All were timed in one sitting, on one core of
a shared virtual Xeon, where times vary by a quarter.

| Call | Random 64-bit ids | Region, day and amount | Names with one long prefix |
|-|-:|-:|-:|
| C's `qsort`, by the same list of keys | 9.2 | 14.1 | 12.9 |
| `sort` | 0.6 | 1.2 | 0.9 |
| `reorder`, of 4-byte items | 0.1 | 0.1 | 0.1 |
| `list_groups` | 0.2 | 0.2 | 0.2 |
| `keep_one` | 0.1 | 0.4 | 0.5 |
| `find_group`, a million times | 2.1 | 3.1 | 2.3 |
| `turn_round` | 0.2 | 0.3 | 0.3 |

They come from [sorting.c](hosts/c/sorting.c), [grouping.c](hosts/c/grouping.c) and
[turning.c](hosts/c/turning.c), which time these and the other loads in [loads.h](hosts/c/loads.h).

A large array is split in place into parts that fit the cache, and each is sorted there by radix
passes, which skip key bytes that don't vary. If most of the array is in order from the start, only
the rest is sorted, and then merged in. A turn takes less time than a sort from a random order,
whatever the number of keys and wherever the NaNs are, except as the last two points below say.

These are the limits that are known:
- The slowest input that's been tried is a long text in which each byte sets only a few records
  apart. At 200 bytes, a sort takes about 2 µs a record. At 256 bytes it takes over 3 µs, which is
  five times as long as `qsort`.
- If all the records tie, a sort only reads them once. Listing and keeping then take up to twice as
  long as the sort.
- If there are only a few keys and nearly all the records tie, a sort is very quick too, and a turn
  takes about the same time.
- A turn and a sort are also about level if every record ties on many keys that aren't side by side,
  since both then only read the records once.

## What's proved, and what's only tested

**These rules are proved** for every input, whichever way the library chooses to sort or move it:
- After `sort`, `keep_one` or `turn_round`, every record is there exactly once, with its bytes
  intact, and `order[i]` is the position that record `i` came from.
- `sort` leaves the records in the order that [Keys](#keys) describes, for any list of valid keys.
  Records that tie keep their order, and NaNs go last in either direction.
- After `reorder`, item `i` is the one that was at `order[i]`, with its bytes intact. None is lost
  or repeated.
- `turn_round` leaves the records just as a sort by the opposite keys would. So records that tie
  keep their order, and NaNs stay last.
- Records that have been turned can always be turned back by the opposite keys. Each is then where
  it was, and the second order undoes the first.
- Sorted records are also in order by just the first few of their keys. So are turned ones, by the
  first few of the opposite keys.
- In records that are in order, listing, keeping and finding put two in one group exactly when a
  sort would tie them.
- `list_groups` gives every group's start, in order, and leaves the rest of the array alone.
- `keep_one` puts just the first or just the last of each group at the front, and both parts stay in
  the order that they had.
- If the records are in order by the keys that it's given, `find_group` gives just those that tie
  with the sample, and starts after just those that go before it. If they aren't, and it isn't
  refused, its answer is inside the buffer.
- After a turn of records with no NaNs in their keys, a find by the old keys is either refused or
  right.
- A call is refused exactly when:
  - a key reaches outside its record or has a bad size
  - the size of a record, a buffer, a sample or the scratch memory is wrong
  - the order given to `reorder` doesn't name each position once
  - records to list, thin or turn aren't in order
  - the first, the middle and the last of the records to search aren't in order
  - a listing's array is too short for its groups.
- A refused call changes nothing but the scratch memory.
- A refusal's reason is true, and so is the number of groups that it gives. A key or a record that
  it names is the first bad one. A short array is only blamed if the records are in order, and a
  find only blames the order if its keys and sizes are good.
- Every call finishes, and none reaches outside a buffer. None stops the job, except for the
  mistakes that are listed below.
- No call recurses, so the stack that it needs has a fixed limit.
- The library's code allocates nothing.

To review that, read the claims of the six calls and of `turn_and_turn_back` in
[keysort.stet](keysort.stet), and the terms that they use in [src/rules.stet](src/rules.stet) and
[src/keys.stet](src/keys.stet). Those terms share no code with the calls. `stet doc FILE --code`
prints a module without its proofs.

**The proofs have limits.** They're about the Stet code, from the moment that it has its arguments.
They take Stet's compiler, its standard library and its C interface on trust. `stet build` skips
them, so ship only what `stet release` builds. The job has its own part to do:
- A buffer that's written mustn't overlap another, and each kind, direction and choice has to exist.
  That's checked on every call, before anything moves. A mistake isn't refused: it aborts the job,
  unless the call is in `keysort_TRY`.
- Each pointer has to have as much memory behind it as its size says, and no other thread may change
  that memory during the call. Nothing checks this.
- Each call has to have the stack that the header asks for. Nothing checks this either, and a call
  with much less can crash partway, with records lost.

**These things are only tested:**
- The header's figure for the stack, which the compiler works out, is enough. The generated tables
  and the largest ones are sorted, grouped and turned within it.
- Stet's runtime allocates nothing either, and calls on several threads don't disturb one another.
- Each reason's message describes it, and the reasons keep their numbers.
- A call with several faults gives the reason that [NOTES.md](NOTES.md) puts first, so a turn gives
  the same one as `keep_one`. The proofs allow any reason that's true, except as they say above of a
  short array and of a find.
- A turn takes less time than a sort, on a hundred drawn loads of floats and two large ones. With up
  to four keys and nine records in ten tied, the test allows it a quarter longer.
- Key bytes that never vary are skipped. Other speeds are only measured, and no proof limits how
  long a call takes.
- The built library agrees with C's own comparisons. The tests sort, list, thin, search and turn
  thousands of generated tables through it, and 17 million records in more than 4 GiB, which are
  sorted by a split, by a merge and by neither. That last test needs about 5 GiB of memory.

## Changing the library

[keysort.stet](keysort.stet) has the six calls, with their claims and their checks of the arguments.
The work starts in [src/sorting.stet](src/sorting.stet), [src/grouping.stet](src/grouping.stet) and
[src/turning.stet](src/turning.stet). The top of [src/moving/moves.stet](src/moving/moves.stet) says
how each call moves its items, and why.

`stet test` runs the Stet tests in seconds. Before a change lands, it has to pass
`stet prove --thorough` and `stet test --thorough --scripts`, which take several minutes each. The
scripts are in test/, and run the C programs in hosts/c and the examples on this page.
