# Reviews

## 2027-01-07, of 26f33ea

**No bug found.** I tried the released library from C:
- 179,000 generated tables, 2,700 of them over 2 MB, through all six calls, against a comparison of
  my own. They had records of up to 5,000 bytes, up to 139 keys, integers of odd sizes, many ties,
  NaNs, both zeros and denormals. They ran against guard pages, in the header's stack, and half of
  them with flush-to-zero and floating-point traps on.
- 1.3 million mixes of edge sizes and offsets, out to the ends of `int64_t`, and overlapping buffers.
- The times of some 45 loads, including skewed flags, many NaNs and long texts that barely differ.

### For the owner to decide
1. **A find with the wrong keys says "none", with no warning.** Turn the ints 1 to 5 by an ascending
   key, and look for each by that same key: all five finds succeed, with a count of 0. The README
   says that finding doesn't check the order, but a turn makes this slip easy, since it leaves the
   keys as they were. Should a find at least refuse records whose last goes before their first?
2. **A turn doesn't always beat a sort, as the ticket asks.** The README gives two exceptions, and
   there's a third, where nearly all the records tie. Of 10 million 64-byte records with a flag or
   a status that differs in 1 of 100,000, a turn took 0.17 to 0.19 s, and a sort from a random order
   took 0.15 to 0.18 s. That's level, or up to 15% slower. Is that close enough?
3. **A sort on a small stack crashes, and isn't refused.** A million 64-byte records on a thread of
   160 KB or less ended in SIGSEGV, and musl's threads have 128 KB. The README warns of this. No
   record was lost in my trials.
4. **An overlap, or a kind, direction or choice that doesn't exist, aborts the job** unless the call
   is in `keysort_TRY`, as the README says. That matters if the job reads its keys from a file.
   Should those be refusals?

## 2027-01-07, of f544dac

**One bug found, in speed.** I saw no wrong answer and no lost record. I tried the released library
from C, where the review above didn't look:
- Times with many keys, with texts of up to 30,000 bytes, and with nine patterned orders for
  `reorder`, such as rotations and transposes.
- Each of the library's three versions of its vector code, forcing the two for older processors:
  74,000 generated tables, 2,900 of them over 2 MB, through all six calls against my own comparison.
- 684 more under valgrind, with the scratch memory and the order left uninitialized.
- 300 million 4-byte records, through all six calls.
- Bad calls in `keysort_TRY` and a good one after them, from C99, C++, a static program, a shared
  object, and builds with sanitizers or `-ffast-math`.

### Bug: a turn is slower than a sort when float keys are mostly equal and a few are NaNs
**Input.** Records whose keys are floats, side by side and all ascending, such as amounts by day.
Each is drawn separately: it's usually 0.0, sometimes an amount from 0.01 to 1,000.00, and sometimes
a NaN. Sort them from a random order with the least scratch, and then turn them by the same keys.

**The right answer.** The ticket says that on 10 million 64-byte records, a turn takes less time than
that sort. The README allows "about the same time" for two keys with many NaNs, and a third longer
only if all the records tie. At any size, a turn shouldn't take minutes where a sort by the opposite
keys gives the same bytes in seconds.

**What it did.** The answers were right, and these are the seconds. "Sort again" is a sort of the
sorted records by the opposite keys, which is the work that a turn is meant to save.

| Records | Keys | Amounts | NaNs | Sort | Turn | Sort again |
|-|-|-:|-:|-:|-:|-:|
| 1 million of 2,920 bytes | 365 doubles | 0.2% | 0.05% | 8.9 | **128** | 8.6 |
| The same, with no NaNs | 365 doubles | 0.2% | 0 | 8.6 | 1.5 | 9.3 |
| 1 million of 768 bytes | 96 doubles | 1% | 0.1% | 2.4 | **8.2** | 2.5 |
| 1 million of 416 bytes | 52 doubles | 1% | 0.1% | 1.2 | **2.6** | 1.2 |
| 10 million of 64 bytes | 12 floats | 0.01% | 0.01% | 1.17 | **1.60** | 0.22 |
| 10 million of 64 bytes | 4 floats | 0.1% | 0.1% | 0.43 | **0.56** | 0.16 |
| 10 million of 64 bytes | 2 floats | 0.1% | 0.1% | 0.20 | **0.30** | 0.14 |

The first row's turn took 120 s in a second run. The last three rows are the best of five, and in
three such runs the turn always took 1.2 to 1.5 times as long as the sort. So this is more than
point 2 above, where the two are nearly level.
