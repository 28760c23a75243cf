# Reviews

## 2027-01-07, of 26f33ea

**No bug found.** I tried the released library from C:
- 179,000 generated tables, 2,700 of them over 2 MB, through all six calls, against a comparison of
  my own. They had records of up to 5,000 bytes, up to 139 keys, integers of odd sizes, many ties,
  NaNs, both zeros and denormals. They ran against guard pages, in the header's stack, and half of
  them with flush-to-zero and floating-point traps on.
- 1.3 million mixes of edge sizes and offsets, out to the ends of `int64_t`, and overlapping buffers.
- The times of some 45 loads, including skewed flags, many NaNs and long texts that barely differ.

### For the owner to decide
1. **A find with the wrong keys says "none", with no warning.** Turn the ints 1 to 5 by an ascending
   key, and look for each by that same key: all five finds succeed, with a count of 0. The README
   says that finding doesn't check the order, but a turn makes this slip easy, since it leaves the
   keys as they were. Should a find at least refuse records whose last goes before their first?
2. **A turn doesn't always beat a sort, as the ticket asks.** The README gives two exceptions, and
   there's a third, where nearly all the records tie. Of 10 million 64-byte records with a flag or
   a status that differs in 1 of 100,000, a turn took 0.17 to 0.19 s, and a sort from a random order
   took 0.15 to 0.18 s. That's level, or up to 15% slower. Is that close enough?
3. **A sort on a small stack crashes, and isn't refused.** A million 64-byte records on a thread of
   160 KB or less ended in SIGSEGV, and musl's threads have 128 KB. The README warns of this. No
   record was lost in my trials.
4. **An overlap, or a kind, direction or choice that doesn't exist, aborts the job** unless the call
   is in `keysort_TRY`, as the README says. That matters if the job reads its keys from a file.
   Should those be refusals?
