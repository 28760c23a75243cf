// Sorts millions of records from a random order, and then lists, finds and thins their groups. It
// checks each result, and prints how long it took.
//
//   grouping COUNT
#include "loads.h"

static const Load *const loads[] = {
    &fourfold_ids, &random_ids, &paired_ids, &half_unset_ids, &regions, &sales, &accounts};

enum { FIND_COUNT = 1000000 };

static uint64_t *starts;
static keysort_KeySlice keys;

// The rows are saved once they're sorted.
static keysort_Bytes sorted_bytes(void) { return read_only(bytes_of(saved)); }

static size_t time_listing(void) {
  keysort_MutableU64Slice room = {starts, count};
  double start = now();
  size_t group_count = count_of(keysort_list_groups(sorted_bytes(), sizeof(Row), keys, room));
  printf("  list %.3f", now() - start);

  expect_listed(sorted_bytes(), sizeof(Row), keys, (keysort_U64Slice){starts, group_count});
  return group_count;
}

// Each sample is one of the records, and what's found has to be a listed group that holds it.
static void time_finds(size_t group_count) {
  static size_t positions[FIND_COUNT];
  static keysort_Group groups[FIND_COUNT];
  starts[group_count] = count;
  for (size_t i = 0; i < FIND_COUNT; i++) {
    size_t group = random_below(group_count);
    groups[i] = (keysort_Group){.start = starts[group], .count = starts[group + 1] - starts[group]};
    positions[i] = groups[i].start + random_below(groups[i].count);
  }

  double start = now();
  for (size_t i = 0; i < FIND_COUNT; i++) {
    keysort_Bytes sample = {(uint8_t *)&saved[positions[i]], sizeof(Row)};
    keysort_Group found = group_of(keysort_find_group(sorted_bytes(), sizeof(Row), keys, sample));
    EXPECT(found.start == groups[i].start && found.count == groups[i].count);
  }

  printf("  a million finds %.3f", now() - start);
}

static void time_keeping(keysort_Choice choice, size_t group_count) {
  keysort_MutableBytes records = bytes_of(memcpy(rows, saved, count * sizeof(Row)));
  double start = now();
  size_t kept = count_of(keysort_keep_one(records, sizeof(Row), keys, choice, order, scratch));
  printf("  keep %s %.3f", choice == keysort_Choice_first ? "first" : "last", now() - start);

  EXPECT(kept == group_count);
  expect_kept(records.data, sorted_bytes(), sizeof(Row), choice,
              (keysort_U64Slice){starts, group_count}, order.data);
}

// Record i had the id i / 4, and the last of each group has just been kept.
static void expect_fourfold_ids(size_t group_count) {
  EXPECT(group_count == count / 4);
  for (size_t g = 0; g < group_count; g++) EXPECT(starts[g] == 4 * g && order.data[g] == 4 * g + 3);
  EXPECT(memcmp(order.data + group_count, (uint64_t[]){0, 1, 2, 4}, 4 * sizeof(uint64_t)) == 0);

  Row row = {.id = count / 10};
  keysort_Bytes sample = {(uint8_t *)&row, sizeof row};
  keysort_Group found = group_of(keysort_find_group(sorted_bytes(), sizeof(Row), keys, sample));
  EXPECT((uint64_t)found.start == 4 * row.id && found.count == 4);
}

static void time_load(const Load *load) {
  keys = keys_of(load);
  draw(load);
  time_sort(keys);
  save_rows();

  size_t group_count = time_listing();
  time_keeping(keysort_Choice_first, group_count);
  time_keeping(keysort_Choice_last, group_count);
  time_finds(group_count);
  if (load == &fourfold_ids) expect_fourfold_ids(group_count);
  putchar('\n');
}

int main(int argc, char **argv) {
  set_up(argc, argv);
  EXPECT(count >= 8 && count % 4 == 0);
  starts = allocate((count + 1) * sizeof *starts);
  for (size_t i = 0; i < COUNT(loads); i++) time_load(loads[i]);
}
