// Sorts millions of records from a random order, and then lists, finds and thins their groups. It
// checks each result, and prints how long it took.
//
//   grouping COUNT
#include "checks.h"

typedef struct {
  uint64_t id;
  int64_t change;
  double amount;
  uint32_t day;
  uint16_t region;
  char name[34];
} Row;

enum { FIND_COUNT = 1000000 };

static size_t count;

static void fill_fours(Row *row, size_t position) { row->id = position / 4; }

static void fill_distinct(Row *row, size_t position) { row->id = mix(position); }

static void fill_updates(Row *row, size_t position) {
  (void)position, row->id = random_below(count / 2 + 1);
}

// Every record that's kept has to pass all of the rejects.
static void fill_half_unset(Row *row, size_t position) { row->id = position % 2 * position; }

static void fill_sale(Row *row, size_t position) {
  row->region = random_below(20);
  row->day = 20000 + random_below(365);
  row->amount = position % 100 == 0 ? NAN : (double)random_below(1000) / 100;
}

static void fill_account(Row *row, size_t position) {
  (void)position;
  snprintf(row->name, sizeof row->name, "customers/europe/account-%08zu", random_below(3000000));
}

typedef struct {
  const char *title;
  void (*fill)(Row *, size_t);
  size_t key_count;
  keysort_Key keys[3];
} Load;

static const Load loads[] = {
    {"ids, four of each", fill_fours, 1, {KEY(id, unsigned, ascending)}},
    {"ids, all different", fill_distinct, 1, {KEY(id, unsigned, ascending)}},
    {"ids, about two of each", fill_updates, 1, {KEY(id, unsigned, ascending)}},
    {"ids, half of them 0", fill_half_unset, 1, {KEY(id, unsigned, ascending)}},
    {"20 regions", fill_sale, 1, {KEY(region, unsigned, ascending)}},
    {"region, day, amount", fill_sale, 3,
     {KEY(region, unsigned, ascending), KEY(day, unsigned, descending),
      KEY(amount, float, descending)}},
    {"names with one prefix", fill_account, 1, {KEY(name, text, ascending)}},
};

static Row *sorted, *rows;
static uint64_t *starts;
static keysort_KeySlice keys;
static keysort_MutableU64Slice order;
static keysort_MutableBytes scratch;

static keysort_Bytes sorted_bytes(void) {
  return (keysort_Bytes){(uint8_t *)sorted, count * sizeof(Row)};
}

// Each row's `change` is different, so that rows which tie can be told apart.
static void time_sort(const Load *load) {
  for (size_t i = 0; i < count; i++) {
    size_t place = random_below(i + 1);
    sorted[i] = sorted[place];
    memset(&sorted[place], 0, sizeof(Row));
    load->fill(&sorted[place], i), sorted[place].change = i;
  }

  keysort_MutableBytes records = {(uint8_t *)sorted, count * sizeof(Row)};
  double start = now();
  EXPECT(is_ok(keysort_sort(records, sizeof(Row), keys, order, scratch)));
  printf("%-23s sort %.3f", load->title, now() - start);
}

static size_t time_listing(void) {
  keysort_MutableU64Slice room = {starts, count};
  double start = now();
  size_t group_count = count_of(keysort_list_groups(sorted_bytes(), sizeof(Row), keys, room));
  printf("  list %.3f", now() - start);

  expect_listed(sorted_bytes(), sizeof(Row), keys, (keysort_U64Slice){starts, group_count});
  return group_count;
}

// Each sample is one of the records, and what's found has to be a listed group that holds it.
static void time_finds(size_t group_count) {
  static size_t positions[FIND_COUNT];
  static keysort_Group groups[FIND_COUNT];
  starts[group_count] = count;
  for (size_t i = 0; i < FIND_COUNT; i++) {
    size_t group = random_below(group_count);
    groups[i] = (keysort_Group){.start = starts[group], .count = starts[group + 1] - starts[group]};
    positions[i] = groups[i].start + random_below(groups[i].count);
  }

  double start = now();
  for (size_t i = 0; i < FIND_COUNT; i++) {
    keysort_Bytes sample = {(uint8_t *)&sorted[positions[i]], sizeof(Row)};
    keysort_Group found = group_of(keysort_find_group(sorted_bytes(), sizeof(Row), keys, sample));
    EXPECT(found.start == groups[i].start && found.count == groups[i].count);
  }

  printf("  a million finds %.3f", now() - start);
}

static void time_keeping(keysort_Choice choice, size_t group_count) {
  keysort_MutableBytes records = {memcpy(rows, sorted, count * sizeof(Row)), count * sizeof(Row)};
  double start = now();
  size_t kept = count_of(keysort_keep_one(records, sizeof(Row), keys, choice, order, scratch));
  printf("  keep %s %.3f", choice == keysort_Choice_first ? "first" : "last", now() - start);

  EXPECT(kept == group_count);
  expect_kept(records.data, sorted_bytes(), sizeof(Row), choice,
              (keysort_U64Slice){starts, group_count}, order.data);
}

// Record i had the id i / 4, and the last of each group has just been kept.
static void expect_fours(size_t group_count) {
  EXPECT(group_count == count / 4);
  for (size_t g = 0; g < group_count; g++) EXPECT(starts[g] == 4 * g && order.data[g] == 4 * g + 3);
  EXPECT(memcmp(order.data + group_count, (uint64_t[]){0, 1, 2, 4}, 4 * sizeof(uint64_t)) == 0);

  Row row = {.id = count / 10};
  keysort_Bytes sample = {(uint8_t *)&row, sizeof row};
  keysort_Group found = group_of(keysort_find_group(sorted_bytes(), sizeof(Row), keys, sample));
  EXPECT((uint64_t)found.start == 4 * row.id && found.count == 4);
}

int main(int argc, char **argv) {
  EXPECT(argc > 1 && atol(argv[1]) >= 8 && atol(argv[1]) % 4 == 0);
  count = atol(argv[1]);
  sorted = allocate(count * sizeof(Row)), rows = allocate(count * sizeof(Row));
  starts = allocate((count + 1) * sizeof *starts);
  order = (keysort_MutableU64Slice){allocate(count * sizeof(uint64_t)), count};
  size_t scratch_size = count * keysort_scratch_per_record;
  scratch = (keysort_MutableBytes){allocate(scratch_size), scratch_size};

  printf("Seconds for %zu records of %zu bytes\n", count, sizeof(Row));
  for (const Load *load = loads; load < loads + COUNT(loads); load++) {
    keys = (keysort_KeySlice){load->keys, load->key_count};
    time_sort(load);
    size_t group_count = time_listing();
    time_keeping(keysort_Choice_first, group_count);
    time_keeping(keysort_Choice_last, group_count);
    time_finds(group_count);
    if (load->fill == fill_fours) expect_fours(group_count);
    putchar('\n');
  }
}
