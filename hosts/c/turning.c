// Sorts millions of records from a random order, and then turns them round and back. It checks each
// result, and prints how long it took.
//
//   turning COUNT
#include "checks.h"

typedef struct {
  uint64_t id;
  int64_t change;
  double amount;
  float weight;
  uint32_t day;
  uint16_t region;
  char name[30];
} Row;

static size_t count;

static void fill_thirds(Row *row, size_t position) { row->id = 3 * position; }

static void fill_updates(Row *row, size_t position) {
  (void)position, row->id = random_below(count / 2 + 1);
}

static void fill_sale(Row *row, size_t position) {
  row->region = random_below(20);
  row->day = 20000 + random_below(365);
  row->amount = position % 100 == 0 ? NAN : (double)random_below(1000) / 100;
}

// Each record is in several long runs, and most of them have to be reversed.
static void fill_gaps(Row *row, size_t position) {
  row->amount = position % 3 == 0 ? NAN : random_below(2);
  row->weight = random_below(3) == 0 ? NAN : random_below(2);
}

static void fill_account(Row *row, size_t position) {
  (void)position;
  snprintf(row->name, sizeof row->name, "customers/europe/%08zu", random_below(3000000));
}

typedef struct {
  const char *title;
  void (*fill)(Row *, size_t);
  size_t key_count;
  keysort_Key keys[3];
} Load;

static const Load loads[] = {
    {"ids, all different", fill_thirds, 1, {KEY(id, unsigned, ascending)}},
    {"ids, about two of each", fill_updates, 1, {KEY(id, unsigned, ascending)}},
    {"20 regions", fill_sale, 1, {KEY(region, unsigned, ascending)}},
    {"region, day, amount", fill_sale, 3,
     {KEY(region, unsigned, ascending), KEY(day, unsigned, descending),
      KEY(amount, float, descending)}},
    {"two floats, often NaN", fill_gaps, 2,
     {KEY(amount, float, ascending), KEY(weight, float, descending)}},
    {"names with one prefix", fill_account, 1, {KEY(name, text, ascending)}},
};

static Row *sorted, *rows;
static keysort_MutableU64Slice order;
static keysort_MutableBytes scratch;

static keysort_MutableBytes bytes_of(Row *table) {
  return (keysort_MutableBytes){(uint8_t *)table, count * sizeof(Row)};
}

// Each row's `change` is different, so that rows which tie can be told apart.
static void time_sort(const Load *load, keysort_KeySlice keys) {
  for (size_t i = 0; i < count; i++) {
    size_t place = random_below(i + 1);
    sorted[i] = sorted[place];
    memset(&sorted[place], 0, sizeof(Row));
    load->fill(&sorted[place], i), sorted[place].change = i;
  }

  double start = now();
  EXPECT(is_ok(keysort_sort(bytes_of(sorted), sizeof(Row), keys, order, scratch)));
  printf("%-23s sort %.3f", load->title, now() - start);
}

static void time_turn(const char *title, keysort_KeySlice keys) {
  double start = now();
  EXPECT(is_ok(keysort_turn_round(bytes_of(rows), sizeof(Row), keys, order, scratch)));
  printf("  %s %.3f", title, now() - start);
}

// Record i had the id 3i, and they've just been turned.
static void expect_thirds(void) {
  for (size_t p = 0; p < count; p++) EXPECT(order.data[p] == count - 1 - p);
  EXPECT(rows[0].id == 3 * (count - 1) && rows[count - 1].id == 0);
}

int main(int argc, char **argv) {
  EXPECT(argc > 1 && atol(argv[1]) >= 1);
  count = atol(argv[1]);
  sorted = allocate(count * sizeof(Row)), rows = allocate(count * sizeof(Row));
  order = (keysort_MutableU64Slice){allocate(count * sizeof(uint64_t)), count};
  size_t scratch_size = count * keysort_scratch_per_record;
  scratch = (keysort_MutableBytes){allocate(scratch_size), scratch_size};

  printf("Seconds for %zu records of %zu bytes\n", count, sizeof(Row));
  for (const Load *load = loads; load < loads + COUNT(loads); load++) {
    keysort_Key room[COUNT(load->keys)];
    keysort_KeySlice keys = {load->keys, load->key_count}, opposite = opposite_keys(keys, room);
    time_sort(load, keys);

    memcpy(rows, sorted, count * sizeof(Row));
    time_turn("turn", keys);
    expect_sorted((uint8_t *)rows, (uint8_t *)sorted, sizeof(Row), opposite,
                  (keysort_U64Slice){order.data, count});
    if (load->fill == fill_thirds) expect_thirds();

    time_turn("back", opposite);
    EXPECT(memcmp(rows, sorted, count * sizeof(Row)) == 0);
    putchar('\n');
  }
}
