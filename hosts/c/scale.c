// Sorts millions of records of several shapes, checks each result, and prints how long it took.
//
//   scale COUNT [qsort]
//
// With `qsort`, it also times that on the same records, with the comparison in checks.h.
#include "checks.h"

typedef struct {
  uint64_t id;
  int64_t change;
  double amount;
  uint32_t day;
  uint16_t region;
  char name[34];
} Row;

static void fill_id(Row *row, size_t position) { (void)position, row->id = random_word(); }

static void fill_in_order(Row *row, size_t position) { row->id = position; }

static void fill_change(Row *row, size_t position) {
  (void)position, row->change = (int64_t)random_below(2001) - 1000;
}

static void fill_sale(Row *row, size_t position) {
  row->region = random_below(20);
  row->day = 20000 + random_below(365);
  row->amount = position % 100 == 0 ? NAN : ((double)random_below(1000000) - 1000) / 100;
}

static void fill_name(Row *row, size_t position) {
  (void)position;
  for (size_t i = 3 + random_below(10); i > 0; i--) row->name[i - 1] = 'a' + random_below(26);
}

static void fill_account(Row *row, size_t position) {
  (void)position;
  snprintf(row->name, sizeof row->name, "customers/europe/account-%08zu", random_below(3000000));
}

typedef struct {
  const char *title;
  void (*fill)(Row *, size_t);
  size_t key_count;
  keysort_Key keys[3];
} Load;

static const Load loads[] = {
    {"random 64-bit ids", fill_id, 1, {KEY(id, unsigned, ascending)}},
    {"ids already in order", fill_in_order, 1, {KEY(id, unsigned, ascending)}},
    {"small signed numbers", fill_change, 1, {KEY(change, signed, descending)}},
    {"region, day, amount", fill_sale, 3,
     {KEY(region, unsigned, ascending), KEY(day, unsigned, descending),
      KEY(amount, float, descending)}},
    {"short names", fill_name, 1, {KEY(name, text, ascending)}},
    {"names with one prefix", fill_account, 1, {KEY(name, text, ascending)}},
};

static keysort_KeySlice keys;

static int compare_rows(const void *a, const void *b) { return compare_records(a, b, keys); }

int main(int argc, char **argv) {
  EXPECT(argc > 1 && atol(argv[1]) > 0);
  size_t count = atol(argv[1]), size = count * sizeof(Row);
  bool is_qsort_timed = argc > 2;

  Row *original = allocate(size);
  uint32_t *companion = allocate(count * sizeof *companion);
  keysort_MutableBytes records = {allocate(size), size};
  keysort_MutableBytes items = {(uint8_t *)companion, count * sizeof *companion};
  keysort_MutableU64Slice order = {allocate(count * sizeof(uint64_t)), count};
  keysort_U64Slice found = {order.data, count};
  size_t scratch_size = count * keysort_scratch_per_record;
  keysort_MutableBytes scratch = {allocate(scratch_size), scratch_size};

  printf("%zu records of %zu bytes, and a companion of 4-byte items\n", count, sizeof(Row));
  for (const Load *load = loads; load < loads + COUNT(loads); load++) {
    keys = (keysort_KeySlice){load->keys, load->key_count};
    memset(original, 0, size);
    for (size_t i = 0; i < count; i++) load->fill(&original[i], i), companion[i] = i;
    memcpy(records.data, original, size);

    double start = now();
    EXPECT(is_ok(keysort_sort(records, sizeof(Row), keys, order, scratch)));
    double sorted = now();
    EXPECT(is_ok(keysort_reorder(items, sizeof *companion, found, scratch)));
    printf("%-22s sort %6.3f s  reorder %6.3f s", load->title, sorted - start, now() - sorted);

    expect_sorted(records.data, (uint8_t *)original, sizeof(Row), keys, found);
    for (size_t i = 0; i < count; i++) EXPECT(companion[i] == order.data[i]);

    if (is_qsort_timed) {
      start = now();
      qsort(original, count, sizeof(Row), compare_rows);
      printf("  qsort %6.3f s", now() - start);
    }

    putchar('\n');
  }
}
