// Sorts millions of records of several shapes, each with two companion arrays. It checks each
// result, and prints how long it took.
//
//   sorting COUNT [qsort]
//
// With `qsort`, it also times that on the same records, with the comparison in checks.h.
#include "loads.h"

static const Load *const loads[] = {
    &random_ids, &small_balances, &sales, &ledger, &short_names, &accounts, &customers};

typedef struct { uint64_t words[3]; } Extra;

static uint32_t *numbers;
static Extra *extras;
static keysort_KeySlice keys;
static bool is_qsort_timed;

static Extra extra_of(uint64_t position) { return (Extra){{position, ~position, 3 * position}}; }

static void time_reorder(void *items, size_t size) {
  keysort_U64Slice found = {order.data, count};
  double start = now();
  EXPECT(is_ok(keysort_reorder((keysort_MutableBytes){items, count * size}, size, found, scratch)));
  printf("  reorder %zu bytes %.3f", size, now() - start);
}

static void time_companions(void) {
  for (size_t i = 0; i < count; i++) numbers[i] = i, extras[i] = extra_of(i);
  time_reorder(numbers, sizeof *numbers);
  time_reorder(extras, sizeof *extras);

  for (size_t i = 0; i < count; i++) {
    Extra expected = extra_of(order.data[i]);
    EXPECT(numbers[i] == order.data[i] && memcmp(&extras[i], &expected, sizeof expected) == 0);
  }
}

static int compare_rows(const void *a, const void *b) { return compare_records(a, b, keys); }

static void time_qsort(void) {
  double start = now();
  qsort(saved, count, sizeof(Row), compare_rows);
  printf("  qsort %.3f", now() - start);
}

// This share of the rows, from the first, is put in order before the sort that's timed.
static void time_load(const Load *load, int percent_in_order) {
  keys = keys_of(load);
  draw(load);
  printf("%4d%% in order", percent_in_order);

  size_t old_count = count * percent_in_order / 100;
  keysort_MutableBytes old_rows = {(uint8_t *)rows, old_count * sizeof(Row)};
  keysort_MutableU64Slice old_order = {order.data, old_count};
  EXPECT(is_ok(keysort_sort(old_rows, sizeof(Row), keys, old_order, scratch)));
  save_rows();

  time_sort(keys);
  time_companions();
  expect_sorted((uint8_t *)rows, (uint8_t *)saved, sizeof(Row), keys,
                (keysort_U64Slice){order.data, count});

  if (is_qsort_timed) time_qsort();
  putchar('\n');
}

int main(int argc, char **argv) {
  set_up(argc, argv);
  is_qsort_timed = argc > 2;
  numbers = allocate(count * sizeof *numbers), extras = allocate(count * sizeof *extras);

  for (size_t i = 0; i < COUNT(loads); i++) time_load(loads[i], 0);
  time_load(&customers, 98);
  time_load(&spaced_ids, 100);
}
