// Sorts millions of records from a random order, and then turns them round and back. It checks each
// result, and prints how long it took.
//
//   turning COUNT
#include "loads.h"

static const Load *const loads[] = {
    &random_ids, &spaced_ids, &paired_ids, &regions, &sales, &gaps, &accounts};

static void time_turn(const char *title, keysort_KeySlice keys) {
  double start = now();
  EXPECT(is_ok(keysort_turn_round(bytes_of(rows), sizeof(Row), keys, order, scratch)));
  printf("  %s %.3f", title, now() - start);
}

// Record i had the id 3i, and they've just been turned.
static void expect_spaced_ids(void) {
  for (size_t p = 0; p < count; p++) EXPECT(order.data[p] == count - 1 - p);
  EXPECT(rows[0].id == 3 * (count - 1) && rows[count - 1].id == 0);
}

static void time_load(const Load *load) {
  keysort_Key room[COUNT(load->keys)];
  keysort_KeySlice keys = keys_of(load), opposite = opposite_keys(keys, room);
  draw(load);
  time_sort(keys);
  save_rows();

  time_turn("turn", keys);
  expect_sorted((uint8_t *)rows, (uint8_t *)saved, sizeof(Row), opposite,
                (keysort_U64Slice){order.data, count});
  if (load == &spaced_ids) expect_spaced_ids();

  time_turn("back", opposite);
  EXPECT(memcmp(rows, saved, count * sizeof(Row)) == 0);
  putchar('\n');
}

int main(int argc, char **argv) {
  set_up(argc, argv);
  for (size_t i = 0; i < COUNT(loads); i++) time_load(loads[i]);
}
