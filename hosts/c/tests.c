// Tests the built library through its header.
#include <sys/mman.h>
#include <unistd.h>

#include "checks.h"

static bool is_refused(keysort_NothingOrRefusal result, int reason) {
  return result.kind == keysort_NothingOrRefusal_failed && result.failed.kind == reason;
}

// A job may have these in its logs.
static void test_refusals_keep_their_numbers(void) {
  int reasons[] = {
      keysort_Refusal_bad_record_size,   keysort_Refusal_key_outside_record,
      keysort_Refusal_bad_key_size,      keysort_Refusal_count_mismatch,
      keysort_Refusal_scratch_too_small, keysort_Refusal_bad_order,
      keysort_Refusal_partial_record,    keysort_Refusal_bad_sample_size,
      keysort_Refusal_out_of_order,      keysort_Refusal_too_many_groups,
  };
  for (size_t i = 0; i < COUNT(reasons); i++) EXPECT(reasons[i] == (int)i);
}

static void test_reorder(void) {
  int values[] = {10, 20, 30};
  uint8_t scratch[3 * keysort_scratch_per_record];

  keysort_U64Slice repeats = {(uint64_t[]){2, 0, 2}, 3};
  EXPECT(is_refused(keysort_reorder(BYTES(values), sizeof(int), repeats, BYTES(scratch)),
                    keysort_Refusal_bad_order));

  keysort_U64Slice order = {(uint64_t[]){2, 0, 1}, 3};
  EXPECT(is_ok(keysort_reorder(BYTES(values), sizeof(int), order, BYTES(scratch))));
  EXPECT(values[0] == 30 && values[1] == 10 && values[2] == 20);
}

static void test_a_bad_key_moves_nothing(void) {
  int values[] = {30, 20, 10};
  uint64_t order[3] = {7, 7, 7};
  uint8_t scratch[3 * keysort_scratch_per_record];
  keysort_Key keys[] = {{.offset = 0, .size = 4}, {.offset = 1, .size = 4}};

  keysort_NothingOrRefusal result =
      keysort_sort(BYTES(values), sizeof(int), (keysort_KeySlice){keys, 2},
                   (keysort_MutableU64Slice){order, 3}, BYTES(scratch));
  EXPECT(is_refused(result, keysort_Refusal_key_outside_record));
  EXPECT(result.failed.key_outside_record == 1);
  EXPECT(values[0] == 30 && values[1] == 20 && values[2] == 10);
  EXPECT(order[0] == 7 && order[1] == 7 && order[2] == 7);
}

static void test_empty_buffers_may_be_null(void) {
  keysort_MutableBytes none = {NULL, 0};
  keysort_KeySlice keys = {&(keysort_Key){.offset = 0, .size = 4}, 1};
  EXPECT(is_ok(keysort_sort(none, 4, keys, (keysort_MutableU64Slice){NULL, 0}, none)));
  EXPECT(is_ok(keysort_reorder(none, 4, (keysort_U64Slice){NULL, 0}, none)));

  keysort_MutableU64Slice no_positions = {NULL, 0};
  EXPECT(count_of(keysort_list_groups(read_only(none), 4, keys, no_positions)) == 0);
  EXPECT(count_of(keysort_keep_one(none, 4, keys, keysort_Choice_last, no_positions, none)) == 0);
  EXPECT(is_ok(keysort_turn_round(none, 4, keys, no_positions, none)));

  int sample[] = {5};
  keysort_Group group =
      group_of(keysort_find_group(read_only(none), 4, keys, read_only(BYTES(sample))));
  EXPECT(group.start == 0 && group.count == 0);
}

static void test_a_refusal_for_groups_gives_its_number(void) {
  int values[] = {10, 20, 20, 15};
  uint64_t positions[4] = {7, 7, 7, 7};
  uint8_t scratch[4 * keysort_scratch_per_record];
  keysort_KeySlice keys = {&(keysort_Key){.offset = 0, .size = 4}, 1};

  keysort_IntOrRefusal result =
      keysort_keep_one(BYTES(values), 4, keys, keysort_Choice_first,
                       (keysort_MutableU64Slice){positions, 4}, BYTES(scratch));
  EXPECT(result.kind == keysort_IntOrRefusal_failed);
  EXPECT(result.failed.kind == keysort_Refusal_out_of_order && result.failed.out_of_order == 3);

  keysort_Bytes first_three = {(uint8_t *)values, 3 * sizeof(int)};
  result = keysort_list_groups(first_three, 4, keys, (keysort_MutableU64Slice){positions, 1});
  EXPECT(result.kind == keysort_IntOrRefusal_failed);
  EXPECT(result.failed.kind == keysort_Refusal_too_many_groups);
  EXPECT(result.failed.too_many_groups == 2);

  EXPECT(memcmp(values, (int[]){10, 20, 20, 15}, sizeof values) == 0);
  EXPECT(memcmp(positions, (uint64_t[]){7, 7, 7, 7}, sizeof positions) == 0);
}

static void test_a_refused_turn_moves_nothing(void) {
  int values[] = {10, 20, 20, 15};
  uint64_t order[4] = {7, 7, 7, 7};
  uint8_t scratch[4 * keysort_scratch_per_record];
  keysort_KeySlice keys = {&(keysort_Key){.offset = 0, .size = 4}, 1};

  keysort_NothingOrRefusal result = keysort_turn_round(
      BYTES(values), 4, keys, (keysort_MutableU64Slice){order, 4}, BYTES(scratch));
  EXPECT(is_refused(result, keysort_Refusal_out_of_order) && result.failed.out_of_order == 3);
  EXPECT(memcmp(values, (int[]){10, 20, 20, 15}, sizeof values) == 0);
  EXPECT(memcmp(order, (uint64_t[]){7, 7, 7, 7}, sizeof order) == 0);
}

static void test_a_find_by_the_old_keys_is_refused(void) {
  int values[] = {1, 2, 3, 4, 5}, sample[] = {4};
  uint64_t order[5];
  uint8_t scratch[5 * keysort_scratch_per_record];
  keysort_KeySlice keys = {&(keysort_Key){.offset = 0, .size = 4}, 1};
  EXPECT(is_ok(keysort_turn_round(BYTES(values), 4, keys, (keysort_MutableU64Slice){order, 5},
                                  BYTES(scratch))));

  keysort_GroupOrRefusal result =
      keysort_find_group(read_only(BYTES(values)), 4, keys, read_only(BYTES(sample)));
  EXPECT(result.kind == keysort_GroupOrRefusal_failed);
  EXPECT(result.failed.kind == keysort_Refusal_out_of_order && result.failed.out_of_order == 1);
}

// The variables here and in the next test are static because keysort_TRY uses a form of setjmp.
static void test_misuse_stops_before_anything_moves(void) {
  static int values[] = {30, 20, 10, 0, 0, 0, 0, 0};
  static uint8_t scratch[2 * keysort_scratch_per_record];
  static uint64_t positions[2];
  static const keysort_Key all_keys[] = {{.size = 4}, {.size = 4, .kind = 9}};
  static const keysort_KeySlice keys = {all_keys, 1}, unknown_kind = {all_keys + 1, 1};
  static const keysort_MutableBytes records = {(uint8_t *)values, 2 * sizeof(int)};
  static const keysort_MutableU64Slice order = {positions, 2};

  EXPECT(keysort_TRY(NULL, keysort_sort(records, 4, unknown_kind, order, BYTES(scratch))) !=
         keysort_RETURNED);
  EXPECT(keysort_TRY(NULL, keysort_sort(records, 4, keys, order, BYTES(values))) !=
         keysort_RETURNED);
  EXPECT(keysort_TRY(NULL, keysort_keep_one(records, 4, keys, 2, order, BYTES(scratch))) !=
         keysort_RETURNED);
  EXPECT(values[0] == 30 && values[1] == 20);
}

static void test_a_turn_can_be_made_again_after_a_stop(void) {
  static int values[] = {1, 2};
  static uint8_t scratch[2 * keysort_scratch_per_record];
  static uint64_t positions[] = {7, 7};
  static keysort_Key key = {.size = 4, .kind = keysort_Kind_signed, .direction = 2};
  static const keysort_KeySlice keys = {&key, 1};
  static const keysort_MutableU64Slice order = {positions, 2};

  EXPECT(keysort_TRY(NULL, keysort_turn_round(BYTES(values), 4, keys, order, BYTES(scratch))) !=
         keysort_RETURNED);
  EXPECT(values[0] == 1 && values[1] == 2 && positions[0] == 7 && positions[1] == 7);

  key.direction = keysort_Direction_ascending;
  EXPECT(is_ok(keysort_turn_round(BYTES(values), 4, keys, order, BYTES(scratch))));
  EXPECT(values[0] == 2 && values[1] == 1 && positions[0] == 1 && positions[1] == 0);
}

enum { SMALL_COUNT = 1 << 14, LARGE_COUNT = 1 << 19, MAX_SIZE = 100, ARENA_SIZE = 1 << 26 };
enum { MAX_KEYS = 6 };

// Returns the end of some memory that's followed by a page that can't be touched. A buffer that's
// put against it makes any access past its end a crash.
static uint8_t *new_fence(void) {
  size_t page = sysconf(_SC_PAGESIZE);
  uint8_t *arena =
      mmap(NULL, ARENA_SIZE + page, PROT_READ | PROT_WRITE, MAP_PRIVATE | MAP_ANONYMOUS, -1, 0);
  EXPECT(arena != MAP_FAILED && mprotect(arena + ARENA_SIZE, page, PROT_NONE) == 0);
  return arena + ARENA_SIZE;
}

static keysort_Key any_key(size_t record_size) {
  keysort_Key key = {.kind = random_below(4), .direction = random_below(2)};
  if (key.kind == keysort_Kind_text) key.size = 1 + random_below(record_size);
  else if (key.kind == keysort_Kind_float) key.size = 4 << random_below(2);
  else key.size = 1 << random_below(5);
  if ((size_t)key.size > record_size) return any_key(record_size);

  key.offset = random_below(record_size - key.size + 1);
  return key;
}

// Each record is a copy of an earlier one with a few bytes changed, so that there are many ties.
static void fill_records(uint8_t *records, size_t size, size_t count) {
  static const uint8_t edges[] = {0, 0, 1, 0x7f, 0x80, 0xf0, 0xff, 0xff};
  size_t edge_share = random_below(5), max_changes = 1 << random_below(6);
  memset(records, edges[random_below(COUNT(edges))], size);

  for (size_t i = 1; i < count; i++) {
    uint8_t *record = memcpy(records + i * size, records + random_below(i) * size, size);
    for (size_t left = random_below(max_changes + 1); left > 0; left--) {
      bool is_edge = random_below(4) < edge_share;
      record[random_below(size)] = is_edge ? edges[random_below(COUNT(edges))] : random_word();
    }
  }
}

static uint8_t original[ARENA_SIZE], *records_end, *order_end, *scratch_end;
static keysort_KeySlice sort_keys;

static int compare_by_sort_keys(const void *a, const void *b) {
  return compare_records(a, b, sort_keys);
}

// Half of the time, this is the least that a call needs.
static keysort_MutableBytes any_scratch(size_t count, size_t size) {
  size_t scratch_size = count * keysort_scratch_per_record + (random_below(2) ? 0 : count * size);
  return (keysort_MutableBytes){scratch_end - scratch_size, scratch_size};
}

static void test_a_random_companion(keysort_U64Slice order) {
  size_t size = 1 + random_below(MAX_SIZE >> random_below(5));
  keysort_MutableBytes items = {records_end - order.size * size, order.size * size};
  for (size_t at = 0; at < items.size; at++) items.data[at] = original[at] = random_word();

  EXPECT(is_ok(keysort_reorder(items, size, order, any_scratch(order.size, size))));
  for (size_t i = 0; i < order.size; i++) {
    EXPECT(memcmp(items.data + i * size, original + order.data[i] * size, size) == 0);
  }
}

// The sample is one of the records, or else a copy of one with a byte changed.
static void test_a_random_find(keysort_Bytes records, size_t size, keysort_KeySlice keys) {
  keysort_Bytes sample = {records.data + random_below(records.size / size) * size, size};
  if (random_below(2)) {
    uint8_t *changed = memcpy(scratch_end - size, sample.data, size);
    changed[random_below(size)] = random_word();
    sample.data = changed;
  }

  int64_t before = 0, tied = 0;
  for (size_t at = 0; at < records.size; at += size) {
    int comparison = compare_records(records.data + at, sample.data, keys);
    before += comparison < 0, tied += comparison == 0;
  }

  keysort_Group group = group_of(keysort_find_group(records, size, keys, sample));
  EXPECT(group.start == before && group.count == tied);
}

static void test_random_groups(keysort_MutableBytes records, size_t size, keysort_KeySlice keys) {
  static uint64_t positions[LARGE_COUNT];
  size_t count = records.size / size;
  for (int i = 0; i < 4; i++) test_a_random_find(read_only(records), size, keys);

  keysort_MutableU64Slice room = {positions, count};
  keysort_U64Slice starts = {positions,
                             count_of(keysort_list_groups(read_only(records), size, keys, room))};
  expect_listed(read_only(records), size, keys, starts);

  room = (keysort_MutableU64Slice){(uint64_t *)order_end - starts.size, starts.size};
  EXPECT(count_of(keysort_list_groups(read_only(records), size, keys, room)) == starts.size);
  expect_listed(read_only(records), size, keys, (keysort_U64Slice){room.data, room.size});

  keysort_Bytes sorted = {memcpy(original, records.data, records.size), records.size};
  keysort_MutableU64Slice order = {(uint64_t *)order_end - count, count};
  keysort_Choice choice = random_below(2);
  EXPECT(count_of(keysort_keep_one(records, size, keys, choice, order, any_scratch(count, size))) ==
         starts.size);
  expect_kept(records.data, sorted, size, choice, starts, order.data);
}

// This leaves the records as they were.
static void test_a_random_turn(keysort_MutableBytes records, size_t size, keysort_KeySlice keys) {
  size_t count = records.size / size;
  keysort_Key room[MAX_KEYS];
  keysort_KeySlice opposite = opposite_keys(keys, room);
  keysort_MutableU64Slice order = {(uint64_t *)order_end - count, count};
  memcpy(original, records.data, records.size);

  EXPECT(is_ok(keysort_turn_round(records, size, keys, order, any_scratch(count, size))));
  expect_sorted(records.data, original, size, opposite, (keysort_U64Slice){order.data, count});

  EXPECT(is_ok(keysort_turn_round(records, size, opposite, order, any_scratch(count, size))));
  EXPECT(memcmp(records.data, original, records.size) == 0);
}

static void test_a_random_table(size_t count) {
  size_t size = 1 + random_below(MAX_SIZE);
  keysort_Key all_keys[MAX_KEYS];
  keysort_KeySlice keys = {all_keys, 1 + random_below(COUNT(all_keys))};
  for (size_t k = 0; k < keys.size; k++) all_keys[k] = any_key(size);

  fill_records(original, size, count);
  if (random_below(4) == 0) {
    sort_keys = keys;
    qsort(original, count - (count >> random_below(12)), size, compare_by_sort_keys);
  }

  keysort_MutableBytes records = {records_end - count * size, count * size};
  memcpy(records.data, original, records.size);
  keysort_MutableU64Slice order = {(uint64_t *)order_end - count, count};
  keysort_U64Slice found = {order.data, count};

  EXPECT(is_ok(keysort_sort(records, size, keys, order, any_scratch(count, size))));
  expect_sorted(records.data, original, size, keys, found);

  // A companion takes the records' place, so they're put back for the groups.
  static uint8_t sorted[ARENA_SIZE];
  memcpy(sorted, records.data, records.size);
  test_a_random_companion(found);
  memcpy(records.data, sorted, records.size);

  test_a_random_turn(records, size, (keysort_KeySlice){all_keys, random_below(keys.size + 1)});
  test_random_groups(records, size, (keysort_KeySlice){all_keys, random_below(keys.size + 1)});
  test_a_random_companion(found);  // The order is now that of the kept records.
}

// Only large tables are split into parts, and only their companions move by blocks.
static void test_random_tables(int rounds) {
  records_end = new_fence(), order_end = new_fence(), scratch_end = new_fence();
  for (int round = 0; round < rounds; round++) {
    bool is_large = round % 50 == 0;
    size_t most = is_large ? LARGE_COUNT >> random_below(3) : SMALL_COUNT >> random_below(13);
    test_a_random_table(1 + random_below(most));
  }
}

// Each key fills an entry and only halves the records that tie, so each leaves another stretch of
// them waiting.
static void test_the_deepest_ties(void) {
  // Records of this many words are too large to split.
  enum { LEVELS = 18, DEEP_COUNT = 1 << LEVELS, WORDS = 33 };
  static uint64_t rows[DEEP_COUNT][WORDS], order[DEEP_COUNT], scratch[DEEP_COUNT];
  keysort_Key keys[LEVELS];
  for (int k = 0; k < LEVELS; k++) {
    keys[k] = (keysort_Key){8 * k, 8, keysort_Kind_unsigned, keysort_Direction_descending};
    for (size_t i = 0; i < DEEP_COUNT; i++) rows[i][k] = i >> (LEVELS - 1 - k) & 1 ? UINT64_MAX : 0;
  }

  for (size_t i = 0; i < DEEP_COUNT; i++) rows[i][LEVELS] = i;

  EXPECT(is_ok(keysort_sort(BYTES(rows), sizeof *rows, (keysort_KeySlice){keys, LEVELS},
                            (keysort_MutableU64Slice){order, DEEP_COUNT}, BYTES(scratch))));
  for (size_t i = 0; i < DEEP_COUNT; i++) {
    EXPECT(order[i] == DEEP_COUNT - 1 - i && rows[i][LEVELS] == order[i]);
  }
}

static void *run_tests(void *rounds) {
  test_refusals_keep_their_numbers();
  test_reorder();
  test_a_bad_key_moves_nothing();
  test_empty_buffers_may_be_null();
  test_a_refusal_for_groups_gives_its_number();
  test_a_refused_turn_moves_nothing();
  test_a_find_by_the_old_keys_is_refused();
  test_misuse_stops_before_anything_moves();
  test_a_turn_can_be_made_again_after_a_stop();
  test_the_deepest_ties();
  test_random_tables(*(int *)rounds);
  return NULL;
}

// The argument, if there is one, is how many random tables to sort.
int main(int argc, char **argv) {
  int rounds = argc > 1 ? atoi(argv[1]) : 5000;
  EXPECT(pthread_join(start_thread(run_tests, &rounds), NULL) == 0);
  puts("The C tests passed.");
}
