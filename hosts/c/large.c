// Sorts tables of more than 2^24 records in a buffer of more than 4 GiB, by each of the library's
// routes, reorders a companion of that size, and lists, finds and thins the groups. One table is
// also turned round and back. It needs about 5 GiB.
//
// There's no copy of a table to compare with. Each record is made from its position, and so can be
// made again.
#include "checks.h"

typedef struct {
  uint64_t id;
  double amount;
  char name[24];
} Row;

enum { RECORD_COUNT = (1 << 24) + (1 << 18), MAX_SIZE = 264, NAME_COUNT = 1000 };

typedef struct {
  const char *title;
  size_t size;
  // How many records are in order at the start.
  size_t old_count;
  // By the name alone, the kept records move in one round. With the id, they'd take too many.
  size_t group_key_count;
} Load;

// Records of more than 256 bytes aren't split, so their keys are read from all over the buffer.
static const Load loads[] = {
    {"without a split", 264, 0, 2},
    {"by a split", 256, 0, 2},
    {"by a merge", 256, RECORD_COUNT - RECORD_COUNT / 50, 1},
};

static const keysort_Key all_keys[] = {
    KEY(name, text, ascending), KEY(id, unsigned, ascending), KEY(amount, float, descending)};

static char names[NAME_COUNT][sizeof((Row *)0)->name];

// Each name and id is in several records, so that the later keys and the old order matter too.
static void make_record(uint8_t *record, const Load *load, size_t position) {
  uint64_t word = mix(position), family = mix(word % (RECORD_COUNT / 4));
  Row row = {.id = family, .amount = word >> 62 == 0 ? NAN : (double)(word >> 62)};
  size_t name = family % NAME_COUNT;
  if (position < load->old_count) {
    name = position * NAME_COUNT / load->old_count;
    row.id = position / 4 << 41, row.amount = 2;
  }

  memcpy(row.name, names[name], sizeof row.name);
  memcpy(record, &row, sizeof row);
  for (size_t at = sizeof row; at < load->size; at += sizeof word) {
    word += position + 1;
    memcpy(record + at, &word, sizeof word);
  }
}

static void fill(uint8_t *records, const Load *load) {
  for (size_t i = 0; i < RECORD_COUNT; i++) make_record(records + i * load->size, load, i);
}

static void expect_table(const uint8_t *records, const Load *load, keysort_KeySlice keys,
                         const uint64_t *order) {
  uint8_t expected[MAX_SIZE];
  for (size_t i = 0; i < RECORD_COUNT; i++) {
    const uint8_t *record = records + i * load->size;
    EXPECT(order[i] < RECORD_COUNT);
    make_record(expected, load, order[i]);
    EXPECT(memcmp(record, expected, load->size) == 0);
    if (i > 0) expect_follows(record - load->size, order[i - 1], record, order[i], keys);
  }
}

// The records are sorted, and `sources` has the positions that they were made from. Thinning them
// then checks that each one is back where it was.
static void turn_and_turn_back(keysort_MutableBytes records, const Load *load,
                               const uint64_t *sources, keysort_MutableBytes scratch) {
  keysort_Key room[COUNT(all_keys)];
  keysort_KeySlice keys = {all_keys, COUNT(all_keys)}, opposite = opposite_keys(keys, room);
  keysort_MutableU64Slice order = {allocate(RECORD_COUNT * sizeof(uint64_t)), RECORD_COUNT};
  EXPECT(is_ok(keysort_turn_round(records, load->size, keys, order, scratch)));

  // Records that tie are still in the order of the positions that they were made from.
  for (size_t i = 0; i < RECORD_COUNT; i++) {
    EXPECT(order.data[i] < RECORD_COUNT);
    order.data[i] = sources[order.data[i]];
  }

  expect_table(records.data, load, opposite, order.data);
  EXPECT(is_ok(keysort_turn_round(records, load->size, opposite, order, scratch)));
  free(order.data);
}

// The records are sorted, and `sources` has the positions that they were made from.
static void thin(keysort_MutableBytes records, const Load *load, keysort_KeySlice keys,
                 const uint64_t *sources, keysort_MutableBytes scratch) {
  static uint64_t starts[RECORD_COUNT + 1], order[RECORD_COUNT];
  keysort_Bytes sorted = read_only(records);
  keysort_MutableU64Slice room = {starts, RECORD_COUNT};
  size_t count = count_of(keysort_list_groups(sorted, load->size, keys, room));
  expect_listed(sorted, load->size, keys, (keysort_U64Slice){starts, count});
  starts[count] = RECORD_COUNT;

  keysort_Bytes last = {sorted.data + sorted.size - load->size, load->size};
  keysort_Group found = group_of(keysort_find_group(sorted, load->size, keys, last));
  EXPECT((uint64_t)found.start == starts[count - 1] && found.start + found.count == RECORD_COUNT);

  room.data = order;
  EXPECT(count_of(keysort_keep_one(records, load->size, keys, keysort_Choice_last, room,
                                   scratch)) == count);

  uint8_t expected[MAX_SIZE];
  for (size_t i = 0, group = 0; i < RECORD_COUNT; i++) {
    size_t place = i + 1 == starts[group + 1] ? group++ : count + i - group;
    make_record(expected, load, sources[i]);
    EXPECT(order[place] == i);
    EXPECT(memcmp(records.data + place * load->size, expected, load->size) == 0);
  }
}

static void *sort_loads(void *unused) {
  uint8_t *buffer = allocate((size_t)RECORD_COUNT * MAX_SIZE);
  uint64_t *order = allocate(RECORD_COUNT * sizeof *order);
  size_t scratch_size = RECORD_COUNT * keysort_scratch_per_record;
  keysort_MutableBytes scratch = {allocate(scratch_size), scratch_size};
  keysort_KeySlice keys = {all_keys, COUNT(all_keys)};
  for (int i = 0; i < NAME_COUNT; i++) snprintf(names[i], sizeof names[i], "%03d of the names", i);

  for (const Load *load = loads; load < loads + COUNT(loads); load++) {
    keysort_MutableBytes records = {buffer, RECORD_COUNT * load->size};
    EXPECT(records.size > (size_t)1 << 32);

    fill(buffer, load);
    EXPECT(is_ok(keysort_sort(records, load->size, keys,
                              (keysort_MutableU64Slice){order, RECORD_COUNT}, scratch)));
    expect_table(buffer, load, keys, order);

    // The same table serves as its own companion, which then moves by cycles, blocks or insertions.
    fill(buffer, load);
    EXPECT(is_ok(
        keysort_reorder(records, load->size, (keysort_U64Slice){order, RECORD_COUNT}, scratch)));
    expect_table(buffer, load, keys, order);

    if (load == loads) turn_and_turn_back(records, load, order, scratch);
    thin(records, load, (keysort_KeySlice){all_keys, load->group_key_count}, order, scratch);
    printf("%d records were sorted %s, and thinned.\n", RECORD_COUNT, load->title);
  }

  return unused;
}

int main(void) { EXPECT(pthread_join(start_thread(sort_loads, NULL), NULL) == 0); }
