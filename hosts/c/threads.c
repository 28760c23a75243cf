// Sorts, turns and groups on several threads at once, each of which has just the stack that the
// header asks for, and may not allocate.
#include "checks.h"

typedef struct {
  uint64_t flags;
  uint64_t id;
  char name[48];
} Row;

enum { THREAD_COUNT = 4, ROW_COUNT = 400000 };

typedef struct {
  Row original[ROW_COUNT], rows[ROW_COUNT];
  uint64_t order[ROW_COUNT], starts[ROW_COUNT];
  uint8_t scratch[ROW_COUNT * keysort_scratch_per_record];
} Job;

static const keysort_Key all_keys[] = {
    KEY(flags, unsigned, ascending), KEY(name, text, ascending), KEY(id, unsigned, descending)};
static const keysort_KeySlice keys = {all_keys, COUNT(all_keys)};

// So few rows have flags that a sample has none. The sort's first hard work is then in the middle of
// a split, when some rows are only in the scratch memory.
static void fill(Job *job) {
  for (size_t i = 0; i < ROW_COUNT; i++) {
    Row *row = &job->original[i];
    *row = (Row){.flags = i % 50000 == 77 ? UINT64_MAX : 0, .id = random_word()};
    snprintf(row->name, sizeof row->name, "customer %zu", random_below(500));
  }

  memcpy(job->rows, job->original, sizeof job->rows);
}

static _Thread_local volatile bool is_heap_closed;

// These stand in for glibc's own, so they also see what it allocates on the library's behalf.
#ifdef __GLIBC__
void *__libc_malloc(size_t), *__libc_calloc(size_t, size_t), *__libc_realloc(void *, size_t);

static void expect_open_heap(void) {
  bool was_closed = is_heap_closed;
  is_heap_closed = false;  // A failure's message needs it.
  EXPECT(!was_closed);
}

void *malloc(size_t size) { return expect_open_heap(), __libc_malloc(size); }
void *calloc(size_t count, size_t size) { return expect_open_heap(), __libc_calloc(count, size); }
void *realloc(void *block, size_t size) { return expect_open_heap(), __libc_realloc(block, size); }
#endif

// The job's rows and its originals are both sorted by now, and this leaves them so.
static void turn(Job *job) {
  keysort_Key room[COUNT(all_keys)];
  keysort_KeySlice opposite = opposite_keys(keys, room);
  keysort_MutableU64Slice order = {job->order, ROW_COUNT};
  keysort_MutableBytes rows = BYTES(job->rows), scratch = BYTES(job->scratch);

  EXPECT(is_ok(keysort_turn_round(rows, sizeof(Row), keys, order, scratch)));
  expect_sorted((uint8_t *)job->rows, (uint8_t *)job->original, sizeof(Row), opposite,
                (keysort_U64Slice){job->order, ROW_COUNT});

  EXPECT(is_ok(keysort_turn_round(rows, sizeof(Row), opposite, order, scratch)));
  EXPECT(memcmp(job->original, job->rows, sizeof job->rows) == 0);
}

// The job's rows and its originals are both sorted by now.
static void group(Job *job) {
  keysort_KeySlice first_keys = {all_keys, 2};
  keysort_Bytes sorted = read_only(BYTES(job->original));
  keysort_MutableU64Slice room = {job->starts, ROW_COUNT}, order = {job->order, ROW_COUNT};
  keysort_U64Slice starts = {job->starts,
                             count_of(keysort_list_groups(sorted, sizeof(Row), first_keys, room))};
  expect_listed(sorted, sizeof(Row), first_keys, starts);

  keysort_Bytes sample = {sorted.data, sizeof(Row)};
  keysort_Group found = group_of(keysort_find_group(sorted, sizeof(Row), first_keys, sample));
  EXPECT(found.start == 0 && (uint64_t)found.count == job->starts[1]);

  EXPECT(count_of(keysort_keep_one(BYTES(job->rows), sizeof(Row), first_keys, keysort_Choice_last,
                                   order, BYTES(job->scratch))) == starts.size);
  expect_kept((uint8_t *)job->rows, sorted, sizeof(Row), keysort_Choice_last, starts, job->order);
}

static void *run(void *argument) {
  Job *job = argument;
  is_heap_closed = true;

  EXPECT(is_ok(keysort_sort(BYTES(job->rows), sizeof(Row), keys,
                            (keysort_MutableU64Slice){job->order, ROW_COUNT}, BYTES(job->scratch))));

  keysort_U64Slice found = {job->order, ROW_COUNT};
  expect_sorted((uint8_t *)job->rows, (uint8_t *)job->original, sizeof(Row), keys, found);

  EXPECT(is_ok(keysort_reorder(BYTES(job->original), sizeof(Row), found, BYTES(job->scratch))));
  EXPECT(memcmp(job->original, job->rows, sizeof job->rows) == 0);
  turn(job);
  group(job);

  is_heap_closed = false;
  return NULL;
}

int main(void) {
  static Job jobs[THREAD_COUNT];
  for (int i = 0; i < THREAD_COUNT; i++) fill(&jobs[i]);

  pthread_t threads[THREAD_COUNT];
  for (int i = 0; i < THREAD_COUNT; i++) threads[i] = start_thread(run, &jobs[i]);
  for (int i = 0; i < THREAD_COUNT; i++) EXPECT(pthread_join(threads[i], NULL) == 0);
  puts("The threads' calls passed.");
}
