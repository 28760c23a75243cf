// Sorts records of amounts from a random order, and then turns them round and back. Each turn has
// to be right, and to take less time than the sort did.
//
//   racing COUNT
//
// COUNT is how many loads to draw, after the two that are fixed.
#include "checks.h"

enum { FEW_KEYS = 4, MAX_KEYS = 365, MAX_TRIES = 8 };

// The keys are floats or doubles, side by side. Each is drawn separately, and is 0.0 unless it's an
// amount or a NaN. Some of the records are then replaced by copies of others.
typedef struct {
  size_t count, record_size, key_count, key_size;
  double amount_share, nan_share, copy_share, descending_share;
} Load;

static bool chance(double share) { return (random_word() >> 11) * 0x1p-53 < share; }

static void fill_record(uint8_t *record, Load load) {
  for (size_t k = 0; k < load.key_count; k++) {
    double amount = chance(load.amount_share) ? (1 + random_below(100000)) / 100.0 : 0;
    if (chance(load.nan_share)) amount = NAN;
    if (load.key_size == 8) memcpy(record + 8 * k, &amount, 8);
    else memcpy(record + 4 * k, &(float){amount}, 4);
  }
}

static void fill_records(uint8_t *records, Load load) {
  size_t size = load.record_size;
  for (size_t i = 0; i < load.count; i++) {
    if (i == 0 || !chance(load.copy_share)) fill_record(records + i * size, load);
    else memcpy(records + i * size, records + random_below(i) * size, size);
  }
}

// Other tests run beside this one, so it only counts the time that it's given a core.
static double busy_time(void) {
  struct timespec time;
  clock_gettime(CLOCK_THREAD_CPUTIME_ID, &time);
  return time.tv_sec + time.tv_nsec / 1e9;
}

typedef struct {
  keysort_MutableBytes records, scratch;
  keysort_MutableU64Slice order;
  size_t record_size;
} Job;

// Makes a sort or a turn, and keeps its time if that's the best so far.
static void time_call(typeof(keysort_sort) call, Job job, keysort_KeySlice keys, double *best) {
  double start = busy_time();
  EXPECT(is_ok(call(job.records, job.record_size, keys, job.order, job.scratch)));
  double seconds = busy_time() - start;
  if (seconds < *best) *best = seconds;
}

// Returns how many times as long as the sort a turn may take. With a few keys, and nearly all the
// records tied, the two only have to take about the same time.
static double limit_of(Load load, const uint8_t *sorted, keysort_KeySlice keys) {
  if (load.key_count > FEW_KEYS) return 1;

  size_t tied = 0, size = load.record_size;
  for (size_t i = 1; i < load.count; i++) {
    tied += compare_records(sorted + (i - 1) * size, sorted + i * size, keys) == 0;
  }

  return tied >= 0.9 * load.count ? 1.25 : 1;
}

// Returns whether both turns were quick enough. The machine is noisy, so they get several tries.
static bool race(Load load) {
  keysort_Key all_keys[MAX_KEYS], room[MAX_KEYS];
  for (size_t k = 0; k < load.key_count; k++) {
    all_keys[k] = (keysort_Key){k * load.key_size, load.key_size, keysort_Kind_float,
                                keysort_Direction_ascending};
    if (chance(load.descending_share)) all_keys[k].direction = keysort_Direction_descending;
  }

  keysort_KeySlice keys = {all_keys, load.key_count}, opposite = opposite_keys(keys, room);
  size_t size = load.count * load.record_size;
  size_t scratch_size = load.count * keysort_scratch_per_record;
  uint8_t *drawn = allocate(size), *sorted = allocate(size);
  Job job = {{allocate(size), size}, {allocate(scratch_size), scratch_size},
             {allocate(load.count * sizeof(uint64_t)), load.count}, load.record_size};
  fill_records(drawn, load);

  double sort = INFINITY, turn = INFINITY, back = INFINITY;
  bool is_quick = false;
  for (int tries = 0; tries < MAX_TRIES && !is_quick; tries++) {
    memcpy(job.records.data, drawn, size);
    time_call(keysort_sort, job, keys, &sort);
    memcpy(sorted, job.records.data, size);

    time_call(keysort_turn_round, job, keys, &turn);
    expect_sorted(job.records.data, sorted, load.record_size, opposite,
                  (keysort_U64Slice){job.order.data, load.count});

    time_call(keysort_turn_round, job, opposite, &back);
    EXPECT(memcmp(job.records.data, sorted, size) == 0);
    double limit = sort * limit_of(load, sorted, keys);
    is_quick = turn < limit && back < limit;
  }

  printf("%8zu of %4zu bytes, %3zu keys, amounts %.4f, NaNs %.4f, copies %.2f: ", load.count,
         load.record_size, load.key_count, load.amount_share, load.nan_share, load.copy_share);
  printf("sort %.4f  turn %.4f  back %.4f%s\n", sort, turn, back, is_quick ? "" : "  TOO SLOW");
  free(drawn), free(sorted), free(job.records.data), free(job.scratch.data), free(job.order.data);
  return is_quick;
}

#define ONE_OF(type, ...) ((type[]){__VA_ARGS__})[random_below(COUNT(((type[]){__VA_ARGS__})))]

// Each takes 32 MB, and its records have from just their keys to far more than that.
static Load any_load(void) {
  Load load;
  load.key_count = ONE_OF(size_t, 1, 2, 3, 4, 6, 12, 24, 52, 127, 128, MAX_KEYS);
  load.key_size = ONE_OF(size_t, 4, 8);
  load.record_size = load.key_count * load.key_size + ONE_OF(size_t, 0, 8, 48, 300, 2000);
  load.count = (32 << 20) / load.record_size;
  load.amount_share = ONE_OF(double, 0, 0.001, 0.01, 0.1, 0.5, 1);
  load.nan_share = ONE_OF(double, 0, 0.001, 0.01, 0.1, 0.5, 0.99);
  load.copy_share = ONE_OF(double, 0, 0, 0.02, 0.3);
  load.descending_share = ONE_OF(double, 0, 0.5, 1);
  return load;
}

static const Load loads[] = {
    {100000, 2920, 365, 8, .amount_share = 0.002, .nan_share = 0.0005},
    {10000000, 64, 12, 4, .amount_share = 0.0001, .nan_share = 0.0001},
};

int main(int argc, char **argv) {
  EXPECT(argc > 1);
  int slow_count = 0;
  for (size_t i = 0; i < COUNT(loads); i++) slow_count += !race(loads[i]);
  for (int left = atoi(argv[1]); left > 0; left--) slow_count += !race(any_load());
  EXPECT(slow_count == 0);
}
