// Sorts records of amounts from a random order, and then turns them round and back. Each turn has
// to be right, and to take less time than the sort did.
#include "checks.h"

enum { MAX_KEYS = 365, MAX_TRIES = 8 };

// The keys are floats or doubles, side by side. Each is drawn separately, and is 0.0 unless it's an
// amount or a NaN.
typedef struct {
  size_t count, record_size, key_count, key_size;
  double amount_share, nan_share;
} Load;

static bool chance(double share) { return (random_word() >> 11) * 0x1p-53 < share; }

static void fill_record(uint8_t *record, Load load) {
  for (size_t k = 0; k < load.key_count; k++) {
    double amount = chance(load.amount_share) ? (1 + random_below(100000)) / 100.0 : 0;
    if (chance(load.nan_share)) amount = NAN;
    if (load.key_size == 8) memcpy(record + 8 * k, &amount, 8);
    else memcpy(record + 4 * k, &(float){amount}, 4);
  }
}

// Other tests run beside this one, so it only counts the time that it's given a core.
static double busy_time(void) {
  struct timespec time;
  clock_gettime(CLOCK_THREAD_CPUTIME_ID, &time);
  return time.tv_sec + time.tv_nsec / 1e9;
}

typedef struct {
  keysort_MutableBytes records, scratch;
  keysort_MutableU64Slice order;
  size_t record_size;
} Job;

// Makes a sort or a turn, and keeps its time if that's the best so far.
static void time_call(typeof(keysort_sort) call, Job job, keysort_KeySlice keys, double *best) {
  double start = busy_time();
  EXPECT(is_ok(call(job.records, job.record_size, keys, job.order, job.scratch)));
  double seconds = busy_time() - start;
  if (seconds < *best) *best = seconds;
}

// Returns whether both turns were quick enough. The machine is noisy, so they get several tries.
static bool race(Load load) {
  keysort_Key all_keys[MAX_KEYS], room[MAX_KEYS];
  for (size_t k = 0; k < load.key_count; k++) {
    all_keys[k] = (keysort_Key){k * load.key_size, load.key_size, keysort_Kind_float,
                                keysort_Direction_ascending};
  }

  keysort_KeySlice keys = {all_keys, load.key_count}, opposite = opposite_keys(keys, room);
  size_t size = load.count * load.record_size;
  size_t scratch_size = load.count * keysort_scratch_per_record;
  uint8_t *drawn = allocate(size), *sorted = allocate(size);
  Job job = {{allocate(size), size}, {allocate(scratch_size), scratch_size},
             {allocate(load.count * sizeof(uint64_t)), load.count}, load.record_size};
  for (size_t at = 0; at < size; at += load.record_size) fill_record(drawn + at, load);

  double sort = INFINITY, turn = INFINITY, back = INFINITY;
  bool is_quick = false;
  for (int tries = 0; tries < MAX_TRIES && !is_quick; tries++) {
    memcpy(job.records.data, drawn, size);
    time_call(keysort_sort, job, keys, &sort);
    memcpy(sorted, job.records.data, size);

    time_call(keysort_turn_round, job, keys, &turn);
    expect_sorted(job.records.data, sorted, load.record_size, opposite,
                  (keysort_U64Slice){job.order.data, load.count});

    time_call(keysort_turn_round, job, opposite, &back);
    EXPECT(memcmp(job.records.data, sorted, size) == 0);
    is_quick = turn < sort && back < sort;
  }

  printf("%8zu of %4zu bytes, %3zu keys, amounts %.4f, NaNs %.4f: ", load.count, load.record_size,
         load.key_count, load.amount_share, load.nan_share);
  printf("sort %.4f  turn %.4f  back %.4f%s\n", sort, turn, back, is_quick ? "" : "  TOO SLOW");
  free(drawn), free(sorted), free(job.records.data), free(job.scratch.data), free(job.order.data);
  return is_quick;
}

static const Load loads[] = {
    {100000, 2920, 365, 8, 0.002, 0.0005},
    {10000000, 64, 12, 4, 0.0001, 0.0001},
};

int main(void) {
  int slow_count = 0;
  for (size_t i = 0; i < COUNT(loads); i++) slow_count += !race(loads[i]);
  EXPECT(slow_count == 0);
}
