// What the C tests share: a plain comparison of records, in C's own types, random numbers, a
// clock and threads.
#pragma once
#include <math.h>
#include <pthread.h>
#include <stdio.h>
#include <stdlib.h>
#include <string.h>
#include <time.h>

#include "keysort.h"

#define EXPECT(condition) \
  ((condition) ? (void)0 : (printf("%s:%d: failed: %s\n", __FILE__, __LINE__, #condition), exit(1)))

#define COUNT(array) (sizeof(array) / sizeof *(array))
#define BYTES(array) ((keysort_MutableBytes){(uint8_t *)(array), sizeof(array)})

static inline keysort_Bytes read_only(keysort_MutableBytes bytes) {
  return (keysort_Bytes){bytes.data, bytes.size};
}

static inline bool is_ok(keysort_NothingOrRefusal result) {
  return result.kind == keysort_NothingOrRefusal_ok;
}

static inline size_t count_of(keysort_IntOrRefusal result) {
  EXPECT(result.kind == keysort_IntOrRefusal_ok);
  return result.ok;
}

static inline keysort_Group group_of(keysort_GroupOrRefusal result) {
  EXPECT(result.kind == keysort_GroupOrRefusal_ok);
  return result.ok;
}

static inline uint64_t mix(uint64_t word) {
  word = (word ^ word >> 30) * 0xbf58476d1ce4e5b9;
  word = (word ^ word >> 27) * 0x94d049bb133111eb;
  return word ^ word >> 31;
}

static uint64_t random_state;

// This is SplitMix64, from a fixed seed, so every run has the same inputs.
static inline uint64_t random_word(void) { return mix(random_state += 0x9e3779b97f4a7c15); }

static inline size_t random_below(size_t limit) { return random_word() % limit; }

// The pages are touched here, so that the times leave out the cost of mapping them.
static inline void *allocate(size_t size) {
  void *memory = malloc(size);
  EXPECT(memory != NULL);
  return memset(memory, 0xa5, size);
}

static inline double now(void) {
  struct timespec time;
  clock_gettime(CLOCK_MONOTONIC, &time);
  return time.tv_sec + time.tv_nsec / 1e9;
}

// The thread has the stack that the library's header asks for, and no more.
static inline pthread_t start_thread(void *(*run)(void *), void *argument) {
  pthread_attr_t options;
  pthread_t thread;
  EXPECT(pthread_attr_init(&options) == 0);
  EXPECT(pthread_attr_setstacksize(&options, keysort_stet_stack) == 0);
  EXPECT(pthread_create(&thread, &options, run, argument) == 0);
  pthread_attr_destroy(&options);
  return thread;
}

// A key for a field of the including file's Row.
#define KEY(name, key_kind, key_direction)                                  \
  {offsetof(Row, name), sizeof(((Row *)0)->name), keysort_Kind_##key_kind, \
   keysort_Direction_##key_direction}

#define READ(type, bytes) ({ type value; memcpy(&value, bytes, sizeof value); value; })
#define COMPARE(type) ((READ(type, a) > READ(type, b)) - (READ(type, a) < READ(type, b)))

static inline int compare_ascending(const uint8_t *a, const uint8_t *b, keysort_Key key) {
  if (key.kind == keysort_Kind_text) return strncmp((const char *)a, (const char *)b, key.size);
  if (key.kind == keysort_Kind_float) return key.size == 4 ? COMPARE(float) : COMPARE(double);

  bool is_signed = key.kind == keysort_Kind_signed;
  switch (key.size) {
    case 1: return is_signed ? COMPARE(int8_t) : COMPARE(uint8_t);
    case 2: return is_signed ? COMPARE(int16_t) : COMPARE(uint16_t);
    case 4: return is_signed ? COMPARE(int32_t) : COMPARE(uint32_t);
    case 8: return is_signed ? COMPARE(int64_t) : COMPARE(uint64_t);
    case 16: return is_signed ? COMPARE(__int128) : COMPARE(unsigned __int128);
    default: abort();
  }
}

static inline bool is_nan(const uint8_t *field, keysort_Key key) {
  if (key.kind != keysort_Kind_float) return false;
  return key.size == 4 ? isnan(READ(float, field)) : isnan(READ(double, field));
}

static inline int compare_records(const uint8_t *first, const uint8_t *second,
                                  keysort_KeySlice keys) {
  for (size_t k = 0; k < keys.size; k++) {
    keysort_Key key = keys.data[k];
    const uint8_t *a = first + key.offset, *b = second + key.offset;
    int order = is_nan(a, key) - is_nan(b, key);
    if (order != 0) return order;

    bool is_ascending = key.direction == keysort_Direction_ascending;
    order = is_ascending ? compare_ascending(a, b, key) : compare_ascending(b, a, key);
    if (order != 0) return order;
  }

  return 0;
}

// `room` needs a place for each key.
static inline keysort_KeySlice opposite_keys(keysort_KeySlice keys, keysort_Key *room) {
  for (size_t k = 0; k < keys.size; k++) {
    bool is_ascending = keys.data[k].direction == keysort_Direction_ascending;
    room[k] = keys.data[k];
    room[k].direction = is_ascending ? keysort_Direction_descending : keysort_Direction_ascending;
  }

  return (keysort_KeySlice){room, keys.size};
}

static inline void expect_follows(const uint8_t *last, uint64_t last_source, const uint8_t *record,
                                  uint64_t source, keysort_KeySlice keys) {
  int comparison = compare_records(last, record, keys);
  EXPECT(comparison < 0 || (comparison == 0 && last_source < source));
}

// Each record has to be the original that the order names, and to come strictly after the one before
// it, by its keys and then its old position. So none can be there twice, and none can be missing.
static inline void expect_sorted(const uint8_t *records, const uint8_t *original, size_t size,
                                 keysort_KeySlice keys, keysort_U64Slice order) {
  for (size_t i = 0; i < order.size; i++) {
    const uint8_t *record = records + i * size;
    EXPECT(order.data[i] < order.size);
    EXPECT(memcmp(record, original + order.data[i] * size, size) == 0);
    if (i > 0) expect_follows(record - size, order.data[i - 1], record, order.data[i], keys);
  }
}

// The starts have to be just the records that differ from the one before.
static inline void expect_listed(keysort_Bytes records, size_t size, keysort_KeySlice keys,
                                 keysort_U64Slice starts) {
  size_t met = 0;
  for (size_t i = 0; i < records.size / size; i++) {
    const uint8_t *record = records.data + i * size;
    if (i > 0 && compare_records(record - size, record, keys) == 0) continue;
    EXPECT(met < starts.size && starts.data[met++] == i);
  }

  EXPECT(met == starts.size);
}

// Each original has to be in the next place for a kept record, or else in the next for a reject.
static inline void expect_kept(const uint8_t *records, keysort_Bytes original, size_t size,
                               keysort_Choice choice, keysort_U64Slice starts,
                               const uint64_t *order) {
  size_t count = original.size / size, next_reject = starts.size;
  for (size_t g = 0; g < starts.size; g++) {
    size_t start = starts.data[g], end = g + 1 < starts.size ? starts.data[g + 1] : count;
    for (size_t i = start; i < end; i++) {
      size_t place = i == (choice == keysort_Choice_first ? start : end - 1) ? g : next_reject++;
      EXPECT(order[place] == i);
      EXPECT(memcmp(records + place * size, original.data + i * size, size) == 0);
    }
  }
}
