// The tables that the library is timed on, and the buffers for those calls. A load has the same
// records in each program that uses it.
#pragma once
#include "checks.h"

typedef struct {
  uint64_t id;
  int64_t balance;
  double amount;
  union { uint32_t day; float weight; };
  uint16_t region;
  char name[34];
} Row;

// How many rows a table has. `set_up` sets this, and allocates the buffers.
static size_t count;

// The calls work on `rows`, and `saved` has a copy to check their results against.
static Row *rows, *saved;
static keysort_MutableU64Slice order;
static keysort_MutableBytes scratch;

// A row starts with its number as its id and its balance, so that rows which tie can be told apart.
// `fill` then sets its keys.
typedef struct {
  const char *title;
  void (*fill)(Row *);
  size_t key_count;
  keysort_Key keys[3];
} Load;

static inline void fill_random_id(Row *row) { row->id = random_word(); }

static const Load random_ids = {
    "random 64-bit ids", fill_random_id, 1, {KEY(id, unsigned, ascending)}};

static inline void fill_spaced_id(Row *row) { row->id *= 3; }

static const Load spaced_ids = {
    "ids 0, 3, 6 and so on", fill_spaced_id, 1, {KEY(id, unsigned, ascending)}};

static inline void fill_paired_id(Row *row) { row->id = random_below(count / 2 + 1); }

static const Load paired_ids = {
    "ids, about two of each", fill_paired_id, 1, {KEY(id, unsigned, ascending)}};

static inline void fill_fourfold_id(Row *row) { row->id /= 4; }

static const Load fourfold_ids = {
    "ids, four of each", fill_fourfold_id, 1, {KEY(id, unsigned, ascending)}};

// Every record that's kept has to pass all of the rejects.
static inline void fill_half_unset_id(Row *row) { row->id *= row->id % 2; }

static const Load half_unset_ids = {
    "ids, half of them 0", fill_half_unset_id, 1, {KEY(id, unsigned, ascending)}};

static inline void fill_small_balance(Row *row) {
  row->balance = (int64_t)random_below(2001) - 1000;
}

static const Load small_balances = {
    "small signed numbers", fill_small_balance, 1, {KEY(balance, signed, descending)}};

// There are few enough amounts that many sales tie on all three keys.
static inline void fill_sale(Row *row) {
  row->region = random_below(20);
  row->day = 20000 + random_below(365);
  row->amount = row->id % 100 == 0 ? NAN : (double)random_below(1000) / 100;
}

static const Load regions = {"20 regions", fill_sale, 1, {KEY(region, unsigned, ascending)}};

static const Load sales = {
    "region, day, amount", fill_sale, 3,
    {KEY(region, unsigned, ascending), KEY(day, unsigned, descending),
     KEY(amount, float, descending)}};

// Here a day is written as a date, and there are a million amounts, of both signs.
static inline void fill_ledger_entry(Row *row) {
  row->region = random_below(40);
  row->day = 20260101 + 100 * random_below(12) + random_below(30);
  row->amount = random_below(100) == 0 ? NAN : ((double)random_below(1000000) - 50000) / 100;
}

static const Load ledger = {
    "a ledger by three keys", fill_ledger_entry, 3,
    {KEY(region, unsigned, ascending), KEY(day, unsigned, descending),
     KEY(amount, float, descending)}};

// In a turn, each record is in several long runs, and most of those have to be reversed.
static inline void fill_gaps(Row *row) {
  row->amount = row->id % 3 == 0 ? NAN : random_below(2);
  row->weight = random_below(3) == 0 ? NAN : random_below(2);
}

static const Load gaps = {
    "two floats, often NaN", fill_gaps, 2,
    {KEY(amount, float, ascending), KEY(weight, float, descending)}};

static inline void fill_short_name(Row *row) {
  for (size_t i = 3 + random_below(10); i > 0; i--) row->name[i - 1] = 'a' + random_below(26);
}

static const Load short_names = {"short names", fill_short_name, 1, {KEY(name, text, ascending)}};

static inline void fill_account(Row *row) {
  snprintf(row->name, sizeof row->name, "customers/europe/account-%08zu", random_below(3000000));
}

static const Load accounts = {
    "names with one prefix", fill_account, 1, {KEY(name, text, ascending)}};

enum { SURNAME_COUNT = 20000, NAME_COUNT = 500000 };
static char names[NAME_COUNT][26];

// Low numbers are far likelier than high ones.
static inline size_t skewed_below(size_t limit) {
  double share = (random_word() >> 11) * 0x1p-53;
  return limit * share * share * share;
}

static inline void write_word(char *word, size_t size) {
  for (size_t i = 0; i < size; i++) {
    word[i] = i % 2 ? "aeiou"[random_below(5)] : "bcdfghjklmnprstvwz"[random_below(18)];
  }

  word[0] += 'A' - 'a';
}

static inline void make_names(void) {
  static char surnames[SURNAME_COUNT][13];
  for (size_t i = 0; i < SURNAME_COUNT; i++) write_word(surnames[i], 3 + random_below(10));
  for (size_t i = 0; i < NAME_COUNT; i++) {
    char *given = stpcpy(stpcpy(names[i], surnames[skewed_below(SURNAME_COUNT)]), ", ");
    write_word(given, 3 + random_below(9));
  }
}

static inline void fill_customer(Row *row) {
  fill_ledger_entry(row);
  row->balance = (int64_t)random_below(6000001) - 3000000;
  strcpy(row->name, names[skewed_below(NAME_COUNT)]);
}

static const Load customers = {
    "name, date, balance", fill_customer, 3,
    {KEY(name, text, ascending), KEY(day, unsigned, ascending), KEY(balance, signed, descending)}};

static inline keysort_KeySlice keys_of(const Load *load) {
  return (keysort_KeySlice){load->keys, load->key_count};
}

static inline keysort_MutableBytes bytes_of(Row *table) {
  return (keysort_MutableBytes){(uint8_t *)table, count * sizeof(Row)};
}

// The count is the program's first argument. The scratch memory is the least that's allowed.
static inline void set_up(int argc, char **argv) {
  EXPECT(argc > 1 && atol(argv[1]) > 0);
  count = atol(argv[1]);
  rows = allocate(count * sizeof(Row)), saved = allocate(count * sizeof(Row));
  order = (keysort_MutableU64Slice){allocate(count * sizeof(uint64_t)), count};
  size_t scratch_size = count * keysort_scratch_per_record;
  scratch = (keysort_MutableBytes){allocate(scratch_size), scratch_size};
  make_names();
  printf("Seconds for %zu records of %zu bytes\n", count, sizeof(Row));
}

// Puts the load in `rows`, in a random order, and starts its line of the output.
static inline void draw(const Load *load) {
  random_state = 0;
  for (size_t i = 0; i < count; i++) {
    Row *row = &rows[random_below(i + 1)];
    rows[i] = *row;
    *row = (Row){.id = i, .balance = i};
    load->fill(row);
  }

  printf("%-23s", load->title);
}

static inline void save_rows(void) { memcpy(saved, rows, count * sizeof(Row)); }

static inline void time_sort(keysort_KeySlice keys) {
  double start = now();
  EXPECT(is_ok(keysort_sort(bytes_of(rows), sizeof(Row), keys, order, scratch)));
  printf("  sort %.3f", now() - start);
}
