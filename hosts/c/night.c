// Times a night's work for a batch job: four sorts of 64-byte records, each with two companion
// arrays, in the least scratch memory. It checks every result.
//
//   night COUNT [ROUNDS]
//
// Each time that's printed is the best of the rounds.
#include "checks.h"

typedef struct {
  uint64_t id;
  int64_t balance;
  double amount;
  uint32_t date;
  uint16_t region;
  char name[34];
} Row;

typedef struct { uint64_t words[3]; } Extra;

typedef struct {
  const char *title;
  bool is_mostly_sorted;
  size_t key_count;
  keysort_Key keys[3];
} Load;

static const Load loads[] = {
    {"region, date, amount", false, 3,
     {KEY(region, unsigned, ascending), KEY(date, unsigned, descending),
      KEY(amount, float, descending)}},
    {"name, date, balance", false, 3,
     {KEY(name, text, ascending), KEY(date, unsigned, ascending), KEY(balance, signed, descending)}},
    {"the same, 98% in order", true, 3,
     {KEY(name, text, ascending), KEY(date, unsigned, ascending), KEY(balance, signed, descending)}},
    {"id", false, 1, {KEY(id, unsigned, ascending)}},
};

enum { SURNAMES = 20000, NAMES = 500000 };
static char surnames[SURNAMES][13], names[NAMES][26];

// Low numbers are far likelier than high ones.
static size_t skewed_below(size_t limit) {
  double share = (random_word() >> 11) * 0x1p-53;
  return limit * share * share * share;
}

static void write_word(char *word, size_t size) {
  for (size_t i = 0; i < size; i++) {
    word[i] = i % 2 ? "aeiou"[random_below(5)] : "bcdfghjklmnprstvwz"[random_below(18)];
  }

  word[0] += 'A' - 'a';
}

static void make_names(void) {
  for (size_t i = 0; i < SURNAMES; i++) write_word(surnames[i], 3 + random_below(10));
  for (size_t i = 0; i < NAMES; i++) {
    char *given = stpcpy(stpcpy(names[i], surnames[skewed_below(SURNAMES)]), ", ");
    write_word(given, 3 + random_below(9));
  }
}

static Row any_row(void) {
  Row row = {.id = random_word(), .region = random_below(40)};
  row.balance = (int64_t)random_below(6000001) - 3000000;
  row.amount = random_below(100) == 0 ? NAN : ((double)random_below(1000000) - 50000) / 100;
  row.date = 20260101 + 100 * random_below(12) + random_below(30);
  strcpy(row.name, names[skewed_below(NAMES)]);
  return row;
}

static keysort_MutableBytes bytes(void *data, size_t size) {
  return (keysort_MutableBytes){data, size};
}

int main(int argc, char **argv) {
  EXPECT(argc > 1 && atol(argv[1]) > 0);
  size_t count = atol(argv[1]), rounds = argc > 2 ? atol(argv[2]) : 1;

  Row *original = allocate(count * sizeof(Row)), *rows = allocate(count * sizeof(Row));
  uint32_t *numbers = allocate(count * sizeof *numbers);
  Extra *extras = allocate(count * sizeof *extras);
  uint64_t *order = allocate(count * sizeof *order);
  keysort_U64Slice found = {order, count};
  size_t scratch_size = count * keysort_scratch_per_record;
  keysort_MutableBytes scratch = {allocate(scratch_size), scratch_size};

  make_names();
  printf("%-24s %8s %8s %8s\n", "seconds for", "records", "4 bytes", "24 bytes");
  double total = 0;
  for (const Load *load = loads; load < loads + COUNT(loads); load++) {
    keysort_KeySlice keys = {load->keys, load->key_count};
    for (size_t i = 0; i < count; i++) original[i] = any_row();
    if (load->is_mostly_sorted) {
      size_t old = count - count / 50;
      EXPECT(is_ok(keysort_sort(bytes(original, old * sizeof(Row)), sizeof(Row), keys,
                                (keysort_MutableU64Slice){order, old}, scratch)));
    }

    double best[3] = {INFINITY, INFINITY, INFINITY};
    for (size_t round = 0; round < rounds; round++) {
      memcpy(rows, original, count * sizeof(Row));
      for (size_t i = 0; i < count; i++) numbers[i] = i, extras[i] = (Extra){{i, ~i, 3 * i}};

      double times[4] = {now()};
      EXPECT(is_ok(keysort_sort(bytes(rows, count * sizeof(Row)), sizeof(Row), keys,
                                (keysort_MutableU64Slice){order, count}, scratch)));
      times[1] = now();
      EXPECT(is_ok(keysort_reorder(bytes(numbers, count * sizeof *numbers), sizeof *numbers, found,
                                   scratch)));
      times[2] = now();
      EXPECT(is_ok(keysort_reorder(bytes(extras, count * sizeof(Extra)), sizeof(Extra), found,
                                   scratch)));
      times[3] = now();
      for (size_t k = 0; k < 3; k++) {
        if (times[k + 1] - times[k] < best[k]) best[k] = times[k + 1] - times[k];
      }
    }

    expect_sorted((uint8_t *)rows, (uint8_t *)original, sizeof(Row), keys, found);
    for (size_t i = 0; i < count; i++) {
      Extra expected = {{order[i], ~order[i], 3 * order[i]}};
      EXPECT(numbers[i] == order[i] && memcmp(&extras[i], &expected, sizeof expected) == 0);
    }

    printf("%-24s %8.3f %8.3f %8.3f\n", load->title, best[0], best[1], best[2]);
    total += best[0] + best[1] + best[2];
  }

  printf("%-24s %8.3f\n", "the night", total);
}
