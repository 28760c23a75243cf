// A small batch job. It sorts sales by city, then newest first, then largest first, and keeps an
// array of invoice numbers in step with them.
#include <math.h>
#include <stdio.h>
#include <stdlib.h>

#include "keysort.h"

typedef struct {
  char city[12];
  uint32_t day;
  double amount;  // This is a NaN if the amount isn't known yet.
} Sale;

// Takes a key's offset and size from the struct, so that they can't get out of step with it.
#define FIELD(type, name) .offset = offsetof(type, name), .size = sizeof(((type *)0)->name)

static const keysort_Key keys[] = {
    {FIELD(Sale, city), .kind = keysort_Kind_text, .direction = keysort_Direction_ascending},
    {FIELD(Sale, day), .kind = keysort_Kind_unsigned, .direction = keysort_Direction_descending},
    {FIELD(Sale, amount), .kind = keysort_Kind_float, .direction = keysort_Direction_descending},
};

static bool succeeded(keysort_NothingOrRefusal result) {
  if (result.kind == keysort_NothingOrRefusal_ok) return true;

  keysort_Str message = keysort_Refusal_message(&result.failed);
  fprintf(stderr, "Can't sort: %.*s.\n", (int)message.size, message.data);
  return false;
}

static bool sort_sales(Sale *sales, int *invoices, size_t count) {
  size_t scratch_size = count * keysort_scratch_per_record;
  keysort_MutableBytes scratch = {malloc(scratch_size), scratch_size};
  keysort_MutableU64Slice order = {malloc(count * sizeof(uint64_t)), count};
  bool has_memory = count == 0 || (scratch.data && order.data);
  if (!has_memory) fputs("Can't sort: out of memory.\n", stderr);

  keysort_MutableBytes records = {(uint8_t *)sales, count * sizeof *sales};
  keysort_MutableBytes companion = {(uint8_t *)invoices, count * sizeof *invoices};
  keysort_KeySlice all_keys = {keys, sizeof keys / sizeof *keys};
  keysort_U64Slice found = {order.data, order.size};
  bool is_sorted = has_memory &&
                   succeeded(keysort_sort(records, sizeof *sales, all_keys, order, scratch)) &&
                   succeeded(keysort_reorder(companion, sizeof *invoices, found, scratch));

  free(order.data);
  free(scratch.data);
  return is_sorted;
}

int main(void) {
  Sale sales[] = {
      {"Oslo", 20270105, NAN},   {"Lima", 20270104, 12.5}, {"Oslo", 20270105, -3.0},
      {"Oslo", 20270105, 99.95}, {"Lima", 20270105, 7.25}, {"Lima", 20270104, 12.5},
  };
  int invoices[] = {101, 102, 103, 104, 105, 106};
  size_t count = sizeof sales / sizeof *sales;

  if (!sort_sales(sales, invoices, count)) return 1;

  for (size_t i = 0; i < count; i++) {
    printf("%.12s %u %6.2f invoice %d\n", sales[i].city, sales[i].day, sales[i].amount, invoices[i]);
  }
}
