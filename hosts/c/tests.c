// Tests the built library through its header.
#include <stdio.h>
#include <stdlib.h>
#include <string.h>

#include "keysort.h"

#define EXPECT(condition) \
  ((condition) ? (void)0 : (printf("%s:%d: failed: %s\n", __FILE__, __LINE__, #condition), exit(1)))

#define BYTES(array) ((keysort_MutableBytes){(uint8_t *)(array), sizeof(array)})

static bool is_ok(keysort_NothingOrRefusal result) {
  return result.kind == keysort_NothingOrRefusal_ok;
}

static bool is_refused(keysort_NothingOrRefusal result, int reason) {
  return result.kind == keysort_NothingOrRefusal_failed && result.failed.kind == reason;
}

static void test_reorder(void) {
  int values[] = {10, 20, 30};
  uint8_t scratch[3 * keysort_scratch_per_record];

  keysort_U64Slice repeats = {(uint64_t[]){2, 0, 2}, 3};
  EXPECT(is_refused(keysort_reorder(BYTES(values), sizeof(int), repeats, BYTES(scratch)),
                    keysort_Refusal_bad_order));

  keysort_U64Slice order = {(uint64_t[]){2, 0, 1}, 3};
  EXPECT(is_ok(keysort_reorder(BYTES(values), sizeof(int), order, BYTES(scratch))));
  EXPECT(values[0] == 30 && values[1] == 10 && values[2] == 20);
}

int main(void) {
  test_reorder();
  puts("The C tests passed.");
}
