// The C side of cube_roots.stet. Without -fno-builtin, the compiler may use a cbrt of its own.
// cc: -fno-builtin -lm
#include <math.h>
#include "stet.h"

#ifndef __GLIBC__
#error "The cube roots have to come from the GNU C library."
#endif

static F64List cube_roots_cbrt(F64Slice numbers) {
  F64List roots = {0};
  for (size_t at = 0; at < numbers.size; at++) stet_push(&roots, cbrt(numbers.data[at]));
  return roots;
}
