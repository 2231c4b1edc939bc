// cgo only compiles the C files in this folder, so this brings in the generated ones.
#include "lib/fairloads_rt.c"
#include "lib/fairloads_try.c"
