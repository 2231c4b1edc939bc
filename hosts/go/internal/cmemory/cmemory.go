// Package cmemory lets tests reach the memory that Go's runtime doesn't manage. It's a package of
// its own because a test file can't use cgo.
package cmemory

// #include <stdint.h>
// #include <stdlib.h>
// #if __GLIBC__ > 2 || (__GLIBC__ == 2 && __GLIBC_MINOR__ >= 33)
// #include <malloc.h>
// static long long in_use(void) { struct mallinfo2 m = mallinfo2(); return m.uordblks + m.hblkhd; }
// #else
// static long long in_use(void) { return -1; }
// #endif
//
// static void litter_stack(uintptr_t word) {
//   volatile uintptr_t words[1024];
//   for (size_t i = 0; i < sizeof words / sizeof *words; i++) words[i] = word;
// }
import "C"

// InUse returns the bytes that malloc has handed out and not had back, if the C library can tell.
func InUse() (bytes int64, ok bool) {
	bytes = int64(C.in_use())
	return bytes, bytes >= 0
}

// LitterStack leaves this word all over the thread's C stack, as any earlier call of C might.
func LitterStack(word uintptr) {
	C.litter_stack(C.uintptr_t(word))
}
