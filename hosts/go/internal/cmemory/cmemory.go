// Package cmemory lets tests see the memory that Go's runtime doesn't count. It's a package of its
// own because a test file can't use cgo.
package cmemory

// #include <stdlib.h>
// #if __GLIBC__ > 2 || (__GLIBC__ == 2 && __GLIBC_MINOR__ >= 33)
// #include <malloc.h>
// static long long in_use(void) { struct mallinfo2 m = mallinfo2(); return m.uordblks + m.hblkhd; }
// #else
// static long long in_use(void) { return -1; }
// #endif
import "C"

// InUse returns the bytes that malloc has handed out and not had back, if the C library can tell.
func InUse() (bytes int64, ok bool) {
	bytes = int64(C.in_use())
	return bytes, bytes >= 0
}
