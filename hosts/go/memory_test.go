package fairloads_test

import (
	"context"
	"testing"

	. "fairloads"
	"fairloads/internal/cmemory"
)

func cMemory(t *testing.T) int64 {
	bytes, ok := cmemory.InUse()
	if !ok {
		t.Skip("measuring C's memory needs glibc 2.33 or later")
	}
	return bytes
}

func TestAllocateFreesItsMemoryHoweverItEnds(t *testing.T) {
	for name, allocate := range everyOutcome(t, func() {}) {
		t.Run(name, func(t *testing.T) {
			// A new thread, or malloc's cache for one, takes memory once. A leak takes it in every round.
			const rounds, calls = 20, 500
			var growth int64
			for range rounds {
				before := cMemory(t)
				for range calls {
					allocate()
				}
				if growth = cMemory(t) - before; growth <= 0 {
					return
				}
			}
			t.Errorf("each call leaks %d bytes", growth/calls)
		})
	}
}

func TestMemoryDoesntGrowWithTheChecks(t *testing.T) {
	const size, bytesEach = 1000, 500
	before, most, checks := cMemory(t), int64(0), 0
	_, err := Allocate(t.Context(), city(size, 4), func(ctx context.Context, loads []int64) (Verdict, error) {
		checks++
		most = max(most, cMemory(t)-before)
		return fleet(size)(ctx, loads)
	})
	if err != nil || checks < size || most <= 0 || most > size*bytesEach {
		t.Errorf("%d checks took %d bytes, and ended with error %v", checks, most, err)
	}
	t.Logf("%d checks took %d bytes", checks, most)
}
