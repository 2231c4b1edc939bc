package fairloads_test

import (
	"context"
	"errors"
	"testing"

	. "fairloads"
	"fairloads/internal/cmemory"
)

func cMemory(t *testing.T) int64 {
	bytes, ok := cmemory.InUse()
	if !ok {
		t.Skip("measuring C's memory needs glibc 2.33 or later")
	}
	return bytes
}

// everyOutcome has a call of Allocate for each way that it can end. Their checks all call inCheck.
func everyOutcome(t *testing.T, inCheck func()) map[string]func() {
	canceled, cancel := context.WithCancel(t.Context())
	cancel()
	bad := twoWards()
	bad.Neighborhoods[1].Residents = 0
	fails := func(context.Context, []int64) (Verdict, error) { return 0, errors.New("no map") }
	panics := func(context.Context, []int64) (Verdict, error) { panic("flat tire") }
	allocate := func(ctx context.Context, request Request, planner Planner) {
		Allocate(ctx, request, func(ctx context.Context, loads []int64) (Verdict, error) {
			inCheck()
			return planner(ctx, loads)
		})
	}

	return map[string]func(){
		"with a plan":        func() { allocate(t.Context(), twoWards(), fleet(8)) },
		"with an empty plan": func() { allocate(t.Context(), Request{LoadLiters: 10}, fleet(8)) },
		"with no plan":       func() { allocate(t.Context(), twoWards(), fleet(-1)) },
		"with bad figures":   func() { allocate(t.Context(), bad, fleet(8)) },
		"with a name twice":  func() { allocate(t.Context(), saidapets("a", "a"), fleet(8)) },
		"canceled":           func() { allocate(canceled, twoWards(), fleet(8)) },
		"when a check fails": func() { allocate(t.Context(), twoWards(), fails) },
		"when a check panics": func() {
			defer func() { recover() }()
			allocate(t.Context(), twoWards(), panics)
		},
	}
}

func TestAllocateFreesItsMemoryHoweverItEnds(t *testing.T) {
	for name, allocate := range everyOutcome(t, func() {}) {
		t.Run(name, func(t *testing.T) {
			// A new thread, or malloc's cache for one, takes memory once. A leak takes it in every round.
			const rounds, calls = 20, 500
			var growth int64
			for range rounds {
				before := cMemory(t)
				for range calls {
					allocate()
				}
				if growth = cMemory(t) - before; growth <= 0 {
					return
				}
			}
			t.Errorf("each call leaks %d bytes", growth/calls)
		})
	}
}

func TestMemoryDoesntGrowWithTheChecks(t *testing.T) {
	const size, bytesEach = 1000, 500
	before, most, checks := cMemory(t), int64(0), 0
	_, err := Allocate(t.Context(), city(size, 4), func(ctx context.Context, loads []int64) (Verdict, error) {
		checks++
		most = max(most, cMemory(t)-before)
		return fleet(size)(ctx, loads)
	})
	if err != nil || checks < size || most <= 0 || most > size*bytesEach {
		t.Errorf("%d checks took %d bytes, and ended with error %v", checks, most, err)
	}
	t.Logf("%d checks took %d bytes", checks, most)
}
