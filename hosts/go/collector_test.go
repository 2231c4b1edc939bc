package fairloads_test

import (
	"context"
	"errors"
	"math/rand/v2"
	"runtime"
	"runtime/debug"
	"sync"
	"testing"
	"time"
	"unsafe"

	. "fairloads"
	"fairloads/internal/cmemory"
)

// whileCollecting has many goroutines repeat some work, while the garbage collector runs nonstop.
// A bad pointer that it finds ends the whole process.
func whileCollecting(duration time.Duration, work func()) {
	defer runtime.GOMAXPROCS(runtime.GOMAXPROCS(2)) // So that goroutines often change threads.
	defer debug.SetGCPercent(debug.SetGCPercent(1))
	var group sync.WaitGroup
	end := time.Now().Add(duration)
	repeat := func(work func()) {
		defer group.Done()
		for time.Now().Before(end) {
			work()
		}
	}
	const workers = 32
	group.Add(workers + 1)
	go repeat(runtime.GC)
	for range workers {
		go repeat(work)
	}
	group.Wait()
}

func TestAPlannerThatOftenFailsDoesntCrashTheProgram(t *testing.T) {
	whileCollecting(3*time.Second, func() {
		isDown := rand.IntN(4) > 0
		plan, err := Allocate(t.Context(), twoWards(), func(context.Context, []int64) (Verdict, error) {
			time.Sleep(10 * time.Microsecond) // As if it waited for the network.
			if isDown {
				return 0, errDown
			}
			return Deliverable, nil
		})
		if !isDown {
			expectPlan(t, plan, err, Plan{{"a", 10, RequestMet, 0, 0}, {"b", 10, RequestMet, 0, 0}})
		} else if plan != nil || !errors.Is(err, errDown) {
			t.Errorf("got %v and error %v", plan, err)
		}
	})
}

// freedAddress is in Go's heap, but too far up for the small objects of a test to use it again.
func freedAddress() uintptr {
	defer runtime.GC()
	block := make([]byte, 64<<20)
	return uintptr(unsafe.Pointer(&block[len(block)-8]))
}

// C leaves the unused part of a result as whatever was on its stack.
func TestTheCollectorNeverSeesWhatCLeftOnItsStack(t *testing.T) {
	address := freedAddress()
	litter := func() { cmemory.LitterStack(address) }
	for name, allocate := range everyOutcome(t, litter) {
		t.Run(name, func(t *testing.T) {
			whileCollecting(500*time.Millisecond, func() {
				litter()
				allocate()
			})
		})
	}
}
