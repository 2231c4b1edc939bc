package fairloads_test

import (
	"context"
	"errors"
	"math/rand/v2"
	"runtime"
	"runtime/debug"
	"sync"
	"testing"
	"time"

	. "fairloads"
)

// whileCollecting has many goroutines repeat some work, while the garbage collector runs nonstop.
// A bad pointer that it finds ends the whole process.
func whileCollecting(duration time.Duration, work func()) {
	defer runtime.GOMAXPROCS(runtime.GOMAXPROCS(2)) // So that goroutines often change threads.
	defer debug.SetGCPercent(debug.SetGCPercent(1))
	var group sync.WaitGroup
	end := time.Now().Add(duration)
	repeat := func(work func()) {
		defer group.Done()
		for time.Now().Before(end) {
			work()
		}
	}
	const workers = 32
	group.Add(workers + 1)
	go repeat(runtime.GC)
	for range workers {
		go repeat(work)
	}
	group.Wait()
}

func TestAPlannerThatOftenFailsDoesntCrashTheProgram(t *testing.T) {
	down := errors.New("connection refused")
	whileCollecting(3*time.Second, func() {
		isDown := rand.IntN(4) > 0
		plan, err := Allocate(t.Context(), twoWards(), func(context.Context, []int64) (Verdict, error) {
			time.Sleep(10 * time.Microsecond) // As if it waited for the network.
			if isDown {
				return 0, down
			}
			return Deliverable, nil
		})
		if !isDown {
			expectPlan(t, plan, err, Plan{{"a", 10, RequestMet, 0}, {"b", 10, RequestMet, 0}})
		} else if plan != nil || !errors.Is(err, down) {
			t.Errorf("got %v and error %v", plan, err)
		}
	})
}
