package fairloads_test

import (
	"context"
	"errors"
	"fmt"
	"os"
	"slices"
	"testing"
	"time"

	. "fairloads"
)

func TestNoKindOfTimeoutIsAShortage(t *testing.T) {
	for name, kind := range map[string]struct {
		limit time.Duration
		slow  Planner
	}{
		"says that it doesn't know": {0, always(Unknown, nil)},
		"has a timeout of its own":  {0, always(Undeliverable, fmt.Errorf("solver: %w", os.ErrDeadlineExceeded))},
		"returns its context's error": {time.Millisecond, func(ctx context.Context, _ []int64) (Verdict, error) {
			<-ctx.Done()
			return 0, ctx.Err()
		}},
		"returns an error of its own when it's stopped": {time.Millisecond, func(ctx context.Context, _ []int64) (Verdict, error) {
			<-ctx.Done()
			return 0, errors.New("signal: killed")
		}},
		"says no when it's stopped": {time.Millisecond, func(ctx context.Context, _ []int64) (Verdict, error) {
			<-ctx.Done()
			return Undeliverable, nil
		}},
		"says no by its own clock": {time.Millisecond, func(ctx context.Context, _ []int64) (Verdict, error) {
			for deadline, _ := ctx.Deadline(); time.Now().Before(deadline); {
			}
			return Undeliverable, nil
		}},
	} {
		t.Run(name, func(t *testing.T) {
			request := twoWards()
			request.CheckTimeout = kind.limit
			plan, err := Allocate(t.Context(), request, slowPast(8, kind.slow))
			expectPlan(t, plan, err, Plan{{"a", 2, TimedOut, 80, 0}, {"b", 6, HeldBack, 40, 0}})
		})
	}
}

func TestTimeoutsArePassedOverOnlyOnRequest(t *testing.T) {
	hardToRoute := func(_ context.Context, loads []int64) (Verdict, error) {
		if loads[0] > 1 {
			return Unknown, nil
		}
		return Deliverable, nil
	}
	request := twoWards()
	plan, err := Allocate(t.Context(), request, hardToRoute)
	expectPlan(t, plan, err, Plan{{"a", 1, TimedOut, 90, 0}, {"b", 3, HeldBack, 70, 0}})

	request.PassOverTimeouts = true
	plan, err = Allocate(t.Context(), request, hardToRoute)
	expectPlan(t, plan, err, Plan{{"a", 1, TimedOut, 90, 0}, {"b", 10, RequestMet, 0, 0}})
}

func TestHaltingCanLastForDaysWithNoError(t *testing.T) {
	planner := unless(199, Unknown, fleet(1200))
	request := tankersFor(wards(200)...)
	expectDailyLoads(t, &request, planner, 199, 0, 0)

	request = tankersFor(wards(200)...)
	request.PassOverTimeouts = true
	expectDailyLoads(t, &request, planner, 1200, 1200, 1200)

	request = withLifeline(20, wards(200)...)
	expectDailyLoads(t, &request, planner, 796, 796, 796)
}

func TestALateYesStillCounts(t *testing.T) {
	request := twoWards()
	request.CheckTimeout = time.Millisecond
	plan, err := Allocate(t.Context(), request, func(ctx context.Context, _ []int64) (Verdict, error) {
		<-ctx.Done()
		return Deliverable, nil
	})
	expectPlan(t, plan, err, Plan{{"a", 10, RequestMet, 0, 0}, {"b", 10, RequestMet, 0, 0}})
}

func TestARefusalInTimeIsAShortage(t *testing.T) {
	request := twoWards()
	request.CheckTimeout = time.Hour
	plan, err := Allocate(t.Context(), request, fleet(8))
	expectPlan(t, plan, err, Plan{{"a", 2, Refused, 80, 0}, {"b", 6, Refused, 40, 0}})
}

func TestCancelingDuringAnyCheckKeepsWhatWasConfirmed(t *testing.T) {
	for last := 1; ; last++ {
		ctx, cancel := context.WithCancel(t.Context())
		defer cancel()
		confirmed, checks := []int64{}, 0
		plan, err := Allocate(ctx, twoWards(), func(ctx context.Context, loads []int64) (Verdict, error) {
			if checks++; checks == last {
				cancel()
				return Undeliverable, nil // It was cut short, so this mustn't be believed.
			}
			if total(loads) <= 8 {
				confirmed = loads
			}
			return fleet(8)(ctx, loads)
		})
		if checks < last {
			return // It finished before it was canceled, so every check has been tried.
		}
		if checks != last || !errors.Is(err, context.Canceled) || !slices.Equal(plan.Loads(), confirmed) {
			t.Fatalf("check %d: got %v and error %v, want the loads %v", last, plan, err, confirmed)
		}
		if plan != nil && plan[1].Stop != Interrupted {
			t.Errorf("check %d: got %v", last, plan)
		}
	}
}

func TestAnEndedContextStartsNoCheck(t *testing.T) {
	ctx, cancel := context.WithTimeout(t.Context(), 0)
	defer cancel()
	plan, err := Allocate(ctx, twoWards(), nil)
	if plan != nil || !errors.Is(err, context.DeadlineExceeded) || !errors.Is(err, ErrNothingConfirmed) {
		t.Errorf("got %v and error %v", plan, err)
	}
}
