package fairloads_test

import (
	"context"
	"errors"
	"fmt"
	"slices"
	"testing"
	"time"

	. "fairloads"
)

// lateTimer is a context whose timer hasn't fired, even once its deadline has passed.
type lateTimer struct {
	context.Context
	deadline time.Time
}

func (c *lateTimer) Deadline() (time.Time, bool) { return c.deadline, true }

// An ending is one way for the caller's context to end while the planner is at work.
type ending struct {
	name         string
	checkTimeout time.Duration
	start        func(context.Context) (ctx context.Context, end context.CancelFunc)
	err          error
}

var endings = []ending{
	{"canceled", 0, context.WithCancel, context.Canceled},
	{"canceled with a CheckTimeout", time.Hour, context.WithCancel, context.Canceled},
	{"past its deadline", 0, func(parent context.Context) (context.Context, context.CancelFunc) {
		ctx := &lateTimer{parent, time.Now().Add(time.Hour)}
		return ctx, func() { ctx.deadline = time.Now() }
	}, context.DeadlineExceeded},
}

// allocate ends the context during check number last, and returns how many checks were made too.
func (e ending) allocate(t *testing.T, request Request, last int, planner Planner) (plan Plan, checks int, err error) {
	ctx, end := e.start(t.Context())
	defer end()
	request.CheckTimeout = e.checkTimeout
	plan, err = Allocate(ctx, request, func(checkCtx context.Context, loads []int64) (Verdict, error) {
		if checks++; checks == last {
			end()
			if checkCtx.Err() != ctx.Err() {
				t.Errorf("check %d: the planner wasn't told to stop", last)
			}
		}
		return planner(checkCtx, loads)
	})
	return plan, checks, err
}

// planAfter is the plan that follows from no more than this many of the planner's verdicts.
func planAfter(t *testing.T, checks int, planner Planner) (plan Plan, verdicts []Verdict) {
	plan, _ = Allocate(t.Context(), twoWards(), func(ctx context.Context, loads []int64) (Verdict, error) {
		if len(verdicts) == checks {
			return 0, errors.New("that's enough")
		}
		verdict, err := planner(ctx, loads)
		verdicts = append(verdicts, verdict)
		return verdict, err
	})
	return plan, verdicts
}

func TestOnlyAYesCountsOnceTheCallersContextHasEnded(t *testing.T) {
	for name, planner := range map[string]Planner{
		"refuses":   fleet(8),
		"times out": slowPast(8, always(Unknown, nil)),
	} {
		_, verdicts := planAfter(t, 1000, planner)
		for _, ending := range endings {
			for i, verdict := range verdicts {
				last := i + 1
				t.Run(fmt.Sprintf("%s/%s/check %d", name, ending.name, last), func(t *testing.T) {
					believed := last - 1
					if verdict == Deliverable {
						believed = last
					}
					want, _ := planAfter(t, believed, planner)
					plan, checks, err := ending.allocate(t, twoWards(), last, planner)
					if checks != last || !errors.Is(err, ending.err) || !slices.Equal(plan, want) {
						t.Errorf("got %v and error %v in %d checks, want %v", plan, err, checks, want)
					}
				})
			}
		}
	}
}

func TestALastYesAsTheContextEndsFinishesThePlan(t *testing.T) {
	for _, ending := range endings {
		t.Run(ending.name, func(t *testing.T) {
			plan, _, err := ending.allocate(t, twoWards(), 1, fleet(20))
			expectPlan(t, plan, err, Plan{{"a", 10, RequestMet, 0, 0}, {"b", 10, RequestMet, 0, 0}})
		})
	}
}

func TestAContextThatEndsDuringTheLastAllowedCheckIsAsWithNoLimit(t *testing.T) {
	for _, planner := range []Planner{fleet(8), fleet(20), unless(1, Unknown, fleet(20))} {
		_, verdicts := planAfter(t, 1000, planner)
		for _, ending := range endings {
			for last := 1; last <= len(verdicts); last++ {
				request := twoWards()
				want, _, wantErr := ending.allocate(t, request, last, planner)
				request.CheckLimit = int64(last)
				plan, checks, err := ending.allocate(t, request, last, planner)
				if checks != last || !slices.Equal(plan, want) || fmt.Sprint(err) != fmt.Sprint(wantErr) {
					t.Errorf("%s in check %d: got %v and error %v, want %v and %v", ending.name, last, plan, err, want, wantErr)
				}
			}
		}
	}
}

func TestEachCheckHasAWholeCheckTimeoutOfItsOwn(t *testing.T) {
	request := twoWards()
	request.CheckTimeout = time.Hour
	var previous context.Context
	earliest := time.Now()
	plan, err := Allocate(t.Context(), request, func(ctx context.Context, loads []int64) (Verdict, error) {
		deadline, _ := ctx.Deadline()
		if start := deadline.Add(-time.Hour); start.Before(earliest) || start.After(time.Now()) {
			t.Errorf("the check of %v has %v", loads, time.Until(deadline))
		}
		if previous != nil && previous.Err() == nil {
			t.Error("the last check's context is still running")
		}
		previous, earliest = ctx, time.Now()
		return fleet(8)(ctx, loads)
	})
	expectPlan(t, plan, err, Plan{{"a", 2, Refused, 80, 0}, {"b", 6, Refused, 40, 0}})
}
