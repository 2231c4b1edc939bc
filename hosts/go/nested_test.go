package fairloads_test

import (
	"context"
	"errors"
	"fmt"
	"slices"
	"testing"

	. "fairloads"
)

// innerErrors are what a planner may get from an allocation of its own.
func innerErrors(ctx context.Context) (nothingConfirmed, badRequest error) {
	_, nothingConfirmed = Allocate(ctx, thePair(), fleet(-1))
	_, badRequest = Allocate(ctx, Request{}, nil)
	return nothingConfirmed, badRequest
}

func failsAtOnce(reason error) Planner {
	return func(context.Context, []int64) (Verdict, error) { return 0, reason }
}

func TestAnInnerAllocationsErrorDoesntDisownThePlan(t *testing.T) {
	nothingConfirmed, badRequest := innerErrors(t.Context())
	want := Plan{{"Old", 0, Interrupted, 936000, 0}, {"New", 2, Interrupted, 18000, 0}}
	for _, inner := range []error{nothingConfirmed, badRequest} {
		for _, reason := range []error{inner, fmt.Errorf("depot: %w", inner), errors.Join(errDown, inner)} {
			plan, err := Allocate(t.Context(), withLifeline(20, oldWard, newWard), failsAfterOneYes(reason))
			if !slices.Equal(plan, want) || Shortfalls(err) != nil || errors.Is(err, errDown) != errors.Is(reason, errDown) {
				t.Errorf("got %v and error %q, with the shortfalls %v", plan, err, Shortfalls(err))
			}
			if errors.Is(err, ErrNothingConfirmed) || errors.Is(err, ErrBadRequest) {
				t.Errorf("%q tests as if there were no plan", err)
			}
		}
	}
}

func TestAnInnerBadRequestAtTheFirstCheckIsNothingConfirmed(t *testing.T) {
	_, badRequest := innerErrors(t.Context())
	plan, err := Allocate(t.Context(), withLifeline(20, oldWard, newWard), failsAtOnce(badRequest))
	want := []Shortfall{{"Old", 936000, 0}, {"New", 36000, 18000}}
	if plan != nil || !errors.Is(err, ErrNothingConfirmed) || !slices.Equal(Shortfalls(err), want) {
		t.Errorf("got %v and error %q, with the shortfalls %v", plan, err, Shortfalls(err))
	}
	if errors.Is(err, ErrBadRequest) {
		t.Errorf("%q tests as a bad request", err)
	}
}
