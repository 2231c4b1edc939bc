package fairloads_test

import (
	"context"
	"errors"
	"fmt"
	"os"
	"slices"
	"testing"

	. "fairloads"
)

// innerErrors are what a planner may get from an allocation of its own.
func innerErrors(ctx context.Context) (nothingConfirmed, badRequest error) {
	_, nothingConfirmed = Allocate(ctx, thePair(), fleet(-1))
	_, badRequest = Allocate(ctx, Request{}, nil)
	return nothingConfirmed, badRequest
}

func TestAnInnerAllocationsErrorDoesntDisownThePlan(t *testing.T) {
	nothingConfirmed, badRequest := innerErrors(t.Context())
	want := Plan{{"Old", 0, Interrupted, 936000, 0}, {"New", 2, Interrupted, 18000, 0}}
	for _, inner := range []error{nothingConfirmed, badRequest} {
		for _, reason := range []error{inner, fmt.Errorf("depot: %w", inner), errors.Join(errDown, inner)} {
			plan, err := Allocate(t.Context(), withLifeline(20, oldWard, newWard), untilOneYes(fleet(2), failsWith(reason)))
			if !slices.Equal(plan, want) || Shortfalls(err) != nil || errors.Is(err, errDown) != errors.Is(reason, errDown) {
				t.Errorf("got %v and error %q, with the shortfalls %v", plan, err, Shortfalls(err))
			}
			if errors.Is(err, ErrNothingConfirmed) || errors.Is(err, ErrBadRequest) {
				t.Errorf("%q tests as if there were no plan", err)
			}
		}
	}
}

func TestAnInnerBadRequestAtTheFirstCheckIsNothingConfirmed(t *testing.T) {
	_, badRequest := innerErrors(t.Context())
	plan, err := Allocate(t.Context(), withLifeline(20, oldWard, newWard), failsWith(badRequest))
	expectNoPlan(t, plan, err, badRequest, []Shortfall{{"Old", 936000, 0}, {"New", 36000, 18000}})
	if errors.Is(err, ErrBadRequest) {
		t.Errorf("%q tests as a bad request", err)
	}
}

// An alias wraps nothing, but says that it is each of these errors. Comparing two with == panics.
type alias []error

func (a alias) Error() string        { return "no routes" }
func (a alias) Is(target error) bool { return slices.Contains(a, target) }

func TestAnErrorDescribesItsOwnCallAndKeepsThePlannersOtherCauses(t *testing.T) {
	nothingConfirmed, badRequest := innerErrors(t.Context())
	own := &os.LinkError{Op: "rename", Old: "routes.tmp", New: "routes", Err: errDown}
	_, twoCallsDown := Allocate(t.Context(), thePair(), failsWith(errors.Join(badRequest, own)))
	var reasons []error
	for _, cause := range []error{
		own, ErrNothingConfirmed, ErrBadRequest, nothingConfirmed, badRequest, twoCallsDown,
		errors.Join(nothingConfirmed, own, badRequest), alias{ErrNothingConfirmed, ErrBadRequest, errDown},
	} {
		reasons = append(reasons, everyWrapping(cause, 3)...)
	}

	for _, reason := range reasons {
		for answers := range len(sixChecks) {
			planner := exceptAt(answers+1, failsWith(reason), fleet(5))
			plan, asked, err := allocateAndList(t.Context(), withLifeline(20, oldWard, newWard), planner)
			isConfirmed := slices.ContainsFunc(asked[:answers], func(loads []int64) bool { return total(loads) <= 5 })
			if errors.Is(err, ErrBadRequest) || errors.Is(err, ErrNothingConfirmed) == isConfirmed {
				t.Fatalf("after %d answers and with the plan %v, %q tests as another call's error", answers, plan, err)
			}

			message := "fairloads: the planner failed: " + reason.Error()
			if !isConfirmed {
				message += "\nfairloads: the planner confirmed no set of loads"
			}
			if err.Error() != message {
				t.Fatalf("got the message %q, want %q", err, message)
			}
			for _, cause := range []error{reason, own, errDown, nothingConfirmed, badRequest, os.ErrNotExist, alias{}} {
				isOther := cause != ErrNothingConfirmed && cause != ErrBadRequest
				if isOther && errors.Is(err, cause) != errors.Is(reason, cause) {
					t.Fatalf("%q and the planner's error differ on whether they're %q", err, cause)
				}
			}
			var got, want *os.LinkError
			if errors.As(err, &got) != errors.As(reason, &want) || got != want {
				t.Fatalf("%q holds %v, want %v", err, got, want)
			}
		}
	}
}
