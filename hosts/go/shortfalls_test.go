package fairloads_test

import (
	"context"
	"errors"
	"fmt"
	"math/rand/v2"
	"slices"
	"testing"

	. "fairloads"
)

func TestADayWithThePlannerDownIsCarriedForward(t *testing.T) {
	plan, err := Allocate(t.Context(), thePair(), failsWith(errDown))
	expectNoPlan(t, plan, err, errDown, thePairsShortfalls)
	want := "fairloads: the planner failed: connection refused\nfairloads: the planner confirmed no set of loads"
	if err.Error() != want {
		t.Errorf("got the message %q", err)
	}
}

func TestADayOfRefusalsIsCarriedForward(t *testing.T) {
	plan, err := Allocate(t.Context(), thePair(), fleet(-1))
	expectNoPlan(t, plan, err, ErrNothingConfirmed, thePairsShortfalls)
}

func TestADayOfTimeoutsIsCarriedForward(t *testing.T) {
	plan, err := Allocate(t.Context(), thePair(), always(Unknown, nil))
	expectNoPlan(t, plan, err, ErrNothingConfirmed, thePairsShortfalls)
}

func TestACanceledDayIsCarriedForward(t *testing.T) {
	ctx, cancel := context.WithCancel(t.Context())
	cancel()
	plan, err := Allocate(ctx, thePair(), fleet(99))
	expectNoPlan(t, plan, err, context.Canceled, thePairsShortfalls)
}

func TestAnErrorThatComesWithAPlanHasNoShortfalls(t *testing.T) {
	plan, err := Allocate(t.Context(), thePair(), untilOneYes(fleet(2), failsWith(errDown)))
	want := Plan{{"Vyasarpadi", 2, Interrupted, 45000, 0}, {"Velachery", 0, Interrupted, 25000, 0}}
	if !slices.Equal(plan, want) || !errors.Is(err, errDown) || Shortfalls(err) != nil {
		t.Errorf("got %v and error %v, with the shortfalls %v", plan, err, Shortfalls(err))
	}
}

func TestWaterIsDeliveredOrCarriedForwardOnceHoweverTheDayEnds(t *testing.T) {
	// A planner that calls Allocate itself can fail with the shortfalls of some other request.
	_, anothersError := Allocate(t.Context(), thePair(), failsWith(errDown))
	errs := []error{nil, nil, nil, nil, nil, nil, context.DeadlineExceeded, errDown, anothersError}
	verdicts := []Verdict{Deliverable, Undeliverable, Undeliverable, Unknown, Unknown, 0}

	random := rand.New(rand.NewPCG(1, 2))
	for range 10_000 {
		request := closeTown(random, 1+random.IntN(60))
		request.PassOverTimeouts = random.IntN(2) == 0
		request.LifelineLitersPerResident = closeLifeline(random, request)
		ctx, cancel := context.WithCancel(t.Context())
		mayCancel := func() {
			if random.IntN(20) == 0 {
				cancel()
			}
		}
		mayCancel()
		plan, err := Allocate(ctx, request, func(context.Context, []int64) (Verdict, error) {
			mayCancel()
			return verdicts[random.IntN(len(verdicts))], errs[random.IntN(len(errs))]
		})
		cancel()

		carried := Shortfalls(fmt.Errorf("the caller's own wrapper: %w", err))
		for _, share := range plan {
			carried = append(carried, Shortfall{share.Name, share.ShortfallLiters, share.LifelineGapLiters})
		}
		var want []Shortfall
		for i, n := range request.Neighborhoods {
			owed := n.RequestedLiters + n.ShortfallLiters
			gap := max(request.LifelineLitersPerResident*n.Residents-n.StoredLiters, 0)
			if plan != nil {
				owed = max(owed-plan[i].Loads*request.LoadLiters, 0)
				gap = max(gap-plan[i].Loads*request.LoadLiters, 0)
			}
			want = append(want, Shortfall{n.Name, owed, gap})
		}
		if !slices.Equal(carried, want) {
			t.Fatalf("%+v: the plan %v and error %v carry %v, want %v", request, plan, err, carried, want)
		}
	}
}
