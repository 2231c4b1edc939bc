package fairloads_test

import (
	"context"
	"errors"
	"slices"
	"sync"
	"testing"

	. "fairloads"
)

func TestEveryFigureReachesTheLibrary(t *testing.T) {
	request := Request{LoadLiters: 10, Neighborhoods: []Neighborhood{
		{Name: "small tank", Residents: 900, CapacityLiters: 45, StoredLiters: 20, RequestedLiters: 90},
		{Name: "missed out", Residents: 100, CapacityLiters: 99, RequestedLiters: 5, ShortfallLiters: 25},
		{Name: "well off", Residents: 100, CapacityLiters: 99, StoredLiters: 50, RequestedLiters: 30},
	}}
	plan, err := Allocate(t.Context(), request, fleet(6))
	expectPlan(t, plan, err, Plan{
		{"small tank", 2, StorageFull, 70, 0},
		{"missed out", 3, RequestMet, 0, 0},
		{"well off", 1, Refused, 20, 0},
	})
}

func TestNoNeighborhoods(t *testing.T) {
	plan, err := Allocate(t.Context(), Request{LoadLiters: 10}, fleet(0))
	expectPlan(t, plan, err, Plan{})
}

func TestNoPlanUnlessOneIsConfirmed(t *testing.T) {
	for _, verdict := range []Verdict{Undeliverable, Unknown, 0, 99} {
		plan, err := Allocate(t.Context(), twoWards(), always(verdict, nil))
		if plan != nil || !errors.Is(err, ErrNothingConfirmed) {
			t.Errorf("verdict %d: got %v and error %v", verdict, plan, err)
		}
	}
}

func TestAFailedPlannerLeavesThePlanSoFar(t *testing.T) {
	broken := always(Deliverable, errDown) // The error counts, and the verdict doesn't.
	plan, asked, err := allocateAndList(t.Context(), twoWards(), untilOneYes(fleet(8), broken))
	confirmed := asked[slices.IndexFunc(asked, func(loads []int64) bool { return total(loads) <= 8 })]
	if !errors.Is(err, errDown) || !slices.Equal(plan.Loads(), confirmed) || plan[1].Stop != Interrupted {
		t.Errorf("got %v and error %v, want the loads %v", plan, err, confirmed)
	}
}

// This planner breaks the assumption that a part of a deliverable set is deliverable.
func TestAPlannerWithAMinimumCanLeaveEveryoneRefused(t *testing.T) {
	threeToTen := func(ctx context.Context, loads []int64) (Verdict, error) {
		if sum := total(loads); sum == 1 || sum == 2 {
			return Undeliverable, nil
		}
		return fleet(10)(ctx, loads)
	}
	plan, asked, err := allocateAndList(t.Context(), withLifeline(20, oldWard, newWard), threeToTen)
	expectPlan(t, plan, err, Plan{{"Old", 0, Refused, 936000, 0}, {"New", 0, Refused, 36000, 18000}})
	expectChecks(t, asked, [][]int64{{16, 4}, {0, 2}, {0, 1}, {1, 0}, {0, 0}})
}

func TestThePlannerMayChangeItsLoads(t *testing.T) {
	plan, err := Allocate(t.Context(), twoWards(), func(ctx context.Context, loads []int64) (Verdict, error) {
		defer clear(loads)
		return fleet(8)(ctx, loads)
	})
	expectPlan(t, plan, err, Plan{{"a", 2, Refused, 80, 0}, {"b", 6, Refused, 40, 0}})
}

func TestAPlannersPanicReachesTheCaller(t *testing.T) {
	defer func() {
		if reason := recover(); reason != "flat tire" {
			t.Errorf("recovered %v", reason)
		}
	}()
	Allocate(t.Context(), twoWards(), func(context.Context, []int64) (Verdict, error) { panic("flat tire") })
}

func TestDispatchersWorkAtOnce(t *testing.T) {
	var group sync.WaitGroup
	request := twoWards()
	for quarter := range int64(4) {
		for range 8 {
			group.Add(1)
			go func() {
				defer group.Done()
				for range 50 {
					plan, err := Allocate(t.Context(), request, fleet(4*quarter))
					if err != nil || !slices.Equal(plan.Loads(), []int64{quarter, 3 * quarter}) {
						t.Errorf("%d trips: got %v and error %v", 4*quarter, plan, err)
					}
				}
			}()
		}
	}
	group.Wait()
}
