package fairloads_test

import (
	"context"
	"math"
	"slices"
	"testing"

	. "fairloads"
)

func TestTheLargestFiguresDontOverflow(t *testing.T) {
	const most = math.MaxInt64
	request := Request{LoadLiters: most, Neighborhoods: []Neighborhood{
		{Name: "a", Residents: most, CapacityLiters: most, RequestedLiters: most},
		{Name: "b", Residents: most, CapacityLiters: most, ShortfallLiters: most},
	}}
	plan, err := Allocate(t.Context(), request, fleet(1))
	expectPlan(t, plan, err, Plan{{"a", 0, Refused, most, 0}, {"b", 1, RequestMet, 0, 0}})
}

func TestAVastTankThatsNearlyFullIsntOverfilled(t *testing.T) {
	for _, stored := range []int64{1 << 32, 1<<53 + 1, math.MaxInt64 - 29} {
		request := Request{LoadLiters: 10, Neighborhoods: []Neighborhood{
			{Name: "lake", Residents: 1, CapacityLiters: stored + 29, StoredLiters: stored, RequestedLiters: 90},
		}}
		plan, err := Allocate(t.Context(), request, fleet(9))
		expectPlan(t, plan, err, Plan{{"lake", 2, StorageFull, 70, 0}})
	}
}

func TestTheMostLoadsReachThePlannerAndThePlan(t *testing.T) {
	const most = math.MaxInt64
	request := Request{LoadLiters: 1, Neighborhoods: []Neighborhood{
		{Name: "a", Residents: 1, CapacityLiters: most, RequestedLiters: most},
	}}
	var confirmed []int64
	plan, err := Allocate(t.Context(), request, func(_ context.Context, loads []int64) (Verdict, error) {
		confirmed = loads
		return Deliverable, nil
	})
	expectPlan(t, plan, err, Plan{{"a", most, RequestMet, 0, 0}})
	if want := []int64{most}; !slices.Equal(confirmed, want) || !slices.Equal(plan.Loads(), want) {
		t.Errorf("the planner confirmed %v, and the plan has %v", confirmed, plan.Loads())
	}
}

func TestAVastGapIsExact(t *testing.T) {
	plan, err := Allocate(t.Context(), withLifeline(1, newWard, wardK), fleet(99))
	expectPlan(t, plan, err, Plan{{"New", 4, RequestMet, 0, 0}, {"K", 1, RequestMet, 0, 4611686018427378904}})

	plan, err = Allocate(t.Context(), withLifeline(math.MaxInt64, Neighborhood{Residents: 1}), fleet(0))
	expectPlan(t, plan, err, Plan{{"", 0, RequestMet, 0, math.MaxInt64}})
}
