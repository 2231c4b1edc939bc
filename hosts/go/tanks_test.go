package fairloads_test

import (
	"testing"

	. "fairloads"
)

func TestAnEmptyTankThatsSmallerThanALoadIsntCalledFull(t *testing.T) {
	plan, err := Allocate(t.Context(), tankersFor(Neighborhood{"A", 200, 5000, 0, 5000, 0}), fleet(99))
	expectPlan(t, plan, err, Plan{{"A", 0, "tanks smaller than one load", 5000, 0}})
}

func TestTanksAreTooSmallJustWhenWaterIsOwedAndNoLoadCouldEverFit(t *testing.T) {
	plan, err := Allocate(t.Context(), tankersFor(
		Neighborhood{"B", 200, 9000, 0, 5000, 0},
		Neighborhood{"C", 200, 9000, 1, 5000, 0},
		Neighborhood{"D", 200, 8999, 8999, 0, 5000},
		Neighborhood{"E", 200, 5000, 0, 0, 0},
		Neighborhood{"no tanks", 200, 0, 0, 1, 0},
	), fleet(99))
	expectPlan(t, plan, err, Plan{
		{"B", 1, RequestMet, 0, 0},
		{"C", 0, StorageFull, 5000, 0},
		{"D", 0, TanksTooSmall, 5000, 0},
		{"E", 0, RequestMet, 0, 0},
		{"no tanks", 0, TanksTooSmall, 1, 0},
	})
}

func TestATankThatHoldsJustOneLoadIsFullWithOneLiter(t *testing.T) {
	request := withLifeline(20, Neighborhood{"A", 180, 9000, 1, 9000, 0})
	plan, asked, err := allocateAndList(t.Context(), request, fleet(9))
	expectPlan(t, plan, err, Plan{{"A", 0, StorageFull, 9000, 3599}})
	expectChecks(t, asked, [][]int64{{0}})

	request.Neighborhoods[0].StoredLiters = 0
	plan, err = Allocate(t.Context(), request, fleet(9))
	expectPlan(t, plan, err, Plan{{"A", 1, RequestMet, 0, 0}})
}
