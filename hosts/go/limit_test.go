package fairloads_test

import (
	"errors"
	"math"
	"slices"
	"testing"

	. "fairloads"
)

func TestOneCheckIsEnoughWhenEverythingCanBeDelivered(t *testing.T) {
	plan, asked, err := allocateAndList(t.Context(), withLimit(1, oldWard, newWard), fleet(20))
	expectPlan(t, plan, err, Plan{{"Old", 16, StorageFull, 792000, 0}, {"New", 4, RequestMet, 0, 0}})
	expectChecks(t, asked, [][]int64{{16, 4}})
}

func TestASearchThatFitsItsLimitIsSimplyFinished(t *testing.T) {
	for _, limit := range []int64{0, 6, 7, 4294967297, math.MaxInt64} {
		plan, asked, err := allocateAndList(t.Context(), withLimit(limit, oldWard, newWard), fleet(5))
		expectPlan(t, plan, err, Plan{{"Old", 3, Refused, 909000, 0}, {"New", 2, Refused, 18000, 0}})
		expectChecks(t, asked, sixChecks)
	}
}

func TestThoseStillWaitingAtTheLimitAreOutOfChecks(t *testing.T) {
	for limit, old := range map[int64]Share{3: {"Old", 0, OutOfChecks, 936000, 0}, 5: {"Old", 3, Refused, 909000, 0}} {
		plan, asked, err := allocateAndList(t.Context(), withLimit(limit, oldWard, newWard), fleet(5))
		expectPlan(t, plan, err, Plan{old, {"New", 2, "out of checks", 18000, 0}})
		expectChecks(t, asked, sixChecks[:limit])
	}
}

func TestThoseThatArentWaitingAtTheLimitKeepTheirStops(t *testing.T) {
	request := withLimit(2,
		Neighborhood{"F", 900, 90000, 0, 0, 0},
		Neighborhood{"G", 900, 10000, 0, 36000, 0},
		Neighborhood{"H", 200, 5000, 1000, 8000, 0},
		oldWard,
	)
	plan, err := Allocate(t.Context(), request, fleet(10))
	expectPlan(t, plan, err, Plan{
		{"F", 0, RequestMet, 0, 18000},
		{"G", 1, StorageFull, 27000, 9000},
		{"H", 0, TanksTooSmall, 8000, 3000},
		{"Old", 3, OutOfChecks, 909000, 0},
	})
}

func TestASecondTryCountsAsACheck(t *testing.T) {
	request := withLimit(4, oldWard, wardM, wardJ)
	planner, j := unless(1, Unknown, fleet(99)), Share{"J", 1, OutOfChecks, 27000, 8000}
	checks := [][]int64{{16, 4, 4}, {0, 1, 2}, {0, 0, 1}, {0, 1, 1}, {0, 1, 1}}
	plan, asked, err := allocateAndList(t.Context(), request, planner)
	expectPlan(t, plan, err, Plan{{"Old", 0, OutOfChecks, 936000, 0}, {"M", 0, OutOfChecks, 36000, 8500}, j})
	expectChecks(t, asked, checks[:4])

	request.CheckLimit = 5
	plan, asked, err = allocateAndList(t.Context(), request, planner)
	expectPlan(t, plan, err, Plan{{"Old", 0, HeldBack, 936000, 0}, {"M", 0, TimedOut, 36000, 8500}, j})
	expectChecks(t, asked, checks)
}

func TestAPlannerThatFailsAtTheLastAllowedCheckInterrupts(t *testing.T) {
	plan, asked, err := allocateAndList(t.Context(), withLimit(3, oldWard, newWard), untilOneYes(fleet(2), failsWith(errDown)))
	want := Plan{{"Old", 0, Interrupted, 936000, 0}, {"New", 2, Interrupted, 18000, 0}}
	if !slices.Equal(plan, want) || !errors.Is(err, errDown) {
		t.Errorf("got %v and error %v", plan, err)
	}
	expectChecks(t, asked, sixChecks[:3])
}

func TestALimitNeverGivesAnUnconfirmedPlan(t *testing.T) {
	plan, asked, err := allocateAndList(t.Context(), withLimit(1, oldWard, newWard), fleet(5))
	expectNoPlan(t, plan, err, ErrNothingConfirmed, []Shortfall{{"Old", 936000, 0}, {"New", 36000, 18000}})
	expectChecks(t, asked, sixChecks[:1])
}

func TestWithALimitOneTimeoutCanIdleMostOfTheFleet(t *testing.T) {
	const never = 0
	for slowCheck, withinLimit := range map[int]int64{never: 1200, 2: 230, 3: 606} {
		for limit, want := range map[int64]int64{15: withinLimit, 200: 1200, 0: 1200} {
			request := withLimit(limit, wards(200)...)
			expectDailyLoads(t, &request, exceptAt(slowCheck, always(Unknown, nil), fleet(1200)), want)
		}
	}
}

func TestWithALimitOneWardThatCantBeReachedCanIdleMostOfTheFleet(t *testing.T) {
	for limit, want := range map[int64][]int64{15: {38, 63, 63}, 200: {1200, 1200, 1200}, 0: {1200, 1200, 1200}} {
		request := withLimit(limit, wards(200)...)
		expectDailyLoads(t, &request, fleet(1200), 1200, 1200, 1200)
		expectDailyLoads(t, &request, unless(7, Undeliverable, fleet(1200)), want...)
	}
}

func TestACheckForEachWardKeepsTheCitysFleetBusyWithTenThatCantBeReached(t *testing.T) {
	request, planner := withLimit(200, wards(200)...), fleet(1200)
	expectDailyLoads(t, &request, planner, 1200, 1200, 1200)
	for ward := 7; ward < 200; ward += 20 {
		planner = unless(ward, Undeliverable, planner)
	}
	expectDailyLoads(t, &request, planner, slices.Repeat([]int64{1200}, 27)...)
}
