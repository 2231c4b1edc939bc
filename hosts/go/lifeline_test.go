package fairloads_test

import (
	"errors"
	"math"
	"slices"
	"testing"

	. "fairloads"
)

func TestALifelineRaisesNoLimitAndCostsNoCheck(t *testing.T) {
	request := withLifeline(20,
		Neighborhood{"F", 900, 90000, 0, 0, 0},
		Neighborhood{"G", 900, 10000, 0, 36000, 0},
		Neighborhood{"H", 200, 5000, 1000, 8000, 0},
		oldWard,
	)
	plan, asked, err := allocateAndList(t.Context(), request, always(Deliverable, nil))
	expectPlan(t, plan, err, Plan{
		{"F", 0, RequestMet, 0, 18000},
		{"G", 1, StorageFull, 27000, 9000},
		{"H", 0, TanksTooSmall, 8000, 3000},
		{"Old", 16, StorageFull, 792000, 0},
	})
	if len(asked) != 1 {
		t.Errorf("it took %d checks", len(asked))
	}
}

func TestADayWithNoPlanHasGapsFromStoredWater(t *testing.T) {
	plan, err := Allocate(t.Context(), withLifeline(20, oldWard, newWard, wardJ), failsWith(errDown))
	expectNoPlan(t, plan, err, errDown, []Shortfall{{"Old", 936000, 0}, {"New", 36000, 18000}, {"J", 36000, 17000}})
}

func TestALifelineComesBeforeAnOldShortfall(t *testing.T) {
	plan, err := Allocate(t.Context(), withLifeline(20, oldWard, newWard), fleet(5))
	expectPlan(t, plan, err, Plan{{"Old", 3, Refused, 909000, 0}, {"New", 2, Refused, 18000, 0}})

	plan, err = Allocate(t.Context(), withLifeline(0, oldWard, newWard), fleet(5))
	expectPlan(t, plan, err, Plan{{"Old", 5, Refused, 891000, 0}, {"New", 0, Refused, 36000, 0}})
}

func TestExactlyAtTheLifelineIsntBelowIt(t *testing.T) {
	request := withLifeline(20, oldWard, newWard)
	request.Neighborhoods[1].StoredLiters = 17999
	plan, err := Allocate(t.Context(), request, fleet(1))
	expectPlan(t, plan, err, Plan{{"Old", 0, Refused, 936000, 0}, {"New", 1, Refused, 27000, 0}})

	request.Neighborhoods[1].StoredLiters = 18000
	plan, err = Allocate(t.Context(), request, fleet(1))
	expectPlan(t, plan, err, Plan{{"Old", 1, Refused, 927000, 0}, {"New", 0, Refused, 36000, 0}})
}

func TestBelowTheLifelineTheFewestQuartersGoFirst(t *testing.T) {
	request := withLifeline(20,
		Neighborhood{"A", 1800, 90000, 0, 72000, 0},
		Neighborhood{"B", 900, 90000, 9000, 36000, 500000},
	)
	plan, err := Allocate(t.Context(), request, fleet(2))
	expectPlan(t, plan, err, Plan{{"A", 2, Refused, 54000, 18000}, {"B", 0, Refused, 536000, 9000}})

	plan, err = Allocate(t.Context(), request, fleet(3))
	expectPlan(t, plan, err, Plan{{"A", 2, Refused, 54000, 18000}, {"B", 1, Refused, 527000, 0}})
}

func TestWithinAQuarterShortfallsCountPerResident(t *testing.T) {
	request := withLifeline(20,
		Neighborhood{"C", 1800, 90000, 0, 72000, 18000},
		Neighborhood{"D", 900, 90000, 0, 36000, 9000},
		Neighborhood{"E", 450, 90000, 0, 18000, 5400},
	)
	d, e := Share{"D", 0, Refused, 45000, 18000}, Share{"E", 1, Refused, 14400, 0}
	plan, err := Allocate(t.Context(), request, fleet(1))
	expectPlan(t, plan, err, Plan{{"C", 0, Refused, 90000, 36000}, d, e})

	plan, err = Allocate(t.Context(), request, fleet(2))
	expectPlan(t, plan, err, Plan{{"C", 1, Refused, 81000, 27000}, d, e})
}

// expectFirstInLine expects a fleet of one to go to the neighborhood with this name.
func expectFirstInLine(t *testing.T, request Request, name string) {
	t.Helper()
	plan, err := Allocate(t.Context(), request, fleet(1))
	if err != nil || !slices.ContainsFunc(plan, func(s Share) bool { return s.Name == name && s.Loads == 1 }) {
		t.Errorf("%v: got %v and error %v, want a load for %s", request.Neighborhoods, plan, err, name)
	}
}

func TestWithinAQuarterALiterStoredIsWorthALiterOfShortfall(t *testing.T) {
	damp := Neighborhood{"Damp", 1800, 180000, 1, 90000, 90000}
	plan, err := Allocate(t.Context(), withLifeline(20, damp, dryWard), fleet(1))
	expectPlan(t, plan, err, Plan{{"Damp", 1, Refused, 171000, 26999}, {"Dry", 0, Refused, 171000, 36000}})

	damp.ShortfallLiters = 81001
	expectFirstInLine(t, withLifeline(20, damp, dryWard), "Damp")
	damp.ShortfallLiters = 81000
	expectFirstInLine(t, withLifeline(20, damp, dryWard), "Dry")
}

func TestExactlyAQuarterCountsAsOne(t *testing.T) {
	for _, stored := range []int64{0, 9000, 18000, 27000} {
		a := Neighborhood{"A", 1800, 180000, stored + 8999, 90000, 900000}
		b := Neighborhood{"B", 1800, 180000, stored, 90000, 81000}
		expectFirstInLine(t, withLifeline(20, a, b), "A")
		a.StoredLiters++
		expectFirstInLine(t, withLifeline(20, a, b), "B")
	}
}

func TestQuartersAreCountedAgainAfterEachLoad(t *testing.T) {
	request := withLifeline(20, Neighborhood{"Large", 18000, 1800000, 0, 900000, 900000}, dryWard)
	large := Share{"Large", 10, Refused, 1710000, 270000}
	plan, err := Allocate(t.Context(), request, fleet(10))
	expectPlan(t, plan, err, Plan{large, {"Dry", 0, Refused, 171000, 36000}})

	plan, err = Allocate(t.Context(), request, fleet(11))
	expectPlan(t, plan, err, Plan{large, {"Dry", 1, Refused, 162000, 27000}})
}

func TestAQuarterIsntRoundedAtAnySize(t *testing.T) {
	c := Neighborhood{"C", 1001, 90000, 1251, 9000, 900000}
	expectFirstInLine(t, withLifeline(5, c, dryWard), "C")
	c.StoredLiters++
	expectFirstInLine(t, withLifeline(5, c, dryWard), "Dry")

	k := Neighborhood{"K", math.MaxInt64, 1 << 62, 1<<61 - 1, 9000, 1 << 62}
	d := Neighborhood{"D", 1800, 180000, 0, 90000, 0}
	expectFirstInLine(t, withLifeline(1, k, d), "K")
	k.StoredLiters++
	expectFirstInLine(t, withLifeline(1, k, d), "D")
}

func TestOneBelowTheLifelineThatsRefusedOrPassedOverHoldsNobodyUp(t *testing.T) {
	request := withLifeline(20, oldWard, newWard, wardJ)
	old, j := Share{"Old", 16, StorageFull, 792000, 0}, Share{"J", 4, RequestMet, 0, 0}
	plan, err := Allocate(t.Context(), request, unless(1, Undeliverable, fleet(99)))
	expectPlan(t, plan, err, Plan{old, {"New", 0, Refused, 36000, 18000}, j})

	request.PassOverTimeouts = true
	plan, err = Allocate(t.Context(), request, unless(1, Unknown, fleet(99)))
	expectPlan(t, plan, err, Plan{old, {"New", 0, TimedOut, 36000, 18000}, j})
}

func TestADryNewcomerToALongShortageIsServedOnItsFirstDay(t *testing.T) {
	veteran := Neighborhood{"", 2700, 200000, 0, 108000, 60 * 54000} // It has had half of it for 60 days.
	city := append(slices.Repeat([]Neighborhood{veteran}, 200), newWard)
	for lifeline, want := range map[int64]int64{0: 0, 20: 2} {
		plan, err := Allocate(t.Context(), withLifeline(lifeline, city...), fleet(1200))
		if err != nil || total(plan.Loads()) != 1200 || plan[200].Loads != want {
			t.Errorf("lifeline %d: got %v and error %v", lifeline, plan.Loads(), err)
		}
	}
}

func TestAfterATimeoutOnlyThoseBelowTheLifelineGoOn(t *testing.T) {
	request := withLifeline(20, oldWard, newWard, wardJ)
	j := Share{"J", 2, HeldBack, 18000, 0}
	plan, err := Allocate(t.Context(), request, unless(1, Unknown, fleet(99)))
	expectPlan(t, plan, err, Plan{{"Old", 0, HeldBack, 936000, 0}, {"New", 0, TimedOut, 36000, 18000}, j})

	plan, err = Allocate(t.Context(), request, unless(0, Unknown, fleet(99)))
	expectPlan(t, plan, err, Plan{{"Old", 0, TimedOut, 936000, 0}, {"New", 2, HeldBack, 18000, 0}, j})
}

func TestAFurtherRefusalOrTimeoutStopsOnlyItsOwnNeighborhood(t *testing.T) {
	request := withLifeline(20, oldWard, newWard, wardJ, Neighborhood{"L", 900, 90000, 2000, 36000, 0})
	for verdict, stop := range map[Verdict]Stop{Undeliverable: Refused, Unknown: TimedOut} {
		plan, err := Allocate(t.Context(), request, unless(1, Unknown, unless(2, verdict, fleet(99))))
		expectPlan(t, plan, err, Plan{
			{"Old", 0, HeldBack, 936000, 0},
			{"New", 0, TimedOut, 36000, 18000},
			{"J", 0, stop, 36000, 17000},
			{"L", 2, HeldBack, 18000, 0},
		})
	}
}

func TestOneThatAlwaysTimesOutLeavesNoOtherDry(t *testing.T) {
	ward := Neighborhood{"", 900, 90000, 0, 36000, 0}
	request := withLifeline(20, slices.Repeat([]Neighborhood{ward}, 200)...)
	plan, err := Allocate(t.Context(), request, unless(7, Unknown, fleet(1200)))
	want := slices.Repeat(Plan{{"", 2, HeldBack, 18000, 0}}, 200)
	want[7] = Share{"", 0, TimedOut, 36000, 18000}
	expectPlan(t, plan, err, want)
}

func TestAFailureAfterAHaltOnlyInterruptsThoseBelowTheLifeline(t *testing.T) {
	planner := exceptAt(6, failsWith(errDown), unless(1, Unknown, always(Deliverable, nil)))
	plan, asked, err := allocateAndList(t.Context(), withLifeline(20, oldWard, wardM, wardJ), planner)
	want := Plan{{"Old", 0, HeldBack, 936000, 0}, {"M", 0, TimedOut, 36000, 8500}, {"J", 1, Interrupted, 27000, 8000}}
	if !slices.Equal(plan, want) || !errors.Is(err, errDown) {
		t.Fatalf("got %v and error %v", plan, err)
	}
	expectChecks(t, asked[5:], [][]int64{{0, 0, 2}})
}
