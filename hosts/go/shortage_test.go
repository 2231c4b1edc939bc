package fairloads_test

import (
	"math/rand/v2"
	"slices"
	"testing"

	. "fairloads"
)

// loadsOver adds up each one's loads over this many days, with a lifeline of 20 liters. The water
// that it starts with can't be drawn, so it always reports at least that.
func loadsOver(t *testing.T, days int, city []Neighborhood, planner Planner) []int64 {
	t.Helper()
	request, sums := withLifeline(20, slices.Clone(city)...), make([]int64, len(city))
	for range days {
		for i, loads := range passDay(t, &request, planner) {
			sums[i] += loads
			n := &request.Neighborhoods[i]
			n.StoredLiters = max(n.StoredLiters, city[i].StoredLiters)
		}
	}
	return sums
}

func TestOneLiterInATankDoesntCostAYearsWater(t *testing.T) {
	city := wards(200)
	city[0].StoredLiters = 1
	if loads := loadsOver(t, 365, city, fleet(199)); slices.Min(loads) != 363 || slices.Max(loads) != 364 {
		t.Errorf("the first got %d loads, and the rest %d to %d", loads[0], slices.Min(loads[1:]), slices.Max(loads[1:]))
	}
}

func TestALargeNeighborhoodKeepsUpOverAYear(t *testing.T) {
	city := wards(200)
	city[0] = wardOf(18000)
	loads := loadsOver(t, 365, city, fleet(200))
	if least, most := slices.Min(loads[1:]), slices.Max(loads[1:]); loads[0] != 3491 || least != 349 || most != 350 {
		t.Errorf("the first got %d loads, and the rest %d to %d", loads[0], least, most)
	}
}

// Each has under 1 liter per resident that it can't draw, and the fleet brings up to 3 a day. Together
// that's less than a quarter of the lifeline, so the lifeline is no reason for anyone to fall behind.
func TestADeepShortageIsSharedByResidentsWhateverTheSizesAndDregs(t *testing.T) {
	random := rand.New(rand.NewPCG(1, 2))
	for range 50 {
		city, people := make([]Neighborhood, 10+random.IntN(10)), int64(0)
		for i := range city {
			city[i] = wardOf(900 + random.Int64N(1<<random.IntN(16)))
			city[i].StoredLiters = random.Int64N(2) * random.Int64N(city[i].Residents)
			people += city[i].Residents
		}
		trips := 1 + random.Int64N(3*people/9000)

		var perResident []int64
		for i, loads := range loadsOver(t, 365, city, fleet(trips)) {
			perResident = append(perResident, loads*9000/city[i].Residents)
		}
		// They may differ by one load for the smallest, which is 10 liters each, and by the dregs.
		if slices.Max(perResident)-slices.Min(perResident) > 10+1 {
			t.Fatalf("%d trips for %+v: a year's liters per resident are %v", trips, city, perResident)
		}
	}
}

func TestAQuarterThatCantBeDrawnKeepsAWardWaitingIfItsReported(t *testing.T) {
	for _, c := range []struct {
		capacity, stored int64
		want             []int64
	}{
		{180000, 9000, []int64{0, 30, 30, 30}},
		{180000, 8999, []int64{22, 23, 23, 22}},
		{171000, 0, []int64{23, 23, 22, 22}},
	} {
		town := wards(4)
		town[0].CapacityLiters, town[0].StoredLiters = c.capacity, c.stored
		if got := loadsOver(t, 30, town, fleet(3)); !slices.Equal(got, c.want) {
			t.Errorf("%d L stored: got %v loads, want %v", c.stored, got, c.want)
		}
	}
}

func TestANewcomerToADeepShortageWaitsUnlessItStartsWithAShortfall(t *testing.T) {
	const othersShortfall = 4_995_000
	for shortfall, want := range map[int64]int{0: 742, othersShortfall: 2} {
		request := withLifeline(20, wards(4)...)
		for range 60 {
			passDay(t, &request, fleet(3))
		}
		for i, n := range request.Neighborhoods {
			if n.ShortfallLiters != othersShortfall {
				t.Fatalf("ward %d is %d L short", i, n.ShortfallLiters)
			}
		}

		newcomer := wardOf(1800)
		newcomer.ShortfallLiters = shortfall
		request.Neighborhoods = append(request.Neighborhoods, newcomer)
		for day := 1; day <= want; day++ {
			if loads := passDay(t, &request, fleet(3))[4]; (loads > 0) != (day == want) {
				t.Fatalf("it got %d loads on day %d, want its first on day %d", loads, day, want)
			}
		}
	}
}
