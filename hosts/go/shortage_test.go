package fairloads_test

import (
	"math/rand/v2"
	"slices"
	"testing"

	. "fairloads"
)

// loadsInAYear adds up each one's loads over 365 days with a lifeline of 20 liters. Each day, each
// makes the same request, uses up to that much of its water, and carries its shortfall forward.
// The water that it starts with can't be drawn, so it always reports at least that.
func loadsInAYear(t *testing.T, city []Neighborhood, trips int64) []int64 {
	t.Helper()
	request, loads := withLifeline(20, slices.Clone(city)...), make([]int64, len(city))
	for day := range 365 {
		plan, err := Allocate(t.Context(), request, fleet(trips))
		if err != nil {
			t.Fatalf("day %d: %v", day, err)
		}
		for i, share := range plan {
			n := &request.Neighborhoods[i]
			n.StoredLiters = max(n.StoredLiters+share.Loads*request.LoadLiters-n.RequestedLiters, city[i].StoredLiters)
			n.ShortfallLiters = share.ShortfallLiters
			loads[i] += share.Loads
		}
	}
	return loads
}

func TestOneLiterInATankDoesntCostAYearsWater(t *testing.T) {
	city := slices.Repeat([]Neighborhood{wardOf(1800)}, 200)
	city[0].StoredLiters = 1
	if loads := loadsInAYear(t, city, 199); slices.Min(loads) != 363 || slices.Max(loads) != 364 {
		t.Errorf("the first got %d loads, and the rest %d to %d", loads[0], slices.Min(loads[1:]), slices.Max(loads[1:]))
	}
}

func TestALargeNeighborhoodKeepsUpOverAYear(t *testing.T) {
	city := slices.Repeat([]Neighborhood{wardOf(1800)}, 200)
	city[0] = wardOf(18000)
	loads := loadsInAYear(t, city, 200)
	if least, most := slices.Min(loads[1:]), slices.Max(loads[1:]); loads[0] != 3491 || least != 349 || most != 350 {
		t.Errorf("the first got %d loads, and the rest %d to %d", loads[0], least, most)
	}
}

// Each has under 1 liter per resident that it can't draw, and the fleet brings up to 3 a day. Together
// that's less than a quarter of the lifeline, so the lifeline is no reason for anyone to fall behind.
func TestADeepShortageIsSharedByResidentsWhateverTheSizesAndDregs(t *testing.T) {
	random := rand.New(rand.NewPCG(1, 2))
	for range 50 {
		city, people := make([]Neighborhood, 10+random.IntN(10)), int64(0)
		for i := range city {
			city[i] = wardOf(900 + random.Int64N(1<<random.IntN(16)))
			city[i].StoredLiters = random.Int64N(2) * random.Int64N(city[i].Residents)
			people += city[i].Residents
		}
		trips := 1 + random.Int64N(3*people/9000)

		var perResident []int64
		for i, loads := range loadsInAYear(t, city, trips) {
			perResident = append(perResident, loads*9000/city[i].Residents)
		}
		// They may differ by one load for the smallest, which is 10 liters each, and by the dregs.
		if slices.Max(perResident)-slices.Min(perResident) > 10+1 {
			t.Fatalf("%d trips for %+v: a year's liters per resident are %v", trips, city, perResident)
		}
	}
}
