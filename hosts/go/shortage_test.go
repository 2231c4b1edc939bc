package fairloads_test

import (
	"slices"
	"testing"

	. "fairloads"
)

// wardOf is dry, asks for 50 liters per resident, and can store twice that.
func wardOf(residents int64) Neighborhood {
	return Neighborhood{Residents: residents, CapacityLiters: 100 * residents, RequestedLiters: 50 * residents}
}

// loadsInAYear adds up each one's loads over 365 days with a lifeline of 20 liters. Each day, each
// makes the same request, uses up to that much of its water, and carries its shortfall forward.
// The water that it starts with can't be drawn, so it always reports at least that.
func loadsInAYear(t *testing.T, city []Neighborhood, trips int64) []int64 {
	t.Helper()
	request, loads := withLifeline(20, slices.Clone(city)...), make([]int64, len(city))
	for day := range 365 {
		plan, err := Allocate(t.Context(), request, fleet(trips))
		if err != nil {
			t.Fatalf("day %d: %v", day, err)
		}
		for i, share := range plan {
			n := &request.Neighborhoods[i]
			n.StoredLiters = max(n.StoredLiters+share.Loads*request.LoadLiters-n.RequestedLiters, city[i].StoredLiters)
			n.ShortfallLiters = share.ShortfallLiters
			loads[i] += share.Loads
		}
	}
	return loads
}

func TestOneLiterInATankDoesntCostAYearsWater(t *testing.T) {
	city := slices.Repeat([]Neighborhood{wardOf(1800)}, 200)
	city[0].StoredLiters = 1
	if loads := loadsInAYear(t, city, 199); slices.Min(loads) != 363 || slices.Max(loads) != 364 {
		t.Errorf("the first got %d loads, and the rest %d to %d", loads[0], slices.Min(loads[1:]), slices.Max(loads[1:]))
	}
}

func TestALargeNeighborhoodKeepsUpOverAYear(t *testing.T) {
	city := slices.Repeat([]Neighborhood{wardOf(1800)}, 200)
	city[0] = wardOf(18000)
	loads := loadsInAYear(t, city, 200)
	if least, most := slices.Min(loads[1:]), slices.Max(loads[1:]); loads[0] != 3491 || least != 349 || most != 350 {
		t.Errorf("the first got %d loads, and the rest %d to %d", loads[0], least, most)
	}
}
