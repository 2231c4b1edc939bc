package fairloads_test

import (
	"context"
	"math"
	"testing"
	"time"

	. "fairloads"
)

func TestAWholeCityTakesFewChecks(t *testing.T) {
	for _, c := range []struct {
		name               string
		size               int
		loadsEach, ofFleet int64
	}{
		{"200 wards", 200, 75, 10_000},
		{"5000 streets", 5000, 4, 12_000},
	} {
		t.Run(c.name, func(t *testing.T) {
			request, checks, start := city(c.size, c.loadsEach), 0, time.Now()
			plan, err := Allocate(t.Context(), request, func(ctx context.Context, loads []int64) (Verdict, error) {
				checks++
				return fleet(c.ofFleet)(ctx, loads)
			})
			t.Logf("%d checks in %v", checks, time.Since(start))
			if err != nil || total(plan.Loads()) != c.ofFleet || checks > c.size+30 {
				t.Fatalf("got %d loads in %d checks, and error %v", total(plan.Loads()), checks, err)
			}

			// Nobody's last load went to them while one who was refused was worse served.
			mostServed, leastRefused := math.Inf(-1), math.Inf(1)
			for i, n := range request.Neighborhoods {
				perResident := func(loads int64) float64 {
					return float64(n.StoredLiters+loads*request.LoadLiters-n.ShortfallLiters) / float64(n.Residents)
				}
				if plan[i].Loads > 0 {
					mostServed = max(mostServed, perResident(plan[i].Loads-1))
				}
				if plan[i].Stop == Refused {
					leastRefused = min(leastRefused, perResident(plan[i].Loads))
				}
			}
			if mostServed > leastRefused {
				t.Errorf("one with %v liters each got a load, and one with %v didn't", mostServed, leastRefused)
			}
		})
	}
}
