package fairloads_test

import (
	"math"
	"testing"

	. "fairloads"
)

// Each is its name, residents, capacity, stored, requested and earlier shortfall.
var (
	oldWard = Neighborhood{"Old", 900, 200000, 54000, 36000, 900000}
	newWard = Neighborhood{"New", 900, 90000, 0, 36000, 0}
	wardK   = Neighborhood{"K", 1 << 62, 90000, 0, 9000, 0}
)

// withLifeline asks for loads of 9,000 liters, with a lifeline of this many liters per resident.
func withLifeline(liters int64, neighborhoods ...Neighborhood) Request {
	request := tankersFor(neighborhoods...)
	request.LifelineLitersPerResident = liters
	return request
}

func TestANegativeLifelineIsRefused(t *testing.T) {
	expectBadRequest(t, withLifeline(-1, oldWard, newWard), "the lifeline can't be negative")
	expectBadRequest(t, withLifeline(math.MinInt64), "the lifeline can't be negative")
}

func TestALifelineIsRefusedForTheFirstNeighborhoodThatItOverflows(t *testing.T) {
	const why = ": the lifeline times its residents overflows an int64"
	expectBadRequest(t, withLifeline(2, newWard, wardK), `neighborhood 1 ("K")`+why)
	expectBadRequest(t, withLifeline(1<<62, newWard, wardK), `neighborhood 0 ("New")`+why)
}

func TestABadLifelineIsReportedLast(t *testing.T) {
	for _, lifeline := range []int64{-1, math.MaxInt64} {
		request := withLifeline(lifeline, newWard, newWard)
		expectBadRequest(t, request, `neighborhoods 0 and 1 are both named "New"`)
		request.Neighborhoods[1].Residents = 0
		expectBadRequest(t, request, `neighborhood 1 ("New"): it needs at least one resident`)
		request.LoadLiters = 0
		expectBadRequest(t, request, "a load has to be at least one liter")
		request.CheckTimeout = -1
		expectBadRequest(t, request, "CheckTimeout can't be negative")
	}
}
