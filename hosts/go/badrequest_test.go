package fairloads_test

import (
	"errors"
	"math"
	"slices"
	"strings"
	"testing"

	. "fairloads"
)

func TestBadFiguresAreNamed(t *testing.T) {
	for message, spoil := range map[string]func(*Request){
		"a load has to be":         func(r *Request) { r.LoadLiters = 0 },
		"CheckTimeout can't be":    func(r *Request) { r.CheckTimeout = -1 },
		`1 ("b"): it needs`:        func(r *Request) { r.Neighborhoods[1].Residents = 0 },
		`1 ("b"): liters can't be`: func(r *Request) { r.Neighborhoods[1].StoredLiters = -1 },
		`0 ("a"): it stores more`:  func(r *Request) { r.Neighborhoods[0].StoredLiters = 1001 },
		`0 ("a"): its request and`: func(r *Request) { r.Neighborhoods[0].ShortfallLiters = math.MaxInt64 },
	} {
		request := twoWards()
		spoil(&request)
		plan, err := Allocate(t.Context(), request, nil)
		if plan != nil || !errors.Is(err, ErrBadRequest) || !strings.Contains(err.Error(), message) {
			t.Errorf("got %v and error %v, want an error with %s", plan, err, message)
		}
		if shortfalls := Shortfalls(err); shortfalls != nil {
			t.Errorf("%v has the shortfalls %v", err, shortfalls)
		}
	}
}

func TestANegativeLifelineIsRefused(t *testing.T) {
	expectBadRequest(t, withLifeline(-1, oldWard, newWard), "the lifeline can't be negative")
	expectBadRequest(t, withLifeline(math.MinInt64), "the lifeline can't be negative")
}

func TestALifelineIsRefusedForTheFirstNeighborhoodThatItOverflows(t *testing.T) {
	const why = ": the lifeline times its residents overflows an int64"
	expectBadRequest(t, withLifeline(2, newWard, wardK), `neighborhood 1 ("K")`+why)
	expectBadRequest(t, withLifeline(1<<62, newWard, wardK), `neighborhood 0 ("New")`+why)
}

func TestANegativeLimitIsRefused(t *testing.T) {
	for _, limit := range []int64{-1, math.MinInt64} {
		expectBadRequest(t, withLimit(limit, oldWard, newWard), "CheckLimit can't be negative")
	}
}

func TestOfSeveralFaultsTheFirstInThisOrderIsReported(t *testing.T) {
	const noResidents = ": it needs at least one resident"
	const overflows = ": the lifeline times its residents overflows an int64"
	faults := []struct {
		message string
		spoil   func(*Request)
	}{
		{"CheckTimeout can't be negative", func(r *Request) { r.CheckTimeout = -1 }},
		{"a load has to be at least one liter", func(r *Request) { r.LoadLiters = 0 }},
		{`neighborhood 1 ("New")` + noResidents, func(r *Request) { r.Neighborhoods[1].Residents = 0 }},
		{`neighborhood 2 ("J")` + noResidents, func(r *Request) { r.Neighborhoods[2].Residents = 0 }},
		{`neighborhoods 0 and 1 are both named "New"`, func(r *Request) { r.Neighborhoods[0].Name = "New" }},
		{"the lifeline can't be negative", func(r *Request) { r.LifelineLitersPerResident = -1 }},
		{`neighborhood 0 ("Old")` + overflows, func(r *Request) { r.LifelineLitersPerResident = math.MaxInt64 }},
		{`neighborhood 1 ("New")` + overflows, func(r *Request) { r.Neighborhoods[1].Residents = 1 << 62 }},
		{"CheckLimit can't be negative", func(r *Request) { r.CheckLimit = -1 }},
	}

	// Each bit chooses one fault. The first is applied last, in case two set the same field.
	for chosen := 1; chosen < 1<<len(faults); chosen++ {
		request, message := withLifeline(20, oldWard, newWard, wardJ), ""
		for i, fault := range slices.Backward(faults) {
			if chosen&(1<<i) != 0 {
				fault.spoil(&request)
				message = fault.message
			}
		}
		expectBadRequest(t, request, message)
	}
}
