package fairloads_test

import (
	"context"
	"errors"
	"testing"

	. "fairloads"
)

// saidapets has a neighborhood with Saidapet's figures for each name. Its tanks hold two loads.
func saidapets(names ...string) Request {
	request := tankersFor()
	for _, name := range names {
		request.Neighborhoods = append(request.Neighborhoods, Neighborhood{name, 350, 20000, 0, 18000, 0})
	}
	return request
}

// expectBadRequest expects this message before any check, with no plan and no shortfalls.
func expectBadRequest(t *testing.T, request Request, message string) {
	t.Helper()
	checks := 0
	plan, err := Allocate(t.Context(), request, func(context.Context, []int64) (Verdict, error) {
		checks++
		return Deliverable, nil
	})
	if !errors.Is(err, ErrBadRequest) || err.Error() != "fairloads: bad request: "+message {
		t.Fatalf("got %v and error %v, want the error %s", plan, err, message)
	}
	if checks != 0 || plan != nil || Shortfalls(err) != nil {
		t.Fatalf("%v: got %v and the shortfalls %v, after %d checks", err, plan, Shortfalls(err), checks)
	}
}

func TestANeighborhoodThatsListedTwiceIsRefused(t *testing.T) {
	request := saidapets("Saidapet", "", "Saidapet")
	request.Neighborhoods[1] = velachery
	expectBadRequest(t, request, `neighborhoods 0 and 2 are both named "Saidapet"`)
}

func TestOtherSpellingsAndEmptyNamesArentRepeats(t *testing.T) {
	plan, err := Allocate(t.Context(), saidapets("Saidapet", "saidapet", "", ""), fleet(99))
	expectPlan(t, plan, err, Plan{
		{"Saidapet", 2, RequestMet, 0},
		{"saidapet", 2, RequestMet, 0},
		{"", 2, RequestMet, 0},
		{"", 2, RequestMet, 0},
	})
}

func TestABadFigureIsReportedAheadOfARepeatedName(t *testing.T) {
	request := saidapets("a", "a", "b")
	request.Neighborhoods[2].Residents = 0
	expectBadRequest(t, request, `neighborhood 2 ("b"): it needs at least one resident`)
	request.LoadLiters = 0
	expectBadRequest(t, request, "a load has to be at least one liter")
	request.CheckTimeout = -1
	expectBadRequest(t, request, "CheckTimeout can't be negative")
}
