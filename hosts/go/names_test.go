package fairloads_test

import (
	"context"
	"fmt"
	"math/rand/v2"
	"slices"
	"strings"
	"testing"

	. "fairloads"
)

func TestANeighborhoodThatsListedTwiceIsRefused(t *testing.T) {
	request := saidapets("Saidapet", "", "Saidapet")
	request.Neighborhoods[1] = velachery
	expectBadRequest(t, request, `neighborhoods 0 and 2 are both named "Saidapet"`)
}

func TestOtherSpellingsAndEmptyNamesArentRepeats(t *testing.T) {
	plan, err := Allocate(t.Context(), saidapets("Saidapet", "saidapet", "", ""), fleet(99))
	expectPlan(t, plan, err, Plan{
		{"Saidapet", 2, RequestMet, 0, 0},
		{"saidapet", 2, RequestMet, 0, 0},
		{"", 2, RequestMet, 0, 0},
		{"", 2, RequestMet, 0, 0},
	})
}

// repeatMessage is what a list of names should be refused with, or "" if it should be accepted.
func repeatMessage(names []string) string {
	for second, name := range names {
		if first := slices.Index(names, name); name != "" && first < second {
			return fmt.Sprintf("neighborhoods %d and %d are both named %q", first, second, name)
		}
	}
	return ""
}

func TestNoNameIsSentMoreThanItCanStoreHoweverItsListed(t *testing.T) {
	long := strings.Repeat("சைதாப்பேட்டை", 20)
	// Some of these are only different until they're trimmed, folded, cut short or read as UTF-8.
	spellings := []string{
		"", " ", "a", "A", "a ", "a\x00", "\u00e9", "e\u0301", "\xfe", "\xff", "\ufffd", long, long + "2",
	}
	random := rand.New(rand.NewPCG(1, 2))
	for range 10_000 {
		names := make([]string, random.IntN(9))
		for i := range names {
			names[i] = strings.Clone(spellings[random.IntN(len(spellings))])
		}
		request := saidapets(names...)
		plan, err := Allocate(t.Context(), request, fleet(99))

		sent := map[string]int64{}
		for i, share := range plan {
			sent[share.Name] += share.Loads * request.LoadLiters
			if share.Name != "" && sent[share.Name] > request.Neighborhoods[i].CapacityLiters {
				t.Fatalf("%q: %q is sent %d L", names, share.Name, sent[share.Name])
			}
		}
		if message := repeatMessage(names); message != "" {
			expectBadRequest(t, request, message)
		} else if err != nil || len(plan) != len(names) {
			t.Fatalf("%q: got %v and error %v", names, plan, err)
		}
	}
}

// allocateSwapping swaps the pair in the caller's own list, during the planner's first check.
func allocateSwapping(t *testing.T, planner Planner) (Plan, error) {
	request := thePair()
	return Allocate(t.Context(), request, func(ctx context.Context, loads []int64) (Verdict, error) {
		request.Neighborhoods[0], request.Neighborhoods[1] = velachery, vyasarpadi
		return planner(ctx, loads)
	})
}

func TestAPlanHasTheNamesAsTheyWereAtTheCall(t *testing.T) {
	plan, err := allocateSwapping(t, fleet(99))
	expectPlan(t, plan, err, Plan{{"Vyasarpadi", 3, StorageFull, 36000, 0}, {"Velachery", 3, RequestMet, 0, 0}})
}

func TestShortfallsHaveTheNamesAsTheyWereAtTheCall(t *testing.T) {
	plan, err := allocateSwapping(t, failsWith(errDown))
	expectNoPlan(t, plan, err, errDown, thePairsShortfalls)
}
