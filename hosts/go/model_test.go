package fairloads_test

import (
	"context"
	"errors"
	"math/big"
	"math/rand/v2"
	"slices"
	"testing"

	. "fairloads"
)

// modelPlan is the spec, read plainly, for a planner that would repeat its answers. It asks about
// one load at a time, and shares no code with the library.
func modelPlan(request Request, planner Planner) Plan {
	tanks := slices.Clone(request.Neighborhoods)
	plan := Plan{}
	for _, n := range tanks {
		plan = append(plan, Share{Name: n.Name, ShortfallLiters: n.RequestedLiters + n.ShortfallLiters})
	}
	for isHalted := false; ; {
		var worst int
		var least []*big.Rat
		for i, n := range tanks {
			plan[i].LifelineGapLiters = max(request.LifelineLitersPerResident*n.Residents-n.StoredLiters, 0)
			switch {
			case plan[i].Stop != "": // It has already been stopped.
			case plan[i].ShortfallLiters == 0:
				plan[i].Stop = RequestMet
			case n.CapacityLiters < request.LoadLiters:
				plan[i].Stop = TanksTooSmall
			case n.CapacityLiters-n.StoredLiters < request.LoadLiters:
				plan[i].Stop = StorageFull
			case isHalted && plan[i].LifelineGapLiters == 0:
				plan[i].Stop = HeldBack
			default:
				quarters := big.NewInt(4) // This is more than any that's below the lifeline has.
				if plan[i].LifelineGapLiters > 0 {
					quarters.Mul(big.NewInt(4), big.NewInt(n.StoredLiters))
					quarters.Div(quarters, big.NewInt(request.LifelineLitersPerResident*n.Residents))
				}
				rank := []*big.Rat{new(big.Rat).SetInt(quarters), big.NewRat(n.StoredLiters-n.ShortfallLiters, n.Residents)}
				if least == nil || slices.CompareFunc(rank, least, (*big.Rat).Cmp) < 0 {
					worst, least = i, rank
				}
			}
		}
		if least == nil {
			return plan
		}

		loads := plan.Loads()
		loads[worst]++
		switch verdict, _ := planner(context.Background(), loads); verdict {
		case Undeliverable:
			plan[worst].Stop = Refused
		case Unknown:
			plan[worst].Stop = TimedOut
			isHalted = !request.PassOverTimeouts
		case Deliverable:
			tanks[worst].StoredLiters += request.LoadLiters
			plan[worst].Loads++
			plan[worst].ShortfallLiters = max(plan[worst].ShortfallLiters-request.LoadLiters, 0)
		}
	}
}

func TestPlansAreAPlainModelsForFiguresOfEverySize(t *testing.T) {
	random := rand.New(rand.NewPCG(1, 2))
	for bits := 1; bits <= 60; bits++ { // A tank of six such loads needs all 63.
		for range 100 {
			request, trips := closeTown(random, bits), random.Int64N(10)
			for _, lifeline := range []int64{0, closeLifeline(random, request)} {
				request.LifelineLitersPerResident = lifeline
				plan, err := Allocate(t.Context(), request, fleet(trips))
				if want := modelPlan(request, fleet(trips)); err != nil || !slices.Equal(plan, want) {
					t.Fatalf("%d trips for %+v: got %v and error %v, want %v", trips, request, plan, err, want)
				}
			}
		}
	}
}

// hardRoads is a fleet that can only take a few loads to some neighborhoods. For each of those, a
// set with more is either refused or times out.
func hardRoads(random *rand.Rand, size int) Planner {
	most, past := make([]int64, size), make([]Verdict, size)
	for i := range size {
		most[i], past[i] = random.Int64N(5), []Verdict{Undeliverable, Unknown, Unknown}[random.IntN(3)]
	}
	tankers := fleet(random.Int64N(15))
	return func(ctx context.Context, loads []int64) (Verdict, error) {
		for i := range loads {
			if loads[i] > most[i] {
				return past[i], nil
			}
		}
		return tankers(ctx, loads)
	}
}

func TestPlansAreAPlainModelsWhenSomeChecksTimeOut(t *testing.T) {
	random := rand.New(rand.NewPCG(1, 2))
	for round := range 20_000 {
		request := closeTown(random, 1+random.IntN(60))
		request.LifelineLitersPerResident = closeLifeline(random, request)
		request.PassOverTimeouts = random.IntN(4) == 0
		planner := hardRoads(random, len(request.Neighborhoods))
		plan, err := Allocate(t.Context(), request, planner)
		if want := modelPlan(request, planner); err != nil || !slices.Equal(plan, want) {
			t.Fatalf("round %d, %+v: got %v and error %v, want %v", round, request, plan, err, want)
		}
	}
}

// modelLimit is a limit on checks, read plainly: a search with no limit, cut short after that many.
func modelLimit(request Request, planner Planner) (plan Plan, asked [][]int64, owed []Shortfall) {
	limit := request.CheckLimit
	request.CheckLimit = 0
	plan, err := Allocate(context.Background(), request, func(ctx context.Context, loads []int64) (Verdict, error) {
		if int64(len(asked)) == limit {
			return 0, errors.New("that's enough")
		}
		asked = append(asked, loads)
		return planner(ctx, loads)
	})
	for i := range plan {
		if plan[i].Stop == Interrupted {
			plan[i].Stop = OutOfChecks
		}
	}
	return plan, asked, Shortfalls(err)
}

func TestEveryLimitOnlyCutsTheSearchShort(t *testing.T) {
	random := rand.New(rand.NewPCG(1, 2))
	for round := range 5_000 {
		request := closeTown(random, 1+random.IntN(60))
		request.LifelineLitersPerResident = closeLifeline(random, request)
		request.PassOverTimeouts = random.IntN(4) == 0
		planner := hardRoads(random, len(request.Neighborhoods))
		_, all, _ := allocateAndList(t.Context(), request, planner)
		for limit := 1; limit <= len(all)+1; limit++ {
			request.CheckLimit = int64(limit)
			want, wantAsked, wantOwed := modelLimit(request, planner)
			var wantErr error
			if want == nil {
				wantErr = ErrNothingConfirmed
			}
			plan, asked, err := allocateAndList(t.Context(), request, planner)
			if !slices.Equal(plan, want) || !errors.Is(err, wantErr) || !slices.Equal(Shortfalls(err), wantOwed) {
				t.Fatalf("round %d, %+v: got %v and error %v, want %v", round, request, plan, err, want)
			}
			expectChecks(t, asked, wantAsked)
		}
	}
}
