// Package fairloads shares out tanker loads of water. It raises the worst-served neighborhoods
// first, and asks your route planner which sets of loads can really be delivered.
package fairloads

import (
	"context"
	"errors"
	"fmt"
)

// A Request is one day's question, or one shift's.
type Request struct {
	// LoadLiters is the size of every load.
	LoadLiters int64
	// Of two neighborhoods that are equally badly served, the earlier one goes first.
	Neighborhoods []Neighborhood
}

// A Neighborhood is served as well as its stored and delivered water, less its shortfall, divided
// by its residents.
type Neighborhood struct {
	// Name is only a label, for the plan and for errors.
	Name      string
	Residents int64
	// CapacityLiters is what its tanks hold when they're full.
	CapacityLiters int64
	// StoredLiters is what's in its tanks now.
	StoredLiters int64
	// RequestedLiters is what it newly asks for. Don't add its shortfall, which is counted anyway.
	RequestedLiters int64
	// ShortfallLiters is the one in its Share of the last plan.
	ShortfallLiters int64
}

// A Planner says whether a whole set of loads can be delivered together. loads[i] is the total for
// Neighborhoods[i], and all may be zero. The slice is the planner's to keep or change.
//
// It's called on Allocate's goroutine, for one set at a time. An error ends the allocation.
type Planner func(ctx context.Context, loads []int64) (Verdict, error)

// A Verdict is a planner's answer. The zero value isn't one, so that it can't be given by mistake.
type Verdict int

const (
	// Deliverable means that the planner has routes for these loads.
	Deliverable Verdict = iota + 1
	// Undeliverable means that there are no such routes.
	Undeliverable
	// Unknown means that the planner ran out of time before it could tell.
	Unknown
)

// A Plan has a Share for each neighborhood, in the request's order.
type Plan []Share

// A Share is what one neighborhood gets.
type Share struct {
	Name  string
	Loads int64
	Stop  Stop
	// ShortfallLiters is what to carry forward, including what's left of its earlier shortfall. It's
	// owed whatever the Stop is, so it doesn't show that tankers were short.
	ShortfallLiters int64
}

// Loads returns the set of loads that the planner confirmed.
func (p Plan) Loads() []int64 {
	loads := make([]int64, len(p))
	for i, share := range p {
		loads[i] = share.Loads
	}
	return loads
}

// A Stop says why a neighborhood didn't get one more load.
type Stop string

const (
	// RequestMet means that its request and its shortfall are covered.
	RequestMet Stop = "request met"
	// StorageFull means that another load wouldn't fit in its tanks.
	StorageFull Stop = "storage full"
	// Refused means that the planner said that its next load is undeliverable. No other Stop shows
	// a shortage.
	Refused Stop = "refused by the planner"
	// TimedOut means that the check of its next load timed out. That load may be deliverable.
	TimedOut Stop = "check timed out"
	// HeldBack means that its turn never came, as a worse-served neighborhood's check timed out.
	HeldBack Stop = "held back by another's timeout"
	// Interrupted means that Allocate ended early, with an error.
	Interrupted Stop = "interrupted"
)

var (
	// ErrBadRequest is wrapped by an error that says which figure is wrong.
	ErrBadRequest = errors.New("fairloads: bad request")
	// ErrNothingConfirmed means that the planner never answered Deliverable. Its checks may have
	// timed out, so this doesn't show a shortage.
	ErrNothingConfirmed = errors.New("fairloads: the planner confirmed no set of loads")
)

// Allocate gives each load to the worst-served neighborhood that can still take one.
//
// Any plan that it returns is the last set of loads that the planner called Deliverable. If the
// planner fails, it returns that error along with the plan so far, which is nil if there's none.
//
// Any number of goroutines may call it at once.
func Allocate(ctx context.Context, request Request, planner Planner) (Plan, error) {
	s, err := newSearch(request)
	if err != nil {
		return nil, err
	}
	defer s.close()

	interruption := run(ctx, s, planner)
	plan, err := s.plan()
	return plan, errors.Join(interruption, err)
}

// run puts each of the search's proposals to the planner.
func run(ctx context.Context, s *search, planner Planner) error {
	for {
		loads, ok, err := s.proposal()
		if err != nil || !ok {
			return err
		}
		verdict, err := planner(ctx, loads)
		if err != nil {
			return fmt.Errorf("fairloads: the planner failed: %w", err)
		}
		if _, ok := verdicts[verdict]; !ok {
			return fmt.Errorf("fairloads: the planner answered %d, which isn't a Verdict", verdict)
		}
		if err := s.answer(verdict); err != nil {
			return err
		}
	}
}
