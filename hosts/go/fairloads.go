// Package fairloads shares out tanker loads of water. It raises the worst-served neighborhoods
// first, and asks your route planner which sets of loads can really be delivered.
package fairloads

import (
	"context"
	"time"
)

// A Request is one day's question, or one shift's.
type Request struct {
	// LoadLiters is the size of every load.
	LoadLiters int64
	// Of two neighborhoods that are equally badly served, the earlier one goes first.
	Neighborhoods []Neighborhood
	// CheckTimeout sets the deadline of the context that the planner gets for each check. Zero means
	// no limit.
	CheckTimeout time.Duration
	// PassOverTimeouts lets the others go on when the check of the worst-served neighborhood's next
	// load times out twice. That keeps tankers busy, but they may get loads that it could have had.
	// Without this, only the others that are below the lifeline go on, until they reach it.
	PassOverTimeouts bool
	// LifelineLitersPerResident is the lifeline. A neighborhood is below it while its stored water
	// and its loads come to less than this times its residents. Zero means no lifeline.
	LifelineLitersPerResident int64
	// CheckLimit is the most times that the planner is called, counting second tries after timeouts.
	// Zero means no limit. A small one can leave tankers idle, and if it's reached before the planner
	// has confirmed anything, there's no plan.
	CheckLimit int64
}

// A Neighborhood is served as well as its stored and delivered water, less its shortfall, divided
// by its residents. But those below the lifeline are worse served than all others, and among them
// that only decides between those with equally many whole quarters of their lifelines.
type Neighborhood struct {
	// Name labels it in the plan and in errors. No two may be exactly the same, unless they're empty.
	Name      string
	Residents int64
	// CapacityLiters is what its tanks hold when they're full.
	CapacityLiters int64
	// StoredLiters is what's in its tanks now. Leave water that can't be drawn out of both this and
	// CapacityLiters.
	StoredLiters int64
	// RequestedLiters is what it newly asks for. Don't add its shortfall, which is counted anyway.
	RequestedLiters int64
	// ShortfallLiters is the one in its Share of the last plan, or its Shortfall if there was none.
	ShortfallLiters int64
}

// A Planner says whether a whole set of loads can be delivered together. loads[i] is the total for
// Neighborhoods[i], and all may be zero. The slice is the planner's to keep or change.
//
// It's called on Allocate's goroutine, for one set at a time, and should return soon after its
// context ends. A timeout error, such as context.DeadlineExceeded, counts as Unknown, however it's
// wrapped. So does anything but Deliverable once the context has ended, since a search that was cut
// short has disproved nothing. Any other error ends the allocation.
type Planner func(ctx context.Context, loads []int64) (Verdict, error)

// A Verdict is a planner's answer. The zero value isn't one, so that it can't be given by mistake.
type Verdict int

const (
	// Deliverable means that the planner has routes for these loads.
	Deliverable Verdict = iota + 1
	// Undeliverable means that there are no such routes.
	Undeliverable
	// Unknown means that the planner ran out of time before it could tell.
	Unknown
)

// A Plan has a Share for each neighborhood, in the request's order.
type Plan []Share

// A Share is what one neighborhood gets.
type Share struct {
	Name  string
	Loads int64
	Stop  Stop
	// ShortfallLiters is what to carry forward, including what's left of its earlier shortfall. It's
	// owed whatever the Stop is, so it doesn't show that tankers were short.
	ShortfallLiters int64
	// LifelineGapLiters is how far it's still below the lifeline once its loads arrive, or 0. It's
	// no part of the shortfall, and doesn't show that tankers were short either.
	LifelineGapLiters int64
}

// Loads returns the set of loads that the planner confirmed.
func (p Plan) Loads() []int64 {
	loads := make([]int64, len(p))
	for i, share := range p {
		loads[i] = share.Loads
	}
	return loads
}

// A Stop says why a neighborhood didn't get one more load.
type Stop string

const (
	// RequestMet means that its request and its shortfall are covered.
	RequestMet Stop = "request met"
	// StorageFull means that another load wouldn't fit on top of its stored water and its loads.
	StorageFull Stop = "storage full"
	// TanksTooSmall means that it's owed water, but its capacity is less than one load, whatever it
	// has stored. It will never get a load of this size.
	TanksTooSmall Stop = "tanks smaller than one load"
	// Refused means that the planner said that its next load is undeliverable. No other Stop shows
	// a shortage.
	Refused Stop = "refused by the planner"
	// TimedOut means that the check of its next load timed out. That load may be deliverable.
	TimedOut Stop = "check timed out"
	// HeldBack means that its turn never came, as a worse-served neighborhood's check timed out.
	// It isn't below the lifeline.
	HeldBack Stop = "held back by another's timeout"
	// Interrupted means that Allocate ended early, with an error.
	Interrupted Stop = "interrupted"
	// OutOfChecks means that it was still waiting when the CheckLimit was reached. Its next load may
	// be deliverable.
	OutOfChecks Stop = "out of checks"
)

// A Shortfall is what one neighborhood carries forward from a day with no plan.
type Shortfall struct {
	Name string
	// ShortfallLiters is its request plus its earlier shortfall, so it replaces the earlier one.
	ShortfallLiters int64
	// LifelineGapLiters is how far its stored water is below the lifeline, or 0. Don't carry it forward.
	LifelineGapLiters int64
}
