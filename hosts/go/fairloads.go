// Package fairloads shares out tanker loads of water. It raises the worst-served neighborhoods
// first, and asks your route planner which sets of loads can really be delivered.
package fairloads

import (
	"context"
	"errors"
	"fmt"
	"slices"
	"syscall"
	"time"
)

// A Request is one day's question, or one shift's.
type Request struct {
	// LoadLiters is the size of every load.
	LoadLiters int64
	// Of two neighborhoods that are equally badly served, the earlier one goes first.
	Neighborhoods []Neighborhood
	// CheckTimeout sets the deadline of the context that the planner gets for each check. Zero means
	// no limit.
	CheckTimeout time.Duration
	// PassOverTimeouts lets the others go on when the check of the worst-served neighborhood's next
	// load times out twice. That keeps tankers busy, but they may get loads that it could have had.
	// Without this, only the others that are below the lifeline go on, until they reach it.
	PassOverTimeouts bool
	// LifelineLitersPerResident is the lifeline. A neighborhood is below it while its stored water
	// and its loads come to less than this times its residents. Zero means no lifeline.
	LifelineLitersPerResident int64
	// CheckLimit is the most times that the planner is called, counting second tries after timeouts.
	// Zero means no limit. A small one can leave tankers idle, and if it's reached before the planner
	// has confirmed anything, there's no plan.
	CheckLimit int64
}

// A Neighborhood is served as well as its stored and delivered water, less its shortfall, divided
// by its residents. But those below the lifeline are worse served than all others, and among them
// that only decides between those with equally many whole quarters of their lifelines.
type Neighborhood struct {
	// Name labels it in the plan and in errors. No two may be exactly the same, unless they're empty.
	Name      string
	Residents int64
	// CapacityLiters is what its tanks hold when they're full.
	CapacityLiters int64
	// StoredLiters is what's in its tanks now. Leave water that can't be drawn out of both this and
	// CapacityLiters.
	StoredLiters int64
	// RequestedLiters is what it newly asks for. Don't add its shortfall, which is counted anyway.
	RequestedLiters int64
	// ShortfallLiters is the one in its Share of the last plan, or its Shortfall if there was none.
	ShortfallLiters int64
}

// A Planner says whether a whole set of loads can be delivered together. loads[i] is the total for
// Neighborhoods[i], and all may be zero. The slice is the planner's to keep or change.
//
// It's called on Allocate's goroutine, for one set at a time, and should return soon after its
// context ends. A timeout error, such as context.DeadlineExceeded, counts as Unknown, however it's
// wrapped. So does anything but Deliverable once the context has ended, since a search that was cut
// short has disproved nothing. Any other error ends the allocation.
type Planner func(ctx context.Context, loads []int64) (Verdict, error)

// A Verdict is a planner's answer. The zero value isn't one, so that it can't be given by mistake.
type Verdict int

const (
	// Deliverable means that the planner has routes for these loads.
	Deliverable Verdict = iota + 1
	// Undeliverable means that there are no such routes.
	Undeliverable
	// Unknown means that the planner ran out of time before it could tell.
	Unknown
)

// A Plan has a Share for each neighborhood, in the request's order.
type Plan []Share

// A Share is what one neighborhood gets.
type Share struct {
	Name  string
	Loads int64
	Stop  Stop
	// ShortfallLiters is what to carry forward, including what's left of its earlier shortfall. It's
	// owed whatever the Stop is, so it doesn't show that tankers were short.
	ShortfallLiters int64
	// LifelineGapLiters is how far it's still below the lifeline once its loads arrive, or 0. It's
	// no part of the shortfall, and doesn't show that tankers were short either.
	LifelineGapLiters int64
}

// Loads returns the set of loads that the planner confirmed.
func (p Plan) Loads() []int64 {
	loads := make([]int64, len(p))
	for i, share := range p {
		loads[i] = share.Loads
	}
	return loads
}

// A Stop says why a neighborhood didn't get one more load.
type Stop string

const (
	// RequestMet means that its request and its shortfall are covered.
	RequestMet Stop = "request met"
	// StorageFull means that another load wouldn't fit on top of its stored water and its loads.
	StorageFull Stop = "storage full"
	// TanksTooSmall means that it's owed water, but its capacity is less than one load, whatever it
	// has stored. It will never get a load of this size.
	TanksTooSmall Stop = "tanks smaller than one load"
	// Refused means that the planner said that its next load is undeliverable. No other Stop shows
	// a shortage.
	Refused Stop = "refused by the planner"
	// TimedOut means that the check of its next load timed out. That load may be deliverable.
	TimedOut Stop = "check timed out"
	// HeldBack means that its turn never came, as a worse-served neighborhood's check timed out.
	// It isn't below the lifeline.
	HeldBack Stop = "held back by another's timeout"
	// Interrupted means that Allocate ended early, with an error.
	Interrupted Stop = "interrupted"
	// OutOfChecks means that it was still waiting when the CheckLimit was reached. Its next load may
	// be deliverable.
	OutOfChecks Stop = "out of checks"
)

// An error from Allocate only tests as one of these if it's true of that call, whatever the planner's
// error holds.
var (
	// ErrBadRequest is wrapped by an error that says which figure is wrong, or which name is repeated.
	ErrBadRequest = errors.New("fairloads: bad request")
	// ErrNothingConfirmed means that the planner never answered Deliverable. Its checks may have
	// timed out or run out, so this doesn't show a shortage. Shortfalls returns what to carry forward.
	ErrNothingConfirmed = errors.New("fairloads: the planner confirmed no set of loads")
)

// Allocate gives each load to the worst-served neighborhood that can still take one.
//
// Any plan that it returns is the last set of loads that the planner called Deliverable. If ctx
// ends or the planner fails, it returns that error along with the plan so far, which is nil if
// there's none. If a valid request ends with no plan, pass the error to Shortfalls for what to carry
// forward, and for the lifeline gaps. Reaching the CheckLimit with a plan isn't an error.
//
// Any number of goroutines may call it at once.
func Allocate(ctx context.Context, request Request, planner Planner) (Plan, error) {
	if request.CheckTimeout < 0 {
		return nil, fmt.Errorf("%w: CheckTimeout can't be negative", ErrBadRequest)
	}
	s, err := newSearch(request)
	if err != nil {
		return nil, err
	}
	defer s.close()

	interruption := run(ctx, s, planner, request.CheckTimeout)
	plan, shortfalls, err := s.outcome(interruption != nil)
	if err := errors.Join(interruption, err); err != nil {
		return plan, &searchError{err, shortfalls}
	}
	return plan, nil
}

// run puts each of the search's proposals to the planner.
func run(ctx context.Context, s *search, planner Planner, timeout time.Duration) error {
	for {
		loads, ok, err := s.proposal()
		if err != nil {
			return err
		}
		if !ok {
			if isOut, err := s.isOutOfChecks(); err != nil || !isOut {
				return err
			}
			// The search is unfinished, so a context that ended during its last check interrupted it.
			return ended(ctx)
		}
		if err := ended(ctx); err != nil {
			return err
		}
		verdict, err := check(ctx, planner, loads, timeout)
		if err != nil {
			return err
		}
		// If the whole allocation's time ran out, that isn't the fault of this check.
		if err := ended(ctx); err != nil && verdict == Unknown {
			return err
		}
		if err := s.answer(verdict); err != nil {
			return err
		}
	}
}

// check asks the planner about one set of loads, and decides what its answer shows.
func check(ctx context.Context, planner Planner, loads []int64, timeout time.Duration) (Verdict, error) {
	if timeout > 0 {
		var cancel context.CancelFunc
		ctx, cancel = context.WithTimeout(ctx, timeout)
		defer cancel()
	}

	verdict, err := planner(ctx, loads)
	_, isVerdict := verdicts[verdict]
	switch {
	case err == nil && verdict == Deliverable:
		return Deliverable, nil
	case ended(ctx) != nil || isTimeout(err):
		return Unknown, nil
	case err != nil:
		return 0, plannerFailed(err)
	case !isVerdict:
		return 0, fmt.Errorf("fairloads: the planner answered %d, which isn't a Verdict", verdict)
	}
	return verdict, nil
}

// plannerFailed wraps the planner's error, which may come from another call of Allocate.
func plannerFailed(reason error) error {
	err := fmt.Errorf("fairloads: the planner failed: %w", reason)
	if errors.Is(err, ErrBadRequest) || errors.Is(err, ErrNothingConfirmed) {
		return &nestedError{err}
	}
	return err
}

// A nestedError has all of an error's causes but ErrBadRequest and ErrNothingConfirmed. It can't have
// an Unwrap, since errors.Is would follow that to them.
type nestedError struct{ error }

func (e *nestedError) Is(target error) bool {
	return target != ErrBadRequest && target != ErrNothingConfirmed && errors.Is(e.error, target)
}

func (e *nestedError) As(target any) bool { return errors.As(e.error, target) }

// ended is ctx.Err, except that it doesn't wait for the context's timer to fire. A planner that
// watches the deadline on its own clock can give up just before that.
func ended(ctx context.Context) error {
	if err := ctx.Err(); err != nil {
		return err
	}
	if deadline, ok := ctx.Deadline(); ok && !time.Now().Before(deadline) {
		return context.DeadlineExceeded
	}
	return nil
}

// isTimeout reports whether err, or any error that it wraps, is a timeout. It has to look inside,
// since a wrapper such as url.Error says that it isn't one when the cause is two layers down.
func isTimeout(err error) bool {
	var timeout interface{ Timeout() bool }
	// Go calls EAGAIN a timeout, but it's what a solver that couldn't even be started fails with.
	saysSo := errors.As(err, &timeout) && timeout.Timeout() && !errors.Is(err, syscall.EAGAIN)
	if saysSo || errors.Is(err, context.DeadlineExceeded) {
		return true
	}

	switch wrapper := err.(type) {
	case interface{ Unwrap() error }:
		return isTimeout(wrapper.Unwrap())
	case interface{ Unwrap() []error }:
		return slices.ContainsFunc(wrapper.Unwrap(), isTimeout)
	}
	return false
}
