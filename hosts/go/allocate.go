package fairloads

import (
	"context"
	"errors"
	"fmt"
	"time"
)

// Allocate gives each load to the worst-served neighborhood that can still take one.
//
// Any plan that it returns is the last set of loads that the planner called Deliverable. If ctx
// ends or the planner fails, it returns that error along with the plan so far, which is nil if
// there's none. If a valid request ends with no plan, pass the error to Shortfalls for what to carry
// forward, and for the lifeline gaps. Reaching the CheckLimit with a plan isn't an error.
//
// Any number of goroutines may call it at once.
func Allocate(ctx context.Context, request Request, planner Planner) (Plan, error) {
	if request.CheckTimeout < 0 {
		return nil, fmt.Errorf("%w: CheckTimeout can't be negative", ErrBadRequest)
	}
	s, err := newSearch(request)
	if err != nil {
		return nil, err
	}
	defer s.close()

	interruption := run(ctx, s, planner, request.CheckTimeout)
	plan, shortfalls, err := s.outcome(interruption != nil)
	if err := errors.Join(interruption, err); err != nil {
		return plan, &searchError{err, shortfalls}
	}
	return plan, nil
}

// run puts each of the search's proposals to the planner.
func run(ctx context.Context, s *search, planner Planner, timeout time.Duration) error {
	for {
		loads, ok, err := s.proposal()
		if err != nil {
			return err
		}
		if !ok {
			if isOut, err := s.isOutOfChecks(); err != nil || !isOut {
				return err
			}
			// The search is unfinished, so a context that ended during its last check interrupted it.
			return ended(ctx)
		}
		if err := ended(ctx); err != nil {
			return err
		}
		verdict, err := check(ctx, planner, loads, timeout)
		if err != nil {
			return err
		}
		// If the whole allocation's time ran out, that isn't the fault of this check.
		if err := ended(ctx); err != nil && verdict == Unknown {
			return err
		}
		if err := s.answer(verdict); err != nil {
			return err
		}
	}
}
