package fairloads

import (
	"context"
	"errors"
	"time"
)

// Allocate gives each load to the worst-served neighborhood that can still take one.
//
// Any plan that it returns is the last set of loads that the planner called Deliverable. If ctx
// ends or the planner fails, it returns that error along with the plan so far, which is nil if
// there's none. If a valid request ends with no plan, pass the error to Shortfalls for what to carry
// forward, and for the lifeline gaps. Reaching the CheckLimit with a plan isn't an error.
//
// Any number of goroutines may call it at once.
func Allocate(ctx context.Context, request Request, planner Planner) (Plan, error) {
	s, err := newSearch(request)
	if err != nil {
		return nil, err
	}
	defer s.close()

	interruption := run(ctx, s, planner, request.CheckTimeout)
	return conclude(s, interruption)
}

// run puts each of the search's proposals to the planner. It returns nil if the search finished or
// ran out of checks, and otherwise the error that interrupted it.
func run(ctx context.Context, s *search, planner Planner, timeout time.Duration) error {
	for {
		state, loads, err := s.next()
		if err != nil {
			return err
		}
		switch ctxErr := ended(ctx); {
		case state == finished:
			return nil
		case ctxErr != nil: // This comes before the limit, so that the last allowed check is like any other.
			return ctxErr
		case state == outOfChecks:
			return nil
		}

		verdict, err := check(ctx, planner, loads, timeout)
		if err != nil {
			return err
		}
		if err := s.answer(verdict); err != nil {
			return err
		}
	}
}

// conclude returns Allocate's results for a search that has stopped. The interruption may be nil.
func conclude(s *search, interruption error) (Plan, error) {
	plan, err := s.plan(interruption != nil)
	if plan != nil || err != nil {
		return plan, newSearchError(interruption, err, nil)
	}
	shortfalls, err := s.shortfalls()
	return nil, newSearchError(interruption, errors.Join(ErrNothingConfirmed, err), shortfalls)
}
