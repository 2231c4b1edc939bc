package fairloads

import (
	"errors"
	"fmt"
)

// An error from Allocate only tests as one of these if it's true of that call, whatever the planner's
// error holds.
var (
	// ErrBadRequest is wrapped by an error that says which figure is wrong, or which name is repeated.
	ErrBadRequest = errors.New("fairloads: bad request")
	// ErrNothingConfirmed means that the planner never answered Deliverable. Its checks may have
	// timed out or run out, so this doesn't show a shortage. Shortfalls returns what to carry forward.
	ErrNothingConfirmed = errors.New("fairloads: the planner confirmed no set of loads")
)

// Shortfalls returns a Shortfall for each neighborhood, in the request's order, if err is or wraps
// Allocate's error for a valid request that got no plan. Otherwise it returns nil.
func Shortfalls(err error) []Shortfall {
	var outermost *searchError
	if !errors.As(err, &outermost) {
		return nil
	}
	return outermost.shortfalls
}

// A searchError wraps every error that a search ends with. With a plan it has no shortfalls, but it
// still has to hide any in the planner's error, which may come from another call of Allocate.
type searchError struct {
	error
	shortfalls []Shortfall
}

func (e *searchError) Unwrap() error { return e.error }

// plannerFailed wraps the planner's error, which may come from another call of Allocate.
func plannerFailed(reason error) error {
	err := fmt.Errorf("fairloads: the planner failed: %w", reason)
	if errors.Is(err, ErrBadRequest) || errors.Is(err, ErrNothingConfirmed) {
		return &nestedError{err}
	}
	return err
}

// A nestedError has all of an error's causes but ErrBadRequest and ErrNothingConfirmed. It can't have
// an Unwrap, since errors.Is would follow that to them.
type nestedError struct{ error }

func (e *nestedError) Is(target error) bool {
	return target != ErrBadRequest && target != ErrNothingConfirmed && errors.Is(e.error, target)
}

func (e *nestedError) As(target any) bool { return errors.As(e.error, target) }
