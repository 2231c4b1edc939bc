package fairloads

import (
	"errors"
	"fmt"
)

// An error from Allocate only tests as one of these if it's true of that call, whatever the planner's
// error holds.
var (
	// ErrBadRequest is wrapped by an error that says which figure is wrong, or which name is repeated.
	ErrBadRequest = errors.New("fairloads: bad request")
	// ErrNothingConfirmed means that the planner never answered Deliverable. Its checks may have
	// timed out or run out, so this doesn't show a shortage. Shortfalls returns what to carry forward.
	ErrNothingConfirmed = errors.New("fairloads: the planner confirmed no set of loads")
)

// Shortfalls returns a Shortfall for each neighborhood, in the request's order, if err is or wraps
// Allocate's error for a valid request that got no plan. Otherwise it returns nil.
func Shortfalls(err error) []Shortfall {
	var outermost *searchError
	if !errors.As(err, &outermost) {
		return nil
	}
	return outermost.shortfalls
}

// A planner may call Allocate itself, and fail with that inner call's error. Two types keep that from
// being taken for the outer call's: a searchError hides its shortfalls, and a nestedError hides its
// ErrBadRequest or ErrNothingConfirmed.

// A searchError wraps every error that a search ends with. Shortfalls stops at the outermost, so one
// is needed even with a plan, when it has no shortfalls.
type searchError struct {
	error
	shortfalls []Shortfall
}

// newSearchError joins what interrupted a search to why it has no plan. It's nil if both are.
func newSearchError(interruption, whyNoPlan error, shortfalls []Shortfall) error {
	if err := errors.Join(interruption, whyNoPlan); err != nil {
		return &searchError{err, shortfalls}
	}
	return nil
}

func (e *searchError) Unwrap() error { return e.error }

// A nestedError has all of an error's causes but ErrBadRequest and ErrNothingConfirmed. It can't have
// an Unwrap, since errors.Is would follow that to them.
type nestedError struct{ error }

func (e *nestedError) Is(target error) bool {
	return target != ErrBadRequest && target != ErrNothingConfirmed && errors.Is(e.error, target)
}

func (e *nestedError) As(target any) bool { return errors.As(e.error, target) }

// plannerFailed wraps the planner's error, in a nestedError if it has something to hide.
func plannerFailed(reason error) error {
	err := fmt.Errorf("fairloads: the planner failed: %w", reason)
	if errors.Is(err, ErrBadRequest) || errors.Is(err, ErrNothingConfirmed) {
		return &nestedError{err}
	}
	return err
}
