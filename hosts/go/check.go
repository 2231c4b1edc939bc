package fairloads

import (
	"context"
	"errors"
	"fmt"
	"slices"
	"syscall"
	"time"
)

// check asks the planner about one set of loads. It returns the verdict that the answer amounts to,
// or an error that interrupts the search.
func check(ctx context.Context, planner Planner, loads []int64, timeout time.Duration) (Verdict, error) {
	checkCtx := ctx
	if timeout > 0 {
		var cancel context.CancelFunc
		checkCtx, cancel = context.WithTimeout(ctx, timeout)
		defer cancel()
	}

	verdict, err := planner(checkCtx, loads)
	switch {
	case err == nil && verdict == Deliverable:
		return Deliverable, nil
	case err == nil && verdict == Unknown, ended(checkCtx) != nil, isTimeout(err):
		// If the whole allocation's time ran out, that isn't the fault of this check.
		return Unknown, ended(ctx)
	case err != nil:
		return 0, plannerFailed(err)
	case verdict == Undeliverable:
		return Undeliverable, nil
	default:
		return 0, fmt.Errorf("fairloads: the planner answered %d, which isn't a Verdict", verdict)
	}
}

// ended is ctx.Err, except that it doesn't wait for the context's timer to fire. A planner that
// watches the deadline on its own clock can give up just before that.
func ended(ctx context.Context) error {
	if err := ctx.Err(); err != nil {
		return err
	}
	if deadline, ok := ctx.Deadline(); ok && !time.Now().Before(deadline) {
		return context.DeadlineExceeded
	}
	return nil
}

// isTimeout reports whether err, or any error that it wraps, is a timeout. It has to look inside,
// since a wrapper such as url.Error says that it isn't one when the cause is two layers down.
func isTimeout(err error) bool {
	var timeout interface{ Timeout() bool }
	// Go calls EAGAIN a timeout, but it's what a solver that couldn't even be started fails with.
	saysSo := errors.As(err, &timeout) && timeout.Timeout() && !errors.Is(err, syscall.EAGAIN)
	if saysSo || errors.Is(err, context.DeadlineExceeded) {
		return true
	}

	switch wrapper := err.(type) {
	case interface{ Unwrap() error }:
		return isTimeout(wrapper.Unwrap())
	case interface{ Unwrap() []error }:
		return slices.ContainsFunc(wrapper.Unwrap(), isTimeout)
	}
	return false
}
