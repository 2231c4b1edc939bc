package fairloads_test

import (
	"context"
	"errors"
	"fmt"
	"net"
	"os"
	"slices"
	"strings"
	"syscall"
	"testing"
	"time"

	. "fairloads"
)

// What a planner may return beside an error. None of them counts.
var anyVerdict = []Verdict{0, Deliverable, Undeliverable, Unknown}

// breakAfterOneYes returns Allocate's error when the planner confirms one set and then gives this
// answer. That has to end the allocation at once, with nobody refused or timed out.
func breakAfterOneYes(t *testing.T, verdict Verdict, reason error) error {
	t.Helper()
	request := twoWards()
	request.CheckTimeout = time.Hour
	failures := 0
	broken := func(context.Context, []int64) (Verdict, error) {
		failures++
		return verdict, reason
	}
	plan, err := Allocate(t.Context(), request, untilOneYes(fleet(8), broken))
	if failures != 1 || !slices.Equal(plan, Plan{{"a", 1, Interrupted, 90, 0}, {"b", 1, Interrupted, 90, 0}}) {
		t.Errorf("verdict %d and error %v: got %v after %d failures", verdict, reason, plan, failures)
	}
	return err
}

func TestAnErrorThatIsntATimeoutReachesTheCaller(t *testing.T) {
	refused := &net.OpError{Op: "dial", Net: "tcp", Err: syscall.ECONNREFUSED}
	for _, reason := range []error{
		errors.New("no map"),
		context.Canceled, // Of some context of the planner's own.

		// These have a Timeout method, which returns false.
		refused,
		httpError(refused),
		fmt.Errorf("solver: %w", &os.PathError{Op: "open", Path: "roads", Err: syscall.ENOENT}),

		// Its Timeout is true, but it comes at once, when the machine can't start another process.
		&os.PathError{Op: "fork/exec", Path: "solver", Err: syscall.EAGAIN},
	} {
		for _, verdict := range anyVerdict {
			if err := breakAfterOneYes(t, verdict, reason); !errors.Is(err, reason) {
				t.Errorf("verdict %d: got error %v, want %v", verdict, err, reason)
			}
		}
	}
}

func TestAnAnswerThatIsntAVerdictIsAnError(t *testing.T) {
	for _, verdict := range []Verdict{-1, 0, Unknown + 1, 256 + Deliverable} {
		err := breakAfterOneYes(t, verdict, nil)
		if err == nil || !strings.Contains(err.Error(), "isn't a Verdict") {
			t.Errorf("verdict %d: got error %v", verdict, err)
		}
	}
}

func TestATimeoutErrorNeitherConfirmsNorRefuses(t *testing.T) {
	for _, reason := range []error{
		context.DeadlineExceeded,
		httpError(&net.OpError{Op: "dial", Net: "tcp", Err: syscall.ETIMEDOUT}),
		httpError(fmt.Errorf("retrying: %w", context.DeadlineExceeded)), // Its own Timeout is false.

		// This is net/http's error when a connection's deadline passes partway through the headers.
		httpError(fmt.Errorf("transport connection broken: %w", &net.OpError{Op: "read", Err: os.ErrDeadlineExceeded})),
	} {
		for _, verdict := range anyVerdict {
			t.Run(fmt.Sprintf("%v/verdict %d", reason, verdict), func(t *testing.T) {
				plan, err := Allocate(t.Context(), twoWards(), slowPast(8, always(verdict, reason)))
				expectPlan(t, plan, err, Plan{{"a", 2, TimedOut, 80, 0}, {"b", 6, HeldBack, 40, 0}})
			})
		}
	}
}

func TestOnlyAnErrorsCauseDecidesWhetherItsATimeout(t *testing.T) {
	timeouts := []error{
		context.DeadlineExceeded, os.ErrDeadlineExceeded, syscall.ETIMEDOUT, &net.DNSError{IsTimeout: true},
	}
	others := []error{errors.New("no map"), context.Canceled, &net.DNSError{IsTemporary: true}}
	for errno := syscall.Errno(1); errno < 134; errno++ {
		if errno != syscall.ETIMEDOUT {
			others = append(others, errno)
		}
	}

	for _, cause := range timeouts {
		for _, reason := range everyWrapping(cause, 3) {
			plan, err := Allocate(t.Context(), twoWards(), slowPast(8, failsWith(reason)))
			expectPlan(t, plan, err, Plan{{"a", 2, TimedOut, 80, 0}, {"b", 6, HeldBack, 40, 0}})
		}
	}
	for _, cause := range others {
		for _, reason := range everyWrapping(cause, 3) {
			if err := breakAfterOneYes(t, 0, reason); !errors.Is(err, reason) {
				t.Errorf("got error %v, want %v", err, reason)
			}
		}
	}
}
