package fairloads

// #cgo LDFLAGS: ${SRCDIR}/lib/libfairloads.a
// #include <stdlib.h>
// #include "lib/fairloads.h"
//
// typedef struct {
//   fairloads_Heap heap;
//   fairloads_SearchOrBadRequest search;
//   fairloads_IntListOrNone proposal;
//   bool is_out_of_checks;
//   fairloads_PlanOrNone plan;
//   fairloads_IntList shortfalls;
//   fairloads_IntList gaps;
// } workspace;
import "C"

import (
	"embed"
	"fmt"
	"runtime"
	"slices"
	"unsafe"
)

// Go doesn't track what cgo reads from a subfolder. Embedding it makes Go's cache notice a new build,
// and makes `go mod vendor` copy it. The linker leaves the unused copy out of the program.
//
//go:embed lib
var _ embed.FS

var verdicts = map[Verdict]C.fairloads_Verdict{
	Deliverable:   C.fairloads_Verdict_deliverable,
	Undeliverable: C.fairloads_Verdict_undeliverable,
	Unknown:       C.fairloads_Verdict_timed_out,
}

var stops = map[C.fairloads_Stop]Stop{
	C.fairloads_Stop_request_met:     RequestMet,
	C.fairloads_Stop_storage_full:    StorageFull,
	C.fairloads_Stop_tanks_too_small: TanksTooSmall,
	C.fairloads_Stop_refused:         Refused,
	C.fairloads_Stop_timed_out:       TimedOut,
	C.fairloads_Stop_held_back:       HeldBack,
	C.fairloads_Stop_interrupted:     Interrupted,
	C.fairloads_Stop_out_of_checks:   OutOfChecks,
}

var flaws = map[C.fairloads_Flaw]string{
	C.fairloads_Flaw_no_residents:         "it needs at least one resident",
	C.fairloads_Flaw_negative_liters:      "liters can't be negative",
	C.fairloads_Flaw_stored_over_capacity: "it stores more than its capacity",
	C.fairloads_Flaw_owed_overflows:       "its request and shortfall together overflow an int64",
}

// search is the Stet library's Search, for one call of Allocate.
type search struct {
	// All that the library writes to is here, in C's memory. A result that's none has stale addresses
	// in its pointer fields, so in a Go variable it would crash the garbage collector.
	c             *C.workspace
	handle        *C.fairloads_Search // This points into c.
	neighborhoods []Neighborhood
}

func newSearch(request Request) (*search, error) {
	var names runtime.Pinner // The library copies them, so they're only pinned for this call.
	defer names.Unpin()
	figures := make([]C.fairloads_Neighborhood, len(request.Neighborhoods))
	for i, n := range request.Neighborhoods {
		name := unsafe.StringData(n.Name)
		names.Pin(name)
		figures[i] = C.fairloads_Neighborhood{
			name:             C.fairloads_U8List{data: (*C.uint8_t)(name), size: C.size_t(len(n.Name))},
			residents:        C.int64_t(n.Residents),
			capacity_liters:  C.int64_t(n.CapacityLiters),
			stored_liters:    C.int64_t(n.StoredLiters),
			requested_liters: C.int64_t(n.RequestedLiters),
			shortfall_liters: C.int64_t(n.ShortfallLiters),
		}
	}
	slice := C.fairloads_NeighborhoodSlice{data: unsafe.SliceData(figures), size: C.size_t(len(figures))}
	onTimeout := C.fairloads_OnTimeout(C.fairloads_OnTimeout_halt)
	if request.PassOverTimeouts {
		onTimeout = C.fairloads_OnTimeout_pass_over
	}

	s := &search{
		c:             (*C.workspace)(C.calloc(1, C.sizeof_workspace)),
		neighborhoods: slices.Clone(request.Neighborhoods),
	}
	loadLiters, lifeline := C.int64_t(request.LoadLiters), C.int64_t(request.LifelineLitersPerResident)
	limit, timeout := C.int64_t(request.CheckLimit), C.int64_t(request.CheckTimeout)
	result := &s.c.search
	err := call(func() C.fairloads_TryStatus {
		return C.fairloads_try_Search_new(&s.c.heap, loadLiters, slice, onTimeout, lifeline, limit, timeout, result)
	})
	if err == nil && result.kind == C.fairloads_SearchOrBadRequest_failed {
		err = s.badRequest((*C.fairloads_BadRequest)(unsafe.Pointer(&result.anon0)))
	}
	if err != nil {
		s.close()
		return nil, err
	}
	s.handle = (*C.fairloads_Search)(unsafe.Pointer(&result.anon0))
	return s, nil
}

// badRequest puts a fault into words. Request.new, in request.stet, decides which one is reported.
func (s *search) badRequest(problem *C.fairloads_BadRequest) error {
	details := unsafe.Pointer(&problem.anon0)
	switch problem.kind {
	case C.fairloads_BadRequest_negative_check_timeout:
		return fmt.Errorf("%w: CheckTimeout can't be negative", ErrBadRequest)
	case C.fairloads_BadRequest_load_size:
		return fmt.Errorf("%w: a load has to be at least one liter", ErrBadRequest)
	case C.fairloads_BadRequest_neighborhood:
		bad := (*C.fairloads_BadNeighborhood)(details)
		return s.badNeighborhood(bad.index, flaws[bad.flaw])
	case C.fairloads_BadRequest_repeated_name:
		at := (*C.fairloads_Repeat)(details)
		name := s.neighborhoods[at.first].Name
		return fmt.Errorf("%w: neighborhoods %d and %d are both named %q", ErrBadRequest, at.first, at.second, name)
	case C.fairloads_BadRequest_negative_lifeline:
		return fmt.Errorf("%w: the lifeline can't be negative", ErrBadRequest)
	case C.fairloads_BadRequest_lifeline_overflows:
		return s.badNeighborhood(*(*C.int64_t)(details), "the lifeline times its residents overflows an int64")
	case C.fairloads_BadRequest_negative_check_limit:
		return fmt.Errorf("%w: CheckLimit can't be negative", ErrBadRequest)
	default:
		return ErrBadRequest // A fault that has no words here yet is still refused.
	}
}

func (s *search) badNeighborhood(index C.int64_t, why string) error {
	return fmt.Errorf("%w: neighborhood %d (%q): %s", ErrBadRequest, index, s.neighborhoods[index].Name, why)
}

func (s *search) close() {
	C.fairloads_free_heap(&s.c.heap)
	C.free(unsafe.Pointer(s.c))
}

// A searchState says whether there's another check to make, or why not.
type searchState int

const (
	proposing searchState = iota + 1
	finished
	outOfChecks // The limit was reached while somebody was still waiting.
)

// next returns the search's state, and while it's proposing, a copy of the loads to check.
func (s *search) next() (searchState, []int64, error) {
	loads, ok, err := s.proposal()
	if ok || err != nil {
		return proposing, loads, err
	}
	isOut, err := s.isOutOfChecks()
	if isOut {
		return outOfChecks, nil, err
	}
	return finished, nil, err
}

// proposal returns a copy of the loads to check next, or false if there are no more checks to make.
func (s *search) proposal() ([]int64, bool, error) {
	result := &s.c.proposal
	err := call(func() C.fairloads_TryStatus {
		return C.fairloads_try_Search_proposal(&s.c.heap, s.handle, result)
	})
	if err != nil || !result.is_some {
		return nil, false, err
	}
	loads := slices.Clone(view(result.value))

	// There's one of these for each check, so it isn't left until the heap is freed.
	return loads, true, call(func() C.fairloads_TryStatus {
		return C.fairloads_try_drop_IntListOrNone(&s.c.heap, result)
	})
}

// isOutOfChecks reports whether the limit has been reached while somebody is still waiting.
func (s *search) isOutOfChecks() (bool, error) {
	result := &s.c.is_out_of_checks
	err := call(func() C.fairloads_TryStatus {
		return C.fairloads_try_Search_is_out_of_checks(&s.c.heap, s.handle, result)
	})
	return bool(*result), err
}

func (s *search) answer(verdict Verdict) error {
	return call(func() C.fairloads_TryStatus {
		return C.fairloads_try_Search_answer(&s.c.heap, s.handle, verdicts[verdict])
	})
}

// plan returns the plan so far, or nil if the planner has confirmed nothing.
func (s *search) plan(isInterrupted bool) (Plan, error) {
	result := &s.c.plan
	err := call(func() C.fairloads_TryStatus {
		return C.fairloads_try_Search_plan(&s.c.heap, s.handle, C.bool(isInterrupted), result)
	})
	if err != nil || !result.is_some {
		return nil, err
	}

	loads, shortfalls := view(result.value.loads), view(result.value.shortfall_liters)
	gaps := view(result.value.gap_liters)
	plan := make(Plan, len(loads))
	for i, stop := range unsafe.Slice(result.value.stops.data, result.value.stops.size) {
		plan[i] = Share{
			Name:              s.neighborhoods[i].Name,
			Loads:             loads[i],
			Stop:              stops[stop],
			ShortfallLiters:   shortfalls[i],
			LifelineGapLiters: gaps[i],
		}
	}
	return plan, nil
}

func (s *search) shortfalls() ([]Shortfall, error) {
	result := &s.c.shortfalls
	err := call(func() C.fairloads_TryStatus {
		return C.fairloads_try_Search_shortfalls(&s.c.heap, s.handle, result)
	})
	if err != nil {
		return nil, err
	}
	err = call(func() C.fairloads_TryStatus {
		return C.fairloads_try_Search_gaps(&s.c.heap, s.handle, &s.c.gaps)
	})
	if err != nil {
		return nil, err
	}

	shortfalls, gaps := make([]Shortfall, result.size), view(s.c.gaps)
	for i, liters := range view(*result) {
		shortfalls[i] = Shortfall{Name: s.neighborhoods[i].Name, ShortfallLiters: liters, LifelineGapLiters: gaps[i]}
	}
	return shortfalls, nil
}

// view reads a list where it lies, in the library's heap.
func view(list C.fairloads_IntList) []int64 {
	return unsafe.Slice((*int64)(unsafe.Pointer(list.data)), list.size)
}

// call makes one call of the library. Why a call stopped is kept by its thread, so it stays on one.
func call(try func() C.fairloads_TryStatus) error {
	runtime.LockOSThread()
	defer runtime.UnlockOSThread()

	if try() != C.fairloads_RETURNED {
		return fmt.Errorf("fairloads: the library stopped: %s", C.GoString(C.fairloads_stopped()))
	}
	return nil
}
