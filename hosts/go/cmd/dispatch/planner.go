package main

import (
	"context"
	"slices"

	"fairloads"
)

type tanker struct {
	shiftMinutes int
	isNarrow     bool
}

// A route is the round trip from the filling point to one neighborhood.
type route struct {
	minutes      int
	isNarrowLane bool
}

// depot stands in for a real route planner. It has a route for each neighborhood.
type depot struct {
	tankers []tanker
	routes  []route
}

// check is a fairloads.Planner. It tries every way to fit the trips into the tankers' shifts.
func (d depot) check(ctx context.Context, loads []int64) (fairloads.Verdict, error) {
	var trips []route
	for i, count := range loads {
		trips = append(trips, slices.Repeat([]route{d.routes[i]}, int(count))...)
	}
	// The longest trips are the hardest to fit, so trying them first ends bad guesses sooner.
	slices.SortStableFunc(trips, func(a, b route) int { return b.minutes - a.minutes })

	switch {
	case fit(ctx, trips, slices.Clone(d.tankers)):
		return fairloads.Deliverable, nil
	case ctx.Err() != nil:
		return fairloads.Unknown, nil
	default:
		return fairloads.Undeliverable, nil
	}
}

// fit reports whether it found a tanker for each trip, in what's left of their shifts.
func fit(ctx context.Context, trips []route, tankers []tanker) bool {
	if len(trips) == 0 {
		return true
	}
	trip := trips[0]
	for i, t := range tankers {
		canGo := t.shiftMinutes >= trip.minutes && (t.isNarrow || !trip.isNarrowLane)
		if !canGo || slices.Contains(tankers[:i], t) || ctx.Err() != nil {
			continue
		}
		tankers[i].shiftMinutes -= trip.minutes
		if fit(ctx, trips[1:], tankers) {
			return true
		}
		tankers[i] = t
	}
	return false
}
