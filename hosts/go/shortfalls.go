package fairloads

import "errors"

// A Shortfall is what one neighborhood carries forward from a day with no plan.
type Shortfall struct {
	Name string
	// ShortfallLiters is its request plus its earlier shortfall, so it replaces the earlier one.
	ShortfallLiters int64
	// LifelineGapLiters is how far its stored water is below the lifeline, or 0. Don't carry it forward.
	LifelineGapLiters int64
}

// Shortfalls returns a Shortfall for each neighborhood, in the request's order, if err is or wraps
// Allocate's error for a valid request that got no plan. Otherwise it returns nil.
func Shortfalls(err error) []Shortfall {
	var outermost *searchError
	if !errors.As(err, &outermost) {
		return nil
	}
	return outermost.shortfalls
}

// A searchError wraps every error that a search ends with. With a plan it has no shortfalls, but it
// still has to hide any in the planner's error, which may come from another call of Allocate.
type searchError struct {
	error
	shortfalls []Shortfall
}

func (e *searchError) Unwrap() error { return e.error }
