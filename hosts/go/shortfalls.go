package fairloads

// A Shortfall is what one neighborhood carries forward from a day with no plan.
type Shortfall struct {
	Name string
	// ShortfallLiters is its request plus its earlier shortfall, so it replaces the earlier one.
	ShortfallLiters int64
}

// Shortfalls returns the shortfalls that an error from Allocate carries.
func Shortfalls(err error) []Shortfall {
	return nil
}
