// Dispatch plans three days of deliveries for five neighborhoods, with made-up figures.
package main

import (
	"context"
	"fmt"
	"io"
	"log"
	"os"
	"text/tabwriter"
	"time"

	"fairloads"
)

const (
	loadLiters        = 9000
	litersPerResident = 25 // What each resident asks for and uses in a day.
	lifelineLiters    = 20 // What each resident gets before anyone's shortfall is repaid.
)

func main() {
	if err := dispatch(context.Background(), os.Stdout); err != nil {
		log.Fatal(err)
	}
}

func dispatch(ctx context.Context, out io.Writer) error {
	neighborhoods := []fairloads.Neighborhood{
		{Name: "Vyasarpadi", Residents: 1800, CapacityLiters: 90000, ShortfallLiters: 18000},
		{Name: "Triplicane", Residents: 1400, CapacityLiters: 60000, StoredLiters: 4000},
		{Name: "Kannagi Nagar", Residents: 2000, CapacityLiters: 30000, StoredLiters: 2000},
		{Name: "Velachery", Residents: 1000, CapacityLiters: 80000, StoredLiters: 30000},
		{Name: "Saidapet", Residents: 350, CapacityLiters: 20000},
	}
	planner := depot{
		tankers: []tanker{{shiftMinutes: 480}, {shiftMinutes: 480}, {shiftMinutes: 180, isNarrow: true}},
		routes:  []route{{90, false}, {60, true}, {120, false}, {90, false}, {60, false}},
	}

	for day := 1; day <= 3; day++ {
		for i := range neighborhoods {
			neighborhoods[i].RequestedLiters = neighborhoods[i].Residents * litersPerResident
		}
		request := fairloads.Request{
			LoadLiters:                loadLiters,
			Neighborhoods:             neighborhoods,
			CheckTimeout:              10 * time.Second,
			LifelineLitersPerResident: lifelineLiters,
		}
		plan, err := fairloads.Allocate(ctx, request, planner.check)
		if err != nil {
			return fmt.Errorf("day %d: %w", day, err)
		}
		if err := printPlan(out, day, plan); err != nil {
			return err
		}

		// The loads arrive, the day's water is used, and what's still owed is carried forward.
		for i, share := range plan {
			n := &neighborhoods[i]
			n.StoredLiters = max(0, n.StoredLiters+share.Loads*loadLiters-n.Residents*litersPerResident)
			n.ShortfallLiters = share.ShortfallLiters
		}
	}
	return nil
}

func printPlan(out io.Writer, day int, plan fairloads.Plan) error {
	table := tabwriter.NewWriter(out, 0, 0, 2, ' ', 0)
	fmt.Fprintf(table, "Day %d\tLoads\tShortfall\tLifeline gap\tWhy no more\n", day)
	for _, share := range plan {
		fmt.Fprintf(table, "%s\t%5d\t%7d L\t%10d L\t%s\n",
			share.Name, share.Loads, share.ShortfallLiters, share.LifelineGapLiters, share.Stop)
	}
	fmt.Fprintln(table)
	return table.Flush()
}
