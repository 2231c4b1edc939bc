# Fair loads for water tankers

A Go library for when there are more requests than tankers. It gives each load to the neighborhood
with the least water per resident, and asks your route planner which sets of loads can really be
delivered. You get whole loads for each neighborhood, what stopped it from having more, and the
shortfall to carry forward. The rules are written in Stet, and the Go package is in hosts/go.

## Build it and try it
You need Stet, Go 1.24 or later, and a C compiler.

    stet release fairloads.stet --lib c -o hosts/go/lib
    cd hosts/go
    go run ./cmd/dispatch    # plans three days with a toy route planner
    go test ./...

To use it from your own module, with the path of this folder for DIR:

    go mod edit -require fairloads@v0.0.0 -replace fairloads=DIR/hosts/go

```go
package main

import (
	"context"
	"fmt"
	"log"
	"time"

	"fairloads"
)

// Your route planner goes here. loads[i] is the total proposed for neighborhood i.
func planner(ctx context.Context, loads []int64) (fairloads.Verdict, error) {
	if loads[0]+loads[1] > 5 {
		return fairloads.Undeliverable, nil
	}
	return fairloads.Deliverable, nil // Or fairloads.Unknown, if it ran out of time.
}

func main() {
	plan, err := fairloads.Allocate(context.Background(), fairloads.Request{
		LoadLiters:   9000,
		CheckTimeout: 30 * time.Second,
		Neighborhoods: []fairloads.Neighborhood{
			{Name: "Vyasarpadi", Residents: 1800, CapacityLiters: 30000, RequestedLiters: 45000},
			{Name: "Velachery", Residents: 1000, CapacityLiters: 80000, RequestedLiters: 25000, StoredLiters: 6000},
		},
	}, planner)
	if plan == nil {
		for _, owed := range fairloads.Shortfalls(err) {
			fmt.Printf("%s: no plan, %d L short\n", owed.Name, owed.ShortfallLiters)
		}
		log.Fatal(err)
	}
	if err != nil {
		log.Print("the plan is confirmed, but unfinished: ", err)
	}
	for _, share := range plan {
		fmt.Printf("%s: %d loads, %s, %d L short\n", share.Name, share.Loads, share.Stop, share.ShortfallLiters)
	}
}
```
```text
Vyasarpadi: 3 loads, storage full, 18000 L short
Velachery: 2 loads, refused by the planner, 7000 L short
```

## How it decides
- **Order.** The next load goes to whoever has the least (stored + allocated − shortfall) / residents.
- **Limits.** A neighborhood gets at most its request plus its shortfall, rounded up to whole loads,
  and only loads that fit in its tanks now. What it doesn't get is its next `ShortfallLiters`.
- **Requests are trusted,** so work them all out by one standard, such as liters per resident. In a
  long shortage, a neighborhood that asks for much less than the rest may get almost nothing. Stored
  water doesn't count against a shortfall, so one that keeps asking while its tanks are full is owed
  all of that, and can later go ahead of one that's dry.
- **Names.** A request in which two neighborhoods have exactly the same name is refused with
  `ErrBadRequest`, so give two places with one name different labels. Other spellings, such as
  "Saidapet" and "saidapet", aren't detected, and empty names aren't compared. A neighborhood that's
  listed twice in either way counts as two, and can be sent more than it can store.
- **Checks.** If everything can be delivered, that takes one check. Otherwise loads are tried in
  batches, and each refused neighborhood costs at least one check. Sharing 10,000 loads among 200
  wards took 165 checks when only the fleet's size was the limit, and about 1,750 when each ward had
  a limit of its own. The library's own time grows with loads × neighborhoods, and was 8 ms there.
- **Timeouts.** A batch that times out is split. If the check of a single load times out twice, no
  more loads are added, since that neighborhood may still be next. Set `PassOverTimeouts` to go on
  with the others. Do that if your planner can seldom prove that a set is undeliverable. Set a
  `CheckTimeout` even if your context has a deadline, or the first check, which is the largest, can
  use up all the time.
- **No plan.** If the planner confirms nothing, for whatever reason, the plan is nil and the error is
  `ErrNothingConfirmed`. `Shortfalls(err)` then has each neighborhood's name and its next
  `ShortfallLiters`, in the request's order. That's its request plus its earlier shortfall, so don't
  add either again. It's nil for a bad request, and for an error that comes with a plan.

| `Stop` | Why it didn't get another load |
|-|-|
| `RequestMet` | Its request and shortfall are covered. |
| `StorageFull` | Another load wouldn't fit on top of its stored water and its loads. |
| `TanksTooSmall` | It's owed water, but its capacity is less than one load. It may be dry, and will never get a load of this size. |
| `Refused` | The planner said that its next load is undeliverable. **Only this shows a shortage.** |
| `TimedOut` | The check of its next load timed out. |
| `HeldBack` | A worse-served neighborhood's check timed out. |
| `Interrupted` | The context ended or the planner failed, and `Allocate` also returned that error. |

## What's proved
These hold of the Stet library for every input and whatever the planner answers, even if the search
is stopped early.
- A plan's loads are exactly a set that the planner confirmed, and no confirmed load is left out.
  There's a plan if it confirmed any. A search only finishes with no plan once the set with no loads
  has been refused, or has timed out twice.
- Nobody gets more than they can store, or a whole load more than they're owed.
- Nobody gets a load ahead of a worse-served neighborhood that wants one and has room for it, unless
  the planner refused that one's next load, or it timed out and you chose to pass over it.
- `Refused` means that the planner really answered "undeliverable" to that neighborhood's next load,
  in a set whose other loads were all ahead of it in line and are all in the plan. `TimedOut` means
  that one and the same such set timed out twice. Either way, the load was wanted and would have fit.
- `RequestMet` and `StorageFull` are true too. Nobody is `HeldBack` unless another is `TimedOut`, and
  a finished search leaves nobody `Interrupted`.
- An empty tank is never called full: `StorageFull` means that there's water in it once the plan's
  loads have arrived. The stop is `TanksTooSmall` exactly when water is owed and the capacity is less
  than one load.
- Each shortfall is the request plus the earlier shortfall, less what's delivered, and at least 0.
  With no plan, it's all of both.
- Each proposal keeps every confirmed load and adds at least one. The only exception is the set with
  no loads, which is proposed when nothing is confirmed and there's no load left to try.
- A refusal is never forgotten: no later proposal has all the loads of a set that was refused.
- The search ends. At the very worst it takes four checks for each load that's wanted and would fit,
  and two more.
- Names and figures are accepted exactly when a load is at least one liter, no name but the empty one
  is repeated, and each neighborhood has a resident, no negative liters, no more stored than its
  capacity, and a request and a shortfall whose sum fits in an int64.
- A repeated name is only reported if all the figures are good, and it's the first repeat in the list.
- No arithmetic overflows, and no call panics or runs forever.

### Where the proofs stop
- It's **assumed** that a set that was refused doesn't become deliverable when loads are added to it.
  A refused neighborhood isn't asked about again. So if your planner refuses a set for being too
  small, or for leaving a tanker half empty, you can be told of a shortage that isn't there.
- They take each entry in the list to have tanks of its own. Only an exact repeat of a name is caught.
- They're about the figures and verdicts that reach the Stet library, and the results that leave it.
  **None of the Go code is proved,** and it's Go that decides which answers count as timeouts.
- They don't cover time or memory. `Allocate` waits for a planner that ignores its context.
- That a finished search is given no more answers is **checked at run time**.

### What's only tested
- That batches take far fewer checks than the limit above, also after a timeout.
- That the loads equal those of a plain model that asks about one load at a time.
- Which reason is given for a rejected figure.
- The Go package:
  - Figures of every size reach the library and come back exactly, judged by a second plain model.
  - Names reach the library byte for byte, even if they aren't UTF-8. Plans and shortfalls have them
    as they were when `Allocate` was called.
  - A refusal that comes after its check's deadline is a timeout, and so is a timeout error, however
    it's wrapped. Other errors that come in time reach the caller, with the plan so far.
  - If the caller's context ends during a check, the planner is told, and only a yes still counts.
  - Whenever it returns from a valid request, what's still owed is in the plan or in the error, and
    never in both. A planner's panic reaches the caller, with neither.
  - Any number of goroutines may call `Allocate` at once.
  - However a call ends, it leaves no bad pointer for Go's garbage collector.
  - Each call frees its memory however it ends, and memory doesn't grow with the checks. These tests
    need glibc 2.33 or later, and are skipped elsewhere.
