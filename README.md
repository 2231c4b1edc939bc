# Fair loads for water tankers

A Go library for when there are more requests than tankers. It gives each load to the neighborhood
with the least water per resident, and asks your route planner which sets of loads can really be
delivered. You get whole loads for each neighborhood, what stopped it from having more, and the
shortfall to carry forward. Set a lifeline, and everyone is brought up to it before old shortfalls
are repaid. The rules are written in Stet, and the Go package is in hosts/go.

## Build it and try it
You need Stet, Go 1.24 or later, and a C compiler.

    stet release fairloads.stet --lib c -o hosts/go/lib
    cd hosts/go
    go run ./cmd/dispatch    # plans three days with a toy route planner
    go test ./...

To use it from your own module, with the path of this folder for DIR:

    go mod edit -require fairloads@v0.0.0 -replace fairloads=DIR/hosts/go

`go mod vendor` copies the built library too, so run it after `stet release`, and again after each new
one. Your module then builds without this folder or Stet, on the same kind of machine.

```go
package main

import (
	"context"
	"fmt"
	"log"
	"time"

	"fairloads"
)

// Your route planner goes here. loads[i] is the total proposed for neighborhood i.
func planner(ctx context.Context, loads []int64) (fairloads.Verdict, error) {
	if loads[0]+loads[1] > 5 {
		return fairloads.Undeliverable, nil
	}
	return fairloads.Deliverable, nil // Or fairloads.Unknown, if it ran out of time.
}

func main() {
	plan, err := fairloads.Allocate(context.Background(), fairloads.Request{
		LoadLiters:                9000,
		LifelineLitersPerResident: 20,
		CheckTimeout:              30 * time.Second,
		Neighborhoods: []fairloads.Neighborhood{
			{Name: "Vyasarpadi", Residents: 1800, CapacityLiters: 30000, RequestedLiters: 45000},
			{Name: "Velachery", Residents: 1000, CapacityLiters: 80000, RequestedLiters: 25000, StoredLiters: 6000},
		},
	}, planner)
	if plan == nil {
		for _, owed := range fairloads.Shortfalls(err) {
			fmt.Printf("%s: no plan, %d L short, %d L below the lifeline\n",
				owed.Name, owed.ShortfallLiters, owed.LifelineGapLiters)
		}
		log.Fatal(err)
	}
	if err != nil {
		log.Print("the plan is confirmed, but unfinished: ", err)
	}
	for _, share := range plan {
		fmt.Printf("%s: %d loads, %s, %d L short, %d L below the lifeline\n",
			share.Name, share.Loads, share.Stop, share.ShortfallLiters, share.LifelineGapLiters)
	}
}
```
```text
Vyasarpadi: 3 loads, storage full, 18000 L short, 9000 L below the lifeline
Velachery: 2 loads, refused by the planner, 7000 L short, 0 L below the lifeline
```

## How it decides
- **Order.** The next load goes to the worst served. That's whoever has the least
  (stored + allocated − shortfall) / residents, and in a tie the one that's listed first. If you set
  a lifeline, those below it come before all others, starting with the fewest whole quarters of it.
- **Limits.** A neighborhood gets at most its request plus its shortfall, rounded up to whole loads,
  and only loads that fit in its tanks now. What it doesn't get is its next `ShortfallLiters`.
- **Requests are trusted,** so work them all out by one standard, such as liters per resident. In a
  long shortage, a neighborhood that asks for much less than the rest may get almost nothing. Stored
  water doesn't count against a shortfall, so one that keeps asking while its tanks are full is owed
  all of that, and without a lifeline can later go ahead of one that's dry.
- **Names.** A request in which two neighborhoods have exactly the same name is refused with
  `ErrBadRequest`, so give two places with one name different labels. Other spellings, such as
  "Saidapet" and "saidapet", aren't detected, and empty names aren't compared. A neighborhood that's
  listed twice in either way counts as two, and can be sent more than it can store.
- **Checks.** If everything can be delivered, that takes one check. Otherwise loads are tried in
  batches, and each refused neighborhood costs at least one check. Sharing 10,000 loads among 200
  wards took 165 checks when only the fleet's size was the limit, and about 1,750 when each ward had
  a limit of its own. The library's own time grows with loads × neighborhoods, and was 6 ms there.
- **Timeouts.** A batch that times out is split. If the check of a single load times out twice, no
  more loads are added, since that neighborhood may still be next. The one exception is for others
  that are below the lifeline. Set `PassOverTimeouts` to go on with all the others. Do that if your
  planner can seldom prove that a set is undeliverable. Set a `CheckTimeout` even if your context
  has a deadline, or the first check, which is the largest, can use up all the time.
- **No plan.** If the planner confirms nothing, for whatever reason, the plan is nil and the error is
  `ErrNothingConfirmed`. `Shortfalls(err)` then has each neighborhood's name and its next
  `ShortfallLiters`, in the request's order. That's its request plus its earlier shortfall, so don't
  add either again. Beside it is its `LifelineGapLiters`, from stored water alone. The list is nil
  for a bad request, and for an error that comes with a plan.
- **Errors.** With `errors.Is`, `ErrBadRequest` and `ErrNothingConfirmed` describe only the call that
  you made, even if your planner returns the error of an allocation of its own. `errors.Is` and
  `errors.As` still find any other cause in your planner's error.

| `Stop` | Why it didn't get another load |
|-|-|
| `RequestMet` | Its request and shortfall are covered. |
| `StorageFull` | Another load wouldn't fit on top of its stored water and its loads. |
| `TanksTooSmall` | It's owed water, but its capacity is less than one load. It may be dry, and will never get a load of this size. |
| `Refused` | The planner said that its next load is undeliverable. **Only this shows a shortage.** |
| `TimedOut` | The check of its next load timed out. |
| `HeldBack` | A worse-served neighborhood's check timed out. It isn't below the lifeline. |
| `Interrupted` | The context ended or the planner failed, and `Allocate` also returned that error. |
| `OutOfChecks` | It was still waiting when your `CheckLimit` was reached. Its next load may be deliverable. |

## The lifeline
In a long shortage, old shortfalls outweigh today's thirst. To prevent that, set
`LifelineLitersPerResident`. A neighborhood is *below the lifeline* while its stored water and its
loads so far come to less than that times its residents. Exactly at it isn't below, and shortfalls
don't count. At 0, which is the default, nobody is below it.
- **Those below it go first,** starting with the fewest *whole quarters* of their own lifeline in
  stored water and loads so far: 0, 1, 2 or 3. Exactly a quarter counts as one, a quarter isn't
  rounded to whole liters, and shortfalls don't count toward it. A tie goes by the ordinary order
  above, where they do count. Quarters are counted again after each load, and each neighborhood joins
  the others as soon as a load brings it up to the lifeline.
- **It doesn't raise anyone's limit.** What's owed and what fits still limit the loads. One that's
  below it and can't take a load, or is refused one, holds nobody up.
- **They go on after a timeout.** Once a single load has timed out twice, the others that are below
  the lifeline go on in order, until each reaches it or is stopped. A further refusal, or a load that
  times out twice, stops only its own neighborhood. Nobody at or above it gets another load, unless
  you set `PassOverTimeouts`. So a planner that keeps timing out can cost two checks or more for each
  one below the lifeline. Set a `CheckLimit`, or give your context a deadline, to limit the search.
- **`LifelineGapLiters`** is how far a neighborhood is still below it once the plan's loads arrive,
  or 0. Use it to send cans and small trucks. It's never added to a shortfall, and doesn't show that
  tankers were short.
- **A bad lifeline** is refused with `ErrBadRequest`: one that's negative, or whose product with a
  neighborhood's residents doesn't fit in an int64. The error names the first such neighborhood.

This order has two limits:
- Water that can't be drawn still counts if you report it. A quarter of the lifeline of it can keep a
  neighborhood waiting, so leave it out of both `StoredLiters` and `CapacityLiters`.
- If there aren't loads enough to bring everyone up to one quarter, a newcomer can wait a long time,
  unless you start it with a shortfall per resident like the others'.

## Limiting the checks
Loads are often final long before the search ends, since it goes on to ask about each neighborhood's
next load. Set `CheckLimit` to the most times that your planner may be called. Every call counts,
including a second try after a timeout. At 0, which is the default, there's no limit, and a negative
one is refused with `ErrBadRequest`.
- **Up to the limit, nothing changes.** The checks are the same, in the same order. A search that
  finishes on its last allowed check is simply finished.
- **Reaching it gives you the plan so far, and no error.** Each neighborhood that was still waiting
  is `OutOfChecks`, and the rest keep their stops. Shortfalls and gaps are worked out as usual.
- **But there's no plan if the planner has confirmed nothing by then,** since a plan is always a set
  that it confirmed. You get `ErrNothingConfirmed` and `Shortfalls(err)`, as on any day with no plan.
  The first check is of all that's wanted and fits, so a limit of 1 ends that way in any shortage.
  Larger limits can too. Among 200 neighborhoods, a limit of 9 did when the planner couldn't reach
  the worst served.
- **A small limit can leave tankers idle,** even while a neighborhood is below the lifeline.
  `OutOfChecks` doesn't show a shortage.
- If your planner fails or your context ends during the last allowed check, the plan, the stops and
  the error are what they'd be with no limit.

## What's proved
These hold of the Stet library for every input and whatever the planner answers, even if the search
is stopped early. A *proposal* is a set of loads that it hands to the Go code, for your planner to
check.
- A plan's loads are exactly a set that the planner confirmed, and no confirmed load is left out.
- There's a plan if the planner confirmed any set. The search only gives up without one at your limit
  on checks, or once even the set with no loads has been refused or has timed out twice.
- Nobody gets more than they can store, or a whole load more than they're owed.
- Nobody gets a load ahead of a worse-served neighborhood that wants one and has room for it, unless
  the planner refused that one's next load, or it timed out. One that timed out is only passed by
  loads for those below the lifeline, unless you chose to pass over it.
- While a neighborhood with less than a quarter of its lifeline is still in line, the next load never
  goes to one that has more water per resident once shortfalls are counted.
- Nobody at or above the lifeline gets a load while a neighborhood below it is owed one and has room,
  unless the planner refused that load, or it timed out and you chose to pass over it.
- `Refused` means that the planner really answered "undeliverable" to that neighborhood's next load,
  in a set whose other loads were all ahead of it in line and are all in the plan. `TimedOut` means
  that one and the same such set timed out twice. Either way, the load was wanted and would have fit.
- `RequestMet` and `StorageFull` are true too. One that's `HeldBack` is at or above the lifeline
  once its loads arrive, and a worse-served neighborhood is `TimedOut`. A finished search leaves
  nobody `Interrupted`.
- An empty tank is never called full: `StorageFull` means that there's water in it once the plan's
  loads have arrived. The stop is `TanksTooSmall` exactly when water is owed and the capacity is less
  than one load.
- Each shortfall is the request plus the earlier shortfall, less what's delivered, and at least 0.
  With no plan, it's all of both.
- Each gap is the lifeline times the residents, less what's stored and delivered, and at least 0.
  With no plan, only what's stored counts.
- Each proposal keeps every confirmed load and adds at least one. The only exception is the set with
  no loads, which is proposed when nothing is confirmed and there's no load left to try.
- A refusal is never forgotten: no later proposal has all the loads of a set that was refused.
- The search ends. At the very worst it takes four checks for each load that's wanted and would fit,
  and two more.
- There are never more proposals than your limit on checks, counting second tries.
- Given the same answers, a search with a limit makes the same proposals as one without, up to the
  limit. If it fits within the limit, its plan, shortfalls and gaps are exactly the same. If not,
  they're those of a search that's interrupted there, with `OutOfChecks` in place of `Interrupted`.
  Nobody is `OutOfChecks` before the limit is reached.
- Names and figures are accepted exactly when a load is at least one liter, no name but the empty one
  is repeated, and each neighborhood has a resident, no negative liters, no more stored than its
  capacity, and a request and a shortfall whose sum fits in an int64. The lifeline has to be at
  least 0, and its product with each one's residents has to fit too. The limit on checks has to
  be at least 0.
- A repeated name is only reported if the load size and each neighborhood's figures are good, and
  it's the first repeat in the list. A bad lifeline is only reported if the names are good too, and
  an overflow is given for the first neighborhood that has one. A negative limit is only reported if
  the lifeline is good as well.
- No arithmetic overflows, and no call panics or runs forever.

### Where the proofs stop
- It's **assumed** that a set that was refused doesn't become deliverable when loads are added to it.
  A refused neighborhood isn't asked about again. So if your planner refuses a set for being too
  small, or for leaving a tanker half empty, you can be told of a shortage that isn't there.
- They take each entry in the list to have tanks of its own. Only an exact repeat of a name is caught.
- They're about the figures and verdicts that reach the Stet library, and the results that leave it.
  **None of the Go code is proved,** and it's Go that decides which answers count as timeouts.
- They don't say how many loads a search has given out when it reaches your limit. It may be none.
- They don't cover time or memory. `Allocate` waits for a planner that ignores its context.
- The Go code mustn't pass on an answer once the search has ended. That's **checked at run time**.

### What's only tested
- That batches take far fewer checks than the limit above, also after a timeout.
- That the loads equal those of a plain model that asks about one load at a time. So do the stops,
  shortfalls and gaps, also when some checks always time out.
- That a year of deep shortage, with a lifeline, is shared evenly per resident, whatever the
  neighborhoods' sizes, and even if some always report a little water.
- Which reason is given for a rejected figure.
- The Go package:
  - Figures of every size reach the library and come back exactly, judged by a second plain model.
  - Names reach the library byte for byte, even if they aren't UTF-8. Plans and shortfalls have them
    as they were when `Allocate` was called.
  - A refusal that comes after its check's deadline is a timeout, and so is a timeout error, however
    it's wrapped. Other errors that come in time reach the caller, with the plan so far. One that
    comes late counts as a timeout, and isn't reported.
  - An error tests as `ErrBadRequest` exactly when your own request was refused, and as
    `ErrNothingConfirmed` exactly when your planner confirmed nothing for a valid one.
  - If the caller's context ends during a check, the planner is told, and only a yes still counts.
  - The planner is called once for each proposal, so never more often than the limit. A failure or
    an ended context in the last allowed check is reported as it is with no limit.
  - Whenever it returns from a valid request, what's still owed and the gaps are in the plan or in
    the error, and never in both. A planner's panic reaches the caller, with neither.
  - The example above builds from a vendored copy alone, and prints what's shown.
  - Any number of goroutines may call `Allocate` at once.
  - However a call ends, it leaves no bad pointer for Go's garbage collector.
  - Each call frees its memory however it ends, and memory doesn't grow with the checks. These tests
    need glibc 2.33 or later, and are skipped elsewhere.
