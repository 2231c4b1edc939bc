# Fair loads for water tankers

This Go library is for dispatchers who have more requests for water than their tankers can fill. It
gives each load to the worst-served neighborhood, and asks your route planner which sets of loads
can really be delivered. Each such question is a *check*. You get whole loads for each neighborhood,
the reason that it got no more, and its *shortfall*, which is the water that it's still owed.

In a long shortage, old shortfalls can outweigh today's thirst. So you can set a *lifeline*, which is
a number of liters per resident. Those with less than that are served before all the others.

## Build it
The rules are written in Stet, so you need Stet, Go 1.24 or later, and a C compiler.

    stet release fairloads.stet --lib c -o hosts/go/lib
    cd hosts/go
    go run ./cmd/dispatch    # plans three days with a toy route planner
    go test ./...

To use it from your own module, run this there, with the path of this folder for DIR:

    go mod edit -require fairloads@v0.0.0 -replace fairloads=DIR/hosts/go

`go mod vendor` copies the built library too, so run it after each `stet release`. Your module then
builds without this folder or Stet, on the same kind of machine.

## Plan a day, and carry its shortfalls to the next
The library remembers nothing, so you pass each day's shortfalls back with the next day's request.

```go
package main

import (
	"context"
	"errors"
	"fmt"
	"log"
	"time"

	"fairloads"
)

// Your route planner goes here. loads[i] is the total proposed for neighborhood i.
func fleet(trips int64) fairloads.Planner {
	return func(ctx context.Context, loads []int64) (fairloads.Verdict, error) {
		if loads[0]+loads[1] > trips {
			return fairloads.Undeliverable, nil
		}
		return fairloads.Deliverable, nil // Or fairloads.Unknown, if it ran out of time.
	}
}

func main() {
	// Set StoredLiters and RequestedLiters afresh each day. Here, both days start with dry tanks.
	town := []fairloads.Neighborhood{
		{Name: "Vyasarpadi", Residents: 1800, CapacityLiters: 30000, RequestedLiters: 45000},
		{Name: "Velachery", Residents: 1000, CapacityLiters: 80000, RequestedLiters: 25000},
	}
	for day, trips := range []int64{5, 8} {
		plan, err := fairloads.Allocate(context.Background(), fairloads.Request{
			LoadLiters:                9000,
			LifelineLitersPerResident: 20,
			CheckTimeout:              30 * time.Second,
			Neighborhoods:             town,
		}, fleet(trips))
		if errors.Is(err, fairloads.ErrBadRequest) {
			log.Fatal(err)
		} else if err != nil {
			log.Print(err) // If there's a plan too, it's confirmed but unfinished.
		}

		fmt.Println("Day", day+1)
		for i, share := range plan {
			fmt.Printf("%s: %d loads, %s, %d L short, %d L below the lifeline\n",
				share.Name, share.Loads, share.Stop, share.ShortfallLiters, share.LifelineGapLiters)
			town[i].ShortfallLiters = share.ShortfallLiters
		}
		for i, owed := range fairloads.Shortfalls(err) { // This is nil if there's a plan.
			town[i].ShortfallLiters = owed.ShortfallLiters
		}
	}
}
```
```text
Day 1
Vyasarpadi: 3 loads, storage full, 18000 L short, 9000 L below the lifeline
Velachery: 2 loads, refused by the planner, 7000 L short, 2000 L below the lifeline
Day 2
Vyasarpadi: 3 loads, storage full, 36000 L short, 9000 L below the lifeline
Velachery: 4 loads, request met, 0 L short, 0 L below the lifeline
```

### What you get back
`ShortfallLiters` is the request plus the earlier shortfall, less what's delivered, and at least 0.
It replaces the earlier one, so don't add either again. `LifelineGapLiters`, the *gap*, is how far a
neighborhood is below the lifeline once its loads arrive. Use it to send cans and small trucks. It's
never added to a shortfall, and doesn't show that tankers were short.

| `Stop` | Why it didn't get another load |
|-|-|
| `RequestMet` | Its request and shortfall are covered. |
| `StorageFull` | Another load wouldn't fit. An empty tank is never called full, but one that holds just one load is "full" with 1 L in it, so **read its gap too.** |
| `TanksTooSmall` | It's owed water, but its capacity is less than one load. It may be dry, and will never get a load of this size. |
| `Refused` | The planner said that its next load is undeliverable. **Only this shows a shortage.** |
| `TimedOut` | The same check of its next load timed out twice. |
| `HeldBack` | A worse-served neighborhood timed out, and this one isn't below the lifeline. |
| `Interrupted` | It was still waiting when your context ended or your planner failed. That error comes with the plan. |
| `OutOfChecks` | It was still waiting when your limit on checks was reached. |

If the planner confirms nothing, for whatever reason, the plan is nil and the error is
`ErrNothingConfirmed`. `Shortfalls(err)` then has the shortfalls and gaps, in the request's order.
If the planner panics, the panic reaches you, with no plan and no shortfalls.

### What you put in
You get `ErrBadRequest`, and no shortfalls, if a figure is negative, a load is 0 L, or two
neighborhoods share a name that isn't empty. The same goes if one has no residents or stores more
than its capacity, or if its request plus its shortfall, or its residents times the lifeline,
overflows an int64. Everything else is trusted:
- **Work out all requests by one standard,** such as liters per resident. In a long shortage, a
  neighborhood that asks for much less than the rest may get almost nothing. One that keeps asking
  while its tanks are full is owed all of that, and without a lifeline can later go ahead of one
  that's dry.
- **List each neighborhood once.** "Saidapet" and "saidapet" count as two, and so do two empty
  names. One that's listed twice in either way can be sent more than it can store.
- **Leave water that can't be drawn out of both `StoredLiters` and `CapacityLiters`.** If it comes
  to a quarter of the lifeline, it can keep a neighborhood waiting day after day.
- **Start a newcomer with a shortfall per resident like the others'.** Otherwise it can wait for
  years, if there aren't loads enough to bring everyone up to a quarter of the lifeline.

## Who gets the next load
A neighborhood's water is what it has stored plus its loads so far. The *worst served* has the least
(water − shortfall) / residents, and in a tie it's the one that's listed first.

But those whose water is less than the lifeline times their residents are worse served than all the
others. Among them, the fewest whole quarters of that amount go first, and the rule above decides
between equals. Shortfalls don't count toward a quarter, and a quarter isn't rounded to whole liters.
The default lifeline is 0, which nobody is below.

Whatever the lifeline, a neighborhood gets at most its request plus its shortfall, rounded up to
whole loads. One that can't take a load, or is refused one, holds nobody up.

## When checks are slow
If everything can be delivered, that takes one check. Otherwise loads are tried in batches, and each
refused neighborhood costs at least one. Sharing 10,000 loads among 200 wards took 165 checks when
only the fleet was short, and about 1,750 when each ward had a limit of its own.

Set a `CheckTimeout` even if your context has a deadline, or the first check, which is the largest,
can use up all the time. `Allocate` waits for a planner that ignores its context. **The library's own
work can overrun your deadline too,** since it grows with loads × neighborhoods. It took 5 ms for
those wards, but 8 s for 70,000 loads among 30,000 neighborhoods.

### Timeouts
A check times out if the planner answers `Unknown` or returns a timeout error, however it's wrapped.
A refusal or any other error that comes after the deadline counts as a timeout too, and isn't
reported. A late yes still counts.

A batch that times out is split. If a single load times out twice, the search *halts*, since that
neighborhood may still be next. Only the others that are below the lifeline go on, until each reaches
it or is stopped itself. A planner that keeps timing out can cost two checks or more for each of
them, so give your context a deadline, or limit the checks.

**Halting can last for days, with no error.** Take a city of 200 wards whose fleet can carry 1,200
loads. When one ward's loads always timed out, three days got 199, 0 and 0 loads, or 796 each with a
lifeline of 20 L. Set `PassOverTimeouts` to go on with all the others, which sent all 1,200. Do that
if your planner can seldom prove that a set is undeliverable.

### Choosing a limit on checks
Loads are often final long before the search ends, since it goes on to ask about each neighborhood's
next load. `CheckLimit` is the most times that your planner may be called, counting second tries. The
default of 0 means no limit. Reaching the limit gives you the plan so far, and no error.

**A limit that's ample on most days can idle most of the fleet,** even while some are below the
lifeline. That city needs only 15 checks to send its 1,200 loads. But with a limit of 15, one timeout
cut that to 230, and one ward that couldn't be reached cut it to 38, and then 63 a day.

If nothing is confirmed by the limit, there's no plan. A limit of 1 ends that way in any shortage,
and a limit of 9 did when the city's worst-served ward couldn't be reached.

So set no limit if you can wait, and otherwise allow as many checks as you have time for. One for
each neighborhood is a place to start: a limit of 200 sent all of the city's loads, even with ten
wards out of reach. That's no guarantee, so try yours on days with timeouts and closed roads. If a
plan has `OutOfChecks` and tankers are idle, plan the day again with a higher limit.

## What's proved
These promises are proved of the Stet code, for every input and whatever the planner answers, even if
the search is stopped early.
1. **A plan is exactly a set of loads that your planner confirmed,** and no confirmed load is left
   out.
2. **Nobody gets more than they can store,** or a whole load more than they're owed.
3. **Nobody gets a load ahead of a worse-served neighborhood** that's owed one and has room, unless
   the planner refused that one's load, or it timed out. One that timed out is only passed by those
   below the lifeline, unless you chose to pass over it.
4. **A timeout is never called a shortage.** `Refused` means that the planner refused that load, in a
   set whose other loads were all ahead of it in line and are all in the plan.
5. **Every shortfall and gap is exact,** whether or not there's a plan.

So are these details:
- Each stop means what the table says, apart from the cause of an interruption, which Go decides.
- The search ends, within four checks for each load that's wanted and would fit, and two more. Each
  check adds to any set that was confirmed, and none has all the loads of one that was refused.
- There's a plan if any set was confirmed. The search only gives up without one at your limit, or
  once its last resort, the set with no loads, has been refused or has timed out twice.
- Your limit on checks is never exceeded, and changes nothing before it's reached. A search that
  fits within it gives exactly what it would without one.
- Exactly the bad requests above are refused.
- No arithmetic overflows, and no call panics or runs forever. One condition is checked at run time
  instead: the Go code mustn't pass on an answer once the search has ended.

It's **assumed** that a refused set doesn't become deliverable when loads are added, so a refused
neighborhood isn't asked about again. If your planner refuses a set for being too small, or for
leaving a tanker half empty, you can be told of a shortage that isn't there. The proofs also say
nothing of time, of memory, or of how many loads go out within a limit on checks.

## What's only tested
Tests show that batches take far fewer checks than the proved bound, and that plans equal those of a
plain model that asks about one load at a time. They show that a year of deep shortage with a
lifeline is shared evenly per resident, and they check which reason is given for a bad figure.

**None of the Go code is proved,** and it's Go that decides which answers count as timeouts. Its
tests cover that, the example above, and these:
- Names and figures of every size reach the Stet code and come back exactly, as they were when you
  called `Allocate`. The planner is called once for each check.
- `ErrBadRequest` and `ErrNothingConfirmed` describe only your own call, even if your planner returns
  the error of an allocation of its own. `errors.Is` and `errors.As` still find its other causes.
- If your context ends during a check, the planner is told. That, or a planner's failure, is reported
  in the last allowed check just as it is with no limit.
- Any number of goroutines may call `Allocate` at once.
- However a call ends, it frees its memory and leaves no bad pointer for Go's garbage collector.
  Memory doesn't grow with the checks. The tests that measure it are skipped without glibc 2.33 or
  later.
