# Notes

## Rules that must always hold
1. The loads that I dispatch are exactly a set that my planner confirmed.
2. Nobody is sent more water than they can store.
3. Each extra load goes to the worst-served neighborhood that can still take one. Those below the
   lifeline are worse served than all others. Among them it's the one with the fewest whole quarters
   of its lifeline, and among those the worst served once shortfalls are counted. So nobody at or
   above the lifeline gets a load while one below it is owed one and has room, unless my planner
   refused that load, or it timed out and I chose to pass over it.
4. I'm told of a shortage only when my planner really refused that load, and never because a check
   timed out.
5. I'm never told that an empty tank is full.
6. For every valid request, plan or no plan, the water that a neighborhood asked for is either
   delivered or carried forward, and I'm told exactly how far it's left below the lifeline.
7. The search ends, whatever my planner answers, and never calls it more often than my limit on
   checks, counting second tries. A search that fits within that limit gives exactly what it gives
   without one.
8. An error tests as "bad request" exactly when my own request was refused, and as "nothing
   confirmed" exactly when my planner confirmed nothing for a valid one.

## Other rules
- All loads in one allocation are the same size.
- An error from the planner is a timeout if any error inside it is one. EAGAIN isn't one, though Go
  calls it so.
- If a planner's error holds `ErrBadRequest` or `ErrNothingConfirmed`, its other causes are found by
  `errors.Is` and `errors.As`, but not by unwrapping it by hand.
- Of several faults in a request, the error gives the first in this order: a negative timeout, the
  load size, a neighborhood's figures, a repeated name, the lifeline, and a negative limit on checks.
- Of several repeated names, the error gives the one that's met again first: in A, B, B, A, that's B.
- If a search is interrupted or runs out of checks after a timeout has halted it, those that could
  have taken another load are `Interrupted` or `OutOfChecks` if they're still below the lifeline,
  and `HeldBack` if they aren't.
