# Notes

## Open questions about the spec
None is open. The owner has settled these:
1. When the check of the worst-served neighborhood's next load times out twice, the default is to
   halt, even if nobody has any water yet. Only the others that are below the lifeline go on, until
   each reaches it or is stopped. Passing over it is the caller's choice.
2. A shortfall is all that was requested and not delivered. Stored water doesn't count against it.
3. A part of a deliverable set is assumed to be deliverable.
4. When there's no plan, the error carries the shortfalls.
5. Tanks that are smaller than one load get no water, and have a stop of their own.
6. A limit on checks that's reached with nothing confirmed gives no plan, and an error with the
   shortfalls and gaps.
7. A small limit may idle tankers, a late error counts as a timeout, a planner's panic reaches the
   caller, a hung planner is waited for, and a tank with no room for a load is "storage full".

## Rules that must always hold
1. The loads that I dispatch are exactly a set that my planner confirmed.
2. Nobody is sent more water than they can store.
3. Each extra load goes to the worst-served neighborhood that can still take one. Those below the
   lifeline are worse served than all others. Among them it's the one with the fewest whole quarters
   of its lifeline, and among those the worst served once shortfalls are counted.
4. I'm told of a shortage only when my planner really refused that load, and never because a check
   timed out.
5. Water that a neighborhood asked for is either delivered or carried forward, for every valid
   request, plan or no plan.
6. The search ends, whatever my planner answers.
7. I'm never told that an empty tank is full.
8. Nobody at or above the lifeline gets a load while a neighborhood below it is owed one and has
   room, unless my planner refused that load, or it timed out and I chose to pass over it.
9. I'm told exactly how far each neighborhood is left below the lifeline, plan or no plan.
10. My planner is never called more often than my limit on checks. Every call counts, including a
    second try after a timeout.
11. A search that fits within my limit gives exactly what it gives without one.
12. An error tests as "bad request" exactly when my own request was refused, and as "nothing
    confirmed" exactly when my planner confirmed nothing for a valid one.

## Other rules
- Of two neighborhoods that are equally badly served, the one that's listed first goes first.
- All loads in one allocation are the same size.
- A neighborhood is only stopped for a timeout when the same check has timed out twice.
- An error from the planner is a timeout if any error inside it is one. EAGAIN isn't one, though Go
  calls it so.
- If a planner's error holds `ErrBadRequest` or `ErrNothingConfirmed`, its other causes are found by
  `errors.Is` and `errors.As`, but not by unwrapping it by hand.
- Of several repeated names, the error gives the one that's met again first: in A, B, B, A, that's B.
  A bad figure in the load size or any neighborhood is reported ahead of any repeat. A bad lifeline
  comes after those, and a negative limit on checks is reported only if nothing else is wrong.
- If a search is interrupted or runs out of checks after a timeout has halted it, those that could
  have taken another load are `Interrupted` or `OutOfChecks` if they're still below the lifeline,
  and `HeldBack` if they aren't.
