# Notes

## Open questions about the spec
1. **May others go ahead when the check of the worst-served neighborhood's next load times out?**
   It may still be able to take that load, so serving a better-served one could break rule 3. But
   stopping can leave tankers idle. We stop, unless the caller asks to pass it over.
2. **What is a shortfall?** We take it to be liters that were requested and not delivered, for any
   reason, and it adds up from day to day until it's delivered. Leaving out what couldn't be stored
   would starve crowded neighborhoods with small tanks. The price is that requests are trusted. In
   a long shortage, one that asks for much less per resident than the rest may get nothing, so the
   caller should work out all requests by one standard, and may write off old shortfalls.
3. **Is a part of a deliverable set always deliverable?** We assume so. Batches rely on it, and so
   does not asking again for a neighborhood that was refused.

## Rules that must always hold
1. The loads that I dispatch are exactly a set that my planner confirmed.
2. Nobody is sent more water than they can store.
3. Each extra load goes to the worst-served neighborhood that can still take one.
4. I'm told of a shortage only when my planner really refused that load, and never because a check
   timed out.
5. Water that a neighborhood asked for is either delivered or carried forward.
6. The search ends, whatever my planner answers.

## Other rules
- Of two neighborhoods that are equally badly served, the one that's listed first goes first.
- All loads in one allocation are the same size.
- A neighborhood is only stopped for a timeout when the same check has timed out twice.
- An error from the planner is a timeout if any error inside it is one. EAGAIN isn't one, though Go
  calls it so.
