# Notes

## Open questions about the spec
1. **May others go ahead when the check of the worst-served neighborhood's next load times out?**
   It may still be able to take that load, so serving a better-served one could break rule 3. But
   stopping can leave tankers idle. We stop, unless the caller asks to pass it over. So if the very
   first load in line always times out, nobody gets any water.
2. **What is a shortfall?** We take it to be liters that were requested and not delivered, for any
   reason, and it adds up from day to day until it's delivered. Leaving out what couldn't be stored
   would starve crowded neighborhoods with small tanks. The price is that requests are trusted. In
   a long shortage, one that asks for much less per resident than the rest may get nothing, so the
   caller should work out all requests by one standard, and may write off old shortfalls.
   - Two dry wards of the same size ask for 50 and 20 liters a resident each day, and share three
     loads a day. After 30 days, one has had 89 loads and the other has had 1.
   - A ward that asks for 25 liters a resident on ten days when its tanks are full is owed all of
     that. With 60 liters a resident still stored, it then gets every load ahead of a dry ward.
     The alternative is to count stored water against a request before it's carried forward.
3. **Is a part of a deliverable set always deliverable?** We assume so. Batches rely on it, and so
   does not asking again for a neighborhood that was refused. In one trial, a planner that only took
   even numbers of loads was given 6 when it could deliver 8, and a shortage was reported. One that
   took from 4 to 12 loads got no plan. The alternative is many more checks.

## Rules that must always hold
1. The loads that I dispatch are exactly a set that my planner confirmed.
2. Nobody is sent more water than they can store.
3. Each extra load goes to the worst-served neighborhood that can still take one.
4. I'm told of a shortage only when my planner really refused that load, and never because a check
   timed out.
5. Water that a neighborhood asked for is either delivered or carried forward, for every valid
   request, plan or no plan.
6. The search ends, whatever my planner answers.
7. I'm never told that an empty tank is full.

## Other rules
- Of two neighborhoods that are equally badly served, the one that's listed first goes first.
- All loads in one allocation are the same size.
- A neighborhood is only stopped for a timeout when the same check has timed out twice.
- An error from the planner is a timeout if any error inside it is one. EAGAIN isn't one, though Go
  calls it so.
- Of several repeated names, the error gives the one that's met again first: in A, B, B, A, that's B.
  A bad figure anywhere in the request is reported ahead of any repeat.
