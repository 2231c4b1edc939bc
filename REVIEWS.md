# Reviews

## 2027-01-08, of commit 11d8676
**No bug found** against SPEC.md, README.md or NOTES.md. The first case below does break a promise
in TICKET.md.

### What I tried
I called the release build from a Go module of my own, which isn't committed.
- 200,000 drawn days against my own model, which asks about one load at a time. They had many ties,
  figures up to half of int64's range, lifelines, refusals, and both ways of handling timeouts. All
  loads, stops, shortfalls and gaps agreed.
- Every `CheckLimit` on 15,000 days with random verdicts, against the search with no limit. For each,
  also a failure, a canceled context, and both, in the last allowed check.
- 30,000 calls in progress at once, a call inside a planner, no neighborhoods, and names in Tamil,
  with NULs or bad UTF-8, or 50 MB long. README.md's example and the demo both run.
- Sizes: 1,200 loads among 200 neighborhoods took 3 ms, 30,000 among 20,000 took 11 s, and
  10.8 million one-liter loads among 200 took 13 s.
- Weeks of shortage with shortfalls carried forward, and the gaps that README.md and NOTES.md name.

### For the owner to decide, worst first
Loads are 9,000 L and the lifeline is 20 L. Figures are (residents, capacity, stored, requested,
earlier shortfall). Old is (900, 200000, 54000, 36000, 900000), and New is (900, 90000, 0, 36000, 0).
*The city* is 200 of (1800, 180000, 0, 90000, 0), with a fleet of 1,200 loads. Each asks for 90,000 L
a day, uses up to that much, and carries its shortfall forward. A neighborhood is *cut off* if the
planner refuses every set with a load for it.

1. **With a limit on checks, one cut-off neighborhood can leave the whole city with no plan, day
   after day.** Give the city a `CheckLimit` of 9. Days 1 to 3 get 1,190, 1,200 and 1,200 loads. Cut
   off the eighth in the list from day 4. That day gets 16 loads, day 5 gets 1, and days 6 to 20 get
   no plan. With the first in the list cut off, there's no plan from day 1. With the first ten, no
   limit below 19 gives one. The ticket says that reaching the limit gives "a plan to dispatch, and
   no error", but SPEC.md allows only a confirmed plan. This is NOTES.md's open question, which only
   mentions a limit of 1. The empty plan that it suggests would remove the error, and still send
   no water.
2. **A limit that's ample on most days can then leave nearly every tanker idle, with no error.** The
   same days with a limit of 15 get 1,200 loads three times, then 38, and then 63 every day. With ten
   cut off (the eighth and every twentieth after it) and a limit of 20, they fall to 3 a day or fewer.
   With no limit, all 1,200 go out. The ticket accepts idle tankers, but is this many acceptable?
3. **A planner's real error is lost if it comes after the `CheckTimeout`, or is joined to a timeout.**
   Take Old and New, and a planner that fails in either way with "map is corrupt" for any set of more
   than 2 loads. Old is (0, `TimedOut`), New is (2, `HeldBack`), and the error is nil.
4. **A planner that panics or hangs costs the day's plan.** A panic in the city's 100th check reaches
   the caller with no plan or shortfalls, though all 1,200 loads were confirmed by the 14th. A planner
   that slept for 1 s held `Allocate` for all of it, despite a deadline of 10 ms.
5. **The package can't be vendored.** After `go mod vendor`, README.md's example fails to build, with
   "lib/fairloads.h: No such file or directory". README.md doesn't promise that it can.

The owner has already accepted these, and README.md warns of them. This is what they cost:
- **A newcomer's wait.** With a fleet of 150, a dry neighborhood like the rest that joins the city
  after 60 days has had no load 499 days later.
- **A planner with a minimum.** One that confirms only 0, or 3 to 10 loads, leaves Old and New with
  none, and both `Refused`.
- **Halting.** With no lifeline, if every set with a load for the city's first neighborhood times
  out, nobody gets a load. With the lifeline, 796 of the 1,200 go out.
- **Two spellings.** "Saidapet" and "Saidapet " (350, 20000, 0, 18000, 0) are sent 36,000 L in all.

## 2027-01-08, second review, of commit fbc0832
**No bug found** against SPEC.md, README.md or NOTES.md. The code is the same as in the first review,
so its five cases are still open.

### What I tried
I called the release build from a Go module of my own, which isn't committed.
- Planners that call a real HTTP server or a subprocess: timeouts in the handshake, the headers and
  the body, dropped and refused connections, and a killed solver. No error became `Refused`.
- 30,000 drawn days with four depots and unequal trips, and a planner that overwrites its slice. Loads
  and refusals matched my own model, and loads were the same with every figure in milliliters.
  Batches took more checks than asking about one load at a time on 12% of those days.
- A year of shortage in cities where one neighborhood differs, with and without the lifeline.
- Timeouts that come and go, and int64's largest value for capacities, requests and both limits.
- 14,400 calls in each build, 16 at a time, under the CPU profiler, with threads that exit, planners
  that panic or call `Goexit`, and names in mapped memory. The builds were plain, `-race`, `-asan`,
  `cgocheck2`, `checkptr`, PIE, static and unoptimized. The plain one's resident memory didn't grow,
  and it also ran with a stack limit of 64 KB. The demo runs in a folder with Tamil and a space in
  its name.

### For the owner to decide, worst first
The figures, Old, New and the city are as in the first review. Cases 1, 2 and 4 follow the written
rules exactly, but README.md doesn't warn of them.

1. **With the lifeline, one liter in a tank can keep a neighborhood from ever getting a load.** Give
   the city a fleet of 199, and let its first neighborhood always report at least 1 L stored, as from
   water below the tap. In 365 days it gets **no load**, and every other gets 365. It ends `Refused`,
   and owed 32,850,000 L. A fleet of 150 also gives it none. Those at exactly 0 L always go first, and
   a shortfall only breaks an exact tie. With no lifeline, it gets 363 loads from the fleet of 199.
   Should nearly dry count as a tie with dry?
2. **With the lifeline, a large neighborhood can get a tenth as much per resident, and never catch
   up.** Make the city's first neighborhood ten times as large, (18000, 1800000, 0, 900000, 0). Over
   365 days with a fleet of 200, it gets 0.5 L per resident a day, and the others get 5. With a fleet
   of 400, it's 5.5 and 9.8. With no lifeline, all get 4.8, or 9.6. Each dry neighborhood gets one load
   before any gets two, whatever its size. Is that wanted when the fleet can't meet the lifeline?
3. **With a limit on checks, a single passing timeout can idle most of the fleet, with no error.** The
   city with a `CheckLimit` of 15 gets 1,200 loads. If only its second check times out, and every
   other answer is true, it gets **230**. If only the third does, it gets 606. Nobody is cut off, as
   they were in the first review's case 2. With no limit, all 1,200 go out.
4. **A tank that holds exactly one load is `StorageFull` with 1 L in it.** (180, 9000, 1, 9000, 0),
   which always reports that liter, gets no load in 30 days with tankers to spare. Its gap of 3,599 L
   is right, but a dispatcher who reads "storage full" would think that it has water.
5. **`errors.Is` can describe a planner's inner call of `Allocate`.** Take Old and New, and a planner
   that refuses the first set, confirms up to 2 loads, and otherwise returns an inner call's
   `ErrNothingConfirmed` or `ErrBadRequest`. The outer error matches that too, though the request is
   good and there's a plan with 2 loads. A caller who tests the error, and not `plan == nil` as
   README.md's example does, drops the plan and finds no `Shortfalls(err)`.

More costs of the gaps that README.md names:
- **Halting lasts.** With no lifeline, if every set with a load for the city's last neighborhood times
  out, day 1 gets 199 loads and the next 29 days get none, with no error.
- **Halting needs no lasting fault.** If a random tenth of the city's checks time out, 100 of 1,000
  days get fewer than 1,200 loads, and as few as 793. With `PassOverTimeouts`, all get 1,200.
- **The library's own work can overrun a deadline.** With 20,000 of the city's neighborhoods and a
  planner that answers at once, a deadline of 2 s took 4.9 s. The city itself takes 2 ms.
