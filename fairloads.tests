import ./allocation { Stop }

const load_liters = 10

fn dry(residents: Int, requested_liters: Int) -> Neighborhood {
  Neighborhood {
    residents,
    capacity_liters: 1_000_000,
    stored_liters: 0,
    requested_liters,
    shortfall_liters: 0,
  }
}

data Run { plan: Plan?, checks: List<Check> }

fn run(
  neighborhoods: [Neighborhood],
  planner: fn([Loads]) -> Verdict,
  on_timeout: OnTimeout = :halt,
  lifeline: Int = 0,
  check_limit: Int = 0,
) -> Run {
  var search = Search(load_liters, neighborhoods, on_timeout, lifeline, check_limit)
  var checks = List<Check>()
  while search.proposal() is some(loads) {
    verdict = planner(loads)
    checks.push(Check { loads, verdict })
    search.answer(verdict)
  }

  Run { plan: search.plan(), checks }
}

fn yes_if(is_deliverable: Bool) -> Verdict {
  if is_deliverable { :deliverable } else { :undeliverable }
}

test "a short fleet is shared by the number of residents" {
  outcome = run([dry(100, 100), dry(300, 100)], loads => yes_if(loads.sum() <= 8))
  expect outcome.plan == Plan {
    loads: [2, 6],
    stops: [:refused, :refused],
    shortfall_liters: [80, 40],
    gap_liters: [0, 0],
  }
}

test "a neighborhood that can't be reached doesn't stop the others" {
  outcome = run([dry(900, 30), dry(100, 30)], loads => yes_if(loads[0] == 0))
  expect outcome.plan == Plan {
    loads: [0, 3],
    stops: [:refused, :request_met],
    shortfall_liters: [30, 0],
    gap_liters: [0, 0],
  }
}

test "a request that just fills the tanks is met" {
  outcome = run([Neighborhood { ..dry(100, 30), capacity_liters: 30 }], _ => :deliverable)
  expect outcome.plan
    == Plan { loads: [3], stops: [:request_met], shortfall_liters: [0], gap_liters: [0] }
}

test "tanks that are too small are reported even when a timeout holds the others back" {
  small = Neighborhood { ..dry(100, 5), capacity_liters: 9, stored_liters: each(0, 9) }
  outcome = run([dry(100, 10), dry(100, 10), small], loads => {
    if loads.sum() > 0 { :timed_out } else { :deliverable }
  })

  expect outcome.plan?.stops == [:timed_out, :held_back, :tanks_too_small]
}

test "a timeout isn't called a shortage, and nobody better served gets ahead" {
  outcome = run([dry(900, 30), dry(100, 30)], loads => {
    if loads[0] > 1 { :timed_out } else { :deliverable }
  })

  expect outcome.plan == Plan {
    loads: [1, 1],
    stops: [:timed_out, :held_back],
    shortfall_liters: [20, 20],
    gap_liters: [0, 0],
  }
}

// The third check refuses the first ward's second load. The planner then gets busy, so the fourth
// times out, and so would that load if it were asked about again.
test "a refusal isn't forgotten when a smaller set times out" {
  var count = 0
  outcome = run([dry(100, 40), dry(300, 50)], loads => {
    count += 1
    if count == 4 or (count > 4 and loads[0] > 1) { :timed_out } else { yes_if(loads[0] <= 1) }
  })

  expect outcome.checks[2] == Check { loads: [2, 3], verdict: :undeliverable }
  expect outcome.plan == Plan {
    loads: [1, 5],
    stops: [:refused, :request_met],
    shortfall_liters: [30, 0],
    gap_liters: [0, 0],
  }
}

test "a load is given up when its check has timed out twice" {
  outcome = run([dry(100, 10)], loads => {
    if loads[0] > 0 { :timed_out } else { :deliverable }
  }, each(OnTimeout.all))

  expect outcome.checks.map(check => check.loads[0]) == [1, 1, 0]
  expect outcome.plan?.stops == [:timed_out]
}

test "a plan with no loads is confirmed too" {
  outcome = run([dry(100, 30)], loads => yes_if(loads[0] == 0))
  expect outcome.plan?.loads == [0]
  expect outcome.checks.last() == Check { loads: [0], verdict: :deliverable }
}

test "there's no plan if the planner confirms nothing" {
  verdict = each(Verdict.undeliverable, Verdict.timed_out)
  outcome = run([dry(100, each(0, 30))], _ => verdict, each(OnTimeout.all))
  expect outcome.plan is none
  expect outcome.checks.last() == Check { loads: [0], verdict }
}

test "all that's owed is carried forward until some of it is confirmed" {
  town = [Neighborhood { ..dry(100, 30), shortfall_liters: 5, capacity_liters: 20 }, dry(100, 0)]
  var search = Search(load_liters, town, :halt)
  expect search.shortfalls() == [35, 0]
  search.answer(:deliverable)
  expect search.shortfalls() == [15, 0]
}

test "gaps are from stored water alone until some loads are confirmed" {
  town = [Neighborhood { ..dry(50, 30), stored_liters: 5 }, dry(10, 20)]
  var search = Search(load_liters, town, :halt, lifeline: 1)
  expect search.gaps() == [45, 10]
  search.answer(:deliverable)
  expect search.gaps() == [15, 0]
  expect search.plan()?.gap_liters == [15, 0]
}

test "the check of a plan with no loads gets a second try too" {
  var verdicts: List<Verdict> = [:deliverable, :timed_out]
  expect run([dry(100, 0)], _ => verdicts.pop() else panic("asked too often")).plan?.loads == [0]
}

test "no neighborhoods make an empty plan" {
  expect run([], _ => :deliverable).plan
    == Plan { loads: [], stops: [], shortfall_liters: [], gap_liters: [] }
}

test "one check is enough when everything can be delivered" {
  expect run([dry(100, 5_000), dry(300, 70)], _ => :deliverable).checks
    == [Check { loads: [500, 7], verdict: :deliverable }]
}

test "thousands of loads take a few checks, and then one for each neighborhood" {
  city = List.filled_by(50, index => dry(1_000 + 37 * index, 2_000))
  outcome = run(city, loads => yes_if(loads.sum() <= 5_000))
  expect outcome.plan is some(plan) and plan.loads.sum() == 5_000
  expect outcome.checks.size <= 50 + 20
}

// It takes up to 13 checks to halve a batch of 5,000 down to one load, and 13 to double it back.
test "batches grow again after a timeout" {
  city = [dry(100, 50_000), dry(300, 50_000)]
  usual = run(city, loads => yes_if(loads.sum() <= 5_000))
  slow_check = each(1..=20)
  var count = 0
  outcome = run(city, loads => {
    count += 1
    if count == slow_check { :timed_out } else { yes_if(loads.sum() <= 5_000) }
  })

  expect outcome.plan == usual.plan
  expect outcome.checks.size <= usual.checks.size + 2 * 13
}

test "after a timeout, the loads up to the lifeline are still tried in batches" {
  city = List.filled(50, dry(100, 5_000))
  outcome = run(city, loads => if loads[0] > 0 { :timed_out } else { :deliverable }, lifeline: 10)
  expect outcome.plan?.loads == [Loads(0)] + List.filled(49, Loads(100))
  expect outcome.checks.size <= 25
}

test "if every load times out, each one below the lifeline is tried twice, and no other is" {
  town = [Neighborhood { ..dry(10, 50), stored_liters: 10 }, dry(10, 50), dry(10, 50)]
  outcome = run(town, loads => if loads.sum() > 0 { :timed_out } else { :deliverable }, lifeline: 1)
  expect outcome.plan?.stops == [:held_back, :timed_out, :timed_out]
  expect outcome.checks.last_items(5).map(check => check.loads)
    == [[0, 1, 0], [0, 1, 0], [0, 0, 1], [0, 0, 1], [0, 0, 0]]
}

test "a vast request costs little when the fleet is small" {
  most = Int.max_value()
  vast = Neighborhood { ..dry(most, most), capacity_liters: most }
  outcome = run(List.filled(20, vast), loads => yes_if(loads.sum(each => i128(each)) <= 60))
  expect outcome.plan?.loads == List.filled(20, Loads(3))
}

test "a negative limit on checks is refused, if nothing else is wrong" {
  expect Search(load_liters, [], :halt, check_limit: -1) fails :negative_check_limit
  expect Search(load_liters, [], :halt, lifeline: -1, check_limit: -1) fails :negative_lifeline
}

test "those still waiting at the limit are out of checks" {
  town = [dry(100, 10), dry(100, 100), dry(300, 100)]
  outcome = run(town, loads => yes_if(loads.sum() <= 8), check_limit: 2)
  expect outcome.checks.size == 2
  expect outcome.plan == Plan {
    loads: [1, 1, 1],
    stops: [:request_met, :out_of_checks, :out_of_checks],
    shortfall_liters: [0, 90, 90],
    gap_liters: [0, 0, 0],
  }
}

test "an interruption at the limit leaves nobody out of checks" {
  var search = Search(load_liters, [dry(100, 100)], :halt, check_limit: 2)
  search.answer(:undeliverable)
  expect not search.is_out_of_checks()
  search.answer(:deliverable)
  expect search.is_out_of_checks()
  expect search.plan(is_interrupted: true)?.stops == [:interrupted]
}

test "there's no plan if the limit comes before anything is confirmed" {
  verdict = each(Verdict.undeliverable, Verdict.timed_out)
  outcome = run([dry(100, 10)], _ => verdict, check_limit: 1)
  expect outcome == Run { plan: none, checks: [Check { loads: [1], verdict }] }
}

// The numbers are small, so that ties and full tanks are common.
type Residents = Int where 1 <= it <= 6
type Liters = Int where 0 <= it <= 90
type Lifeline = Int where 0 <= it <= 40
type Trips = Int where 0 <= it <= 12

data Place {
  residents: Residents,
  stored: Liters,
  room: Liters,
  requested: Liters,
  shortfall: Liters,
  hours_per_trip: Trips,
  most_trips: Trips,
}

type Town = List<Place> where it.size <= 8

fn neighborhoods_of(town: [Place]) -> List<Neighborhood> {
  town.map(place => Neighborhood {
    residents: place.residents,
    capacity_liters: place.stored + place.room,
    stored_liters: place.stored,
    requested_liters: place.requested,
    shortfall_liters: place.shortfall,
  })
}

fn can_deliver(town: [Place], fleet_hours: Int, loads: [Loads]) -> Bool {
  var hours = 0
  for index, place in town {
    if loads[index] > place.most_trips { return false }
    hours += loads[index] * place.hours_per_trip
  }

  hours <= fleet_hours
}

// The spec, read plainly: each load goes to the worst-served place that can still take one. It asks
// about everyone again for each load, and shares no code with the library.
fn model_loads(town: [Place], fleet_hours: Int, lifeline: Int) -> List<Loads> {
  var loads = List.filled(town.size, Loads(0))
  loop {
    var worst: Size? = none, least = (5, 0.0)
    for index, place in town {
      delivered = loads[index] * load_liters
      if delivered + load_liters > place.room { continue }
      if delivered >= place.requested + place.shortfall { continue }

      var more = copy loads
      more[index] += 1
      water = place.stored + delivered
      lifeline_liters = lifeline * place.residents
      quarters = if water < lifeline_liters { 4 * water / lifeline_liters } else { 4 }
      rank = (quarters, F64(water - place.shortfall) / F64(place.residents))
      if rank < least and can_deliver(town, fleet_hours, more) {
        worst = index
        least = rank
      }
    }

    next = worst else return loads
    loads[next] += 1
  }
}

test "the loads are those of a plain model" (town: Town, fleet_hours: u8, lifeline: Lifeline) {
  outcome = run(
    neighborhoods_of(town),
    loads => yes_if(can_deliver(town, fleet_hours, loads)),
    :halt,
    lifeline,
  )
  expect outcome.plan?.loads == model_loads(town, fleet_hours, lifeline)
}

test "any answers at all end in the last confirmed loads" (
  town: Town,
  verdicts: List<Verdict>,
  on_timeout: OnTimeout,
  lifeline: Lifeline,
) {
  var left = copy verdicts
  outcome = run(neighborhoods_of(town), _ => left.pop() else :deliverable, on_timeout, lifeline)
  confirmed = outcome.checks.last_where(check => check.verdict is :deliverable)
  expect outcome.plan?.loads == confirmed?.loads
}

test "a limit only cuts a search short, whatever the answers" (
  town: Town,
  verdicts: List<Verdict>,
  on_timeout: OnTimeout,
  lifeline: Lifeline,
) {
  var left = copy verdicts
  whole = run(neighborhoods_of(town), _ => left.pop() else :deliverable, on_timeout, lifeline)
  for limit in 1..=whole.checks.size + 1 {
    left = copy verdicts
    cut = run(
      neighborhoods_of(town),
      _ => left.pop() else :deliverable,
      on_timeout,
      lifeline,
      limit,
    )
    expect cut.checks == whole.checks.first_items(limit)
    if limit >= whole.checks.size {
      expect cut.plan == whole.plan
    } else if cut.plan is some(plan) {
      expect plan.stops.has(Stop.out_of_checks) and not plan.stops.has(Stop.interrupted)
    }
  }
}

test "a planner that only says yes or times out shows no shortage" (
  town: Town,
  fleet_hours: u8,
  lifeline: Lifeline,
) {
  outcome = run(neighborhoods_of(town), loads => {
    if can_deliver(town, fleet_hours, loads) { :deliverable } else { :timed_out }
  }, :halt, lifeline)

  expect outcome.plan is some(plan) and not plan.stops.has(Stop.refused)
}

test "no set of loads is checked twice" (town: Town, fleet_hours: u8, lifeline: Lifeline) {
  outcome = run(
    neighborhoods_of(town),
    loads => yes_if(can_deliver(town, fleet_hours, loads)),
    :halt,
    lifeline,
  )
  expect Set.of(outcome.checks.map(check => check.loads)).size == outcome.checks.size
}

test "one timeout, wherever it falls, doesn't change the loads" (
  town: Town,
  fleet_hours: u8,
  lifeline: Lifeline,
) {
  expected = model_loads(town, fleet_hours, lifeline)
  for slow_check in 0..20 {
    var count = 0
    outcome = run(neighborhoods_of(town), loads => {
      count += 1
      if count == slow_check + 1 {
        :timed_out
      } else {
        yes_if(can_deliver(town, fleet_hours, loads))
      }
    }, :halt, lifeline)

    expect outcome.plan?.loads == expected
  }
}

test "passing over timeouts uses the whole fleet, and shows no shortage" (
  town: Town,
  fleet_hours: u8,
  lifeline: Lifeline,
) {
  outcome = run(neighborhoods_of(town), loads => {
    if can_deliver(town, fleet_hours, loads) { :deliverable } else { :timed_out }
  }, :pass_over, lifeline)

  expect outcome.plan?.loads == model_loads(town, fleet_hours, lifeline)
  expect outcome.plan is some(plan)
    and plan.stops.all(stop => stop is :request_met | :storage_full | :tanks_too_small | :timed_out)
}

test "the search ends whatever the planner keeps saying" (
  town: Town,
  first: Verdict,
  rest: List<Verdict>,
  on_timeout: OnTimeout,
  lifeline: Lifeline,
) {
  verdicts = [first] + rest
  var search = Search(load_liters, neighborhoods_of(town), on_timeout, lifeline)
  var count = 0
  while search.proposal() is not none {
    count += 1
    claim count <= most_checks(search.allocation.request)
    search.answer(verdicts[count % verdicts.size])
  }
}

// All three ask for the same per resident, but the last can only store a third of that.
test "in a long shortage, a crowded neighborhood with a small tank gets its turn" {
  var town = [dry(100, 10), dry(100, 10), Neighborhood { ..dry(300, 30), capacity_liters: 10 }]
  var served = Set<Int>()
  for _ in 0..6 {
    plan = run(town, loads => yes_if(loads.sum() <= 1)).plan else panic("one load is deliverable")
    for index in 0..town.size {
      town[index].shortfall_liters = plan.shortfall_liters[index]
      if plan.loads[index] > 0 { served.add(index) }
    }
  }

  expect served.size == town.size
}
