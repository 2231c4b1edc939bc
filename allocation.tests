import ./request { Neighborhood }

fn dry(capacity_liters: Int, requested_liters: Int) -> Neighborhood {
  Neighborhood {
    residents: 100,
    capacity_liters,
    stored_liters: 0,
    requested_liters,
    shortfall_liters: 0,
  }
}

// Three equally dry neighborhoods, which the planner has confirmed can have one load each.
fn one_load_each() -> Allocation {
  var allocation = Allocation(Request(10, [dry(99, 10), dry(99, 30), dry(25, 30)]), :halt)
  allocation.record(Check { loads: [1, 1, 1], verdict: :deliverable })
  allocation
}

test "there's no plan until the planner confirms one" {
  var allocation = Allocation(Request(10, [dry(99, 10)]), :halt)
  allocation.record(Check { loads: [1], verdict: each(Verdict.undeliverable, Verdict.timed_out) })
  expect allocation.plan() is none
}

test "a plan says what stopped each neighborhood, and what it's short of" {
  var allocation = one_load_each()
  refusal = Check { loads: [1, 2, 1], verdict: :undeliverable }
  allocation.record(refusal)
  expect allocation.stop_at(refusal)
  allocation.record(Check { loads: [1, 1, 2], verdict: :deliverable })

  expect allocation.plan() == Plan {
    loads: [1, 1, 2],
    stops: [:request_met, :refused, :storage_full],
    shortfall_liters: [0, 20, 10],
    gap_liters: [0, 0, 0],
  }
}

test "a batch that's refused stops nobody" {
  var allocation = one_load_each()
  refusal = Check { loads: [1, 2, 2], verdict: :undeliverable }
  allocation.record(refusal)
  expect not allocation.stop_at(refusal)
  expect allocation.plan()?.stops == [:request_met, :interrupted, :interrupted]
}

test "a timeout isn't a refusal, and holds back those who are behind it in line" {
  var allocation = one_load_each()
  timeout = Check { loads: [1, 2, 1], verdict: :timed_out }
  allocation.record(timeout)
  allocation.record(timeout)
  expect allocation.stop_at(timeout)
  expect allocation.plan()?.stops == [:request_met, :timed_out, :held_back]
}

test "after a timeout, those below the lifeline are only held back once they've reached it" {
  town = [
    dry(999, 500),
    dry(999, 500),
    dry(999, 50),
    Neighborhood { ..dry(999, 500), stored_liters: 100 },
  ]
  var allocation = Allocation(Request(50, town, lifeline: 1), :halt)
  timeout = Check { loads: [1, 0, 0, 0], verdict: :timed_out }
  allocation.record(timeout)
  allocation.record(timeout)
  expect allocation.stop_at(timeout)
  expect allocation.ceilings == [0, 2, 1, 0]

  allocation.record(Check { loads: [0, 1, 0, 0], verdict: :deliverable })
  expect allocation.plan()?.stops == [:timed_out, :interrupted, :interrupted, :held_back]
  allocation.record(Check { loads: [0, 2, 1, 0], verdict: :deliverable })
  expect allocation.plan()?.stops == [:timed_out, :held_back, :request_met, :held_back]
}
