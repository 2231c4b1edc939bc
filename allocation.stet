// The loads that the planner has confirmed so far, and what stops each neighborhood from having
// more. Whatever a search chooses to ask, it can only change these in ways that keep the rules.

must only panic explicitly

import ./order {
  fewer_loads_pass_nobody, stays_behind, fits, goes_first, is_fair, is_within, nobody_passed,
  only_lifelines_passed,
}
import ./request { Loads, Request }

// The planner's answer about one set of loads.
pub type Verdict = deliverable | undeliverable | timed_out

// What to do when it's unknown whether the worst-served neighborhood can take its next load.
pub type OnTimeout =
  // Add no more loads, since any other would be out of turn if it can. But the others that are
  // below the lifeline go on until they reach it.
  | halt
  // Go on with the others, so that tankers aren't left idle.
  | pass_over

pub data Check { loads: List<Loads>, verdict: Verdict }

// Why a neighborhood didn't get one more load.
pub type Stop =
  // Its request and its shortfall are covered.
  | request_met
  // Another load wouldn't fit on top of the water in its tanks.
  | storage_full
  // It's owed water, but one load is more than its tanks can hold.
  | tanks_too_small
  // The planner said that another load can't be delivered. Only this shows a shortage.
  | refused
  // The check of its next load timed out.
  | timed_out
  // The check of a worse-served neighborhood's load timed out, so its turn never came.
  | held_back
  // The search hadn't finished.
  | interrupted
  // It was still waiting when the caller's limit on checks was reached.
  | out_of_checks

// Each list has an item for each neighborhood, in the request's order.
pub data Plan {
  loads: List<Loads>,
  stops: List<Stop>,
  shortfall_liters: List<Int>,
  gap_liters: List<Int>,
}

pub type Allocation {
  pub readonly request: Request,
  pub readonly on_timeout: OnTimeout,
  pub readonly loads: List<Loads>,
  // At first nobody has any loads, and the planner hasn't confirmed even that.
  pub readonly is_confirmed: Bool = false,
  // The most that each neighborhood may still get, and what will stop it there.
  pub readonly ceilings: List<Loads>,
  pub readonly stops: List<Stop>,
  // All that the planner has answered.
  pub readonly checks: ProofOnly<List<Check>> = proof_only([]),
}
  claim is_fair(@request, @ceilings, @loads) and @stops.size == @loads.size
  claim @is_confirmed == @checks.any(check => check.verdict is :deliverable)
  claim if @is_confirmed { @checks.has(Check { loads: @loads, verdict: :deliverable }) }
  claim if not @is_confirmed { @loads.all(loads => loads == 0) }
  claim every check in @checks {
    if check.verdict is :deliverable { is_within(check.loads, @loads) }
  }

  claim every index in 0..@loads.size {
    most = @request.most_loads(index)
    if @stops[index] is :refused | :timed_out | :held_back {
      @ceilings[index] < most
    } else {
      @ceilings[index] == most
    }
  }

  claim every index, stop in @stops {
    (stop is :tanks_too_small) == @request.needs_larger_tanks(index)
  }

  claim every index in 0..@loads.size {
    match @stops[index] {
      :request_met => @request.covers_request(index, @ceilings[index])
      :storage_full | :tanks_too_small => not @request.has_room_for(index, @ceilings[index] + 1)
        and not @request.covers_request(index, @ceilings[index])
      :refused => @loads[index] == @ceilings[index]
        and next_load_got(:undeliverable, @request, @checks, @loads, index)
      :timed_out => @loads[index] == @ceilings[index]
        and next_load_got(:timed_out, @request, @checks, @loads, index)
        and if @on_timeout is :halt {
          only_lifelines_passed(@request, @ceilings, index, @ceilings[index])
        }
      :held_back => @on_timeout is :halt
        and not @request.is_below_lifeline(index, @ceilings[index])
        and nobody_passed(@request, @ceilings, index, @ceilings[index])
        and is_behind_a_timeout(@request, @stops, @ceilings, index)
      :interrupted | :out_of_checks => false
    }
  }

// Whether a neighborhood that timed out is worse served than `index`, when each has `loads`.
pub spec fn is_behind_a_timeout(
  request: Request,
  stops: [Stop],
  loads: [Loads],
  index: Int,
) -> Bool {
  require stops.size == loads.size == request.neighborhoods.size, 0 <= index < loads.size

  any other in 0..loads.size {
    stops[other] is :timed_out and goes_first(request, other, loads[other], index, loads[index])
  }
}

// Whether a check is reason enough to give up on its set: it was refused, or has timed out twice.
pub spec fn is_final(checks: [Check], check: Check) -> Bool {
  match check.verdict {
    :deliverable => false
    :undeliverable => checks.has(check)
    :timed_out => checks.count_of(check) >= 2
  }
}

// Whether this was the planner's final verdict on one more load for `index`, in a set whose other
// loads were all ahead of that one in line, and are all in `loads`. So a refusal can't be due to a
// load that went to someone better served, or to one that isn't being delivered.
pub spec fn next_load_got(
  verdict: Verdict,
  request: Request,
  checks: [Check],
  loads: [Loads],
  index: Int,
) -> Bool {
  require loads.size == request.neighborhoods.size, 0 <= index < loads.size

  any check in checks {
    check.verdict == verdict
      and is_final(checks, check)
      and check.loads.size == loads.size
      and check.loads[index] == loads[index] + 1
      and (every other in 0..loads.size { other == index or check.loads[other] <= loads[other] })
      and nobody_passed(request, check.loads, index, loads[index])
  }
}

pub fn Allocation.new(take request: Request, on_timeout: OnTimeout) -> Allocation {
  claim result.request == request and result.on_timeout == on_timeout and result.checks.is_empty()
  claim not result.is_confirmed

  ceilings = List.filled_by(request.neighborhoods.size, index => request.most_loads(index))
  stops = List.filled_by(ceilings.size, index => {
    is_room_enough = request.wanted_loads(index) <= request.storable_loads(index)
    if is_room_enough { return Stop.request_met }
    is_too_small = request.neighborhoods[index].capacity_liters < request.load_liters
    if is_too_small { Stop.tanks_too_small } else { Stop.storage_full }
  })

  Allocation { loads: List.filled(ceilings.size, Loads(0)), request, on_timeout, ceilings, stops }
}

// Whether there are no more increases to try.
pub fn Allocation.is_settled(self) -> Bool { @loads == @ceilings }

// Whether these loads may be put to the planner: they keep all that's confirmed, and add fairly.
pub spec fn Allocation.may_become(self, loads: [Loads]) -> Bool {
  is_fair(@request, @ceilings, loads) and is_within(@loads, loads)
}

pub spec fn Allocation.added_by(self, loads: [Loads]) -> Int { loads.sum() - @loads.sum() }

// Whether even the set with no loads has been refused, or has timed out twice.
pub spec fn Allocation.is_hopeless(self) -> Bool {
  any check in @checks {
    check.loads.size == @request.neighborhoods.size
      and check.loads.all(loads => loads == 0)
      and is_final(@checks, check)
  }
}

// Takes in the planner's answer. This is the only way that anybody gets a load.
pub fn Allocation.record(edit self, check: Check) {
  proved require @may_become(check.loads)
  claim @checks == old @checks + [check]
  claim @loads == if check.verdict is :deliverable { check.loads } else { old @loads }
  claim @is_confirmed == (old @is_confirmed or check.verdict is :deliverable)
  claim @request == old @request and @ceilings == old @ceilings

  @checks = proof_only(@checks + [check])
  if check.verdict is :deliverable {
    @loads = check.loads
    @is_confirmed = true
  }
}

// The neighborhood that `loads` gives one more load, if that's all that it changes.
pub fn Allocation.single_increase(self, loads: [Loads]) -> Size? {
  proved require loads.size == @loads.size
  claim (result is not none) == (is_within(@loads, loads) and @added_by(loads) == 1)
  claim if result is some(index) {
    index < loads.size
      and loads[index] == @loads[index] + 1
      and every other in 0..loads.size { other == index or loads[other] == @loads[other] }
  }

  for index in 0..loads.size {
    if loads[index] == @loads[index] { continue }
    is_single = loads[index] - 1 == @loads[index] and loads[index + 1..] == @loads[index + 1..]
    return if is_single { index } else { none }
  }

  none
}

// Stops raising a neighborhood, if the check that didn't pass was of just its next load. A batch
// that doesn't pass says nothing about any one neighborhood, so then this returns false.
pub fn Allocation.stop_at(edit self, check: Check) -> Bool {
  proved require is_final(@checks, check)
  proved require is_fair(@request, @ceilings, check.loads)
  claim @request == old @request and @loads == old @loads and @checks == old @checks
  claim result == (is_within(@loads, check.loads) and @added_by(check.loads) == 1)
  claim if result { @ceilings.sum() < (old @ceilings).sum() }
  claim if result {
    is_within(@ceilings, old @ceilings) and not is_within(check.loads, @ceilings)
  }

  claim if not result { @ceilings == old @ceilings }

  index = @single_increase(check.loads) else return false
  @ceilings[index] = @loads[index]
  if check.verdict is :undeliverable {
    @stops[index] = :refused
  } else {
    @stops[index] = :timed_out
    if @on_timeout is :halt { hold_back(@request, @loads, edit @ceilings, edit @stops) }
  }

  proof fewer_loads_pass_nobody(@request, @ceilings, old @ceilings)

  // Those that were just held back had been waiting behind this load, and all that came before it.
  prove every other in 0..@loads.size {
    if other != index and @ceilings[other] < old @ceilings[other] {
      nobody_passed(@request, check.loads, other, @ceilings[other])
        and goes_first(@request, index, @loads[index], other, @ceilings[other])
        and nobody_passed(@request, @ceilings, other, @ceilings[other])
    }
  } by {
    stays_behind(@request, check.loads, other, @loads[other], @ceilings[other])
  }

  prove if @stops[index] is :timed_out and @on_timeout is :halt {
    only_lifelines_passed(@request, @ceilings, index, @ceilings[index])
  }

  prove every other in 0..@loads.size {
    if @stops[other] is :held_back { is_behind_a_timeout(@request, @stops, @ceilings, other) }
  }

  true
}

// Whether a ceiling that was `before` allows no load past the lifeline, and was lowered no further.
spec fn is_held_to_lifeline(
  request: Request,
  index: Int,
  loads: Int,
  before: Int,
  ceiling: Int,
) -> Bool {
  require 0 <= index < request.neighborhoods.size

  loads <= ceiling <= before
    and (ceiling == loads or request.is_below_lifeline(index, ceiling - 1))
    and (ceiling == before or not request.is_below_lifeline(index, ceiling))
}

// Lowers the ceilings so that only those below the lifeline get more, and only until they reach it.
fn hold_back(request: Request, loads: [Loads], edit ceilings: List<Loads>, edit stops: List<Stop>) {
  proved require fits(request, ceilings, loads) and stops.size == loads.size
  claim ceilings.size == loads.size and stops.size == loads.size
  claim every index in 0..loads.size {
    is_held_to_lifeline(request, index, loads[index], old ceilings[index], ceilings[index])
      and stops[index]
        == if ceilings[index] < old ceilings[index] { :held_back } else { old stops[index] }
  }

  for index in 0..loads.size {
    invariant ceilings.size == loads.size and stops.size == loads.size
    invariant every later in index..loads.size {
      ceilings[later] == old ceilings[later] and stops[later] == old stops[later]
    }

    invariant every done in 0..index {
      is_held_to_lifeline(request, done, loads[done], old ceilings[done], ceilings[done])
        and stops[done]
          == if ceilings[done] < old ceilings[done] { :held_back } else { old stops[done] }
    }

    needed = request.loads_to_lifeline(index, loads[index])
    if needed < ceilings[index] - loads[index] {
      ceilings[index] = loads[index] + needed
      stops[index] = :held_back
    }
  }
}

fn Allocation.stop(self, index: Size, if_waiting: Stop) -> Stop {
  proved require index < @loads.size

  if @loads[index] == @ceilings[index] { @stops[index] } else { if_waiting }
}

// The plan so far, or none if the planner hasn't confirmed anything. Those that nothing has stopped
// yet get the stop `if_waiting`.
pub fn Allocation.plan(self, if_waiting: Stop = :interrupted) -> Plan? {
  if not @is_confirmed { return none }
  stops = List.filled_by(@loads.size, index => @stop(index, if_waiting))
  Plan { loads: @loads, stops, shortfall_liters: @shortfalls(), gap_liters: @gaps() }
}

pub fn Allocation.shortfalls(self) -> List<Int> {
  List.filled_by(@loads.size, index => @request.shortfall_after(index, @loads[index]))
}

pub fn Allocation.gaps(self) -> List<Int> {
  List.filled_by(@loads.size, index => @request.lifeline_gap(index, @loads[index]))
}
