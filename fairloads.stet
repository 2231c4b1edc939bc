// Shares out tanker loads of water, raising the worst-served neighborhoods first.
//
// The caller makes a Search, and then takes each `proposal` to its route planner and brings back
// the `answer`, until there are no more. So the library never waits, and never calls the caller.
//
// Checks are slow, so the first proposal is all that everyone wants. If that doesn't pass, loads
// are added in batches, always in the fair order. A limit on checks ends the search early, and
// changes nothing before that.

part proofs/limit

must only panic explicitly

import ./allocation {
  Allocation, Check, OnTimeout, Plan, Verdict, is_behind_a_timeout, next_load_got,
}
import ./batching { Batching }
import ./order {
  fair_sets_nest, fewer_loads_pass_nobody, is_fair, is_within, nobody_passed, only_lifelines_passed,
}
import ./request {
  BadRequest, Loads, Neighborhood, Request, is_first_repeat, lifeline_fits, names_differ,
}

type CheckCount = Int where it >= 0

pub type Search {
  allocation: Allocation,
  // What the planner has to check next. It's none once the search has finished, or has no check
  // left.
  proposed: List<Loads>?,
  // The most checks that the caller allows, or 0 for no limit. Only claims read it, to compare it
  // with the list of checks. A build keeps neither, so the code counts down `checks_left` instead.
  check_limit: ProofOnly<Int>,
  // How many more checks may be made, or none if there's no limit.
  checks_left: CheckCount?,
  batching: Batching,
}
  claim if @proposed is some(loads) {
    @allocation.may_become(loads)
  } else {
    @allocation.is_settled() or @is_at_limit()
  }
  claim if @allocation.is_settled() {
    @proposed is none or not @allocation.is_confirmed
  } else {
    @batching.size >= 1 and if @proposed is some(loads) { @allocation.added_by(loads) >= 1 }
  }
  claim if @proposed is none and not @allocation.is_confirmed {
    @allocation.is_hopeless() or @is_at_limit()
  }
  claim if @batching.setback is some(check) {
    @allocation.checks.has(check)
      and check.verdict is not :deliverable
      and is_fair(@allocation.request, @allocation.ceilings, check.loads)
      and is_within(@allocation.loads, check.loads)
      and if @proposed is some(loads) { loads.sum() <= check.loads.sum() }
  }

  // A refused set is out of reach, or has all the loads of `refusal`, which proposals stay below.
  claim every check in @allocation.checks {
    if check.verdict is :undeliverable and is_within(check.loads, @allocation.ceilings) {
      @batching.refusal is some(smallest) and is_within(smallest.loads, check.loads)
    }
  }

  claim if @batching.refusal is some(check) {
    @allocation.checks.has(check)
      and check.verdict is :undeliverable
      and @allocation.may_become(check.loads)
      and @batching.setback is some(setback)
      and is_within(setback.loads, check.loads)
      and (setback == check or setback.loads.sum() < check.loads.sum())
      and if @proposed is some(loads) { loads.sum() < check.loads.sum() }
  }

  claim @allocation.checks.size + @most_checks_left() <= most_checks(@allocation.request)
  claim if @checks_left is some(left) {
    @check_limit >= 1 and @allocation.checks.size + left == @check_limit
  } else {
    @check_limit == 0
  }

  claim if @is_at_limit() { @proposed is none }

// Whether the planner has answered as many checks as the caller allows. The search may also have
// finished on the last of them, and then it isn't `is_out_of_checks`.
spec fn Search.is_at_limit(self) -> Bool {
  @check_limit >= 1 and @allocation.checks.size == @check_limit
}

// A limit on a whole search: four checks for each load that's wanted and would fit, and two more.
spec fn most_checks(request: Request) -> Int {
  4 * range_list(0, request.neighborhoods.size).sum(index => request.most_loads(index)) + 2
}

// Every answer makes this smaller. It either decides some loads, or halves the batch, or is the
// first timeout of a batch that can't be halved. A load counts for three checks, since deciding it
// may also make the next batch a load larger, and give that batch a second try.
spec fn Search.most_checks_left(self) -> Int {
  loads = @proposed else return 0
  undecided = @allocation.added_by(@allocation.ceilings)
  batch = @allocation.added_by(loads)

  // If a second try times out, `answer` sees a second timeout, and gives the set up.
  is_second_try = batch <= 1 and @batching.setback == Check { loads, verdict: :timed_out }
  3 * undecided + batch + if is_second_try { 1 } else { 2 }
}

// A `check_limit` of 0 means no limit. The caller times its own checks, so `check_timeout` may be
// in any unit. It's only passed so that `Request.new` can judge the whole request.
export fn Search.new(
  load_liters: Int,
  neighborhoods: [Neighborhood],
  on_timeout: OnTimeout,
  lifeline: Int = 0,
  check_limit: Int = 0,
  check_timeout: Int = 0,
) -> Search fails BadRequest {
  spec are_figures_good =
    check_timeout >= 0 and load_liters >= 1 and neighborhoods.all(each => each.flaw() is none)
  spec is_rest_good = are_figures_good and names_differ(neighborhoods, neighborhoods.size)
  spec is_lifeline_good =
    lifeline >= 0 and lifeline_fits(lifeline, neighborhoods, neighborhoods.size)

  claim terminates
  claim never panics
  claim succeeds == (is_rest_good and is_lifeline_good and check_limit >= 0)
  claim (fails :negative_check_timeout) == (check_timeout < 0)
  claim if fails :neighborhood(bad) { neighborhoods.get(bad.index)?.flaw() == bad.flaw }
  claim if fails :repeated_name(repeat) {
    are_figures_good and is_first_repeat(neighborhoods, repeat)
  }

  // The lifeline is only blamed if the figures and names are good, and then for its first overflow.
  claim (fails :negative_lifeline) == (is_rest_good and lifeline < 0)
  claim if fails :lifeline_overflows(index) {
    is_rest_good
      and 0 <= index < neighborhoods.size
      and lifeline_fits(lifeline, neighborhoods, index)
      and lifeline * neighborhoods[index].residents > Int.max_value()
  }

  // The limit on checks is only blamed if nothing else is wrong.
  claim (fails :negative_check_limit) == (is_rest_good and is_lifeline_good and check_limit < 0)

  claim if succeeds {
    result.allocation.request.load_liters == load_liters
      and result.allocation.request.neighborhoods == neighborhoods
      and result.allocation.request.lifeline == lifeline
      and result.allocation.on_timeout == on_timeout
      and result.check_limit == check_limit
      and result.allocation.checks.is_empty()
  }

  request = Request(load_liters, neighborhoods, lifeline, check_limit, check_timeout)
  allocation = Allocation(request, on_timeout)
  checks_left: CheckCount? = if check_limit == 0 { none } else { check_limit }
  Search {
    proposed: allocation.ceilings,
    check_limit: proof_only(check_limit),
    checks_left,
    batching: Batching(neighborhoods.size),
    allocation,
  }
}

// The loads for the planner to check, with a number for each neighborhood, or none at the end.
export fn Search.proposal(self) -> List<Loads>? {
  claim terminates
  claim never panics
  claim result == @proposed

  // The search ends, whatever the planner answers.
  claim if result is not none { @allocation.checks.size < most_checks(@allocation.request) }

  // It never asks for a check past the caller's limit.
  claim if result is not none and @check_limit != 0 { @allocation.checks.size < @check_limit }

  // It keeps every load that the planner has confirmed, and adds at least one.
  claim if result is some(loads) {
    every check in @allocation.checks {
      if check.verdict is :deliverable { is_within(check.loads, loads) and check.loads != loads }
    }
  }

  // A refusal is never forgotten: no later proposal has all the loads of a set that was refused.
  claim if result is some(loads) {
    every check in @allocation.checks {
      if check.verdict is :undeliverable { not is_within(check.loads, loads) }
    }
  }

  // The set with no loads is only proposed once there's no load left to try.
  claim if result is some(loads) and loads.sum() == 0 { @allocation.ceilings == loads }

  @proposed
}

// Whether the limit cut the search short: it was reached while somebody was still waiting.
export fn Search.is_out_of_checks(self) -> Bool {
  claim terminates
  claim never panics
  claim result == (@is_at_limit() and not @allocation.is_settled())

  @checks_left == 0 and not @allocation.is_settled()
}

// Takes the planner's verdict on the current proposal.
export fn Search.answer(edit self, verdict: Verdict) {
  require @proposed is not none, "the search has finished"
  claim @allocation.request == old @allocation.request
  claim @allocation.on_timeout == old @allocation.on_timeout
  claim @check_limit == old @check_limit
  claim old @proposed is some(loads)
    and @allocation.checks == old @allocation.checks + [Check { loads, verdict }]
  claim 0 <= @most_checks_left() < (old self).most_checks_left()
  claim terminates
  claim never panics

  check = Check { loads: @proposed else panic("the require rules this out"), verdict }

  // A proposal is part of the setback, so confirming it leaves the setback still to be reached.
  proof fair_sets_nest(
    @allocation.request,
    @allocation.ceilings,
    check.loads,
    (@batching.setback else check).loads,
  )

  // Once the allocation is settled, the only proposal is the last resort: the set with no loads.
  is_second_timeout = @batching.is_second_timeout(check)
  is_hopeless = @allocation.is_settled() and (verdict is :undeliverable or is_second_timeout)

  @batching.adjust(check, @allocation.loads)
  @allocation.record(check)

  // No refusal is forgotten. Stopping a neighborhood then puts them all out of reach.
  prove every earlier in @allocation.checks {
    if earlier.verdict is :undeliverable and is_within(earlier.loads, @allocation.ceilings) {
      @batching.refusal is some(refusal) and is_within(refusal.loads, earlier.loads)
    }
  }

  @batching.stop_if_to_blame(edit @allocation, is_second_timeout)
  @checks_left = one_fewer(@checks_left)
  @proposed = if is_hopeless or @checks_left == 0 {
    none
  } else {
    @batching.next_proposal(@allocation)
  }
}

fn one_fewer(checks_left: CheckCount?) -> CheckCount? {
  require checks_left != 0

  left = try checks_left
  left - 1
}

// The plan so far, which is the final one if there's no proposal left. It's none only if the
// planner has confirmed nothing. If the caller says that the search `is_interrupted`, nobody is out
// of checks, even at the limit.
export fn Search.plan(self, is_interrupted: Bool = false) -> Plan? {
  spec request = @allocation.request
  spec checks = @allocation.checks
  spec halts = @allocation.on_timeout is :halt

  claim terminates
  claim never panics
  claim (result is none) == checks.all(check => check.verdict is not :deliverable)

  // Only the limit can end a search with no plan before it has tried the set with no loads.
  claim if result is none and @proposed is none { @allocation.is_hopeless() or @is_at_limit() }

  // The planner confirmed exactly these loads.
  claim if result is some(plan) {
    checks.has(Check { loads: plan.loads, verdict: :deliverable })
  }

  // No load that it confirmed is left out.
  claim if result is some(plan) {
    every check in checks {
      if check.verdict is :deliverable { is_within(check.loads, plan.loads) }
    }
  }

  // Nobody receives more than they can store, or a whole load more than they're owed.
  claim if result is some(plan) {
    plan.loads.size == request.neighborhoods.size and every index, loads in plan.loads {
      request.has_room_for(index, loads) and not request.covers_request(index, loads - 1)
    }
  }

  // Each stop is true, and nobody who could have taken another load was passed, unless its check
  // timed out twice. Then only those below the lifeline pass it, or all if the caller chose that.
  claim if result is some(plan) {
    plan.stops.size == plan.loads.size and every index, loads in plan.loads {
      match plan.stops[index] {
        :request_met => request.covers_request(index, loads)
        :storage_full | :tanks_too_small => not request.has_room_for(index, loads + 1)
        :refused => next_load_got(:undeliverable, request, checks, plan.loads, index)
        :timed_out => next_load_got(:timed_out, request, checks, plan.loads, index)
          and if halts { only_lifelines_passed(request, plan.loads, index, loads) }
        :held_back => halts
          and is_behind_a_timeout(request, plan.stops, plan.loads, index)
          and not request.is_below_lifeline(index, loads)
          and nobody_passed(request, plan.loads, index, loads)
        :interrupted => (@proposed is not none or (is_interrupted and @is_at_limit()))
          and nobody_passed(request, plan.loads, index, loads)
        :out_of_checks =>
          @is_at_limit() and not is_interrupted and nobody_passed(request, plan.loads, index, loads)
      }
    }
  }

  // While one below the lifeline is owed a load and has room, nobody gets a load once they're at
  // the lifeline, unless that one was refused, or timed out and the caller chose to pass over
  // those.
  claim if result is some(plan) {
    every index, loads in plan.loads {
      is_waiting = request.is_below_lifeline(index, loads)
        and not request.covers_request(index, loads)
        and request.has_room_for(index, loads + 1)
      is_let_go = plan.stops[index] is :refused or (plan.stops[index] is :timed_out and not halts)
      if is_waiting and not is_let_go {
        every other, had in plan.loads { had == 0 or request.is_below_lifeline(other, had - 1) }
      }
    }
  }

  // Nobody is reported as short of water that they didn't ask for, or of a tanker that they'd have
  // no room for.
  claim if result is some(plan) {
    every index, stop in plan.stops {
      loads = plan.loads[index]
      if request.covers_request(index, loads) {
        stop is :request_met
      } else {
        stop is :storage_full | :tanks_too_small or request.has_room_for(index, loads + 1)
      }
    }
  }

  // Tanks are only called full if there's water in them once the plan's loads have arrived, and
  // using it up would make room for a load.
  claim if result is some(plan) {
    every index, stop in plan.stops {
      neighborhood = request.neighborhoods[index]
      if stop is :storage_full {
        neighborhood.stored_liters + plan.loads[index] * request.load_liters > 0
          and neighborhood.capacity_liters >= request.load_liters
      }
    }
  }

  // They're called too small exactly when water is owed and a load is more than they can hold.
  claim if result is some(plan) {
    every index, stop in plan.stops {
      (stop is :tanks_too_small) == request.needs_larger_tanks(index)
    }
  }

  // The limit only shows in a plan that it cut short.
  claim if result is some(plan) {
    plan.stops.has(:out_of_checks) == (@is_out_of_checks() and not is_interrupted)
  }

  // However many checks time out, they show no shortage.
  claim if result is some(plan) and plan.stops.has(:refused) {
    checks.any(check => check.verdict is :undeliverable)
  }

  // What's carried forward is what was owed and not delivered.
  claim if result is some(plan) {
    plan.shortfall_liters.size == plan.loads.size and every index, loads in plan.loads {
      neighborhood = request.neighborhoods[index]
      owed = neighborhood.requested_liters + neighborhood.shortfall_liters
      plan.shortfall_liters[index] == max(owed - loads * request.load_liters, 0)
    }
  }

  // Each gap is what's still missing from the lifeline once the plan's loads have arrived.
  claim if result is some(plan) {
    plan.gap_liters.size == plan.loads.size and every index, loads in plan.loads {
      neighborhood = request.neighborhoods[index]
      in_tanks = neighborhood.stored_liters + loads * request.load_liters
      plan.gap_liters[index] == max(request.lifeline * neighborhood.residents - in_tanks, 0)
    }
  }

  proof fewer_loads_pass_nobody(request, @allocation.loads, @allocation.ceilings)
  is_limit_to_blame = @is_out_of_checks() and not is_interrupted
  @allocation.plan(if is_limit_to_blame { :out_of_checks } else { :interrupted })
}

// The liters that each neighborhood has to carry forward, whether or not there's a plan.
export fn Search.shortfalls(self) -> List<Int> {
  spec neighborhoods = @allocation.request.neighborhoods

  claim terminates
  claim never panics
  claim if @plan() is some(plan) { result == plan.shortfall_liters }

  // A day with no plan delivers nothing, and forgets nothing.
  claim if @plan() is none {
    result.size == neighborhoods.size and every index, each in neighborhoods {
      result[index] == each.requested_liters + each.shortfall_liters
    }
  }

  @allocation.shortfalls()
}

// The liters by which each neighborhood is left below the lifeline, whether or not there's a plan.
export fn Search.gaps(self) -> List<Int> {
  spec request = @allocation.request

  claim terminates
  claim never panics
  claim if @plan() is some(plan) { result == plan.gap_liters }

  // With no plan, there's only the water that's stored.
  claim if @plan() is none {
    result.size == request.neighborhoods.size and every index, each in request.neighborhoods {
      result[index] == max(request.lifeline * each.residents - each.stored_liters, 0)
    }
  }

  @allocation.gaps()
}
