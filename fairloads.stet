// Shares out tanker loads of water, raising the worst-served neighborhoods first.
//
// The caller makes a Search, and then takes each `proposal` to its route planner and brings back
// the `answer`, until there are no more. So the library never waits, and never calls the caller.

must only panic explicitly

import ./allocation { Allocation, Check, Plan, Verdict, covers_request, next_load_got }
import ./order { has_room_for, nobody_passed, raise }
import ./request { BadRequest, Loads, Neighborhood, Request, shortfall_after }

pub type Search {
  allocation: Allocation,
  // What the planner has to check next. It's none once the search has finished.
  proposed: List<Loads>?,
}
  claim if @proposed is some(loads) {
    @allocation.may_become(loads)
  } else {
    @allocation.is_settled()
  }

export fn Search.new(load_liters: Int, neighborhoods: [Neighborhood]) -> Search fails BadRequest {
  claim succeeds == (load_liters >= 1 and neighborhoods.all(each => each.flaw() is none))
  claim if succeeds {
    result.allocation.request.load_liters == load_liters
      and result.allocation.request.neighborhoods == neighborhoods
      and result.allocation.checks.is_empty()
  }

  allocation = Allocation(Request(load_liters, neighborhoods))
  Search { proposed: next_proposal(allocation), allocation }
}

// The loads for the planner to check, with a number for each neighborhood, or none at the end.
export fn Search.proposal(self) -> List<Loads>? {
  claim result == @proposed

  @proposed
}

// Takes the planner's verdict on the current proposal.
export fn Search.answer(edit self, verdict: Verdict) {
  require @proposed is not none, "the search has finished"
  claim @allocation.request == old @allocation.request
  claim old @proposed is some(loads)
    and @allocation.checks == old @allocation.checks + [Check { loads, verdict }]

  check = Check { loads: @proposed else panic("the require rules this out"), verdict }
  was_last_resort = @allocation.is_settled()
  @allocation.record(check)
  if verdict is not :deliverable { _ = @allocation.stop_at(check) }
  @proposed = if was_last_resort { none } else { next_proposal(@allocation) }
}

fn next_proposal(allocation: Allocation) -> List<Loads>? {
  claim if result is some(loads) { allocation.may_become(loads) } else { allocation.is_settled() }

  if not allocation.is_settled() {
    return raise(allocation.request, allocation.ceilings, allocation.loads, 1)
  }

  // Even a plan with no loads has to be confirmed, so that's the last resort.
  if allocation.is_confirmed { none } else { allocation.loads }
}

// The plan so far, which is the final one if there's no proposal left. It's none only if the
// planner has confirmed nothing.
export fn Search.plan(self) -> Plan? {
  spec request = @allocation.request
  spec checks = @allocation.checks

  claim (result is none) == checks.all(check => check.verdict is not :deliverable)

  // The planner confirmed exactly these loads.
  claim if result is some(plan) {
    checks.has(Check { loads: plan.loads, verdict: :deliverable })
  }

  // Nobody receives more than they can store, or a whole load more than they're owed.
  claim if result is some(plan) {
    plan.loads.size == request.neighborhoods.size and every index, loads in plan.loads {
      has_room_for(request, index, loads) and not covers_request(request, index, loads - 1)
    }
  }

  // Each stop is true, and nobody who could have taken another load was passed.
  claim if result is some(plan) {
    plan.stops.size == plan.loads.size and every index, loads in plan.loads {
      match plan.stops[index] {
        :request_met => covers_request(request, index, loads)
        :storage_full => not has_room_for(request, index, loads + 1)
        :refused => next_load_got(:undeliverable, request, checks, plan.loads, index)
        :timed_out => next_load_got(:timed_out, request, checks, plan.loads, index)
          and nobody_passed(request, plan.loads, index, loads)
        :held_back =>
          plan.stops.has(:timed_out) and nobody_passed(request, plan.loads, index, loads)
        :interrupted => @proposed is not none and nobody_passed(request, plan.loads, index, loads)
      }
    }
  }

  // What's carried forward is what was owed and not delivered.
  claim if result is some(plan) {
    plan.shortfall_liters.size == plan.loads.size and every index, loads in plan.loads {
      plan.shortfall_liters[index]
        == shortfall_after(request.neighborhoods[index], request.load_liters, loads)
    }
  }

  @allocation.plan()
}
