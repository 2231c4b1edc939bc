// How many loads to ask the planner about at once. Batches double while they pass. When one
// doesn't, the search halves the distance to it until a single load is to blame, and stops that
// neighborhood.

must only panic explicitly

import ./allocation { Allocation, Check, is_final }
import ./order { is_fair, raise }
import ./request { Loads }

pub type Batching {
  // The most loads that the next proposal may add.
  pub readonly size: i128,
  // The smallest set that's been refused since a neighborhood was last stopped.
  pub readonly refusal: Check? = none,
  // The set that the search is closing in on: that refusal, or a smaller set that timed out.
  pub readonly setback: Check? = none,
}

pub fn Batching.new(size: i128) -> Batching { Batching { size } }

// Whether this check timed out on the very set that the search was trying again.
pub fn Batching.is_second_timeout(self, check: Check) -> Bool {
  check.verdict is :timed_out and @setback == check
}

// Doubles the batch after a yes, and makes any other answer the setback. `confirmed` is the loads
// that were confirmed before this check.
pub fn Batching.adjust(edit self, check: Check, confirmed: [Loads]) {
  if check.verdict is :deliverable {
    @size = 2 * loads_added(confirmed, check.loads)
    if @setback?.loads == check.loads { @setback = @refusal }  // It passed on its second try.
  } else {
    @setback = check
    if check.verdict is :undeliverable { @refusal = check }
  }
}

// Once all but one load of the setback are confirmed, stops that load's neighborhood and starts
// again with a batch of one. A refusal needn't be checked again first. A timeout is, or one slow
// moment early on would end the whole search when it got this far.
pub fn Batching.stop_if_to_blame(edit self, edit allocation: Allocation, is_second_timeout: Bool) {
  proved require if @setback is some(setback) {
    is_fair(allocation.request, allocation.ceilings, setback.loads)
      and if setback.verdict is :undeliverable or is_second_timeout {
        is_final(allocation.checks, setback)
      }
  }

  if @setback is some(setback)
      and (setback.verdict is :undeliverable or is_second_timeout)
      and allocation.stop_at(setback) {
    self = Batching(1)
  }
}

// The loads to check next, or none if there's nothing left to ask.
pub fn Batching.next_proposal(self, allocation: Allocation) -> List<Loads>? {
  claim if result is some(loads) { allocation.may_become(loads) } else { allocation.is_settled() }
  claim if allocation.is_settled() {
    if allocation.is_confirmed { result is none } else { result == allocation.loads }
  }

  claim if not allocation.is_settled() and @size >= 1 {
    result is some(loads) and 1 <= allocation.added_by(loads) <= @size
  }

  // A setback is halved, or if it's of a single load, asked about again.
  claim if not allocation.is_settled()
      and @size >= 1
      and result is some(loads)
      and @setback is some(check)
      and allocation.may_become(check.loads) {
    distance = allocation.added_by(check.loads)
    allocation.added_by(loads) <= max(distance / 2, 1) and if distance == 1 { loads == check.loads }
  }

  if not allocation.is_settled() {
    count = match @setback {
      some(check) => min(@size, max(loads_added(allocation.loads, check.loads) / 2, 1))
      none => @size
    }

    return raise(allocation.request, allocation.ceilings, allocation.loads, count)
  }

  // Even a plan with no loads has to be confirmed, so that's the last resort.
  if allocation.is_confirmed { none } else { allocation.loads }
}

fn loads_added(before: [Loads], after: [Loads]) -> i128 {
  claim result == after.sum() - before.sum()

  after.sum(loads => i128(loads)) - before.sum(loads => i128(loads))
}
