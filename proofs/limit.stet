// A limit on checks only cuts a search short. These compare a search that has one with a `free` one
// that hasn't: they start in step, the same answer keeps them in step, and so their results agree.

part of fairloads

spec fn are_in_step(limited: Search, free: Search) -> Bool {
  free.check_limit == 0
    and identical(limited.allocation, free.allocation)
    and identical(limited.batching, free.batching)
    and limited.proposed == if limited.is_at_limit() { none } else { free.proposed }
}

pub fn searches_start_in_step(
  load_liters: Int,
  neighborhoods: [Neighborhood],
  on_timeout: OnTimeout,
  lifeline: Int,
  check_limit: Int,
) -> ProofOnly<Bool> {
  claim if succeeds { result }

  limited = Search(load_liters, neighborhoods, on_timeout, lifeline, check_limit)
  free = Search(load_liters, neighborhoods, on_timeout, lifeline)
  proof_only(are_in_step(limited, free))
}

pub fn searches_stay_in_step(edit limited: Search, edit free: Search, verdict: Verdict) {
  proved require are_in_step(limited, free) and limited.proposed is not none
  claim are_in_step(limited, free)
  claim limited.allocation.checks.size == (old limited).allocation.checks.size + 1

  limited.answer(verdict)
  free.answer(verdict)
  prove identical(limited.allocation, free.allocation)
  prove identical(limited.batching, free.batching)
  prove free.checks_left is none
  prove if not limited.is_at_limit() { limited.proposed == free.proposed }
}

pub proof fn searches_in_step_agree(limited: Search, free: Search) {
  require are_in_step(limited, free)
  claim limited.shortfalls() == free.shortfalls() and limited.gaps() == free.gaps()
  claim limited.plan(is_interrupted: true) == free.plan()

  // A search that fits is simply finished, even on its last allowed check.
  claim if free.proposal() is none {
    limited.proposal() is none and limited.plan() == free.plan() and not limited.is_out_of_checks()
  }

  // At the limit, those who'd be interrupted there are out of checks, and nothing else differs.
  claim if limited.is_at_limit() and free.plan() is some(cut_short) {
    limited.plan() is some(plan)
      and plan.loads == cut_short.loads
      and every index, stop in cut_short.stops {
        plan.stops[index] == if stop is :interrupted { :out_of_checks } else { stop }
      }
  }
}
