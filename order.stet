// The order in which loads are handed out: the fewest whole quarters of the lifeline go first, and
// then the least water per resident, once shortfalls are counted.
//
// `loads` is what each neighborhood has so far, and `ceilings` is the most that each may have.

must only panic explicitly

import ./request { Loads, Request }

// How many whole quarters of its lifeline that water makes. All who aren't below it have four.
spec fn quarters(request: Request, index: Int, loads: Int) -> Int {
  require 0 <= index < request.neighborhoods.size

  if not request.is_below_lifeline(index, loads) { return 4 }
  lifeline_liters = request.lifeline * request.neighborhoods[index].residents
  [1, 2, 3].count(quarter => 4 * request.water(index, loads) >= quarter * lifeline_liters)
}

// Whether `a` with `a_loads` is worse served than `b` with `b_loads`, or is served just as well and
// isn't listed later. Each side is multiplied by the other's residents, to compare per resident.
pub spec fn goes_first(request: Request, a: Int, a_loads: Int, b: Int, b_loads: Int) -> Bool {
  require 0 <= a < request.neighborhoods.size, 0 <= b < request.neighborhoods.size

  a_quarters = quarters(request, a, a_loads)
  b_quarters = quarters(request, b, b_loads)
  if a_quarters != b_quarters { return a_quarters < b_quarters }

  a_water = request.water(a, a_loads) * request.neighborhoods[b].residents
  b_water = request.water(b, b_loads) * request.neighborhoods[a].residents
  a_owed = request.neighborhoods[a].shortfall_liters * request.neighborhoods[b].residents
  b_owed = request.neighborhoods[b].shortfall_liters * request.neighborhoods[a].residents
  a_water - a_owed < b_water - b_owed or (a_water - a_owed == b_water - b_owed and a <= b)
}

// Whether every load in `loads` went to a neighborhood that was then worse served than `waiting`
// still is. It's enough to look at each one's last load.
pub spec fn nobody_passed(request: Request, loads: [Loads], waiting: Int, has: Int) -> Bool {
  require loads.size == request.neighborhoods.size, 0 <= waiting < loads.size

  every other in 0..loads.size {
    if other != waiting and loads[other] > 0 {
      goes_first(request, other, loads[other] - 1, waiting, has)
    }
  }
}

// Whether every load that did pass `waiting` went to a neighborhood that was then below the
// lifeline.
pub spec fn only_lifelines_passed(
  request: Request,
  loads: [Loads],
  waiting: Int,
  has: Int,
) -> Bool {
  require loads.size == request.neighborhoods.size, 0 <= waiting < loads.size

  every other in 0..loads.size {
    if other != waiting and loads[other] > 0 {
      goes_first(request, other, loads[other] - 1, waiting, has)
        or request.is_below_lifeline(other, loads[other] - 1)
    }
  }
}

// Whether no neighborhood that can still take a load has been passed.
pub spec fn is_fair(request: Request, ceilings: [Loads], loads: [Loads]) -> Bool {
  fits(request, ceilings, loads) and every index in 0..loads.size {
    if loads[index] < ceilings[index] { nobody_passed(request, loads, index, loads[index]) }
  }
}

// Whether the loads are within the ceilings, and the ceilings are within the tanks.
pub spec fn fits(request: Request, ceilings: [Loads], loads: [Loads]) -> Bool {
  loads.size == request.neighborhoods.size
    and ceilings.size == loads.size
    and every index in 0..loads.size {
      loads[index] <= ceilings[index] and request.has_room_for(index, ceilings[index])
    }
}

// Whether `larger` has every load that `loads` has.
pub spec fn is_within(loads: [Loads], larger: [Loads]) -> Bool {
  loads.size == larger.size and every index in 0..loads.size { loads[index] <= larger[index] }
}

// A load never moves a neighborhood up the line, even as it crosses the lifeline. So whoever is
// ahead of it when it has `has` loads is still ahead when it has `more`.
pub proof fn stays_behind(request: Request, loads: [Loads], waiting: Int, has: Int, more: Int) {
  require loads.size == request.neighborhoods.size, 0 <= waiting < loads.size
  claim if has <= more and nobody_passed(request, loads, waiting, has) {
    nobody_passed(request, loads, waiting, more)
  }
}

// Taking loads away from the others passes nobody who wasn't passed before.
pub proof fn fewer_loads_pass_nobody(request: Request, fewer: [Loads], loads: [Loads]) {
  require loads.size == request.neighborhoods.size, is_within(fewer, loads)
  claim every index, has in loads {
    if nobody_passed(request, loads, index, has) { nobody_passed(request, fewer, index, has) }
  }

  claim every index, has in loads {
    if only_lifelines_passed(request, loads, index, has) {
      only_lifelines_passed(request, fewer, index, has)
    }
  }
}

// Of two fair sets, the larger has every load of the smaller.
pub proof fn fair_sets_nest(request: Request, ceilings: [Loads], a: [Loads], b: [Loads]) {
  spec are_fair = is_fair(request, ceilings, a) and is_fair(request, ceilings, b)

  claim if are_fair and a.sum() <= b.sum() { is_within(a, b) }

  prove if are_fair { is_within(a, b) or is_within(b, a) }
}

// There's only one fair way to share out a given number of loads.
proof fn one_fair_set(request: Request, ceilings: [Loads], a: [Loads], b: [Loads]) {
  spec are_fair = is_fair(request, ceilings, a) and is_fair(request, ceilings, b)

  claim if are_fair and a.sum() == b.sum() { a == b }

  fair_sets_nest(request, ceilings, a, b)
}

// A place in line. Water less shortfall, per resident, is kept as a fraction, since rounding could
// put two in the wrong order.
data Level { quarters: Int, liters: Int, residents: Int }

fn Level.is_below(self, other: Level) -> Bool {
  if @quarters != other.quarters { return @quarters < other.quarters }
  i128(@liters) * i128(other.residents) < i128(other.liters) * i128(@residents)
}

// Four means that it isn't below the lifeline. With no lifeline nobody is, so even a dry tank has
// four, and the quarters put nobody ahead.
fn whole_quarters(liters: Int, lifeline_liters: Int) -> Int {
  if liters >= lifeline_liters { return 4 }
  fourfold = 4 * i128(liters)
  if fourfold < lifeline_liters { return 0 }
  if fourfold < 2 * i128(lifeline_liters) { return 1 }
  if fourfold < 3 * i128(lifeline_liters) { 2 } else { 3 }
}

fn level(request: Request, index: Size, loads: Loads) -> Level {
  proved require index < request.neighborhoods.size and request.has_room_for(index, loads)

  neighborhood = request.neighborhoods[index]
  in_tanks = request.liters_in_tanks(index, loads)
  Level {
    quarters: whole_quarters(in_tanks, request.lifeline_liters(index)),
    liters: in_tanks - neighborhood.shortfall_liters,
    residents: neighborhood.residents,
  }
}

// One that's listed later goes first exactly when its level is lower.
proof fn levels_give_the_order(request: Request, loads: [Loads], earlier: Size, later: Size) {
  require earlier < later < loads.size, loads.size == request.neighborhoods.size
  require request.has_room_for(earlier, loads[earlier]), request.has_room_for(later, loads[later])

  spec is_lower =
    level(request, later, loads[later]).is_below(level(request, earlier, loads[earlier]))

  claim is_lower == goes_first(request, later, loads[later], earlier, loads[earlier])
  claim is_lower != goes_first(request, earlier, loads[earlier], later, loads[later])
}

// The worst-served neighborhood that's below its ceiling.
fn next_in_line(request: Request, ceilings: [Loads], loads: [Loads], levels: [Level]) -> Size? {
  proved require fits(request, ceilings, loads) and levels.size == loads.size
  proved require every index, has in loads { levels[index] == level(request, index, has) }
  claim (result is none) == every index in 0..loads.size { loads[index] == ceilings[index] }
  claim if result is some(next) {
    next < loads.size and loads[next] < ceilings[next] and every other in 0..loads.size {
      if loads[other] < ceilings[other] {
        goes_first(request, next, loads[next], other, loads[other])
      }
    }
  }

  // A little water never costs a neighborhood its turn. While it has less than a quarter of its
  // lifeline, no load goes to one that's better off once shortfalls are counted.
  claim if result is some(next) {
    chosen = request.neighborhoods[next]
    every index, waiting in request.neighborhoods {
      has = request.water(index, loads[index])
      if loads[index] < ceilings[index] and 4 * has < request.lifeline * waiting.residents {
        (request.water(next, loads[next]) - chosen.shortfall_liters) * waiting.residents
          <= (has - waiting.shortfall_liters) * chosen.residents
      }
    }
  }

  var next: Size? = none
  for index in 0..loads.size {
    invariant (next is none) == every done in 0..index { loads[done] == ceilings[done] }
    invariant if next is some(best) {
      best < index and loads[best] < ceilings[best] and every done in 0..index {
        if loads[done] < ceilings[done] {
          goes_first(request, best, loads[best], done, loads[done])
        }
      }
    }

    if loads[index] == ceilings[index] { continue }
    prove if next is some(best) {
      is_lower = levels[index].is_below(levels[best])
      is_lower == goes_first(request, index, loads[index], best, loads[best])
        and is_lower != goes_first(request, best, loads[best], index, loads[index])
    } by {
      if next is some(best) { levels_give_the_order(request, loads, best, index) }
    }

    if next is some(best) and not levels[index].is_below(levels[best]) { continue }
    next = index
  }

  next
}

// Adds `count` loads, one at a time, or fewer if everyone reaches their ceiling.
pub fn raise(request: Request, ceilings: [Loads], loads: [Loads], count: i128) -> List<Loads> {
  proved require is_fair(request, ceilings, loads)
  claim is_fair(request, ceilings, result)
  claim is_within(loads, result)
  claim result.sum() == min(loads.sum() + max(count, 0), ceilings.sum())
  claim every other: List<Loads> {
    if is_fair(request, ceilings, other) and other.sum() == result.sum() { other == result }
  } by {
    one_fair_set(request, ceilings, other, result)
  }

  var raised = copy loads, left = count
  var levels = List.filled_by(loads.size, index => level(request, index, loads[index]))
  while left > 0 and next_in_line(request, ceilings, raised, levels) is some(next) {
    invariant is_fair(request, ceilings, raised) and is_within(loads, raised)
    invariant raised.sum() + left == loads.sum() + count and min(count, 0) <= left <= count

    raised[next] += 1
    levels[next] = level(request, next, raised[next])
    left -= 1
  }

  raised
}
