const ward = Neighborhood {
  residents: 1_000,
  capacity_liters: 40_000,
  stored_liters: 5_000,
  requested_liters: 10_000,
  shortfall_liters: 0,
}

test "only whole loads that fit are storable" {
  expect Request(9_000, [ward]).storable_loads(0) == 3
  expect Request(35_000, [ward]).storable_loads(0) == 1
  expect Request(35_001, [ward]).storable_loads(0) == 0
}

test "a request and a shortfall are rounded up to whole loads together" {
  expect Request(9_000, [ward]).wanted_loads(0) == 2
  expect Request(9_000, [Neighborhood { ..ward, shortfall_liters: 8_000 }]).wanted_loads(0) == 2
  expect Request(9_000, [Neighborhood { ..ward, shortfall_liters: 8_001 }]).wanted_loads(0) == 3
  expect Request(9_000, [Neighborhood { ..ward, requested_liters: 0 }]).wanted_loads(0) == 0
}

test "a shortfall grows by what's missed, and shrinks by what's made up" {
  behind = Neighborhood { ..ward, shortfall_liters: 12_000 }
  expect [0, 1, 2, 3].map(loads => Request(9_000, [behind]).shortfall_after(0, loads))
    == [22_000, 13_000, 4_000, 0]
}

test "water that there's no room for is still owed" {
  crowded = Neighborhood { ..ward, requested_liters: 100_000 }
  expect Request(9_000, [crowded]).most_loads(0) == 3
  expect Request(9_000, [crowded]).shortfall_after(0, 3) == 73_000
  expect Request(9_000, [crowded]).shortfall_after(0, 1) == 91_000
}

test "full tanks don't wipe out an earlier shortfall" {
  full = Neighborhood { ..ward, stored_liters: 40_000, shortfall_liters: 50_000 }
  expect Request(9_000, [full]).shortfall_after(0, 0) == 60_000
}

test "bad figures are refused, with where and why" {
  (bad, flaw) = each(
    (Neighborhood { ..ward, residents: 0 }, Flaw.no_residents),
    (Neighborhood { ..ward, capacity_liters: -1 }, Flaw.negative_liters),
    (Neighborhood { ..ward, stored_liters: -1 }, Flaw.negative_liters),
    (Neighborhood { ..ward, requested_liters: -1 }, Flaw.negative_liters),
    (Neighborhood { ..ward, shortfall_liters: -1 }, Flaw.negative_liters),
    (Neighborhood { ..ward, stored_liters: 40_001 }, Flaw.stored_over_capacity),
    (Neighborhood { ..ward, shortfall_liters: Int.max_value() }, Flaw.owed_overflows),
  )

  expect Request(9_000, [ward, bad]) fails :neighborhood(BadNeighborhood { index: 1, flaw })
}

expect Request(0, [ward]) fails :load_size
expect Request(0, [ward], check_timeout: -1) fails :negative_check_timeout

fn wards_named(names: [Str]) -> List<Neighborhood> {
  names.map(name => Neighborhood { ..ward, name: name.bytes })
}

test "the first name to be met again is refused, with its first two positions" {
  expect Request(9_000, wards_named(["", "a", "", "b", "b", "a", "b"])) fails :repeated_name(
    Repeat { first: 3, second: 4 }
  )
}

expect Request(9_000, wards_named(["a", "A", "", ""])).neighborhoods.size == 4

expect Request(9_000, [], lifeline: -1) fails :negative_lifeline

test "a lifeline is refused for the first neighborhood whose liters would overflow" {
  most = Int.max_value() / 7  // It divides exactly.
  town = [most, most + 1, most + 2].map(residents => Neighborhood { ..ward, residents })
  expect Request(9_000, town[..1], lifeline: 7).lifeline == 7
  expect Request(9_000, town, lifeline: 7) fails :lifeline_overflows(1)
}

test "a bad lifeline is reported after bad figures and repeated names" {
  lifeline = each(-1, Int.max_value())
  expect Request(0, [ward], lifeline) fails :load_size
  expect Request(
    9_000,
    [ward, Neighborhood { ..ward, residents: 0 }],
    lifeline,
  ) fails :neighborhood(_)
  expect Request(9_000, wards_named(["a", "a"]), lifeline) fails :repeated_name(_)
}

test "the gap counts stored water and loads, and not what's owed" {
  request =
    Request(9_000, [Neighborhood { ..ward, shortfall_liters: each(0, 50_000) }], lifeline: 23)
  expect [0, 1, 2, 3].map(loads => request.lifeline_gap(0, loads)) == [18_000, 9_000, 0, 0]
}
