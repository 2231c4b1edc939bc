import ./request { Neighborhood }

// Each neighborhood is (residents, stored liters, shortfall), and has all the room there is.
fn city(load_liters: Int, figures: [(Int, Int, Int)], lifeline: Int = 0) -> Request {
  neighborhoods = figures.map(((residents, stored_liters, shortfall_liters)) => Neighborhood {
    residents,
    capacity_liters: Int.max_value(),
    stored_liters,
    requested_liters: 0,
    shortfall_liters,
  })

  Request(load_liters, neighborhoods, lifeline)
}

test "water is counted per resident" {
  request = city(1_000, [(100, 1_000, 0), (1_000, 5_000, 0)])
  expect raise(request, [9, 9], [0, 0], 1) == [0, 1]
  expect raise(request, [9, 9], [0, 0], 5) == [0, 5]
  expect raise(request, [9, 9], [0, 0], 6) == [1, 5]
}

test "a shortfall counts against stored water" {
  request = city(1_000, [(100, 0, 0), (100, 2_000, 4_500)])
  expect raise(request, [9, 9], [0, 0], 3) == [0, 3]
  expect raise(request, [9, 9], [0, 0], 4) == [1, 3]
}

test "a tie goes to the one that's listed first" {
  request = city(1_000, [(100, 100, 0), (200, 200, 0), (100, 100, 0)])
  expect raise(request, [9, 9, 9], [0, 0, 0], 2) == [1, 1, 0]
}

test "nobody is raised past their ceiling" {
  request = city(1_000, [(100, 0, 0), (100, 9_000, 0)])
  expect raise(request, [2, 3], [0, 0], 99) == [2, 3]
  expect raise(request, [2, 3], [2, 3], 1) == [2, 3]
}

test "levels that a float couldn't tell apart are still in order" {
  huge = Int.max_value()
  request = city(1, [(huge, huge - 1, 0), (huge - 1, huge - 2, 0)])
  expect raise(request, [1, 1], [0, 0], 1) == [0, 1]
}

test "one below the lifeline goes ahead of any shortfall, until it's exactly at it" {
  request = city(1_000, [(100, 2_000, 900_000), (100, 0, 0)], lifeline: 20)
  expect raise(request, [9, 9], [0, 0], 2) == [0, 2]
  expect raise(request, [9, 9], [0, 0], 3) == [1, 2]
}

test "within a quarter of the lifeline, a shortfall counts against stored water" {
  request =
    city(1_000, [(200, 0, 300), (100, 0, 200), (100, 1, 900_000), (100, 0, 150)], lifeline: 99)
  ceilings = List.filled(4, Loads(9))
  expect [3, 4, 5, 6].map(count => raise(request, ceilings, [0, 0, 0, 0], count))
    == [[0, 0, 3, 0], [0, 1, 3, 0], [1, 1, 3, 0], [1, 1, 3, 1]]
}

// The lifeline is 101 liters, so its quarters end at 25.25, 50.5 and 75.75.
test "fewer quarters go ahead of any shortfall, and a quarter isn't rounded" {
  (least, most) = each((0, 25), (26, 50), (51, 75), (76, 100))
  same = city(1, [(101, least, 0), (101, most, 900_000)], lifeline: 1)
  one_more = city(1, [(101, least, 0), (101, most + 1, 900_000)], lifeline: 1)
  expect raise(same, [1, 1], [0, 0], 1) == [0, 1]
  expect raise(one_more, [1, 1], [0, 0], 1) == [1, 0]
}

test "at or above the lifeline, a shortfall breaks no tie" {
  request = city(1_000, [(100, 2_000, 0), (100, 3_000, 1_000)], lifeline: each(0, 20))
  expect raise(request, [9, 9], [0, 0], 1) == [1, 0]
}

test "below the lifeline too, what a float couldn't tell apart is in order" {
  huge = Int.max_value()
  by_water = city(1, [(huge, huge - 1, 0), (huge - 1, huge - 2, 0)], lifeline: 1)
  by_shortfall = city(1, [(huge - 1, 0, huge - 2), (huge, 0, huge - 1)], lifeline: 1)
  expect raise(by_water, [1, 1], [0, 0], 1) == [0, 1]
  expect raise(by_shortfall, [1, 1], [0, 0], 1) == [0, 1]
}
