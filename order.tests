import ./request { Neighborhood }

// Each neighborhood is (residents, stored liters, shortfall), and has all the room there is.
fn city(load_liters: Int, figures: [(Int, Int, Int)]) -> Request {
  neighborhoods = figures.map(((residents, stored_liters, shortfall_liters)) => Neighborhood {
    residents,
    capacity_liters: Int.max_value(),
    stored_liters,
    requested_liters: 0,
    shortfall_liters,
  })

  Request(load_liters, neighborhoods)
}

test "water is counted per resident" {
  request = city(1_000, [(100, 1_000, 0), (1_000, 5_000, 0)])
  expect next_in_line(request, [9, 9], [0, 0]) == 1
  expect raise(request, [9, 9], [0, 0], 5) == [0, 5]
  expect raise(request, [9, 9], [0, 0], 6) == [1, 5]
}

test "a shortfall counts against stored water" {
  request = city(1_000, [(100, 0, 0), (100, 2_000, 4_500)])
  expect raise(request, [9, 9], [0, 0], 3) == [0, 3]
  expect raise(request, [9, 9], [0, 0], 4) == [1, 3]
}

test "a tie goes to the one that's listed first" {
  request = city(1_000, [(100, 100, 0), (200, 200, 0), (100, 100, 0)])
  expect raise(request, [9, 9, 9], [0, 0, 0], 2) == [1, 1, 0]
}

test "nobody is raised past their ceiling" {
  request = city(1_000, [(100, 0, 0), (100, 9_000, 0)])
  expect raise(request, [2, 3], [0, 0], 99) == [2, 3]
  expect next_in_line(request, [2, 3], [2, 3]) is none
}

test "levels that a float couldn't tell apart are still in order" {
  huge = Int.max_value()
  request = city(1, [(huge, huge - 1, 0), (huge - 1, huge - 2, 0)])
  expect next_in_line(request, [1, 1], [0, 0]) == 1
}
