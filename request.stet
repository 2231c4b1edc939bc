// What the neighborhoods have and ask for, and what follows from that for each one alone.

must only panic explicitly

// One neighborhood's name and figures, as the caller gave them.
pub data Neighborhood {
  // It's bytes, since a Go string needn't be UTF-8.
  name: List<u8> = [],
  residents: Int,
  // What its tanks hold when they're full.
  capacity_liters: Int,
  // What's in its tanks now.
  stored_liters: Int,
  // What it newly asks for, apart from its shortfall.
  requested_liters: Int,
  // What earlier allocations left it short of.
  shortfall_liters: Int,
}

// What's wrong with a neighborhood's figures.
pub type Flaw = no_residents | negative_liters | stored_over_capacity | owed_overflows

pub data BadNeighborhood { index: Int, flaw: Flaw }

// The positions of two neighborhoods with the same name.
pub data Repeat { first: Int, second: Int }

pub type BadRequest =
  | negative_check_timeout
  | load_size
  | neighborhood(BadNeighborhood)
  | repeated_name(Repeat)
  | negative_lifeline
  // The lifeline times the residents of the neighborhood at this position doesn't fit in an Int.
  | lifeline_overflows(Int)
  | negative_check_limit

pub type LoadSize = Int where it >= 1
pub type Loads = Int where it >= 0
pub type LitersPerResident = Int where it >= 0
pub type Checked = Neighborhood where it.flaw() is none

pub type Request {
  pub readonly load_liters: LoadSize,
  pub readonly neighborhoods: List<Checked>,
  // Those with less water than this go ahead of all others. At 0, nobody does.
  pub readonly lifeline: LitersPerResident,
}
  claim lifeline_fits(@lifeline, @neighborhoods, @neighborhoods.size)

pub fn Neighborhood.flaw(self) -> Flaw? {
  claim (result is none)
    == (@residents >= 1
      and 0 <= @stored_liters <= @capacity_liters
      and min(@requested_liters, @shortfall_liters) >= 0
      and @requested_liters + @shortfall_liters <= Int.max_value())

  if @residents < 1 { return :no_residents }
  if @capacity_liters < 0 or @stored_liters < 0 or @requested_liters < 0 or @shortfall_liters < 0 {
    return :negative_liters
  }

  if @stored_liters > @capacity_liters { return :stored_over_capacity }
  if @requested_liters > Int.max_value() - @shortfall_liters { return :owed_overflows }
  none
}

// Whether no two of the first `count` neighborhoods have the same name, unless it's empty.
pub spec fn names_differ(neighborhoods: [Neighborhood], count: Int) -> Bool {
  require count <= neighborhoods.size

  every later in 0..count {
    name = neighborhoods[later].name
    name.is_empty() or every earlier in 0..later { neighborhoods[earlier].name != name }
  }
}

// Whether this is the first repeat that's met in reading down the list.
pub spec fn is_first_repeat(neighborhoods: [Neighborhood], repeat: Repeat) -> Bool {
  0 <= repeat.first < repeat.second < neighborhoods.size
    and neighborhoods[repeat.first].name == neighborhoods[repeat.second].name
    and not neighborhoods[repeat.second].name.is_empty()
    and names_differ(neighborhoods, repeat.second)
}

fn first_repeat(neighborhoods: [Neighborhood]) -> Repeat? {
  claim (result is none) == names_differ(neighborhoods, neighborhoods.size)
  claim if result is some(repeat) { is_first_repeat(neighborhoods, repeat) }

  var positions = Map<List<u8>, Int>()
  for index, neighborhood in neighborhoods {
    invariant every name, at in positions { 0 <= at < index and neighborhoods[at].name == name }
    invariant every done in 0..index {
      neighborhoods[done].name.is_empty() or positions.has(neighborhoods[done].name)
    }

    if neighborhood.name.is_empty() { continue }
    if positions.get(neighborhood.name) is some(first) { return Repeat { first, second: index } }
    positions[neighborhood.name] = index
  }

  none
}

// Whether the lifeline's liters fit in an Int for each of the first `count` neighborhoods.
pub spec fn lifeline_fits(lifeline: Int, neighborhoods: [Neighborhood], count: Int) -> Bool {
  require count <= neighborhoods.size

  every index in 0..count { lifeline * neighborhoods[index].residents <= Int.max_value() }
}

// Judges all that the caller gave, and fails with the first fault in the order below. The limit and
// the timeout are judged here too, but aren't kept, since nobody's place in line depends on them.
pub fn Request.new(
  load_liters: Int,
  neighborhoods: [Neighborhood],
  lifeline: Int = 0,
  check_limit: Int = 0,
  check_timeout: Int = 0,
) -> Request fails BadRequest {
  claim succeeds
    == (check_timeout >= 0
      and load_liters >= 1
      and neighborhoods.all(each => each.flaw() is none)
      and names_differ(neighborhoods, neighborhoods.size)
      and lifeline >= 0
      and lifeline_fits(lifeline, neighborhoods, neighborhoods.size)
      and check_limit >= 0)
  claim if succeeds {
    result.load_liters == load_liters
      and result.neighborhoods == neighborhoods
      and result.lifeline == lifeline
  }

  if check_timeout < 0 { fail :negative_check_timeout }
  if load_liters < 1 { fail :load_size }
  var checked = List<Checked>()
  for index, neighborhood in neighborhoods {
    if neighborhood.flaw() is some(flaw) { fail :neighborhood(BadNeighborhood { index, flaw }) }
    checked.push(neighborhood)
  }

  // A neighborhood that's listed twice would have its tanks filled twice.
  if first_repeat(neighborhoods) is some(repeat) { fail :repeated_name(repeat) }

  if lifeline < 0 { fail :negative_lifeline }
  for index, neighborhood in neighborhoods {
    if lifeline.checked_mul(neighborhood.residents) is none { fail :lifeline_overflows(index) }
  }

  if check_limit < 0 { fail :negative_check_limit }
  Request { load_liters, neighborhoods: checked, lifeline }
}

// The rest of this file is about the neighborhood at `index`. First are the terms that claims use.
// They call none of the code below them, so that a slip in one can't hide in the other.

// The water in a neighborhood's tanks once it has had these loads.
pub spec fn Request.water(self, index: Int, loads: Int) -> Int {
  require 0 <= index < @neighborhoods.size

  @neighborhoods[index].stored_liters + loads * @load_liters
}

pub spec fn Request.has_room_for(self, index: Int, loads: Int) -> Bool {
  require 0 <= index < @neighborhoods.size

  @water(index, loads) <= @neighborhoods[index].capacity_liters
}

pub spec fn Request.is_below_lifeline(self, index: Int, loads: Int) -> Bool {
  require 0 <= index < @neighborhoods.size

  @water(index, loads) < @lifeline * @neighborhoods[index].residents
}

pub spec fn Request.covers_request(self, index: Int, loads: Int) -> Bool {
  require 0 <= index < @neighborhoods.size

  neighborhood = @neighborhoods[index]
  loads * @load_liters >= neighborhood.requested_liters + neighborhood.shortfall_liters
}

pub spec fn Request.needs_larger_tanks(self, index: Int) -> Bool {
  require 0 <= index < @neighborhoods.size

  neighborhood = @neighborhoods[index]
  neighborhood.requested_liters + neighborhood.shortfall_liters > 0
    and neighborhood.capacity_liters < @load_liters
}

// The whole loads that fit in its tanks.
pub fn Request.storable_loads(self, index: Size) -> Loads {
  proved require index < @neighborhoods.size
  claim @has_room_for(index, result)
  claim not @has_room_for(index, result + 1)

  neighborhood = @neighborhoods[index]
  (neighborhood.capacity_liters - neighborhood.stored_liters) / @load_liters
}

// The fewest loads that cover its request and its shortfall. Rounding down would leave a small
// neighborhood dry until its shortfall had grown to a whole load.
pub fn Request.wanted_loads(self, index: Size) -> Loads {
  proved require index < @neighborhoods.size
  claim @covers_request(index, result) and not @covers_request(index, result - 1)

  @owed_liters(index).ceil_div(@load_liters)
}

// The most that it would get if there were tankers enough.
pub fn Request.most_loads(self, index: Size) -> Loads {
  proved require index < @neighborhoods.size
  claim @has_room_for(index, result) and not @covers_request(index, result - 1)
  claim not @has_room_for(index, result + 1) or @covers_request(index, result)

  min(@storable_loads(index), @wanted_loads(index))
}

// The liters to carry forward once it has had these loads. That includes water that it had no room
// for. Otherwise its shortfall would grow more slowly than those of neighborhoods with larger
// tanks, and in a long shortage its turn would never come.
pub fn Request.shortfall_after(self, index: Size, loads: Loads) -> Int {
  proved require index < @neighborhoods.size and @has_room_for(index, loads)

  max(@owed_liters(index) - loads * @load_liters, 0)
}

fn Request.owed_liters(self, index: Size) -> Int {
  proved require index < @neighborhoods.size

  @neighborhoods[index].requested_liters + @neighborhoods[index].shortfall_liters
}

pub fn Request.liters_in_tanks(self, index: Size, loads: Loads) -> Int {
  proved require index < @neighborhoods.size and @has_room_for(index, loads)

  @neighborhoods[index].stored_liters + loads * @load_liters
}

pub fn Request.lifeline_liters(self, index: Size) -> Int {
  proved require index < @neighborhoods.size

  @lifeline * @neighborhoods[index].residents
}

// The liters by which it's below the lifeline once it has had these loads, or 0.
pub fn Request.lifeline_gap(self, index: Size, loads: Loads) -> Int {
  proved require index < @neighborhoods.size and @has_room_for(index, loads)

  max(@lifeline_liters(index) - @liters_in_tanks(index, loads), 0)
}

// The fewest further loads that would close that gap.
pub fn Request.loads_to_lifeline(self, index: Size, loads: Loads) -> Loads {
  proved require index < @neighborhoods.size and @has_room_for(index, loads)

  @lifeline_gap(index, loads).ceil_div(@load_liters)
}
