import ./grid { at }
import ./helpers { prairie }

fn burned(caught: Spread) -> Int { caught.count(hour => hour is not none) }

test "in open grass, a fire runs three patches downwind and backs one into the wind" {
  caught = spread(prairie(20), at(5, 4), :all_day, :west)
  expect caught[at(3, 4)..at(10, 4)] == [none, 6, 0, 2, 4, 6, none]
  expect burned(caught) == 11
}

test "a morning's fire burns five patches, whatever the wind" (wind: Direction) {
  expect burned(spread(prairie(20), at(5, 4), :morning, wind)) == 5
}

test "short grass won't light" {
  expect burned(spread(prairie(6), at(5, 4), :all_day, :west)) == 0
  expect burned(spread(prairie(7), at(5, 4), :all_day, :west)) == 11
}

test "a line of anything but fuel stops a fire" {
  barrier = each(
    Patch { grass: 6 },
    Patch { terrain: :water },
    Patch { terrain: :rock },
    Patch { terrain: :cedars },
  )
  var land = prairie(20)
  for row in 0..grid.rows { land[at(6, row)] = barrier }
  caught = spread(land, at(5, 4), :all_day, :west)
  expect burned(caught) == 6
  for place, hour in caught { expect hour is none or grid.column_of(place) < 6 }
}

// Follows every path that the flames could take, and keeps the quickest to each patch.
fn explore(land: Land, place: Place, hour: Int, limit: Int, downwind: Int, edit caught: Spread) {
  if hour > limit or land[place].terrain != :prairie or land[place].grass < 7 { return }
  caught[place] = min(hour, caught[place] else hour)
  for turn, hours in [2, 4, 6, 6, 6, 4] {
    next = grid.step(place, Direction.all[(downwind + turn) % 6]) else continue
    explore(land, next, hour + hours, limit, downwind, edit caught)
  }
}

test "a fire gets everywhere that some path of fuel leads in time" (
  bare: List<Place>,
  lit: Place,
  length: Length,
  wind_from: Direction,
) {
  var land = prairie(20)
  for place in bare { land[place].grass = 0 }
  var expected: Spread = List.filled(place_count, none)
  explore(land, lit, 0, length.hours, Int(wind_from) + 3, edit expected)
  expect spread(land, lit, length, wind_from) == expected
}
