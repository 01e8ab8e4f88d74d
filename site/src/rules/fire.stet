// How a fire spreads from where it's lit, an hour at a time.
import ./grid { Direction, Place, place_count }
import ./land { Land, Patch }

// The crew puts a fire out once it has run for its hours.
pub table Length | hours: u8 {
  morning        | 4
  all_day        | 6
}

// The hour at which each patch catches fire, or none if it's spared.
pub type Spread = List<Int?>

pub fn has_fuel(patch: Patch) -> Bool {
  claim result == (patch.terrain == :prairie and patch.grass > 6)

  patch.cover() is some(:medium | :tall)
}

// A fire runs with the wind, spreads more slowly on its flanks, and only creeps elsewhere.
fn hours_to_cross(heading: Direction, wind: Direction) -> Int {
  match heading.turns_to(wind) {
    0 => 2
    1 => 4
    else => 6
  }
}

// The hour at which flames get to `place` from the patch on one side of it.
fn arrival(caught: [Int?], place: Place, side: Direction, wind_from: Direction) -> Int? {
  neighbor = try grid.step(place, side)
  (try caught[neighbor]) + hours_to_cross(side, wind_from)
}

pub fn spread(land: Land, lit: Place, length: Length, wind_from: Direction) -> Spread {
  claim result.size == place_count
  claim (result[lit] == 0) == has_fuel(land[lit])
  claim has_fuel(land[lit]) or every place: Place { result[place] is none }

  // Nothing burns without grass to carry the fire.
  claim every place: Place { result[place] is none or has_fuel(land[place]) }

  // Fire never jumps, so each patch catches from one next door that caught earlier.
  claim every place: Place { place == lit or has_source(result, place) }

  // It takes at least two hours to cross a patch, and the crew puts it out on time.
  claim every place: Place {
    if result[place] is some(hour) { 2 * grid.distance(lit, place) <= hour <= length.hours }
  }

  var caught: Spread = List.filled(place_count, none)
  if has_fuel(land[lit]) { caught[lit] = 0 }
  for hour in 1..=Int(length.hours) {
    invariant caught.size == place_count and (caught[lit] == 0) == has_fuel(land[lit])
    invariant every place: Place {
      caught[place] is none or (has_fuel(land[place]) and has_fuel(land[lit]))
    }

    invariant every place: Place { place == lit or has_source(caught, place) }
    invariant every place: Place {
      if caught[place] is some(when) { 2 * grid.distance(lit, place) <= when < hour }
    }

    proof grid.no_detour_is_shorter(lit)
    caught = after_hour(land, caught, hour, wind_from)
  }

  caught
}

fn after_hour(land: Land, caught: [Int?], hour: Int, wind_from: Direction) -> Spread {
  proved require caught.size == place_count
  claim every place: Place {
    result[place] == caught[place]
      or (result[place] == hour and any source: Place {
        grid.distance(place, source) == 1
          and caught[source] is some(earlier)
          and earlier + 2 <= hour
      })
  }

  List.filled_by(place_count, place => {
    if caught[place] is not none or not has_fuel(land[place]) { return caught[place] }
    catches = Direction.all.any(side => arrival(caught, place, side, wind_from) == hour)
    if catches { some(hour) } else { none }
  })
}

// Each patch catches from the first of these fires that gets to it.
pub fn together(spreads: [Spread]) -> Spread {
  proved require every one in spreads { one.size == place_count }
  claim result.size == place_count
  claim every place: Place {
    result[place] is none or any one in spreads { one[place] == result[place] }
  }

  claim every one in spreads {
    every place: Place {
      if one[place] is some(hour) { result[place] is some(first) and first <= hour }
    }
  }

  List.filled_by(place_count, place => spreads.filter_map(one => one[place]).min())
}

pub spec fn has_source(caught: [Int?], place: Place) -> Bool {
  hour = caught[place] else return true
  any source: Place {
    grid.distance(place, source) == 1 and caught[source] is some(earlier) and earlier < hour
  }
}

// Burns off the grass and any saplings, and leaves all the other patches alone.
pub fn scorch(edit land: Land, caught: Spread) {
  claim every place: Place {
    land[place] == if caught[place] is none { old land[place] } else { Patch { years_unburned: 0 } }
  }

  for place in 0..place_count {
    if caught[place] is not none { land[place] = Patch { years_unburned: 0 } }
  }
}
