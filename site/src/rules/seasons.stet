// What the weather and the passing years do to the land.
import random

import ./grid { Direction, Place, place_count }
import ./habitat
import ./land { Land, Patch, Terrain, tallest_grass }

// Fire can kill a cedar until it's this old.
pub const years_to_a_tree = 3
const years_to_take_root = 4

pub table Rain | growth: Int {
  dry          | 8
  ordinary     | 10
  wet          | 12
}

const rain_odds: [Rain; 4] = [:dry, :ordinary, :ordinary, :wet]

// `luck` decides where cedars sprout.
pub data Weather { wind_from: Direction, rain: Rain, luck: u32 }

// Every ranch's first year is a mild one, to learn in.
pub fn weather(seed: u32, year: Int) -> Weather {
  var dice = random.stream(seed, year)
  luck = u32.wrap(dice.next())
  if year == 1 { return Weather { wind_from: :west, rain: :ordinary, luck } }
  Weather { wind_from: Direction.all[dice.below(6)], rain: rain_odds[dice.below(4)], luck }
}

// Only the prairie's grass grows.
pub spec fn has_grown(before: Land, rain: Rain, after: Land) -> Bool {
  every place: Place {
    growth = if before[place].terrain == :prairie { rain.growth } else { 0 }
    after[place] == Patch { ..before[place], grass: min(before[place].grass + growth, 30) }
  }
}

pub fn grow(edit land: Land, rain: Rain) {
  claim has_grown(old land, rain, land)

  for edit patch in land {
    if patch.terrain == :prairie { patch.grass = min(patch.grass + rain.growth, tallest_grass) }
  }
}

// Every burn gets a year older, and the grass stands as it was unless its saplings become trees.
pub spec fn has_wintered(fall: Land, spring: Land) -> Bool {
  every place: Place {
    (was, now) = (fall[place], spring[place])
    is_overgrown = was.terrain == :prairie and was.saplings is some(age) and age >= 2
    now.years_unburned == min(Int(was.years_unburned) + 1, 255)
      and now.terrain == (if is_overgrown { Terrain.cedars } else { was.terrain })
      and now.grass == (if is_overgrown { 0 } else { was.grass })
  }
}

// Cedars seed into grass that has gone long unburned, and most readily beside grown trees.
pub fn after_winter(land: Land, luck: u32) -> Land {
  claim has_wintered(land, result)

  var dice = random.new(luck), next = land
  for place in 0..place_count {
    odds = if habitat.is_under_hawks(land, place) { 0.2 } else { 0.03 }
    next[place] = a_year_older(land[place], dice.chance(odds))
  }

  next
}

fn a_year_older(patch: Patch, is_seeded: Bool) -> Patch {
  older = Patch { ..patch, years_unburned: min(patch.years_unburned, 254) + 1 }
  if patch.terrain != :prairie { return older }
  match patch.saplings {
    some(age) if age >= years_to_a_tree - 1 => Patch {
      ..older,
      terrain: :cedars,
      grass: 0,
      saplings: none,
    }
    some(age) => Patch { ..older, saplings: age + 1 }
    none if is_seeded and older.years_unburned >= years_to_take_root => Patch {
      ..older,
      saplings: 0,
    }
    none => older
  }
}
