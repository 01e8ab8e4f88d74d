// Where cattle can walk, what they choose to eat, and how much weight they gain from it.
import ./grid { Place, place_count }
import ./land { Land, Patch }

pub const steers_in_bunch = 10
pub const most_bunches = 40
pub const months_on_grass = 4
pub const longest_walk = 3
const inches_a_meal = 2

pub type Bunches = Int where 0 <= it <= most_bunches

// `pounds` is what a steer gains in a month.
pub table Forage | pounds: Int {
  fresh          | 75
  last_years     | 55
  rank           | 40
}

pub fn forage_of(patch: Patch) -> Forage {
  claim (result == :fresh) == (patch.years_unburned == 0)
  claim (result == :last_years) == (patch.years_unburned == 1)

  match patch.years_unburned {
    0 => :fresh
    1 => :last_years
    else => :rank
  }
}

// Cattle set out from water, and can only cross open prairie.
spec fn can_walk(land: Land, to: Place, steps: Int) -> Bool {
  if land[to].terrain == :water { return true }
  if steps <= 0 or land[to].terrain != :prairie { return false }
  any from: Place {
    grid.distance(to, from) <= 1 and can_walk(land, from, steps - 1)
  }
}

// Says for each place whether cattle can get there.
pub fn reach(land: Land) -> List<Bool> {
  claim result.size == place_count
  claim every place: Place { result[place] == can_walk(land, place, longest_walk) }

  var reached = land.map(patch => patch.terrain == :water)
  for steps in 0..longest_walk {
    invariant every place: Place { reached[place] == can_walk(land, place, steps) }

    reached = one_step_further(land, reached)
  }

  reached
}

fn one_step_further(land: Land, reached: [Bool]) -> List<Bool> {
  List.filled_by(place_count, place => match land[place].terrain {
    :water => true
    :prairie => grid.within(place, 1).any(from => reached[from])
    :cedars | :rock | :homestead => false
  })
}

// Cattle can't crop the last two inches.
fn has_a_meal(patch: Patch) -> Bool { patch.terrain == :prairie and patch.grass >= 4 }

// A year's freshness outweighs any amount of grass.
fn appeal(patch: Patch) -> Int { patch.grass - 100 * Int(patch.years_unburned) }

spec fn is_on_offer(land: Land, place: Place) -> Bool {
  can_walk(land, place, longest_walk) and land[place].terrain == :prairie and land[place].grass >= 4
}

spec fn is_better(patch: Patch, other: Patch) -> Bool {
  patch.years_unburned < other.years_unburned
    or (patch.years_unburned == other.years_unburned and patch.grass > other.grass)
}

// Returns none if there's nothing left to eat.
fn best_forage(land: Land, reached: [Bool]) -> Place? {
  proved require reached.size == place_count
  proved require every place: Place { reached[place] == can_walk(land, place, longest_walk) }
  claim (result is none) == every place: Place { not is_on_offer(land, place) }
  claim if result is some(chosen) {
    is_on_offer(land, chosen) and every other: Place {
      not (is_on_offer(land, other) and is_better(land[other], land[chosen]))
    }
  }

  var best: Place? = none
  for place, patch in land {
    if not reached[place] or not has_a_meal(patch) { continue }
    if best is some(leader) and appeal(land[leader]) >= appeal(patch) { continue }
    best = place
  }

  best
}

// Where one bunch spent a month, and what it found there.
pub data Meal { place: Place, forage: Forage }

// Each meal takes two inches from its own patch.
spec fn grass_left(land: Land, eaten: [Meal], place: Place) -> Int {
  land[place].grass - 2 * eaten.count(meal => meal.place == place)
}

spec fn is_still_on_offer(land: Land, eaten: [Meal], place: Place) -> Bool {
  is_on_offer(land, place) and grass_left(land, eaten, place) >= 4
}

// Of what the earlier meals have left in reach, this is the freshest grass, and of that the
// tallest.
spec fn is_best_left(land: Land, eaten: [Meal], place: Place) -> Bool {
  is_still_on_offer(land, eaten, place) and every other: Place {
    if is_still_on_offer(land, eaten, other) {
      land[place].years_unburned < land[other].years_unburned
        or (land[place].years_unburned == land[other].years_unburned
          and grass_left(land, eaten, place) >= grass_left(land, eaten, other))
    }
  }
}

// The cattle's whole rule, for a month that takes the land from `before` to `after`.
pub spec fn is_grazed(before: Land, bunches: Int, meals: [Meal], after: Land) -> Bool {
  all_chose_best = every turn, meal in meals {
    is_best_left(before, meals[..turn], meal.place) and meal.forage == forage_of(before[meal.place])
  }

  only_meals_are_gone = every place: Place {
    after[place] == Patch { ..before[place], grass: after[place].grass }
      and after[place].grass == grass_left(before, meals, place)
  }

  is_eaten_bare = every place: Place { not is_on_offer(after, place) }

  all_chose_best
    and only_meals_are_gone
    and (meals.size == bunches or (meals.size < bunches and is_eaten_bare))
}

// The bunches choose one after another. One that finds nothing to eat has no meal in the result.
pub fn graze_month(edit land: Land, bunches: Bunches) -> List<Meal> {
  claim is_grazed(old land, bunches, result, land)

  reached = reach(land)
  var meals = List<Meal>()
  for fed in 0..bunches {
    invariant meals.size == fed
    invariant every place: Place {
      land[place] == Patch { ..old land[place], grass: land[place].grass }
        and land[place].grass == grass_left(old land, meals, place)
    }

    invariant every turn, meal in meals { is_best_left(old land, meals[..turn], meal.place) }

    // Grazing changes no terrain, so the reach needn't be worked out again.
    invariant every place: Place { reached[place] == can_walk(land, place, longest_walk) }

    chosen = best_forage(land, reached) else break
    meals.push(Meal { place: chosen, forage: forage_of(land[chosen]) })
    spec before = land
    land[chosen].grass -= inches_a_meal
    proof only_terrain_limits_a_walk(before, land, longest_walk)
  }

  meals
}

proof fn only_terrain_limits_a_walk(before: Land, after: Land, steps: Int) {
  require every place: Place { before[place].terrain == after[place].terrain }
  claim every place: Place {
    can_walk(before, place, steps) == can_walk(after, place, steps)
  }

  if steps > 0 { only_terrain_limits_a_walk(before, after, steps - 1) }
}

pub spec fn is_near_water(land: Land, place: Place, steps: Int) -> Bool {
  any water: Place {
    land[water].terrain == :water and grid.distance(water, place) <= steps
  }
}

pub proof fn walks_start_at_water(land: Land, steps: Size) {
  claim every place: Place {
    not can_walk(land, place, steps) or is_near_water(land, place, steps)
  }

  if steps > 0 { walks_start_at_water(land, steps - 1) }
}

pub spec fn gain_from(meals: [Meal]) -> Int {
  steers_in_bunch * meals.sum(meal => meal.forage.pounds)
}

pub fn pounds_gained(meals: [Meal]) -> Int {
  claim result == gain_from(meals)

  meals.sum(meal => meal.forage.pounds) * steers_in_bunch
}
