import ./draft { Draft }
import ./games { Patches, jobs_at }
import ./helpers { prairie }
import ./ranch { Ranch, Year }

// Bluestem Knob's crown is short, and everything else is as tall as `grass`.
fn with_dancing_ground(grass: Int) -> Land {
  var land = prairie(grass)
  land[at(2, 2)].grass = 2
  land
}

expect hill_at(at(3, 2)) == :bluestem
expect hill_at(at(4, 2)) is none

// Why the birds of Bluestem Knob can dance but not nest, if that's so.
fn blamed(land: Land) -> Hindrance? {
  found = habitat_on(land, :bluestem)
  if found.dancing_ground is none or not found.sites.is_empty() { return none }
  hindrance(land, :bluestem)
}

test "a hill needs all three heights of grass" {
  expect habitat_on(prairie(20), :bluestem) == Habitat { dancing_ground: none, sites: [] }
  expect blamed(with_dancing_ground(12)) == :no_tall_grass
  var land = with_dancing_ground(20)
  for (medium, is_complete) in [(at(0, 8), false), (at(6, 2), false), (at(5, 2), true)] {
    land[medium].grass = 12
    found = habitat_on(land, :bluestem)
    expect not found.sites.is_empty() and found.is_complete() == is_complete
  }
}

test "hens nest two patches from the dancing ground, but not three" {
  var land = with_dancing_ground(12)
  land[at(4, 2)].grass = 18
  land[at(5, 2)].grass = 18
  expect nests_on(land, :bluestem, 20).map(nest => nest.place) == [at(4, 2)]
}

test "birds neither nest nor dance beside cedars" {
  var land = with_dancing_ground(12)
  land[at(4, 2)].grass = 18
  land[at(5, 2)].terrain = :cedars
  expect blamed(land) == :cedars
  land[at(1, 2)].terrain = :cedars
  expect habitat_on(land, :bluestem).dancing_ground is none
}

test "cedars are blamed for tall grass in range of any of a hill's dancing grounds, and for no other" {
  var land = with_dancing_ground(12)
  land[at(5, 2)].grass = 18
  land[at(6, 2)].terrain = :cedars
  expect blamed(land) == :no_tall_grass

  // Short grass that's off the hill, or beside cedars, is no dancing ground.
  land[at(4, 2)].grass = 2
  expect blamed(land) == :no_tall_grass
  land[at(3, 2)].grass = 2
  expect habitat_on(land, :bluestem).dancing_ground == at(2, 2)
  expect blamed(land) == :cedars
  land[at(3, 1)].terrain = :cedars
  expect blamed(land) == :no_tall_grass
}

test "each hen has a patch of her own, and those with chick cover go first" {
  var land = with_dancing_ground(20)
  land[at(5, 2)].grass = 12
  nests = nests_on(land, :bluestem, 7)
  expect nests.map(nest => nest.chicks_raised()) == [4, 1, 1]
  expect nests[0] == Nest { place: at(4, 2), chick_cover: at(5, 2) }
  expect Set.of(nests_on(land, :bluestem, 99).map(nest => nest.place)).size == 18
  expect nests_on(land, :bluestem, 99).size == 18
}

test "the birds choose the dancing ground that has the best nesting" {
  var land = with_dancing_ground(12)
  land[at(3, 2)].grass = 2
  land[at(5, 2)].grass = 18
  expect habitat_on(land, :bluestem).dancing_ground == at(3, 2)
}

fn year_of_burns(ranch: Ranch, burns: Patches) -> Year {
  ranch.run_year(Draft { jobs: jobs_at(:long_burn, burns) }.plan_for(ranch))
}

test "three sites that all have chick cover beat eight, of which two do" {
  first = year_of_burns(Ranch { seed: 1 }, [(1, 3), (1, 7)])
  spring = year_of_burns(first.after, [(3, 3), (1, 5)]).spring
  chosen = habitat_on(spring, :bluestem)
  expect chosen.dancing_ground == at(2, 3)
  expect (chosen.sites.size, chosen.sites_with_chick_cover()) == (3, 3)

  passed_over = habitat_round(spring, at(1, 2))
  expect dancing_grounds_on(spring, :bluestem).has(at(1, 2))
  expect (passed_over.sites.size, passed_over.sites_with_chick_cover()) == (8, 2)
}
