// Where prairie chickens can dance, nest and raise their chicks.
import ./grid { Place, at, distance, within }
import ./land { Land }

pub const hill_count = 4
pub const nesting_range = 2
pub const clutch = 10

pub table Hill | title: Str        | crown: Place {
  bluestem     | "Bluestem Knob"   | at(2, 2)
  flint        | "Flint Ridge"     | at(8, 2)
  coyote       | "Coyote Mound"    | at(2, 6)
  meadowlark   | "Meadowlark Rise" | at(8, 6)
}

// A hill is its crown and the six patches round it.
pub fn hill_at(place: Place) -> Hill? {
  Hill.all.first_where(hill => distance(hill.crown, place) <= 1)
}

// Hawks perch in cedars, so the birds shun the patches beside them.
pub fn is_under_hawks(land: Land, place: Place) -> Bool {
  within(place, 1).any(other => land[other].terrain == :cedars)
}

fn suits_dancing(land: Land, place: Place) -> Bool {
  land[place].cover() == :short and not is_under_hawks(land, place)
}

fn suits_nesting(land: Land, place: Place) -> Bool {
  land[place].cover() == :tall and not is_under_hawks(land, place)
}

// `chick_cover` is the medium grass next door, where the hen takes her chicks.
pub data Nest { place: Place, chick_cover: Place? }

pub fn Nest.chicks_raised(self) -> Int {
  if @chick_cover is none { 1 } else { 4 }
}

pub fn count_with_chick_cover(nests: [Nest]) -> Int {
  nests.count(nest => nest.chick_cover is not none)
}

// What a hill has for its birds in one spring: where they dance, if anywhere, and the nests that
// hens could make round that, with the best first.
pub data Habitat { dancing_ground: Place? = none, sites: List<Nest> = [] }

pub fn Habitat.sites_with_chick_cover(self) -> Int { count_with_chick_cover(@sites) }

// Chick cover is beside a site, which is near a dancing ground, so that makes all three heights.
pub fn Habitat.is_complete(self) -> Bool { @sites_with_chick_cover() > 0 }

pub fn hens_among(birds: Size) -> Size { birds / 2 }

pub spec fn is_open_grass(land: Land, place: Place, low: Int, high: Int) -> Bool {
  land[place].terrain == :prairie
    and low <= land[place].grass <= high
    and every tree: Place { land[tree].terrain != :cedars or distance(place, tree) > 1 }
}

pub spec fn is_dancing_ground(land: Land, hill: Hill, place: Place) -> Bool {
  distance(hill.crown, place) <= 1 and is_open_grass(land, place, 0, 6)
}

spec fn is_chick_cover(land: Land, nest: Place, place: Place) -> Bool {
  distance(nest, place) <= 1 and land[place].terrain == :prairie and 7 <= land[place].grass <= 17
}

spec fn is_sound_nest(land: Land, ground: Place, nest: Nest) -> Bool {
  distance(ground, nest.place) <= 2
    and is_open_grass(land, nest.place, 18, 30)
    and match nest.chick_cover {
      some(cover) => is_chick_cover(land, nest.place, cover)
      none => every place: Place { not is_chick_cover(land, nest.place, place) }
    }
}

// Each nest is sound, and has a patch to itself.
spec fn are_sound_nests(land: Land, ground: Place, nests: [Nest]) -> Bool {
  every later, nest in nests {
    is_sound_nest(land, ground, nest)
      and every earlier in 0..later { nests[earlier].place != nest.place }
  }
}

spec fn is_vacant(land: Land, ground: Place, nests: [Nest], place: Place) -> Bool {
  distance(ground, place) <= 2
    and is_open_grass(land, place, 18, 30)
    and every nest in nests { nest.place != place }
}

fn habitat_round(land: Land, ground: Place) -> Habitat {
  claim result.dancing_ground == ground
  claim are_sound_nests(land, ground, result.sites)
  claim every place: Place { not is_vacant(land, ground, result.sites, place) }

  var sites = List<Nest>()
  for place in within(ground, nesting_range) {
    if not suits_nesting(land, place) { continue }
    chick_cover = within(place, 1).first_where(other => land[other].cover() == :medium)
    sites.push(Nest { place, chick_cover })
  }

  sites.sort_by(site => (-site.chicks_raised(), distance(ground, site.place)))
  Habitat { dancing_ground: ground, sites }
}

// Every patch of the hill that would do to dance on.
fn dancing_grounds_on(land: Land, hill: Hill) -> List<Place> {
  claim every place: Place { result.has(place) == is_dancing_ground(land, hill, place) }

  within(hill.crown, 1).filter(place => suits_dancing(land, place))
}

// This is quicker than working out the hill's whole habitat.
pub fn has_dancing_ground(land: Land, hill: Hill) -> Bool {
  claim result == any place: Place { is_dancing_ground(land, hill, place) }

  not dancing_grounds_on(land, hill).is_empty()
}

// Wherever on the hill the birds danced, no hen could nest.
pub spec fn has_no_site(land: Land, hill: Hill) -> Bool {
  every ground: Place {
    if is_dancing_ground(land, hill, ground) {
      every place: Place { not is_vacant(land, ground, [], place) }
    }
  }
}

// The birds dance on whichever of a hill's short patches has the best nesting round it.
pub fn habitat_on(land: Land, hill: Hill) -> Habitat {
  claim match result.dancing_ground {
    none => result.sites.is_empty()
      and every place: Place { not is_dancing_ground(land, hill, place) }
    some(ground) => is_dancing_ground(land, hill, ground)
      and are_sound_nests(land, ground, result.sites)
      and every place: Place { not is_vacant(land, ground, result.sites, place) }
  }

  claim if result.sites.is_empty() { has_no_site(land, hill) }

  choices = dancing_grounds_on(land, hill).map(ground => habitat_round(land, ground))
  choices.max_by(
    it => (it.sites_with_chick_cover(), it.sites.size, it.dancing_ground == hill.crown)
  ) else Habitat {}
}

// A hill's hens all nest round one ground, and one goes without only if every site there is taken.
pub spec fn is_nesting(land: Land, hill: Hill, hens: Int, nests: [Nest]) -> Bool {
  if every place: Place { not is_dancing_ground(land, hill, place) } { return nests.is_empty() }
  nests.size <= hens and any ground: Place {
    is_dancing_ground(land, hill, ground)
      and are_sound_nests(land, ground, nests)
      and (nests.size == hens or every place: Place { not is_vacant(land, ground, nests, place) })
  }
}

// Each hen takes the best site that's left, if there is one.
pub fn nests_on(land: Land, hill: Hill, birds: Size) -> List<Nest> {
  claim is_nesting(land, hill, birds / 2, result)

  sites = habitat_on(land, hill).sites
  sites[..min(hens_among(birds), sites.size)]
}

// Why a hill has no nest site.
pub type Hindrance = no_tall_grass | cedars

spec fn is_tall_in_range(land: Land, hill: Hill, place: Place) -> Bool {
  land[place].terrain == :prairie and land[place].grass >= 18 and any ground: Place {
    is_dancing_ground(land, hill, ground) and distance(ground, place) <= 2
  }
}

// The grass is at fault only if none that's tall is in range of anywhere that the birds could
// dance. Cedars are at fault only if some is, and they stand beside all of it.
pub spec fn is_at_fault(land: Land, hill: Hill, blamed: Hindrance) -> Bool {
  has_tall_grass = any place: Place { is_tall_in_range(land, hill, place) }
  match blamed {
    :no_tall_grass => not has_tall_grass
    :cedars => has_tall_grass and every place: Place {
      if is_tall_in_range(land, hill, place) {
        any tree: Place { land[tree].terrain == :cedars and distance(place, tree) <= 1 }
      }
    }
  }
}

// There's no need to look for cedars. Tall grass in range is a nest site unless they stand beside
// it, and this is asked only of a hill that has no site.
pub fn hindrance(land: Land, hill: Hill) -> Hindrance {
  proved require has_no_site(land, hill)
  claim is_at_fault(land, hill, result)

  grounds = dancing_grounds_on(land, hill)
  for place, patch in land {
    if patch.cover() == :tall and grounds.any(ground => distance(ground, place) <= nesting_range) {
      return :cedars
    }
  }

  :no_tall_grass
}
