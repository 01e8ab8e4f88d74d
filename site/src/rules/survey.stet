// What a year's forecast means for each hill, which is what its card shows.
import ./flock
import ./habitat { Hill }
import ./land { Land }
import ./ranch { Year }

// What a hill offers the birds in one spring.
pub data Offer { has_dancing_ground: Bool, sites: Size, with_chick_cover: Int }

pub fn offer(land: Land, hill: Hill) -> Offer {
  claim result.has_dancing_ground == flock.has_dancing_ground(land, hill)
  claim result.sites > 0 or habitat.has_no_site(land, hill)

  ground = habitat.habitat_on(land, hill)
  Offer {
    has_dancing_ground: ground is not none,
    sites: ground?.sites.size else 0,
    with_chick_cover: ground?.with_chick_cover() else 0,
  }
}

// This spring's offer is after the plan's work, and next spring's is before any.
pub data Survey {
  key hill: Hill,
  birds: Size,
  expected: Size,
  this_spring: Offer,
  next_spring: Offer,
  has_blind: Bool,
}

pub fn surveys(year: Year) -> List<Survey> { Hill.all.map(hill => survey(year, hill)) }

fn survey(year: Year, hill: Hill) -> Survey {
  Survey {
    hill,
    birds: year.before.birds[Int(hill)],
    expected: year.after.birds[Int(hill)],
    this_spring: offer(year.spring, hill),
    next_spring: offer(year.after.land, hill),
    has_blind: year.after.blinds.has(hill),
  }
}
