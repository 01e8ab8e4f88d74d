// What a year's forecast means for each hill, which is what its card shows.
import ./habitat { Habitat, Hill, habitat_on }
import ./ranch { Year }

// This spring's habitat is after the plan's work, and next spring's is before any.
pub data Survey {
  key hill: Hill,
  birds: Size,
  expected: Size,
  this_spring: Habitat,
  next_spring: Habitat,
  has_blind: Bool,
}

pub fn surveys(year: Year) -> List<Survey> { Hill.all.map(hill => survey(year, hill)) }

fn survey(year: Year, hill: Hill) -> Survey {
  Survey {
    hill,
    birds: year.before.birds[Int(hill)],
    expected: year.after.birds[Int(hill)],
    this_spring: habitat_on(year.spring, hill),
    next_spring: habitat_on(year.after.land, hill),
    has_blind: year.after.blinds.has(hill),
  }
}
