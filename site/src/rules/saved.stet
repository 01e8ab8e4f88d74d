// A game is kept as the choices that were made, and all the rest is worked out from them again. So
// no saved game, even one that's been edited by hand, can hold a ranch that breaks the rules.
import json { Json }

import ./draft { Draft }
import ./plan { Plan }
import ./ranch { Ranch, Year }

pub data Saved { seed: u32 = 1, plans: List<Plan> = [], draft: Draft = Draft {} }
pub Saved is Json

// Stops at the first plan that isn't allowed.
pub fn replay(seed: u32, plans: [Plan]) -> List<Year> {
  // Each count starts from the one before it.
  claim every at in 1..result.size { result[at].census.before == result[at - 1].census.counted }

  var years = List<Year>(), now = Ranch { seed }
  for plan in plans {
    invariant if years.last() is some(latest) { latest.census.counted == now.birds }

    year = now.run_year(plan) catch _ { break }
    now = year.after
    years.push(year)
  }

  years
}

expect replay(1, [Plan {}, Plan { bunches: 40 }, Plan {}]).size == 1
