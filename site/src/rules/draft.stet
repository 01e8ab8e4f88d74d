// A plan as the player draws it up, in which the herd can be left to follow the burns.
import json { Json }

import ./herd { Bunches, most_bunches }
import ./plan { Job, Plan }
import ./ranch { Ranch, Year }

pub data Draft { jobs: List<Job> = [], bunches: Bunches? = none }
pub Draft is Json

// In an ordinary summer, a freshly burned patch feeds exactly one bunch.
pub fn bunches_fed(ranch: Ranch, jobs: [Job]) -> Int {
  spring = ranch.worked(jobs)
  var fed = 0
  for place, is_reached in herd.reach(spring) {
    if is_reached and spring[place].years_unburned == 0 { fed += 1 }
  }

  fed
}

pub fn Draft.plan_for(self, ranch: Ranch) -> Plan {
  // Only a year that has already been run keeps an old price.
  claim result.pricing == :shared_crew and result.jobs == @jobs

  spare_cash = ranch.cash - Plan { jobs: @jobs }.costs().total()
  affordable = spare_cash / Plan { bunches: 1 }.costs().total()
  matched = min(bunches_fed(ranch, @jobs), affordable).clamp(0, most_bunches)
  Plan { jobs: @jobs, bunches: @bunches else matched }
}

// A draft that gives the same jobs and herd as this year had, at today's prices.
pub fn behind(year: Year) -> Draft {
  claim result.plan_for(year.before) == Plan { ..year.plan, pricing: :shared_crew }

  matched = Draft { jobs: year.plan.jobs }
  if matched.plan_for(year.before).bunches == year.plan.bunches { return matched }
  Draft { ..matched, bunches: year.plan.bunches }
}
