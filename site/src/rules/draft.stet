// A plan as the player draws it up, in which the herd can be left to follow the burns.
import json { Json }

import ./herd { Bunches, most_bunches }
import ./plan { Job, Plan }
import ./ranch { Ranch, Year }

pub data Draft { jobs: List<Job> = [], bunches: Bunches? = none }
pub Draft is Json

// In an ordinary summer, a freshly burned patch feeds exactly one bunch.
pub fn bunches_fed(ranch: Ranch, jobs: [Job]) -> Int {
  spring = ranch.worked(jobs)
  var fed = 0
  for place, is_reached in herd.reach(spring) {
    if is_reached and spring[place].years_unburned == 0 { fed += 1 }
  }

  fed
}

pub fn Draft.plan_for(self, ranch: Ranch) -> Plan {
  spare_cash = ranch.cash - Plan { jobs: @jobs }.costs().total()
  affordable = spare_cash / Plan { bunches: 1 }.costs().total()
  matched = min(bunches_fed(ranch, @jobs), affordable).clamp(0, most_bunches)
  Plan { jobs: @jobs, bunches: @bunches else matched }
}

// A draft that gives the same plan as this year had.
pub fn behind(year: Year) -> Draft {
  claim result.plan_for(year.before) == year.plan

  matched = Draft { jobs: year.plan.jobs }
  if matched.plan_for(year.before) == year.plan { return matched }
  Draft { ..matched, bunches: year.plan.bunches }
}
