// The moves and the saves that many tests start from.
import json

import ./draft { Draft }
import ./grid { at }
import ./herd { steers_in_bunch }
import ./plan { Job, Plan, Pricing, Work, job_at, todays_pricing }
import ./saved { Saved }

// Each is (column, row), counted from 0 at the top left.
pub type Patches = List<(Int, Int)>

pub fn jobs_at(work: Work, patches: Patches) -> List<Job> {
  patches.map(((column, row)) => job_at(work, at(column, row)))
}

// The opening is three big burns on the first ranch, and the 240 steers that they feed.
pub const opening_burns: Patches = [(2, 4), (7, 6), (7, 0)]
pub const opening = Plan { jobs: jobs_at(:long_burn, opening_burns), bunches: 24 }

pub data Turn {
  big: Patches,
  small: Patches = [],
  blinds: Patches = [],
  cedars: Patches = [],
  steers: Int = 240,
}

// These are the moves that the steward in verdict.tests makes.
pub const good_game: List<Turn> = [
  Turn { big: opening_burns, blinds: [(2, 2)] },
  Turn { big: [(3, 1), (0, 7), (5, 6)], small: [(6, 4), (7, 8)] },
  Turn {
    big: [(2, 5), (7, 7), (8, 2)],
    small: [(6, 0)],
    blinds: [(2, 6)],
    cedars: [(8, 3), (9, 4), (6, 5), (9, 7)],
  },
  Turn { big: [(3, 2), (1, 6), (6, 2), (10, 6)], steers: 230 },
  Turn { big: [(3, 4), (9, 4), (7, 8), (8, 0)], small: [(0, 4)], blinds: [(8, 2)], steers: 230 },
  Turn { big: [(3, 0), (6, 3), (0, 6)], small: [(1, 7)] },
  Turn { big: [(2, 4), (8, 4), (8, 7), (8, 1)], small: [(7, 6)], blinds: [(8, 6)], steers: 230 },
  Turn { big: [(3, 1), (4, 5), (7, 2)], small: [(7, 5)] },
  Turn { big: [(1, 4), (7, 7), (8, 2), (1, 7)] },
  Turn { big: [(6, 2), (2, 1), (4, 6)] },
]

fn Turn.plan(self) -> Plan {
  jobs = jobs_at(:long_burn, @big)
    + jobs_at(:short_burn, @small)
    + jobs_at(:blind, @blinds)
    + jobs_at(:clearing, @cedars)
  Plan { jobs, bunches: @steers / steers_in_bunch }
}

pub const good_plans: List<Plan> = good_game.map(turn => turn.plan())

// A save of the good game after this many years, with the next one planned.
pub fn good_save(years: Int, pricing: Pricing = todays_pricing) -> Text {
  next = good_plans.get(years) else Plan {}
  draft = Draft { jobs: next.jobs, bunches: next.bunches }
  json.encode(Saved { plans: good_plans[..years].map(played => Plan { ..played, pricing }), draft })
}

// The good game at the old price of cedars, and without its blind on Meadowlark Rise.
pub fn three_blinds_save(years: Int) -> Text {
  good_save(years, pricing: :flat).replace(`,{"work":"blind","place":74}`, "")
}
