// A game is kept as the choices that were made, and all the rest is worked out from them again. So
// no saved game, even one that's been edited by hand, can hold a ranch that breaks the rules.
import json { Json }

import ./draft { Draft }
import ./herd { Bunches }
import ./plan { Job, Plan }
import ./ranch { Ranch, Year }
import ./seasons

pub data Saved { seed: u32 = 1, plans: List<Plan> = [], draft: Draft = Draft {} }
pub Saved is Json

// The draft without repeats, or any job that can't be done, since the map may not show one to call
// off.
pub fn Saved.draft_on(self, ranch: Ranch) -> Draft {
  // Whatever was saved, only its cost or the end of the game can hold up the year.
  claim every bunches: Bunches {
    ranch.refusal(Plan { jobs: result.jobs, bunches }) is none | some(:too_costly | :game_over)
  }

  // Nothing that could be done is lost, and nothing is added.
  claim every job in @draft.jobs { ranch.objection_to(job) is not none or result.jobs.has(job) }
  claim every job in result.jobs { @draft.jobs.has(job) }
  claim result.bunches == @draft.bunches

  // No job is planned, and so paid for, twice.
  claim every later, job in result.jobs {
    every earlier in 0..later { result.jobs[earlier] != job }
  }

  var jobs = List<Job>()
  for job in @draft.jobs {
    if ranch.objection_to(job) is none { jobs.push_unique(job) }
  }

  Draft { ..@draft, jobs }
}

// How a save can fail to give back the game that was played.
pub type Loss = unreadable | cut_short(kept: Int, played: Int)

spec fn ranch_after(seed: u32, years: [Year]) -> Ranch {
  if years.last() is some(latest) { latest.after } else { Ranch { seed } }
}

// Stops at the first plan that isn't allowed.
pub fn replay(seed: u32, plans: [Plan]) -> List<Year> {
  claim result.size <= min(plans.size, 10)
  claim result.size == plans.size
    or not ranch.is_allowed(ranch_after(seed, result), plans[result.size])

  // The whole ranch is handed on: its cash, land, birds, blinds and bookings.
  claim result.is_empty() or result[0].before == Ranch { seed }
  claim every at in 1..result.size { result[at].before == result[at - 1].after }

  // Each year has the plan that was saved for it, and its own weather.
  claim every at, year in result {
    year.plan == plans[at]
      and ranch.is_allowed(year.before, year.plan)
      and year.rain == seasons.weather(seed, at + 1).rain
  }

  // Each count starts from the one before it.
  claim every at in 1..result.size { result[at].census.before == result[at - 1].census.counted }

  var years = List<Year>(), now = Ranch { seed }
  for done, plan in plans {
    invariant years.size == done and done <= 10 and now.year == done + 1 and now.seed == seed
    invariant now == ranch_after(seed, years)

    year = now.run_year(plan) catch _ { break }
    now = year.after
    years.push(year)
  }

  years
}

expect replay(1, [Plan {}, Plan { bunches: 40 }, Plan {}]).size == 1
