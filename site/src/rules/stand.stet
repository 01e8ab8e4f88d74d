// The search for the stand of cedars that's most worth clearing.
import ./draft { Draft }
import ./grid { Place, place_count }
import ./habitat { Hill, habitat_on }
import ./plan { Job, Plan }
import ./ranch { Ranch, is_allowed }

// A stand of cedars, and the nest sites that clearing it would add next spring.
pub data Stand { place: Place, gain: Int }

const gain_worth_clearing = 2

fn sites_next_spring(ranch: Ranch, plan: Plan) -> Int {
  land = ranch.project(plan, :ordinary).after.land
  Hill.all.sum(hill => Int(habitat_on(land, hill).sites.size))
}

// The plan after a click on this stand. A matched herd follows the cash and the reach that it
// leaves.
fn plan_with_clearing(ranch: Ranch, drafted: Draft, place: Place) -> Plan {
  Draft { ..drafted, jobs: drafted.jobs + [Job { work: :clearing, place }] }.plan_for(ranch)
}

spec fn can_clear(ranch: Ranch, drafted: Draft, place: Place) -> Bool {
  ranch.land[place].terrain == :cedars
    and not drafted.jobs.has(Job { work: :clearing, place })
    and is_allowed(ranch, plan_with_clearing(ranch, drafted, place))
}

spec fn gain_at(ranch: Ranch, drafted: Draft, place: Place) -> Int {
  sites_next_spring(ranch, plan_with_clearing(ranch, drafted, place))
    - sites_next_spring(ranch, drafted.plan_for(ranch))
}

// Places are numbered row by row, so the lowest is the topmost, and of those the leftmost.
pub spec fn is_best_stand(ranch: Ranch, drafted: Draft, stand: Stand, among: Int) -> Bool {
  can_clear(ranch, drafted, stand.place)
    and stand.gain == gain_at(ranch, drafted, stand.place)
    and stand.gain >= 2
    and every other: Place {
      if other < among and can_clear(ranch, drafted, other) {
        gain = gain_at(ranch, drafted, other)
        gain < stand.gain or (gain == stand.gain and stand.place <= other)
      }
    }
}

pub spec fn has_no_good_stand(ranch: Ranch, drafted: Draft, among: Int) -> Bool {
  every place: Place {
    if place < among and can_clear(ranch, drafted, place) { gain_at(ranch, drafted, place) < 2 }
  }
}

pub fn best_stand(ranch: Ranch, drafted: Draft) -> Stand? {
  claim match result {
    some(stand) => is_best_stand(ranch, drafted, stand, place_count)
    none => has_no_good_stand(ranch, drafted, place_count)
  }

  sites = sites_next_spring(ranch, drafted.plan_for(ranch))
  var best: Stand? = none
  for place in 0..place_count {
    invariant match best {
      some(stand) => stand.place < place and is_best_stand(ranch, drafted, stand, place)
      none => has_no_good_stand(ranch, drafted, place)
    }

    if ranch.land[place].terrain != :cedars or drafted.jobs.has(Job { work: :clearing, place }) {
      continue
    }

    plan = plan_with_clearing(ranch, drafted, place)
    if ranch.refusal(plan) is not none { continue }
    gain = sites_next_spring(ranch, plan) - sites
    if gain >= gain_worth_clearing and gain > (best?.gain else 0) { best = Stand { place, gain } }
  }

  best
}
