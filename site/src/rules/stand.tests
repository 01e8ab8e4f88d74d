import random

import ./advice { advice }
import ./games { opening }
import ./grid { at }
import ./land
import ./plan { Work, job_at }
import ./survey { surveys }

const opening_with_a_blind: List<Job> = opening.jobs + [job_at(:blind, at(2, 2))]

test "of two stands with the same gain, the upper is suggested, until the last year" {
  draft = Draft { jobs: opening_with_a_blind }
  expect advice(Ranch { seed: 1 }, draft) == :clear_a_stand(Stand { place: at(8, 3), gain: 3 })
  expect sites_next_spring(
    Ranch { seed: 1 },
    plan_with_clearing(Ranch { seed: 1 }, draft, at(6, 5)),
  ) == 19 + 3

  no_blind = Draft { jobs: opening.jobs }
  expect advice(Ranch { seed: 1, year: 9 }, no_blind) is :clear_a_stand(_)
  last = Ranch { seed: 1, year: 10 }
  expect best_stand(last, no_blind) is not none and advice(last, no_blind) == :all_is_well
}

test "a stand isn't suggested if a herd that's set by hand leaves too little to pay for it" {
  draft = Draft { jobs: opening_with_a_blind, bunches: 24 }
  expect advice(Ranch { seed: 1, cash: 59_000 }, draft) is :clear_a_stand(_)
  expect advice(Ranch { seed: 1, cash: 58_999 }, draft) == :grow_chick_cover(:coyote)
}

// Clicks on every patch as the page would, and reads the cards.
fn best_by_clicking(ranch: Ranch, draft: Draft) -> Stand? {
  var totals = List<(Place, Int)>()
  for place in 0..place_count {
    var jobs = draft.jobs
    plan.toggle(edit jobs, job_at(:clearing, place))
    clicked = Draft { ..draft, jobs }.plan_for(ranch)
    if jobs.size < draft.jobs.size or ranch.refusal(clicked) is not none { continue }
    totals.push((place, on_the_cards(ranch, clicked)))
  }

  (place, total) =
    try totals.min_by(((spot, sites)) => (-sites, grid.row_of(spot), grid.column_of(spot)))
  gain = total - on_the_cards(ranch, draft.plan_for(ranch))
  if gain < 2 { none } else { Stand { place, gain } }
}

fn on_the_cards(ranch: Ranch, chosen: Plan) -> Int {
  surveys(ranch.project(chosen, :ordinary)).sum(card => Int(card.next_spring.sites.size))
}

test "the suggested stand is the one that clicking on each would find" {
  set_time_limit(120s)
  var dice = random.new(each(0..40))
  var ranch = Ranch { seed: 1, cash: 5000 + dice.below(60_000) }
  for _ in 0..4 {
    ranch.land[dice.below(place_count)] = land.Patch { terrain: :cedars }
  }

  wished = List.filled_by(8, index => job_at(Work.all[index % 3], dice.below(place_count)))
  jobs = wished.filter(job => ranch.objection_to(job) is none)
  draft = Draft { jobs, bunches: if dice.chance(0.3) { some(dice.below(25)) } else { none } }
  expect best_stand(ranch, draft) == best_by_clicking(ranch, draft)
}
