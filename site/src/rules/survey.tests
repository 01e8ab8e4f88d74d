import random

import ./draft { Draft }
import ./grid { at }
import ./helpers
import ./plan { job_at }
import ./ranch { Ranch }

fn advice_on(draft: Draft, ranch: Ranch = Ranch { seed: 1 }) -> Advice { advice(ranch, draft) }

const west = job_at(:long_burn, at(2, 4))
const east = job_at(:long_burn, at(7, 6))

expect advice_on(Draft {}) == :light_a_fire
expect advice_on(Draft { jobs: [east] }) == :keep_stage(:bluestem)
expect advice_on(Draft { jobs: [west] }) == :too_few_steers(:too_few_burns)
expect advice_on(Draft { jobs: [west], bunches: 10 }) == :too_many_steers
expect advice_on(Draft { jobs: [west, east] }) == :build_a_blind(:bluestem)

test "more steers are asked for with $2,000 left, and more burns with $5,000" {
  // The burn costs $1,500 and feeds 90 steers, at $200 each.
  for (bunches, cash, shortfall) in [
    (8, 19_499, Shortfall.too_little_cash),
    (8, 19_500, Shortfall.unstocked_burns),
    (8, 22_500, Shortfall.unstocked_burns),
    (9, 24_499, Shortfall.too_little_cash),
    (9, 24_500, Shortfall.too_few_burns),
  ] {
    expect advice_on(Draft { jobs: [west], bunches }, ranch: Ranch { seed: 1, cash })
      == :too_few_steers(shortfall)
  }
}

test "a stand to clear comes after a blind, and before chick cover" {
  draft = Draft { jobs: [west, east, job_at(:blind, at(2, 2))], bunches: 18 }
  expect advice_on(draft) == :clear_a_stand(Stand { place: at(6, 5), gain: 3 })
  expect advice_on(draft, ranch: Ranch { seed: 1, cash: 44_000 }) == :grow_a_nursery(:coyote)
}

test "a hill with no tall grass near it is pointed out" {
  var ranch = Ranch { seed: 1 }
  for edit patch in ranch.land { patch.grass = min(patch.grass, 12) }

  expect advice_on(Draft { jobs: [west] }, ranch: ranch)
    == :no_nests_this_spring(:bluestem, :no_tall_grass)
}

test "a blind in the last year is warned against" {
  draft = Draft { jobs: [west, job_at(:blind, at(2, 2))] }
  expect advice_on(draft, ranch: Ranch { seed: 1, year: 10 }) == :blind_too_late
}

test "a blind in year 9 is warned against, since one spring's $4,000 can't repay $5,000" {
  draft = Draft { jobs: [west, east, job_at(:blind, at(2, 2))] }
  expect advice_on(draft, ranch: Ranch { seed: 1, year: 9 }) == :blind_too_late
  expect advice_on(draft, ranch: Ranch { seed: 1, year: 8 }) != :blind_too_late
}

test "once the birds have gone, a plan that brings none back isn't called sound" {
  empty = Ranch { seed: 1 }.run_year(plan.Plan {}).after
  draft = Draft { jobs: [job_at(:long_burn, at(6, 4)), job_at(:long_burn, at(3, 8))] }
  expect empty.project(draft.plan_for(empty), :ordinary).after.birds.sum() == 0
  expect advice_on(draft, ranch: empty) == :bring_birds_back
}

test "a debt comes before all advice but a late blind's, and $0 isn't one" {
  expect advice_on(Draft {}, ranch: Ranch { seed: 1, cash: 12_000 }) == :light_a_fire
  expect advice_on(Draft {}, ranch: Ranch { seed: 1, cash: 11_999 })
    == :debt([:dry, :ordinary, :wet])
  blind = Draft { jobs: [job_at(:blind, at(2, 2))] }
  expect advice_on(blind, ranch: Ranch { seed: 1, year: 9, cash: 6000 }) == :blind_too_late
}

test "a dancing ground that the rain could take is warned of only where there are birds" {
  draft = Draft { jobs: [west], bunches: 5 }
  expect advice_on(draft) == :stage_at_risk(:coyote, [:wet])
  expect advice_on(draft, ranch: Ranch { seed: 1, birds: [10, 0, 0, 0] })
    == :too_few_steers(:unstocked_burns)
}

test "next spring's nests are warned of only if there'll be a hen, and a year to nest in" {
  // The hens nest in the one tall patch, and then its saplings become trees.
  var ranch = Ranch { seed: 1, land: helpers.prairie(3), birds: [10, 0, 0, 0] }
  for edit patch in ranch.land { patch.terrain = :rock }

  ranch.land[at(1, 2)].terrain = :water
  ranch.land[at(2, 2)] = land.Patch { grass: 20 }
  ranch.land[at(4, 2)] = land.Patch { grass: 20, saplings: 2 }
  draft = Draft { jobs: [job_at(:short_burn, at(2, 2))], bunches: 1 }
  expect advice_on(draft, ranch: ranch) == :no_nests_next_spring(:bluestem, :no_tall_grass)
  expect advice_on(draft, ranch: Ranch { ..ranch, birds: [2, 0, 0, 0] })
    == :too_few_steers(:too_few_burns)
  expect advice_on(draft, ranch: Ranch { ..ranch, birds: [3, 0, 0, 0] })
    == :no_nests_next_spring(:bluestem, :no_tall_grass)
  expect advice_on(draft, ranch: Ranch { ..ranch, year: 9 })
    == :no_nests_next_spring(:bluestem, :no_tall_grass)
  expect advice_on(draft, ranch: Ranch { ..ranch, year: 10 }) == :too_few_steers(:too_few_burns)
}

test "saplings that will be trees by next spring are blamed for the grass beside them" {
  var ranch = Ranch { seed: 1, land: helpers.prairie(3), birds: [10, 0, 0, 0] }
  for edit patch in ranch.land { patch.terrain = :rock }

  ranch.land[at(1, 2)].terrain = :water
  for place in [at(2, 2), at(4, 2)] { ranch.land[place] = land.Patch { grass: 20 } }

  draft = Draft { jobs: [job_at(:short_burn, at(2, 2))], bunches: 1 }
  ranch.land[at(5, 2)] = land.Patch { grass: 20, saplings: 1 }
  expect advice_on(draft, ranch: ranch) is :too_few_steers(_)
  ranch.land[at(5, 2)].saplings = 2
  expect advice_on(draft, ranch: ranch) == :no_nests_next_spring(:bluestem, :cedars)
}

const opening_with_a_blind: List<Job> = [
  west,
  east,
  job_at(:long_burn, at(7, 0)),
  job_at(:blind, at(2, 2)),
]

test "of two stands with the same gain, the upper is suggested, until the last year" {
  draft = Draft { jobs: opening_with_a_blind }
  expect advice_on(draft) == :clear_a_stand(Stand { place: at(8, 3), gain: 3 })
  expect sites_next_spring(
    Ranch { seed: 1 },
    plan_with_clearing(Ranch { seed: 1 }, draft, at(6, 5)),
  ) == 19 + 3

  no_blind = Draft { jobs: opening_with_a_blind[..3] }
  expect advice_on(no_blind, ranch: Ranch { seed: 1, year: 9 }) is :clear_a_stand(_)
  last = Ranch { seed: 1, year: 10 }
  expect best_stand(last, no_blind) is not none and advice_on(no_blind, ranch: last) == :all_is_well
}

test "a stand isn't suggested if a herd that's set by hand leaves too little to pay for it" {
  draft = Draft { jobs: opening_with_a_blind, bunches: 24 }
  expect advice_on(draft, ranch: Ranch { seed: 1, cash: 59_000 }) is :clear_a_stand(_)
  expect advice_on(draft, ranch: Ranch { seed: 1, cash: 58_999 }) == :grow_a_nursery(:coyote)
}

// Clicks on every patch as the page would, and reads the cards.
fn best_by_clicking(ranch: Ranch, draft: Draft) -> Stand? {
  var totals = List<(Place, Int)>()
  for place in 0..place_count {
    var jobs = draft.jobs
    plan.toggle(edit jobs, job_at(:clearing, place))
    clicked = Draft { ..draft, jobs }.plan_for(ranch)
    if jobs.size < draft.jobs.size or ranch.refusal(clicked) is not none { continue }
    totals.push((place, on_the_cards(ranch, clicked)))
  }

  (place, total) =
    try totals.min_by(((spot, sites)) => (-sites, grid.row_of(spot), grid.column_of(spot)))
  gain = total - on_the_cards(ranch, draft.plan_for(ranch))
  if gain < 2 { none } else { Stand { place, gain } }
}

fn on_the_cards(ranch: Ranch, chosen: Plan) -> Int {
  surveys(ranch.project(chosen, :ordinary)).sum(card => Int(card.next_spring.sites))
}

test "the suggested stand is the one that clicking on each would find" {
  set_time_limit(120s)
  var dice = random.new(each(0..40))
  var ranch = Ranch { seed: 1, cash: 5000 + dice.below(60_000) }
  for _ in 0..4 {
    ranch.land[dice.below(place_count)] = land.Patch { terrain: :cedars }
  }

  wished = List.filled_by(8, index => job_at(Work.all[index % 3], dice.below(place_count)))
  jobs = wished.filter(job => ranch.objection_to(job) is none)
  draft = Draft { jobs, bunches: if dice.chance(0.3) { some(dice.below(25)) } else { none } }
  expect best_stand(ranch, draft) == best_by_clicking(ranch, draft)
}
