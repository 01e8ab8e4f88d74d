import ./grid { at }
import ./helpers
import ./plan { job_at }
import ./land

fn advice_on(draft: Draft, ranch: Ranch = Ranch { seed: 1 }) -> Advice { advice(ranch, draft) }

const west = job_at(:long_burn, at(2, 4))
const east = job_at(:long_burn, at(7, 6))

expect advice_on(Draft {}) == :light_a_fire
expect advice_on(Draft { jobs: [east] }) == :keep_dancing_ground(:bluestem)
expect advice_on(Draft { jobs: [west] }) == :too_few_steers(:too_few_burns)
expect advice_on(Draft { jobs: [west], bunches: 10 }) == :too_many_steers
expect advice_on(Draft { jobs: [west, east] }) == :build_a_blind(:bluestem)

test "a stand to clear comes after a blind, and before chick cover" {
  draft = Draft { jobs: [west, east, job_at(:blind, at(2, 2))], bunches: 18 }
  expect advice_on(draft) == :clear_a_stand(Stand { place: at(6, 5), gain: 3 })
  expect advice_on(draft, ranch: Ranch { seed: 1, cash: 44_000 }) == :grow_chick_cover(:coyote)
}

test "a hill with no tall grass near it is pointed out" {
  var ranch = Ranch { seed: 1 }
  for edit patch in ranch.land { patch.grass = min(patch.grass, 12) }

  expect advice_on(Draft { jobs: [west] }, ranch: ranch)
    == :no_nests_this_spring(:bluestem, :no_tall_grass)
}

test "a blind in the last year is warned against" {
  draft = Draft { jobs: [west, job_at(:blind, at(2, 2))] }
  expect advice_on(draft, ranch: Ranch { seed: 1, year: 10 }) == :blind_too_late
}

test "a blind in year 9 is warned against, since one spring's $4,000 can't repay $5,000" {
  draft = Draft { jobs: [west, east, job_at(:blind, at(2, 2))] }
  expect advice_on(draft, ranch: Ranch { seed: 1, year: 9 }) == :blind_too_late
  expect advice_on(draft, ranch: Ranch { seed: 1, year: 8 }) != :blind_too_late
}

test "once the birds have gone, a plan that brings none back isn't called sound" {
  empty = Ranch { seed: 1 }.run_year(plan.Plan {}).after
  draft = Draft { jobs: [job_at(:long_burn, at(6, 4)), job_at(:long_burn, at(3, 8))] }
  expect empty.project(draft.plan_for(empty), :ordinary).after.birds.sum() == 0
  expect advice_on(draft, ranch: empty) == :bring_birds_back
}

test "a debt comes before all advice but a late blind's, and $0 isn't one" {
  expect advice_on(Draft {}, ranch: Ranch { seed: 1, cash: 12_000 }) == :light_a_fire
  expect advice_on(Draft {}, ranch: Ranch { seed: 1, cash: 11_999 })
    == :debt([:dry, :ordinary, :wet])
  blind = Draft { jobs: [job_at(:blind, at(2, 2))] }
  expect advice_on(blind, ranch: Ranch { seed: 1, year: 9, cash: 6000 }) == :blind_too_late
}

test "a dancing ground that the rain could take is warned of only where there are birds" {
  draft = Draft { jobs: [west], bunches: 5 }
  expect advice_on(draft) == :dancing_ground_at_risk(:coyote, [:wet])
  expect advice_on(draft, ranch: Ranch { seed: 1, birds: [10, 0, 0, 0] })
    == :too_few_steers(:unstocked_burns)
}

test "next spring's nests are warned of only if there'll be a hen, and a year to nest in" {
  // The hens nest in the one tall patch, and then its saplings become trees.
  var ranch = Ranch { seed: 1, land: helpers.prairie(3), birds: [10, 0, 0, 0] }
  for edit patch in ranch.land { patch.terrain = :rock }

  ranch.land[at(1, 2)].terrain = :water
  ranch.land[at(2, 2)] = land.Patch { grass: 20 }
  ranch.land[at(4, 2)] = land.Patch { grass: 20, saplings: 2 }
  draft = Draft { jobs: [job_at(:short_burn, at(2, 2))], bunches: 1 }
  expect advice_on(draft, ranch: ranch) == :no_nests_next_spring(:bluestem, :no_tall_grass)
  expect advice_on(draft, ranch: Ranch { ..ranch, birds: [2, 0, 0, 0] })
    == :too_few_steers(:too_few_burns)
  expect advice_on(draft, ranch: Ranch { ..ranch, birds: [3, 0, 0, 0] })
    == :no_nests_next_spring(:bluestem, :no_tall_grass)
  expect advice_on(draft, ranch: Ranch { ..ranch, year: 9 })
    == :no_nests_next_spring(:bluestem, :no_tall_grass)
  expect advice_on(draft, ranch: Ranch { ..ranch, year: 10 }) == :too_few_steers(:too_few_burns)
}

test "saplings that will be trees by next spring are blamed for the grass beside them" {
  var ranch = Ranch { seed: 1, land: helpers.prairie(3), birds: [10, 0, 0, 0] }
  for edit patch in ranch.land { patch.terrain = :rock }

  ranch.land[at(1, 2)].terrain = :water
  for place in [at(2, 2), at(4, 2)] { ranch.land[place] = land.Patch { grass: 20 } }

  draft = Draft { jobs: [job_at(:short_burn, at(2, 2))], bunches: 1 }
  ranch.land[at(5, 2)] = land.Patch { grass: 20, saplings: 1 }
  expect advice_on(draft, ranch: ranch) is :too_few_steers(_)
  ranch.land[at(5, 2)].saplings = 2
  expect advice_on(draft, ranch: ranch) == :no_nests_next_spring(:bluestem, :cedars)
}
