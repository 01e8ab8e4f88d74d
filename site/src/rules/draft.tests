import ./grid { at }
import ./plan { job_at }

const fire_by_the_pond = job_at(:short_burn, at(1, 4))

test "a matched herd is as large as the burns will feed and the cash will buy" {
  draft = Draft { jobs: [fire_by_the_pond] }
  expect draft.plan_for(Ranch { seed: 1 }).bunches == 5
  expect draft.plan_for(Ranch { seed: 1, cash: 8999 }).bunches == 3
  expect draft.plan_for(Ranch { seed: 1, cash: 0 }).bunches == 0
}

test "a burn behind cedars feeds nobody until they're cleared" {
  var ranch = Ranch { seed: 1 }
  for place in grid.within(at(8, 5), 1) {
    if place != at(8, 5) { ranch.land[place].grass = 0 }
  }

  burn = job_at(:short_burn, at(8, 5))
  ranch.land[at(7, 6)].terrain = :cedars
  expect bunches_fed(ranch, [burn]) == 0
  expect bunches_fed(ranch, [burn, job_at(:clearing, at(6, 5))]) == 1
}

test "an old year that's taken back keeps its herd, though the saving would match a larger one" {
  ranch = Ranch { seed: 1, cash: 13_000 }
  jobs = [fire_by_the_pond, job_at(:clearing, at(8, 3)), job_at(:clearing, at(9, 4))]
  expect Draft { jobs }.plan_for(ranch).bunches == 5
  expect behind(ranch.run_year(Plan { jobs, bunches: 4, pricing: :flat }))
    == Draft { jobs, bunches: 4 }
  expect behind(ranch.run_year(Plan(jobs, 5))) == Draft { jobs }
}
