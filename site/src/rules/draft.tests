import ./grid { at }
import ./plan { job_at }

const fire_by_the_pond = job_at(:short_burn, at(1, 4))

test "a matched herd is as large as the burns will feed and the cash will buy" {
  draft = Draft { jobs: [fire_by_the_pond] }
  expect draft.plan_for(Ranch { seed: 1 }).bunches == 5
  expect draft.plan_for(Ranch { seed: 1, cash: 8999 }).bunches == 3
  expect draft.plan_for(Ranch { seed: 1, cash: 0 }).bunches == 0
}

test "a burn behind cedars feeds nobody until they're cleared" {
  var ranch = Ranch { seed: 1 }
  for place in grid.within(at(8, 5), 1) {
    if place != at(8, 5) { ranch.land[place].grass = 0 }
  }

  burn = job_at(:short_burn, at(8, 5))
  ranch.land[at(7, 6)].terrain = :cedars
  expect bunches_fed(ranch, [burn]) == 0
  expect bunches_fed(ranch, [burn, job_at(:clearing, at(6, 5))]) == 1
}

test "an old year that's taken back keeps its herd, though the saving would match a larger one" {
  ranch = Ranch { seed: 1, cash: 13_000 }
  jobs = [fire_by_the_pond, job_at(:clearing, at(8, 3)), job_at(:clearing, at(9, 4))]
  expect Draft { jobs }.plan_for(ranch).bunches == 5
  expect behind(ranch.run_year(Plan { jobs, bunches: 4, pricing: :flat }))
    == Draft { jobs, bunches: 4 }
  expect behind(ranch.run_year(Plan { jobs, bunches: 5 })) == Draft { jobs }
}

type Pick = Int where 0 <= it < 4

test "however stands are picked and called off, a plan costs what those left would" (
  picks: List<Pick>,
  spare: u16,
) {
  stands = [at(8, 3), at(9, 4), at(6, 5), at(9, 7)].map(place => job_at(:clearing, place))
  fire = job_at(:long_burn, at(7, 6))
  var jobs: List<Job> = [fire]
  for pick in picks { plan.toggle(edit jobs, stands[pick]) }

  var left = List<Job>(), price = 0
  for index, stand in stands {
    if picks.count(pick => pick == index) % 2 == 0 { continue }
    price += if left.is_empty() { 1500 } else { 500 }
    left.push(stand)
  }

  // The cash is often short enough to limit the matched herd.
  ranch = Ranch { seed: 1, cash: 4500 + spare % 20_000 }
  costs = Draft { jobs }.plan_for(ranch).costs()
  expect costs.clearing == price and costs == Draft { jobs: left + [fire] }.plan_for(ranch).costs()
}
