import ../rules/games { good_plans, opening }
import ../rules/grid { at }
import ../rules/seasons { Rain }
import ../rules/plan { Plan, job_at }
import ../rules/ranch { Ranch }

test "the map puts cattle on the burn, birds on short grass and nests in tall grass" {
  year = Ranch { seed: 1 }.run_year(Plan { jobs: [job_at(:short_burn, at(1, 4))], bunches: 5 })
  shown = preview(year)
  expect shown.grazed == Set.of([at(1, 4), at(2, 4), at(3, 4), at(1, 3), at(1, 5)])
  expect shown.dancing_grounds.map(ground => (ground.birds, year.spring[ground.place].cover()))
    == [(10, :short), (6, :short)]
  expect shown.nests.size == 8 and shown.nests.all(nest => year.spring[nest.place].grass >= 18)
  expect shown.out_of_reach.has(at(0, 0)) and not shown.out_of_reach.has(at(2, 0))
}

test "next spring has the opening's ten nests and its marks, but no steers or scorched ground" {
  shown = next_spring(Ranch { seed: 1 }.project(opening, :ordinary))
  expect shown.nests.map(nest => nest.place).sorted() == [
    at(0, 1), at(1, 1), at(2, 1), at(0, 2), at(1, 2), at(0, 3), at(0, 4), at(2, 6), at(4, 6),
    at(1, 7),
  ]
  expect shown.dancing_grounds.map(ground => ground.birds) == [18, 0, 7, 0]
    and shown.jobs == opening.jobs
  expect shown.grazed.is_empty() and shown.fires.all(hour => hour is none)
}

test "in any year and rain, next spring's map is the one that the next year opens on" {
  set_time_limit(120s)
  var ranch = Ranch { seed: each(1, 2, 3) }
  for plan in good_plans[..9] {
    allowed = Plan { ..plan, jobs: plan.jobs.filter(job => ranch.objection_to(job) is none) }
    for rain in Rain.all {
      year = ranch.project(allowed, rain)
      opened = preview(year.after.project(Plan {}, :ordinary))
      expect next_spring(year) == Preview { ..opened, jobs: allowed.jobs }
    }

    ranch = ranch.project(allowed, ranch.weather().rain).after
  }
}
