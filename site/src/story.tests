import ./rules/grid { at }
import ./rules/plan { Plan, job_at }
import ./rules/ranch { Ranch }

test "the ground is blackened as the fire gets to it" {
  year = Ranch { seed: 1 }.run_year(Plan { jobs: [job_at(:short_burn, at(1, 4))] })
  burned =
    acts(year)[..5].map(act => land_during(year, act).count(patch => patch.years_unburned == 0))
  expect burned == [1, 2, 5, 5, 5]
}
