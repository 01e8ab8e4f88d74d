import ../rules/grid { at }
import ../rules/plan { Plan, job_at }
import ../rules/ranch { Ranch }

test "the map puts cattle on the burn, birds on short grass and nests in tall grass" {
  year = Ranch { seed: 1 }.run_year(Plan { jobs: [job_at(:short_burn, at(1, 4))], bunches: 5 })
  shown = preview(year)
  expect shown.grazed == Set.of([at(1, 4), at(2, 4), at(3, 4), at(1, 3), at(1, 5)])
  expect shown.leks.map(lek => (lek.birds, year.spring[lek.stage].cover()))
    == [(10, :short), (6, :short)]
  expect shown.nests.size == 8 and shown.nests.all(nest => year.spring[nest.place].grass >= 18)
  expect shown.out_of_reach.has(at(0, 0)) and not shown.out_of_reach.has(at(2, 0))
}
