import ./grid { at }

test "a second fire at the same spot replaces the first, and the same one calls it off" {
  var jobs = List<Job>()
  toggle(edit jobs, job_at(:long_burn, 5))
  toggle(edit jobs, job_at(:short_burn, 5))
  expect jobs == [job_at(:short_burn, 5)]
  toggle(edit jobs, job_at(:short_burn, 5))
  expect jobs.is_empty()
}

expect job_at(:blind, at(1, 2)) == job_at(:blind, at(3, 2))

test "each job is charged under its own heading" {
  jobs = Work.all.map(work => job_at(work, 0)) + [job_at(:clearing, 1)]
  costs = Plan { jobs, bunches: 7 }.costs()
  expect costs == Costs { burns: 2500, clearing: 2000, blinds: 5000, steers: 14_000 }
  expect costs.total() == 23_500
  expect Plan { jobs, bunches: 7, pricing: :flat }.costs() == Costs { ..costs, clearing: 3000 }
}

fn cost_of_doing(work: Work, times: Size) -> Int {
  Plan { jobs: List.filled_by(times, place => Job { work, place }) }.costs().work()
}

test cost_of_doing {
  :clearing, 0   => 0
  :clearing, 1   => 1500
  :clearing, 2   => 2000
  :clearing, 4   => 3000
  :clearing, 99  => 50_500
  :long_burn, 2  => 3000
  :short_burn, 2 => 2000
  :blind, 2      => 10_000
}

test "a plan has the old price only if it's asked for by name, or read from a save with no name" {
  expect Plan {}.pricing == :shared_crew
  expect json.decode<Plan>(`{}`) == Plan { pricing: :flat }
  expect json.decode<Plan>(json.encode(Plan {})) == Plan {}
}
