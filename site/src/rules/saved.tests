import ./grid { at }
import ./plan { job_at }

const blind = job_at(:blind, at(2, 2))

const first_plan = Plan {
  jobs: [job_at(:long_burn, at(2, 4)), job_at(:clearing, at(8, 3)), blind],
  bunches: 9,
}

expect replay(1, []).is_empty()

test "a replayed year starts with the last one's cash, land, blinds and bookings" {
  second = replay(1, [first_plan, Plan {}])[1]
  expect (second.before.cash, second.before.booked) == (49_000, 36)
  expect second.before.blinds == [:bluestem] and second.before.land[at(8, 3)].terrain == :prairie
  expect second.after.cash == 49_000 + 3600 - 12_000
}

test "a draft keeps the first of each job, in order" {
  draft = Draft { jobs: first_plan.jobs + first_plan.jobs.reversed() }
  expect Saved { draft }.draft_on(Ranch { seed: 1 }).jobs == first_plan.jobs
}

test "a replay stops at a job that an earlier year has already done" {
  again = first_plan.jobs[each(0..3)]
  expect replay(1, [first_plan, Plan { jobs: [again] }, Plan {}]).size == 1
}

test "a plan that cost too much at its own price doesn't replay at today's" {
  jobs = [job_at(:clearing, at(8, 3)), job_at(:clearing, at(9, 4))]
  expect replay(1, [Plan { jobs, bunches: 29, pricing: :flat }]).is_empty()
  expect replay(1, [Plan { jobs, bunches: 29 }]).size == 1
}
