// What the rancher means to do in a year, and what it costs.
import json { Json }

import ./fire
import ./grid { Place }
import ./habitat { Hill }
import ./herd { Bunches, steers_in_bunch }

pub const cost_of_a_steer = 200

// The price of clearing is that of a year's first stand, which brings the crew out.
pub table Work | price: Size | burn: fire.Length? {
  long_burn    | 1500        | :all_day
  short_burn   | 1000        | :morning
  clearing     | 1500        | none
  blind        | 5000        | none
}

// What each stand costs after a year's first. `flat` is the old price, which only saved years pay.
// They name these rows, so a change of price needs a new one.
pub table Pricing | further_stand: Size {
  flat            | 1500
  shared_crew     | 500
}

pub const todays_pricing = Pricing.shared_crew

pub data Job { work: Work, place: Place }
pub Job is Json

// A blind serves its whole hill, so it's filed under the crown.
pub fn job_at(work: Work, place: Place) -> Job {
  if work == :blind and habitat.hill_at(place) is some(hill) {
    return Job { work, place: hill.crown }
  }

  Job { work, place }
}

// A year replays at the prices that it was run at, so each plan has its own pricing.
pub data Plan { jobs: List<Job> = [], bunches: Bunches = 0, pricing: Pricing = todays_pricing }

// A plan as it's written in a save. One that names no pricing was run before the price was cut.
data SavedPlan { jobs: List<Job> = [], bunches: Bunches = 0, pricing: Pricing = :flat }
pub SavedPlan is Json

pub Plan is StandIn {
  fn stand_in(self) -> SavedPlan {
    SavedPlan { jobs: @jobs, bunches: @bunches, pricing: @pricing }
  }

  fn from_stand_in(take saved: SavedPlan) -> Plan? {
    Plan { jobs: saved.jobs, bunches: saved.bunches, pricing: saved.pricing }
  }
}

// Writing a plan down and reading it back changes nothing, least of all its price.
pub proof fn saving_keeps_a_plan(plan: Plan) { claim Plan.from_stand_in(plan.stand_in()) == plan }

pub fn Plan.steers(self) -> Int { @bunches * steers_in_bunch }

pub fn Plan.builds_blind(self, hill: Hill) -> Bool {
  @jobs.has(Job { work: :blind, place: hill.crown })
}

// Calls off a job that's already planned. Otherwise adds it, in place of any fire lit at that spot.
pub fn toggle(edit jobs: List<Job>, job: Job) {
  claim jobs.has(job) != old jobs.has(job)

  // The rest of the plan stays as it was, unless one fire takes the place of another.
  claim every other in jobs { other == job or old jobs.has(other) }
  claim every other in old jobs {
    other == job
      or jobs.has(other)
      or (other.place == job.place and other.work.burn is not none and job.work.burn is not none)
  }

  was_planned = jobs.has(job)
  jobs.retain(other => other != job and not are_rival_fires(job, other))
  if not was_planned { jobs.push(job) }
}

fn are_rival_fires(job: Job, other: Job) -> Bool {
  job.place == other.place and job.work.burn is not none and other.work.burn is not none
}

pub data Costs { burns: Int, clearing: Int, blinds: Int, steers: Int }

pub fn Costs.work(self) -> Int { @burns + @clearing + @blinds }
pub fn Costs.total(self) -> Int { @work() + @steers }

spec fn price_of_stands(stands: Int, pricing: Pricing) -> Int {
  match pricing {
    :flat => 1500 * stands
    :shared_crew => if stands == 0 { 0 } else { 1500 + 500 * (stands - 1) }
  }
}

spec fn price_of_work(jobs: [Job], pricing: Pricing) -> Int {
  jobs.sum(job => if job.work == :clearing { 0 } else { Int(job.work.price) })
    + price_of_stands(jobs.count(job => job.work == :clearing), pricing)
}

// Every job and every steer is paid for once.
pub spec fn price_of(plan: Plan) -> Int {
  price_of_work(plan.jobs, plan.pricing) + plan.bunches * steers_in_bunch * cost_of_a_steer
}

pub fn Plan.costs(self) -> Costs {
  claim result.burns + result.clearing + result.blinds + result.steers == price_of(self)
  claim result.work() == price_of_work(@jobs, @pricing)
  claim (result.blinds > 0) == any job in @jobs { job.work == :blind }

  Costs {
    burns: @spent_on(:long_burn) + @spent_on(:short_burn),
    clearing: @spent_on(:clearing),
    blinds: @spent_on(:blind),
    steers: @steers() * cost_of_a_steer,
  }
}

// What one more job of this kind would add to the plan's cost.
pub fn Plan.price_of_another(self, work: Work) -> Int {
  claim every place: Place {
    price_of_work(@jobs + [Job { work, place }], @pricing)
      == price_of_work(@jobs, @pricing) + result
  }

  if @jobs.any(job => job.work == work) { @price_after_first(work) } else { work.price }
}

fn Plan.spent_on(self, work: Work) -> Int {
  planned = @jobs.count(job => job.work == work)
  if planned == 0 { 0 } else { work.price + (planned - 1) * @price_after_first(work) }
}

fn Plan.price_after_first(self, work: Work) -> Int {
  if work == :clearing { @pricing.further_stand } else { work.price }
}

// However the player came to a list of jobs, in whatever order, it costs the same.
pub proof fn order_is_free(one: Plan, other: Plan) {
  require is_permutation(one.jobs, other.jobs)
  require one.bunches == other.bunches and one.pricing == other.pricing
  claim price_of(one) == price_of(other)
}
