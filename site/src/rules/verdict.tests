// Simple ranchers play whole games here, to check that the game rewards what it says it does.
import ./grid { at, place_count }
import ./habitat { Hill }
import ./herd
import ./plan { Job, Plan, Work, job_at }

expect verdict(Ranch { seed: 1, cash: 140_000, birds: [20, 10, 10, 10] }) == :both
expect verdict(Ranch { seed: 1, cash: 139_999, birds: [20, 10, 10, 10] }) == :birds_only
expect verdict(Ranch { seed: 1, cash: 140_000, birds: [19, 10, 10, 10] }) == :beef_only
expect verdict(Ranch { seed: 1, cash: 0 }) == :scraped_by

table Rancher | worth_of_a_bird: Int | most_bunches: Int {
  cattleman   | 0                    | 40
  steward     | 800                  | 24
}

// One bunch for each burned patch that cattle can reach, as far as the money goes.
fn Rancher.stocked(self, ranch: Ranch, take jobs: List<Job>) -> Plan {
  reached = herd.reach(ranch.land)
  var fresh = 0
  for place, hour in ranch.fires(jobs) {
    if hour is not none and reached[place] { fresh += 1 }
  }

  affordable = (ranch.cash - Plan { jobs }.costs().total()) / 2000
  Plan { jobs, bunches: min(fresh, affordable).clamp(0, @most_bunches) }
}

fn Rancher.worth(self, ranch: Ranch, plan: Plan) -> Int {
  if ranch.refusal(plan) is not none { return Int.min_value() }
  year = ranch.project(plan, :ordinary)
  year.profit() + year.after.birds.sum() * @worth_of_a_bird
}

fn Rancher.improvements(self, ranch: Ranch) -> List<Job> {
  if self == :cattleman or ranch.year > 7 { return [] }
  busy = Hill.all.filter(hill => ranch.birds[Int(hill)] >= 8 and not ranch.blinds.has(hill))
  var jobs = busy.map(hill => job_at(:blind, hill.crown))
  if ranch.year == 3 {
    for place in [at(8, 3), at(9, 4), at(6, 5), at(9, 7)] { jobs.push(job_at(:clearing, place)) }
  }

  jobs
}

// Adds whichever fire helps most this year, until none does. To be quick, it tries every third
// patch.
fn Rancher.plan_for(self, ranch: Ranch) -> Plan {
  places = List.filled_by(place_count / 3, third => third * 3 + ranch.year % 3)
  fires =
    [Work.long_burn, Work.short_burn].flat_map(work => places.map(place => job_at(work, place)))
  var best = @stocked(ranch, @improvements(ranch))
  loop {
    options = fires.map(job => @stocked(ranch, best.jobs + [job]))
    next = options.max_by(option => @worth(ranch, option)) else return best
    if @worth(ranch, next) <= @worth(ranch, best) { return best }
    best = next
  }
}

fn Rancher.play(self, seed: u32) -> Ranch {
  var ranch = Ranch { seed }
  while not ranch.is_over() { ranch = ranch.run_year(@plan_for(ranch)).after }

  ranch
}

test "a patchwork meets both goals" {
  set_time_limit(120s)
  expect verdict(Rancher.steward.play(1)) == :both
}

test "burning for beef alone pays, but loses birds" {
  set_time_limit(120s)
  ranch = Rancher.cattleman.play(1)
  expect verdict(ranch) == :beef_only and ranch.birds.sum() < 16
}

test "doing nothing loses the birds and then the ranch" {
  var ranch = Ranch { seed: 1 }
  while not ranch.is_over() { ranch = ranch.run_year(Plan {}).after }

  expect (verdict(ranch), ranch.year, ranch.birds.sum()) == (:foreclosed, 7, 0)
}
