// What a year's forecast means for each hill, and what most needs the rancher's attention.
import ./draft { Draft }
import ./flock
import ./habitat { Hill }
import ./land { Land }
import ./plan { Work }
import ./ranch { Ranch, Year, last_year, price_of_a_seat, seats_in_a_blind }

// What a hill offers the birds in one spring.
pub data Offer { has_stage: Bool, sites: Size, good_sites: Int }

fn offer(land: Land, hill: Hill) -> Offer {
  claim result.has_stage == flock.has_stage(land, hill)

  ground = habitat.ground_on(land, hill)
  Offer {
    has_stage: ground is not none,
    sites: ground?.sites.size else 0,
    good_sites: ground?.good_sites() else 0,
  }
}

// This spring's offer is after the plan's work, and next spring's is before any.
pub data Survey {
  key hill: Hill,
  birds: Size,
  expected: Size,
  this_spring: Offer,
  next_spring: Offer,
  has_blind: Bool,
}

pub fn surveys(year: Year) -> List<Survey> { Hill.all.map(hill => survey(year, hill)) }

fn survey(year: Year, hill: Hill) -> Survey {
  Survey {
    hill,
    birds: year.before.birds[Int(hill)],
    expected: year.after.birds[Int(hill)],
    this_spring: offer(year.spring, hill),
    next_spring: offer(year.after.land, hill),
    has_blind: year.after.blinds.has(hill),
  }
}

pub type Advice =
  | blind_too_late
  | light_a_fire
  | keep_stage(Hill)
  | leave_tall_grass(Hill)
  | too_many_steers
  | too_few_steers
  | grow_a_nursery(Hill)
  | build_a_blind(Hill)
  | bring_birds_back
  | all_is_well

// These are rules of thumb, for when the herd covers the land payment and a blind repays its price.
const steers_to_break_even = 140
const birds_worth_a_blind = 10
const years_to_repay_a_blind = 3

// It isn't told which rain the player is looking at, so that can't change it.
pub fn advice(ranch: Ranch, drafted: Draft) -> Advice {
  spec expected = ranch.project(drafted.plan_for(ranch), :ordinary).after

  // A new blind is warned against just when it would lose money, even with every seat taken.
  spec most_takings = (last_year - ranch.year) * seats_in_a_blind * price_of_a_seat
  claim (result == :blind_too_late)
    == (most_takings < Work.blind.price and any job in drafted.jobs { job.work == :blind })

  // No plan is called sound if it leaves no birds, or drives them off a hill.
  claim result != :all_is_well or expected.birds.sum() > 0
  claim result != :all_is_well or every hill: Hill {
    ranch.birds[Int(hill)] == 0 or flock.has_stage(expected.land, hill)
  }

  year = ranch.project(drafted.plan_for(ranch), :ordinary)
  if year.before.year >= last_year - 1 and year.plan.costs().blinds > 0 { return :blind_too_late }
  if year.fires.all(hour => hour is none) { return :light_a_fire }
  homes = surveys(year).filter(it => it.birds > 0)
  if homes.first_where(it => not it.next_spring.has_stage) is some(home) { return :keep_stage(home.hill) }
  if homes.first_where(it => it.this_spring.sites == 0) is some(home) { return :leave_tall_grass(home.hill) }
  if year.plan.bunches > draft.bunches_fed(year.before, year.plan.jobs) { return :too_many_steers }
  if year.profit() < 0 and year.plan.steers() < steers_to_break_even { return :too_few_steers }

  unwatched = homes.first_where(it => it.expected >= birds_worth_a_blind and not it.has_blind)
  if unwatched is some(home) and year.before.year + years_to_repay_a_blind <= last_year {
    return :build_a_blind(home.hill)
  }

  if homes.first_where(it => it.this_spring.good_sites == 0) is some(home) { return :grow_a_nursery(home.hill) }
  if year.after.birds.sum() == 0 { :bring_birds_back } else { :all_is_well }
}
