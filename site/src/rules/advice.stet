// What most needs the rancher's attention in a plan.
import ./draft { Draft }
import ./flock
import ./grid { place_count }
import ./habitat { Hill, Hindrance, is_at_fault }
import ./plan { Work }
import ./ranch { Ranch, Year, last_year, price_of_a_seat, seats_in_a_blind }
import ./seasons { Rain }
import ./shortfall { Shortfall, can_also_buy, is_shortfall, shortfall_of }
import ./stand { Stand, best_stand, has_no_good_stand, is_best_stand }
import ./survey { offer, surveys }

pub type Advice =
  | blind_too_late
  | debt(List<Rain>)
  | light_a_fire
  | keep_stage(Hill)
  | no_nests_this_spring(Hill, Hindrance)
  | stage_at_risk(Hill, List<Rain>)
  | no_nests_next_spring(Hill, Hindrance)
  | too_many_steers
  | too_few_steers(Shortfall)
  | clear_a_stand(Stand)
  | grow_a_nursery(Hill)
  | build_a_blind(Hill)
  | bring_birds_back
  | all_is_well

// These are rules of thumb, for when the herd covers the land payment and a blind repays its price.
const steers_to_break_even = 140
const birds_worth_a_blind = 10
const years_to_repay_a_blind = 3

// What one plan leads to in each rain.
type Prospects { dry: Year, ordinary: Year, wet: Year }
  claim @dry.rain == :dry and @ordinary.rain == :ordinary and @wet.rain == :wet
  claim @dry.before == @ordinary.before and @wet.before == @ordinary.before
  claim @dry.plan == @ordinary.plan and @wet.plan == @ordinary.plan

fn Prospects.after(self, rain: Rain) -> read Ranch {
  claim any year in [@dry, @ordinary, @wet] { year.rain == rain and year.after == result }

  match rain {
    :dry => @dry.after
    :ordinary => @ordinary.after
    :wet => @wet.after
  }
}

spec fn drives_birds_off(before: Ranch, after: Ranch, hill: Hill) -> Bool {
  before.birds[Int(hill)] > 0 and not flock.has_stage(after.land, hill)
}

spec fn is_safe(before: Ranch, after: Ranch) -> Bool {
  after.cash >= 0 and every hill: Hill { not drives_birds_off(before, after, hill) }
}

spec fn has_nestless_hens(ranch: Ranch, hill: Hill) -> Bool {
  ranch.birds[Int(hill)] >= 2 and offer(ranch.land, hill).sites == 0
}

// It isn't told which rain the player is looking at, so that can't change it.
pub fn advice(ranch: Ranch, drafted: Draft) -> Advice {
  spec planned = drafted.plan_for(ranch)

  // A new blind is warned against just when it would lose money, even with every seat taken.
  spec most_takings = (last_year - ranch.year) * seats_in_a_blind * price_of_a_seat
  claim (result == :blind_too_late)
    == (most_takings < Work.blind.price and any job in drafted.jobs { job.work == :blind })

  // Short of that, debt is warned of just when some rain would bring it, naming just those rains.
  claim result == :blind_too_late
    or (result is :debt(_)) == any rain: Rain { ranch.project(planned, rain).after.cash < 0 }
  claim if result is :debt(rains) {
    every rain: Rain {
      rains.has(rain) == (ranch.project(planned, rain).after.cash < 0)
    }
  }

  // No plan is called sound if it leaves no birds, or if any rain would bring debt or drive the
  // birds off a hill.
  claim result != :all_is_well or ranch.project(planned, :ordinary).after.birds.sum() > 0
  claim result != :all_is_well
    or (is_safe(ranch, ranch.project(planned, :dry).after)
      and is_safe(ranch, ranch.project(planned, :ordinary).after)
      and is_safe(ranch, ranch.project(planned, :wet).after))

  claim if result is :stage_at_risk(hill, rains) {
    every rain: Rain {
      rains.has(rain) == drives_birds_off(ranch, ranch.project(planned, rain).after, hill)
    }
  }

  spec expected = ranch.project(planned, :ordinary).after
  claim if result is :no_nests_next_spring(hill, blamed) {
    ranch.year < 10
      and has_nestless_hens(expected, hill)
      and is_at_fault(expected.land, hill, blamed)
  }

  claim if result is :no_nests_this_spring(hill, blamed) {
    is_at_fault(ranch.project(planned, :ordinary).spring, hill, blamed)
  }

  claim if result is :too_few_steers(shortfall) { is_shortfall(ranch, planned, shortfall) }

  // The rancher can pay for the steers that are asked for, and can stock a burn of either size.
  claim if result == :too_few_steers(:unstocked_burns) { can_also_buy(ranch, planned, 0, 10) }
  claim if result == :too_few_steers(:too_few_burns) {
    can_also_buy(ranch, planned, Work.short_burn.price, 20)
      and can_also_buy(ranch, planned, Work.long_burn.price, 10)
  }

  claim if result is :clear_a_stand(stand) {
    ranch.year < 10 and is_best_stand(ranch, drafted, stand, place_count)
  }

  claim if result == :all_is_well and ranch.year < 10 {
    has_no_good_stand(ranch, drafted, place_count)
      and every hill: Hill { not has_nestless_hens(expected, hill) }
  }

  plan = drafted.plan_for(ranch)
  prospects = Prospects {
    dry: ranch.project(plan, :dry),
    ordinary: ranch.project(plan, :ordinary),
    wet: ranch.project(plan, :wet),
  }

  warning(prospects) else suggestion(prospects.ordinary, drafted)
}

fn warning(prospects: Prospects) -> Advice? {
  spec before = prospects.ordinary.before
  spec expected = prospects.ordinary.after
  claim result is not some(:all_is_well | :too_few_steers(_) | :clear_a_stand(_))
  claim result is not none or every rain: Rain { is_safe(before, prospects.after(rain)) }

  // A new blind is warned against just when it would lose money, even with every seat taken.
  spec most_takings = (last_year - before.year) * seats_in_a_blind * price_of_a_seat
  claim (result == :blind_too_late)
    == (most_takings < Work.blind.price
      and any job in prospects.ordinary.plan.jobs { job.work == :blind })

  // Only that comes before a debt. A warning names just the rains that would do the harm.
  claim result == :blind_too_late
    or (result is some(:debt(_))) == any rain: Rain { prospects.after(rain).cash < 0 }
  claim if result is some(:debt(rains)) {
    every rain: Rain { rains.has(rain) == (prospects.after(rain).cash < 0) }
  }

  claim if result is some(:stage_at_risk(hill, rains)) {
    not rains.is_empty() and not rains.has(:ordinary) and every rain: Rain {
      rains.has(rain) == drives_birds_off(before, prospects.after(rain), hill)
    }
  }

  // Hens with no nest site are warned of until the last year, unless another warning comes first.
  claim if result is some(:no_nests_next_spring(hill, blamed)) {
    before.year < 10
      and has_nestless_hens(expected, hill)
      and is_at_fault(expected.land, hill, blamed)
  }

  claim if result is none and before.year < 10 {
    every hill: Hill { not has_nestless_hens(expected, hill) }
  }

  claim if result is some(:no_nests_this_spring(hill, blamed)) {
    is_at_fault(prospects.ordinary.spring, hill, blamed)
  }

  year = prospects.ordinary
  if year.before.year >= last_year - 1 and year.plan.costs().blinds > 0 { return :blind_too_late }
  ruinous = Rain.all.filter(rain => prospects.after(rain).cash < 0)
  if not ruinous.is_empty() { return :debt(ruinous) }
  if year.fires.all(hour => hour is none) { return :light_a_fire }

  hills = surveys(year)
  homes = hills.filter(it => it.birds > 0)
  if homes.first_where(it => not it.next_spring.has_stage) is some(home) {
    return :keep_stage(home.hill)
  }

  if homes.first_where(it => it.this_spring.sites == 0) is some(home) {
    return :no_nests_this_spring(home.hill, habitat.hindrance(year.spring, home.hill))
  }

  for home in homes {
    risky = Rain.all.filter(rain => not flock.has_stage(prospects.after(rain).land, home.hill))
    if not risky.is_empty() { return :stage_at_risk(home.hill, risky) }
  }

  // A hill with birds is among the homes, and each of those has kept its ground in every rain.
  prove every hill: Hill {
    before.birds[Int(hill)] == 0 or any home in homes { home.hill == hill }
  }

  prove every home in homes {
    every rain: Rain { flock.has_stage(prospects.after(rain).land, home.hill) }
  }

  if year.before.year >= last_year { return none }
  nestless =
    try hills.first_where(it => habitat.hens_among(it.expected) > 0 and it.next_spring.sites == 0)
  :no_nests_next_spring(nestless.hill, habitat.hindrance(year.after.land, nestless.hill))
}

// What would improve a plan that needs no warning. `year` is the draft's, in ordinary rain.
fn suggestion(year: Year, drafted: Draft) -> Advice {
  claim result is not (:blind_too_late | :debt(_) | :stage_at_risk(_, _))
  claim result is not (:no_nests_this_spring(_, _) | :no_nests_next_spring(_, _))
  claim result != :all_is_well or year.after.birds.sum() > 0
  claim if result is :too_few_steers(shortfall) { is_shortfall(year.before, year.plan, shortfall) }
  claim if result is :clear_a_stand(stand) {
    year.before.year < 10 and is_best_stand(year.before, drafted, stand, place_count)
  }

  claim if result == :all_is_well and year.before.year < 10 {
    has_no_good_stand(year.before, drafted, place_count)
  }

  fed = draft.bunches_fed(year.before, year.plan.jobs)
  if year.plan.bunches > fed { return :too_many_steers }
  if year.profit() < 0 and year.plan.steers() < steers_to_break_even {
    return :too_few_steers(shortfall_of(year, fed))
  }

  homes = surveys(year).filter(it => it.birds > 0)
  unwatched = homes.first_where(it => it.expected >= birds_worth_a_blind and not it.has_blind)
  if unwatched is some(home) and year.before.year + years_to_repay_a_blind <= last_year {
    return :build_a_blind(home.hill)
  }

  if year.before.year < last_year and best_stand(year.before, drafted) is some(stand) {
    return :clear_a_stand(stand)
  }

  if homes.first_where(it => it.this_spring.good_sites == 0) is some(home) {
    return :grow_a_nursery(home.hill)
  }

  if year.after.birds.sum() == 0 { :bring_birds_back } else { :all_is_well }
}
