// What most needs the rancher's attention in a plan.
import ./draft { Draft }
import ./grid { place_count }
import ./habitat { Hill, Hindrance, habitat_on, has_dancing_ground, hindrance, is_at_fault }
import ./plan { Plan, Work }
import ./ranch { Ranch, Year, last_year, price_of_a_seat, seats_in_a_blind }
import ./seasons { Rain }
import ./shortfall { Shortfall, can_mend, is_shortfall, shortfall_of }
import ./stand { Stand, best_stand, has_no_good_stand, is_best_stand }
import ./survey { Survey, surveys }

// These are listed as `advice` tries them.
pub type Advice =
  | blind_too_late
  | debt(List<Rain>)
  | light_a_fire
  | keep_dancing_ground(Hill)
  | no_nests_this_spring(Hill, Hindrance)
  | dancing_ground_at_risk(Hill, List<Rain>)
  | no_nests_next_spring(Hill, Hindrance)
  | too_many_steers
  | too_few_steers(Shortfall)
  | build_a_blind(Hill)
  | clear_a_stand(Stand)
  | grow_chick_cover(Hill)
  | bring_birds_back
  | all_is_well

// These are rules of thumb, for when a blind repays its price.
const birds_worth_a_blind = 10
const years_to_repay_a_blind = 3

// The advice is the first of these that applies, about the first hill that qualifies. It isn't told
// which rain the player is looking at, so that can't change it.
pub fn advice(ranch: Ranch, drafted: Draft) -> Advice {
  claim is_warranted(ranch, drafted, result)
  claim hides_no_loss(ranch, drafted, result)

  prospects = Prospects(ranch, drafted.plan_for(ranch))
  year = prospects.ordinary
  if ranch.year >= last_year - 1 and year.plan.costs().blinds > 0 { return :blind_too_late }

  ruinous = Rain.all.filter(rain => prospects.after(rain).cash < 0)
  if not ruinous.is_empty() { return :debt(ruinous) }

  if year.fires.all(hour => hour is none) { return :light_a_fire }

  hills = surveys(year)
  homes = hills.filter(it => it.birds > 0)
  if homes.first_where(it => it.next_spring.dancing_ground is none) is some(home) {
    return :keep_dancing_ground(home.hill)
  }

  if homes.first_where(it => it.this_spring.sites.is_empty()) is some(home) {
    return :no_nests_this_spring(home.hill, hindrance(year.spring, home.hill))
  }

  for home in homes {
    // A ground that ordinary rain would take has been warned of above.
    prove ranch.birds[Int(home.hill)] > 0 and has_dancing_ground(year.after.land, home.hill)
    risky = Rain.all.filter(rain => not has_dancing_ground(prospects.after(rain).land, home.hill))
    if not risky.is_empty() { return :dancing_ground_at_risk(home.hill, risky) }
  }

  // A hill with birds is among the homes, and each of those has kept its ground in every rain.
  prove every hill: Hill {
    ranch.birds[Int(hill)] == 0 or any home in homes { home.hill == hill }
  }

  prove every home in homes {
    every rain: Rain { has_dancing_ground(prospects.after(rain).land, home.hill) }
  }

  if ranch.year < last_year and hills.first_where(will_lack_nests) is some(home) {
    return :no_nests_next_spring(home.hill, hindrance(year.after.land, home.hill))
  }

  fed = draft.bunches_fed(ranch, year.plan.jobs)
  if year.plan.bunches > fed { return :too_many_steers }

  if shortfall_of(year, fed) is some(shortfall) { return :too_few_steers(shortfall) }

  has_time_for_a_blind = ranch.year + years_to_repay_a_blind <= last_year
  if has_time_for_a_blind and homes.first_where(is_worth_a_blind) is some(home) {
    return :build_a_blind(home.hill)
  }

  if ranch.year < last_year and best_stand(ranch, drafted) is some(stand) {
    return :clear_a_stand(stand)
  }

  if homes.first_where(it => it.this_spring.sites_with_chick_cover() == 0) is some(home) {
    return :grow_chick_cover(home.hill)
  }

  if year.after.birds.sum() == 0 { :bring_birds_back } else { :all_is_well }
}

fn will_lack_nests(hill: Survey) -> Bool {
  habitat.hens_among(hill.expected) > 0 and hill.next_spring.sites.is_empty()
}

fn is_worth_a_blind(hill: Survey) -> Bool {
  hill.expected >= birds_worth_a_blind and not hill.has_blind
}

// What one plan leads to in each rain.
type Prospects { dry: Year, ordinary: Year, wet: Year }

fn Prospects.new(ranch: Ranch, plan: Plan) -> Prospects {
  // The proof of `advice` needs these as steps.
  claim result.ordinary == ranch.project(plan, :ordinary)
  claim every rain: Rain { result.after(rain) == ranch.project(plan, rain).after }

  Prospects {
    dry: ranch.project(plan, :dry),
    ordinary: ranch.project(plan, :ordinary),
    wet: ranch.project(plan, :wet),
  }
}

fn Prospects.after(self, rain: Rain) -> read Ranch {
  match rain {
    :dry => @dry.after
    :ordinary => @ordinary.after
    :wet => @wet.after
  }
}

// What has to be true for each piece of advice to be given.
spec fn is_warranted(ranch: Ranch, drafted: Draft, given: Advice) -> Bool {
  plan = drafted.plan_for(ranch)
  year = ranch.project(plan, :ordinary)
  match given {
    :blind_too_late => has_losing_blind(ranch, drafted)
    :debt(rains) => not rains.is_empty()
      and every rain: Rain { rains.has(rain) == brings_debt(ranch, plan, rain) }
    :no_nests_this_spring(hill, blamed) => is_at_fault(year.spring, hill, blamed)
    :dancing_ground_at_risk(hill, rains) => not rains.is_empty()
      and not rains.has(:ordinary)
      and every rain: Rain { rains.has(rain) == drives_birds_off(ranch, plan, rain, hill) }
    :no_nests_next_spring(hill, blamed) => ranch.year < 10
      and has_nestless_hens(year.after, hill)
      and is_at_fault(year.after.land, hill, blamed)
    :too_few_steers(shortfall) =>
      is_shortfall(ranch, plan, shortfall) and can_mend(ranch, plan, shortfall)
    :clear_a_stand(stand) => ranch.year < 10 and is_best_stand(ranch, drafted, stand, place_count)
    :all_is_well => is_sound(ranch, drafted)

    // When these are given is only tested.
    :light_a_fire | :keep_dancing_ground(_) | :too_many_steers => true
    :build_a_blind(_) | :grow_chick_cover(_) | :bring_birds_back => true
  }
}

// A blind that must lose money is always warned of, and short of that, so is a debt in any rain.
spec fn hides_no_loss(ranch: Ranch, drafted: Draft, given: Advice) -> Bool {
  if has_losing_blind(ranch, drafted) { return given == :blind_too_late }
  given is :debt(_) or every rain: Rain { not brings_debt(ranch, drafted.plan_for(ranch), rain) }
}

// A sound plan leaves some birds, and no rain would bring debt or drive them off a hill. Until the
// last year, it also leaves each hill's hens a nest site, and no stand that's worth clearing.
spec fn is_sound(ranch: Ranch, drafted: Draft) -> Bool {
  plan = drafted.plan_for(ranch)
  expected = ranch.project(plan, :ordinary).after
  is_safe = every rain: Rain {
    not brings_debt(ranch, plan, rain)
      and every hill: Hill { not drives_birds_off(ranch, plan, rain, hill) }
  }

  is_ready_for_next_year = has_no_good_stand(ranch, drafted, place_count)
    and every hill: Hill { not has_nestless_hens(expected, hill) }

  expected.birds.sum() > 0 and is_safe and (ranch.year >= 10 or is_ready_for_next_year)
}

// The plan builds a blind that would lose money, even with every seat taken.
spec fn has_losing_blind(ranch: Ranch, drafted: Draft) -> Bool {
  most_takings = (last_year - ranch.year) * seats_in_a_blind * price_of_a_seat
  most_takings < Work.blind.price and any job in drafted.jobs { job.work == :blind }
}

spec fn brings_debt(ranch: Ranch, plan: Plan, rain: Rain) -> Bool {
  ranch.project(plan, rain).after.cash < 0
}

spec fn drives_birds_off(ranch: Ranch, plan: Plan, rain: Rain, hill: Hill) -> Bool {
  ranch.birds[Int(hill)] > 0 and not has_dancing_ground(ranch.project(plan, rain).after.land, hill)
}

spec fn has_nestless_hens(ranch: Ranch, hill: Hill) -> Bool {
  ranch.birds[Int(hill)] >= 2 and habitat_on(ranch.land, hill).sites.is_empty()
}
