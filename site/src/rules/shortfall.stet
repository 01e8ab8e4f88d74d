// Whether a herd is too small to cover the land payment, and why.
import ./draft
import ./herd { steers_in_bunch }
import ./plan { Plan, Work, cost_of_a_steer, price_of }
import ./ranch { Ranch, Year }

pub type Shortfall = unstocked_burns | too_few_burns | too_little_cash

// A steer on a fresh burn clears $100. So it takes this many to cover the land payment and the two
// big burns that feed them, and this is the figure that the advice gives.
pub const steers_to_break_even = 150

// A herd that's one bunch short of that loses only $1,000, which is near enough for the advice to
// go on to blinds and cedars.
const fewest_steers_that_will_do = 140

// This buys a small burn and twenty steers.
const cash_to_burn_more = 5000

spec fn can_also_buy(ranch: Ranch, plan: Plan, work: Int, steers: Int) -> Bool {
  price_of(plan) + work + steers * cost_of_a_steer <= ranch.cash
}

pub spec fn is_shortfall(ranch: Ranch, plan: Plan, shortfall: Shortfall) -> Bool {
  fed = draft.bunches_fed(ranch, plan.jobs) * steers_in_bunch
  can_stock = fed >= plan.steers() + 10 and can_also_buy(ranch, plan, 0, 10)
  match shortfall {
    :unstocked_burns => can_stock
    :too_few_burns => not can_stock and ranch.cash - price_of(plan) >= 5000
    :too_little_cash => not can_stock and ranch.cash - price_of(plan) < 5000
  }
}

// The rancher can pay for the steers that are asked for, and can stock a burn of either size.
pub spec fn can_mend(ranch: Ranch, plan: Plan, shortfall: Shortfall) -> Bool {
  match shortfall {
    :unstocked_burns => can_also_buy(ranch, plan, 0, 10)
    :too_few_burns => can_also_buy(ranch, plan, Work.short_burn.price, 20)
      and can_also_buy(ranch, plan, Work.long_burn.price, 10)
    :too_little_cash => true
  }
}

// Returns none if the year makes no loss, or the herd is large enough.
pub fn shortfall_of(year: Year, bunches_fed: Int) -> Shortfall? {
  if year.profit() >= 0 or year.plan.steers() >= fewest_steers_that_will_do { return none }
  spare_cash = year.before.cash - year.plan.costs().total()
  if bunches_fed > year.plan.bunches and spare_cash >= steers_in_bunch * cost_of_a_steer {
    return :unstocked_burns
  }

  if spare_cash >= cash_to_burn_more { :too_few_burns } else { :too_little_cash }
}
