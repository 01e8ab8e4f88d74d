// Why a herd is too small to cover the land payment.
import ./draft
import ./herd { steers_in_bunch }
import ./plan { Plan, cost_of_a_steer, price_of }
import ./ranch { Ranch, Year }

pub type Shortfall = unstocked_burns | too_few_burns | too_little_cash

// This buys a small burn and twenty steers.
const cash_to_burn_more = 5000

pub spec fn can_also_buy(ranch: Ranch, plan: Plan, work: Int, steers: Int) -> Bool {
  price_of(plan) + work + steers * cost_of_a_steer <= ranch.cash
}

pub spec fn is_shortfall(ranch: Ranch, plan: Plan, shortfall: Shortfall) -> Bool {
  fed = draft.bunches_fed(ranch, plan.jobs) * steers_in_bunch
  can_stock = fed >= plan.steers() + 10 and can_also_buy(ranch, plan, 0, 10)
  match shortfall {
    :unstocked_burns => can_stock
    :too_few_burns => not can_stock and ranch.cash - price_of(plan) >= 5000
    :too_little_cash => not can_stock and ranch.cash - price_of(plan) < 5000
  }
}

pub fn shortfall_of(year: Year, bunches_fed: Int) -> Shortfall {
  spare_cash = year.before.cash - year.plan.costs().total()
  if bunches_fed > year.plan.bunches and spare_cash >= steers_in_bunch * cost_of_a_steer {
    return :unstocked_burns
  }

  if spare_cash >= cash_to_burn_more { :too_few_burns } else { :too_little_cash }
}
