import ./advice { advice }
import ./draft { Draft }
import ./grid { at }
import ./plan { job_at }

test "more steers are asked for with $2,000 left, and more burns with $5,000" {
  // The burn costs $1,500 and feeds 90 steers, at $200 each.
  burn = job_at(:long_burn, at(2, 4))
  for (bunches, cash, shortfall) in [
    (8, 19_499, Shortfall.too_little_cash),
    (8, 19_500, Shortfall.unstocked_burns),
    (8, 22_500, Shortfall.unstocked_burns),
    (9, 24_499, Shortfall.too_little_cash),
    (9, 24_500, Shortfall.too_few_burns),
  ] {
    expect advice(Ranch { seed: 1, cash }, Draft { jobs: [burn], bunches })
      == :too_few_steers(shortfall)
  }
}

test "the herd that the advice names just breaks even on two big burns" {
  jobs = [at(2, 4), at(7, 6)].map(place => job_at(:long_burn, place))
  plan = Plan { jobs, bunches: steers_to_break_even / steers_in_bunch }
  expect Ranch { seed: 1 }.project(plan, :ordinary).profit() == 0
}
