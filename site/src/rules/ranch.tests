import ./grid { at }
import ./land { Patch }
import ./plan { job_at }
import ./helpers

const new_ranch = Ranch { seed: 1 }

// With the first year's west wind, this burns (1, 4) to (3, 4), (1, 3) and (1, 5).
const small_fire = job_at(:short_burn, at(1, 4))

test "fifty steers eat five burned patches down, and each gains 300 pounds" {
  year = new_ranch.run_year(Plan { jobs: [small_fire], bunches: 5 })
  for place in [at(1, 4), at(2, 4), at(3, 4), at(1, 3), at(1, 5)] {
    expect year.spring[place].grass == 0 and year.after.land[place].grass == 2
  }

  expect year.beef_sales == 15_000
  expect year.after.cash == 60_000 - 1000 - 10_000 + 15_000 - 12_000
}

test "two fires that meet each keep the patches that they get to first" {
  ranch = Ranch { seed: 1, land: helpers.prairie(20) }
  jobs = [job_at(:long_burn, at(1, 4)), job_at(:short_burn, at(3, 4))]
  expect ranch.fires(jobs)[at(0, 4)..at(7, 4)] == [6, 0, 2, 0, 2, 4, none]
  expect ranch.fires(jobs.reversed()) == ranch.fires(jobs)
}

test "a year's fire runs before that year's wind" {
  ranch = Ranch { seed: each(1, 2, 3), year: each(2, 3), land: helpers.prairie(20) }
  year = ranch.run_year(Plan { jobs: [job_at(:long_burn, at(5, 4))] })
  first_caught = year.fires.find(2) else panic("the fire didn't spread")
  expect grid.step(first_caught, ranch.weather().wind_from) == at(5, 4)
}

test "a burn that isn't grazed grows back to medium" {
  year = new_ranch.run_year(Plan { jobs: [small_fire] })
  expect year.after.land[at(1, 4)].cover() == :medium
}

test "in a dry summer the burn runs out a month early" {
  year = new_ranch.project(Plan { jobs: [small_fire], bunches: 5 }, :dry)
  expect year.beef_sales == 50 * (75 * 3 + 55)
}

test "cattle graze this spring's burn through a gap cleared the same spring" {
  var ranch = Ranch { seed: 1, land: [Patch { terrain: :rock }; place_count] }
  ranch.land[at(0, 4)] = Patch { terrain: :water }
  ranch.land[at(1, 4)] = Patch { terrain: :cedars }
  ranch.land[at(2, 4)] = Patch { grass: 20 }
  burn = job_at(:short_burn, at(2, 4))
  expect ranch.run_year(Plan { jobs: [burn], bunches: 3 }).beef_sales == 0

  // Each patch grows four meals, so the herd runs short in the third month.
  year = ranch.run_year(Plan { jobs: [burn, job_at(:clearing, at(1, 4))], bunches: 3 })
  columns = year.summer.map(month => month.meals.map(meal => grid.column_of(meal.place)))
  expect columns == [[2, 2, 2], [2, 1, 1], [1, 1], []]
  expect year.beef_sales == 4 * 750 + 4 * 400
}

test "birds leave a dancing ground when a sapling beside it becomes a tree over the winter" {
  var ranch = Ranch { seed: 1, land: helpers.prairie(3), birds: [10, 0, 0, 0] }
  ranch.land[at(1, 2)] = Patch { terrain: :water }
  ranch.land[at(2, 2)] = Patch { grass: 20 }
  burn_the_crown = Plan { jobs: [job_at(:short_burn, at(2, 2))], bunches: 1 }
  ranch.land[at(3, 2)].saplings = 1
  expect ranch.run_year(burn_the_crown).after.birds == [6, 0, 0, 0]
  ranch.land[at(3, 2)].saplings = 2
  expect ranch.run_year(burn_the_crown).after.birds == [0, 0, 0, 0]
}

test "a blind takes bookings at its first count, and is paid for them a year later" {
  first = new_ranch.run_year(Plan { jobs: [small_fire, job_at(:blind, at(2, 2))], bunches: 5 })
  expect first.visitor_fees == 0 and first.after.birds[0] > 0
  expect first.after.run_year(Plan {}).visitor_fees == first.after.birds[0] * 200
}

test "a blind that a saved plan lists twice is paid for twice, but books its seats once" {
  blind = job_at(:blind, at(2, 2))
  once = new_ranch.run_year(Plan { jobs: [small_fire, blind], bunches: 5 }).after
  twice = new_ranch.run_year(Plan { jobs: [blind, small_fire, blind], bunches: 5 }).after
  expect once.booked > 0 and twice == Ranch { ..once, cash: once.cash - 5000 }
}

expect bookings(19) == 38 and bookings(21) == 40

test "cleared cedars go back to grass" {
  year = new_ranch.run_year(Plan { jobs: [job_at(:clearing, at(8, 3))] })
  expect year.after.land[at(8, 3)].cover() == :medium
}

test "a spring's work kills saplings and fells the chosen cedars, and touches nothing else" {
  var ranch = Ranch { seed: 1, land: helpers.prairie(3) }
  ranch.land[at(1, 4)] = Patch { grass: 20, years_unburned: 6, saplings: 2 }
  ranch.land[at(2, 4)] = Patch { terrain: :cedars }
  ranch.land[at(3, 4)] = Patch { grass: 20, years_unburned: 6, saplings: 2 }
  ranch.land[at(4, 4)] = Patch { terrain: :cedars }

  var expected = copy ranch.land
  expected[at(1, 4)] = Patch { years_unburned: 0 }
  expected[at(2, 4)] = Patch {}
  expect ranch.worked([job_at(:clearing, at(2, 4)), job_at(:long_burn, at(1, 4))]) == expected
}

test "work that makes no sense is refused" {
  expect new_ranch.run_year(Plan { jobs: [job_at(:long_burn, at(2, 2))] }) fails Refusal.no_fuel
  expect new_ranch.objection_to(job_at(:clearing, at(0, 0))) == :no_cedars
  expect new_ranch.objection_to(job_at(:blind, at(0, 0))) == :not_a_hill
  expect Ranch { seed: 1, blinds: [:flint] }.objection_to(job_at(:blind, at(7, 2))) == :has_blind
}

test "a plan is refused if any of its jobs is, and not only the first" {
  jobs = [small_fire, job_at(:clearing, at(0, 0))]
  expect new_ranch.run_year(Plan { jobs }) fails Refusal.no_cedars
}

test "a plan may take the last dollar, but no more" {
  expect new_ranch.refusal(Plan { bunches: 30 }) is none
  expect new_ranch.refusal(Plan { bunches: 31 }) == :too_costly
}

test "the game ends after ten years, or in debt" {
  expect not Ranch { seed: 1, year: 10, cash: 0 }.is_over()
  expect Ranch { seed: 1, year: 11 }.refusal(Plan {}) == :game_over
  expect Ranch { seed: 1, cash: -1 }.refusal(Plan {}) == :game_over
}

fn expect_rules_kept(year: Year) {
  reached = herd.reach(year.spring)
  for place, patch in year.spring {
    expect (patch.years_unburned == 0) == (year.fires[place] is not none)
    if patch.terrain != :prairie or year.after.land[place].terrain != :prairie { continue }

    // Every inch of grass that grew was either eaten or is still standing.
    meals = year.summer.sum(month => month.meals.count(meal => meal.place == place))
    expect year.after.land[place].grass == min(patch.grass + year.rain.growth, 30) - 2 * meals
    expect meals == 0 or reached[place]
  }

  for hill in Hill.all {
    expect year.before.birds[Int(hill)] == 0 or habitat.has_dancing_ground(year.spring, hill)
  }
}

test "any run of allowed plans keeps the rules" (seed: u32, plans: [Plan; 4]) {
  set_time_limit(120s)
  var ranch = Ranch { seed, cash: 10_000_000 }
  for wished in plans {
    jobs = wished.jobs.filter(job => ranch.objection_to(job) is none)
    year = ranch.run_year(Plan { ..wished, jobs })
    expect_rules_kept(year)
    ranch = year.after
  }
}
