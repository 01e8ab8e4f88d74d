// The ranch as it stands each spring, and the year that takes it to the next.
import ./fire { Spread }
import ./flock { Census, Counts }
import ./grid { Place, place_count }
import ./habitat { Hill, Nest }
import ./herd { Meal, months_on_grass }
import ./land { Land, Patch, first_spring }
import ./plan { Job, Plan, price_of }
import ./seasons { Rain, Weather }

pub const last_year = 10
pub const land_payment = 12_000
pub const price_of_a_seat = 100
pub const visitors_a_bird = 2
pub const seats_in_a_blind = 40

// The `booked` visitors have yet to come and pay.
pub data Ranch {
  seed: u32,
  year: Int = 1,
  cash: Int = 60_000,
  land: Land = first_spring,
  birds: Counts = [10, 0, 6, 0],
  blinds: List<Hill> = [],
  booked: Int = 0,
}

pub fn Ranch.weather(self) -> Weather { seasons.weather(@seed, @year) }
pub fn Ranch.is_over(self) -> Bool { @year > last_year or @cash < 0 }

pub fn Ranch.hens(self) -> Int { @birds.sum(birds => Int(habitat.hens_among(birds))) }

// The nests that the hens would make if no work were done.
pub fn Ranch.nests(self) -> List<Nest> {
  Hill.all.flat_map(hill => habitat.nests_on(@land, hill, @birds[Int(hill)]))
}

pub type Refusal = no_fuel | no_cedars | not_a_hill | has_blind | too_costly | game_over

pub fn Ranch.objection_to(self, job: Job) -> Refusal? {
  match job.work {
    :long_burn | :short_burn => if fire.has_fuel(@land[job.place]) { none } else { :no_fuel }
    :clearing => if @land[job.place].terrain == :cedars { none } else { :no_cedars }
    :blind => {
      hill = Hill.all.first_where(each_hill => each_hill.crown == job.place) else return :not_a_hill
      if @blinds.has(hill) { :has_blind } else { none }
    }
  }
}

// The game is still on, the ranch can pay, and each job has something to work on.
pub spec fn is_allowed(ranch: Ranch, plan: Plan) -> Bool {
  ranch.year <= 10 and price_of(plan) <= ranch.cash and every job in plan.jobs {
    match job.work {
      :long_burn | :short_burn => fire.has_fuel(ranch.land[job.place])
      :clearing => ranch.land[job.place].terrain == :cedars
      :blind => any hill: Hill { hill.crown == job.place and not ranch.blinds.has(hill) }
    }
  }
}

pub fn Ranch.refusal(self, plan: Plan) -> Refusal? {
  claim (result is none) == is_allowed(self, plan)

  if @is_over() { return :game_over }
  if plan.costs().total() > @cash { return :too_costly }
  plan.jobs.filter_map(job => @objection_to(job)).first()
}

spec fn is_lit(jobs: [Job], place: Place) -> Bool {
  jobs.has(Job { work: :long_burn, place }) or jobs.has(Job { work: :short_burn, place })
}

// Fire starts in just the fuel that's lit, and goes on only to fuel beside what caught earlier.
spec fn is_burning(land: Land, jobs: [Job], fires: [Int?]) -> Bool {
  fires.size == place_count and every place: Place {
    if not fire.has_fuel(land[place]) {
      fires[place] is none
    } else if is_lit(jobs, place) {
      fires[place] == 0
    } else {
      fire.has_source(fires, place)
    }
  }
}

// Whatever the wind, a big burn gets three patches from where it's lit at most, and a small one
// two.
spec fn is_near_a_fire(land: Land, jobs: [Job], place: Place) -> Bool {
  any job in jobs {
    fire.has_fuel(land[job.place]) and match job.work {
      :long_burn => grid.distance(job.place, place) <= 3
      :short_burn => grid.distance(job.place, place) <= 2
      :clearing | :blind => false
    }
  }
}

// The plan's fires are all lit together, and a patch catches from the first that gets to it.
pub fn Ranch.fires(self, jobs: [Job]) -> Spread {
  claim is_burning(@land, jobs, result)
  claim every place: Place { result[place] is none or is_near_a_fire(@land, jobs, place) }

  wind_from = @weather().wind_from
  spreads = jobs.filter_map(job => fire.spread(@land, job.place, try job.work.burn, wind_from))
  prove every spread in spreads {
    spread.size == place_count and every place: Place {
      if spread[place] is some(hour) {
        hour >= 0
          and fire.has_fuel(@land[place])
          and is_near_a_fire(@land, jobs, place)
          and (is_lit(jobs, place) or fire.has_source(spread, place))
      }
    }
  }

  prove every job in jobs {
    if job.work.burn is not none and fire.has_fuel(@land[job.place]) {
      any spread in spreads { spread[job.place] == 0 }
    }
  }

  fire.together(spreads)
}

// `land` is as the cattle left it.
pub data Month { meals: List<Meal>, land: Land }

// All that happened in a year. `spring` is the land after the burning and the clearing. No other
// file can make or change a Year, so its claims hold whether it was forecast, run or replayed.
pub type Year {
  pub readonly before: Ranch,
  pub readonly plan: Plan,
  pub readonly rain: Rain,
  pub readonly fires: Spread,
  pub readonly spring: Land,
  pub readonly summer: List<Month>,
  pub readonly census: Census,
  pub readonly beef_sales: Int,
  pub readonly visitor_fees: Int,
  pub readonly after: Ranch,
}
  claim is_burning(@before.land, @plan.jobs, @fires)
  // No fire starts by itself, or runs away across the ranch.
  claim every place: Place {
    @fires[place] is none or is_near_a_fire(@before.land, @plan.jobs, place)
  }
  // The land goes through the spring's work, the summer and the winter, and nothing else alters it.
  claim is_worked(@before.land, @plan.jobs, @fires, @spring)
  claim is_summer(@spring, @plan.bunches, @rain, @summer)
  claim seasons.has_wintered(@summer[months_on_grass - 1].land, @after.land)
  // The playback walks each bunch out from water nearby, and then on from last month's meal.
  claim every meal in @summer[0].meals {
    herd.is_near_water(@spring, meal.place, herd.longest_walk)
  }
  claim every at in 1..months_on_grass { @summer[at].meals.size <= @summer[at - 1].meals.size }
  // Whatever is planned, the water, the rock and the homestead are still there when the year ends.
  claim every place: Place {
    @before.land[place].terrain is :prairie | :cedars
      or @after.land[place].terrain == @before.land[place].terrain
  }
  // The census is of this ranch's birds, which nest on the land as the spring's work left it.
  claim @census.before == @before.birds and @census.counted == @after.birds
  claim every hill: Hill {
    habitat.is_nesting(
      @spring,
      hill,
      @before.birds[Int(hill)] / 2,
      @census.breeding[Int(hill)].nests,
    )
  }
  // No hen nests on ground that has just been burned.
  claim every hill: Hill {
    every nest in @census.breeding[Int(hill)].nests { @fires[nest.place] is none }
  }
  // The birds that are counted have somewhere to dance, on the land that the year ends with.
  claim every hill: Hill {
    @after.birds[Int(hill)] == 0
      or any place: Place { habitat.is_dancing_ground(@after.land, hill, place) }
  }
  // The money adds up, and the beef that's sold is what the summer's meals put on.
  claim @after.cash == @before.cash - price_of(@plan) + @beef_sales + @visitor_fees - land_payment
  claim @beef_sales == @summer.sum(month => herd.gain_from(month.meals))
  // Visitors pay a year after the count that drew them, so nothing in this plan can hurry them.
  claim @visitor_fees == @before.booked * price_of_a_seat
  // No blind is lost, or had without paying.
  claim every hill: Hill {
    @after.blinds.has(hill)
      == (@before.blinds.has(hill) or @plan.jobs.has(Job { work: :blind, place: hill.crown }))
  }
  claim @after.booked == Hill.all.sum(hill => seats_booked(@after, hill))
  claim @after.seed == @before.seed and @after.year == @before.year + 1

spec fn seats_booked(ranch: Ranch, hill: Hill) -> Int {
  if ranch.blinds.has(hill) { min(2 * ranch.birds[Int(hill)], 40) } else { 0 }
}

pub fn Year.profit(self) -> Int { @after.cash - @before.cash }

// Works out what a plan leads to in a summer with this much rain.
pub fn Ranch.project(self, plan: Plan, rain: Rain) -> Year {
  claim result.before == self and result.plan == plan and result.rain == rain

  fires = @fires(plan.jobs)
  spring = @worked(plan.jobs)
  summer = graze_summer(spring, plan.bunches, rain)
  land = seasons.after_winter(summer[months_on_grass - 1].land, @weather().luck)
  census = flock.live_a_year(@birds, spring, land)
  blinds = Hill.all.filter(hill => @blinds.has(hill) or plan.builds_blind(hill))

  // Each pound that the steers have gained sells for a dollar.
  beef_sales = summer.sum(month => herd.pounds_gained(month.meals))
  visitor_fees = @booked * price_of_a_seat
  after = Ranch {
    seed: @seed,
    year: @year + 1,
    cash: @cash - plan.costs().total() + beef_sales + visitor_fees - land_payment,
    land,
    birds: census.counted,
    booked: blinds.sum(hill => bookings(census.counted[Int(hill)])),
    blinds,
  }

  Year { before: self, plan, rain, fires, spring, summer, census, beef_sales, visitor_fees, after }
}

pub fn Ranch.run_year(self, plan: Plan) -> Year {
  claim succeeds == is_allowed(self, plan)
  claim fails or (result.before == self and result.plan == plan and result.rain == @weather().rain)

  // Whichever rain falls, the year is exactly the forecast for that rain.
  claim if succeeds { result == @project(plan, result.rain) }

  if @refusal(plan) is some(reason) { fail reason }
  @project(plan, @weather().rain)
}

// The nests on next spring's map are the ones that a year without work begins with.
pub proof fn nests_are_as_foreseen(ranch: Ranch, plan: Plan, rain: Rain) {
  require plan.jobs.is_empty()
  require ranch.project(plan, rain).census.nests() returns _ and ranch.nests() returns _
  claim ranch.project(plan, rain).census.nests() == ranch.nests()

  year = ranch.project(plan, rain)
  prove every place: Place { year.fires[place] is none }
  prove every place: Place { year.spring[place] == ranch.land[place] }
  prove year.spring == ranch.land
  prove every hill: Hill {
    year.census.breeding[Int(hill)].nests
      == habitat.nests_on(ranch.land, hill, ranch.birds[Int(hill)])
  }

  bred = year.census.breeding
  prove year.census.nests() == bred[0].nests + bred[1].nests + bred[2].nests + bred[3].nests
  prove ranch.nests() == bred[0].nests + bred[1].nests + bred[2].nests + bred[3].nests
}

// The seed decides all the weather, but a forecast depends only on this year's wind and saplings.
// So it can't give away the real rain or next year's wind.
pub proof fn forecast_keeps_secrets(ranch: Ranch, other: Ranch, plan: Plan, rain: Rain) {
  require other == Ranch { ..ranch, seed: other.seed }
  require other.weather().wind_from == ranch.weather().wind_from
  require other.weather().luck == ranch.weather().luck
  require ranch.project(plan, rain) returns _ and other.project(plan, rain) returns _
  claim other.project(plan, rain).after
    == Ranch { ..ranch.project(plan, rain).after, seed: other.seed }

  prove other.fires(plan.jobs) == ranch.fires(plan.jobs)
  prove every place: Place {
    other.worked(plan.jobs)[place] == ranch.worked(plan.jobs)[place]
  }

  prove other.worked(plan.jobs) == ranch.worked(plan.jobs)
}

pub fn bookings(birds: Size) -> Int { min(birds * visitors_a_bird, seats_in_a_blind) }

// What burned is bare and has no saplings, cleared cedars are prairie, and the rest is untouched.
spec fn is_worked(land: Land, jobs: [Job], fires: [Int?], spring: Land) -> Bool {
  every place: Place {
    if fires[place] is not none {
      spring[place] == Patch { terrain: :prairie, grass: 0, years_unburned: 0, saplings: none }
    } else if land[place].terrain == :cedars and jobs.has(Job { work: :clearing, place }) {
      spring[place] == Patch { ..land[place], terrain: :prairie }
    } else {
      spring[place] == land[place]
    }
  }
}

// The land once the burning and the clearing are done.
pub fn Ranch.worked(self, jobs: [Job]) -> Land {
  claim is_worked(@land, jobs, @fires(jobs), result)

  var land = @land
  fire.scorch(edit land, @fires(jobs))
  for place in 0..place_count {
    is_cleared = land[place].terrain == :cedars and jobs.has(Job { work: :clearing, place })
    if is_cleared { land[place].terrain = :prairie }
  }

  land
}

// The cattle keep their rule in each of four months, on the land that the month before left them.
spec fn is_summer(spring: Land, bunches: Int, rain: Rain, months: [Month]) -> Bool {
  if months.size != 4 { return false }
  starts_from_spring = any grown: Land {
    seasons.has_grown(spring, rain, grown)
      and herd.is_grazed(grown, bunches, months[0].meals, months[0].land)
  }

  starts_from_spring and every at in 1..4 {
    herd.is_grazed(months[at - 1].land, bunches, months[at].meals, months[at].land)
  }
}

// The summer's growth is all there from the start, and the cattle eat into it month by month.
fn graze_summer(take land: Land, bunches: herd.Bunches, rain: Rain) -> List<Month> {
  claim is_summer(old land, bunches, rain, result)
  claim every meal in result[0].meals {
    herd.is_near_water(old land, meal.place, herd.longest_walk)
  }

  claim every at in 1..months_on_grass { result[at].meals.size <= result[at - 1].meals.size }

  seasons.grow(edit land, rain)
  var months = List<Month>()
  spec grown = land
  proof herd.walks_start_at_water(grown, herd.longest_walk)
  for month in 0..months_on_grass {
    invariant months.size == month
    invariant land == if month == 0 { grown } else { months[month - 1].land }
    invariant month == 0 or herd.is_grazed(grown, bunches, months[0].meals, months[0].land)
    invariant every at in 1..month {
      herd.is_grazed(months[at - 1].land, bunches, months[at].meals, months[at].land)
    }

    meals = herd.graze_month(edit land, bunches)
    months.push(Month { meals, land })
  }

  months
}
