// A finished year, retold as a series of acts for the player to watch.
import ./rules/grid { place_count }
import ./rules/habitat { clutch }
import ./rules/herd { months_on_grass }
import ./rules/land { Land }
import ./rules/ranch { Year }
import ./words

pub type Act = burning(hour: Int) | nesting | grazing(month: Int) | winter

pub const hours_in_an_act = 2

pub table duration(act: Act) -> Duration {
  :burning(_) => 700ms
  :nesting    => 1600ms
  :grazing(_) => 1s
  :winter     => 1800ms
}

pub fn acts(year: Year) -> List<Act> {
  var all = List<Act>()
  if year.fires.filter_map(hour => hour).max() is some(last_hour) {
    // One more act lets the last flames die down.
    for hour in 0..=last_hour + hours_in_an_act by hours_in_an_act { all.push(:burning(hour)) }
  }

  all.push(:nesting)
  for month in 0..months_on_grass { all.push(:grazing(month)) }

  all.push(:winter)
  all
}

pub fn land_during(year: Year, act: Act) -> Land {
  match act {
    :burning(hour) => burned_by(year, hour)
    :nesting => year.spring
    :grazing(month) => year.summer[month].land
    :winter => year.after.land
  }
}

fn burned_by(year: Year, hour: Int) -> Land {
  var land = year.before.land
  for place in 0..place_count {
    if year.fires[place] is some(caught) and caught <= hour { land[place] = year.spring[place] }
  }

  land
}

pub data Entry { key season: Text, text: Text }

// The rancher's diary, as far as this act.
pub fn diary(year: Year, act: Act) -> List<Entry> {
  entries = [
    Entry { season: "March", text: on_the_fires(year) },
    Entry { season: "May", text: on_the_nests(year) },
    Entry { season: "Summer", text: "{words.rain(year.rain)} {on_the_steers(year)}" },
    Entry { season: "Winter", text: on_the_winter(year) },
  ]
  entries[..entries_by(act)]
}

table entries_by(act: Act) -> Int {
  :burning(_) => 1
  :nesting    => 2
  :grazing(_) => 3
  :winter     => 4
}

fn on_the_fires(year: Year) -> Text {
  burned = year.fires.count(hour => hour is not none)
  if burned == 0 { "No fires this year." } else { "Burned {burned.with_noun("patch", "patches")}." }
}

fn on_the_nests(year: Year) -> Text {
  nests = year.census.nests().size
  if nests == 0 { return "Not a nest on the place." }
  "{nests.with_noun("nest", "nests")} in the tall grass hatched {nests * clutch} chicks."
}

fn on_the_steers(year: Year) -> Text {
  steers = year.plan.steers()
  if steers == 0 { return "No steers to eat the grass." }
  "{steers} steers gained about {year.beef_sales / steers} pounds each."
}

fn on_the_winter(year: Year) -> Text {
  lost = year.census.total().winter_lost
  "The beef brought {words.dollars(year.beef_sales)}. Cold and hawks took {lost.with_noun("bird", "birds")}."
}
