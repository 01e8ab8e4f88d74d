// The map as it looks while a year goes by. `progress` runs from 0 to 1 through each act.
import browser

import ../rules/grid { Place }
import ../rules/herd
import ../rules/ranch { Year }
import ../story { Act }
import ./brush { Pen, box, oval, placed }
import ./hills
import ./layout { Point, center, height, noise, point, scatter, width }
import ./marks
import ./wildlife

const hours_alight = 4.0

pub fn draw(pen: Pen, year: Year, act: Act, progress: F64, seconds: F64) {
  hills.blinds(pen, year.after.blinds)
  match act {
    :burning(hour) => fires(pen, year, F64(hour) + F64(story.hours_in_an_act) * progress, seconds)
    :nesting => birds(pen, year, seconds)
    :grazing(month) => cattle(pen, year, month, progress, seconds)
    :winter => snow(pen, progress, seconds)
  }
}

fn fires(pen: Pen, year: Year, hour: F64, seconds: F64) {
  last_out = F64(year.fires.filter_map(caught => caught).max() else 0) + hours_alight
  dusk = min(hour, last_out - hour).clamp(0.0, 1.0)
  box(pen, "rgb(38 16 44 / {0.55 * dusk})", 0.0, 0.0, width, height)

  downwind = layout.middle_of(year.before.weather().wind_from) * -1.0
  for place, caught in year.fires {
    age = (hour - F64(caught else continue)) / hours_alight
    if not (0.0 < age < 1.0) { continue }
    strength = (4.0 * age * (1.0 - age)).sqrt()
    flames(pen, place, strength, seconds)
    smoke(pen, place, downwind, strength, seconds)
  }
}

fn flames(pen: Pen, place: Place, strength: F64, seconds: F64) {
  brush.glow(pen, "255 130 30", 0.6 * strength, center(place), 80.0)
  for index in 0..14 {
    flicker = (seconds * 15.0 + F64(index * 5 + place)).sin()
    size = strength * (0.55 + 0.55 * noise(index, place) + 0.12 * flicker)
    placed(
      pen,
      scatter(place, index) + point(0.0, 5.0),
      size,
      false,
      () => marks.flame(pen, flicker),
    )
  }
}

fn smoke(pen: Pen, place: Place, downwind: Point, strength: F64, seconds: F64) {
  for puff in 0..3 {
    risen = (seconds * 0.5 + noise(place, puff)).floor_mod(1.0)
    at = scatter(place, puff) + (downwind * 2.0 + point(0.0, -130.0)) * risen
    brush.glow(pen, "215 200 190", 1.6 * strength * risen * (1.0 - risen), at, 22.0 + 50.0 * risen)
  }
}

fn birds(pen: Pen, year: Year, seconds: F64) {
  for brood in wildlife.broods(year.census.nests()) { brood.draw(pen) }

  for ground in wildlife.dancing_grounds(year.spring, year.before.birds) {
    ground.draw(pen, seconds)
  }
}

fn cattle(pen: Pen, year: Year, month: Int, progress: F64, seconds: F64) {
  earlier = pastures(year, max(month - 1, 0))
  walked = progress * progress * (3.0 - 2.0 * progress)
  for bunch, place in pastures(year, month) {
    start = if month == 0 { nearest_water(year, place) } else { earlier[bunch] }
    from = scatter(start, bunch + month, reach: 0.6)
    to = scatter(place, bunch + month + 1, reach: 0.6)
    wildlife.steer(
      pen,
      bunch,
      from + (to - from) * walked + point(0.0, 6.0),
      to.x < from.x,
      seconds,
    )
  }
}

// These are sorted so that each figure tends to stay where it was the month before.
fn pastures(year: Year, month: Int) -> List<Place> {
  year.summer[month].meals.map(meal => meal.place).sorted()
}

fn nearest_water(year: Year, place: Place) -> Place {
  waters =
    grid.within(place, herd.longest_walk).filter(other => year.spring[other].terrain == :water)
  waters.min_by(water => grid.distance(place, water)) else panic("cattle only graze near water")
}

fn snow(pen: Pen, progress: F64, seconds: F64) {
  box(pen, "rgb(232 240 250 / {min(2.0 * progress, 0.62)})", 0.0, 0.0, width, height)
  for flake in 0..160 {
    size = 1.0 + 2.0 * noise(flake, 0)
    x = (width * noise(flake, 1) + seconds * 25.0 * size).floor_mod(width)
    y = (height * noise(flake, 2) + seconds * 55.0 * size).floor_mod(height)
    oval(pen, "white", x, y, size, size)
  }
}
