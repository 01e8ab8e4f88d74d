// The map as it looks while a year is being planned.
import ../rules/fire { Spread }
import ../rules/grid { Place, place_count }
import ../rules/habitat { Hill, Nest }
import ../rules/herd
import ../rules/land { Land }
import ../rules/plan { Job }
import ../rules/ranch { Year }
import ./brush { Pen }
import ./hills
import ./layout { center, point }
import ./marks
import ./wildlife { DancingGround }

// What a forecast puts on the map. It's worked out once, and drawn in every frame.
pub data Preview {
  fires: Spread,
  jobs: List<Job>,
  out_of_reach: List<Place>,
  grazed: Set<Place>,
  nests: List<Nest>,
  dancing_grounds: List<DancingGround>,
  blinds: List<Hill>,
}

fn out_of_reach(land: Land) -> List<Place> {
  var places = List<Place>()
  for place, is_reached in herd.reach(land) {
    if not is_reached and land[place].terrain == :prairie { places.push(place) }
  }

  places
}

pub fn preview(year: Year) -> Preview {
  Preview {
    fires: year.fires,
    jobs: year.plan.jobs,
    out_of_reach: out_of_reach(year.spring),
    grazed: Set.of(year.summer.flat_map(month => month.meals.map(meal => meal.place))),
    nests: year.census.nests(),
    dancing_grounds: wildlife.dancing_grounds(year.spring, year.before.birds),
    blinds: year.after.blinds,
  }
}

// The ranch at the next count, with the marks of the jobs that lead there.
pub fn next_spring(year: Year) -> Preview {
  Preview {
    fires: List.filled(place_count, none),
    jobs: year.plan.jobs,
    out_of_reach: out_of_reach(year.after.land),
    grazed: Set(),
    nests: year.after.nests(),
    dancing_grounds: wildlife.dancing_grounds(year.after.land, year.after.birds),
    blinds: year.after.blinds,
  }
}

pub fn Preview.draw(self, pen: Pen, suggested: Place?, seconds: F64) {
  marks.planned_burn(pen, @fires)
  hills.rims(pen)
  for place in @out_of_reach { marks.out_of_reach(pen, place) }

  for brood in wildlife.broods(@nests) { brood.draw(pen) }

  for place in @grazed {
    wildlife.steer(pen, place, center(place) + point(-18.0, 4.0), place % 2 == 0, seconds)
  }

  hills.blinds(pen, @blinds)
  for ground in @dancing_grounds { ground.draw(pen, seconds) }

  if suggested is some(place) { marks.suggestion(pen, place) }
  hills.names(pen)
  for job in @jobs { marks.job(pen, job, seconds) }
}
