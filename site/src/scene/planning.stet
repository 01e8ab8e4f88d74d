// The map as it looks while a year is being planned.
import ../rules/fire { Spread }
import ../rules/grid { Place }
import ../rules/herd
import ../rules/plan { Job }
import ../rules/ranch { Year }
import ./brush { Pen }
import ./marks

// What a forecast puts on the map. It's worked out once, and drawn in every frame.
pub data Preview { fires: Spread, jobs: List<Job>, out_of_reach: List<Place> }

pub fn preview(year: Year) -> Preview {
  var out_of_reach = List<Place>()
  for place, is_reached in herd.reach(year.spring) {
    if not is_reached and year.spring[place].terrain == :prairie { out_of_reach.push(place) }
  }

  Preview { fires: year.fires, jobs: year.plan.jobs, out_of_reach }
}

pub fn Preview.draw(self, pen: Pen, seconds: F64) {
  marks.planned_burn(pen, @fires)
  for place in @out_of_reach { marks.out_of_reach(pen, place) }

  for job in @jobs { marks.job(pen, job, seconds) }
}
