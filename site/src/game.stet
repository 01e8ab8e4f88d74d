// The state of the game, and the player's moves.
import extra/undo
import widgets/toasts

import ./rules/draft { Draft }
import ./rules/grid { Place }
import ./rules/herd { Bunches }
import ./rules/plan { Job, Work, job_at }
import ./rules/ranch { Ranch, Year }
import ./words

var seed: u32 = 1
pub var years: List<Year> = []
pub var drafted = Draft {}
pub var history = undo.History<List<Job>>.new()
pub var tool = Work.long_burn

pub live now: Ranch = @years.last()?.after else Ranch { seed: @seed }
pub live planned = @drafted.plan_for(@now)
pub live refusal = @now.refusal(@planned)

// The summer's rain is the one thing that the player can't know in advance.
pub live forecast = @now.project(@planned, :ordinary)

pub fn pick_tool(work: Work) { @tool = work }

pub fn use_tool(place: Place) {
  if @now.is_over() { return }
  job = job_at(@tool, place)
  if @now.objection_to(job) is some(objection) {
    toasts.show(words.refusal(objection))
    return
  }

  @history.change(edit @drafted.jobs, jobs => plan.toggle(edit jobs, job))
}

// With none, the herd follows the burns.
pub fn set_herd(bunches: Bunches?) { @drafted.bunches = bunches }

pub fn undo_job() { @history.undo(edit @drafted.jobs) }

pub fn run_year() {
  year = @now.run_year(@planned) catch _ { return }
  @years.push(year)
  @drafted.jobs.clear()
  @history.clear()
}
