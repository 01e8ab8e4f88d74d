// The state of the game, and the player's moves.
import extra/undo
import widgets/toasts

import ./motion
import ./rules/draft { Draft }
import ./rules/grid { Place }
import ./rules/herd { Bunches }
import ./rules/plan { Job, Work, job_at }
import ./rules/ranch { Ranch, Year }
import ./story { Act }
import ./words

pub type Phase = planning | watching(Act) | counting

var seed: u32 = 1
pub var years: List<Year> = []
pub var drafted = Draft {}
pub var history = undo.History<List<Job>>.new()
pub var phase = Phase.planning
pub var tool = Work.long_burn

pub live now: Ranch = @years.last()?.after else Ranch { seed: @seed }
pub live planned = @drafted.plan_for(@now)
pub live refusal = @now.refusal(@planned)

// The summer's rain is the one thing that the player can't know in advance.
pub live forecast = @now.project(@planned, :ordinary)

// The year that's being watched, or else the one that's being planned.
pub live shown: Year = if @phase is :watching(_) and @years.last() is some(year) {
  year
} else {
  @forecast
}

pub fn pick_tool(work: Work) { @tool = work }

pub fn use_tool(place: Place) {
  if @phase != :planning or @now.is_over() { return }
  job = job_at(@tool, place)
  if @now.objection_to(job) is some(objection) {
    toasts.show(words.refusal(objection))
    return
  }

  @history.change(edit @drafted.jobs, jobs => plan.toggle(edit jobs, job))
}

// With none, the herd follows the burns.
pub fn set_herd(bunches: Bunches?) { @drafted.bunches = bunches }

pub fn undo_job() { @history.undo(edit @drafted.jobs) }

pub fn run_year() {
  if @phase != :planning { return }
  year = @now.run_year(@planned) catch _ { return }
  @years.push(year)
  @drafted.jobs.clear()
  @history.clear()
  watch(if motion.is_reduced() { [] } else { story.acts(year) })
}

action watch(acts: List<Act>) {
  restart if running

  Window.scroll_into_view("map")
  for act in acts {
    @phase = :watching(act)
    await sleep(story.duration(act))
  }

  @phase = :counting
}

pub fn skip_to_dawn() {
  watch.stop()
  @phase = :counting
}

pub fn finish_count() { @phase = :planning }
