// The state of the game, and the player's moves.
import storage
import extra/undo
import widgets/dialog
import widgets/toasts

import ./motion
import ./rules/advice
import ./rules/draft { Draft }
import ./rules/grid { Place }
import ./rules/herd { Bunches }
import ./rules/plan { Job, Work, job_at }
import ./rules/ranch { Ranch, Year }
import ./rules/saved { Loss, Saved }
import ./rules/seasons { Rain }
import ./story { Act }
import ./words

pub type Phase = planning | watching(Act) | counting
pub type Spring = this | next

pub var phase = Phase.planning
pub var tool = Work.long_burn
pub var chosen_spring = Spring.this
pub var chosen_rain = Rain.ordinary
pub var history = undo.History<List<Job>>.new()

live slot = storage.slot("ranch", Saved {}, on.outside_change: back_to_planning())
live seed = @slot.value.seed
live plans = @slot.value.plans

pub live is_first_visit = @slot.found is none
pub live years = saved.replay(@seed, @plans)
pub live now: Ranch = @years.last()?.after else Ranch { seed: @seed }
pub live is_planning = @phase == :planning and not @now.is_over()
pub live drafted = @slot.value.draft_on(@now)
pub live planned = @drafted.plan_for(@now)
pub live refusal = @now.refusal(@planned)
pub live advice = advice.advice(@now, @drafted)
pub live is_looking_ahead = @is_planning and @chosen_spring == :next

live watched: Year? = if @phase is :watching(_) { @years.last() } else { none }

// The player can't know the summer's rain in advance, and a year's forecast stands until its count.
pub live forecast = match @watched {
  some(year) => year.before.project(year.plan, :ordinary)
  none => @now.project(@planned, @chosen_rain)
}

// The year that's being watched, or else the one that's being planned.
pub live shown: Year = @watched else @forecast

live loss: Loss? = if @slot.is_unreadable {
  :unreadable
} else if @years.size < @plans.size {
  :cut_short(@years.size, @plans.size)
} else {
  none
}

// A toast with no duration stays until it's dismissed, and shows over any dialog.
task tell_of_loss {
  restart on @loss

  if @loss is some(loss) { toasts.show(words.loss(loss), kind: :warning, duration: 0s) }
}

// The ranch changes just when a year is run or taken back, or a game is begun, in any tab.
task look_afresh {
  restart on @now

  @chosen_spring = :this
  @chosen_rain = :ordinary
}

pub fn pick_tool(work: Work) { @tool = work }
pub fn pick_spring(spring: Spring) { @chosen_spring = spring }
pub fn pick_rain(rain: Rain) { @chosen_rain = rain }

pub fn use_tool(place: Place) {
  if not @is_planning { return }
  job = job_at(@tool, place)
  if @now.objection_to(job) is some(objection) {
    toasts.show(words.refusal(objection), duration: 3s)
    return
  }

  var jobs = @drafted.jobs
  @history.change(edit jobs, it => plan.toggle(edit it, job))
  save_draft(Draft { ..@drafted, jobs })
}

pub fn undo_job() {
  var jobs = @drafted.jobs
  @history.undo(edit jobs)
  save_draft(Draft { ..@drafted, jobs })
}

// With none, the herd follows the burns.
pub fn set_herd(bunches: Bunches?) { save_draft(Draft { ..@drafted, bunches }) }

// This tab may not have heard of another's moves. If so, it catches up and drops its own move,
// which was made on a game that has gone, and this returns false.
fn save(next: Saved) -> ignorable Bool {
  (seen, was_unreadable) = (@slot.value, @slot.is_unreadable)

  // To `change`, a save that can't be read looks just like a new ranch.
  @slot.read_again()
  if @slot.is_unreadable and not was_unreadable { return false }
  @slot.change(newest => {
    if newest != seen { return false }
    newest = next
    true
  })
}

fn save_draft(take draft: Draft) { save(Saved { ..@slot.value, draft }) }

// The year is saved before it's shown, so a reload in the middle loses nothing.
pub fn run_year() {
  if not @is_planning { return }
  year = @now.run_year(@planned) catch _ { return }
  if not save(Saved { seed: @seed, plans: @years.map(past => past.plan) + [year.plan] }) { return }
  watch(if motion.is_reduced() { [] } else { story.acts(year) })
}

action watch(acts: List<Act>) {
  restart if running

  Window.scroll_into_view("map")
  for act in acts {
    @phase = :watching(act)
    await sleep(story.duration(act))
  }

  @phase = :counting
}

pub fn skip_to_dawn() {
  watch.stop()
  @phase = :counting
}

pub fn back_to_planning() {
  watch.stop()
  @phase = :planning
  @tool = :long_burn
  @history.clear()
}

// Goes back to the plan of the year that has just been run.
pub fn take_back_year() {
  year = @years.last() else return
  save(Saved { seed: @seed, plans: @plans[..@years.size - 1], draft: draft.behind(year) })
  back_to_planning()
}

pub action ask_to_start_over(question: Text, accept: Text, decline: Text) {
  skip if running

  is_sure = await dialog.confirm(
    question,
    detail: "You’ll start again in year 1, with different weather.",
    accept: accept,
    decline: decline,
    is_destructive: true,
  )
  if is_sure { start_over() }
}

// A yes is for the game that was asked about, which another tab may replace or play on.
task withdraw_question {
  restart on @seed, @plans

  ask_to_start_over.stop()
}

fn start_over() {
  save(Saved { seed: u32(Random.below(1_000_000_000)) })
  back_to_planning()
}
