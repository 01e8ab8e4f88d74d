// A yes erases only the ranch that the player was asked about, whatever happens in other tabs.
import json
import test_tabs { BrowserTab, wait }

import ./helpers { has_dialog, open_save, save_elsewhere, standing, stored_save }
import ./rules/draft { Draft }
import ./rules/plan { Plan }
import ./rules/saved { Saved }

with test_tabs

// Six years with no work lose the ranch, which brings up Play again.
table Question | years: Int | buttons: List<Text>     | yes: Str {
  start_over   | 2          | ["Books", "Start over"] | "Give it up"
  play_again   | 6          | ["Play again"]          | "Start a new ranch"
}

// These years have the old price, so one that's taken back and run again differs only in that.
fn idle_save(years: Int, seed: u32 = 1) -> Saved {
  Saved { seed, plans: List.filled(years, Plan { pricing: :flat }) }
}

fn ask(question: Question) -> BrowserTab {
  tab = open_save(json.encode(idle_save(question.years)))
  for button in question.buttons { tab.click(button) }
  expect tab.is_visible(question.yes)
  tab
}

// A tab that was frozen hears only how several moves ended, which may look like the game it had.
type Elsewhere = begun | begun_and_played_as_far | run | taken_back | taken_back_and_run

fn save_after(moves: Elsewhere, years: Int) -> Saved {
  match moves {
    :begun => idle_save(0, seed: 2)
    :begun_and_played_as_far => idle_save(years, seed: 2)
    :run => idle_save(years + 1)
    :taken_back => idle_save(years - 1)
    :taken_back_and_run => Saved { plans: idle_save(years - 1).plans + [Plan {}] }
  }
}

type Attention = watching | hidden | asleep

test "no question outlives its ranch, and a yes in a tab that slept erases nothing" {
  set_time_limit(240s)
  (question, moves, attention) = (each(Question.all), each(Elsewhere.all), each(Attention.all))
  tab = ask(question)
  newer = save_after(moves, question.years)
  if attention == :hidden { tab.hide() }
  save_elsewhere(tab, json.encode(newer), is_heard: attention != :asleep)
  if attention == :hidden { tab.show() }
  if attention == :asleep { tab.click(question.yes) }

  expect not has_dialog(tab) and stored_save(tab) == newer
}

test "the question stays while another tab only plans, and a yes then starts over" {
  set_time_limit(120s)
  question = each(Question.all)
  tab = ask(question)
  planned = Saved { ..idle_save(question.years), draft: Draft { bunches: 4 } }
  save_elsewhere(tab, json.encode(planned))
  wait(1s)
  tab.click(question.yes)
  expect standing(tab) == ["1", "$60,000", "16"] and stored_save(tab).plans.is_empty()
}
