// Start over and Play again ask first, and a yes erases only the ranch that was asked about.
import json
import test_tabs { BrowserTab, wait }

import ./helpers {
  Question, ask, ask_and_agree, has_dialog, ledger, open_book, open_ranch, open_save, run_on_to,
  save_elsewhere, standing, stored_save, stored_text,
}
import ./rules/draft { Draft }
import ./rules/games { good_save }
import ./rules/plan { Plan }
import ./rules/saved { Saved }

with test_tabs

test "starting over asks first" {
  tab = open_ranch()
  run_on_to(tab, 2)
  ask(tab, :start_over)
  tab.click("Keep playing")
  expect standing(tab)[0] == "2"
  ask_and_agree(tab, :start_over)
  expect standing(tab) == ["1", "$60,000", "16"]
}

test "the question goes when another tab begins a ranch, and that ranch is kept" {
  set_time_limit(120s)
  (first, second) = (open_ranch(), open_ranch())
  ask(first, :start_over)
  expect first.is_visible("Give up this ranch?")

  ask_and_agree(second, :start_over)
  for year in 2..=3 { run_on_to(second, year) }

  wait(1s)
  expect not first.is_visible("Give up this ranch?")
  for tab in [first, second] {
    expect standing(tab)[..2] == ["3", "$36,000"]
    tab.reload()
    expect standing(tab)[..2] == ["3", "$36,000"]
  }

  ask_and_agree(first, :start_over)
  expect standing(first)[..2] == ["1", "$60,000"]
}

test "Play again asks first, and declining changes nothing" {
  set_time_limit(120s)
  won = good_save(10)
  tab = open_save(won)
  ask(tab, :play_again)
  expect stored_text(tab) == won
  tab.press("escape")
  ask(tab, :play_again)
  tab.click("Keep this one")
  for _ in 0..2 {
    expect tab.is_visible("56 birds and $165,200, after 10 years")
    open_book(tab, "Birds")
    expect ledger(tab).size == 10 and stored_text(tab) == won
    tab.reload()
  }

  ask_and_agree(tab, :play_again)
  expect standing(tab) == ["1", "$60,000", "16"]
}

test "the question goes if another tab starts a game meanwhile" {
  tab = open_save(good_save(10))
  ask(tab, :play_again)
  save_elsewhere(tab, `{"seed":2,"plans":[{}]}`)
  wait(1s)
  expect standing(tab)[0] == "2" and not tab.is_visible("Start a new ranch")
}

test "starting over brings different weather" {
  tab = open_ranch()
  ask_and_agree(tab, :start_over)
  expect stored_save(tab).seed != Saved {}.seed
}

// Six years with no work lose the ranch, which brings up Play again.
table years_before(question: Question) -> Int {
  :start_over => 2
  :play_again => 6
}

// These years have the old price, so one that's taken back and run again differs only in that.
fn idle_save(years: Int, seed: u32 = 1) -> Saved {
  Saved { seed, plans: List.filled(years, Plan { pricing: :flat }) }
}

fn open_asking(question: Question) -> BrowserTab {
  tab = open_save(json.encode(idle_save(years_before(question))))
  ask(tab, question)
  tab
}

// A tab that was frozen hears only how several moves ended, which may look like the game it had.
type Elsewhere = begun | begun_and_played_as_far | run | taken_back | taken_back_and_run

fn save_after(moves: Elsewhere, years: Int) -> Saved {
  match moves {
    :begun => idle_save(0, seed: 2)
    :begun_and_played_as_far => idle_save(years, seed: 2)
    :run => idle_save(years + 1)
    :taken_back => idle_save(years - 1)
    :taken_back_and_run => Saved { plans: idle_save(years - 1).plans + [Plan {}] }
  }
}

type Attention = watching | hidden | asleep

test "no question outlives its ranch, and a yes in a tab that slept erases nothing" {
  set_time_limit(240s)
  (question, moves, attention) = (each(Question.all), each(Elsewhere.all), each(Attention.all))
  tab = open_asking(question)
  newer = save_after(moves, years_before(question))
  if attention == :hidden { tab.hide() }
  save_elsewhere(tab, json.encode(newer), is_heard: attention != :asleep)
  if attention == :hidden { tab.show() }
  if attention == :asleep { tab.click(question.yes) }

  expect not has_dialog(tab) and stored_save(tab) == newer
}

test "the question stays while another tab only plans, and a yes then starts over" {
  set_time_limit(120s)
  question = each(Question.all)
  tab = open_asking(question)
  planned = Saved { ..idle_save(years_before(question)), draft: Draft { bunches: 4 } }
  save_elsewhere(tab, json.encode(planned))
  wait(1s)
  tab.click(question.yes)
  expect standing(tab) == ["1", "$60,000", "16"] and stored_save(tab).plans.is_empty()
}
