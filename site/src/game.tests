import json
import test_tabs { BrowserTab, css, wait }

import ./helpers {
  ask_and_agree, click_patch, has_dialog, open_ranch, open_save, plan_work, run_on_to, run_to_dawn,
  save_elsewhere, standing, stored_save, stored_text, sums, takings_told,
}

with test_tabs

test "a reload keeps a half-made plan, and a year that was still playing" {
  tab = open_ranch()
  click_patch(tab, 2, 4)
  tab.reload()
  expect tab.is_visible("90 head")
  tab.click("Run the year")
  wait(1s)
  tab.reload()
  expect standing(tab) == ["2", "$55,500", "25"] and tab.is_visible("0 head")
}

const second_spring = `{"seed":1,"plans":[{"jobs":[{"work":"long_burn","place":46},`
  + `{"work":"blind","place":24},{"work":"clearing","place":41},{"work":"clearing","place":53}],`
  + `"bunches":9,"pricing":"shared_crew"}],`
  + `"draft":{"jobs":[{"work":"short_burn","place":50}],"bunches":3}}`

test "a save is written as exactly this text" {
  set_time_limit(120s)
  tab = open_ranch()
  click_patch(tab, 2, 4)
  plan_work(tab, "Build a blind", [(2, 2)])
  plan_work(tab, "Clear cedars", [(8, 3), (9, 4)])
  run_on_to(tab, 2)
  plan_work(tab, "Small burn", [(6, 4)])
  tab.type("Steers", "30")
  expect stored_text(tab) == second_spring
}

test "a browser that's given that text opens the same game" {
  tab = open_save(second_spring)
  expect standing(tab) == ["2", "$48,500", "25"] and sums(tab).profit == "−$6,400"
}

test "a year can be taken back, with its plan as it was" {
  tab = open_ranch()
  click_patch(tab, 7, 6)
  run_to_dawn(tab)
  tab.click("Take the year back")
  expect standing(tab) == ["1", "$60,000", "16"] and tab.is_visible("90 head")
  click_patch(tab, 2, 4)
  expect tab.is_visible("180 head")

  tab.type("Steers", "120")
  run_to_dawn(tab)
  tab.click("Take the year back")
  expect tab.is_visible("120 head")
}

test "a double click runs one year, and Undo can't reach back into it" {
  tab = open_ranch()
  click_patch(tab, 2, 4)
  tab.double_click("Run the year")
  tab.click("Skip to dawn")
  tab.click("On to year 2")
  expect standing(tab)[0] == "2" and tab.is_disabled("Undo")
}

test "two tabs play the same ranch, even if one moves while the other is watching" {
  set_time_limit(120s)
  first = open_ranch()
  second = open_ranch()
  click_patch(first, 2, 4)
  first.click("Run the year")
  wait(1s)
  expect standing(second)[0] == "2"
  second.type("Steers", "40")
  wait(12s)
  expect first.is_visible("40 head") and not has_dialog(first)
  expect standing(first) == ["2", "$55,500", "25"]
}

test "a tab that slept through three years in another doesn't erase them" {
  tab = open_ranch()
  save_elsewhere(tab, `{"seed":1,"plans":[{},{},{}]}`, is_heard: false)
  click_patch(tab, 2, 4)
  tab.reload()
  expect standing(tab) == ["4", "$24,000", "0"]
}

type Move = use_a_tool | undo | set_the_herd | run_the_year | take_it_back | start_over

test "no move replaces a game that its tab hasn't seen, and the tab catches up" {
  set_time_limit(120s)
  move = each(Move.all)
  tab = open_ranch()
  click_patch(tab, 2, 4)
  if move == :take_it_back { run_to_dawn(tab) }

  elsewhere = `{"seed":2,"plans":[{},{},{}],"draft":{"bunches":4}}`
  save_elsewhere(tab, elsewhere, is_heard: false)
  match move {
    :use_a_tool => click_patch(tab, 7, 6)
    :undo => tab.click("Undo")
    :set_the_herd => tab.click("Match the herd to the burns")
    :run_the_year => tab.click("Run the year")
    :take_it_back => tab.click("Take the year back")
    :start_over => ask_and_agree(tab, :start_over)
  }

  expect stored_save(tab) == json.decode<Saved>(elsewhere)
  expect standing(tab) == ["4", "$24,000", "0"] and tab.is_visible("40 head")
  expect not has_dialog(tab) and tab.is_disabled("Undo")
}

test "the game plays on when the browser has no room to save it" {
  tab = open_ranch()
  tab.type("Steers", "90")
  tab.set_storage_full(true)
  click_patch(tab, 2, 4)
  run_to_dawn(tab)
  expect standing(tab) == ["2", "$55,500", "25"]
  expect tab.has_text(css("body"), "couldn't be saved")
}

test "a save that can't be read gives a new ranch" {
  tab = open_save(`{"plans":[{"jobs":[{"work":"long_burn","place":500}]}]}`)
  expect standing(tab) == ["1", "$60,000", "16"]
}

const unreadable = "The save couldn’t be read, so this is a new ranch."

fn notices(tab: BrowserTab) -> List<Text> { tab.texts(css(".toast span")) }

test "the page says that a save couldn't be read until that's dismissed, and leaves it alone" {
  set_time_limit(120s)
  tab = open_save("not a save")
  expect notices(tab) == [unreadable]
  tab.click("To the ranch")
  wait(1m)
  expect standing(tab) == ["1", "$60,000", "16"] and notices(tab) == [unreadable]
  tab.click("Dismiss")
  wait(1s)
  expect notices(tab).is_empty() and stored_text(tab) == "not a save"
}

test "a first visit has no notice" { expect notices(open_ranch()).is_empty() }

test "a save with a plan that isn't allowed plays on from the year before it, and says so" {
  text = `{"seed":1,"plans":[{},{"bunches":40},{}]}`
  tab = open_save(text)
  expect standing(tab) == ["2", "$48,000", "0"] and stored_text(tab) == text
  expect notices(tab) == ["The save’s plan for year 2 isn’t allowed, so 1 of 3 years was kept."]
  run_to_dawn(tab)
  tab.reload()
  expect standing(tab) == ["3", "$36,000", "0"] and notices(tab).is_empty()
}

test "play goes on after a notice, which stays, and isn't repeated by each move" {
  set_time_limit(120s)
  tab = open_save(each("not a save", `{"plans":[{"bunches":40}]}`))
  if tab.is_visible("To the ranch") { tab.click("To the ranch") }
  tab.set_storage_full(each(false, true))
  click_patch(tab, 2, 4)
  run_to_dawn(tab)
  expect standing(tab) == ["2", "$55,500", "25"] and notices(tab).size == 1
}

// In Chromium, where the canvas puts this test, a click on something that's covered fails.
test "Help doesn't cover a notice" {
  tab = open_save("not a save")
  tab.click("Dismiss")
  wait(1s)
  expect notices(tab).is_empty() and tab.is_visible("To the ranch")
}

// Each of these saves loses years, and comes with what the player has to be told.
const damaged: [(Str, Str); 5] = [
  ("", "couldn’t be read"),
  (`{"seed":1,"plans":[{},{},{"bunch`, "couldn’t be read"),
  (`{"plans":[{},{"bunches":41}]}`, "couldn’t be read"),
  (`{"plans":[{"bunches":40},{}]}`, " 0 of 2 years were kept"),
  (`{"plans":[{},{},{},{},{},{},{}]}`, " 6 of 7 years were kept"),
]

type Arrival = on_opening | from_another_tab | while_asleep

test "however a damaged save reaches a tab, the player is told once, and it's left alone" {
  set_time_limit(240s)
  ((text, told), arrival) = (each(damaged), each(Arrival.all))
  tab = if arrival == :on_opening { open_save(text) } else { open_ranch() }
  if arrival != :on_opening {
    save_elsewhere(tab, text, is_heard: arrival != :while_asleep)
  }

  if arrival == :while_asleep { tab.click("Match the herd to the burns") }
  wait(1s)
  expect notices(tab).map(notice => notice.contains(told)) == [true]
  expect stored_text(tab) == text
}

// Place 24 is the short grass on the crown of Bluestem Knob, which won't burn.
test "a saved job that isn't allowed is called off, and the others are kept" {
  tab = open_save(
    `{"draft":{"jobs":[{"work":"long_burn","place":24},{"work":"short_burn","place":45}]}}`
  )
  expect not tab.is_disabled("Run the year") and sums(tab).work == "−$1,000"
  click_patch(tab, 2, 2)
  expect not tab.is_disabled("Run the year")
}

// Place 25 is on the slope of Bluestem Knob, and a blind belongs on the crown.
test "a saved blind on a hill's slope doesn't hold up the year" {
  tab = open_save(`{"seed":1,"draft":{"jobs":[{"work":"blind","place":25}]}}`)
  plan_work(tab, "Build a blind", [(3, 2)])
  expect not tab.is_disabled("Run the year")
}

const two_blinds = `{"jobs":[{"work":"blind","place":24},{"work":"blind","place":24}]}`

test "a blind that a saved draft lists twice is paid for once" {
  tab = open_save(`{"seed":1,"draft":` + two_blinds + "}")
  expect sums(tab).work == "−$5,000"
  run_to_dawn(tab)
  expect standing(tab)[1] == "$43,000"
}

test "a year that paid twice for a blind replays as it was played" {
  tab = open_save(`{"seed":1,"plans":[` + two_blinds + "]}")
  expect standing(tab)[..2] == ["2", "$38,000"] and notices(tab).is_empty()
}

// Seed 2's second summer is dry, and the default seed's is ordinary.
test "a ranch keeps its own weather through planning, running and taking a year back" {
  tab = open_save(`{"seed":2,"plans":[{}]}`)
  tab.type("Steers", "10")
  for _ in 0..2 {
    run_to_dawn(tab)
    expect takings_told(tab).contains("It was dry")
    tab.click("Take the year back")
  }
}
