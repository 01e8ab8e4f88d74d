import test_tabs { wait }

import ./helpers {
  Sums, advice, ask_and_agree, birds_expected, chosen, click_patch, open_ranch, plan_the_opening,
  run_to_dawn, save_elsewhere, standing, stored_text, sums,
}

with test_tabs

test "a dry summer changes the forecast, but not the plan, the advice, the save or the real rain" {
  tab = open_ranch()
  plan_the_opening(tab)
  expect tab.is_visible("with ordinary rain")
  ordinary = Sums {
    work: "−$4,500",
    steers: "−$48,000",
    beef: "+$72,000",
    visitors: "$0",
    land: "−$12,000",
    profit: "+$7,500",
  }

  expect sums(tab) == ordinary
  (advised, save) = (advice(tab), stored_text(tab))

  tab.click("Dry")
  expect tab.is_visible("in a dry summer") and tab.is_visible("240 head")
  expect sums(tab) == Sums { ..ordinary, beef: "+$66,600", profit: "+$2,100" }
  expect birds_expected(tab) == ["16", "0", "5", "0"]
  expect advice(tab) == advised and stored_text(tab) == save

  tab.click("Run the year")
  expect chosen(tab) == ["This spring", "Ordinary"] and tab.is_disabled("Dry")
  tab.click("Skip to dawn")
  tab.click("On to year 2")
  expect standing(tab) == ["2", "$67,500", "25"] and chosen(tab) == ["This spring", "Ordinary"]
}

test "Undo and another tab's planning leave the choices alone" {
  set_time_limit(120s)
  (tab, other) = (open_ranch(), open_ranch())
  click_patch(tab, 2, 4)
  for choice in ["Next spring", "Wet"] { tab.click(choice) }
  tab.click("Undo")
  expect tab.is_visible("0 head") and chosen(tab) == ["Next spring", "Wet"]
  other.type("Steers", "40")
  wait(1s)
  expect tab.is_visible("40 head")
    and chosen(tab) == ["Next spring", "Wet"]
    and chosen(other) == ["This spring", "Ordinary"]
}

type Restart = take_back | start_over | reload | year_in_another_tab

test "a new spring opens on the usual choices, however it comes" {
  set_time_limit(120s)
  tab = open_ranch()
  for choice in ["Next spring", "Wet"] { tab.click(choice) }
  match each(Restart.all) {
    :take_back => {
      run_to_dawn(tab)
      tab.click("Take the year back")
    }
    :start_over => ask_and_agree(tab, :start_over)
    :reload => tab.reload()
    :year_in_another_tab => save_elsewhere(tab, `{"seed":1,"plans":[{}]}`)
  }

  expect chosen(tab) == ["This spring", "Ordinary"]
}
