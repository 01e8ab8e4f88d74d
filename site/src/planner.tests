import test_tabs { wait }

import ./helpers {
  Sums, advice, click_patch, open_ranch, open_save, plan_work, run_to_dawn, shade_of, standing,
  sums, takings_told,
}

with test_tabs

test "a burn is marked on the map, stocked, priced and then run" {
  tab = open_ranch()
  plan_work(tab, "Small burn", [(1, 4)])
  wait(1s)
  expect [3, 4].map(column => shade_of(tab, column, 4)) == ["dark", "gold"]
  expect tab.is_visible("50 head")
  expect sums(tab) == Sums {
    work: "−$1,000",
    steers: "−$10,000",
    beef: "+$15,000",
    visitors: "$0",
    land: "−$12,000",
    profit: "−$8,000",
  }

  run_to_dawn(tab)
  expect standing(tab)[..2] == ["2", "$52,000"]
}

test "a second click calls a burn off, and Undo brings it back" {
  tab = open_ranch()
  expect tab.is_disabled("Undo")
  plan_work(tab, "Small burn", [(1, 4)])
  click_patch(tab, 1, 4)
  expect tab.is_visible("0 head")
  tab.click("Undo")
  expect tab.is_visible("50 head")
}

test "a herd that's set by hand stays as it is until it's matched again" {
  tab = open_ranch()
  plan_work(tab, "Small burn", [(1, 4), (6, 2)])
  tab.type("Steers", "30")
  tab.click("Undo")
  expect tab.is_visible("30 head") and tab.is_visible("$200 a head. Your burns will feed 50.")
  tab.click("Match the herd to the burns")
  expect tab.is_visible("50 head") and tab.value("Steers") == "50"
}

test "short grass won't burn, and the page says why" {
  tab = open_ranch()
  click_patch(tab, 2, 2)
  expect tab.is_visible("That won’t burn. Fire needs medium or tall grass.")
  expect sums(tab).work == "$0"
}

test "a plan that costs too much can't be run" {
  tab = open_ranch()
  tab.type("Steers", "310")
  expect tab.is_disabled("Run the year") and advice(tab).contains("costs more than you have")
  tab.type("Steers", "300")
  expect not tab.is_disabled("Run the year")
}

test "the forecast is for ordinary rain, even when the summer will be dry" {
  tab = open_save(`{"seed":1,"plans":[{},{},{},{}]}`)
  plan_work(tab, "Small burn", [(3, 4)])
  expect tab.is_visible("50 head") and sums(tab).beef == "+$15,000"

  // The burn lasts three months at 75 pounds, and the fourth is on old grass at 40.
  run_to_dawn(tab)
  expect takings_told(tab).contains("$13,250 from beef")
  expect takings_told(tab).contains("It was dry")
}
