import test_tabs { css }

import ./helpers { click_patch, ledger, open_ranch, plan_work, run_on_to }

with test_tabs

test "the books record each year's grass, birds and money" {
  set_time_limit(120s)
  tab = open_ranch()
  tab.click("Books")
  expect tab.is_visible("There’s nothing here until you’ve run your first year.")
  tab.click("Close")

  click_patch(tab, 2, 4)
  plan_work(tab, "Clear cedars", [(8, 3)])
  plan_work(tab, "Build a blind", [(2, 2)])
  for year in 2..=3 { run_on_to(tab, year) }

  tab.click("Books")
  expect tab.texts(css(".quilt small")) == ["25 birds · $49,000", "0 birds · $40,600"]
  expect tab.count(css(`.quilt figure:first-child [fill="#c9dd8a"]`)) == 9
  tab.click("Birds")
  expect ledger(tab)[0] == "1 16 80 60 15 4 0 25" and ledger(tab)[1].starts_with("2 25 ")
  tab.click("Money")
  expect ledger(tab)
    == ["1 $8,000 $18,000 $12,000 $27,000 $0 $49,000", "2 $0 $0 $12,000 $0 $3,600 $40,600"]
}
