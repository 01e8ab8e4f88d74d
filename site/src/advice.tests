// The advice that looks ahead, as the player meets it.
import test_tabs { BrowserTab, css }

import ./helpers { birds_expected, cards, click_patch, open_ranch, open_save, plan_the_opening }

with test_tabs

fn advice(tab: BrowserTab) -> Text { tab.texts(css(".advice"))[0] }

test "too few steers would lose a dancing ground in a wet summer" {
  tab = open_ranch()
  click_patch(tab, 2, 4)
  tab.type("Steers", "50")
  warning = advice(tab)
  expect warning.starts_with("Coyote Mound would lose its dancing ground in a wet summer.")
  expect birds_expected(tab) == ["18", "0", "7", "0"]
  tab.click("Wet")
  expect birds_expected(tab) == ["20", "0", "0", "0"] and advice(tab) == warning
  expect tab.texts(css(".at-risk h2")) == ["Coyote Mound"]
  tab.type("Steers", "70")
  expect advice(tab).starts_with("It takes about 150 steers")
}

test "a plan that leaves next spring's hens no nest site is warned against" {
  set_time_limit(120s)
  tab = open_ranch()
  plan_the_opening(tab)
  tab.click("Build a blind")
  click_patch(tab, 2, 2)
  helpers.run_to_dawn(tab)
  tab.click("On to year 2")
  for (column, row) in [(3, 1), (2, 7), (3, 7)] { click_patch(tab, column, row) }

  expect tab.is_visible("180 head") and birds_expected(tab)[2] == "7"
  expect cards(tab)[2] == "Yes 4/0, Yes 0/0"
  expect advice(tab).starts_with("The hens at Coyote Mound will have nowhere to nest next spring.")
}

test "a debt that only a dry summer would bring is warned of, and comes" {
  set_time_limit(120s)
  tab = open_save(`{"seed":1,"plans":[{},{},{},{}]}`)
  expect advice(tab).starts_with("Start with a burn.")
  tab.click("Small burn")
  click_patch(tab, 2, 4)
  tab.click("Clear cedars")
  for (column, row) in [(8, 3), (9, 4)] { click_patch(tab, column, row) }

  expect tab.is_visible("40 head")
  for (rain, loss) in [("Dry", "−$12,350"), ("Ordinary", "−$12,000"), ("Wet", "−$12,000")] {
    tab.click(rain)
    expect tab.texts(css(".sums dd"))[5] == loss
    expect advice(tab).starts_with("This plan would end the year in debt in a dry summer,")
  }

  helpers.run_to_dawn(tab)
  tab.click("See how you did")
  expect tab.is_visible("The bank takes the ranch") and helpers.standing(tab)[1] == "−$350"
}
