// What cedars cost to clear, as the player meets it.
import test_tabs { BrowserTab, css }

import ./helpers {
  Sums, advice, arrows, click_patch, fine_print, money_book, open_ranch, open_with_a_blind,
  plan_work, run_on_to, run_to_dawn, standing, sums, tool_hint,
}

with test_tabs

// The forecast's work, and the price on the Clear cedars button.
fn prices(tab: BrowserTab) -> List<Text> {
  [sums(tab).work, tab.texts(css(`[aria-label="Clear cedars"] small`))[0]]
}

test "the button shows what one more stand would cost, as stands are picked and called off" {
  set_time_limit(120s)
  tab = open_ranch()
  expect prices(tab) == ["$0", "$1,500"]
  plan_work(tab, "Clear cedars", [(8, 3)])
  expect prices(tab) == ["−$1,500", "$500"]
  plan_work(tab, "Clear cedars", [(9, 4), (6, 5)])
  expect prices(tab) == ["−$2,500", "$500"]
  click_patch(tab, 8, 3)
  expect prices(tab) == ["−$2,000", "$500"]
  plan_work(tab, "Clear cedars", [(9, 4), (6, 5)])
  expect prices(tab) == ["$0", "$1,500"]
  tab.click("Undo")
  expect prices(tab) == ["−$1,500", "$500"]
}

test "other work doesn't bring the crew, and gets no cheaper" {
  tab = open_with_a_blind()
  expect tab.texts(css(".tools small")) == ["$1,500", "$1,000", "$1,500", "$5,000"]
  plan_work(tab, "Clear cedars", [(8, 3)])
  expect tab.texts(css(".tools small")) == ["$1,500", "$1,000", "$500", "$5,000"]
}

test "the hint and Help give both prices" {
  tab = open_ranch()
  tab.click("Clear cedars")
  expect tool_hint(tab).contains("$1,500 for the year’s first, then $500 each")
  expect fine_print(tab).contains("a year costs $1,500, and each further one that year $500")
}

test "two stands are forecast, charged and taken back at $2,000" {
  set_time_limit(120s)
  tab = open_with_a_blind()
  plan_work(tab, "Clear cedars", [(8, 3), (9, 4)])
  forecast = Sums {
    work: "−$11,500",
    steers: "−$48,000",
    beef: "+$72,000",
    visitors: "$0",
    land: "−$12,000",
    profit: "+$500",
  }

  expect sums(tab) == forecast and tab.is_visible("240 head")
  run_to_dawn(tab)
  expect standing(tab) == ["2", "$60,500", "29"]
  tab.click("Take the year back")
  expect standing(tab) == ["1", "$60,000", "16"] and tab.is_checked("Match the herd to the burns")
  expect sums(tab) == forecast and tab.is_visible("240 head")
}

test "a year keeps its price through a reload, and the next starts again at $1,500" {
  set_time_limit(120s)
  tab = open_with_a_blind()
  plan_work(tab, "Clear cedars", [(8, 3), (9, 4)])
  run_on_to(tab, 2)
  tab.reload()
  expect standing(tab) == ["2", "$60,500", "29"]
  expect money_book(tab) == ["1 $11,500 $48,000 $12,000 $72,000 $0 $60,500"]
  expect prices(tab) == ["$0", "$1,500"]
  plan_work(tab, "Clear cedars", [(6, 5)])
  expect prices(tab) == ["−$1,500", "$500"]
}

test "eight stands can take the last dollar, but no more" {
  set_time_limit(120s)
  tab = open_ranch()
  plan_work(tab, "Small burn", [(2, 4)])
  plan_work(tab, "Clear cedars", [(9, 0), (10, 0), (10, 1), (8, 3), (9, 4), (6, 5), (9, 7), (0, 8)])
  tab.type("Steers", "270")
  expect sums(tab).work == "−$6,000" and sums(tab).steers == "−$54,000"
  expect not tab.is_disabled("Run the year")
  run_to_dawn(tab)
  expect standing(tab)[0] == "2"
  tab.click("Take the year back")
  plan_work(tab, "Big burn", [(2, 4)])
  expect tab.is_disabled("Run the year") and advice(tab).contains("costs more than you have")
}

test "a stand is suggested with $500 to spare, and not with nothing" {
  set_time_limit(120s)
  tab = open_with_a_blind()
  tab.type("Steers", "230")
  tab.type("Steers", "240")
  expect not tab.is_checked("Match the herd to the burns")
  plan_work(tab, "Clear cedars", [(8, 3), (0, 8)])
  expect sums(tab).work == "−$11,500" and sums(tab).steers == "−$48,000"
  expect advice(tab).contains("would add 2 nest sites")
  expect arrows(tab) == [false, true, false]
  click_patch(tab, 10, 0)
  expect sums(tab).work == "−$12,000" and arrows(tab) == [false, false, false]
  expect advice(tab).contains("The chicks at Coyote Mound need medium grass")
}
