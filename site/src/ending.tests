import test_tabs { BrowserTab, css }

import ./helpers {
  ask_and_agree, expect_whole_ledger, figures, ledger, open_book, open_ranch, open_save, plan_work,
  run_to_dawn, run_to_the_ending, standing,
}
import ./rules/games { Turn, good_game, three_blinds_save }

with test_tabs

fn play(tab: BrowserTab, turns: [Turn]) {
  for turn in turns {
    plan_work(tab, "Big burn", turn.big)
    plan_work(tab, "Small burn", turn.small)
    plan_work(tab, "Build a blind", turn.blinds)
    plan_work(tab, "Clear cedars", turn.cedars)
    tab.type("Steers", "{turn.steers}")
    run_to_dawn(tab)
    tab.click(css(".dawn-count .primary"))
  }
}

test "ten good years win, and both books add up from first to last" {
  set_time_limit(240s)
  tab = open_ranch()
  play(tab, good_game)
  expect tab.is_visible("The hills are booming")
  expect tab.is_visible("56 birds and $165,200, after 10 years")

  open_book(tab, "Birds")
  var birds = 16, cash = 60_000
  for row in ledger(tab) {
    [_, before, hatched, chicks, winter, came, went, counted] =
      figures(row) else panic("a cell is missing")
    expect before == birds and counted == before + hatched - chicks - winter + came - went
    birds = counted
  }

  tab.click("Money")
  for row in ledger(tab) {
    [_, work, steers, land, beef, visitors, left] = figures(row) else panic("a cell is missing")
    expect left == cash - work - steers - land + beef + visitors
    cash = left
  }

  expect (birds, cash) == (56, 165_200)

  // The figures are at their widest by now.
  for width in [360, 375, 390, 720] {
    tab.resize(width, 740)
    for book in ["Birds", "Money"] {
      tab.click(book)
      expect_whole_ledger(tab)
    }
  }
}

fn open_last_year() -> BrowserTab {
  tab = open_save(three_blinds_save(9))
  expect standing(tab) == ["10", "$148,100", "54"]
  tab
}

fn expect_ending(tab: BrowserTab, title: Str, result: Str) {
  run_to_the_ending(tab)
  expect tab.is_visible(title) and tab.is_visible("{result}, after 10 years")
}

test "a last year with no steers misses both goals" {
  set_time_limit(120s)
  tab = open_last_year()
  tab.type("Steers", "0")
  expect_ending(tab, "Still here", "0 birds and $139,600")
}

test "a last year with 20 steers meets only the goal for cash" {
  set_time_limit(120s)
  tab = open_last_year()
  tab.type("Steers", "20")
  expect_ending(tab, "Fat cattle, quiet mornings", "32 birds and $141,600")
}

test "a last year with no burns, 400 steers and a blind meets only the goal for birds" {
  set_time_limit(120s)
  tab = open_last_year()
  plan_work(tab, "Big burn", good_game[9].big)
  tab.type("Steers", "400")
  plan_work(tab, "Build a blind", [(8, 6)])
  expect_ending(tab, "Rich in birds", "71 birds and $137,500")
}

test "an idle rancher is foreclosed on, and can play again" {
  set_time_limit(120s)
  tab = open_ranch()
  play(tab, List.filled(6, Turn { big: [], steers: 0 }))
  expect tab.is_visible("The bank takes the ranch") and standing(tab) == ["6", "−$12,000", "0"]
  ask_and_agree(tab, :play_again)
  expect standing(tab) == ["1", "$60,000", "16"] and not tab.is_disabled("Run the year")
}
