import test_tabs { BrowserTab, css }

import ./helpers { click_patch, ledger, open_ranch, run_to_dawn, standing }
import ./rules/grid { Place, column_of, row_of }

with test_tabs

data Turn {
  big: List<Place>,
  small: List<Place> = [],
  blinds: List<Place> = [],
  cedars: List<Place> = [],
  steers: Int = 240,
}

// These are the moves that the steward in rules/verdict.tests makes.
const good_game: List<Turn> = [
  Turn { big: [46, 73, 7], blinds: [24] },
  Turn { big: [14, 77, 71], small: [50, 95] },
  Turn { big: [57, 84, 30], small: [6], blinds: [68], cedars: [41, 53, 61, 86] },
  Turn { big: [25, 67, 28, 76], steers: 230 },
  Turn { big: [47, 53, 95, 8], small: [44], blinds: [30], steers: 230 },
  Turn { big: [3, 39, 66], small: [78] },
  Turn { big: [46, 52, 85, 19], small: [73], blinds: [74], steers: 230 },
  Turn { big: [14, 59, 29], small: [62] },
  Turn { big: [45, 84, 30, 78] },
  Turn { big: [28, 13, 70] },
]

fn use_tool(tab: BrowserTab, tool: Str, places: [Place]) {
  if not places.is_empty() { tab.click(tool) }
  for place in places { click_patch(tab, column_of(place), row_of(place)) }
}

fn play(tab: BrowserTab, turns: [Turn]) {
  for turn in turns {
    use_tool(tab, "Big burn", turn.big)
    use_tool(tab, "Small burn", turn.small)
    use_tool(tab, "Build a blind", turn.blinds)
    use_tool(tab, "Clear cedars", turn.cedars)
    tab.type("Steers", "{turn.steers}")
    run_to_dawn(tab)
    tab.click(css(".dawn-count .primary"))
  }
}

fn figures(row: Str) -> List<Int> {
  row.replace("$", "").replace(",", "").words().list().filter_map(word => word.to_int())
}

test "ten good years win, and both books add up from first to last" {
  set_time_limit(240s)
  tab = open_ranch()
  play(tab, good_game)
  expect tab.is_visible("The hills are booming")
  expect tab.is_visible("56 birds and $162,200, after 10 years")

  tab.click("Books")
  tab.click("Birds")
  var birds = 16, cash = 60_000
  for row in ledger(tab) {
    [_, before, hatched, chicks, winter, came, went, counted] =
      figures(row) else panic("a cell is missing")
    expect before == birds and counted == before + hatched - chicks - winter + came - went
    birds = counted
  }

  tab.click("Money")
  for row in ledger(tab) {
    [_, work, steers, land, beef, visitors, left] = figures(row) else panic("a cell is missing")
    expect left == cash - work - steers - land + beef + visitors
    cash = left
  }

  expect (birds, cash) == (56, 162_200)

  // The figures are at their widest by now.
  for width in [360, 375, 390, 720] {
    tab.resize(width, 740)
    for book in ["Birds", "Money"] {
      tab.click(book)
      helpers.expect_whole_ledger(tab)
    }
  }
}

test "an idle rancher is foreclosed on, and can play again" {
  set_time_limit(120s)
  tab = open_ranch()
  play(tab, List.filled(6, Turn { big: [], steers: 0 }))
  expect tab.is_visible("The bank takes the ranch") and standing(tab) == ["6", "−$12,000", "0"]
  tab.click("Play again")
  expect standing(tab) == ["1", "$60,000", "16"] and not tab.is_disabled("Run the year")
}
