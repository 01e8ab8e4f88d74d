// The map of next spring, as the player sees and uses it.
import json
import test_tabs { BrowserTab, css, wait }

import ./helpers {
  bird_counts, birds_expected, cards, chosen, click_patch, color_at, figures, nests_seen,
  open_ranch, open_save, plan_the_opening, plan_work, point_at_patch, run_on_to, shade_of, standing,
  stored_text, sums,
}
import ./rules/draft { Draft }
import ./rules/games { good_plans }
import ./rules/grid { at }
import ./rules/plan { job_at }
import ./rules/saved { Saved }
import ./rules/seasons { Rain }
import ./scene/layout { point }
import ./words

with test_tabs

fn caption(tab: BrowserTab) -> Text { tab.texts(css(".caption"))[0] }
fn label(tab: BrowserTab) -> List<Text> { tab.texts(css(".forecast-label > *")) }

// A job's mark is a pale disc.
fn has_mark(tab: BrowserTab, column: Int, row: Int) -> Bool {
  color_at(tab, layout.center(at(column, row)) + point(-11.5, -3.0)) == (255, 246, 226)
}

// The grass and the nests of a few patches that the opening changes.
fn sample(tab: BrowserTab) -> List<Text> {
  wait(1s)
  [(0, 2), (4, 4), (4, 6), (7, 0)].map(((column, row)) => "{nests_seen(tab, column, row)}")
    + [(3, 4), (2, 3), (4, 2)].map(((column, row)) => shade_of(tab, column, row))
}

test "next spring's map is labeled as a forecast, and is what year 2 opens on" {
  set_time_limit(240s)
  tab = open_ranch()
  plan_the_opening(tab)
  expect label(tab).is_empty()
  tab.click("Next spring")
  expect label(tab)
    == ["Forecast for next spring, with ordinary rain", "12 hens and 10 nests, 6 with chick cover"]
  expected: List<Text> = ["1", "0", "1", "0", "pale green", "green", "gold"]
  expect sample(tab) == expected

  run_on_to(tab, 2)
  expect chosen(tab) == ["This spring", "Ordinary"] and label(tab).is_empty()
  expect sample(tab) == expected
}

test "next spring's patches are described in the chosen rain, but tools work on this spring's" {
  set_time_limit(120s)
  tab = open_ranch()
  plan_the_opening(tab)
  tab.press("n")
  for (rain, told) in [("Dry", "Short grass, 2 inches"), ("Ordinary", "Medium grass, 12 inches")] {
    tab.click(rain)
    click_patch(tab, 2, 2)
    expect caption(tab) == "{told}, burned 2 years ago."
    expect tab.is_visible("That won’t burn. Fire needs medium or tall grass.")
    expect tab.is_visible("240 head")
    tab.hover("Help")
    wait(4s)
  }

  expect has_mark(tab, 2, 4)
  point_at_patch(tab, 2, 4)
  expect caption(tab) == "Short grass, 2 inches, burned last year."
  click_patch(tab, 2, 4)
  wait(300ms)
  expect sums(tab).work == "−$3,000" and not has_mark(tab, 2, 4)
  tab.click("Undo")
  wait(300ms)
  expect has_mark(tab, 2, 4) and chosen(tab) == ["Next spring", "Ordinary"]
  tab.press("n")
  expect chosen(tab) == ["This spring", "Ordinary"]
}

test "cedars that are still saplings can't be cleared from next spring's map, but can be burned" {
  tab = open_save(`{"seed":1,"plans":[{}]}`)
  point_at_patch(tab, 8, 5)
  expect not caption(tab).contains("can’t reach")
  tab.press("n")
  expect caption(tab).contains("Cattle can’t reach it from water.")
  plan_work(tab, "Clear cedars", [(7, 6)])
  expect caption(tab).contains("Cedars.")
  expect tab.is_visible("There are no grown cedars there. Fire takes care of saplings.")
  plan_work(tab, "Small burn", [(7, 6)])
  expect caption(tab) == "Short grass, 2 inches, burned last year."
}

// Opens year 2 with one fire planned, on a ranch where a west wind blows and this rain will fall.
fn open_before(rain: Rain) -> BrowserTab {
  var seed: u32 = 1
  while seasons.weather(seed, 2).rain != rain or seasons.weather(seed, 2).wind_from != :west {
    seed += 1
  }

  draft = Draft { jobs: [job_at(:long_burn, at(1, 1))], bunches: 4 }
  open_save(json.encode(Saved { seed, plans: good_plans[..1], draft }))
}

// What's said of the patches of Bluestem Knob, leaving out the saplings that each seed sows.
fn grass(tab: BrowserTab) -> List<Text> {
  [(1, 1), (2, 2), (1, 3)].map(((column, row)) => {
    point_at_patch(tab, column, row)
    Text(caption(tab).cut('.').0)
  })
}

test "if the chosen rain falls, the next year opens with the grass, birds and cash that were shown" {
  set_time_limit(240s)
  rain = each(Rain.all)
  tab = open_before(rain)
  for choice in ["Next spring", words.rain_name(rain)] { tab.click(choice) }

  (shown, birds) = (grass(tab), birds_expected(tab))
  offers = cards(tab).map(card => Text(card.cut_text(", ").1 else panic("a card has two springs")))
  profit = sums(tab).profit.replace("−", "-")
  cash = figures("{standing(tab)[1]} {profit}").sum()
  run_on_to(tab, 3)
  expect grass(tab) == shown and standing(tab)[1] == words.dollars(cash)
  for at_hill, count in bird_counts(tab) {
    expect count.starts_with("{birds[at_hill]} →")
      and cards(tab)[at_hill].starts_with("{offers[at_hill]},")
  }
}

test "two ranches that differ in the rain to come look alike under every choice, and stay as saved" {
  set_time_limit(240s)
  var seen = List<List<Text>>()
  for to_come in [Rain.dry, Rain.wet] {
    tab = open_before(to_come)
    save = stored_text(tab)
    var screens = List<Text>()
    for choice in ["Next spring", "Dry", "Wet", "This spring", "Ordinary"] {
      tab.click(choice)
      screens.push(tab.screen())
    }

    expect stored_text(tab) == save and tab.is_disabled("Undo")
    seen.push(screens)
    tab.close()
  }

  expect seen[0] == seen[1]
}
