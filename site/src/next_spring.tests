// The map of next spring, as the player sees and uses it.
import test_tabs { BrowserTab, css, wait }

import ./helpers {
  chosen, click_patch, open_ranch, open_save, plan_the_opening, point_at_patch, shade_of,
}
import ./rules/grid { at }
import ./scene/layout { point }

with test_tabs

fn label(tab: BrowserTab) -> List<Text> { tab.texts(css(".forecast-label > *")) }

// A job's mark is a pale disc.
fn has_mark(tab: BrowserTab, column: Int, row: Int) -> Bool {
  spot = helpers.on_screen(tab, layout.center(at(column, row)) + point(-11.5, -3.0))
  color = tab.color_at(css("#map"), spot.x, spot.y)
  (color.r, color.g, color.b) == (255, 246, 226)
}

// The grass and the nests of a few patches that the opening changes.
fn sample(tab: BrowserTab) -> List<Text> {
  wait(1s)
  [(0, 2), (4, 4), (4, 6), (7, 0)].map(((column, row)) => "{helpers.nests_seen(tab, column, row)}")
    + [(3, 4), (2, 3), (4, 2)].map(((column, row)) => shade_of(tab, column, row))
}

test "next spring's map is labeled as a forecast, and is what year 2 opens on" {
  set_time_limit(240s)
  tab = open_ranch()
  plan_the_opening(tab)
  expect label(tab).is_empty()
  tab.click("Next spring")
  expect label(tab)
    == ["Forecast for next spring, with ordinary rain", "12 hens and 10 nests, 6 with chick cover"]
  expected: List<Text> = ["1", "0", "1", "0", "pale green", "green", "gold"]
  expect sample(tab) == expected

  helpers.run_to_dawn(tab)
  tab.click("On to year 2")
  expect chosen(tab) == ["This spring", "Ordinary"] and label(tab).is_empty()
  expect sample(tab) == expected
}

test "next spring's patches are described in the chosen rain, but tools work on this spring's" {
  set_time_limit(120s)
  tab = open_ranch()
  plan_the_opening(tab)
  tab.press("n")
  for (rain, told) in [("Dry", "Short grass, 2 inches"), ("Ordinary", "Medium grass, 12 inches")] {
    tab.click(rain)
    click_patch(tab, 2, 2)
    expect tab.texts(css(".caption")) == ["{told}, burned 2 years ago."]
    expect tab.is_visible("That won’t burn. Fire needs medium or tall grass.")
    expect tab.is_visible("240 head")
    tab.hover("Help")
    wait(4s)
  }

  expect has_mark(tab, 2, 4)
  point_at_patch(tab, 2, 4)
  expect tab.texts(css(".caption")) == ["Short grass, 2 inches, burned last year."]
  click_patch(tab, 2, 4)
  wait(300ms)
  expect tab.texts(css(".sums dd"))[0] == "−$3,000" and not has_mark(tab, 2, 4)
  tab.click("Undo")
  wait(300ms)
  expect has_mark(tab, 2, 4) and chosen(tab) == ["Next spring", "Ordinary"]
  tab.press("n")
  expect chosen(tab) == ["This spring", "Ordinary"]
}

test "cedars that are still saplings can't be cleared from next spring's map, but can be burned" {
  tab = open_save(`{"seed":1,"plans":[{}]}`)
  tab.press("n")
  tab.click("Clear cedars")
  click_patch(tab, 7, 6)
  expect tab.has_text(css(".caption"), "Cedars.")
  expect tab.is_visible("There are no grown cedars there. Fire takes care of saplings.")
  tab.click("Small burn")
  click_patch(tab, 7, 6)
  expect tab.texts(css(".caption")) == ["Short grass, 2 inches, burned last year."]
}
