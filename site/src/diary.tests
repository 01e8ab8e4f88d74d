import test_tabs { css, wait }

import ./helpers { click_patch, open_ranch, shade_of, standing }

with test_tabs

test "the year plays out on the map and in the diary, and the result waits for the end" {
  tab = open_ranch()
  click_patch(tab, 2, 4)
  tab.click("Run the year")
  wait(4500ms)
  expect shade_of(tab, 4, 4) == "dark" and shade_of(tab, 0, 4) == "gold"
  wait(5500ms)
  expect tab.texts(css(".diary dd")) == [
    "Burned 9 patches.",
    "8 nests in the tall grass hatched 80 chicks.",
    "The rain was ordinary. 90 steers gained about 300 pounds each.",
    "The beef brought $27,000. Cold and hawks took 15 birds.",
  ]
  expect standing(tab) == ["1", "$60,000", "16"]
  wait(1s)
  expect standing(tab) == ["2", "$55,500", "25"]
}

test "clicks on the map do nothing while the year plays, and it can be skipped" {
  tab = open_ranch()
  tab.click("Run the year")
  click_patch(tab, 7, 6)
  tab.click("Skip to dawn")
  wait(3s)
  expect standing(tab) == ["2", "$48,000", "0"] and tab.is_visible("0 head")
}

test "someone who asks for less motion goes straight to the result" {
  tab = open_ranch()
  tab.set_reduced_motion(true)
  tab.click("Run the year")
  expect standing(tab)[0] == "2"
}
