import test_tabs { BrowserTab, css, wait }

import ./helpers { advice, click_patch, open_ranch, open_save, run_on_to, shade_of, standing }

with test_tabs

fn entries(tab: BrowserTab) -> List<Text> { tab.texts(css(".diary dd")) }

test "the year plays out on the map and in the diary, and the result waits for the end" {
  tab = open_ranch()
  click_patch(tab, 2, 4)
  tab.click("Run the year")
  wait(4500ms)
  expect shade_of(tab, 4, 4) == "dark" and shade_of(tab, 0, 4) == "gold"
  wait(5500ms)
  expect entries(tab) == [
    "Burned 9 patches.",
    "8 nests in the tall grass hatched 80 chicks.",
    "The rain was ordinary. 90 steers gained about 300 pounds each.",
    "The beef brought $27,000. Cold and hawks took 15 birds.",
  ]
  expect standing(tab) == ["1", "$60,000", "16"]
  wait(1s)
  expect standing(tab) == ["2", "$55,500", "25"]
}

test "an idle year has a diary too, and five of them leave nothing for the land payment" {
  set_time_limit(120s)
  tab = open_save(`{"seed":1,"plans":[{},{},{}]}`)
  tab.click("Run the year")
  wait(3s)
  expect entries(tab) == [
    "No fires this year.",
    "Not a nest on the place.",
    "It was wet, and the grass grew more. No steers to eat the grass.",
  ]

  for button in ["Skip to dawn", "On to year 5"] { tab.click(button) }
  run_on_to(tab, 6)
  expect standing(tab)[..2] == ["6", "$0"]
  expect advice(tab)
    == "This plan would end the year in debt in a dry, ordinary or wet summer, and the bank would take the ranch."
}

test "clicks on the map do nothing while the year plays, and it can be skipped" {
  tab = open_ranch()
  tab.click("Run the year")
  click_patch(tab, 7, 6)
  tab.click("Skip to dawn")
  wait(3s)
  expect standing(tab) == ["2", "$48,000", "0"] and tab.is_visible("0 head")
}

test "someone who asks for less motion goes straight to the result" {
  tab = open_ranch()
  tab.set_reduced_motion(true)
  tab.click("Run the year")
  expect standing(tab)[0] == "2"
}
