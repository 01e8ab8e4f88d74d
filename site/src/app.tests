import test_tabs { css, open_tab, wait }

import ./helpers {
  advice, click_patch, fine_print, open_ranch, plan_the_opening, point_at_patch, run_to_dawn,
  standing, sums, takings_told, tool_hint,
}

with test_tabs

test "the guide greets a new player, but not one who has begun" {
  tab = open_tab("/")
  tab.click("To the ranch")
  click_patch(tab, 2, 4)
  tab.reload()
  expect not tab.is_visible("To the ranch")
  tab.click("Help")
  expect tab.is_visible("To the ranch")
}

test "a first year goes as README.md shows" {
  tab = open_ranch()
  plan_the_opening(tab)
  expect tab.is_visible("240 head")
  expect advice(tab)
    == "People would pay to see the birds at Bluestem Knob. A blind there should pay for itself in three springs."
  run_to_dawn(tab)
  expect tab.is_visible("25 birds on the ranch")
  expect takings_told(tab)
    == "The ranch cleared $7,500, with $72,000 from beef and $0 from birdwatchers."
  tab.click("On to year 2")
  expect standing(tab) == ["2", "$67,500", "25"]
}

test "Help explains looking ahead, and lists its key" {
  tab = open_tab("/")
  tab.click(css("summary"))
  expect tab.texts(css(".fine-print dt"))[1..5] == ["Next spring", "Rain", "The cards", "Advice"]
  expect tab.has_text(css(".shortcuts"), "This spring or next")
}

test "the blind's hint and Help give the prices of seats and steers" {
  tab = open_ranch()
  tab.click("Build a blind")
  expect tool_hint(tab).contains("books $200 of seats for the spring after.")
  help = fine_print(tab)
  expect help.contains("A steer costs $200 for the summer. It earns $300 on this spring’s burn,")
  expect help.contains("$220 on last year’s and $160 on older grass.")
  expect help.contains("books two $100 seats for each bird counted on its hill, up to 40 seats,")
}

test "keys pick a tool and undo, but not once the year is running" {
  tab = open_ranch()
  tab.press("2")
  click_patch(tab, 1, 4)
  click_patch(tab, 6, 2)
  tab.press("ctrl+z")
  expect tab.is_visible("50 head")
  click_patch(tab, 6, 2)
  tab.click("Run the year")
  tab.press("ctrl+z")
  tab.click("Skip to dawn")
  tab.click("On to year 2")
  expect sums(tab).work == "$0"
}

test "on each screen, whatever has a tooltip can take the focus" {
  set_time_limit(120s)
  out_of_reach = css(`[data-tip]:not(button, input, [href], [tabindex="0"])`)
  tab = open_ranch()
  for button in ["Help", "To the ranch", "Run the year", "Skip to dawn", "On to year 2", "Books"] {
    tab.click(button)
    expect tab.count(out_of_reach) == 0
  }
}

test "a year can be played on a phone" {
  tab = open_ranch()
  tab.resize(360, 740)
  click_patch(tab, 2, 4)
  expect not tab.overflows_horizontally(css("html"))
  run_to_dawn(tab)
  expect tab.is_visible("25 birds on the ranch") and not tab.overflows_horizontally(css("dialog"))
  tab.click("On to year 2")
}

test "at 1280 by 800, the map, its choices, the cards and Run the year are in view together" {
  tab = open_ranch()
  tab.resize(1280, 800)
  plan_the_opening(tab)
  tab.press("n")

  // This patch has the longest description.
  point_at_patch(tab, 9, 1)
  for part in [css(".top"), css("#map"), css(".choices"), css(".hills"), css(".go")] {
    box = tab.bounding_box(part)
    expect box.y >= 0.0 and box.y + box.height <= 800.0 and box.x + box.width <= 1280.0
  }
}

test "on a phone, both choices are in view with the map, and the cards are whole" {
  tab = open_ranch()
  tab.resize(360, 740)
  for choice in ["Next spring", "Ordinary"] { tab.click(choice) }

  (map, choices) = (tab.bounding_box(css("#map")), tab.bounding_box(css(".choices")))
  expect map.y >= 0.0 and choices.y + choices.height <= 740.0
  expect not tab.overflows_horizontally(css("html"))
  frame = tab.bounding_box(css(".hills article:last-child .needs"))
  last_column = tab.bounding_box(css(".hills article:last-child thead th:last-child"))
  expect last_column.x + last_column.width <= frame.x + frame.width + 0.5
}

test "clicking about at random breaks nothing" {
  set_time_limit(240s)
  open_ranch().run_random_steps(60)
}

test "the sound is off until it's asked for, and then stays on for the next count" {
  tab = open_ranch()
  click_patch(tab, 2, 4)
  tab.click("Help")
  expect tab.attribute("Listen", "aria-pressed") == "false"
  tab.click("Listen")
  tab.click("To the ranch")
  run_to_dawn(tab)
  tab.click("Flint Ridge: 0")
  wait(3s)
  expect tab.attribute("Listen", "aria-pressed") == "true"
}
