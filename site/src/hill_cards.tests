import json
import test_tabs { BrowserTab, css, wait }

import ./helpers {
  advice, bird_counts, birds_expected, cards, click_patch, hills_at_risk, open_ranch, open_save,
  plan_the_opening,
}
import ./rules/draft { Draft }
import ./rules/grid { at }
import ./rules/plan { Plan, job_at }
import ./rules/saved { Saved }
import ./rules/seasons { Rain }

with test_tabs

test "the cards warn of a lost dancing ground until a burn saves it" {
  tab = open_ranch()
  expect bird_counts(tab) == ["10 → 0", "0 → 0", "6 → 0", "0 → 0"]
  expect hills_at_risk(tab) == ["Bluestem Knob", "Coyote Mound"]
  expect cards(tab)[0] == "Yes 9/6, No 0/0"
  click_patch(tab, 7, 6)
  expect advice(tab).contains("Bluestem Knob will lose its dancing ground.")

  // At Bluestem Knob, 17 chicks join 10 birds, winter takes 11, and 2 move in.
  click_patch(tab, 2, 4)
  expect bird_counts(tab)[0] == "10 → 18"
  expect cards(tab)[..2] == ["Yes 5/4, Yes 7/3", "No 0/0, No 0/0"]
  expect hills_at_risk(tab).is_empty()
}

test "each card gives both springs in the chosen rain, whichever map is showing" {
  set_time_limit(120s)
  tab = open_ranch()
  plan_the_opening(tab)
  expect tab.texts(css(".hills article:first-child thead th"))[1..]
    == ["This spring", "Next spring"]
  for spring in ["This spring", "Next spring"] {
    tab.click(spring)
    tab.click("Ordinary")
    expect cards(tab)
      == ["Yes 5/4, Yes 7/3", "Yes 3/2, Yes 3/0", "Yes 10/0, Yes 6/4", "Yes 3/0, Yes 3/0"]
    expect birds_expected(tab) == ["18", "0", "7", "0"]
    tab.click("Dry")
    expect cards(tab)
      == ["Yes 5/4, Yes 11/0", "Yes 3/2, Yes 3/0", "Yes 10/0, Yes 10/0", "Yes 3/0, Yes 3/0"]
  }
}

test "the keyboard can find out what a card's two figures mean" {
  tab = open_ranch()
  tab.press_in("Wet", "tab")
  wait(1s)
  expect tab.is_visible("Birds now, and at the next count if the rain is ordinary")
  tab.click("Wet")
  tab.press("tab")
  wait(1s)
  expect tab.is_visible("Birds now, and at the next count if the summer is wet")
}

// Opens year 2 with so few steers on Bluestem Knob's burn that the rain decides if it stays short.
fn open_understocked(seed: u32) -> BrowserTab {
  saved = Saved {
    seed,
    plans: [Plan { jobs: [job_at(:long_burn, at(2, 4))], bunches: 9 }],
    draft: Draft { jobs: [job_at(:long_burn, at(3, 2))], bunches: 2 },
  }

  open_save(json.encode(saved))
}

// Seed 2's second summer is dry.
test "the cards don't give away a dry summer's count" {
  tab = open_understocked(2)
  tab.click("Run the year")
  expect bird_counts(tab)[0] == "18 → 0"
  tab.click("Skip to dawn")
  expect tab.is_visible("Bluestem Knob: 21")
}

test "whatever the rain, the top bar and the cards stay as they were until dawn" {
  set_time_limit(120s)
  rain = each(Rain.all)
  var seed: u32 = 1
  while seasons.weather(seed, 2).rain != rain { seed += 1 }

  tab = open_understocked(seed)
  figures = css(".standing, .hills")
  planned = tab.texts(figures)
  tab.click("Run the year")
  while tab.count(css(".dawn-count")) == 0 {
    expect tab.texts(figures) == planned
    wait(700ms)
  }
}
