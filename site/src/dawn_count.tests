import test_tabs { BrowserTab, css, wait }

import ./helpers {
  cards, click_patch, click_patches, expect_whole_ledger, figures, ledger, open_book, open_ranch,
  open_save, plan_work, run_on_to, run_to_dawn, save_elsewhere, standing, sums, takings_told,
}
import ./rules/games { good_save }
import ./rules/grid { at }
import ./rules/helpers as rule_helpers { prairie }
import ./rules/plan { Plan }

with test_tabs

test "the count accounts for every bird, and shows each hill" {
  tab = open_ranch()
  click_patch(tab, 2, 4)
  run_to_dawn(tab)
  expect tab.is_visible("25 birds on the ranch")
  expect ledger(tab) == [
    "Bluestem Knob 10 50 33 11 2 0 18",
    "Flint Ridge 0 0 0 0 0 0 0",
    "Coyote Mound 6 30 27 4 2 0 7",
    "Meadowlark Rise 0 0 0 0 0 0 0",
    "Whole ranch 16 80 60 15 4 0 25",
  ]
  expect tab.name_of(css("canvas.dawn")) == "18 prairie chickens at sunrise"
  expect tab.has_text(css("[role=tabpanel]"), "lie close together")

  tab.click("Flint Ridge: 0")
  expect tab.name_of(css("canvas.dawn")) == "0 prairie chickens at sunrise"
  expect tab.has_text(css("[role=tabpanel]"), "Silence.")

  // Coyote Mound had no medium grass at nesting time, but it has some by the count.
  tab.click("Coyote Mound: 7")
  expect tab.has_text(css("[role=tabpanel]"), "lie close together")
}

fn report_on(tab: BrowserTab, hill: Hill) -> List<Text> {
  tab.click(css("[role=tab]:nth-of-type({Int(hill) + 1})"))
  tab.texts(css("[role=tabpanel] p"))
}

test "the count tells how a hill's hens did last spring, and then how its grass is now" {
  tab = open_ranch()
  click_patch(tab, 2, 4)
  run_to_dawn(tab)
  expect report_on(tab, :coyote) == [
    "Last spring, Coyote Mound had 3 hens and 3 nests, none with chick cover.",
    "This morning, all three heights of grass lie close together, and that draws birds in.",
  ]
  expect report_on(tab, :bluestem)[0]
    == "Last spring, Bluestem Knob had 5 hens and 5 nests, 4 with chick cover."
  expect report_on(tab, :flint) == [
    "Last spring, Flint Ridge had no hens.",
    "Silence. This morning, the hill has no short grass that’s clear of cedars.",
  ]
}

test "the count blames cedars that keep hens off tall grass, and clearing them gives it back" {
  set_time_limit(120s)
  tab = open_ranch()
  click_patch(tab, 6, 7)
  run_to_dawn(tab)
  expect tab.is_visible("13 birds on the ranch") and tab.is_visible("Meadowlark Rise: 13")
  expect report_on(tab, :meadowlark)[1]
    == "This morning, there’s short grass to dance on, but cedars keep the hens off the tall grass."

  tab.click("On to year 2")
  expect cards(tab)[3].starts_with("Yes 0/")
  plan_work(tab, "Clear cedars", [(9, 7)])
  expect cards(tab)[3].starts_with("Yes 4/")
}

test "the count blames the grass when none that's tall is in range" {
  set_time_limit(120s)
  tab = open_ranch()
  click_patches(tab, [(7, 5), (8, 7), (6, 8)])
  run_to_dawn(tab)
  expect tab.is_visible("Meadowlark Rise: 13")
  expect report_on(tab, :meadowlark)[1]
    == "This morning, there’s short grass to dance on, but no tall grass near enough to nest in."
}

test "the count shows when hens went without a nest" {
  tab = open_save(good_save(1))
  run_to_dawn(tab)
  expect report_on(tab, :bluestem)[0]
    == "Last spring, Bluestem Knob had 9 hens and 6 nests, 2 with chick cover."
}

test "hens go without a nest, if the ground with the most chick cover has few sites" {
  set_time_limit(120s)
  tab = open_ranch()
  click_patches(tab, [(1, 3), (1, 7)])
  run_on_to(tab, 2)
  click_patches(tab, [(3, 3), (1, 5)])
  expect cards(tab)[0].starts_with("Yes 3/3,")
  run_to_dawn(tab)
  expect report_on(tab, :bluestem)[0]
    == "Last spring, Bluestem Knob had 9 hens and 3 nests, 3 with chick cover."
}

// Of ten chicks, six die with cover and nine without.
test "through a whole game, what's said of each hill explains its row's chicks" {
  set_time_limit(240s)
  tab = open_save(good_save(0))
  for years in 0..10 {
    save_elsewhere(tab, good_save(years))
    run_to_dawn(tab)
    for hill in Hill.all {
      [before, hatched, chicks_lost, ..] =
        figures(ledger(tab)[Int(hill)]) else panic("a cell is missing")
      report = report_on(tab, hill)
      expect report.size == 2 and report[1].contains("This morning")

      // A figure that's left out, or written as "no" or "none", is 0.
      said = figures(report[0]) + [0, 0, 0]
      (hens, nests, covered) = (said[0], said[1], said[2])
      expect hens == before / 2 and hatched == 10 * nests
      expect chicks_lost == 6 * covered + 9 * (nests - covered)
    }
  }
}

test "a bird that only changes hills is in their rows, but not in the ranch's or the book's" {
  set_time_limit(120s)
  tab = open_save(good_save(1))
  run_to_dawn(tab)
  expect ledger(tab)[4] == "Whole ranch 25 90 66 20 6 0 35"
  expect figures(ledger(tab)[0])[5] == 1 and figures(ledger(tab)[1])[4] == 3
  expect tab.is_visible("The whole ranch’s row leaves out moves between hills.")

  save_elsewhere(tab, good_save(3))
  run_to_dawn(tab)
  expect ledger(tab)[4] == "Whole ranch 44 160 132 30 6 2 46" and figures(ledger(tab)[3])[5] == 4
  tab.click("On to year 5")
  open_book(tab, "Birds")
  expect ledger(tab)[1] == "2 25 90 66 20 6 0 35" and ledger(tab)[3] == "4 44 160 132 30 6 2 46"
}

test "the picture follows the hill that's chosen" {
  tab = open_ranch()
  click_patch(tab, 2, 4)
  run_to_dawn(tab)
  tab.set_reduced_motion(true)
  wait(1s)

  // The first cock stands in the middle of the ground.
  box = tab.bounding_box(css("canvas.dawn"))
  plumage = tab.color_at(css("canvas.dawn"), box.width / 2.0, box.height * 0.65)
  tab.click("Flint Ridge: 0")
  wait(1s)
  expect tab.color_at(css("canvas.dawn"), box.width / 2.0, box.height * 0.65) != plumage
}

test "birdwatchers book at one count and pay at the next" {
  tab = open_ranch()
  click_patch(tab, 2, 4)
  plan_work(tab, "Build a blind", [(3, 2)])
  run_to_dawn(tab)
  expect takings_told(tab)
    == "The ranch lost $9,500, with $27,000 from beef and $0 from birdwatchers. This count has booked 36 seats for next spring, worth $3,600."

  tab.click("On to year 2")
  expect sums(tab).visitors == "+$3,600"
  plan_work(tab, "Build a blind", [(2, 2)])
  expect tab.is_visible("That hill already has a blind.")
  run_to_dawn(tab)
  tab.press("escape")
  expect standing(tab) == ["3", "$42,100", "0"]
}

test "a double click on Skip doesn't dismiss the count" {
  tab = open_ranch()
  tab.click("Run the year")
  expect tab.is_disabled("Books")
  tab.double_click("Skip to dawn")
  expect tab.is_visible("0 birds on the ranch")
}

test "the count waits until Help is closed" {
  set_time_limit(120s)
  tab = open_ranch()
  tab.click("Run the year")
  tab.click("Help")
  wait(9s)
  expect not tab.is_visible("0 birds on the ranch")
  tab.click("To the ranch")
  expect tab.is_visible("0 birds on the ranch") and tab.is_focused("On to year 2")
}

// Each picture of a dawn has its own chorus.
test "no other dawn is open during a count, so only the chosen hill is heard" {
  set_time_limit(120s)
  (is_last_year, opens_help) = (each(true, false), each(false, true))
  tab = if is_last_year { open_save(`{"plans":[{},{},{},{},{}]}`) } else { open_ranch() }
  tab.click("Run the year")
  if opens_help { tab.click("Help") }
  wait(9s)
  expect tab.count(css("canvas.dawn")) == 1
  if opens_help { tab.press("escape") }
  expect tab.count(css("canvas.dawn")) == 1 and tab.count(css(".dawn-count")) == 1
  tab.click(if is_last_year { "See how you did" } else { "On to year 2" })
}

test "on a phone, the count's last column is in sight" {
  tab = open_ranch()
  tab.resize(360, 740)
  run_to_dawn(tab)
  expect_whole_ledger(tab)
}

// The fifth year is dry and books seats, so its takings are the longest.
test "the whole count and its buttons are in view, on a phone and on a laptop" {
  set_time_limit(120s)
  (width, height) = each((360, 740), (1280, 800), (1366, 768), (1280, 720))
  tab = open_save(good_save(4))
  tab.resize(width, height)
  run_to_dawn(tab)
  for hill in Hill.all {
    _ = report_on(tab, hill)
    [hero, body, footer] = tab.bounding_boxes(css(".dawn-count > :is(.hero, .body, footer)"))
      else panic("a part is missing")
    expect hero.y >= 0.0 and body.y + body.height <= footer.y + 0.5
    expect footer.y + footer.height <= F64(height) and not tab.overflows_horizontally(css("dialog"))
  }
}

test "one bird is no hen, and a hen may have no nest" {
  year = Ranch { seed: 1, birds: [1, 2, 3, 0] }.run_year(Plan {})
  expect [Hill.bluestem, Hill.flint, Hill.coyote].map(hill => last_spring(year.census, hill)) == [
    "Last spring, Bluestem Knob had no hens.",
    "Last spring, Flint Ridge had 1 hen and no nests.",
    "Last spring, Coyote Mound had 1 hen and 1 nest, 1 with chick cover.",
  ]
}

test "the count names the first height of grass that a hill lacks" {
  var grass = prairie(12)
  grass[at(2, 2)].grass = 2
  expect this_morning(grass, :bluestem).contains("no tall grass")
  grass = prairie(20)
  expect this_morning(grass, :bluestem).starts_with("Silence.")
  grass[at(2, 2)].grass = 2
  expect this_morning(grass, :bluestem).contains("no medium grass")
  grass[at(5, 2)].grass = 12
  expect this_morning(grass, :bluestem).contains("all three heights")
}

test "a blind is in the picture of its own hill alone" {
  ranch = Ranch { seed: 1, blinds: [:flint] }
  expect Hill.all.filter(hill => morning_on(ranch, hill).has_blind) == [:flint]
}

test "the last count doesn't promise fees that will never be paid" {
  number = each(9, 10)
  ranch = Ranch { seed: 1, year: number, blinds: [:bluestem] }
  year = ranch.run_year(Plan { bunches: 9 })
  expect year.after.booked > 0 and takings(year).contains("booked") == (number == 9)
}
