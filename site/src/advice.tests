// The advice that looks ahead, as the player meets it.
import test_tabs { BrowserTab }

import ./helpers {
  advice, arrows, bird_counts, birds_expected, cards, click_patch, click_patches, hills_at_risk,
  open_ranch, open_save, open_with_a_blind, plan_the_opening, plan_work, run_on_to,
  run_to_the_ending, standing, sums,
}
import ./rules/games { Patches, three_blinds_save }

with test_tabs

test "too few steers would lose a dancing ground in a wet summer" {
  tab = open_ranch()
  click_patch(tab, 2, 4)
  tab.type("Steers", "50")
  warning = advice(tab)
  expect warning.starts_with("Coyote Mound would lose its dancing ground in a wet summer.")
  expect birds_expected(tab) == ["18", "0", "7", "0"]
  tab.click("Wet")
  expect birds_expected(tab) == ["20", "0", "0", "0"] and advice(tab) == warning
  expect hills_at_risk(tab) == ["Coyote Mound"]
  tab.type("Steers", "70")
  expect advice(tab) == buy_steers
}

test "a plan that leaves next spring's hens no nest site is warned against" {
  set_time_limit(120s)
  tab = open_with_a_blind()
  run_on_to(tab, 2)
  click_patches(tab, [(3, 1), (2, 7), (3, 7)])
  expect tab.is_visible("180 head") and birds_expected(tab)[2] == "7"
  expect cards(tab)[2] == "Yes 4/0, Yes 0/0"

  // (0, 6) and (1, 6) will be tall, but the saplings beside them at (0, 7) will be trees.
  expect advice(tab)
    .starts_with("The hens at Coyote Mound will have nowhere to nest next spring, because cedars")
}

test "a debt that only a dry summer would bring is warned of, and comes" {
  set_time_limit(120s)
  tab = open_save(`{"seed":1,"plans":[{},{},{},{}]}`)
  expect advice(tab).starts_with("Start with a burn.")
  plan_work(tab, "Small burn", [(2, 4)])
  plan_work(tab, "Clear cedars", [(8, 3), (9, 4)])
  tab.click("Dry")
  expect sums(tab).work == "−$3,000" and tab.is_visible("40 head")
  expect sums(tab).profit == "−$11,350" and not advice(tab).contains("debt")
  click_patches(tab, [(6, 5), (9, 7)])
  expect sums(tab).work == "−$4,000" and tab.is_visible("40 head")
  for (rain, loss) in [("Dry", "−$12,350"), ("Ordinary", "−$12,000"), ("Wet", "−$12,000")] {
    tab.click(rain)
    expect sums(tab).profit == loss
    expect advice(tab).starts_with("This plan would end the year in debt in a dry summer,")
  }

  run_to_the_ending(tab)
  expect tab.is_visible("The bank takes the ranch") and standing(tab)[1] == "−$350"
}

test "the stand that would add the most nest sites is pointed out, on either map" {
  set_time_limit(120s)
  tab = open_ranch()
  tab.click(each("This spring", "Next spring"))
  plan_the_opening(tab)
  expect arrows(tab) == [false, false, false]
  plan_work(tab, "Build a blind", [(2, 2)])
  expect advice(tab).contains("would add 3 nest sites") and arrows(tab) == [true, false, false]
  tab.click("Dry")
  expect advice(tab).contains("would add 3 nest sites") and arrows(tab) == [true, false, false]

  tab.click("Ordinary")
  plan_work(tab, "Clear cedars", [(8, 3)])
  expect cards(tab)[1].ends_with(", Yes 6/3") and birds_expected(tab)[1] == "2"
  expect advice(tab).contains("would add 2 nest sites") and arrows(tab) == [false, true, false]
  click_patch(tab, 9, 4)
  expect tab.is_visible("240 head") and cards(tab)[3].ends_with(", Yes 5/4")
}

test "a blind in year 9 or 10 is warned against on the page, until it's called off" {
  set_time_limit(120s)
  tab = open_save(three_blinds_save(each(8, 9)))
  plan_work(tab, "Build a blind", [(8, 6)])
  expect advice(tab).starts_with("There aren’t enough springs left for a new blind’s visitors")
  click_patch(tab, 8, 6)
  expect not advice(tab).contains("blind")
}

test "a blind is suggested in year 7, but not in year 8" {
  set_time_limit(120s)
  seventh = open_save(three_blinds_save(6))
  expect bird_counts(seventh)[3] == "10 → 12"
  expect advice(seventh).starts_with("People would pay to see the birds at Meadowlark Rise.")
  seventh.close()

  eighth = open_save(three_blinds_save(7))
  expect bird_counts(eighth)[3] == "12 → 13"
  expect advice(eighth)
    == "Clearing the cedars under the yellow arrow would add 2 nest sites next spring, with ordinary rain."
}

// Three years with no work leave $24,000.
const poor_ranch = `{"seed":1,"plans":[{},{},{}]}`

const buy_steers = "Your burns would feed ten more steers, and you can pay for them. Buy steers, rather than burning more."

const burn_more =
  "It takes about 150 steers on fresh burns to cover the land payment. Burn more, and stock it."

const short_of_cash = "Cash limits the herd this year, so expect a loss."

test "130 steers are too few, 140 will do at a small loss, and 190 are too many for two burns" {
  set_time_limit(120s)
  tab = open_ranch()
  click_patches(tab, [(2, 4), (7, 6)])
  tab.type("Steers", "130")
  expect sums(tab).profit == "−$2,000" and advice(tab) == buy_steers
  tab.type("Steers", "140")
  expect sums(tab).profit == "−$1,000"
  expect advice(tab).starts_with("People would pay to see the birds at Bluestem Knob.")
  tab.type("Steers", "190")
  expect advice(tab)
    == "That’s more steers than the burns will feed. The rest will eat older grass, and gain less."
}

test "a ranch that can't afford another steer is told so, however much it burns" {
  set_time_limit(120s)
  tab = open_save(poor_ranch)
  click_patch(tab, 2, 4)
  expect tab.is_visible("110 head") and sums(tab).profit == "−$2,500"
  expect advice(tab) == short_of_cash
  for (column, row) in [(7, 0), (3, 1), (2, 7)] {
    click_patch(tab, column, row)
    expect advice(tab) == short_of_cash
  }

  expect sums(tab).profit == "−$9,000"
}

test "a ranch whose burns would feed more steers that it can pay for is told to buy them" {
  tab = open_save(poor_ranch)
  click_patch(tab, 2, 4)
  tab.type("Steers", "100")
  expect sums(tab).work == "−$1,500"
    and sums(tab).steers == "−$20,000"
    and advice(tab) == buy_steers
}

test "another burn is asked for with $5,000 left, but not with $4,500" {
  set_time_limit(120s)
  tab = open_save(poor_ranch)
  click_patch(tab, 2, 2)
  expect tab.is_visible("90 head") and advice(tab) == short_of_cash
  click_patches(tab, [(2, 2), (0, 0), (6, 2)])
  expect sums(tab).work == "−$3,000" and sums(tab).steers == "−$16,000" and advice(tab) == burn_more
}

fn second_year_after(burns: Patches) -> BrowserTab {
  tab = open_ranch()
  click_patches(tab, burns)
  run_on_to(tab, 2)
  tab
}

test "cedars are blamed when they keep this spring's hens off tall grass that's in range" {
  set_time_limit(120s)
  tab = second_year_after([(7, 5), (4, 0)])
  click_patches(tab, [(7, 8), (2, 8), (3, 4)])
  expect advice(tab)
    == "The hens at Meadowlark Rise have nowhere to nest this spring, because cedars keep them off the tall grass in range. Clear the cedars beside it."
}

test "cedars are blamed when they'll keep next spring's hens off tall grass that's in range" {
  set_time_limit(120s)
  tab = second_year_after([(7, 5), (4, 0)])
  click_patches(tab, [(6, 8), (1, 4)])
  expect advice(tab)
    == "The hens at Meadowlark Rise will have nowhere to nest next spring, because cedars will keep them off the tall grass in range. Clear the cedars beside it, and burn off saplings that will be trees by then."
}

test "the grass is blamed when none that's tall is in range this spring" {
  set_time_limit(120s)
  tab = second_year_after([(6, 3), (4, 5)])
  click_patches(tab, [(6, 1), (8, 1)])
  expect advice(tab)
    == "The hens at Flint Ridge have nowhere to nest. They need tall grass within two patches of the dancing ground."
}

test "the grass is blamed when none that's tall will be in range next spring" {
  set_time_limit(120s)
  tab = second_year_after([(2, 5), (1, 7)])
  click_patches(tab, [(3, 7), (3, 2), (6, 3)])
  expect advice(tab)
    == "The hens at Coyote Mound will have nowhere to nest next spring. Spare some grass within two patches of where they’ll dance."
}
