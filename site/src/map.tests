import test_tabs { BrowserTab, css, wait }

import ./helpers {
  click_spot, color_at, nests_seen, open_ranch, point_at_patch, shade_of, stored_save, sums,
  tap_spot,
}
import ./rules/habitat { Hill }
import ./rules/plan { Job }

with test_tabs

test "each height of grass has a color of its own" {
  tab = open_ranch()
  wait(1s)
  expect [0, 2, 4, 5].map(column => shade_of(tab, column, 2))
    == ["gold", "pale green", "green", "blue"]
}

test "pointing at a patch describes it" {
  tab = open_ranch()
  point_at_patch(tab, 2, 2)
  expect tab.is_visible("Short grass, 2 inches, burned last year.")
  point_at_patch(tab, 9, 1)
  expect tab.is_visible(
    "Tall grass, 26 inches, burned 5 years ago. Cattle can’t reach it from water. Its saplings will be trees in 2 years."
  )
}

test "a burn can be planned with the keyboard, whose cursor stops at the fence" {
  tab = open_ranch()
  tab.click("Small burn")
  tab.focus(css("#ranch"))
  for _ in 0..8 { tab.press("left") }

  tab.press("right")
  tab.press("enter")
  expect tab.is_visible("50 head")
  wait(1s)
  expect shade_of(tab, 3, 4) == "dark"
}

test "a fire is shown before it's planned, until the pointer leaves" {
  tab = open_ranch()
  wait(1s)
  expect shade_of(tab, 7, 4) == "green"
  point_at_patch(tab, 6, 4)
  wait(1s)
  expect shade_of(tab, 7, 4) != "green" and tab.is_visible("0 head")
  tab.hover("Help")
  wait(1s)
  expect shade_of(tab, 7, 4) == "green"
}

test "a tap describes its patch, since a finger can't hover" {
  tab = open_ranch()
  tab.tap(css("#map"))
  expect tab.is_visible("Tall grass, 22 inches, burned 3 years ago.")
    and not tab.is_disabled("Undo")
}

test "after a tap, the arrow keys still show a fire before it's planned" {
  tab = open_ranch()
  tab.tap(css("#map"))
  tab.press("ctrl+z")
  for key in ["right", "down"] { tab.press(key) }

  wait(1s)
  expect shade_of(tab, 7, 4) != "green" and tab.is_visible("0 head")
}

type Pointer = mouse | finger | keys

// Leaves the cursor at (6, 4), with nothing planned.
fn Pointer.aim(self, tab: BrowserTab) {
  match self {
    :mouse => for column in [7, 6] { point_at_patch(tab, column, 4) }
    :keys => for key in ["left", "right"] { tab.press_in(css("#ranch"), key) }
    :finger => {
      tap_spot(tab, layout.center(grid.at(6, 4)))
      tab.press("ctrl+z")
    }
  }
}

test "only the latest way of pointing decides whether a fire is shown" {
  set_time_limit(120s)
  (earlier, latest) = (each(Pointer.mouse, Pointer.finger), each(Pointer.all))
  tab = open_ranch()
  earlier.aim(tab)
  wait(1s)
  latest.aim(tab)
  wait(1s)
  expect (shade_of(tab, 7, 4) != "green") == (latest != :finger) and tab.is_visible("0 head")
}

test "in a west wind, the arrow's head is at its east end" {
  tab = open_ranch()
  wait(1s)
  expect [37.0, 51.0].map(x => color_at(tab, layout.point(x, 40.0)).0 < 128) == [false, true]
}

test "all eight of the first year's nests can be seen, in the plan and in May" {
  set_time_limit(240s)
  tab = open_ranch()
  if each(false, true) { tab.click("Run the year") }
  wait(1s)
  patches = [(3, 4), (2, 0), (4, 0), (1, 1), (4, 1), (4, 4), (2, 5)]
  expect patches.map(((column, row)) => nests_seen(tab, column, row)) == [2, 1, 1, 1, 1, 1, 1]
}

fn middle_of_name(hill: Hill) -> layout.Point {
  layout.center(hill.crown) + layout.point(0.0, 85.0)
}

test "a click on a hill's name plans a blind there, and a second calls it off" {
  set_time_limit(120s)
  tab = open_ranch()
  tab.click("Build a blind")
  for hill in Hill.all {
    click_spot(tab, middle_of_name(hill))
    expect stored_save(tab).draft.jobs == [Job { work: :blind, place: hill.crown }]
    expect sums(tab).work == "−$5,000"
    click_spot(tab, middle_of_name(hill))
    expect sums(tab).work == "$0"
  }
}

// Spots round the edge of a name, whose ends are found from its pale pixels under the letters.
fn edge_of_name(tab: BrowserTab, hill: Hill) -> List<layout.Point> {
  middle = middle_of_name(hill)
  pale = List
    .filled_by(81, step => 2.0 * F64(step - 40))
    .filter(across => color_at(tab, middle + layout.point(across, 6.0)).2 > 215)

  // A pale pixel by itself is a flower in the grass.
  plate = pale.filter(across => pale.has(across - 4.0) or pale.has(across + 4.0))
  [plate[0], 0.0, plate[plate.size - 1]].flat_map(
    across => [-6.0, 6.0].map(down => middle + layout.point(across, down))
  )
}

test "all of each name picks its hill, by a mouse or by a finger on a phone" {
  set_time_limit(240s)
  is_phone = each(false, true)
  tab = open_ranch()
  wait(1s)
  edges = Hill.all.map(hill => edge_of_name(tab, hill))
  if is_phone { tab.resize(360, 740) }
  for hill in Hill.all {
    for spot in edges[Int(hill)] {
      tab.press("4")
      if is_phone { tap_spot(tab, spot) } else { click_spot(tab, spot) }
      expect stored_save(tab).draft.jobs == [Job { work: :blind, place: hill.crown }]
      tab.press("ctrl+z")
    }
  }

  click_spot(tab, middle_of_name(:bluestem) + layout.point(0.0, 15.0))
  expect tab.is_visible("A blind has to go on one of the four named hills.")
}

test "a burn is lit in the patch under a name" {
  tab = open_ranch()
  click_spot(tab, middle_of_name(:bluestem))
  expect stored_save(tab).draft.jobs == [Job { work: :long_burn, place: grid.at(2, 4) }]
}
