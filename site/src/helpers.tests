// Steps and questions that the page tests share.
import test_tabs { BrowserTab, css, open_blank_tab }

import ./rules/grid { at }
import ./scene/layout { Point, point }

pub fn open_ranch() -> BrowserTab {
  tab = open_blank_tab()
  tab.set_frame_rate(4)
  tab.visit("/")
  tab.click("To the ranch")
  tab
}

pub fn on_screen(tab: BrowserTab, spot: Point) -> Point {
  spot * (tab.bounding_box(css("#map")).width / layout.width)
}

// Names the color of a patch, from the average of a few of its pixels.
pub fn shade_of(tab: BrowserTab, column: Int, row: Int) -> Text {
  middle = on_screen(tab, layout.center(at(column, row)) - point(0.0, 8.0))
  pixels =
    [-12.0, -4.0, 4.0, 12.0].map(aside => tab.color_at(css("#map"), middle.x + aside, middle.y))
  (red, green, blue) =
    (pixels.sum(it => it.r) / 4, pixels.sum(it => it.g) / 4, pixels.sum(it => it.b) / 4)
  if green < 90 { return "dark" }
  if blue > green { return "blue" }
  if red > green { return "gold" }
  if red > 145 { "pale green" } else { "green" }
}

pub fn point_at_patch(tab: BrowserTab, column: Int, row: Int) {
  spot = on_screen(tab, layout.center(at(column, row)))
  tab.point_at(css("#map"), spot.x, spot.y)
}

pub fn click_patch(tab: BrowserTab, column: Int, row: Int) {
  point_at_patch(tab, column, row)
  tab.pointer_down()
  tab.pointer_up()
}

// The year, the cash and the birds.
pub fn standing(tab: BrowserTab) -> List<Text> { tab.texts(css(".standing b")) }

pub fn run_to_dawn(tab: BrowserTab) {
  tab.click("Run the year")
  tab.click("Skip to dawn")
}

// The rows of the table that's showing.
pub fn ledger(tab: BrowserTab) -> List<Text> {
  cells = tab.texts(css(".ledger tbody tr > *"))
  cells.chunks(tab.count(css(".ledger thead th"))).map(row => row.join(" "))
}

// A table scrolls inside its own frame, so the dialog round it never overflows.
pub fn expect_whole_ledger(tab: BrowserTab) {
  frame = tab.bounding_box(css(".ledger"))
  last_column = tab.bounding_box(css(".ledger thead th:last-child"))
  expect last_column.x + last_column.width <= frame.x + frame.width
}

// Opens the page in a browser that already has this save.
pub fn open_save(text: Str) -> BrowserTab {
  tab = open_blank_tab()
  tab.set_frame_rate(4)
  tab.store(:local, "ranch", text)
  tab.visit("/")
  tab
}
