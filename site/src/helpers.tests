// Steps and questions that the page tests share.
import json
import test_tabs { BrowserTab, css, open_blank_tab, wait }

import ./rules/games { Patches, opening_burns }
import ./rules/grid { at }
import ./rules/saved { Saved }
import ./scene/layout { Point, point }

fn open_slow_tab() -> BrowserTab {
  tab = open_blank_tab()
  tab.set_frame_rate(4)
  tab
}

pub fn open_ranch() -> BrowserTab {
  tab = open_slow_tab()
  tab.visit("/")
  tab.click("To the ranch")
  tab
}

// Opens the page in a browser that already has this save.
pub fn open_save(text: Str) -> BrowserTab {
  tab = open_slow_tab()
  save_elsewhere(tab, text)
  tab.visit("/")
  tab
}

// Replaces the save, as another tab would. A tab that's asleep doesn't hear of it.
pub fn save_elsewhere(tab: BrowserTab, text: Str, is_heard: Bool = true) {
  tab.store(:local, "ranch", text, is_heard: is_heard)
}

pub fn stored_text(tab: BrowserTab) -> Text {
  tab.stored(:local, "ranch") else panic("nothing is saved")
}

pub fn stored_save(tab: BrowserTab) -> Saved { json.decode<Saved>(stored_text(tab)) }

fn on_screen(tab: BrowserTab, spot: Point) -> Point {
  spot * (tab.bounding_box(css("#map")).width / layout.width)
}

// The red, green and blue of the map at a spot in its own units.
pub fn color_at(tab: BrowserTab, spot: Point) -> (Int, Int, Int) {
  pixel = on_screen(tab, spot)
  color = tab.color_at(css("#map"), pixel.x, pixel.y)
  (color.r, color.g, color.b)
}

// Names the color of a patch, from the average of a few of its pixels.
pub fn shade_of(tab: BrowserTab, column: Int, row: Int) -> Text {
  middle = on_screen(tab, layout.center(at(column, row)) - point(0.0, 8.0))
  pixels =
    [-12.0, -4.0, 4.0, 12.0].map(aside => tab.color_at(css("#map"), middle.x + aside, middle.y))
  (red, green, blue) =
    (pixels.sum(it => it.r) / 4, pixels.sum(it => it.g) / 4, pixels.sum(it => it.b) / 4)
  if green < 90 { return "dark" }
  if blue > green { return "blue" }
  if red > green { return "gold" }
  if red > 145 { "pale green" } else { "green" }
}

// Counts the clutches of eggs in a patch, from its pixels. One clutch is under 15 units across.
pub fn nests_seen(tab: BrowserTab, column: Int, row: Int) -> Int {
  scale = tab.bounding_box(css("#map")).width / layout.width
  var clutches = List<Point>()
  for down in -8..=8 {
    for across in -10..=10 {
      spot = layout.center(at(column, row)) + point(F64(across), F64(down)) * 3.0
      color = tab.color_at(css("#map"), spot.x * scale, spot.y * scale)
      if (color.r, color.g, color.b) != (255, 248, 228) { continue }
      if clutches.all(it => (it.x - spot.x).hypot(it.y - spot.y) > 15.0) { clutches.push(spot) }
    }
  }

  clutches.size
}

fn point_at_spot(tab: BrowserTab, spot: Point) {
  pixel = on_screen(tab, spot)
  tab.point_at(css("#map"), pixel.x, pixel.y)
}

pub fn click_spot(tab: BrowserTab, spot: Point) {
  point_at_spot(tab, spot)
  tab.pointer_down()
  tab.pointer_up()
}

pub fn tap_spot(tab: BrowserTab, spot: Point) {
  pixel = on_screen(tab, spot)
  tab.finger_down(css("#map"), pixel.x, pixel.y)
  tab.finger_up()
}

pub fn point_at_patch(tab: BrowserTab, column: Int, row: Int) {
  point_at_spot(tab, layout.center(at(column, row)))
}

pub fn click_patch(tab: BrowserTab, column: Int, row: Int) {
  click_spot(tab, layout.center(at(column, row)))
}

pub fn click_patches(tab: BrowserTab, patches: Patches) {
  for (column, row) in patches { click_patch(tab, column, row) }
}

// Picks the tool that has this label, and clicks each patch with it.
pub fn plan_work(tab: BrowserTab, tool: Str, patches: Patches) {
  if not patches.is_empty() { tab.click(tool) }
  click_patches(tab, patches)
}

pub fn plan_the_opening(tab: BrowserTab) { click_patches(tab, opening_burns) }

pub fn open_with_a_blind() -> BrowserTab {
  tab = open_ranch()
  plan_the_opening(tab)
  plan_work(tab, "Build a blind", [(2, 2)])
  tab
}

pub data Sums { work: Text, steers: Text, beef: Text, visitors: Text, land: Text, profit: Text }

// The lines of the money forecast.
pub fn sums(tab: BrowserTab) -> Sums {
  [work, steers, beef, visitors, land, profit] =
    tab.texts(css(".sums dd")) else panic("the forecast has six lines")
  Sums { work, steers, beef, visitors, land, profit }
}

// The advice, or else why the plan is refused.
pub fn advice(tab: BrowserTab) -> Text { tab.texts(css(".advice"))[0] }

pub fn tool_hint(tab: BrowserTab) -> Text { tab.texts(css(".tools + .hint"))[0] }

// Opens Help, and leaves it open.
pub fn fine_print(tab: BrowserTab) -> Text {
  tab.click("Help")
  tab.click(css("summary"))
  tab.texts(css(".fine-print"))[0]
}

pub fn has_dialog(tab: BrowserTab) -> Bool { tab.count(css("dialog")) > 0 }

// What the count says of the year's money.
pub fn takings_told(tab: BrowserTab) -> Text { tab.texts(css(".takings"))[0] }

// Whether the yellow arrow is over each of the stands at (8, 3), (9, 4) and (6, 5).
pub fn arrows(tab: BrowserTab) -> List<Bool> {
  wait(300ms)
  [at(8, 3), at(9, 4), at(6, 5)].map(
    place => color_at(tab, layout.center(place) - point(0.0, 18.0)) == (255, 225, 26)
  )
}

// Each card as "Yes 5/4, No 0/0": a dancing ground, its nest sites and those by chick cover, for
// this spring and then next.
pub fn cards(tab: BrowserTab) -> List<Text> {
  tab.texts(css(".hills .amount"))
    .chunks(6)
    .map(it => "{it[0]} {it[2]}/{it[4]}, {it[1]} {it[3]}/{it[5]}")
}

// Each card's birds now and at the next count, as "10 → 18".
pub fn bird_counts(tab: BrowserTab) -> List<Text> { tab.texts(css(".hills .count")) }

pub fn birds_expected(tab: BrowserTab) -> List<Text> { tab.texts(css(".hills .count b")) }
pub fn hills_at_risk(tab: BrowserTab) -> List<Text> { tab.texts(css(".at-risk h2")) }
pub fn chosen(tab: BrowserTab) -> List<Text> { tab.texts(css(`.choices [aria-pressed="true"]`)) }

// The year, the cash and the birds.
pub fn standing(tab: BrowserTab) -> List<Text> { tab.texts(css(".standing b")) }

pub fn run_to_dawn(tab: BrowserTab) {
  tab.click("Run the year")
  tab.click("Skip to dawn")
}

// Runs the year, and goes on from its count to plan the next.
pub fn run_on_to(tab: BrowserTab, year: Int) {
  run_to_dawn(tab)
  tab.click("On to year {year}")
}

pub fn run_to_the_ending(tab: BrowserTab) {
  run_to_dawn(tab)
  tab.click("See how you did")
}

// The two ways to erase a game, with the buttons that bring up each question and agree to it.
pub table Question | buttons: List<Text>     | yes: Str {
  start_over       | ["Books", "Start over"] | "Give it up"
  play_again       | ["Play again"]          | "Start a new ranch"
}

pub fn ask(tab: BrowserTab, question: Question) {
  for button in question.buttons { tab.click(button) }
  expect tab.is_visible(question.yes)
}

pub fn ask_and_agree(tab: BrowserTab, question: Question) {
  ask(tab, question)
  tab.click(question.yes)
}

pub fn open_book(tab: BrowserTab, book: Str) {
  tab.click("Books")
  tab.click(book)
}

// The rows of the table that's showing.
pub fn ledger(tab: BrowserTab) -> List<Text> {
  cells = tab.texts(css(".ledger tbody tr > *"))
  cells.chunks(tab.count(css(".ledger thead th"))).map(row => row.join(" "))
}

pub fn money_book(tab: BrowserTab) -> List<Text> {
  open_book(tab, "Money")
  rows = ledger(tab)
  tab.click("Close")
  rows
}

// The whole numbers in a row or a sentence.
pub fn figures(row: Str) -> List<Int> {
  row.replace("$", "").replace(",", "").words().list().filter_map(word => word.to_int())
}

// A table scrolls inside its own frame, so the dialog round it never overflows.
pub fn expect_whole_ledger(tab: BrowserTab) {
  frame = tab.bounding_box(css(".ledger"))
  last_column = tab.bounding_box(css(".ledger thead th:last-child"))
  expect last_column.x + last_column.width <= frame.x + frame.width
}
