// Games that were saved while every stand of cedars cost $1,500. The text is as that page wrote it,
// and the figures are those that it showed.
import test_tabs

import ./helpers {
  figures, money_book, open_save, plan_work, run_to_dawn, standing, stored_text, sums,
}
import ./rules/games { good_save }

with test_tabs

// Year 3 clears four stands.
const three_good_years = `{"seed":1,"plans":[`
  + `{"jobs":[{"work":"long_burn","place":46},{"work":"long_burn","place":73},`
  + `{"work":"long_burn","place":7},{"work":"blind","place":24}],"bunches":24},`
  + `{"jobs":[{"work":"long_burn","place":14},{"work":"long_burn","place":77},`
  + `{"work":"long_burn","place":71},{"work":"short_burn","place":50},`
  + `{"work":"short_burn","place":95}],"bunches":24},`
  + `{"jobs":[{"work":"long_burn","place":57},{"work":"long_burn","place":84},`
  + `{"work":"long_burn","place":30},{"work":"short_burn","place":6},{"work":"blind","place":68},`
  + `{"work":"clearing","place":41},{"work":"clearing","place":53},{"work":"clearing","place":61},`
  + `{"work":"clearing","place":86}],"bunches":24}],"draft":{"jobs":[]}}`

const three_rows: List<Text> = [
  "1 $9,500 $48,000 $12,000 $72,000 $0 $62,500",
  "2 $6,500 $48,000 $12,000 $72,000 $3,600 $71,600",
  "3 $16,500 $48,000 $12,000 $72,000 $3,800 $70,900",
]

// Year 5 clears two stands, and ends $350 short.
const foreclosed = `{"seed":1,"plans":[{"jobs":[],"bunches":0},{"jobs":[],"bunches":0},`
  + `{"jobs":[],"bunches":0},{"jobs":[],"bunches":0},{"jobs":[{"work":"short_burn","place":46},`
  + `{"work":"clearing","place":41},{"work":"clearing","place":53}],"bunches":4}],`
  + `"draft":{"jobs":[]}}`

test "an old save has the cash, the birds and the books that it had" {
  tab = open_save(three_good_years)
  expect standing(tab) == ["4", "$70,900", "44"]
  expect money_book(tab) == three_rows
  expect stored_text(tab) == three_good_years
}

// At today's price, the same moves end with $165,200.
test "a whole game at the old price ends with the cash that it had" {
  set_time_limit(120s)
  tab = open_save(good_save(10, pricing: :flat))
  expect tab.is_visible("56 birds and $162,200, after 10 years")
}

test "a ranch that the bank took stays taken" {
  tab = open_save(foreclosed)
  expect tab.is_visible("The bank takes the ranch") and standing(tab) == ["5", "−$350", "0"]
}

test "an old game goes on at today's price, and each year keeps its own" {
  set_time_limit(120s)
  tab = open_save(three_good_years)
  plan_work(tab, "Clear cedars", [(9, 0), (10, 0)])
  expect sums(tab).work == "−$2,000"
  run_to_dawn(tab)
  tab.reload()
  rows = money_book(tab)
  expect rows[..3] == three_rows and rows[3].starts_with("4 $2,000 ")
}

test "an old year that's taken back is run again at today's price" {
  set_time_limit(120s)
  tab = open_save(foreclosed)
  tab.click("Take the year back")
  expect sums(tab).work == "−$3,000" and tab.is_visible("40 head")
  run_to_dawn(tab)
  tab.reload()
  expect standing(tab) == ["6", "$650", "0"]
}

test "an old draft gets today's price" {
  jobs = `[{"work":"clearing","place":41},{"work":"clearing","place":53}]`
  tab = open_save(`{"seed":1,"plans":[],"draft":{"jobs":` + jobs + "}}")
  expect sums(tab).work == "−$2,000"
}

// Each year clears two stands. They name no pricing, today's and the old one.
const three_pricings = `{"seed":1,"plans":[`
  + `{"jobs":[{"work":"clearing","place":41},{"work":"clearing","place":53}]},`
  + `{"jobs":[{"work":"clearing","place":61},{"work":"clearing","place":86}],`
  + `"pricing":"shared_crew"},`
  + `{"jobs":[{"work":"clearing","place":9},{"work":"clearing","place":10}],"pricing":"flat"}]}`

test "a saved year pays the price that it names, or the old one if it names none" {
  tab = open_save(three_pricings)
  expect standing(tab)[..2] == ["4", "$16,000"]
  expect money_book(tab).map(row => figures(row)[1]) == [3000, 2000, 3000]
}

test "the next move writes the old price's name into a year that had none" {
  tab = open_save(`{"seed":1,"plans":[{}]}`)
  tab.type("Steers", "10")
  expect stored_text(tab)
    == `{"seed":1,"plans":[{"jobs":[],"bunches":0,"pricing":"flat"}],"draft":{"jobs":[],"bunches":1}}`
}
