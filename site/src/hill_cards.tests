import test_tabs { css }

import ./helpers { click_patch, open_ranch }

with test_tabs

test "the cards warn of a lost dancing ground until a burn saves it" {
  tab = open_ranch()
  expect tab.texts(css(".hills .count")) == ["10 → 0", "0 → 0", "6 → 0", "0 → 0"]
  expect tab.texts(css(".at-risk h2")) == ["Bluestem Knob", "Coyote Mound"]
  click_patch(tab, 7, 6)
  expect tab.has_text(css(".advice"), "Bluestem Knob will lose its dancing ground.")

  // At Bluestem Knob, 17 chicks join 10 birds, winter takes 11, and 2 move in.
  click_patch(tab, 2, 4)
  expect tab.texts(css(".hills .count"))[0] == "10 → 18"
  expect tab.texts(css(".hills li"))[..6] == [
    "Room to dance", "5 nest sites", "4 by chick cover",
    "Nowhere to dance", "0 nest sites", "0 by chick cover",
  ]
  expect tab.count(css(".at-risk")) == 0
}
