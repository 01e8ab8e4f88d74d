import test_tabs { wait }

import ./helpers { open_ranch, shade_of }

with test_tabs

test "each height of grass has a color of its own" {
  tab = open_ranch()
  wait(1s)
  expect [0, 2, 4, 5].map(column => shade_of(tab, column, 2))
    == ["gold", "pale green", "green", "blue"]
}
