import test_tabs { css, open_tab }

import ./helpers { read_column }

with test_tabs

test "the page opens with the first and final lineups, and the memories between them" {
  tab = open_tab("/")
  expect tab.texts(css(".column h3")) == ["Start", "After 1", "After 2", "After 3", "Finish"]
  expect read_column(tab, 0) == "AM CI DK" and read_column(tab, 4) == "CI DA MK"
  expect read_column(tab, 2) == ".. .. .."
  expect tab.texts(css(".scrap b")) == ["Angus", "Kirsty", "Isla", "Dougal"]
  expect tab.texts(css("#moment-2 q")) == [
    "I stood in the middle row, door side, after the second figure.",
    "I stood in the top row, window side, after the second figure.",
  ]
}
