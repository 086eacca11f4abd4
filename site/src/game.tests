import test_tabs { css, open_tab, wait }

import ./helpers { read_column }

with test_tabs

test "starting over can be undone, though another tab has played another dance" {
  (tab, other) = (open_tab("/"), open_tab("/?evening=hall&dance=1"))
  tab.press_in(css("#cell-1-0"), "a")
  tab.click("Start over")
  other.press_in(css("#cell-1-0"), "m")
  wait(1s)
  tab.press("ctrl+z")
  expect read_column(tab, 1) == "A. .. .." and read_column(other, 1) == "M. .. .."
}

test "starting over can be undone after a look at another dance" {
  tab = open_tab("/")
  tab.press_in(css("#cell-1-0"), "a")
  tab.click("Start over")
  tab.click("Programme")
  tab.click("The Wedding, dance 3")
  tab.back()
  tab.press("ctrl+z")
  expect read_column(tab, 1) == "A. .. .."
}
