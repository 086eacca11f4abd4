import test_tabs { css, open_tab }

import ./helpers { choose, read_column, speech, work_out }

with test_tabs

test "the page opens with the first and final lineups, and the memories between them" {
  tab = open_tab("/")
  expect tab.texts(css(".column h3")) == ["Start", "After 1", "After 2", "After 3", "Finish"]
  expect read_column(tab, 0) == "AM CI DK" and read_column(tab, 4) == "CI DA MK"
  expect read_column(tab, 2) == ".. .. .."
  expect tab.texts(css(".scrap b")) == ["Angus", "Kirsty", "Isla", "Dougal"]
  expect tab.texts(css("#moment-2 q")) == [
    "I stood in the middle row, door side, after the second figure.",
    "I stood in the top row, window side, after the second figure.",
  ]
}

test "the first dance goes as README.md shows" {
  tab = open_tab("/")
  expect tab.is_visible("The Kitchen, dance 1")
  work_out(tab, 0, "Long corners", "forward")
  expect read_column(tab, 1) == "KM CI DA" and speech(tab).headline == "1 of 4 calls proved"
  work_out(tab, 1, "Half star", "forward")
  expect read_column(tab, 2) == "IC MK DA"
  work_out(tab, 2, "Strip the willow", "forward")
  expect read_column(tab, 3) == "MK DA CI"
  choose(tab, 3, "Half reel")
  expect speech(tab).headline.starts_with("That’s my card!")
  expect tab.texts(css(".caption")) == ["1. Long corners!"]
  tab.click("Programme")
  expect tab.is_visible("The Kitchen, dance 1, solved")
}

test "the rules can be read and put away" {
  tab = open_tab("/")
  tab.click("How to play")
  expect tab.is_visible("Trust the memories") and tab.is_visible("Walk it through first")
  expect tab.is_visible("Test a rival to your choice")
    and tab.is_visible("See which rivals are left")
  tab.press("escape")
  expect not tab.is_visible("Trust the memories")
}

test "the largest dance fits a phone and a small laptop" {
  set_time_limit(120s)
  tab = open_tab("/?evening=hogmanay&dance=2")
  for width in [360, 1000] {
    tab.resize(width, 800)
    expect not tab.overflows_horizontally(css("html"))
  }
}

test "random clicking breaks nothing" {
  set_time_limit(120s)
  tab = open_tab("/")
  tab.set_frame_rate(4)
  tab.run_random_steps(80)
}
