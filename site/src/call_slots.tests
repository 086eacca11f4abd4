import test_tabs { css, open_tab }

import ./helpers { carry, cross_out, put, read_column, standings, work_out }

with test_tabs

test "calls are proved from both ends, once the dancers are carried through them" {
  tab = open_tab("/")
  helpers.choose(tab, 0, "Long corners")
  expect tab.is_visible("Figure 1: Long corners") and standings(tab) == ["", "", "", ""]
  carry(tab, 0, "forward")
  work_out(tab, 3, "Half reel", "backward")
  expect read_column(tab, 1) == "KM CI DA" and read_column(tab, 3) == "MK DA CI"

  // Long corners would also leave Dougal where he remembers, so the reel is only a guess so far.
  expect standings(tab) == ["proved", "", "", ""]
  cross_out(tab, 3, ["Long corners"])
  expect standings(tab) == ["proved", "", "", "proved"]
}

test "a wrong call breaks a memory, and a changed one doesn't fit until it's carried again" {
  tab = open_tab("/")
  work_out(tab, 0, "Half reel", "forward")
  expect read_column(tab, 1) == "DK CI AM" and tab.texts(css(".verdict")) == ["no"]
  expect standings(tab) == ["", "", "", ""]
  helpers.choose(tab, 0, "Long corners")
  expect standings(tab) == ["doesn’t fit", "", "", ""]
  carry(tab, 0, "forward")
  expect standings(tab) == ["proved", "", "", ""]
  put(tab, 1, 0, "Angus")
  expect standings(tab) == ["doesn’t fit", "", "", ""]
}

test "a figure can be crossed out and brought back, and a choice rubbed out" {
  tab = open_tab("/")
  tab.click("Figure 2: choose")
  for figure in ["Half star", "Half reel", "Half star"] { tab.click("Cross out {figure}") }
  expect tab.texts(css(".option.crossed")) == ["Reel"]
  tab.click(css(".pick", text: "Half star"))
  tab.click("Figure 2: Half star")
  tab.click("Rub out")
  expect tab.is_visible("Figure 2: choose")
    and tab.texts(css("#call-1 .option.crossed")) == ["Reel"]
}

test "a slot draws the figure that was chosen, right or wrong" {
  tab = open_tab("/")
  helpers.choose(tab, 0, "Strip the willow")
  expect tab.count(css("#call-0 .slot polyline")) == 6
  helpers.choose(tab, 0, "Long corners")
  expect tab.count(css("#call-0 .slot polyline")) == 1
}

test "no memory covers a call's arrows in a small laptop's window" {
  set_time_limit(120s)
  tab = open_tab("/?evening=hall&dance=8")
  tab.resize(each(1000, 1024, 1112), 768)
  work_out(tab, 0, "Petronella", "forward")
  helpers.choose(tab, 1, "Cross over")
  arrows = tab.bounding_boxes(css("#call-1 .carries button"))
  memories = tab.bounding_boxes(css(".scrap, .scrap .portrait"))
  expect arrows.size == 2 and not arrows.any(arrow => memories.any(it => it.overlaps(arrow)))
  carry(tab, 1, "forward")
  expect read_column(tab, 2) == "MA KI DC"
}
