// The rivals that the caller names, as a player reads them on the page.
import test_tabs { BrowserTab, css, open_tab }

import ./helpers {
  begin_walk, carry, choose, cross_out, is_in_sight, read_repertoire, saved_text, speech, work_out,
}

with test_tabs

const wedding = "/?evening=wedding&dance=5"

fn remark_on(number: Int, rivals: Str) -> Text {
  "Figure {number} fits so far, but it isn’t proved. Work on from it, or rule out {rivals}."
}

test "the list shrinks as rivals are crossed out, and follows Undo" {
  tab = open_tab(wedding)
  work_out(tab, 0, "Long corners", "forward")
  expect speech(tab).remark == remark_on(1, "Cross over and Half star")
  cross_out(tab, 0, ["Cross over"])
  expect speech(tab).remark == remark_on(1, "Half star")
  cross_out(tab, 0, ["Half star"])
  expect speech(tab).headline == "1 of 5 calls proved"
    and speech(tab).remark.starts_with("Follow a dancer")
  tab.click("Undo")
  expect speech(tab).remark == remark_on(1, "Half star")
}

test "working on rules out a rival, and crosses nothing out" {
  tab = open_tab("/?evening=kitchen&dance=3")
  work_out(tab, 0, "Poussette", "forward")
  expect speech(tab).remark == remark_on(1, "Cast off and Long corners")
  work_out(tab, 1, "Cast off", "forward")
  expect speech(tab).remark == remark_on(1, "Cast off and Long corners")
  work_out(tab, 2, "Long corners", "forward")
  expect speech(tab).remark == remark_on(1, "Cast off")
    and speech(tab).headline == "0 of 4 calls proved"
  saved = saved_text(tab) else panic("the working should be saved")
  expect saved.split_text(`"crossed_out":[]`).list().size - 1 == 4
}

test "a crossing out further on rules out a rival" {
  tab = open_tab(wedding)
  work_out(tab, 0, "Long corners", "forward")
  work_out(tab, 1, "Strip the willow", "forward")
  expect speech(tab).remark == remark_on(1, "Cross over and Half star")
  cross_out(tab, 1, ["Half star"])
  expect speech(tab).remark == remark_on(1, "Cross over")
}

test "working backward, rivals are named only at the finish or next to a proved call" {
  tab = open_tab(wedding)
  work_out(tab, 4, "Half star", "backward")
  expect speech(tab).remark
    == remark_on(5, "Cross over, Cast off, Strip the willow and Long corners")
  work_out(tab, 3, "Strip the willow", "backward")
  expect speech(tab).remark == remark_on(4, "Cast off")
    and speech(tab).headline == "1 of 5 calls proved"
  work_out(tab, 2, "Cast off", "backward")
  expect speech(tab).remark
    == "Figure 3 fits so far, but it isn’t proved. First prove the figures between it and the start, or the finish."
}

test "a wrong figure has the true one for a rival, and with that crossed out none may be left" {
  tab = open_tab(wedding)
  work_out(tab, 0, "Half star", "forward")
  expect speech(tab).remark == remark_on(1, "Cross over and Long corners")
  cross_out(tab, 0, ["Long corners"])
  expect speech(tab).remark == remark_on(1, "Cross over")
  cross_out(tab, 0, ["Cross over"])
  expect speech(tab).remark
    == "Figure 1 fits so far, but it isn’t proved. Look again at what you’ve crossed out for it."
}

// Hovering scrolls the page to the speech, whose words must then fit without scrolling inside it.
fn expect_whole(tab: BrowserTab, width: Int) {
  tab.hover(css(".speech"))
  (box, words) = (tab.bounding_box(css(".speech")), tab.bounding_box(css(".speech p")))
  expect words.y + words.height < box.y + box.height + 1.0
  expect is_in_sight(tab, ".speech", width, 800)
  expect not tab.overflows_horizontally(css("html, .speech"))
}

test "five rivals are named once the lineups are full, and none is cut off" {
  set_time_limit(120s)
  width = each(1280, 390)
  tab = open_tab("/?evening=hogmanay&dance=2")
  tab.resize(width, 800)
  choose(tab, 0, "Poussette")
  expect speech(tab).remark
    == "To prove figure 1, fill the lineups on both sides of it. Its arrows carry the dancers through."
  carry(tab, 0, "forward")
  expect speech(tab).remark
    == remark_on(1, "Cast off, Strip the willow, Under the arch, Half star and Half reel")
  expect_whole(tab, width)
  work_out(tab, 1, "Under the arch", "forward")
  expect speech(tab).remark == remark_on(2, "Half reel")
    and speech(tab).headline == "1 of 6 calls proved"
}

// No dance has more than six figures, and no five have longer titles than these.
test "the longest list shows whole, beside a walk-through too" {
  set_time_limit(120s)
  tab = open_tab("/?evening=hogmanay&dance=4")
  tab.set_frame_rate(4)
  for call, figure in ["Strip the willow", "Circle left", "Under the arch", "Half reel"] {
    cross_out(tab, call, read_repertoire(tab))
    work_out(tab, call, figure, "forward")
  }

  work_out(tab, 4, "Half reel", "forward")
  expect speech(tab).remark
    == remark_on(5, "Strip the willow, Under the arch, Circle left, Long corners and Petronella")
  for is_walking in [false, true] {
    if is_walking { begin_walk(tab, "forward", "After 4") }
    for width in [1280, 390] {
      tab.resize(width, 800)
      expect_whole(tab, width)
    }
  }
}
