import test_tabs { BrowserTab, css, open_tab, wait }

import ./cast { Person }
import ./helpers { begin_walk, cross_out, put, solve_first_dance, walk, work_out }

with test_tabs

// Reads the drawing as the grid is read. A dot is a place where nobody is standing.
fn read_floor(tab: BrowserTab, heights: List<Int> = [152, 224, 296]) -> Text {
  spots = Person.all[..heights.size * 2].map(it => {
    dancer = css("#dancer-{it.name}")
    if tab.count(dancer) == 0 { "" } else { tab.attribute(dancer, "transform") else "" }
  })

  rows = heights.map(y => {
    [134, 266]
      .map(x => spots.find("translate({x}.0 {y}.0)").map(it => initial_of(it)) else ".")
      .join("")
  })

  rows.join(" ")
}

fn open_hall() -> BrowserTab {
  tab = open_tab("/")
  tab.set_frame_rate(5)
  tab
}

test "only a proved figure can be danced, and it ends in its lineup" {
  tab = open_hall()
  work_out(tab, 0, "Half reel", "forward")
  expect tab.count(css(".controls button")) == 0 and read_floor(tab) == "AM CI DK"
  work_out(tab, 0, "Long corners", "forward")
  tab.click("Dance figure 1")
  wait(2s)
  expect tab.texts(css(".caption")) == ["1. Long corners!"] and read_floor(tab) == ".M CI D."
  wait(6s)
  expect tab.texts(css(".caption")) == ["After 1"] and read_floor(tab) == "KM CI DA"
}

test "a stretch that was proved backward begins partway through the dance" {
  tab = open_hall()
  work_out(tab, 3, "Half reel", "backward")
  work_out(tab, 2, "Strip the willow", "backward")
  tab.click("Dance figures 3–4")
  expect tab.texts(css(".caption")) == ["3. Strip the willow!"] and read_floor(tab) == "IC MK DA"
  wait(4200ms)
  expect tab.texts(css(".caption")) == ["4. Half reel!"] and read_floor(tab) == "MK DA CI"
  wait(4s)
  expect tab.texts(css(".caption")) == ["Finish"] and read_floor(tab) == "CI DA MK"
}

test "the dancing ends when it's stopped, or when its proof is undone" {
  tab = open_hall()
  work_out(tab, 0, "Long corners", "forward")
  tab.click("Dance figure 1")
  wait(2s)
  buttons = each("Stop", "Undo Redo")
  for button in buttons.split(' ') { tab.click(button) }
  wait(1s)
  expect tab.is_visible("Dance figure 1") and read_floor(tab) == "AM CI DK"
}

test "midway through a later figure, just the dancers whom it moves are out of their places" {
  tab = open_hall()
  solve_first_dance(tab)
  wait(5800ms)
  expect tab.texts(css(".caption")) == ["2. Half star!"] and read_floor(tab) == ".. .. DA"
}

test "a set of four couples stands in four rows" {
  tab = open_tab("/?evening=wedding&dance=1")
  expect read_floor(tab, heights: [138, 195, 252, 309]) == "AM CI DK FR"
}

test "someone who asks for less motion isn't danced at until they ask for it" {
  tab = open_hall()
  tab.set_reduced_motion(true)
  solve_first_dance(tab)
  expect tab.texts(css(".caption")) == ["Start"]
  tab.click("Dance it all")
  expect tab.texts(css(".caption")) == ["1. Long corners!"]
}

test "each end's stretch has its own button, and the unproved calls between them have none" {
  tab = open_hall()
  work_out(tab, 0, "Long corners", "forward")
  work_out(tab, 3, "Half reel", "backward")
  expect tab.texts(css(".controls button")) == ["Dance figure 1"]
  cross_out(tab, 3, ["Long corners"])
  expect tab.texts(css(".controls button")) == ["Dance figure 1", "Dance figure 4"]
}

test "the dancers walk each step of a walk-through, which is labelled as one" {
  tab = open_hall()
  begin_walk(tab, "forward", "Start")
  walk(tab, ["Long corners"])
  expect tab.texts(css(".caption, .banner")) == ["Walk-through: Long corners", "Walk-through"]
  expect read_floor(tab) == "AM CI DK"
  wait(1200ms)
  expect read_floor(tab) == ".M CI D."
  wait(2s)
  expect read_floor(tab) == "KM CI DA"
  tab.click("Take it back")
  expect read_floor(tab) == "AM CI DK"
  tab.click("Close the walk-through")
  expect tab.texts(css(".caption, .banner")) == ["Start"]
}

test "a walk backward has only the pencilled dancers, who are joined as they arrive" {
  tab = open_hall()
  put(tab, 3, 4, "Morag")
  put(tab, 2, 5, "Angus")
  begin_walk(tab, "backward", "After 3")
  expect read_floor(tab) == ".. .. M." and tab.count(css("#hall .body")) == 1
  walk(tab, ["Strip the willow"])
  expect tab.texts(css(".banner")) == ["Walk-through: Strip the willow, backward"]
  expect read_floor(tab) == ".. .. M." and tab.count(css("#hall .body")) == 1
  wait(3s)
  expect read_floor(tab) == ".M .. .A" and tab.count(css("#hall .body")) == 2
}

test "a proved figure and a walk-through take turns on the floor" {
  tab = open_hall()
  work_out(tab, 0, "Long corners", "forward")
  begin_walk(tab, "backward", "Finish")
  expect read_floor(tab) == "CI DA MK"
  tab.click("Dance figure 1")
  expect tab.texts(css(".caption, .banner")) == ["1. Long corners!"]
  walk(tab, ["Half reel"])
  wait(3s)
  expect tab.texts(css(".caption")) == ["Walk-through"] and read_floor(tab) == "MK DA CI"
}

test "someone who asks for less motion sees each step at once" {
  tab = open_hall()
  tab.set_reduced_motion(true)
  begin_walk(tab, "forward", "Start")
  walk(tab, ["Long corners"])
  expect read_floor(tab) == "KM CI DA"
}

test "at one frame a second, a dance and a walk-through both slow down" {
  tab = open_tab("/")
  tab.set_frame_rate(1)
  work_out(tab, 0, "Long corners", "forward")
  tab.click("Dance figure 1")
  wait(10s)
  expect tab.texts(css(".caption")) == ["1. Long corners!"]
  wait(10s)
  expect tab.texts(css(".caption")) == ["After 1"]

  begin_walk(tab, "forward", "Start")
  walk(tab, ["Long corners"])
  wait(5s)
  expect tab.count(css("#hall.walking")) == 1 and read_floor(tab) == ".M CI D."
  wait(7s)
  expect tab.count(css("#hall.walking")) == 0 and read_floor(tab) == "KM CI DA"
}
