import test_tabs { BrowserTab, css, open_tab, role }

import ./helpers { begin_walk, put, read_places, read_walk, walk }

with test_tabs

const wedding = "/?evening=wedding&dance=5"

fn outcome(tab: BrowserTab) -> List<Text> { tab.texts(css(".outcome p")) }

fn can_add(tab: BrowserTab) -> Bool { tab.count(css(".offer:enabled")) > 0 }

fn is_open(tab: BrowserTab) -> Bool { tab.count(css("#walk")) == 1 }

test "each column offers a walk-through wherever the card goes on" {
  tab = open_tab(wedding)
  (column, directions) =
    each(("Start", "forward"), ("After 4", "forward backward"), ("Finish", "backward"))
  tab.click("Walk through from {column}")
  expect tab.texts(role(:menuitem))
    == directions.split(' ').list().map(it => "Walk {it} from {column}")
}

test "a walk stops at a broken memory, and goes on once that's taken back" {
  tab = open_tab(wedding)
  begin_walk(tab, "forward", "Start")
  expect tab.is_disabled("Take it back")
  walk(tab, ["Cast off"])
  expect read_walk(tab) == ["AM CI DK FR", "CI DK FR AM"] and not can_add(tab)
  expect outcome(tab) == [
    "Cast off clashes. It breaks 1 memory:",
    "Dougal I was in the third row after the first figure.",
  ]
  tab.click("Take it back")
  walk(tab, ["Long corners", "Strip the willow", "Cast off"])
  expect read_walk(tab)[1..] == ["RM CI DK FA", "CI DK FA MR", "DK FA MR CI"] and can_add(tab)
  expect outcome(tab) == ["Cast off has no clash. Pick one to walk as figure 4."]
  expect tab.is_disabled("Undo") and tab.is_disabled("Start over")
  expect tab.count(css(".controls button")) == 0 and tab.stored(:local, "lost-card") is none
}

test "a walk with gaps says who is in the way, and ends with the card" {
  tab = open_tab(wedding)
  put(tab, 2, 7, "Rhona")
  put(tab, 3, 6, "Callum")
  begin_walk(tab, "forward", "After 2")
  walk(tab, ["Cross over"])
  expect outcome(tab) == [
    "Cross over clashes with After 3. It puts Rhona at bottom window, but Callum is in the way.",
  ]
  expect read_places(tab, ".in-the-way .spot") == ".. .. .. C."
  expect tab.texts(css(".ringed")) == ["C"]
  tab.click("Take it back")
  walk(tab, ["Cast off", "Strip the willow"])
  expect read_walk(tab) == [".. .. .. .R", ".. .. .R C.", ".. .R C. .."]
  expect tab.name_of(css(".step:last-child .plan"))
    == "a gap and a gap, a gap and Rhona, Callum and a gap, a gap and a gap"
  walk(tab, ["Cross over"])
  expect outcome(tab) == [
    "Cross over clashes with Finish. It puts Callum at third door, but Isla is in the way. So is Angus.",
  ]
  tab.click("Take it back")
  walk(tab, ["Half star"])
  expect outcome(tab) == ["Half star has no clash. The card goes no further."] and not can_add(tab)
}

test "a dancer who is pencilled somewhere else clashes, though their new place is free" {
  tab = open_tab(wedding)
  put(tab, 2, 7, "Rhona")
  put(tab, 1, 0, "Rhona")
  begin_walk(tab, "backward", "After 2")
  walk(tab, ["Cross over"])
  expect outcome(tab) == [
    "Cross over clashes with After 1. It puts Rhona at bottom window, but Rhona is already at top window.",
  ]
}

test "closing, changing dance or reloading ends a walk-through for good" {
  tab = open_tab("/")
  tab.click("Programme")
  tab.click("The Wedding, dance 5")
  begin_walk(tab, "backward", "Finish")
  walk(tab, ["Cross over"])
  expect is_open(tab)
  match each("close", "reload", "back") {
    "close" => tab.click("Close the walk-through")
    "reload" => tab.reload()
    else => {
      tab.back()
      expect not is_open(tab)
      tab.forward()
    }
  }

  expect not is_open(tab) and tab.is_visible("The Wedding, dance 5")
}

test "the focus goes into a walk-through, follows it, and comes back to its column" {
  tab = open_tab(wedding)
  tab.press_in("Walk through from Start", "enter")
  tab.press("enter")
  expect tab.is_focused("Walk Cross over")
  for key in ["tab", "enter"] { tab.press(key) }
  expect tab.is_focused("Take it back")
  tab.press("enter")
  expect tab.is_focused("Walk Cast off")
  tab.press_in("Close the walk-through", "enter")
  expect tab.is_focused(role(:button, "Walk through from Start"))
}
