import test_tabs { BrowserTab, css, open_tab }

import ./helpers { carry, choose, failed_figures, put, read_column, read_walk, solve_first_dance }

with test_tabs

fn speech(tab: BrowserTab) -> List<Text> { tab.texts(css(".speech h2, .speech p, .speech li")) }

test "a hint nudges, then explains, and then writes on the card" {
  tab = open_tab("/")
  tab.click("Hint")
  expect speech(tab) == ["Where was Isla after figure 2?"]
  expect tab.texts(css(".scrap.hinted b")) == ["Isla"]
    and tab.texts(css(".hinted h3")) == ["After 2"]
  tab.click("Tell me more")
  expect speech(tab)[1]
    == "Going by what Isla remembers, the only place left is the top row, window side."
  tab.click("Pencil it in")
  expect read_column(tab, 2) == "I. .. .." and tab.count(css(".hinted")) == 0
}

test "a hint goes when the card changes, and Undo doesn't bring it back" {
  tab = open_tab("/")
  tab.click("Hint")
  put(tab, 1, 0, "Angus")
  expect speech(tab)[0] == "0 of 4 calls proved"
  tab.click("Undo")
  expect speech(tab)[0] == "I’ve lost my card! What did I call?"
}

test "the caller says how things stand, and calls the whole dance when it's solved" {
  tab = open_tab("/")
  choose(tab, 0, "Half reel")
  expect speech(tab)[1].starts_with("To prove figure 1,")
  carry(tab, 0, "forward")
  expect speech(tab)[1] == "That’s not how Angus remembers it after figure 1."
  choose(tab, 0, "Long corners")
  carry(tab, 0, "forward")
  expect speech(tab)[0] == "1 of 4 calls proved"
  solve_first_dance(tab)
  expect speech(tab)[1] == "Long corners, Half star, Strip the willow, Half reel."
  expect tab.texts(css(".caption")) == ["1. Long corners!"] and not tab.is_visible("Hint")
}

test "the caller says what a call that fits still needs" {
  tab = open_tab("/?evening=kitchen&dance=11")
  choose(tab, 0, "Under the arch")
  carry(tab, 0, "forward")
  choose(tab, 1, "Petronella")
  carry(tab, 1, "forward")
  expect speech(tab) == [
    "0 of 4 calls proved",
    "Figure 1 fits so far, but it isn’t proved. Work on from it, or cross out its rivals.",
  ]
  tab.click("Figure 1: Under the arch")
  tab.click("Rub out")
  expect speech(tab)[1]
    == "Figure 2 fits so far, but it isn’t proved. First prove the figures between it and the start, or the finish."
  tab.click("Undo")
  tab.click("Figure 1: Under the arch")
  tab.click("Cross out Petronella")
  expect speech(tab)[0] == "2 of 4 calls proved"
}

test "the caller doesn't ask for rivals to be crossed out when they all are" {
  tab = open_tab("/?evening=kitchen&dance=11")
  tab.click("Figure 1: choose")
  for figure in tab.texts(css(".pick")) { tab.click("Cross out {figure}") }
  tab.click(css(".pick", text: "Petronella"))
  carry(tab, 0, "forward")
  expect speech(tab)[1]
    == "Figure 1 fits so far, but it isn’t proved. Look again at what you’ve crossed out for it."
}

// On a narrow screen, a hint stays at the top of the window. Scrolling is rounded to a pixel.
fn expect_focus_in_sight(tab: BrowserTab, window_height: Int) {
  (hint, focused) = (tab.bounding_box(css(".hinting")), tab.bounding_box(css(":focus")))
  expect hint.y + hint.height <= focused.y and focused.y + focused.height < F64(window_height + 1)
}

test "a hint doesn't cover the square that the arrow keys move to" {
  tab = open_tab("/?evening=hogmanay&dance=2")
  tab.resize(900, 600)
  tab.click("Hint")
  tab.focus(css("#cell-5-0"))
  tab.press("left")
  expect_focus_in_sight(tab, 600)
}

test "with the longest kind of hint, whatever the keyboard reaches on the card is in sight" {
  set_time_limit(120s)
  (width, height) = each((360, 640), (740, 360), (999, 700))
  tab = open_tab("/?evening=hogmanay&dance=7")
  tab.resize(width, height)
  tab.press_in(css("#cell-2-0"), "f")
  tab.press_in(css("#cell-4-0"), "r")
  tab.click("Hint")
  tab.click("Tell me more")
  expect tab.count(css(".speech li")) > 2

  tab.focus(css("#cell-0-0"))
  for (key, presses) in [("tab", 18), ("left", 12), ("down", 3), ("right", 12), ("shift+tab", 22)] {
    for _ in 0..presses {
      tab.press(key)
      expect_focus_in_sight(tab, height)
    }
  }

  expect tab.is_focused("Undo")
}

fn explain_hint(tab: BrowserTab, skipped: Int) {
  for _ in 0..skipped {
    for button in ["Hint", "Tell me more", "Pencil it in"] { tab.click(button) }
  }

  for button in ["Hint", "Tell me more"] { tab.click(button) }
}

test "only the reasons for ruling out a figure can be shown" {
  tab = open_tab("/?evening=wedding&dance=5")
  skipped = each(0, 3)
  explain_hint(tab, skipped)
  expect tab.count(css(".speech li")) == 1
  expect tab.texts(css(".speech button")) == if skipped == 0 { [] } else { ["Show me"] }
}

test "Show me opens a reason's walk-through with its tries made, and leaves the card alone" {
  tab = open_tab("/?evening=wedding&dance=5")
  explain_hint(tab, 4)
  saved = tab.stored(:local, "lost-card")
  tab.click(css("#show-0"))
  expect tab.texts(css("#walk h2")) == ["Walk-through backward from Finish"]
  expect read_walk(tab) == ["RM AF CI KD", "MR FA IC DK"]
  expect tab.texts(css(".step .mark")) == ["dead end"] and failed_figures(tab).size == 5
  tab.click(css("#show-3"))
  expect read_walk(tab) == ["RM AF CI KD", "DM AF CI KR"]
  tab.click("Close the walk-through")
  expect tab.is_focused(css("#show-3")) and tab.stored(:local, "lost-card") == saved
}
