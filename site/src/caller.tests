import test_tabs { BrowserTab, becomes_true, css, open_tab }

import ./helpers {
  Speech, begin_walk, carry, choose, cross_out, explain_hint, failed_figures, is_in_sight, put,
  read_column, read_repertoire, read_walk, saved_text, solve_first_dance, speech, work_forward,
  work_out,
}
import ./programme

with test_tabs

test "a hint nudges, then explains, and then writes on the card" {
  tab = open_tab("/")
  tab.click("Hint")
  expect speech(tab) == Speech { headline: "Where was Isla after figure 2?" }
  expect tab.texts(css(".scrap.hinted b")) == ["Isla"]
    and tab.texts(css(".hinted h3")) == ["After 2"]
  tab.click("Tell me more")
  expect speech(tab).reasons
    == ["Going by what Isla remembers, the only place left is the top row, window side."]
  expect not tab.is_visible("Show me")
  tab.click("Pencil it in")
  expect read_column(tab, 2) == "I. .. .." and tab.count(css(".hinted")) == 0
}

test "a hint goes when the card changes, and Undo doesn't bring it back" {
  tab = open_tab("/")
  tab.click("Hint")
  put(tab, 1, 0, "Angus")
  expect speech(tab).headline == "0 of 4 calls proved"
  tab.click("Undo")
  expect speech(tab).headline == "I’ve lost my card! What did I call?"
}

test "hints undo a wrong guess in two steps" {
  tab = open_tab("/?evening=wedding&dance=5")
  work_out(tab, 0, "Half star", "forward")
  explain_hint(tab, 0)
  expect speech(tab)
    == Speech { headline: "Something’s amiss with figure 1.", reasons: ["It wasn’t Half star."] }
  tab.click("Pencil it in")
  expect tab.is_visible("Figure 1: choose") and read_column(tab, 1) == "IC MA DK FR"
  explain_hint(tab, 0)
  expect speech(tab) == Speech {
    headline: "Someone’s astray after figure 1.",
    reasons: ["Angus, Morag, Callum, Isla and Rhona stood somewhere else."],
  }

  tab.click("Pencil it in")
  expect read_column(tab, 1) == ".. .. DK F."
}

test "the caller objects to the earliest broken memory, ahead of a figure that doesn't fit" {
  tab = open_tab("/")
  work_out(tab, 0, "Long corners", "forward")
  choose(tab, 0, "Half star")
  expect speech(tab).remark == "Figure 1 doesn’t fit the dancers on either side of it."
  put(tab, 3, 0, "Dougal")
  expect speech(tab).remark == "That’s not how Dougal remembers it after figure 3."
  put(tab, 2, 5, "Isla")
  expect speech(tab).remark == "That’s not how Isla remembers it after figure 2."
}

test "the caller says how things stand, and calls the whole dance when it's solved" {
  tab = open_tab("/")
  choose(tab, 0, "Half reel")
  expect speech(tab).remark.starts_with("To prove figure 1,")
  carry(tab, 0, "forward")
  expect speech(tab).remark == "That’s not how Angus remembers it after figure 1."
  work_out(tab, 0, "Long corners", "forward")
  expect speech(tab).headline == "1 of 4 calls proved"
  solve_first_dance(tab)
  expect speech(tab).remark == "Long corners, Half star, Strip the willow, Half reel."
  expect tab.texts(css(".caption")) == ["1. Long corners!"] and not tab.is_visible("Hint")
}

test "the caller says what a call that fits still needs" {
  tab = open_tab("/?evening=kitchen&dance=11")
  work_forward(tab, ["Under the arch", "Petronella"])
  expect speech(tab) == Speech {
    headline: "0 of 4 calls proved",
    remark: "Figure 1 fits so far, but it isn’t proved. Work on from it, or rule out Petronella.",
  }

  tab.click("Figure 1: Under the arch")
  tab.click("Rub out")
  expect speech(tab).remark
    == "Figure 2 fits so far, but it isn’t proved. First prove the figures between it and the start, or the finish."
  tab.click("Undo")
  expect tab.is_visible("Figure 1: Under the arch")
  cross_out(tab, 0, ["Petronella"])
  expect speech(tab).headline == "2 of 4 calls proved"
}

test "the caller doesn't ask for rivals to be crossed out when they all are" {
  tab = open_tab("/?evening=kitchen&dance=11")
  cross_out(tab, 0, read_repertoire(tab))
  work_out(tab, 0, "Petronella", "forward")
  expect speech(tab).remark
    == "Figure 1 fits so far, but it isn’t proved. Look again at what you’ve crossed out for it."
}

// On a narrow screen, a hint stays at the top of the window. Scrolling is rounded to a pixel.
fn expect_focus_in_sight(tab: BrowserTab, window_height: Int) {
  (hint, focused) = (tab.bounding_box(css(".hinting")), tab.bounding_box(css(":focus")))
  expect hint.y + hint.height <= focused.y and focused.y + focused.height < F64(window_height + 1)
}

test "a hint doesn't cover the square that the arrow keys move to" {
  tab = open_tab("/?evening=hogmanay&dance=2")
  tab.resize(900, 600)
  tab.click("Hint")
  tab.focus(css("#cell-5-0"))
  tab.press("left")
  expect_focus_in_sight(tab, 600)
}

test "with the longest kind of hint, whatever the keyboard reaches on the card is in sight" {
  set_time_limit(120s)
  (width, height) = each((360, 640), (740, 360), (999, 700))
  tab = open_tab("/?evening=hogmanay&dance=7")
  tab.resize(width, height)
  tab.press_in(css("#cell-2-0"), "f")
  tab.press_in(css("#cell-4-0"), "r")
  explain_hint(tab, 0)
  expect speech(tab).reasons.size > 2

  tab.focus(css("#cell-0-0"))
  for (key, presses) in [("tab", 18), ("left", 12), ("down", 3), ("right", 12), ("shift+tab", 22)] {
    for _ in 0..presses {
      tab.press(key)
      expect_focus_in_sight(tab, height)
    }
  }

  expect tab.is_focused("Undo")
}

test "only the reasons for ruling out a figure can be shown" {
  tab = open_tab("/?evening=wedding&dance=5")
  skipped = each(0, 3)
  explain_hint(tab, skipped)
  expect speech(tab).reasons.size == 1
  expect tab.texts(css(".speech button")) == if skipped == 0 { [] } else { ["Show me"] }
}

test "Show me opens a reason's walk-through with its tries made, and leaves the card alone" {
  tab = open_tab("/?evening=wedding&dance=5")
  explain_hint(tab, 4)
  saved = saved_text(tab)
  tab.click(css("#show-0"))
  expect tab.texts(css("#walk h2")) == ["Walk-through backward from Finish"]
  expect read_walk(tab) == ["RM AF CI KD", "MR FA IC DK"]
  expect tab.texts(css(".step .mark")) == ["dead end"] and failed_figures(tab).size == 5
  tab.click(css("#show-3"))
  expect read_walk(tab) == ["RM AF CI KD", "DM AF CI KR"]
  tab.click("Close the walk-through")
  expect tab.is_focused(css("#show-3")) and saved_text(tab) == saved
}

test "a hint that goes by what's crossed out for the next call says so" {
  set_time_limit(120s)
  (dance, skipped, reason) = each(
    (
      "hall&dance=6",
      11,
      "Long corners would need Dougal at top door, and then no figure 3 that’s still open fits what Dougal remembers.",
    ),
    (
      "wedding&dance=5",
      4,
      "Cross over would need Callum at third door, and then no figure 4 fits the grid.",
    ),
  )
  tab = open_tab("/?evening={dance}")
  explain_hint(tab, skipped)
  reasons = speech(tab).reasons
  index = reasons.find(reason) else panic("the hint says {reasons}")
  tab.click(css("#show-{index}"))
  expect tab.texts(css(".step .mark")) == ["dead end"] and tab.count(css(".failure")) == 1
}

test "after Show me, the hint's button crosses the figure out, and the walk-through's chooses it" {
  tab = open_tab("/?evening=wedding&dance=5")
  explain_hint(tab, 4)
  tab.click(css("#show-0"))
  (button, is_chosen) = each(("Pencil it in", false), ("Pencil in the walk", true))
  tab.click(button)
  expect tab.is_visible("Figure 5: Cross over") == is_chosen
  expect tab.texts(css("#call-4 .option.crossed")).has("Cross") == not is_chosen
}

fn bottom_of(tab: BrowserTab, selector: Str) -> F64 {
  box = tab.bounding_box(css(selector))
  box.y + box.height
}

fn says_it_scrolls(tab: BrowserTab) -> Bool {
  bottom_of(tab, ".more") < bottom_of(tab, ".last-line") - 10.0
    and bottom_of(tab, ".more") < bottom_of(tab, ".speech") + 1.0
}

fn shows_last_reason(tab: BrowserTab) -> Bool {
  bottom_of(tab, ".speech li:last-child") < tab.bounding_box(css(".more")).y + 1.0
}

// These are the longest hint that a blank card leads to, one whose four reasons each look a figure
// ahead, and the one with the most memories.
fn open_long_hint(width: Int, height: Int) -> BrowserTab {
  (dance, skipped) = each(("hogmanay&dance=1", 3), ("wedding&dance=5", 4), ("wedding&dance=6", 0))
  tab = open_tab("/?evening={dance}")
  tab.resize(width, height)
  explain_hint(tab, skipped)
  expect speech(tab).reasons.size >= 4
  tab
}

test "at 1280 by 800, a long hint and its memories are in sight, with no band under the hall" {
  set_time_limit(120s)
  tab = open_long_hint(1280, 800)
  expect is_in_sight(tab, ".scrap.hinted, .speech, .repertoire", 1280, 800)
  expect shows_last_reason(tab) and not says_it_scrolls(tab)
  floor = tab.bounding_box(css("#hall > svg"))
  expect floor.height < floor.width * 0.81 and tab.bounding_box(css("#hall footer")).height < 48.0
  expect (bottom_of(tab, "#hall") - bottom_of(tab, ".caller")).abs() < 1.0

  tab.click(css("#show-3"))
  expect is_in_sight(tab, ".scrap.hinted, #reason-3, #walk", 1280, 800)
  expect bottom_of(tab, "#reason-3") < tab.bounding_box(css(".more")).y + 1.0
}

test "at 1280 by 800, a long hint's memories are in sight beside a walk-through of one's own" {
  set_time_limit(120s)
  tab = open_tab("/?evening=wedding&dance=6")
  tab.resize(1280, 800)
  begin_walk(tab, "forward", "Start")
  explain_hint(tab, 0)
  expect is_in_sight(tab, ".scrap.hinted, .speech, #walk", 1280, 800) and says_it_scrolls(tab)
}

test "at 1280 by 800, every dance's memories are in sight" {
  set_time_limit(120s)
  tab = open_tab("/")
  tab.resize(1280, 800)
  for dance in programme.all_dances {
    tab.visit("/?evening={dance.evening.name}&dance={dance.number}")
    expect is_in_sight(tab, ".scrap", 1280, 800)
  }
}

test "a phone shows all of a long hint, or else says that it scrolls" {
  set_time_limit(120s)
  tab = open_long_hint(390, 800)
  expect shows_last_reason(tab) and not says_it_scrolls(tab)
  tab.resize(360, 560)
  expect says_it_scrolls(tab) and not shows_last_reason(tab)
  tab.scroll_by(css(".speech"), 0.0, 500.0)
  expect becomes_true(2s, () => shows_last_reason(tab) and not says_it_scrolls(tab))
}
