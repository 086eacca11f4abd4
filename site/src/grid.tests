import random
import test_tabs { css, open_tab, role }

import ./helpers { put, read_column }

with test_tabs

test "a dancer is in one place at a time, and a place holds one dancer" {
  tab = open_tab("/")
  put(tab, 1, 0, "Morag")
  put(tab, 1, 5, "Angus")
  expect read_column(tab, 1) == "M. .. .A"
  expect tab.is_visible("After 1, bottom row, door side: Angus")
  put(tab, 1, 5, "Morag")
  expect read_column(tab, 1) == ".. .. .M"
}

test "a place or a whole column can be rubbed out" {
  tab = open_tab("/")
  for place, name in ["Isla", "Angus", "Kirsty"] { put(tab, 2, place, name) }
  put(tab, 2, 1, "Rub out")
  expect read_column(tab, 2) == "I. K. .."
  put(tab, 2, 5, "Rub out the column")
  expect read_column(tab, 2) == ".. .. .."
}

test "the keyboard moves through the grid, and fills it by initials" {
  tab = open_tab("/")
  tab.focus(css("#cell-0-1"))

  // The first and last letters do nothing, since the start is given and Rhona isn't in this set.
  for key in ["k", "right", "d", "down", "right", "m", "right", "i", "backspace", "r"] {
    tab.press(key)
  }

  expect read_column(tab, 0) == "AM CI DK"
  expect read_column(tab, 1) == "D. .M .." and read_column(tab, 2) == ".. .. .."
}

test "the menu takes an initial, closes on Escape, and doesn't open on a given lineup" {
  tab = open_tab("/")
  tab.click(css("#cell-1-2"))
  tab.press("c")
  tab.click(css("#cell-1-3"))
  expect tab.count(role(:menuitem)) == 7
  tab.press("escape")
  expect read_column(tab, 1) == ".. C. .." and tab.is_focused(css("#cell-1-3"))
  tab.click(css("#cell-4-0"))
  expect tab.count(role(:menuitem)) == 0
}

test "a memory is marked once the grid bears it out or goes against it" {
  tab = open_tab("/")
  put(tab, 1, 0, "Angus")
  expect tab.count(css(".verdict")) == 0
  put(tab, 1, 1, "Isla")
  expect tab.texts(css("#moment-1 .verdict")) == ["no"]
  put(tab, 1, 2, "Isla")
  expect tab.texts(css(".verdict")) == ["fits"]
}

test "changes can be undone and redone, and so can starting over" {
  tab = open_tab("/")
  expect tab.is_disabled("Undo") and tab.is_disabled("Start over")
  put(tab, 1, 0, "Angus")
  put(tab, 1, 0, "Angus")
  tab.click("Start over")
  expect read_column(tab, 1) == ".. .. .."
  tab.click("Undo")
  expect read_column(tab, 1) == "A. .. .."
  tab.press("ctrl+z")
  expect read_column(tab, 1) == ".. .. .." and tab.is_disabled("Undo")
  tab.click("Redo")
  expect read_column(tab, 1) == "A. .. .."
}

test "Redo has a shortcut, and a browser's own shortcut isn't taken for an initial" {
  tab = open_tab("/")
  tab.focus(css("#cell-1-0"))
  for key in ["m", "ctrl+z", "ctrl+c", "alt+d", "meta+a"] { tab.press(key) }
  expect read_column(tab, 1) == ".. .. .."
  tab.press("ctrl+shift+z")
  expect read_column(tab, 1) == "M. .. .."
}

test "the dancer in the square that has the focus is ringed in every column" {
  tab = open_tab("/")
  tab.focus(css("#cell-0-0"))
  expect tab.texts(css(".traced")) == ["A", "A"]
}

test "the rings move to a dancer who is typed in under the pointer" {
  tab = open_tab("/")
  tab.press_in(css("#cell-1-0"), "a")
  tab.hover(css("#cell-1-0"))
  tab.press("m")
  expect tab.texts(css(".traced")) == ["M", "M", "M"]
}

test "the rings are always on whoever is in the square that was last pointed at or focused" {
  set_time_limit(120s)
  var rng = random.new(each(0..3))
  tab = open_tab("/")
  var hovered = "", focused = "", latest = "#nothing"
  for _ in 0..40 {
    cell = "#cell-{rng.below(3)}-{rng.below(2)}"
    match rng.below(4) {
      0 => if cell != hovered {
        tab.hover(css(cell))
        (hovered, latest) = (cell, cell)
      }
      1 => if cell != focused {
        tab.focus(css(cell))
        (focused, latest) = (cell, cell)
      }
      else => tab.press(["a", "m", "k", "backspace", "ctrl+z"][rng.below(5)])
    }

    initial = tab.texts(css(latest)).join("")
    expect tab.texts(css(".traced"))
      == tab.texts(css(".cell")).filter(it => it != "" and it == initial)
  }

  tab.hover("Hint")
  tab.focus("Hint")
  expect tab.count(css(".traced")) == 0
}
