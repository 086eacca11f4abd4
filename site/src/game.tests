import random
import test_tabs { css, open_tab, wait }

import ./helpers { read_column, saved_text, store_text }

with test_tabs

test "starting over can be undone, though another tab has played another dance" {
  (tab, other) = (open_tab("/"), open_tab("/?evening=hall&dance=1"))
  tab.press_in(css("#cell-1-0"), "a")
  tab.click("Start over")
  other.press_in(css("#cell-1-0"), "m")
  wait(1s)
  tab.press("ctrl+z")
  expect read_column(tab, 1) == "A. .. .." and read_column(other, 1) == "M. .. .."
}

test "starting over can be undone after a look at another dance" {
  tab = open_tab("/")
  tab.press_in(css("#cell-1-0"), "a")
  tab.click("Start over")
  tab.click("Programme")
  tab.click("The Wedding, dance 3")
  tab.back()
  tab.press("ctrl+z")
  expect read_column(tab, 1) == "A. .. .."
}

test "a tab that hasn't heard of another's work doesn't write over it, and catches up" {
  other = open_tab("/", browser: "elsewhere")
  other.press_in(css("#cell-2-0"), "i")
  tab = open_tab("/")
  for key in ["a", "m", "ctrl+z"] { tab.press_in(css("#cell-1-0"), key) }
  store_text(tab, saved_text(other), is_heard: false)

  match each("c", "ctrl+z", "ctrl+shift+z", "Start over") {
    "Start over" => tab.click("Start over")
    key => tab.press(key)
  }

  expect read_column(tab, 2) == "I. .. .." and tab.is_disabled("Undo") and tab.is_disabled("Redo")
  tab.press_in(css("#cell-2-1"), "c")
  tab.reload()
  expect read_column(tab, 2) == "IC .. .."
}

// In these sessions each dancer is only ever pencilled into their own opening place. This tab
// writes in column 1, and the others in column 2.
type Step = pencil | start_over | undo | redo | change_dance | pencil_elsewhere

const initials = "AMCIDK"
const blank = "............"

// This is one dance as the player knows it. `marks` has both columns, with a dot for an empty
// place.
data Model { marks: Text = blank, earlier: List<Text> = [], later: List<Text> = [] }

fn Model.with_dancer(self, column: Int, place: Int) -> Text {
  at = (column - 1) * 6 + place
  "{@marks[..at]}{initials[place..place + 1]}{@marks[at + 1..]}"
}

fn Model.change_to(edit self, marks: Text) {
  if marks != @marks { self = Model { marks, earlier: @earlier + [@marks] } }
}

fn go(edit marks: Text, edit from: List<Text>, edit to: List<Text>) {
  if from.pop() is some(next) { to.push(replace(edit marks, next)) }
}

test "Undo and Redo retrace each dance's own steps, until another tab changes that dance" {
  set_time_limit(120s)
  var rng = random.new(each(0..6))
  addresses = ["/?evening=kitchen&dance=1", "/?evening=kitchen&dance=2"]
  tab = open_tab(addresses[0])
  tab.click("Programme")
  tab.click("The Kitchen, dance 2")
  tab.back()
  others = addresses.map(address => open_tab(address))

  var models = List.filled(2, Model {}), shown = 0
  for _ in 0..60 {
    (place, which) = (rng.below(6), rng.below(2))
    initial = initials[place..place + 1].lower_ascii()
    edit model = models[shown]
    match Step.all[rng.below(Step.all.size)] {
      :pencil => {
        tab.press_in(css("#cell-1-{place}"), initial)
        model.change_to(model.with_dancer(1, place))
      }
      :start_over => {
        if model.marks != blank { tab.click("Start over") }
        model.change_to(blank)
      }
      :undo => {
        tab.press("ctrl+z")
        go(edit model.marks, edit model.earlier, edit model.later)
      }
      :redo => {
        tab.press("ctrl+shift+z")
        go(edit model.marks, edit model.later, edit model.earlier)
      }
      :change_dance => {
        if shown == 0 { tab.forward() } else { tab.back() }
        shown = 1 - shown
      }
      :pencil_elsewhere => {
        others[which].press_in(css("#cell-2-{place}"), initial)
        marks = models[which].with_dancer(2, place)
        if marks != models[which].marks { models[which] = Model { marks } }
      }
    }

    wait(50ms)
    expect (read_column(tab, 1) + read_column(tab, 2)).replace(" ", "") == models[shown].marks
    expect tab.is_disabled("Undo") == models[shown].earlier.is_empty()
    expect tab.is_disabled("Redo") == models[shown].later.is_empty()
  }
}
