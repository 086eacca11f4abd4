// Calls that take several worked-out figures to prove, as a player sees them on the page.
import test_tabs { BrowserTab, css, open_tab, wait }

import ./helpers {
  cross_out, read_column, read_repertoire, speech, standings, work_forward, work_out,
}

with test_tabs

fn open_worked(evening: Str, number: Int, figures: [Str]) -> BrowserTab {
  tab = open_tab("/?evening={evening}&dance={number}")
  work_forward(tab, figures)
  tab
}

// Returns the caller's count, the figures that are marked as proved, and the Dance buttons.
fn shown(tab: BrowserTab) -> (Text, List<Int>, List<Text>) {
  var proved = List<Int>()
  for call, standing in standings(tab) {
    if standing == "proved" { proved.push(call + 1) }
  }

  (speech(tab).headline, proved, tab.texts(css(".controls button")))
}

test "three calls count together, until a dancer is rubbed out of the last" {
  tab = open_worked("wedding", 5, ["Long corners", "Strip the willow"])
  expect shown(tab) == ("0 of 5 calls proved", [], [])
  work_out(tab, 2, "Cast off", "forward")
  expect shown(tab) == ("3 of 5 calls proved", [1, 2, 3], ["Dance figures 1–3"])
  tab.press_in(css("#cell-3-0"), "backspace")
  expect read_column(tab, 3).starts_with(".") and shown(tab) == ("0 of 5 calls proved", [], [])
}

test "three calls that count together are danced to their end" {
  tab = open_worked("kitchen", 11, ["Under the arch", "Petronella", "Under the arch"])
  expect shown(tab) == ("3 of 4 calls proved", [1, 2, 3], ["Dance figures 1–3"])
  tab.set_frame_rate(5)
  tab.click("Dance figures 1–3")
  expect tab.texts(css(".caption")) == ["1. Under the arch!"]
  wait(12s)
  expect tab.texts(css(".caption")) == ["After 3"]
}

test "working backward, two calls count once a third is worked out, rightly or not" {
  tab = open_tab("/?evening=hall&dance=4")
  work_out(tab, 4, "Half reel", "backward")
  work_out(tab, 3, "Circle left", "backward")
  work_out(tab, 2, each("Cast off", "Under the arch"), "backward")
  expect shown(tab) == ("2 of 5 calls proved", [4, 5], ["Dance figures 4–5"])
}

test "a call counts if all the ways to dance on begin with it, whichever was taken" {
  tab = open_worked("hall", 12, ["Under the arch"])
  (second, third) = each(("Circle left", "Under the arch"), ("Under the arch", "Cast off"))
  work_out(tab, 1, second, "forward")
  work_out(tab, 2, third, "forward")
  expect shown(tab) == ("1 of 5 calls proved", [1], ["Dance figure 1"])
}

test "crossing out the only other way to dance on proves the rest" {
  tab = open_worked("hall", 12, ["Under the arch", "Circle left", "Under the arch"])
  cross_out(tab, 1, ["Under the arch"])
  expect shown(tab) == ("3 of 5 calls proved", [1, 2, 3], ["Dance figures 1–3"])
}

test "a fourth call can prove the three before it, and not itself" {
  tab = open_worked("hogmanay", 5, ["Strip the willow", "Cross over", "Half reel", "Circle left"])
  expect shown(tab) == ("3 of 6 calls proved", [1, 2, 3], ["Dance figures 1–3"])
}

test "it can take five worked-out calls to prove the first two" {
  tab = open_worked("hogmanay", 9, ["Strip the willow", "Poussette", "Half star", "Long corners"])
  expect shown(tab) == ("0 of 6 calls proved", [], [])
  work_out(tab, 4, "Under the arch", "forward")
  expect shown(tab) == ("2 of 6 calls proved", [1, 2], ["Dance figures 1–2"])
}

// This is an example of a limit in README.md. Half star is the true figure 3, and the rival to
// figure 4 goes through it.
test "a rival still stands if all that rules it out is crossing out a true figure" {
  tab = open_tab("/?evening=hall&dance=7")
  work_out(tab, 4, "Long corners", "backward")
  work_out(tab, 3, "Half reel", "backward")
  work_out(tab, 2, "Long corners", "backward")
  cross_out(tab, 2, read_repertoire(tab).filter(figure => figure != "Long corners"))
  expect shown(tab) == ("1 of 5 calls proved", [5], ["Dance figure 5"])
}
