// Damages a saved game, and checks through the page that it says so and loses nothing else. The
// examples come first, and then slips that are drawn at random.
import json
import random
import test_tabs { BrowserTab, css, open_blank_tab, open_tab, wait }

import ./helpers {
  choose, is_in_sight, read_column, saved_text, says_work_is_unread, solve_first_dance, some_move,
  store_text, unread_text, work_out,
}
import ./programme { Dance }
import ./progress { Progress }
import ./sheet { Sheet }

with test_tabs

// Returns the saved text.
fn play_three_dances(tab: BrowserTab) -> Text {
  tab.visit("/?evening=kitchen&dance=1")
  solve_first_dance(tab)
  tab.visit("/?evening=kitchen&dance=11")
  work_out(tab, 0, "Under the arch", "forward")
  tab.visit("/?evening=hall&dance=8")
  work_out(tab, 0, "Petronella", "forward")
  saved_text(tab) else panic("the work should be saved")
}

// Reads After 1 in each of those dances, and then whether the first has its tick.
fn look_at_three_dances(tab: BrowserTab) -> List<Text> {
  var seen = List<Text>()
  for dance in ["kitchen&dance=1", "kitchen&dance=11", "hall&dance=8"] {
    tab.visit("/?evening={dance}")
    seen.push(read_column(tab, 1))
  }

  tab.click("Programme")
  seen + [if tab.is_visible("The Kitchen, dance 1, solved") { "ticked" } else { "unticked" }]
}

test "one bad word in the save costs only its own dance, and the page says so" {
  set_time_limit(120s)
  tab = open_tab("/")
  damaged = play_three_dances(tab).replace("arch", "arrch")
  store_text(tab, damaged, is_heard: false)
  tab.visit("/")
  expect tab.is_visible("The Village Hall, dance 8") and says_work_is_unread(tab)
  expect look_at_three_dances(tab) == ["KM CI DA", ".. .. ..", "AM IK CD", "ticked"]

  tab.reload()
  choose(tab, 1, "Cross over")
  expect says_work_is_unread(tab) and unread_text(tab) == damaged
  tab.reload()
  expect tab.is_visible("Figure 2: Cross over") and not says_work_is_unread(tab)
  expect look_at_three_dances(tab) == ["KM CI DA", ".. .. ..", "AM IK CD", "ticked"]
}

test "a save that's cut short keeps the sheets before the cut" {
  set_time_limit(120s)
  tab = open_tab("/")
  store_text(tab, play_three_dances(tab).cut_text("petronella").0, is_heard: false)
  tab.visit("/")
  expect tab.is_visible("The Kitchen, dance 1") and says_work_is_unread(tab)
  expect look_at_three_dances(tab) == ["KM CI DA", "DK AM CI", ".. .. ..", "ticked"]
}

test "damage that still reads isn't noticed, and another dance's figure is left out" {
  set_time_limit(120s)
  tab = open_tab("/")
  store_text(tab, play_three_dances(tab).replace("arch", "cross"), is_heard: false)
  tab.visit("/?evening=kitchen&dance=11")
  expect not says_work_is_unread(tab) and tab.is_visible("Figure 1: choose")
  expect read_column(tab, 1) == "DK AM CI"
}

test "a save with no sheets to be found starts afresh, and the page says so" {
  set_time_limit(120s)
  tab = open_tab("/")
  expect not says_work_is_unread(tab)
  _ = play_three_dances(tab)
  damaged = each("nonsense", "", `{}`)
  store_text(tab, damaged, is_heard: false)
  expect look_at_three_dances(tab) == [".. .. ..", ".. .. ..", ".. .. ..", "unticked"]
  tab.reload()
  expect says_work_is_unread(tab)
  choose(tab, 1, "Cross over")
  expect unread_text(tab) == damaged
}

test "damage that comes while the page is open costs only its own dance too" {
  set_time_limit(120s)
  tab = open_tab("/")
  damaged = play_three_dances(tab).replace("arch", "arrch")
  is_heard = each(true, false)
  store_text(tab, damaged, is_heard: is_heard)
  wait(1s)
  expect says_work_is_unread(tab) == is_heard
  choose(tab, 1, "Cross over")
  expect says_work_is_unread(tab) and unread_text(tab) == damaged
  expect look_at_three_dances(tab) == ["KM CI DA", ".. .. ..", "AM IK CD", "ticked"]
}

test "at 1280 by 800, the news of a damaged save leaves the memories in sight" {
  tab = open_tab("/?evening=wedding&dance=6")
  store_text(tab, "nonsense")
  tab.reload()
  expect says_work_is_unread(tab) and is_in_sight(tab, ".alert, .scrap", 1280, 800)
}

test "the game can be played when storage is damaged and full" {
  tab = open_tab("/")
  store_text(tab, "nonsense")
  tab.set_storage_full(true)
  work_out(tab, 0, "Long corners", "forward")
  expect read_column(tab, 1) == "KM CI DA"
}

// A slip in the name of one of these can turn it into another's.
const played: List<Dance> = [
  Dance { number: 11 },
  Dance { number: 1 },
  Dance { number: 12 },
  Dance { evening: :wedding, number: 5 },
]

const slips: List<Text> = [
  "",
  "x",
  "1",
  "9",
  "-",
  " ",
  ",",
  ":",
  `"`,
  `\`,
  "\{",
  "}",
  "[",
  "]",
  "null",
  `"kitchen-1"`,
]

fn some_progress(edit rng: random.Rng) -> Progress {
  var progress = Progress {}
  for dance in played {
    clues = dance.puzzle().clues
    var sheet = Sheet.blank(clues)
    for _ in 0..12 {
      sheet.apply(some_move(clues, rng.below(32), rng.below(30), rng.below(120)))
    }

    expect progress.save(dance, clues, Sheet.blank(clues), sheet, rng.below(2) == 0)
  }

  progress
}

// Loads the page on a text, and makes a move in a dance that it hasn't got, so that what the page
// has read is saved again. Every sheet but the victim's has to be as it was, and if that one is
// lost, the page has to say so and set the text aside. Returns whether it said so.
fn expect_only_loss(before: Progress, victim: Str?, damaged: Str) -> Bool {
  tab = open_blank_tab()
  store_text(tab, damaged)
  tab.visit("/?evening=kitchen&dance=5")
  is_told = says_work_is_unread(tab)
  tab.press_in(css("#cell-1-0"), "a")
  after = json.decode<Progress>(saved_text(tab) else panic("the move should be saved"))
  for name, sheet in before.sheets { expect name == victim or after.sheets.get(name) == sheet }

  expect is_told or after.sheets.size > before.sheets.size
  expect unread_text(tab) == if is_told { some(damaged) } else { none }
  is_told
}

test "whatever is done to one dance's sheet, the others keep their marks and ticks" (seed: Int) {
  set_time_limit(120s)
  var rng = random.new(seed)
  before = some_progress(edit rng)
  victim = before.sheets.keys()[rng.below(played.size)]
  entry = `"` + victim + `":` + json.encode(before.sheets[victim])
  from = rng.below(if rng.below(4) == 0 { victim.size + 4 } else { entry.size })
  to = from + rng.below(if rng.below(4) == 0 { entry.size - from + 1 } else { 2 })
  spoiled = "{entry[..from]}{slips[rng.below(slips.size)]}{entry[to..]}"
  _ = expect_only_loss(before, victim, json.encode(before).replace(entry, spoiled))
}

test "a slip in a name, or outside the sheets, costs no other sheet and is announced" {
  set_time_limit(120s)
  var rng = random.new(1)
  before = some_progress(edit rng)
  (word, slip, victim): (Str, Str, Str?) = each(
    ("kitchen-11", "kitchen-1", "kitchen-11"),
    ("kitchen-12", "kitchen-1", "kitchen-12"),
    ("wedding-5", "weding-5", "wedding-5"),
    ("sheets", "sheeets", none),
    (`"wedding"`, `"weding"`, none),
    (`"number":5}}`, `"numb`, none),
  )
  expect expect_only_loss(before, victim, json.encode(before).replace(word, slip))
}

test "a save that's only laid out differently is read without a word" {
  var rng = random.new(1)
  before = some_progress(edit rng)
  expect not expect_only_loss(before, none, json.pretty(json.encode(before)))
}
