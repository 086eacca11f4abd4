// Damages one part of a saved game, and checks through the page that nothing else is lost.
import json
import random
import test_tabs { css, open_blank_tab }

import ./helpers { saved_text, some_move, store_text, unread_text }
import ./programme { Dance }
import ./progress { Progress }
import ./sheet { Sheet }

with test_tabs

// A slip in the name of one of these can turn it into another's.
const played: List<Dance> = [
  Dance { number: 11 },
  Dance { number: 1 },
  Dance { number: 12 },
  Dance { evening: :wedding, number: 5 },
]

const slips: List<Text> = [
  "",
  "x",
  "1",
  "9",
  "-",
  " ",
  ",",
  ":",
  `"`,
  `\`,
  "\{",
  "}",
  "[",
  "]",
  "null",
  `"kitchen-1"`,
]

fn some_progress(edit rng: random.Rng) -> Progress {
  var progress = Progress {}
  for dance in played {
    clues = dance.puzzle().clues
    var sheet = Sheet.blank(clues)
    for _ in 0..12 {
      sheet.apply(some_move(clues, rng.below(32), rng.below(30), rng.below(120)))
    }

    expect progress.save(dance, clues, Sheet.blank(clues), sheet, rng.below(2) == 0)
  }

  progress
}

// Loads the page on a text, and makes a move in a dance that it hasn't got, so that what the page
// has read is saved again. Every sheet but the victim's has to be as it was, and if that one is
// lost, the page has to say so and set the text aside. Returns whether it said so.
fn expect_only_loss(before: Progress, victim: Str?, damaged: Str) -> Bool {
  tab = open_blank_tab()
  store_text(tab, damaged)
  tab.visit("/?evening=kitchen&dance=5")
  is_told = tab.is_visible("Some saved work couldn’t be read.")
  tab.press_in(css("#cell-1-0"), "a")
  after = json.decode<Progress>(saved_text(tab) else panic("the move should be saved"))
  for name, sheet in before.sheets { expect name == victim or after.sheets.get(name) == sheet }

  expect is_told or after.sheets.size > before.sheets.size
  expect unread_text(tab) == if is_told { some(damaged) } else { none }
  is_told
}

test "whatever is done to one dance's sheet, the others keep their marks and ticks" (seed: Int) {
  set_time_limit(120s)
  var rng = random.new(seed)
  before = some_progress(edit rng)
  victim = before.sheets.keys()[rng.below(played.size)]
  entry = `"` + victim + `":` + json.encode(before.sheets[victim])
  from = rng.below(if rng.below(4) == 0 { victim.size + 4 } else { entry.size })
  to = from + rng.below(if rng.below(4) == 0 { entry.size - from + 1 } else { 2 })
  spoiled = "{entry[..from]}{slips[rng.below(slips.size)]}{entry[to..]}"
  _ = expect_only_loss(before, victim, json.encode(before).replace(entry, spoiled))
}

test "a slip in a name, or outside the sheets, costs no other sheet and is announced" {
  set_time_limit(120s)
  var rng = random.new(1)
  before = some_progress(edit rng)
  (word, slip, victim): (Str, Str, Str?) = each(
    ("kitchen-11", "kitchen-1", "kitchen-11"),
    ("kitchen-12", "kitchen-1", "kitchen-12"),
    ("wedding-5", "weding-5", "wedding-5"),
    ("sheets", "sheeets", none),
    (`"wedding"`, `"weding"`, none),
    (`"number":5}}`, `"numb`, none),
  )
  expect expect_only_loss(before, victim, json.encode(before).replace(word, slip))
}

test "a save that's only laid out differently is read without a word" {
  var rng = random.new(1)
  before = some_progress(edit rng)
  expect not expect_only_loss(before, none, json.pretty(json.encode(before)))
}
