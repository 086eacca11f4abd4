import test_tabs { BrowserTab, css, open_tab, wait }

import ./helpers {
  carry, choose, read_column, saved_text, solve_first_dance, some_move, store_text, unread_text,
  work_out,
}

test "whatever was saved, the sheet has the puzzle's shape and its given lineups" (
  saved: SavedSheet,
) {
  clues = Dance {}.puzzle().clues
  var progress = Progress {}
  progress.sheets["kitchen-1"] = saved
  sheet = progress.sheet_for(Dance {}, clues)
  expect sheet.calls.size == 4
    and sheet.columns[0] == clues.opening()
    and sheet.columns[4] == clues.finish
  expect progress.save(Dance {}, clues, sheet, sheet, false)
  expect progress.sheet_for(Dance {}, clues) == sheet
}

test "every mark on a sheet comes back from its saved text" (
  marks: List<(u8, u8, u8)>,
  is_large: Bool,
) {
  dance = Dance { evening: if is_large { :wedding } else { :kitchen } }
  clues = dance.puzzle().clues
  var sheet = Sheet.blank(clues), progress = Progress {}
  for (kind, a, b) in marks { sheet.apply(some_move(clues, kind, a, b)) }
  expect progress.save(dance, clues, Sheet.blank(clues), sheet, false)
  expect json.decode<Progress>(json.encode(progress)).sheet_for(dance, clues) == sheet
}

test "the sheet outlasts a reload" with test_tabs {
  tab = open_tab("/")
  work_out(tab, 0, "Long corners", "forward")
  tab.reload()
  expect read_column(tab, 1) == "KM CI DA" and tab.is_visible("Dance figure 1")
}

test "two tabs share a sheet, and Undo in one can't erase the other's work" with test_tabs {
  (first, second) = (open_tab("/"), open_tab("/"))
  choose(first, 0, "Long corners")
  wait(1s)
  carry(second, 0, "forward")
  wait(1s)
  expect read_column(first, 1) == "KM CI DA" and first.is_disabled("Undo")
}

test "the game can be played when storage is damaged and full" with test_tabs {
  tab = open_tab("/")
  store_text(tab, "nonsense")
  tab.set_storage_full(true)
  work_out(tab, 0, "Long corners", "forward")
  expect read_column(tab, 1) == "KM CI DA"
}

test "moves that couldn't be stored aren't taken for another tab's, and are stored later"
    with test_tabs {
  tab = open_tab("/")
  tab.press_in(css("#cell-1-0"), "a")
  tab.set_storage_full(true)
  for key in ["right", "m", "down", "i", "ctrl+z", "k"] { tab.press(key) }
  expect read_column(tab, 1) == "AM .K .."
  tab.set_storage_full(false)
  tab.press_in(css("#cell-1-4"), "d")
  tab.reload()
  expect read_column(tab, 1) == "AM .K D."
}

fn says_work_is_unread(tab: BrowserTab) -> Bool {
  tab.is_visible("Some saved work couldn’t be read.")
}

// Returns the saved text.
fn play_three_dances(tab: BrowserTab) -> Text {
  tab.visit("/?evening=kitchen&dance=1")
  solve_first_dance(tab)
  tab.visit("/?evening=kitchen&dance=11")
  work_out(tab, 0, "Under the arch", "forward")
  tab.visit("/?evening=hall&dance=8")
  work_out(tab, 0, "Petronella", "forward")
  saved_text(tab) else panic("the work should be saved")
}

// Reads After 1 in each of those dances, and then whether the first has its tick.
fn look_at_three_dances(tab: BrowserTab) -> List<Text> {
  var seen = List<Text>()
  for dance in ["kitchen&dance=1", "kitchen&dance=11", "hall&dance=8"] {
    tab.visit("/?evening={dance}")
    seen.push(read_column(tab, 1))
  }

  tab.click("Programme")
  seen + [if tab.is_visible("The Kitchen, dance 1, solved") { "ticked" } else { "unticked" }]
}

test "one bad word in the save costs only its own dance, and the page says so" with test_tabs {
  set_time_limit(120s)
  tab = open_tab("/")
  damaged = play_three_dances(tab).replace("arch", "arrch")
  store_text(tab, damaged, is_heard: false)
  tab.visit("/")
  expect tab.is_visible("The Village Hall, dance 8") and says_work_is_unread(tab)
  expect look_at_three_dances(tab) == ["KM CI DA", ".. .. ..", "AM IK CD", "ticked"]

  tab.reload()
  choose(tab, 1, "Cross over")
  expect says_work_is_unread(tab) and unread_text(tab) == damaged
  tab.reload()
  expect tab.is_visible("Figure 2: Cross over") and not says_work_is_unread(tab)
  expect look_at_three_dances(tab) == ["KM CI DA", ".. .. ..", "AM IK CD", "ticked"]
}

test "a save that's cut short keeps the sheets before the cut" with test_tabs {
  set_time_limit(120s)
  tab = open_tab("/")
  store_text(tab, play_three_dances(tab).cut_text("petronella").0, is_heard: false)
  tab.visit("/")
  expect tab.is_visible("The Kitchen, dance 1") and says_work_is_unread(tab)
  expect look_at_three_dances(tab) == ["KM CI DA", "DK AM CI", ".. .. ..", "ticked"]
}

test "damage that still reads isn't noticed, and another dance's figure is left out"
    with test_tabs {
  set_time_limit(120s)
  tab = open_tab("/")
  store_text(tab, play_three_dances(tab).replace("arch", "cross"), is_heard: false)
  tab.visit("/?evening=kitchen&dance=11")
  expect not says_work_is_unread(tab) and tab.is_visible("Figure 1: choose")
  expect read_column(tab, 1) == "DK AM CI"
}

test "a save with no sheets to be found starts afresh, and the page says so" with test_tabs {
  set_time_limit(120s)
  tab = open_tab("/")
  expect not says_work_is_unread(tab)
  _ = play_three_dances(tab)
  damaged = each("nonsense", "", `{}`)
  store_text(tab, damaged, is_heard: false)
  expect look_at_three_dances(tab) == [".. .. ..", ".. .. ..", ".. .. ..", "unticked"]
  tab.reload()
  expect says_work_is_unread(tab)
  choose(tab, 1, "Cross over")
  expect unread_text(tab) == damaged
}

test "damage that comes while the page is open costs only its own dance too" with test_tabs {
  set_time_limit(120s)
  tab = open_tab("/")
  damaged = play_three_dances(tab).replace("arch", "arrch")
  is_heard = each(true, false)
  store_text(tab, damaged, is_heard: is_heard)
  wait(1s)
  expect says_work_is_unread(tab) == is_heard
  choose(tab, 1, "Cross over")
  expect says_work_is_unread(tab) and unread_text(tab) == damaged
  expect look_at_three_dances(tab) == ["KM CI DA", ".. .. ..", "AM IK CD", "ticked"]
}

test "at 1280 by 800, the news of a damaged save leaves the memories in sight" with test_tabs {
  tab = open_tab("/?evening=wedding&dance=6")
  store_text(tab, "nonsense")
  tab.reload()
  expect says_work_is_unread(tab) and helpers.is_in_sight(tab, ".alert, .scrap", 1280, 800)
}
