import test_tabs { css, open_tab, wait }

import ./helpers { carry, choose, read_column, some_move, work_out }

test "whatever was saved, the sheet has the puzzle's shape and its given lineups" (
  saved: SavedSheet,
) {
  clues = Dance {}.puzzle().clues
  var progress = Progress {}
  progress.sheets["kitchen-1"] = saved
  sheet = progress.sheet_for(Dance {}, clues)
  expect sheet.calls.size == 4
    and sheet.columns[0] == clues.opening()
    and sheet.columns[4] == clues.finish
  expect progress.save(Dance {}, clues, sheet, sheet, false)
  expect progress.sheet_for(Dance {}, clues) == sheet
}

test "every mark on a sheet comes back from its saved text" (
  marks: List<(u8, u8, u8)>,
  is_large: Bool,
) {
  dance = Dance { evening: if is_large { :wedding } else { :kitchen } }
  clues = dance.puzzle().clues
  var sheet = Sheet.blank(clues), progress = Progress {}
  for (kind, a, b) in marks { sheet.apply(some_move(clues, kind, a, b)) }
  expect progress.save(dance, clues, Sheet.blank(clues), sheet, false)
  expect json.decode<Progress>(json.encode(progress)).sheet_for(dance, clues) == sheet
}

test "the sheet outlasts a reload" with test_tabs {
  tab = open_tab("/")
  work_out(tab, 0, "Long corners", "forward")
  tab.reload()
  expect read_column(tab, 1) == "KM CI DA" and tab.is_visible("Dance figure 1")
}

test "two tabs share a sheet, and Undo in one can't erase the other's work" with test_tabs {
  (first, second) = (open_tab("/"), open_tab("/"))
  choose(first, 0, "Long corners")
  wait(1s)
  carry(second, 0, "forward")
  wait(1s)
  expect read_column(first, 1) == "KM CI DA" and first.is_disabled("Undo")
}

test "moves that couldn't be stored aren't taken for another tab's, and are stored later"
    with test_tabs {
  tab = open_tab("/")
  tab.press_in(css("#cell-1-0"), "a")
  tab.set_storage_full(true)
  for key in ["right", "m", "down", "i", "ctrl+z", "k"] { tab.press(key) }
  expect read_column(tab, 1) == "AM .K .."
  tab.set_storage_full(false)
  tab.press_in(css("#cell-1-4"), "d")
  tab.reload()
  expect read_column(tab, 1) == "AM .K D."
}
