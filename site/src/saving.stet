// Keeps the player's progress in the browser. This is also all that the page does about a damaged
// save: it goes on with what salvage.stet can read, says so, and sets the old text aside.
import storage

import ./clues { Clues }
import ./programme { Dance }
import ./progress { Progress }
import ./salvage
import ./sheet { Sheet }

const storage_key = "lost-card"

live slot = storage.slot(
  storage_key,
  Progress {},
  from_text: salvage.read,
  on.outside_change: warn_of_damage(),
)

// Once it's on, the warning stays until the page is reloaded.
pub var has_unread_work = false

task check_on_opening { warn_of_damage() }

pub fn latest_dance() -> Dance { @slot.value.latest }
pub fn has_solved(dance: Dance) -> Bool { @slot.value.has_solved(dance) }
pub fn sheet_for(dance: Dance, clues: Clues) -> Sheet { @slot.value.sheet_for(dance, clues) }

// Returns the saved text, if some of it can't be read.
fn damaged_text() -> Text? {
  text = try Storage.get(:local, storage_key)
  if salvage.is_damaged(text) { text } else { none }
}

fn warn_of_damage() {
  if damaged_text() is not none { @has_unread_work = true }
}

// Puts `sheet` in place of `seen`. Returns false if another tab has changed that sheet unheard, and
// this one then shows that change instead.
pub fn save(dance: Dance, clues: Clues, seen: Sheet, sheet: Sheet, is_solved: Bool) -> Bool {
  // The slot can't tell that a text was salvaged, so it wouldn't set that aside by itself. This tab
  // may not have heard of the damage, so it may not have warned of it yet.
  if damaged_text() is some(text) {
    @has_unread_work = true
    _ = Storage.set(:local, "{storage_key}.unread", text)
  }

  @slot.change(it => it.save(dance, clues, seen, sheet, is_solved))
}
