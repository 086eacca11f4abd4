// The steps that Undo and Redo can take in one dance.
import extra/undo { History }

import ./sheet { Sheet }

// `end` is the sheet as this tab left it. If the sheet is now different, another tab has changed
// it, and going back would erase that work.
pub type Trail { end: Sheet?, steps: History<Sheet> }

pub fn Trail.new() -> Trail { Trail { end: none, steps: History<Sheet>.new() } }

pub fn Trail.can_undo(self, sheet: Sheet) -> Bool { @end == sheet and @steps.can_undo() }
pub fn Trail.can_redo(self, sheet: Sheet) -> Bool { @end == sheet and @steps.can_redo() }

pub fn Trail.record(edit self, before: Sheet, after: Sheet) {
  if @end != before { @steps.clear() }
  @steps.record(before)
  @end = after
}

pub fn Trail.undo(edit self, edit sheet: Sheet) -> Bool {
  claim old @end == old sheet or (not result and sheet == old sheet)

  if not @can_undo(sheet) { return false }
  @steps.undo(edit sheet)
  @end = sheet
  true
}

pub fn Trail.redo(edit self, edit sheet: Sheet) -> Bool {
  claim old @end == old sheet or (not result and sheet == old sheet)

  if not @can_redo(sheet) { return false }
  @steps.redo(edit sheet)
  @end = sheet
  true
}
