// A trial is one call, followed in one direction. Carrying, hints, walk-throughs and the search for
// rivals all move along the card by these.
import ./accounts { Account }
import ./clues { Clues }
import ./figures { Direction }
import ./lineup { Lineup }
import ./sheet { Sheet }

pub data Trial { call: Int, direction: Direction }

// Returns the trial that leads away from a column, or none if the card doesn't go on that way.
pub fn Trial.leaving(sheet: Sheet, column: Int, direction: Direction) -> Trial? {
  call = if direction == :forward { column } else { column - 1 }
  if 0 <= call < sheet.calls.size { Trial { call, direction } } else { none }
}

// These are the column that the dancers leave, and the one that they come to.
pub fn Trial.from(self) -> Int {
  if @direction == :forward { @call } else { @call + 1 }
}

pub fn Trial.to(self) -> Int {
  if @direction == :forward { @call + 1 } else { @call }
}

// This may be off the end of the card.
pub fn Trial.next(self) -> Trial { Trial { ..self, call: @call + @direction.step } }

// Says whether an account agrees with the sheet, and with the clues about this call.
pub spec fn Trial.is_part_of(self, account: Account, clues: Clues, sheet: Sheet) -> Bool {
  account.agrees_with(sheet) and @keeps_to_clues(account, clues)
}

// Says whether an account dances one of the dance's figures here, and bears out the memories on
// both sides of it.
pub spec fn Trial.keeps_to_clues(self, account: Account, clues: Clues) -> Bool {
  account.is_danced(@call)
    and clues.repertoire.has(account.card[@call])
    and clues.is_remembered(@call, account.lineups[@call])
    and clues.is_remembered(@call + 1, account.lineups[@call + 1])
}

// Says whether some dancers stand where an account has them, in the column that the trial leaves.
pub spec fn Trial.starts_from(self, account: Account, start: Lineup) -> Bool {
  account.lineups.get(@from()) is some(truth)
    and start.couples == truth.couples
    and start.is_part_of(truth)
}
