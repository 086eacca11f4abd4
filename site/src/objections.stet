// Tries each figure for one call, to see which of them the sheet and the memories rule out.
import ./accounts { Account }
import ./clues { Clues }
import ./figures { Figure }
import ./lineup { Lineup }
import ./sheet { Sheet }
import ./steps { Step, take_step }
import ./trials { Trial }

// A figure is ruled out if its step clashes, or else if it's a dead end. Then `onward` has a step
// for each figure that could come next, and they all clash.
pub data Objection { step: Step, onward: List<Step> = [] }

pub fn Objection.is_dead_end(self) -> Bool { not @step.clashes() }

// Says whether a figure takes a full lineup to one that the grid or a memory goes against.
pub spec fn is_blocked(clues: Clues, sheet: Sheet, trial: Trial, figure: Figure) -> Bool {
  start = sheet.columns.get(trial.from()) else return false
  pencilled = sheet.columns.get(trial.to()) else return false
  start.is_full()
    and is_refused(clues, trial.to(), pencilled, start.through(figure, direction: trial.direction))
}

spec fn is_refused(clues: Clues, column: Int, pencilled: Lineup, arriving: Lineup) -> Bool {
  not pencilled.is_part_of(arriving) or any memory in clues.memories {
    memory.column == column and memory.verdict(arriving) == false
  }
}

// With `looks_ahead`, a figure is also ruled out if no figure can follow it.
pub fn objections_to(
  clues: Clues,
  sheet: Sheet,
  trial: Trial,
  looks_ahead: Bool,
) -> List<Objection> {
  // There's never an objection to a figure that could have been the call.
  claim every account: Account {
    if trial.is_part_of(account, clues, sheet)
        and (not looks_ahead or trial.next().is_part_of(account, clues, sheet)) {
      every objection in result { objection.step.figure != account.card[trial.call] }
    }
  }

  // There's always one to a figure that goes straight against the grid or a memory.
  claim every figure in sheet.calls[trial.call].options(clues.repertoire) {
    if is_blocked(clues, sheet, trial, figure) { not result.is_empty() }
  }

  var found = List<Objection>()
  for figure in sheet.calls[trial.call].options(clues.repertoire) {
    step = take_step(clues, sheet, trial, sheet.columns[trial.from()], figure)
    if step.clashes() {
      found.push(Objection { step })
    } else if looks_ahead and dead_end(clues, sheet, trial.next(), step.lineup) is some(onward) {
      found.push(Objection { step, onward })
    }
  }

  found
}

// Returns the step for each of the call's figures, or none if one of them doesn't clash.
fn dead_end(clues: Clues, sheet: Sheet, trial: Trial, start: Lineup) -> List<Step>? {
  claim every account: Account {
    if trial.is_part_of(account, clues, sheet) and trial.starts_from(account, start) {
      result is none
    }
  }

  var steps = List<Step>()
  for figure in sheet.calls[trial.call].options(clues.repertoire) {
    step = take_step(clues, sheet, trial, start, figure)
    if not step.clashes() { return none }
    steps.push(step)
  }

  steps
}
