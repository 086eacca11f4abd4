// Tries a figure for one call, to see whether the sheet and the memories rule it out.
import ./accounts { Account, stay_true }
import ./clues { Clues }
import ./figures { Figure }
import ./lineup { Lineup }
import ./memories { Memory }
import ./places { Dancer }
import ./sheet { Sheet }
import ./trials { Trial }

// A misfit is a dancer who would land somewhere that the grid doesn't allow.
pub type Clash = misfit(Dancer) | against(Memory)

// In a dead end, the figure does no harm itself, but each one that could come next has a clash.
pub type Fault = clash(Clash) | dead_end(List<Clash>)

// `lineup` is where the figure would leave the dancers.
pub data Objection { figure: Figure, lineup: Lineup, fault: Fault }

pub fn Clash.dancers(self) -> List<Dancer> {
  match self {
    :misfit(dancer) => [dancer]
    :against(memory) => memory.dancers()
  }
}

pub fn Fault.clashes(self) -> List<Clash> {
  match self {
    :clash(clash) => [clash]
    :dead_end(clashes) => clashes
  }
}

// Says whether a figure takes a full lineup to one that the grid or a memory goes against.
pub spec fn is_blocked(clues: Clues, sheet: Sheet, trial: Trial, figure: Figure) -> Bool {
  start = sheet.columns.get(trial.from()) else return false
  pencilled = sheet.columns.get(trial.to()) else return false
  start.is_full()
    and is_refused(clues, trial.to(), pencilled, start.through(figure, direction: trial.direction))
}

spec fn is_refused(clues: Clues, column: Int, pencilled: Lineup, arriving: Lineup) -> Bool {
  not pencilled.is_part_of(arriving) or any memory in clues.memories {
    memory.column == column and memory.verdict(arriving) == false
  }
}

// With `looks_ahead`, a figure is also ruled out if no figure can follow it.
pub fn objections_to(
  clues: Clues,
  sheet: Sheet,
  trial: Trial,
  looks_ahead: Bool,
) -> List<Objection> {
  // There's never an objection to a figure that could have been the call.
  claim every account: Account {
    if trial.is_part_of(account, clues, sheet)
        and (not looks_ahead or trial.next().is_part_of(account, clues, sheet)) {
      every objection in result { objection.figure != account.card[trial.call] }
    }
  }

  // There's always one to a figure that goes straight against the grid or a memory.
  claim every figure in sheet.calls[trial.call].options(clues.repertoire) {
    if is_blocked(clues, sheet, trial, figure) { not result.is_empty() }
  }

  var found = List<Objection>()
  for figure in sheet.calls[trial.call].options(clues.repertoire) {
    (lineup, clash) = attempt(clues, sheet, trial, sheet.columns[trial.from()], figure)
    if clash is some(clash_found) {
      found.push(Objection { figure, lineup, fault: :clash(clash_found) })
    } else if looks_ahead and dead_end(clues, sheet, trial.next(), lineup) is some(clashes) {
      found.push(Objection { figure, lineup, fault: :dead_end(clashes) })
    }
  }

  found
}

// Returns the clash for each of the call's figures, or none if one of them can be danced.
fn dead_end(clues: Clues, sheet: Sheet, trial: Trial, start: Lineup) -> List<Clash>? {
  claim every account: Account {
    if trial.is_part_of(account, clues, sheet) and trial.starts_from(account, start) {
      result is none
    }
  }

  var clashes = List<Clash>()
  for figure in sheet.calls[trial.call].options(clues.repertoire) {
    clashes.push(try attempt(clues, sheet, trial, start, figure).1)
  }

  clashes
}

fn attempt(
  clues: Clues,
  sheet: Sheet,
  trial: Trial,
  start: Lineup,
  figure: Figure,
) -> (Lineup, Clash?) {
  claim every account: Account {
    if trial.is_part_of(account, clues, sheet)
        and trial.starts_from(account, start)
        and figure == account.card[trial.call] {
      result.1 is none
        and result.0.couples == start.couples
        and result.0.is_part_of(account.lineups[trial.to()])
    }
  } by {
    stay_true(account, trial, start)
  }

  arrive(
    clues,
    trial.to(),
    sheet.columns[trial.to()],
    start.through(figure, direction: trial.direction),
  )
}

// Brings dancers into a column, to join those who are pencilled there.
fn arrive(clues: Clues, column: Int, pencilled: Lineup, arriving: Lineup) -> (Lineup, Clash?) {
  claim pencilled.couples != arriving.couples or result.0.couples == arriving.couples

  claim if arriving.is_full()
      and arriving.couples == pencilled.couples
      and is_refused(clues, column, pencilled, arriving) {
    result.1 is not none
  }

  // There's never a clash between two parts of a lineup that bears out the memories.
  claim every truth: Lineup {
    if pencilled.is_part_of(truth)
        and arriving.is_part_of(truth)
        and clues.is_remembered(column, truth) {
      result.1 is none and result.0.is_part_of(truth)
    }
  }

  if arriving.first_misfit(pencilled) is some(dancer) { return (arriving, :misfit(dancer)) }
  both = pencilled.overlaid(arriving)
  for memory in clues.memories {
    if memory.column == column and memory.verdict(both) == false { return (both, :against(memory)) }
  }

  (both, none)
}
