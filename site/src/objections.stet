// Tries a figure for one call, to see whether the sheet and the memories rule it out.
import ./accounts { Account, stay_true }
import ./clues { Clues }
import ./figures { Direction, Figure }
import ./lineup { Lineup }
import ./memories { Memory }
import ./places { Dancer }
import ./sheet { Sheet, ends_of }

// A misfit is a dancer who would land somewhere that the grid doesn't allow.
pub type Clash = misfit(Dancer) | against(Memory)

// In a dead end, the figure does no harm itself, but each one that could come next has a clash.
pub type Fault = clash(Clash) | dead_end(List<Clash>)

// `lineup` is where the figure would leave the dancers.
pub data Objection { figure: Figure, lineup: Lineup, fault: Fault }

// A trial follows the dancers through one call, in one direction.
pub data Trial { call: Int, direction: Direction }

pub fn Trial.from(self) -> Int { ends_of(@call, @direction).0 }
pub fn Trial.to(self) -> Int { ends_of(@call, @direction).1 }
pub fn Trial.next(self) -> Trial { Trial { ..self, call: @call + @direction.step } }

pub fn Clash.dancers(self) -> List<Dancer> {
  match self {
    :misfit(dancer) => [dancer]
    :against(memory) => memory.dancers()
  }
}

pub fn Fault.clashes(self) -> List<Clash> {
  match self {
    :clash(clash) => [clash]
    :dead_end(clashes) => clashes
  }
}

// Says whether an account agrees with the sheet, and with the clues on both sides of this call.
pub spec fn Trial.is_part_of(self, account: Account, clues: Clues, sheet: Sheet) -> Bool {
  account.agrees_with(sheet)
    and account.is_danced(@call)
    and clues.repertoire.has(account.card[@call])
    and clues.is_remembered(@call, account.lineups[@call])
    and clues.is_remembered(@call + 1, account.lineups[@call + 1])
}

// Says whether a figure takes a full lineup to one that the grid or a memory goes against.
pub spec fn Trial.is_blocked(self, clues: Clues, sheet: Sheet, figure: Figure) -> Bool {
  start = sheet.columns.get(@from()) else return false
  pencilled = sheet.columns.get(@to()) else return false
  start.is_full()
    and is_refused(clues, @to(), pencilled, start.through(figure, direction: @direction))
}

spec fn is_refused(clues: Clues, column: Int, pencilled: Lineup, arriving: Lineup) -> Bool {
  not pencilled.is_part_of(arriving) or any memory in clues.memories {
    memory.column == column and memory.verdict(arriving) == false
  }
}

// With `looks_ahead`, a figure is also ruled out if no figure can follow it.
pub fn Trial.objections(self, clues: Clues, sheet: Sheet, looks_ahead: Bool) -> List<Objection> {
  // There's never an objection to a figure that could have been the call.
  claim every account: Account {
    if @is_part_of(account, clues, sheet)
        and (not looks_ahead or @next().is_part_of(account, clues, sheet)) {
      every objection in result { objection.figure != account.card[@call] }
    }
  }

  // There's always one to a figure that goes straight against the grid or a memory.
  claim every figure in sheet.calls[@call].options(clues.repertoire) {
    if @is_blocked(clues, sheet, figure) { not result.is_empty() }
  }

  var found = List<Objection>()
  for figure in sheet.calls[@call].options(clues.repertoire) {
    (lineup, clash) = @attempt(clues, sheet, sheet.columns[@from()], figure)
    if clash is some(clash_found) {
      found.push(Objection { figure, lineup, fault: :clash(clash_found) })
    } else if looks_ahead and @next().dead_end(clues, sheet, lineup) is some(clashes) {
      found.push(Objection { figure, lineup, fault: :dead_end(clashes) })
    }
  }

  found
}

// Returns the clash for each of the call's figures, or none if one of them can be danced.
fn Trial.dead_end(self, clues: Clues, sheet: Sheet, start: Lineup) -> List<Clash>? {
  claim every account: Account {
    if @is_part_of(account, clues, sheet) and @starts_from(account, start) { result is none }
  }

  var clashes = List<Clash>()
  for figure in sheet.calls[@call].options(clues.repertoire) {
    clashes.push(try @attempt(clues, sheet, start, figure).1)
  }

  clashes
}

pub spec fn Trial.starts_from(self, account: Account, start: Lineup) -> Bool {
  account.lineups.get(@from()) is some(truth)
    and start.couples == truth.couples
    and start.is_part_of(truth)
}

fn Trial.attempt(
  self,
  clues: Clues,
  sheet: Sheet,
  start: Lineup,
  figure: Figure,
) -> (Lineup, Clash?) {
  claim every account: Account {
    if @is_part_of(account, clues, sheet)
        and @starts_from(account, start)
        and figure == account.card[@call] {
      result.1 is none
        and result.0.couples == start.couples
        and result.0.is_part_of(account.lineups[@to()])
    }
  } by {
    stay_true(account, @call, @direction, start)
  }

  arrive(clues, @to(), sheet.columns[@to()], start.through(figure, direction: @direction))
}

// Brings dancers into a column, to join those who are pencilled there.
fn arrive(clues: Clues, column: Int, pencilled: Lineup, arriving: Lineup) -> (Lineup, Clash?) {
  claim pencilled.couples != arriving.couples or result.0.couples == arriving.couples

  claim if arriving.is_full()
      and arriving.couples == pencilled.couples
      and is_refused(clues, column, pencilled, arriving) {
    result.1 is not none
  }

  // There's never a clash between two parts of a lineup that bears out the memories.
  claim every truth: Lineup {
    if pencilled.is_part_of(truth)
        and arriving.is_part_of(truth)
        and clues.is_remembered(column, truth) {
      result.1 is none and result.0.is_part_of(truth)
    }
  }

  if arriving.first_misfit(pencilled) is some(dancer) { return (arriving, :misfit(dancer)) }
  both = pencilled.overlaid(arriving)
  for memory in clues.memories {
    if memory.column == column and memory.verdict(both) == false { return (both, :against(memory)) }
  }

  (both, none)
}
