// Works out which calls the player has proved.
import ./deductions { Reasoner }
import ./puzzle { Puzzle }
import ./sheet { Sheet }

// A stretch of the dance runs from one column to a later one.
pub data Stretch { from: Int, to: Int }

// A call is right if it's the one on the lost card, and the true lineups are on both sides of it.
fn is_right(puzzle: Puzzle, sheet: Sheet, call: Int) -> Bool {
  sheet.calls[call].chosen == puzzle.card[call]
    and sheet.columns[call] == puzzle.lineups[call]
    and sheet.columns[call + 1] == puzzle.lineups[call + 1]
}

// Being right isn't enough, or a lucky try would give the answer away. The memories along what the
// player has worked out, and their own crossings out, also have to leave no other figure.
pub fn proved_calls(puzzle: Puzzle, sheet: Sheet) -> List<Bool> {
  claim result.size == puzzle.card.size

  // Nobody is ever told that they've proved something false.
  claim every call, is_proved in result {
    if is_proved {
      sheet.calls[call].chosen == puzzle.card[call]
        and every column in call..=call + 1 { sheet.columns[column] == puzzle.lineups[column] }
    }
  }

  // However someone found the whole answer, it counts.
  claim if sheet.columns == puzzle.lineups
      and every call, figure in puzzle.card { sheet.calls[call].chosen == figure } {
    not result.has(false)
  }

  right = List.filled_by(puzzle.card.size, call => is_right(puzzle, sheet, call))
  if not right.has(false) { return right }
  forced = follow_evidence(puzzle, sheet, right)
  List.filled_by(right.size, call => right[call] and forced.calls[call].chosen is not none)
}

// Starts again from the player's sound crossings out, and reasons across only the right calls.
fn follow_evidence(puzzle: Puzzle, sheet: Sheet, right: [Bool]) -> Sheet {
  var reasoner = Reasoner { clues: puzzle.clues, sheet: Sheet.blank(puzzle.clues) }
  for call, marks in sheet.calls {
    reasoner.sheet.apply(:cross_out(call, marks.crossed_out.filter(it => it != puzzle.card[call])))
    if not right[call] { reasoner.skipped.push(call) }
  }

  reasoner.conclusion()
}

// Joins proved calls that are next to each other.
pub fn join_up(proved: [Bool]) -> List<Stretch> {
  claim every stretch in result {
    0 <= stretch.from < stretch.to <= proved.size
      and every call in stretch.from..stretch.to { proved[call] }
  }

  claim every call, is_proved in proved {
    if is_proved {
      any stretch in result { stretch.from <= call < stretch.to }
    }
  }

  var stretches = List<Stretch>()
  for call, is_proved in proved {
    if not is_proved { continue }
    if stretches.last()?.to == call {
      stretches[stretches.size - 1].to += 1
    } else {
      stretches.push(Stretch { from: call, to: call + 1 })
    }
  }

  stretches
}
