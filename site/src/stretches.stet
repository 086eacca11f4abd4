// Works out which calls the player has proved.
import ./accounts { Account, same_lineups }
import ./doubts {
  are_alike, is_as_danced, is_believable, is_rival, is_settled_in_one_step,
  one_step_leaves_no_rival, right_is_worked_out, shows_working,
}
import ./puzzle { Puzzle }
import ./rivals { evidence_on, heeds, is_worked_out, unrivaled_calls }
import ./sheet { Sheet }
import ./trials { Trial }

part proofs/stretches

// A stretch of the dance runs from one column to a later one.
pub data Stretch { from: Int, to: Int }

// A call is right if it's the one on the lost card, and the true lineups are on both sides of it.
fn is_right(puzzle: Puzzle, sheet: Sheet, call: Int) -> Bool {
  sheet.calls[call].chosen == puzzle.card[call]
    and sheet.columns[call] == puzzle.lineups[call]
    and sheet.columns[call + 1] == puzzle.lineups[call + 1]
}

// Being right isn't enough, or a lucky try would give the answer away. The memories along what the
// player has worked out, and their own crossings out, also have to leave no other figure, and no
// other lineup on either side of it.
pub fn proved_calls(puzzle: Puzzle, sheet: Sheet) -> List<Bool> {
  claim result.size == puzzle.card.size

  // Nobody is ever told that they've proved something false.
  claim every call, is_proved in result {
    if is_proved {
      sheet.calls[call].chosen == puzzle.card[call]
        and every column in call..=call + 1 { sheet.columns[column] == puzzle.lineups[column] }
    }
  }

  // Nor are they told anything that they could still doubt.
  claim every account: Account {
    if is_believable(account, puzzle, sheet) {
      every call, is_proved in result {
        if is_proved {
          sheet.calls[call].chosen == account.card[call]
            and every column in call..=call + 1 { sheet.columns[column] == account.lineups[column] }
        }
      }
    }
  }

  // And a right call that they can no longer doubt always counts, however long the reasoning.
  claim if sheet.is_for(puzzle.clues) {
    every call, is_proved in result {
      is_proved or not is_as_danced(puzzle, sheet, call) or any account: Account {
        is_believable(account, puzzle, sheet) and is_rival(account, puzzle, call)
      }
    }
  }

  // However someone found the whole answer, it counts.
  claim if sheet.columns == puzzle.lineups
      and every call, figure in puzzle.card { sheet.calls[call].chosen == figure } {
    not result.has(false)
  }

  right = List.filled_by(puzzle.card.size, call => is_right(puzzle, sheet, call))
  if not right.has(false) {
    proof right_card_leaves_no_doubt(puzzle, sheet)
    return right
  }

  unrivaled = unrivaled_calls(puzzle, evidence_on(puzzle, sheet))
  List.filled_by(right.size, call => right[call] and unrivaled[call])
}

// Working in from either end, or on from a proved call, a call counts if one step rules out each
// other figure. It's the plainest case of the claim above that a call beyond doubt always counts.
pub proof fn one_step_is_enough(puzzle: Puzzle, sheet: Sheet, trial: Trial) {
  require is_settled_in_one_step(puzzle, sheet, trial)
  claim if proved_calls(puzzle, sheet) returns proved {
    proved[trial.call] or proved.get(trial.call - trial.direction.step) == false
  } by {
    right_is_worked_out(puzzle, sheet, trial.call)
    prove every account: Account {
      if heeds(account, puzzle, evidence_on(puzzle, sheet))
          and account.lineups[trial.from()] == puzzle.lineups[trial.from()] {
        not is_rival(account, puzzle, trial.call)
      }
    } by {
      one_step_leaves_no_rival(puzzle, sheet.calls[trial.call].crossed_out, account, trial)
    }
  }
}

// A lucky try gives nothing away. If two players have crossed out the same figures, and worked out
// the same calls in any way at all, they're told that the same calls are proved.
pub proof fn luck_is_hidden(puzzle: Puzzle, a: Sheet, b: Sheet) {
  require are_alike(puzzle.clues, a, b)
  claim if proved_calls(puzzle, a) returns told_a {
    if proved_calls(puzzle, b) returns told_b { told_a == told_b }
  } by {
    right_for_both(puzzle, a, b)
    right_for_both(puzzle, b, a)
    prove every account: Account {
      is_believable(account, puzzle, a) == is_believable(account, puzzle, b)
    }
  }
}

// Joins proved calls that are next to each other.
pub fn join_up(proved: [Bool]) -> List<Stretch> {
  claim every stretch in result {
    0 <= stretch.from < stretch.to <= proved.size
      and every call in stretch.from..stretch.to { proved[call] }
  }

  claim every call, is_proved in proved {
    if is_proved {
      any stretch in result { stretch.from <= call < stretch.to }
    }
  }

  // They're in order, with an unproved call between each and the next, so none overlap or touch.
  claim every later, stretch in result {
    every earlier in result[..later] { earlier.to < stretch.from }
  }

  claim every stretch in result {
    proved.get(stretch.from - 1) != true and proved.get(stretch.to) != true
  }

  var stretches = List<Stretch>()
  for call, is_proved in proved {
    if not is_proved { continue }
    if stretches.last()?.to == call {
      stretches[stretches.size - 1].to += 1
    } else {
      stretches.push(Stretch { from: call, to: call + 1 })
    }
  }

  stretches
}
