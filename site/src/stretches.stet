// Works out which calls the player has proved.
import ./accounts { Account, same_lineups }
import ./clues { Clues }
import ./doubts {
  are_alike, crosses_out_more, is_anchored, is_as_danced, is_believable, is_left,
  rival_has_false_figure, is_rival, is_unrivaled, no_rival_follows, right_is_worked_out,
  shows_working,
}
import ./figures { Figure }
import ./puzzle { Puzzle }
import ./rivals { Evidence, could_be_called, heeds, unrivaled_calls }
import ./sheet { Sheet }
import ./trials { Trial }

part proofs/stretches

// A stretch of the dance runs from one column to a later one.
pub data Stretch { from: Int, to: Int }

// A call is right if it's the one on the lost card, and the true lineups are on both sides of it.
fn is_right(puzzle: Puzzle, sheet: Sheet, call: Int) -> Bool {
  sheet.calls[call].chosen == puzzle.card[call]
    and sheet.columns[call] == puzzle.lineups[call]
    and sheet.columns[call + 1] == puzzle.lineups[call + 1]
}

// A call is worked out if its figure leads from one full lineup to the next, and no memory goes
// against either. It needn't be right, and the player can see all of this for themselves.
fn is_worked_out(clues: Clues, sheet: Sheet, call: Int) -> Bool {
  claim result == shows_working(clues, sheet, call)

  figure = sheet.calls[call].chosen else return false
  (before, after) = (sheet.columns[call], sheet.columns[call + 1])
  before.is_full()
    and before.through(figure) == after
    and clues.is_remembered(call, before)
    and clues.is_remembered(call + 1, after)
}

fn evidence_on(clues: Clues, sheet: Sheet) -> List<Evidence> {
  claim result.size == clues.call_count and every call, marks in result {
    call < sheet.calls.size
      and marks.crossed_out == sheet.calls[call].crossed_out
      and marks.is_worked_out == shows_working(clues, sheet, call)
  }

  List.filled_by(clues.call_count, call => Evidence {
    crossed_out: sheet.calls[call].crossed_out,
    is_worked_out: is_worked_out(clues, sheet, call),
  })
}

// Being right isn't enough, or a lucky try would give the answer away. The memories along what the
// player has worked out, and their own crossings out, also have to leave no other figure, and no
// other lineup on either side of it.
pub fn proved_calls(puzzle: Puzzle, sheet: Sheet) -> List<Bool> {
  claim result.size == puzzle.card.size

  // Nobody is ever told that they've proved something false.
  claim every call, is_proved in result {
    if is_proved {
      sheet.calls[call].chosen == puzzle.card[call]
        and every column in call..=call + 1 { sheet.columns[column] == puzzle.lineups[column] }
    }
  }

  // Nor are they told anything that they could still doubt.
  claim every account: Account {
    if is_believable(account, puzzle, sheet) {
      every call, is_proved in result {
        if is_proved {
          sheet.calls[call].chosen == account.card[call]
            and every column in call..=call + 1 { sheet.columns[column] == account.lineups[column] }
        }
      }
    }
  }

  // And a right call that they can no longer doubt always counts, however long the reasoning.
  claim if sheet.is_for(puzzle.clues) {
    every call, is_proved in result {
      is_proved or not is_as_danced(puzzle, sheet, call) or any account: Account {
        is_believable(account, puzzle, sheet) and is_rival(account, puzzle, call)
      }
    }
  }

  // Working in from either end, or on from a proved call, a call with no rival counts at once.
  claim every trial: Trial {
    if is_unrivaled(puzzle, sheet, trial)
        and result.get(trial.call - trial.direction.step) != false {
      result[trial.call]
    }
  }

  // However someone found the whole answer, it counts.
  claim if sheet.columns == puzzle.lineups
      and every call, figure in puzzle.card { sheet.calls[call].chosen == figure } {
    not result.has(false)
  }

  right = List.filled_by(puzzle.card.size, call => is_right(puzzle, sheet, call))
  if not right.has(false) {
    prove every account: Account {
      if is_believable(account, puzzle, sheet) {
        account.card == puzzle.card and account.lineups == puzzle.lineups
      }
    } by {
      prove every call in 0..right.size { shows_working(puzzle.clues, sheet, call) } by {
        right_is_worked_out(puzzle, sheet, call)
      }

      prove account.is_possible(puzzle.clues)

      // Only one card is possible, and it decides the lineups.
      prove every column in 0..=right.size {
        account.lineups[column] == puzzle.lineups[column]
      } by {
        same_lineups(puzzle.clues, account, puzzle.answer(), column)
      }
    }

    return right
  }

  evidence = evidence_on(puzzle.clues, sheet)

  // The evidence leaves out nothing that the player could reason from.
  prove every account: Account {
    if sheet.is_for(puzzle.clues) and heeds(account, puzzle, evidence) {
      is_believable(account, puzzle, sheet)
    }
  }

  unrivaled = unrivaled_calls(puzzle, evidence)
  proved = List.filled_by(right.size, call => right[call] and unrivaled[call])
  prove every trial: Trial {
    if is_unrivaled(puzzle, sheet, trial)
        and proved.get(trial.call - trial.direction.step) != false {
      proved[trial.call]
    }
  } by {
    prove every account: Account {
      if heeds(account, puzzle, evidence) { not is_rival(account, puzzle, trial.call) }
    } by {
      no_rival_follows(puzzle, evidence[trial.call].crossed_out, account, trial)
    }
  }

  proved
}

// A lucky try gives nothing away. If two players have crossed out the same figures, and worked out
// the same calls in any way at all, they're told that the same calls are proved.
pub proof fn luck_is_hidden(puzzle: Puzzle, a: Sheet, b: Sheet) {
  require are_alike(puzzle.clues, a, b)
  claim if proved_calls(puzzle, a) returns told_a {
    if proved_calls(puzzle, b) returns told_b { told_a == told_b }
  } by {
    right_for_both(puzzle, a, b)
    right_for_both(puzzle, b, a)
    prove every account: Account {
      is_believable(account, puzzle, a) == is_believable(account, puzzle, b)
    }
  }
}

// Says whether a call is at either end of the card, or next to a proved one.
pub fn is_joined(proved: [Bool], call: Int) -> Bool {
  proved.get(call - 1) != false or proved.get(call + 1) != false
}

// Lists the figures that still stand between the player and proving a call that's joined.
pub fn rivals_left(puzzle: Puzzle, sheet: Sheet, call: Int) -> List<Figure> {
  require is_worked_out(puzzle.clues, sheet, call) and call < puzzle.card.size

  spec is_exact = sheet.is_for(puzzle.clues) and is_anchored(puzzle, sheet, call)
  claim if is_exact {
    every figure: Figure { result.has(figure) == is_left(puzzle, sheet, call, figure) }
  }

  marks = sheet.calls[call]
  evidence = evidence_on(puzzle.clues, sheet)
  prove every account: Account {
    if sheet.is_for(puzzle.clues) {
      heeds(account, puzzle, evidence) == is_believable(account, puzzle, sheet)
    }
  }

  var left = List<Figure>()
  for tried, figure in puzzle.clues.repertoire {
    invariant if is_exact {
      every it: Figure {
        left.has(it)
          == (puzzle.clues.repertoire[..tried].has(it) and is_left(puzzle, sheet, call, it))
      }
    }

    if figure == marks.chosen or marks.crossed_out.has(figure) { continue }
    if could_be_called(puzzle, evidence, call, figure) { left.push(figure) }
  }

  left
}

// So the list is exact wherever the caller gives it.
pub proof fn joined_is_anchored(puzzle: Puzzle, sheet: Sheet, call: Int) {
  require 0 <= call < puzzle.card.size
  claim if proved_calls(puzzle, sheet) returns proved {
    not is_joined(proved, call) or is_anchored(puzzle, sheet, call)
  }
}

// On a card with no mistake, crossing out more of a call's figures proves it exactly when every
// rival that's named is among them. So they're enough, and none can be spared.
pub proof fn named_rivals_decide(puzzle: Puzzle, sheet: Sheet, later: Sheet, call: Int) {
  require sheet.is_for(puzzle.clues) and puzzle.answer().agrees_with(sheet)
  require shows_working(puzzle.clues, sheet, call) and is_anchored(puzzle, sheet, call)
  require crosses_out_more(sheet, later, call)
  claim if rivals_left(puzzle, sheet, call) returns named {
    if proved_calls(puzzle, later) returns proved {
      proved[call] == every figure in named { later.calls[call].crossed_out.has(figure) }
    }
  } by {
    crossing_out_narrows(puzzle, sheet, later, call)
    worked_out_is_right(puzzle, sheet, call)
    prove every account: Account {
      if is_believable(account, puzzle, sheet) {
        is_rival(account, puzzle, call) == (account.card[call] != puzzle.card[call])
      }
    } by {
      rival_has_false_figure(account, puzzle, call)
    }
  }
}

// Joins proved calls that are next to each other.
pub fn join_up(proved: [Bool]) -> List<Stretch> {
  claim every stretch in result {
    0 <= stretch.from < stretch.to <= proved.size
      and every call in stretch.from..stretch.to { proved[call] }
  }

  claim every call, is_proved in proved {
    if is_proved {
      any stretch in result { stretch.from <= call < stretch.to }
    }
  }

  // They're in order, with an unproved call between each and the next, so none overlap or touch.
  claim every later, stretch in result {
    every earlier in result[..later] { earlier.to < stretch.from }
  }

  claim every stretch in result {
    proved.get(stretch.from - 1) != true and proved.get(stretch.to) != true
  }

  var stretches = List<Stretch>()
  for call, is_proved in proved {
    if not is_proved { continue }
    if stretches.last()?.to == call {
      stretches[stretches.size - 1].to += 1
    } else {
      stretches.push(Stretch { from: call, to: call + 1 })
    }
  }

  stretches
}
