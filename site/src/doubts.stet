// What a player could still doubt, and what they couldn't. The claims about proved calls speak of
// these. Nothing here runs.
import ./accounts { Account }
import ./clues { Clues }
import ./deductions { Reasoner }
import ./figures { Figure }
import ./lineup { full_is_whole }
import ./objections { Trial }
import ./puzzle { Puzzle }
import ./sheet { Sheet }

// Says whether a call is worked out, a dancer and a memory at a time.
pub spec fn shows_working(clues: Clues, sheet: Sheet, call: Int) -> Bool {
  figure = sheet.calls.get(call)?.chosen else return false
  (before, after) = (sheet.columns[call], sheet.columns[call + 1])
  is_danced = every dancer in 0..before.size() {
    before.place_of(dancer) is some(place)
      and after.place_of(dancer) == figure.destination(before.couples, place)
  }

  is_danced and every memory in clues.memories {
    (memory.column != call or memory.is_true_of(before))
      and (memory.column != call + 1 or memory.is_true_of(after))
  }
}

// Says whether someone who has made this sheet could still believe an account. It has to bear out
// the memories and their sound crossings out, but needs to be danceable only where they've worked
// it out.
pub spec fn is_believable(account: Account, puzzle: Puzzle, sheet: Sheet) -> Bool {
  clues = puzzle.clues
  account.has_plausible_lineups(clues)
    and account.has_shape_of(sheet)
    and every call, marks in sheet.calls {
      (account.card[call] == puzzle.card[call] or not marks.crossed_out.has(account.card[call]))
        and (not shows_working(clues, sheet, call)
          or (clues.repertoire.has(account.card[call]) and account.is_danced(call)))
    }
}

// A rival account has another figure for the call, or another lineup on either side of it.
pub spec fn is_rival(account: Account, puzzle: Puzzle, call: Int) -> Bool {
  account.card.get(call) != puzzle.card.get(call)
    or any column in call..=call + 1 { account.lineups.get(column) != puzzle.lineups.get(column) }
}

// Says whether two sheets have the same crossings out, and the same calls worked out.
pub spec fn are_alike(clues: Clues, a: Sheet, b: Sheet) -> Bool {
  a.is_for(clues) and b.is_for(clues) and every call in 0..clues.call_count {
    a.calls[call].crossed_out == b.calls[call].crossed_out
      and shows_working(clues, a, call) == shows_working(clues, b, call)
  }
}

// A call is unrivaled if it's right, and no other figure is left for it.
pub spec fn is_unrivaled(puzzle: Puzzle, sheet: Sheet, trial: Trial) -> Bool {
  is_as_danced(puzzle, sheet, trial.call)
    and has_no_rival(puzzle, sheet.calls[trial.call].crossed_out, trial)
}

pub spec fn is_as_danced(puzzle: Puzzle, sheet: Sheet, call: Int) -> Bool {
  truth = puzzle.card.get(call) else return false
  sheet.calls.get(call)?.chosen == truth
    and every column in call..=call + 1 { sheet.columns[column] == puzzle.lineups[column] }
}

// Says whether each of the true figure's rivals is crossed out, or would lead straight into a
// memory, or to the wrong lineup at the end of the card.
pub spec fn has_no_rival(puzzle: Puzzle, crossed_out: [Figure], trial: Trial) -> Bool {
  truth = puzzle.card.get(trial.call) else return false
  puzzle.clues.repertoire.count(figure => figure == truth) == 1
    and every rival in puzzle.clues.repertoire {
      rival == truth or crossed_out.has(rival) or is_refuted(puzzle, trial, rival)
    }
}

spec fn is_refuted(puzzle: Puzzle, trial: Trial, rival: Figure) -> Bool {
  if not (0 <= trial.call < puzzle.card.size) { return false }
  reached = puzzle.lineups[trial.from()].through(rival, direction: trial.direction)
  is_given = trial.to() == 0 or trial.to() == puzzle.card.size
  (is_given and reached != puzzle.lineups[trial.to()]) or any memory in puzzle.clues.memories {
    memory.column == trial.to() and memory.verdict(reached) == false
  }
}

pub spec fn is_settled(sheet: Sheet, call: Int) -> Bool {
  sheet.calls.get(call)?.chosen is not none and is_known(sheet, call) and is_known(sheet, call + 1)
}

pub spec fn is_known(sheet: Sheet, column: Int) -> Bool {
  sheet.columns.get(column) is some(lineup) and lineup.is_full()
}

// Once the reasoner knows the lineup on one side of a call with no rival, it fills in the rest.
pub proof fn unrivaled_is_forced(
  puzzle: Puzzle,
  crossed_out: [Figure],
  reasoner: Reasoner,
  trial: Trial,
) {
  spec forced = reasoner.sheet

  require has_no_rival(puzzle, crossed_out, trial) and puzzle.answer().agrees_with(forced)
  require reasoner.clues == puzzle.clues and reasoner.has_exhausted(trial)
  require forced.columns[0].is_full() and forced.columns[puzzle.card.size].is_full()
  require forced.columns[trial.from()].is_full()
  require every figure in crossed_out {
    figure == puzzle.card[trial.call] or forced.calls[trial.call].crossed_out.has(figure)
  }

  claim is_settled(forced, trial.call)

  spec truth = puzzle.card[trial.call]
  spec marks = forced.calls[trial.call]
  full_is_whole(forced.columns[trial.from()], puzzle.lineups[trial.from()])
  prove every rival in puzzle.clues.repertoire {
    if is_refuted(puzzle, trial, rival) { trial.is_blocked(puzzle.clues, forced, rival) }
  }

  prove if marks.chosen is none {
    every figure in puzzle.clues.repertoire { marks.crossed_out.has(figure) == (figure != truth) }
  }

  prove marks.chosen == truth
}

pub proof fn right_is_worked_out(puzzle: Puzzle, sheet: Sheet, call: Int) {
  require is_as_danced(puzzle, sheet, call)
  claim shows_working(puzzle.clues, sheet, call)
}
