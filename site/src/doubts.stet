// What a player could still doubt, and what they couldn't. The claims about proved calls speak of
// these. Nothing here runs.
import ./accounts { Account }
import ./clues { Clues }
import ./figures { Figure }
import ./lineup { going_back_undoes }
import ./puzzle { Puzzle }
import ./sheet { Sheet }
import ./trials { Trial }

// Says whether a call is worked out, a dancer and a memory at a time.
pub spec fn shows_working(clues: Clues, sheet: Sheet, call: Int) -> Bool {
  figure = sheet.calls.get(call)?.chosen else return false
  (before, after) = (sheet.columns[call], sheet.columns[call + 1])
  is_danced = every dancer in 0..before.size() {
    before.place_of(dancer) is some(place)
      and after.place_of(dancer) == figure.destination(before.couples, place)
  }

  is_danced and every memory in clues.memories {
    (memory.column != call or memory.is_true_of(before))
      and (memory.column != call + 1 or memory.is_true_of(after))
  }
}

// Says whether someone who has made this sheet could still believe an account. It has to bear out
// the memories and their sound crossings out, but needs to be danceable only where they've worked
// it out.
pub spec fn is_believable(account: Account, puzzle: Puzzle, sheet: Sheet) -> Bool {
  clues = puzzle.clues
  account.has_plausible_lineups(clues)
    and account.has_shape_of(sheet)
    and every call, marks in sheet.calls {
      (account.card[call] == puzzle.card[call] or not marks.crossed_out.has(account.card[call]))
        and (not shows_working(clues, sheet, call)
          or (clues.repertoire.has(account.card[call]) and account.is_danced(call)))
    }
}

// A rival account has another figure for the call, or another lineup on either side of it.
pub spec fn is_rival(account: Account, puzzle: Puzzle, call: Int) -> Bool {
  account.card.get(call) != puzzle.card.get(call)
    or any column in call..=call + 1 { account.lineups.get(column) != puzzle.lineups.get(column) }
}

pub spec fn has_true_side(account: Account, puzzle: Puzzle, call: Int) -> Bool {
  any column in call..=call + 1 { account.lineups.get(column) == puzzle.lineups.get(column) }
}

// A call is anchored if whatever the player could believe has the true lineup on one side of it.
pub spec fn is_anchored(puzzle: Puzzle, sheet: Sheet, call: Int) -> Bool {
  every account: Account {
    not is_believable(account, puzzle, sheet) or has_true_side(account, puzzle, call)
  }
}

// A figure is left as a rival if it isn't chosen or crossed out, and the player could believe it.
pub spec fn is_left(puzzle: Puzzle, sheet: Sheet, call: Int, figure: Figure) -> Bool {
  marks = sheet.calls.get(call) else return false
  marks.chosen != figure and not marks.crossed_out.has(figure) and any account: Account {
    is_believable(account, puzzle, sheet) and account.card.get(call) == figure
  }
}

// Says whether two sheets have the same crossings out, in any order, and the same calls worked out.
pub spec fn are_alike(clues: Clues, a: Sheet, b: Sheet) -> Bool {
  a.is_for(clues) and b.is_for(clues) and every call in 0..clues.call_count {
    shows_working(clues, a, call) == shows_working(clues, b, call) and every figure: Figure {
      a.calls[call].crossed_out.has(figure) == b.calls[call].crossed_out.has(figure)
    }
  }
}

// Says whether a later sheet differs by nothing but more crossings out for one call.
pub spec fn crosses_out_more(sheet: Sheet, later: Sheet, call: Int) -> Bool {
  later.columns == sheet.columns and every at, marks in sheet.calls {
    later.calls[at].chosen == marks.chosen and every figure: Figure {
      is_crossed = later.calls[at].crossed_out.has(figure)
      is_crossed == marks.crossed_out.has(figure) or (is_crossed and at == call)
    }
  }
}

// Says whether a call and the lineups on both sides of it are the true ones.
pub spec fn is_as_danced(puzzle: Puzzle, sheet: Sheet, call: Int) -> Bool {
  truth = puzzle.card.get(call) else return false
  sheet.calls.get(call)?.chosen == truth
    and every column in call..=call + 1 { sheet.columns[column] == puzzle.lineups[column] }
}

// Says whether a call is right, and looking just one figure ahead leaves no other for it. A call
// can have no rival without this, since the search in rivals.stet looks as far as it takes.
pub spec fn is_settled_in_one_step(puzzle: Puzzle, sheet: Sheet, trial: Trial) -> Bool {
  is_as_danced(puzzle, sheet, trial.call)
    and others_fail_in_one_step(puzzle, sheet.calls[trial.call].crossed_out, trial)
}

// Says whether each figure but the true one is crossed out, or would lead straight into a memory,
// or to the wrong lineup at the end of the card.
pub spec fn others_fail_in_one_step(puzzle: Puzzle, crossed_out: [Figure], trial: Trial) -> Bool {
  truth = puzzle.card.get(trial.call) else return false
  puzzle.clues.repertoire.count(figure => figure == truth) == 1
    and every other in puzzle.clues.repertoire {
      other == truth or crossed_out.has(other) or fails_in_one_step(puzzle, trial, other)
    }
}

spec fn fails_in_one_step(puzzle: Puzzle, trial: Trial, figure: Figure) -> Bool {
  if not (0 <= trial.call < puzzle.card.size) { return false }
  reached = puzzle.lineups[trial.from()].through(figure, direction: trial.direction)
  is_given = trial.to() == 0 or trial.to() == puzzle.card.size
  (is_given and reached != puzzle.lineups[trial.to()]) or any memory in puzzle.clues.memories {
    memory.column == trial.to() and memory.verdict(reached) == false
  }
}

// From the true lineup on one side of such a call, an account can only follow the truth.
pub proof fn one_step_leaves_no_rival(
  puzzle: Puzzle,
  crossed_out: [Figure],
  account: Account,
  trial: Trial,
) {
  require others_fail_in_one_step(puzzle, crossed_out, trial)
  require account.has_plausible_lineups(puzzle.clues) and account.is_danced(trial.call)
  require account.lineups[trial.from()] == puzzle.lineups[trial.from()]

  spec figure = account.card[trial.call]

  require puzzle.clues.repertoire.has(figure)
  require figure == puzzle.card[trial.call] or not crossed_out.has(figure)

  claim not is_rival(account, puzzle, trial.call)

  going_back_undoes(account.lineups[trial.call], figure)
  going_back_undoes(puzzle.lineups[trial.call], puzzle.card[trial.call])
}

// From a true lineup, the true figure can only lead to another.
pub proof fn rival_has_false_figure(account: Account, puzzle: Puzzle, call: Int) {
  require account.has_plausible_lineups(puzzle.clues) and account.is_danced(call)
  require has_true_side(account, puzzle, call)
  claim is_rival(account, puzzle, call) == (account.card[call] != puzzle.card[call])

  going_back_undoes(account.lineups[call], account.card[call])
  going_back_undoes(puzzle.lineups[call], puzzle.card[call])
}

pub proof fn right_is_worked_out(puzzle: Puzzle, sheet: Sheet, call: Int) {
  require is_as_danced(puzzle, sheet, call)
  claim shows_working(puzzle.clues, sheet, call)
}
