// The rivals that the caller names, when a call fits but isn't proved.
import ./accounts { Account }
import ./doubts {
  crosses_out_more, is_anchored, is_as_danced, is_believable, is_left, is_rival,
  rival_has_false_figure, shows_working,
}
import ./figures { Figure }
import ./puzzle { Puzzle }
import ./rivals { could_be_called, evidence_on, is_worked_out }
import ./sheet { Sheet }
import ./stretches { proved_calls }

part proofs/naming

// Says whether a call is at either end of the card, or next to a proved one.
pub fn is_joined(proved: [Bool], call: Int) -> Bool {
  proved.get(call - 1) != false or proved.get(call + 1) != false
}

// Lists the figures that still stand between the player and proving a call that's joined.
pub fn rivals_left(puzzle: Puzzle, sheet: Sheet, call: Int) -> List<Figure> {
  require is_worked_out(puzzle.clues, sheet, call) and call < puzzle.card.size

  spec is_exact = sheet.is_for(puzzle.clues) and is_anchored(puzzle, sheet, call)
  claim if is_exact {
    every figure: Figure { result.has(figure) == is_left(puzzle, sheet, call, figure) }
  }

  marks = sheet.calls[call]
  evidence = evidence_on(puzzle, sheet)
  var left = List<Figure>()
  for tried, figure in puzzle.clues.repertoire {
    invariant if is_exact {
      every it: Figure {
        left.has(it)
          == (puzzle.clues.repertoire[..tried].has(it) and is_left(puzzle, sheet, call, it))
      }
    }

    if figure == marks.chosen or marks.crossed_out.has(figure) { continue }
    if could_be_called(puzzle, evidence, call, figure) { left.push(figure) }
  }

  left
}

// So the list is exact wherever the caller gives it.
pub proof fn joined_is_anchored(puzzle: Puzzle, sheet: Sheet, call: Int) {
  require 0 <= call < puzzle.card.size
  claim if proved_calls(puzzle, sheet) returns proved {
    not is_joined(proved, call) or is_anchored(puzzle, sheet, call)
  }
}

// On a card with no mistake, crossing out more of a call's figures proves it exactly when every
// rival that's named is among them. So they're enough, and none can be spared.
pub proof fn named_rivals_decide(puzzle: Puzzle, sheet: Sheet, later: Sheet, call: Int) {
  require sheet.is_for(puzzle.clues) and puzzle.answer().agrees_with(sheet)
  require shows_working(puzzle.clues, sheet, call) and is_anchored(puzzle, sheet, call)
  require crosses_out_more(sheet, later, call)
  claim if rivals_left(puzzle, sheet, call) returns named {
    if proved_calls(puzzle, later) returns proved {
      proved[call] == every figure in named { later.calls[call].crossed_out.has(figure) }
    }
  } by {
    crossing_out_narrows(puzzle, sheet, later, call)
    worked_out_is_right(puzzle, sheet, call)
    prove every account: Account {
      if is_believable(account, puzzle, sheet) {
        is_rival(account, puzzle, call) == (account.card[call] != puzzle.card[call])
      }
    } by {
      rival_has_false_figure(account, puzzle, call)
    }
  }
}
