part of naming

// Crossing out more takes away just the accounts that need those figures.
proof fn crossing_out_narrows(puzzle: Puzzle, sheet: Sheet, later: Sheet, call: Int) {
  require sheet.is_for(puzzle.clues) and 0 <= call < puzzle.card.size
  require crosses_out_more(sheet, later, call)
  claim later.is_for(puzzle.clues)
  claim every account: Account {
    is_believable(account, puzzle, later)
      == (is_believable(account, puzzle, sheet)
        and (account.card[call] == puzzle.card[call]
          or not later.calls[call].crossed_out.has(account.card[call])))
  }
}

proof fn worked_out_is_right(puzzle: Puzzle, sheet: Sheet, call: Int) {
  require puzzle.answer().agrees_with(sheet) and shows_working(puzzle.clues, sheet, call)
  claim is_as_danced(puzzle, sheet, call)
}
