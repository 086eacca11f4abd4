part of stretches

// With every call right, each is worked out, so any account that's believable is possible.
proof fn right_card_leaves_no_doubt(puzzle: Puzzle, sheet: Sheet) {
  require every call in 0..puzzle.card.size { is_as_danced(puzzle, sheet, call) }
  claim every account: Account {
    if is_believable(account, puzzle, sheet) {
      account.card == puzzle.card and account.lineups == puzzle.lineups
    }
  } by {
    prove every call in 0..puzzle.card.size { shows_working(puzzle.clues, sheet, call) } by {
      right_is_worked_out(puzzle, sheet, call)
    }

    prove account.is_possible(puzzle.clues)

    // Only one card is possible, and it decides the lineups.
    prove every column in 0..=puzzle.card.size {
      account.lineups[column] == puzzle.lineups[column]
    } by {
      same_lineups(puzzle.clues, account, puzzle.answer(), column)
    }
  }
}

// What's proved on one sheet is right on the other, or that would tell a rival story.
proof fn right_for_both(puzzle: Puzzle, a: Sheet, b: Sheet) {
  require are_alike(puzzle.clues, a, b)
  claim if proved_calls(puzzle, a) returns told {
    every call, is_proved in told { not is_proved or is_right(puzzle, b, call) }
  }

  spec story = story_on(puzzle, b)
  prove is_believable(story, puzzle, a)
  prove every call in 0..puzzle.card.size {
    if is_right(puzzle, a, call) { shows_working(puzzle.clues, a, call) }
  }
}

// This is what a sheet says where it's been worked out, and the truth everywhere else. Only
// proofs call it.
fn story_on(puzzle: Puzzle, sheet: Sheet) -> Account {
  proved require sheet.is_for(puzzle.clues)
  claim is_believable(result, puzzle, sheet)
  claim every call, marks in sheet.calls {
    if shows_working(puzzle.clues, sheet, call) {
      marks.chosen == result.card[call]
        and every column in call..=call + 1 { sheet.columns[column] == result.lineups[column] }
    }
  }

  card = List.filled_by(puzzle.card.size, call => {
    if is_worked_out(puzzle.clues, sheet, call) and sheet.calls[call].chosen is some(figure) {
      figure
    } else {
      puzzle.card[call]
    }
  })

  lineups = List.filled_by(puzzle.lineups.size, column => {
    lineup = sheet.columns[column]
    if lineup.is_full() and puzzle.clues.is_remembered(column, lineup) {
      lineup
    } else {
      puzzle.lineups[column]
    }
  })

  Account { card, lineups }
}
