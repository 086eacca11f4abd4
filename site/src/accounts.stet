// The claims about puzzles, hints and proved calls all speak of accounts. Nothing here runs.
import ./clues { Card, Clues }
import ./lineup { Lineup }

// An account is one story of how the dance went, with a figure for each call and a lineup for each
// column. It may or may not be the true one.
pub data Account { card: Card, lineups: List<Lineup> }

// Says whether the clues leave an account possible. The calls in `skipped` aren't looked at, so the
// dancers may cross those in any way at all.
pub spec fn Account.is_possible(self, clues: Clues, skipped: [Int]) -> Bool {
  @card.size == clues.call_count
    and @lineups.size == clues.call_count + 1
    and @lineups[0] == clues.opening()
    and @lineups[clues.call_count] == clues.finish
    and (every column, lineup in @lineups { is_plausible(clues, column, lineup) })
    and every call, figure in @card {
      skipped.has(call) or (clues.repertoire.has(figure) and @is_danced(call))
    }
}

pub spec fn is_plausible(clues: Clues, column: Int, lineup: Lineup) -> Bool {
  lineup.couples == clues.finish.couples
    and lineup.is_full()
    and clues.is_remembered(column, lineup)
}

pub spec fn Account.is_danced(self, call: Int) -> Bool {
  0 <= call < @card.size
    and call + 1 < @lineups.size
    and @lineups[call + 1] == @lineups[call].through(@card[call])
}

// The search's own definition of a card that fits lets in every possible account.
pub proof fn possible_fits(clues: Clues, account: Account, column: Size) {
  require account.is_possible(clues, []) and column <= clues.call_count
  claim clues.fits_from(column, account.lineups[column], account.card[column..])
  decreases clues.call_count - column

  if column < clues.call_count { possible_fits(clues, account, column + 1) }
}

// And it lets in nothing else.
pub proof fn fitting_is_possible(clues: Clues, account: Account, column: Size) {
  require clues.fits(account.card) and account.lineups.size == account.card.size + 1
  require account.lineups[0] == clues.opening() and column <= account.card.size
  require every call in 0..account.card.size { account.is_danced(call) }
  claim column <= clues.call_count
  claim clues.fits_from(column, account.lineups[column], account.card[column..])
  claim is_plausible(clues, column, account.lineups[column])

  if column > 0 { fitting_is_possible(clues, account, column - 1) }
}
