// The claims about puzzles, hints and proved calls all speak of accounts.
import ./clues { Card, Clues }
import ./lineup { Lineup, going_back_undoes }
import ./sheet { Move, Sheet }
import ./trials { Trial }

// An account is one story of how the dance went, with a figure for each call and a lineup for each
// column. It may or may not be the true one.
pub data Account { card: Card, lineups: List<Lineup> }

// Says whether the clues leave an account possible.
pub spec fn Account.is_possible(self, clues: Clues) -> Bool {
  @has_plausible_lineups(clues)
    and every call, figure in @card { clues.repertoire.has(figure) and @is_danced(call) }
}

pub spec fn Account.has_plausible_lineups(self, clues: Clues) -> Bool {
  @card.size == clues.call_count
    and @lineups.size == clues.call_count + 1
    and @lineups[0] == clues.opening()
    and @lineups[clues.call_count] == clues.finish
    and every column, lineup in @lineups { is_plausible(clues, column, lineup) }
}

pub spec fn is_plausible(clues: Clues, column: Int, lineup: Lineup) -> Bool {
  lineup.couples == clues.finish.couples
    and lineup.is_full()
    and clues.is_remembered(column, lineup)
}

pub spec fn Account.is_danced(self, call: Int) -> Bool {
  0 <= call < @card.size
    and call + 1 < @lineups.size
    and @lineups[call + 1] == @lineups[call].through(@card[call])
}

// If this account is the true one, the sheet has no mistake on it.
pub spec fn Account.agrees_with(self, sheet: Sheet) -> Bool {
  @has_shape_of(sheet)
    and (every column, lineup in sheet.columns { lineup.is_part_of(@lineups[column]) })
    and every call, marks in sheet.calls {
      (marks.chosen is none or marks.chosen == @card[call])
        and not marks.crossed_out.has(@card[call])
    }
}

// Says whether an account is possible, and leaves no mistake on the sheet except in chosen figures.
pub spec fn Account.agrees_but_for_choices(self, clues: Clues, sheet: Sheet) -> Bool {
  @is_possible(clues) and @has_dancers_of(sheet) and @survives_crossings_out(sheet)
}

pub spec fn Account.has_dancers_of(self, sheet: Sheet) -> Bool {
  @has_shape_of(sheet)
    and every column, lineup in sheet.columns { lineup.is_part_of(@lineups[column]) }
}

pub spec fn Account.survives_crossings_out(self, sheet: Sheet) -> Bool {
  @has_shape_of(sheet)
    and every call, marks in sheet.calls { not marks.crossed_out.has(@card[call]) }
}

pub spec fn Account.has_shape_of(self, sheet: Sheet) -> Bool {
  @card.size == sheet.calls.size
    and @lineups.size == sheet.columns.size
    and every column, lineup in sheet.columns { lineup.couples == @lineups[column].couples }
}

// Says whether a move writes something that's true in this account. Rubbing out writes nothing.
pub spec fn Account.bears_out(self, move: Move) -> Bool {
  match move {
    :put(column, place, dancer) => @lineups.get(column)?.place_of(dancer) == place
    :choose(call, some(figure)) => @card.get(call) == figure
    :cross_out(call, figures) => @card.get(call) is some(figure) and not figures.has(figure)
    :carry(call, _) => @is_danced(call)
    :choose(_, none) | :restore(_, _) | :vacate(_, _) => false
  }
}

// Says whether a move rubs out something on the sheet that's false in this account, and no more.
pub spec fn Account.is_correction(self, sheet: Sheet, move: Move) -> Bool {
  match move {
    :choose(call, none) =>
      sheet.calls.get(call)?.chosen is some(figure) and @card.get(call) != figure
    :restore(call, figure) => sheet.calls.get(call) is some(marks)
      and marks.crossed_out.has(figure)
      and @card.get(call) == figure
    :vacate(column, places) => not places.is_empty() and every place in places {
      sheet.columns.get(column)?.dancer_at(place) is some(dancer)
        and @lineups.get(column)?.place_of(dancer) != place
    }
    :choose(_, some(_)) | :cross_out(_, _) | :put(_, _, _) | :carry(_, _) => false
  }
}

// Dancers who are in their true places are still in them once they're followed through a true call.
pub proof fn stay_true(account: Account, trial: Trial, start: Lineup) {
  require account.is_danced(trial.call)

  spec before = account.lineups[trial.from()]
  spec after = account.lineups[trial.to()]
  claim if start.couples == before.couples and start.is_part_of(before) {
    start.through(account.card[trial.call], direction: trial.direction).is_part_of(after)
  }

  // This is for going backward.
  going_back_undoes(account.lineups[trial.call], account.card[trial.call])
}

// The calls decide the lineups.
pub proof fn same_lineups(clues: Clues, a: Account, b: Account, column: Size) {
  require a.is_possible(clues) and b.is_possible(clues) and a.card == b.card
  require column <= clues.call_count
  claim a.lineups[column] == b.lineups[column]

  if column > 0 { same_lineups(clues, a, b, column - 1) }
}

// The search's own definition of a card that fits lets in every possible account.
pub proof fn possible_fits(clues: Clues, account: Account, column: Size) {
  require account.is_possible(clues) and column <= clues.call_count
  claim clues.fits_from(column, account.lineups[column], account.card[column..])
  decreases clues.call_count - column

  if column < clues.call_count { possible_fits(clues, account, column + 1) }
}

// And it lets in nothing else.
pub proof fn fitting_is_possible(clues: Clues, account: Account, column: Size) {
  require clues.fits(account.card) and account.lineups.size == account.card.size + 1
  require account.lineups[0] == clues.opening() and column <= account.card.size
  require every call in 0..account.card.size { account.is_danced(call) }
  claim column <= clues.call_count
  claim clues.fits_from(column, account.lineups[column], account.card[column..])
  claim is_plausible(clues, column, account.lineups[column])

  if column > 0 { fitting_is_possible(clues, account, column - 1) }
}
