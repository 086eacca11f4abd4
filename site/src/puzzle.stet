import ./accounts { Account, fitting_is_possible, possible_fits }
import ./clues { Card, Clues }
import ./lineup { Lineup, dance_through }

// A puzzle is a set of clues with its answer. `lineups` has the true lineup for each column.
pub type Puzzle {
  pub readonly clues: Clues,
  pub readonly card: Card,
  pub readonly lineups: List<Lineup>,
}
  claim @clues.fits(@card)
  // Nobody can find a card that fits all the clues, and then be told that it's the wrong one.
  claim every other: Card {
    if @clues.fits(other) { other == @card }
  }
  claim @lineups.size == @card.size + 1 and @lineups[0] == @clues.opening()
  claim every call, figure in @card { @lineups[call + 1] == @lineups[call].through(figure) }
  // The same goes in plain terms, column by column, and not just as the search sees it.
  claim Account { card: @card, lineups: @lineups }.is_possible(@clues)
  claim every other: Account {
    if other.is_possible(@clues) { other.card == @card }
  }

pub spec fn Puzzle.answer(self) -> Account { Account { card: @card, lineups: @lineups } }

// Returns none unless exactly one card fits the clues.
pub fn Puzzle.of(clues: Clues) -> Puzzle? {
  claim if result is some(puzzle) { puzzle.clues == clues }

  [card] = clues.fitting_cards() else return none
  lineups = dance_through(clues.finish.couples, card)
  spec answer = Account { card, lineups }
  prove every column in 0..=card.size {
    column <= clues.call_count
      and accounts.is_plausible(clues, column, lineups[column])
      and clues.fits_from(column, lineups[column], card[column..])
  } by {
    fitting_is_possible(clues, answer, column)
  }

  prove every other: Account {
    if other.is_possible(clues) { other.card == card }
  } by {
    possible_fits(clues, other, 0)
  }

  Puzzle { clues, card, lineups }
}
