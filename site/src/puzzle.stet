import ./clues { Card, Clues }
import ./lineup { Lineup, dance_through }

// A puzzle is a set of clues with its answer. `lineups` has the true lineup for each column.
pub type Puzzle {
  pub readonly clues: Clues,
  pub readonly card: Card,
  pub readonly lineups: List<Lineup>,
}
  claim @clues.fits(@card)
  // Nobody can find a card that fits all the clues, and then be told that it's the wrong one.
  claim every other: Card {
    if @clues.fits(other) { other == @card }
  }
  claim @lineups.size == @card.size + 1 and @lineups[0] == @clues.opening()
  claim every call, figure in @card { @lineups[call + 1] == @lineups[call].through(figure) }

// Returns none unless exactly one card fits the clues.
pub fn Puzzle.of(clues: Clues) -> Puzzle? {
  [card] = clues.fitting_cards() else return none
  Puzzle { clues, card, lineups: dance_through(clues.finish.couples, card) }
}
