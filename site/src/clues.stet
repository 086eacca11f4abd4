// All that the player is told about a dance, and the search for the cards that fit it.
import ./figures { Figure }
import ./lineup { Lineup }
import ./memories { Memory }

// A card is the list of a dance's calls, in order.
pub type Card = List<Figure>

pub data Clues {
  call_count: Size,
  // These are the figures to choose from. Any of them may be called twice, or not at all.
  repertoire: List<Figure>,
  finish: Lineup,
  memories: List<Memory> = [],
}

pub fn Clues.opening(self) -> Lineup { Lineup.opening(@finish.couples) }

pub fn Clues.is_remembered(self, column: Int, lineup: Lineup) -> Bool {
  claim result == every memory in @memories { memory.column != column or memory.is_true_of(lineup) }

  @memories.all(memory => memory.column != column or memory.verdict(lineup) == true)
}

// Lists the column's memories that the dancers who are placed already go against.
pub fn Clues.broken_by(self, column: Int, lineup: Lineup) -> List<Memory> {
  claim every memory: Memory {
    result.has(memory)
      == (@memories.has(memory) and memory.column == column and memory.verdict(lineup) == false)
  }

  claim every whole: Lineup {
    if lineup.is_part_of(whole) and @is_remembered(column, whole) { result.is_empty() }
  }

  @memories.filter(memory => memory.column == column and memory.verdict(lineup) == false)
}

// A card fits if dancing it bears out every memory, and ends in the final lineup.
pub spec fn Clues.fits(self, card: [Figure]) -> Bool { @fits_from(0, @opening(), card) }

pub spec fn Clues.fits_from(self, column: Size, lineup: Lineup, calls: [Figure]) -> Bool {
  if not @is_remembered(column, lineup) { return false }
  if column >= @call_count { return calls.is_empty() and lineup == @finish }
  figure = calls.first() else return false
  @repertoire.has(figure) and @fits_from(column + 1, lineup.through(figure), calls[1..])
}

pub fn Clues.fitting_cards(self) -> List<Card> {
  claim every card in result { @fits(card) }
  claim every card: Card {
    if @fits(card) { result.has(card) }
  }

  @endings(0, @opening())
}

// Returns every way to dance on from a lineup that fits the rest of the clues.
fn Clues.endings(self, column: Size, lineup: Lineup) -> List<Card> {
  claim every calls in result { @fits_from(column, lineup, calls) }
  claim every calls: Card {
    if @fits_from(column, lineup, calls) { result.has(calls) }
  }

  if not @is_remembered(column, lineup) { return [] }
  if column >= @call_count {
    return if lineup == @finish { [[]] } else { [] }
  }

  var found = List<Card>()
  for tried, figure in @repertoire {
    invariant every calls: Card {
      if @fits_from(column, lineup, calls) and @repertoire[..tried].has(calls[0]) {
        found.has(calls)
      }
    }

    rests = @endings(column + 1, lineup.through(figure))
    found.append(rests.map(rest => [figure] + rest))
    prove every calls: Card {
      if @fits_from(column, lineup, calls) and calls[0] == figure { found.has(calls) }
    } by {
      prove rests.has(calls[1..])
    }
  }

  found
}
